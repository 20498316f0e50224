import ./ecology { Ashore, Landing, Migrant }
import ./island { Event }
import ./plan_text

const ada = Vole { birthplace: 0, serial: 7, born: 3, is_female: true }

fn two_islands() -> Plan {
  plan_text.parse("seed 1\nseasons 9\nisland Out-Holm 5 0\nisland B 5 0")
}

fn told(id: IslandId, event: Event) -> List<Text> {
  events(two_islands(), Number { birthplace: 0, serial: 7 }, id, Chapter {
    season: 3,
    population: 0,
    event,
  })
}

test "a number is an island's name and a serial" {
  expect parse_number(two_islands(), "Out-Holm-7") == Number { birthplace: 0, serial: 7 }
  expect parse_number(two_islands(), each("", "B", "B-", "B-x", "Holm-7")) is none
}

test "each thing that can happen to a vole is told, and nothing about other voles" {
  expect told(0, :ashore(Ashore { born: [ada], left: [Migrant { vole: ada, to: 1 }] }))
    == ["season 3: born on Out-Holm, female", "season 3: left Out-Holm for B"]
  expect told(1, :ashore(Ashore { died: [ada] })) == ["season 3: died on B"]
  expect told(1, :landing(0, Landing { drowned: [ada] })) == ["season 3: drowned"]
  expect told(1, :landing(0, Landing { turned_away: [ada] }))
    == ["season 3: found no room on B, and died"]
  expect told(1, :ashore(Ashore {
    died: [Vole { ..ada, birthplace: 1 }, Vole { ..ada, serial: 8 }],
  })) == []
}
