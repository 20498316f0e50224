import ./ecology { Ashore, Landing, Migrant }
import ./island { Event }
import ./plan_text

const ada = Vole { birthplace: 0, serial: 1, born: 0, is_female: true }

// Ada is born on A, and sets off for B. Then these things happen on B.
fn verdict(events: [Event], whereabouts: [(Vole, Place)]) -> Text {
  plan = plan_text.parse("seed 1\nseasons 1\nisland A 5 0\nisland B 5 0")
  var audit = Audit(plan)
  departure = Ashore { born: [ada], left: [Migrant { vole: ada, to: 1 }] }
  {
    audit.add(0, Chapter { season: 1, population: 0, event: :ashore(departure) })
    for event in events { audit.add(1, Chapter { season: 1, population: 0, event }) }
    audit.finish(whereabouts)
  } catch Discrepancy(found) {
    found.message
  }
}

test "a vole may be at sea, settled or dead" {
  alive = "1 born - 0 dead = 1 alive, each in exactly one place"
  expect verdict([], [(ada, :swimming(0, 1))]) == alive
  expect verdict([:landing(0, Landing { settled: [ada] })], [(ada, :on(1))]) == alive
  expect verdict([:landing(0, Landing { drowned: [ada] })], []).starts_with("1 born - 1 dead = 0")
}

test "a vole that's lost, doubled, misplaced or back from the dead is found out" {
  settles: Event = :landing(0, Landing { settled: [ada] })
  drowns: Event = :landing(0, Landing { drowned: [ada] })
  expect verdict([settles], []) == "A-1 has vanished"
  expect verdict([settles], [(ada, :on(1)), (ada, :on(1))]) == "A-1 is on B, where it can't be"
  expect verdict([settles], [(ada, :on(0))]) == "A-1 is on A, where it can't be"
  expect verdict([drowns], [(ada, :on(1))]) == "A-1 is on B, where it can't be"
  expect verdict([settles, settles], []) == "A-1 is swimming from A to B, where it can't be"
  expect verdict([:ashore(Ashore { born: [ada] })], []) == "A-1 is numbered out of turn"
  skipped = Vole { ..ada, birthplace: 1, serial: 2 }
  expect verdict([:ashore(Ashore { born: [skipped] })], []) == "B-2 is numbered out of turn"
}
