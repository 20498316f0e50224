import system { FakeDisk }
import ./ecology { Ashore, Landing, Migrant, Vole }
import ./island { Event }
import ./plan_text

with Fs, Disk, FileInfo, FileControl = FakeDisk.new()

fn new_world() -> World {
  create("w", plan_text.parse("seed 1\nseasons 2\nisland A 9 6\nisland B 9 0\nroute A B 5"))
  World.of(io.open_to_write("w", create: false))
}

fn World.begin_season(self, id: IslandId) -> Island {
  saved = @load(id)
  var island = saved.island
  chapter = island.begin_season(@plan)
  @save(saved, island, chapter)
  island
}

test "a new world has its founders, and a saved state replaces only its own island's" {
  world = new_world()
  expect world.load(0).island.residents.size == 6
  island = world.begin_season(0)
  expect world.load(0).island == island and world.load(0).revision == 1
  expect world.load(1).revision == 0
}

test "a slot that was cut short at any byte leaves the earlier state" {
  world = new_world()
  before = world.load(0)
  _ = world.begin_season(0)
  size = frame.wrap(bytes.encode(world.load(0))).size
  for kept in reverse 0..size {
    at = world.regions[0].slot(1) + kept
    world.file.write_at(at, [~Fs.files["w"][at]])
    expect world.load(0) == before
  }
}

test "a region with no whole slot is reported" {
  world = new_world()
  world.file.write_at(world.regions[1].slot(0) + 9, "?")
  expect world.load(1) fails Unreadable(e) and e == :damaged("B")
}

test "a world is never overwritten, and another file isn't taken for one" {
  world = new_world()
  expect create("w", world.plan) fails io.Error { reason: :exists, .. }
  expect world.load(0).revision == 0
  io.save("other", each("", "seed 1", signature, "{signature}and then some text"))
  expect World.of(io.open("other")) fails Unreadable(:not_a_world)
}

// An Island can only be built by its own module, or read from bytes like these.
data IslandFields is Bytes {
  id: Int,
  season: Int,
  numbered: Int,
  residents: List<Vole>,
  at_sea: List<Migrant>,
  incoming: List<IslandId>,
  outgoing: List<IslandId>,
}

test "the largest values fit the sizes that the layout allows for them" {
  count = each(0, 1, 1000)
  vole = Vole { birthplace: 999, serial: 1 << 34, born: 100_000, is_female: true }
  (voles, migrants) = (List.filled(count, vole), List.filled(count, Migrant { vole, to: 999 }))
  events: List<Event> = [
    :ashore(Ashore { died: voles, born: voles, left: migrants }),
    :landing(999, Landing { settled: voles, drowned: voles, turned_away: voles }),
  ]
  for event in events {
    framed = frame.wrap(bytes.encode(Chapter { season: 100_000, population: 100_000, event }))
    expect framed.size <= layout.overhead + 3 * count * layout.vole_size
  }

  neighbors: List<IslandId> = List.filled(count, 999)
  fields = IslandFields {
    id: 999,
    season: 100_000,
    numbered: 1 << 34,
    residents: voles,
    at_sea: migrants,
    incoming: neighbors,
    outgoing: neighbors,
  }

  island = bytes.try_decode<Island>(bytes.encode(fields)) else panic("the fields are an Island's")
  framed = frame.wrap(bytes.encode(Saved { revision: 1 << 56, journal_size: 1 << 56, island }))
  expect framed.size <= layout.overhead + count * (2 * layout.vole_size + layout.neighbor_size)
}
