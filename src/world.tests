import bytes { Bytes }
import system { FakeDisk }
import ./ecology { Ashore, Landing, Migrant, Vole }
import ./island { Event }
import ./plan_text
import ./seal { Seal }
import ./stand_ins { save_beginning }

with Fs, Disk, FileInfo, FileControl = FakeDisk.new()

fn small_plan() -> Plan {
  plan_text.parse("seed 1\nseasons 2\nisland A 9 6\nisland B 9 0\nroute A B 5")
}

fn new_world() -> World {
  create("w", small_plan())
  World.of(io.open_to_write("w", create: false))
}

test "a new world has its founders, and a saved state replaces only its own island's" {
  world = new_world()
  var island = world.load(0).island
  expect island.residents.size == 6
  _ = island.begin_season(world.plan)
  save_beginning(world, 0)
  expect world.load(0).island == island and world.load(0).revision == 1
  expect world.load(1).revision == 0
}

test "a slot that was cut short at any byte leaves the earlier state" {
  world = new_world()
  before = world.load(0)
  save_beginning(world, 0)
  size = world.identity.seal.wrap(bytes.encode(world.load(0))).size
  for kept in reverse 0..size {
    at = world.regions[0].slot(1) + kept
    world.file.write_at(at, [~Fs.files["w"][at]])
    expect world.load(0) == before
  }
}

test "a region with no whole slot is reported" {
  world = new_world()
  world.file.write_at(world.regions[1].slot(0) + 9, "?")
  expect world.load(1) fails Unreadable(e) and e == :damaged("B")
}

// With these rooms, the stray state begins before, at and after the start of the copy's latest.
test "another world's save is never taken for a torn one, wherever it falls" {
  room = 50 * each(14..26)
  create("w", plan_text.parse("seed 1\nseasons 1\nisland A 1000 1000"))
  create("x", plan_text.parse("seed 1\nseasons 1\nisland B {room} {room}"))
  save_beginning(World.open_to_run("x"), 0)
  latest = World.open_to_read("x").load(0).island
  expect latest.season == 1

  stale = World.open_to_run("w")
  saved = stale.load(0)
  Fs.write_file("w", io.read("x"))
  stale.save(saved, saved.island, none)
  found = World.open_to_read("w").load(0) catch Unreadable(_) { return }
  expect found.island == latest
}

test "a world is never overwritten, and another file isn't taken for one" {
  world = new_world()
  expect create("w", world.plan) fails io.Error { reason: :exists, .. }
  expect world.load(0).revision == 0
  signature = header.current.signature
  io.save("other", each("", "seed 1", signature, "{signature}and then some text"))
  expect World.of(io.open("other")) fails Unreadable(:not_a_world)
}

test "a world that's too large for the file system leaves no file" {
  Fs.max_file_size = 10_000
  expect create("x", small_plan()) fails io.Error { reason: :too_large, .. }
  expect not io.exists("x")
}

test "after a power cut, a file that has its header has its islands too" {
  Disk.power_loss_after = each(0..11)
  create("x", small_plan()) catch _ {}
  Disk.restart(each(0..8))
  if not io.exists("x") { return }
  world = World.open_to_read("x") catch Unreadable(:not_a_world) { return }
  expect world.load(0).island.residents.size == 6 and world.load(1).revision == 0
}

// An Island can only be built by its own module, or read from bytes like these.
data IslandFields is Bytes {
  id: Int,
  season: Int,
  numbered: Int,
  residents: List<Vole>,
  at_sea: List<Migrant>,
  incoming: List<IslandId>,
  outgoing: List<IslandId>,
}

// No vole takes more bytes than this one.
const largest_vole = Vole { birthplace: 999, serial: 1 << 34, born: 100_000, is_female: true }

fn largest_voles(count: Int) -> List<Vole> { List.filled(count, largest_vole) }

fn largest_migrants(count: Int) -> List<Migrant> {
  List.filled(count, Migrant { vole: largest_vole, to: 999 })
}

fn largest_chapter(take event: Event) -> Chapter {
  Chapter { season: 100_000, population: 100_000, event }
}

// This many voles die, are born and leave.
fn busiest_season(count: Int) -> Event {
  voles = largest_voles(count)
  :ashore(Ashore { died: voles, born: voles, left: largest_migrants(count) })
}

// This many voles are on the island, and as many are at sea.
fn largest_state(id: IslandId, count: Int, neighbors: Int) -> Saved {
  fields = IslandFields {
    id,
    season: 100_000,
    numbered: 1 << 34,
    residents: largest_voles(count),
    at_sea: largest_migrants(if neighbors > 0 { count } else { 0 }),
    incoming: List.filled(neighbors, 999),
    outgoing: List.filled(neighbors, 999),
  }

  island = bytes.try_decode<Island>(bytes.encode(fields)) else panic("the fields are an Island's")
  token = Int.max_value()
  Saved { revision: 1 << 56, journal_size: 1 << 56, island, token, previous_token: token }
}

test "the largest values fit the sizes that the layout allows for them" {
  count = each(0, 1, 2, 1000)
  voles = largest_voles(count)
  events: List<Event> = [
    busiest_season(count),
    :landing(999, Landing { settled: voles, drowned: voles, turned_away: voles }),
  ]
  for event in events {
    framed = Seal("any header").wrap(bytes.encode(largest_chapter(event)))
    expect framed.size <= layout.overhead + 3 * count * layout.vole_size
  }

  framed = Seal("any header").wrap(bytes.encode(largest_state(999, count, neighbors: count)))
  expect framed.size <= layout.overhead + count * (2 * layout.vole_size + layout.neighbor_size)
}

// Makes a world whose first island has a route to each of the others.
fn star_world(room: Int, neighbors: Int, their_room: Int) -> World {
  var text = "seed 1\nseasons 9\nisland Hub {room} 0\n"
  for id in 0..neighbors { text.add("island I{id} {their_room} 0\nroute Hub I{id} 1\n") }
  create("w", plan_text.parse(text))
  World.open_to_run("w")
}

test "a region holds the worst that every season could bring, whatever its neighbors' sizes" {
  (room, neighbors, their_room) =
    each((1, 0, 1), (1, 1, 2000), (1, 4, 300), (1, 60, 1), (2000, 1, 1), (300, 2, 300))
  world = star_world(room, neighbors, their_room)
  arrivals = largest_chapter(:landing(999, Landing { turned_away: largest_voles(their_room) }))
  founders = largest_chapter(:ashore(Ashore { born: largest_voles(room) }))
  var size = world.write_chapter(0, 0, founders)
  for _ in 0..world.plan.seasons {
    size = world.write_chapter(0, size, largest_chapter(busiest_season(room)))
    for _ in 0..neighbors { size = world.write_chapter(0, size, arrivals) }
  }

  region = world.regions[0]
  expect region.journal_start + size <= region.name_tags
  expect Seal("any header").wrap(bytes.encode(largest_state(0, room, neighbors))).size
    <= region.slot_size
}

test "a journal holds the worst case even if a release fills the island again in every season" {
  room = each(1, 300)
  var text = "seed 1\nseasons 40\nisland A {room} 0\n"
  for season in 1..=40 { text.add("release A {season} 100000\n") }
  create("w", plan_text.parse(text))
  world = World.open_to_run("w")
  voles = largest_voles(room)
  busiest = Ashore { died: voles, born: voles, left: largest_migrants(room), released: voles }
  var size = world.write_chapter(0, 0, largest_chapter(:ashore(Ashore { born: voles })))
  for _ in 1..=40 {
    size = world.write_chapter(0, size, largest_chapter(:ashore(busiest)))
  }

  expect world.regions[0].journal_start + size <= world.regions[0].name_tags
}
