// Lets a test do what an island's process would, one piece at a time.
import ./plan { IslandId }
import ./plan_text
import ./world { World }

// Makes a world of four islands, and opens it twice. Locks belong to an open file, so these stand
// for two processes.
pub fn two_processes() -> (World, World) {
  sites = "island A 1 0\nisland B 1 0\nisland C 1 0\nisland D 1 0"
  world.create("w", plan_text.parse("seed 1\nseasons 1\n{sites}"))
  (World.open_to_run("w"), World.open_to_run("w"))
}

// These each make one save, as an island that's killed just afterward would.
pub fn save_beginning(world: World, id: IslandId) {
  saved = world.load(id)
  var island = copy saved.island
  chapter = island.begin_season(world.plan)
  world.save(saved, island, chapter)
}

pub fn save_landing(world: World, id: IslandId, from: IslandId) {
  saved = world.load(id)
  var island = copy saved.island
  chapter = island.receive(world.plan, world.load(from).island, world.plan.distance(id, from))
  world.save(saved, island, chapter)
}

pub fn save_seeing_off(world: World, id: IslandId, to: IslandId) {
  saved = world.load(id)
  var island = copy saved.island
  island.see_off(world.load(to).island)
  world.save(saved, island, none)
}
