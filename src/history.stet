// Reads the journals. What a snapshot counts of a journal never changes, so this takes no locks.
import ./island { Chapter }
import ./plan { IslandId }
import ./snapshot { Snapshot }
import ./world { World }

// Visits every chapter in the order of the story, so that a vole always leaves before it lands.
pub fn each_chapter<E>(world: World, snapshot: Snapshot, visit: fn(IslandId, Chapter) fails E) {
  count = world.plan.sites.size
  var positions: List<Size> = List.filled(count, 0)
  routes = List.filled_by(count, id => world.plan.neighbors(id).size)
  latest = snapshot.regions.map(region => region.island.season).max() else 0
  for season in 0..=latest {
    for is_landing in [false, true] {
      for id, region in snapshot.regions {
        chapters = if not is_landing { 1 } else if season > 0 { routes[id] } else { 0 }
        for _ in 0..chapters {
          if positions[id] == region.journal_size { break }
          chapter = world.read_chapter(id, edit positions[id], region.journal_size)
          if chapter.season != season { fail world.damaged(id) }
          visit(id, chapter)
        }
      }
    }
  }
}
