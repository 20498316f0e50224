// Where everything is in the world file. After a header, which holds the plan, each island has a
// region:
//
//     | slot 0 | slot 1 | journal | name tags | presence |
//
// The slots hold the island's latest two states, and the journal has a chapter for each step.
// Nothing is written in the last two parts, which are only there to be locked. Each part is sized
// for the worst case, and what isn't used stays a hole in the file.
import ./plan { IslandId, Plan }

// Parts that are written separately never share a block, so a torn write can't reach another.
const block_size = 4096

// Upper bounds on encoded sizes, which are tested with the largest values.
pub const vole_size = 28     // a vole, with its destination if it's a migrant
pub const neighbor_size = 6  // an entry in both `incoming` and `outgoing`
pub const overhead = 160     // all the rest of a state or a chapter

pub data Region { start: Int, slot_size: Int, journal_start: Int, name_tags: Int, presence: Int }

pub fn Region.slot(self, index: Int) -> Int { @start + index * @slot_size }

pub fn regions(plan: Plan, header_size: Size) -> List<Region> {
  // The regions come after the header and never overlap, and nor do the parts of one.
  claim result.size == plan.sites.size
  claim every region in result {
    header_size <= region.start
      and region.start < region.start + 2 * region.slot_size == region.journal_start
      and region.journal_start < region.name_tags
      and region.name_tags + plan.sites.size == region.presence
  }

  claim every later in 0..result.size {
    every earlier in 0..later { result[earlier].presence < result[later].start }
  }

  claim every region in result { region.start % 4096 == 0 and region.slot_size % 4096 == 0 }

  var all = List<Region>(), start = header_size.round_up(block_size)
  for id in 0..plan.sites.size {
    slot_size = largest_state(plan, id).round_up(block_size)
    journal_start = start + 2 * slot_size
    name_tags =
      journal_start + (plan.seasons + 1) * largest_season(plan, id) + largest_releases(plan, id)
    presence = name_tags + plan.sites.size
    all.push(Region { start, slot_size, journal_start, name_tags, presence })
    start = (presence + 1).round_up(block_size)
  }

  all
}

pub fn file_size(all: [Region]) -> Int {
  last = all.last() else panic("a plan has an island")
  last.presence + 1
}

// An island can fill up with settlers while all its former residents are still at sea.
fn largest_state(plan: Plan, id: IslandId) -> Int {
  overhead + 2 * plan.sites[id].room * vole_size + plan.neighbors(id).size * neighbor_size
}

// A whole island can die, be born and leave in one season, and so can all its neighbors arrive.
fn largest_season(plan: Plan, id: IslandId) -> Int {
  arrivals = plan.neighbors(id).sum(from => overhead + plan.sites[from.id].room * vole_size)
  overhead + 3 * plan.sites[id].room * vole_size + arrivals
}

// After all that, a release can fill the island again.
fn largest_releases(plan: Plan, id: IslandId) -> Int {
  site = plan.sites[id]
  site.releases.values().sum(batch => min(batch, site.room) * vole_size)
}
