// What the ecologist describes: the islands, the routes between them and the vole's biology.
import bytes { Bytes }

// These limits keep every offset in the world file within 62 bits.
pub const max_islands = 1000
pub const max_room = 100_000
pub const max_seasons = 100_000

pub const max_batch = 100_000
pub const max_meters = 40_000_000
pub const max_percent = 100

pub type IslandId = Int where 0 <= it < max_islands  // An island's position in the plan.
pub type Room = Int where 1 <= it <= max_room
pub type Season = Int where 0 <= it <= max_seasons  // Season 0 is when the founders are released.
pub type Batch = Int where 1 <= it <= max_batch     // How many voles a release asks for.
pub type Meters = Int where 1 <= it <= max_meters
pub type Percent = Int where 0 <= it <= max_percent
pub type Name = Text where is_name(it)

pub data Site { name: Name, room: Room, founders: Size, releases: Map<Season, Batch> = Map() }
  where founders <= room

pub data Route { from: IslandId, to: IslandId, meters: Meters } where from != to
pub data Neighbor { id: IslandId, meters: Meters }

// README.md says what each of these means.
pub data Biology {
  survival: Percent = 80,
  fertility: Percent = 80,
  wanderlust: Percent = 20,
  storms: Percent = 15,
  range: Meters = 400,
}

pub data Plan {
  seed: Int,
  seasons: Season,
  biology: Biology,
  sites: List<Site>,
  routes: List<Route>,
}
  where 1 <= sites.size <= max_islands
    and routes.all(route => route.from < sites.size and route.to < sites.size)

pub Plan is Bytes { is_saved = true }

// A name has to be one word in a shell, and can't be taken for an option.
pub fn is_name(text: Str) -> Bool {
  not text.is_empty()
    and not text.starts_with("-")
    and text.chars.all(c => not c.is_space() and not c.is_unsafe_to_print())
}

pub fn Plan.name(self, id: IslandId) -> Str { @sites[id].name }
pub fn Plan.find(self, name: Str) -> IslandId? { @sites.find_where(site => site.name == name) }

// Returns the season in which the islands get their first voles: that of the earliest release if
// there are no founders, and otherwise 0. The vole can't be lost before then.
pub fn Plan.first_stocked(self) -> Season {
  if @sites.any(site => site.founders > 0) { return 0 }
  @sites.filter_map(site => site.releases.keys().min()).min() else 0
}

// Returns the last season in which voles are released, which is 0 if there are only founders.
pub fn Plan.last_release(self) -> Season {
  @sites.filter_map(site => site.releases.keys().max()).max() else 0
}

pub spec fn Route.joins(self, one: Int, other: Int) -> Bool {
  (@from == one and @to == other) or (@from == other and @to == one)
}

pub spec fn Plan.routes_between(self, one: Int, other: Int) -> Int {
  @routes.count(route => route.joins(one, other))
}

pub proof fn routes_go_both_ways(plan: Plan, one: Int, other: Int) {
  claim plan.routes_between(one, other) == plan.routes_between(other, one)
  claim plan.routes_between(one, one) == 0
}

// With two routes between the same islands, a reader would list their migrants twice.
pub spec fn Plan.has_no_double_routes(self) -> Bool {
  every one: IslandId, other: IslandId { @routes_between(one, other) <= 1 }
}

// Returns the islands that share a route with this one, nearest first. A tie goes to the island
// that comes first in the plan.
pub fn Plan.neighbors(self, id: IslandId) -> List<Neighbor> {
  claim every other: IslandId {
    result.count(neighbor => neighbor.id == other) == @routes_between(id, other)
  }

  var neighbors = List<Neighbor>()
  for route in @routes {
    if route.from == id {
      neighbors.push(Neighbor { id: route.to, meters: route.meters })
    }

    if route.to == id {
      neighbors.push(Neighbor { id: route.from, meters: route.meters })
    }
  }

  neighbors.sort_by(neighbor => (neighbor.meters, neighbor.id))
  neighbors
}

pub fn Plan.distance(self, id: IslandId, other: IslandId) -> Meters {
  @neighbors(id).first_where(neighbor => neighbor.id == other)?.meters
    else panic("migrants only come from neighbors")
}
