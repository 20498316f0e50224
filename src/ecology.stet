// The population model: who dies, who is born, who leaves and who settles. It uses whole numbers
// only, so that every machine gets the same answers.
import random
import ./plan { Biology, IslandId, Neighbor, Plan, Season, max_islands }

// A vole's number is its birthplace and its serial there, so islands number their pups without
// asking each other.
pub data Vole { birthplace: IslandId, serial: Size, born: Season, is_female: Bool }
pub data Migrant { vole: Vole, to: IslandId }

// What happened on an island in one season, before any migrants arrived.
pub data Ashore {
  died: List<Vole> = [],
  born: List<Vole> = [],  // pups, or in season 0 the founders
  left: List<Migrant> = [],
  released: List<Vole> = [],
}

// The voles that took the island's next numbers, in that order.
pub fn Ashore.newborn(self) -> List<Vole> { @born + @released }

// What became of the migrants from one neighbor. Those that didn't settle are dead.
pub data Landing {
  settled: List<Vole> = [],
  drowned: List<Vole> = [],
  turned_away: List<Vole> = [],
}

pub spec fn Landing.deaths_of(self, vole: Vole) -> Int {
  @drowned.count_of(vole) + @turned_away.count_of(vole)
}

pub type TimeOfYear = winter | spring | summer | autumn

const lifespan = 8          // seasons
const winter_survival = 85  // as a percentage of the survival in other seasons
const storm_survival = 15   // likewise
const smallest_litter = 2
const largest_litter = 5

// Season 1 is a spring.
pub fn time_of_year(season: Season) -> TimeOfYear { TimeOfYear.all[season % 4] }

// A step that rolls dice: a season ashore, or the landing of a sender's migrants.
pub data Occasion { id: IslandId, season: Season, sender: IslandId? }

// Each island has its own dice for each season, and for each landing in that season. So nothing
// depends on the order in which the processes run, and a step that's repeated after a crash turns
// out the same.
fn dice(plan: Plan, occasion: Occasion) -> random.Rng {
  random.stream(plan.seed, stream_number(occasion))
}

fn stream_number(occasion: Occasion) -> Int {
  purpose = occasion.sender else max_islands
  (occasion.season * max_islands + occasion.id) * (max_islands + 1) + purpose
}

// No two islands, seasons or landings share a stream of the seed.
pub proof fn dice_are_never_shared(first: Occasion, second: Occasion) {
  claim (stream_number(first) == stream_number(second)) == (first == second)
}

fn happens(edit rng: random.Rng, times: Int, out_of: Int) -> Bool { rng.below(out_of) < times }

pub fn founders(plan: Plan, id: IslandId) -> List<Vole> {
  captive_bred(id, 0, 0, plan.sites[id].founders)
}

// Returns newborn voles, female and male by turns, with the serials that come after `numbered`.
fn captive_bred(id: IslandId, season: Season, numbered: Size, count: Size) -> List<Vole> {
  List.filled_by(count, index => {
    Vole { birthplace: id, serial: numbered + index + 1, born: season, is_female: index % 2 == 0 }
  })
}

// Plays one season on an island: deaths, then births, then departures, then any release. `numbered`
// is how many voles have been born or released there so far.
pub fn live(
  plan: Plan,
  id: IslandId,
  season: Season,
  numbered: Size,
  edit residents: List<Vole>,
) -> Ashore {
  // Each vole that was here or is new stays, dies or leaves, and only one of those.
  claim every vole: Vole {
    (old residents).count_of(vole) + result.newborn().count_of(vole)
      == residents.count_of(vole)
        + result.died.count_of(vole)
        + result.left.count(migrant => migrant.vole == vole)
  }

  claim every index, vole in result.newborn() {
    vole.birthplace == id and vole.serial == numbered + index + 1
  }

  claim every migrant in result.left {
    plan.neighbors(id).any(neighbor => neighbor.id == migrant.to)
  }

  // With the room limit, these are the worst case that layout.stet allows for.
  claim residents.size <= max(plan.sites[id].room, (old residents).size)
  claim residents.size - result.released.size + result.left.size
    <= max(plan.sites[id].room, (old residents).size)
  claim result.released.size <= residents.size
  claim result.died.size <= (old residents).size and result.born.size <= plan.sites[id].room

  // No vole outlives eight seasons.
  claim every vole in residents { season - vole.born < 8 }
  claim every migrant in result.left { season - migrant.vole.born < 8 }

  // Pups need a male, never come in winter, and are at most five to a female.
  claim result.born.is_empty()
    or (season % 4 != 0 and (old residents).any(vole => not vole.is_female))
  claim result.born.size <= 5 * (old residents).count(vole => vole.is_female)

  // A release is what the plan asks for in this season, and is only cut short by a full island.
  spec asked = plan.sites[id].releases.get(season) else 0
  claim result.released.size <= asked
  claim result.released.size == asked or residents.size >= plan.sites[id].room

  // Its voles are newborn, female and male by turns, and still there after the departures.
  claim every index, vole in result.released {
    vole.born == season and vole.is_female == (index % 2 == 0) and residents.has(vole)
  }

  var rng = dice(plan, Occasion { id, season, sender: none })
  room = plan.sites[id].room
  died = die(edit rng, plan.biology, season, edit residents)
  pups = count_pups(edit rng, plan.biology, season, room, residents)
  var born = List<Vole>()
  for index in 0..pups {
    is_female = happens(edit rng, 1, 2)
    born.push(Vole { birthplace: id, serial: numbered + index + 1, born: season, is_female })
  }

  residents.extend(born)
  left = leave(edit rng, plan.biology, room, plan.neighbors(id), edit residents)

  // An island is never over its room, so the voles that wouldn't fit stay in captivity.
  var released = List<Vole>()
  if plan.sites[id].releases.get(season) is some(batch) and residents.size < room {
    released = captive_bred(id, season, numbered + born.size, min(batch, room - residents.size))
    residents.extend(released)
  }

  Ashore { died, born, left, released }
}

// Removes the voles that don't survive the season, and returns them.
fn die(
  edit rng: random.Rng,
  biology: Biology,
  season: Season,
  edit residents: List<Vole>,
) -> List<Vole> {
  claim every vole: Vole {
    (old residents).count_of(vole) == residents.count_of(vole) + result.count_of(vole)
  }

  claim residents.size + result.size == (old residents).size
  claim residents.count(vole => vole.is_female) <= (old residents).count(vole => vole.is_female)

  weather = if time_of_year(season) is not :winter {
    100
  } else if happens(edit rng, biology.storms, 100) {
    storm_survival
  } else {
    winter_survival
  }

  var alive = List<Vole>(), dead = List<Vole>()
  for vole in residents {
    if season - vole.born < lifespan and happens(edit rng, biology.survival * weather, 100 * 100) {
      alive.push(vole)
    } else {
      dead.push(vole)
    }
  }

  residents = alive
  dead
}

// A female is less likely to breed on a crowded island, and only the pups that have room are born.
fn count_pups(
  edit rng: random.Rng,
  biology: Biology,
  season: Season,
  room: Int,
  adults: [Vole],
) -> Int {
  claim result <= 5 * adults.count(vole => vole.is_female)

  if time_of_year(season) is :winter or adults.all(vole => vole.is_female) { return 0 }

  free = room - adults.size
  var pups = 0
  for vole in adults {
    if vole.is_female and happens(edit rng, biology.fertility * free, 100 * room) {
      pups += rng.between(smallest_litter, largest_litter)
    }
  }

  min(pups, free)
}

// Removes the voles that swim off, and returns them. More leave a crowded island.
fn leave(
  edit rng: random.Rng,
  biology: Biology,
  room: Int,
  neighbors: [Neighbor],
  edit residents: List<Vole>,
) -> List<Migrant> {
  claim every vole: Vole {
    (old residents).count_of(vole)
      == residents.count_of(vole) + result.count(migrant => migrant.vole == vole)
  }

  claim every migrant in result { neighbors.any(neighbor => neighbor.id == migrant.to) }
  claim residents.size + result.size == (old residents).size

  if neighbors.is_empty() { return [] }

  var staying = List<Vole>(), leaving = List<Migrant>()
  for vole in residents {
    if happens(edit rng, biology.wanderlust * residents.size, 100 * room) {
      leaving.push(Migrant { vole, to: destination(edit rng, neighbors) })
    } else {
      staying.push(vole)
    }
  }

  residents = staying
  leaving
}

// An island that's twice as far is chosen half as often.
fn destination(edit rng: random.Rng, neighbors: [Neighbor]) -> IslandId {
  var ticket = rng.below(neighbors.sum(appeal))
  for neighbor in neighbors {
    if ticket < appeal(neighbor) { return neighbor.id }
    ticket -= appeal(neighbor)
  }

  panic("the ticket is less than the sum of the appeals")
}

fn appeal(neighbor: Neighbor) -> Int { 1_000_000_000_000 / neighbor.meters }

// Decides the fate of each migrant from one neighbor. Half of them survive a swim of the vole's
// range. A survivor's chance of settling is the share of the island that's still free.
pub fn land(
  plan: Plan,
  id: IslandId,
  season: Season,
  from: Neighbor,
  population: Size,
  migrants: [Vole],
) -> Landing {
  // Each migrant has exactly one fate.
  claim every vole: Vole {
    migrants.count_of(vole) == result.settled.count_of(vole) + result.deaths_of(vole)
  }

  claim population + result.settled.size <= max(plan.sites[id].room, population)

  var rng = dice(plan, Occasion { id, season, sender: from.id })
  var landing = Landing {}
  room = plan.sites[id].room
  stamina = plan.biology.range * plan.biology.range
  for vole in migrants {
    if not happens(edit rng, stamina, stamina + from.meters * from.meters) {
      landing.drowned.push(vole)
    } else if happens(edit rng, room - population - landing.settled.size, room) {
      landing.settled.push(vole)
    } else {
      landing.turned_away.push(vole)
    }
  }

  landing
}
