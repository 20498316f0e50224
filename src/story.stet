// What a forecast keeps of one seed's story.
import ./island { Island }
import ./lockstep
import ./plan { Plan, Season }

// One island's fortunes, in one run or added up over many.
pub data Tally {
  seasons_occupied: Int = 0,  // those from season 1 that ended with a vole there
  died_out: Int = 0,
  colonized: Int = 0,  // recolonizations too
  bred: Int = 0,       // colonizations that were followed by a pup
}

pub fn Tally.add(edit self, other: Tally) {
  @seasons_occupied += other.seasons_occupied
  @died_out += other.died_out
  @colonized += other.colonized
  @bred += other.bred
}

pub data Story {
  // All the voles at the end of each season, from season 0. It stops early if there are none, and
  // no release is to come.
  voles: List<Int>,
  first_stocked: Season = 0,  // the plan's, before which the run can't be lost
  islands_occupied: Int,      // at the end
  tallies: List<Tally>,
}

pub fn play(plan: Plan) -> Story {
  var islands = lockstep.found(plan)
  var watches = islands.map(island => Watch(island.residents.size))
  var voles: List<Int> = [count_voles(islands)]
  last_release = plan.last_release()
  for season in 1..=plan.seasons {
    if voles.last() == 0 and season > last_release { break }  // Nothing more can happen.
    pups = lockstep.play_season(plan, edit islands)
    for id, island in islands { watches[id].end_season(island.residents.size, pups[id]) }

    voles.push(count_voles(islands))
  }

  Story {
    voles,
    first_stocked: plan.first_stocked(),
    islands_occupied: watches.count(watch => watch.is_occupied),
    tallies: watches.map(watch => watch.tally),
  }
}

fn count_voles(islands: [Island]) -> Int { islands.sum(island => island.residents.size) }

pub fn Story.lost_in(self, floor: Int) -> Int? {
  claim if result is some(season) {
    @first_stocked <= season < @voles.size and @voles[season] < floor and @lasts(season - 1, floor)
  } else {
    every at in @first_stocked..@voles.size { @voles[at] >= floor }
  }

  for season in @first_stocked..@voles.size {
    if @voles[season] < floor { return season }
  }

  none
}

// Whether no season that counts, up to this one, ended with fewer voles than the floor.
pub spec fn Story.lasts(self, season: Int, floor: Int) -> Bool {
  every at, voles in @voles { at < @first_stocked or at > season or voles >= floor }
}

// Keeps an island's tally as the seasons go by. A Timeline of each would take gigabytes in the
// largest plans.
type Watch { is_occupied: Bool, awaits_pup: Bool = false, tally: Tally = Tally {} }

fn Watch.new(population: Size) -> Watch { Watch { is_occupied: population > 0 } }

// `pups` is how many were born on the island in this season. A released vole isn't one.
fn Watch.end_season(edit self, population: Size, pups: Size) {
  // A pup counts even if the island dies out in the season of its birth.
  if @awaits_pup and pups > 0 {
    @tally.bred += 1
    @awaits_pup = false
  }

  is_occupied = population > 0
  if is_occupied { @tally.seasons_occupied += 1 }
  if is_occupied != @is_occupied {
    if is_occupied { @tally.colonized += 1 } else { @tally.died_out += 1 }
    @awaits_pup = is_occupied
  }

  @is_occupied = is_occupied
}
