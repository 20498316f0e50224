// Plays a plan with many seeds, and counts how often the vole lasts.
import parallel
import ./chance { Share }
import ./loss { Loss }
import ./plan { Plan }
import ./story { Story, Tally }

pub type Runs = Int where 1 <= it <= 100_000
pub type Floor = Int where it >= 1

// How one run turned out. `voles` and `islands_occupied` are as of the last season.
pub data Outcome { seed: Int, lost_in: Int?, voles: Int, islands_occupied: Int }

// Has an outcome for each seed, in rising order, and a tally for each island.
pub data Forecast { outcomes: List<Outcome>, tallies: List<Tally> }

// This many runs are played side by side. Their stories are then summed up and dropped.
const batch_size = 256

pub fn has_seeds_for(plan: Plan, runs: Runs) -> Bool { plan.seed <= Int.max_value() - (runs - 1) }

pub fn play(plan: Plan, runs: Runs, floor: Floor) -> Forecast {
  require has_seeds_for(plan, runs)

  // Each seed is played once, and its story doesn't depend on the floor or on the other runs.
  claim result.outcomes.size == runs
  claim every index, run in result.outcomes {
    run.seed == plan.seed + index
      and story.play(Plan { ..plan, seed: run.seed }) returns _
      and run.lost_in == story.play(Plan { ..plan, seed: run.seed }).lost_in(floor)
  }

  var outcomes = List<Outcome>(), tallies = List.filled(plan.sites.size, Tally {})
  while outcomes.size < runs {
    seeds = List.filled_by(
      min(batch_size, runs - outcomes.size),
      index => plan.seed + outcomes.size + index,
    )
    for index, told in parallel.map(seeds, seed => story.play(Plan { ..plan, seed })) {
      outcomes.push(outcome(seeds[index], told, floor))
      for id, tally in told.tallies { tallies[id].add(tally) }
    }
  }

  Forecast { outcomes, tallies }
}

// Plays the same seeds without one island or route.
pub fn play_without(plan: Plan, loss: Loss, runs: Runs, floor: Floor) -> Forecast {
  require has_seeds_for(plan, runs)

  if loss.strike_from(plan) is some(rest) { return play(rest, runs, floor) }
  outcomes = List.filled_by(runs, index => {
    Outcome { seed: plan.seed + index, lost_in: 0, voles: 0, islands_occupied: 0 }
  })

  Forecast { outcomes, tallies: [] }
}

fn outcome(seed: Int, told: Story, floor: Floor) -> Outcome {
  voles = told.voles.last() else panic("a story has a season 0")
  Outcome { seed, lost_in: told.lost_in(floor), voles, islands_occupied: told.islands_occupied }
}

// The runs that weren't lost in this season or an earlier one.
pub fn Forecast.lasted(self, season: Int) -> Share {
  claim result.whole == @outcomes.size
  claim result.part == @outcomes.count(run => run.lost_in is not some(lost_in) or lost_in > season)

  lost = @outcomes.count(run => run.lost_in is some(lost_in) and lost_in <= season)
  Share { part: @outcomes.size - lost, whole: @outcomes.size }
}

// With the same plan and seeds, no more runs last to a later season or above a higher floor.
pub proof fn lasting_never_rises(
  plan: Plan,
  runs: Runs,
  floors: (Floor, Floor),
  seasons: (Int, Int),
) {
  require has_seeds_for(plan, runs) and floors.0 <= floors.1 and seasons.0 <= seasons.1

  claim if play(plan, runs, floors.0) returns lower {
    if play(plan, runs, floors.1) returns higher {
      higher.lasted(seasons.1).part <= lower.lasted(seasons.0).part
    }
  }

  // Run by run, a higher floor is crossed no later.
  prove if play(plan, runs, floors.0) returns lower {
    if play(plan, runs, floors.1) returns higher {
      every index in 0..runs {
        if lower.outcomes[index].lost_in is some(season) {
          higher.outcomes[index].lost_in is some(sooner) and sooner <= season
        }
      }
    }
  }
}

// Returns the season and the seed of the run that was lost first. A tie goes to the lower seed.
pub fn Forecast.lost_soonest(self) -> (Int, Int)? {
  claim if result is some((season, seed)) {
    @outcomes.any(run => run.seed == seed and run.lost_in == season) and every run in @outcomes {
      if run.lost_in is some(other) { season < other or (season == other and seed <= run.seed) }
    }
  } else {
    every run in @outcomes { run.lost_in is none }
  }

  @outcomes.filter_map(run => run.lost_in.map(season => (season, run.seed))).min()
}
