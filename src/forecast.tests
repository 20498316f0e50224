import random
import ./model
import ./plan_text

fn model_outcome(plan: Plan, floor: Floor) -> Outcome {
  seasons = model.story(plan).map(islands => islands.map(island => island.residents.size))
  first = model.first_season_with_voles(plan)
  Outcome {
    seed: plan.seed,
    lost_in: seasons[first..].find_where(voles => voles.sum() < floor).map(later => first + later),
    voles: seasons[plan.seasons].sum(),
    islands_occupied: seasons[plan.seasons].count(population => population > 0),
  }
}

test "each run turns out as the model does with its seed" (seed: Int) {
  var rng = random.new(seed)
  stocked = model.plan_with_or_without_releases(edit rng)
  (runs, floor) = (rng.between(1, 5), rng.between(1, 15))
  plan = each(stocked, model.without_founders(stocked))
  expect play(plan, runs, floor).outcomes
    == List.filled_by(runs, index => model_outcome(Plan { ..plan, seed: plan.seed + index }, floor))
}

test "no run is dropped or repeated between batches" {
  plan =
    plan_text.parse("seed 9\nseasons 6\nwanderlust 90\nisland A 6 4\nisland B 6 0\nroute A B 9")
  runs = each(batch_size, batch_size + 1, 2 * batch_size + 1)
  plans = List.filled_by(runs, index => Plan { ..plan, seed: 9 + index })
  forecast = play(plan, runs, 2)
  expect forecast.outcomes == plans.map(seeded => model_outcome(seeded, 2))

  tallies = plans.map(seeded => story.play(seeded).tallies[1])
  expect forecast.tallies[1] == Tally {
    seasons_occupied: tallies.sum(tally => tally.seasons_occupied),
    died_out: tallies.sum(tally => tally.died_out),
    colonized: tallies.sum(tally => tally.colonized),
    bred: tallies.sum(tally => tally.bred),
  }
}

test "no more runs last to a later season, or above a higher floor" (seed: Int) {
  var rng = random.new(seed)
  (plan, floor) = (model.random_plan(edit rng), rng.between(1, 15))
  (lower, higher) = (play(plan, 4, floor), play(plan, 4, floor + rng.between(1, 5)))
  for season in 0..=plan.seasons {
    expect lower.lasted(season + 1).part <= lower.lasted(season).part
    expect higher.lasted(season).part <= lower.lasted(season).part
  }
}

test "a run has only lasted to the seasons before its loss, and a tie goes to the lower seed" {
  losses: List<Int?> = [5, none, 3, 3]
  outcomes = List.filled_by(4, seed => Outcome {
    seed,
    lost_in: losses[seed],
    voles: 0,
    islands_occupied: 0,
  })

  forecast = Forecast { outcomes, tallies: [] }
  expect [2, 3, 4, 5].map(season => forecast.lasted(season).part) == [4, 2, 2, 1]
  expect forecast.lost_soonest() == (3, 2)
}
