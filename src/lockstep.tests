import random
import ./model
import ./plan { Biology }

test "islands in lockstep end each season with the model's voles, and none at sea" (
  seed: Int,
  biology: Biology,
) {
  var rng = random.new(seed)
  restless = model.plan_with_or_without_releases(edit rng)
  plan = each(restless, Plan { ..restless, seed, biology })
  var islands = found(plan)
  for season, outcomes in model.story(plan) {
    if season > 0 { _ = play_season(plan, edit islands) }
    expect islands.map(island => island.residents) == outcomes.map(outcome => outcome.residents)
    expect islands.all(island => island.at_sea == [])
  }
}

test "a release changes nothing in any earlier season" (seed: Int, batch: plan.Batch) {
  var rng = random.new(seed)
  before = model.plan_with_or_without_releases(edit rng)
  (id, season) = (rng.below(before.sites.size), rng.between(1, before.seasons))
  var after = copy before
  after.sites[id].releases[season] = batch
  var without = found(before), islands = found(after)
  expect islands == without
  for _ in 1..season {
    _ = play_season(before, edit without)
    _ = play_season(after, edit islands)
    expect islands == without
  }
}
