import random
import ./model
import ./plan { Biology }

test "islands in lockstep end each season with the model's voles, and none at sea" (
  seed: Int,
  biology: Biology,
) {
  var rng = random.new(seed)
  restless = model.random_plan(edit rng)
  plan = each(restless, Plan { ..restless, seed, biology })
  var islands = found(plan)
  for season, outcomes in model.story(plan) {
    if season > 0 { play_season(plan, edit islands) }
    expect islands.map(island => island.residents) == outcomes.map(outcome => outcome.residents)
    expect islands.all(island => island.at_sea == [])
  }
}
