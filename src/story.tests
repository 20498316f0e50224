import random
import ./model
import ./plan { Biology }
import ./plan_text
import ./timeline { Timeline }

// Counts by the chart's own turnings, with all of an island's seasons at hand.
fn tally_from_chart(outcomes: [model.Outcome]) -> Tally {
  seasons = outcomes.map(outcome => outcome.census)
  turnings = Timeline { name: "", room: 0, seasons }.turnings()
  var tally = Tally { seasons_occupied: seasons[1..].count(census => census.population > 0) }
  for index, turning in turnings {
    if turning.change is :extinction {
      tally.died_out += 1
      continue
    }

    tally.colonized += 1
    last = turnings.get(index + 1)?.season else (seasons.size - 1)
    if outcomes[turning.season + 1..last + 1].any(outcome => outcome.pups > 0) { tally.bred += 1 }
  }

  tally
}

fn expect_model_story(plan: Plan) {
  (story, seasons) = (play(plan), model.story(plan))
  expect story.tallies == List.filled_by(plan.sites.size, id => {
    tally_from_chart(seasons.map(islands => islands[id]))
  })

  voles = seasons.map(islands => islands.sum(island => island.residents.size))
  expect story.voles + List.filled(voles.size - story.voles.size, 0) == voles
  expect story.islands_occupied == seasons[plan.seasons].count(island => island.residents.size > 0)
}

test "a story has the model's voles, and the chart's extinctions and colonizations" (
  seed: Int,
  biology: Biology,
) {
  var rng = random.new(seed)
  restless = model.plan_with_or_without_releases(edit rng, most_seasons: 30)
  expect_model_story(each(restless, Plan { ..restless, seed, biology }))
}

test "a story matches the model and the chart where colonies come and go, and only some breed" {
  plan = plan_text.parse("""
    seed 0
    seasons 100
    survival 95
    storms 0
    wanderlust {each(30, 100)}
    island Main 40 10
    island Near 40 10
    island Rock 5 0
    route Main Near 10
    route Main Rock 50
    """)
  plans = List.filled_by(5, seed => Plan { ..plan, seed })
  for seeded in plans { expect_model_story(seeded) }
  rocks = plans.map(seeded => play(seeded).tallies[2])
  expect 0 < rocks.sum(rock => rock.bred) < rocks.sum(rock => rock.colonized)
}

// Each season, from season 0, has its population and the number of pups born in it.
fn tally_of(seasons: [(Size, Size)]) -> Tally {
  var watch = Watch(seasons[0].0)
  for (population, pups) in seasons[1..] { watch.end_season(population, pups) }
  watch.tally
}

test "founders aren't a colonization, and season 0 isn't counted as occupied" {
  expect tally_of([(2, 0), (6, 4), (0, 0)]) == Tally { seasons_occupied: 1, died_out: 1 }
}

test "a colony has bred once, however many litters it has" {
  expect tally_of([(0, 0), (2, 0), (5, 3), (8, 3)])
    == Tally { seasons_occupied: 3, colonized: 1, bred: 1 }
}

test "a pup counts in the season that its colony dies out, but not for an earlier colony" {
  expect tally_of([(0, 0), (2, 0), (0, 3)]).bred == 1
  expect tally_of([(0, 0), (1, 0), (0, 0), (2, 0), (5, 3)])
    == Tally { seasons_occupied: 3, died_out: 1, colonized: 2, bred: 1 }
}

test "a released pair's pups count as breeding, and a second release doesn't" {
  (voles, bred) = each((1, 0), (2, 1))
  plan = plan_text.parse("""
    seed 1
    seasons 3
    survival 100
    fertility 100
    island A 1000 0
    release A 1 {voles}
    release A 2 1
    """)
  expect play(plan).tallies == [Tally { seasons_occupied: 3, colonized: 1, bred }]
}

test "a story with no voles left goes on to its last release, and stays lost" {
  plan =
    plan_text.parse("seed 1\nseasons 5\nsurvival 0\nisland A 9 3\nrelease A 5 4\nrelease A 2 1")
  expect play(plan).voles == [3, 0, 1, 0, 0, 4] and play(plan).lost_in(1) == 1
}

test "a run is lost in the first season below the floor, even if the voles recover" {
  story = Story { voles: [5, 6, 4, 9, 3, 9], islands_occupied: 1, tallies: [] }
  expect story.lost_in(3) is none
  expect story.lost_in(4) == 4
  expect story.lost_in(5) == 2
  expect story.lost_in(6) == 0
}
