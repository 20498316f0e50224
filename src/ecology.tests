import ./plan_text

// Island 0 has this many of its 10,000 places filled. Its neighbors are 100 m and 400 m away.
fn plan_with(voles: Int, settings: Str = "") -> Plan {
  plan_text.parse("""
    seed 5
    seasons 9
    island Home 10000 {voles}
    island Near 10000 0
    island Far 10000 0
    route Home Near 100
    route Home Far 400
    {settings}
    """)
}

fn first_season(plan: Plan, season: Season = 1) -> Ashore {
  var residents = founders(plan, 0)
  live(plan, 0, season, residents.size, edit residents)
}

// The margin is at least three standard deviations of each count that it's used for.
fn is_about(count: Int, expected: Int) -> Bool { (count - expected).abs() <= 3 * expected.isqrt() }

test "winter kills more, a storm kills most, and nobody outlives two years" {
  expect is_about(first_season(plan_with(5000)).died.size, 1000)
  expect is_about(first_season(plan_with(5000, "storms 0"), 4).died.size, 1600)
  expect is_about(first_season(plan_with(5000, "storms 100"), 4).died.size, 4400)
  expect first_season(plan_with(5000, "survival 100"), 7).died.size == 0
  expect first_season(plan_with(5000, "survival 100"), 8).died.size == 5000
}

test "pups need a mother, a father, room and a warm season" {
  eager = "survival 100\nfertility 100"
  expect first_season(plan_with(100, eager)).born.size >= 100
  expect first_season(plan_with(1, eager)).born == []
  expect first_season(plan_with(10000, eager)).born == []
  expect first_season(plan_with(100, eager), 4).born == []
}

test "pups are numbered on from the last vole born there" {
  born = first_season(plan_with(100)).born
  expect born.map(vole => vole.serial) == List.filled_by(born.size, index => 101 + index)
}

test "more leave a crowded island, and most head for the nearer neighbor" {
  settled_life = "survival 100\nfertility 0"
  expect is_about(first_season(plan_with(5000, settled_life)).left.size, 500)
  left = first_season(plan_with(10000, settled_life)).left
  expect is_about(left.count(migrant => migrant.to == 1), 1600)
  expect is_about(left.count(migrant => migrant.to == 2), 400)
}

test "nobody leaves an island that has no routes" {
  plan = plan_text.parse("seed 1\nseasons 1\nwanderlust 100\nisland Alone 50 50")
  expect first_season(plan).left == []
}

fn thousand_migrants(meters: Int, population: Size) -> Landing {
  plan = plan_with(1000)
  land(plan, 1, 1, Neighbor { id: 0, meters }, population, founders(plan, 0))
}

test "distance drowns migrants, and crowding turns them away" {
  expect thousand_migrants(1, 0).drowned == []
  expect is_about(thousand_migrants(400, 0).drowned.size, 500)
  expect is_about(thousand_migrants(1200, 0).drowned.size, 900)
  expect is_about(thousand_migrants(1, 9000).settled.size, 95)
  expect thousand_migrants(1, 10000).turned_away.size == 1000
}

test "another seed gives another season" {
  plan = plan_with(100)
  expect first_season(plan) == first_season(plan)
  expect first_season(plan) != first_season(Plan { ..plan, seed: 6 })
}

test "a litter has two to five pups" {
  pair = plan_with(2, "survival 100\nfertility 100")
  sizes = List.filled_by(200, seed => first_season(Plan { ..pair, seed }).born.size)
  expect Set.of(sizes) == Set.of([2, 3, 4, 5])
}

test "twin islands have their own storms, in each winter" {
  twins =
    plan_text.parse("seed 1\nseasons 400\nsurvival 100\nstorms 50\nisland A 40 0\nisland B 40 0")
  weather = List.filled_by(100, year => (has_storm(twins, 0, year), has_storm(twins, 1, year)))
  storms = (each(false, true), each(false, true))
  expect is_about(weather.count(winter => winter == storms), 25)
}

// A storm kills 34 of 40 voles on average, and any other winter 6.
fn has_storm(plan: Plan, id: IslandId, year: Int) -> Bool {
  winter = 4 * (year + 1)
  var voles = List.filled(40, Vole { birthplace: id, serial: 1, born: winter - 1, is_female: true })
  live(plan, id, winter, 40, edit voles).died.size > 20
}

test "the same migrants fare differently on another island, in another season or from elsewhere" {
  plan = plan_with(100)
  migrants = founders(plan, 0)
  (id, season, from) = each((2, 1, 0), (1, 2, 0), (1, 1, 2))
  expect land(plan, id, season, Neighbor { id: from, meters: 400 }, 0, migrants)
    != land(plan, 1, 1, Neighbor { id: 0, meters: 400 }, 0, migrants)
}

test "a release comes after the pups, begins with a female, and neither dies nor leaves that season" {
  season = each(1, 4)
  plain = first_season(plan_with(101, "wanderlust 100"), season)
  released = List.filled_by(3, index => {
    Vole {
      birthplace: 0,
      serial: 102 + plain.born.size + index,
      born: season,
      is_female: index != 1,
    }
  })

  expect first_season(plan_with(101, "wanderlust 100\nrelease Home {season} 3"), season)
    == Ashore { ..plain, released }
}

test "a release only takes the room that's free once the migrants have left" {
  (voles, wanderlust, released) =
    each((0, 0, 10_000), (9997, 0, 3), (10_000, 0, 0), (10_000, 100, 10_000))
  settings = "survival 100\nfertility 0\nwanderlust {wanderlust}\nrelease Home 1 100000"
  expect first_season(plan_with(voles, settings)).released.size == released
}
