// The story as one process would tell it, with no steps, no waiting and no file. Tests compare the
// real islands with it. It follows README.md, and calls none of the program's functions, so that a
// slip in those can't be in both. It does have to roll the same dice in the same order.
import random
import ./ecology { Vole }
import ./plan { Biology, Plan, Route, Site }
import ./timeline { Census }

// One island at the end of a season.
pub data Outcome { residents: List<Vole>, census: Census, pups: Int }

// Returns each island's outcome for each season, beginning with the founders.
pub fn story(plan: Plan) -> List<List<Outcome>> {
  var islands = List.filled_by(plan.sites.size, id => release_founders(plan, id))
  var seasons: List<List<Outcome>> = [islands.map(island => island.outcome())]
  for season in 1..=plan.seasons {
    for edit island in islands {
      island.live(plan, season)
      island.restock(plan, season)
    }

    for id in 0..islands.size {
      for (meters, from) in swims(plan, id) {
        swimmers = islands[from].swimmers.filter(((to, _)) => to == id).map(((_, vole)) => vole)
        islands[id].land(plan, season, from, meters, swimmers)
      }
    }

    seasons.push(islands.map(island => island.outcome()))
  }

  seasons
}

// Returns each island's residents after the last season.
pub fn ending(plan: Plan) -> List<List<Vole>> {
  story(plan)[plan.seasons].map(outcome => outcome.residents)
}

type Island {
  id: Int,
  room: Int,
  voles: List<Vole> = [],
  swimmers: List<(Int, Vole)> = [],
  numbered: Int = 0,
  pups: Int = 0,  // in the latest season
  census: Census = Census {},
}

fn release_founders(plan: Plan, id: Int) -> Island {
  var island = Island { id, room: plan.sites[id].room }
  for index in 0..plan.sites[id].founders { island.add_pup(0, is_female: index % 2 == 0) }
  island
}

fn Island.outcome(self) -> Outcome {
  Outcome { residents: @voles, census: Census { ..@census, population: @voles.size }, pups: @pups }
}

fn Island.add_pup(edit self, season: Int, is_female: Bool) {
  @numbered += 1
  @census.born += 1
  @voles.push(Vole { birthplace: @id, serial: @numbered, born: season, is_female })
}

// Returns the distance and the island at the other end of each route, nearest first.
fn swims(plan: Plan, id: Int) -> List<(Int, Int)> {
  plan.routes
    .filter(route => route.from == id or route.to == id)
    .map(route => (Int(route.meters), route.from + route.to - id))
    .sorted()
}

// `purpose` is the sender of a landing, or 1,000 for what happens ashore.
fn Island.dice(self, plan: Plan, season: Int, purpose: Int) -> random.Rng {
  random.stream(plan.seed, 1_001_000 * season + 1001 * @id + purpose)
}

fn Island.live(edit self, plan: Plan, season: Int) {
  var rng = @dice(plan, season, 1000)
  (biology, is_winter) = (plan.biology, season % 4 == 0)
  (@census, @swimmers) = (Census {}, [])

  weather = if not is_winter { 100 } else if rng.below(100) < biology.storms { 15 } else { 85 }
  for vole in replace(edit @voles, []) {
    survives = season < vole.born + 8 and rng.below(10_000) < biology.survival * weather
    if survives { @voles.push(vole) } else { @census.died += 1 }
  }

  var pups = 0
  free = @room - @voles.size
  if not is_winter and @voles.any(vole => not vole.is_female) {
    for _ in 0..@voles.count(vole => vole.is_female) {
      if rng.below(100 * @room) < biology.fertility * free { pups += 2 + rng.below(4) }
    }
  }

  @pups = min(pups, free)
  for _ in 0..@pups { @add_pup(season, is_female: rng.below(2) == 0) }

  routes = swims(plan, @id)
  if routes.is_empty() { return }
  crowd = @voles.size
  for vole in replace(edit @voles, []) {
    if rng.below(100 * @room) < biology.wanderlust * crowd {
      @swimmers.push((choose_island(edit rng, routes), vole))
      @census.left += 1
    } else {
      @voles.push(vole)
    }
  }
}

fn Island.restock(edit self, plan: Plan, season: Int) {
  for index in 0..(plan.sites[@id].releases.get(season) else 0) {
    if @voles.size == @room { break }
    @add_pup(season, is_female: index % 2 == 0)
  }
}

fn choose_island(edit rng: random.Rng, routes: [(Int, Int)]) -> Int {
  weights = routes.map(((meters, _)) => 1_000_000_000_000 / meters)
  ticket = rng.below(weights.sum())
  var chosen = 0
  while weights[..chosen + 1].sum() <= ticket { chosen += 1 }
  routes[chosen].1
}

fn Island.land(edit self, plan: Plan, season: Int, from: Int, meters: Int, swimmers: [Vole]) {
  var rng = @dice(plan, season, from)
  range = Int(plan.biology.range)
  for vole in swimmers {
    if rng.below(range.pow(2) + meters.pow(2)) >= range.pow(2) {
      @census.drowned += 1
    } else if rng.below(@room) >= @room - @voles.size {
      @census.turned_away += 1
    } else {
      @census.settled += 1
      @voles.push(vole)
    }
  }
}

// Returns a few small islands with restless voles. The routes may form rings, or leave islands out.
pub fn random_plan(edit rng: random.Rng, most_seasons: Int = 9) -> Plan {
  var sites = List<Site>(), routes = List<Route>()
  for id in 0..rng.between(1, 6) {
    room = rng.between(1, 12)
    sites.push(Site { name: "I{id}", room, founders: rng.between(0, room) })
    for other in 0..id {
      if rng.chance(0.6) {
        routes.push(Route { from: id, to: other, meters: 100 * rng.between(1, 3) })
      }
    }
  }

  Plan {
    seed: rng.below(1000),
    seasons: rng.between(1, most_seasons),
    biology: Biology { wanderlust: 70 },
    sites,
    routes,
  }
}

// Gives each island a release in about one season of five. Many are too large for it.
pub fn with_releases(edit rng: random.Rng, take plan: Plan) -> Plan {
  var stocked = plan
  for season in 1..=stocked.seasons {
    for edit site in stocked.sites {
      if rng.chance(0.2) { site.releases[season] = rng.between(1, 8) }
    }
  }

  stocked
}

// A test that calls this runs twice: with a random plan, and with releases added to it.
pub fn plan_with_or_without_releases(edit rng: random.Rng, most_seasons: Int = 9) -> Plan {
  plain = random_plan(edit rng, most_seasons)
  each(plain, with_releases(edit rng, plain))
}

// Returns the plan with every island empty at first.
pub fn without_founders(take plan: Plan) -> Plan {
  Plan { ..plan, sites: plan.sites.map(site => Site { ..site, founders: 0 }) }
}

// Returns the first season that ends with any vole, or 0 if none ever does. No vole can be lost
// before then.
pub fn first_season_with_voles(plan: Plan) -> Int {
  story(plan).find_where(islands => islands.any(island => island.residents.size > 0)) else 0
}
