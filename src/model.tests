// The story as one process would tell it, with no steps, no waiting and no file. Tests compare the
// real islands with it.
import random
import ./ecology { Migrant, Vole }
import ./plan { Biology, Plan, Route, Site }

// Returns each island's residents at the end of each season, beginning with the founders.
pub fn story(plan: Plan) -> List<List<List<Vole>>> {
  var residents = List.filled_by(plan.sites.size, id => ecology.founders(plan, id))
  var numbered = plan.sites.map(site => Int(site.founders))
  var seasons: List<List<List<Vole>>> = [residents]
  for season in 1..=plan.seasons {
    var left = List<List<Migrant>>()
    for id in 0..plan.sites.size {
      ashore = ecology.live(plan, id, season, numbered[id], edit residents[id])
      numbered[id] += ashore.born.size
      left.push(ashore.left)
    }

    for id in 0..plan.sites.size {
      for from in plan.neighbors(id) {
        voles = left[from.id].filter(migrant => migrant.to == id).map(migrant => migrant.vole)
        landing = ecology.land(plan, id, season, from, residents[id].size, voles)
        residents[id].extend(landing.settled)
      }
    }

    seasons.push(residents)
  }

  seasons
}

// Returns a few small islands with restless voles. The routes may form rings, or leave islands out.
pub fn random_plan(edit rng: random.Rng) -> Plan {
  var sites = List<Site>(), routes = List<Route>()
  for id in 0..rng.between(1, 6) {
    room = rng.between(1, 12)
    sites.push(Site { name: "I{id}", room, founders: rng.between(0, room) })
    for other in 0..id {
      if rng.chance(0.6) {
        routes.push(Route { from: id, to: other, meters: 100 * rng.between(1, 3) })
      }
    }
  }

  Plan {
    seed: rng.below(1000),
    seasons: rng.between(1, 9),
    biology: Biology { wanderlust: 70 },
    sites,
    routes,
  }
}
