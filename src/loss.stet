// A plan without one of its islands or routes.
import ./plan { IslandId, Plan, Route }

// Each has its position in the plan.
pub type Loss = island(IslandId) | route(Size)

// Returns the islands and then the routes, each in the plan's order.
pub fn all(plan: Plan) -> List<Loss> {
  List.filled_by(plan.sites.size, id => Loss.island(id))
    + List.filled_by(plan.routes.size, index => Loss.route(index))
}

pub fn Loss.label(self, plan: Plan) -> Text {
  match self {
    :island(id) => "island {plan.name(id)}"
    :route(index) => "route {plan.name(plan.routes[index].from)} {plan.name(plan.routes[index].to)}"
  }
}

// Returns the plan as it would read with the line struck out, or none if that leaves no island.
pub fn Loss.strike_from(self, plan: Plan) -> Plan? {
  match self {
    :island(id) => without_island(plan, id)
    :route(index) => Plan { ..plan, routes: plan.routes[..index] + plan.routes[index + 1..] }
  }
}

// The later islands move up, and so get other dice, just as they would in a world with this plan.
fn without_island(plan: Plan, lost: IslandId) -> Plan? {
  claim (result is none) == (plan.sites.size == 1)

  // No route is left joining other islands than it did.
  claim if result is some(rest) {
    every route in rest.routes {
      plan.routes.any(was => {
        was.meters == route.meters
          and plan.sites[was.from] == rest.sites[route.from]
          and plan.sites[was.to] == rest.sites[route.to]
      })
    }
  }

  if plan.sites.size == 1 { return none }

  routes = plan.routes
    .filter(route => route.from != lost and route.to != lost)
    .map(route => Route { ..route, from: moved_up(route.from, lost), to: moved_up(route.to, lost) })
  Plan { ..plan, sites: plan.sites[..lost] + plan.sites[lost + 1..], routes }
}

fn moved_up(id: IslandId, lost: IslandId) -> IslandId {
  if id > lost { id - 1 } else { id }
}
