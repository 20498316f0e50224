import random
import ./model
import ./plan_text

fn parse_lines(lines: [Text]) -> Plan {
  plan_text.parse("seed 4\nseasons 7\nstorms 33\n{lines.join("\n")}")
}

// Returns the lines for some islands and then their routes, which are in any order and direction.
fn random_lines(edit rng: random.Rng) -> List<Text> {
  plan = model.random_plan(edit rng)
  var routes = List<Text>()
  for route in plan.routes {
    (from, to) = if rng.chance(0.5) { (route.from, route.to) } else { (route.to, route.from) }
    routes.push("route {plan.name(from)} {plan.name(to)} {route.meters}")
  }

  rng.shuffle(edit routes)
  plan.sites.map(site => "island {site.name} {site.room} {site.founders}") + routes
}

fn random_releases(edit rng: random.Rng, plan: Plan) -> List<Text> {
  model.with_releases(edit rng, plan).sites.flat_map(site => {
    site.releases.map((season, voles) => "release {site.name} {season} {voles}")
  })
}

test "a loss is the plan with its line struck out, and an island takes its routes and releases" (
  seed: Int,
) {
  var rng = random.new(seed)
  losable = random_lines(edit rng)
  lines = each(losable, losable + random_releases(edit rng, parse_lines(losable)))
  plan = parse_lines(lines)
  expect all(plan).size == losable.size
  for index, loss in all(plan) {
    words = lines[index].words().list()
    is_island = words[0] == "island"
    expect loss.label(plan) == words[..if is_island { 2 } else { 3 }].join(" ")

    kept =
      lines.filter(line => line != lines[index] and not (is_island and line.words().has(words[1])))
    expect loss.strike_from(plan) == if kept.is_empty() { none } else { parse_lines(kept) }
  }
}
