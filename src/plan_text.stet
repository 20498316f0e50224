// Reads a plan from the text that the ecologist writes. README.md describes the format.
import ./plan { Biology, IslandId, Meters, Percent, Plan, Route, Site, is_name }

// `line` is none if the mistake is something that's missing.
pub data Mistake { line: Int?, message: Text }

pub fn Mistake.explain(self) -> Text {
  if @line is some(line) {
    "line {line} of the plan: {@message}"
  } else {
    "in the plan, {@message}"
  }
}

type BadLine { message: Text }

type Draft {
  seed: Int? = none,
  seasons: plan.Season? = none,
  biology: Biology = Biology {},
  sites: List<Site> = [],
  routes: List<Route> = [],
  settings: Set<Text> = Set(),
  joined: Set<(Int, Int)> = Set(),
  unchecked: List<(Int, Int)> = [],  // the line and the season of each release above `seasons`
}
  claim every low: IslandId, high: IslandId {
    low > high or @routes.count(route => route.joins(low, high)) <= Int(@joined.has((low, high)))
  }

pub fn parse(text: Str) -> Plan {
  claim if succeeds { result.has_no_double_routes() }

  var draft = Draft {}
  for index, line in text.trim_prefix("\u{feff}").lines() {
    draft.add_line(index + 1, line.cut('#').0.words().list()) catch e {
      fail Mistake { line: index + 1, message: e.message }
    }
  }

  seed = draft.seed else fail missing("seed")
  seasons = draft.seasons else fail missing("seasons")
  if draft.sites.is_empty() { fail missing("island") }
  if draft.unchecked.first_where(((_, season)) => season > seasons) is some((line, _)) {
    fail Mistake { line, message: out_of_range("the season", 1, seasons).message }
  }

  Plan { seed, seasons, biology: draft.biology, sites: draft.sites, routes: draft.routes }
}

fn missing(word: Str) -> Mistake { Mistake { line: none, message: "there's no `{word}` line" } }
fn bad(message: Str) -> BadLine { BadLine { message } }

fn Draft.add_line(edit self, line: Int, words: [Str]) {
  match words {
    [] => {}
    ["island", name, room, founders] => @add_island(name, room, founders)
    ["island", ..] => fail bad("expected `island NAME ROOM VOLES`")
    ["route", from, to, meters] => @add_route(from, to, meters)
    ["route", ..] => fail bad("expected `route NAME NAME METERS`")
    ["release", name, season, voles] => @add_release(line, name, season, voles)
    ["release", ..] => fail bad("expected `release NAME SEASON VOLES`")
    [name, value] => @set(name, value)
    else => fail bad("expected an island, a route, or a setting and its value")
  }
}

fn Draft.set(edit self, name: Str, value: Str) {
  if @settings.has(name) { fail bad("{name} is set twice") }
  @settings.add(name)
  match name {
    "seed" => @seed = number(name, value, 0, Int.max_value())
    "seasons" => @seasons = number(name, value, 1, plan.max_seasons)
    "survival" => @biology.survival = percent(name, value)
    "fertility" => @biology.fertility = percent(name, value)
    "wanderlust" => @biology.wanderlust = percent(name, value)
    "storms" => @biology.storms = percent(name, value)
    "range" => @biology.range = distance(name, value)
    else => fail bad("there's no setting called {name}")
  }
}

fn Draft.add_island(edit self, name: Str, room_text: Str, founders_text: Str) {
  if not is_name(name) {
    fail bad("a name has to be printable, and can't begin with a dash")
  }

  if @sites.any(site => site.name == name) { fail bad("there are two islands called {name}") }
  if @sites.size >= plan.max_islands { fail bad("there can be at most {plan.max_islands} islands") }
  room = number("the room", room_text, 1, plan.max_room)
  founders = number("the number of voles", founders_text, 0, room)
  @sites.push(Site { name, room, founders })
}

fn Draft.add_route(edit self, from_name: Str, to_name: Str, meters: Str) {
  (from, to) = (@find(from_name), @find(to_name))
  if from == to { fail bad("a route needs two different islands") }
  pair = (min(from, to), max(from, to))
  if @joined.has(pair) { fail bad("{from_name} and {to_name} already have a route") }
  @joined.add(pair)
  @routes.push(Route { from, to, meters: distance("the distance", meters) })
}

fn Draft.add_release(edit self, line: Int, name: Str, season_text: Str, voles: Str) {
  id = @find(name)
  season = number("the season", season_text, 1, @seasons else plan.max_seasons)
  if @seasons is none { @unchecked.push((line, season)) }
  edit releases = @sites[id].releases
  if releases.has(season) { fail bad("{name} already has a release in season {season}") }
  releases[season] = number("the number of voles", voles, 1, plan.max_batch)
}

fn Draft.find(self, name: Str) -> IslandId {
  @sites.find_where(site => site.name == name)
    else fail bad("no island above this line is called {name}")
}

fn distance(what: Str, text: Str) -> Meters { number(what, text, 1, plan.max_meters) }
fn percent(what: Str, text: Str) -> Percent { number(what, text, 0, plan.max_percent) }

fn number(what: Str, text: Str, low: Int, high: Int) -> Int {
  claim if succeeds { low <= result <= high }

  if text.to_int() is some(value) and low <= value <= high { return value }
  fail out_of_range(what, low, high)
}

fn out_of_range(what: Str, low: Int, high: Int) -> BadLine {
  bad("{what} has to be a whole number from {low} to {high}")
}
