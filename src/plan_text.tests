import ./plan { Neighbor, max_islands }

const start = "seed 1\nseasons 4\nisland A 10 5\nisland B 10 0\n"

test "a plan has islands, routes, settings and comments" {
  parsed = parse("{start}\n# note\nisland Å 3 3 # small\r\nroute A B 90\nroute Å A 20\nstorms 0")
  expect parsed.seed == 1 and parsed.seasons == 4
  expect parsed.biology == Biology { storms: 0 }
  expect parsed.sites[2] == Site { name: "Å", room: 3, founders: 3 }
  expect parsed.neighbors(0) == [Neighbor { id: 2, meters: 20 }, Neighbor { id: 1, meters: 90 }]
  expect parsed.neighbors(1) == [Neighbor { id: 0, meters: 90 }]
}

test "each setting goes to its own field, up to its limit" {
  settings = "survival 1\nfertility 2\nwanderlust 3\nstorms 100\nrange 40000000"
  parsed = parse("seed 0\nseasons 100000\nisland A 100000 100000\n{settings}")
  expect parsed.seasons == 100_000
  expect parsed.biology
    == Biology { survival: 1, fertility: 2, wanderlust: 3, storms: 100, range: 40_000_000 }
}

test "of two neighbors that are as near, the one that's first in the plan comes first" {
  parsed = parse("{start}island C 1 0\nroute C B 5\nroute C A 5")
  expect parsed.neighbors(2).map(neighbor => neighbor.id) == [0, 1]
}

table BadPlan  | text: Str       | message: Str {
  short_island | "island C 5"    | "expected `island NAME ROOM VOLES`"
  short_route  | "route A B"     | "expected `route NAME NAME METERS`"
  one_word     | "storms"        | "expected an island, a route, or a setting and its value"
  unknown      | "owls 3"        | "there's no setting called owls"
  set_twice    | "seed 2"        | "seed is set twice"
  over_100     | "storms 101"    | "storms has to be a whole number from 0 to 100"
  dash         | "island -C 5 5" | "a name has to be printable, and can't begin with a dash"
  same_name    | "island A 5 5"  | "there are two islands called A"
  no_room      | "island C 0 0"  | "the room has to be a whole number from 1 to 100000"
  overfull     | "island C 5 6"  | "the number of voles has to be a whole number from 0 to 5"
  to_itself    | "route A A 5"   | "a route needs two different islands"
  to_nowhere   | "route A C 5"   | "no island above this line is called C"
  with_unit    | "route A B 5km" | "the distance has to be a whole number from 1 to 40000000"
}

test "a mistake is reported with its line" {
  bad_plan = each(BadPlan.all)
  expect parse(start + bad_plan.text) fails e and e.line == 5 and e.message == bad_plan.message
}

test "two islands have one route at most" {
  expect parse("{start}route A B 5\nroute B A 6") fails Mistake { line: some(6), .. }
}

test "releases come in any order, up to their limits, and may be above the seasons" {
  releases = "release A 4 100000\nrelease B 4 2\nrelease A 1 1"
  parsed = parse(each(start + releases, "{start.replace("seasons 4", "")}{releases}\nseasons 4"))
  expect parsed.sites[0].releases == Map.of_pairs([(1, 1), (4, 100_000)])
  expect parsed.sites[1].releases == Map.of_pairs([(4, 2)])
}

table BadRelease | text: Str    | message: Str {
  short          | "A 1"        | "expected `release NAME SEASON VOLES`"
  long           | "A 1 2 3"    | "expected `release NAME SEASON VOLES`"
  nowhere        | "C 1 2"      | "no island above this line is called C"
  too_soon       | "A 0 2"      | "the season has to be a whole number from 1 to 4"
  too_late       | "A 5 2"      | "the season has to be a whole number from 1 to 4"
  no_voles       | "A 1 0"      | "the number of voles has to be a whole number from 1 to 100000"
  too_many       | "A 1 100001" | "the number of voles has to be a whole number from 1 to 100000"
  twice          | "A 02 1"     | "A already has a release in season 2"
}

test "a bad release is reported with its line" {
  release = each(BadRelease.all)
  expect parse("{start}release A 2 1\nrelease {release.text}\nisland C 5 0") fails e
    and e == Mistake { line: 6, message: release.message }
}

test "a release that turns out to be too late when the seasons are set is reported with its own line" {
  expect parse(
    "seed 1\nisland A 9 0\nrelease A 4 1\nrelease A 5 1\nrelease A 6 1\nseasons 4"
  ) fails e and e == Mistake { line: 4, message: BadRelease.too_late.message }
}

test "the seed, the seasons and an island are required" {
  expect parse("") fails e and e == missing("seed")
  expect parse("seed 1") fails e and e == missing("seasons")
  expect parse("seed 1\nseasons 1") fails e and e == missing("island")
}

test "the limit on islands is exact" {
  var text = "seed 1\nseasons 1\n"
  for id in 0..max_islands { text.add("island I{id} 1 0\n") }
  expect parse(text).sites.size == max_islands
  expect parse("{text}island More 1 0") fails Mistake { line: some(1003), .. }
}

test "no text makes the parser panic" (name: Text, value: Text) {
  line = each(
    "{name} {value}",
    "island {name} 5 {value}",
    "route A {name} {value}",
    "release A {name} {value}",
  )
  _ = parse(start + line) catch _ { return }
}
