// These tests run the real main on a simulated machine.
import codec
import random
import sha256
import server/scenarios {
  CommandResult, HostProcess, main_host, read_file, run_command, start_command, wait, write_file,
}
import ./lockstep
import ./model
import ./stand_ins { save_beginning }

// Three islands in a row, with restless voles.
pub const plan_source = """
  seed 3
  seasons 6
  wanderlust 70
  island A 12 10
  island B 8 0
  island C 8 4
  route A B 100
  route B C 100
  """

// It's short, so that the simulator can try a fault at every file operation. Voles cross both ways.
pub const short_plan = """
  seed 3
  seasons 2
  wanderlust 80
  island A 12 10
  island B 12 6
  route A B 50
  """

// Both of A's voles leave for B, and settle there.
pub const exodus_plan = """
  seed 2
  seasons 1
  survival 100
  wanderlust 100
  island A 2 2
  island B 900 1
  route A B 1
  """

// Each command that only reads a world.
pub const readers: List<Text> = ["status w", "voles w", "check w", "chart w", "life w A-1"]

// Runs a test's commands on a machine that has the program and these files.
pub fn with_files(files: [(Str, [u8])], scene: fn()) {
  scenarios.run(main, autostart: false, files: files, scene)
}

// Runs a test's commands on a machine where this plan has been made into the world "w".
pub fn with_world(source: Str = plan_source, scene: fn()) {
  with_files([("plan", source.bytes)], () => {
    expect run_command("new plan w") == CommandResult {}
    scene()
  })
}

pub fn start(name: Str) -> HostProcess { start_command("run w {name}") }

// Runs these islands side by side, and expects them all to finish.
pub fn run_to_end(names: [Str]) {
  for process in names.map(name => start(name)) { expect process.wait_for_exit(10m) == 0 }
}

pub fn refusal(message: Str) -> CommandResult {
  CommandResult { exit_code: 1, stderr: "islands: {message}\n" }
}

pub fn digest(bytes: [u8]) -> Text { codec.hex(sha256.sha256(bytes)) }

pub fn expect_every_vole_in_one_place() {
  result = run_command("check w")
  expect result.stderr == "" and result.stdout.ends_with("each in exactly one place\n")
}

pub fn expect_model_ending() {
  expect_every_vole_in_one_place()
  main_host().run_function(() => {
    world = World.open_to_read("w")
    residents = List.filled_by(world.plan.sites.size, id => world.load(id).island.residents)
    story = model.story(world.plan)
    expect residents == story[world.plan.seasons].map(outcome => outcome.residents)
    for id, island in timeline.read_all(world) {
      expect island.seasons == story.map(season => season[id].census)
    }
  })
}

// Expects this of a forecast on a machine that has only the plan.
pub fn expect_forecast(source: Str, options: Str, expected: CommandResult) {
  with_files([("plan", source.bytes)], () => {
    expect run_command("forecast plan {options}") == expected
  })
}

test "new refuses a bad plan, and never replaces a file" with scenarios {
  with_world(() => {
    expect run_command("new plan w") == refusal("w: it already exists")
    expect run_command("new plan plan") == refusal("plan: it already exists")
    expect run_command("new nothing x") == refusal("nothing: no such file or folder")
    write_file("bad", "seed 1\nisland A")
    expect run_command("new bad x")
      == refusal("line 2 of the plan: expected `island NAME ROOM VOLES`")
    write_file("bad", "seed 1\nseasons 4\nisland Holm 10 3\nrelease Holm 5 2\n")
    expect run_command("new bad x")
      == refusal("line 4 of the plan: the season has to be a whole number from 1 to 4")
    expect read_file("x") is none
    expect run_command("new plan").exit_code == 2
  })
}

test "islands that run at once tell the model's story, however they're scheduled" with scenarios {
  with_world(() => {
    simulate(only: [], () => run_to_end(["C", "A", "B"]))
    expect_model_ending()
  })
}

test "islands that run at once end in just the states that they do in lockstep" with scenarios {
  source = "{plan_source}\nroute C A 100"
  with_world(source, () => {
    simulate(only: [], () => run_to_end(["C", "A", "B"]))
    plan = plan_text.parse(source)
    var islands = lockstep.found(plan)
    for _ in 0..plan.seasons { _ = lockstep.play_season(plan, edit islands) }
    main_host().run_function(() => {
      world = World.open_to_read("w")
      for island in islands { expect world.load(island.id).island == island }
    })
  })
}

test "an island reports its seasons at its pace, and has nothing to do once it has finished"
    with scenarios {
  with_world("seed 1\nseasons 2\nsurvival 100\nisland A 5 1", () => {
    process = start_command("run w A -v --pace 1m")
    wait(30s)
    expect process.stdout() == "A: season 1 (spring) ends with 1 vole\n"
    expect process.wait_for_exit(2m) == 0
    expect process.stdout().lines()[1..]
      == ["A: season 2 (summer) ends with 1 vole", "A: finished season 2 with 1 vole"]
    expect run_command("run w A -v")
      == CommandResult { stdout: "A: finished season 2 with 1 vole\n" }
  })
}

test "run refuses an island that's unknown or already running, and a file that isn't a world"
    with scenarios {
  with_world(() => {
    expect run_command("run w Z") == refusal("there's no island called Z")
    expect run_command("run plan A") == refusal("that isn't a whole world file")
    expect run_command("run x A") == refusal("x: no such file or folder")
    first = start("A")
    wait(1s)
    expect run_command("run w A") == refusal("A is already running")
    first.signal(:kill)
    run_to_end(["A", "B", "C"])
    expect_model_ending()
  })
}

test "a second process takes over an island if the first one goes within a second" with scenarios {
  with_world(short_plan, () => {
    first = start("A")
    wait(1s)
    second = start("A")
    wait(900ms)
    first.signal(:kill)
    run_to_end(["B"])
    expect second.wait_for_exit(1m) == 0
    expect_model_ending()
  })
}

test "a command ends quietly if its output is closed" with scenarios {
  with_world(() => {
    process = start_command("voles w")
    process.close_output()
    expect process.wait_for_exit(1m) == 141 and process.stderr() == ""
  })
}

const chain_plan = """
  seed 7
  seasons 160
  island Hamar 160 90
  island Linga 50 20
  island Holm 36 12
  island Skerry 24 8
  island Stack 30 0
  island Farray 60 16
  route Hamar Linga 300
  route Hamar Holm 700
  route Linga Holm 350
  route Holm Skerry 250
  route Skerry Stack 300
  route Stack Farray 600
  """

test "a forecast gives the chance of lasting, by quarters, and each island's fortunes"
    with scenarios {
  stdout = """
    Seeds: 7 to 26
    Floor: 50
    Lasted to season 160: 7 of 20, or 35.0% (95% interval 18.1% to 56.7%)
    Lost soonest: seed 18, in season 16

    SEASON  LASTED  CHANCE    LOW   HIGH
        40      18   90.0%  69.9%  97.2%
        80      16   80.0%  58.4%  91.9%
       120      12   60.0%  38.7%  78.1%
       160       7   35.0%  18.1%  56.7%

    ISLAND  OCCUPIED  DIED OUT  COLONIZED  BRED
    Hamar      97.4%         4          3     1
    Linga      97.7%         5          4     3
    Holm       98.0%         6          5     5
    Skerry     95.3%        31         30    22
    Stack      85.6%        79         94    52
    Farray     61.0%        82         71     9

    """
  expect_forecast(chain_plan, "--runs 20 --floor 50", CommandResult { stdout })
}

test "a forecast has a hundred runs, repeats no quarter, and doesn't lose a run that's at the floor"
    with scenarios {
  source = "seed 0\nseasons 3\nsurvival 100\nfertility 0\nisland Holm 10 4\nisland Stack 5 0"
  stdout = """
    Seeds: 0 to 99
    Floor: 4
    Lasted to season 3: 100 of 100, or 100.0% (95% interval 96.3% to 100.0%)
    Lost soonest: none

    SEASON  LASTED  CHANCE    LOW    HIGH
         1     100  100.0%  96.3%  100.0%
         2     100  100.0%  96.3%  100.0%
         3     100  100.0%  96.3%  100.0%

    ISLAND  OCCUPIED  DIED OUT  COLONIZED  BRED
    Holm      100.0%         0          0     0
    Stack       0.0%         0          0     0

    """
  expect_forecast(source, "--floor 4", CommandResult { stdout })
}

const last_seeds_plan = "seed 9223372036854775806\nseasons 8\nsurvival 0\nisland Holm 10 4"

test "a forecast refuses a bad plan, and seeds past the largest" with scenarios {
  expect_forecast(
    "seed 1\nisland A",
    "",
    refusal("line 2 of the plan: expected `island NAME ROOM VOLES`"),
  )
  expect_forecast(
    last_seeds_plan,
    "--runs 3",
    refusal("3 runs would pass the largest seed, which is 9223372036854775807"),
  )
}

test "a forecast's runs or floor out of range, or a chart's format, are a wrong command line"
    with scenarios {
  (option, value) = each(
    ("--runs", "0"),
    ("--runs", "100001"),
    ("--floor", "0"),
    ("--floor", "-1"),
    ("--format", "svg"),
  )
  with_world(() => {
    result = run_command("forecast plan {option} {value}")
    expect result.exit_code == 2 and result.stdout == "" and result.stderr.contains(option)
  })
}

test "a forecast's CSV has a row for each run, up to the largest seed" with scenarios {
  stdout = """
    without,seed,lost_in,voles,islands
    ,9223372036854775806,1,0,0
    ,9223372036854775807,1,0,0

    """
  expect_forecast(last_seeds_plan, "--runs 2 --format csv", CommandResult { stdout })
  expect_forecast(
    last_seeds_plan,
    "--runs 3 --format csv",
    refusal("3 runs would pass the largest seed, which is 9223372036854775807"),
  )
}

const stormy_plan = """
  seed 1
  seasons 42
  storms 30
  island Holm 24 8
  island Hamar 60 30
  island Stack 16 0
  route Hamar Holm 300
  route Stack Holm 250
  """

test "losses are listed with the fewest lasted first, and an island before a route that ties"
    with scenarios {
  stdout = """
    Seeds: 1 to 16
    Floor: 1
    Lasted to season 42: 10 of 16, or 62.5% (95% interval 38.6% to 81.5%)
    Lost soonest: seed 16, in season 8

    SEASON  LASTED  CHANCE    LOW   HIGH
        11      15   93.8%  71.7%  98.9%
        21      14   87.5%  64.0%  96.5%
        32      11   68.8%  44.4%  85.8%
        42      10   62.5%  38.6%  81.5%

    ISLAND  OCCUPIED  DIED OUT  COLONIZED  BRED
    Holm       79.6%        12          5     3
    Hamar      75.4%        12          5     2
    Stack      65.3%        39         45    22

    WITHOUT           LASTED  CHANCE    LOW   HIGH
    island Hamar           0    0.0%   0.0%  19.4%
    route Hamar Holm       7   43.8%  23.1%  66.8%
    island Holm            8   50.0%  28.0%  72.0%
    island Stack           9   56.3%  33.2%  76.9%
    route Stack Holm       9   56.3%  33.2%  76.9%

    """
  expect_forecast(stormy_plan, "--runs 16 --losses", CommandResult { stdout })
}

test "a forecast's CSV has the whole plan first, and then each loss in the plan's order"
    with scenarios {
  stdout = """
    without,seed,lost_in,voles,islands
    ,1,,36,2
    ,2,,12,2
    ,3,,32,3
    island Holm,1,28,0,0
    island Holm,2,,2,1
    island Holm,3,23,0,0
    island Hamar,1,13,0,0
    island Hamar,2,9,0,0
    island Hamar,3,16,0,0
    island Stack,1,,16,2
    island Stack,2,,38,2
    island Stack,3,,31,2
    route Hamar Holm,1,27,0,0
    route Hamar Holm,2,36,0,0
    route Hamar Holm,3,,44,1
    route Stack Holm,1,,16,2
    route Stack Holm,2,,38,2
    route Stack Holm,3,,31,2

    """
  expect_forecast(stormy_plan, "--runs 3 --losses --format csv", CommandResult { stdout })
}

test "a plan that starts below the floor, or without its only island, is lost in season 0"
    with scenarios {
  source = "seed 5\nseasons 2\nsurvival 100\nfertility 0\nisland Holm 10 4"
  stdout = """
    Seeds: 5 to 5
    Floor: 5
    Lasted to season 2: 0 of 1, or 0.0% (95% interval 0.0% to 79.3%)
    Lost soonest: seed 5, in season 0

    SEASON  LASTED  CHANCE   LOW   HIGH
         1       0    0.0%  0.0%  79.3%
         2       0    0.0%  0.0%  79.3%

    ISLAND  OCCUPIED  DIED OUT  COLONIZED  BRED
    Holm      100.0%         0          0     0

    WITHOUT      LASTED  CHANCE   LOW   HIGH
    island Holm       0    0.0%  0.0%  79.3%

    """
  expect_forecast(source, "--runs 1 --floor 5 --losses", CommandResult { stdout })
}

const reintroduction_plan = "seed 1\nseasons 8\nisland Holm 50 0\nrelease Holm 1 20"

test "a reintroduction isn't lost before its voles are released" with scenarios {
  stdout = """
    Seeds: 1 to 100
    Floor: 1
    Lasted to season 8: 100 of 100, or 100.0% (95% interval 96.3% to 100.0%)
    Lost soonest: none

    SEASON  LASTED  CHANCE    LOW    HIGH
         2     100  100.0%  96.3%  100.0%
         4     100  100.0%  96.3%  100.0%
         6     100  100.0%  96.3%  100.0%
         8     100  100.0%  96.3%  100.0%

    ISLAND  OCCUPIED  DIED OUT  COLONIZED  BRED
    Holm      100.0%         0        100   100

    """
  expect_forecast(reintroduction_plan, "", CommandResult { stdout })
}

const late_releases_plan = """
  seed 1
  seasons 3
  survival 100
  fertility 0
  island Holm 10 0
  island Stack 8 0
  release Stack 3 2
  release Holm 2 4
  """

test "a reintroduction's floor counts in the season of the earliest release" with scenarios {
  stdout = """
    Seeds: 1 to 1
    Floor: 5
    Lasted to season 3: 0 of 1, or 0.0% (95% interval 0.0% to 79.3%)
    Lost soonest: seed 1, in season 2

    SEASON  LASTED  CHANCE    LOW    HIGH
         1       1  100.0%  20.7%  100.0%
         2       0    0.0%   0.0%   79.3%
         3       0    0.0%   0.0%   79.3%

    ISLAND  OCCUPIED  DIED OUT  COLONIZED  BRED
    Holm       66.7%         0          1     0
    Stack      33.3%         0          1     0

    """
  expect_forecast(late_releases_plan, "--runs 1 --floor 5", CommandResult { stdout })
}

test "a loss counts from the earliest release that it leaves" with scenarios {
  stdout = """
    without,seed,lost_in,voles,islands
    ,1,,6,2
    island Holm,1,3,2,1
    island Stack,1,,4,1

    """
  options = "--runs 1 --floor 4 --losses --format csv"
  expect_forecast(late_releases_plan, options, CommandResult { stdout })
}

test "a lost reintroduction stays lost, and a loss that leaves no release counts from season 0"
    with scenarios {
  source = """
    seed 1
    seasons 4
    survival 0
    island Holm 10 0
    island Stack 8 0
    release Holm 2 2
    release Holm 4 3
    """
  stdout = """
    without,seed,lost_in,voles,islands
    ,1,3,3,1
    island Holm,1,0,0,0
    island Stack,1,3,3,1

    """
  expect_forecast(source, "--runs 1 --losses --format csv", CommandResult { stdout })
}

test "a chart doesn't say that the vole died out before it was released" with scenarios {
  sites = "island Holm 10 0\nrelease Holm 3 1\nrelease Holm 2 4"
  with_world("seed 1\nseasons 3\nsurvival 100\nfertility 0\n{sites}", () => {
    verdict = "No voles by season 0. The first release is in season 2."
    expect run_command("chart w").stdout
      == "Holm\n\nEach column is 1 season. █ full  × died out  · empty\n\n{verdict}\n"
    expect run_command("chart w --format svg").stdout.contains(">{verdict}<")
    expect run_command("run w Holm").stdout == "Holm: finished season 3 with 5 voles\n"
  })
}

test "a verdict awaits the first voles just until every island has got to them" (seed: Int)
    with scenarios {
  var rng = random.new(seed)
  apart = Plan { ..model.random_plan(edit rng), routes: [] }  // So each can be at any season.
  stocked = model.with_releases(edit rng, apart)
  plan = if rng.chance(0.8) { model.without_founders(stocked) } else { stocked }
  reached = plan.sites.map(_ => rng.between(0, plan.seasons))
  (latest, first) = (reached.sorted()[0], model.first_season_with_voles(plan))
  with_files([], () => {
    main_host().run_function(() => {
      world.create("w", plan)
      for id, seasons in reached {
        for _ in 0..seasons { save_beginning(World.open_to_run("w"), id) }
      }
    })

    for format in ["text", "svg"] {
      drawn = run_command("chart w --format {format}").stdout
      expect drawn.contains("No voles by season {latest}. The first release is in season {first}.")
        == (latest < first)
      expect drawn.contains("The vole ") == (latest >= first)
    }
  })
}

test "a forecast's CSV quotes a name that needs it" with scenarios {
  source = "seed 5\nseasons 2\nsurvival 100\nfertility 0\nisland a,\"b\" 10 4"
  stdout = """
    without,seed,lost_in,voles,islands
    ,5,,4,1
    ,6,,4,1
    "island a,""b\"\"\",5,0,0,0
    "island a,""b\"\"\",6,0,0,0

    """
  expect_forecast(source, "--runs 2 --losses --format csv", CommandResult { stdout })
}

test "a forecast's run, with or without a loss, is what its islands' own processes chart"
    with scenarios {
  (without, struck, names): (Str, List<Str>, List<Str>) = each(
    ("", [], ["A", "B", "C"]),
    ("island A", ["island A 12 10", "route A B 100"], ["B", "C"]),
    ("route A B", ["route A B 100"], ["A", "B", "C"]),
  )
  kept = plan_source.lines().filter(line => not struck.has(line)).join("\n")
  with_world(kept.replace("seed 3", "seed 4"), () => {
    run_to_end(names)
    islands = main_host().run_function(() => timeline.read_all(World.open_to_read("w")))
    voles = List.filled_by(7, season => islands.sum(island => island.seasons[season].population))
    occupied = islands.count(island => island.seasons[6].population > 0)
    lost_in = voles.find_where(count => count < 4).map(season => "{season}") else ""

    write_file("whole", plan_source)
    rows = run_command("forecast whole --runs 2 --floor 4 --losses --format csv").stdout
    expect rows.lines().has("{without},4,{lost_in},{voles[6]},{occupied}")
  })
}
