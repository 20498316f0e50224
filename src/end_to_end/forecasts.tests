// What a forecast prints, with and without losses.
import server/scenarios { CommandResult, main_host, run_command, write_file }
import ../main { expect_forecast, plan_source, refusal, run_to_end, with_world }
import ../timeline
import ../world { World }

const chain_plan = """
  seed 7
  seasons 160
  island Hamar 160 90
  island Linga 50 20
  island Holm 36 12
  island Skerry 24 8
  island Stack 30 0
  island Farray 60 16
  route Hamar Linga 300
  route Hamar Holm 700
  route Linga Holm 350
  route Holm Skerry 250
  route Skerry Stack 300
  route Stack Farray 600
  """

test "a forecast gives the chance of lasting, by quarters, and each island's fortunes"
    with scenarios {
  stdout = """
    Seeds: 7 to 26
    Floor: 50
    Lasted to season 160: 7 of 20, or 35.0% (95% interval 18.1% to 56.7%)
    Lost soonest: seed 18, in season 16

    SEASON  LASTED  CHANCE    LOW   HIGH
        40      18   90.0%  69.9%  97.2%
        80      16   80.0%  58.4%  91.9%
       120      12   60.0%  38.7%  78.1%
       160       7   35.0%  18.1%  56.7%

    ISLAND  OCCUPIED  DIED OUT  COLONIZED  BRED
    Hamar      97.4%         4          3     1
    Linga      97.7%         5          4     3
    Holm       98.0%         6          5     5
    Skerry     95.3%        31         30    22
    Stack      85.6%        79         94    52
    Farray     61.0%        82         71     9

    """
  expect_forecast(chain_plan, "--runs 20 --floor 50", CommandResult { stdout })
}

test "a forecast has a hundred runs, repeats no quarter, and doesn't lose a run that's at the floor"
    with scenarios {
  source = "seed 0\nseasons 3\nsurvival 100\nfertility 0\nisland Holm 10 4\nisland Stack 5 0"
  stdout = """
    Seeds: 0 to 99
    Floor: 4
    Lasted to season 3: 100 of 100, or 100.0% (95% interval 96.3% to 100.0%)
    Lost soonest: none

    SEASON  LASTED  CHANCE    LOW    HIGH
         1     100  100.0%  96.3%  100.0%
         2     100  100.0%  96.3%  100.0%
         3     100  100.0%  96.3%  100.0%

    ISLAND  OCCUPIED  DIED OUT  COLONIZED  BRED
    Holm      100.0%         0          0     0
    Stack       0.0%         0          0     0

    """
  expect_forecast(source, "--floor 4", CommandResult { stdout })
}

const last_seeds_plan = "seed 9223372036854775806\nseasons 8\nsurvival 0\nisland Holm 10 4"

test "a forecast refuses a bad plan, and seeds past the largest" with scenarios {
  expect_forecast(
    "seed 1\nisland A",
    "",
    refusal("line 2 of the plan: expected `island NAME ROOM VOLES`"),
  )
  expect_forecast(
    last_seeds_plan,
    "--runs 3",
    refusal("3 runs would pass the largest seed, which is 9223372036854775807"),
  )
}

test "a forecast's runs or floor out of range, or a chart's format, are a wrong command line"
    with scenarios {
  (option, value) = each(
    ("--runs", "0"),
    ("--runs", "100001"),
    ("--floor", "0"),
    ("--floor", "-1"),
    ("--format", "svg"),
  )
  with_world(() => {
    result = run_command("forecast plan {option} {value}")
    expect result.exit_code == 2 and result.stdout == "" and result.stderr.contains(option)
  })
}

test "a forecast's CSV has a row for each run, up to the largest seed" with scenarios {
  stdout = """
    without,seed,lost_in,voles,islands
    ,9223372036854775806,1,0,0
    ,9223372036854775807,1,0,0

    """
  expect_forecast(last_seeds_plan, "--runs 2 --format csv", CommandResult { stdout })
  expect_forecast(
    last_seeds_plan,
    "--runs 3 --format csv",
    refusal("3 runs would pass the largest seed, which is 9223372036854775807"),
  )
}

const stormy_plan = """
  seed 1
  seasons 42
  storms 30
  island Holm 24 8
  island Hamar 60 30
  island Stack 16 0
  route Hamar Holm 300
  route Stack Holm 250
  """

test "losses are listed with the fewest lasted first, and an island before a route that ties"
    with scenarios {
  stdout = """
    Seeds: 1 to 16
    Floor: 1
    Lasted to season 42: 10 of 16, or 62.5% (95% interval 38.6% to 81.5%)
    Lost soonest: seed 16, in season 8

    SEASON  LASTED  CHANCE    LOW   HIGH
        11      15   93.8%  71.7%  98.9%
        21      14   87.5%  64.0%  96.5%
        32      11   68.8%  44.4%  85.8%
        42      10   62.5%  38.6%  81.5%

    ISLAND  OCCUPIED  DIED OUT  COLONIZED  BRED
    Holm       79.6%        12          5     3
    Hamar      75.4%        12          5     2
    Stack      65.3%        39         45    22

    WITHOUT           LASTED  CHANCE    LOW   HIGH
    island Hamar           0    0.0%   0.0%  19.4%
    route Hamar Holm       7   43.8%  23.1%  66.8%
    island Holm            8   50.0%  28.0%  72.0%
    island Stack           9   56.3%  33.2%  76.9%
    route Stack Holm       9   56.3%  33.2%  76.9%

    """
  expect_forecast(stormy_plan, "--runs 16 --losses", CommandResult { stdout })
}

test "a forecast's CSV has the whole plan first, and then each loss in the plan's order"
    with scenarios {
  stdout = """
    without,seed,lost_in,voles,islands
    ,1,,36,2
    ,2,,12,2
    ,3,,32,3
    island Holm,1,28,0,0
    island Holm,2,,2,1
    island Holm,3,23,0,0
    island Hamar,1,13,0,0
    island Hamar,2,9,0,0
    island Hamar,3,16,0,0
    island Stack,1,,16,2
    island Stack,2,,38,2
    island Stack,3,,31,2
    route Hamar Holm,1,27,0,0
    route Hamar Holm,2,36,0,0
    route Hamar Holm,3,,44,1
    route Stack Holm,1,,16,2
    route Stack Holm,2,,38,2
    route Stack Holm,3,,31,2

    """
  expect_forecast(stormy_plan, "--runs 3 --losses --format csv", CommandResult { stdout })
}

test "a plan that starts below the floor, or without its only island, is lost in season 0"
    with scenarios {
  source = "seed 5\nseasons 2\nsurvival 100\nfertility 0\nisland Holm 10 4"
  stdout = """
    Seeds: 5 to 5
    Floor: 5
    Lasted to season 2: 0 of 1, or 0.0% (95% interval 0.0% to 79.3%)
    Lost soonest: seed 5, in season 0

    SEASON  LASTED  CHANCE   LOW   HIGH
         1       0    0.0%  0.0%  79.3%
         2       0    0.0%  0.0%  79.3%

    ISLAND  OCCUPIED  DIED OUT  COLONIZED  BRED
    Holm      100.0%         0          0     0

    WITHOUT      LASTED  CHANCE   LOW   HIGH
    island Holm       0    0.0%  0.0%  79.3%

    """
  expect_forecast(source, "--runs 1 --floor 5 --losses", CommandResult { stdout })
}

test "a forecast's CSV quotes a name that needs it" with scenarios {
  source = "seed 5\nseasons 2\nsurvival 100\nfertility 0\nisland a,\"b\" 10 4"
  stdout = """
    without,seed,lost_in,voles,islands
    ,5,,4,1
    ,6,,4,1
    "island a,""b\"\"\",5,0,0,0
    "island a,""b\"\"\",6,0,0,0

    """
  expect_forecast(source, "--runs 2 --losses --format csv", CommandResult { stdout })
}

test "a forecast's run, with or without a loss, is what its islands' own processes chart"
    with scenarios {
  (without, struck, names): (Str, List<Str>, List<Str>) = each(
    ("", [], ["A", "B", "C"]),
    ("island A", ["island A 12 10", "route A B 100"], ["B", "C"]),
    ("route A B", ["route A B 100"], ["A", "B", "C"]),
  )
  kept = plan_source.lines().filter(line => not struck.has(line)).join("\n")
  with_world(kept.replace("seed 3", "seed 4"), () => {
    run_to_end(names)
    islands = main_host().run_function(() => timeline.read_all(World.open_to_read("w")))
    voles = List.filled_by(7, season => islands.sum(island => island.seasons[season].population))
    occupied = islands.count(island => island.seasons[6].population > 0)
    lost_in = voles.find_where(count => count < 4).map(season => "{season}") else ""

    write_file("whole", plan_source)
    rows = run_command("forecast whole --runs 2 --floor 4 --losses --format csv").stdout
    expect rows.lines().has("{without},4,{lost_in},{voles[6]},{occupied}")
  })
}
