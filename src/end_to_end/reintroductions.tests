// Plans with releases and no founders, in which the vole can't be lost before it's released.
import random
import server/scenarios { CommandResult, main_host, run_command }
import ../main { expect_forecast, with_files, with_world }
import ../model
import ../plan { Plan }
import ../stand_ins { save_beginning }
import ../world { World }

const reintroduction_plan = "seed 1\nseasons 8\nisland Holm 50 0\nrelease Holm 1 20"

test "a reintroduction isn't lost before its voles are released" with scenarios {
  stdout = """
    Seeds: 1 to 100
    Floor: 1
    Lasted to season 8: 100 of 100, or 100.0% (95% interval 96.3% to 100.0%)
    Lost soonest: none

    SEASON  LASTED  CHANCE    LOW    HIGH
         2     100  100.0%  96.3%  100.0%
         4     100  100.0%  96.3%  100.0%
         6     100  100.0%  96.3%  100.0%
         8     100  100.0%  96.3%  100.0%

    ISLAND  OCCUPIED  DIED OUT  COLONIZED  BRED
    Holm      100.0%         0        100   100

    """
  expect_forecast(reintroduction_plan, "", CommandResult { stdout })
}

const late_releases_plan = """
  seed 1
  seasons 3
  survival 100
  fertility 0
  island Holm 10 0
  island Stack 8 0
  release Stack 3 2
  release Holm 2 4
  """

test "a reintroduction's floor counts in the season of the earliest release" with scenarios {
  stdout = """
    Seeds: 1 to 1
    Floor: 5
    Lasted to season 3: 0 of 1, or 0.0% (95% interval 0.0% to 79.3%)
    Lost soonest: seed 1, in season 2

    SEASON  LASTED  CHANCE    LOW    HIGH
         1       1  100.0%  20.7%  100.0%
         2       0    0.0%   0.0%   79.3%
         3       0    0.0%   0.0%   79.3%

    ISLAND  OCCUPIED  DIED OUT  COLONIZED  BRED
    Holm       66.7%         0          1     0
    Stack      33.3%         0          1     0

    """
  expect_forecast(late_releases_plan, "--runs 1 --floor 5", CommandResult { stdout })
}

test "a loss counts from the earliest release that it leaves" with scenarios {
  stdout = """
    without,seed,lost_in,voles,islands
    ,1,,6,2
    island Holm,1,3,2,1
    island Stack,1,,4,1

    """
  options = "--runs 1 --floor 4 --losses --format csv"
  expect_forecast(late_releases_plan, options, CommandResult { stdout })
}

test "a lost reintroduction stays lost, and a loss that leaves no release counts from season 0"
    with scenarios {
  source = """
    seed 1
    seasons 4
    survival 0
    island Holm 10 0
    island Stack 8 0
    release Holm 2 2
    release Holm 4 3
    """
  stdout = """
    without,seed,lost_in,voles,islands
    ,1,3,3,1
    island Holm,1,0,0,0
    island Stack,1,3,3,1

    """
  expect_forecast(source, "--runs 1 --losses --format csv", CommandResult { stdout })
}

test "a chart doesn't say that the vole died out before it was released" with scenarios {
  sites = "island Holm 10 0\nrelease Holm 3 1\nrelease Holm 2 4"
  with_world("seed 1\nseasons 3\nsurvival 100\nfertility 0\n{sites}", () => {
    verdict = "No voles by season 0. The first release is in season 2."
    expect run_command("chart w").stdout
      == "Holm\n\nEach column is 1 season. █ full  × died out  · empty\n\n{verdict}\n"
    expect run_command("chart w --format svg").stdout.contains(">{verdict}<")
    expect run_command("run w Holm").stdout == "Holm: finished season 3 with 5 voles\n"
  })
}

test "a verdict awaits the first voles just until every island has got to them" (seed: Int)
    with scenarios {
  var rng = random.new(seed)
  apart = Plan { ..model.random_plan(edit rng), routes: [] }  // So each can be at any season.
  stocked = model.with_releases(edit rng, apart)
  plan = if rng.chance(0.8) { model.without_founders(stocked) } else { stocked }
  reached = plan.sites.map(_ => rng.between(0, plan.seasons))
  (latest, first) = (reached.sorted()[0], model.first_season_with_voles(plan))
  with_files([], () => {
    main_host().run_function(() => {
      world.create("w", plan)
      for id, seasons in reached {
        for _ in 0..seasons { save_beginning(World.open_to_run("w"), id) }
      }
    })

    for format in ["text", "svg"] {
      drawn = run_command("chart w --format {format}").stdout
      expect drawn.contains("No voles by season {latest}. The first release is in season {first}.")
        == (latest < first)
      expect drawn.contains("The vole ") == (latest >= first)
    }
  })
}
