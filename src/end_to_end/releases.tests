// Releases of captive-bred voles, in a world and in a forecast.
import server/scenarios { CommandResult, run_command }
import ../main {
  exodus_plan, expect_forecast, expect_model_ending, refusal, run_to_end, with_world,
}

const restocked_plan = """
  seed 1
  seasons 4
  survival 0
  island Holm 10 3
  release Holm 4 4
  release Holm 2 2
  """

test "released voles take the next numbers, are told as released and are counted as born"
    with scenarios {
  with_world(restocked_plan, () => {
    expect run_command("run w Holm")
      == CommandResult { stdout: "Holm: finished season 4 with 4 voles\n" }
    expect run_command("voles w").stdout == """
      VOLE    SEX     BORN  PLACE
      Holm-6  female     4  on Holm
      Holm-7  male       4  on Holm
      Holm-8  female     4  on Holm
      Holm-9  male       4  on Holm

      """
    expect run_command("life w Holm-4").stdout
      == "season 2: released on Holm, female\nseason 3: died on Holm\n"
    expect run_command("check w").stdout == "9 born - 5 dead = 4 alive, each in exactly one place\n"
    expect run_command("chart w --format csv").stdout.lines()[3..]
      == ["Holm,2,2,2,0,0,0,0,0", "Holm,3,0,0,2,0,0,0,0", "Holm,4,4,4,0,0,0,0,0"]
  })
}

test "a release recolonizes an empty island, and the vole then counts as surviving" with scenarios {
  with_world(restocked_plan, () => {
    run_to_end(["Holm"])
    expect run_command("chart w").stdout == """
      Holm  ×▂×▄

      Each column is 1 season. █ full  × died out  · empty

      Holm: died out in 1, recolonized in 2, died out in 3, recolonized in 4
      The vole survived to season 4, with 4 voles on 1 of 1 island.

      """
    expect run_command("chart w --format svg").stdout.contains("The vole survived to season 4,")
  })
}

test "a release that fills an island leaves no room for migrants, and the rest of it gets no numbers"
    with scenarios {
  with_world("{exodus_plan}\nrelease B 1 100000", () => {
    run_to_end(["A", "B"])
    expect run_command("chart w --format csv").stdout.ends_with("B,1,900,899,0,0,0,0,2\n")
    expect run_command("life w B-900").stdout == "season 1: released on B, female\n"
    expect run_command("life w B-901") == refusal("no vole has the number B-901")
    expect_model_ending()
  })
}

test "a release is cut short in silence, and counts for its own island while another has yet to run"
    with scenarios {
  sites = "island Holm 5 4\nisland Stack 8 0\nrelease Holm 2 40"
  with_world("seed 1\nseasons 3\nsurvival 100\nfertility 0\n{sites}", () => {
    stdout = """
      Holm: season 1 (spring) ends with 4 voles
      Holm: season 2 (summer) ends with 5 voles
      Holm: season 3 (autumn) ends with 5 voles
      Holm: finished season 3 with 5 voles

      """
    expect run_command("run w Holm -v") == CommandResult { stdout }
    expect run_command("new plan w") == refusal("w: it already exists")
    expect run_command("status w").stdout == """
      ISLAND  SEASON  VOLES  AT SEA  PROCESS  NEXT
      Holm       3/3    5/5       0  no       finished
      Stack      0/3    0/8       0  no       begin season 1

      """
    expect run_command("check w").stdout == "5 born - 0 dead = 5 alive, each in exactly one place\n"
    expect run_command("chart w --format csv").stdout == """
      island,season,population,born,died,left,settled,drowned,turned_away
      Holm,0,4,4,0,0,0,0,0
      Holm,1,4,0,0,0,0,0,0
      Holm,2,5,1,0,0,0,0,0
      Holm,3,5,0,0,0,0,0,0
      Stack,0,0,0,0,0,0,0,0

      """
    expect run_command("chart w").stdout == """
      Holm   ▇██
      Stack

      Each column is 1 season. █ full  × died out  · empty

      The vole is alive at season 0 of 3, with 4 voles on 1 of 2 islands.

      """
    expect run_command("life w Holm-6") == refusal("no vole has the number Holm-6")
  })
}

const colony_plan = """
  seed 1
  seasons 3
  survival 100
  fertility 0
  island Holm 10 4
  island Stack 8 0
  release Stack 2 2
  release Stack 3 1
  """

test "in a forecast, a release colonizes an island, but isn't breeding" with scenarios {
  stdout = """
    Seeds: 1 to 2
    Floor: 1
    Lasted to season 3: 2 of 2, or 100.0% (95% interval 34.2% to 100.0%)
    Lost soonest: none

    SEASON  LASTED  CHANCE    LOW    HIGH
         1       2  100.0%  34.2%  100.0%
         2       2  100.0%  34.2%  100.0%
         3       2  100.0%  34.2%  100.0%

    ISLAND  OCCUPIED  DIED OUT  COLONIZED  BRED
    Holm      100.0%         0          0     0
    Stack      66.7%         0          2     0

    """
  expect_forecast(colony_plan, "--runs 2", CommandResult { stdout })
}

test "a lost island takes its releases, which have no rows, and may leave a reintroduction"
    with scenarios {
  stdout = """
    without,seed,lost_in,voles,islands
    ,1,,7,2
    ,2,,7,2
    island Holm,1,,3,1
    island Holm,2,,3,1
    island Stack,1,,4,1
    island Stack,2,,4,1

    """
  expect_forecast(colony_plan, "--runs 2 --losses --format csv", CommandResult { stdout })
}
