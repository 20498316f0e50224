// What the commands that only read a world print.
import server/scenarios { main_host, run_command, wait }
import ../main {
  exodus_plan, expect_every_vole_in_one_place, expect_model_ending, refusal, run_to_end, short_plan,
  start, with_world,
}
import ../stand_ins { save_beginning, save_landing }
import ../world { World }

test "status and voles show an island that's waiting, with its migrants at sea" with scenarios {
  source =
    "seed 2\nseasons 1\nsurvival 100\nwanderlust 100\nisland A 2 2\nisland B 9 1\nroute A B 1"
  with_world(source, () => {
    _ = start("A")
    wait(1s)
    expect run_command("status w").stdout == """
      ISLAND  SEASON  VOLES  AT SEA  PROCESS  NEXT
      A          1/1    0/2       2  yes      wait for B
      B          0/1    1/9       0  no       begin season 1

      """
    expect run_command("voles w").stdout == """
      VOLE  SEX     BORN  PLACE
      A-1   female     0  swimming from A to B
      A-2   male       0  swimming from A to B
      B-1   female     0  on B

      """
  })
}

test "status shows a crossing that its sender has to finish" with scenarios {
  with_world(exodus_plan, () => {
    main_host().run_function(() => {
      world = World.open_to_run("w")
      for id in 0..2 { save_beginning(world, id) }
      for id in 0..2 { save_landing(world, id, from: 1 - id) }
    })

    expect run_command("status w").stdout == """
      ISLAND  SEASON  VOLES  AT SEA  PROCESS  NEXT
      A          1/1    0/2       0  no       finish the crossing to B
      B          1/1  3/900       0  no       finish the crossing to A

      """
  })
}

test "life follows a vole from one island's journal to another's" with scenarios {
  with_world(exodus_plan, () => {
    run_to_end(["A", "B"])
    expect run_command("life w A-2").stdout
      == "season 0: released on A, male\nseason 1: left A for B\nseason 1: settled on B\n"
    expect run_command("life w A-3") == refusal("no vole has the number A-3")
    expect run_command("life w Z-1") == refusal("no vole has the number Z-1")
  })
}

fn check_while_running(names: [Str]) {
  simulate(only: [], () => {
    processes = names.map(name => start(name))
    while processes.any(process => process.exit_code() is none) {
      expect_every_vole_in_one_place()
      wait(1ms)
    }
  })

  expect_model_ending()
}

test "every vole is in one place whenever the running islands are checked" with scenarios {
  with_world(() => check_while_running(["A", "B", "C"]))
}

test "every vole is in one place at each check of a run that's short enough to try in many orders"
    with scenarios {
  with_world(short_plan, () => check_while_running(["A", "B"]))
}

test "a season isn't charted until its migrants have landed" with scenarios {
  with_world(exodus_plan, () => {
    _ = start("A")
    wait(1s)
    expect run_command("chart w").stdout
      .ends_with("\n\nThe vole is alive at season 0 of 1, with 3 voles on 2 of 2 islands.\n")
    run_to_end(["B"])
    expect run_command("chart w").stdout.ends_with(
      "A: died out in 1\nThe vole survived to season 1, with 3 voles on 1 of 2 islands.\n"
    )
  })
}

test "an island whose migrants have nobody to land them says so, and its season is charted"
    with scenarios {
  with_world(exodus_plan, () => {
    b = start("B")
    wait(100ms)
    b.signal(:kill)
    a = start("A")
    wait(2s)
    expect a.stderr() == "A: waiting for B, which isn't running\n"
    expect run_command("chart w --format csv").stdout.lines()[1..]
      == ["A,0,2,2,0,0,0,0,0", "A,1,0,0,0,2,0,0,0", "B,0,1,1,0,0,0,0,0"]
  })
}

test "the picture's axis runs to the plan's last season, however far the islands have got"
    with scenarios {
  with_world(() => {
    picture = run_command("chart w --format svg").stdout
    expect picture.contains(`<text x="930.00" y="357">6</text>`)
    expect picture.contains("The vole is alive at season 0 of 6,")
  })
}

test "a chart's CSV has a row for each island and season" with scenarios {
  with_world(exodus_plan, () => {
    run_to_end(["A", "B"])
    expect run_command("chart w --format csv").stdout == """
      island,season,population,born,died,left,settled,drowned,turned_away
      A,0,2,2,0,0,0,0,0
      A,1,0,0,0,2,0,0,0
      B,0,1,1,0,0,0,0,0
      B,1,3,0,0,0,2,0,0

      """
  })
}
