// What an island says while it waits for a neighbor or a lock, by rule 4 of NOTES.md.
import server/scenarios { main_host, run_command, start_command, wait }
import ../locks
import ../main { expect_model_ending, plan_source, run_to_end, short_plan, start, with_world }
import ../plan { IslandId }
import ../stand_ins { save_beginning, save_landing, save_seeing_off }
import ../world { World }

test "an island names the neighbor that it's waiting for, once, and goes on when it's back"
    with scenarios {
  with_world(() => {
    (a, b) = (start("A"), start("B"))
    wait(10s)
    expect b.stderr() == "B: waiting for C, which isn't running\n"
    expect a.stderr() == "A: waiting for B, which is paused or behind\n"

    b.signal(:kill)
    wait(1s)
    expect a.stderr().lines()[1..] == ["A: waiting for B, which isn't running"]

    run_to_end(["B", "C"])
    expect a.wait_for_exit(1m) == 0
    expect a.stderr().lines()[2..] == ["A: no longer waiting"]
    expect_model_ending()
  })
}

test "an island says why it's waiting after a second, and allows a running neighbor its pace"
    with scenarios {
  with_world(short_plan, () => {
    a = start_command("run w A --pace 10s")
    wait(900ms)
    expect a.stderr() == ""
    wait(400ms)
    expect a.stderr() == "A: waiting for B, which isn't running\n"

    // Both finish season 1. A rests for 10 seconds, and then waits for 11 in silence.
    _ = start_command("run w B --pace 1h")
    wait(20s)
    expect a.stderr().lines()[1..] == ["A: no longer waiting"]
    wait(2s)
    expect a.stderr().lines()[2..] == ["A: waiting for B, which is paused or behind"]
  })
}

test "an island waits for as long as it takes, for a neighbor that's paused" with scenarios {
  with_world(short_plan, () => {
    b = start("B")
    wait(100ms)
    b.signal(:stop)
    a = start("A")
    wait(5m)
    expect a.exit_code() is none and a.stderr() == "A: waiting for B, which is paused or behind\n"
    b.signal(:cont)
    expect a.wait_for_exit(1s) == 0 and b.wait_for_exit(1s) == 0
    expect_model_ending()
  })
}

test "in a ring, both of a missing island's neighbors name it" with scenarios {
  with_world("{plan_source}\nroute A C 900", () => {
    resting = start_command("run w C --pace 1h")
    (a, b) = (start("A"), start("B"))
    wait(10s)
    resting.signal(:kill)
    wait(1s)
    expect a.stderr().ends_with("C, which isn't running\n")
    expect b.stderr().ends_with("C, which isn't running\n")
  })
}

test "an island names every neighbor that's missing" with scenarios {
  with_world(() => {
    b = start("B")
    wait(2s)
    expect b.stderr() == "B: waiting for A, which isn't running, and for C, which isn't running\n"
  })
}

test "an island doesn't say that it's waiting for a neighbor that has done its part"
    with scenarios {
  with_world(plan_source.replace("seasons 6", "seasons 1"), () => {
    main_host().run_function(() => {
      world = World.open_to_run("w")
      for id in 1..3 { save_beginning(world, id) }
      save_landing(world, 2, from: 1)
    })

    b = start("B")
    wait(2s)
    expect b.stderr() == "B: waiting for A, which isn't running\n"
  })
}

test "an island stops naming a neighbor that does its part during the wait" with scenarios {
  with_world(() => {
    b = start("B")
    wait(2s)
    main_host().run_function(() => {
      world = World.open_to_run("w")
      save_beginning(world, 2)
      save_landing(world, 2, from: 1)
    })

    wait(1s)
    expect b.stderr().lines() == [
      "B: waiting for A, which isn't running, and for C, which isn't running",
      "B: waiting for A, which isn't running",
    ]
  })
}

test "an island says when it's a reader that holds it up" with scenarios {
  with_world(short_plan, () => {
    main_host().run_function(() => {
      reader = World.open_to_run("w")
      expect locks.try_attend(reader, 1) and locks.try_lock_to_read(reader, 0)
      a = start("A")
      wait(2s)
      expect a.stderr()
        == "A: waiting for a reader, which is paused or slow and has A's region locked\n"
    })
  })
}

test "a lock that's only held for a moment isn't blamed for a long wait" with scenarios {
  with_world(short_plan, () => {
    a = start("A")
    main_host().run_function(() => {
      reader = World.open_to_read("w")
      for _ in 0..2 {
        wait(5s)
        expect locks.try_lock_to_read(reader, 0)
        wait(600ms)
        locks.unlock_region(reader, 0)
      }
    })

    expect a.stderr() == "A: waiting for B, which isn't running\n"
  })
}

test "islands that take turns with a region aren't blamed one by one" with scenarios {
  with_world(() => {
    main_host().run_function(() => {
      others = World.open_to_run("w")
      expect locks.try_attend(others, 1)
      locks.lock_pair(others, 1, 0)
      a = start("A")
      for turn in 0..16 {
        wait(300ms)
        locks.unlock_pair(others, 1 + turn % 2, 0)
        locks.lock_pair(others, 2 - turn % 2, 0)
      }

      expect a.stderr() == "A: waiting for its turn at A's region, which others keep busy\n"
    })
  })
}

test "a wait for a lock names a neighbor that isn't running too" with scenarios {
  sites = "island A 50 20\nisland B 50 20\nisland C 50 20\nroute A B 100\nroute A C 200"
  has_begun = each(true, false)
  with_world("seed 1\nseasons 3\nstorms 0\n{sites}", () => {
    main_host().run_function(() => {
      paused = World.open_to_run("w")
      if has_begun { save_beginning(paused, 0) }
      expect locks.try_attend(paused, 1)
      locks.lock_pair(paused, 1, 0)
      a = start("A")
      wait(5s)
      holder = "B, which is paused or slow and has A's region locked"
      expect a.stderr() == "A: waiting for {holder}, and for C, which isn't running\n"
    })
  })
}

test "a stalled crossing is named by those it holds up, and unrelated ones go on" with scenarios {
  with_world("{plan_source}\nisland D 8 4\nisland E 8 4\nroute D E 100", () => {
    main_host().run_function(() => {
      world = World.open_to_run("w")
      expect locks.try_attend(world, 1)
      locks.lock_pair(world, 2, 1)
      a = start("A")
      run_to_end(["D", "E"])
      wait(2s)
      expect a.stderr() == "A: waiting for C, which is paused or slow and has B's region locked\n"
      expect run_command("status w").stdout.contains("finished")
    })
  })
}

// How far a neighbor of the hub got in its season before it was killed.
type Stage = not_begun | begun | landed | saw_off

// Who has a region locked while an island waits. In a crowd, it keeps changing hands.
type Blocker = nobody | reader | island | crowd

// Keeps a region from everyone else for about two seconds, in the names of islands 0 and 1.
fn block(region: IslandId, blocker: Blocker) {
  main_host().run_function(() => {
    world = World.open_to_run("w")
    for turn in 0..7 {
      holder = if blocker is :crowd { turn % 2 } else { 1 }
      if blocker is :reader { expect locks.try_lock_to_read(world, region) }
      if blocker is :island | :crowd {
        locks.lock_pair(world, holder, region)
        if holder != region { locks.unlock_region(world, holder) }
      }

      wait(300ms)
      locks.unlock_region(world, region)
    }
  })
}

fn expect_missing_named(stages: [Stage], region: IslandId, blocker: Blocker) {
  var source = "seed 1\nseasons 1\nisland Hub 9 9"
  for id in 1..=3 { source.add("\nisland N{id} 9 9\nroute Hub N{id} 100") }
  with_world(source, () => {
    main_host().run_function(() => {
      world = World.open_to_run("w")
      save_beginning(world, 0)
      for index, stage in stages {
        if stage is not :not_begun { save_beginning(world, index + 1) }
        if stage is :landed | :saw_off { save_landing(world, index + 1, from: 0) }
        if stage is :saw_off { save_seeing_off(world, 0, to: index + 1) }
      }
    })

    hub = start("Hub")
    block(region, blocker)
    for index, stage in stages {
      expect hub.stderr().contains("N{index + 1}, which isn't running")
        == (stage is :not_begun | :begun)
    }
  })
}

test "an island names just those missing neighbors that have yet to land its migrants"
    with scenarios {
  expect_missing_named([each(Stage.all), each(Stage.all), each(Stage.all)], 0, :nobody)
}

test "an island names its missing neighbors whoever has its own region or its partner's locked"
    with scenarios {
  expect_missing_named(
    [each(Stage.all), each(Stage.all), :not_begun],
    each(0, 1),
    each(Blocker.all),
  )
}

test "a missing neighbor is named once, whoever comes and goes in its region" with scenarios {
  blockers = [each(Blocker.all), each(Blocker.all), Blocker.nobody]
  with_world(() => {
    c = start("C")
    for blocker in blockers { block(1, blocker) }
    expect c.stderr() == "C: waiting for B, which isn't running\n"
  })
}

test "a neighbor that's behind is named once, whichever region a crowd keeps busy" with scenarios {
  (region, is_running) = (each(1, 2), each(true, false))
  with_world(() => {
    main_host().run_function(() => {
      paused = World.open_to_run("w")
      if is_running { expect locks.try_attend(paused, 1) }
      c = start("C")
      for blocker in [Blocker.nobody, :crowd, :nobody] { block(region, blocker) }
      state = if is_running { "is paused or behind" } else { "isn't running" }
      expect c.stderr() == "C: waiting for B, which {state}\n"
    })
  })
}

test "an island whose season is ended for it during a wait doesn't say that it's behind itself"
    with scenarios {
  is_running = each(true, false)
  with_world(short_plan, () => {
    main_host().run_function(() => {
      b = World.open_to_run("w")
      if is_running { expect locks.try_attend(b, 1) }
      save_beginning(b, 1)
      a = start("A")
      wait(2s)

      // B lands A's migrants, and then a reader is paused in B's region.
      expect locks.try_lock_to_read(b, 1)
      save_landing(b, 1, from: 0)
      save_seeing_off(b, 0, to: 1)
      wait(2s)
      expect a.stderr()
        == if is_running {
          "A: waiting for B, which is paused or behind\n"
            + "A: waiting for a reader, which is paused or slow and has B's region locked\n"
        } else {
          "A: waiting for B, which isn't running\n"
        }
    })
  })
}

test "an island never names itself, however far its neighbor gets and whoever locks it out"
    with scenarios {
  (stage, is_running) = (each(Stage.all), each(true, false))
  (region, blocker) = (each(0, 1), each(Blocker.all))
  with_world(short_plan, () => {
    main_host().run_function(() => {
      b = World.open_to_run("w")
      if is_running { expect locks.try_attend(b, 1) }
      if stage is :landed | :saw_off { save_beginning(b, 1) }
      a = start("A")
      wait(2s)

      if stage is :begun { save_beginning(b, 1) }
      if stage is :landed | :saw_off { save_landing(b, 1, from: 0) }
      if stage is :saw_off { save_seeing_off(b, 0, to: 1) }
      block(region, blocker)
      expect not a.stderr().contains("for A,")
      expect a.stderr().contains("B, which isn't running") == not is_running
    })
  })
}
