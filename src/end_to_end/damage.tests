// A world file that's spoiled, cut short or taken away.
import io
import server/scenarios { CommandResult, main_host, run_command, start_command, wait, write_file }
import ../locks
import ../main { digest, exodus_plan, readers, refusal, run_to_end, short_plan, start, with_world }
import ../world { World }

test "check reports a damaged journal" with scenarios {
  with_world(() => {
    run_to_end(["A", "B", "C"])
    main_host().run_function(() => {
      world = World.open_to_run("w")
      world.file.write_at(world.regions[1].journal_start + 100, "???")
    })

    expect run_command("check w") == refusal("B's region of the world file is damaged")
  })
}

test "a chapter that's whole, but of the wrong season, is damage" with scenarios {
  with_world(exodus_plan, () => {
    main_host().run_function(() => {
      world = World.open_to_run("w")
      var island = world.load(0).island
      var chapter = island.begin_season(world.plan)
      chapter.season = 0
      world.save(world.load(0), island, chapter)
    })

    expect run_command("chart w") == refusal("A's region of the world file is damaged")
  })
}

test "a world that has lost a landing is refused, and not shown without those voles"
    with scenarios {
  with_world(exodus_plan, () => {
    // This order makes the landing of A's voles the last save of B.
    b = start("B")
    wait(100ms)
    b.signal(:kill)
    a = start("A")
    wait(100ms)
    run_to_end(["B"])
    expect a.wait_for_exit(1m) == 0
    main_host().run_function(() => {
      world = World.open_to_run("w")
      world.file.write_at(world.regions[1].slot(world.load(1).revision % 2) + 9, "?")
    })

    for command in readers {
      expect run_command(command) == refusal("B's region of the world file is damaged")
    }

    expect run_command("run w B") == refusal("B's region of the world file is damaged")
  })
}

test "a world that has been cut short is refused, and not run without its history" with scenarios {
  with_world("seed 1\nseasons 9\nisland A 50 30", () => {
    main_host().run_function(() => {
      world = World.open_to_run("w")
      world.file.resize(world.regions[0].journal_start)
    })

    expect run_command("run w A") == refusal("that isn't a whole world file")
    for command in readers {
      expect run_command(command) == refusal("that isn't a whole world file")
    }
  })
}

test "an island stops if its world file is removed" with scenarios {
  with_world("seed 1\nseasons 5\nisland A 5 1", () => {
    process = start_command("run w A --pace 1m")
    wait(1s)
    main_host().run_function(() => io.remove("w"))
    expect process.wait_for_exit(2m) == 1
    expect process.stderr() == "islands: w: no such file or folder\n"
  })
}

test "a waiting island stops if its world file is removed, since its neighbor can never come"
    with scenarios {
  with_world(short_plan, () => {
    a = start("A")
    wait(100ms)
    main_host().run_function(() => io.remove("w"))
    expect run_command("new plan w") == CommandResult {}
    _ = start("B")
    expect a.wait_for_exit(1m) == 1
    expect a.stderr() == "islands: w: no such file or folder\n"
  })
}

type Activity = resting | waiting | locked_out
type Mishap = removed | renamed_over | overwritten | cut_short

test "whatever an island is doing when it loses its world, it stops and writes nothing more"
    with scenarios {
  (activity, mishap) = (each(Activity.all), each(Mishap.all))
  source = if activity is :resting { "seed 3\nseasons 5\nisland A 12 10" } else { short_plan }
  with_world(source, () => {
    write_file("other", source.replace("seed 3", "seed 4"))
    expect run_command("new other x") == CommandResult {}
    main_host().run_function(() => {
      held = World.open_to_run("w")
      if activity is :locked_out { expect locks.try_lock_to_read(held, 0) }
      a = start_command("run w A --pace 10s")
      wait(100ms)
      match mishap {
        :removed => io.remove("w")
        :renamed_over => io.rename("x", "w")
        :overwritten => held.file.write_at(0, io.read("x"))
        :cut_short => held.file.resize(held.file.size() - 1)
      }

      before = digest(held.file.read_all())
      expect a.wait_for_exit(11s) == 1
      expect digest(held.file.read_all()) == before
    })
  })
}
