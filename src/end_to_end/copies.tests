// A world that's copied over another while an island or a reader is using it.
import io
import sim
import server/scenarios {
  CommandResult, HostProcess, main_host, read_file_bytes, run_command, start_command, wait,
  write_file,
}
import ../identity { Unreadable }
import ../main {
  expect_model_ending, plan_source, readers, run_to_end, short_plan, start, with_files, with_world,
}
import ../model
import ../samples
import ../snapshot { Snapshot }
import ../stand_ins { save_beginning }
import ../world { World }

// The tests make the copy before each of a command's file operations in turn, from 1 or from
// `after_opening`. Before then, an island has yet to read its plan, and would just run the copy.
const after_opening = 7

// They go on until the command has nothing left to spoil. Each test checks that it got so far, so
// raise these if a command comes to need more operations.
const after_crossing = 50   // A has made its one crossing, and only waits.
const after_last_save = 60  // In an older world, B has gone as far as it can without A.
const after_exit = 60       // A reader, or an island with no neighbors, has ended.

// Pauses a command before one of its file operations, copies the world "x" over "w", and lets it go
// on for a while. Also returns whether it got as far as that operation.
fn copy_during(command: Str, operation: Int) -> (HostProcess, Bool) {
  other = read_file_bytes("x") else panic("the other world has been made")
  (process, copied) = sim.pause_at_file_operation(
    operation,
    1m,
    () => {
      started = start_command(command)
      if started.wait_for_exit(100ms) is none { started.signal(:kill) }
      started
    },
    _ => write_file("w", other),
  )
  (process, copied is not none)
}

fn expect_readers_to_see_copy_or_refuse() {
  for command in readers {
    result = run_command(command)
    expect (result.exit_code == 1 and result.stdout == "")
      or result == run_command(command.replace(" w", " x"))
  }
}

// Expects each command to treat "w" as it does the untouched "x", or to refuse it.
fn expect_runs_to_see_copy_or_refuse(names: [Str]) {
  untouched = names.map(name => start_command("run x {name}"))
  for index, process in names.map(name => start(name)) {
    expect untouched[index].wait_for_exit(1m) == 0
    if process.wait_for_exit(1m) == 1 { continue }
    expect process.exit_code() == 0 and process.stdout() == untouched[index].stdout()
  }

  expect_readers_to_see_copy_or_refuse()
}

type Kinship = same_plan | other_seed | other_layout

fn make_other_world(source: Str, kinship: Kinship, finishing: [Str]) {
  write_file("other", match kinship {
    :same_plan => "{source}"
    :other_seed => source.replace("seed 3", "seed 4")
    :other_layout => source.replace("island A 12 10", "island A 80 70")
  })

  expect run_command("new other x") == CommandResult {}
  for process in finishing.map(name => start_command("run x {name}")) {
    expect process.wait_for_exit(1m) == 0
  }
}

// Unless it's refused, "w" is in its true story, and no island is further back than in "x".
fn expect_copy_or_further_on() {
  main_host().run_function(() => {
    (world, untouched) = (World.open_to_read("w"), World.open_to_read("x"))
    snapshot = Snapshot.read(world) catch Unreadable(_) { return }
    for id, saved in snapshot.regions {
      (island, story) = (saved.island, model.story(untouched.plan))
      expect saved.revision >= untouched.load(id).revision
      expect island.residents
        == story[island.season][id].residents.first_items(island.residents.size)
    }
  })
}

test "an island doesn't carry its seed into another world that's copied over its own"
    with scenarios {
  with_world(short_plan, () => {
    write_file("other", short_plan.replace("seed 3", "seed 4"))
    expect run_command("new other x") == CommandResult {}
    a = start("A")
    wait(100ms)
    main_host().run_function(() => io.open_to_write("w").write_at(0, io.read("x")))
    expect a.wait_for_exit(1m) == 1
    expect a.stderr() == "islands: the world file has been overwritten or cut short\n"
    run_to_end(["A", "B"])
    expect_model_ending()
  })
}

test "a world that's copied over a paused island tells its own story, or is refused"
    with scenarios {
  source = "seed 1\nseasons 2\nstorms 0\nisland A 200 100"
  operation = each(after_opening..=after_exit)
  with_world(source, () => {
    write_file("other", source.replace("seed 1", "seed 2"))
    expect run_command("new other x") == CommandResult {}
    (_, was_copied) = copy_during("run w A", operation)
    if not was_copied { return }
    expect operation < after_exit  // So none is left out.
    expect_readers_to_see_copy_or_refuse()
    expect_runs_to_see_copy_or_refuse(["A"])
  })
}

test "any world that's copied in during a crossing tells its own story or is refused, and no island hangs"
    with scenarios {
  set_time_limit(120s)
  (kinship, is_finished, operation) =
    (each(Kinship.all), each(false, true), each(after_opening..=after_crossing))
  source = plan_source.replace("seasons 6", "seasons 1")
  names: List<Str> = ["A", "B", "C"]
  with_world(source, () => {
    make_other_world(source, kinship, names.filter(_ => is_finished))
    main_host().run_function(() => save_beginning(World.open_to_run("w"), 1))
    expect copy_during("run w A", operation).1

    // The crossing is over by then, so none of its operations is left out.
    if operation == after_crossing and kinship is not :same_plan {
      expect read_file_bytes("w") == read_file_bytes("x")
    }

    if kinship is :same_plan {
      expect_copy_or_further_on()
    } else {
      expect_readers_to_see_copy_or_refuse()
    }

    expect_runs_to_see_copy_or_refuse(names)
  })
}

test "an older world that's copied over another tells its own story, or is refused" with scenarios {
  operation = each(after_opening..=after_last_save)
  with_files([("w", samples.second_format_world())], () => {
    write_file("x", samples.first_format_world())
    expect copy_during("run w B", operation).0.exit_code() == 1
    if operation == after_last_save { expect read_file_bytes("w") == read_file_bytes("x") }
    expect_readers_to_see_copy_or_refuse()
    expect_runs_to_see_copy_or_refuse(["A", "B"])
  })
}

test "a reader whose world is replaced answers for one of the two, or refuses" with scenarios {
  set_time_limit(120s)
  (command, operation) = (each("voles w", "chart w --format csv"), each(1..=after_exit))
  with_world(short_plan, () => {
    run_to_end(["A", "B"])
    make_other_world(short_plan.replace("B", "Z"), :other_seed, ["A", "Z"])
    answers = [run_command(command).stdout, run_command(command.replace(" w", " x")).stdout]
    (reader, was_copied) = copy_during(command, operation)
    expect operation < after_exit or not was_copied
    expect reader.exit_code() == 1 or (reader.exit_code() == 0 and answers.has(reader.stdout()))
  })
}
