// Kills, power cuts and failed writes, at any point.
import server/scenarios { HostProcess, main_host, power_loss, run_command, wait }
import ../main {
  expect_every_vole_in_one_place, expect_model_ending, refusal, run_to_end, short_plan, start,
  with_world,
}
import ../model
import ../stand_ins { save_beginning, save_landing }
import ../world { World }

// Runs the short plan's islands until they finish or something stops them. One that's left waiting
// for the other is killed.
fn run_short_plan() -> [HostProcess; 2] {
  processes = [start("A"), start("B")]
  for process in processes {
    if process.wait_for_exit(2s) is none { process.signal(:kill) }
  }

  processes
}

// After writes that had been built on are lost, an island may refuse to go on, and leave the other
// waiting. But it mustn't finish with another story.
fn expect_model_ending_or_refusal() {
  processes = run_short_plan()
  was_refused = processes.any(process => process.stderr().ends_with("world file is damaged\n"))
  main_host().run_function(() => {
    world = World.open_to_read("w")
    for id, process in processes {
      if process.exit_code() == 0 {
        expect world.load(id).island.residents == model.ending(world.plan)[id]
      } else {
        expect was_refused
      }
    }
  })
}

fn expect_to_outlast_faults() {
  processes = simulate(run_short_plan)
  if processes.any(process => process.stderr().contains("The disk may have lost")) {
    return expect_model_ending_or_refusal()
  }

  expect_every_vole_in_one_place()
  run_to_end(["A", "B"])
  power_loss()
  expect_model_ending()
}

test "a kill, a power cut or a failed write at any point loses no vole and changes no story"
    with scenarios {
  with_world(short_plan, () => expect_to_outlast_faults())
}

test "a release is made just once, wherever a kill, a power cut or a failed write comes"
    with scenarios {
  with_world("{short_plan}\nrelease A 1 3\nrelease B 2 12", () => expect_to_outlast_faults())
}

test "a crossing that's killed after its first save is finished by the sender" with scenarios {
  with_world(short_plan, () => {
    main_host().run_function(() => {
      world = World.open_to_run("w")
      for id in 0..2 { save_beginning(world, id) }
      save_landing(world, 1, from: 0)

      // The file now lists these voles in both regions.
      receiver = world.load(1).island
      expect world.load(0).island.at_sea.any(migrant => receiver.residents.has(migrant.vole))
    })

    expect_every_vole_in_one_place()
    status = run_command("status w").stdout
    expect status.lines()[1].ends_with(" 0  no       land migrants from B")
    expect status.lines()[2].ends_with("wait for A")
    _ = start("A")
    wait(2s)
    expect run_command("status w").stdout.lines()[1].starts_with("A          2/2")
    expect_every_vole_in_one_place()
    run_to_end(["B"])
    wait(1s)
    expect_model_ending()
  })
}

test "a world that's interrupted as it's made is whole or is refused" with scenarios {
  with_world(short_plan, () => {
    made = simulate(() => run_command("new plan x"))
    power_loss()
    checked = run_command("check x")
    if made.exit_code == 0 or checked.exit_code == 0 {
      expect checked.stdout == "16 born - 0 dead = 16 alive, each in exactly one place\n"
    } else {
      expect checked == refusal("x: no such file or folder")
        or checked == refusal("that isn't a whole world file")
    }
  })
}
