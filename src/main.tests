// These tests run the real main on a simulated machine. Here are those of `new` and `run`, and the
// plans and helpers that end_to_end/ shares. That folder has a file for each other subject.
import codec
import sha256
import server/scenarios {
  CommandResult, HostProcess, main_host, read_file, run_command, start_command, wait, write_file,
}
import ./lockstep
import ./model

// Three islands in a row, with restless voles.
pub const plan_source = """
  seed 3
  seasons 6
  wanderlust 70
  island A 12 10
  island B 8 0
  island C 8 4
  route A B 100
  route B C 100
  """

// It's short, so that the simulator can try a fault at every file operation. Voles cross both ways.
pub const short_plan = """
  seed 3
  seasons 2
  wanderlust 80
  island A 12 10
  island B 12 6
  route A B 50
  """

// Both of A's voles leave for B, and settle there.
pub const exodus_plan = """
  seed 2
  seasons 1
  survival 100
  wanderlust 100
  island A 2 2
  island B 900 1
  route A B 1
  """

// Each command that only reads a world.
pub const readers: List<Text> = ["status w", "voles w", "check w", "chart w", "life w A-1"]

// Runs a test's commands on a machine that has the program and these files.
pub fn with_files(files: [(Str, [u8])], scene: fn()) {
  scenarios.run(main, autostart: false, files: files, scene)
}

// Runs a test's commands on a machine where this plan has been made into the world "w".
pub fn with_world(source: Str = plan_source, scene: fn()) {
  with_files([("plan", source.bytes)], () => {
    expect run_command("new plan w") == CommandResult {}
    scene()
  })
}

pub fn start(name: Str) -> HostProcess { start_command("run w {name}") }

// Runs these islands side by side, and expects them all to finish.
pub fn run_to_end(names: [Str]) {
  for process in names.map(name => start(name)) { expect process.wait_for_exit(10m) == 0 }
}

pub fn refusal(message: Str) -> CommandResult {
  CommandResult { exit_code: 1, stderr: "islands: {message}\n" }
}

pub fn digest(bytes: [u8]) -> Text { codec.hex(sha256.sha256(bytes)) }

pub fn expect_every_vole_in_one_place() {
  result = run_command("check w")
  expect result.stderr == "" and result.stdout.ends_with("each in exactly one place\n")
}

pub fn expect_model_ending() {
  expect_every_vole_in_one_place()
  main_host().run_function(() => {
    world = World.open_to_read("w")
    residents = List.filled_by(world.plan.sites.size, id => world.load(id).island.residents)
    story = model.story(world.plan)
    expect residents == story[world.plan.seasons].map(outcome => outcome.residents)
    for id, island in timeline.read_all(world) {
      expect island.seasons == story.map(season => season[id].census)
    }
  })
}

// Expects this of a forecast on a machine that has only the plan.
pub fn expect_forecast(source: Str, options: Str, expected: CommandResult) {
  with_files([("plan", source.bytes)], () => {
    expect run_command("forecast plan {options}") == expected
  })
}

test "new refuses a bad plan, and never replaces a file" with scenarios {
  with_world(() => {
    expect run_command("new plan w") == refusal("w: it already exists")
    expect run_command("new plan plan") == refusal("plan: it already exists")
    expect run_command("new nothing x") == refusal("nothing: no such file or folder")
    write_file("bad", "seed 1\nisland A")
    expect run_command("new bad x")
      == refusal("line 2 of the plan: expected `island NAME ROOM VOLES`")
    write_file("bad", "seed 1\nseasons 4\nisland Holm 10 3\nrelease Holm 5 2\n")
    expect run_command("new bad x")
      == refusal("line 4 of the plan: the season has to be a whole number from 1 to 4")
    expect read_file("x") is none
    expect run_command("new plan").exit_code == 2
  })
}

test "islands that run at once tell the model's story, however they're scheduled" with scenarios {
  with_world(() => {
    simulate(only: [], () => run_to_end(["C", "A", "B"]))
    expect_model_ending()
  })
}

test "islands that run at once end in just the states that they do in lockstep" with scenarios {
  source = "{plan_source}\nroute C A 100"
  with_world(source, () => {
    simulate(only: [], () => run_to_end(["C", "A", "B"]))
    plan = plan_text.parse(source)
    var islands = lockstep.found(plan)
    for _ in 0..plan.seasons { _ = lockstep.play_season(plan, edit islands) }
    main_host().run_function(() => {
      world = World.open_to_read("w")
      for island in islands { expect world.load(island.id).island == island }
    })
  })
}

test "an island reports its seasons at its pace, and has nothing to do once it has finished"
    with scenarios {
  with_world("seed 1\nseasons 2\nsurvival 100\nisland A 5 1", () => {
    process = start_command("run w A -v --pace 1m")
    wait(30s)
    expect process.stdout() == "A: season 1 (spring) ends with 1 vole\n"
    expect process.wait_for_exit(2m) == 0
    expect process.stdout().lines()[1..]
      == ["A: season 2 (summer) ends with 1 vole", "A: finished season 2 with 1 vole"]
    expect run_command("run w A -v")
      == CommandResult { stdout: "A: finished season 2 with 1 vole\n" }
  })
}

test "run refuses an island that's unknown or already running, and a file that isn't a world"
    with scenarios {
  with_world(() => {
    expect run_command("run w Z") == refusal("there's no island called Z")
    expect run_command("run plan A") == refusal("that isn't a whole world file")
    expect run_command("run x A") == refusal("x: no such file or folder")
    first = start("A")
    wait(1s)
    expect run_command("run w A") == refusal("A is already running")
    first.signal(:kill)
    run_to_end(["A", "B", "C"])
    expect_model_ending()
  })
}

test "a second process takes over an island if the first one goes within a second" with scenarios {
  with_world(short_plan, () => {
    first = start("A")
    wait(1s)
    second = start("A")
    wait(900ms)
    first.signal(:kill)
    run_to_end(["B"])
    expect second.wait_for_exit(1m) == 0
    expect_model_ending()
  })
}

test "a command ends quietly if its output is closed" with scenarios {
  with_world(() => {
    process = start_command("voles w")
    process.close_output()
    expect process.wait_for_exit(1m) == 141 and process.stderr() == ""
  })
}
