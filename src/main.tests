// These tests run the real main on a simulated machine.
import server/scenarios { CommandResult, read_file, run_command, write_file }

const plan_source = """
  seed 3
  seasons 6
  wanderlust 70
  island A 12 10
  island B 8 0
  island C 8 4
  route A B 100
  route B C 100
  """

// Runs a test's commands on a machine where this plan has been made into the world "w".
fn with_world(source: Str = plan_source, scene: fn()) {
  scenarios.run(main, autostart: false, files: [("plan", source.bytes)], () => {
    expect run_command("new plan w") == CommandResult {}
    scene()
  })
}

fn refusal(message: Str) -> CommandResult {
  CommandResult { exit_code: 1, stderr: "islands: {message}\n" }
}

test "new refuses a bad plan, and never replaces a file" with scenarios {
  with_world(() => {
    expect run_command("new plan w") == refusal("w: it already exists")
    expect run_command("new plan plan") == refusal("plan: it already exists")
    expect run_command("new nothing x") == refusal("nothing: no such file or folder")
    write_file("bad", "seed 1\nisland A")
    expect run_command("new bad x")
      == refusal("line 2 of the plan: expected `island NAME ROOM VOLES`")
    expect read_file("x") is none
    expect run_command("new plan").exit_code == 2
  })
}
