// The file's format, and the worlds that earlier builds left.
import server/scenarios { main_host, read_file_bytes, run_command }
import ../main {
  digest, expect_model_ending, readers, run_to_end, short_plan, with_files, with_world,
}
import ../plan_text
import ../samples
import ../world { World }

// It has enough voles that a change of one point in any rate shows, and A has a storm in season 12.
const pinned_plan = """
  seed 8
  seasons 13
  island A 1500 1000
  island B 600 0
  island C 300 200
  route A B 300
  route B C 300
  route A C 700
  """

// A world may be begun by one build and finished by another. So if this test fails, either undo the
// change, or give header.stet a new `Format` along with the new values here.
test "a file of the current format always has the same layout, and a seed the same story"
    with scenarios {
  with_world(pinned_plan, () => {
    fresh = read_file_bytes("w") else panic("the world has been made")
    expect fresh.starts_with("islands 3\n") and fresh.size == 5_020_676
    expect digest(fresh) == "ec3f8753f4c02fa8fc698e517469adf8ff98dea89f3b27572e9ebb421623c12e"

    run_to_end(["A", "B", "C"])
    expect run_command("chart w --format csv").stdout
        .lines()
        .filter(row => row[1..].starts_with(",12,"))
      == ["A,12,144,0,940,6,13,15,1", "B,12,286,0,159,36,6,7,4", "C,12,150,0,90,18,5,4,5"]
    expect run_command("check w").stdout.starts_with("8618 born - 7821 dead = 797 alive")
    expect digest(run_command("voles w").stdout)
      == "4c7a4acaf351648c032a33b4495963a3111c15e740b5ef53068d61a360c761cc"
    expect_model_ending()
  })
}

test "a world from before there were releases still opens, and runs on to the same ending"
    with scenarios {
  with_files([("w", samples.first_format_world())], () => {
    for command in readers { expect run_command(command).exit_code == 0 }
    expect run_command("voles w").stdout.contains("swimming from A to B")
    run_to_end(["A", "B"])
    expect main_host().run_function(() => World.open_to_read("w").plan)
      == plan_text.parse(short_plan)
    expect_model_ending()
  })
}

test "a world from before there were seals still opens, and runs on to the same ending"
    with scenarios {
  with_files([("w", samples.second_format_world())], () => {
    for command in readers { expect run_command(command).exit_code == 0 }
    run_to_end(["A", "B"])
    expect main_host().run_function(() => World.open_to_read("w").plan)
      == plan_text.parse("{short_plan}\nrelease A 1 3\nrelease B 2 12")
    expect_model_ending()
  })
}
