// The command line. README.md describes each command.
import cli
import io
import system
import ./plan_text { Mistake }
import ./world

// Simulates voles on a chain of islands, each run by its own process in one shared file.
data Islands { command: Command }

type Command =
  | new(plan: cli.File, world: cli.File)  // create a world file from a plan

Islands is cli.Cli { command as "COMMAND" }

fn create(plan_file: cli.File, world_file: cli.File) {
  world.create(world_file.path(), plan_text.parse(io.read_text(plan_file.path())))
}

fn perform(command: Command) {
  match command {
    :new(plan_file, world_file) => create(plan_file, world_file)
  }
}

fn main() -> u8 {
  options = cli.read<Islands>("islands") catch e { return cli.report(e) }
  perform(options.command) catch e {
    message = match e {
      io.Error(failure) => failure.unquoted()
      Mistake(mistake) => mistake.explain()
    }

    return io.report(1, "islands: {system.unquoted_line(message)}")
  }

  0
}
