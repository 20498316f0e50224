// The command line. README.md describes each command.
import cli
import io
import system
import ./audit { Audit, Discrepancy }
import ./chance { Share }
import ./chart_csv
import ./chart_svg
import ./chart_text
import ./forecast { Floor, Runs }
import ./forecast_csv
import ./forecast_text
import ./history
import ./identity { Unreadable }
import ./life
import ./locks
import ./loss
import ./plan { Plan }
import ./plan_text { Mistake }
import ./reports
import ./runner { AlreadyRunning }
import ./snapshot { Snapshot }
import ./timeline
import ./world { SyncFailed, World }

// Simulates voles on a chain of islands, each run by its own process in one shared file.
data Islands { command: Command }

type Command =
  | new(plan: cli.File, world: cli.File)  // create a world file from a plan
  | run(world: cli.File, island: Text, Run)  // run one island, from where it left off
  | status(world: cli.File)  // show how far each island has got, and what it's waiting for
  | voles(world: cli.File)  // list every living vole and where it is
  | life(world: cli.File, vole: Text)  // tell the life of one vole, such as Holm-12
  | check(world: cli.File)  // account for every vole that was ever born
  | chart(world: cli.File, Chart)  // chart extinctions and recolonizations
  // play a plan with many seeds, for the chance that the vole lasts
  | forecast(plan: cli.File, Forecast)

data Run {
  pace: Pace = 0s,  // rest this long after each season, as in 500ms
  verbose: Bool,    // print a line for each season
}

data Chart {
  format: Format = :text,  // what to print
}

data Forecast {
  runs: Runs = 100,                // how many seeds to play, from the plan's own
  floor: Floor = 1,                // a run is lost once it has fewer voles than this
  losses: Bool,                    // also play them without each island and each route
  format: ForecastFormat = :text,  // what to print
}

type Format = text | svg | csv
type ForecastFormat = text | csv
type Pace = Duration where it >= 0s

Islands is cli.Cli { command as "COMMAND" }
Chart is cli.Cli { format as "--format" }

Forecast is cli.Cli {
  runs as "--runs N", floor as "--floor N", format as "--format"
}

Run is cli.Cli { pace as "--pace TIME", verbose as "-v --verbose" }

type Refusal { message: Text }

// An island is only ever saved while its region is locked.
claim before World.save(_, _, saved, _) inside runner.try_turn {
  locks.unlock_region never called
    and any locks.lock_pair(_, id, partner) returned _ { saved.id == id or saved.id == partner }
}

// The proofs about runs rely on there being no other way to change a world.
claim never uses World.save except [runner.take_turn]
claim never uses World.write_slot except [World.save, World.fill]
claim never uses World.write_chapter except [World.save, World.fill]
claim never uses Disk.write_at except [World.write_slot, World.write_chapter, World.fill]
claim never uses World.open_to_run except [run]

fn read_plan(file: cli.File) -> Plan { plan_text.parse(io.read_text(file.path())) }

fn create(plan_file: cli.File, world_file: cli.File) {
  world.create(world_file.path(), read_plan(plan_file))
}

fn run(file: cli.File, name: Str, options: Run) {
  world = World.open_to_run(file.path())
  id = world.plan.find(name) else fail Refusal { message: "there's no island called {name}" }
  runner.run(world, id, runner.Options { pace: options.pace, is_verbose: options.verbose })
}

fn status(world: World) {
  snapshot = Snapshot.read(world)
  var is_running = List<Bool>()
  for id in 0..world.plan.sites.size { is_running.push(locks.is_attended(world, id)) }
  io.write_stdout(reports.status(world.plan, snapshot, is_running))
}

fn voles(world: World) {
  io.write_stdout(reports.voles(world.plan, Snapshot.read(world)))
}

fn tell_life(world: World, vole: Str) {
  unknown = Refusal { message: "no vole has the number {vole}" }
  number = life.parse_number(world.plan, vole) else fail unknown
  var lines = List<Text>()
  history.each_chapter(world, Snapshot.read(world), (id, chapter) => {
    lines.append(life.events(world.plan, number, id, chapter))
  })

  if lines.is_empty() { fail unknown }
  Console.print(lines.join("\n"))
}

fn check(world: World) {
  snapshot = Snapshot.read(world)
  var audit = Audit(world.plan)
  history.each_chapter(world, snapshot, (id, chapter) => audit.add(id, chapter))
  Console.print(audit.finish(snapshot.whereabouts()))
}

fn chart(world: World, format: Format) {
  timelines = timeline.read_all(world)
  io.write_stdout(match format {
    :text => chart_text.draw(world.plan, timelines)
    :csv => chart_csv.write(timelines)
    :svg => chart_svg.draw(world.plan, timelines)
  })
}

fn print_forecast(plan: Plan, options: Forecast) {
  claim never uses files

  (runs, floor) = (options.runs, options.floor)
  if not forecast.has_seeds_for(plan, runs) {
    fail Refusal { message: "{runs} runs would pass the largest seed, which is {Int.max_value()}" }
  }

  whole = forecast.play(plan, runs, floor)
  io.write_stdout(match options.format {
    :text => forecast_text.report(plan, floor, whole)
    :csv => forecast_csv.header + forecast_csv.rows("", whole)
  })

  if options.losses { print_losses(plan, options) }
}

// The CSV is printed as each loss is played. The table is sorted, so it has to wait for them all.
fn print_losses(plan: Plan, options: Forecast) {
  require forecast.has_seeds_for(plan, options.runs)

  var lasted = List<(Text, Share)>()
  for lost in loss.all(plan) {
    without = forecast.play_without(plan, lost, options.runs, options.floor)
    match options.format {
      :text => lasted.push((lost.label(plan), without.lasted(plan.seasons)))
      :csv => io.write_stdout(forecast_csv.rows(lost.label(plan), without))
    }
  }

  if options.format is :text { io.write_stdout(forecast_text.losses(lasted)) }
}

fn perform(command: Command) {
  match command {
    :new(plan_file, world_file) => create(plan_file, world_file)
    :run(file, name, options) => run(file, name, options)
    :status(file) => status(World.open_to_read(file.path()))
    :chart(file, options) => chart(World.open_to_read(file.path()), options.format)
    :life(file, vole) => tell_life(World.open_to_read(file.path()), vole)
    :check(file) => check(World.open_to_read(file.path()))
    :voles(file) => voles(World.open_to_read(file.path()))
    :forecast(file, options) => print_forecast(read_plan(file), options)
  }
}

fn main() -> u8 {
  options = cli.read<Islands>("islands") catch e { return cli.report(e) }
  perform(options.command) catch e {
    message = match e {
      io.Error(failure) if failure.reason is :closed => return 141  // as after `| head`
      io.Error(failure) => failure.unquoted()
      Mistake(mistake) => mistake.explain()
      Unreadable(reason) => reason.explain()
      AlreadyRunning(island) => "{island.name} is already running"
      Discrepancy(found) => found.message
      SyncFailed(failure) => failure.explain()
      Refusal(refusal) => refusal.message
    }

    return io.report(1, "islands: {system.unquoted_line(message)}")
  }

  0
}
