// The chart for a terminal.
import unicode
import ./plan { Plan }
import ./timeline { Timeline }

const most_columns = 80
const bars: List<Text> = ["▁", "▂", "▃", "▄", "▅", "▆", "▇", "█"]

pub fn draw(plan: Plan, timelines: [Timeline]) -> Text {
  per_column = plan.seasons.ceil_div(most_columns)
  rows: List<List<Text>> = timelines.map(island => [island.name, sparkline(island, per_column)])
  var text = unicode.format_table(rows, [])
  text.add(
    "\nEach column is {per_column.with_noun("season", "seasons")}. █ full  × died out  · empty\n\n"
  )
  for island in timelines {
    turnings = island.turnings().map(turning => "{turning.change.verb} in {turning.season}")
    if not turnings.is_empty() { text.add("{island.name}: {turnings.join(", ")}\n") }
  }

  "{text}{timeline.verdict(plan, timelines)}\n"
}

// A column shows the most voles in its seasons, unless the island died out in one of them.
fn sparkline(island: Timeline, per_column: Int) -> Text {
  var columns = List<Text>()
  for seasons in island.seasons[1..].chunks(per_column) {
    peak = seasons.map(census => census.population).max() else panic("a chunk isn't empty")
    columns.push(if peak == 0 { "·" } else { bars[(peak * bars.size).ceil_div(island.room) - 1] })
  }

  for turning in island.turnings() {
    if turning.change is :extinction { columns[(turning.season - 1) / per_column] = "×" }
  }

  columns.join("")
}
