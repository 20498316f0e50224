// A forecast for a terminal.
import unicode
import ./chance { Share }
import ./forecast { Floor, Forecast }
import ./plan { Plan }

pub fn report(plan: Plan, floor: Floor, forecast: Forecast) -> Text {
  [summary(plan, floor, forecast), quarters(plan, forecast), islands(plan, forecast)].join("\n")
}

// Each loss has its label and the runs that lasted. Those that tie stay in the order given.
pub fn losses(labeled: [(Text, Share)]) -> Text {
  "\n" + chances("WITHOUT", :left, labeled.sorted_by(((_, lasted)) => lasted.part))
}

fn summary(plan: Plan, floor: Floor, forecast: Forecast) -> Text {
  lasted = forecast.lasted(plan.seasons)
  chance = "{lasted.percentage()} (95% interval {lasted.low()} to {lasted.high()})"
  soonest = forecast.lost_soonest().map(((season, seed)) => "seed {seed}, in season {season}")
  """
    Seeds: {plan.seed} to {plan.seed + (forecast.outcomes.size - 1)}
    Floor: {floor}
    Lasted to season {plan.seasons}: {lasted.part} of {lasted.whole}, or {chance}
    Lost soonest: {soonest else "none"}

    """
}

fn quarters(plan: Plan, forecast: Forecast) -> Text {
  var seasons = List.filled_by(4, index => ((index + 1) * plan.seasons).ceil_div(4))
  seasons.dedup()
  chances("SEASON", :right, seasons.map(season => ("{season}", forecast.lasted(season))))
}

// A table of the chances of lasting, each after its label.
fn chances(heading: Str, alignment: unicode.Align, labeled: [(Text, Share)]) -> Text {
  var rows: List<List<Text>> = [[heading, "LASTED", "CHANCE", "LOW", "HIGH"]]
  for (label, lasted) in labeled {
    rows.push([
      label,
      "{lasted.part}",
      "{lasted.percentage()}",
      "{lasted.low()}",
      "{lasted.high()}",
    ])
  }

  unicode.format_table(rows, [alignment, :right, :right, :right, :right])
}

fn islands(plan: Plan, forecast: Forecast) -> Text {
  var rows: List<List<Text>> = [["ISLAND", "OCCUPIED", "DIED OUT", "COLONIZED", "BRED"]]
  for id, tally in forecast.tallies {
    occupied = Share { part: tally.seasons_occupied, whole: forecast.outcomes.size * plan.seasons }
    rows.push([
      plan.name(id),
      "{occupied.percentage()}",
      "{tally.died_out}",
      "{tally.colonized}",
      "{tally.bred}",
    ])
  }

  unicode.format_table(rows, [:left, :right, :right, :right, :right])
}
