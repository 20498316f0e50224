// A forecast's runs, for a spreadsheet or a statistics program.
import csv
import ./forecast { Forecast }

pub const header = "without,seed,lost_in,voles,islands\n"

// `without` is empty for the whole plan.
pub fn rows(without: Str, forecast: Forecast) -> Text {
  var writer = csv.Writer.for_programs(',', :lf)
  for run in forecast.outcomes {
    lost_in = run.lost_in.map(season => "{season}") else ""
    writer.write_row([without, "{run.seed}", lost_in, "{run.voles}", "{run.islands_occupied}"])
  }

  writer.take_text()
}
