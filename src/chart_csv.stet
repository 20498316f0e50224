// The numbers behind the charts, for a spreadsheet or a statistics program.
import csv
import ./timeline { Timeline }

pub fn write(timelines: [Timeline]) -> Text {
  var writer = csv.Writer.for_programs(',', :lf)
  writer.write_row([
    "island", "season", "population", "born", "died", "left", "settled", "drowned", "turned_away",
  ])
  for island in timelines {
    for season, census in island.seasons {
      writer.write_cell(island.name)
      counts: List<Int> = [
        season,
        census.population,
        census.born,
        census.died,
        census.left,
        census.settled,
        census.drowned,
        census.turned_away,
      ]
      for count in counts { writer.write_cell("{count}") }
      writer.end_row()
    }
  }

  writer.take_text()
}
