// One vole's life, as the journals tell it.
import ./ecology { Vole }
import ./island { Chapter }
import ./plan { IslandId, Plan }
import ./reports

pub data Number { birthplace: IslandId, serial: Int }

// Reads a number such as Holm-12. The island's name may have dashes of its own.
pub fn parse_number(plan: Plan, text: Str) -> Number? {
  (name, digits) = text.cut_last('-')
  Number { birthplace: try plan.find(name), serial: try (try digits).to_int() }
}

fn Number.is_of(self, vole: Vole) -> Bool {
  vole.birthplace == @birthplace and vole.serial == @serial
}

// Returns what happened to the vole in this chapter of an island's journal.
pub fn events(plan: Plan, number: Number, id: IslandId, chapter: Chapter) -> List<Text> {
  var found = List<Text>()
  here = plan.name(id)
  match chapter.event {
    :ashore(ashore) => {
      if ashore.born.first_where(vole => number.is_of(vole)) is some(vole) {
        found.push(
          "{if chapter.season == 0 { "released" } else { "born" }} on {here}, {reports.sex(vole)}"
        )
      }

      if ashore.released.first_where(vole => number.is_of(vole)) is some(vole) {
        found.push("released on {here}, {reports.sex(vole)}")
      }

      if ashore.died.any(vole => number.is_of(vole)) { found.push("died on {here}") }
      if ashore.left.first_where(migrant => number.is_of(migrant.vole)) is some(migrant) {
        found.push("left {here} for {plan.name(migrant.to)}")
      }
    }
    :landing(_, landing) => {
      if landing.settled.any(vole => number.is_of(vole)) { found.push("settled on {here}") }
      if landing.drowned.any(vole => number.is_of(vole)) { found.push("drowned") }
      if landing.turned_away.any(vole => number.is_of(vole)) {
        found.push("found no room on {here}, and died")
      }
    }
  }

  found.map(event => "season {chapter.season}: {event}")
}
