// Follows every vole through the journals, and compares where that leaves them with where they are.
import ./ecology { Vole }
import ./island { Chapter }
import ./plan { IslandId, Plan }
import ./reports
import ./snapshot { Place }

pub data Discrepancy { message: Text }

pub type Audit { plan: read Plan, places: Map<Vole, Place>, numbered: List<Int>, deaths: Int = 0 }

pub fn Audit.new(plan: Plan) -> Audit {
  Audit { plan, places: Map(), numbered: List.filled(plan.sites.size, 0) }
}

pub fn Audit.add(edit self, id: IslandId, chapter: Chapter) {
  match chapter.event {
    :ashore(ashore) => {
      for vole in ashore.died { @bury(vole, :on(id)) }
      for vole in ashore.newborn() {
        @numbered[id] += 1
        if vole.birthplace != id or vole.serial != @numbered[id] {
          fail @about(vole, "is numbered out of turn")
        }

        @places[vole] = :on(id)
      }

      for migrant in ashore.left { @move(migrant.vole, :on(id), :swimming(id, migrant.to)) }
    }
    :landing(from, landing) => {
      for vole in landing.settled { @move(vole, :swimming(from, id), :on(id)) }
      for vole in landing.drowned + landing.turned_away { @bury(vole, :swimming(from, id)) }
    }
  }
}

// Checks that the living voles are just those that the journals leave alive, and returns a summary.
pub fn Audit.finish(edit self, whereabouts: [(Vole, Place)]) -> Text {
  for (vole, place) in whereabouts { @remove(vole, place) }
  for vole, _ in @places { fail @about(vole, "has vanished") }
  "{@numbered.sum()} born - {@deaths} dead = {whereabouts.size} alive, each in exactly one place"
}

fn Audit.move(edit self, vole: Vole, from: Place, to: Place) {
  @remove(vole, from)
  @places[vole] = to
}

fn Audit.bury(edit self, vole: Vole, place: Place) {
  @remove(vole, place)
  @deaths += 1
}

fn Audit.remove(edit self, vole: Vole, place: Place) {
  if @places.swap_remove(vole) != place {
    fail @about(vole, "is {reports.describe_place(@plan, place)}, where it can't be")
  }
}

fn Audit.about(self, vole: Vole, problem: Str) -> Discrepancy {
  Discrepancy { message: "{reports.tag(@plan, vole)} {problem}" }
}
