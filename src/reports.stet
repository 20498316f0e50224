// The tables that `status` and `voles` print.
import unicode
import ./ecology { Vole }
import ./island { Island }
import ./plan { Plan }
import ./snapshot { Place, Snapshot }

// Returns a vole's number as the ecologist sees it, such as Holm-12.
pub fn tag(plan: Plan, vole: Vole) -> Text { "{plan.name(vole.birthplace)}-{vole.serial}" }

pub fn sex(vole: Vole) -> Str {
  if vole.is_female { "female" } else { "male" }
}

pub fn describe_place(plan: Plan, place: Place) -> Text {
  match place {
    :on(id) => "on {plan.name(id)}"
    :swimming(from, to) => "swimming from {plan.name(from)} to {plan.name(to)}"
  }
}

pub fn voles(plan: Plan, snapshot: Snapshot) -> Text {
  var rows: List<List<Text>> = [["VOLE", "SEX", "BORN", "PLACE"]]
  for (vole, place) in snapshot.whereabouts() {
    rows.push([tag(plan, vole), sex(vole), "{vole.born}", describe_place(plan, place)])
  }

  unicode.format_table(rows, [:left, :left, :right])
}

// `is_running` has an entry for each island.
pub fn status(plan: Plan, snapshot: Snapshot, is_running: [Bool]) -> Text {
  var rows: List<List<Text>> = [["ISLAND", "SEASON", "VOLES", "AT SEA", "PROCESS", "NEXT"]]
  for id, region in snapshot.regions {
    island = region.island
    at_sea = island.outgoing.sum(to => island.swimming_to(snapshot.regions[to].island).size)
    rows.push([
      plan.name(id),
      "{island.season}/{plan.seasons}",
      "{island.residents.size}/{plan.sites[id].room}",
      "{at_sea}",
      if is_running[id] { "yes" } else { "no" },
      describe_next(plan, island, snapshot.regions[island.partner()].island),
    ])
  }

  unicode.format_table(rows, [:left, :right, :right, :right])
}

fn describe_next(plan: Plan, island: Island, partner: Island) -> Text {
  match island.next_step(plan) else return "finished" {
    :begin_season => "begin season {island.season + 1}"
    :receive(_) | :see_off(_) if island.must_wait_for(partner) => "wait for {plan.name(partner.id)}"
    :receive(from) => "land migrants from {plan.name(from)}"
    :see_off(to) => "finish the crossing to {plan.name(to)}"
  }
}
