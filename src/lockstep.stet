// Plays all the islands in one process, with no file. Each takes the steps that its own process
// would, so this is just one of the ways in which the processes could be scheduled.
import ./island { Island }
import ./plan { Meters, Plan }

pub fn found(plan: Plan) -> List<Island> {
  List.filled_by(plan.sites.size, id => Island.found(plan, id).0)
}

// Takes every island through its next season, to the end of the last crossing. Returns how many
// pups were born on each.
pub fn play_season(plan: Plan, edit islands: [Island]) -> List<Size> {
  var pups = List<Size>()
  for edit island in islands {
    if island.next_step(plan) is not some(:begin_season) { panic("each island is between seasons") }
    :ashore(ashore) = island.begin_season(plan).event else panic("a season begins ashore")
    pups.push(ashore.born.size)
  }

  for id in 0..islands.size {
    for from in plan.neighbors(id) {
      islands.edit_two(id, from.id, (receiver, sender) => {
        cross(plan, edit receiver, edit sender, from.meters)
      })
    }
  }

  pups
}

fn cross(plan: Plan, edit receiver: Island, edit sender: Island, meters: Meters) {
  if not receiver.can_receive(sender) { panic("migrants land from the nearest neighbor first") }
  _ = receiver.receive(plan, sender, meters)
  sender.see_off(receiver)
}
