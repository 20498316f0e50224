// Plays all the islands in one process, with no file. Each takes the steps that its own process
// would, so this is just one of the ways in which the processes could be scheduled.
import ./island { Island }
import ./plan { Plan }

pub fn found(plan: Plan) -> List<Island> {
  List.filled_by(plan.sites.size, id => Island.found(plan, id).0)
}

// Takes every island through its next season, to the end of the last crossing.
pub fn play_season(plan: Plan, edit islands: [Island]) {
  for edit island in islands {
    if island.next_step(plan) is not some(:begin_season) { panic("each island is between seasons") }
    _ = island.begin_season(plan)
  }

  for id in 0..islands.size {
    while islands[id].incoming.first() is some(from) {
      islands.edit_two(id, from, (receiver, sender) => cross(plan, edit receiver, edit sender))
    }
  }
}

fn cross(plan: Plan, edit receiver: Island, edit sender: Island) {
  if not receiver.can_receive(sender) { panic("every island has begun the season") }
  _ = receiver.receive(plan, sender)
  sender.see_off(receiver)
}
