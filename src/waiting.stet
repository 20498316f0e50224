// Waits for a neighbor or a lock, and says who is in the way. A process that blocked in the kernel
// couldn't say that, so the island sleeps and tries again.
import io
import tasks
import ./locks
import ./plan { IslandId }
import ./world { World }

pub type Holdup =
  // The neighbor hasn't got far enough. `needed` is all that the island needs to finish its season.
  | behind(neighbor: IslandId, needed: Set<IslandId>)
  | locked(region: IslandId)

const shortest_sleep = 200us
const longest_sleep = 250ms

// Islands wait for each other all the time, so a wait is only worth a message after this long.
const patience = 1s

// The time that an island spends between two steps.
pub type Wait {
  id: IslandId,
  pace: Duration,
  began: MonotonicTime,
  locked_since: (IslandId, MonotonicTime)? = none,
  last_message: Text? = none,
}

pub fn Wait.new(id: IslandId, pace: Duration) -> Wait {
  Wait { id, pace, began: Clock.monotonic() }
}

pub fn Wait.pause(edit self, world: World, holdup: Holdup) {
  now = Clock.monotonic()
  reason = match holdup {
    :behind(neighbor, needed) => @explain_behind(world, neighbor, needed, now)
    :locked(region) => @explain_locked(world, region, now)
  }

  if reason is some(message) and @last_message != message {
    io.print_error("{world.plan.name(@id)}: waiting for {message}")
    @last_message = message
  }

  // Sleeping for a share of the time so far keeps a short wait short, and a long one cheap.
  sleep(min(max((now - @began) / 8, shortest_sleep), longest_sleep))
}

pub fn Wait.end(self, world: World) {
  if @last_message is not none { io.print_error("{world.plan.name(@id)}: no longer waiting") }
}

// Where the routes form a ring, the neighbor may be running and only be behind because of another
// neighbor that's missing. So this names those too.
fn Wait.explain_behind(
  edit self,
  world: World,
  neighbor: IslandId,
  needed: Set<IslandId>,
  now: MonotonicTime,
) -> Text? {
  @locked_since = none
  if now - @began < patience { return none }

  missing = needed.filter(other => not locks.is_attended(world, other))

  // A neighbor with the same pace may just be resting.
  if missing.is_empty() and now - @began < patience + @pace { return none }

  state = if missing.has(neighbor) { "isn't running" } else { "is paused or behind" }
  var message = "{world.plan.name(neighbor)}, which {state}"
  for other in missing {
    if other != neighbor {
      message.add(", and for {world.plan.name(other)}, which isn't running")
    }
  }

  message
}

// Other islands lock a region for a moment whenever they look at it, so a lock only counts once
// it has been in the way at every try for a while.
fn Wait.explain_locked(edit self, world: World, region: IslandId, now: MonotonicTime) -> Text? {
  since = if @locked_since is some((same, earlier)) and same == region { earlier } else { now }
  @locked_since = (region, since)
  if now - since < patience { return none }

  holder = if locks.holder(world, region) is some(id) { world.plan.name(id) } else { "a reader" }
  "{holder}, which is paused or slow and has {world.plan.name(region)}'s region locked"
}

pub fn sleep(time: Duration) {
  if tasks.sleep(time) is not :woke { panic("this program cancels nothing, and sets no deadline") }
}
