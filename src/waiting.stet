// Waits for a neighbor or a lock, and says who is in the way. A process that blocked in the kernel
// couldn't say that, so the island sleeps and tries again.
import io
import tasks
import ./locks { Holder }
import ./plan { IslandId }
import ./world { World }

pub type Holdup =
  // The neighbor hasn't got far enough. `needed` is all that the island needs to finish its season.
  | behind(neighbor: IslandId, needed: Set<IslandId>)
  | locked(region: IslandId)

const shortest_sleep = 200us
const longest_sleep = 250ms

// Islands wait for each other all the time, so a wait is only worth a message after this long.
const patience = 1s

// A region that has been locked at every try, and who has had it lately.
type Lockout {
  region: IslandId,
  since: MonotonicTime,
  holder: Holder? = none,
  held_since: MonotonicTime,
}

// The time that an island spends between two steps.
pub type Wait {
  id: IslandId,
  pace: Duration,
  began: MonotonicTime,
  lockout: Lockout? = none,
  last_message: Text? = none,
}

pub fn Wait.new(id: IslandId, pace: Duration) -> Wait {
  Wait { id, pace, began: Clock.monotonic() }
}

pub fn Wait.pause(edit self, world: World, holdup: Holdup) {
  now = Clock.monotonic()
  reason = match holdup {
    :behind(neighbor, needed) => @explain_behind(world, neighbor, needed, now)
    :locked(region) => @explain_locked(world, region, now)
  }

  if reason is some(message) and @last_message != message {
    io.print_error("{world.plan.name(@id)}: waiting for {message}")
    @last_message = message
  }

  // Sleeping for a share of the time so far keeps a short wait short, and a long one cheap.
  sleep(min(max((now - @began) / 8, shortest_sleep), longest_sleep))
}

pub fn Wait.end(self, world: World) {
  if @last_message is not none { io.print_error("{world.plan.name(@id)}: no longer waiting") }
}

// Where the routes form a ring, the neighbor may be running and only be behind because of another
// neighbor that's missing. So this names those too.
fn Wait.explain_behind(
  edit self,
  world: World,
  neighbor: IslandId,
  needed: Set<IslandId>,
  now: MonotonicTime,
) -> Text? {
  @lockout = none
  if now - @began < patience { return none }

  missing = needed.filter(other => not locks.is_attended(world, other))

  // A neighbor with the same pace may just be resting.
  if missing.is_empty() and now - @began < patience + @pace { return none }

  state = if missing.has(neighbor) { "isn't running" } else { "is paused or behind" }
  var message = "{world.plan.name(neighbor)}, which {state}"
  for other in missing {
    if other != neighbor {
      message.add(", and for {world.plan.name(other)}, which isn't running")
    }
  }

  message
}

// Other islands lock a region for a moment whenever they look at it. So a lock only counts once it
// has been in the way at every try for a while, and a holder once it has had it for half that long.
fn Wait.explain_locked(edit self, world: World, region: IslandId, now: MonotonicTime) -> Text? {
  if @lockout?.region != region { @lockout = Lockout { region, since: now, held_since: now } }
  edit lockout = @lockout else panic("it has just been set")

  // Most lockouts are over sooner than this, and asking at each would slow a crowded world.
  if now - lockout.since < patience / 4 { return none }

  latest = locks.holder(world, region)
  if latest != lockout.holder { (lockout.holder, lockout.held_since) = (latest, now) }
  if now - lockout.since < patience { return none }

  place = "{world.plan.name(region)}'s region"
  if latest is some(holder) and now - lockout.held_since >= patience / 2 {
    name = if holder is :island(id) { world.plan.name(id) } else { "a reader" }
    "{name}, which is paused or slow and has {place} locked"
  } else {
    "its turn at {place}, which others keep busy"
  }
}

pub fn sleep(time: Duration) {
  if tasks.sleep(time) is not :woke { panic("this program cancels nothing, and sets no deadline") }
}
