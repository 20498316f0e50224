// Waits for a neighbor or a lock, and says who is in the way. A process that blocked in the kernel
// couldn't say that, so the island sleeps and tries again.
import io
import tasks
import ./island { Island }
import ./locks { Holder }
import ./plan { IslandId }
import ./world { Stamps, Unreadable, World }

pub type Holdup =
  | behind(waiter: Island)  // The partner of its next step hasn't got far enough.
  | locked(region: IslandId)

const shortest_sleep = 200us
const longest_sleep = 250ms

// Islands wait for each other all the time, so a wait is only worth a message after this long.
const patience = 1s

// A region that has been locked at every try, and who has had it lately.
type Lockout {
  region: IslandId,
  since: MonotonicTime,
  holder: Holder? = none,
  held_since: MonotonicTime,
}

// The time that an island spends between two steps.
pub type Wait {
  id: IslandId,
  pace: Duration,
  began: MonotonicTime,
  lockout: Lockout? = none,
  landed: Map<IslandId, (Stamps, Bool)> = Map(),  // what `has_landed` last found of each neighbor
  last_message: Text? = none,
}

pub fn Wait.new(id: IslandId, pace: Duration) -> Wait {
  Wait { id, pace, began: Clock.monotonic() }
}

pub fn Wait.pause(edit self, world: World, holdup: Holdup) {
  now = Clock.monotonic()
  reason = match holdup {
    :behind(waiter) => @explain_behind(world, waiter, now)
    :locked(region) => @explain_locked(world, region, now)
  }

  if reason is some(message) and @last_message != message {
    io.print_error("{world.plan.name(@id)}: waiting for {message}")
    @last_message = message
  }

  // Sleeping for a share of the time so far keeps a short wait short, and a long one cheap.
  sleep(min(max((now - @began) / 8, shortest_sleep), longest_sleep))
}

pub fn Wait.end(self, world: World) {
  if @last_message is not none { io.print_error("{world.plan.name(@id)}: no longer waiting") }
}

// Where the routes form a ring, the neighbor may be running and only be behind because of another
// neighbor that's missing. So this names those too.
fn Wait.explain_behind(edit self, world: World, waiter: Island, now: MonotonicTime) -> Text? {
  @lockout = none
  if now - @began < patience { return none }

  // A neighbor that has landed our migrants has sent its own too, so this season can end without
  // it.
  missing = waiter.outgoing.filter(
    other => not locks.is_attended(world, other) and not @has_landed(world, other, waiter)
  )

  // A neighbor with the same pace may just be resting.
  if missing.is_empty() and now - @began < patience + @pace { return none }

  neighbor = waiter.partner()
  state = if missing.has(neighbor) { "isn't running" } else { "is paused or behind" }
  var message = "{world.plan.name(neighbor)}, which {state}"
  for other in missing {
    if other != neighbor {
      message.add(", and for {world.plan.name(other)}, which isn't running")
    }
  }

  message
}

// A neighbor that was killed halfway through a crossing is still on the waiter's list, so this
// looks at its own state. That's only for a message, so it takes no lock.
fn Wait.has_landed(edit self, world: World, neighbor: IslandId, waiter: Island) -> Bool {
  stamps = world.stamps(neighbor)
  if @landed.get(neighbor) is some((seen, answer)) and seen == stamps { return answer }

  // It may be torn by a save. If it's really damaged, the step that needs it will say so.
  saved = world.load(neighbor) catch Unreadable(_) { return false }
  has_landed = saved.island.has_landed(waiter)
  @landed[neighbor] = (stamps, has_landed)
  has_landed
}

// Other islands lock a region for a moment whenever they look at it. So a lock only counts once it
// has been in the way at every try for a while, and a holder once it has had it for half that long.
fn Wait.explain_locked(edit self, world: World, region: IslandId, now: MonotonicTime) -> Text? {
  if @lockout?.region != region { @lockout = Lockout { region, since: now, held_since: now } }
  edit lockout = @lockout else panic("it has just been set")

  // Most lockouts are over sooner than this, and asking at each would slow a crowded world.
  if now - lockout.since < patience / 4 { return none }

  latest = locks.holder(world, region)
  if latest != lockout.holder { (lockout.holder, lockout.held_since) = (latest, now) }
  if now - lockout.since < patience { return none }

  place = "{world.plan.name(region)}'s region"
  if latest is some(holder) and now - lockout.held_since >= patience / 2 {
    name = if holder is :island(id) { world.plan.name(id) } else { "a reader" }
    "{name}, which is paused or slow and has {place} locked"
  } else {
    "its turn at {place}, which others keep busy"
  }
}

pub fn sleep(time: Duration) {
  if tasks.sleep(time) is not :woke { panic("this program cancels nothing, and sets no deadline") }
}
