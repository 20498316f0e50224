// Waits for a neighbor or a lock, and says who is in the way. A process that blocked in the kernel
// couldn't say that, so the island sleeps and tries again.
import io
import ./island { Island }
import ./locks { Holder }
import ./lookout { Lookout }
import ./plan { IslandId }
import ./timer
import ./world { World }

pub type Holdup =
  | behind(waiter: Island)  // The partner of its next step hasn't got far enough.
  | locked(region: IslandId)

const shortest_sleep = 200us
const longest_sleep = 250ms

// Islands wait for each other all the time, so a wait is only worth a message after this long.
const patience = 1s

// A region that has been locked at every try, and who has had it lately.
type Lockout {
  region: IslandId,
  since: MonotonicTime,
  holder: Holder? = none,
  held_since: MonotonicTime,
}

fn Lockout.culprit(self, now: MonotonicTime) -> Holder? {
  if now - @since >= patience and now - @held_since >= patience / 2 { @holder } else { none }
}

// The time that an island spends between two steps.
pub type Wait {
  id: IslandId,
  pace: Duration,
  began: MonotonicTime,
  lockout: Lockout? = none,
  found_behind: IslandId? = none,  // the partner, when the island last got the locks
  lookout: Lookout = Lookout(),
  last_message: Text? = none,
}

pub fn Wait.new(id: IslandId, pace: Duration) -> Wait {
  Wait { id, pace, began: Clock.monotonic() }
}

pub fn Wait.pause(edit self, world: World, holdup: Holdup) {
  if holdup is :behind(waiter) and Clock.monotonic() - @began >= patience {
    @lookout.refuse_damage(world, waiter)
  }

  now = Clock.monotonic()
  reason = match holdup {
    :behind(waiter) => {
      (@lockout, @found_behind) = (none, waiter.partner())
      @explain_behind(world, waiter, now)
    }
    :locked(region) => @explain_locked(world, region, now)
  }

  if reason is some(message) and @last_message != message {
    io.print_error("{world.plan.name(@id)}: waiting for {message}")
    @last_message = message
  }

  // Sleeping for a share of the time so far keeps a short wait short, and a long one cheap.
  timer.sleep(min(max((now - @began) / 8, shortest_sleep), longest_sleep))
}

pub fn Wait.end(self, world: World) {
  if @last_message is not none { io.print_error("{world.plan.name(@id)}: no longer waiting") }
}

// Where the routes form a ring, the neighbor may be running and only be behind because of another
// neighbor that's missing. So this names those too.
fn Wait.explain_behind(edit self, world: World, waiter: Island, now: MonotonicTime) -> Text? {
  if now - @began < patience { return none }

  missing = @lookout.missing(world, waiter)

  // A neighbor with the same pace may just be resting.
  if missing.is_empty() and now - @began < patience + @pace { return none }

  neighbor = waiter.partner()
  state = if missing.has(neighbor) { "isn't running" } else { "is paused or behind" }
  others = missing.filter(other => other != neighbor)
  with_missing(world, "{world.plan.name(neighbor)}, which {state}", others)
}

fn Wait.explain_locked(edit self, world: World, region: IslandId, now: MonotonicTime) -> Text? {
  lock = @describe_lock(world, region, now)
  if now - @began < patience { return none }

  waiter = @lookout.glimpse(world, @id) else return lock
  missing = @lookout.missing(world, waiter)

  // Islands that wait for the same neighbor crowd its region, but the crowd isn't why they wait. A
  // holder that's stuck is worth naming, unless the region's own island has yet to be started.
  is_moot = missing.has(region)
  is_stuck = @lockout is some(lockout) and lockout.culprit(now) is not none
  awaits_partner = @found_behind == waiter.partner() or missing.has(waiter.partner())
  if awaits_partner and (is_moot or not is_stuck) { return @explain_behind(world, waiter, now) }

  with_missing(world, if is_moot { none } else { lock }, missing)
}

fn with_missing(world: World, reason: Text?, missing: [IslandId]) -> Text? {
  var reasons: List<Text> = missing.map(id => "{world.plan.name(id)}, which isn't running")
  if reason is some(first) { reasons.insert(0, first) }
  if reasons.is_empty() { none } else { reasons.join(", and for ") }
}

// Other islands lock a region for a moment whenever they look at it. So a lock only counts once it
// has been in the way at every try for a while, and a holder once it has had it for half that long.
fn Wait.describe_lock(edit self, world: World, region: IslandId, now: MonotonicTime) -> Text? {
  if @lockout?.region != region { @lockout = Lockout { region, since: now, held_since: now } }
  edit lockout = @lockout else panic("it has just been set")

  // Most lockouts are over sooner than this, and asking at each would slow a crowded world.
  if now - lockout.since < patience / 4 { return none }

  latest = locks.holder(world, region)
  if latest != lockout.holder { (lockout.holder, lockout.held_since) = (latest, now) }
  if now - lockout.since < patience { return none }

  place = "{world.plan.name(region)}'s region"
  if lockout.culprit(now) is some(holder) {
    name = if holder is :island(id) { world.plan.name(id) } else { "a reader" }
    "{name}, which is paused or slow and has {place} locked"
  } else {
    "its turn at {place}, which others keep busy"
  }
}
