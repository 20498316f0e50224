// Waits for a neighbor or a lock, and says who is in the way. A process that blocked in the kernel
// couldn't say that, so the island sleeps and tries again.
import io
import tasks
import ./island { Island }
import ./locks { Holder }
import ./plan { IslandId }
import ./world { Stamps, Unreadable, World }

pub type Holdup =
  | behind(waiter: Island)  // The partner of its next step hasn't got far enough.
  | locked(region: IslandId)

const shortest_sleep = 200us
const longest_sleep = 250ms

// Islands wait for each other all the time, so a wait is only worth a message after this long.
const patience = 1s

// A region that has been locked at every try, and who has had it lately.
type Lockout {
  region: IslandId,
  since: MonotonicTime,
  holder: Holder? = none,
  held_since: MonotonicTime,
}

fn Lockout.culprit(self, now: MonotonicTime) -> Holder? {
  if now - @since >= patience and now - @held_since >= patience / 2 { @holder } else { none }
}

// The time that an island spends between two steps.
pub type Wait {
  id: IslandId,
  pace: Duration,
  began: MonotonicTime,
  lockout: Lockout? = none,
  found_behind: IslandId? = none,  // the partner, when the island last got the locks
  glimpses: Map<IslandId, (Stamps, Island)> = Map(),  // what `glimpse` last found of each island
  last_message: Text? = none,
}

pub fn Wait.new(id: IslandId, pace: Duration) -> Wait {
  Wait { id, pace, began: Clock.monotonic() }
}

pub fn Wait.pause(edit self, world: World, holdup: Holdup) {
  now = Clock.monotonic()
  reason = match holdup {
    :behind(waiter) => {
      (@lockout, @found_behind) = (none, waiter.partner())
      @explain_behind(world, waiter, now)
    }
    :locked(region) => @explain_locked(world, region, now)
  }

  if reason is some(message) and @last_message != message {
    io.print_error("{world.plan.name(@id)}: waiting for {message}")
    @last_message = message
  }

  // Sleeping for a share of the time so far keeps a short wait short, and a long one cheap.
  sleep(min(max((now - @began) / 8, shortest_sleep), longest_sleep))
}

pub fn Wait.end(self, world: World) {
  if @last_message is not none { io.print_error("{world.plan.name(@id)}: no longer waiting") }
}

// Whether the island's partner seems to be missing because it would refuse the world, or would wait
// for an island that's missing for that reason. Running islands can make this wrong.
pub fn Wait.suspects_damage(edit self, world: World, holdup: Holdup) -> Bool {
  :behind(waiter) = holdup else return false
  if Clock.monotonic() - @began < patience { return false }

  var id = waiter.partner()
  while not locks.is_attended(world, id) {
    absent = @glimpse(world, id) else return true
    partner = @glimpse(world, absent.partner()) else return true
    if not absent.must_wait_for(partner) { return not absent.keeps_up_with(partner) }
    id = partner.id
  }

  false
}

// Where the routes form a ring, the neighbor may be running and only be behind because of another
// neighbor that's missing. So this names those too.
fn Wait.explain_behind(edit self, world: World, waiter: Island, now: MonotonicTime) -> Text? {
  if now - @began < patience { return none }

  missing = @missing(world, waiter)

  // A neighbor with the same pace may just be resting.
  if missing.is_empty() and now - @began < patience + @pace { return none }

  neighbor = waiter.partner()
  state = if missing.has(neighbor) { "isn't running" } else { "is paused or behind" }
  others = missing.filter(other => other != neighbor)
  with_missing(world, "{world.plan.name(neighbor)}, which {state}", others)
}

fn Wait.explain_locked(edit self, world: World, region: IslandId, now: MonotonicTime) -> Text? {
  lock = @describe_lock(world, region, now)
  if now - @began < patience { return none }

  waiter = @glimpse(world, @id) else return lock
  missing = @missing(world, waiter)

  // Islands that wait for the same neighbor crowd its region, but the crowd isn't why they wait. A
  // holder that's stuck is worth naming, unless the region's own island has yet to be started.
  is_moot = missing.has(region)
  is_stuck = @lockout is some(lockout) and lockout.culprit(now) is not none
  awaits_partner = @found_behind == waiter.partner() or missing.has(waiter.partner())
  if awaits_partner and (is_moot or not is_stuck) { return @explain_behind(world, waiter, now) }

  with_missing(world, if is_moot { none } else { lock }, missing)
}

fn with_missing(world: World, reason: Text?, missing: [IslandId]) -> Text? {
  var reasons: List<Text> = missing.map(id => "{world.plan.name(id)}, which isn't running")
  if reason is some(first) { reasons.insert(0, first) }
  if reasons.is_empty() { none } else { reasons.join(", and for ") }
}

// Returns the neighbors that aren't running, and that the waiter needs in order to end the season
// that it's in or about to begin.
fn Wait.missing(edit self, world: World, waiter: Island) -> List<IslandId> {
  if waiter.next_step(world.plan) is some(:begin_season) {
    neighbors = world.plan.neighbors(@id).map(neighbor => neighbor.id)
    return neighbors.filter(other => not locks.is_attended(world, other))
  }

  // A neighbor that has landed our migrants has sent its own too. If it was killed halfway through
  // that crossing, it's still on the waiter's list, so this looks at its own state.
  waiter.outgoing.filter(other => {
    not locks.is_attended(world, other)
      and not (@glimpse(world, other) is some(neighbor) and neighbor.has_landed(waiter))
  })
}

// Returns an island's outline, or none if its region is damaged or was torn by a save. No step
// depends on it, so it takes no lock.
fn Wait.glimpse(edit self, world: World, id: IslandId) -> Island? {
  stamps = world.stamps(id)
  if @glimpses.get(id) is some((seen, known)) and seen == stamps { return known }

  saved = world.load(id) catch Unreadable(_) { return none }
  outline = saved.island.outline()
  @glimpses[id] = (stamps, outline)
  outline
}

// Other islands lock a region for a moment whenever they look at it. So a lock only counts once it
// has been in the way at every try for a while, and a holder once it has had it for half that long.
fn Wait.describe_lock(edit self, world: World, region: IslandId, now: MonotonicTime) -> Text? {
  if @lockout?.region != region { @lockout = Lockout { region, since: now, held_since: now } }
  edit lockout = @lockout else panic("it has just been set")

  // Most lockouts are over sooner than this, and asking at each would slow a crowded world.
  if now - lockout.since < patience / 4 { return none }

  latest = locks.holder(world, region)
  if latest != lockout.holder { (lockout.holder, lockout.held_since) = (latest, now) }
  if now - lockout.since < patience { return none }

  place = "{world.plan.name(region)}'s region"
  if lockout.culprit(now) is some(holder) {
    name = if holder is :island(id) { world.plan.name(id) } else { "a reader" }
    "{name}, which is paused or slow and has {place} locked"
  } else {
    "its turn at {place}, which others keep busy"
  }
}

pub fn sleep(time: Duration) {
  if tasks.sleep(time) is not :woke { panic("this program cancels nothing, and sets no deadline") }
}
