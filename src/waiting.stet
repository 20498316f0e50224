// Keeps the time while an island waits for a neighbor or a lock: when to try again, and when to say
// who is in the way. A process that blocked in the kernel couldn't say that, so the island sleeps
// between tries. wait_reasons.stet chooses what it says.
import io
import ./island { Island }
import ./locks { Holder }
import ./lookout { Lookout }
import ./plan { IslandId }
import ./timer
import ./wait_reasons { Facts, Lock, Reason }
import ./wait_text
import ./world { World }

// Why one try at a step came to nothing.
pub type Holdup =
  | behind(waiter: Island)  // The partner of its next step hasn't got far enough.
  | locked(region: IslandId)

const shortest_sleep = 200us
const longest_sleep = 250ms

// Islands wait for each other all the time, so a wait is only worth a message after this long.
const patience = 1s

// The time that an island spends between two steps.
pub type Wait {
  id: IslandId,
  pace: Duration,
  began: MonotonicTime,
  lockout: Lockout? = none,
  found_behind: IslandId? = none,  // the partner, when the island last got the locks
  lookout: Lookout = Lookout(),
  last_said: List<Reason> = [],
}

pub fn Wait.new(id: IslandId, pace: Duration) -> Wait {
  Wait { id, pace, began: Clock.monotonic() }
}

// Sleeps until the next try, after saying why if that's news. Fails if the wait could never end.
pub fn Wait.pause(edit self, world: World, holdup: Holdup) {
  if holdup is :behind(waiter) and Clock.monotonic() - @began >= patience {
    @lookout.refuse_damage(world, waiter)
  }

  now = Clock.monotonic()
  @record(world, holdup, now)
  reasons = @reasons(world, holdup, now)
  if not reasons.is_empty() and reasons != @last_said {
    io.print_error("{world.plan.name(@id)}: waiting for {wait_text.explain(world.plan, reasons)}")
    @last_said = reasons
  }

  // Sleeping for a share of the time so far keeps a short wait short, and a long one cheap.
  timer.sleep(min(max((now - @began) / 8, shortest_sleep), longest_sleep))
}

pub fn Wait.end(self, world: World) {
  if not @last_said.is_empty() { io.print_error("{world.plan.name(@id)}: no longer waiting") }
}

// Adds the latest try to what's known of the wait.
fn Wait.record(edit self, world: World, holdup: Holdup, now: MonotonicTime) {
  match holdup {
    :behind(waiter) => (@lockout, @found_behind) = (none, waiter.partner())
    :locked(region) => if edit @lockout is some(lockout) and lockout.region == region {
      lockout.watch_holder(world, now)
    } else {
      @lockout = Lockout { region, since: now, held_since: now }
    }
  }
}

// Gathers the facts for wait_reasons.stet, once the wait is worth a message.
fn Wait.reasons(edit self, world: World, holdup: Holdup, now: MonotonicTime) -> List<Reason> {
  if now - @began < patience { return [] }

  // An island that's locked out hasn't loaded its state. If it can't glimpse that either, it knows
  // of no partner and no missing neighbor.
  waiter = match holdup {
    :behind(loaded) => some(loaded.outline())
    :locked(_) => @lookout.glimpse(world, @id)
  }

  partner = waiter?.partner() else @id
  wait_reasons.choose(Facts {
    partner,
    is_partner_behind: @found_behind == partner,
    may_be_resting: now - @began < patience + @pace,  // A neighbor may well have the same pace.
    missing: if waiter is some(island) { @lookout.missing(world, island) } else { [] },
    lock: if @lockout is some(lockout) { lockout.lock(now) } else { none },
  })
}

// A region that has been locked at every try, and who has had it lately.
type Lockout {
  region: IslandId,
  since: MonotonicTime,
  holder: Holder? = none,
  held_since: MonotonicTime,
}

fn Lockout.watch_holder(edit self, world: World, now: MonotonicTime) {
  // Most lockouts are over sooner than this, and asking at each would slow a crowded world.
  if now - @since < patience / 4 { return }

  latest = locks.holder(world, @region)
  if latest != @holder { (@holder, @held_since) = (latest, now) }
}

// Other islands lock a region for a moment whenever they look at it. So a lock only counts once it
// has been in the way at every try for a while, and a holder once it has had it for half that long.
fn Lockout.lock(self, now: MonotonicTime) -> Lock? {
  if now - @since < patience { return none }
  Lock { region: @region, holder: if now - @held_since >= patience / 2 { @holder } else { none } }
}
