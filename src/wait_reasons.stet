// Chooses what an island says that it's waiting for, by rule 4 of NOTES.md. waiting.stet gathers
// the facts and keeps the time, and wait_text.stet has the words.
import ./locks { Holder }
import ./plan { IslandId }

pub type Reason =
  | missing(IslandId)  // This neighbor isn't running.
  | behind(IslandId)   // This neighbor is running, but hasn't got far enough.
  | lock(Lock)

// A region that the island has long failed to lock. It has no holder if it keeps changing hands.
pub data Lock { region: IslandId, holder: Holder? }

// What an island knows about a wait that has gone on for long enough to speak of.
pub data Facts {
  partner: IslandId,        // the island that its next step involves, which may be itself
  is_partner_behind: Bool,  // as of the last time that the island got the locks
  may_be_resting: Bool,     // whether the wait could still be a neighbor's rest between seasons
  missing: List<IslandId>,  // the neighbors that it needs, and that aren't running
  lock: Lock?,
}

// Returns the main reason and then any others, or nothing if there's nothing to say yet.
pub fn choose(facts: Facts) -> List<Reason> {
  // Whoever holds the locks, it names each missing neighbor, and calls no other island missing.
  claim every id: IslandId { result.has(:missing(id)) == facts.missing.has(id) }

  // Where the routes form a ring, the partner may only be behind because another neighbor is
  // missing. So those are named whatever the main reason is.
  var reasons = facts.missing.map(id => Reason.missing(id))
  if main_reason(facts) is some(main) {
    reasons.retain(reason => reason != main)
    reasons.insert(0, main)
  }

  reasons
}

// The first of these that applies is the main reason.
fn main_reason(facts: Facts) -> Reason? {
  // The lock on a missing neighbor's region doesn't count, since getting it wouldn't end the wait.
  lock = if facts.lock is some(found) and not facts.missing.has(found.region) {
    some(Reason.lock(found))
  } else {
    none
  }

  // 1. A holder that keeps the lock.
  if lock is some(:lock(Lock { holder: some(_), .. })) { return lock }

  // 2. A partner that's missing.
  if facts.missing.has(facts.partner) { return :missing(facts.partner) }

  // 3. A partner that's behind, though not while its rest could be all that's holding things up.
  if facts.is_partner_behind {
    if facts.may_be_resting and facts.missing.is_empty() { return none }
    return :behind(facts.partner)
  }

  // 4. A lock that keeps changing hands. It comes last because islands that wait for the same
  // neighbor crowd its region, and the crowd isn't why they wait.
  lock
}
