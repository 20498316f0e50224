// An island's two slots, which hold its latest two states: reading them, and choosing the one that
// counts. identity.stet says what stamps and tokens guard against.
import bytes { Bytes }
import io
import ./frame
import ./identity { Identity }
import ./island { Island }
import ./layout { Region }
import ./plan { IslandId, Plan }

// What a slot holds. Only the first `journal_size` bytes of the journal count.
pub data Saved {
  revision: Size,
  journal_size: Size,
  island: Island,
  token: Int = 0,  // drawn at random for each save, and no part of the story
  previous_token: Int = 0,
}

pub Saved is Bytes { is_saved = true }

// What was found in the slots. Damage isn't a failure yet, since a reader that has raced with a
// save throws its reading away.
pub type Slots =
  | payloads(List<List<u8>>)  // of each slot that's whole
  | stray_write  // It may have hit the latest state, so the other can't stand in for it.

pub fn read(file: io.File, region: Region, identity: Identity) -> Slots {
  var payloads = List<List<u8>>()
  for index in 0..2 {
    at = region.slot(index)
    if frame.read(file, at, region.slot(index + 1)) is some(payload) {
      payloads.push(payload)
    } else if not frame.is_blank(file, at) and identity.finds_stray_write(file, region) {
      return :stray_write
    }
  }

  :payloads(payloads)
}

// Returns the island's newest state, or none if its region is damaged. This takes far longer than
// reading the slots.
pub fn Slots.newest(self, file: io.File, identity: Identity, plan: Plan, id: IslandId) -> Saved? {
  :payloads(payloads) = self else return none
  var states = List<Saved>()
  for payload in payloads {
    saved = try bytes.try_decode<Saved>(try identity.unseal(file, payload))
    if not saved.island.belongs_in(plan, id) { return none }
    states.push(saved)
  }

  states.sort_by(state => state.revision)
  newest = try states.pop()

  // If a state from another copy of this world has replaced the latest, the two no longer follow
  // each other.
  if states.any(older => older.token != newest.previous_token) { return none }
  newest
}

pub type Stamps = List<List<u8>?>

// Returns bytes that change whenever the island is saved.
pub fn stamps(file: io.File, region: Region) -> Stamps {
  [0, 1].map(index => frame.stamp(file, region.slot(index)))
}
