// Decides whether the bytes in a file are this world's. Anyone can copy another world over it, even
// between an island's last look and its next write. The file has five kinds of mark:
//
// - A checksum, on every frame, guards against a write that was cut short (frame.stet).
// - The fingerprint, which is the header's first bytes, guards against the whole file having been
//   replaced by a world with another plan. An island looks at it before each turn.
// - A seal, at each end of a state or a chapter, guards against a stray write: one that another
//   world's island made just after this world was copied over its own (seal.stet).
// - A token, in each state and again in the next, guards against a stray write from another copy of
//   this same world, which has the same seal (slots.stet).
// - A stamp, which is a slot's size and checksum, guards a reader against a save that comes while
//   it reads. It says that the slot has changed, and not whose it is (slots.stet).
import file_details
import io
import ./frame
import ./header { Header }
import ./layout { Region }
import ./seal { Seal }

// What a process remembers of the header that it opened.
pub type Identity { fingerprint: List<u8>, pub readonly seal: Seal, requires_seals: Bool }

pub fn Identity.new(header: Header) -> Identity {
  Identity {
    fingerprint: header.fingerprint(),
    seal: Seal(header.bytes),
    requires_seals: header.format.has_seals,
  }
}

pub type Unreadable = not_a_world | overwritten | damaged(island: Text)

pub fn Unreadable.explain(self) -> Text {
  match self {
    :not_a_world => "that isn't a whole world file"
    :overwritten => "the world file has been overwritten or cut short"
    :damaged(island) => "{island}'s region of the world file is damaged"
  }
}

// Fails unless the file still has a name, its whole size, and the plan that it was opened with.
pub fn Identity.confirm(self, file: io.File, whole_size: Int) {
  metadata = file_details.metadata_of(file)
  if metadata.links == 0 { fail file.error(:missing) }
  if metadata.size < whole_size or @is_overwritten(file) { fail Unreadable.overwritten }
}

// Says why an island's region made no sense. It may be a sound part of a world that has taken this
// one's place.
pub fn Identity.diagnose(self, file: io.File, island: Str) -> Unreadable {
  if @is_overwritten(file) { :overwritten } else { :damaged(island) }
}

fn Identity.is_overwritten(self, file: io.File) -> Bool {
  header.read_fingerprint(file) != @fingerprint
}

// Returns the state or the chapter in a frame's payload, or none unless it's this world's.
pub fn Identity.unseal(self, file: io.File, payload: [u8]) -> [u8]? {
  if @seal.open(payload) is some(contents) { return contents }

  // What an older build wrote has no seal, so it counts if the header is still this world's.
  if @requires_seals or seal.is_sealed(payload) or @is_overwritten(file) { return none }
  payload
}

// Whether another world's island has written in this region's slots. A write that has left one of
// them whole begins or ends in them, so one of its seals is in them or just outside.
pub fn Identity.finds_stray_write(self, file: io.File, region: Region) -> Bool {
  margin = frame.header_size + seal.size
  file.read_exact(region.start - margin, 2 * (region.slot_size + margin)) is some(slots)
    and @seal.finds_another(slots)
}
