// A world can be copied over the file between an island's last look at it and its next write, and
// nothing can stop that write. So each state and chapter says whose it is, by a seal at each end.
import sha256
import ./frame

const digest_size = 8
pub const size = frame.header_size + digest_size

// A digest of the world's header. It has a frame of its own, so it can be told from other bytes.
pub type Seal { framed: List<u8> }

pub fn Seal.new(header: [u8]) -> Seal {
  Seal { framed: frame.wrap(sha256.sha256(header)[..digest_size]) }
}

// Returns a frame that holds the contents between two seals.
pub fn Seal.wrap(self, contents: [u8]) -> List<u8> {
  frame.wrap(concat([@framed, contents, @framed]))
}

// Returns the contents of a frame's payload, or none unless it has this seal.
pub fn Seal.open(self, payload: [u8]) -> [u8]? {
  rest = try payload.strip_prefix(@framed)
  rest.strip_suffix(@framed)
}

// Whether these bytes begin with the seal of any world.
pub fn is_sealed(bytes: [u8]) -> Bool {
  bytes.size >= size and bytes.starts_with(frame.wrap(bytes[frame.header_size..size]))
}

// Whether another world's seal is anywhere in these bytes.
pub fn Seal.finds_another(self, bytes: [u8]) -> Bool {
  var at = 0
  while bytes[at..].find_bytes(u32(digest_size).le_bytes()) is some(skipped) {
    at += skipped
    if is_sealed(bytes[at..]) and not bytes[at..].starts_with(@framed) { return true }
    at += 1
  }

  false
}
