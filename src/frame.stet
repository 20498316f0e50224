// Everything in the world file is in a frame: its size, a checksum and then its bytes. So a write
// that was cut short is never taken for a whole one.
import crc
import io

pub const header_size = 8

// With a first value of 0, a hole in the file would be a valid empty frame.
fn checksum(payload: [u8]) -> u32 { crc.crc32c(1, payload) }

pub fn wrap(payload: [u8]) -> List<u8> {
  concat([u32(payload.size).le_bytes(), checksum(payload).le_bytes(), payload])
}

// Returns the bytes in the frame at this offset, or none unless there's a whole one before `end`.
pub fn read(file: io.File, at: Int, end: Int) -> List<u8>? {
  header = try file.read_exact(at, header_size)
  size = Int(try header.le32(0))
  if size > end - at - header_size { return none }
  payload = try file.read_exact(at + header_size, size)
  if header.le32(4) == checksum(payload) { payload } else { none }
}

// Returns bytes that change whenever another frame is written at this offset.
pub fn stamp(file: io.File, at: Int) -> List<u8>? { file.read_exact(at, header_size) }

// Whether no frame has been begun at this offset.
pub fn is_blank(file: io.File, at: Int) -> Bool {
  stamp(file, at) is some(header) and header.all(byte => byte == 0)
}
