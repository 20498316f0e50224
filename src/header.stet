// The start of the world file: a signature that names its format, and then a frame with the plan.
import bytes
import io
import ./frame
import ./plan { Plan }

// Every format that can be opened. The first is from before releases, and reads as a plan with
// none.
pub table Format | signature: Str | has_seals: Bool {
  first          | "islands 1\n"  | false
  second         | "islands 2\n"  | false
  third          | "islands 3\n"  | true
}

// The format of a new world.
pub const current = Format.third

// Every format's signature is this long.
const signature_size = current.signature.size

// A header's fingerprint is its first bytes: the signature, and the plan's size and checksum.
const fingerprint_size = signature_size + frame.header_size

pub data Header { format: Format, bytes: List<u8> }

pub fn Header.new(plan: Plan) -> Header {
  Header { format: current, bytes: concat([current.signature, frame.wrap(bytes.encode(plan))]) }
}

// Returns the file's header and the plan in it, or none unless it begins with a whole one.
pub fn read(file: io.File) -> (Header, Plan)? {
  fingerprint = try read_fingerprint(file)
  format = try Format.all.first_where(known => fingerprint.starts_with(known.signature))
  payload = try frame.read(file, signature_size, file.size())
  plan = try bytes.try_decode<Plan>(payload)
  (Header { format, bytes: concat([fingerprint, payload]) }, plan)
}

pub fn Header.fingerprint(self) -> [u8] { @bytes[..fingerprint_size] }
pub fn read_fingerprint(file: io.File) -> List<u8>? { file.read_exact(0, fingerprint_size) }
