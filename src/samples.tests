// Values that the tests of several modules share.
import codec
import ./timeline { Census, Timeline }

pub fn timeline_of(populations: [Size], name: Str = "Holm") -> Timeline {
  Timeline { name, room: 8, seasons: populations.map(population => Census { population }) }
}

// A world that a build from before releases made, and ran until A had migrants at sea in season 1.
// Each piece has its offset and its bytes, and all the rest is zeros.
const first_format_pieces: List<(Int, Text)> = [
  (0, "aXNsYW5kcyAxCj4AAAC/ptVRhawEjBXoJb296ewCoQNhCrgVp/kBABgyhcYbACUTZ6KlDvYPGFAYUBhQ"),
  (60, "GZABogOHBd8wcEYMQUEKDEFCBgM="),
  (4096, "UQAAAHxQcuKD4AWOrY65GE+HAwj3QTpF5k3YXd18natAqgR5BrQWl4tzwAABAAEAAgAAAAMAAQAEAAAA"),
  (4156, "BQABAAYAAAAHAAEACAAAAAkAAQAKAAAAQABgCg=="),
  (8192, "ngAAANaQO0yD4AWOrY65GP6HAwj3QTpF5k3YXd18natBAaMEeQa0FpeLc8AABwABAAgAAAEMAAEBQQEA"),
  (8252, "pwJhCtNqAYR5BrQWl4tzwAABAAEBhHkGtBaXi3PAAAMAAQGEeQa0FpeLc8AABQABAYR5BrQWl4tzwAAG"),
  (8312, "AAABhHkGtBaXi3PAAAkAAQGEeQa0FpeLc8ABCwAAAYR5BrQWl4tzwAENAAANAQ=="),
  (12288, "RwAAAM23oB+Dry5sPzpFwTZSg3kG3GY6/qoEeQa0FpeLc8AAAQABAAIAAAADAAEABAAAAAUAAQAGAAAA"),
  (12348, "BwABAAgAAAAJAAEACgAAYGAKAKcAAAChbFvJg68ubD86RcE2UoN5BtxmOv6jBHkGtBaXi3PAAQsAAAEM"),
  (12408, "AAEBDQAAowR5BrQWl4tzwAACAAAABAAAAAoAAKcCYQrTagGEeQa0FpeLc8AAAQABAYR5BrQWl4tzwAAD"),
  (12468, "AAEBhHkGtBaXi3PAAAUAAQGEeQa0FpeLc8AABgAAAYR5BrQWl4tzwAAJAAEBhHkGtBaXi3PAAQsAAAGE"),
  (12528, "eQa0FpeLc8ABDQAAAwE="),
  (20480, "QQAAAF5zPn6D4AWOrY65GD+HAwj3QTpF5k3YXd18natApgR5BrQWl4tzwAABAQEAAgEAAAMBAQAEAQAA"),
  (20540, "BQEBAAYBAABAAWAG"),
  (28672, "NwAAAHI+TeODry5sPzpFwTZSg3kG3GY6/qYEeQa0FpeLc8AAAQEBAAIBAAADAQEABAEAAAUBAQAGAQBg"),
  (28732, "YAY="),
]

pub fn first_format_world() -> List<u8> {
  var file = List<u8>()
  for (at, piece) in first_format_pieces {
    file.grow_to(at, 0)
    file.extend(codec.from_base64(piece) else panic("a piece is in Base64"))
  }

  file.grow_to(33_667, 0)
  file
}
