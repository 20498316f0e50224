// Values that the tests of several modules share.
import codec
import ./plan { Plan }
import ./plan_text
import ./timeline { Census, Timeline }

// A plan with founders, for a chart of made-up timelines.
pub fn plan_of(seasons: Int) -> Plan {
  plan_text.parse("seed 1\nseasons {seasons}\nisland Holm 8 1")
}

pub fn timeline_of(populations: [Size], name: Str = "Holm") -> Timeline {
  Timeline { name, room: 8, seasons: populations.map(population => Census { population }) }
}

// A world that a build from before releases made, and ran until A had migrants at sea in season 1.
// Each piece has its offset and its bytes, and all the rest is zeros.
const first_format_pieces: List<(Int, Text)> = [
  (0, "aXNsYW5kcyAxCj4AAAC/ptVRhawEjBXoJb296ewCoQNhCrgVp/kBABgyhcYbACUTZ6KlDvYPGFAYUBhQ"),
  (60, "GZABogOHBd8wcEYMQUEKDEFCBgM="),
  (4096, "UQAAAHxQcuKD4AWOrY65GE+HAwj3QTpF5k3YXd18natAqgR5BrQWl4tzwAABAAEAAgAAAAMAAQAEAAAA"),
  (4156, "BQABAAYAAAAHAAEACAAAAAkAAQAKAAAAQABgCg=="),
  (8192, "ngAAANaQO0yD4AWOrY65GP6HAwj3QTpF5k3YXd18natBAaMEeQa0FpeLc8AABwABAAgAAAEMAAEBQQEA"),
  (8252, "pwJhCtNqAYR5BrQWl4tzwAABAAEBhHkGtBaXi3PAAAMAAQGEeQa0FpeLc8AABQABAYR5BrQWl4tzwAAG"),
  (8312, "AAABhHkGtBaXi3PAAAkAAQGEeQa0FpeLc8ABCwAAAYR5BrQWl4tzwAENAAANAQ=="),
  (12288, "RwAAAM23oB+Dry5sPzpFwTZSg3kG3GY6/qoEeQa0FpeLc8AAAQABAAIAAAADAAEABAAAAAUAAQAGAAAA"),
  (12348, "BwABAAgAAAAJAAEACgAAYGAKAKcAAAChbFvJg68ubD86RcE2UoN5BtxmOv6jBHkGtBaXi3PAAQsAAAEM"),
  (12408, "AAEBDQAAowR5BrQWl4tzwAACAAAABAAAAAoAAKcCYQrTagGEeQa0FpeLc8AAAQABAYR5BrQWl4tzwAAD"),
  (12468, "AAEBhHkGtBaXi3PAAAUAAQGEeQa0FpeLc8AABgAAAYR5BrQWl4tzwAAJAAEBhHkGtBaXi3PAAQsAAAGE"),
  (12528, "eQa0FpeLc8ABDQAAAwE="),
  (20480, "QQAAAF5zPn6D4AWOrY65GD+HAwj3QTpF5k3YXd18natApgR5BrQWl4tzwAABAQEAAgEAAAMBAQAEAQAA"),
  (20540, "BQEBAAYBAABAAWAG"),
  (28672, "NwAAAHI+TeODry5sPzpFwTZSg3kG3GY6/qYEeQa0FpeLc8AAAQEBAAIBAAADAQEABAEAAAUBAQAGAQBg"),
  (28732, "YAY="),
]

// The same with two releases, from a build that had those but no seals.
const second_format_pieces: List<(Int, Text)> = [
  (0, "aXNsYW5kcyAyCkYAAAAImr/YhawEjBXoJb296ewCoQNhCrgVp/kBABgyhcYbACUTZ6KlDvYPGFAYUBhQ"),
  (60, "GZABogSHBd8wcEZkbQxBQQpiAQMMQUIGYgIMAw=="),
  (4096, "UQAAAPET2VyD4AWOrY65GFKHAwj3QTpF5k3YXd18natAqgR5BrQWl4tzwAABAAEAAgAAAAMAAQAEAAAA"),
  (4156, "BQABAAYAAAAHAAEACAAAAAkAAQAKAAAAQABgCg=="),
  (8192, "qwAAANNtEVWD4AWOrY65GRkBhwMI90E6ReZN2F3dfJ2rQQGmBHkGtBaXi3PAAAcAAQAIAAABDAABAQ4A"),
  (8252, "AQEPAAABEAABAUEBAKcCYQrTagGEeQa0FpeLc8AAAQABAYR5BrQWl4tzwAADAAEBhHkGtBaXi3PAAAUA"),
  (8312, "AQGEeQa0FpeLc8AABgAAAYR5BrQWl4tzwAAJAAEBhHkGtBaXi3PAAQsAAAGEeQa0FpeLc8ABDQAAEAE="),
  (12288, "SgAAAP34Wy2Dry5sPzpFwTZShHkG3Gb6sjr+qgR5BrQWl4tzwAABAAEAAgAAAAMAAQAEAAAABQABAAYA"),
  (12348, "AAAHAAEACAAAAAkAAQAKAABgYGAKAL8AAACDC0zwg68ubD86RcE2UoR5Btxm+rI6/qMEeQa0FpeLc8AB"),
  (12408, "CwAAAQwAAQENAACjBHkGtBaXi3PAAAIAAAAEAAAACgAAowR5BrQWl4tzwAEOAAEBDwAAARAAAacCYQrT"),
  (12468, "agGEeQa0FpeLc8AAAQABAYR5BrQWl4tzwAADAAEBhHkGtBaXi3PAAAUAAQGEeQa0FpeLc8AABgAAAYR5"),
  (12528, "BrQWl4tzwAAJAAEBhHkGtBaXi3PAAQsAAAGEeQa0FpeLc8ABDQAABgE="),
  (20480, "QQAAABmHaJ6D4AWOrY65GEKHAwj3QTpF5k3YXd18natApgR5BrQWl4tzwAABAQEAAgEAAAMBAQAEAQAA"),
  (20540, "BQEBAAYBAABAAWAG"),
  (28672, "OgAAAHE8PRuDry5sPzpFwTZShHkG3Gb6sjr+pgR5BrQWl4tzwAABAQEAAgEAAAMBAQAEAQAABQEBAAYB"),
  (28732, "AGBgYAY="),
]

pub fn first_format_world() -> List<u8> { assemble(first_format_pieces, 33_667) }
pub fn second_format_world() -> List<u8> { assemble(second_format_pieces, 34_003) }

fn assemble(pieces: [(Int, Text)], size: Size) -> List<u8> {
  var file = List<u8>()
  for (at, piece) in pieces {
    file.grow_to(at, 0)
    file.extend(codec.from_base64(piece) else panic("a piece is in Base64"))
  }

  file.grow_to(size, 0)
  file
}
