// Values that the tests of several modules share.
import ./timeline { Census, Timeline }

pub fn timeline_of(populations: [Size], name: Str = "Holm") -> Timeline {
  Timeline { name, room: 8, seasons: populations.map(population => Census { population }) }
}
