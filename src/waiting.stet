// Waits for a neighbor or a lock. Neither can be waited for in the kernel by a process that also
// has to say why it's stuck, so the island sleeps and tries again.
import tasks
import ./plan { IslandId }

pub type Holdup =
  | behind(neighbor: IslandId)  // The neighbor hasn't got far enough.
  | locked(region: IslandId)

const shortest_sleep = 200us
const longest_sleep = 50ms

// The time that an island spends between two steps.
pub type Wait { began: MonotonicTime }

pub fn Wait.new() -> Wait { Wait { began: Clock.monotonic() } }

// Sleeping for a share of the time so far keeps a short wait short, and a long one cheap.
pub fn Wait.pause(self, _holdup: Holdup) {
  waited = Clock.monotonic() - @began
  _ = tasks.sleep(min(max(waited / 8, shortest_sleep), longest_sleep))
}
