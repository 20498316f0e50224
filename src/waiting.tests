import system { FakeDisk }
import ./stand_ins { two_processes }

with Fs, Disk, FileInfo, FileControl = FakeDisk.new()

// Returns what the island has to say after failing to lock B's region, this long into its wait.
fn Wait.fail_to_lock_b(edit self, world: World, waited: Duration) -> Text {
  @record(world, :locked(1), @began + waited)
  wait_text.explain(world.plan, @reasons(world, :locked(1), @began + waited))
}

test "a lock that's gone by the time that the island asks whose it is isn't put down to a reader" {
  (own, _) = two_processes()
  var wait = Wait(0, 0s)
  expect wait.fail_to_lock_b(own, 0s) == ""
  expect wait.fail_to_lock_b(own, 1s) == "its turn at B's region, which others keep busy"
}

type Rival = nobody | reader | b | c
type Tries = Int where 1 <= it <= 7

// The island fails to lock B's region four times a second, and asks each time who has it.
test "after a second, a wait names just whoever has had the lock for the last half of one" (
  spells: List<(Rival, Tries)>,
) {
  (own, other) = two_processes()
  var wait = Wait(0, 0s), seen = List<Rival>()
  for (rival, tries) in spells {
    locks.unlock_pair(other, 1, 2)
    match rival {
      :nobody => {}
      :reader => { expect locks.try_lock_to_read(other, 1) }
      :b => locks.lock_pair(other, 1, 1)
      :c => locks.lock_pair(other, 2, 1)
    }

    for _ in 0..tries {
      said = wait.fail_to_lock_b(own, 250ms * seen.size)
      seen.push(rival)
      if seen.size < 5 {
        expect said == ""
      } else if rival is :nobody or seen.last_items(3).any(earlier => earlier != rival) {
        expect said == "its turn at B's region, which others keep busy"
      } else {
        name = if rival is :reader { "a reader" } else { rival.name.upper_ascii() }
        expect said == "{name}, which is paused or slow and has B's region locked"
      }
    }
  }
}
