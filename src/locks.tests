import system { FakeDisk }
import ./stand_ins { two_processes }

with Fs, Disk, FileInfo, FileControl = FakeDisk.new()

fn with_regions(world: World, id: IslandId, partner: IslandId, work: fn()) {
  lock_pair(world, id, partner)
  work()
  unlock_pair(world, id, partner)
}

test "two crossings exclude each other just when they share an island" {
  (first, second) = two_processes()
  (a, b, c, d) = (each(0..4), each(0..4), each(0..4), each(0..4))
  with_regions(first, a, b, () => {
    var got_both = false
    with_regions(second, c, d, () => got_both = true) catch Busy(_) {}
    expect got_both == (c != a and c != b and d != a and d != b)
  })

  // Whatever happened, neither has kept a lock.
  for id in 0..4 {
    with_regions(first, id, id, () => {})
    with_regions(second, id, id, () => {})
  }
}

test "the lower region is locked first, whichever island asks" {
  (process, _) = two_processes()
  (id, partner) = each((1, 3), (3, 1))
  with_regions(process, id, partner, () => {
    expect Disk.lock.calls.map(call => call.args.at)
      == [process.regions[1].start, process.regions[3].start]
  })
}

test "only one process attends an island, whatever it locks and unlocks" {
  (first, second) = two_processes()
  expect try_attend(first, 1)
  with_regions(first, 1, 2, () => {})
  expect not try_attend(second, 1)
  expect is_attended(second, 1) and not is_attended(second, 2)
  expect try_attend(second, 2)
}

test "a lock says which island holds it" {
  (first, second) = two_processes()
  (id, partner, region) = (each(0..4), each(0..4), each(0..4))
  with_regions(first, id, partner, () => {
    is_held = region == id or region == partner
    expect holder(second, region) == if is_held { some(Holder.island(id)) } else { none }
  })

  expect holder(second, region) is none
}

test "readers share a region, and keep islands out of just that one" {
  (first, second) = two_processes()
  expect try_lock_to_read(first, 1) and try_lock_to_read(second, 1)
  unlock_region(second, 1)
  expect lock_pair(second, 1, 1) fails Busy(_)
  with_regions(second, 0, 2, () => { expect not try_lock_to_read(first, 2) })
}
