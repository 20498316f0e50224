import system { FakeDisk, OpenFile }
import ./audit { Audit }
import ./history
import ./identity { Unreadable }
import ./island { Island }
import ./plan_text
import ./stand_ins { save_beginning, save_landing, save_seeing_off }

with Fs, Disk, FileInfo, FileControl = FakeDisk.new()

// Makes a world in which voles cross both ways.
fn two_islands() -> World {
  sites = "island A 12 10\nisland B 12 6\nroute A B 50"
  world.create("w", plan_text.parse("seed 3\nseasons 3\nwanderlust 80\n{sites}"))
  World.open_to_run("w")
}

// Makes one save, as the first island that needn't wait. Returns false if both have finished.
fn World.take_a_step(self) -> Bool {
  for id in 0..2 {
    island = @load(id).island
    match island.next_step(@plan) else continue {
      :begin_season => save_beginning(self, id)
      :receive(other) | :see_off(other) if island.must_wait_for(@load(other).island) => continue
      :receive(from) => save_landing(self, id, from)
      :see_off(to) => save_seeing_off(self, id, to)
    }

    return true
  }

  false
}

// The file and the islands in it, between two saves.
type Instant { file: List<u8>, islands: List<Island> }

fn record_a_run() -> List<Instant> {
  world = two_islands()
  var run = List<Instant>()
  loop {
    run.push(Instant {
      file: Fs.files["w"],
      islands: List.filled_by(2, id => world.load(id).island),
    })

    if not world.take_a_step() { return run }
  }
}

type Burst = Int where 0 <= it <= 8

// Plays a run back to a reader whose locks came too late to stop it. `bursts` says how many saves
// the islands make before each read.
type Playback { run: List<Instant>, bursts: List<Burst>, now: Size = 0 }

Playback is Disk {
  fn read_at(edit self, _file: OpenFile, at: Int, edit into: [u8]) -> Disk.read_at {
    if not @bursts.is_empty() { @now = min(@now + @bursts.remove(0), @run.size - 1) }
    for index in 0..into.size { into[index] = @run[@now].file[at + index] }
    :ok(into.size)
  }

  forward open, open_like, open_to_change, open_above, save_target, draft, draft_in_turn, draft_like
  forward create_to_replace, publish, copy_range, read_at_yielding, write_at, sync, sync_yielding
  forward resize, reserve, truncate_and_reopen, size, stat_file, lock, is_locked, sync_parent
  forward unlink, keep_open, free_space, close, real_path
}

fn expect_one_instant(bursts: [Burst]) {
  var disk = Playback { run: record_a_run(), bursts }
  reader = World.open_to_read("w")
  snapshot = with Disk = edit disk { Snapshot.read(reader) }
  seen = snapshot.regions.map(region => region.island)
  expect disk.run[..disk.now + 1].any(instant => instant.islands == seen)
}

fn repeated(reads: Size, saves: Burst) -> List<Burst> { List.filled(reads, saves) }

test "a reading is of one instant, wherever the reader is interrupted" {
  expect_one_instant(repeated(each(0..20), 0) + repeated(1, each(1..=8)))
}

test "a region that's saved again while each of its slots is being read isn't called damaged" {
  expect_one_instant(repeated(each(0..12), 0) + repeated(4, each(1..=6)))
}

test "a reading is of one instant, however often the reader is interrupted" (bursts: List<Burst>) {
  expect_one_instant(bursts)
}

test "a region that really is damaged is reported" {
  world = two_islands()
  world.file.write_at(world.regions[1].slot(0) + 9, "?")
  expect Snapshot.read(world) fails Unreadable(e) and e == :damaged("B")
}

// Whatever has happened to the file, a reading that's accepted has just the voles that the journals
// leave alive, each in its one place.
fn expect_every_vole_or_refusal() {
  world = World.open_to_read("w") catch Unreadable(_) { return }
  snapshot = Snapshot.read(world) catch Unreadable(_) { return }
  var audit = Audit(world.plan)
  history.each_chapter(world, snapshot, (id, chapter) => audit.add(id, chapter))
  expect audit.finish(snapshot.whereabouts()) succeeds
}

test "a copy whose regions are of any two instants loses and doubles no vole, or is refused" {
  run = record_a_run()
  border = World.open_to_read("w").regions[1].start
  for first in run {
    for second in run {
      Fs.write_file("w", concat([first.file[..border], second.file[border..]]))
      expect_every_vole_or_refusal()
    }
  }
}

test "a file with any slot spoiled at any instant loses and doubles no vole, or is refused" {
  run = record_a_run()
  at = World.open_to_read("w").regions[each(0..2)].slot(each(0..2)) + 9
  for instant in run {
    Fs.write_file("w", instant.file)
    World.open_to_run("w").file.write_at(at, [~instant.file[at]])
    expect_every_vole_or_refusal()
  }
}

test "a file that has been cut short is never taken for a world" {
  for instant in record_a_run() {
    for size in 0..instant.file.size by 2048 {
      Fs.write_file("w", instant.file[..size])
      expect World.open_to_read("w") fails Unreadable(:not_a_world)
    }
  }
}

// Plays a run back over and over, with a save before each read, until the islands have made
// `saves_left` or the reader locks them out.
type Treadmill {
  run: List<Instant>,
  saves_left: Int,
  now: Size = 0,
  locked: Set<Int> = Set(),
  shared_locks: List<Int> = [],  // where each that was ever taken began
  reads: Int = 0,
  reads_under_lock: Int = 0,
}

Treadmill is Disk {
  fn read_at(edit self, _file: OpenFile, at: Int, edit into: [u8]) -> Disk.read_at {
    @reads += 1
    if @locked.size > 0 { @reads_under_lock += 1 }
    if @locked.size < 2 and @saves_left > 0 {
      @saves_left -= 1
      @now = (@now + 1) % @run.size
    }

    for index in 0..into.size { into[index] = @run[@now].file[at + index] }
    :ok(into.size)
  }

  fn lock(edit self, _file: OpenFile, at: Int, _count: Int, mode: system.Lock) -> Disk.lock {
    if mode is :unlock { _ = @locked.swap_remove(at) } else { @locked.add(at) }
    if mode is :shared { @shared_locks.push(at) }
    :done
  }

  forward open, open_like, open_to_change, open_above, save_target, draft, draft_in_turn, draft_like
  forward create_to_replace, publish, copy_range, read_at_yielding, write_at, sync, sync_yielding
  forward resize, reserve, truncate_and_reopen, size, stat_file, is_locked, sync_parent
  forward unlink, keep_open, free_space, close, real_path
}

test "however busy the islands are, a reader is prompt and leaves them free most of the time" (
  saves: u8,
) {
  var disk = Treadmill { run: record_a_run(), saves_left: each(Int(saves), Int.max_value()) }
  (reader, began) = (World.open_to_read("w"), Clock.monotonic())
  _ = with Disk = edit disk { Snapshot.read(reader) }
  expect Clock.monotonic() - began < 500ms
  expect disk.reads_under_lock <= disk.reads / 10
  expect disk.locked.size == 0
}

test "a reader that finds no lull asks the islands to stop, and then lets them go on" {
  var disk = Treadmill { run: record_a_run(), saves_left: Int.max_value() }
  reader = World.open_to_read("w")
  _ = with Disk = edit disk { Snapshot.read(reader) }
  expect disk.shared_locks == reader.regions.map(region => region.start)
  expect disk.locked.size == 0
}
