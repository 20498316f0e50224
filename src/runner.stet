// Runs one island: takes each of its steps under the locks, and waits when it has to.
import ./ecology
import ./island { Chapter, Island }
import ./locks { Busy }
import ./moves
import ./plan { IslandId }
import ./slots { Saved }
import ./timer
import ./waiting { Holdup, Wait }
import ./world { World }

pub data Options { pace: Duration, is_verbose: Bool }
pub data AlreadyRunning { name: Text }

// What came of one turn at the locks. `partner` is the island that the next turn has to lock.
type Turn =
  | moved(partner: IslandId, chapter_that_ended_season: Chapter?)
  | held_up(Holdup)
  | finished(population: Size)

pub fn run(world: World, id: IslandId, options: Options) {
  // So a power cut can't undo an island that has finished.
  claim if succeeds {
    after try_turn(_, _, _) returned _ { World.sync returned _ }
  }

  name = world.plan.name(id)
  if not attend(world, id) { fail AlreadyRunning { name } }

  var partner = id, wait = Wait(id, options.pace)
  loop {
    turn = try_turn(world, id, partner)

    // The locks are free again, so printing or sleeping here holds nobody up.
    match turn {
      :moved(next_partner, last_chapter) => {
        wait.end(world)
        if last_chapter is some(chapter) { end_season(name, chapter, options) }
        (partner, wait) = (next_partner, Wait(id, options.pace))
      }
      :held_up(holdup) => wait.pause(world, holdup)
      :finished(population) => {
        wait.end(world)
        world.sync()
        Console.print(
          "{name}: finished season {world.plan.seasons} with {population.with_noun("vole", "voles")}"
        )
        return
      }
    }
  }
}

// A process that has just been killed may take a moment to lose its locks.
fn attend(world: World, id: IslandId) -> Bool {
  for _ in 0..20 {
    if locks.try_attend(world, id) { return true }
    timer.sleep(50ms)
  }

  false
}

fn end_season(name: Str, chapter: Chapter, options: Options) {
  if options.is_verbose {
    season = "season {chapter.season} ({ecology.time_of_year(chapter.season).name})"
    Console.print("{name}: {season} ends with {chapter.population.with_noun("vole", "voles")}")
  }

  timer.sleep(options.pace)
}

fn try_turn(world: World, id: IslandId, partner: IslandId) -> Turn {
  // So an island holds no region while it waits or rests.
  claim if succeeds {
    after locks.lock_pair(_, _, _) returned _ { locks.unlock_pair(_, id, partner) returned _ }
  }

  world.confirm()  // Any time may have passed since the last turn.
  locks.lock_pair(world, id, partner) catch Busy(busy) { return :held_up(:locked(busy.region)) }
  turn = take_turn(world, id, partner)  // A failure here ends the process, which frees the locks.
  locks.unlock_pair(world, id, partner)
  turn
}

// Takes the island's next step, if that's with `partner`. The caller has locked both regions.
// Nothing is remembered from one turn to the next, so a restart is just another turn.
fn take_turn(world: World, id: IslandId, partner: IslandId) -> Turn {
  claim before World.load(_, region) { region == id or region == partner }
  claim before World.save(_, _, saved, _) { saved.id == id or saved.id == partner }

  // Each save is a move from the latest state of its own island and of the other.
  claim before World.save(_, previous, next, chapter) {
    any World.load(_, _) returned loaded { loaded == previous }
      and every World.save(_, _, earlier, _) returned _ { earlier.id != next.id }
      and if World.save never called {
        any World.load(_, _) returned other {
          moves.is_move(world.plan, previous.island, other.island, next, chapter)
        }
      } else {
        any World.save(_, _, other, _) returned _ {
          moves.is_move(world.plan, previous.island, other, next, chapter)
        }
      }
  }

  own = world.load(id)
  step = own.island.next_step(world.plan) else return :finished(own.island.residents.size)
  if own.island.partner() != partner { return :moved(own.island.partner(), none) }

  match step {
    :begin_season => begin_season(world, own)
    :receive(from) => receive(world, own, world.load(from))
    :see_off(to) => see_off(world, own, world.load(to))
  }
}

fn begin_season(world: World, own: Saved) -> Turn {
  proved require own.island.next_step(world.plan) is some(:begin_season)

  var island = own.island
  chapter = island.begin_season(world.plan)
  world.save(own, island, chapter)
  moved(island, chapter)
}

// The crossing itself. The first save decides it, and the second only tidies up.
fn receive(world: World, own: Saved, sender: Saved) -> Turn {
  // The sender only forgets its migrants after a state that has landed them is saved.
  claim before World.save(_, _, saved, _) {
    saved.id == own.island.id
      or any World.save(_, _, receiver, _) returned _ {
        receiver.id == own.island.id and receiver.has_landed(sender.island)
      }
  }

  if own.island.must_wait_for(sender.island) { return :held_up(:behind(own.island)) }
  if not own.island.can_receive(sender.island) { fail world.damaged(own.island.id) }

  var island = own.island, other = sender.island
  chapter = island.receive(world.plan, other, world.plan.distance(island.id, other.id))
  world.save(own, island, chapter)
  other.see_off(island)
  world.save(sender, other, none)
  moved(island, chapter)
}

// This only gets past the wait if the receiver's process died between the two saves of a crossing.
// Otherwise that process has seen the migrants off already.
fn see_off(world: World, own: Saved, receiver: Saved) -> Turn {
  proved require own.island.incoming.is_empty()

  if own.island.must_wait_for(receiver.island) { return :held_up(:behind(own.island)) }

  var island = own.island
  island.see_off(receiver.island)
  world.save(own, island, none)
  :moved(island.partner(), none)
}

fn moved(island: Island, take chapter: Chapter) -> Turn {
  :moved(island.partner(), if island.incoming.is_empty() { chapter } else { none })
}
