// The rules of NOTES.md, proved for a whole run: the founding of the islands, and then any moves in
// any order. A crash is just a move that's never made, so this covers a crossing that stops after
// its first save.
import ./archipelago { Move, are_sound, places }
import ./ecology { Vole }
import ./island { Island, progress }
import ./moves
import ./plan { Plan, routes_go_both_ways }

// The islands, and every birth and death that their journals record.
pub spec data State { islands: List<Island>, born: List<Vole>, dead: List<Vole> }

// Whether the islands are as `new` leaves them.
pub spec fn are_founded(plan: Plan, islands: [Island]) -> Bool {
  islands.size == plan.sites.size
    and every id, island in islands { island.id == id and moves.is_new(plan, island) }
}

pub spec fn state_after(founded: [Island], run: [Move]) -> State {
  move = run.last() else return State {
    islands: founded,
    born: founded.flat_map(island => island.residents),
    dead: [],
  }

  before = state_after(founded, run[..run.size - 1])
  State {
    islands: move.applied_to(before.islands),
    born: before.born + move.born(),
    dead: before.dead + move.dead(),
  }
}

pub spec fn is_run(plan: Plan, founded: [Island], run: [Move]) -> Bool {
  move = run.last() else return are_founded(plan, founded)
  earlier = run[..run.size - 1]
  is_run(plan, founded, earlier) and move.is_allowed(plan, state_after(founded, earlier).islands)
}

// Rules 1, 2 and 6.
pub proof fn every_vole_is_in_one_place(plan: Plan, founded: [Island], run: [Move], vole: Vole) {
  require is_run(plan, founded, run)

  spec now = state_after(founded, run)

  // A vole that has been born and hasn't died is in exactly one place, and any other is in none.
  claim places(now.islands, vole) == Int(now.born.has(vole) and not now.dead.has(vole))

  // It dies once at most, and only if it was born.
  claim now.dead.count_of(vole) <= now.born.count_of(vole)

  // No two voles, living or dead, share a number.
  claim with_number_of(now.born, vole) <= 1

  // No island is over its room.
  claim now.islands.size == plan.sites.size
    and every id, island in now.islands { island.residents.size <= plan.sites[id].room }

  stays_sound(plan, founded, run)  // A sound island is within its room.
  books_balance(plan, founded, run, vole)
  numbers_are_used_once(plan, founded, run, vole)
  prove now.born.count_of(vole) <= with_number_of(now.born, vole)
  prove places(now.islands, vole) >= 0
}

pub spec fn with_number_of(voles: [Vole], vole: Vole) -> Int {
  voles.count(other => other.birthplace == vole.birthplace and other.serial == vole.serial)
}

// So `Snapshot.whereabouts` lists each living vole once, for any plan that the parser accepts.
pub proof fn stays_well_formed(plan: Plan, founded: [Island], run: [Move]) {
  require is_run(plan, founded, run), plan.has_no_double_routes()

  claim archipelago.are_well_formed(state_after(founded, run).islands)

  // A sound island has no more crossings to a neighbor than the plan has routes to it.
  stays_sound(plan, founded, run)
}

proof fn stays_sound(plan: Plan, founded: [Island], run: [Move]) {
  require is_run(plan, founded, run)

  claim are_sound(plan, state_after(founded, run).islands)

  move = run.last() else return
  earlier = run[..run.size - 1]
  stays_sound(plan, founded, earlier)
  archipelago.a_move_keeps_islands_sound(plan, state_after(founded, earlier).islands, move)
}

proof fn books_balance(plan: Plan, founded: [Island], run: [Move], vole: Vole) {
  require is_run(plan, founded, run)

  spec now = state_after(founded, run)

  claim places(now.islands, vole) + now.dead.count_of(vole) == now.born.count_of(vole)

  if run.last() is some(move) {
    earlier = run[..run.size - 1]
    books_balance(plan, founded, earlier, vole)
    stays_sound(plan, founded, earlier)
    archipelago.a_move_loses_and_doubles_no_vole(
      plan,
      state_after(founded, earlier).islands,
      move,
      vole,
    )
  } else {
    founders_add_up(founded, vole)
  }
}

proof fn founders_add_up(islands: [Island], vole: Vole) {
  spec founders = islands.flat_map(island => island.residents)

  claim founders.count_of(vole) == islands.sum(island => island.residents.count_of(vole))
  claim with_number_of(founders, vole)
    == islands.sum(island => with_number_of(island.residents, vole))
}

// Whether the vole's birthplace has got as far as its serial.
spec fn is_numbered(islands: [Island], vole: Vole) -> Bool {
  islands.get(vole.birthplace) is some(island) and 1 <= vole.serial <= island.numbered
}

proof fn numbers_are_used_once(plan: Plan, founded: [Island], run: [Move], vole: Vole) {
  require is_run(plan, founded, run)

  spec now = state_after(founded, run)

  claim with_number_of(now.born, vole) == Int(is_numbered(now.islands, vole))

  if run.last() is some(move) {
    earlier = run[..run.size - 1]
    numbers_are_used_once(plan, founded, earlier, vole)
    count_serials(
      move.born(),
      move.next.id,
      state_after(founded, earlier).islands[move.next.id].numbered,
      vole,
    )
  } else {
    founders_add_up(founded, vole)
    prove every island in founded {
      with_number_of(island.residents, vole)
        == Int(island.id == vole.birthplace and is_numbered(founded, vole))
    }
  }
}

proof fn count_serials(voles: [Vole], id: Int, numbered: Int, vole: Vole) {
  require moves.are_numbered_on(voles, id, numbered)

  claim with_number_of(voles, vole)
    == Int(vole.birthplace == id and numbered < vole.serial <= numbered + voles.size)

  if voles.size > 0 { count_serials(voles[..voles.size - 1], id, numbered, vole) }
}

// Whether the island has a next step that it needn't wait for, and won't refuse as damaged.
pub spec fn can_go_on(plan: Plan, islands: [Island], island: Island) -> Bool {
  step = island.next_step(plan) else return false
  match step {
    :begin_season => true
    :receive(from) => islands.get(from) is some(sender)
      and not island.must_wait_for(sender)
      and island.can_receive(sender)
    :see_off(to) => islands.get(to) is some(receiver) and not island.must_wait_for(receiver)
  }
}

// Rule 3: until they've all finished, some island can go on.
pub proof fn islands_never_deadlock(plan: Plan, founded: [Island], run: [Move]) {
  require is_run(plan, founded, run)

  spec islands = state_after(founded, run).islands

  claim if islands.any(island => island.next_step(plan) is not none) {
    islands.any(island => can_go_on(plan, islands, island))
  }

  stays_sound(plan, founded, run)
  if islands.find_where(island => island.next_step(plan) is not none) is some(id) {
    follow_the_waits(plan, islands, id)
  }
}

// An island only waits for one that's behind it, so the waits end at one that can go on.
proof fn follow_the_waits(plan: Plan, islands: [Island], id: Int) {
  require are_sound(plan, islands), 0 <= id < islands.size, islands[id].next_step(plan) is not none
  decreases progress(islands[id])

  claim islands.any(island => can_go_on(plan, islands, island))

  if not can_go_on(plan, islands, islands[id]) {
    follow_the_waits(plan, islands, islands[id].partner())
  }
}
