// An island's state, and the steps that move it through a season. A season goes like this:
//
// 1. `begin_season` plays the deaths and births, puts the voles that leave in `at_sea`, and makes
//    any release.
// 2. `receive` lands the migrants from each neighbor in turn, nearest first.
// 3. `see_off` forgets the island's own migrants, as each neighbor lands them.
//
// A crossing changes two islands, and a process may die between the two. So the first change, the
// receiver's, decides it alone: once the receiver `has_landed` the migrants, the sender's list of
// them no longer counts, and either process can clear it.
import bytes { Bytes }
import ./archipelago
import ./ecology { Ashore, Landing, Migrant, Vole }
import ./moves
import ./plan { IslandId, Meters, Neighbor, Plan, Season }

pub type Island {
  pub readonly id: IslandId,
  pub readonly season: Season,  // the latest one that has begun
  pub readonly numbered: Size,  // how many voles have been born or released here
  pub readonly residents: List<Vole>,
  pub readonly at_sea: List<Migrant> = [],
  pub readonly incoming: List<IslandId> = [],  // neighbors whose migrants have yet to be landed
  pub readonly outgoing: List<IslandId> = [],  // neighbors that have yet to be seen off
}
  // So a season can't end while any of its migrants are unaccounted for.
  // allow(slow-guard): `outgoing` is no longer than the list of the island's neighbors.
  claim every migrant in @at_sea { @outgoing.has(migrant.to) }

pub Island is Bytes

pub type Step = begin_season | receive(from: IslandId) | see_off(to: IslandId)

// The record of one step. `population` counts the residents after it.
pub data Chapter { season: Season, population: Size, event: Event }
pub type Event = ashore(Ashore) | landing(from: IslandId, Landing)

pub Chapter is Bytes { is_saved = true }

// Whether the chapter has the season and the population that the island was left with.
pub spec fn Chapter.describes(self, island: Island) -> Bool {
  @season == island.season and @population == island.residents.size
}

pub fn Island.found(plan: Plan, id: IslandId) -> (Island, Chapter) {
  claim result.0.id == id and moves.is_founding(plan, result.0, result.1)
  claim result.1.describes(result.0)
  claim result.0.residents.size <= plan.sites[id].room

  founders = ecology.founders(plan, id)
  chapter = Chapter {
    season: 0,
    population: founders.size,
    event: :ashore(Ashore { born: founders }),
  }

  (Island { id, season: 0, numbered: founders.size, residents: founders }, chapter)
}

// Whether a state that was read from a file can be this island's.
pub fn Island.belongs_in(self, plan: Plan, id: IslandId) -> Bool {
  @id == id and (@incoming + @outgoing).all(neighbor => neighbor < plan.sites.size)
}

// Returns how far the island has got, without the voles, which may take megabytes.
pub fn Island.outline(self) -> Island { Island { ..self, residents: [], at_sea: [] } }

// Returns none once the last season is over. An island never has a choice of steps, which is why
// the scheduling of the processes can't change the story.
pub fn Island.next_step(self, plan: Plan) -> Step? {
  if @incoming.first() is some(from) { return :receive(from) }
  if @outgoing.first() is some(to) { return :see_off(to) }
  if @season < plan.seasons { :begin_season } else { none }
}

// Returns the other island that the next step involves, or this one if there's no other.
pub fn Island.partner(self) -> IslandId { @incoming.first() else @outgoing.first() else @id }

// Whether this island's next step, which involves `neighbor`, has to wait for it.
pub fn Island.must_wait_for(self, neighbor: Island) -> Bool {
  claim if result { progress(neighbor) < progress(self) }

  if @incoming.is_empty() { not neighbor.has_landed(self) } else { neighbor.season < @season }
}

// Counts half seasons. The second half begins once all of a season's migrants have been landed.
pub spec fn progress(island: Island) -> Int {
  2 * island.season + if island.incoming.is_empty() { 1 } else { 0 }
}

// Islands can't wait for each other in a ring, whatever state they're in.
pub proof fn no_ring_of_waits(ring: [Island]) {
  require ring.size > 0
  require every at in 1..ring.size { ring[at - 1].must_wait_for(ring[at]) }

  claim not ring[ring.size - 1].must_wait_for(ring[0])
  claim progress(ring[ring.size - 1]) <= progress(ring[0])

  if ring.size > 1 { no_ring_of_waits(ring[..ring.size - 1]) }
}

// Nor does anyone wait for an island that has finished, and whose process has ended.
pub proof fn no_wait_for_the_finished(plan: Plan, island: Island, neighbor: Island) {
  require island.season <= plan.seasons and neighbor.next_step(plan) is none

  claim not island.must_wait_for(neighbor)
}

// Whether this island has dealt with the migrants of the sender's current season.
pub fn Island.has_landed(self, sender: Island) -> Bool {
  @season > sender.season or (@season == sender.season and not @incoming.has(sender.id))
}

// Whether this island has got as far as a neighbor's state says that it has.
pub fn Island.keeps_up_with(self, neighbor: Island) -> Bool {
  claim result == archipelago.are_in_step(neighbor, self)

  if @has_landed(neighbor) { return true }

  // The neighbor's migrants are still at sea, and it has only landed ours if we have sent them.
  neighbor.outgoing.has(@id)
    and (@season == neighbor.season
      or (@season == neighbor.season - 1
        and neighbor.incoming.has(@id)
        and not @incoming.has(neighbor.id)))
}

// How many times a vole counts as being in the water between two islands.
pub spec fn in_water(vole: Vole, sender: Island, receiver: Island) -> Int {
  if moves.is_pending(sender, receiver) {
    sender.at_sea.count(migrant => migrant.to == receiver.id and migrant.vole == vole)
  } else {
    0
  }
}

// Returns the voles that are swimming from this island to the receiver.
pub fn Island.swimming_to(self, receiver: Island) -> List<Vole> {
  claim every vole: Vole { result.count_of(vole) == in_water(vole, self, receiver) }

  if receiver.has_landed(self) { return [] }
  @at_sea.filter(migrant => migrant.to == receiver.id).map(migrant => migrant.vole)
}

pub fn Island.begin_season(edit self, plan: Plan) -> Chapter {
  proved require @next_step(plan) is some(:begin_season)

  claim result.event is :ashore(ashore) and moves.begins_season(plan, old self, self, ashore)
  claim result.describes(self)

  // Apart from births and deaths, each of the island's voles is now ashore or at sea.
  claim result.event is :ashore(ashore) and every vole: Vole {
    (old @residents).count_of(vole)
        + (old @at_sea).count(migrant => migrant.vole == vole)
        + ashore.newborn().count_of(vole)
      == @residents.count_of(vole)
        + @at_sea.count(migrant => migrant.vole == vole)
        + ashore.died.count_of(vole)
  }

  // Those on their way here stay in the water.
  claim every sender: Island, vole: Vole {
    if plan.neighbors(@id).any(neighbor => neighbor.id == sender.id) {
      in_water(vole, sender, self) == in_water(vole, sender, old self)
    }
  }

  // No serial is ever used again.
  claim result.event is :ashore(ashore)
    and @numbered == old @numbered + ashore.newborn().size
    and every index, vole in ashore.newborn() {
      vole.birthplace == @id and vole.serial == old @numbered + index + 1
    }

  claim @residents.size <= max(plan.sites[@id].room, (old @residents).size)

  @season += 1
  ashore = ecology.live(plan, @id, @season, @numbered, edit @residents)
  @numbered += ashore.born.size + ashore.released.size
  prove @id < plan.sites.size  // So `live` and moves.stet speak of the same room.
  @at_sea = ashore.left
  @incoming = plan.neighbors(@id).map(neighbor => neighbor.id)
  @outgoing = @incoming
  Chapter { season: @season, population: @residents.size, event: :ashore(ashore) }
}

// Whether this island can land the sender's migrants now. If it needn't wait, this is only false in
// a damaged file.
pub fn Island.can_receive(self, sender: Island) -> Bool {
  @incoming.first() == sender.id and sender.season == @season and sender.outgoing.has(@id)
}

// `meters` is the length of the route between the two.
pub fn Island.receive(edit self, plan: Plan, sender: Island, meters: Meters) -> Chapter {
  proved require @can_receive(sender)

  claim result.event is :landing(from, landing)
    and from == sender.id
    and moves.lands(plan, old self, sender, self, landing)
  claim result.describes(self)

  // This change alone takes each migrant out of the water, and onto the island or among the dead.
  claim result.event is :landing(_, landing) and every vole: Vole {
    (old @residents).count_of(vole) + in_water(vole, sender, old self)
      == @residents.count_of(vole) + landing.deaths_of(vole)
  }

  claim every vole: Vole { in_water(vole, sender, self) == 0 }

  // Every other crossing is as it was.
  claim every other: Island, vole: Vole {
    in_water(vole, self, other) == in_water(vole, old self, other)
      and (other.id == sender.id or in_water(vole, other, self) == in_water(vole, other, old self))
  }

  claim @numbered == old @numbered
  claim @residents.size <= max(plan.sites[@id].room, (old @residents).size)

  from = Neighbor { id: sender.id, meters }
  landing = ecology.land(plan, @id, @season, from, @residents.size, sender.swimming_to(self))
  @residents.extend(landing.settled)
  @incoming.retain(id => id != sender.id)
  Chapter { season: @season, population: @residents.size, event: :landing(sender.id, landing) }
}

pub fn Island.see_off(edit self, receiver: Island) {
  proved require receiver.has_landed(self)

  claim moves.sees_off(old self, receiver, self)

  // This change moves no vole, so it doesn't matter if a crash comes before it.
  claim @residents == old @residents and @numbered == old @numbered
  claim every other: Island, vole: Vole {
    in_water(vole, other, self) == in_water(vole, other, old self)
      and ((other.id == receiver.id and other != receiver)
        or in_water(vole, self, other) == in_water(vole, old self, other))
  }

  @at_sea.retain(migrant => migrant.to != receiver.id)
  @outgoing.retain(id => id != receiver.id)
}
