// The shared file: creating it, and loading and saving an island's region. layout.stet says where
// everything is, and identity.stet whether it's this world's.
import bytes
import io
import ./frame
import ./header { Header }
import ./identity { Identity, Unreadable }
import ./island { Chapter, Island }
import ./layout { Region }
import ./moves
import ./plan { IslandId, Plan }
import ./slots { Saved, Slots, Stamps }

pub type World {
  pub readonly file: io.File,
  pub readonly plan: Plan,
  pub readonly regions: List<Region>,
  identity: Identity,
}

// The kernel drops the writes that a failed sync couldn't save, any island's, though they still
// read back for a while. No process can tell which they were, so all that's left is to warn of it.
pub data SyncFailed { cause: Text }

pub fn SyncFailed.explain(self) -> Text {
  "{@cause}. The disk may have lost earlier seasons, so start again with a new world from the same plan"
}

// Creates the file, and fails if the name is taken.
pub fn create(path: Path, plan: Plan) {
  new_header = Header(plan)
  world = World {
    file: io.create_new(path, none),
    plan,
    regions: layout.regions(plan, new_header.bytes.size),
    identity: Identity(new_header),
  }

  world.fill(new_header) catch e {
    io.remove(path)
    fail e
  }

  io.sync_parent(path)
}

// The header comes last, so a file that's only partly made is never taken for a world.
fn World.fill(self, new_header: Header) {
  claim before World.write_slot(_, saved) {
    any World.write_chapter(_, id, _, chapter) returned _ {
      id == saved.island.id and moves.is_founding(@plan, saved.island, chapter)
    }
  }

  // A world that's too large to be a file fails now. A full disk only shows as the holes are
  // filled.
  @file.resize(layout.file_size(@regions))
  for id in 0..@plan.sites.size {
    (island, chapter) = Island.found(@plan, id)
    @write_slot(Saved { revision: 0, journal_size: @write_chapter(id, 0, chapter), island })
  }

  @file.sync()
  @file.write_at(0, new_header.bytes)
  @file.sync()
}

pub fn World.of(take file: io.File) -> World {
  (found, plan) = header.read(file) else fail Unreadable.not_a_world
  regions = layout.regions(plan, found.bytes.size)
  if file.size() < layout.file_size(regions) { fail Unreadable.not_a_world }
  World { file, plan, regions, identity: Identity(found) }
}

pub fn World.open_to_read(path: Path) -> World { World.of(io.open(path)) }
pub fn World.open_to_run(path: Path) -> World { World.of(io.open_to_write(path, create: false)) }

// Fails unless the file is still this world's.
pub fn World.confirm(self) { @identity.confirm(@file, layout.file_size(@regions)) }

// Returns the failure for a region that makes no sense.
pub fn World.damaged(self, id: IslandId) -> Unreadable { @identity.diagnose(@file, @plan.name(id)) }

pub fn World.load(self, id: IslandId) -> Saved { @decode(id, @read_slots(id)) }

// These are the two halves of a load, for a reader that has to be quick about the first.
pub fn World.read_slots(self, id: IslandId) -> Slots { slots.read(@file, @regions[id], @identity) }

pub fn World.decode(self, id: IslandId, found: Slots) -> Saved {
  found.newest(@file, @identity, @plan, id) else fail @damaged(id)
}

pub fn World.stamps(self, id: IslandId) -> Stamps { slots.stamps(@file, @regions[id]) }

// Returns the chapter at this position in an island's journal, and moves the position past it.
pub fn World.read_chapter(self, id: IslandId, edit position: Size, journal_size: Size) -> Chapter {
  start = @regions[id].journal_start
  payload = frame.read(@file, start + position, start + journal_size) else fail @damaged(id)
  position += frame.header_size + payload.size
  contents = @identity.unseal(@file, payload) else fail @damaged(id)
  bytes.try_decode<Chapter>(contents) else fail @damaged(id)
}

// Replaces `previous` with the island's next state, and adds the step's chapter if it has one. All
// of that takes effect with the last write, or none of it does.
pub fn World.save(self, previous: Saved, island: Island, chapter: Chapter?) {
  // The chapter is written first, then all is synced, and then the state goes in the other slot.
  claim before World.write_slot(_, saved) {
    saved.island == island
      and saved.revision == previous.revision + 1
      and io.File.sync returned _
      and after World.write_chapter(_, _, _, _) returned _ { io.File.sync returned _ }
      and if chapter is some(added) {
        World.write_chapter(_, island.id, previous.journal_size, added) returned saved.journal_size
      } else {
        saved.journal_size == previous.journal_size
      }
  }

  claim if succeeds { World.write_slot returned _ }

  var journal_size = previous.journal_size
  if chapter is some(added) {
    journal_size = @write_chapter(island.id, journal_size, added)
  }

  // The sync comes before the write, because whoever wrote the states that this one builds on may
  // have been killed just afterward. A power cut mustn't keep this state and lose those.
  @sync()
  @write_slot(Saved {
    revision: previous.revision + 1,
    journal_size,
    island,
    token: Random.below(Int.max_value()),
    previous_token: previous.token,
  })
}

pub fn World.sync(self) {
  @file.sync() catch e {
    // Someone has removed the file, and the disk isn't at fault.
    if e.reason is :missing { fail e }
    fail SyncFailed { cause: e.unquoted() }
  }
}

fn World.write_slot(self, saved: Saved) {
  spec own = @regions[saved.island.id]
  claim before io.File.write_at(_, at, written) {
    at == own.start + (saved.revision % 2) * own.slot_size and written.size <= own.slot_size
  }

  region = @regions[saved.island.id]
  framed = @identity.seal.wrap(bytes.encode(saved))
  if framed.size > region.slot_size { panic("a slot has room for any state") }
  @file.write_at(region.slot(saved.revision % 2), framed)
}

// Returns the journal's new size.
fn World.write_chapter(self, id: IslandId, journal_size: Size, chapter: Chapter) -> Size {
  // It never overwrites an earlier chapter, or runs past the end of the island's journal.
  claim before io.File.write_at(_, at, written) {
    at == @regions[id].journal_start + journal_size and at + written.size <= @regions[id].name_tags
  }

  region = @regions[id]
  framed = @identity.seal.wrap(bytes.encode(chapter))
  at = region.journal_start + journal_size
  if framed.size > region.name_tags - at { panic("a journal has room for every chapter") }
  @file.write_at(at, framed)
  journal_size + framed.size
}
