// What a source asks next while it copies a group to one destination.
//
// The volumes stay in use, so the copy takes several passes, each for what was written during the
// one before. Changes wait only during the last pass and the commit.
import ./ids { BlockId, MoveId, NodeName, VolumeName }
import ./planner { Plan }
import ./protocol { Reply, Request }
import ./savings { Group }
import ./store { Store }

// After this many passes the writers wait, or a busy volume could keep a move going for ever.
const max_open_passes = 3

pub type BatchSize = Int where it >= 1

type Stage = reserving | copying | last_pass | committing

pub type Transfer {
  pub readonly plan: Plan,
  pub readonly group: Group,  // the planned volumes that haven't been deleted
  batch_size: BatchSize,
  stage: Stage = :reserving,
  passes: Int = 0,
  queue: List<BlockId> = [],  // what's left of this pass, apart from the batch
  batch: List<BlockId> = [],
  may_send_batch: Bool = false,  // The destination has just said that it lacks the batch.
  pinned: Set<BlockId> = Set(),  // what the destination has promised to keep
  sent: Set<BlockId> = Set(),
  pub readonly blocks_sent: Int = 0,  // counts a block each time that it's sent
}
  claim @stage is :copying | :last_pass or @batch.is_empty()

// What a finished move did to its source. The amounts are in blocks. `Node.moves` adds the space
// that's freed later.
pub data Departure { volumes: List<VolumeName>, freed: Int, sharing_lost: Int }

// `pinned` is what the destination claimed to have when the plan was made.
pub fn Transfer.new(take plan: Plan, take pinned: Set<BlockId>, batch_size: BatchSize) -> Transfer {
  Transfer { group: plan.group, plan, pinned, batch_size }
}

// Whether changes to the volume have to wait.
pub fn Transfer.holds(self, name: VolumeName) -> Bool {
  @stage is :last_pass | :committing and @group.has(name)
}

// Once a commit has been sent, the destination may own the volumes, so the source can't give up.
pub fn Transfer.can_cancel(self) -> Bool { @stage is not :committing }

pub spec fn Transfer.is_reserving(self) -> Bool { @stage is :reserving }

// Whether the latest request named the block, and hasn't been answered.
pub spec fn Transfer.is_asking_about(self, block: BlockId) -> Bool {
  not @may_send_batch and @batch.has(block)
}

// Whether the destination has said that it lacks the block, and it hasn't been sent since.
pub spec fn Transfer.may_send(self, block: BlockId) -> Bool {
  @may_send_batch and @batch.has(block)
}

// Whether the reply could be an answer to what the transfer is asking.
pub fn Transfer.expects(self, peer: NodeName, reply: Reply) -> Bool {
  peer == @plan.destination and match reply {
    :reserved => @stage is :reserving
    :pinned(_, _, _) => @stage is :copying | :last_pass
    :ended(:committed) => @stage is :committing
    :ended(:canceled | :barred) => true
  }
}

pub fn Transfer.note_reserved(edit self) { @stage = :copying }

// Takes in the answer to the latest `compare` or `store`.
pub fn Transfer.note_pinned(edit self, blocks: [BlockId]) {
  claim every block: BlockId {
    if @may_send(block) {
      ((old self).is_asking_about(block) or (old self).may_send(block)) and not blocks.has(block)
    }
  }

  claim every block in @pinned { (old @pinned).has(block) or blocks.has(block) }

  @pinned.extend(blocks)
  @batch.retain(block => not @pinned.has(block))
  @may_send_batch = true
}

// Call this after each answer, and after each timeout. Returns none if every volume has been
// deleted.
pub fn Transfer.next_request(edit self, store: Store) -> Request? {
  claim if result is some(:store(blocks)) {
    every block in blocks { (old self).may_send(block) and store.has(block) }
  }

  claim every block: BlockId { not @may_send(block) }
  claim every block: BlockId {
    if result is some(request) and @is_asking_about(block) { request.names(block) }
  }

  // Each block that's sent is counted, and no others.
  claim @blocks_sent
    == old @blocks_sent + if result is some(:store(blocks)) { blocks.size } else { 0 }
  claim every block: BlockId {
    @sent.has(block)
      == ((old @sent).has(block) or (result is some(:store(blocks)) and blocks.has(block)))
  }

  claim identical(@plan, old @plan)

  // Only a deleted volume drops out of the group.
  claim every name: VolumeName {
    if @group.has(name) != (old @group).has(name) {
      not (@group.has(name) or store.volumes.has(name))
    }
  }

  // A commit has just the volumes that are held, as they are now. Once it's sent, it's only
  // repeated.
  claim (result is some(:commit(_))) == not @can_cancel()
  claim if result is some(:commit(volumes)) {
    every name: VolumeName {
      volumes.get(name) == if @holds(name) { store.volumes.get(name) } else { none }
    }
  }

  claim if (old self).can_cancel() {
    every name in @group { store.volumes.has(name) }
  } else {
    not @can_cancel() and identical(@group, old @group)
  }

  // It isn't sent until the destination has promised to keep every block.
  claim if (old self).can_cancel() and not @can_cancel() {
    every name, volume in store.volumes {
      every block: BlockId {
        if @group.has(name) and volume.layout.has(block) { (old @pinned).has(block) }
      }
    }
  }

  // Blocks whose answer was lost may have arrived, so a retry compares them before it sends again.
  may_send = replace(edit @may_send_batch, false)
  if @stage is :committing { return @commit(store) }

  @forget_deleted(store)
  if @group.is_empty() { return none }
  if @stage is :reserving { return :reserve(@plan.to_send, @plan.limit, @group) }

  if may_send and not @batch.is_empty() {
    @sent.extend(@batch)
    @blocks_sent += @batch.size
    return :store(@batch)
  }

  if @batch.is_empty() {
    if @queue.is_empty() { @start_pass(store) }
    @batch = @queue.split_off(max(@queue.size - @batch_size, 0))
  }

  if @stage is :committing { @commit(store) } else { :compare(@batch) }
}

fn Transfer.commit(self, store: Store) -> Request {
  :commit(store.volumes.filter((name, _) => @group.has(name)))
}

fn Transfer.forget_deleted(edit self, store: Store) {
  @batch.retain(block => store.has(block))
  if @group.all(name => store.volumes.has(name)) { return }

  // The pass goes on, without the blocks that only the deleted volumes needed.
  @group.retain(name => store.volumes.has(name))
  needed = savings.blocks_inside(store, @group)
  @queue.retain(block => needed.has(block))
  @batch.retain(block => needed.has(block))
}

fn Transfer.start_pass(edit self, store: Store) {
  require @batch.is_empty()

  @queue = savings.blocks_inside(store, @group).difference(@pinned).into_list()
  @passes += 1
  if @queue.is_empty() {
    @stage = :committing
  } else if @queue.size <= @batch_size or @passes > max_open_passes {
    @stage = :last_pass
  }
}

// Removes the source's copies, once the destination has said that it committed.
pub fn Transfer.finish(self, edit store: Store, move: MoveId) -> Departure {
  claim identical(store.pins, old store.pins)
  claim store.used() <= (old store).used() and store.has_no_new_block(old store)
  claim store.has_lost(old store, @group) and result.volumes == @group.keys()

  // The space that counts at once is what was really freed, and what a plan made now would predict.
  claim result.freed == (old store).used() - store.used()
  claim result.freed == savings.predicted(old store, @group).size

  // What only pins keep here will count later.
  claim store.has_left_over(old store, move) and store.has_counted_freeing(old store)

  // Sharing is lost for each block that was sent, and that both a moved and a remaining volume use.
  claim result.sharing_lost == @sent.keys().count(block => {
    (any name, volume in (old store).volumes { @group.has(name) and volume.layout.has(block) })
      and any name, volume in (old store).volumes {
        not @group.has(name) and volume.layout.has(block)
      }
  })

  staying = savings.blocks_outside(store, @group)
  leaving = savings.blocks_inside(store, @group)
  shared = leaving.intersection(staying)
  used_before = store.used()
  for name in @group { store.remove_volume(name) }
  proof savings.prediction_comes_true(old store, store, @group)
  store.add_leftovers(move, leaving.filter(block => store.has(block) and not staying.has(block)))

  Departure {
    volumes: @group.keys(),
    freed: used_before - store.used(),
    sharing_lost: @sent.count(block => shared.has(block)),
  }
}
