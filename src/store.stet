// One node's storage, which keeps each block once, however many volumes use it.
import ./counts { Counts }
import ./ids { BlockId, MoveId, VolumeName }

// The block in each of a volume's slots. A slot that was discarded has none.
pub type Layout = List<BlockId?>

// The latest change that a volume's client asked for. It moves with the volume, so that whichever
// node gets a repeat of that change can answer it without applying it again.
pub data Receipt { number: Int = 0, was_refused: Bool = false }

pub data Volume { layout: Layout, receipt: Receipt = Receipt {} }

// A pin is a reference that an incoming move holds, so a pinned block outlives its volumes.
pub type Store {
  pub readonly counts: Counts = Counts.new(),
  pub readonly volumes: Map<VolumeName, Volume> = Map(),
  pub readonly pins: Map<MoveId, Set<BlockId>> = Map(),

  // The blocks that only pins keep here since a move took their last volume away, with that move.
  pub readonly leftovers: Map<BlockId, MoveId> = Map(),
  pub readonly freed_late: Map<MoveId, Set<BlockId>> = Map(),  // the leftovers that have gone
}
  // Every reference count equals the actual number of references.
  claim every block: BlockId {
    @counts.of(block)
      == @volumes.values().sum(volume => volume.layout.count_of(block))
        + @pins.values().count(pinned => pinned.has(block))
  }

  claim every block: BlockId {
    if @leftovers.has(block) {
      @counts.has(block) and every _, volume in @volumes { not volume.layout.has(block) }
    }
  }

pub fn Store.new() -> Store { Store {} }

pub fn Store.has(self, block: BlockId) -> Bool { @counts.has(block) }

// The space in use, in blocks.
pub fn Store.used(self) -> Size { @counts.block_count() }

pub fn Store.is_pinned(self, move: MoveId, block: BlockId) -> Bool {
  @pins.get(move) is some(pinned) and pinned.has(block)
}

pub fn Store.has_pin(self, block: BlockId) -> Bool {
  claim result == any _, pinned in @pins { pinned.has(block) }

  @pins.any((_, pinned) => pinned.has(block))
}

// No block is freed while something needs it, and none takes up space once nothing does.
pub proof fn keeps_just_what_is_needed(store: Store, block: BlockId) {
  claim store.has(block)
    == ((any _, volume in store.volumes { volume.layout.has(block) })
      or (any _, pinned in store.pins { pinned.has(block) }))
}

pub proof fn counts_only_volumes(store: Store, block: BlockId) {
  require every move: MoveId { not store.is_pinned(move, block) }
  claim store.counts.of(block)
    == store.volumes.values().sum(volume => volume.layout.count_of(block))

  prove every move, pinned in store.pins {
    not store.is_pinned(move, block) and not pinned.has(block)
  }
}

// Whether every volume but this one is as it was, with none added or removed.
pub spec fn Store.differs_only_in(self, before: Store, name: VolumeName) -> Bool {
  every other: VolumeName {
    other == name or @volumes.get(other) == before.volumes.get(other)
  }
}

// Whether these volumes have been added just as they are, and none that was here has changed.
pub spec fn Store.has_gained(self, before: Store, added: Map<VolumeName, Volume>) -> Bool {
  every name: VolumeName {
    if added.has(name) {
      @volumes.get(name) == added.get(name) and not before.volumes.has(name)
    } else {
      @volumes.get(name) == before.volumes.get(name)
    }
  }
}

// Whether just these volumes have gone, and none of the others has changed.
pub spec fn Store.has_lost(self, before: Store, removed: Set<VolumeName>) -> Bool {
  every name: VolumeName {
    if removed.has(name) {
      not @volumes.has(name)
    } else {
      @volumes.get(name) == before.volumes.get(name)
    }
  }
}

pub spec fn Store.has_no_new_block(self, before: Store) -> Bool {
  every block: BlockId { before.has(block) or not @has(block) }
}

pub spec fn Store.is_used(self, block: BlockId) -> Bool {
  any _, volume in @volumes { volume.layout.has(block) }
}

// Whether the leftovers are those of `before` that have been neither freed nor used again.
pub spec fn Store.keeps_leftovers_of(self, before: Store) -> Bool {
  every block: BlockId {
    @leftovers.get(block)
      == if @has(block) and not @is_used(block) { before.leftovers.get(block) } else { none }
  }
}

// The same, but the blocks that have lost their last volume and stayed are now this move's.
pub spec fn Store.has_left_over(self, before: Store, move: MoveId) -> Bool {
  every block: BlockId {
    @leftovers.get(block)
      == if before.is_used(block) and @has(block) and not @is_used(block) {
        some(move)
      } else {
        before.leftovers.get(block)
      }
  }
}

// Whether each leftover that has gone since `before` has counted for its move, and nothing else
// has.
pub spec fn Store.has_counted_freeing(self, before: Store) -> Bool {
  every move: MoveId, block: BlockId {
    @was_freed_late(move, block)
      == (before.was_freed_late(move, block)
        or (before.leftovers.get(block) == move and not @has(block)))
  }
}

spec fn Store.was_freed_late(self, move: MoveId, block: BlockId) -> Bool {
  @freed_late.get(move) is some(freed) and freed.has(block)
}

// Stores the volume, along with any of its blocks that are new here.
pub fn Store.add_volume(edit self, name: VolumeName, take volume: Volume) {
  require not @volumes.has(name)
  claim identical(@pins, old @pins)
  claim @volumes.get(name) == old volume and @differs_only_in(old self, name)
  claim @keeps_leftovers_of(old self) and @has_counted_freeing(old self)
  claim every block: BlockId {
    @has(block) == ((old self).has(block) or (old volume).layout.has(block))
  }

  for at, slot in volume.layout {
    invariant every block: BlockId {
      @leftovers.get(block)
        == if volume.layout[..at].has(block) { none } else { (old @leftovers).get(block) }
    }

    if slot is some(block) { @leftovers.swap_remove(block) }
  }

  @counts.add_all(volume.layout)
  @volumes[name] = volume
}

pub fn Store.remove_volume(edit self, name: VolumeName) {
  require @volumes.has(name)
  claim identical(@pins, old @pins)
  claim not @volumes.has(name) and @differs_only_in(old self, name)
  claim @keeps_leftovers_of(old self) and @has_counted_freeing(old self)
  claim @used() <= (old self).used() and @has_no_new_block(old self)

  @counts.drop_all(@volumes[name].layout)
  @volumes.swap_remove(name)
  proof counts.grows_by_at_most(old @counts, @counts, [])
}

// Puts a block in a volume's slot, or with none, discards what's there.
pub fn Store.write(edit self, name: VolumeName, slot: Size, block: BlockId?) {
  require @volumes.has(name) and slot < @volumes[name].layout.size
  claim identical(@pins, old @pins)
  claim @differs_only_in(old self, name)
  claim @volumes.get(name) is some(volume)
    and volume.layout == (old @volumes)[name].layout.with_item_at(slot, block)
    and volume.receipt == (old @volumes)[name].receipt
  claim @keeps_leftovers_of(old self) and @has_counted_freeing(old self)

  // It takes space only for a new block, and then only if the one it replaces isn't freed.
  spec replaced = (old @volumes)[name].layout[slot]
  claim (@used() > (old self).used())
    == (block is some(written)
      and not (old self).has(written)
      and not (replaced is some(gone) and (old @counts).of(gone) == 1))
  claim @used() <= (old self).used() + 1

  if block is some(written) { @leftovers.swap_remove(written) }
  @counts.add(block)
  @counts.drop(@volumes[name].layout[slot])
  @volumes[name].layout[slot] = block
}

pub fn Store.set_receipt(edit self, name: VolumeName, receipt: Receipt) {
  require @volumes.has(name)
  claim identical(@pins, old @pins)
  claim @differs_only_in(old self, name)
  claim @volumes.get(name) == Volume { layout: (old @volumes)[name].layout, receipt }

  @volumes[name].receipt = receipt
}

// Pins the block for the move, and stores it if it's new here. Pinning it again changes nothing.
pub fn Store.pin(edit self, move: MoveId, block: BlockId) {
  claim identical(@volumes, old @volumes)
  claim every holder: MoveId, other: BlockId {
    @is_pinned(holder, other)
      == ((old self).is_pinned(holder, other) or (holder == move and other == block))
  }

  claim every other: BlockId { @has(other) == ((old self).has(other) or other == block) }
  claim @used() == (old self).used() + if (old self).has(block) { 0 } else { 1 }

  if @pins.get_or_insert(move, Set()).add(block) { @counts.add(block) }
}

pub fn Store.pin_all(edit self, move: MoveId, blocks: [BlockId]) {
  claim identical(@volumes, old @volumes)
  claim every holder: MoveId, block: BlockId {
    @is_pinned(holder, block)
      == ((old self).is_pinned(holder, block) or (holder == move and blocks.has(block)))
  }

  claim every block: BlockId { @has(block) == ((old self).has(block) or blocks.has(block)) }
  claim @used() <= (old self).used() + blocks.count(block => not (old self).has(block))
  claim @keeps_leftovers_of(old self) and @has_counted_freeing(old self)

  for block in blocks { @pin(move, block) }
  proof counts.grows_by_at_most(
    old @counts,
    @counts,
    blocks.filter(block => not (old self).has(block)),
  )
}

// Each of these blocks will count for the move when it's freed, unless a volume uses it first.
pub fn Store.add_leftovers(edit self, move: MoveId, blocks: Set<BlockId>) {
  proved require every block in blocks { @has(block) and not @is_used(block) }
  claim every block: BlockId {
    @leftovers.get(block)
      == if blocks.has(block) { some(move) } else { (old @leftovers).get(block) }
  }

  for block in blocks { @leftovers[block] = move }
}

// Releases all of the move's pins, and frees the blocks that only they kept.
pub fn Store.unpin(edit self, move: MoveId) {
  claim identical(@volumes, old @volumes)
  claim not @pins.has(move)
  claim @keeps_leftovers_of(old self) and @has_counted_freeing(old self)
  claim @used() <= (old self).used() and @has_no_new_block(old self)
  claim every holder: MoveId, block: BlockId {
    holder == move or @is_pinned(holder, block) == (old self).is_pinned(holder, block)
  }

  pinned = @pins.swap_remove(move) else return
  for block in pinned {
    invariant every other: BlockId {
      @counts.of(other)
        == (old @counts).of(other) - if pinned.has(other) and not _rest.has(other) { 1 } else { 0 }
    }

    @counts.drop(block)
  }

  for block, departed in @leftovers {
    invariant every owner: MoveId, other: BlockId {
      (@freed_late.get(owner) is some(freed) and freed.has(other))
        == ((old self).was_freed_late(owner, other)
          or (@leftovers.get(other) == owner and not @counts.has(other) and not _rest.has(other)))
    }

    if not @counts.has(block) { @freed_late.get_or_insert(departed, Set()).add(block) }
  }

  @leftovers.retain((block, _) => @counts.has(block))
  proof counts.grows_by_at_most(old @counts, @counts, [])
}
