// One node's storage, which keeps each block once, however many volumes use it.
import ./counts { Counts }
import ./ids { BlockId, MoveId, VolumeName }

// The block in each of a volume's slots. A slot that was discarded has none.
pub type Layout = List<BlockId?>

// The latest change that a volume's client asked for. It moves with the volume, so that whichever
// node gets a repeat of that change can answer it without applying it again.
pub data Receipt { number: Int = 0, was_refused: Bool = false }

pub data Volume { layout: Layout, receipt: Receipt = Receipt {} }

// A pin is a reference that an incoming move holds, so a pinned block outlives its volumes.
pub type Store {
  pub readonly counts: Counts = Counts.new(),
  pub readonly volumes: Map<VolumeName, Volume> = Map(),
  pub readonly pins: Map<MoveId, Set<BlockId>> = Map(),
}
  // Every reference count equals the actual number of references.
  claim every block: BlockId {
    @counts.of(block)
      == @volumes.values().sum(volume => volume.layout.count_of(block))
        + @pins.values().count(pinned => pinned.has(block))
  }

pub fn Store.new() -> Store { Store {} }

pub fn Store.has(self, block: BlockId) -> Bool { @counts.has(block) }

// The space in use, in blocks.
pub fn Store.used(self) -> Size { @counts.block_count() }

pub fn Store.is_pinned(self, move: MoveId, block: BlockId) -> Bool {
  @pins.get(move) is some(pinned) and pinned.has(block)
}

pub fn Store.has_pin(self, block: BlockId) -> Bool {
  claim result == any _, pinned in @pins { pinned.has(block) }

  @pins.any((_, pinned) => pinned.has(block))
}

// No block is freed while something needs it, and none takes up space once nothing does.
pub proof fn keeps_just_what_is_needed(store: Store, block: BlockId) {
  claim store.has(block)
    == ((any _, volume in store.volumes { volume.layout.has(block) })
      or (any _, pinned in store.pins { pinned.has(block) }))
}

pub proof fn counts_only_volumes(store: Store, block: BlockId) {
  require every move: MoveId { not store.is_pinned(move, block) }
  claim store.counts.of(block)
    == store.volumes.values().sum(volume => volume.layout.count_of(block))

  prove every move, pinned in store.pins {
    not store.is_pinned(move, block) and not pinned.has(block)
  }
}

// Whether every volume but this one is as it was, with none added or removed.
pub spec fn Store.differs_only_in(self, before: Store, name: VolumeName) -> Bool {
  every other: VolumeName {
    other == name or @volumes.get(other) == before.volumes.get(other)
  }
}

// Whether these volumes have been added just as they are, and none that was here has changed.
pub spec fn Store.has_gained(self, before: Store, added: Map<VolumeName, Volume>) -> Bool {
  every name: VolumeName {
    if added.has(name) {
      @volumes.get(name) == added.get(name) and not before.volumes.has(name)
    } else {
      @volumes.get(name) == before.volumes.get(name)
    }
  }
}

// Whether just these volumes have gone, and none of the others has changed.
pub spec fn Store.has_lost(self, before: Store, removed: Set<VolumeName>) -> Bool {
  every name: VolumeName {
    if removed.has(name) {
      not @volumes.has(name)
    } else {
      @volumes.get(name) == before.volumes.get(name)
    }
  }
}

// Stores the volume, along with any of its blocks that are new here.
pub fn Store.add_volume(edit self, name: VolumeName, take volume: Volume) {
  require not @volumes.has(name)
  claim identical(@pins, old @pins)
  claim @volumes.get(name) == old volume and @differs_only_in(old self, name)
  claim every block: BlockId {
    @has(block) == ((old self).has(block) or (old volume).layout.has(block))
  }

  @counts.add_all(volume.layout)
  @volumes[name] = volume
}

pub fn Store.remove_volume(edit self, name: VolumeName) {
  require @volumes.has(name)
  claim identical(@pins, old @pins)
  claim not @volumes.has(name) and @differs_only_in(old self, name)
  claim @used() <= (old self).used()

  @counts.drop_all(@volumes[name].layout)
  @volumes.swap_remove(name)
  proof counts.grows_by_at_most(old @counts, @counts, [])
}

// Puts a block in a volume's slot, or with none, discards what's there.
pub fn Store.write(edit self, name: VolumeName, slot: Size, block: BlockId?) {
  require @volumes.has(name) and slot < @volumes[name].layout.size
  claim identical(@pins, old @pins)
  claim @differs_only_in(old self, name)
  claim @volumes.get(name) is some(volume)
    and volume.layout == (old @volumes)[name].layout.with_item_at(slot, block)
    and volume.receipt == (old @volumes)[name].receipt

  // It takes space only for a new block, and then only if the one it replaces isn't freed.
  spec replaced = (old @volumes)[name].layout[slot]
  claim (@used() > (old self).used())
    == (block is some(written)
      and not (old self).has(written)
      and not (replaced is some(gone) and (old @counts).of(gone) == 1))
  claim @used() <= (old self).used() + 1

  @counts.add(block)
  @counts.drop(@volumes[name].layout[slot])
  @volumes[name].layout[slot] = block
}

pub fn Store.set_receipt(edit self, name: VolumeName, receipt: Receipt) {
  require @volumes.has(name)
  claim identical(@pins, old @pins)
  claim @differs_only_in(old self, name)
  claim @volumes.get(name) == Volume { layout: (old @volumes)[name].layout, receipt }

  @volumes[name].receipt = receipt
}

// Pins the block for the move, and stores it if it's new here. Pinning it again changes nothing.
pub fn Store.pin(edit self, move: MoveId, block: BlockId) {
  claim identical(@volumes, old @volumes)
  claim every holder: MoveId, other: BlockId {
    @is_pinned(holder, other)
      == ((old self).is_pinned(holder, other) or (holder == move and other == block))
  }

  claim every other: BlockId { @has(other) == ((old self).has(other) or other == block) }
  claim @used() == (old self).used() + if (old self).has(block) { 0 } else { 1 }

  if @pins.get_or_insert(move, Set()).add(block) { @counts.add(block) }
}

pub fn Store.pin_all(edit self, move: MoveId, blocks: [BlockId]) {
  claim identical(@volumes, old @volumes)
  claim every holder: MoveId, block: BlockId {
    @is_pinned(holder, block)
      == ((old self).is_pinned(holder, block) or (holder == move and blocks.has(block)))
  }

  claim @used() <= (old self).used() + blocks.count(block => not (old self).has(block))

  for block in blocks { @pin(move, block) }
  proof counts.grows_by_at_most(
    old @counts,
    @counts,
    blocks.filter(block => not (old self).has(block)),
  )
}

// Releases all of the move's pins, and frees the blocks that only they kept.
pub fn Store.unpin(edit self, move: MoveId) {
  claim identical(@volumes, old @volumes)
  claim not @pins.has(move)
  claim @used() <= (old self).used()
  claim every holder: MoveId, block: BlockId {
    holder == move or @is_pinned(holder, block) == (old self).is_pinned(holder, block)
  }

  pinned = @pins.swap_remove(move) else return
  for block in pinned {
    invariant every other: BlockId {
      @counts.of(other)
        == (old @counts).of(other) - if pinned.has(other) and not _rest.has(other) { 1 } else { 0 }
    }

    @counts.drop(block)
  }

  proof counts.grows_by_at_most(old @counts, @counts, [])
}
