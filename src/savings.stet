// What moving a group of volumes off a node would free, and what it would leave behind.
import ./counts { Counts }
import ./ids { BlockId, VolumeName }
import ./store { Store }

pub type Group = Set<VolumeName>

// The blocks that the group's volumes use.
pub fn blocks_inside(store: Store, group: Group) -> Set<BlockId> {
  claim every block: BlockId {
    result.has(block)
      == any name, volume in store.volumes { group.has(name) and volume.layout.has(block) }
  }

  var blocks = Set<BlockId>()
  for name, volume in store.volumes {
    if group.has(name) { collect(edit blocks, volume.layout) }
  }

  blocks
}

// The blocks that the remaining volumes use.
pub fn blocks_outside(store: Store, group: Group) -> Set<BlockId> {
  claim every block: BlockId {
    result.has(block)
      == any name, volume in store.volumes { not group.has(name) and volume.layout.has(block) }
  }

  blocks_inside(store, Set.of(store.volumes.keys()).difference(group))
}

fn collect(edit blocks: Set<BlockId>, layout: [BlockId?]) {
  claim every block: BlockId {
    blocks.has(block) == ((old blocks).has(block) or layout.has(block))
  }

  for slot in layout {
    if slot is some(block) { blocks.add(block) }
  }
}

// The blocks that would be freed if the group left now.
pub fn predicted(store: Store, group: Group) -> Set<BlockId> {
  // No remaining volume uses any of them.
  claim every name, volume in store.volumes {
    group.has(name) or every block in result { not volume.layout.has(block) }
  }

  // They're all the blocks that only the group keeps here, and no others.
  claim every block: BlockId {
    result.has(block)
      == ((any name, volume in store.volumes { group.has(name) and volume.layout.has(block) })
        and (every name, volume in store.volumes {
          group.has(name) or not volume.layout.has(block)
        })
        and not store.has_pin(block))
  }

  staying = blocks_outside(store, group)
  blocks_inside(store, group).filter(block => not staying.has(block) and not store.has_pin(block))
}

// The blocks that would be freed if only this volume left. Unlike `predicted`, it doesn't look at
// the other volumes, so it's cheap to call for each of thousands.
pub fn alone(store: Store, name: VolumeName) -> Set<BlockId> {
  require store.volumes.has(name)
  claim every block: BlockId {
    result.has(block)
      == (store.volumes[name].layout.has(block)
        and (every other, volume in store.volumes { other == name or not volume.layout.has(block) })
        and not store.has_pin(block))
  }

  var own = Counts.new()
  own.add_all(store.volumes[name].layout)
  prove every block: BlockId {
    (own.of(block) == store.counts.of(block))
      == ((every other, volume in store.volumes { other == name or not volume.layout.has(block) })
        and not store.has_pin(block))
  } by {
    has_every_reference(store, name, block)
  }

  Set.of(own.blocks().filter(block => own.of(block) == store.counts.of(block)))
}

proof fn has_every_reference(store: Store, name: VolumeName, block: BlockId) {
  require store.volumes.has(name)
  claim (store.volumes[name].layout.count_of(block) == store.counts.of(block))
    == ((every other, volume in store.volumes { other == name or not volume.layout.has(block) })
      and not store.has_pin(block))
}

// Removing a group frees exactly the blocks that were predicted.
pub proof fn prediction_comes_true(before: Store, after: Store, group: Group) {
  require after.has_lost(before, group) and identical(after.pins, before.pins)
  claim every block: BlockId {
    predicted(before, group).has(block) == (before.has(block) and not after.has(block))
  }

  claim before.used() - after.used() == predicted(before, group).size

  prove every block: BlockId {
    predicted(before, group).has(block) == (before.has(block) and not after.has(block))
      and (before.has(block) or not after.has(block))
  } by {
    store.keeps_just_what_is_needed(before, block)
    store.keeps_just_what_is_needed(after, block)
  }

  counts.shrinks_by(before.counts, after.counts, predicted(before, group))
}
