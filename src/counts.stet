// A node's blocks, each with its reference count. A block is freed when its count reaches zero.
import ./ids { BlockId }

pub type Counts { by_block: Map<BlockId, Int> = Map() }
  claim every _, count in @by_block { count > 0 }

pub fn Counts.new() -> Counts { Counts {} }

pub fn Counts.of(self, block: BlockId) -> Int { @by_block.get(block) else 0 }

pub fn Counts.has(self, block: BlockId) -> Bool {
  claim result == (@of(block) > 0)

  @by_block.has(block)
}

pub fn Counts.block_count(self) -> Size { @by_block.size }

pub fn Counts.blocks(self) -> List<BlockId> { @by_block.keys() }

// Adds a reference to the slot's block, if it has one.
pub fn Counts.add(edit self, slot: BlockId?) {
  claim every other: BlockId {
    @of(other) == (old self).of(other) + if slot == other { 1 } else { 0 }
  }

  if slot is some(block) { @by_block.get_or_insert(block, 0) += 1 }
}

pub fn Counts.drop(edit self, slot: BlockId?) {
  require if slot is some(block) { @has(block) }
  claim every other: BlockId {
    @of(other) == (old self).of(other) - if slot == other { 1 } else { 0 }
  }

  block = slot else return
  if @by_block[block] == 1 { @by_block.swap_remove(block) } else { @by_block[block] -= 1 }
}

pub fn Counts.add_all(edit self, slots: [BlockId?]) {
  claim every block: BlockId { @of(block) == (old self).of(block) + slots.count_of(block) }

  for slot in slots { @add(slot) }
}

pub fn Counts.drop_all(edit self, slots: [BlockId?]) {
  claim every block: BlockId { @of(block) == (old self).of(block) - slots.count_of(block) }

  for slot in slots { @drop(slot) }
}

// The space in use grows by no more than the blocks that are new.
pub proof fn grows_by_at_most(before: Counts, after: Counts, added: [BlockId]) {
  require every block: BlockId {
    not after.has(block) or before.has(block) or added.has(block)
  }

  claim after.block_count() <= before.block_count() + added.size

  pigeonhole(after.by_block.keys(), block => block, before.by_block.keys() + added)
}

// The space in use falls by one for each block that's freed.
pub proof fn shrinks_by(before: Counts, after: Counts, freed: Set<BlockId>) {
  require every block: BlockId {
    after.has(block) == (before.has(block) and not freed.has(block))
  }

  require every block in freed { before.has(block) }
  claim before.block_count() - after.block_count() == freed.size

  grows_by_at_most(after, before, freed.keys())
  pigeonhole(after.by_block.keys() + freed.keys(), block => block, before.by_block.keys())
}
