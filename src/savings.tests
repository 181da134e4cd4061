import ./helpers {
  SmallBlock, SmallVolumes, blocks, move_id, small_store, store_of, volume, volumes,
}

test "clones free little alone, and their shared blocks only together" {
  store = store_of([[1, 2, 3, 10], [1, 2, 3, 11], [3, 12]])
  expect predicted(store, Set.of(volumes([0]))) == Set.of(blocks([10]))
  expect predicted(store, Set.of(volumes([0, 1]))) == Set.of(blocks([1, 2, 10, 11]))
  expect predicted(store, Set()).is_empty()
}

test "removing the group frees just the predicted blocks" (
  layouts: SmallVolumes,
  is_member: [Bool; 6],
  pinned: SmallBlock?,
) {
  var store = small_store(layouts), group = Set<VolumeName>()
  if pinned is some(block) { store.pin(move_id(1), BlockId(block)) }
  for number in 0..layouts.size {
    if is_member[number] { group.add(volume(number)) }
  }

  prediction = predicted(store, group)
  before = Set.of(store.counts.blocks())
  for name in group { store.remove_volume(name) }
  expect before.filter(block => not store.has(block)) == prediction
}

test "a volume alone frees a block that it repeats, but not one that's shared or pinned" {
  var store = store_of([[1, 1, 2, 3, 4], [2]])
  store.pin(move_id(1), BlockId(3))
  expect alone(store, volume(0)) == Set.of(blocks([1, 4]))
}
