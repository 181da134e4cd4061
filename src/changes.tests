import ./helpers { layout_of, move_id, store_of, volume }

fn change(number: Int, action: Action) -> Change { Change { volume: volume(0), number, action } }

test "a late copy of a write doesn't undo a newer one" {
  var store = store_of([[1]])
  first = change(1, :write(0, BlockId(2)))
  second = change(2, :write(0, BlockId(3)))
  for arriving in [first, first, second, second] { expect apply(edit store, 9, arriving) == :done }
  expect apply(edit store, 9, first) is none
  expect store.volumes[volume(0)].layout == layout_of([3])
}

test "a node with no space left refuses only the writes that need more" {
  var store = store_of([[1, 2, 3], [1]])
  store.pin(move_id(1), BlockId(3))
  expect apply(edit store, 3, change(1, :write(0, BlockId(7)))) == :no_space
  expect apply(edit store, 3, change(2, :write(2, BlockId(7)))) == :no_space
  expect apply(edit store, 3, change(3, :write(1, BlockId(7)))) == :done
  expect apply(edit store, 3, change(4, :write(0, BlockId(7)))) == :done
  expect store.volumes[volume(0)].layout == layout_of([7, 7, 3]) and store.used() == 3
}

test "a refused write stays refused when its copy finds space" {
  var store = store_of([[1, 1], [2]])
  write = change(1, :write(0, BlockId(7)))
  expect apply(edit store, 2, write) == :no_space
  store.remove_volume(volume(1))
  expect apply(edit store, 2, write) == :no_space
  expect not store.has(BlockId(7))
}

test "discards and deletions free only what nothing else uses" {
  var store = store_of([[1, 2, 3], [1]])
  expect apply(edit store, 3, change(1, :discard(1))) == :done
  expect store.used() == 2
  expect apply(edit store, 3, change(2, :delete_volume)) == :done
  expect store.counts.blocks() == [BlockId(1)]
}
