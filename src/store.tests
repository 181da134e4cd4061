import ./helpers { blocks, layout_of, move_id, store_of, volume, volume_of }

test "a shared block is stored once, and freed with its last volume" {
  var store = store_of([[1, 2, 2], [2, 3]])
  expect store.used() == 3 and store.counts.of(BlockId(2)) == 3
  store.remove_volume(volume(0))
  expect store.counts.blocks().sorted() == blocks([2, 3])
  store.remove_volume(volume(1))
  expect store.used() == 0
}

test "a pinned block outlives its volume, until every move has released it" {
  var store = store_of([[1, 2]])
  for number in [1, 1, 2] { store.pin(move_id(number), BlockId(1)) }
  store.remove_volume(volume(0))
  store.unpin(move_id(1))
  expect store.counts.blocks() == blocks([1])
  store.unpin(move_id(2))
  expect store.used() == 0
}

type Few = Int where 0 <= it <= 2
type Step = add(Few, [Few; 3]) | remove(Few) | write(Few, Few, Few?) | pin(Few, Few) | unpin(Few)

test "the counts agree with a plain model after every step" (steps: List<Step>) {
  var store = Store.new(), layouts = Map<VolumeName, Layout>(), pins = Set<(Int, Int)>()
  for step in steps {
    match step {
      :add(number, [a, b, c]) => if not layouts.has(volume(number)) {
        store.add_volume(volume(number), volume_of([a, b, c]))
        layouts[volume(number)] = layout_of([a, b, c])
      }
      :remove(number) => if layouts.swap_remove(volume(number)) is not none {
        store.remove_volume(volume(number))
      }
      :write(number, slot, contents) => if layouts.has(volume(number)) {
        block = contents.map(id => BlockId(id))
        store.write(volume(number), slot, block)
        layouts[volume(number)][slot] = block
      }
      :pin(move, block) => {
        store.pin(move_id(move), BlockId(block))
        pins.add((move, block))
      }
      :unpin(move) => {
        store.unpin(move_id(move))
        pins.retain(pin => pin.0 != move)
      }
    }

    expect Map.of_pairs(store.volumes.map((name, stored) => (name, stored.layout))) == layouts
    for number in 0..3 {
      in_volumes = layouts.values().sum(layout => layout.count(slot => slot == BlockId(number)))
      expect store.counts.of(BlockId(number)) == in_volumes + pins.count(pin => pin.1 == number)
    }
  }
}
