import ./helpers { SmallBlock, blocks, move_id, store_of, volume, volume_of, volumes }
import ./ids { NodeName }

// A transfer that sends two blocks at a time, and whose room has been reserved.
fn transfer_of(group: [Int], claimed: [Int] = []) -> Transfer {
  plan = Plan {
    destination: NodeName("b"),
    group: Set.of(volumes(group)),
    savings: 0,
    savings_alone: 0,
    to_send: 0,
    limit: :target,
  }

  var transfer = Transfer.new(plan, Set.of(blocks(claimed)), 2)
  transfer.note_reserved()
  transfer
}

// Plays a destination that lacks the next batch, and returns that batch.
fn Transfer.deliver_batch(edit self, store: Store) -> List<BlockId> {
  some(:compare(batch)) = @next_request(store) else panic("expected a comparison")
  @note_pinned([])
  expect @next_request(store) == :store(batch)
  @note_pinned(batch)
  batch
}

test "only what the destination lacks is sent, and only a block that's sent loses its sharing" {
  var store = store_of([[1, 2, 3, 4], [1, 2]]), transfer = transfer_of([0], claimed: [1])
  expect transfer.next_request(store) == :compare(blocks([3, 4]))
  transfer.note_pinned(blocks([3]))
  expect transfer.next_request(store) == :store(blocks([4]))
  transfer.note_pinned(blocks([4]))
  expect transfer.deliver_batch(store) == blocks([2]) and transfer.can_cancel()
  expect transfer.next_request(store) is some(:commit(_)) and not transfer.can_cancel()
  expect transfer.finish(edit store, move_id(1))
    == Departure { volumes: volumes([0]), freed: 2, sharing_lost: 1 }
  expect transfer.blocks_sent == 2
}

test "after a timeout, blocks are compared before they're sent again" {
  store = store_of([[1, 2]])
  var transfer = transfer_of([0])
  for _ in 0..2 {
    expect transfer.next_request(store) == :compare(blocks([1, 2]))
    transfer.note_pinned([])
    expect transfer.next_request(store) == :store(blocks([1, 2]))
  }

  expect transfer.blocks_sent == 4
}

test "a block that's overwritten isn't sent, and its replacement is" {
  var store = store_of([[1, 2, 3]]), transfer = transfer_of([0])
  expect transfer.next_request(store) == :compare(blocks([2, 3])) and not transfer.holds(volume(0))
  store.write(volume(0), 2, BlockId(9))
  transfer.note_pinned([])
  expect transfer.next_request(store) == :store(blocks([2]))
  transfer.note_pinned(blocks([2]))
  expect transfer.deliver_batch(store) == blocks([1])
  expect transfer.deliver_batch(store) == blocks([9]) and transfer.holds(volume(0))
  expect transfer.next_request(store) == :commit(Map.of_pairs([(volume(0), volume_of([1, 2, 9]))]))
}

test "a writer that outruns the copy has to wait, so the move finishes" {
  var store = store_of([[1, 2, 3, 4], [5]]), transfer = transfer_of([0])
  for pass in 1..=4 {
    for _ in 0..2 { _ = transfer.deliver_batch(store) }
    expect transfer.holds(volume(0)) == (pass == 4) and not transfer.holds(volume(1))
    if pass < 4 {
      for slot in 0..4 { store.write(volume(0), slot, BlockId(pass * 10 + slot)) }
    }
  }

  expect transfer.next_request(store) is some(:commit(_))
}

test "a deleted volume drops out of the move, which ends when none is left" {
  var store = store_of([[1], [2, 3, 4], [2, 3, 4]]), transfer = transfer_of([0, 1])
  _ = transfer.next_request(store)
  store.remove_volume(volume(1))
  transfer.note_pinned([])
  expect transfer.next_request(store) == :compare(blocks([1]))
  var other = transfer_of([1])
  expect other.next_request(store) is none
}

test "deleting some of a group doesn't make the rest wait for the whole copy" {
  var store = store_of([[1], [2], [3], List.filled_by(20, at => 10 + at)])
  var transfer = transfer_of([0, 1, 2, 3])
  for deleted in volumes([0, 1, 2]) {
    _ = transfer.deliver_batch(store)
    store.remove_volume(deleted)
  }

  _ = transfer.deliver_batch(store)
  expect not transfer.holds(volume(3))
}

type Few = Int where 0 <= it <= 5

type Event =
  | answer
  | timeout
  | write(member: Few, slot: Few, block: SmallBlock)
  | delete(member: Few)

test "writers wait only for one batch, or for what they themselves wrote" (events: List<Event>) {
  // Six volumes move. Each has five blocks of its own, and one that's shared with v6, which stays.
  layouts = List.filled_by(7, number => List.filled_by(5, at => 5 * number + at) + [99])
  var store = store_of(layouts), transfer = transfer_of([0, 1, 2, 3, 4, 5])
  var arrived = Set<BlockId>(), written = Set<BlockId>()

  // Enough answers follow the events for any move to end.
  for event in events + List.filled(100, Event.answer) {
    request = transfer.next_request(store) else return
    if request is :commit(_) { return }

    waiting = store.volumes.filter((name, _) => transfer.holds(name)).values()
    needed = Set.of(waiting.flat_map(held => held.layout.filter_map(slot => slot)))
    left = needed.difference(arrived)
    expect left.size <= 2 or written.has_all(left)

    if event is :timeout { continue }
    if request is :store(batch) { arrived.extend(batch) }
    transfer.note_pinned(arrived.keys())

    match event {
      :write(member, slot, block) => if transfer.allows_change(store, volume(member)) {
        store.write(volume(member), slot, BlockId(block))
        written.add(BlockId(block))
      }
      :delete(member) => if transfer.allows_change(store, volume(member)) {
        store.remove_volume(volume(member))
      }
      :answer | :timeout => {}
    }
  }

  panic("the move never ended")
}

fn Transfer.allows_change(self, store: Store, name: VolumeName) -> Bool {
  store.volumes.has(name) and not @holds(name)
}
