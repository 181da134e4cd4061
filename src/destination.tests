import ./helpers {
  SmallBlock, blocks, full_up, move_id, pinned, room_for, rule, store_of, volume, volume_of,
  volumes,
}
import ./placement { Rule }

// A destination whose only volume, v0, has blocks 1 and 2.
type Rig { destination: Destination, store: Store, is_busy: Bool = false }

fn Rig.new(rules: [Rule] = []) -> Rig {
  Rig { destination: Destination.new(Frozen.of(Rules.of(rules))), store: store_of([[1, 2]]) }
}

fn Rig.ask(edit self, move: Int, request: Request) -> Reply? {
  @destination.answer(
    edit @store,
    Marks { target: 6, full: 8, capacity: 10 },
    @is_busy,
    move_id(move),
    request,
  )
}

fn commit(number: Int, layout: [Int]) -> Request {
  :commit(Map.of_pairs([(volume(number), volume_of(layout))]))
}

test "a claimed block survives its volume's deletion, and the move can use it" {
  var rig = Rig.new()
  expect rig.ask(1, :compare(blocks([1, 3]))) == pinned([1], room_for(4, 5))
  rig.store.remove_volume(volume(0))
  expect rig.store.counts.blocks() == blocks([1])
  expect rig.ask(1, :store(blocks([3]))) == pinned([3], room_for(4, 5))
  expect rig.ask(1, commit(1, [1, 3, 3])) == :ended(:committed)
  expect rig.store.pins.is_empty()
  expect blocks([1, 2, 3]).map(block => rig.store.counts.of(block)) == [1, 0, 2]
}

test "a cancel frees what the move brought, and late requests can't bring it back" {
  var rig = Rig.new()
  requests: List<Request> = [
    :compare(blocks([1, 3])),
    :reserve(1, :target, Set()),
    :store(blocks([3])),
  ]
  for request in requests { _ = rig.ask(1, request) }
  expect rig.ask(1, :cancel) == :ended(:canceled)
  for request in requests + [commit(1, [1, 3])] { expect rig.ask(1, request) == :ended(:canceled) }
  expect rig.store == Rig.new().store and rig.destination.reserved.is_empty()
}

test "a repeated commit doesn't bring back a deleted volume, and a cancel can't undo it" {
  var rig = Rig.new()
  _ = rig.ask(1, :compare(blocks([1])))
  expect rig.ask(1, commit(1, [1])) == :ended(:committed)
  rig.store.remove_volume(volume(1))
  expect rig.ask(1, each(commit(1, [1]), Request.cancel)) == :ended(:committed)
  expect not rig.store.volumes.has(volume(1))
}

test "two moves can't be promised the same room" {
  var rig = Rig.new()
  for _ in 0..2 {
    expect rig.ask(1, :reserve(3, :target, Set())) == :reserved
    expect rig.ask(1, :store(blocks([3, 4]))) == pinned([3, 4], room_for(1, 2))
  }

  expect rig.ask(2, :reserve(2, :target, Set())) == :ended(:canceled)
  expect rig.ask(3, :reserve(1, :target, Set())) == :reserved
}

test "a move may outgrow its reservation, but is canceled before it fills the node" {
  var rig = Rig.new()
  _ = rig.ask(1, :reserve(1, :target, Set()))
  expect rig.ask(1, :store(blocks([3, 4, 5, 6, 7]))) == pinned([3, 4, 5, 6, 7], room_for(0, 0))
  expect rig.ask(1, :store(blocks([8]))) == :ended(:canceled)
  expect rig.store.used() == 2
}

test "a full, busy node pins nothing for a new move" {
  var rig = Rig { ..Rig.new(), is_busy: true }
  rig.store.add_volume(volume(1), volume_of([3, 4, 5, 6, 7, 8]))
  expect rig.ask(1, :compare(blocks([1]))) == :ended(:canceled)
  expect rig.store.pins.is_empty()
}

test "a returning volume waits until its old copy has gone" {
  var rig = Rig.new()
  _ = rig.ask(1, :compare(blocks([2])))
  expect rig.ask(1, commit(0, [2, 2])) is none
  rig.store.remove_volume(volume(0))
  expect rig.ask(1, commit(0, [2, 2])) == :ended(:committed)
}

test "a move that needs no more space goes on, though clients have filled the node" {
  var rig = Rig { ..Rig.new(), is_busy: each(false, true) }
  _ = rig.ask(1, :reserve(1, :target, Set()))
  rig.store.add_volume(volume(1), volume_of([3, 4, 5, 6, 7, 8]))
  expect rig.ask(1, each(Request.compare(blocks([3])), Request.store(blocks([3]))))
    == pinned([3], full_up)
}

test "a move that outgrows its reservation can't take the room of another" {
  var rig = Rig.new()
  expect rig.ask(1, :reserve(1, :target, Set())) == :reserved
    and rig.ask(2, :reserve(3, :target, Set())) == :reserved
  expect rig.ask(1, :store(blocks([3, 4]))) is some(:pinned(_, _, _))
  outgrown = rig.ask(1, :store(blocks([5])))
  expect rig.ask(2, :store(blocks([6, 7, 8]))) is some(:pinned(_, _, _))
  expect outgrown == :ended(:canceled)
}

test "only a last resort gets room above the target, up to one block short of full" {
  var rig = Rig.new()
  expect rig.ask(
    1,
    each(Request.reserve(5, :target, Set()), Request.reserve(6, :last_resort, Set())),
  ) == :ended(:canceled)
  expect rig.ask(2, :reserve(5, :last_resort, Set())) == :reserved
  expect rig.ask(2, :store(blocks([3, 4, 5, 6, 7]))) is some(:pinned(_, _, _))
}

test "a last resort doesn't get the room that's reserved for another move" {
  var rig = Rig.new()
  expect rig.ask(1, :reserve(3, each(:target, :last_resort), Set())) == :reserved
  expect rig.ask(2, :compare([])) == pinned([], room_for(1, 2))
  expect rig.ask(2, :reserve(3, :last_resort, Set())) == :ended(:canceled)
  expect rig.ask(3, :reserve(2, :last_resort, Set())) == :reserved
}

// A full node that has claimed block 3 for move 1.
fn Rig.full() -> Rig {
  var rig = Rig.new()
  rig.store.add_volume(volume(1), volume_of([3, 4, 5, 6, 7, 8]))
  expect rig.ask(1, :compare(blocks([3, 9]))) == pinned([3], full_up)
  rig
}

test "a full node keeps what it has claimed, and takes a group that needs no more" {
  var rig = Rig { ..Rig.full(), is_busy: each(false, true) }
  rig.store.write(volume(1), 0, BlockId(4))
  expect rig.ask(1, :reserve(0, :last_resort, Set())) == :reserved
  expect rig.ask(1, commit(2, [3])) == :ended(:committed) and rig.store.used() == 8
}

test "a full node cancels a move that needs a new block, whether planned or written since" {
  var rig = Rig.full()
  request = each(Request.reserve(1, :last_resort, Set()), Request.store(blocks([9])))
  if request is :store(_) {
    expect rig.ask(1, :reserve(0, :last_resort, Set())) == :reserved
  }

  expect rig.ask(1, request) == :ended(:canceled)
  expect rig.store.pins.is_empty() and rig.store.used() == 8
}

fn reserve_for(number: Int, room: Size = 1) -> Request {
  :reserve(room, :target, Set.of(volumes([number])))
}

// What it tells a new move about its volumes.
fn Rig.residents(self) -> List<VolumeName> {
  var rig = copy self
  some(:pinned(_, _, residents)) = rig.ask(99, :compare([])) else panic("it didn't compare")
  residents.keys()
}

test "the first move to reserve keeps its place, and the other leaves nothing behind" {
  var rig = Rig.new([rule(:apart, [1, 2]), rule(:apart, [2, 3])])
  _ = rig.ask(2, :compare(blocks([1])))
  expect rig.ask(1, reserve_for(1)) == :reserved

  // The rule is the reason even if there's no room either, and for every repeat.
  for request in [
    reserve_for(2, room: each(1, 9)),
    reserve_for(2),
    :compare(blocks([1])),
    :cancel,
  ] {
    expect rig.ask(2, request) == :ended(:barred)
  }

  expect rig.store == Rig.new().store and rig.destination.reserved.keys() == [move_id(1)]
  expect rig.ask(1, reserve_for(1)) == :reserved and rig.ask(3, reserve_for(3)) == :reserved
}

test "an incoming volume counts from its reservation until its move is canceled" {
  var rig = Rig.new([rule(:apart, [1, 2])])
  _ = rig.ask(1, reserve_for(1))
  expect rig.residents() == volumes([1])
  for request in [Request.cancel, reserve_for(1)] { _ = rig.ask(1, request) }
  expect rig.residents() == [] and rig.ask(2, reserve_for(2)) == :reserved
}

test "a stored volume keeps another off its node until it's deleted" {
  var rig = Rig.new([rule(:apart, [0, 1])])
  expect rig.residents() == volumes([0])
  expect rig.ask(1, each(reserve_for(1), commit(1, []))) == :ended(:barred)
  rig.store.remove_volume(volume(0))
  expect rig.ask(2, reserve_for(1)) == :reserved and rig.ask(2, commit(1, [])) == :ended(:committed)
}

type SmallMove = Int where 0 <= it <= 1

// Clients fill the node by adding a volume, and empty it again by deleting that.
type Event = compare(SmallMove, SmallBlock) | fill | empty | become_busy | become_idle

test "only a move's first comparison is refused, and just if the node is full and busy" (
  events: List<Event>,
) {
  var rig = Rig.new(), was_accepted = Map<Int, Bool>()
  for event in events {
    is_full = rig.store.volumes.has(volume(1))
    match event {
      :compare(move, block) => {
        accepts = was_accepted.get_or_insert(move, not (is_full and rig.is_busy))
        expect (rig.ask(move, :compare(blocks([block]))) is some(:pinned(_, _, _))) == accepts
      }
      :fill => if not is_full {
        rig.store.add_volume(volume(1), volume_of([3, 4, 5, 6, 7, 8]))
      }
      :empty => if is_full { rig.store.remove_volume(volume(1)) }
      :become_busy => rig.is_busy = true
      :become_idle => rig.is_busy = false
    }
  }
}
