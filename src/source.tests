import ./helpers { blocks, pinned, policy_of, room_for, store_of, volume, volume_of, volumes }

// A full source that has started a survey of b and c. Its volumes are clones.
type Rig { source: Source, store: Store, now: Tick = 0, tags: Map<Text, Tag> = Map() }

fn clones() -> Set<VolumeName> { Set.of(volumes([0, 1])) }

fn Rig.new(closes_at: Tick? = none) -> Rig {
  marks = Marks { target: 1, full: 3, capacity: 4 }
  source = Source.new(NodeName("a"), marks, policy_of(closes_at: closes_at))
  var rig = Rig { source, store: store_of([[1, 2], [1, 3]]) }
  rig.source.start([NodeName("b"), NodeName("c")], 0)
  expect rig.sent() == [("b", :compare(blocks([1, 2, 3]))), ("c", :compare(blocks([1, 2, 3])))]
  rig
}

// The same, once it has chosen b, which has every block, and asked it for room.
fn Rig.moving(closes_at: Tick? = none) -> Rig {
  var rig = Rig.new(closes_at)
  rig.answer("b", pinned([1, 2, 3], room_for(9, 9)))
  rig.answer("c", :ended(:canceled))
  expect rig.sent() == [("b", :reserve(0, :target, clones()))]
  rig
}

fn Rig.sent(edit self) -> List<(Text, Request)> {
  @source.tick(@store, @now).map(message => {
    :request(peer, tag, request) = message else panic("a source sends only requests")
    @tags["{peer}"] = tag
    ("{peer}", request)
  })
}

fn Rig.sent_after_timeout(edit self) -> List<(Text, Request)> {
  @now += 10
  @sent()
}

// Answers the latest request that the peer was sent.
fn Rig.answer(edit self, peer: Str, reply: Reply) {
  _ = @source.hear(edit @store, NodeName(peer), @tags[peer], reply, @now)
}

test "a peer that isn't chosen is told to release its pins, until it answers" {
  var rig = Rig.new()
  for peer in ["b", "b", "c"] { rig.answer(peer, pinned([], room_for(0, 0))) }
  expect rig.sent() == [("b", :cancel), ("c", :cancel)]
  rig.answer("b", :ended(:canceled))
  for _ in 0..20 { expect rig.sent_after_timeout() == [("c", :cancel)] }
  rig.answer("c", :ended(:canceled))
  expect rig.source.is_settled()
}

test "a copy of another peer's answer to the survey isn't taken for the destination's" {
  var rig = Rig.new()
  rig.answer("b", pinned([], room_for(9, 9)))
  from_c = each(pinned([1], room_for(0, 0)), Reply.ended(:canceled))
  for _ in 0..2 { rig.answer("c", from_c) }
  expect rig.sent().has(("b", :reserve(3, :target, clones())))
  rig.answer("b", :reserved)
  expect rig.sent() == [("b", :compare(blocks([1, 2, 3])))]
}

test "a silent peer doesn't stop a move" {
  var rig = Rig.new()
  rig.answer("b", pinned([1], room_for(9, 9)))
  for _ in 0..7 { expect rig.sent_after_timeout() is [("c", :compare(_))] }
  expect rig.sent_after_timeout() == [("b", :reserve(2, :target, clones())), ("c", :cancel)]
}

test "a move is canceled if its destination goes silent" {
  var rig = Rig.moving()
  for _ in 0..7 {
    expect rig.sent_after_timeout() == [("b", :reserve(0, :target, clones()))]
  }

  expect rig.sent_after_timeout() == [("b", :cancel)]
  expect rig.source.history[0].result == :canceled(:no_answer) and rig.store.volumes.size == 2
}

test "a commit is repeated for as long as it takes, and the volumes wait" {
  var rig = Rig.moving()
  for _ in 0..2 { rig.answer("b", :reserved) }
  expect rig.sent() is [("b", :commit(_))]
  for _ in 0..20 { expect rig.sent_after_timeout() is [("b", :commit(_))] }
  expect rig.source.holds(volume(0)) and rig.store.used() == 3
  for _ in 0..2 { rig.answer("b", :ended(:committed)) }
  expect rig.source.history is [record]
    and record.result == :moved(Departure { volumes: volumes([0, 1]), freed: 3, sharing_lost: 0 })
}

test "a move is canceled if there's no room after all" {
  var rig = Rig.moving()
  rig.answer("b", :ended(:canceled))
  expect rig.source.history[0].result == :canceled(:no_room) and rig.store.volumes.size == 2
}

test "a move is canceled if all its volumes are deleted" {
  var rig = Rig.moving()
  for name in volumes([0, 1]) { rig.store.remove_volume(name) }
  rig.answer("b", :reserved)
  expect rig.sent() == [("b", :cancel)]
  expect rig.source.history[0].result == :canceled(:volumes_deleted)
}

test "a source keeps its volumes unless its destination answers its commit" {
  var rig = Rig.moving()
  rig.answer("b", :ended(:committed))
  rig.answer("b", :reserved)
  expect rig.sent() is [("b", :commit(_))]
  rig.tags["c"] = rig.tags["b"]
  rig.answer("c", :ended(each(:committed, :canceled)))
  rig.answer("b", each(Reply.reserved, pinned([], room_for(0, 0))))
  expect rig.store.volumes.size == 2 and rig.source.holds(volume(0))
}

test "only news that the move has ended lets a source forget a peer" {
  var rig = Rig.new()
  rig.answer("b", :reserved)
  rig.answer("c", :ended(:canceled))
  expect rig.sent_after_timeout() is [("b", :compare(_))]
  rig.answer("b", pinned([], room_for(0, 0)))
  expect rig.sent() == [("b", :cancel)]
  rig.answer("b", pinned([], room_for(0, 0)))
  expect rig.sent_after_timeout() == [("b", :cancel)]
}

test "between equal plans, more room wins and then the first name, whoever answers first" {
  var rig = Rig.new()
  (room_on_c, winner) = each((9, "b"), (10, "c"))
  for peer in each(["b", "c"], ["c", "b"]) {
    rig.answer(peer, pinned([], room_for(if peer == "c" { room_on_c } else { 9 }, 20)))
  }

  expect rig.sent()[0] == (winner, :reserve(3, :target, clones()))
}

test "a volume that has left twice is looked for where it went last" {
  var rig = Rig.new()
  for (winner, loser) in [("b", "c"), ("c", "b")] {
    rig.answer(loser, :ended(:canceled))
    for reply in [pinned([1, 2, 3], room_for(9, 9)), :reserved, :ended(:committed)] {
      rig.answer(winner, reply)
      _ = rig.sent()
    }

    expect rig.source.last_destination(volume(0)) == NodeName(winner)
    rig.store.add_volume(volume(0), volume_of([1, 2, 3]))
    rig.source.start([NodeName("b"), NodeName("c")], 0)
    _ = rig.sent()
  }
}

test "a last resort is reserved as one, and the other peers are released" {
  var rig = Rig.new()
  rig.answer("b", pinned([], room_for(1, 2)))
  rig.answer("c", pinned([], room_for(0, 3)))
  expect rig.sent() == [("c", :reserve(3, :last_resort, clones())), ("b", :cancel)]
}

test "a source that's still comparing when the window closes releases every peer" {
  // At tick 80 it would have given up on c, and chosen b.
  closes_at = each(10, 80)
  var rig = Rig.new(closes_at)
  rig.answer("b", pinned([1], room_for(9, 9)))
  while rig.now + 10 < closes_at { expect rig.sent_after_timeout() is [("c", :compare(_))] }
  expect rig.sent_after_timeout() == [("c", :cancel), ("b", :cancel)]
  expect rig.source.is_idle() and rig.source.history.is_empty()
}

test "a move is canceled as the window closes, and no other starts" {
  var rig = Rig.moving(closes_at: 3)
  rig.now = 3
  expect rig.sent() == [("b", :cancel)]
  expect rig.source.history is [record]
    and record.result == :canceled(:out_of_time)
    and record.reported_at == 3

  rig.answer("b", :ended(:canceled))
  rig.source.start([NodeName("b")], 3)
  expect rig.source.is_settled() and rig.store.volumes.size == 2
}
