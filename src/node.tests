import ./changes { Action }
import ./helpers {
  SmallBlock, blocks, layout_of, policy_of, room_for, rule, store_of, volume, volume_of,
}
import ./protocol { Reply }

type Pair { a: Node, b: Node, now: Tick = 0 }

fn node_with(name: Str, peer: Str, take store: Store, marks: Marks, policy: Policy) -> Node {
  Node.new(NodeName(name), [NodeName(peer)], store, marks, policy)
}

// Node a has these volumes, and b is empty.
fn Pair.new(
  layouts: [List<Int>],
  marks: Marks,
  marks_of_b: Marks = Marks.of(100, 70, 85),
  policy: Policy = policy_of(),
) -> Pair {
  Pair {
    a: node_with("a", "b", store_of(layouts), marks, policy),
    b: node_with("b", "a", Store.new(), marks_of_b, policy),
  }
}

// Node a is over its target, with v0 and v1. Node b has v2, and just enough room for v0.
fn Pair.small(policy: Policy = policy_of()) -> Pair {
  marks = Marks { target: 3, full: 9, capacity: 10 }
  var pair = Pair.new([[1, 2, 3], [4, 5, 6, 7]], marks, marks, policy)
  pair.b.store.add_volume(volume(2), volume_of([1]))
  pair
}

// Passes a request to its peer, and any reply back. It may lose a reply that tells of a commit.
fn Node.exchange(
  edit self,
  edit peer: Node,
  request: Message,
  now: Tick,
  loses_news: Bool = false,
) {
  reply = peer.receive(request, now) else return
  if not (loses_news and reply is :reply(_, _, :ended(:committed))) { _ = @receive(reply, now) }
}

// Passes messages both ways for a while. It may lose each reply that tells a about a commit.
fn Pair.talk(edit self, loses_news: Bool = false) {
  for _ in 0..100 {
    @now += 1
    for request in @a.tick(@now) { @a.exchange(edit @b, request, @now, loses_news) }
    for request in @b.tick(@now) { @b.exchange(edit @a, request, @now) }
  }
}

fn first_change(number: Int, action: Action) -> Change {
  Change { volume: volume(number), number: 1, action }
}

test "a write waits during the handover, and is then sent to the new owner" {
  var pair = Pair.small()
  write = first_change(0, :write(0, BlockId(9)))
  pair.a.start_move(0)
  pair.talk(loses_news: true)
  expect pair.a.serve(write) is none
  pair.talk()
  expect pair.a.serve(write) == :moved_to(NodeName("b"))
  expect pair.b.serve(write) == :done
  expect pair.b.store.volumes[volume(0)].layout == layout_of([9, 2, 3])
}

test "a volume that moves back before its first move is confirmed isn't lost" {
  var pair = Pair.small()
  pair.a.start_move(0)
  pair.talk(loses_news: true)
  expect pair.a.serve(first_change(1, :delete_volume)) == :done
  expect pair.b.serve(first_change(2, :write(0, BlockId(9)))) == :done
  expect pair.b.serve(first_change(0, :write(0, BlockId(3)))) == :done
  expect pair.b.serve(Change { volume: volume(0), number: 2, action: :write(2, BlockId(1)) })
    == :done

  pair.b.start_move(pair.now)
  pair.talk(loses_news: true)
  expect pair.a.source.holds(volume(0)) and pair.b.source.holds(volume(0))
  pair.talk()
  expect pair.a.store.volumes[volume(0)].layout == layout_of([3, 2, 1])
  expect not pair.b.store.volumes.has(volume(0))
}

test "a repeated deletion is answered again" {
  var pair = Pair.small()
  for _ in 0..2 {
    expect pair.a.serve(first_change(0, :delete_volume)) == :done
  }
}

test "only a full node starts moves, and less often while it stays full" {
  full = each(2, 3)
  marks = Marks { target: 1, full, capacity: 3 }
  var node = node_with("a", "b", store_of([[1, 2]]), marks, policy_of(timeout: 1))
  var surveys = List<Tick>()
  for now in 0..400 {
    node.watch_space(now)
    if node.tick(now) is [:request(peer, tag, _)] {
      surveys.push(now)
      _ = node.receive(:reply(peer, tag, :ended(:canceled)), now)
    }
  }

  if full == 2 {
    expect surveys == [0, 8, 24, 56, 120, 248, 376]
  } else {
    expect surveys.is_empty()
  }
}

// How a try turns out, how many ticks each answer takes, and whether the node meanwhile turns away
// one with an earlier name.
type TryResult = no_move | canceled | made
type AnswerDelay = Int where 1 <= it <= 3
type Try { result: TryResult, delay: AnswerDelay, gives_way: Bool }
type Tries = List<Try> where it.size <= 12

// A peer with no room, which has the first of the blocks that it's asked about.
fn answer_for(result: TryResult, request: Request) -> Reply {
  match request {
    :compare(asked) if result is not :no_move => :pinned(asked[..1], room_for(0, 0), Set())
    :reserve(_, _, _) if result is :made => :reserved
    :commit(_) => :ended(:committed)
    else => :ended(:canceled)
  }
}

test "a full node rests only after a try that made no move, and longer for each in a row" (
  tries: Tries,
) {
  timeout = 4
  store = store_of(List.filled_by(20, block => span(block, block)))
  marks = Marks { target: 1, full: 2, capacity: 20 }
  var node = node_with("z", "b", store, marks, policy_of(timeout: timeout))
  var now = 0, due = 0, failures = 0
  for attempt in tries {
    while node.source.is_idle() and now <= due {
      node.watch_space(now)
      if node.source.is_idle() { now += 1 }
    }

    expect now == due
    if attempt.gives_way { expect node.ask(now, :compare([])) == :ended(:canceled) }
    while node.tick(now) is [:request(peer, tag, request)] {
      for _ in 0..attempt.delay {
        now += 1
        node.watch_space(now)
      }

      _ = node.receive(:reply(peer, tag, answer_for(attempt.result, request)), now)
    }

    now += 1
    if attempt.result is :made {
      (due, failures) = (now, 0)
    } else {
      due += [8, 16, 32, 64, 128][min(failures, 4)] * timeout
      failures += 1
    }

    if attempt.gives_way { due += 2 * timeout }
  }
}

test "a busy node gives way for a late comparison just if that move was canceled" {
  (ending, is_busy) = (each(Request.cancel, Request.commit(Map())), each(true, false))
  marks = Marks { target: 1, full: 2, capacity: 3 }
  var node = node_with("z", "b", store_of([[1, 2]]), marks, policy_of(timeout: 1))
  answer = node.ask(1, ending)
  if is_busy { node.start_move(0) }
  expect node.ask(1, :compare([])) == answer
  expect node.waits.allow_try(1) != (is_busy and ending is :cancel)
  expect node.waits.allow_try(2)
}

// Makes a request for one of the moves of a third node.
fn Node.ask(edit self, number: Int, request: Request) -> Reply {
  tag = Tag { move: MoveId { source: NodeName("other"), number }, serial: 1 }
  some(:reply(_, _, reply)) = @receive(:request(@name, tag, request), 0) else panic("no answer")
  reply
}

// Makes the next change of the volume's client.
fn Node.change(edit self, name: VolumeName, action: Action) {
  number = @store.volumes[name].receipt.number + 1
  expect @serve(Change { volume: name, number, action }) == :done
}

fn Node.space_freed(self) -> List<Int> {
  @moves().filter_map(record => if record.result is :moved(left) { left.freed } else { none })
}

fn span(first: Int, last: Int) -> List<Int> { List.filled_by(last - first + 1, at => first + at) }

// While a hands over v0, with blocks 1 to 30, v1 is deleted and a comparison pins those blocks.
fn Pair.after_pinned_move() -> Pair {
  var pair = Pair.new([span(1, 30), span(101, 160)], Marks.of(100, 70, 85))
  pair.a.start_move(0)
  pair.talk(loses_news: true)
  pair.a.change(volume(1), :delete_volume)
  expect pair.a.ask(1, :compare(blocks(span(1, 30)))) is :pinned(_, _, _)
  pair.talk()
  expect pair.a.space_freed() == [0] and pair.a.store.used() == 30
  pair
}

test "a move's pinned blocks count as freed once the peer cancels" {
  var pair = Pair.after_pinned_move()
  for _ in 0..2 {
    _ = pair.a.ask(1, :cancel)
    expect pair.a.space_freed() == [30] and pair.a.store.used() == 0
  }
}

test "a pinned block that a write uses again doesn't count, even if it's then discarded" {
  var pair = Pair.after_pinned_move()
  pair.a.store.add_volume(volume(2), volume_of([300]))
  pair.a.change(volume(2), :write(0, BlockId(7)))
  pair.a.change(volume(2), :discard(0))
  _ = pair.a.ask(1, :cancel)
  expect pair.a.space_freed() == [29] and pair.a.store.used() == 0
}

test "pinned blocks that an arriving volume uses don't count, even if it's then deleted" {
  var pair = Pair.after_pinned_move()
  _ = pair.a.ask(1, :commit(Map.of_pairs([(volume(2), volume_of(span(1, 10)))])))
  expect pair.a.space_freed() == [20]
  pair.a.change(volume(2), :delete_volume)
  expect pair.a.space_freed() == [20] and pair.a.store.used() == 0
}

// Both nodes are full, and b has every block of a's one volume.
fn Pair.twins() -> Pair {
  var pair = Pair.new([span(1, 90)], Marks.of(100, 70, 85))
  pair.b.store.add_volume(volume(1), volume_of(span(1, 90)))
  pair
}

test "a full node turns moves away from its own comparison until its move has ended" {
  var pair = Pair.twins()
  pair.a.store.add_volume(volume(2), volume_of(span(2, 91)))
  expect pair.a.ask(1, :compare([])) is :pinned(_, _, _)
  pair.a.start_move(0)
  expect pair.a.ask(2, :compare([])) == :ended(:canceled)
  pair.talk(loses_news: true)
  expect pair.a.ask(3, :compare([])) == :ended(:canceled)
  pair.talk()
  expect pair.a.is_full() and pair.a.ask(4, :compare([])) is :pinned(_, _, _)
}

test "a move to a full node is canceled if a write gives the group a block that it lacks" {
  var pair = Pair.twins()
  pair.a.start_move(0)
  for request in pair.a.tick(0) { pair.a.exchange(edit pair.b, request, 0) }
  pair.a.change(volume(0), :write(0, BlockId(500)))
  pair.talk()
  expect pair.a.moves() is [record] and record.result == :canceled(:no_room)
  expect pair.a.store.volumes.has(volume(0)) and pair.b.store == Pair.twins().b.store
}

type Few = Int where 0 <= it <= 2

// What can happen to node a. Up to three moves come in at once, each in its own lane.
type Event =
  | hand_over
  | hear_of_commit
  | compare(lane: Few, first: SmallBlock)
  | store(lane: Few, block: SmallBlock)
  | commit(lane: Few, count: Few)
  | cancel(lane: Few)
  | write(position: Few, block: SmallBlock)
  | discard(position: Few)
  | delete(position: Few)

// The number of the lane's first move that hasn't ended.
fn Node.move_in(self, lane: Few) -> Int {
  lane + 3 * @destination.ended.count((move, _) => move.number % 3 == lane)
}

fn Node.change_at(edit self, position: Few, action: Action) {
  name = @store.volumes.keys().filter(name => not @source.holds(name)).get(position) else return
  @change(name, action)
}

fn Pair.apply(edit self, event: Event) {
  match event {
    :hand_over => {
      if @a.source.is_idle() { @a.start_move(@now) }
      @talk(loses_news: true)
    }
    :hear_of_commit => @talk()
    :compare(lane, first) => _ = @a.ask(@a.move_in(lane), :compare(blocks(span(first, 9))))
    :store(lane, block) => _ = @a.ask(@a.move_in(lane), :store(blocks([block])))
    :commit(lane, count) => {
      number = @a.move_in(lane)
      layout = [100 + number] + span(0, count)
      _ = @a.ask(number, :store(blocks(layout)))
      _ = @a.ask(number, :commit(Map.of_pairs([(volume(100 + number), volume_of(layout))])))
    }
    :cancel(lane) => _ = @a.ask(@a.move_in(lane), :cancel)
    :write(position, block) => @a.change_at(position, :write(0, BlockId(block)))
    :discard(position) => @a.change_at(position, :discard(0))
    :delete(position) => @a.change_at(position, :delete_volume)
  }
}

fn blocks_in_use(store: Store) -> Set<BlockId> {
  Set.of(store.volumes.values().flat_map(stored => stored.layout.filter_map(slot => slot)))
}

test "a block that goes counts for a move just if that took its last user" (events: List<Event>) {
  layouts: List<List<Int>> = [[0, 1, 2, 3, 20], [3, 4, 5, 6, 21], [6, 7, 8, 9, 22]]
  var pair = Pair.new(layouts, Marks { target: each(0, 9), full: 40, capacity: 1000 })
  var taken_by = Map<BlockId, Int>(), freed = List<Int>()

  // Drawn events alone would seldom pin a group during its handover.
  opening: List<Event> = each([], [:hand_over, :compare(0, 1), :compare(1, 3), :hear_of_commit])
  for event in opening + events + [:hear_of_commit, :cancel(0), :cancel(1), :cancel(2)] {
    before = pair.a.store
    pair.apply(event)

    if pair.a.space_freed().size > freed.size {
      for block in blocks_in_use(before) { taken_by[block] = freed.size }
      freed.push(0)
    }

    for block in blocks_in_use(pair.a.store) { taken_by.swap_remove(block) }
    for block in before.counts.blocks() {
      if not pair.a.store.has(block) and taken_by.swap_remove(block) is some(at) { freed[at] += 1 }
    }

    expect pair.a.space_freed() == freed
  }
}

test "a volume counts on its source until the copy there is dropped, even if it has been deleted" {
  var pair = Pair.small(policy_of([rule(:apart, [0, 9])]))
  rival = Request.reserve(0, :target, Set.of([volume(9)]))
  pair.a.start_move(0)
  pair.talk(loses_news: true)
  expect pair.a.ask(1, rival) == :ended(:barred) and pair.b.ask(1, rival) == :ended(:barred)
  pair.b.change(volume(0), :delete_volume)
  expect pair.a.ask(2, rival) == :ended(:barred) and pair.b.ask(2, rival) == :reserved
  pair.talk()
  expect pair.a.ask(3, rival) == :reserved
}

// Goes on with a's move until it sends its commit, and returns that undelivered.
fn Pair.talk_until_commit(edit self) -> Message {
  @a.start_move(@now)
  loop {
    [request] = @a.tick(@now) else panic("expected one request")
    if request is :request(_, _, :commit(_)) { return request }
    @a.exchange(edit @b, request, @now)
  }
}

test "a commit that arrives as the window closes stands, however late its source hears" {
  var pair = Pair.small(policy_of(closes_at: 5))
  write = first_change(0, :write(0, BlockId(9)))
  commit = pair.talk_until_commit()
  pair.now = 5
  expect pair.b.receive(commit, 5) is some(:reply(_, _, :ended(:committed)))
  pair.talk(loses_news: true)
  expect pair.a.serve(write) is none
  pair.talk()
  expect pair.a.serve(write) == :moved_to(NodeName("b")) and pair.b.serve(write) == :done
  expect pair.a.moves() is [record] and record.result is :moved(_) and record.reported_at == 110
}

test "a commit that's lost or misses the window is canceled, and a waiting write goes ahead" {
  var pair = Pair.small(policy_of(closes_at: 5))
  write = first_change(0, :write(0, BlockId(9)))
  commit = pair.talk_until_commit()
  pair.now = 6
  is_lost = each(true, false)
  expect is_lost or pair.b.receive(commit, 6) is some(:reply(_, _, :ended(:canceled)))
  expect pair.a.serve(write) is none
  pair.talk()
  expect pair.a.serve(write) == :done and pair.b.store == Pair.small().b.store
  expect pair.a.moves() is [record]
    and record.result == :canceled(:out_of_time)
    and record.reported_at == 5
    and record.writes_waited_until == 10
}
