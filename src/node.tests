import ./changes { Action }
import ./helpers { blocks, layout_of, store_of, volume, volume_of }
import ./protocol { Reply }

// Node a is over its target, with v0 and v1. Node b has v2, and just enough room for v0.
type Pair { a: Node, b: Node, now: Tick = 0 }

fn Pair.new() -> Pair {
  marks = Marks { target: 3, full: 9, capacity: 10 }
  policy = Policy { min_yield: 0, batch_size: 8, timeout: 10 }
  var small = Store.new()
  small.add_volume(volume(2), volume_of([1]))
  Pair {
    a: Node.new(NodeName("a"), [NodeName("b")], store_of([[1, 2, 3], [4, 5, 6, 7]]), marks, policy),
    b: Node.new(NodeName("b"), [NodeName("a")], small, marks, policy),
  }
}

// Passes messages both ways for a while. It may lose each reply that tells a about a commit.
fn Pair.talk(edit self, loses_news: Bool = false) {
  for _ in 0..100 {
    @now += 1
    for request in @a.tick(@now) {
      reply = @b.receive(request, @now) else continue
      if not (loses_news and reply is :reply(_, _, :ended(:committed))) {
        _ = @a.receive(reply, @now)
      }
    }

    for request in @b.tick(@now) {
      if @a.receive(request, @now) is some(reply) { _ = @b.receive(reply, @now) }
    }
  }
}

fn first_change(number: Int, action: Action) -> Change {
  Change { volume: volume(number), number: 1, action }
}

test "a write waits during the handover, and is then sent to the new owner" {
  var pair = Pair.new()
  write = first_change(0, :write(0, BlockId(9)))
  pair.a.start_move(0)
  pair.talk(loses_news: true)
  expect pair.a.serve(write) is none
  pair.talk()
  expect pair.a.serve(write) == :moved_to(NodeName("b"))
  expect pair.b.serve(write) == :done
  expect pair.b.store.volumes[volume(0)].layout == layout_of([9, 2, 3])
}

test "a volume that moves back before its first move is confirmed isn't lost" {
  var pair = Pair.new()
  pair.a.start_move(0)
  pair.talk(loses_news: true)
  expect pair.a.serve(first_change(1, :delete_volume)) == :done
  expect pair.b.serve(first_change(2, :write(0, BlockId(9)))) == :done
  expect pair.b.serve(first_change(0, :write(0, BlockId(3)))) == :done
  expect pair.b.serve(Change { volume: volume(0), number: 2, action: :write(2, BlockId(1)) })
    == :done

  pair.b.start_move(pair.now)
  pair.talk(loses_news: true)
  expect pair.a.source.holds(volume(0)) and pair.b.source.holds(volume(0))
  pair.talk()
  expect pair.a.store.volumes[volume(0)].layout == layout_of([3, 2, 1])
  expect not pair.b.store.volumes.has(volume(0))
}

test "a repeated deletion is answered again" {
  var pair = Pair.new()
  for _ in 0..2 {
    expect pair.a.serve(first_change(0, :delete_volume)) == :done
  }
}

test "only a full node starts moves, and less often while it stays full" {
  policy = Policy { min_yield: 0, batch_size: 8, timeout: 1 }
  full = each(2, 3)
  marks = Marks { target: 1, full, capacity: 3 }
  var node = Node.new(NodeName("a"), [NodeName("b")], store_of([[1, 2]]), marks, policy)
  var surveys = List<Tick>()
  for now in 0..400 {
    node.watch_space(now)
    if node.tick(now) is [:request(peer, tag, _)] {
      surveys.push(now)
      _ = node.receive(:reply(peer, tag, :ended(:canceled)), now)
    }
  }

  if full == 2 {
    expect surveys == [0, 8, 24, 56, 120, 248, 376]
  } else {
    expect surveys.is_empty()
  }
}

// Makes a request for one of the moves of a third node.
fn Node.ask(edit self, number: Int, request: Request) -> Reply {
  tag = Tag { move: MoveId { source: NodeName("other"), number }, serial: 1 }
  some(:reply(_, _, reply)) = @receive(:request(@name, tag, request), 0) else panic("no answer")
  reply
}

// Makes the next change of the volume's client.
fn Node.change(edit self, name: VolumeName, action: Action) {
  number = @store.volumes[name].receipt.number + 1
  expect @serve(Change { volume: name, number, action }) == :done
}

fn Node.space_freed(self) -> List<Int> {
  @moves().filter_map(record => if record.result is :moved(left) { left.freed } else { none })
}

fn span(first: Int, last: Int) -> List<Int> { List.filled_by(last - first + 1, at => first + at) }

// Node a has these volumes, and b is empty.
fn Pair.of(layouts: [List<Int>], marks: Marks) -> Pair {
  policy = Policy { min_yield: 0, batch_size: 8, timeout: 10 }
  Pair {
    a: Node.new(NodeName("a"), [NodeName("b")], store_of(layouts), marks, policy),
    b: Node.new(NodeName("b"), [NodeName("a")], Store.new(), Marks.of(100, 70, 85), policy),
  }
}

// While a hands over v0, with blocks 1 to 30, v1 is deleted and a comparison pins those blocks.
fn Pair.after_pinned_move() -> Pair {
  var pair = Pair.of([span(1, 30), span(101, 160)], Marks.of(100, 70, 85))
  pair.a.start_move(0)
  pair.talk(loses_news: true)
  pair.a.change(volume(1), :delete_volume)
  expect pair.a.ask(1, :compare(blocks(span(1, 30)))) is :pinned(_, _)
  pair.talk()
  expect pair.a.space_freed() == [0] and pair.a.store.used() == 30
  pair
}

test "a move's pinned blocks count as freed once the peer cancels" {
  var pair = Pair.after_pinned_move()
  for _ in 0..2 {
    _ = pair.a.ask(1, :cancel)
    expect pair.a.space_freed() == [30] and pair.a.store.used() == 0
  }
}

test "a pinned block that a write uses again doesn't count, even if it's then discarded" {
  var pair = Pair.after_pinned_move()
  pair.a.store.add_volume(volume(2), volume_of([300]))
  pair.a.change(volume(2), :write(0, BlockId(7)))
  pair.a.change(volume(2), :discard(0))
  _ = pair.a.ask(1, :cancel)
  expect pair.a.space_freed() == [29] and pair.a.store.used() == 0
}

test "pinned blocks that an arriving volume uses don't count, even if it's then deleted" {
  var pair = Pair.after_pinned_move()
  _ = pair.a.ask(1, :commit(Map.of_pairs([(volume(2), volume_of(span(1, 10)))])))
  expect pair.a.space_freed() == [20]
  pair.a.change(volume(2), :delete_volume)
  expect pair.a.space_freed() == [20] and pair.a.store.used() == 0
}
