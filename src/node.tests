import ./changes { Action }
import ./helpers { layout_of, store_of, volume, volume_of }

// Node a is over its target, with v0 and v1. Node b has v2, and just enough room for v0.
type Pair { a: Node, b: Node, now: Tick = 0 }

fn Pair.new() -> Pair {
  marks = Marks { target: 3, full: 9, capacity: 10 }
  policy = Policy { min_yield: 0, batch_size: 8, timeout: 10 }
  var small = Store.new()
  small.add_volume(volume(2), volume_of([1]))
  Pair {
    a: Node.new(NodeName("a"), [NodeName("b")], store_of([[1, 2, 3], [4, 5, 6, 7]]), marks, policy),
    b: Node.new(NodeName("b"), [NodeName("a")], small, marks, policy),
  }
}

// Passes messages both ways for a while. It may lose each reply that tells a about a commit.
fn Pair.talk(edit self, loses_news: Bool = false) {
  for _ in 0..100 {
    @now += 1
    for request in @a.tick(@now) {
      reply = @b.receive(request, @now) else continue
      if not (loses_news and reply is :reply(_, _, :ended(:committed))) {
        _ = @a.receive(reply, @now)
      }
    }

    for request in @b.tick(@now) {
      if @a.receive(request, @now) is some(reply) { _ = @b.receive(reply, @now) }
    }
  }
}

fn first_change(number: Int, action: Action) -> Change {
  Change { volume: volume(number), number: 1, action }
}

test "a write waits during the handover, and is then sent to the new owner" {
  var pair = Pair.new()
  write = first_change(0, :write(0, BlockId(9)))
  pair.a.start_move(0)
  pair.talk(loses_news: true)
  expect pair.a.serve(write) is none
  pair.talk()
  expect pair.a.serve(write) == :moved_to(NodeName("b"))
  expect pair.b.serve(write) == :done
  expect pair.b.store.volumes[volume(0)].layout == layout_of([9, 2, 3])
}

test "a volume that moves back before its first move is confirmed isn't lost" {
  var pair = Pair.new()
  pair.a.start_move(0)
  pair.talk(loses_news: true)
  expect pair.a.serve(first_change(1, :delete_volume)) == :done
  expect pair.b.serve(first_change(2, :write(0, BlockId(9)))) == :done
  expect pair.b.serve(first_change(0, :write(0, BlockId(3)))) == :done
  expect pair.b.serve(Change { volume: volume(0), number: 2, action: :write(2, BlockId(1)) })
    == :done

  pair.b.start_move(pair.now)
  pair.talk(loses_news: true)
  expect pair.a.source.holds(volume(0)) and pair.b.source.holds(volume(0))
  pair.talk()
  expect pair.a.store.volumes[volume(0)].layout == layout_of([3, 2, 1])
  expect not pair.b.store.volumes.has(volume(0))
}

test "a repeated deletion is answered again" {
  var pair = Pair.new()
  for _ in 0..2 {
    expect pair.a.serve(first_change(0, :delete_volume)) == :done
  }
}

test "only a full node starts moves, and less often while it stays full" {
  policy = Policy { min_yield: 0, batch_size: 8, timeout: 1 }
  full = each(2, 3)
  marks = Marks { target: 1, full, capacity: 3 }
  var node = Node.new(NodeName("a"), [NodeName("b")], store_of([[1, 2]]), marks, policy)
  var surveys = List<Tick>()
  for now in 0..400 {
    node.watch_space(now)
    if node.tick(now) is [:request(peer, tag, _)] {
      surveys.push(now)
      _ = node.receive(:reply(peer, tag, :ended(:canceled)), now)
    }
  }

  if full == 2 {
    expect surveys == [0, 8, 24, 56, 120, 248, 376]
  } else {
    expect surveys.is_empty()
  }
}
