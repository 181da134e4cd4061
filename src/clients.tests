fn one_client(workload: Workload) -> Clients {
  Clients.new(random.new(1), cluster.parse("node a 9\nvolume v 1"), workload, 1)
}

fn Clients.sent(edit self, now: Tick) -> (NodeName, Change) {
  [:change(server, change)] = @tick(now, 10) else panic("expected one change")
  (server, change)
}

test "a change is repeated until it's answered, and follows its volume" {
  var clients = one_client(Workload { changes: 1 })
  (server, change) = clients.sent(0)
  expect clients.tick(9, 10).is_empty()
  expect clients.sent(10) == (server, change)
  clients.hear(server, change, :moved_to(NodeName("b")), 11)
  clients.hear(server, change, :moved_to(NodeName("c")), 11)  // It's no longer asking that node.
  expect clients.sent(11) == (NodeName("b"), change) and not clients.are_done(11)
  for _ in 0..2 { clients.hear(NodeName("b"), change, :done, 12) }
  expect clients.are_done(12) and clients.tally.writes + clients.tally.discards == 1
}

test "the record has just the changes that were done" {
  var clients = one_client(Workload { changes: 30 }), contents: BlockId? = BlockId(1)
  for now in 0..30 {
    (server, change) = clients.sent(now)
    is_done = now % 3 > 0
    clients.hear(server, change, if is_done { :done } else { :no_space }, now)
    if is_done {
      contents = if change.action is :write(_, block) { block } else { none }
    }

    expect change.number == now + 1 and clients.expected()[change.volume] == [contents]
  }

  expect clients.are_done(30) and clients.tally.refused == 10
}

test "a volume is deleted once, however many deletions are wanted" {
  var clients = one_client(Workload { deletions: 5 })
  (server, change) = clients.sent(0)
  for _ in 0..2 { clients.hear(server, change, :done, 1) }
  expect clients.expected().is_empty() and clients.tally == Tally { deletions: 1 }
  expect clients.are_done(1)
}
