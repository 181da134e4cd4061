import ./generator { Shape }
import ./helpers { rule, volume }
import ./ids { BlockId, MoveId }
import ./protocol { Reply, Request, Tag }
import ./report
import ./samples { late_freeing, replicated, rivals, twins }
import ./savings

// Each of these watches sees every message of a run, and keeps the books for one rule.

// A node keeps each block that it has claimed, until it says that the move has ended.
type PinWatch { claimed: Map<(NodeName, MoveId), Set<BlockId>> = Map() }

fn PinWatch.see(edit self, simulation: Simulation, message: Message) {
  match message {
    :reply(name, tag, :pinned(blocks, _, _)) =>
      @claimed.get_or_insert((name, tag.move), Set()).extend(blocks)
    :reply(name, tag, :ended(_)) => _ = @claimed.swap_remove((name, tag.move))
    else => {}
  }

  for (node, _), blocks in @claimed {
    store = simulation.nodes[node].store
    expect blocks.all(block => store.has(block))
  }
}

// A source sends only blocks that it has and that its peer has said it lacks, and counts them all.
type SendWatch {
  compared: Map<Tag, List<BlockId>> = Map(),
  lacked: Set<(NodeName, MoveId, BlockId)> = Set(),  // and not sent since
  blocks_sent: Map<MoveId, Int> = Map(),
}

fn SendWatch.see(edit self, simulation: Simulation, message: Message) {
  match message {
    :request(_, tag, :compare(blocks)) => @compared[tag] = blocks
    :reply(name, tag, :pinned(blocks, _, _)) => if @compared.get(tag) is some(asked) {
      for block in Set.of(asked).difference(Set.of(blocks)) { @lacked.add((name, tag.move, block)) }
    }
    :request(node, tag, :store(blocks)) => for block in blocks {
      @blocks_sent.increment(tag.move)
      was_lacked = @lacked.swap_remove((node, tag.move, block))
      expect was_lacked and simulation.nodes[tag.move.source].store.has(block)
    }
    else => {}
  }
}

fn SendWatch.check_moves(self, simulation: Simulation) {
  senders = simulation.moves().filter(record => record.blocks_sent > 0)
  expect Map.of(senders, record => (record.move, record.blocks_sent)) == @blocks_sent
}

// No node is overfilled, and a move runs out of room only if it asked for more than there was.
type RoomWatch {
  used: Map<NodeName, Int> = Map(),
  asked: Map<Tag, Request> = Map(),                    // just those that need room
  lacked_room: Map<(NodeName, MoveId), Bool> = Map(),  // when the node first said the move ended
}

fn RoomWatch.see(edit self, simulation: Simulation, message: Message) {
  match message {
    :request(_, tag, request) if request is :reserve(_, _, _) | :store(_) => @asked[tag] = request
    :reply(name, _, :pinned(_, _, _)) => {
      node = simulation.nodes[name]
      expect not node.is_full() or node.store.used() <= @used[name]
    }
    :reply(name, tag, :ended(_)) => {
      lacks_room = @lacks_room(simulation.nodes[name], tag)
      _ = @lacked_room.get_or_insert((name, tag.move), lacks_room)
    }
    else => {}
  }

  for name, node in simulation.nodes {
    expect node.store.used() <= node.marks.capacity
    @used[name] = node.store.used()
  }
}

// Whether the request asked for more room than the node had when it was last seen.
fn RoomWatch.lacks_room(self, node: Node, tag: Tag) -> Bool {
  (wanted, limit) = match @asked.get(tag) {
    some(:reserve(count, :target, _)) => (count, node.marks.target)
    some(:reserve(count, :last_resort, _)) => (count, node.marks.full - 1)
    some(:store(blocks)) => (blocks.size, node.marks.full - 1)
    else => return false
  }

  promised = node.destination.reserved.values().sum(promise => promise.room)
  wanted > 0 and @used[node.name] + promised + wanted > limit
}

fn RoomWatch.check_moves(self, simulation: Simulation) {
  for record in simulation.moves() {
    expect record.result != :canceled(:no_room)
      or @lacked_room[(record.plan.destination, record.move)]
  }
}

// Writes that waited past the window show in the report: by the tick of a move that was made, or
// else by a line of their own.
type HoldWatch {
  holding: Set<NodeName> = Set(),  // the nodes that are making writes wait

  // When each was last seen to have stopped. That's exact for a canceled move, which sends a
  // cancel.
  released_at: Map<NodeName, Tick> = Map(),
}

fn HoldWatch.see(edit self, simulation: Simulation) {
  for name, node in simulation.nodes {
    if node.store.volumes.any((stored, _) => node.source.holds(stored)) {
      @holding.add(name)
    } else if @holding.swap_remove(name) {
      @released_at[name] = simulation.now
    }
  }
}

fn HoldWatch.check_report(self, simulation: Simulation, stop: Tick) {
  var expected = List<Text>()
  for record in simulation.moves() {
    last = simulation.nodes[record.move.source].source.history.last()
    if last?.move != record.move or record.result is :moved(_) { continue }
    if @released_at.get(record.move.source) is some(tick) and tick > stop {
      expected.push("  its volumes took no writes until tick {tick}")
    }
  }

  lines = report.report(simulation, [], false).lines()
  expect lines.filter(line => line.contains("took no writes")).map(line => "{line}") == expected
}

// The placement rules, read from a cluster's text without the program's help.
type PlainRules {
  staying: List<VolumeName>,
  sets: List<Set<VolumeName>>,  // A volume that's joined to no other is a set by itself.
  apart: List<List<VolumeName>>,
}

fn PlainRules.of(text: Str) -> PlainRules {
  var sets = words_after("volume", text).map(words => Set.of(words[..1]))
  for names in words_after("together", text) {
    linked = Set.of(sets.filter(set => set.has_any(Set.of(names))).flat_map(set => set.keys()))
    sets = sets.filter(set => not set.has_any(linked)) + [linked]
  }

  staying = words_after("stay", text).flat_map(names => names)
  PlainRules { staying, sets, apart: words_after("apart", text) }
}

fn words_after(keyword: Str, text: Str) -> List<List<VolumeName>> {
  lines = text.lines().filter(line => line.words().first() == keyword)
  lines.map(line => line.words().list()[1..].map(word => VolumeName(word)))
}

fn PlainRules.see(self, simulation: Simulation, message: Message) {
  for _, node in simulation.nodes {
    for names in @apart {
      expect names.count(name => node.store.volumes.has(name)) <= 1
    }
  }

  :request(_, _, :commit(moving)) = message else return
  expect not @staying.any(name => moving.has(name))
  for set in @sets {
    if not set.any(name => moving.has(name)) { continue }
    expect set.all(
      name => moving.has(name) or simulation.nodes.any((_, node) => node.deleted.has(name))
    )
  }
}

// Whether one set could make an allowed move by itself, between these nodes of a settled cluster.
fn PlainRules.allow_a_move(self, from: Node, to: Node, min_yield: Percent) -> Bool {
  @sets.any(set => {
    group = set.filter(name => from.store.volumes.has(name))
    clashes = @apart.any(names => {
      names.any(name => group.has(name)) and names.any(name => to.store.volumes.has(name))
    })

    if group.is_empty() or clashes or @staying.any(name => group.has(name)) { return false }
    freed = savings.predicted(from.store, group).size
    sent = savings.blocks_inside(from.store, group).count(block => not to.store.has(block))
    fits = sent == 0 or to.store.used() + sent < to.marks.full
    fits and freed > 0 and freed * 100 >= sent * min_yield
  })
}

fn watched_run(cluster_text: Str, settings: Settings) -> Simulation {
  rules = PlainRules.of(cluster_text)
  var simulation = Simulation.new(cluster.parse(cluster_text), settings)
  var pins = PinWatch {}, sends = SendWatch {}, room = RoomWatch {}, holds = HoldWatch {}
  simulation.run((state, message) => {
    pins.see(state, message)
    sends.see(state, message)
    room.see(state, message)
    holds.see(state)
    rules.see(state, message)
  })

  expect simulation.findings() == []
  sends.check_moves(simulation)
  room.check_moves(simulation)
  if settings.window.closes_at is some(stop) { holds.check_report(simulation, stop) }

  for record in simulation.moves() {
    plan = record.plan
    expect plan.savings > 0 and plan.savings * 100 >= plan.to_send * settings.min_yield
    expect record.result != :canceled(:breaks_rule) or record.blocks_sent == 0
  }

  for name, node in simulation.nodes {
    if not node.is_full() { continue }
    if settings.window.closes_at is not none and simulation.obstacle(name) is :out_of_time {
      continue
    }

    for other, peer in simulation.nodes {
      expect other == name or not rules.allow_a_move(node, peer, settings.min_yield)
    }
  }

  simulation
}

const defaults = Settings { full: 85, target: 70, min_yield: 10 }

// A run in small batches, with many repeated and late messages.
fn storm(seed: Int, loss: Percent, changes: Int, deletions: Int) -> Settings {
  Settings {
    ..defaults,
    batch_size: 2,
    seed,
    ticks: 600,
    workload: Workload { changes: u32(changes), deletions: u32(deletions) },
    faults: Faults { max_delay: 3, loss, duplicates: 20, late: 10, outages: 2 },
  }
}

// Generated inputs seldom make runs that are this busy, so it also checks that the hard cases
// arose.
test "the rules hold through storms of faults and changes" {
  set_time_limit(120s)
  var seen = Set<Text>()
  for seed in 0..150 {
    usual = storm(seed, loss: seed % 5 * 10, changes: 200, deletions: seed % 7)
    faults = Faults { ..usual.faults, max_delay: 2, outages: 3 }
    settings = Settings { ..usual, full: 78, batch_size: 3, ticks: 800, faults }
    simulation =
      watched_run(generator.generate(Shape { nodes: 4, volumes: 6, blocks: 12, seed }), settings)

    if simulation.clients.tally.refused > 0 { seen.add("refused write") }
    var moved = Set<ids.VolumeName>()
    for record in simulation.moves() {
      match record.result {
        :canceled(reason) => seen.add(reason.name)
        :moved(departure) => {
          if departure.volumes.size < record.plan.group.size { seen.add("group shrank") }
          if departure.volumes.any(name => moved.has(name)) { seen.add("moved twice") }
          moved.extend(departure.volumes)
        }
      }
    }
  }

  expect seen.keys().sorted()
    == ["group shrank", "moved twice", "no_answer", "no_room", "refused write", "volumes_deleted"]
}

type Few = u16 where 1 <= it <= 6

test "any settings settle, with the rules intact" (
  shape: (Few, Few, Few),
  marks: (Percent, Percent, Percent),
  chances: (Percent, Percent, Percent),
  amounts: (Few, Few, Few, u8),
  seed: Int,
) {
  (nodes, volumes, blocks) = shape
  (loss, duplicates, late) = chances
  (max_delay, batch_size, events, changes) = amounts
  target = min(min(marks.0, marks.1), 99)
  settings = Settings {
    full: max(max(marks.0, marks.1), target + 1),
    target,
    min_yield: marks.2,
    batch_size,
    seed,
    ticks: 150,
    workload: Workload { changes, deletions: events - 1 },
    faults: Faults { max_delay, loss, duplicates, late, outages: events - 1 },
  }

  _ = watched_run(generator.generate(Shape { nodes, volumes, blocks, seed }), settings)
}

test "undisturbed moves do just what was predicted, and the space adds up" {
  shape = Shape { nodes: 5, volumes: 9, blocks: 20, seed: each(0..30) }
  var simulation = Simulation.new(cluster.parse(generator.generate(shape)), defaults)
  simulation.settle((state, message) => {
    if message is :request(node, _, :store(blocks)) {
      expect not blocks.any(block => state.nodes[node].store.has(block))
    }
  })

  var used = copy simulation.used_at_start
  expect simulation.moves().size > 0 and simulation.findings() == []
  for record in simulation.moves() {
    expect record.result is :moved(departure) and departure.freed == record.plan.savings
    expect record.blocks_sent == record.plan.to_send
    used[record.move.source] -= record.plan.savings
    used[record.plan.destination] += record.blocks_sent
  }

  for name, node in simulation.nodes { expect node.store.used() == used[name] }
}

fn blocks_on_both(simulation: Simulation) -> Set<BlockId> {
  [first, second] = simulation.nodes.values() else panic("expected two nodes")
  Set.of(first.store.counts.blocks().filter(block => second.store.has(block)))
}

test "sharing lost is the blocks that a move turned from one copy into two" {
  shape = Shape { nodes: 2, volumes: 9, blocks: 40, seed: each(0..20) }
  settings = Settings { ..defaults, batch_size: 2 }
  var pair = cluster.parse(generator.generate(shape))
  pair.nodes.value_at(1).capacity *= 2  // so that there's always room for a move
  before = Simulation.new(pair, settings)
  var after = copy before
  after.settle((_, _) => {})
  expect after.moves() is [record]
    and record.result is :moved(departure)
    and departure.sharing_lost == blocks_on_both(after).difference(blocks_on_both(before)).size
}

test "of two sources that choose the same room at once, one gets it and the other goes elsewhere" {
  simulation = watched_run(
    """
      node a 10
      volume x 1-9
      node b 10
      volume y 11-19
      node c 20
      node d 15
      """,
    defaults,
  )

  expect simulation.moves().map(record => ("{record.plan.destination}", record.result is :moved(_)))
    == [("c", false), ("c", true), ("d", true)]
}

test "a node that's still full after one move makes another" {
  text = "node a 100\nvolume x 1-10\nvolume y 11-20\nvolume z 21-100\nnode b 15\nnode c 15"
  var simulation = Simulation.new(cluster.parse(text), defaults)
  simulation.settle((_, _) => {})
  expect simulation.nodes.map((_, node) => node.store.used()) == [80, 10, 10]
}

test "two full nodes with the same blocks end with one copy, whatever the seed" {
  faults = Faults { max_delay: 5, loss: each(10, 50), duplicates: 5, late: 2, outages: 1 }
  simulation = watched_run(twins, Settings { ..defaults, seed: each(0..50), ticks: 1000, faults })
  expect simulation.nodes.map((_, node) => node.store.volumes.size).sorted() == [0, 2]
  expect simulation.moves().all(record => record.blocks_sent == 0)
}

test "between full nodes, no repeated or late message ends a move that needs no room" {
  set_time_limit(120s)
  text = "node a 10\nvolume x 1-3\nvolume p 11-16\nnode b 10\nvolume y 1-3\nvolume q 21-26"
  faults = Faults { max_delay: 5, loss: 30, duplicates: 80, late: 40 }
  simulation = watched_run(text, Settings { ..defaults, seed: each(0..200), ticks: 500, faults })
  expect simulation.moves().any(record => record.result is :moved(_))
}

// Nodes a, b and c are full, and have many blocks in common. The others are at their targets.
const three_full_nodes = """
  node a 40
  volume a1 1-6
  volume a2 7-12
  volume a3 101-124
  node b 40
  volume b1 1-6
  volume b2 13-18
  volume b3 201-224
  node c 40
  volume c1 7-12
  volume c2 13-18
  volume c3 301-324
  node d 60
  volume d1 401-442
  node e 60
  volume e1 1-3 501-539
  """

test "the rules hold through storms when several sources need a last resort at once" {
  set_time_limit(120s)
  var seen = Set<Text>()
  for seed in 0..100 {
    settings = storm(seed, loss: seed % 4 * 10, changes: seed % 5 * 10, deletions: seed % 3)
    for record in watched_run(three_full_nodes, settings).moves() {
      if record.plan.limit is :target { continue }
      match record.result {
        :canceled(reason) => seen.add(reason.name)
        :moved(_) => seen.add(if record.blocks_sent == 0 { "nothing sent" } else { "sent" })
      }
    }
  }

  expect seen.keys().sorted() == ["no_answer", "no_room", "nothing sent", "sent", "volumes_deleted"]
}

test "full nodes that start together don't turn each other away until the clients stop" {
  text = "node b 100\nvolume x 1-90\nnode c 100\nvolume y 1-90"
  bystander = each("", "\nnode a 100\nvolume z 501-590", "\nnode d 100\nvolume z 501-590")
  simulation = watched_run(text + bystander, Settings { ..defaults, ticks: 1000 })
  expect simulation.moves() is [record] and record.result is :moved(_) and record.reported_at < 100
}

// main.tests reads this run's report. If the timing changes, both need a seed that still does this.
test "with seed 29, a peer has a group pinned just as its move finishes" {
  faults = Faults { max_delay: 2, loss: 10 }
  workload = Workload { deletions: 1 }
  settings = Settings { ..defaults, batch_size: 1, seed: 29, ticks: 1000, workload, faults }
  simulation = watched_run(late_freeing, settings)
  expect simulation.nodes[NodeName("a")].store.freed_late.map((_, freed) => freed.size) == [30]
}

test "the closing audit finds a rule that the nodes didn't keep" {
  var simulation = Simulation.new(cluster.parse("node a 1\nvolume v0 1\nnode b 9"), defaults)
  simulation.rules = Frozen.of(Rules.of([rule(:stay, [0])]))
  simulation.settle((_, _) => {})
  expect simulation.findings() == [:did_not_stay(volume(0))]
}

// Adds random rules that hold at the start.
fn with_rules(text: Str, seed: Int) -> Text {
  homes = cluster.parse(text).homes()
  var rng = random.new(seed), ruled = "{text}\nstay {homes.key_at(rng.below(homes.size))}\n"
  for _ in 0..10 {
    [a, b] = rng.sample(homes.keys(), 2) else panic("expected two volumes")
    ruled.add(if homes[a] == homes[b] { "together {a} {b}\n" } else { "apart {a} {b}\n" })
  }

  ruled
}

test "placement rules hold through storms, with several sources moving at once" {
  set_time_limit(120s)
  var seen = Set<Text>()
  for seed in 0..150 {
    text = if seed % 3 == 0 {
      generator.generate(Shape { nodes: 5, volumes: 6, blocks: 12, seed })
    } else {
      three_full_nodes + "\nnode f 40"
    }

    settings = storm(seed, loss: seed % 5 * 10, changes: seed % 4 * 30, deletions: seed % 7)
    simulation = watched_run(with_rules(text, seed), settings)
    for record in simulation.moves() {
      if record.result == :canceled(:breaks_rule) { seen.add("clash") }
      :moved(departure) = record.result else continue
      if departure.volumes.all(name => simulation.rules.value.leader(name) == name) { continue }
      seen.add(
        if departure.volumes.size < record.plan.group.size { "set shrank" } else { "set moved" }
      )
    }
  }

  expect seen.keys().sorted() == ["clash", "set moved", "set shrank"]
}

fn volumes_on(simulation: Simulation, node: Str) -> List<Text> {
  simulation.nodes[NodeName(node)].store.volumes.map((name, _) => "{name}")
}

test "of two volumes that are kept apart, just one gets the node that both want, whatever the seed" {
  set_time_limit(120s)
  faults = Faults { max_delay: 5, loss: each(10, 50), duplicates: 20, late: 10, outages: 1 }
  settings = Settings { ..defaults, seed: each(0..25), ticks: 1000, faults }
  expect volumes_on(watched_run(rivals, settings), "c") is ["x"] | ["y"]

  roomier = watched_run(rivals + "node d 500", settings)
  expect (volumes_on(roomier, "c"), volumes_on(roomier, "d")) is (["x"], ["y"]) | (["y"], ["x"])
}

test "a database moves to its copy's node once the copy is deleted" {
  faults = Faults { max_delay: 5, loss: 10, duplicates: 5, late: 2, outages: 1 }
  workload = Workload { deletions: 1 }
  var endings = Set<List<Text>>()
  for seed in 0..30 {
    simulation =
      watched_run(replicated, Settings { ..defaults, seed, ticks: 1000, workload, faults })
    endings.add(volumes_on(simulation, "b"))
  }

  expect endings.keys().sorted() == [["copy"], ["db"]]
}

fn messages_of(text: Str, settings: Settings) -> List<(Tick, Message)> {
  var simulation = Simulation.new(cluster.parse(text), settings), sent = List<(Tick, Message)>()
  simulation.run((state, message) => sent.push((state.now, message)))
  sent
}

// Checks a run whose window closes at `stop`, against the messages of one that has no window.
fn stopped_run(
  text: Str,
  settings: Settings,
  stop: Tick,
  unstopped: [(Tick, Message)],
) -> Simulation {
  windowed = Settings { ..settings, window: Window { closes_at: stop } }
  sent = messages_of(text, windowed)
  expect sent.filter(((at, _)) => at < stop) == unstopped.filter(((at, _)) => at < stop)

  var committed_in_time = Set<MoveId>()
  for (at, message) in sent {
    match message {
      :request(_, _, request) => expect at < stop or request is :cancel
      :reply(_, tag, :ended(:committed)) if at <= stop => committed_in_time.add(tag.move)
      else => {}
    }
  }

  simulation = watched_run(text, windowed)
  for record in simulation.moves() {
    expect (record.result is :moved(_)) == committed_in_time.has(record.move)
    expect record.result is :moved(_) or record.reported_at <= stop
    expect record.result != :canceled(:out_of_time) or record.reported_at == stop
  }

  simulation
}

// Random ticks would seldom fall in a handover, so some are chosen to.
test "the rules hold through storms, wherever the window closes" {
  set_time_limit(120s)
  var seen = Set<Text>()
  for seed in 0..60 {
    text = with_rules(three_full_nodes + "\nnode f 40", seed)
    usual = storm(seed, loss: seed % 5 * 10, changes: seed % 4 * 30, deletions: seed % 3)
    settings = Settings { ..usual, ticks: 300 }
    unstopped = messages_of(text, settings)
    commits = unstopped.filter(((_, message)) => message is :request(_, _, :commit(_)))

    var rng = random.new(seed)
    for (near, _) in rng.sample(unstopped, 2) + rng.sample(commits, min(commits.size, 2)) {
      stop = near + rng.below(4)
      for record in stopped_run(text, settings, stop, unstopped).moves() {
        if record.reported_at > stop { seen.add("heard late") }
        if record.result != :canceled(:out_of_time) { continue }
        had_sent_commit = commits.any(((at, message)) => {
          at < stop and message is :request(_, tag, _) and tag.move == record.move
        })

        seen.add(if had_sent_commit { "commit canceled" } else { "copy canceled" })
      }
    }
  }

  expect seen.keys().sorted() == ["commit canceled", "copy canceled", "heard late"]
}
