// Runs the nodes, their clients and the network together, one tick at a time.
import random
import ./agreement
import ./audit { Finding }
import ./clients { Clients, Workload }
import ./cluster { Cluster, Machine }
import ./cohesion
import ./ids { NodeName, Percent, Tick, VolumeName }
import ./marks { Marks }
import ./network { Faults, Network }
import ./node { Node }
import ./ownership
import ./placement { Rules }
import ./planner { Candidate }
import ./protocol { Message }
import ./source { MoveRecord, Policy }
import ./store { Store, Volume }
import ./transfer { BatchSize }
import ./window { Window }

pub type Ticks = u32 where it >= 1

pub data Settings {
  full: Percent,
  target: Percent,
  min_yield: Percent,
  batch_size: BatchSize = 64,
  seed: Int = 1,
  ticks: Ticks = 1,  // how long clients make changes, and the network has faults
  workload: Workload = Workload {},
  faults: Faults = Faults {},
  window: Window = Window {},
} where target < full

pub type Obstacle = out_of_time | held_by_rules | no_move

pub type Simulation {
  pub readonly nodes: Map<NodeName, Node>,
  pub readonly used_at_start: Map<NodeName, Int>,
  pub readonly network: Network,
  pub readonly clients: Clients,
  pub readonly now: Tick = 0,
  pub readonly overhead_bytes: Int = 0,
  timeout: Tick,
  window: Window,
  pub readonly rules: Frozen<Rules>,
  homes: Map<VolumeName, NodeName>,  // where the volumes started
}
  // Every pin has a source that will end its move.
  claim agreement.holds(@nodes, @network)

  // Each volume has exactly one owner until it's deleted, and none after that.
  claim ownership.holds(@nodes, @network)
  claim every method { ownership.accounts_for_all(@nodes, old @nodes) }

  // Every node has the file's rules, and no node stores two volumes that they keep apart.
  claim every name: NodeName {
    if @nodes.get(name) is some(node) {
      identical(node.destination.rules, @rules) and every a: VolumeName, b: VolumeName {
        not (node.store.volumes.has(a)
          and node.store.volumes.has(b)
          and @rules.value.are_apart(a, b))
      }
    }
  }
  claim every method { identical(@rules, old @rules) }

  // What remains of a joined set has one owner, and a volume that has to stay never gets another.
  claim cohesion.holds(@nodes, @rules.value)
  claim every method { cohesion.have_stayed(@nodes, old @nodes, @rules.value) }

  // Every node knows when the window closes, and after that tick no volume gets another owner.
  claim every name: NodeName {
    if @nodes.get(name) is some(node) { node.source.policy.window == @window }
  }
  claim every method { @window == old @window and @now >= old @now }
  claim every method {
    if @window.closes_at is some(last) and old @now > last {
      ownership.has_no_new_owner(@nodes, old @nodes)
    }
  }

pub fn Simulation.new(cluster: Cluster, settings: Settings) -> Simulation {
  proved require cluster.has_unique_volumes()
    and cluster.starts_apart()
    and cluster.starts_together()
  claim identical(result.rules.value, cluster.rules) and result.window == settings.window
  claim every name: NodeName, volume: VolumeName {
    (ownership.owned(result.nodes, name, volume) is not none) == cluster.places(volume, name)
  }

  names = cluster.nodes.keys()
  timeout = settings.faults.timeout()
  rules = Frozen.of(cluster.rules)
  policy = Policy {
    min_yield: settings.min_yield,
    batch_size: settings.batch_size,
    timeout,
    rules,
    window: settings.window,
  }

  var nodes = Map<NodeName, Node>(), used_at_start = Map<NodeName, Int>()
  for name, machine in cluster.nodes {
    invariant agreement.are_new(nodes)
    invariant every done: NodeName {
      nodes.has(done) == (cluster.nodes.has(done) and not _rest.has(done))
    }

    invariant every done: NodeName, volume: VolumeName {
      if nodes.get(done) is some(node) {
        node.store.volumes.has(volume) == cluster.places(volume, done)
      }
    }

    invariant every done: NodeName {
      if nodes.get(done) is some(node) {
        identical(node.destination.rules, rules) and node.source.policy.window == settings.window
      }
    }

    store = store_of(machine)
    used_at_start[name] = store.used()
    marks = Marks.of(machine.capacity, settings.target, settings.full)
    nodes[name] = Node.new(name, names.filter(peer => peer != name), store, marks, policy)
  }

  network = Network.new(random.stream(settings.seed, 0), names, settings.faults, settings.ticks)
  clients = Clients.new(random.stream(settings.seed, 1), cluster, settings.workload, settings.ticks)
  Simulation {
    nodes,
    used_at_start,
    network,
    clients,
    timeout,
    window: settings.window,
    rules,
    homes: cluster.homes(),
  }
}

fn store_of(machine: Machine) -> Store {
  claim result.pins.is_empty()
  claim every volume: VolumeName { result.volumes.has(volume) == machine.volumes.has(volume) }

  var store = Store.new()
  for volume, blocks in machine.volumes {
    store.add_volume(volume, Volume { layout: blocks.map(block => some(block)) })
  }

  store
}

// Runs until every change has been answered and the moves have settled. `observe` is shown each
// message as it's sent, before the network can lose it.
pub fn Simulation.run(edit self, observe: fn(Simulation, Message)) {
  claim every _, node in @nodes { node.is_tidy() }
  claim ownership.has_no_stale_copies(@nodes)

  while not @clients.are_done(@now) {
    for position in 0..@nodes.size { @watch_space(position) }
    for message in @clients.tick(@now, @timeout) { @send(message, observe) }
    @step(observe)
  }

  @settle(observe)
}

// Lets running moves end, and then gives each full node a turn, until none can free any more. That
// ends, because each move now shrinks a full node and can't fill another. Once the window has
// closed, a turn does nothing.
pub fn Simulation.settle(edit self, observe: fn(Simulation, Message)) {
  claim every _, node in @nodes { node.is_tidy() }
  claim ownership.has_no_stale_copies(@nodes)

  @drain(observe)
  loop {
    var has_freed = false
    for name in @nodes.keys() {
      if not @nodes[name].is_full() { continue }
      used = @nodes[name].store.used()
      @start_move(name)
      @drain(observe)
      if @nodes[name].store.used() < used { has_freed = true }
    }

    if not has_freed { return }
  }
}

// Every move that was planned, in the order of the report.
pub fn Simulation.moves(self) -> List<MoveRecord> {
  var records = List<MoveRecord>()
  for _, node in @nodes { records.append(node.moves()) }
  records.sorted_by(record => record.reported_at)
}

// Why a node has ended full.
pub fn Simulation.obstacle(self, name: NodeName) -> Obstacle {
  // If the window is still open, the node has just made this very choice, and found no move.
  if not @window.is_open(@now) and @would_find_move(name, @rules.value) { return :out_of_time }
  if not @rules.value.is_empty() and @would_find_move(name, Rules.of([])) { return :held_by_rules }
  :no_move
}

// This is for the report, so it reads the peers directly, and sends and pins nothing.
fn Simulation.would_find_move(self, name: NodeName, rules: Rules) -> Bool {
  node = @nodes[name]
  own = Set.of(node.store.counts.blocks())
  candidates = @nodes.keys().filter(other => other != name).map(other => {
    peer = @nodes[other]
    Candidate {
      node: other,
      blocks: own.filter(block => peer.store.has(block)),
      room: peer.destination.room(peer.store, peer.marks),
      residents: peer.destination.residents(peer.store),
    }
  })

  planner.plan(node.store, candidates, node.source.goal(node.store), rules) is not none
}

pub fn Simulation.findings(self) -> List<Finding> {
  audit.findings(@nodes, @clients.expected()) + audit.broken_rules(@nodes, @rules.value, @homes)
}

fn Simulation.drain(edit self, observe: fn(Simulation, Message)) {
  claim every _, node in @nodes { node.is_tidy() }
  claim ownership.has_no_stale_copies(@nodes)

  while not (@network.is_empty() and @nodes.all((_, node) => node.source.is_settled())) {
    @step(observe)
  }

  prove every name, node in @nodes { node.is_tidy() } by {
    agreement.settles_tidily(@nodes, @network, name)
  }
}

fn Simulation.step(edit self, observe: fn(Simulation, Message)) {
  while @network.receive(@now) is some(message) {
    if @deliver(message) is some(answer) { @send(answer, observe) }
  }

  for position in 0..@nodes.size {
    for request in @tick(position) { @send(request, observe) }
  }

  @now += 1
}

fn Simulation.watch_space(edit self, position: Int) {
  claim ownership.are_unchanged(@nodes, old @nodes)

  @nodes.value_at(position).watch_space(@now)
  proof agreement.after_acting_alone(@nodes, old @nodes, (old @nodes).key_at(position))
  proof ownership.after_acting_alone(@nodes, old @nodes, (old @nodes).key_at(position))
  proof cohesion.after_step(@nodes, old @nodes, (old @nodes).key_at(position), @rules.value)
}

fn Simulation.start_move(edit self, name: NodeName) {
  claim ownership.are_unchanged(@nodes, old @nodes)

  @nodes[name].start_move(@now)
  proof agreement.after_acting_alone(@nodes, old @nodes, name)
  proof ownership.after_acting_alone(@nodes, old @nodes, name)
  proof cohesion.after_step(@nodes, old @nodes, name, @rules.value)
}

fn Simulation.tick(edit self, position: Int) -> List<Message> {
  claim every request in result {
    agreement.allows(@nodes, request) and ownership.allows(@nodes, request)
  }

  claim every request in result { @window.allows(request, @now) }
  claim ownership.are_unchanged(@nodes, old @nodes)

  requests = @nodes.value_at(position).tick(@now)
  proof agreement.after_acting_alone(@nodes, old @nodes, (old @nodes).key_at(position))
  proof ownership.after_acting_alone(@nodes, old @nodes, (old @nodes).key_at(position))
  proof cohesion.after_step(@nodes, old @nodes, (old @nodes).key_at(position), @rules.value)
  requests
}

fn Simulation.deliver(edit self, message: Message) -> Message? {
  proved require agreement.allows(@nodes, message) and ownership.allows(@nodes, message)
  claim if result is some(answer) {
    agreement.allows(@nodes, answer) and ownership.allows(@nodes, answer)
  }

  claim result is not some(:request(_, _, _))
  claim ownership.is_faithful(@nodes, old @nodes, message, result)

  answer: Message? = match message {
    :request(node, _, _) | :change(node, _) => @nodes[node].receive(message, @now)
    :reply(_, tag, _) => @nodes[tag.move.source].receive(message, @now)
    :outcome(node, change, outcome) => {
      @clients.hear(node, change, outcome, @now)
      none
    }
  }

  proof if message.receiver() is some(name) {
    agreement.after_receiving(@nodes, old @nodes, name, message, answer)
    ownership.after_receiving(@nodes, old @nodes, name, message, answer)
    cohesion.after_step(@nodes, old @nodes, name, @rules.value)
  }

  answer
}

fn Simulation.send(edit self, take message: Message, observe: fn(Simulation, Message)) {
  proved require agreement.allows(@nodes, message) and ownership.allows(@nodes, message)
  proved require @window.allows(message, @now)
  claim identical(@nodes, old @nodes) and @now == old @now

  observe(self, message)
  @overhead_bytes += message.overhead_bytes()
  @network.send(message, @now)
}
