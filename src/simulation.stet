// Runs the nodes, their clients and the network together, one tick at a time.
import random
import ./agreement
import ./audit { Finding }
import ./clients { Clients, Workload }
import ./cluster { Cluster }
import ./ids { NodeName, Percent, Tick }
import ./marks { Marks }
import ./network { Faults, Network }
import ./node { Node }
import ./protocol { Message }
import ./source { MoveRecord, Policy }
import ./store { Store, Volume }
import ./transfer { BatchSize }

pub type Ticks = u32 where it >= 1

pub data Settings {
  full: Percent,
  target: Percent,
  min_yield: Percent,
  batch_size: BatchSize = 64,
  seed: Int = 1,
  ticks: Ticks = 1,  // how long clients make changes, and the network has faults
  workload: Workload = Workload {},
  faults: Faults = Faults {},
} where target < full

pub type Simulation {
  pub readonly nodes: Map<NodeName, Node>,
  pub readonly used_at_start: Map<NodeName, Int>,
  pub readonly network: Network,
  pub readonly clients: Clients,
  pub readonly now: Tick = 0,
  pub readonly overhead_bytes: Int = 0,
  timeout: Tick,
}
  claim agreement.holds(@nodes, @network)

pub fn Simulation.new(cluster: Cluster, settings: Settings) -> Simulation {
  names = cluster.nodes.keys()
  timeout = settings.faults.timeout()
  policy = Policy { min_yield: settings.min_yield, batch_size: settings.batch_size, timeout }

  var nodes = Map<NodeName, Node>(), used_at_start = Map<NodeName, Int>()
  for name, machine in cluster.nodes {
    invariant agreement.are_new(nodes)

    var store = Store.new()
    for volume, blocks in machine.volumes {
      store.add_volume(volume, Volume { layout: blocks.map(block => some(block)) })
    }

    used_at_start[name] = store.used()
    marks = Marks.of(machine.capacity, settings.target, settings.full)
    nodes[name] = Node.new(name, names.filter(peer => peer != name), store, marks, policy)
  }

  network = Network.new(random.stream(settings.seed, 0), names, settings.faults, settings.ticks)
  clients = Clients.new(random.stream(settings.seed, 1), cluster, settings.workload, settings.ticks)
  Simulation { nodes, used_at_start, network, clients, timeout }
}

// Runs until every change has been answered and the moves have settled. `observe` is shown each
// message as it's sent, before the network can lose it.
pub fn Simulation.run(edit self, observe: fn(Simulation, Message)) {
  claim every _, node in @nodes { node.is_tidy() }

  while not @clients.are_done(@now) {
    for position in 0..@nodes.size { @watch_space(position) }
    for message in @clients.tick(@now, @timeout) { @send(message, observe) }
    @step(observe)
  }

  @settle(observe)
}

// Lets running moves end, and then gives each full node a turn, until none can free any more. That
// ends, because each move now shrinks a full node and can't fill another.
pub fn Simulation.settle(edit self, observe: fn(Simulation, Message)) {
  claim every _, node in @nodes { node.is_tidy() }

  @drain(observe)
  loop {
    var has_freed = false
    for name in @nodes.keys() {
      if not @nodes[name].is_full() { continue }
      used = @nodes[name].store.used()
      @start_move(name)
      @drain(observe)
      if @nodes[name].store.used() < used { has_freed = true }
    }

    if not has_freed { return }
  }
}

// Every move that was planned, in the order that they ended.
pub fn Simulation.moves(self) -> List<MoveRecord> {
  var records = List<MoveRecord>()
  for _, node in @nodes { records.extend(node.source.history) }
  records.sorted_by(record => record.ended_at)
}

pub fn Simulation.findings(self) -> List<Finding> { audit.findings(@nodes, @clients.expected()) }

fn Simulation.drain(edit self, observe: fn(Simulation, Message)) {
  claim every _, node in @nodes { node.is_tidy() }

  while not (@network.is_empty() and @nodes.all((_, node) => node.source.is_settled())) {
    @step(observe)
  }

  prove every name, node in @nodes { node.is_tidy() } by {
    agreement.settles_tidily(@nodes, @network, name)
  }
}

fn Simulation.step(edit self, observe: fn(Simulation, Message)) {
  while @network.receive(@now) is some(message) {
    if @deliver(message) is some(answer) { @send(answer, observe) }
  }

  for position in 0..@nodes.size {
    for request in @tick(position) { @send(request, observe) }
  }

  @now += 1
}

fn Simulation.watch_space(edit self, position: Int) { @nodes.value_at(position).watch_space(@now) }

fn Simulation.start_move(edit self, name: NodeName) { @nodes[name].start_move(@now) }

fn Simulation.tick(edit self, position: Int) -> List<Message> {
  claim every request in result { agreement.allows(@nodes, request) }

  @nodes.value_at(position).tick(@now)
}

fn Simulation.deliver(edit self, message: Message) -> Message? {
  proved require agreement.allows(@nodes, message)
  claim if result is some(answer) { agreement.allows(@nodes, answer) }

  match message {
    :request(node, _, _) | :change(node, _) => @nodes[node].receive(message, @now)
    :reply(_, tag, _) => @nodes[tag.move.source].receive(message, @now)
    :outcome(node, change, outcome) => {
      @clients.hear(node, change, outcome, @now)
      none
    }
  }
}

fn Simulation.send(edit self, take message: Message, observe: fn(Simulation, Message)) {
  proved require agreement.allows(@nodes, message)
  claim identical(@nodes, old @nodes)

  observe(self, message)
  @overhead_bytes += message.overhead_bytes()
  @network.send(message, @now)
}
