// The simulated users of the volumes, one for each. They write and delete over the faulty network,
// and keep their own record of what was acknowledged, which the nodes are later checked against.
import random
import ./changes { Action, Change, Outcome }
import ./cluster { Cluster }
import ./ids { BlockId, NodeName, Tick, VolumeName }
import ./protocol { Message }
import ./store { Layout }

pub data Workload { changes: u32 = 0, deletions: u32 = 0 }

// What the nodes have answered.
pub data Tally { writes: Int = 0, discards: Int = 0, deletions: Int = 0, refused: Int = 0 }

type Client {
  server: NodeName,  // where it last heard that its volume is
  layout: Layout,
  waiting: Deque<Action> = Deque(),
  number: Int = 1,  // of the first change that's waiting
}

pub type Clients {
  rng: random.Rng,
  changes: Int,
  stops_at: Tick,
  clients: Map<VolumeName, Client>,
  in_use: List<VolumeName>,  // the volumes whose deletion hasn't been asked for
  deletions: Map<Tick, List<VolumeName>>,
  send_at: Map<VolumeName, Tick> = Map(),  // for each client that has a change waiting
  issued: Int = 0,
  pub readonly tally: Tally = Tally {},
}

pub fn Clients.new(
  take rng: random.Rng,
  cluster: Cluster,
  workload: Workload,
  stops_at: Tick,
) -> Clients {
  require stops_at > 0

  var clients = Map<VolumeName, Client>(), deletions = Map<Tick, List<VolumeName>>()
  for server, machine in cluster.nodes {
    for name, blocks in machine.volumes {
      clients[name] = Client { server, layout: blocks.map(block => some(block)) }
    }
  }

  in_use = clients.keys()
  for name in rng.sample(in_use, min(Int(workload.deletions), in_use.size)) {
    deletions.get_or_insert(rng.below(stops_at), []).push(name)
  }

  Clients { rng, changes: workload.changes, stops_at, clients, in_use, deletions }
}

pub fn Clients.are_done(self, now: Tick) -> Bool { now >= @stops_at and @send_at.is_empty() }

// What each volume that still exists should hold.
pub fn Clients.expected(self) -> Map<VolumeName, Layout> {
  Map.of_pairs(@clients.map((name, client) => (name, client.layout)))
}

// Returns the changes to send now, both new ones and retries.
pub fn Clients.tick(edit self, now: Tick, timeout: Tick) -> List<Message> {
  claim every message in result { message is :change(_, _) }

  if now < @stops_at { @issue(now) }

  var messages = List<Message>()
  for volume, edit due in @send_at {
    if now < due { continue }
    client = @clients[volume]
    change = Change { volume, number: client.number, action: client.waiting[0] }
    messages.push(:change(client.server, change))
    due = now + timeout
  }

  messages
}

pub fn Clients.hear(edit self, from: NodeName, change: Change, outcome: Outcome, now: Tick) {
  name = change.volume
  edit client = @clients.get(name) else return
  if change.number != client.number or from != client.server { return }

  @send_at[name] = now
  match outcome {
    :moved_to(server) => {
      client.server = server
      return
    }
    :no_space => @tally.refused += 1
    :done => match change.action {
      :write(slot, block) => {
        client.layout[slot] = block
        @tally.writes += 1
      }
      :discard(slot) => {
        client.layout[slot] = none
        @tally.discards += 1
      }
      :delete_volume => @tally.deletions += 1
    }
  }

  client.number += 1
  client.waiting.pop_front()
  if client.waiting.is_empty() { @send_at.swap_remove(name) }
  if change.action is :delete_volume { @clients.swap_remove(name) }
}

// Changes are spread evenly over the run, and each goes to a random volume.
fn Clients.issue(edit self, now: Tick) {
  due = i128(@changes) * (now + 1) / @stops_at
  while @issued < due {
    name = @rng.choice(@in_use) else break
    @issued += 1
    @enqueue(name, @random_action(name), now)
  }

  doomed = @deletions.swap_remove(now) else return
  for name in doomed { @enqueue(name, :delete_volume, now) }
  @in_use.retain(name => not doomed.has(name))
}

fn Clients.enqueue(edit self, name: VolumeName, action: Action, now: Tick) {
  @clients[name].waiting.push_back(action)
  if not @send_at.has(name) { @send_at[name] = now }
}

// Of five changes, one is a discard, one copies a slot of any volume, and three write new contents.
fn Clients.random_action(edit self, name: VolumeName) -> Action {
  slot = @rng.below(@clients[name].layout.size)
  contents: BlockId? = match @rng.below(5) {
    0 => none
    1 => {
      original = @clients[@in_use[@rng.below(@in_use.size)]].layout
      original[@rng.below(original.size)]
    }
    else => BlockId(-@issued)  // A cluster starts with no negative identifiers.
  }

  if contents is some(block) { :write(slot, block) } else { :discard(slot) }
}
