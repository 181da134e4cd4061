// What's always true between the nodes and the messages on their way, whatever the network does.
// The simulation proves its claims about the whole cluster from these. None of it runs.
import ./ids { BlockId, MoveId, NodeName }
import ./network { Network }
import ./node { Node }
import ./protocol { Ending, Message }
import ./store

pub type Nodes = Map<NodeName, Node>

pub spec fn holds(nodes: Nodes, network: Network) -> Bool {
  are_named(nodes)
    and will_release_all(nodes)
    and every message: Message { not network.carries(message) or allows(nodes, message) }
}

pub spec fn are_new(nodes: Nodes) -> Bool {
  every name: NodeName {
    if nodes.get(name) is some(node) {
      node.name == name and node.store.pins.is_empty() and node.is_new()
    }
  }
}

pub spec fn are_named(nodes: Nodes) -> Bool {
  every name: NodeName {
    if nodes.get(name) is some(node) { node.name == name }
  }
}

// Whatever a node keeps for a move, that move's source still has to end it there.
spec fn will_release_all(nodes: Nodes) -> Bool {
  every name: NodeName, move: MoveId {
    if nodes.get(name) is some(node) and node.keeps_space_for(move) { will_end(nodes, name, move) }
  }
}

// Whether the message does no harm, however late or often it arrives.
pub spec fn allows(nodes: Nodes, message: Message) -> Bool {
  match message {
    :request(to, tag, _) =>
      will_end(nodes, to, tag.move) or ending_at(nodes, to, tag.move) is not none
    :reply(from, tag, :ended(ending)) => ending_at(nodes, from, tag.move) == ending
    else => true
  }
}

spec fn will_end(nodes: Nodes, peer: NodeName, move: MoveId) -> Bool {
  nodes.get(move.source) is some(node) and node.source.has_to_end(peer, move)
}

pub spec fn ending_at(nodes: Nodes, peer: NodeName, move: MoveId) -> Ending? {
  if nodes.get(peer) is some(node) { node.destination.ended.get(move) } else { none }
}

pub spec fn differs_only_at(nodes: Nodes, before: Nodes, name: NodeName) -> Bool {
  nodes.has(name) and before.has(name) and every other: NodeName {
    other == name or identical(nodes.get(other), before.get(other))
  }
}

spec fn stays_true(nodes: Nodes, before: Nodes) -> Bool {
  are_named(nodes)
    and will_release_all(nodes)
    and every message: Message { allows(nodes, message) or not allows(before, message) }
}

pub proof fn after_acting_alone(nodes: Nodes, before: Nodes, name: NodeName) {
  require are_named(before) and will_release_all(before) and differs_only_at(nodes, before, name)
  require nodes[name].has_acted_alone(before[name])
  claim stays_true(nodes, before)
}

pub proof fn after_receiving(
  nodes: Nodes,
  before: Nodes,
  name: NodeName,
  message: Message,
  answer: Message?,
) {
  require are_named(before) and will_release_all(before) and differs_only_at(nodes, before, name)
  require message.receiver() == name and allows(before, message)
  require nodes[name].has_received(before[name], message, answer)
  claim stays_true(nodes, before)
  claim if answer is some(sent) { allows(nodes, sent) }
}

pub proof fn settles_tidily(nodes: Nodes, network: Network, name: NodeName) {
  require holds(nodes, network) and nodes.has(name)
  require every _, node in nodes { node.source.is_settled() }
  claim nodes[name].is_tidy()

  prove every move: MoveId { not will_end(nodes, name, move) }

  spec stored = nodes[name].store
  prove every block: BlockId {
    stored.counts.of(block) == stored.volumes.values().sum(volume => volume.layout.count_of(block))
  } by {
    store.counts_only_volumes(stored, block)
  }
}
