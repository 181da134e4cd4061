// Why no volume is lost or doubled. During a handover two nodes may store a volume, but only one
// owns it: the source until the destination commits, and from then on the destination. None of this
// runs.
import ./agreement { Nodes, differs_only_at, ending_at }
import ./changes { Change, Outcome }
import ./ids { MoveId, NodeName, VolumeName }
import ./network { Network }
import ./protocol { Message }
import ./source { Source }
import ./store { Volume }

// The node's copy of the volume, if it's the owner.
pub spec fn owned(nodes: Nodes, name: NodeName, volume: VolumeName) -> Volume? {
  node = nodes.get(name) else return none
  if node.source.holds(volume) and has_handed_over(nodes, node.source) { return none }
  node.store.volumes.get(volume)
}

pub spec fn owns(nodes: Nodes, name: NodeName, volume: VolumeName) -> Bool {
  owned(nodes, name, volume) is not none
}

spec fn has_handed_over(nodes: Nodes, source: Source) -> Bool {
  any peer: NodeName, move: MoveId {
    source.is_committing(peer, move) and ending_at(nodes, peer, move) == :committed
  }
}

pub spec fn has_contents(nodes: Nodes, volume: VolumeName, contents: Volume) -> Bool {
  any name: NodeName { owned(nodes, name, volume) == contents }
}

pub spec fn has_owner(nodes: Nodes, volume: VolumeName) -> Bool {
  any name: NodeName { owned(nodes, name, volume) is not none }
}

pub spec fn was_deleted(nodes: Nodes, volume: VolumeName) -> Bool {
  any name: NodeName { nodes.get(name) is some(node) and node.deleted.has(volume) }
}

// Whether the volume has the same contents and receipt as before, though perhaps on another node.
pub spec fn is_unchanged(nodes: Nodes, before: Nodes, volume: VolumeName) -> Bool {
  was_deleted(nodes, volume) == was_deleted(before, volume) and every contents: Volume {
    has_contents(nodes, volume, contents) == has_contents(before, volume, contents)
  }
}

pub spec fn are_unchanged(nodes: Nodes, before: Nodes) -> Bool {
  every volume: VolumeName { is_unchanged(nodes, before, volume) }
}

// Whether a message has changed no volume, unless it's a client's change that the owner answered
// truthfully. Only a deletion that has been made may be called `done` by any other node.
pub spec fn is_faithful(nodes: Nodes, before: Nodes, message: Message, answer: Message?) -> Bool {
  :change(to, change) = message else return are_unchanged(nodes, before)
  outcome: Outcome? = if answer is some(:outcome(_, _, told)) { told } else { none }
  is_true_outcome(nodes, before, to, change, outcome) and every volume: VolumeName {
    volume == change.volume or is_unchanged(nodes, before, volume)
  }
}

spec fn is_true_outcome(
  nodes: Nodes,
  before: Nodes,
  server: NodeName,
  change: Change,
  outcome: Outcome?,
) -> Bool {
  if outcome is none | some(:moved_to(_)) { return is_unchanged(nodes, before, change.volume) }
  if owned(before, server, change.volume) is some(contents) {
    return changes.is_true_outcome(outcome, change, contents, owned(nodes, server, change.volume))
  }

  is_unchanged(nodes, before, change.volume)
    and outcome == :done
    and change.action is :delete_volume
    and was_deleted(before, change.volume)
}

// Whether every volume still has an owner unless it was deleted, and none has appeared or come
// back.
pub spec fn accounts_for_all(nodes: Nodes, before: Nodes) -> Bool {
  every volume: VolumeName {
    (was_deleted(nodes, volume) or not was_deleted(before, volume))
      and (has_owner(nodes, volume) or was_deleted(nodes, volume))
        == (has_owner(before, volume) or was_deleted(before, volume))
  }
}

pub spec fn holds(nodes: Nodes, network: Network) -> Bool {
  is_sound(nodes)
    and every message: Message { not network.carries(message) or allows(nodes, message) }
}

pub spec fn is_sound(nodes: Nodes) -> Bool {
  has_single_owners(nodes) and commits_were_asked_for(nodes) and every volume: VolumeName {
    not (was_deleted(nodes, volume) and has_owner(nodes, volume))
  }
}

spec fn has_single_owners(nodes: Nodes) -> Bool {
  every volume: VolumeName, a: NodeName, b: NodeName {
    a == b or owned(nodes, a, volume) is none or owned(nodes, b, volume) is none
  }
}

spec fn commits_were_asked_for(nodes: Nodes) -> Bool {
  every peer: NodeName, move: MoveId {
    if ending_at(nodes, peer, move) == :committed and nodes.get(move.source) is some(node) {
      not node.source.has_yet_to_commit(move)
    }
  }
}

// A commit that could still take effect has the volumes as their owner has them now.
pub spec fn allows(nodes: Nodes, message: Message) -> Bool {
  :request(to, tag, :commit(volumes)) = message else return true
  ending_at(nodes, to, tag.move) is not none
    or (nodes.get(tag.move.source) is some(node)
      and node.source.is_committing(to, tag.move)
      and node.source.offers(node.store, volumes))
}

// Whether no node stores a volume that it doesn't own.
pub spec fn has_no_stale_copies(nodes: Nodes) -> Bool {
  every name, node in nodes {
    every volume: VolumeName { owned(nodes, name, volume) == node.store.volumes.get(volume) }
  }
}

// Whether no volume has a new owner, unless one source's whole group has passed to this node.
pub spec fn passes_only_groups(nodes: Nodes, before: Nodes, to: NodeName) -> Bool {
  has_no_new_owner(nodes, before)
    or any from: NodeName { has_passed_group(nodes, before, from, to) }
}

pub spec fn has_no_new_owner(nodes: Nodes, before: Nodes) -> Bool {
  every name: NodeName, volume: VolumeName {
    owns(before, name, volume) or not owns(nodes, name, volume)
  }
}

spec fn has_passed_group(nodes: Nodes, before: Nodes, from: NodeName, to: NodeName) -> Bool {
  before.get(from) is some(giver) and every name: NodeName, volume: VolumeName {
    if giver.source.is_moving(volume) {
      owns(before, from, volume) and owns(nodes, name, volume) == (name == to)
    } else {
      owns(nodes, name, volume) == owns(before, name, volume)
    }
  }
}

spec fn stays_sound(nodes: Nodes, before: Nodes) -> Bool {
  is_sound(nodes)
    and accounts_for_all(nodes, before)
    and every message: Message { allows(nodes, message) or not allows(before, message) }
}

spec fn has_same_owners(nodes: Nodes, before: Nodes) -> Bool {
  (every name: NodeName, volume: VolumeName {
    owned(nodes, name, volume) == owned(before, name, volume)
  }) and every volume: VolumeName { was_deleted(nodes, volume) == was_deleted(before, volume) }
}

pub proof fn after_acting_alone(nodes: Nodes, before: Nodes, name: NodeName) {
  require agreement.are_named(before) and is_sound(before) and differs_only_at(nodes, before, name)
  require nodes[name].has_acted_alone(before[name])
  claim stays_sound(nodes, before) and are_unchanged(nodes, before)
  claim has_no_new_owner(nodes, before)

  prove every peer: NodeName, move: MoveId {
    ending_at(nodes, peer, move) == ending_at(before, peer, move)
  }

  prove has_handed_over(nodes, nodes[name].source) == has_handed_over(before, before[name].source)
  prove has_same_owners(nodes, before)
}

pub proof fn after_receiving(
  nodes: Nodes,
  before: Nodes,
  name: NodeName,
  message: Message,
  answer: Message?,
) {
  require is_delivery(nodes, before, name, message, answer)
  claim stays_sound(nodes, before) and is_faithful(nodes, before, message, answer)
  claim passes_only_groups(nodes, before, name)
  claim has_no_new_owner(nodes, before)
    or (message is :request(_, tag, _)
      and ending_at(nodes, name, tag.move) == :committed
      and ending_at(before, name, tag.move) is none)

  match message {
    :request(_, tag, _) => if ending_at(nodes, name, tag.move) == :committed
        and ending_at(before, name, tag.move) is none {
      after_commit(nodes, before, name, message, answer)
    } else {
      after_other_request(nodes, before, name, message, answer)
    }
    :reply(_, _, _) => after_reply(nodes, before, name, message, answer)
    :change(_, _) => after_change(nodes, before, name, message, answer)
    :outcome(_, _, _) => {}
  }
}

spec fn is_delivery(
  nodes: Nodes,
  before: Nodes,
  name: NodeName,
  message: Message,
  answer: Message?,
) -> Bool {
  agreement.are_named(before)
    and is_sound(before)
    and differs_only_at(nodes, before, name)
    and message.receiver() == name
    and agreement.allows(before, message)
    and allows(before, message)
    and nodes[name].has_received(before[name], message, answer)
}

proof fn after_commit(
  nodes: Nodes,
  before: Nodes,
  name: NodeName,
  message: Message,
  answer: Message?,
) {
  require is_delivery(nodes, before, name, message, answer)
  require message is :request(_, tag, _)
    and ending_at(nodes, name, tag.move) == :committed
    and ending_at(before, name, tag.move) is none
  claim stays_sound(nodes, before) and are_unchanged(nodes, before)
  claim if message is :request(_, tag, _) { has_passed_group(nodes, before, tag.move.source, name) }

  if message is :request(_, tag, :commit(volumes)) {
    from = tag.move.source
    prove every peer: NodeName, move: MoveId {
      (peer == name and move == tag.move)
        or ending_at(nodes, peer, move) == ending_at(before, peer, move)
    }

    prove not has_handed_over(before, before[from].source)
      and has_handed_over(nodes, nodes[from].source)
    prove every other: NodeName {
      if other != from and before.has(other) {
        has_handed_over(nodes, nodes[other].source) == has_handed_over(before, before[other].source)
      }
    }

    prove every volume: VolumeName {
      if volumes.has(volume) {
        owned(before, from, volume) == volumes.get(volume)
          and owned(nodes, name, volume) == volumes.get(volume)
      }
    }

    prove every other: NodeName, volume: VolumeName {
      if volumes.has(volume) {
        (other == from or owned(before, other, volume) is none)
          and (other == name or owned(nodes, other, volume) is none)
      }
    }

    prove every other: NodeName, volume: VolumeName {
      volumes.has(volume) or owned(nodes, other, volume) == owned(before, other, volume)
    }

    prove every volume: VolumeName { was_deleted(nodes, volume) == was_deleted(before, volume) }
  }
}

proof fn after_other_request(
  nodes: Nodes,
  before: Nodes,
  name: NodeName,
  message: Message,
  answer: Message?,
) {
  require is_delivery(nodes, before, name, message, answer)
  require message is :request(_, tag, _)
    and (ending_at(nodes, name, tag.move) != :committed
      or ending_at(before, name, tag.move) is not none)
  claim stays_sound(nodes, before) and are_unchanged(nodes, before)
  claim has_no_new_owner(nodes, before)

  prove every peer: NodeName, move: MoveId {
    (ending_at(nodes, peer, move) == :committed) == (ending_at(before, peer, move) == :committed)
  }

  prove has_same_owners(nodes, before)
}

proof fn after_reply(
  nodes: Nodes,
  before: Nodes,
  name: NodeName,
  message: Message,
  answer: Message?,
) {
  require is_delivery(nodes, before, name, message, answer) and message is :reply(_, _, _)
  claim stays_sound(nodes, before) and are_unchanged(nodes, before)
  claim has_no_new_owner(nodes, before)

  prove every peer: NodeName, move: MoveId {
    ending_at(nodes, peer, move) == ending_at(before, peer, move)
  }

  prove every volume: VolumeName { owned(nodes, name, volume) == owned(before, name, volume) }
  prove has_same_owners(nodes, before)
}

proof fn after_change(
  nodes: Nodes,
  before: Nodes,
  name: NodeName,
  message: Message,
  answer: Message?,
) {
  require is_delivery(nodes, before, name, message, answer) and message is :change(_, _)
  claim stays_sound(nodes, before) and is_faithful(nodes, before, message, answer)
  claim has_no_new_owner(nodes, before)

  if message is :change(_, change) {
    prove every peer: NodeName, move: MoveId {
      ending_at(nodes, peer, move) == ending_at(before, peer, move)
    }

    prove every other: NodeName, volume: VolumeName {
      (other == name and volume == change.volume)
        or owned(nodes, other, volume) == owned(before, other, volume)
    }

    prove if owned(before, name, change.volume) is not none {
      not before[name].deleted.has(change.volume)
    }

    prove if owned(before, name, change.volume) is none {
      owned(nodes, name, change.volume) is none
    }

    prove every volume: VolumeName {
      was_deleted(nodes, volume)
        == (was_deleted(before, volume)
          or (owned(before, name, volume) is not none and owned(nodes, name, volume) is none))
    }
  }
}
