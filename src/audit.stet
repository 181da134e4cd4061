// Checks a settled cluster by counting everything again, and against the clients' own record.
import ./ids { BlockId, NodeName, VolumeName }
import ./node { Node }
import ./placement { Rules }
import ./store { Layout }

pub type Finding =
  | wrong_counts(NodeName)
  | pins_left(NodeName)
  | room_still_reserved(NodeName)
  | over_capacity(NodeName)
  | lost(VolumeName)
  | on_two_nodes(VolumeName)
  | wrong_contents(VolumeName)
  | not_deleted(VolumeName)
  | did_not_stay(VolumeName)
  | not_together(VolumeName)
  | not_apart(VolumeName)

pub fn findings(nodes: Map<NodeName, Node>, expected: Map<VolumeName, Layout>) -> List<Finding> {
  var found = List<Finding>(), seen = Set<VolumeName>()
  for name, node in nodes {
    if not has_exact_counts(node) { found.push(:wrong_counts(name)) }
    if not node.store.pins.is_empty() { found.push(:pins_left(name)) }
    if not node.destination.reserved.is_empty() { found.push(:room_still_reserved(name)) }
    if node.store.used() > node.marks.capacity { found.push(:over_capacity(name)) }

    for volume, stored in node.store.volumes {
      if not seen.add(volume) { found.push(:on_two_nodes(volume)) }
      match expected.get(volume) {
        none => found.push(:not_deleted(volume))
        some(layout) => if layout != stored.layout { found.push(:wrong_contents(volume)) }
      }
    }
  }

  for volume, _ in expected {
    if not seen.has(volume) { found.push(:lost(volume)) }
  }

  found
}

// `homes` is where the volumes started. A set that had to stay has moved only if it has split, or
// if a volume that a `stay` rule names has moved too.
pub fn broken_rules(
  nodes: Map<NodeName, Node>,
  rules: Rules,
  homes: Map<VolumeName, NodeName>,
) -> List<Finding> {
  var found = List<Finding>(), node_of_set = Map<VolumeName, NodeName>()
  for name, node in nodes {
    volumes = node.store.volumes.keys()
    for volume in volumes {
      if rules.stays(volume) and homes[volume] != name { found.push(:did_not_stay(volume)) }
      if node_of_set.get_or_insert(rules.leader(volume), name) != name {
        found.push(:not_together(volume))
      }
    }

    for volume in rules.clashing(volumes, Set.of(volumes)) { found.push(:not_apart(volume)) }
  }

  found
}

// With no move running, the only references are the volumes'.
fn has_exact_counts(node: Node) -> Bool {
  var references = Map<BlockId, Int>()
  for _, volume in node.store.volumes {
    for slot in volume.layout {
      if slot is some(block) { references.increment(block) }
    }
  }

  references.size == node.store.used()
    and references.all((block, count) => node.store.counts.of(block) == count)
}
