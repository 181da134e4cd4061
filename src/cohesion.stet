// Why a joined set is never split, and why a volume that has to stay keeps its owner. None of this
// runs.
import ./agreement { Nodes, differs_only_at }
import ./ids { NodeName, VolumeName }
import ./ownership { has_owner, owns }
import ./placement { Rules }

pub spec fn holds(nodes: Nodes, rules: Rules) -> Bool {
  sets_have_one_owner(nodes, rules) and moves_take_whole_sets(nodes, rules)
}

spec fn sets_have_one_owner(nodes: Nodes, rules: Rules) -> Bool {
  every a: VolumeName, b: VolumeName, first: NodeName, second: NodeName {
    if rules.are_joined(a, b) and owns(nodes, first, a) and owns(nodes, second, b) {
      first == second
    }
  }
}

spec fn moves_take_whole_sets(nodes: Nodes, rules: Rules) -> Bool {
  every name: NodeName, a: VolumeName, b: VolumeName {
    if nodes.get(name) is some(node)
        and node.source.is_moving(a)
        and rules.are_joined(a, b)
        and has_owner(nodes, b) {
      node.source.is_moving(b) and node.store.volumes.has(b)
    }
  }
}

// Whether no volume that a `stay` rule names has a new owner.
pub spec fn have_stayed(nodes: Nodes, before: Nodes, rules: Rules) -> Bool {
  every name: NodeName, volume: VolumeName {
    if rules.stays(volume) and owns(nodes, name, volume) { owns(before, name, volume) }
  }
}

pub proof fn after_step(nodes: Nodes, before: Nodes, name: NodeName, rules: Rules) {
  require holds(before, rules) and differs_only_at(nodes, before, name)
  require ownership.is_sound(nodes) and ownership.passes_only_groups(nodes, before, name)
  require nodes[name].splits_no_set(before[name], rules)
  require every from: NodeName, volume: VolumeName {
    if before.get(from) is some(node) and node.source.is_moving(volume) { not rules.stays(volume) }
  }

  claim holds(nodes, rules) and have_stayed(nodes, before, rules)

  prove every volume: VolumeName { has_owner(before, volume) or not has_owner(nodes, volume) }
  prove every volume: VolumeName {
    not (nodes[name].deleted.has(volume) and has_owner(nodes, volume))
  }

  prove sets_have_one_owner(nodes, rules)
  prove every a: VolumeName, b: VolumeName {
    if nodes[name].source.is_moving(a)
        and not before[name].source.is_moving(a)
        and rules.are_joined(a, b)
        and has_owner(nodes, b) {
      owns(before, name, a) and owns(before, name, b)
    }
  }
}
