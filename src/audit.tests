import ./helpers { blocks, layout_of, move_id, policy_of, rule, store_of, volume, volume_of }
import ./marks { Capacity, Marks }
import ./protocol { Request, Tag }
import ./store { Store }

// Every node has v0, with blocks 1 and 2.
fn nodes_named(names: [Str], capacity: Capacity = 10) -> Map<NodeName, Node> {
  Map.of(names, text => {
    name = NodeName(text)
    (name, Node.new(name, [], store_of([[1, 2]]), Marks.of(capacity, 70, 85), policy_of()))
  })
}

fn record(layouts: [List<Int>]) -> Map<VolumeName, Layout> {
  Map.of_pairs(List.filled_by(layouts.size, at => (volume(at), layout_of(layouts[at]))))
}

expect findings(nodes_named(["b"]), record([[1, 2]])).is_empty()
expect findings(nodes_named(["b"]), record([[2, 1]])) == [:wrong_contents(volume(0))]
expect findings(nodes_named(["b"]), record([[1, 2], [3]])) == [:lost(volume(1))]
expect findings(nodes_named(["b"]), record([])) == [:not_deleted(volume(0))]
expect findings(nodes_named(["b", "c"]), record([[1, 2]])) == [:on_two_nodes(volume(0))]
expect findings(nodes_named(["b"], 1), record([[1, 2]])) == [:over_capacity(NodeName("b"))]

test "a move that never ended is found" {
  var nodes = nodes_named(["b"])
  name = NodeName("b")
  for request in [
    each(Request.compare(blocks([1])), Request.store(blocks([9]))),
    :reserve(1, :target, Set()),
  ] {
    _ = nodes[name].receive(:request(name, Tag { move: move_id(1), serial: 1 }, request), 0)
  }

  expect findings(nodes, record([[1, 2]]))
    == [:wrong_counts(name), :pins_left(name), :room_still_reserved(name)]
}

// Audits nodes n0, n1 and so on with these volumes. v0 has to stay on n0.
fn broken_by(placement: List<List<Int>>) -> List<Finding> {
  var nodes = Map<NodeName, Node>()
  for at, numbers in placement {
    name = NodeName("n{at}")
    var stored = Store.new()
    for number in numbers { stored.add_volume(volume(number), volume_of([1])) }
    nodes[name] = Node.new(name, [], stored, Marks.of(10, 70, 85), policy_of())
  }

  lines = [rule(:stay, [0]), rule(:together, [0, 1]), rule(:together, [0, 2]), rule(:apart, [2, 3])]
  broken_rules(nodes, Rules.of(lines), Map.of_pairs([(volume(0), NodeName("n0"))]))
}

test broken_by {
  [[0, 1, 2], [3]] => []
  [[3], [1, 2]]    => []
  [[3], [0, 1, 2]] => [:did_not_stay(volume(0))]
  [[1], [2], [3]]  => [:not_together(volume(2))]
  [[0, 1, 2, 3]]   => [:not_apart(volume(2)), :not_apart(volume(3))]
}
