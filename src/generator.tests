import ./cluster

type Few = u16 where 1 <= it <= 12

test "any generated cluster can be read back" (nodes: Few, volumes: Few, blocks: Few, seed: Int) {
  machines = cluster.parse(generate(Shape { nodes, volumes, blocks, seed })).nodes.values()
  expect machines.size == nodes and machines[0].volumes.size == volumes
}

test "the default cluster has a node at 90%, whose volumes share most of their blocks" {
  machines = cluster.parse(generate(Shape {})).nodes.values()
  references = machines.map(machine => machine.volumes.values().flat_map(blocks => blocks))
  fullest = references.max_by(blocks => Set.of(blocks).size) else panic("there are six nodes")
  stored = Set.of(fullest).size
  expect (stored * 100).ceil_div(machines[0].capacity) == 90 and fullest.size > 2 * stored
}
