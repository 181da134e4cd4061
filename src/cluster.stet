// A cluster as a run finds it, and the text that describes one:
//
//     node alpha 100
//     volume web-1 1-60 101 102  # on the node above
import ./ids { BlockId, NodeName, VolumeName }
import ./marks { Capacity }

pub data Machine { capacity: Capacity, volumes: Map<VolumeName, List<BlockId>> = Map() }
pub data Cluster { nodes: Map<NodeName, Machine> = Map() }

pub spec fn Cluster.places(self, volume: VolumeName, node: NodeName) -> Bool {
  @nodes.get(node) is some(machine) and machine.volumes.has(volume)
}

pub spec fn Cluster.has_unique_volumes(self) -> Bool {
  every volume: VolumeName, a: NodeName, b: NodeName {
    if @places(volume, a) and @places(volume, b) { a == b }
  }
}

pub table Problem | message: LogLine {
  unknown_line    | "expected \"node NAME CAPACITY\" or \"volume NAME BLOCKS...\""
  bad_name        | "a name may have only ASCII letters, digits, dots, hyphens and underscores"
  bad_capacity    | "a capacity is a number of blocks, from 1 to 2^40"
  bad_blocks      | "expected a block's number, or a rising range such as 1-60"
  repeated_name   | "that name is already taken"
  no_node_yet     | "a volume has to come after its node"
  over_capacity   | "the node's blocks don't fit its capacity"
}

pub type Invalid = line(number: Int, problem: Problem) | no_nodes

pub Invalid is Shown {
  fn text(self) -> LogLine {
    match self {
      :line(number, problem) => "line {number}: {problem.message}"
      :no_nodes => "the cluster has no nodes"
    }
  }
}

type Parser {
  cluster: Cluster = Cluster {},
  volume_names: Set<VolumeName> = Set(),
  stored: Set<BlockId> = Set(),  // on the latest node
}
  claim @cluster.has_unique_volumes()
  claim every volume: VolumeName, node: NodeName {
    if @cluster.places(volume, node) { @volume_names.has(volume) }
  }

pub fn parse(text: Str) -> Cluster {
  claim if succeeds { result.has_unique_volumes() }

  var parser = Parser {}
  for index, line in text.lines() {
    (statement, _) = line.cut('#')
    parser.add(statement.words().list()) catch problem { fail Invalid.line(index + 1, problem) }
  }

  if parser.cluster.nodes.is_empty() { fail Invalid.no_nodes }
  parser.cluster
}

fn Parser.add(edit self, words: [Str]) {
  match words {
    [] => {}
    ["node", name, capacity] => @add_node(NodeName(checked_name(name)), capacity)
    ["volume", name, _, ..] => @add_volume(VolumeName(checked_name(name)), words[2..])
    else => fail Problem.unknown_line
  }
}

fn checked_name(name: Str) -> Text {
  is_plain = name.bytes.all(byte => byte.is_letter() or byte.is_digit() or byte is '.' | '-' | '_')
  if not is_plain { fail Problem.bad_name }
  name
}

fn Parser.add_node(edit self, name: NodeName, digits: Str) {
  number = digits.parse_digits(10) else fail Problem.bad_capacity
  capacity = Capacity.of(number) else fail Problem.bad_capacity
  if @cluster.nodes.has(name) { fail Problem.repeated_name }
  @cluster.nodes[name] = Machine { capacity }
  @stored.clear()
}

fn Parser.add_volume(edit self, name: VolumeName, ranges: [Str]) {
  if @cluster.nodes.is_empty() { fail Problem.no_node_yet }
  if not @volume_names.add(name) { fail Problem.repeated_name }

  edit machine = @cluster.nodes.value_at(@cluster.nodes.size - 1)
  var blocks = List<BlockId>()
  for range in ranges {
    (first, last) = parse_range(range) else fail Problem.bad_blocks

    // This comes first so that a mistyped range is refused before it takes any memory.
    if last - first >= machine.capacity { fail Problem.over_capacity }
    blocks.append(List.filled_by(last - first + 1, offset => BlockId(first + offset)))
  }

  @stored.extend(blocks)
  if @stored.size > machine.capacity { fail Problem.over_capacity }
  machine.volumes[name] = blocks
}

fn parse_range(word: Str) -> (Int, Int)? {
  (start, end) = word.cut('-')
  first = try start.parse_digits(10)
  last = try (end else start).parse_digits(10)
  if first <= last { (first, last) } else { none }
}
