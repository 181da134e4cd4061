// A cluster as a run finds it, and the text that describes one:
//
//     node alpha 100
//     volume web-1 1-60 101 102  # on the node above
//     stay web-1                 # a placement rule, which may come anywhere
import ./ids { BlockId, NodeName, VolumeName }
import ./marks { Capacity }
import ./placement { Kind, Rule, Rules }

pub data Machine { capacity: Capacity, volumes: Map<VolumeName, List<BlockId>> = Map() }
pub data Cluster { nodes: Map<NodeName, Machine> = Map(), rules: Rules = Rules.of([]) }

// The node that each volume starts on.
pub fn Cluster.homes(self) -> Map<VolumeName, NodeName> {
  claim every volume: VolumeName, node: NodeName {
    if @has_unique_volumes() { (result.get(volume) == node) == @places(volume, node) }
  }

  var homes = Map<VolumeName, NodeName>()
  for node, machine in @nodes {
    invariant every volume, home in homes { @places(volume, home) }
    invariant every volume: VolumeName, home: NodeName {
      if @places(volume, home) { homes.has(volume) or _rest.has(home) }
    }

    for volume, _ in machine.volumes { homes[volume] = node }
  }

  homes
}

pub spec fn Cluster.places(self, volume: VolumeName, node: NodeName) -> Bool {
  @nodes.get(node) is some(machine) and machine.volumes.has(volume)
}

pub spec fn Cluster.has_unique_volumes(self) -> Bool {
  every volume: VolumeName, a: NodeName, b: NodeName {
    if @places(volume, a) and @places(volume, b) { a == b }
  }
}

pub spec fn Cluster.starts_apart(self) -> Bool {
  every node: NodeName, a: VolumeName, b: VolumeName {
    if @places(a, node) and @places(b, node) { not @rules.are_apart(a, b) }
  }
}

pub spec fn Cluster.starts_together(self) -> Bool {
  every node: NodeName, volume: VolumeName {
    if @places(volume, node) { @places(@rules.leader(volume), node) }
  }
}

pub table Problem | message: LogLine {
  unknown_line    | "expected \"node NAME CAPACITY\" or \"volume NAME BLOCKS...\", or a placement rule"
  bad_name        | "a name may have only ASCII letters, digits, dots, hyphens and underscores"
  bad_capacity    | "a capacity is a number of blocks, from 1 to 2^40"
  bad_blocks      | "expected a block's number, or a rising range such as 1-60"
  repeated_name   | "that name is already taken"
  no_node_yet     | "a volume has to come after its node"
  over_capacity   | "the node's blocks don't fit its capacity"
}

pub type BadRule =
  | too_few_names(Kind)
  | repeated(VolumeName)
  | unknown(VolumeName)
  | not_together(VolumeName, VolumeName)
  | not_apart(VolumeName, VolumeName)

fn BadRule.message(self) -> LogLine {
  match self {
    :too_few_names(kind) => "too few names: {kind.name} needs at least {kind.fewest_names}"
    :repeated(name) => "the rule repeats the name {name}"
    :unknown(name) => "no volume is named {name}"
    :not_together(a, b) => "the rule is already broken: {a} and {b} start on different nodes"
    :not_apart(a, b) => "the rule is already broken: {a} and {b} start on the same node"
  }
}

pub type Invalid = line(number: Int, problem: Problem) | rule(number: Int, BadRule) | no_nodes

pub Invalid is Shown {
  fn text(self) -> LogLine {
    match self {
      :line(number, problem) => "line {number}: {problem.message}"
      :rule(number, mistake) => "line {number}: {mistake.message()}"
      :no_nodes => "the cluster has no nodes"
    }
  }
}

type Parser {
  cluster: Cluster = Cluster {},
  volume_names: Set<VolumeName> = Set(),
  stored: Set<BlockId> = Set(),   // on the latest node
  rules: Map<Int, Rule> = Map(),  // by line number, unchecked until every volume is known
}
  claim @cluster.has_unique_volumes()
  claim every volume: VolumeName, node: NodeName {
    if @cluster.places(volume, node) { @volume_names.has(volume) }
  }

pub fn parse(text: Str) -> Cluster {
  claim if succeeds {
    result.has_unique_volumes() and result.starts_apart() and result.starts_together()
  }

  var parser = Parser {}
  for index, line in text.lines() {
    (statement, _) = line.cut('#')
    parser.add(index + 1, statement.words().list()) catch problem {
      fail Invalid.line(index + 1, problem)
    }
  }

  homes = parser.cluster.homes()
  for number, rule in parser.rules {
    check(rule, homes) catch mistake { fail Invalid.rule(number, mistake) }
  }

  if parser.cluster.nodes.is_empty() { fail Invalid.no_nodes }

  rules = Rules.of(parser.rules.values())
  if homes.any((volume, home) => homes.get(rules.leader(volume)) != home) {
    panic("rules that each hold were joined into a set that's split")
  }

  Cluster { nodes: parser.cluster.nodes, rules }
}

fn check(rule: Rule, homes: Map<VolumeName, NodeName>) {
  claim every a: VolumeName, b: VolumeName {
    if succeeds and rule.keeps_apart(a, b) { homes.get(a) != homes.get(b) }
  }

  if rule.names.size < rule.kind.fewest_names { fail BadRule.too_few_names(rule.kind) }

  var seen = Set<VolumeName>(), found_on = Map<NodeName, VolumeName>()
  for name in rule.names {
    if not seen.add(name) { fail BadRule.repeated(name) }
    home = homes.get(name) else fail BadRule.unknown(name)
    match rule.kind {
      :stay => {}
      :together => if home != homes[rule.names[0]] {
        fail BadRule.not_together(rule.names[0], name)
      }
      :apart => if found_on.get(home) is some(other) { fail BadRule.not_apart(other, name) }
    }

    found_on[home] = name
  }
}

fn Parser.add(edit self, line_number: Int, words: [Str]) {
  match words {
    [] => {}
    ["node", name, capacity] => @add_node(NodeName(checked_name(name)), capacity)
    ["volume", name, _, ..] => @add_volume(VolumeName(checked_name(name)), words[2..])
    [word, ..] => {
      kind = Kind.from_name(word) else fail Problem.unknown_line
      @rules[line_number] = Rule { kind, names: words[1..].map(name => VolumeName(name)) }
    }
  }
}

fn checked_name(name: Str) -> Text {
  is_plain = name.bytes.all(byte => byte.is_letter() or byte.is_digit() or byte is '.' | '-' | '_')
  if not is_plain { fail Problem.bad_name }
  name
}

fn Parser.add_node(edit self, name: NodeName, digits: Str) {
  number = digits.parse_digits(10) else fail Problem.bad_capacity
  capacity = Capacity.of(number) else fail Problem.bad_capacity
  if @cluster.nodes.has(name) { fail Problem.repeated_name }
  @cluster.nodes[name] = Machine { capacity }
  @stored.clear()
}

fn Parser.add_volume(edit self, name: VolumeName, ranges: [Str]) {
  if @cluster.nodes.is_empty() { fail Problem.no_node_yet }
  if not @volume_names.add(name) { fail Problem.repeated_name }

  edit machine = @cluster.nodes.value_at(@cluster.nodes.size - 1)
  var blocks = List<BlockId>()
  for range in ranges {
    (first, last) = parse_range(range) else fail Problem.bad_blocks

    // This comes first so that a mistyped range is refused before it takes any memory.
    if last - first >= machine.capacity { fail Problem.over_capacity }
    blocks.append(List.filled_by(last - first + 1, offset => BlockId(first + offset)))
  }

  @stored.extend(blocks)
  if @stored.size > machine.capacity { fail Problem.over_capacity }
  machine.volumes[name] = blocks
}

fn parse_range(word: Str) -> (Int, Int)? {
  (start, end) = word.cut('-')
  first = try start.parse_digits(10)
  last = try (end else start).parse_digits(10)
  if first <= last { (first, last) } else { none }
}
