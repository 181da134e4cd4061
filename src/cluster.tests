import ./helpers { blocks }

test "reads nodes, volumes, ranges and comments" {
  cluster =
    parse("# two nodes\r\nnode a 4\n  volume web.1 1-3 2\t7 # busy\n\nnode b 9\nvolume db 7-7")
  expect cluster.nodes.keys() == [NodeName("a"), NodeName("b")]
  expect cluster.nodes.values() == [
    Machine {
      capacity: 4,
      volumes: Map.of_pairs([(VolumeName("web.1"), blocks([1, 2, 3, 2, 7]))]),
    },
    Machine { capacity: 9, volumes: Map.of_pairs([(VolumeName("db"), blocks([7]))]) },
  ]
}

expect parse("# nothing") fails :no_nodes
expect parse("volume v 1") fails :line(1, :no_node_yet)
expect parse("node a 9\nvolume v 9223372036854775807").nodes.size == 1

fn problem_in(last_lines: Str) -> Problem? {
  _ = parse("node a 4\nvolume v 1-3\n{last_lines}") catch :line(_, problem) { return problem }
  none
}

test "each mistake is named" {
  for line in ["disk d 1", "node b", "node b 1 2", "volume w"] {
    expect problem_in(line) == :unknown_line
  }

  for capacity in ["0", "-1", "x", "1099511627777", "99999999999999999999"] {
    expect problem_in("node b {capacity}") == :bad_capacity
  }

  for range in ["-1", "1-", "3-2", "1-2-3", "x", "99999999999999999999"] {
    expect problem_in("volume w {range}") == :bad_blocks
  }

  expect problem_in("node a,b 1") == :bad_name
  expect problem_in("node a 1") == :repeated_name
  expect problem_in("node b 9\nvolume v 1") == :repeated_name
  expect problem_in("volume w 1-4") is none
  expect problem_in("volume w 4-5") == :over_capacity
  expect problem_in("volume w 0-9223372036854775807") == :over_capacity
}

test "a rule may come anywhere, and a volume after one is still on the node above" {
  cluster = parse("stay x # comes later\nnode a 9\nvolume y 1\ntogether x y\nvolume x 2")
  expect cluster.homes().values() == [NodeName("a"), NodeName("a")]
  expect cluster.rules.stays(VolumeName("x"))
  expect cluster.rules.leader(VolumeName("x")) == cluster.rules.leader(VolumeName("y"))
}

fn refusal_of(line: Str) -> Text {
  _ = parse("node a 9\nvolume x 1\n{line}\nvolume y 2\nnode b 9\nvolume z 3") catch e {
    return "{e}"
  }

  "accepted"
}

test refusal_of {
  "stay"           => "line 3: too few names: stay needs at least 1"
  "together x"     => "line 3: too few names: together needs at least 2"
  "apart x # z"    => "line 3: too few names: apart needs at least 2"
  "stay x z x"     => "line 3: the rule repeats the name x"
  "together x x"   => "line 3: the rule repeats the name x"
  "apart x x"      => "line 3: the rule repeats the name x"
  "together b x"   => "line 3: no volume is named b"
  "together x y z" => "line 3: the rule is already broken: x and z start on different nodes"
  "apart x z y"    => "line 3: the rule is already broken: x and y start on the same node"
  "stay w\nstay"   => "line 3: no volume is named w"
  "stay x z\nstay x\ntogether y x\napart x z\napart z y" => "accepted"
}
