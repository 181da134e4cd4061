import ./helpers { SmallRules, rule, small_rules, volume }

test "together lines join just the volumes that some chain of them links" (drawn: SmallRules) {
  lines = small_rules(drawn)
  rules = Rules.of(lines)
  for first in 0..6 {
    var linked = Set.of([volume(first)])
    for _ in lines {
      for line in lines {
        if line.kind is :together and line.names.any(name => linked.has(name)) {
          linked.extend(line.names)
        }
      }
    }

    for other in 0..6 {
      expect (rules.leader(volume(first)) == rules.leader(volume(other)))
        == linked.has(volume(other))
    }
  }
}

test "a later line joins two sets" {
  rules = Rules.of([rule(:together, [0, 1]), rule(:together, [2, 3]), rule(:together, [3, 1])])
  expect rules.leader(volume(0)) == rules.leader(volume(2))
}
