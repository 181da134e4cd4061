import ./helpers { SmallRules, rule, small_rules, volume, volumes }

test "together lines join just the volumes that some chain of them links" (drawn: SmallRules) {
  lines = small_rules(drawn)
  rules = Rules.of(lines)
  for first in 0..6 {
    var linked = Set.of([volume(first)])
    for _ in lines {
      for line in lines {
        if line.kind is :together and line.names.any(name => linked.has(name)) {
          linked.extend(line.names)
        }
      }
    }

    for other in 0..6 {
      expect (rules.leader(volume(first)) == rules.leader(volume(other)))
        == linked.has(volume(other))
    }
  }
}

test "a later line joins two sets" {
  rules = Rules.of([rule(:together, [0, 1]), rule(:together, [2, 3]), rule(:together, [3, 1])])
  expect rules.leader(volume(0)) == rules.leader(volume(2))
}

test "apart lines don't join, and no volume is kept apart from itself" {
  rules = Rules.of([rule(:apart, [0, 1]), rule(:apart, [1, 2, 3])])
  everyone = volumes([0, 1, 2, 3, 4])
  expect rules.clashing(everyone, Set.of(volumes([0, 4]))).keys() == volumes([1])
  expect rules.clashing(everyone, Set.of(volumes([1]))).keys() == volumes([0, 2, 3])
}
