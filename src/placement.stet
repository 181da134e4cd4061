// The engineers' rules about which volumes stay, go together or are kept apart.
import graph { UnionFind }
import ./ids { VolumeName }

pub table Kind | fewest_names: Int {
  stay         | 1
  together     | 2
  apart        | 2
}

// One line of a cluster's file.
pub data Rule { kind: Kind, names: List<VolumeName> }

// The rules, by volume. They never change, and say nothing about where a volume is.
pub type Rules {
  staying: Set<VolumeName> = Set(),
  leaders: Map<VolumeName, VolumeName> = Map(),

  // The positions of the `apart` rules that name each volume. A long one has too many pairs to
  // list.
  separations: Map<VolumeName, Set<Int>> = Map(),
}

pub fn Rules.of(lines: [Rule]) -> Rules {
  claim every name: VolumeName {
    result.stays(name) == any rule in lines { rule.kind is :stay and rule.names.has(name) }
  }

  claim every a: VolumeName, b: VolumeName {
    result.are_apart(a, b) == any rule in lines { rule.keeps_apart(a, b) }
  }

  var rules = Rules { leaders: join(lines.filter(rule => rule.kind is :together)) }
  for position, rule in lines {
    invariant every name: VolumeName, at: Int {
      rules.separates(at, name)
        == (0 <= at < position and lines[at].kind is :apart and lines[at].names.has(name))
    }

    match rule.kind {
      :stay => rules.staying.extend(rule.names)
      :together => {}
      :apart => add_to_each(edit rules.separations, rule.names, position)
    }
  }

  rules
}

// Gives each volume a leader, which is the same for all that the rules link, however indirectly.
fn join(lines: [Rule]) -> Map<VolumeName, VolumeName> {
  names = Set.of(lines.flat_map(rule => rule.names)).keys()
  numbers = Map.of_pairs(List.filled_by(names.size, number => (names[number], number)))
  var sets = UnionFind.new()
  for rule in lines {
    for name in rule.names { _ = sets.union(numbers[rule.names[0]], numbers[name]) }
  }

  Map.of(names, name => (name, names[sets.find(numbers[name])]))
}

pub fn Rules.is_empty(self) -> Bool {
  @staying.is_empty() and @leaders.is_empty() and @separations.is_empty()
}

// Whether a `stay` rule names the volume. While it exists, it keeps the rest of its set in place
// too.
pub fn Rules.stays(self, name: VolumeName) -> Bool { @staying.has(name) }

// The name that stands for the volume's joined set, even once the volume of that name is deleted. A
// volume that's joined to no other is a set by itself.
pub fn Rules.leader(self, name: VolumeName) -> VolumeName { @leaders.get(name) else name }

pub fn Rules.has_apart_rule(self, name: VolumeName) -> Bool { @separations.has(name) }

// The volumes in `arriving` that are kept apart from one of a node's `residents`.
pub fn Rules.clashing(self, arriving: [VolumeName], residents: Set<VolumeName>) -> Set<VolumeName> {
  claim every name: VolumeName {
    result.has(name) == (arriving.has(name) and any other in residents { @are_apart(name, other) })
  }

  var named_by = Map<Int, Set<VolumeName>>()
  for resident in residents {
    invariant every position: Int, name: VolumeName {
      has_pair(named_by, position, name)
        == (@separates(position, name) and residents.has(name) and not _rest.has(name))
    }

    positions = @separations.get(resident) else continue
    add_to_each(edit named_by, positions.keys(), resident)
  }

  var clashing = Set<VolumeName>()
  for at, name in arriving {
    invariant every done: VolumeName {
      clashing.has(done)
        == (arriving[..at].has(done) and any other in residents { @are_apart(done, other) })
    }

    if @has_rival(name, named_by) { clashing.add(name) }
  }

  clashing
}

// A volume that comes back may find its own old copy, which is no rival.
fn Rules.has_rival(self, name: VolumeName, named_by: Map<Int, Set<VolumeName>>) -> Bool {
  claim result == any position: Int, other: VolumeName {
    other != name and @separates(position, name) and has_pair(named_by, position, other)
  }

  @separations.get(name) is some(positions) and positions.any(position => {
    named_by.get(position) is some(named) and named.any(other => other != name)
  })
}

fn add_to_each<K: Key + Copy + Owned, V: Key + Copy + Owned>(
  edit sets: Map<K, Set<V>>,
  keys: [K],
  item: V,
) {
  claim every key: K, other: V {
    has_pair(sets, key, other)
      == (has_pair(old sets, key, other) or (keys.has(key) and other == item))
  }

  for key in keys { sets.get_or_insert(key, Set()).add(item) }
}

// The rest of this file defines the terms of the claims.

pub spec fn Rule.keeps_apart(self, a: VolumeName, b: VolumeName) -> Bool {
  @kind is :apart and a != b and @names.has(a) and @names.has(b)
}

pub spec fn Rules.are_joined(self, a: VolumeName, b: VolumeName) -> Bool {
  @leader(a) == @leader(b)
}

pub spec fn Rules.are_apart(self, a: VolumeName, b: VolumeName) -> Bool {
  a != b and any position: Int { @separates(position, a) and @separates(position, b) }
}

spec fn Rules.separates(self, position: Int, name: VolumeName) -> Bool {
  has_pair(@separations, name, position)
}

spec fn has_pair<K: Key, V: Key>(sets: Map<K, Set<V>>, key: K, item: V) -> Bool {
  sets.get(key) is some(items) and items.has(item)
}
