// The engineers' rules about which volumes stay, go together or are kept apart.
import graph { UnionFind }
import ./ids { VolumeName }

pub table Kind | fewest_names: Int {
  stay         | 1
  together     | 2
  apart        | 2
}

// One line of a cluster's file.
pub data Rule { kind: Kind, names: List<VolumeName> }

// The rules, by volume. They never change, and say nothing about where a volume is.
pub type Rules {
  staying: Set<VolumeName> = Set(),
  leaders: Map<VolumeName, VolumeName> = Map(),

  // The positions of the `apart` rules that name each volume. A long one has too many pairs to
  // list.
  separations: Map<VolumeName, Set<Int>> = Map(),
}

pub fn Rules.of(lines: [Rule]) -> Rules {
  var rules = Rules { leaders: join(lines.filter(rule => rule.kind is :together)) }
  for position, rule in lines {
    match rule.kind {
      :stay => rules.staying.extend(rule.names)
      :together => {}
      :apart => for name in rule.names {
        rules.separations.get_or_insert(name, Set()).add(position)
      }
    }
  }

  rules
}

// Gives each volume a leader, which is the same for all that the rules link, however indirectly.
fn join(lines: [Rule]) -> Map<VolumeName, VolumeName> {
  names = Set.of(lines.flat_map(rule => rule.names)).keys()
  numbers = Map.of_pairs(List.filled_by(names.size, number => (names[number], number)))
  var sets = UnionFind.new()
  for rule in lines {
    for name in rule.names { _ = sets.union(numbers[rule.names[0]], numbers[name]) }
  }

  Map.of(names, name => (name, names[sets.find(numbers[name])]))
}

pub fn Rules.is_empty(self) -> Bool {
  @staying.is_empty() and @leaders.is_empty() and @separations.is_empty()
}

// Whether a `stay` rule names the volume. While it exists, it keeps the rest of its set in place
// too.
pub fn Rules.stays(self, name: VolumeName) -> Bool { @staying.has(name) }

// The name that stands for the volume's joined set, even once the volume of that name is deleted. A
// volume that's joined to no other is a set by itself.
pub fn Rules.leader(self, name: VolumeName) -> VolumeName { @leaders.get(name) else name }

pub fn Rules.has_apart_rule(self, name: VolumeName) -> Bool { @separations.has(name) }

// The volumes in `arriving` that are kept apart from one of a node's `residents`.
pub fn Rules.clashing(self, arriving: [VolumeName], residents: Set<VolumeName>) -> Set<VolumeName> {
  var named_by = Map<Int, Set<VolumeName>>()
  for resident in residents {
    positions = @separations.get(resident) else continue
    for position in positions { named_by.get_or_insert(position, Set()).add(resident) }
  }

  // A volume that comes back may find its own old copy, which is no clash.
  Set.of(arriving).filter(name => {
    @separations.get(name) is some(positions) and positions.any(position => {
      named_by.get(position) is some(named) and named.any(resident => resident != name)
    })
  })
}
