// Short ways for tests to write blocks, volumes, stores and policies.
import ./ids { BlockId, MoveId, NodeName, Tick, VolumeName }
import ./placement { Kind, Rule, Rules }
import ./protocol { Reply, Room }
import ./source { Policy }
import ./store { Layout, Store, Volume }
import ./window { Window }

pub fn blocks(numbers: [Int]) -> List<BlockId> { numbers.map(number => BlockId(number)) }

pub fn layout_of(numbers: [Int]) -> Layout { numbers.map(number => some(BlockId(number))) }

pub fn volume_of(numbers: [Int]) -> Volume { Volume { layout: layout_of(numbers) } }

pub fn volume(number: Int) -> VolumeName { VolumeName("v{number}") }

pub fn volumes(numbers: [Int]) -> List<VolumeName> { numbers.map(volume) }

// A volume's blocks, drawn from so few that volumes often share them.
pub type SmallBlock = Int where 0 <= it <= 9
pub type SmallVolume = List<SmallBlock> where it.size <= 8
pub type SmallVolumes = List<SmallVolume> where it.size <= 6

pub fn small_store(layouts: SmallVolumes) -> Store {
  store_of(layouts.map(layout => layout.map(block => Int(block))))
}

pub fn move_id(number: Int) -> MoveId { MoveId { source: NodeName("a"), number } }

pub fn room_for(target: Size, last_resort: Size) -> Room {
  Room { target, last_resort, is_full: false }
}

pub const full_up = Room { target: 0, last_resort: 0, is_full: true }

// The answer of a node that has these blocks, and lists no residents.
pub fn pinned(numbers: [Int], room: Room) -> Reply { :pinned(blocks(numbers), room, Set()) }

// The volumes are named v0, v1 and so on.
pub fn store_of(layouts: [List<Int>]) -> Store {
  var store = Store.new()
  for number, layout in layouts { store.add_volume(volume(number), volume_of(layout)) }
  store
}

pub fn rule(kind: Kind, numbers: [Int]) -> Rule { Rule { kind, names: volumes(numbers) } }

// One with no minimum yield, and batches of 8.
pub fn policy_of(rules: [Rule] = [], closes_at: Tick? = none, timeout: Tick = 10) -> Policy {
  Policy {
    min_yield: 0,
    batch_size: 8,
    timeout,
    rules: Frozen.of(Rules.of(rules)),
    window: Window { closes_at },
  }
}

// Rules about the volumes of a small store.
pub type SmallNumber = Int where 0 <= it <= 5
pub type SmallRules = List<(Kind, SmallNumber, SmallNumber, SmallNumber?)> where it.size <= 5

pub fn small_rules(drawn: SmallRules) -> List<Rule> {
  drawn.map(((kind, first, second, third)) => {
    if kind is :stay { rule(kind, [first]) } else { rule(kind, [first, second, third else second]) }
  })
}
