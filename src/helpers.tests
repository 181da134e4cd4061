// Short ways for tests to write blocks, volumes and stores.
import ./ids { BlockId, MoveId, NodeName, VolumeName }
import ./store { Layout, Store }

pub fn blocks(numbers: [Int]) -> List<BlockId> { numbers.map(number => BlockId(number)) }

pub fn layout_of(numbers: [Int]) -> Layout { numbers.map(number => some(BlockId(number))) }

pub fn volume(number: Int) -> VolumeName { VolumeName("v{number}") }

pub fn volumes(numbers: [Int]) -> List<VolumeName> { numbers.map(volume) }

pub fn move_id(number: Int) -> MoveId { MoveId { source: NodeName("a"), number } }

// The volumes are named v0, v1 and so on.
pub fn store_of(layouts: [List<Int>]) -> Store {
  var store = Store.new()
  for number, layout in layouts { store.add_volume(volume(number), layout_of(layout)) }
  store
}
