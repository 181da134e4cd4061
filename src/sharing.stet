// A summary of which volumes share which blocks, made once for each plan. Blocks that have the same
// users are freed and sent together, so the planner weighs them as one bundle.
import ./ids { BlockId, VolumeName }
import ./store { Store }

// Volumes and bundles are numbered by their positions in Sharing's lists.
pub data Bundle {
  users: List<Int>,
  blocks: List<BlockId>,
  freeable: Int,  // how many of the blocks no incoming move has pinned
}

pub data Volume {
  name: VolumeName,
  bundles: List<Int> = [],
  relatives: List<Int> = [],  // the volumes that it shares blocks with, those that share most first
}

pub data Sharing { volumes: List<Volume>, bundles: List<Bundle> }

pub fn Sharing.of(store: Store) -> Sharing {
  bundles = bundles_in(store)
  var volumes = store.volumes.map((name, _) => Volume { name })
  for number, bundle in bundles {
    for user in bundle.users { volumes[user].bundles.push(number) }
  }

  for number in 0..volumes.size {
    volumes[number].relatives = relatives_of(number, volumes, bundles)
  }

  Sharing { volumes, bundles }
}

fn bundles_in(store: Store) -> List<Bundle> {
  var users_of = Map<BlockId, List<Int>>()
  for number in 0..store.volumes.size {
    for slot in store.volumes.value_at(number).layout {
      block = slot else continue
      edit users = users_of.get_or_insert(block, [])
      if users.last() != number { users.push(number) }
    }
  }

  var blocks_of = Map<List<Int>, List<BlockId>>()
  for block, users in users_of { blocks_of.get_or_insert(users, []).push(block) }
  blocks_of.map((users, blocks) => {
    Bundle { users, blocks, freeable: blocks.count(block => not store.has_pin(block)) }
  })
}

fn relatives_of(volume: Int, volumes: [Volume], bundles: [Bundle]) -> List<Int> {
  var shared_with = List.filled(volumes.size, 0)
  for number in volumes[volume].bundles {
    bundle = bundles[number]
    for user in bundle.users { shared_with[user] += bundle.blocks.size }
  }

  List
    .filled_by(volumes.size, other => other)
    .filter(other => other != volume and shared_with[other] > 0)
    .sorted_by(other => -shared_with[other])
}
