// A summary of which volumes share which blocks, made once for each plan. Blocks that have the same
// users are freed and sent together, so the planner weighs them as one bundle.
import ./ids { BlockId, VolumeName }
import ./placement { Rules }
import ./store { Store }

// Units and bundles are numbered by their positions in Sharing's lists.
pub data Bundle {
  users: List<Int>,
  blocks: List<BlockId>,
  freeable: Int,  // how many of the blocks no incoming move has pinned
}

// What the planner can't split: one volume, or what remains of a joined set.
pub data Unit {
  names: List<VolumeName>,
  bundles: List<Int> = [],
  relatives: List<Int> = [],  // the units that it shares blocks with, those that share most first
}

pub data Sharing { units: List<Unit>, bundles: List<Bundle> }

pub fn Sharing.of(store: Store, rules: Rules) -> Sharing {
  sets = store.volumes.keys().group_by(name => rules.leader(name))
  var units = sets.map((_, names) => Unit { names })
  bundles = bundles_in(store, units)
  for number, bundle in bundles {
    for user in bundle.users { units[user].bundles.push(number) }
  }

  for number in 0..units.size {
    units[number].relatives = relatives_of(number, units, bundles)
  }

  Sharing { units, bundles }
}

fn bundles_in(store: Store, units: [Unit]) -> List<Bundle> {
  var users_of = Map<BlockId, List<Int>>()
  for number, unit in units {
    for name in unit.names {
      for slot in store.volumes[name].layout {
        block = slot else continue
        edit users = users_of.get_or_insert(block, [])
        if users.last() != number { users.push(number) }
      }
    }
  }

  var blocks_of = Map<List<Int>, List<BlockId>>()
  for block, users in users_of { blocks_of.get_or_insert(users, []).push(block) }
  blocks_of.map((users, blocks) => {
    Bundle { users, blocks, freeable: blocks.count(block => not store.has_pin(block)) }
  })
}

fn relatives_of(unit: Int, units: [Unit], bundles: [Bundle]) -> List<Int> {
  var shared_with = List.filled(units.size, 0)
  for number in units[unit].bundles {
    bundle = bundles[number]
    for user in bundle.users { shared_with[user] += bundle.blocks.size }
  }

  List
    .filled_by(units.size, other => other)
    .filter(other => other != unit and shared_with[other] > 0)
    .sorted_by(other => -shared_with[other])
}
