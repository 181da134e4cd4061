// A client's writes and deletions, which a node applies at most once however often they arrive.
import ./ids { BlockId, NodeName, VolumeName }
import ./store { Receipt, Store }

pub type Action = write(slot: Size, block: BlockId) | discard(slot: Size) | delete_volume

// A client numbers its changes to a volume from 1, and waits for each answer before the next.
pub data Change { volume: VolumeName, number: Int, action: Action }

pub type Outcome = done | no_space | moved_to(NodeName)

// Returns none for a late copy of a change whose client has gone on to another.
pub fn apply(edit store: Store, capacity: Size, change: Change) -> Outcome? {
  require store.volumes.has(change.volume)
  claim identical(store.pins, old store.pins)

  // A change that has been seen before does nothing.
  claim if change.number <= (old store).volumes[change.volume].receipt.number {
    identical(store, old store)
  }

  name = change.volume
  last = store.volumes[name].receipt
  if change.number < last.number { return none }
  if change.number == last.number { return outcome_of(last) }

  var receipt = Receipt { number: change.number }
  match change.action {
    :write(slot, block) => {
      receipt.was_refused = store.used() >= capacity and takes_space(store, name, slot, block)
      if not receipt.was_refused { store.write(name, slot, block) }
    }
    :discard(slot) => store.write(name, slot, none)
    :delete_volume => {
      store.remove_volume(name)
      return :done
    }
  }

  store.set_receipt(name, receipt)
  outcome_of(receipt)
}

fn outcome_of(receipt: Receipt) -> Outcome {
  if receipt.was_refused { :no_space } else { :done }
}

// A write takes no space if its block is already here, or if it frees the one that it replaces.
fn takes_space(store: Store, name: VolumeName, slot: Size, block: BlockId) -> Bool {
  frees_one = store.volumes[name].layout[slot] is some(replaced) and store.counts.of(replaced) == 1
  not store.has(block) and not frees_one
}
