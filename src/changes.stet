// A client's writes and deletions, which a node applies at most once however often they arrive.
import ./ids { BlockId, NodeName, VolumeName }
import ./store { Layout, Receipt, Store, Volume }

pub type Action = write(slot: Size, block: BlockId) | discard(slot: Size) | delete_volume

// A client numbers its changes to a volume from 1, and waits for each answer before the next.
pub data Change { volume: VolumeName, number: Int, action: Action }

pub type Outcome = done | no_space | moved_to(NodeName)

// Whether a volume went from `before` to `after` by just this change. A deleted volume is none.
spec fn was_made(change: Change, before: Volume, after: Volume?) -> Bool {
  volume = after else return change.action is :delete_volume
  volume.receipt == Receipt { number: change.number } and match change.action {
    :write(slot, block) => is_overwritten(before.layout, volume.layout, slot, block)
    :discard(slot) => is_overwritten(before.layout, volume.layout, slot, none)
    :delete_volume => false
  }
}

spec fn is_overwritten(before: Layout, after: Layout, slot: Size, contents: BlockId?) -> Bool {
  slot < before.size and after == before.with_item_at(slot, contents)
}

// Whether a volume kept its contents, and only noted that this change was refused.
spec fn was_refused(change: Change, before: Volume, after: Volume?) -> Bool {
  after is some(volume)
    and volume.layout == before.layout
    and volume.receipt == Receipt { number: change.number, was_refused: true }
}

// Whether the outcome tells the client the truth about what the change did to its volume.
pub spec fn is_true_outcome(
  outcome: Outcome?,
  change: Change,
  before: Volume,
  after: Volume?,
) -> Bool {
  last = before.receipt
  if change.number < last.number { return after == before and outcome is none }
  if change.number == last.number {
    return after == before and outcome == if last.was_refused { Outcome.no_space } else { :done }
  }

  (outcome == :done and was_made(change, before, after))
    or (outcome == :no_space and was_refused(change, before, after))
}

// Returns none for a late copy of a change whose client has gone on to another.
pub fn apply(edit store: Store, capacity: Size, change: Change) -> Outcome? {
  require store.volumes.has(change.volume)
  claim identical(store.pins, old store.pins)
  claim store.differs_only_in(old store, change.volume)
  claim store.keeps_leftovers_of(old store) and store.has_counted_freeing(old store)
  claim is_true_outcome(
    result,
    change,
    (old store).volumes[change.volume],
    store.volumes.get(change.volume),
  )

  // No change takes a node over its capacity, and only one that needs a new block there is refused.
  claim store.used() <= max(capacity, (old store).used())
  claim if result == :no_space
      and change.number > (old store).volumes[change.volume].receipt.number {
    (old store).used() >= capacity
      and change.action is :write(_, block)
      and not (old store).has(block)
  }

  // A change that has been seen before does nothing.
  claim if change.number <= (old store).volumes[change.volume].receipt.number {
    identical(store, old store)
  }

  name = change.volume
  last = store.volumes[name].receipt
  if change.number < last.number { return none }
  if change.number == last.number { return outcome_of(last) }

  var receipt = Receipt { number: change.number }
  match change.action {
    :write(slot, block) => {
      receipt.was_refused = store.used() >= capacity and takes_space(store, name, slot, block)
      if not receipt.was_refused { store.write(name, slot, block) }
    }
    :discard(slot) => store.write(name, slot, none)
    :delete_volume => {
      store.remove_volume(name)
      return :done
    }
  }

  store.set_receipt(name, receipt)
  outcome_of(receipt)
}

fn outcome_of(receipt: Receipt) -> Outcome {
  if receipt.was_refused { :no_space } else { :done }
}

// A write takes no space if its block is already here, or if it frees the one that it replaces.
fn takes_space(store: Store, name: VolumeName, slot: Size, block: BlockId) -> Bool {
  frees_one = store.volumes[name].layout[slot] is some(replaced) and store.counts.of(replaced) == 1
  not store.has(block) and not frees_one
}
