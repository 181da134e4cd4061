// The rules that a node follows when another wants to move volumes to it.
//
// The destination alone decides how a move ends, and never changes its mind. It has no timers,
// since a pin that expired could be one that the source still relies on.
import ./counts
import ./ids { BlockId, MoveId, VolumeName }
import ./marks { Marks }
import ./placement { Rules }
import ./protocol { Ending, Reply, Request, Residents, Room }
import ./savings { Group }
import ./store { Store, Volume }

// The room that a move has been promised and hasn't used yet, and the volumes that it's for.
pub data Reservation { room: Size, group: Group }

pub type Destination {
  pub readonly rules: Frozen<Rules>,
  pub readonly reserved: Map<MoveId, Reservation> = Map(),

  // The moves under way that it has accepted a comparison for, even one that pinned nothing.
  pub readonly compared: Set<MoveId> = Set(),

  // Kept for good, so that a late request can't pin blocks that nobody would release.
  pub readonly ended: Map<MoveId, Ending> = Map(),
}

pub fn Destination.new(take rules: Frozen<Rules>) -> Destination { Destination { rules } }

// Returns none if the source has to ask again later. A node `is_busy` while it has a move of its
// own.
pub fn Destination.answer(
  edit self,
  edit store: Store,
  marks: Marks,
  is_busy: Bool,
  move: MoveId,
  request: Request,
) -> Reply? {
  // Every block that it claims to have is pinned.
  claim if result is some(:pinned(blocks, _, _)) {
    every block in blocks { store.is_pinned(move, block) }
  }

  // It owns up to every block that it has, or it would be sent them again, and to no others.
  claim if request is :compare(asked) and result is some(:pinned(blocks, _, _)) {
    every block: BlockId {
      blocks.has(block) == (asked.has(block) and (old store).has(block))
    }
  }

  claim if request is :store(sent) and result is some(:pinned(blocks, _, _)) { blocks == sent }

  // A pin is released only when its own move ends.
  claim every holder: MoveId, block: BlockId {
    if (old store).is_pinned(holder, block) and not store.is_pinned(holder, block) {
      holder == move and @ended.has(move) and result is some(:ended(_))
    }
  }

  // Only this move gains pins or ends, and if it ends now, it keeps none.
  claim every holder: MoveId, block: BlockId {
    if store.is_pinned(holder, block) {
      (holder == move or (old store).is_pinned(holder, block))
        and @ended.has(holder) == (old @ended).has(holder)
    }
  }

  // A move that has ended gets the same answer for ever, and changes nothing.
  claim if (old @ended).get(move) is some(ending) {
    result == :ended(ending) and identical(store, old store)
  }

  claim every other, ending in old @ended { @ended.get(other) == ending }

  // A move ends just when its source is told so, and in the way that it's told.
  claim @ended.get(move) == if result is some(:ended(ending)) { some(ending) } else { none }
  claim every other: MoveId {
    other == move or @ended.get(other) == (old @ended).get(other)
  }

  // The source frees its copies on hearing `committed`, so the volumes have to be here as they were
  // sent. No other answer changes a volume.
  claim if result == :ended(:committed) and not (old @ended).has(move) {
    request is :commit(volumes) and store.has_gained(old store, volumes)
  } else {
    identical(store.volumes, old store.volumes)
  }

  // A move is barred just if it would bring together two volumes that are kept apart.
  claim if not (old @ended).has(move) {
    (result == :ended(:barred)) == (old self).would_clash(old store, move, request)
  }

  claim @keeps_apart(store) or not (old self).keeps_apart(old store)
  claim identical(@rules, old @rules)

  // A group counts here from its reservation until its move ends.
  claim if not @ended.has(move) {
    if request is :reserve(_, _, group) and not (old @reserved).has(move) {
      @reserved.get(move)?.group == group
    } else {
      @reserved.get(move)?.group == (old @reserved).get(move)?.group
    }
  }

  // Unless it's barred, only a full, busy node won't compare, a commit waits only for an old copy
  // to go, and a cancel is always obeyed.
  claim if not (old @ended).has(move) and result != :ended(:barred) {
    match request {
      :commit(volumes) => if any name, _ in volumes { (old store).volumes.has(name) } {
        result is none
      } else {
        result == :ended(:committed)
      }
      :compare(_) => result is some(:pinned(_, _, _))
        or (result == :ended(:canceled) and is_busy and (old store).used() >= marks.full)
      :cancel => result == :ended(:canceled)
      else => result is not none
    }
  }

  // Once it has accepted a comparison, only a cancel or a lack of room gets the answer `canceled`.
  claim every other: MoveId {
    @ended.has(other)
      or @compared.has(other)
        == ((old @compared).has(other) or (other == move and request is :compare(_)))
  }

  claim if result == :ended(:canceled)
      and (old @compared).has(move)
      and not (old @ended).has(move) {
    request is :cancel or (old self).lacks_room(old store, marks, move, request)
  }

  // Only this move gains room, and it keeps none if it ends now.
  claim every holder: MoveId {
    if @reserved.has(holder) {
      ((old @reserved).has(holder) or (holder == move and not @ended.has(move)))
        and @ended.has(holder) == (old @ended).has(holder)
    }
  }

  // A move never fills its destination, and never adds a block to a full one.
  claim store.used() <= (old store).used() or store.used() < marks.full
  claim (old store).used() < marks.full or store.has_no_new_block(old store)

  // No move takes the room that has been promised to others, so only clients can use it up. Unless
  // they have, a move that stays within its reservation isn't turned away.
  claim every other: MoveId {
    other == move or @reserved.get(other) == (old @reserved).get(other)
  }

  claim if (old self).can_keep_promises(old store, marks) {
    @can_keep_promises(store, marks)
      and (result is some(:pinned(_, _, _))
        or not (old self).has_promised(old store, move, request))
  }

  // What its pins kept of a group that has left this node counts for that group's move.
  claim store.keeps_leftovers_of(old store) and store.has_counted_freeing(old store)

  if @ended.get(move) is some(ending) { return :ended(ending) }
  if @bars(store, move, request) { return @end(edit store, move, :barred) }
  if request is :compare(_) and @turns_away(store, marks, is_busy, move) {
    return @end(edit store, move, :canceled)
  }

  if not @has_room_for(store, marks, move, request) { return @end(edit store, move, :canceled) }

  match request {
    :compare(blocks) => {
      present = blocks.filter(block => store.has(block))
      store.pin_all(move, present)
      @compared.add(move)
      residents: Residents = if @reserved.has(move) { Set() } else { @residents(store) }
      :pinned(present, @room(store, marks), residents)
    }
    :reserve(count, _, group) => {
      if not @reserved.has(move) { @reserved[move] = Reservation { room: count, group } }
      :reserved
    }
    :store(blocks) => {
      // Writes at the source can make a move larger than its reservation.
      arriving = blocks.count(block => not store.has(block))
      if edit @reserved.get(move) is some(own) { own.room = max(own.room - arriving, 0) }
      store.pin_all(move, blocks)
      :pinned(blocks, @room(store, marks), Set())
    }
    :commit(volumes) => {
      // A volume can come back before this node has heard that it arrived elsewhere. The old copy
      // has to go first, or that news would remove the new one.
      if volumes.any((name, _) => store.volumes.has(name)) { return none }
      install(edit store, move, volumes)
      @end(edit store, move, :committed)
    }
    :cancel => @end(edit store, move, :canceled)
  }
}

fn Destination.reserved_room(self) -> Int {
  claim result == @reserved.values().sum(promise => promise.room)

  // `values()` would copy every group, for each batch that arrives.
  @reserved.map((_, promise) => promise.room).sum()
}

pub fn Destination.room(self, store: Store, marks: Marks) -> Room {
  taken = store.used() + @reserved_room()
  Room {
    target: max(marks.target - taken, 0),
    last_resort: max(marks.full - 1 - taken, 0),
    is_full: store.used() >= marks.full,
  }
}

// The volumes that count as being on this node, of those that an `apart` rule names.
pub fn Destination.residents(self, store: Store) -> Residents {
  claim every name: VolumeName {
    result.has(name) == (@hosts(store, name) and @rules.value.has_apart_rule(name))
  }

  var names = Set.of(store.volumes.keys())
  for _, reservation in @reserved {
    invariant every name: VolumeName {
      names.has(name)
        == (store.volumes.has(name)
          or any move, done in @reserved { done.group.has(name) and not _rest.has(move) })
    }

    names.add_all(reservation.group)
  }

  names.filter(name => @rules.value.has_apart_rule(name))
}

// Whether the request would bring together two volumes that are kept apart. A commit that has
// reserved never would, but it's checked too, so that the rule doesn't depend on the source.
fn Destination.bars(self, store: Store, move: MoveId, request: Request) -> Bool {
  claim result == @would_clash(store, move, request)

  arriving = match request {
    :reserve(_, _, group) if not @reserved.has(move) => group.keys()
    :commit(volumes) => volumes.keys()
    else => return false
  }

  prove every name: VolumeName { arriving.has(name) == @would_admit(move, request, name) }
  clashing = @rules.value.clashing(arriving, @residents(store).union(Set.of(arriving)))
  arriving.any(name => clashing.has(name))
}

// Whether it would refuse to compare for this move. A full, busy node turns a new move away, since
// pins would hold the space that it's freeing.
pub fn Destination.turns_away(
  self,
  store: Store,
  marks: Marks,
  is_busy: Bool,
  move: MoveId,
) -> Bool {
  is_busy and store.used() >= marks.full and @is_new(move)
}

fn Destination.is_new(self, move: MoveId) -> Bool {
  not (@compared.has(move) or @reserved.has(move) or @ended.has(move))
}

fn Destination.has_room_for(
  self,
  store: Store,
  marks: Marks,
  move: MoveId,
  request: Request,
) -> Bool {
  match request {
    :reserve(count, limit, _) => @reserved.has(move) or count <= @room(store, marks).under(limit)
    :store(blocks) => {
      arriving = blocks.count(block => not store.has(block))
      own = @reserved.get(move)?.room else 0

      // Beyond its own reservation, a move may use only room that no other has been promised.
      spoken_for = if arriving <= own { 0 } else { @reserved_room() - own }

      arriving == 0 or store.used() + arriving + spoken_for < marks.full
    }
    :compare(_) | :commit(_) | :cancel => true
  }
}

fn Destination.end(edit self, edit store: Store, move: MoveId, ending: Ending) -> Reply {
  store.unpin(move)
  @compared.swap_remove(move)
  @reserved.swap_remove(move)
  @ended[move] = ending
  :ended(ending)
}

fn install(edit store: Store, move: MoveId, volumes: Map<VolumeName, Volume>) {
  // A commit carries no contents, so a block that isn't already here would be lost.
  require volumes.all((_, volume) => {
    volume.layout.all(slot => if slot is some(block) { store.is_pinned(move, block) } else { true })
  })

  claim identical(store.pins, old store.pins)
  claim store.has_gained(old store, volumes)
  claim store.keeps_leftovers_of(old store) and store.has_counted_freeing(old store)
  claim store.used() <= (old store).used() and store.has_no_new_block(old store)

  for name, volume in volumes { store.add_volume(name, volume) }
  proof counts.grows_by_at_most((old store).counts, store.counts, [])
}

// The rest of this file defines the terms of the claims.

// Whether every move could use all of its reserved room without filling the node.
pub spec fn Destination.can_keep_promises(self, store: Store, marks: Marks) -> Bool {
  store.used() + @reserved.values().sum(promise => promise.room) < marks.full
}

// Whether the request needs more room than is left beside what other moves have reserved.
pub spec fn Destination.lacks_room(
  self,
  store: Store,
  marks: Marks,
  move: MoveId,
  request: Request,
) -> Bool {
  (wanted, limit) = match request {
    :reserve(count, :target, _) => (count, marks.target)
    :reserve(count, :last_resort, _) => (count, marks.full - 1)
    :store(sent) => (sent.count(block => not store.has(block)), marks.full - 1)
    else => return false
  }

  others = @reserved.values().sum(promise => promise.room) - (@reserved.get(move)?.room else 0)
  wanted > 0 and store.used() + others + wanted > limit
}

// Whether the request brings blocks that are within its move's reservation.
pub spec fn Destination.has_promised(self, store: Store, move: MoveId, request: Request) -> Bool {
  request is :store(sent)
    and not @ended.has(move)
    and @reserved.get(move) is some(own)
    and sent.count(block => not store.has(block)) <= own.room
}

// Whether the volume is stored here, or has a reservation.
spec fn Destination.hosts(self, store: Store, name: VolumeName) -> Bool {
  store.volumes.has(name) or any _, reservation in @reserved { reservation.group.has(name) }
}

pub spec fn Destination.keeps_apart(self, store: Store) -> Bool {
  every a: VolumeName, b: VolumeName {
    if @hosts(store, a) and @hosts(store, b) { not @rules.value.are_apart(a, b) }
  }
}

pub spec fn Destination.would_clash(self, store: Store, move: MoveId, request: Request) -> Bool {
  any a: VolumeName, b: VolumeName {
    @would_admit(move, request, a)
      and (@would_admit(move, request, b) or @hosts(store, b))
      and @rules.value.are_apart(a, b)
  }
}

spec fn Destination.would_admit(self, move: MoveId, request: Request, name: VolumeName) -> Bool {
  match request {
    :reserve(_, _, group) => group.has(name) and not @reserved.has(move)
    :commit(volumes) => volumes.has(name)
    else => false
  }
}
