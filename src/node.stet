// A storage node: its blocks, its clients' changes, and its parts as a source and a destination.
// It learns about the rest of the cluster only through messages.
import ./changes { Change, Outcome }
import ./destination { Destination }
import ./ids { BlockId, MoveId, NodeName, Tick, VolumeName }
import ./marks { Marks }
import ./placement { Rules }
import ./protocol { Limit, Message, Request, Tag }
import ./source { MoveRecord, Policy, Source }
import ./store { Store }
import ./transfer { Departure }
import ./waits { Waits }

pub type Node {
  pub readonly name: NodeName,
  pub readonly marks: Marks,
  pub readonly store: Store,
  pub readonly source: Source,
  pub readonly destination: Destination,
  peers: List<NodeName>,
  waits: Waits,
  pub readonly deleted: Set<VolumeName> = Set(),
}
  // A move that has ended leaves no pin behind.
  claim every move: MoveId, block: BlockId {
    not (@destination.ended.has(move) and @store.is_pinned(move, block))
  }

  claim every move: MoveId {
    not (@destination.ended.has(move) and @destination.reserved.has(move))
  }
  claim @source.name() == @name

  // No two volumes that are kept apart are here at once, whether they're stored or reserved for.
  claim @destination.keeps_apart(@store)
  claim every method { identical(@destination.rules, old @destination.rules) }
  claim identical(@source.policy.rules, @destination.rules)
  claim every method { @source.policy.window == old @source.policy.window }
  claim every method { @splits_no_set(old self, @destination.rules.value) }

  // A volume that's being handed over stays here until that's done.
  claim every volume: VolumeName {
    if @source.holds(volume) { @store.volumes.has(volume) }
  }

  // Nothing releases a pin before its move has ended.
  claim every method {
    every move: MoveId, block: BlockId {
      if (old @store).is_pinned(move, block) {
        @store.is_pinned(move, block) or @destination.ended.has(move)
      }
    }
  }

  // Nothing takes a node over its capacity.
  claim every method {
    @marks == old @marks and @store.used() <= max(@marks.capacity, (old @store).used())
  }

pub fn Node.new(
  name: NodeName,
  take peers: List<NodeName>,
  take store: Store,
  marks: Marks,
  policy: Policy,
) -> Node {
  proved require every a: VolumeName, b: VolumeName {
    if store.volumes.has(a) and store.volumes.has(b) { not policy.rules.value.are_apart(a, b) }
  }

  claim identical(result.destination.rules, policy.rules)
  claim result.name == name and identical(result.store, old store) and result.is_new()

  Node {
    name,
    marks,
    store,
    source: Source.new(name, marks, policy),
    destination: Destination.new(policy.rules),
    peers,
    waits: Waits.new(policy.timeout),
  }
}

pub fn Node.is_full(self) -> Bool { @store.used() >= @marks.full }

fn Node.is_busy(self) -> Bool { not @source.is_idle() }

// The moves that it has ended as a source, each with all the space that it has freed so far.
pub fn Node.moves(self) -> List<MoveRecord> {
  @source.history.map(record => {
    :moved(left) = record.result else return record
    freed = left.freed + (@store.freed_late.get(record.move)?.size else 0)
    MoveRecord { ..record, result: :moved(Departure { ..left, freed }) }
  })
}

// Starts a move if the node is full, and hasn't tried too recently.
pub fn Node.watch_space(edit self, now: Tick) {
  claim identical(@store, old @store)
  claim @has_acted_alone(old self)

  if not @is_full() {
    @waits.note_not_full(now)
  } else if @source.is_idle() and @waits.allow_try(now) {
    @waits.note_try(now)
    @start_move(now)
  }
}

pub fn Node.start_move(edit self, now: Tick) {
  require @source.is_idle()
  claim identical(@store, old @store)
  claim @has_acted_alone(old self)

  @source.start(@peers, now)
}

// Returns the requests that are due.
pub fn Node.tick(edit self, now: Tick) -> List<Message> {
  claim identical(@store, old @store)
  claim @has_acted_alone(old self)
  claim every message in result {
    message is :request(peer, tag, _)
      and tag.move.source == @name
      and @source.has_to_end(peer, tag.move)
  }

  claim every message in result {
    if message is :request(peer, tag, :commit(volumes)) {
      @source.is_committing(peer, tag.move) and @source.offers(@store, volumes)
    }
  }

  claim every message in result {
    if message is :request(peer, _, :store(blocks)) {
      every block in blocks { (old @source).may_send(peer, block) }
    }
  }

  claim every message in result { @source.policy.window.allows(message, now) }

  @source.tick(@store, now)
}

// Returns the answer, if there is one.
pub fn Node.receive(edit self, message: Message, now: Tick) -> Message? {
  // A block that the node claims to have is pinned,
  claim if result is some(:reply(_, tag, :pinned(blocks, _, _))) {
    every block in blocks { @store.is_pinned(tag.move, block) }
  }

  // and whatever arrives, it stays pinned until the node tells the source that the move has ended.
  claim every move: MoveId, block: BlockId {
    if (old @store).is_pinned(move, block) and not @store.is_pinned(move, block) {
      result is some(:reply(_, tag, :ended(_))) and tag.move == move
    }
  }

  // Of the blocks that it's asked about, it claims exactly those that it has.
  claim if message is :request(_, _, :compare(asked))
      and result is some(:reply(_, _, :pinned(blocks, _, _))) {
    every block: BlockId {
      blocks.has(block) == (asked.has(block) and (old @store).has(block))
    }
  }

  // It declines to compare just if the move has ended, or is new to a node that's full and busy.
  claim if message is :request(_, tag, :compare(_)) {
    (result is not some(:reply(_, _, :pinned(_, _, _))))
      == ((old @destination).ended.has(tag.move)
        or ((old self).is_full()
          and not (old @source).is_idle()
          and not (old @destination).compared.has(tag.move)
          and not (old @destination).reserved.has(tag.move)))
  }

  // Once it has compared, it cancels unasked only for lack of room, or a commit that's too late.
  claim if message is :request(_, tag, request)
      and result is some(:reply(_, _, :ended(:canceled)))
      and (old @destination).compared.has(tag.move)
      and not (old @destination).ended.has(tag.move) {
    request is :cancel
      or (old @destination).lacks_room(old @store, @marks, tag.move, request)
      or (request is :commit(_) and @source.policy.window.closes_at is some(last) and now > last)
  }

  // Only clients can use up reserved room, and until they do, blocks that are within it are taken.
  claim if message is :request(_, tag, request)
      and (old @destination).can_keep_promises(old @store, @marks) {
    @destination.can_keep_promises(@store, @marks)
      and (result is some(:reply(_, _, :pinned(_, _, _)))
        or not (old @destination).has_promised(old @store, tag.move, request))
  }

  claim if result is some(:outcome(_, change, :no_space)) { (old self).may_refuse(change) }

  // Only a client can fill a node, and never a move.
  claim message is :change(_, _)
    or @store.used() <= (old @store).used()
    or @store.used() < @marks.full

  // A full node gains no block from a move, even in place of another.
  claim if (old self).is_full() and message is not :change(_, _) {
    @store.has_no_new_block(old @store)
  }

  // It says whether it's full, and offers just the room that it would reserve.
  claim if result is some(:reply(_, _, :pinned(_, room, _))) {
    room.is_full == @is_full() and every count: Size, limit: Limit {
      (count <= room.under(limit)) == @can_promise(count, limit)
    }
  }

  claim if message is :request(_, tag, request)
      and request is :reserve(count, limit, _)
      and not (old @destination).ended.has(tag.move)
      and not (old @destination).reserved.has(tag.move) {
    @destination.reserved.get(tag.move)?.room
      == if (old self).can_promise(count, limit)
          and not (old @destination).would_clash(old @store, tag.move, request) {
            some(count)
          } else {
            none
          }
  }

  // A moved block that only pins keep is its move's leftover until it's freed or used again. It
  // counts for that move, once, just if it's freed first.
  claim if message is :reply(_, tag, _) {
    @store.has_left_over(old @store, tag.move)
  } else {
    @store.keeps_leftovers_of(old @store)
  }

  claim @store.has_counted_freeing(old @store)

  // No volume arrives after the tick at which the window closes.
  claim if @source.policy.window.closes_at is some(last) and now > last {
    every move: MoveId {
      if @destination.ended.get(move) == :committed { (old @destination).ended.has(move) }
    }
  }

  claim @has_received(old self, message, result)

  match message {
    :request(_, tag, request) => {
      if request is :compare(_) and @gives_way_to(tag.move) { @waits.give_way() }

      // No volume may change owner once the window has passed, so a late commit is taken as a
      // cancel. That ends the move, and the answer lets its source take writes again. A repeat of a
      // commit that came in time is still answered `committed`.
      is_too_late = request is :commit(_) and @source.policy.window.has_passed(now)
      heard = if is_too_late { Request.cancel } else { request }
      reply = try @destination.answer(edit @store, @marks, @is_busy(), tag.move, heard)
      :reply(@name, tag, reply)
    }
    :reply(peer, tag, reply) => {
      has_made_move = @source.hear(edit @store, peer, tag, reply, now)
      if has_made_move { @waits.note_move(now) }
      none
    }
    :change(_, change) => {
      outcome = try @serve(change)
      :outcome(@name, change, outcome)
    }
    :outcome(_, _, _) => panic("outcomes go to clients")
  }
}

// Whether a comparison for this move puts off the node's own next try. Full nodes that try in step
// would turn each other away every time, so the one with the later name gives way.
//
// A busy node also gives way for a late comparison of a move that it had already canceled, whatever
// the reason was. That move's source gets the same answer as one that's turned away.
fn Node.gives_way_to(self, move: MoveId) -> Bool {
  if not (@is_busy() and move.source < @name) { return false }
  @destination.turns_away(@store, @marks, @is_busy(), move)
    or @destination.ended.get(move) == :canceled
}

// Returns none if the client gets no answer, and so will ask again.
fn Node.serve(edit self, change: Change) -> Outcome? {
  claim identical(@store.pins, old @store.pins)
  claim @has_served(old self, change, result)
  claim if result == :no_space { (old self).may_refuse(change) }
  claim @has_noted_deletions(old self)
  claim @store.keeps_leftovers_of(old @store) and @store.has_counted_freeing(old @store)

  name = change.volume
  if @source.holds(name) { return none }

  // A deletion is its volume's last change, so it's the only one that a client can be waiting for.
  if @deleted.has(name) {
    return if change.action is :delete_volume { :done } else { none }
  }

  if not @store.volumes.has(name) { return :moved_to(try @source.last_destination(name)) }

  outcome = changes.apply(edit @store, @marks.capacity, change)
  if not @store.volumes.has(name) { @deleted.add(name) }
  outcome
}

// The rest of this file defines the terms of the claims.

pub spec fn Node.is_new(self) -> Bool {
  @source.is_idle()
    and @destination.reserved.is_empty()
    and @destination.ended.is_empty()
    and @deleted.is_empty()
}

pub spec fn Node.keeps_space_for(self, move: MoveId) -> Bool {
  @destination.reserved.has(move) or any block: BlockId { @store.is_pinned(move, block) }
}

// No pin or reserved room is left, and each reference count is the block's uses in the volumes. So
// a block that nothing uses has been freed, and no move has more space to come.
pub spec fn Node.is_tidy(self) -> Bool {
  (every move: MoveId { not @keeps_space_for(move) }) and every block: BlockId {
    @store.counts.of(block) == @store.volumes.values().sum(volume => volume.layout.count_of(block))
      and not @store.leftovers.has(block)
  }
}

// Whether this many more blocks would keep within the limit, on top of all that's reserved.
spec fn Node.can_promise(self, count: Int, limit: Limit) -> Bool {
  total = @store.used() + @destination.reserved.values().sum(promise => promise.room) + count
  count == 0 or match limit {
    :target => total <= @marks.target
    :last_resort => total < @marks.full
  }
}

// Whether the change repeats one that was refused, or needs a new block when the node has no space.
spec fn Node.may_refuse(self, change: Change) -> Bool {
  volume = @store.volumes.get(change.volume) else return false
  if change.number == volume.receipt.number { return volume.receipt.was_refused }
  @store.used() >= @marks.capacity and change.action is :write(_, block) and not @store.has(block)
}

// Whether its move has split no set since `before`. A volume has gone only by a deletion, or as the
// move ended, and only one that was already here has joined the move.
pub spec fn Node.splits_no_set(self, before: Node, rules: Rules) -> Bool {
  @source.splits_no_set(before.source, @store, rules) and every name: VolumeName {
    if before.store.volumes.has(name) {
      @store.volumes.has(name) or @deleted.has(name) or @source.is_idle()
    } else {
      before.source.is_moving(name) or not @source.is_moving(name)
    }
  }
}

// Whether it has only gone on with its own move since `before`, and heard from nobody.
pub spec fn Node.has_acted_alone(self, before: Node) -> Bool {
  @name == before.name
    and identical(@store, before.store)
    and identical(@destination, before.destination)
    and identical(@deleted, before.deleted)
    and @source.forgets_nothing_of(before.source)
    and @source.stands_by_commits_of(before.source)
}

// What the other nodes rely on, when this one has received a message and given this answer.
pub spec fn Node.has_received(self, before: Node, message: Message, answer: Message?) -> Bool {
  @name == before.name and match message {
    :request(_, tag, request) => identical(@source, before.source)
      and identical(@deleted, before.deleted)
      and @has_answered(before, tag, answer)
      and @has_installed_only_a_commit(before, tag.move, request)
    :reply(peer, tag, reply) => answer is none
      and @is_same_destination(before)
      and identical(@deleted, before.deleted)
      and @source.forgets_only_what_ended(before.source, peer, tag, reply)
      and @source.has_obeyed(before.source, @store, before.store, peer, tag.move, reply)
    :change(_, change) => @is_same_destination(before)
      and identical(@source, before.source)
      and @has_noted_deletions(before)
      and @has_told_client(before, change, answer)
    :outcome(_, _, _) => false
  }
}

// Only the request's own move gains space or ends, and the answer says how that stands.
spec fn Node.has_answered(self, before: Node, tag: Tag, answer: Message?) -> Bool {
  is_honest = match answer {
    none => true
    some(:reply(from, answered, reply)) => from == @name
      and answered == tag
      and if reply is :ended(ending) { @destination.ended.get(tag.move) == ending } else { true }
    else => false
  }

  is_honest and every move: MoveId {
    if move != tag.move or before.destination.ended.has(move) {
      @destination.ended.get(move) == before.destination.ended.get(move)
        and (before.keeps_space_for(move) or not @keeps_space_for(move))
    }
  }
}

// When the node commits, it has the volumes as they were sent. No other request changes a volume.
spec fn Node.has_installed_only_a_commit(
  self,
  before: Node,
  move: MoveId,
  request: Request,
) -> Bool {
  if @destination.ended.get(move) == :committed and not before.destination.ended.has(move) {
    request is :commit(volumes) and @store.has_gained(before.store, volumes)
  } else {
    identical(@store.volumes, before.store.volumes)
  }
}

spec fn Node.is_same_destination(self, before: Node) -> Bool {
  identical(@destination, before.destination) and identical(@store.pins, before.store.pins)
}

// A client is told the truth about its own change.
spec fn Node.has_told_client(self, before: Node, change: Change, answer: Message?) -> Bool {
  match answer {
    none => @has_served(before, change, none)
    some(:outcome(from, answered, outcome)) =>
      from == @name and answered == change and @has_served(before, change, outcome)
    else => false
  }
}

// Whether the node's volumes have changed since `before` just as the outcome says. Away from its
// volume, or during a handover, the only change that's `done` is a deletion that was made here.
spec fn Node.has_served(self, before: Node, change: Change, outcome: Outcome?) -> Bool {
  name = change.volume
  if before.store.volumes.get(name) is some(volume)
      and not before.source.holds(name)
      and not before.deleted.has(name) {
    return @store.differs_only_in(before.store, name)
      and changes.is_true_outcome(outcome, change, volume, @store.volumes.get(name))
  }

  identical(@store, before.store)
    and outcome != :no_space
    and (outcome != :done or (change.action is :delete_volume and before.deleted.has(name)))
}

spec fn Node.has_noted_deletions(self, before: Node) -> Bool {
  every name: VolumeName {
    @deleted.has(name)
      == (before.deleted.has(name)
        or (before.store.volumes.has(name) and not @store.volumes.has(name)))
  }
}
