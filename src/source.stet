// The rules that a full node follows to move volumes away. It compares identifiers with every peer,
// plans a move, and then sees it through lost messages. It makes one move at a time.
import ./ids { BlockId, MoveId, NodeName, Percent, Tick, VolumeName }
import ./marks { Marks }
import ./placement { Rules }
import ./planner { Candidate, Goal, Plan }
import ./protocol { Message, Reply, Request, Tag }
import ./store { Store, Volume }
import ./transfer { BatchSize, Departure, Transfer }
import ./window { Window }

// A peer that misses this many requests in a row is given up on.
const max_tries = 8

pub data Policy {
  min_yield: Percent,
  batch_size: BatchSize,
  timeout: Tick,
  rules: Frozen<Rules> = Frozen.of(Rules.of([])),
  window: Window = Window {},
}

pub type CancelReason = no_room | no_answer | volumes_deleted | breaks_rule | out_of_time
pub type MoveResult = moved(Departure) | canceled(CancelReason)

pub data MoveRecord {
  move: MoveId,
  plan: Plan,
  blocks_sent: Int,
  result: MoveResult,
  reported_at: Tick,  // when the source ended it, or when the window closed if it ran out of time

  // When the source learned that the move had run out of time, if that was after the window closed.
  writes_waited_until: Tick?,
}

type Survey { waiting_for: List<NodeName>, candidates: List<Candidate> = [] }
type Activity = idle | surveying(Survey) | moving(Transfer)

pub type Source {
  marks: Marks,
  pub readonly policy: Policy,
  tag: Tag,  // of the latest request, which is the only one whose replies count
  activity: Activity = :idle,
  ask_at: Tick = 0,
  tries: Int = 0,  // since the last answer

  // When to repeat each cancel that hasn't been answered. Nothing else releases the peer's pins.
  cancels: Map<(NodeName, Tag), Tick> = Map(),
  pub readonly history: List<MoveRecord> = [],
}
  claim every peer: NodeName, tag: Tag {
    if @cancels.has((peer, tag)) { tag.move.source == @tag.move.source }
  }
  claim every method {
    @name() == (old self).name() and @tag.serial >= old @tag.serial
  }

  claim every name: VolumeName { not (@is_moving(name) and @policy.rules.value.stays(name)) }
  claim every method { identical(@policy, old @policy) }

pub fn Source.new(name: NodeName, marks: Marks, policy: Policy) -> Source {
  Source { marks, policy, tag: Tag { move: MoveId { source: name, number: 0 }, serial: 0 } }
}

pub fn Source.is_idle(self) -> Bool { @activity is :idle }

pub fn Source.is_settled(self) -> Bool {
  claim if result {
    every peer: NodeName, move: MoveId { not @has_to_end(peer, move) }
  }

  @is_idle() and @cancels.is_empty()
}

// Whether changes to the volume have to wait.
pub fn Source.holds(self, name: VolumeName) -> Bool {
  @activity is :moving(transfer) and transfer.holds(name)
}

// Where this node last moved the volume to, if it ever did.
pub fn Source.last_destination(self, name: VolumeName) -> NodeName? {
  record =
    try @history.last_where(record => record.result is :moved(left) and left.volumes.has(name))
  record.plan.destination
}

// Does nothing once the window has closed.
pub fn Source.start(edit self, peers: [NodeName], now: Tick) {
  require @is_idle()
  claim @forgets_nothing_of(old self) and @has_compared_nothing(old self)
  claim @stands_by_commits_of(old self)
  claim @is_idle() == (@policy.window.closes_at is some(last) and now >= last)

  if not @policy.window.is_open(now) { return }
  @tag.move.number += 1
  @activity = :surveying(Survey { waiting_for: peers })
  @move_on(now)
}

// Returns the requests that are due. They're made only now, as they leave, so that no change can
// free a block between its being chosen and its being sent.
pub fn Source.tick(edit self, store: Store, now: Tick) -> List<Message> {
  // A block is sent only after its destination has said that it lacks it, and once for each time.
  claim every message in result {
    if message is :request(peer, _, :store(blocks)) {
      every block in blocks {
        (old self).may_send(peer, block) and not @may_send(peer, block)
      }
    }
  }

  claim every peer: NodeName, block: BlockId {
    if @may_send(peer, block) { (old self).may_send(peer, block) }
  }

  // A question really is sent, under a new tag, so no answer to another can be taken for its own.
  claim every peer: NodeName, tag: Tag, block: BlockId {
    if @is_asking_about(peer, tag, block) and not (old self).is_asking_about(peer, tag, block) {
      tag.serial > old @tag.serial
        and result.first() is some(:request(to, sent_tag, request))
        and to == peer
        and sent_tag == tag
        and request.names(block)
    }
  }

  // Any request may leave pins, so the source has to end the move at every peer that it asks.
  claim every message in result {
    message is :request(peer, tag, _) and tag.move.source == @name() and @has_to_end(peer, tag.move)
  }

  claim @forgets_nothing_of(old self)

  // A commit has just the volumes that are held, and they stay held until it's answered.
  claim every message in result {
    if message is :request(peer, tag, :commit(volumes)) {
      @is_committing(peer, tag.move) and @offers(store, volumes)
    }
  }

  claim @stands_by_commits_of(old self)
  claim every name: VolumeName {
    if @holds(name) { (old self).holds(name) or store.volumes.has(name) }
  }

  claim @splits_no_set(old self, store, @policy.rules.value)

  // Once the window has closed, it only cancels, and all that's left is an unanswered commit.
  claim every message in result { @policy.window.allows(message, now) }
  claim if @policy.window.closes_at is some(last) and now >= last {
    @is_idle() or any peer: NodeName { (old self).is_committing(peer, @tag.move) }
  }

  if not @policy.window.is_open(now) { @run_out_of_time(now) }

  var requests = List<Message>()
  if not @is_idle() and now >= @ask_at {
    if @tries >= max_tries { @stop_waiting(store, now) }
    requests = @ask(store, now)
  }

  requests + due_cancels(edit @cancels, now, @policy.timeout)
}

fn due_cancels(
  edit cancels: Map<(NodeName, Tag), Tick>,
  now: Tick,
  timeout: Tick,
) -> List<Message> {
  claim every message in result {
    message is :request(peer, tag, :cancel) and cancels.has((peer, tag))
  }

  claim every key: (NodeName, Tag) { cancels.has(key) == (old cancels).has(key) }

  var requests = List<Message>()
  for (peer, tag), edit due in cancels {
    if now < due { continue }
    requests.push(:request(peer, tag, :cancel))
    due = now + timeout
  }

  requests
}

// Returns whether the reply has made the move, by saying that it was committed.
pub fn Source.hear(
  edit self,
  edit store: Store,
  peer: NodeName,
  tag: Tag,
  reply: Reply,
  now: Tick,
) -> Bool {
  claim identical(store.pins, old store.pins)
  claim store.used() <= (old store).used() and store.has_no_new_block(old store)

  // A source keeps its volumes until it hears that they've been committed.
  claim identical(store, old store) or reply == :ended(:committed)
  claim @has_obeyed(old self, store, old store, peer, tag.move, reply)
  claim every name: VolumeName {
    if @holds(name) { (old self).holds(name) }
  }

  // A block counts as lacking only if the answer to a question about it leaves it out.
  claim every to: NodeName, block: BlockId {
    if @may_send(to, block) and not (old self).may_send(to, block) {
      to == peer
        and (old self).is_asking_about(peer, tag, block)
        and reply is :pinned(blocks, _, _)
        and not blocks.has(block)
    }
  }

  claim every to: NodeName, asked: Tag, block: BlockId {
    if @is_asking_about(to, asked, block) { (old self).is_asking_about(to, asked, block) }
  }

  claim @forgets_only_what_ended(old self, peer, tag, reply)
  claim @splits_no_set(old self, store, @policy.rules.value)

  if reply is :ended(_) { @cancels.swap_remove((peer, tag)) }
  if tag != @tag { return false }
  match edit @activity {
    :idle => {}
    :surveying(survey) => {
      survey.note(peer, reply)
      if survey.waiting_for.is_empty() { @choose(store, now) }
    }
    :moving(transfer) if not transfer.expects(peer, reply) => {}
    :moving(transfer) => match reply {
      :reserved => {
        transfer.note_reserved()
        @move_on(now)
      }
      :pinned(blocks, _, _) => {
        transfer.note_pinned(blocks)
        @move_on(now)
      }
      :ended(:committed) => {
        @end(:moved(transfer.finish(edit store, tag.move)), now)
        return true
      }
      // Only an unanswered commit outlasts the window, and this one wasn't taken in time.
      :ended(_) if @policy.window.has_passed(now) => @end(:canceled(:out_of_time), now)
      :ended(:canceled) => @end(:canceled(:no_room), now)
      :ended(:barred) => @end(:canceled(:breaks_rule), now)
    }
  }

  false
}

fn Survey.note(edit self, peer: NodeName, reply: Reply) {
  claim every other: NodeName {
    if (old self).involves(other) and not @involves(other) { other == peer and reply is :ended(_) }
  }

  position = @waiting_for.find(peer) else return
  match reply {
    :pinned(blocks, room, residents) =>
      @candidates.push(Candidate { node: peer, blocks: Set.of(blocks), room, residents })
    :ended(_) => {}
    :reserved => return
  }

  @waiting_for.remove(position)
}

// Stops listening for replies to the latest request, and makes the next one due.
fn Source.move_on(edit self, now: Tick) {
  @tag.serial += 1
  @tries = 0
  @ask_at = now
}

fn Source.ask(edit self, store: Store, now: Tick) -> List<Message> {
  @tag.serial += 1
  @tries += 1
  @ask_at = now + @policy.timeout
  match edit @activity {
    :idle => []
    :surveying(survey) => {
      survey.waiting_for.map(peer => Message.request(peer, @tag, :compare(store.counts.blocks())))
    }
    // Only an unanswered commit outlasts the window. A cancel's answer says if it came in time.
    :moving(transfer) if not @policy.window.is_open(now) => [
      :request(transfer.plan.destination, @tag, :cancel),
    ]
    :moving(transfer) => {
      request = transfer.next_request(store) else {
        @end(:canceled(:volumes_deleted), now)
        return []
      }

      [:request(transfer.plan.destination, @tag, request)]
    }
  }
}

fn Source.stop_waiting(edit self, store: Store, now: Tick) {
  claim @forgets_nothing_of(old self) and @has_compared_nothing(old self)
  claim @stands_by_commits_of(old self)
  claim every name: VolumeName {
    if @holds(name) { (old self).holds(name) }
  }

  claim @splits_no_set(old self, store, @policy.rules.value)

  match @activity {
    :idle => {}
    :surveying(_) => @choose(store, now)
    :moving(transfer) => if transfer.can_cancel() { @end(:canceled(:no_answer), now) }
  }
}

fn Source.run_out_of_time(edit self, now: Tick) {
  claim @forgets_nothing_of(old self) and @tag.move == old @tag.move
  claim if old @activity is :moving(transfer) and not transfer.can_cancel() {
    identical(self, old self)
  } else {
    @is_idle()
  }

  match @activity {
    :idle => {}
    :surveying(_) => @end_survey(none, now)
    :moving(transfer) => if transfer.can_cancel() { @end(:canceled(:out_of_time), now) }
  }
}

// Deletions during the survey may have left nothing to free.
pub fn Source.goal(self, store: Store) -> Goal {
  Goal { blocks: max(store.used() - @marks.target, 0), min_yield: @policy.min_yield }
}

// Ends the survey, and plans with the peers that have answered.
fn Source.choose(edit self, store: Store, now: Tick) {
  claim @forgets_nothing_of(old self)
  claim if @activity is :moving(transfer) {
    transfer.is_reserving() and planner.may_leave(transfer.group, store, @policy.rules.value)
  }

  claim @tag.move == old @tag.move

  :surveying(survey) = @activity else panic("no survey is running")
  plan = planner.plan(store, survey.candidates, @goal(store), @policy.rules.value)
  @end_survey(plan, now)
}

// Starts on the plan, if there is one, and releases every other peer.
fn Source.end_survey(edit self, plan: Plan?, now: Tick) {
  proved require if plan is some(chosen) {
    every name in chosen.group { not @policy.rules.value.stays(name) }
  }

  claim @forgets_nothing_of(old self) and @tag.move == old @tag.move
  claim @is_idle()
    or (@activity is :moving(transfer)
      and transfer.is_reserving()
      and plan is some(chosen)
      and identical(transfer.group, chosen.group))

  :surveying(survey) = replace(edit @activity, :idle) else panic("no survey is running")

  // The cancels go out in this order, whoever answered first. No rule needs the most room to come
  // first, but the network draws each message's fate as it's sent, so another order would change
  // the run that a seed gives.
  candidates = survey.candidates.sorted_by(candidate => (-candidate.room.target, candidate.node))

  // A silent peer may have pinned blocks too.
  silent = survey.waiting_for
  for at, peer in silent {
    invariant @tag.move == old @tag.move and @keeps_cancels_of(old self)
    invariant every done in silent[..at] { @is_canceling(done, @tag.move) }

    @cancel(peer, now)
  }

  spec surveyed = self
  for at, candidate in candidates {
    invariant @tag.move == old @tag.move and @keeps_cancels_of(surveyed)
    invariant every done in candidates[..at] {
      @is_canceling(done.node, @tag.move)
        or (plan?.destination == done.node and @activity.involves(done.node))
    }

    if plan is some(chosen) and chosen.destination == candidate.node {
      @activity = :moving(Transfer.new(chosen, candidate.blocks, @policy.batch_size))
    } else {
      @cancel(candidate.node, now)
    }
  }

  @move_on(now)
}

fn Source.end(edit self, take outcome: MoveResult, now: Tick) {
  claim @is_idle() and @tag.move == old @tag.move and @keeps_cancels_of(old self)
  claim old outcome is :moved(_) or @forgets_nothing_of(old self)

  :moving(transfer) = replace(edit @activity, :idle) else panic("no move is running")
  if outcome is :canceled(_) { @cancel(transfer.plan.destination, now) }

  // A move runs out of time as the window closes. A source that has sent its commit learns so only
  // from the answer, and has kept writes waiting until then.
  ran_out_at = if outcome is :canceled(:out_of_time) { @policy.window.closes_at } else { none }
  has_learned_late = ran_out_at is not none and @policy.window.has_passed(now)
  @history.push(MoveRecord {
    move: @tag.move,
    plan: transfer.plan,
    blocks_sent: transfer.blocks_sent,
    result: outcome,
    reported_at: ran_out_at else now,
    writes_waited_until: if has_learned_late { now } else { none },
  })
}

fn Source.cancel(edit self, peer: NodeName, now: Tick) {
  claim @is_canceling(peer, @tag.move)
  claim @keeps_cancels_of(old self)

  @tag.serial += 1
  @cancels[(peer, @tag)] = now
}

// The rest of this file defines the terms of the claims. First, those about ending every move.

pub spec fn Source.name(self) -> NodeName { @tag.move.source }

// Whether the source still means to end the move at this peer, by a commit or a cancel.
pub spec fn Source.has_to_end(self, peer: NodeName, move: MoveId) -> Bool {
  @is_canceling(peer, move) or (move == @tag.move and @activity.involves(peer))
}

spec fn Source.is_canceling(self, peer: NodeName, move: MoveId) -> Bool {
  any tag: Tag { tag.move == move and @cancels.has((peer, tag)) }
}

spec fn Source.keeps_cancels_of(self, before: Source) -> Bool {
  every peer: NodeName, move: MoveId {
    @is_canceling(peer, move) or not before.is_canceling(peer, move)
  }
}

spec fn Activity.involves(self, peer: NodeName) -> Bool {
  match self {
    :idle => false
    :surveying(survey) => survey.involves(peer)
    :moving(transfer) => peer == transfer.plan.destination
  }
}

spec fn Survey.involves(self, peer: NodeName) -> Bool {
  @waiting_for.has(peer) or any candidate in @candidates { candidate.node == peer }
}

// Whether it still has to end every move that it had to before.
pub spec fn Source.forgets_nothing_of(self, before: Source) -> Bool {
  every peer: NodeName, move: MoveId {
    @has_to_end(peer, move) or not before.has_to_end(peer, move)
  }
}

// The same, unless this reply says that the move has ended at its sender.
pub spec fn Source.forgets_only_what_ended(
  self,
  before: Source,
  from: NodeName,
  tag: Tag,
  reply: Reply,
) -> Bool {
  every peer: NodeName, move: MoveId {
    if before.has_to_end(peer, move) and not @has_to_end(peer, move) {
      peer == from and move == tag.move and reply is :ended(_)
    }
  }
}

// Those about handing volumes over.

// Whether it has sent the peer a commit, and is waiting to hear how the move ended.
pub spec fn Source.is_committing(self, peer: NodeName, move: MoveId) -> Bool {
  @activity is :moving(transfer)
    and not transfer.can_cancel()
    and peer == transfer.plan.destination
    and move == @tag.move
}

// Whether the move is one that it may send a first commit for, now or later.
pub spec fn Source.has_yet_to_commit(self, move: MoveId) -> Bool {
  is_copying = match @activity {
    :idle => false
    :surveying(_) => true
    :moving(transfer) => transfer.can_cancel()
  }

  move.number > @tag.move.number or (move.number == @tag.move.number and is_copying)
}

// Whether these are just the volumes that it holds, as they are in its store.
pub spec fn Source.offers(self, store: Store, volumes: Map<VolumeName, Volume>) -> Bool {
  every name: VolumeName {
    volumes.get(name) == if @holds(name) { store.volumes.get(name) } else { none }
  }
}

// Whether it has gone back on no commit since `before`, and has reopened no move.
pub spec fn Source.stands_by_commits_of(self, before: Source) -> Bool {
  (every move: MoveId {
    before.has_yet_to_commit(move) or not @has_yet_to_commit(move)
  })
    and every peer: NodeName, move: MoveId {
      if before.is_committing(peer, move) {
        @is_committing(peer, move) and every name: VolumeName { @holds(name) == before.holds(name) }
      } else {
        before.has_yet_to_commit(move) or not @is_committing(peer, move)
      }
    }
}

// Whether a reply has ended a handover in the way that it said, or else has left the volumes alone.
pub spec fn Source.has_obeyed(
  self,
  before: Source,
  store: Store,
  store_before: Store,
  peer: NodeName,
  move: MoveId,
  reply: Reply,
) -> Bool {
  if not (before.is_committing(peer, move) and @is_idle()) {
    return identical(store, store_before) and @stands_by_commits_of(before)
  }

  @tag.move == move and match reply {
    :ended(:canceled | :barred) => identical(store, store_before)
    :ended(:committed) => every name: VolumeName {
      store.volumes.get(name)
        == if before.holds(name) { none } else { store_before.volumes.get(name) }
    }
    else => false
  }
}

// Those about sending only what the destination lacks.

// Whether the request with this tag named the block, and is still waiting for the peer's answer.
spec fn Source.is_asking_about(self, peer: NodeName, tag: Tag, block: BlockId) -> Bool {
  @activity is :moving(transfer)
    and peer == transfer.plan.destination
    and tag == @tag
    and transfer.is_asking_about(block)
}

// Whether the peer has said that it lacks the block, and it hasn't been sent since.
pub spec fn Source.may_send(self, peer: NodeName, block: BlockId) -> Bool {
  @activity is :moving(transfer) and peer == transfer.plan.destination and transfer.may_send(block)
}

// Whether it has neither asked nor been told about any block since `before`.
spec fn Source.has_compared_nothing(self, before: Source) -> Bool {
  (every peer: NodeName, block: BlockId {
    before.may_send(peer, block) or not @may_send(peer, block)
  })
    and every peer: NodeName, tag: Tag, block: BlockId {
      before.is_asking_about(peer, tag, block) or not @is_asking_about(peer, tag, block)
    }
}

// Those about the placement rules.

pub spec fn Source.is_moving(self, name: VolumeName) -> Bool {
  @activity is :moving(transfer) and transfer.group.has(name)
}

// Whether a group that's new since `before` has all of its sets' stored volumes, and one that isn't
// has dropped none of them.
pub spec fn Source.splits_no_set(self, before: Source, store: Store, rules: Rules) -> Bool {
  every a: VolumeName, b: VolumeName {
    if @is_moving(a) and rules.are_joined(a, b) {
      (before.is_moving(a) or store.volumes.has(a))
        and (@is_moving(b)
          or not store.volumes.has(b)
          or (before.is_moving(a) and not before.is_moving(b)))
    }
  }
}
