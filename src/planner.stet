// Chooses which volumes to move together, and where.
//
// Adding the best single volume each time would miss a family of clones, since none of them frees
// much until the last one goes. So each greedy step adds a volume together with some number of its
// closest relatives, taking the choice that frees the most needed space for each block sent. A set
// that the placement rules join is weighed as if it were one volume.
//
// There are two fallbacks for when that finds no move. The last resort lets a peer go beyond its
// target. After that, the steps needn't reach the minimum yield, though the whole move still has
// to. `propose` has their order. It isn't proved, so `checked_plan` has the last word.
import ./ids { BlockId, NodeName, Percent }
import ./placement { Rules }
import ./protocol { Limit, Residents, Room }
import ./savings { Group }
import ./sharing { Sharing }
import ./store { Store }

// What a node said when it was asked to compare identifiers.
pub data Candidate { node: NodeName, blocks: Set<BlockId>, room: Room, residents: Residents }

pub data Goal {
  blocks: Size,        // how many to free
  min_yield: Percent,  // how many a move has to free for every 100 that it sends
}

pub data Plan {
  destination: NodeName,
  group: Group,
  savings: Size,
  savings_alone: Int,  // the total of what each volume would free if it were the only one to move
  to_send: Size,
  limit: Limit,
}

// Returns none if no group that's allowed and worth moving was found to fit anywhere.
pub fn plan(
  store: Store,
  candidates: [Candidate],
  goal: Goal,
  rules: Rules = Rules.of([]),
) -> Plan? {
  claim if result is some(chosen) {
    chosen.savings == savings.predicted(store, chosen.group).size
  }

  claim if result is some(chosen) {
    chosen.savings_alone == chosen.group.keys().sum(name => savings.alone(store, name).size)
  }

  claim if result is some(chosen) { may_leave(chosen.group, store, rules) }
  claim if result is some(chosen) {
    chosen.savings > 0 and chosen.savings * 100 >= chosen.to_send * goal.min_yield
  }

  sharing = Sharing.of(store, rules)
  choice = try propose(sharing, candidates, goal, rules)
  checked_plan(store, choice.group(store, sharing, rules), choice, goal, rules)
}

// Returns the first choice that frees anything: within a peer's target, then as a last resort, and
// then both again with no minimum yield, since a group can be worthwhile as a whole though no step
// toward it is.
fn propose(sharing: Sharing, candidates: [Candidate], goal: Goal, rules: Rules) -> Choice? {
  for min_yield in [goal.min_yield, 0] {
    for limit in [Limit.target, :last_resort] {
      choice = pick_destination(sharing, candidates, Goal { ..goal, min_yield }, rules, limit)
      if choice is not none { return choice }
    }
  }

  none
}

// The chosen volumes, each with all of its joined set, in the store's order.
fn Choice.group(self, store: Store, sharing: Sharing, rules: Rules) -> Group {
  leaders = Set.of(@members.map(member => rules.leader(sharing.units[member].names[0])))
  Set.of(store.volumes.keys().filter(name => leaders.has(rules.leader(name))))
}

// Predicts the group's savings by proved code. Returns none if the move isn't worthwhile as a
// whole, and no other is tried then.
fn checked_plan(store: Store, group: Group, choice: Choice, goal: Goal, rules: Rules) -> Plan? {
  if group.any(name => rules.stays(name)) { panic("the search chose a volume that has to stay") }
  freed = savings.predicted(store, group).size
  if not goal.is_worthwhile(freed, choice.sent) { return none }
  Plan {
    destination: choice.destination,
    group,
    savings: freed,
    savings_alone: group.keys().sum(name => savings.alone(store, name).size),
    to_send: choice.sent,
    limit: choice.limit,
  }
}

// Whether the group has no volume that has to stay, and leaves no part of a set behind.
pub spec fn may_leave(group: Group, store: Store, rules: Rules) -> Bool {
  every name in group {
    store.volumes.has(name)
      and not rules.stays(name)
      and every other, _ in store.volumes { group.has(other) or not rules.are_joined(name, other) }
  }
}

// Grows a group for each peer, and keeps the best one, unless it frees nothing.
fn pick_destination(
  sharing: Sharing,
  candidates: [Candidate],
  goal: Goal,
  rules: Rules,
  limit: Limit,
) -> Choice? {
  choices = candidates
    .filter(candidate => limit is :last_resort or not candidate.room.is_full)
    .map(candidate => grow_group(sharing, candidate, goal, rules, limit))
  best = try choices.min_by(choice => {
    (-min(choice.freed, goal.blocks), choice.sent, -choice.room, choice.destination)
  })

  if best.freed > 0 { best } else { none }
}

// A group that's being put together for one destination, with its running totals in blocks.
type Choice {
  destination: NodeName,
  limit: Limit,
  can_add: List<Bool>,      // for each unit, whether it isn't a member and the rules let it go
  lacking: List<Int>,       // for each bundle, how many of its blocks the destination lacks
  users_inside: List<Int>,  // for each bundle, how many of its users are members
  room: Size,
  members: Set<Int> = Set(),
  freed: Int = 0,
  sent: Int = 0,
}

// Some units to add to a choice. Space that they free beyond the goal isn't `useful`.
type Step { units: List<Int>, gain: Gain }
type Gain { useful: Int, sent: Int }

// Takes greedy steps for one peer, until the goal is met or no step is left.
fn grow_group(
  sharing: Sharing,
  candidate: Candidate,
  goal: Goal,
  rules: Rules,
  limit: Limit,
) -> Choice {
  clashing = rules.clashing(sharing.units.flat_map(unit => unit.names), candidate.residents)
  var choice = Choice {
    destination: candidate.node,
    limit,
    can_add: sharing.units.map(unit => {
      not unit.names.any(name => rules.stays(name) or clashing.has(name))
    }),
    lacking: sharing.bundles.map(bundle => bundle.blocks.count(id => not candidate.blocks.has(id))),
    users_inside: List.filled(sharing.bundles.size, 0),
    room: candidate.room.under(limit),
  }

  // Weighing every unit again after each step would take minutes with thousands of them. So steps
  // queue by what they were last worth, and are weighed again when they reach the front.
  var queue = Heap<Step>()
  while choice.freed < goal.blocks {
    if queue.is_empty() {
      for first in 0..sharing.units.size {
        if choice.best_step_from(first, sharing, goal) is some(step) { queue.push(step, beats) }
      }
    }

    stale = queue.pop(beats) else break
    step = choice.best_step_from(stale.units[0], sharing, goal) else continue
    if queue.peek() is some(rival) and beats(rival, step) {
      queue.push(step, beats)
      continue
    }

    for unit in step.units { choice.add(unit, sharing) }
    choice.drop_useless(step.units, sharing)

    // These have just become cheaper to add, so their places in the queue are too far back.
    for first in choice.closest_left_behind(step.units, sharing) {
      if choice.best_step_from(first, sharing, goal) is some(next) { queue.push(next, beats) }
    }
  }

  choice
}

// Tries `first` with more and more of its relatives, passing over those that don't fit. The choice
// is left as it was.
fn Choice.best_step_from(edit self, first: Int, sharing: Sharing, goal: Goal) -> Step? {
  if not @can_add[first] { return none }
  freed_before = @freed
  sent_before = @sent
  var added = List<Int>(), best: Gain? = none, best_count = 0
  for unit in [first] + sharing.units[first].relatives {
    if not @can_add[unit] { continue }
    @add(unit, sharing)
    if @sent > @room {
      @remove(unit, sharing)
      if unit == first { break }
      continue
    }

    added.push(unit)
    gain = Gain { useful: min(@freed, goal.blocks) - freed_before, sent: @sent - sent_before }
    if not goal.is_worthwhile(@freed - freed_before, gain.sent) { continue }
    is_best = if best is some(rival) { gain.beats(rival) } else { true }
    if is_best { (best, best_count) = (gain, added.size) }
    if @freed >= goal.blocks { break }
  }

  for unit in added { @remove(unit, sharing) }
  Step { units: added[..best_count], gain: try best }
}

fn Goal.is_worthwhile(self, freed: Int, sent: Int) -> Bool {
  freed > 0 and freed * 100 >= sent * @min_yield
}

// Compares the space freed for each block sent, without dividing. A tie goes to the larger gain.
fn Gain.beats(self, rival: Gain) -> Bool {
  (@useful * rival.sent, @useful) > (rival.useful * @sent, rival.useful)
}

fn beats(step: Step, rival: Step) -> Bool { step.gain.beats(rival.gain) }

fn Choice.closest_left_behind(self, units: [Int], sharing: Sharing) -> Set<Int> {
  Set.of(units.filter_map(unit => {
    sharing.units[unit].relatives.first_where(relative => @can_add[relative])
  }))
}

// A relative may have come along whose blocks all stay for other units anyway.
fn Choice.drop_useless(edit self, units: [Int], sharing: Sharing) {
  for unit in units {
    freed_with = @freed
    @remove(unit, sharing)
    if @freed < freed_with { @add(unit, sharing) }
  }
}

// A bundle is sent for its first user to join, and freed by its last.
fn Choice.add(edit self, unit: Int, sharing: Sharing) {
  @members.add(unit)
  @can_add[unit] = false
  for number in sharing.units[unit].bundles {
    bundle = sharing.bundles[number]
    if @users_inside[number] == 0 { @sent += @lacking[number] }
    @users_inside[number] += 1
    if @users_inside[number] == bundle.users.size { @freed += bundle.freeable }
  }
}

fn Choice.remove(edit self, unit: Int, sharing: Sharing) {
  @members.swap_remove(unit)
  @can_add[unit] = true
  for number in sharing.units[unit].bundles {
    bundle = sharing.bundles[number]
    if @users_inside[number] == bundle.users.size { @freed -= bundle.freeable }
    @users_inside[number] -= 1
    if @users_inside[number] == 0 { @sent -= @lacking[number] }
  }
}
