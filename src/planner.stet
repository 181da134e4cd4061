// Chooses which volumes to move together, and where.
//
// Adding the best single volume each time would miss a family of clones, since none of them frees
// much until the last one goes. So each greedy step adds a volume together with some number of its
// closest relatives, taking the choice that frees the most needed space for each block sent.
import ./ids { BlockId, NodeName, Percent }
import ./protocol { Limit, Room }
import ./savings { Group }
import ./sharing { Sharing }
import ./store { Store }

// What a node said when it was asked to compare identifiers.
pub data Candidate { node: NodeName, blocks: Set<BlockId>, room: Room }

pub data Goal {
  blocks: Size,        // how many to free
  min_yield: Percent,  // how many a move has to free for every 100 that it sends
}

pub data Plan {
  destination: NodeName,
  group: Group,
  savings: Size,
  savings_alone: Int,  // the total of what each volume would free if it were the only one to move
  to_send: Size,
  limit: Limit,
}

// Returns none if no group that's worth moving was found to fit anywhere.
pub fn plan(store: Store, candidates: [Candidate], goal: Goal) -> Plan? {
  claim if result is some(chosen) {
    chosen.savings == savings.predicted(store, chosen.group).size
  }

  claim if result is some(chosen) {
    chosen.savings_alone == chosen.group.keys().sum(name => savings.alone(store, name).size)
  }

  sharing = Sharing.of(store)
  choice = try (best_choice(sharing, candidates, goal, :target)
    else best_choice(sharing, candidates, goal, :last_resort))

  // The search only proposes a group. The predictions come from proved code.
  group = Set.of(choice.members.keys().sorted().map(member => sharing.volumes[member].name))
  Plan {
    destination: choice.destination,
    group,
    savings: savings.predicted(store, group).size,
    savings_alone: group.keys().sum(name => savings.alone(store, name).size),
    to_send: choice.sent,
    limit: choice.limit,
  }
}

fn best_choice(sharing: Sharing, candidates: [Candidate], goal: Goal, limit: Limit) -> Choice? {
  choices = candidates
    .filter(candidate => limit is :last_resort or not candidate.room.is_full)
    .map(candidate => choose(sharing, candidate, goal, limit))
  best = try choices.min_by(choice => {
    (-min(choice.freed, goal.blocks), choice.sent, -choice.room, choice.destination)
  })

  if best.freed > 0 { best } else { none }
}

// A group that's being put together for one destination, with its running totals in blocks.
type Choice {
  destination: NodeName,
  limit: Limit,
  lacking: List<Int>,       // for each bundle, how many of its blocks the destination lacks
  users_inside: List<Int>,  // for each bundle, how many of its users are members
  room: Size,
  members: Set<Int> = Set(),
  freed: Int = 0,
  sent: Int = 0,
}

// Some volumes to add to a choice. Space that they free beyond the goal isn't `useful`.
type Step { volumes: List<Int>, gain: Gain }
type Gain { useful: Int, sent: Int }

fn choose(sharing: Sharing, candidate: Candidate, goal: Goal, limit: Limit) -> Choice {
  var choice = Choice {
    destination: candidate.node,
    limit,
    lacking: sharing.bundles.map(bundle => bundle.blocks.count(id => not candidate.blocks.has(id))),
    users_inside: List.filled(sharing.bundles.size, 0),
    room: candidate.room.under(limit),
  }

  // Weighing every volume again after each step would take minutes with thousands of them. So steps
  // queue by what they were last worth, and are weighed again when they reach the front.
  var queue = Heap<Step>()
  while choice.freed < goal.blocks {
    if queue.is_empty() {
      for first in 0..sharing.volumes.size {
        if choice.best_step_from(first, sharing, goal) is some(step) { queue.push(step, beats) }
      }
    }

    stale = queue.pop(beats) else break
    step = choice.best_step_from(stale.volumes[0], sharing, goal) else continue
    if queue.peek() is some(rival) and beats(rival, step) {
      queue.push(step, beats)
      continue
    }

    for volume in step.volumes { choice.add(volume, sharing) }
    choice.drop_useless(step.volumes, sharing)

    // These have just become cheaper to add, so their places in the queue are too far back.
    for first in choice.closest_left_behind(step.volumes, sharing) {
      if choice.best_step_from(first, sharing, goal) is some(next) { queue.push(next, beats) }
    }
  }

  choice
}

// Tries `first` with more and more of its relatives, passing over those that don't fit. The choice
// is left as it was.
fn Choice.best_step_from(edit self, first: Int, sharing: Sharing, goal: Goal) -> Step? {
  if @members.has(first) { return none }
  freed_before = @freed
  sent_before = @sent
  var added = List<Int>(), best: Gain? = none, best_count = 0
  for volume in [first] + sharing.volumes[first].relatives {
    if @members.has(volume) { continue }
    @add(volume, sharing)
    if @sent > @room {
      @remove(volume, sharing)
      if volume == first { break }
      continue
    }

    added.push(volume)
    gain = Gain { useful: min(@freed, goal.blocks) - freed_before, sent: @sent - sent_before }
    if not goal.is_worthwhile(@freed - freed_before, gain.sent) { continue }
    is_best = if best is some(rival) { gain.beats(rival) } else { true }
    if is_best { (best, best_count) = (gain, added.size) }
    if @freed >= goal.blocks { break }
  }

  for volume in added { @remove(volume, sharing) }
  Step { volumes: added[..best_count], gain: try best }
}

fn Goal.is_worthwhile(self, freed: Int, sent: Int) -> Bool {
  freed > 0 and freed * 100 >= sent * @min_yield
}

// Compares the space freed for each block sent, without dividing. A tie goes to the larger gain.
fn Gain.beats(self, rival: Gain) -> Bool {
  (@useful * rival.sent, @useful) > (rival.useful * @sent, rival.useful)
}

fn beats(step: Step, rival: Step) -> Bool { step.gain.beats(rival.gain) }

fn Choice.closest_left_behind(self, volumes: [Int], sharing: Sharing) -> Set<Int> {
  Set.of(volumes.filter_map(volume => {
    sharing.volumes[volume].relatives.first_where(relative => not @members.has(relative))
  }))
}

// A relative may have come along whose blocks all stay for other volumes anyway.
fn Choice.drop_useless(edit self, volumes: [Int], sharing: Sharing) {
  for volume in volumes {
    freed_with = @freed
    @remove(volume, sharing)
    if @freed < freed_with { @add(volume, sharing) }
  }
}

// A bundle is sent for its first user to join, and freed by its last.
fn Choice.add(edit self, volume: Int, sharing: Sharing) {
  @members.add(volume)
  for number in sharing.volumes[volume].bundles {
    bundle = sharing.bundles[number]
    if @users_inside[number] == 0 { @sent += @lacking[number] }
    @users_inside[number] += 1
    if @users_inside[number] == bundle.users.size { @freed += bundle.freeable }
  }
}

fn Choice.remove(edit self, volume: Int, sharing: Sharing) {
  @members.swap_remove(volume)
  for number in sharing.volumes[volume].bundles {
    bundle = sharing.bundles[number]
    if @users_inside[number] == bundle.users.size { @freed -= bundle.freeable }
    @users_inside[number] -= 1
    if @users_inside[number] == 0 { @sent -= @lacking[number] }
  }
}
