import ./helpers {
  SmallNumber, SmallRules, SmallVolume, SmallVolumes, blocks, full_up, move_id, room_for, rule,
  small_rules, small_store, store_of, volume, volumes,
}

fn offer(name: Str, room: Room, has: [Int] = []) -> Candidate {
  Candidate { node: NodeName(name), blocks: Set.of(blocks(has)), room, residents: Set() }
}

// One that has no more room as a last resort.
fn candidate(name: Str, room: Size, has: [Int] = []) -> Candidate {
  offer(name, room_for(room, room), has)
}

fn to_free(blocks: Size, min_yield: Percent = 0) -> Goal { Goal { blocks, min_yield } }

// v0 and v1 are clones. v2 frees more than either of them alone, but shares half its blocks with
// v3.
fn clones_and_others() -> Store {
  store_of([[1, 2, 3, 4, 10], [1, 2, 3, 4, 11], [20, 21, 22, 23], [22, 23, 30, 31, 32, 33, 34, 35]])
}

test "clones move together, though neither is the best volume alone" {
  expect plan(clones_and_others(), [candidate("b", 7)], to_free(6)) == Plan {
    destination: NodeName("b"),
    group: Set.of(volumes([0, 1])),
    savings: 6,
    savings_alone: 2,
    to_send: 6,
    limit: :target,
  }
}

test "exact copies, which free nothing alone, are found" {
  store = store_of([[1, 2], [1, 2], [1, 2]])
  expect plan(store, [candidate("b", 2)], to_free(1))?.group == Set.of(volumes([0, 1, 2]))
}

test "the destination that already has the shared blocks wins over one with more room" {
  candidates = [candidate("b", 100), candidate("c", 2, has: [1, 2, 3, 4])]
  expect plan(clones_and_others(), candidates, to_free(6)) is some(chosen)
    and chosen.destination == NodeName("c")
    and chosen.to_send == 2
}

test "freeing more of what's needed comes first, but freeing more than that doesn't" {
  store = store_of([[1, 2], [3, 4, 5, 6]])
  candidates = [candidate("b", 0, has: [1, 2]), candidate("c", 1, has: [3, 4, 5])]
  expect plan(store, candidates, to_free(3))?.destination == NodeName("c")
  expect plan(store, candidates, to_free(2))?.destination == NodeName("b")
}

test "the closest relative is tried first, before distant ones can spoil the yield" {
  store = store_of([[1, 2, 3, 4], [1, 2, 3, 4], [1, 5], [1, 6], [5, 6, 10, 11, 12, 13, 14]])
  expect plan(store, [candidate("b", 6)], to_free(3, min_yield: 75))?.group
    == Set.of(volumes([0, 1]))
}

test "unrelated volumes are added until the goal is met, and no further" {
  store = store_of([[1, 2], [3, 4], [5, 6]])
  expect plan(store, [candidate("b", 100)], to_free(3))?.savings == 4
}

test "a relative that frees nothing stays" {
  // v1 is the closest relative of v0 and of v2, but v3 keeps its blocks here, and doesn't fit.
  store = store_of([[1, 2, 9], [1, 2, 3, 4], [3, 4, 9], [1, 2, 3, 4, 20, 21, 22]])
  expect plan(store, [candidate("b", 5)], to_free(1))?.group == Set.of(volumes([0, 2]))
}

test "a move that frees too little of what it sends isn't planned" {
  store = store_of([[1, 2, 3, 4, 10], [1, 2, 3, 4, 11]])
  expect plan(store, [candidate("b", 5)], to_free(6, min_yield: 20))?.savings == 1
  expect plan(store, [candidate("b", 5)], to_free(6, min_yield: 21)) is none
}

test "there's no plan without a destination, room, or a block to free" {
  var store = store_of([[1]])
  expect plan(store, [], to_free(1)) is none
  expect plan(store, [candidate("b", 0)], to_free(1)) is none
  store.pin(move_id(1), BlockId(1))
  expect plan(store, [candidate("b", 9)], to_free(1)) is none
}

type Amount = Int where 1 <= it <= 10

test "a plan fits, is worthwhile, and has the figures that a plain count gives" (
  layouts: SmallVolumes,
  there: SmallVolume,
  pinned: SmallVolume,
  room: Amount,
  wanted: Amount,
  min_yield: Percent,
) {
  destination = candidate("b", room, has: there.map(block => Int(block)))
  var users = List.filled(10, List<Int>())
  for number, layout in layouts {
    for block in layout { users[block].push_unique(number) }
  }

  var store = small_store(layouts)
  for block in pinned { store.pin(move_id(1), BlockId(block)) }

  chosen = plan(store, [destination], to_free(wanted, min_yield)) else {
    // Then not even a single volume is both small enough and worth moving.
    for number, layout in layouts {
      freed = Set.of(layout).count(block => users[block] == [number] and not pinned.has(block))
      sent = Set.of(layout).count(block => not there.has(block))
      expect freed == 0 or sent > room or freed * 100 < sent * min_yield
    }

    return
  }

  var freed = 0, alone = 0, sent = 0
  for block in 0..10 {
    moving = users[block].count(user => chosen.group.has(volume(user)))
    if moving == 0 { continue }
    if not there.has(block) { sent += 1 }
    if pinned.has(block) { continue }
    if moving == users[block].size { freed += 1 }
    if users[block].size == 1 { alone += 1 }
  }

  expect (chosen.savings, chosen.savings_alone, chosen.to_send) == (freed, alone, sent)
  expect freed > 0 and sent <= room and freed * 100 >= sent * min_yield
}

test "a volume that an earlier step made cheap is preferred to one that looked better at first" {
  // v0 goes first, and takes along blocks 1 to 3, which v3 keeps here. v1 then needs only its own
  // two sent, where v2 needs three. v3 is too large to go.
  own = List.filled_by(9, at => 10 + at)
  large = List.filled_by(30, at => 100 + at)
  store = store_of([own + [1, 2, 3], [1, 2, 3, 20, 21], [4, 30, 31], large + [1, 2, 3, 4]])
  expect plan(store, [candidate("b", 20)], to_free(10))?.group == Set.of(volumes([0, 1]))
}

test "any move within the target is taken before a last resort that would do better" {
  store = store_of([[1], [2, 3, 4, 5]])
  candidates = [offer("b", room_for(0, 9), has: [2, 3, 4]), offer("c", room_for(1, 9))]
  expect plan(store, candidates, to_free(4)) is some(chosen)
    and (chosen.destination, chosen.savings, chosen.limit) == (NodeName("c"), 1, :target)
}

test "a tie goes to more of the room that's being chosen by, and then to the first name" {
  (on_b, on_c, winner) = each(
    (room_for(3, 9), room_for(4, 5), "c"),
    (room_for(2, 4), room_for(1, 5), "c"),
    (room_for(1, 5), room_for(2, 5), "b"),
  )

  candidates = [offer("c", on_c), offer("b", on_b)]
  expect plan(store_of([[1, 2, 3]]), candidates, to_free(1))?.destination == NodeName(winner)
}

test "a last resort is chosen just as a first choice with that room would be" (
  layouts: SmallVolumes,
  peers: [(SmallVolume, Amount); 3],
  wanted: Amount,
  min_yield: Percent,
) {
  var cramped = List<Candidate>(), roomy = List<Candidate>(), both = List<Candidate>()
  for at, (there, room) in peers {
    has = there.map(block => Int(block))
    cramped.push(candidate("n{at}", room / 4, has))
    roomy.push(candidate("n{at}", room, has))
    both.push(offer("n{at}", room_for(room / 4, room), has))
  }

  store = small_store(layouts)
  goal = to_free(wanted, min_yield)
  last_resort = plan(store, roomy, goal).map(chosen => Plan { ..chosen, limit: :last_resort })
  expect plan(store, both, goal) == (plan(store, cramped, goal) else last_resort)
}

test "a full peer is only a last resort, unlike another that has no room" {
  store = store_of([[1, 2]])
  full = offer("b", full_up, has: [1, 2])
  (rival, winner) = each(
    (candidate("c", 2), "c"),
    (candidate("c", 0, has: [1, 2]), "c"),
    (offer("c", room_for(1, 2)), "b"),
  )

  expect plan(store, [full, rival], to_free(2))?.destination == NodeName(winner)
}

test "a full peer is offered just the volumes whose blocks it has" {
  store = store_of([[1, 2], [2, 3], [4, 5]])
  expect plan(store, [offer("b", full_up, has: [1, 2, 3, 4])], to_free(5))?.group
    == Set.of(volumes([0, 1]))
}

test "a volume that stays keeps its blocks, and its clone can go without it" {
  rules = Rules.of([rule(:stay, [1])])
  expect plan(store_of([[1, 2, 3], [1, 4]]), [candidate("b", 9)], to_free(4), rules) is some(chosen)
    and (chosen.group.keys(), chosen.savings) == (volumes([0]), 2)
}

test "a set stays for one of its volumes, until that one is deleted" {
  var store = store_of([[1], [2], [3]])
  rules = Rules.of([rule(:together, [1, 0]), rule(:together, [1, 2]), rule(:stay, [1])])
  expect plan(store, [candidate("b", 9)], to_free(1), rules) is none
  store.remove_volume(volume(1))
  expect plan(store, [candidate("b", 9)], to_free(1), rules)?.group == Set.of(volumes([0, 2]))
}

test "a volume that only comes along counts toward the yield" {
  store = store_of([[1], [2, 3, 4], [2, 3, 4]])
  rules = Rules.of([rule(:together, [0, 1]), rule(:stay, [2])])
  expect plan(store, [candidate("b", 9)], to_free(1, min_yield: 25), rules)?.to_send == 4
  expect plan(store, [candidate("b", 9)], to_free(1, min_yield: 26), rules) is none
}

// The peer has v9, which is kept apart from each of `rivals`.
test "a plan keeps the rules, and there is one if any set could move by itself" (
  layouts: [SmallVolume; 6],
  drawn: SmallRules,
  rivals: [SmallNumber?; 2],
  there: SmallVolume,
  amounts: (Amount, Amount, Percent),
) {
  (room, wanted, min_yield) = amounts
  store = small_store(layouts.map(layout => layout))
  lines = small_rules(drawn).filter(line => line.kind is not :apart)
    + rivals.filter_map(rival => rule(:apart, [try rival, 9]))
  rules = Rules.of(lines)

  // Tries every group, reading the rules from their lines.
  var allowed = List<Group>()
  for bits in 1..64 {
    group = Set.of(volumes([0, 1, 2, 3, 4, 5].filter(number => ((bits >> number) & 1) == 1)))
    keeps_rules = lines.all(line => {
      moving = line.names.count(name => group.has(name))
      moving == 0 or (line.kind is :together and moving == line.names.size)
    })

    freed = savings.predicted(store, group).size
    sent = savings.blocks_inside(store, group).count(id => there.all(block => BlockId(block) != id))
    if keeps_rules and sent <= room and freed > 0 and freed * 100 >= sent * min_yield {
      allowed.push(group)
    }
  }

  offered = offer("b", room_for(each(0, room), room), there.map(block => Int(block)))
  peer = Candidate { ..offered, residents: Set.of([volume(9)]) }
  match plan(store, [peer], to_free(wanted, min_yield), rules) {
    some(chosen) => { expect allowed.has(chosen.group) }
    none => {
      expect allowed.all(group => Set.of(group.map(name => rules.leader(name))).size > 1)
    }
  }
}

// Each volume has one of four images and one of four applications, so that most blocks are freed
// only by a large group. Layouts that are drawn block by block would seldom be like that.
test "there's a plan up to the very yield of the one that's chosen with no minimum" (
  sizes: [Amount; 8],
  is_present: [Bool; 16],
  rooms: (Amount, Amount),
  wanted: Amount,
) {
  parts = List.filled_by(8, part => List.filled_by(sizes[part], at => 10 * part + at))
  pairs = List.filled_by(16, number => number).filter(number => is_present[number])
  store = store_of(pairs.map(number => parts[number / 4] + parts[4 + number % 4]))
  peers = [offer("b", room_for(4 * rooms.0, 4 * (rooms.0 + rooms.1)))]
  unlimited = plan(store, peers, to_free(3 * wanted)) else return

  min_yield = unlimited.savings * 100 / unlimited.to_send
  expect plan(store, peers, to_free(3 * wanted, min_yield)) is some(chosen)
    and chosen.savings * 100 >= chosen.to_send * min_yield

  if min_yield < 100 and plan(store, peers, to_free(3 * wanted, min_yield + 1)) is some(better) {
    expect better.savings * 100 >= better.to_send * (min_yield + 1)
  }
}
