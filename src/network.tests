import ./changes { Change }
import ./helpers { volume }

// Sends a numbered message to the node at each of 200 ticks, of which the first 100 have faults.
// Returns the numbers in the order that they arrive. Only node a has outages.
fn arrivals(faults: Faults, to: Str = "a") -> (List<Int>, Traffic) {
  var network = Network.new(random.new(1), [NodeName("a")], faults, 100), numbers = List<Int>()
  for now in 0..1000 {
    change = Change { volume: volume(0), number: now, action: :delete_volume }
    if now < 200 { network.send(:change(NodeName(to), change), now) }
    while network.receive(now) is some(:change(_, arrived)) { numbers.push(arrived.number) }
  }

  expect network.is_empty()
  (numbers, network.traffic)
}

fn numbers_from(first: Int) -> List<Int> { List.filled_by(200 - first, at => first + at) }

expect arrivals(Faults {}) == (numbers_from(0), Traffic { messages: 200 })
expect arrivals(Faults { loss: 100 }) == (numbers_from(100), Traffic { messages: 200, lost: 100 })

test "a duplicated message arrives twice" {
  (numbers, traffic) = arrivals(Faults { duplicates: 100 })
  expect numbers.size == 300 and numbers[..4] == [0, 0, 1, 1] and traffic.duplicated == 100
}

test "delays and late messages change only the order" {
  (numbers, _) = arrivals(each(Faults { max_delay: 5 }, Faults { late: 20 }))
  expect not numbers.is_sorted() and numbers.sorted() == numbers_from(0)
}

test "an outage loses only its own node's messages, and ends when the network heals" {
  (numbers, traffic) = arrivals(Faults { outages: 20 })
  expect traffic.lost > 0 and numbers.last_items(100) == numbers_from(100)
  expect arrivals(Faults { outages: 20 }, to: "b").0 == numbers_from(0)
}

type SmallTick = Int where 0 <= it <= 12

test "a node is cut off just during its own outages, however they overlap" (
  drawn: List<(Bool, SmallTick, SmallTick)>,
) {
  outages = drawn.map(((is_a, from, length)) => {
    Outage { node: NodeName(if is_a { "a" } else { "b" }), from, until: from + 1 + length }
  })

  schedule = Schedule.of(outages)
  for node in [NodeName("a"), NodeName("b"), NodeName("c")] {
    for now in 0..27 {
      expect schedule.cuts_off(node, now)
        == outages.any(outage => outage.node == node and outage.from <= now < outage.until)
    }
  }
}
