// A simulated network that loses, repeats, delays and reorders messages, and cuts nodes off.
import random
import ./ids { NodeName, Percent, Tick }
import ./protocol { Message }

// A late message, and an outage, can outlast a source's patience. These are in timeouts.
const longest_lateness = 30
const longest_outage = 20

pub type Delay = u16 where it >= 1

pub data Faults {
  max_delay: Delay = 1,  // for a message that isn't late
  loss: Percent = 0,
  duplicates: Percent = 0,
  late: Percent = 0,
  outages: u16 = 0,
}

// Just over the longest round trip of messages that aren't late.
pub fn Faults.timeout(self) -> Tick { 2 * Int(@max_delay) + 1 }

pub data Traffic { messages: Int = 0, lost: Int = 0, duplicated: Int = 0, late: Int = 0 }

type Outage { node: NodeName, from: Tick, until: Tick }

// Each node's outages, in the order that they start. Each is extended to the end of any earlier one
// that outlasts it, so only the latest to have started matters.
type Schedule { by_node: Map<NodeName, List<Outage>> }

fn Schedule.of(outages: [Outage]) -> Schedule {
  var by_node = outages.sorted_by(outage => outage.from).group_by(outage => outage.node)
  for _, edit own in by_node {
    for at in 1..own.size { own[at].until = max(own[at].until, own[at - 1].until) }
  }

  Schedule { by_node }
}

fn Schedule.cuts_off(self, node: NodeName, now: Tick) -> Bool {
  own = @by_node.get(node) else return false
  started = own.partition_point(outage => outage.from <= now)
  started > 0 and now < own[started - 1].until
}

type Flight { due: Tick, serial: Int, message: Message }

pub type Network {
  rng: random.Rng,
  faults: Faults,
  heals_at: Tick,  // From then on, messages are only delayed.
  outages: Schedule,
  in_flight: Heap<Flight> = Heap(),
  pub readonly traffic: Traffic = Traffic {},
}

pub fn Network.new(
  take rng: random.Rng,
  nodes: [NodeName],
  faults: Faults,
  heals_at: Tick,
) -> Network {
  require nodes.size > 0 and heals_at > 0

  outages = List.filled_by(faults.outages, _ => {
    from = rng.below(heals_at)
    until = from + rng.between(1, longest_outage) * faults.timeout()
    Outage { node: nodes[rng.below(nodes.size)], from, until }
  })

  Network { rng, faults, heals_at, outages: Schedule.of(outages) }
}

pub fn Network.is_empty(self) -> Bool { @in_flight.is_empty() }

pub spec fn Network.carries(self, message: Message) -> Bool {
  any flight in @in_flight.items() { identical(flight.message, message) }
}

// The network may lose or repeat a message, but never makes one up or alters it.
spec fn Network.has_gained_only(self, before: Network, sent: Message) -> Bool {
  every message: Message {
    if @carries(message) { before.carries(message) or identical(message, sent) }
  }
}

pub fn Network.send(edit self, take message: Message, now: Tick) {
  claim @has_gained_only(old self, old message)

  @traffic.messages += 1
  if now >= @heals_at { return @launch(message, now) }

  if @is_cut_off(message, now) or @happens(@faults.loss) {
    @traffic.lost += 1
    return
  }

  if @happens(@faults.duplicates) {
    @traffic.duplicated += 1
    @launch_maybe_late(message, now)
  }

  @launch_maybe_late(message, now)
}

// Returns the next message that has arrived.
pub fn Network.receive(edit self, now: Tick) -> Message? {
  claim if result is some(message) { (old self).carries(message) }
  claim every message: Message {
    if @carries(message) { (old self).carries(message) }
  }

  next = try @in_flight.peek()
  if next.due > now { return none }
  @in_flight.pop(arrives_before)?.message
}

fn Network.happens(edit self, chance: Percent) -> Bool { @rng.below(100) < chance }

fn Network.is_cut_off(self, message: Message, now: Tick) -> Bool {
  match message {
    :request(peer, tag, _) | :reply(peer, tag, _) =>
      @outages.cuts_off(peer, now) or @outages.cuts_off(tag.move.source, now)
    :change(server, _) | :outcome(server, _, _) => @outages.cuts_off(server, now)
  }
}

fn Network.launch_maybe_late(edit self, take message: Message, now: Tick) {
  if not @happens(@faults.late) { return @launch(message, now) }
  @traffic.late += 1
  lateness = @rng.between(1, longest_lateness) * @faults.timeout()
  @launch(message, now + lateness)
}

fn Network.launch(edit self, take message: Message, from: Tick) {
  claim @has_gained_only(old self, old message)

  due = from + @rng.between(1, @faults.max_delay)
  @in_flight.push(Flight { due, serial: @traffic.messages, message }, arrives_before)
}

fn arrives_before(a: Flight, b: Flight) -> Bool { (a.due, a.serial) < (b.due, b.serial) }
