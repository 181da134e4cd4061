// How long a full node waits between its tries, while clients are making changes.
//
// A try sends every identifier to every peer, so the time from the start of one to the start of the
// next doubles for as long as they make no move. After a move, the next try is at the next tick,
// and the waits begin afresh. Giving way to another node adds a little to the current wait.
import ./ids { Tick }

// These are in timeouts.
const shortest_wait = 8
const longest_wait = 128
const giving_way = 2  // enough for the other node's comparison and its cancel

pub type Waits {
  timeout: Tick,
  next_wait: Int = shortest_wait,  // in timeouts
  due: Tick = 0,                   // when the next try starts, unless the node is giving way
  is_giving_way: Bool = false,
}

pub fn Waits.new(timeout: Tick) -> Waits { Waits { timeout } }

pub fn Waits.allow_try(self, now: Tick) -> Bool {
  now >= @due + if @is_giving_way { giving_way * @timeout } else { 0 }
}

pub fn Waits.note_try(edit self, now: Tick) {
  @due = now + @next_wait * @timeout
  @next_wait = min(@next_wait * 2, longest_wait)
  @is_giving_way = false
}

// A node that was giving way still does, and counts that time from the next tick.
pub fn Waits.note_move(edit self, now: Tick) {
  @due = now + 1
  @next_wait = shortest_wait
}

// Once it fills again, the node tries at once.
pub fn Waits.note_not_full(edit self, now: Tick) { self = Waits { timeout: @timeout, due: now } }

// However many nodes it gives way to before its next try, that's put off only once.
pub fn Waits.give_way(edit self) { @is_giving_way = true }
