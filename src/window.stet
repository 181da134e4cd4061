// The maintenance window, in which volumes may move. It closes in the middle of a tick: after that
// tick's messages have been heard, and before its requests are sent.
import ./ids { Tick }
import ./protocol { Message }

pub data Window { closes_at: Tick? = none }

// Whether a source may start a move at this tick, or go on with one.
pub fn Window.is_open(self, now: Tick) -> Bool {
  if @closes_at is some(last) { now < last } else { true }
}

// Whether a message that arrives at this tick has missed the window.
pub fn Window.has_passed(self, now: Tick) -> Bool { @closes_at is some(last) and now > last }

// Whether the message may be sent at this tick. A move can't start or send a block by cancels.
pub spec fn Window.allows(self, message: Message, now: Tick) -> Bool {
  if @closes_at is some(last) and message is :request(_, _, request) {
    now < last or request is :cancel
  } else {
    true
  }
}
