// Tells the wait for a parcel to leave from the wait for it to arrive.
import ../text/phrases { Phrases }
import ../text/words { Word }
import ./values { is_inside }

// A time "for shipping" may be for `either`.
pub type Leg = leaving | arriving | either

const sent = "sent|posted|shipped|dispatched|despatched"

const leaving = Phrases([
  "ship|ships|dispatch|despatch|send|sends|{sent}",
  "to|will|you post",
  "before shipping|posting|sending|dispatching",
  "shipping date",
  "go|goes out",
  "leave|leaves",
])

const arriving = Phrases([
  "arrive|arrives|arrival|deliver|delivered|delivery|transit|receive|reach|come",
  "get|be here|there",
  "be with you|me|us",
  "get to you|me|us",
  "i|we get|have|expect it|them|my|the",
  "turn up",
  "does|will shipping take",
])

// What's counted from the parcel's leaving is the wait for it to arrive.
const having_left = Phrases([
  "was|were|been|has|have [already|just|now] {sent}",
  "once|after|from [it|we] [is|has] [been] ship|ships|shipping|dispatch|despatch|{sent}",
])

const shipping = Phrases(["shipping"])

// The leg that a question or a wait speaks of, if any.
pub fn leg_in(words: [Word]) -> Leg? {
  gone = having_left.all_in(words)
  leaves = leaving.all_in(words).any(it => not is_inside(gone, it.from))
  if arriving.is_in(words) {
    return if leaves { Leg.either } else { Leg.arriving }
  }

  if leaves { return Leg.leaving }
  if has_left(words) { return Leg.arriving }
  if shipping.is_in(words) { Leg.either } else { none }
}

pub fn has_left(words: [Word]) -> Bool { having_left.is_in(words) }
