// Tells the time that a parcel leaves from the time that it arrives.
import ../../text/phrases { Match, Phrases }
import ../../text/words { Word }
import ../values { is_inside }
import ./times_to_allow { is_a_span }

// A time "for shipping" may be for `either`.
pub type Leg = leaving | arriving | either

const sent = "sent|posted|shipped|dispatched|despatched"

const leaving = Phrases([
  "ship|ships|dispatch|despatch|send|sends|{sent}",
  "to|will|you|can|we post",
  "am|is|are|be shipping|posting|sending|dispatching",
  "shipping|posting [is|will] [be] on|today|tomorrow",
  "be on its|their|the way",
  "get it|them out",
  "before shipping|posting|sending|dispatching",
  "shipping date",
  "go|goes|going|heading|went|gone out",
  "go|goes|going|went in the post",
  "is|are on its|their|the way today|tomorrow",
  "leave|leaves|leaving",
  "left on|us|the|our|today|yesterday|this",
])

const arriving = Phrases([
  "arrive|arrives|arrival|deliver|delivered|delivery|transit|receive|reach|come",
  "arriving|arrived|delivers|delivering|reaches|comes|coming|due|eta",
  "get|be here|there",
  "be with you|me|us",
  "get|gets [it|them] to you|me|us",
  "you will|should|can get|have|expect it|them|your|the",
  "expect it|them",
  "i|we get|have|expect it|them|my|the",
  "turn up",
  "does|will shipping take",
])

// What's counted from the parcel's leaving is the wait for it to arrive.
const having_left = Phrases([
  "was|were|been|has|have [already|just|now] {sent}",
  "once|after|from [it|we] [is|has] [been] ship|ships|shipping|dispatch|despatch|{sent}",
])

const shipping = Phrases(["shipping"])
const false_arrivals = Phrases(["due to|out|for"])

const outings = Phrases(["am going|heading|leaving"])

fn departures_in(words: [Word]) -> List<Match> {
  leaving.all_in(words).filter(it => not outings.is_at(words, it.from - 1))
}

fn arrivals_in(words: [Word]) -> List<Match> {
  arriving.all_in(words).filter(it => not false_arrivals.is_at(words, it.from))
}

// The leg that a question or a wait speaks of, if any.
pub fn leg_in(words: [Word]) -> Leg? {
  gone = having_left.all_in(words)
  leaves = departures_in(words).any(it => not is_inside(gone, it.from))
  if not arrivals_in(words).is_empty() {
    return if leaves { Leg.either } else { Leg.arriving }
  }

  if leaves { return Leg.leaving }
  if has_left(words) { return Leg.arriving }
  if shipping.is_in(words) { Leg.either } else { none }
}

pub fn has_left(words: [Word]) -> Bool { having_left.is_in(words) }

// "Can you tell me when it was sent?" asks about leaving, where a wait would be counted from it.
pub fn leg_asked_about(words: [Word], is_about_past: Bool) -> Leg? {
  leg = if is_about_past and has_left(words) { Leg.leaving } else { try leg_in(words) }
  if leg == :either { none } else { leg }
}

const asking_for_dates = Phrases(["when|date|dates|day|days"])

// As "When will it ship and arrive?" does. "How long does it take to ship and arrive?" is one wait.
pub fn asks_both_legs(words: [Word]) -> Bool {
  joint = words.find_last_where(word => word.text == "and") else return false
  asking_for_dates.is_in(words)
    and (leg_in(words[..joint]), leg_in(words[joint..])) is (some(:leaving), some(:arriving))
      | (some(:arriving), some(:leaving))
}

// Some words that name a leg.
data Cue { place: Match, leg: Leg }

const joints = Phrases([",|-|(|and|then|so"])
const services = Phrases(["express|standard|special|recorded|tracked|free|day delivery"])

// A date is for the last leg that's named before it, or else the first one after it. Those between
// the same commas or "and"s come first, as in "Monday for dispatch, and Friday for delivery".
pub fn leg_of_date(words: [Word], date: Match, is_coming: Bool) -> Leg? {
  cues = cues_in(words)
  cuts = joints.all_in(words).map(it => it.from)
  (from, to) = (
    cuts.last_where(at => at < date.from) else 0,
    cuts.first_where(at => at >= date.to) else words.size,
  )
  near = cues.filter(it => from <= it.place.from < to)
  cue = try (nearest(near, date) else nearest(cues, date))

  // "It has been posted, so Friday" is the day that it arrives, and so is "2 days after it ships".
  is_counted_from = is_coming
    and is_inside(having_left.all_in(words), cue.place.from)
    and (is_a_span(words, date) or date.from > cue.place.to + 1)
  if is_counted_from { Leg.arriving } else { cue.leg }
}

fn nearest(cues: [Cue], date: Match) -> Cue? {
  cues.last_where(it => it.place.from < date.from) else cues.first()
}

fn cues_in(words: [Word]) -> List<Cue> {
  departures = departures_in(words)

  // "We'll send it by express delivery on Monday" doesn't say when it arrives.
  passed_over = if departures.is_empty() { [] } else { services.all_in(words) }
  arrivals = arrivals_in(words).filter(it => not is_inside(passed_over, it.from))
  (
    departures.map(place => Cue { place, leg: :leaving })
      + arrivals.map(place => Cue { place, leg: :arriving })
  ).sorted_by(it => it.place.from)
}

const shipped = Phrases([
  sent,
  "went|gone out",
  "it|they|order|parcel|package left",
  "left us",
  "left our|the warehouse|depot|shop|workshop",
])

// After one of these, it may not have been shipped at all.
const doubts = Phrases([
  "not|never|should|would|could|may|might|must|ought|if|whether|unless|be|being",
  "thought|think|believe|assume|hope|hoped|tried|said|told|supposed|meant|due|expected|probably",
  "nothing|none|neither",
  "no orders|parcels",
  "to have|get",
  "you [have|had] {sent}",
  "i|we went|left",
])

// It isn't the goods that were sent to the customer if the clause has one of these.
const other_post = Phrases([
  "email|emails|text|message|letter|confirmation|reminder|notification|invoice|receipt|label|link",
  "tracking|details|back",
  "to us",
  "to the|our warehouse|shop|store|workshop",
])

// "Packed and shipped" shares a "should have been", but "and was shipped" doesn't.
const fresh_starts = Phrases(["and|as|, [it|we|i] was|were|has|have"])

// With one of these between the verb and the date, that's the date of something else.
const other_dates = Phrases([
  "and|but|so|as|which|that|for|of|since|after|before|until|ordered|placed|bought|paid",
  "arrive|arrived|delivered|due|is|was|will|should",
])

// Whether this is the day that the goods really were shipped, as in "It was sent on Monday" but not
// in "It should have been sent on Monday" or "I sent you an email on Monday".
pub fn is_day_shipped(words: [Word], date: Match) -> Bool {
  verbs = shipped.all_in(words)
  verb = verbs.last_where(it => it.from < date.from) else verbs.first() else return false
  if verb.from > date.from and words[..date.from].any(word => word.text != "on") { return false }
  from = fresh_starts.all_in(words[..verb.from]).last()?.to else 0

  // "2 days ago" and "last week" are days, but "2 days late" isn't.
  is_a_day = not is_a_span(words, date)
    or words.get(date.to)?.text == "ago"
    or words[date.from].text is "last" | "this"
  is_a_day
    and not doubts.is_in(words[from..verb.to])
    and not other_post.is_in(words[from..max(verb.to, date.from)])
    and not other_dates.is_in(words[min(verb.to, date.from)..date.from])
}
