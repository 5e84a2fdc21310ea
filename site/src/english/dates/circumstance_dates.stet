// Tells the date of the goods from one that only says when something else is so, such as a strike,
// the clerk's absence, the shop's usual days or the care of the goods.
import ../../text/phrases { Match, Phrases }
import ../../text/words { Word, lead_up }
import ../problems/soothing { apologies, excuses, sympathy }
import ../values { is_inside, times_in, weekday, weekdays }
import ./times_to_allow { is_a_span }

// These keep an endless sentence quick to read.
const words_looked_back = 60
const words_looked_ahead = 20

const trouble = "strike|strikes|delay|delays|backlog|disruption|disruptions|problem|problems|issues"
  + "|trouble|shortage|shortages|outage|rush|weather|snow|storm|storms|flood|floods|flooding"
  + "|holiday|holidays|vacation|absence|closure|stocktake"

const troubles = Phrases(["[bank|postal|courier|bad] {trouble}"])

// The longer ones take in a verb that would otherwise pass for the goods'.
const circumstances = Phrases([
  "{trouble}|striking|snowing|icy|chaos|slow|slower|slowly|swamped|hectic|disrupted|suspended",
  "{trouble} is|are [now|usually|about|around] due|expected|scheduled|coming|N",
  "an issue",
  "busiest",
  "lot|lots of orders|parcels",
  "broke|broken|breaks down",
  "delayed|held [up] this",
  "be|is|are late this",
  "industrial action",
  "half [-] term",
  "running late|behind",
  "are arriving|coming late",
  "longer [than] [usual|normal] this|today",
  "nothing|parcels|orders|deliveries is|are [being] coming|going|moving|leaving|sent|posted|shipped",
  "nothing will|can [be] arrive|come|go|leave|ship|sent|posted|shipped|dispatched|delivered",
  "no post|deliveries|collections",
  "away|sick|ill|unwell|closed|shut|close|closes|closing|open|opens|opening|reopen|reopens",
  "on leave",
  "day|days|week off",
  "is|are|be off until|till|on|today|tomorrow|this|next|for",
  "out of [the] office",
  "i|we|they [get|come|are] back|return",
  "ends|lasts|resume|resumes|restart|restarts",
  "will|should|to end|last|continue",
  "be|is over on|by",
  "back to normal",
])

const false_circumstances = Phrases([
  "no|not|without [a] {trouble}",
  "straight|right away",
  "weather permitting",
  "close to|of",
  "will|should happen",
  "due to arrive|ship|go|leave|be",
])

const others = Phrases([
  "i|we|he|she|there|courier|couriers|carrier|driver|drivers|van|post|mail|warehouse|depot|shop",
  "office|workshop|supplier|staff|team|roads|system|deliveries|orders|parcels|refunds|things",
  "everything",
])

const states = Phrases(["am|is|are|has", "will [not] be"])
const their_things = Phrases(["it|them|you|your|yours", "the order|parcel|package|refund"])

const will = "will|shall|should|would|can|could|may|might"
const adverb = "[now|still|then|only|just|probably|definitely|hopefully|finally]"
const go = "arrive|come|ship|post|send|dispatch|despatch|deliver|leave|reach|refund|follow|happen"

const going = "arriving|coming|shipping|posting|sending|dispatching|delivering|leaving|issuing"
  + "|shipped|posted|sent|dispatched|despatched|delivered|refunded|issued|processed|paid|credited"

// After one of these, a date is the goods' again.
const journeys = Phrases([
  "{will} [not] {adverb} {go}|show|appear|land",
  "{will} [not] {adverb} go|get out|there|to",
  "{will} [not] {adverb} be {going}|there|here|round|ready|done",
  "{will} [not] {adverb} get|have|receive|see it|them|your|the",
  "am|is|are|was|were|been|have|has|and {adverb} [being] {going}",
  "is|are|be {adverb} going|collecting out|on|it|today|tomorrow",
  "is|are [usually|normally|typically] [about|around] N",
  "able|unable|due|going to {go}",
  "your ... will|should",
  "the order|parcel|refund|money will|should",
  "{go}|bring|drop|collect|replace|issue|process|{going} it|them|you|your|yours|one",
  "arrives|ships|comes|leaves|eta|earliest|allow|take|takes|taking",
  "goes|went out",
  "with you",
  "out for delivery",
  "on its|their way",
  "in|on your account|card",
  "due on|by|in|this|next|today|tomorrow|N|{weekday}",
  "delivery|dispatch [date] is|will|should",
  "expect|expects|expected|expecting|estimate|estimates|estimated|hope|hoping|aim|aiming|afraid",
  "say|says|saying|told|quoted|quoting|promised|confirmed|given|booked|rebooked|scheduled",
  "rescheduled|arranged|rearranged|confirm",
  "on track",
  "it|them|you down for",
  "it|order|parcel|delivery|refund is|has|will [now] [be|been] delayed|postponed|held [up] until|by",
  "delayed|postponed|moved|pushed it|your ... until|to|by",
])

// Each of these does so if the date comes straight after it, as in "so Monday at the earliest".
const conclusions = Phrases([
  "so|means {adverb}",
  "it|they|that|yours|order will|should|would {adverb} be",
  "it will not be",
])

const prepositions = Phrases(["on|by|in|within|about|around|until|till|from|for|at|the|another"])

// The day that the shop is back is the goods' too, if they're said to go then.
const going_then = Phrases([
  "will {go} it|them|you [out] then",
  "will [be] {go}|{going}|ready ... when|once|soon [as] i|we [am|are|get] back|return|reopen",
])

const resuming = Phrases(["back|return|reopen"])

// Whether this date only says when something else is so. It counts words from the start of its
// clause.
pub fn is_of_circumstance(sentence: [Word], clause: Match, date: Match) -> Bool {
  (from, to) = (clause.from + date.from, clause.from + date.to)
  start = if runs_on(sentence, clause) { 0 } else { clause.from }
  before = sentence[max(start, from - words_looked_back)..from + 1]
  after = sentence[to..min(to + words_looked_ahead, sentence.size)]
  if resuming.ends(without_date(before)) and going_then.is_in(sentence[clause.from..clause.to]) {
    return false
  }

  is_usual(before, sentence[from..to], after)
    or is_for_care(before, sentence[from..to], after)
    or (troubles.begins(after) and not false_circumstances.begins(after))
    or tells_circumstance(before)
    or tells_circumstance(said_of_date(before, after))
}

const resting = "stand|rest|settle|sit|dry|cool|soak|air|cure|charge|thaw|defrost|acclimatise"

const caring = Phrases([
  "let ... {resting}",
  "to|should|must {resting}",
  "leave|charge|soak|air ... for",
  "needs|need charging|watering|soaking|airing",
  "on|after|upon arrival|delivery ,",
  "water|soak|charge|store|refrigerate|chill|freeze|eat|consume|use|wash|oil|feed|keep|keeps "
    + "it|them|for|within|every|overnight",
  "be|best watered|soaked|stored|eaten|used|washed|oiled|kept",
  "once|when|after ... arrive|arrives|arrived|delivered ,",
  "once|when|after you get|receive|unpack it|them",
])

const before_use = Phrases([
  "before [you] [first] use|using|switch|switching|plug|plugging|turn|turning|light|lighting",
  "before [you] wash|washing|wear|wearing|serve|serving|eat|eating|open|opening|hang|hanging",
  "for it|them to {resting}",
  "to settle|acclimatise",
])

// Whether it's a time in instructions for the goods, as in "Let it stand for 24 hours".
fn is_for_care(before: [Word], date: [Word], after: [Word]) -> Bool {
  if not (is_a_span(date, Match { from: 0, to: date.size }) or date[0].text == "overnight") {
    return false
  }

  if before_use.begins(after) { return true }
  care = caring.all_in(before).last() else return false

  // "Once it arrives, allow 24 hours" doesn't say what for.
  not comes_back(before, care.to)
    or (without_date(before).last()?.text == "allow"
      and after.first()?.text is not some("for" | "to"))
}

const day_joints = Phrases([",|-|and"])

// As "Tuesday and Wednesday" does after "Sorry we're closed on Monday,"
fn runs_on(sentence: [Word], clause: Match) -> Bool {
  if not day_joints.is_at(sentence, clause.from - 1) { return false }
  earlier = lead_up(sentence, clause.from - 1, 6)
  opening = sentence[clause.from..min(clause.from + 6, clause.to)]
  opening[0].text == "until"
    or (times_in(earlier).last()?.to == earlier.size and times_in(opening).first()?.from == 0)
}

// These words end with the first of a date, which may be a cue as in "allow a week".
fn without_date(before: [Word]) -> [Word] {
  var end = before.size - 1
  while prepositions.is_at(before, end - 1) { end -= 1 }
  before[..end]
}

// Whether they speak of a circumstance, and don't come back to the goods.
fn tells_circumstance(words: [Word]) -> Bool {
  listed = circumstances.all_in(words)
    + excuses.all_in(words)
    + apologies.all_in(words)
    + sympathy.all_in(words)
  ends =
    listed.filter(it => not is_inside(false_circumstances.all_in(words), it.from)).map(it => it.to)
  if ends.max() is some(end) and not comes_back(words, end) { return true }

  // As in "Back on Monday".
  if words.first()?.text == "back" and not comes_back(words, 0) { return true }

  // "The courier is…" and "I'm…" are about something else, unless they go on to the goods.
  others.all_in(words).last_where(it => states.is_at(words, it.to)) is some(subject)
    and not (their_things.is_in(words[subject.to..]) or comes_back(words, subject.to))
}

fn comes_back(words: [Word], from: Int) -> Bool {
  lead_in = without_date(words)
  journeys.is_in(words[from..])
    or conclusions.ends(lead_in)
    // As in "It will arrive after the strike, on Monday".
    or (lead_in.last()?.text == ","
      and words[lead_in.size].text is "on" | "by"
      and journeys.is_in(lead_in))
}

const openers = Phrases(["i|we|it|there|the|our|is|are|will"])
const scene_setters = Phrases(["on|until|till|from|for|this|next|today|tomorrow"])

const breaks = Phrases([
  ",|;|-|(|and|but|so|as|because|since|if|unless|when|once|after|despite|though|due|owing|sorry",
])

// What follows a date that comes first, as in "This week, the courier is on strike".
fn said_of_date(before: [Word], after: [Word]) -> [Word] {
  is_set_off = after.first()?.text == ","
    and scene_setters.is_in(lead_up(before, before.size, 2))
    and not journeys.is_in(before)
    and not conclusions.ends(without_date(before))
  rest = after[(if is_set_off { 1 } else { 0 })..]
  if openers.begins(rest) { breaks.before(rest) } else { [] }
}

const timetable_words =
  Phrases(["{weekday}|{weekdays}|sat|sun|N|am|pm|noon|to|and|or|-|,|from|between|through|on|until"])

const timetables = Phrases([
  weekdays,
  "monday|mon to|-|through friday|fri|saturday|sat|sunday|sun",
  "every|each {weekday}",
  "is|are [from] {weekday} to|-|through {weekday}",
])

const habits = Phrases([
  "i|we|they|courier|couriers|carrier|driver|mail [only|usually|normally|always|generally|do] "
    + "deliver|delivers|ship|ships|post|posts|dispatch|dispatches|despatch|send|sends|collect"
    + "|collects|process|issue|refund|work|works|operate|operates",
  "orders|deliveries|parcels|refunds [only|usually|normally|always] are|go|ship|leave|arrive",
  "our ... day|days|hours",
  "delivery|shipping|dispatch days|hours",
])

const owners = Phrases(["your|both|the orders|deliveries|parcels|refunds|delivery"])
const objects = Phrases(["it|them|your|yours|the|this|that"])
const per_week = Phrases(["a|per week"])
const hours = Phrases(["N am|pm", "noon|midday"])
const days = Phrases(["{weekday}|{weekdays}"])

// Whether it's a day or an hour of any week, as in "We deliver Monday to Friday".
fn is_usual(before: [Word], date: [Word], after: [Word]) -> Bool {
  is_weekly =
    hours.begins(date) or date[0].text.has(':') or (days.begins(date) and not date.any(has_digits))
  if not is_weekly {
    return date[date.size - 1].text == "days" and per_week.begins(after)
  }

  start = before.find_last_where(word => not is_in_timetable(word)) else 0
  end = after.find_where(word => not is_in_timetable(word)) else after.size
  if timetables.is_in(before[start..before.size - 1] + date + after[..end]) { return true }
  habits.all_in(before).last() is some(habit)
    and not (owners.is_at(before, habit.from - 1) or objects.is_at(before, habit.to))
    and not (journeys.is_in(before[habit.to..]) or conclusions.ends(without_date(before)))
}

// Whether every date here is one of the usual days, and the customer's own goods aren't spoken of.
pub fn tells_only_usual_days(words: [Word]) -> Bool {
  dates = times_in(words)
  not dates.is_empty()
    and not their_things.is_in(words)
    and dates.all(it => is_usual(words[..it.from + 1], words[it.from..it.to], words[it.to..]))
}

fn has_digits(word: Word) -> Bool { word.digit_count() > 0 }

fn is_in_timetable(word: Word) -> Bool { has_digits(word) or timetable_words.is_at([word], 0) }
