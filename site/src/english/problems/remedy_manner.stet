// Tells a remedy that's done, promised, offered or refused from one that's only spoken of.
import ../../text/phrases { Phrases }
import ../../text/words { Word, lead_up }
import ../dates/tense { has_past_form }

// "Your refund will come" is only `awaited`, which is no news if it's the refund that's late. "We
// issue refunds on Fridays" is `routine`, which is no news of anything late.
pub type Manner = mentioned | given | awaited | routine | refused

const words_looked_round = 16

const finite = "will|shall|can|could|would|have|has|am|are|is|was|were|do|does|let|i|we"

// All that may lead up to the verb, as in "We'd be more than happy to".
const run_words = Phrases([
  "{finite}|may|might|should|had|be|been|being|not|unable|able|cannot|no|longer|going|about|to",
  "you|it|they|them|that|this|both|all|either|neither|me|us|someone|of|course|also|now|just|still",
  "already|then|today|only|happy|glad|pleased|delighted|more|than|very|like|love|prefer|rather|want",
  "get|got|offer|arrange|arranged|arranging|for|go|gone|ahead|make|sure|best|re|-|need|welcome",
])

const finites = Phrases([finite])
const shop = Phrases(["i|we|me|us"])

const doubts = Phrases([
  "may|might|maybe|perhaps|probably|possibly|hopefully|rarely|sometimes|usually|normally",
  "should|would|could [not] have",
  "was|were going|about",
  "not sure",
  "need|needs",
])

const suppositions = Phrases([
  "if|whether|unless|until|before|once|when|why|hope|hoping|think|wish|doubt|know|guarantee|promise",
])

const negations = Phrases(["not|unable|neither", "no longer"])
const refusing = Phrases(["will|shall|can|could|do|does|able|unable|going|entitled|eligible"])
const for_now = Phrases(["yet|until|before|without|unless"])
const purposes = Phrases(["so [that] i|we can|could"])
const false_purposes = Phrases(["can|could only|offer"])

const offers = Phrases([
  "would you [rather] like|prefer|rather|accept|have",
  "do you want|prefer",
  "shall|can|may|should|could i|we",
  "how about",
  "would a|an",
  "let me|us know if|whether you [would] like|prefer|want",
  "let me|us know if|whether you would rather",
])

// "You can fix it with glue" is only advice.
const for_the_customer = Phrases(["exchange|swap|have|get|receive|choose|entitled|eligible|see"])
const passives = Phrases(["be|been|being|are|were|is|was"])

const causing = Phrases([
  "get|have|having|arrange|arranged|book|booked|send|like [for] the|your|a|our",
  "have one",
])

// How the clause puts the verb at this position.
pub fn manner_of_verb(words: [Word], at: Int) -> Manner {
  verb = cause_of(words, at) else at
  before = lead_up(words, verb, words_looked_round)
  start = (before.find_last_where(word => not is_in_run(word)) else -1) + 1
  (earlier, run) = (before[..start], before[start..])
  if offers.all_in(before + [words[verb]]).any(offer => offer.to >= start) { return :given }
  if words.last()?.text == "?" or doubts.is_in(run) or is_supposed(earlier, run + [words[verb]]) {
    return :mentioned
  }

  is_passive = has_past_form(words[verb]) and passives.is_in(run)
  is_by_customer = run.any(word => word.text == "you") and not shop.is_in(run) and not is_passive
  if is_by_customer and not for_the_customer.is_at(words, verb) { return :mentioned }
  if negations.is_in(run) {
    is_plain = refusing.is_in(run + [words[verb]]) and not for_now.is_in(words[at..])
    return if is_plain { :refused } else { :mentioned }
  }

  // As in "I'll pack it and send a new one".
  if not finites.is_in(run) and earlier.last()?.text is some("and" | "or" | "&" | ",") {
    first = shop.all_in(earlier).last()
      else return if start == before.size { :mentioned } else { :given }
    return manner_after(words, verb - before.size + first.to)
  }

  is_fragment = earlier.is_empty()
    and (not run.is_empty() or has_past_form(words[verb]) or words[verb].text.ends_with("ing"))
  if finites.is_in(run) or is_fragment { :given } else { :mentioned }
}

// That of the first verb after an "I" or a "we". "I'm sorry and" promises nothing.
fn manner_after(words: [Word], subject_end: Int) -> Manner {
  size = words[subject_end..].find_where(word => not is_in_run(word)) else return :mentioned
  manner_of_verb(words, subject_end + size)
}

fn is_in_run(word: Word) -> Bool { run_words.is_at([word], 0) or word.text.ends_with("ly") }

// The "get" of "We'll get the lamp replaced", or the "arranged" of "arranged for a van to collect".
fn cause_of(words: [Word], verb: Int) -> Int? {
  before = lead_up(words, verb, 7)
  cause = try causing.all_in(before).last()
  name = before[cause.to..]
  is_caused = (has_past_form(words[verb]) or name.last()?.text == "to")
    and not (finites.is_in(name) or name.any(word => word.is_sign() or word.text == "and"))
  if is_caused { verb - before.size + cause.from } else { none }
}

// "If it leaks we'll replace it" has a clause of its own, but "if we can replace it" doesn't.
fn is_supposed(earlier: [Word], run: [Word]) -> Bool {
  if shop.is_in(run) {
    return suppositions.ends(earlier)
      or (purposes.is_in(lead_up(earlier, earlier.size, 1) + run) and not false_purposes.is_in(run))
  }

  suppositions.is_in(earlier[(earlier.find_last_where(word => word.is_sign()) else -1) + 1..])
}

const giving = Phrases([
  "give|giving|given|offer|offering|issue|issuing|issued|process|processing|processed|make|made|do",
  "send|sending|sent|post|posting|posted|ship|shipping|shipped|dispatch|dispatched|deliver|bring",
  "arrange|arranging|arranged|organise|organised|book|booked|order|ordered|approve|approved|sort",
  "provide|supply|add|added|apply|applied|put|pop|popped|get|receive|like|prefer|want|accept",
  "authorise|authorised|initiated|started|raised|sorted|choose|entitled|email|emailed",
  "eligible for",
  "you [can|will|rather|should] have",
  "you will|should see",
  "here is",
  "how about",
])

// All that may come between "send" and what's sent.
const modifiers = Phrases([
  "you|out|over|through|with|to|either|between|or|and|a|an|the|your|any|some|two|both|one|N|£|$|€|%|-",
  "full|partial|free|complete|immediate|store|shop|brand|gift|cash|half|new",
  "refund|refunds|replacement|replacements|repair|repairs|exchange|exchanges|credit|voucher|,",
])

const done = "issued|processed|sent|made|approved|arranged|booked|posted|shipped|dispatched|added"
  + "|applied|ordered|paid|attached|enclosed|given|offered|done|ready|sorted|complete"

const outcomes = [
  (
    Manner.refused,
    Phrases([
      "is|are|will|would|can not [be] possible|available|given|offered|issued|made",
      "is|are not an option",
    ]),
  ),
  (
    Manner.given,
    Phrases([
      "[has|have|is|are|was|were] [now|already|just] [been] {done}",
      "has|have [now|already|just] gone",
      "is|are yours|possible|fine",
      "is no problem",
    ]),
  ),
  (
    Manner.awaited,
    Phrases([
      "[is|are] [now|already] on its|their|the way",
      "is|are [now|already] in the post|mail",
      "is|are coming|going|due",
      "is|are being {done}",
      "will|should|can [now|also] be {done}|with|in|on|back|there|delivered|going|coming",
      "will|should arrive|reach|take|go|come|follow|show|appear|ship|land|clear|leave",
      "goes|ships|arrives",
    ]),
  ),
]

const accepting = Phrases(["please accept"])
const excuses = Phrases(["for|about|that|not"])
const returning = Phrases(["return it|them|the|your ... for", "back ... for"])

// How the clause puts a noun such as "refund", which is at this position.
pub fn manner_of_noun(words: [Word], at: Int) -> Manner {
  before = lead_up(words, at, words_looked_round)
  if before.last()?.text == "no" and at == 1 { return :refused }
  if accepting.is_in(before) and not excuses.is_in(before) { return :given }
  verb = giving.all_in(before).last_where(it => modifiers.skip(before, it.to) == before.size)
  if verb is some(found) {
    if before[found.from].text is "here" | "how" { return :given }
    last = if before[found.to - 1].text == "for" { found.from } else { found.to - 1 }
    return manner_of_verb(words, at - before.size + last)
  }

  // "Would a refund do?" and "Refund or replacement?" are offers.
  is_opening = modifiers.skip(before, 0) == before.size
  if words.last()?.text == "?" {
    is_offer = offers.is_in(before) or (is_opening and words.any(word => word.text == "or"))
    return if is_offer { :given } else { :mentioned }
  }

  if doubts.is_in(before) or is_supposed(before, []) { return :mentioned }
  if returning.all_in(before).any(it => modifiers.skip(before, it.to) == before.size) {
    return if negations.is_in(before) { :refused } else { :given }
  }

  if negations.is_in(before) or before.last()?.text == "no" {
    :mentioned
  } else {
    manner_as_subject(words, at + 1)
  }
}

// What's said of a thing whose name goes on from here, as in "A new lid is on its way".
pub fn manner_as_subject(words: [Word], from: Int) -> Manner {
  for at in from..min(from + 8, words.size) {
    if outcomes.first_where(it => it.1.is_at(words, at)) is some((manner, _)) { return manner }
    if finites.is_at(words, at) or words[at].text is "you" | "it" | "should" | "," { break }
  }

  :mentioned
}
