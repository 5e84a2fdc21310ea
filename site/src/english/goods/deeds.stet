// Finds what a job is done to, such as the lamp in "Can you cancel the lamp?"
import ../../text/phrases { Phrases }
import ../../text/words { Word, lead_up, word_set, words_of }
import ../dates/tense { has_past_form }
import ../helping_verbs { auxiliaries }
import ../topics { Topic, is_colour, topic_at, topics_of }
import ./things { Thing, determiners, thing_at, things_at }

pub data Deed { job: Topic, things: List<Thing> }

fn is_a_job(topic: Topic) -> Bool {
  topic is :subject(
    :refund | :replacement | :sending_back | :cancellation | :repair | :wrapping | :collection
      | :change
  )
}

const favours = Phrases([
  "[can|could|would|will] [you] please|kindly [also|just]",
  "can|could|would|will you [also|just|possibly]",
  "you can|could [also|just]",
  "like|need|want [you] to",
  "able|possible to",
])

// The answer to "Can you recommend a lamp?" is bound to name another thing.
const advising = topics_of(words_of("recommend suggest choose use accept explain"))

// What the request wants done, wherever it names a thing. `before` is the sentence before it.
pub fn deeds_asked_for(words: [Word], before: [Word]) -> List<Deed> {
  // "Do you repair clocks?" asks for nothing to be done.
  if words[0].text is "do" | "does" | "what" | "which" | "who" { return [] }
  var jobs = topics_of(words).filter(is_a_job)
  verb = favours.first_in(words)?.to else 0
  if verb < words.size
      and topic_at(words, verb).0 is some(job)
      and not (jobs.has(job) or advising.has(job)) {
    jobs.push(job)
  }

  jobs
    .map(job => Deed { job, things: things_meant(words, job, before) })
    .filter(deed => not deed.things.is_empty())
}

const introductions = Phrases(["ordered|bought|received"])

fn things_meant(words: [Word], job: Topic, before: [Word]) -> List<Thing> {
  named = objects_in(words, job)
  if named.all(thing => thing.is_unnamed()) {
    is_pointed_to = words.any(word => word.text is "it" | "them")
      and not words.any(word => word.text == "order")
      and (before.first()?.text == "the" or introductions.is_in(before))
    if not is_pointed_to { return [] }
    verb = verb_in_name(before, is_plural: words.any(word => word.text == "them")) else before.size
    return things_in(before[..verb]) + things_in(before[verb..])
  }

  named + other_names(words, job).filter(thing => not thing.is_unnamed())
}

// These come before another verb, as in "never worked" and "looks cracked".
const before_participles = Phrases([
  "keeps|keep|kept|seems|seem|looks|look|appears|gets|got|had|must|might",
  "no|never|still|only|just|now|also|always|often|sometimes",
  "really|hardly|barely|suddenly|constantly|randomly",
])

// Unlike "is" and "cracked", these don't end a name by themselves.
const plain_verbs =
  Phrases(["broke|fell|tore|shrank|split|burst|bent|stuck|ran|blew|wore|froze|died"])

const singulars = word_set("lens canvas atlas cactus thermos christmas")

// Where the verb starts in "The teapot leaks", which would otherwise pass for a name. Failing a
// listed one, it goes by the first word in -s: the verb of an "it", and the noun of a "them".
fn verb_in_name(words: [Word], is_plural: Bool) -> Int? {
  end = thing_at(words, 0).1
  places = List
    .filled_by(end, at => at)
    .filter(at => at > 1 and not determiners.is_at(words, at - 1) and words[at - 1].text != "of")
  if places.first_where(at => before_participles.is_at(words, at)) is some(at) { return at }
  if auxiliaries.is_at(words, end) or words.get(end).map(has_past_form) == true { return none }
  places.first_where(
    at => plain_verbs.is_at(words, at) or ends_in_s(words[if is_plural { at - 1 } else { at }])
  )
}

fn ends_in_s(word: Word) -> Bool {
  word.text.ends_with("s") and not (word.text.ends_with("ss") or singulars.has(word.text))
}

const in_place_of = Phrases(["for|with"])
const new_sizes = Phrases(["to a|size N|size", "to [a] small|medium|large"])
const recipients = Phrases(["to"])

// What else the reply may call it, such as the chair in "Can you swap the lamp for a chair?"
fn other_names(words: [Word], job: Topic) -> List<Thing> {
  match job {
    :subject(:replacement) => things_after(in_place_of, words)
    :word("email") => things_after(recipients, words)
    :subject(:change) if new_sizes.is_in(words) => things_in(words_of("the size"))
    :subject(:change)
      if things_after(recipients, words).any(it => it.noun is some(noun) and is_colour(noun)) =>
        things_in(words_of("the colour"))
    else => []
  }
}

fn things_after(cues: Phrases, words: [Word]) -> List<Thing> {
  cues.all_in(words).flat_map(cue => things_at(words, cue.to).0)
}

fn things_in(words: [Word]) -> List<Thing> {
  determiners.all_in(words).filter_map(it => thing_at(words, it.from).0)
}

// The listed jobs among a clause's topics, with whatever each is done to.
pub fn deeds_done(words: [Word], topics: [Topic]) -> List<Deed> {
  claim every deed in result { deed.things == things_done_to(words, deed.job) }

  topics.filter(is_a_job).map(job => Deed { job, things: things_done_to(words, job) })
}

const work_on_parts = topics_of(words_of("repair engrave"))
const wholes = Phrases(["on|of"])

// Whatever a clause of the reply does the job to. To mend "the clasp on your necklace" is to mend
// the necklace, but to cancel the warranty on it isn't to cancel it.
pub fn things_done_to(words: [Word], job: Topic) -> List<Thing> {
  things = objects_in(words, job)
  if things.is_empty() or not work_on_parts.has(job) { return things }
  things + things_after(wholes, words).filter(thing => not thing.is_unnamed())
}

fn objects_in(words: [Word], job: Topic) -> List<Thing> {
  var things = List<Thing>(), at = 0
  while at < words.size {
    (topic, end) = topic_at(words, at)

    // Nothing is sent in "It left the warehouse".
    if topic == job and (is_a_job(job) or end == at + 1) {
      things.append(objects_of(words, at, end, job) else subjects_of(words, at))
    }

    at = end
  }

  if job == :subject(:refund) { things_refunded(words, things) } else { things }
}

// A refund goes to these, and isn't for them.
const purses = topics_of(words_of("card account bank paypal payment"))
const courtesies = Phrases(["sorry|apologies|thanks|thank"])
const purposes = Phrases(["for"])

// With no other object, it's what the money is for, as in "£40 to your card for the lamp".
fn things_refunded(words: [Word], objects: [Thing]) -> List<Thing> {
  things = objects.filter(thing => not purses.any(purse => thing.noun == purse))
  if not things.is_empty() { return things }
  things_after(purposes, courtesies.before(words))
}

const particles = Phrases(["out|over|off|back", "in full"])
const gains = Phrases(["you|me|us [back]", "[the|your|my] £|$|€ N"])
const before_verbs = Phrases(["will|can|could|to|please|you|also|and"])
const new_things = Phrases(["replacement|spare", "a new"])

// What follows the job's own words, from `verb` to `verb_end`. It's none if no object does.
fn objects_of(words: [Word], verb: Int, verb_end: Int, job: Topic) -> List<Thing>? {
  var start = particles.skip(words, verb_end)
  if words[verb].text is "update" | "correct" { start = verb + 1 }

  // "Cancelled and refunded the lamp" does both to it.
  if words.get(start)?.text is some("and" | "or")
      and start + 1 < words.size
      and topic_at(words, start + 1) is (some(next), next_end)
      and is_a_job(next) {
    start = next_end
  }

  at = gains.skip(words, start)

  // A bare noun is no object in "a returns label" or "We repair jewellery".
  is_object = determiners.is_at(words, at)
    or words.get(at)?.text is some("it" | "them")
    or has_past_form(words[verb])
    or new_things.is_at(words, verb)
    or before_verbs.is_at(words, verb - 1)
  (things, end) = if is_object { things_at(words, at) } else { (List<Thing>(), at) }

  // As in "a refund on the lamp" and "your order for the chair".
  leads_on = match words.get(end)?.text {
    some("of") => true
    some("on") => job == :subject(:refund)
    some("for") => job != :subject(:refund) or not things.is_empty()
    else => false
  }

  if leads_on
      and things.all(thing => thing.is_unnamed())
      and words[end - 1].text is not ("it" | "them") {
    named = things_at(words, end + 1).0
    if not named.is_empty() { return named }
  }

  if end == start { none } else { things }
}

const longest_subject = 20

const subject_starts =
  Phrases(["i|we|it|they|so|because|since|as|but", "this|that has|is|was|will"])

const being = Phrases(["is|are|was|were|be|been"])
const subject_ends = Phrases(["is|are|was|were|be|has|have|will|can"])

// As in "The chair has been cancelled" and "I'd like the lamp refunded".
fn subjects_of(words: [Word], verb: Int) -> List<Thing> {
  if not has_past_form(words[verb]) { return [] }
  before = lead_up(words, verb, longest_subject)
  clause = before[(subject_starts.all_in(before).last()?.to else 0)..]
  if clause.last()?.text == "and" and not being.is_in(clause) { return [] }
  start = determiners.first_in(clause)?.from
    else ((clause.find_last_where(word => word.is_sign()) else -1) + 1)
  rest = clause[start..]
  subject = subject_ends.before(rest)
  (things, end) = things_at(subject, 0)
  is_an_order_for = things.all(thing => thing.is_unnamed()) and subject.get(end)?.text == "for"
  if is_an_order_for { things_at(subject, end + 1).0 } else { things }
}
