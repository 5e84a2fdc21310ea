// Finds where a customer owns up to ordering the wrong thing, and the ways of undoing that.
import ../../text/phrases { Match, Phrases }
import ../../text/words { Word, lead_up }
import ../topics { Subject, topic_at }
import ./remedy_manner { manner_of_verb }

const ordered =
  "i|we [must|may|might|seem] [to] [have|had] [just|accidentally|mistakenly|stupidly] "
    + "ordered|bought|purchased|chose|chosen|picked|selected"

const owning_up = Phrases([
  "{ordered} [the|a] wrong|incorrect",
  "{ordered} it|them|the|a|an|my|this|these ... in [the] wrong",
  "{ordered} [it|them|one] [a] [size] too",
])

const denying = Phrases(["not think|believe|sure", "you say|said|claim|think"])
const sending = Phrases(["you|sent|received|got|came|arrived|delivered"])

// Whether this remark, in this sentence, is such as "I ordered the wrong size".
pub fn owns_up(remark: [Word], sentence: [Word]) -> Bool {
  owning_up.first_in(remark) is some(found)
    and not sending.is_in(remark[found.from..found.to])
    and not denying.is_in(sentence)
}

const misfits = Phrases(["too", "not fit"])

// "It's too small" and "Subject: Wrong size" may be the same slip again.
pub fn blames_nobody(remark: [Word], is_in_subject: Bool) -> Bool {
  (is_in_subject or misfits.is_in(remark)) and not sending.is_in(remark)
}

// `place` has its verb.
pub data Undoing { job: Subject, place: Match }

const before_nouns = Phrases(["a|an|the|your|our|any|of"])

// Each "change", "cancel" and "return" that's a verb.
pub fn undoings_in(words: [Word]) -> List<Undoing> {
  List.filled_by(words.size, at => at).filter_map(from => {
    (some(:subject(job)), to) = topic_at(words, from) else return none
    is_undoing =
      job is :change | :cancellation | :sending_back and not before_nouns.is_at(words, from - 1)
    if is_undoing { Undoing { job, place: Match { from, to } } } else { none }
  })
}

const rulings = Phrases([
  "you can|may [not] [still|certainly]",
  "welcome|free to",
  "too late to",
  "accept|please|just|simply",
])

const policies = Phrases(["are [not] accepted|free|welcome|fine|possible"])
const history = Phrases(["our|ago|last|mistake|error"])

// Whether the clause does it, allows it or refuses it. "We changed our sizes" does none of those.
pub fn Undoing.is_decided(self, words: [Word]) -> Bool {
  is_whole_point = words.size <= 2 and words[@place.from].text.ends_with("ed")
  is_whole_point
    or rulings.ends(lead_up(words, @place.from, 4))
    or policies.is_at(words, @place.to)
    or (manner_of_verb(words, @place.from) != :mentioned
      and not history.is_in(words[@place.to..min(@place.to + 2, words.size)]))
}
