// Tells what came of a contact that's been made from what was asked and when the shop will hear, as
// in "I've chased the courier and it will arrive on Friday".
import ../../text/phrases { Phrases }
import ../../text/words { Word }
import ../problems/soothing { soothes_before }
import ../stance { is_promise, verbs }
import ../values { times_in }

const say = "say|says|said|confirm|confirms|confirmed|tell|tells|told|assure|assures|assured"
  + "|promise|promised|expect|expects|think|thinks|replied"

const reports = Phrases([
  "they|who|he|she [have|has] [now|just] {say} [me|us] [that]",
  "[i|we] am|are|was|were told|assured [that]",
  "[i|we] have been told|assured [that]",
  "[i|we] can [now] confirm [that]",
  "[the] good news [is] [that]",
  "apparently|unfortunately|sadly|so|,|&",
])

const subjects = Phrases(["it|they|i|we|you|he|she|who|there|yes|no|the|your|our|both|delivery"])
const questions = Phrases(["if|whether|when|to"])
const open_questions = Phrases(["if|whether|ensure", "that it|they|the|your", "make sure"])
const articles = Phrases(["the|your|our"])

const hearing = Phrases([
  "hear|reply|replies|replied|respond|response|answer|news|word|update|know|luck|report|touch|hope",
  "call|ring|phone|email|text|message|contact|look|looking|search|trace|tracing|investigation",
  "get|getting|come|coming back",
  "with a|an date|eta|price",
  "will|should|to tell|confirm|say",
  "have|get|receive|give|send [me|us] a|an|the [delivery] date|eta|slot|quote|price",
])

// What's left after a "they say".
fn reported(words: [Word]) -> [Word] { words[reports.skip(words, 0)..] }

fn is_reported(words: [Word]) -> Bool {
  reports.all_in(words[..reports.skip(words, 0)]).any(it => it.to > it.from + 1)
}

// Whether it says when the shop will hear, or what's being done to find out.
pub fn awaits_word(words: [Word]) -> Bool { hearing.is_in(reported(words)) or is_promise(words) }

// Whether the words `after` a contact are a clause of their own, and no part of what was asked.
// After "I've asked if it has left", that takes a "they say".
pub fn opens_outcome(contact: [Word], after: [Word]) -> Bool {
  if awaits_word(after) or soothes_before(after, times_in(after).first()?.from else 0) {
    return false
  }

  if is_reported(after) { return true }
  rest = reported(after)
  subject = verbs.before(rest)

  // "And the depot" is only someone else who was asked.
  subjects.begins(rest)
    and not (questions.is_in(subject) or open_questions.is_in(contact))
    and (subject.size < rest.size or not articles.begins(rest))
}

// With no comma, "who will deliver it" may be what was asked, and "so it comes" what for.
pub fn is_loose_outcome(words: [Word]) -> Bool {
  (words[0].text == "who" and is_reported(words)) or loose_openers.begins(words)
}

const loose_openers = Phrases(["so it|they|you will|should", "& it|they|your"])

const findings = Phrases(["yes", "no ,", "it is|was|has|does|comes", "we do|have|can"])
const dating = Phrases(["it|that|they will|should be", "it is"])

// Whether it reads as an answer, as "it's oak" does and "they are busy" doesn't.
pub fn is_a_finding(words: [Word]) -> Bool { findings.begins(reported(words)) }

// Whether its date is all that it says, as in "they say Friday" and "it will be Friday".
pub fn is_only_a_date(words: [Word]) -> Bool {
  rest = reported(words)
  date = times_in(rest).first() else return false
  start = dating.end_from(rest, 0) else 0
  (start > 0 or is_reported(words))
    and rest[min(start, date.from)..date.from].all(word => word.text is "on" | "by")
}
