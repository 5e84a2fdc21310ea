// What a clause of a reply is doing, and where one clause ends and the next begins.
import ../text/phrases { Match, Phrases }
import ../text/words { Word }
import ./asks { auxiliary }
import ./details { details_asked_for }
import ./values { amounts_in, times_in }

// A clause `wonders` if it asks something back, or says that the writer doesn't know.
pub type Stance = tells | promises | wonders | courtesy

const staff = "i|we|someone|colleague|manager|team"
const intend = "will|shall|must|to|can|could"
const first = "[just|also|certainly|need|have|go|now|happily|quickly|double] [to|and|-]"
const look_up = "check|ask|chase|investigate|enquire|inquire|verify|contact|speak|talk"

pub const checking = Phrases([
  "{staff} ... {intend} {first} {look_up}",
  "{staff} ... {intend} {first} find|look|see|work|follow out|into|if|whether|what|up|about",
  "{staff} ... {intend} have|take a look",
  "{staff} will|shall {first} confirm",
  "{staff} need|have to confirm",
  "let me|us {first} {look_up}|find|look|see|confirm",
  "i|we am|are [just|still|currently|now] checking|chasing|asking|investigating|finding|looking|waiting",
  "i|we have [just|now] asked|contacted|chased",
  "will check|investigate",
  "get|come back to you",
  "will|should|to ... an|the answer|update",
  "will|should [get|give|send|email|have] [you] a|the date|quote",
  "i|we will|should know",
])

const keeping_in_touch = Phrases([
  "will|shall ... let you know",
  "keep you posted|updated|informed",
  "will be in touch",
  "will update you",
])

const doubts = Phrases([
  "not [yet] sure|certain|know|say|tell|confirm",
  "no idea|date|news|update",
  "unsure|maybe|perhaps",
])

const courtesies = Phrases([
  "hi|hello|hey|dear|thanks|thank|cheers|regards|sincerely|yours|sorry|apologies|regarding",
  "good morning|afternoon|evening",
  "many thanks",
  "kind|best|warm regards|wishes",
  "all the best",
  "i|we am|are [so|very|really] sorry",
  "i|we apologise|apologize|understand|appreciate",
  "[i|we] hope you|this|that",
  "have a",
  "see you",
  "as for|to",
  "about the|your",
  "you [also] asked",
  "[please] let me|us know if",
  "if you have|need any|anything",
  "i|we [have] received|got your email|message",
])

const regrets = Phrases(["sorry to say", "sorry [that] we do|can|only"])

pub fn is_promise(words: [Word]) -> Bool { checking.is_in(words) or keeping_in_touch.is_in(words) }

pub fn stance_of(words: [Word]) -> Stance {
  // Nothing else in a clause, such as a date or a yes, can hide a promise.
  claim (result == :promises) == is_promise(words)

  if is_promise(words) { return :promises }
  if courtesies.begins(words) and not regrets.is_in(words) { return :courtesy }
  asks_back = words.any(word => word.text == "?") or not details_asked_for(words).is_empty()
  if asks_back or doubts.is_in(words) { :wonders } else { :tells }
}

// Each comma has the words round it read again, so these keep an endless sentence quick to read.
const longest_clause = 80
const words_looked_ahead = 20

const verbs = Phrases(["{auxiliary}|costs|takes|ships|arrives|comes|come"])
const subjects = Phrases(["i|we|it|they|there|you|yes|no"])
const joints = Phrases([",|;|:|-|and|but|although|though|however"])

// "It ships on Friday, but I'll check the price" answers one request and defers another.
pub fn clauses_in(words: [Word]) -> List<Match> {
  var clauses = List<Match>(), from = joints.skip(words, 0)
  for at in 1..words.size {
    if at <= from or not joints.is_at(words, at) { continue }
    next = joints.skip(words, at)
    ahead = words[next..min(next + words_looked_ahead, words.size)]
    if ahead.is_empty() { break }
    if at - from > longest_clause or divides(words[from..at], words[at..next], ahead) {
      clauses.push(Match { from, to: at })
      from = next
    }
  }

  if from < words.size { clauses.push(Match { from, to: words.size }) }
  clauses
}

fn divides(before: [Word], joint: [Word], after: [Word]) -> Bool {
  if joint.any(word => word.text is ";" | "but" | "although" | "though" | "however") { return true }
  match stance_of(before) {
    // In "I'll check and write on Friday", the date belongs to the promise.
    :promises => false
    :courtesy => joint[0].is_sign()
    :tells if is_promise(after) and not verbs.is_in(before) and not subjects.begins(before) => false
    :tells | :wonders => makes_a_point(before)
      and (subjects.begins(after) or verbs.is_in(after[1..min(4, after.size)]))
  }
}

// Whether there's more here than the name of something.
pub fn makes_a_point(words: [Word]) -> Bool {
  verbs.is_in(words)
    or (words.size > 2 and subjects.is_in(words))
    or not times_in(words).is_empty()
    or not amounts_in(words).is_empty()
}
