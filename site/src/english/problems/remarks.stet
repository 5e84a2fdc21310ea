// Cuts a customer's sentence into remarks, and tells those that state a fact from those that ask or
// suppose.
import ../../text/phrases { Match, Phrases }
import ../../text/words { Word }
import ../helping_verbs { auxiliary }
import ../requests/asks { after_greeting_to, asks_in, is_empty_request, lead_ins }
import ./complaints { complaints_in }

// "Please help" only `pleads`, since it asks for nothing in particular.
pub type Mood = states | supposes | asks | pleads

// `joint` has the words between it and the remark before, such as ", but".
pub data Remark { place: Match, words: List<Word>, joint: List<Word>, mood: Mood }

const subject = "i|we|you|it|they|there|the|my|our|this|one|mine|nothing"

const beginnings = Phrases(["{subject}|when|order|please|if|can|could"])
const joints = Phrases([",|;|:|-|(|)|&|and|but|although|though|however|because|plus|whereas"])

// These are joints only before a subject, and "yet" isn't one in "It hasn't yet arrived".
const weak_joints = Phrases(["as|so|since|that|yet|then|also {subject}", "or the|my"])

// A remark may begin with one of these, and no joint.
const openers = Phrases(["please|if|unless", "can|could|would you|i|we", "in case"])

const suppositions = Phrases([
  "if|unless|whether|suppose|supposing|imagine|whenever",
  "in case",
  "in the event",
  "should it|they|anything",
  "i|we [just|do|really] hope",
  "hoping|hopefully",
  "worried|worry|concerned|nervous about",
  "when it|they|things|goods|something arrive|arrives|come|comes",
])

const questions = Phrases([
  "{auxiliary} [not] {subject}|any|anything|your|these|those|that",
  "why|how|what|which|who",
  "when|where {auxiliary}",
])

const verbs = Phrases(["{auxiliary}|arrived|came|got|sent|received|leaks|broke"])
const thinking = Phrases(["i|we thought"])
const turning = Phrases(["[,] but"])
const reasons = Phrases(["as|because|since|but"])
const continuing = Phrases(["and|or|&|that|then"])

pub fn remarks_in(words: [Word]) -> List<Remark> {
  is_question = words.any(word => word.text == "?")
  var remarks = List<Remark>()
  for place in places_in(words) {
    part = words[place.from..place.to]
    joint = words[(remarks.last()?.place.to else place.from)..place.from]

    // "I thought it was broken, but…" takes it back.
    is_taken_back = thinking.is_in(part) and turning.is_at(words, place.to)
    mood = if is_taken_back {
      Mood.supposes
    } else {
      mood_of(part, joint, remarks.last()?.mood, is_question)
    }

    remarks.push(Remark { place, words: part, joint, mood })
  }

  remarks
}

fn places_in(words: [Word]) -> List<Match> {
  // "Hi lamp broken, I need help" has no name in it.
  point = after_greeting_to(words, at => beginnings.is_at(words, at))
  var from = if complaints_in(words[..point]).is_empty() { point } else { lead_ins.skip(words, 0) }
  var places = List<Match>(), at = from + 1
  while at < words.size {
    is_opening = openers.is_at(words, at)
      and (words[at].text != "please" or not questions.is_at(words, from))
      and words[at - 1].text != "please"
    if is_opening or is_joint(words, at) {
      places.push(Match { from, to: at })
      while is_joint(words, at) { at += 1 }
      from = at
    }

    at += 1
  }

  if from < words.size { places.push(Match { from, to: words.size }) }
  places
}

fn is_joint(words: [Word], at: Int) -> Bool {
  (joints.is_at(words, at) and not is_hyphen(words, at)) or weak_joints.is_at(words, at)
}

fn is_hyphen(words: [Word], at: Int) -> Bool {
  words[at].text == "-"
    and words[at - 1].span.end == words[at].span.start
    and words.get(at + 1)?.span.start == words[at].span.end
}

fn mood_of(words: [Word], joint: [Word], before: Mood?, is_question: Bool) -> Mood {
  if is_empty_request(words) { return :pleads }
  if suppositions.is_in(words) { return :supposes }
  if is_question and questions.is_at(words, lead_ins.skip(words, 0)) { return :asks }
  if before is none and words.last()?.text == "?" { return :asks }
  if not asks_in(words.filter(word => word.text != "?")).is_empty() { return :asks }

  // "Is it chipped, cracked or scratched?" is all one question, but the reason in "Can you call me,
  // as it's cracked?" is a fact.
  start = lead_ins.skip(words, 0)
  stands_alone = start < words.size and verbs.is_in(words[start + 1..])
  match before {
    some(:asks) if not (stands_alone or reasons.is_in(joint)) => :asks
    some(:supposes) if continuing.begins(joint) => :supposes
    some(:supposes) if not stands_alone and joint is [only] and only.text == "," => :supposes
    else => :states
  }
}
