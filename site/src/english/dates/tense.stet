// Tells by the wording alone whether a date has gone by, and whether a question is about the past.
import ../../text/phrases { Match, Phrases }
import ../../text/words { Word, lead_up, word_set }
import ../stance { is_clause }
import ../values { weekday }

// "It was sent" is `done`, and "It was due" is `missed`.
type Tense = coming | done | missed

// Some words that set the tense.
data Cue { place: Match, tense: Tense }

const expected = "due|expected|expecting|estimated|scheduled|supposed|meant|going|coming|arriving"

const cue_phrases = [
  (
    Tense.coming,
    Phrases([
      "will|shall|should|can|could|might|is|are|arriving|coming|eta",
      "arrives|comes|ships|delivers|takes|goes|leaves|opens|closes|expect|expects|allow|say|says",
      "hope|aim|plan to",
      "have got",
      "courier|carrier|they [has|have] confirmed",
      "will have|be been|waiting",
      "estimated|expected delivery|arrival",
      ",|- due on|by",
      "has|have ... booked|rebooked|scheduled|rescheduled|arranged|rearranged",
      "has|have ... moved|delayed|pushed|postponed|changed ... to|until",
      "has|have ... sent|posted|shipped|dispatched|confirmed ... delivery",
      "sent|posted|shipped|dispatched ... to arrive|reach",
    ]),
  ),
  (
    Tense.done,
    Phrases(["was|were|did|had|been", "has|have come|taken|gone", "as delivered|sent", "i|we put"]),
  ),
  (
    Tense.missed,
    Phrases([
      "was|were|had [not|originally|actually|been] {expected}",
      "original|originally|previously|waiting",
      "original ... date [is]",
      "i|we said|thought|told",
      "did expect|say",
      "said|told|promised|thought|hoped ... would|should|could|might|expect",
    ]),
  ),
]

// "It should have arrived" is missed, but "You should have it" is still coming.
const should_have = Phrases(["should|would|could|must|might|may|to ... have [already]"])
const participles = word_set("been come had got gone taken")

const irregular_verbs = word_set("sent left went came took bought paid made gave got lost held")

const not_past =
  word_set("pleased delighted speed indeed hundred tweed expected estimated scheduled guaranteed")

const articles = Phrases(["the|a|an|your|our|by|via|with"])
const as_a_rule = Phrases(["in|within|before|after"])

const subjects = Phrases([
  "i|we|you|they|it|which|that|order|parcel|package|courier|has|have|having [only|already|just|first]",
])

// In "We'll have it delivered", "it" isn't a subject.
const not_subjects =
  Phrases(["have|get|send|post|ship [your|the] it|order|parcel|package", "will have"])

// These date something else, whatever the tense round them.
const before_old_date = Phrases([
  "order|purchase|payment|email|message [number] [#] [N] of|from|dated|(",
  "placed|ordered|bought|purchased [it] [on]",
  "order|purchase date [is] [:]",
  "since",
  "the last|past",
  "as|instead of",
  "rather than [on]",
])

// These do so if they come before any verb, as in "Your order on Monday will arrive soon".
const before_scene_setting_date = Phrases(["order|purchase ... on|of|from|dated", "after"])

const before_starting_date =
  Phrases(["collect|expect|track|up your|the order from", "to|can order from"])

// Each begins with the date's own last word.
const after_old_span =
  Phrases(["hour|hours|day|days|week|weeks|month|months late|overdue|old|behind|since|already"])

const after_old_date =
  Phrases(["ago|order|purchase", "so far", "of waiting", "is [a|far] [too|very] long"])

const old_dates = Phrases(["yesterday|last"])
const coming_dates = Phrases(["tomorrow|tonight", "next week|month|{weekday}"])
const counted_from = Phrases(["from|after"])

// How far a clause with no verb looks to either side for its tense.
const words_looked_round = 20

// The dates that aren't put in the past. They count words from the start of their clause.
pub fn still_to_come(sentence: [Word], clause: Match, dates: [Match]) -> List<Match> {
  claim every date in result { dates.has(date) }

  if dates.is_empty() { return [] }
  words = sentence[clause.from..clause.to]
  cues = cues_in(words)
  if cues.is_empty() and not is_clause(words) and is_amid_past(sentence, clause) { return [] }
  var coming = List<Match>(), is_past = false, end = -1
  for date in dates {
    // "The 3rd of January at 5pm" is found in three parts.
    is_same_date = date.from == end or (date.from == end + 1 and words.get(end)?.text == "at")
    if not is_same_date { is_past = has_gone_by(words, cues, date) }
    if not is_past { coming.push(date) }
    end = date.to
  }

  coming
}

// A date goes by the last verb before it, or else by the first one after it.
fn has_gone_by(words: [Word], cues: [Cue], date: Match) -> Bool {
  if old_dates.is_at(words, date.from)
      or after_old_date.is_at(words, date.to)
      or after_old_span.is_at(words, date.to - 1)
      or (leads_to(before_old_date, words, date)
        and not leads_to(before_starting_date, words, date)) {
    return true
  }

  before = tense_before(cues, date.from)
  if before is none {
    if leads_to(before_scene_setting_date, words, date) { return true }
    if counted_from.is_at(words, date.to) { return false }
  }

  match before else tense_after(cues, date.to) {
    none | some(:coming) => false
    some(:done) => not coming_dates.is_at(words, date.from)
    some(:missed) => true
  }
}

// A date such as "of January" includes the last word of what leads to it.
fn leads_to(phrases: Phrases, words: [Word], date: Match) -> Bool {
  phrases.ends(lead_up(words, date.from, 6)) or phrases.ends(lead_up(words, date.from + 1, 6))
}

// As "On Monday" is in "On Monday, it was sent".
fn is_amid_past(sentence: [Word], clause: Match) -> Bool {
  earlier = lead_up(sentence, clause.from, words_looked_round)
  later = sentence[clause.to..min(clause.to + words_looked_round, sentence.size)]
  tense_before(cues_in(earlier), earlier.size) is some(:done | :missed)
    or tense_after(cues_in(later), 0) is some(:done | :missed)
}

// Of cues that end together the longest counts, so "was coming" outranks "coming".
fn tense_before(cues: [Cue], at: Int) -> Tense? {
  cues.filter(cue => cue.place.to <= at).max_by(cue => (cue.place.to, -cue.place.from))?.tense
}

fn tense_after(cues: [Cue], at: Int) -> Tense? {
  cues.filter(cue => cue.place.from >= at).min_by(cue => (cue.place.from, -cue.place.to))?.tense
}

fn cues_in(words: [Word]) -> List<Cue> {
  var cues = List<Cue>()
  for from in 0..words.size {
    if is_past_verb(words, from, tense_before(cues, from)) {
      cues.push(Cue { place: Match { from, to: from + 1 }, tense: :done })
    }

    for (tense, phrases) in cue_phrases {
      if phrases.end_from(words, from) is some(to) {
        cues.push(Cue { place: Match { from, to }, tense })
      }
    }

    if should_have.end_from(words, from) is some(to)
        and words.get(to) is some(verb)
        and (has_past_form(verb) or participles.has(verb.text)) {
      cues.push(Cue { place: Match { from, to: to + 1 }, tense: :missed })
    }
  }

  cues
}

pub fn has_past_form(word: Word) -> Bool {
  irregular_verbs.has(word.text) or (word.text.size > 4 and word.text.ends_with("ed"))
}

// "Wrapped" isn't one in "It will be wrapped", nor "Delivered" in "Delivered within a week".
fn is_past_verb(words: [Word], at: Int, tense_so_far: Tense?) -> Bool {
  if not has_past_form(words[at]) { return false }
  before = lead_up(words, at, 3)
  if subjects.ends(before) and not not_subjects.ends(before) { return true }
  tense_so_far != :coming
    and not (not_past.has(words[at].text)
      or articles.ends(before)
      or as_a_rule.is_at(words, at + 1))
}

const question_words = Phrases(["when|date|day|time", "how long|soon|quickly|many"])
const asides = Phrases(["i|we|you|that|which|,|-|(|as|because|since"])

const past_questions =
  Phrases(["what was the", "order|purchase date", "date of [my|the] order|purchase"])

const plans = Phrases(["going|planning|hoping|intending|thinking|would|will"])

// Any question that isn't plainly about the past is taken to be about what's to come.
pub fn asks_about_past(question: [Word]) -> Bool {
  if past_questions.is_in(question) { return true }
  opener = question_words.first_in(question) else return false
  rest = question[opener.to..]

  // "I ordered" is only an aside in "When will the lamp I ordered arrive?"
  asked = rest[..(asides.all_in(rest).first_where(it => it.from >= 2)?.from else rest.size)]
  tense_after(cues_in(asked), 0) is some(:done | :missed) and not plans.is_in(asked)
}
