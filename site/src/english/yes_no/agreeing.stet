// Tells a yes or no to a favour from one that only admits a fault, as "Yes, that's our mistake"
// does.
import ../../text/phrases { Match, Phrases }
import ../../text/words { Word, lead_up }
import ../problems/soothing { apologies, makes_excuses }
import ./short_answers { short_answer_in }
import ./vocabulary { a_no, a_yes, assurance, consent, regret }

const adverb = "[certainly|definitely|happily|gladly|just|now|already|also]"
const a_firm_yes = "{assurance}|{consent}"

pub const yeses = Phrases(["{a_yes}|{a_firm_yes}", "of course"])
const firm_yeses = Phrases([a_firm_yes, "of course"])

// This opens a clause, which "afraid" can't.
const noes = Phrases(["[unfortunately|sadly] [,] {a_no}"])

pub const fillers = Phrases([
  ",|-|and|so|{a_yes}|indeed|thing|i|we|am|are|very|really|today|now|{a_firm_yes}",
  "of course",
  "right|straight away",
])

const thanks = Phrases(["thanks|thank"])

const pauses =
  Phrases([",|-|;|and|but|as|because|if|once|sorry|though|today|now", "for you", "at all"])

// Each says yes or no by itself, if a pause follows. No rule calls for leaving out "absolutely not"
// and "definitely not".
pub const decisions = Phrases([
  "i|we|you {adverb} can|will|shall [not] {adverb} [indeed]",
  "i|we|you [would|will|am|are] [be] [more] [than] [very] happy|glad to",
  "that|this|it is|was|will|would not [be] possible",
  "that|this|it is|will|would [be] fine|possible|ok|okay",
  "{regret}|certainly [,] not",
  "no|not [a] problem|trouble",
])

// These do whatever follows.
pub const undertakings = Phrases([
  "i|we {adverb} can|will|shall [not] {adverb} do that|this|it|so|both",
  "i|we have {adverb} done that|this|it|so|both",
  "happy|glad|able|unable to do that|this|it|so|both",
  "that|this|it is|has [all|now] [been] done",
  "consider it done",
  "have no replacement|replacements|spare|spares",
  "not have a|any replacement|replacements|spare|spares",
])

const shorthand = Phrases(["[all] done", "will|can do", "happy to"])

// After a yes, these show that it's for the favour.
const next_steps = Phrases([
  "i|we {adverb} can|will|shall {adverb} arrange|organise|process|sort|send|post|put|get|help|deal",
  "i|we have {adverb} arranged|organised|processed|sorted|put",
  "it|one|that will be with|done|sorted|arranged|sent|posted",
  "[just|please] bring|send|post|return|drop|pop it|them",
  "you can",
  "if you send|bring|return|post",
])

// After these, "we've done that" is the fault and not the favour.
const confessions = Phrases([
  "by mistake|error|accident",
  "twice|wrong|blame",
  "done that|this|it before",
  "as you can see",
])

pub const admissions = Phrases([
  "mistake|error|fault|blame|unacceptable",
  "should not|never",
  "you are [quite|absolutely] right|correct",
  "not good|right|acceptable|ok",
])

const past = Phrases(["was|were|did"])
const words_looked_round = 20

// Whether the rest of this clause's sentence owns up to a fault or explains it.
pub fn is_amid_excuses(sentence: [Word], clause: Match) -> Bool {
  around = lead_up(sentence, clause.from, words_looked_round)
    + sentence[clause.to..min(clause.to + words_looked_round, sentence.size)]
  admissions.is_in(around) or past.is_in(around) or makes_excuses(around)
}

// Whether this clause plainly says yes or no to the `favour` that's asked. A yes with nothing more
// doesn't if it `has_excuses` round it.
pub fn says_yes_or_no(words: [Word], has_excuses: Bool, favour: [Word]) -> Bool {
  if confessions.is_in(words) { return false }
  if undertakings.is_in(words)
      or decisions.all_in(words).any(it => is_pause(words, it.to) and opens(words, it.from))
      or (yeses.is_in(words) and next_steps.is_in(words)) {
    return true
  }

  if admissions.is_in(words) { return false }
  if noes.end_from(words, 0) is some(end) and is_pause(words, end) { return true }
  if has_excuses { return false }

  // "Yes, so sorry" may only be owning up, but "Of course, so sorry" isn't.
  apology = apologies.first_in(words)
  said = words[..((apology else thanks.first_in(words))?.from else words.size)]
  start = fillers.skip(said, 0)
  is_name_left = 0 < start == said.size - 1 and said[start].capitals == 1
  if start == said.size or is_name_left {
    return firm_yeses.is_in(said) or (yeses.is_in(said) and apology is none)
  }

  // "Yes, it is" answers "Is it possible…?", and only agrees with any other.
  rest = said[start - (if start > 0 and said[start - 1].text is "i" | "we" { 1 } else { 0 })..]
  shorthand.end_from(said, start) is some(end) and is_pause(said, end)
    or short_answer_in(rest) is some(answer) and (answer.echo else favour[0].text) == favour[0].text
}

fn is_pause(words: [Word], at: Int) -> Bool { at == words.size or pauses.is_at(words, at) }

// No rule calls for leaving out "yep" and "nope".
const openers = Phrases([",|-|yes|no|{regret}|sorry|course|am|is|but|and|so"])

// "We check them as well as we can" decides nothing.
fn opens(words: [Word], at: Int) -> Bool { at == 0 or openers.is_at(words, at - 1) }
