// Tells a yes or a no from the same word in a remark on something else, such as "Happy to help" or
// "No signature is needed".
import ../../text/phrases { Match, Phrases }
import ../../text/words { Word, lead_up }
import ../helping_verbs { auxiliary }
import ./vocabulary { a_no, a_yes, assurance, consent, regret }

// Words of consent are left out, since "make sure" and "if that's OK" are no verdicts.
pub const verdicts = Phrases([
  "{a_yes}|{a_no}|{assurance}|{regret}|done",
  "of course",
  "sure ,|thing",
  "can|will do both",
  "both are fine|possible",
  "we only",
  "is fine|possible",
  "not a problem",
  "happy to",
])

// These are a yes or a no wherever they stand. A bare "no" isn't, as in "no signature".
const plain_verdicts = Phrases([
  "{a_yes}|nope",
  "no ,|;|:",
  "no [-] i|we|you|it|they|there|that|the|not|sorry|to",
  "we only have|do|make|stock|sell|offer|take|accept|open",
])

// None of these says what it's about, so each can only point back to the question. "Yep" and
// "nope" aren't needed, since they're verdicts whatever is said with them.
pub const empty_words = Phrases([
  "yes|no|not|{assurance}|{regret}|{consent}|sorry|indeed|fine|possible|done",
  "i|we|you|it|they|that|this|there|them|those|these|both|either|one|any|some|something|thing|a|an",
  "{auxiliary}|be|been|able|unable|to|welcome|problem|trouble|bother|worries",
  "all|so|very|most|quite|really|perfectly|totally|also|too|still|yet|now|already|currently|only",
  "offer|arrange|arranged|organise|manage|sort|sorted|provide|oblige|consider|got|longer|anymore",
  "option|service|available|allowed|left|out|more|please|thanks|whatsoever|extra|charge|my|pleasure",
  "happy|glad|delighted to [help]",
  "of course",
  "more than",
  "help [you] with that|this",
  "get that|this|it done|sorted",
  "go ahead",
  "see to",
  "the|your ... {auxiliary}",
])

const pauses = Phrases([",|;|:|-|("])

const remark_ends = Phrases([",|;|:|-|(|and|but"])

const terms = Phrases([
  "if|provided|providing|once|when|unless|for|within|by|until|before|on|in|at|with|from|subject",
  "but|and|as|because|since|though|today|tomorrow|just|simply|£|$|€",
  "[so] long as",
  "add|tick|select|choose|bring|order",
  "right|straight away",
  "free of charge",
])

// The question's own verb may be one of these, as in "Sadly we don't ship there".
const posting =
  Phrases(["ship|ships|shipped|deliver|delivered|post|posted|send|sent|dispatch|dispatched|arrive"])

const closings = Phrases([
  "other|more|further|any question|questions|queries",
  "anything else",
  "you need anything|us|help",
  "get|keep in touch",
  "not hesitate",
  "help again|further",
  "there is|are a|any problem|problems",
  "if not",
  "hear from you",
])

const assurances = Phrases([assurance, "of course", "sure ,"])
const regrets = Phrases([regret])
const decisions = Phrases(["not|no|unable|only"])

// These keep an endless sentence quick to read.
const words_looked_round = 20

// Whether this clause of the sentence says yes or no, and doesn't just have a word for it.
pub fn is_a_verdict(sentence: [Word], clause: Match) -> Bool {
  words = sentence[clause.from..clause.to]
  plain_verdicts.is_in(words) or verdicts.all_in(words).any(found => {
    before = lead_up(words, found.from, words_looked_round)
    after = words[found.to..min(found.to + words_looked_round, words.size)]
    not closings.is_in(lead_up(sentence, clause.from + found.from, words_looked_round))
      and stands_alone(before, words[found.from..found.to], after)
  })
}

fn stands_alone(before: [Word], verdict: [Word], after: [Word]) -> Bool {
  // These may as well colour the rest of the clause, as in "You'll love it, of course".
  is_adverb = assurances.begins(verdict) or regrets.begins(verdict)
  lead_in = before[(pauses.all_in(before).last()?.to else 0)..]
  is_trailing = is_adverb and after.is_empty()
  if not says_nothing_else(if is_trailing { before } else { lead_in }) { return false }
  if regrets.begins(verdict) {
    return decisions.is_in(before + after) and says_nothing_else(after[pauses.skip(after, 0)..])
  }

  if is_adverb and lead_in.is_empty() and (pauses.begins(after) or pauses.ends(verdict)) {
    rest = after[pauses.skip(after, 0)..]

    // Unlike "Certainly," an "Of course," may open any remark.
    return not closings.is_in(rest) and (verdict[0].text != "of" or says_nothing_else(rest))
  }

  says_nothing_else(after)
}

// Whether they bring up nothing before a pause, but for a name or the terms of a yes.
fn says_nothing_else(words: [Word]) -> Bool {
  rest = words[empty_words.skip(words, 0)..]
  match rest {
    [] => true
    [name] if name.capitals == 1 and name.text != "well" => true
    // As in "no-one".
    [sign, word, ..] if sign.text == "-" and word.span.start == sign.span.start + 1 => false
    else => pauses.begins(rest)
      or ((terms.begins(rest) or posting.begins(rest))
        and not closings.is_in(remark_ends.before(rest)))
  }
}
