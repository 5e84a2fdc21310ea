// Finds what a yes depends on, and whether that's up to the customer or to someone at the shop.
import ../../text/phrases { Match, Phrases }
import ../../text/words { Word, lead_up }
import ../problems/soothing { apologies }
import ../values { times_in }
import ./agreeing { admissions, decisions, fillers, undertakings, yeses }
import ./vocabulary { a_yes, assurance }

// "As long as it's unworn" and "just send it back" are `for_customer`, and "if my manager agrees"
// is `for_shop`.
pub type Proviso = for_customer | for_shop

const words_looked_round = 20
const refusals = Phrases(["not|unable"])

// It's none unless the clause says yes. The proviso may be in the rest of its sentence.
pub fn proviso_of(sentence: [Word], clause: Match) -> Proviso? {
  words = sentence[clause.from..clause.to]
  is_willing = (decisions.is_in(words) or undertakings.is_in(words)) and not refusals.is_in(words)
  if not (is_willing or yeses.is_in(words)) { return none }
  onward = sentence[clause.from..min(clause.to + words_looked_round, sentence.size)]
  if waits_on_shop(lead_up(sentence, clause.from, words_looked_round) + onward) {
    return Proviso.for_shop
  }

  opening = onward[..fillers.skip(onward, 0)]
  if yeses.is_in(opening) and sets_terms(after_lead_in(onward)) {
    Proviso.for_customer
  } else {
    none
  }
}

pub const those_in_charge = "manager|boss|owner|supervisor|supplier"

const conditions = Phrases([
  "if|once|when|after|provided|providing|assuming|pending",
  "long|soon as",
  "subject to",
  "i|we [will|would] [just] need|have to",
])

const in_charge = Phrases([those_in_charge])

const deciding = Phrases([
  "agree|agrees|agreed|approve|approves|approved|approval|authorise|authorises|authorised|ask|asked",
  "check|checks|checked|inspect|inspects|inspected|inspection|assess|assessed|examine|examined",
  "sign|signs|signed [it] off",
])

const undecided = Phrases([
  "{those_in_charge} [will|would] has|have|needs|need to",
  "{those_in_charge} must",
  "will decide",
])

fn waits_on_shop(words: [Word]) -> Bool {
  if undecided.is_in(words) { return true }
  condition = conditions.first_in(words) else return false
  rest = words[condition.to..]
  in_charge.is_in(rest)
    or deciding.all_in(rest)
      .any(it => not lead_up(rest, it.from, 2).any(word => word.text == "you"))
}

// All that may come between the start of a yes and its terms. A no has no terms, but no rule
// calls for leaving out "happily".
const lead_ins = Phrases([
  ",|-|;|(|and|but|only|{a_yes}|indeed|{assurance}|sure|gladly|ok|okay",
  "of course",
  "no problem",
  "i|we|you can [do] [that]",
  "that is fine",
  "[i] [am] [so] sorry [about] [that]",
])

// The customer's name may be among them.
fn after_lead_in(words: [Word]) -> [Word] {
  at = lead_ins.skip(words, 0)
  is_name = words.get(at)?.capitals == 1 and words.get(at + 1)?.text == ","
  words[(if is_name { lead_ins.skip(words, at + 1) } else { at })..]
}

const step = "bring|send|post|return|drop|pop|put|take|pack|fill|use|print|go|visit|log|reply|come"
  + "|call|ring|email|show|include|quote|follow|complete|hand|click|pay|cover|keep|tell|let"

const step_objects = "it|them|the|your|our|us|me|a|in|back|to|into|on|by|along|out|everything"
const before_steps = Phrases([",|-|;|so|and|but|then"])

// These may come after an admission too.
const next_steps = Phrases([
  "just|please|simply {step} {step_objects}",
  "you [will|would] [just|only] need|have to {step}",
  "you [just] must|should {step}",
  "all you need|have to do",
])

const false_steps = Phrases(["just|please|simply ... apology|apologies|mind|apologise|explain"])

// Each of these is terms, straight after a yes.
const plain_terms = Phrases([
  "[do] {step} {step_objects}",
  "with [a|the|your] [original] receipt|proof|tags|packaging",
  "on|upon [its] return|receipt",
  "less|minus [the] postage|delivery|shipping",
  "for a [small|£|$|€] [N] fee",
  "unless it|they|you ... worn|used|opened|washed",
])

const deadlines = Phrases(["[any] [time] within|until", "[for] up to", "for N"])

const stipulations =
  Phrases(["as|so long as", "provided|providing|assuming [that]", "on [the] condition [that]"])

const suppositions = Phrases(["if|once|when|after", "as soon as"])
const subjects = Phrases(["you|your|it|they|there|the|everything|unworn|unused|unopened"])

const shop_matters = Phrases([
  "i|we|my|stock|batch|available|courier|team|staff|colleague|warehouse|workshop|office|accounts",
])

const coming_back = Phrases([
  "i|we [have] have|get|got it|them|the|your ... back",
  "i|we [have] get|receive|received it|them|the|your",
])

const returning = Phrases([
  "it|they|the ... back|returned|received|reaches|reach|arrives|arrive",
  "you [have|can|could] {step}|sent|posted|brought|returned",
])

const obligations = Phrases([
  "it|they|you|the ... must|need|needs",
  "it|they has|have to",
  "i|we [will|would] [just] need",
])

// An "if" or a "must" may just as well explain the fault, so it takes one of these.
const requirements = Phrases([
  "unworn|unused|unopened|unwashed|undamaged|sealed|tags|labels|receipt|proof|original",
  "good|new|perfect|resaleable condition",
  "in its|the|their box|packaging",
  "not [been] worn|used|opened|washed",
  "within N",
  "returned|back|bought|purchased",
  "still have",
  "you [would] like|want|prefer|wish|rather",
])

const explanations = Phrases(["happen|happens|happened", "must|should have been|left|come"])
const stretch_ends = Phrases([",|-|;|but"])

// Whether the words after a yes are the customer's terms, or go on to what they should do.
fn sets_terms(words: [Word]) -> Bool {
  has_a_step = next_steps.all_in(words).any(it => {
    (it.from == 0 or before_steps.is_at(words, it.from - 1))
      and not false_steps.is_at(words, it.from)
  })

  if has_a_step { return true }
  terms = stretch_ends.before(words)
  if admissions.is_in(terms) or apologies.is_in(terms) or explanations.is_in(terms) { return false }
  if (stipulations.end_from(terms, 0) else suppositions.end_from(terms, 0)) is some(start) {
    rest = terms[start..]
    return coming_back.begins(rest)
      or (not shop_matters.is_in(rest)
        and (returning.begins(rest)
          or (stipulations.begins(terms) and subjects.begins(rest))
          or (terms[0].text == "if" and requirements.is_in(rest))))
  }

  plain_terms.begins(terms)
    or (deadlines.begins(terms) and not times_in(terms).is_empty())
    or (obligations.begins(terms) and requirements.is_in(terms))
}
