// Finds the words with which a remark says that something has gone wrong.
import ../../text/phrases { Match, Phrases }
import ../../text/words { Word, lead_up }
import ../topics { topic_at }

pub table Kind | label: Str {
  damaged      | "Damaged or faulty"
  wrong        | "Wrong thing"
  missing      | "Missing"
  late         | "Late"
  charged      | "Wrongly charged"
}

pub data Complaint { kind: Kind, place: Match, is_denied: Bool = false }

const damage = "broken|damaged|faulty|defective|cracked|chipped|scratched|dented|smashed|shattered"
  + "|leaking|leaky|scuffed|mouldy|moldy|rusty|warped|wobbly|malfunctioning|unusable"

const a_flaw = "crack|chip|scratch|dent|tear|rip|hole|stain|leak|fault|defect|scuff|split"
const flaws = "cracks|chips|scratches|dents|holes|stains|defects|scuffs"
const a_size = "small|big|large|tight|short|narrow|wide"
const yet = "[yet|even|actually|ever]"
const charged = "charged|billed|debited|invoiced"
const charges = "charges|payments|debits|transactions"
const a_count = "N|one|two|three|four|five|six|half"

const bad_state = "torn|ripped|stained|bent|split|crushed|squashed|frayed|loose|dead|ruined|spoiled"
  + "|spoilt|stale|jammed|peeling|rusted|rotten|melted|discoloured|snapped"

const lateness = "late|overdue|delayed|lost"

// A crack may be a style, as in "the ripped jeans", so these count only with no noun after them.
const states = Phrases([bad_state, lateness])

fn patterns_for(kind: Kind) -> List<Text> {
  match kind {
    :damaged => [
      "{damage}|damage|{flaws}",
      bad_state,
      "broke|leaks|leaked|drips|wobbles|flickers|flickering|rattles|overheats",
      "a [big|small|large|huge|deep|long|tiny|little|hairline|nasty|slight] {a_flaw}",
      "is|was|arrived|came [all] in pieces|bits",
      "fell|fallen|falling|falls|came|come|coming|comes apart|off",
      "does|do|did|will|would not [even] work|start|light|charge|close|shut|heat",
      "does|do|did|will|would not [even] turn|switch|power|come|stay on|off|up",
      "not|never [even] working|worked|charging",
      "stopped|stops working|charging",
      "no longer works",
      "something [is] wrong with",
    ]
    :wrong => [
      "wrong|incorrect",
      "not what|the [one|ones|size|colour|color|item|model] [that] i|we ordered|bought|asked|chose",
      "not the ... i|we ordered|chose",
      "not the right|correct",
      "not as described|pictured|advertised|ordered",
      "is|are|was|were|in|sent|got|received [me|us] a [completely|totally] different",
      "too {a_size}",
      "does|do|did not fit",
      "someone|somebody else order|parcel|package",
    ]
    :missing => [
      "missing|incomplete",
      "only {a_count} ... ... arrived|came|turned|delivered|included|received|sent",
      "only {a_count} ... ... in the box|parcel|package",
      "only the ... arrived|came|turned|delivered",
      "only received|got|sent|delivered|contained|included [me|us] {a_count}|the|part",
      "received|got|sent|delivered|contained|included [me|us] only|just {a_count}|the|part",
      "arrived|came|delivered without",
      "arrived|came with no",
      "there was|were no",
      "there is|are no ... in the box|parcel|package",
      "not included|enclosed",
      "not in the box|parcel|package",
      "did not include|contain",
      "did not come with",
      "you [have] forgot|forgotten [to] [send|include|pack]",
      "you [have] left out",
      "was|were|been left out",
      "box|parcel|package was|is|arrived empty",
      "am|are|was|were|is {a_count} [mug|item] short",
    ]
    :late => [
      lateness,
      "not|never {yet} [been] arrived|delivered|received|refunded|reached",
      "not|never {yet} turned|shown|showed up",
      "has|have|had|did [still] not {yet} come|arrive|appeared|had|got|get|receive",
      "did not turn|show up",
      "has|have|did [still] not {yet} come|go|gone through",
      "never came|got|had",
      "still [has|have|is] not [been] here|come|shipped|dispatched|despatched|sent|posted|paid",
      "is|are not here yet",
      "yet to arrive|receive|come",
      "nothing|neither|none [of] [them|it] [has|have] arrived|came|come",
      "lost my|our|the order|parcel|package",
      "still|been waiting",
      "still no",
      "no sign of",
      "should have arrived|come",
      "should have been here|delivered|refunded",
      "was|were due",
      "was|were supposed|meant to arrive|come",
      "was|were supposed|meant to be here|delivered",
      "taking too|so long",
    ]
    :charged => [
      "overcharged|overbilled|overpaid|overcharge",
      "over|double [-] {charged}|charge|payment",
      "duplicate|duplicated|unexpected|unauthorised|unauthorized charge|payment|debit|{charges}",
      "{charged}|paid ... ... twice|double|again|incorrectly|wrongly",
      "{charged}|paid ... ... two|three|N times",
      "{charged}|paid|took|taken ... too much",
      "{charged} ... more|extra",
      "{charged} ... ... instead|rather|despite",
      "took|taken £|$|€ N ... instead|rather",
      "{charged} ... ... by|in mistake|error",
      "{charged} ... ... i|we did|never [not] order|ordered|buy|bought",
      "took|taken [the|my] payment|money ... twice",
      "payment|money ... taken|out|through twice",
      "wrongly|incorrectly {charged}",
      "wrong|incorrect amount|price|total|charge",
      "amount|price|total|charge|bill ... is|was wrong|incorrect",
      "are|were|see|shows|taken|took two|N [separate|identical] {charges}",
      "should not have been {charged}",
      "discount|voucher|coupon|code was|has not [been] applied",
    ]
  }
}

const kind_phrases = Kind.all.map(kind => (kind, Phrases(patterns_for(kind))))

// These begin before the words that they make harmless, or run on past them.
const false_alarms = Phrases([
  "i|we am|are|was|were [so|a|very|really|running] [bit] late|delayed|torn|shattered|crushed|lost",
  "i|we am|are|was|were [probably] wrong|missing something",
  "i|we am|are|was|were wrong|mistaken",
  "i|we [have] [accidentally] lost|broke|broken",
  "i|we [have] [fully] charged it|them",
  "sorry|apologies|apologise|apologize [that] this|it is [so] late",
  "broken english",
  "i have [got] a broken arm|leg|wrist|ankle",
  "cracked pepper|glaze",
  "{a_flaw} [-] resistant|proof|free|and",
  "a {a_flaw} [-] resistant|proof|free",
  "wrong|incorrect address|number|email|postcode|name|date|day|person|phone|password|shop|card",
  "wrong|incorrect order|delivery|email|phone number|address",
  "address|number|email|postcode|name|date ... is|was wrong|incorrect",
  "that|this is|was wrong|incorrect",
  "order|orders [#] N is wrong",
  "get|got me wrong",
  "i|we [have] sent|gave|given|typed|entered [you] the wrong",
  "go|goes|gone|went wrong",
  "you|what is|are|were wrong",
  "lost the|my|a|our|his|her|its|it",
  "late last|yesterday|this",
  "not had it|them [very|for] long",
  "does|do|will|would not work for me|us",
  "i|we do|did|will not work|start|charge|close",
  "i|we am|are not working",
  "has|have|did not come in|to|across|back",
  "not|never arrive|arrived|come|delivered {damage}|late",
  "did not arrive|come {damage}|late",
  "open|opens|work|works|working|too|up|home|back late",
  "there was|were no {damage}|damage|{flaws}|problem|problems|issues|need|way|option|time|trouble",
  "only just",
])

// The longest phrase wins, so "charged the wrong amount" isn't a wrong thing.
pub fn complaints_in(words: [Word]) -> List<Complaint> {
  var found = List<Complaint>(), at = 0
  while at < words.size {
    harmless_to = false_alarms.end_from(words, at) else at
    if complaint_at(words, at) is some(complaint) and complaint.place.to > harmless_to {
      if is_in_earnest(words, complaint) { found.push(complaint) }
      at = complaint.place.to
    } else {
      at = max(harmless_to, at + 1)
    }
  }

  found
}

fn complaint_at(words: [Word], from: Int) -> Complaint? {
  var found: Complaint? = none
  for (kind, phrases) in kind_phrases {
    if phrases.end_from(words, from) is some(to) and to > (found?.place.to else from) {
      found = Complaint { kind, place: Match { from, to }, is_denied: is_denied(words, from) }
    }
  }

  found
}

const words_looked_back = 12

// Only these may come between a "not" or a "would" and the word that it governs, so "I'm not happy
// it's broken" is a complaint.
const links = Phrases([
  "be|been|being|is|was|are|were|arrive|arrived|arriving|come|came|get|got|gets|getting|look|seem",
  "appear|to|at|all|even|really|actually|any|a|the|it|them|they|me|us|i|we|visible|sign|signs|of",
  "find|found|see|think|say|saying|want|like|or|nor|single|send|sent|too|very|in|way|anything|end|up",
  "{damage}|damage|{flaws}|late|missing|wrong",
])

const denials = Phrases(["not|never|no|without|nor|neither|nothing|none|avoid|prevent"])
const modals = Phrases(["will|would|may|might|could|can|should|shall"])

const none_of_them = Phrases([
  "nothing|none|neither ... ... is|was|are|were|has|have|got|arrived|came|seems|looks",
  "no ... is|was|are|were",
  "not think|believe|saying the|my ... is|was|are|were",
])

const disbelief = Phrases(["can|could not believe", "no idea|wonder|doubt|reply|response"])

// Whether one of these leads to the word at this position.
fn is_governed_by(governors: Phrases, words: [Word], at: Int) -> Bool {
  before = lead_up(words, at, words_looked_back)
  governors.all_in(before).any(it => links.skip(before, it.to) == before.size)
}

fn is_denied(words: [Word], at: Int) -> Bool {
  (is_governed_by(denials, words, at)
      or is_governed_by(none_of_them, words, at)
      or words.get(at - 1)?.text == "longer")
    and not disbelief.is_in(lead_up(words, at, words_looked_back))
}

const late_things = Phrases(["{lateness} delivery|order|parcel|package|refund"])
const before_states = Phrases(["of|in|by|until|for|about"])

// Neither "It might arrive broken" nor "in late March" is.
fn is_in_earnest(words: [Word], complaint: Complaint) -> Bool {
  Match { from, to } = complaint.place
  if is_governed_by(modals, words, from) { return false }
  if to > from + 1 or not states.is_at(words, from) or late_things.is_at(words, from) {
    return true
  }

  is_before_noun = to < words.size and topic_at(words, to).0 is some(:word(_))
  not (is_before_noun or before_states.is_at(words, from - 1))
}
