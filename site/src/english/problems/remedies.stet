// Finds the remedies that a clause speaks of, and what each is for.
import ../../text/phrases { Match, Phrases }
import ../../text/words { Word, lead_up }
import ../dates/circumstance_dates { tells_only_usual_days }
import ../dates/tense { has_past_form }
import ../goods/things { determiners, ends_name, thing_at }
import ../yes_no/provisos { those_in_charge }
import ./complaint_goods { Goods, goods_at, goods_before, is_merchandise }
import ./remedy_manner { Manner, manner_as_subject, manner_of_noun, manner_of_verb }

// `credit` can only be spent in the shop, and `word_on_charge` says that it's right or corrected.
pub type Means = money | credit | replacement | repair | collection | sending | word_on_charge

pub data Remedy {
  means: Means,
  manner: Manner,
  // All that it's said to be for.
  goods: Goods,
  // As a refund of "the second payment" is.
  is_for_charge: Bool,
  // As in "I'll send one", which is whatever they asked for.
  is_of_one: Bool = false,
}

// The words for a remedy, as a verb and as a noun. Some are both.
data Wording { means: Means, verbs: Phrases, nouns: Phrases = Phrases([]) }

const wordings = [
  Wording {
    means: :money,
    verbs: Phrases([
      "refund|refunded|refunding|reimburse|reimbursed|reimbursing|repay|repaid",
      "credit|credited your|the card|account|bank",
      "credit|credited [you] £|$|€ N to|back",
      "be back in|on your card|account",
      "pay|paid you back",
      "put|send|sent|give|given|pay|paid|return|returned ... back on|onto|to|in|into your card|account",
      "return|returned [the|your] money|£|$|€",
    ]),
    nouns: Phrases(["refund|refunds|reimbursement", "money back", "money is on its way"]),
  },
  Wording {
    means: :credit,
    verbs: Phrases(["credit|credited"]),
    nouns: Phrases(["credit [note]", "voucher", "gift card"]),
  },
  Wording {
    means: :replacement,
    verbs: Phrases([
      "replace|replaced|replacing|exchange|exchanged|exchanging|swap|swapped|swapping|remake",
      "resend|resent|resending|reship|reshipped|redeliver",
      "send|sent|post|posted|ship it|them [out] again",
    ]),
    nouns: Phrases([
      "replacement|replacements|exchange|exchanges|swap|new|another|spare|fresh",
      "the right|correct",
    ]),
  },
  Wording {
    means: :repair,
    verbs: Phrases(["repair|repaired|repairing|fix|fixed|fixing|mend|mended|mending"]),
    nouns: Phrases(["repair|repairs"]),
  },
  Wording {
    means: :collection,
    verbs: Phrases(["collect|collected|collecting", "pick|picked|picking [it|them] up"]),
    nouns: Phrases(["collection|pickup"]),
  },
  Wording {
    means: :sending,
    verbs: Phrases([
      "send|sending|sent|post|posting|posted|ship|shipping|shipped|dispatch|dispatched|deliver",
      "put|get|pop|popped|popping ... in the post|mail",
      "get [you] one out|off|sent|posted",
    ]),
  },
  Wording {
    means: :word_on_charge,
    verbs: Phrases([
      "reverse|reversed|reversing|corrected|correcting|void|voided|return|returned",
      "correct it|that|this|the|your",
      "cancel|cancelled|canceled|remove|removed|release|released|adjust|adjusted|waive|waived",
    ]),
  },
]

const false_remedies = Phrases([
  "refund|refunds|replacement|repair|exchange policy|request|form|department|team|process|rules",
  "credit card",
  "send|sent|post|ship ... back",
  "put|get|pop|popped|popping [you] [a] new|another|replacement ... in the post|mail",
  "replace|replaced|fix|fixed|repair|repaired|swapped our",
  "send|sending|sent|post|posted [you] [out] [a|an|the|your|some] [brand|free] new|another|replacement|refund|voucher|spare|right|correct",
  "keep you posted",
])

const before_nouns = Phrases([
  "a|an|the|your|my|any|no|of|for|about|with|full|partial|free|store|shop|offer|give|do|N",
])

const the_charge = Phrases([
  "second|extra|duplicate|duplicated|double|other|additional|both payment|payments|charge|charges|amount|transaction",
  "the extra|duplicate|overcharge|overpayment|difference|excess|charge|hold",
  "that|this charge",
  "billing error|mistake",
  "one of the [two] payments|charges",
])

const for_free = Phrases(["no|any extra|additional charge"])
const passives = Phrases(["is|are|was|were|be|been|being"])
const sharing = Phrases(["or|and|,|a|an|you|send|full"])

// Where a remedy is spoken of, and whether that's by a verb.
data Mention { means: Means, place: Match, is_verb: Bool }

pub fn remedies_in(words: [Word]) -> List<Remedy> {
  mentions = mentions_in(words)
  var remedies = List<Remedy>()
  for i, mention in reverse mentions {
    Match { from, to } = mention.place
    rest = words[to..(mentions.get(i + 1)?.place.from else words.size)]

    // The lamp comes first in "The lamp will be replaced" and "We'll get the lamp replaced".
    is_passive = has_past_form(words[from])
      and (passives.is_in(lead_up(words, from, 3)) or not determiners.begins(rest))
    subject: [Word] = if is_passive {
      words[(mentions.get(i - 1)?.place.to else 0)..from]
    } else {
      []
    }

    var goods = goods_before(subject).with_also(goods_put_right(words[from..to], rest))

    // "Refund or replace the lamp" does both to it.
    if not rest.is_empty() and sharing.skip(rest, 0) == rest.size {
      goods = remedies.last()?.goods else goods
    }

    is_for_charge = mention.means is :money | :credit | :repair | :word_on_charge
      and (the_charge.is_in(subject) or the_charge.is_in(words[from..to] + rest))
      and not for_free.is_in(words)
    means = if mention.means == :repair and is_for_charge {
      Means.word_on_charge
    } else {
      mention.means
    }

    if is_a_remedy(means, words, from, goods, is_for_charge) {
      goods.things.retain(thing => is_merchandise(Goods { things: [thing] }))
      is_of_one = means == :sending and speaks_of_one(words, from)
      if is_of_one { goods = Goods {} }
      manner = manner_of(mention, words)
      remedies.push(Remedy { means, manner, goods, is_for_charge, is_of_one })
    }
  }

  remedies.reversed()
    + word_on_charge(words)
    + (if mentions.is_empty() { on_its_way(words) } else { [] })
}

fn mentions_in(words: [Word]) -> List<Mention> {
  var found = List<Mention>(), from = 0
  while from < words.size {
    mention = mention_at(words, from)
    is_false = (false_remedies.end_from(words, from) else from) >= (mention?.place.to else from)
    if mention is some(it) and not is_false { found.push(it) }
    from = max(from + 1, found.last()?.place.to else 0)
  }

  found
}

fn mention_at(words: [Word], from: Int) -> Mention? {
  for wording in wordings {
    (verb_end, noun_end) =
      (wording.verbs.end_from(words, from), wording.nouns.end_from(words, from))
    is_verb = verb_end is not none
      and (noun_end is none or not (from == 0 or before_nouns.is_at(words, from - 1)))
    to = (if is_verb { verb_end } else { noun_end }) else continue
    return Mention { means: wording.means, place: Match { from, to }, is_verb }
  }

  none
}

const before_one = Phrases(["you|out|over"])
const one_to_be = Phrases(["one will|has|is be|been|being"])
const having_one = Phrases(["have one"])

// Whether this verb is done to a bare "one", and not "one of our catalogues" or "one photo".
fn speaks_of_one(words: [Word], verb: Int) -> Bool {
  if one_to_be.end_from(words, 0) == verb or having_one.is_at(words, verb - 2) { return true }
  at = before_one.skip(words, verb + 1)
  next = words.get(at + 1)?.text else ""
  words.get(at)?.text == "one"
    and next is not ("of" | "back")
    and (thing_at(words, at).0?.noun is none or ends_name(words, at + 1, false))
}

const correcting = Phrases(["correct|corrected|correcting|reverse|reversed|reversing"])
const stand_ins = Phrases(["it|them|they|one|ones|item|items|rest|missing|other|order|parcel|both"])

// A new invoice isn't one, and nor is cancelling the order or sending a photo.
fn is_a_remedy(means: Means, words: [Word], at: Int, goods: Goods, is_for_charge: Bool) -> Bool {
  match means {
    :money | :credit => true
    :word_on_charge => is_for_charge or (goods.things.is_empty() and correcting.is_at(words, at))
    :replacement | :repair | :collection => is_merchandise(goods)
    :sending => is_merchandise(goods) and (stand_ins.is_in(words) or not goods.things.is_empty())
  }
}

const staff = Phrases(["i|we|me|us|team|workshop|maker|manufacturer|be|been"])
const not_repairs = Phrases(["the|this|that|our problem|issue|mistake|error"])
const to_come = Phrases(["will|shall|can|could|have|has|am|are|is|would|to|and"])
const just_now = Phrases(["today|just|now|separately|missing|other", "this morning|afternoon"])

// As in "Our lamps are sent in padded boxes".
const as_a_rule = Phrases(["are [always|all|carefully]", "always"])

const slips = Phrases(["by|in mistake|error|accident"])
const regrets = Phrases(["sorry|apologise|apologize|apologies [that] i|we|it|they|you|the|your"])
const moving_on = Phrases(["i|we|and|so|,|-|will|can|could|do|not|unable"])

// As the sending is in "Sorry it was sent like that", but not in "Sorry it broke and I've sent
// one".
fn is_regretted(before: [Word]) -> Bool {
  regrets.all_in(before).last() is some(regret) and not moving_on.is_in(before[regret.to..])
}

// The customer can meet "if you send it back", but these leave the shop undecided.
const conditions = Phrases([
  "if|provided my|our|she|he|they|possible|approved",
  "if i|we have|find|agree",
  "if i|we can",
  "if the manager|owner|supplier",
  "once|when|after|providing|assuming my|our|the {those_in_charge}",
  "long|soon as my|our|the {those_in_charge}",
  "subject to",
])

fn manner_of(mention: Mention, words: [Word]) -> Manner {
  from = mention.place.from
  near = words[max(0, from - 20)..min(from + 20, words.size)]

  // "We sent two mugs" and "We sent the right size" are just what the customer disputes.
  is_old = slips.is_in(near) or not (to_come.is_in(lead_up(words, from, 6)) or just_now.is_in(near))
  is_beside_the_point = match mention.means {
    :sending => is_old
      or (as_a_rule.ends(lead_up(words, from, 2))
        and has_past_form(words[from])
        and not just_now.is_in(near))
    :replacement => is_old and words[from].text == "the" and words.get(from - 1)?.text == "sent"
    // "Some glue will fix it" is only advice.
    :repair if mention.is_verb =>
      not_repairs.is_at(words, from + 1) or not (from == 0 or staff.is_in(lead_up(words, from, 16)))
    else => false
  }

  // "If we can't repair it" only leads on to another remedy.
  is_undecided = conditions.all_in(near).any(it => near.get(it.to)?.text != "not")
  if is_beside_the_point or is_undecided { return :mentioned }
  manner = if mention.is_verb { manner_of_verb(words, from) } else { manner_of_noun(words, from) }
  if manner is not (:given | :awaited) { return manner }
  if manner == :given and is_regretted(lead_up(words, from, 12)) { return :mentioned }
  if mention.means == :money and tells_only_usual_days(near) { :routine } else { manner }
}

const gains = Phrases([
  "you|me|us|out|over|back|up|one",
  "in full",
  "[of] [the|your|my] [full] £|$|€ N",
  "[back] to|on|onto your|my ... card|account|method",
])

const pronouns = Phrases(["it|them|this|that"])
const leading_on = Phrases(["for|on|of"])
const list_joints = Phrases([",|and|&|or|plus", "as well as"])

// As in "refund the lamp and the chair", and "a refund of £5 for the lamp". The jug in "swap it for
// a jug" isn't what's put right.
fn goods_put_right(own: [Word], rest: [Word]) -> Goods {
  var all = if own.size > 3 { goods_at(own, 1).0 else Goods {} } else { Goods {} }
  var at = gains.skip(rest, 0)
  loop {
    (found, end) = goods_at(rest, at)
    if found is some(goods) { all = all.with_also(goods) }
    next = gains.skip(rest, end)
    is_named = found is some(goods) and is_merchandise(goods)
      or (end == at + 1 and pronouns.is_at(rest, at))
      or the_charge.is_in(rest[at..end])
    if not is_named and leading_on.is_at(rest, next) {
      at = next + 1
    } else if end > at and list_joints.is_at(rest, end) {
      at = list_joints.skip(rest, end)
    } else {
      return all
    }
  }
}

const verdicts_on_charge = Phrases([
  "charge|charges|price|amount|total|payment|payments|bill ... is|was|are|were [actually] right|correct",
  "charged|billed [you] [your] [card] [only|just] once|correctly",
  "charged|billed [you] the right|correct",
  "is|was the right|correct price|amount|total|charge",
  "only|just [took|taken|see|received] one payment|charge",
  "is|was [only|just] a [temporary|pending|bank] [pre] [-] hold|authorisation|authorization",
  "is only|just pending",
  "were|have|was|has|did not [been] charged|charge [you] twice",
  "were|have not [been] overcharged",
  "charge|payment|hold will drop|disappear|vanish",
])

const unsettled = Phrases([
  "should|would|may|might|if|whether|hope|think|sure|not|no|supposed|meant|maybe|perhaps|probably",
])

// As in "The charge is right" and "You were only charged once".
fn word_on_charge(words: [Word]) -> List<Remedy> {
  verdict = verdicts_on_charge.first_in(words) else return []
  if unsettled.is_in(words[..verdict.from]) or words.last()?.text == "?" { return [] }
  [Remedy { means: :word_on_charge, manner: :given, goods: Goods {}, is_for_charge: true }]
}

const subjects = Phrases(["the|a|an|your|it|they", "one is|will"])
const sent = Phrases(["way|post|mail|follow|arrive|come|coming|reach|going|go|goes", "with you"])

// As in "The lid is on its way", which has no word for sending.
fn on_its_way(words: [Word]) -> List<Remedy> {
  goods = goods_at(words, 0).0 else Goods {}
  is_sent = subjects.begins(words)
    and sent.is_in(words)
    and is_merchandise(goods)
    and manner_as_subject(words, 1) == :awaited
    and words.last()?.text != "?"
  if is_sent {
    is_of_one = words[0].text == "one"
    [Remedy { means: :sending, manner: :awaited, goods, is_for_charge: false, is_of_one }]
  } else {
    []
  }
}
