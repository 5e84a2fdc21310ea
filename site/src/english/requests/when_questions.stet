// Tells what a question about when is waiting for.
import ../../text/phrases { Match, Phrases }
import ../../text/words { Word }
import ../dates/legs { leg_in }
import ../goods/things { Thing, thing_at }
import ../problems/complaint_goods { Goods, is_merchandise }
import ../promises/notices { documents }
import ../topics { topic_at, topics_of }

// It's `theirs` if it's when the customer's goods or refund will go or come, and the `shops` if
// it's the shop's own days, an absence or a strike. It's `readiness` if it's when goods will be
// ready or back in stock, and `cutoff` if it's the deadline for any of those goods or that refund.
pub type Timing = theirs | shops | readiness | cutoff

const their_things = Phrases(["it|them|mine|order|parcel|package"])
const owners = Phrases(["my|our"])
const neighbourhoods = Phrases(["my|our area|street|town|village|postcode|address"])
const goods_sent = Phrases(["deliver|ship|post|dispatch|send the"])

// These are about the shop, though they may have a word for the post.
const shop_questions = Phrases([
  "when|day|days|time|times|often|hours do|does you|they|the|your [courier|carrier] "
    + "[usually|normally] deliver|ship|post|dispatch|send|collect|process|issue|work",
  "days can you",
  "days does the|your courier|carrier",
  "delivery|shipping|dispatch days|hours",
  "your delivery times",
  "you|courier|he|she [be|get|come|coming] back",
  "strike|delays ... last|end|over",
])

// These are too, unless it asks when something will go or come.
const shop_matters =
  Phrases(["strike|strikes|delays|deliveries|away|holiday|open|reopen|close|closed|shut"])

const waiting = Phrases(["much longer", "deliveries take", "eta"])

// These only await the goods if nothing else is named.
const bare_waiting = Phrases(["it take|expected", "when|long|be ?", "a date", "wait"])

const hearing = Phrases([
  "when|soon|until|before {helper} i|we {helper} [expect] [to] hear",
  "when will|can i|you call|ring|contact|reply",
])

pub fn timing_asked(question: [Word]) -> Timing? {
  if hearing.is_in(question) { return none }
  is_personal = their_things.is_in(question)
    or goods_sent.is_in(question)
    or owners.all_in(question).any(it => not neighbourhoods.is_at(question, it.from))
  is_readiness = readiness.is_in(question) and not returning.is_in(question)
  if not (is_personal or is_readiness) and shop_questions.is_in(question) { return Timing.shops }
  topics = topics_of(question)
  if leg_in(question) is not none
      or topics.any(it => it is :subject(:refund | :replacement))
      or (topics.is_empty() and bare_waiting.is_in(question))
      or waiting.is_in(question) {
    return Timing.theirs
  }

  if not (is_personal or is_readiness) and shop_matters.is_in(question) { return Timing.shops }
  if topics.any(it => it is :subject(:arrival | :dispatch)) { return Timing.theirs }
  if is_readiness { Timing.readiness } else { none }
}

const readiness = Phrases([
  "ready|finish|finished|finishing|completed|repair|repaired|fixed|mended",
  "stock|restock|restocked|restocking",
  "be done|made",
  "it|they|them|be available",
  "available again",
  "it|they|the ... be|is|are back",
  "have|having|get|getting|make|making|expecting|be|are [some|any] more",
  "next|new batch",
  "sold out",
])

const returning = Phrases(["courier|driver|manager|owner|shop [will] be|is back"])
const absences = Phrases(["i|we|away|off|closed|shut|holiday|leave|strike|as|because|while"])

// Whether the words before a date make it that of new stock or finished work, as "We're restocking
// on" does. "It's out of stock as we're away until" doesn't.
pub fn leads_to_readiness(before: [Word]) -> Bool {
  readiness.all_in(before).last() is some(found) and not absences.is_in(before[found.to..])
}

const asking = "when|soon|quickly|day|date|until|till|before [exactly|roughly] [do] [you] [think]"
const helper = "[will|would|can|could|should|shall|might|do|does|am|is|are]"
const about_to = "[be] [going|able|likely|due|expect|expected] [to] [finally|actually]"

// Each is followed by the name of what's awaited.
const getting = Phrases([
  "{asking} {helper} i|we {helper} {about_to} get|getting|have|expect|expecting|receive|receiving",
  "take|wait [me|us] to get",
])

const before_subject = Phrases(["{asking} {helper}", "take|wait for"])

const coming =
  Phrases(["[that|which] [i|we] [ordered|bought] {helper} {about_to} come|comes|coming|arrive"])

// With anything else after it, they may be asking when they'll get it repaired, or it comes out.
const pauses = Phrases([
  "?|,|-|(|please|by|then|now|here|as|because|since|if|i|we|that|which|for|at",
  "to come|me|us",
  "in the post",
])

// The verb of a question about when something will come, and the name of what will.
data Awaited { verb: Int, name: Match }

fn awaited_in(question: [Word]) -> Awaited? {
  if getting.first_in(question) is some(verb) {
    name = name_at(question, verb.to)
    return if is_pause(question, name.to) { Awaited { verb: verb.to - 1, name } } else { none }
  }

  name = name_at(question, try before_subject.first_in(question)?.to)
  end = try coming.end_from(question, name.to)
  if is_pause(question, end) { Awaited { verb: end - 1, name } } else { none }
}

fn is_pause(words: [Word], at: Int) -> Bool { at == words.size or pauses.is_at(words, at) }

const comings = Phrases(["come|comes|coming|arrive"])

// It takes in a whole list, such as "the lamp and the chair".
fn name_at(words: [Word], from: Int) -> Match {
  unread = words[..from + comings.before(words[from..]).size]
  var to = thing_at(unread, from).1
  while unread.get(to)?.text == "and" { to = thing_at(unread, to + 1).1 }
  Match { from, to }
}

const definite = Phrases(["my|our|the|these|those|it|they|them|order", "a new|replacement"])
const pronouns = Phrases(["it|they|them"])

const stand_ins = Phrases([
  "order|orders|parcel|package|purchase|item|items|goods|things|stuff|one|ones|gift|gifts|N",
  "replacement|replacements",
])

const papers = "invoice|receipt|reply|response|answer|quote|quotation|confirmation|label|tracking"
const paperwork = Phrases([papers])

const not_goods = Phrases([
  "{papers}|update|news|email|call|callback|estimate|bill|statement|decision|results|details",
  "refund|refunded|reimburse|reimbursement|money|credit|deposit|compensation|cheque|points",
  "£|$|€|pounds|dollars|euros|owe|owed|charged|overcharged|appointment|slot|engineer|fitter",
])

// Whether it's the customer's goods that are named. An "it" goes by the words `around` it.
fn are_goods(name: [Word], around: [Word]) -> Bool {
  if pronouns.begins(name) {
    return not (topics_of(around).is_empty() or not_goods.is_in(around))
  }

  nouns = List
    .filled_by(name.size, at => at)
    .filter(at => at == name.size - 1 or name[at + 1].text == "and")
  definite.begins(name) and nouns.all(at => is_noun_of_goods(name, at))
}

fn is_noun_of_goods(name: [Word], at: Int) -> Bool {
  if not_goods.is_at(name, at) or documents.has(name[at].text) { return false }
  stand_ins.is_at(name, at)
    or (topic_at(name, at).0 is some(:word(noun))
      and is_merchandise(Goods { things: [Thing { noun: :word(noun) }] }))
}

// "When will I get my lamp?" and "When will my lamp come?" with "arrive" for their verb. It's none
// for any question but one about when goods will come.
pub fn as_arrival(question: [Word], before: [Word]) -> List<Word>? {
  Awaited { verb, name } = try awaited_in(question)
  if not are_goods(question[name.from..name.to], before + question) { return none }
  var words = question.list()
  words[verb].text = "arrive"
  words
}

// As "When will I receive my invoice?" does.
pub fn awaits_paperwork(question: [Word]) -> Bool {
  name = awaited_in(question)?.name else return false
  paperwork.is_in(question[name.from..name.to])
}
