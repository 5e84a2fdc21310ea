// Tells whose dates a question about when is after.
import ../text/phrases { Phrases }
import ../text/words { Word }
import ./legs { leg_in }
import ./topics { topics_of }

// It's `theirs` if it's when the customer's goods or refund will go or come, and the `shops` if
// it's the shop's own days, an absence or a strike.
pub type Timing = theirs | shops

const their_things = Phrases(["it|them|mine|order|parcel|package"])
const owners = Phrases(["my|our"])
const neighbourhoods = Phrases(["my|our area|street|town|village|postcode|address"])

const shop_matters = Phrases([
  "when|day|days|time|times|often|hours do|does you|they|the|your [courier|carrier] [usually|normally] "
    + "deliver|ship|post|dispatch|send|collect|process|issue|work",
  "what|which days",
  "delivery|shipping|dispatch days|hours",
  "your delivery times",
  "you|courier|he|she [be|get|come|coming] back",
  "strike|strikes|delays|deliveries|away|holiday|open|reopen|close|closed|shut",
])

const goods_sent = Phrases(["deliver|ship|post|dispatch|send the"])
const waiting = Phrases(["it take", "much longer", "eta|wait"])

const hearing = Phrases(["i|we [expect] [to] hear", "will|can i|you call|ring|contact|reply"])

pub fn timing_asked(question: [Word]) -> Timing? {
  if hearing.all_in(question).any(it => it.from > 0) { return none }
  is_personal = their_things.is_in(question)
    or goods_sent.is_in(question)
    or owners.all_in(question).any(it => not neighbourhoods.is_at(question, it.from))
  if not is_personal and shop_matters.is_in(question) { return Timing.shops }
  topics = topics_of(question)
  is_awaited = leg_in(question) is not none
    or topics.any(it => it is :subject(:arrival | :dispatch | :refund | :replacement))
    or (topics.is_empty() and waiting.is_in(question))
  if is_awaited { Timing.theirs } else { none }
}
