// Finds a question about where the order is, and a clause that says so.
import ../text/phrases { Phrases }
import ../text/words { Word }
import ./values { times_in }

const order = "order|parcel|package|delivery"

const asking_by_name = Phrases([
  "where [exactly] is|are|has|have my|our|order",
  "where [exactly] is|has the {order}",
  "where my|our|order",
  "where the {order}",
])

const asking_by_pronoun = Phrases([
  "where [exactly] is|are|has|have it|they [now|gone|got] [to] [please]",
  "where it|they is|are [now] [please]",
])

pub const order_talk =
  Phrases(["{order}|ordered|bought|reference|ref", "not arrived|come|received"])

// "My order confirmation" isn't the order.
const papers = Phrases(["confirmation|label|manual|instructions|email|code|link|note"])

// `before` is the sentence that "it" points back to.
pub fn asks_after_order(words: [Word], before: [Word]) -> Bool {
  if asking_by_name.is_in(words) { return not papers.is_in(words) }
  asked = asking_by_pronoun.first_in(words) else return false
  words[asked.to..].all(word => word.is_sign()) and (before.is_empty() or order_talk.is_in(before))
}

const adverb = "[currently|now|still|already|just]"

const stops = Phrases([
  "is|are {adverb} [being] [held|waiting|sitting] at|in|with",
  "has|have {adverb} reached",
  "has|have {adverb} arrived at|in",
  "was|been left at|in|with",
])

const journeys = Phrases([
  "is|are {adverb} out for delivery",
  "is|are {adverb} on its|their|the way",
  "is|are {adverb} in|at transit|customs",
  "is|are {adverb} on the|a van|lorry",
])

const place_openers = Phrases(["the|our|your|us", "a neighbour|neighbor|depot|courier|locker"])
const false_places = Phrases(["the wrong|right|same|latest|moment|morning|afternoon|process|sale"])
const the_order = Phrases(["your|the order|parcel|package", "order|parcel ... N"])
const of_the_order = Phrases(["for|of|on|with your|the|order"])
const pronouns = Phrases(["it|they"])
const goods = Phrases(["your"])
const suppositions = Phrases(["if|whether|when|once|until|hope|think"])

// Whose place it gives. "It" and "your lamp" may or may not be the order.
pub type Located = order | it | goods

// If the clause says where something is now, what that is. "It will arrive at your door" doesn't.
pub fn located_in(words: [Word]) -> Located? {
  stop = stops.all_in(words).first_where(it => names_a_place(words[it.to..]))
  lead_up = words[..(try (stop else journeys.first_in(words))).from]
  if suppositions.is_in(lead_up) or papers.is_in(lead_up) or of_the_order.is_in(lead_up) {
    return none
  }

  if the_order.is_in(lead_up) or lead_up.first()?.text == "order" { return :order }
  if pronouns.is_in(lead_up) { return :it }
  if goods.begins(lead_up) { :goods } else { none }
}

// As "the depot" and "Leeds" do, but not "stock" or "Monday".
fn names_a_place(words: [Word]) -> Bool {
  first = words.first() else return false
  (place_openers.begins(words) or first.capitals > 0)
    and not false_places.begins(words)
    and times_in(words[..min(4, words.size)]).first()?.from != 0
}
