// Finds a question about where the order is, and a clause that says so.
import ../../text/phrases { Phrases }
import ../../text/words { Word, word_set }
import ../stance { is_clause, verbs }
import ../topics { Topic, topics_of }
import ../values { times_in }

const order = "order|parcel|package|delivery"
const depot = "depot|warehouse|hub|customs"
const premises = "shop|store|office|branch|showroom|workshop|stockroom|storeroom|factory|studio"

const asking_by_name = Phrases([
  "where [exactly] is|are|has|have my|our|order",
  "where [exactly] is|has the {order}",
  "where my|our|order",
  "where the {order}",
  "where [exactly] is|are the ... i|we ordered|bought",
])

const asking_by_pronoun = Phrases([
  "where [exactly] is|are|has|have it|they [now|gone|got] [to] [please]",
  "where it|they is|are [now] [please]",
])

pub const order_talk =
  Phrases(["{order}|ordered|bought|reference|ref", "not arrived|come|received"])

// "My order confirmation" isn't the order, and nor is "my nearest shop".
const papers = Phrases(["confirmation|label|manual|instructions|email|code|link|note"])
const branches = Phrases(["my nearest|closest|local"])

// `before` is the sentence that "it" points back to.
pub fn asks_after_order(words: [Word], before: [Word]) -> Bool {
  if asking_by_name.is_in(words) { return not (papers.is_in(words) or branches.is_in(words)) }
  asked = asking_by_pronoun.first_in(words) else return false
  words[asked.to..].all(word => word.is_sign()) and (before.is_empty() or order_talk.is_in(before))
}

// Whose place it gives. "It" and "your lamp" may or may not be the order, and "the lamp" in "The
// lamp is in Leeds" is only taken for it by a question that names it.
pub type Located = order | it | goods | other(name: List<Topic>)

// If the clause says where something is now, what that is. "It will arrive at your door" doesn't.
// `before` is the clause before it in its paragraph.
pub fn located_in(words: [Word], before: [Word]) -> Located? {
  if words is [_, last] and last.text == "depot" { return :it }
  for at in 0..words.size {
    if is_a_place(words[at..]) and subject_of(words[..at], words[at..]) is some(located) {
      is_the_shop = located == :it and is_about_shop(before) and not stages.is_in(words[at..])
      return if is_the_shop { :other([]) } else { located }
    }
  }

  none
}

const the_shop = Phrases(["our|the [new|main|other|nearest] {premises}"])

// As "Our shop is shut" is, but not "Our shop has your order".
fn is_about_shop(words: [Word]) -> Bool {
  the_shop.begins(words) and not (pronouns.is_in(words) or words.any(word => word.text == "your"))
}

const journeys = Phrases([
  "out for delivery",
  "on its|their|the way",
  "in transit",
  "en route",
  "left the|our {depot}",
  "in the hands of",
])

const stages = Phrases(["{depot}|courier|carrier|driver|van|lorry|transit|way|delivery|mail"])

const known_places = Phrases([
  "{depot}|{premises}|centre|center|facility|port|airport|courier|carrier|driver|van|lorry|post|mail",
  "neighbour|neighbours|neighbor|neighbors|reception|concierge|locker|letterbox|mailbox|inbox|folder",
  "porch|door|doorstep|gate|shed|garage|garden|greenhouse|bin|shelf|room|address|street|road|lane|avenue",
  "safe place",
  "collection|pickup point",
])

// Almost anything after one of the first is a place, but "in the queue" and "on the list" aren't.
const sure_prepositions = Phrases(["at|with|behind|outside|inside|near|reached"])
const prepositions = Phrases(["in|on|to|by|from"])
const longest_place = 5
const place_ends = Phrases([",|-|(|and|as|so|for|of|to|on|at|in|with|until|since"])
const place_openers = Phrases(["the|our|your|us"])

const false_places = Phrases([
  "the wrong|right|same|latest|moment|minute|morning|afternoon|process|sale|ready",
  "the [very] top|front|back|bottom|end|head of",
  "the|our ... stage",
  "the|our|your bank|card|apologies|compliments|thanks",
  "progress|stock|hand|production|thanks|best|kind",
])

// As "at the depot" and "in Leeds" are, but not "in stock" or "on Monday".
fn is_a_place(words: [Word]) -> Bool {
  if journeys.begins(words) { return true }
  is_sure = sure_prepositions.begins(words)
  if not (is_sure or prepositions.begins(words)) or words.size < 2 { return false }
  ahead = words[1..min(1 + longest_place, words.size)]
  name = place_ends.before(ahead)
  known_places.is_in(name)
    or (((is_sure and place_openers.begins(ahead))
        or ((is_sure or words[0].text is "in" | "to") and is_proper_name(name)))
      and not false_places.begins(ahead)
      and times_in(words[..1 + ahead.size]).all(time => time.from > 1))
}

fn is_proper_name(name: [Word]) -> Bool {
  word = name.first_where(it => it.text != "the") else return false
  word.capitals > 0
}

// Only these may come between a thing and its place, so "will be", "isn't" and "is busy" may not.
const links = word_set("""
  is are was were has have been being got gone currently now still already just also actually
  definitely safe safely right here back out over up somewhere last today yesterday this morning held
  waiting awaiting sitting stuck delayed left delivered handed passed scanned seen returned taken
  arrived packed sorted processed prepared showing as ready for you to collect collection yes on
  monday tuesday wednesday thursday friday saturday sunday
  """)

const holding = Phrases([
  "have|has|got|found|left|holding|shows|showing it|them",
  "have|has|got|found|left|holding|shows|showing your|the {order}",
])

const reasons = Phrases(["because|as|since"])
const suppositions = Phrases(["if|whether|when|once|until|hope|think"])
const unreal = Phrases(["not|never|will|would|should"])
const afterthoughts = Phrases(["and|-"])
const the_order = Phrases(["your|the {order}|shipment|item|items|goods", "order|parcel ... N"])
const of_the_order = Phrases(["for|of|on|with your|the|order"])
const pronouns = Phrases(["it|they|them"])
const owners = Phrases(["your|the|our|my"])

const not_goods = Phrases([
  "{premises}|{depot}|courier|carrier|driver|van|manager|owner|team|staff|colleague|supplier",
  "message|query|enquiry|question|request|complaint|problem|issue|delay|fault|strike|backlog",
])

// What's said to be in the place that `rest` opens with.
fn subject_of(lead_up: [Word], rest: [Word]) -> Located? {
  end = (lead_up.find_last_where(word => not (links.has(word.text) or word.is_sign())) else -1) + 1

  // "At the depot" needs no subject, but "At our shop, we're busy" has its own.
  if end == 0 {
    place = afterthoughts.before(rest)
    is_alone = not is_clause(place) and (times_in(place).is_empty() or stages.is_in(place))
    return if is_alone { :it } else { none }
  }

  clause = lead_up[(reasons.all_in(lead_up[..end]).last()?.to else 0)..end]
  is_linked = end < lead_up.size
    or rest[0].text is "reached" | "left"
    or (holding.ends(clause) and not unreal.is_in(clause))
  if not is_linked or suppositions.is_in(clause) { return none }

  // "It was sent on Monday and is at the depot" has its subject at the start.
  is_second_verb = clause.last()?.text == "and"
  if pronouns.ends(clause) or (is_second_verb and pronouns.begins(clause)) { return :it }
  start = the_order.first_in(clause)?.from else (owners.first_in(clause)?.from else 0)
  name = clause[start..]
  if not is_second_verb and (verbs.is_in(name) or unreal.is_in(name)) { return none }
  if papers.is_in(clause) or of_the_order.is_in(clause[..min(start + 1, clause.size)]) {
    return none
  }

  if the_order.begins(name) or name.first()?.text == "order" { return :order }
  if not_goods.is_in(name[..min(3, name.size)]) { return none }
  is_goods = match name.first()?.text {
    some("your") => true
    some("the") => stages.is_in(rest[..min(1 + longest_place, rest.size)])
    else => false
  }

  if is_goods { :goods } else { :other(topics_of(name)) }
}

// These put anything at all in a place, whether or not it's there now.
pub const places = Phrases([
  "at|in|with|from|to|on|near|behind|opposite|outside the|our|your|a",
  "depot|warehouse|transit|customs|street|road|lane|avenue",
  "on its|their way",
  "out for delivery",
  "is|are [currently|now|still|based] in|at",
])
