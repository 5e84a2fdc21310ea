// Reads the names of things, such as "the desk lamp", and tells whether two name the same one.
import ../../text/phrases { Phrases }
import ../../text/words { Word, word_set, words_of }
import ../dates/tense { has_past_form }
import ../helping_verbs { auxiliaries, auxiliary }
import ../topics { Topic, topic_at, topics_of }
import ../values { times_in }

// "The desk lamp" is a lamp, with the quality "desk". "It", "the blue one" and "your order" have no
// noun, since they could be any.
pub data Thing { noun: Topic?, qualities: List<Topic> = [] }

pub fn Thing.is_unnamed(self) -> Bool { @noun is none and @qualities.is_empty() }

pub fn Thing.terms(self) -> List<Topic> { @qualities + [@noun].filter_map(it => it) }

// To change "the delivery date" is to change "the delivery".
const aspects = topics_of(words_of("size colour quantity number")) + [Topic.word("date")]

pub fn Thing.could_be(self, other: Thing) -> Bool {
  claim if self == other or @is_unnamed() or other.is_unnamed() { result }

  // Things with different nouns differ, unless one is the other's size, colour, date or the like.
  claim if result and @noun is some(mine) and other.noun is some(theirs) and mine != theirs {
    (aspects.has(mine) and @qualities.has(theirs))
      or (aspects.has(theirs) and other.qualities.has(mine))
  }

  has_like_qualities =
    @qualities.all(it => other.qualities.has(it)) or other.qualities.all(it => @qualities.has(it))
  (some(mine), some(theirs)) = (@noun, other.noun) else return has_like_qualities
  (mine == theirs and has_like_qualities) or @is_aspect_of(other) or other.is_aspect_of(self)
}

fn Thing.is_aspect_of(self, other: Thing) -> Bool {
  (some(aspect), some(owner)) = (@noun, other.noun) else return false
  aspects.has(aspect) and @qualities.has(owner) and other.qualities.all(it => @qualities.has(it))
}

const longest_name = 8

pub const determiners = Phrases([
  "the|a|an|our|your|my|their|some|this|that|these|those|another|any",
  "all|both|one|two|three|four|N [of]",
])

const pronouns = word_set("it them")
const orders = word_set("order orders parcel package purchase everything")
const stand_ins = word_set("one ones item items")

const name_ends = Phrases([
  "about|to|for|on|in|into|at|by|with|without|from|over|before|after|until|as|via|per|off|out|up",
  "and|but|so|or|nor|plus|then|if|unless|when|once|while|because|since|not|instead|rather|except",
  "i|we|you|me|us|it|they|them|who|which|using|like|{auxiliary}|be",
  "including|inclusive|along|together|through|aside|ready",
  "takes|costs|goes|comes|leaves|needs|within|please|thanks",
])

// These end a name unless they open it, as in "the back cushion".
const late_ends = word_set("first second next back right straight free express early later")

// These don't tell one thing from another.
const asides = word_set("""
  new replacement replacements spare full whole entire same original old wrong correct broken
  damaged cracked faulty missing copy pair part link details record records system request amount
  sum balance difference gift gifts trouble inconvenience delay immediately urgently promptly
  successfully completely separately directly accordingly automatically personally myself recent last
  latest complete current existing method damage confusion mistake pounds euros dollars
  """)

// Any other word for a subject is taken for a verb.
const subject_nouns = word_set("""
  postage shipping delivery courier carrier invoice receipt warranty discount voucher tracking
  collection wrap wrapping payment
  """)

// The thing whose name starts here, if one does, and the position after it.
pub fn thing_at(words: [Word], from: Int) -> (Thing?, Int) {
  if words.get(from) is some(word) and pronouns.has(word.text) {
    return (Thing { noun: none }, from + 1)
  }

  (thing, end) = plain_thing_at(words, from)
  if words.get(end)?.text != "of" { return (thing, end) }

  // "The size of the dress" is "the dress size", and "a copy of the invoice" is the invoice.
  (some(owner), owner_end) = plain_thing_at(words, end + 1) else return (thing, end)
  noun = thing?.noun else return (owner, owner_end)
  qualities = (thing?.qualities else []) + owner.qualities + [owner.noun].filter_map(it => it)
  (Thing { noun, qualities }, owner_end)
}

fn plain_thing_at(words: [Word], from: Int) -> (Thing?, Int) {
  ahead = words[min(from, words.size)..min(from + longest_name, words.size)]
  name = ahead[..(times_in(ahead).first()?.from else ahead.size)]
  start = determiners.skip(name, 0)
  var topics = List<Topic>(), end = start
  while end < name.size and not ends_name(name, end, 0 < start == end) {
    if topic_in_name(name, end) is some(topic) { topics.push(topic) }
    end += 1
  }

  if name[start..end].any(word => stand_ins.has(word.text)) {
    return (Thing { noun: none, qualities: topics }, from + end)
  }

  noun = topics.pop()
  is_named = noun is not none or name[start..end].any(word => orders.has(word.text))
  (if is_named { Thing { noun, qualities: topics } } else { none }, from + end)
}

pub fn ends_name(name: [Word], at: Int, is_opening: Bool) -> Bool {
  word = name[at]
  if word.is_sign() { return not (word.text == "#" or is_hyphen(name, at)) }
  if asides.has(word.text) or subject_nouns.has(word.text) or word.is_number() { return false }
  word.text == "of"
    or name_ends.is_at(name, at)
    or (determiners.is_at(name, at) and not stand_ins.has(word.text))
    or topic_at(name, at).0 is some(:subject(_))
    or (not is_opening and (has_past_form(word) or late_ends.has(word.text)))
}

fn is_hyphen(name: [Word], at: Int) -> Bool {
  name[at].text == "-" and name.get(at - 1)?.span.end == name[at].span.start
}

fn topic_in_name(name: [Word], at: Int) -> Topic? {
  word = name[at]
  previous = name.get(at - 1)?.text else ""

  // As in "order number", "order WEB 1042" and "email address".
  is_label = (previous == "order" and (word.text == "number" or word.capitals == word.text.size))
    or (previous == "email" and word.text == "address")
  if is_label or asides.has(word.text) or orders.has(word.text) { return none }
  match word.text {
    "date" | "day" | "time" | "slot" => Topic.word("date")
    "delivery" => Topic.subject(:dispatch)
    "color" => Topic.word("colour")
    "picture" | "pictures" => Topic.word("photo")
    else => topic_at(name, at).0
  }
}

const list_joints = Phrases([",|and|&|or|plus|including|also", "as well as", "along with"])

// As in "the lamp, the rug and the chair".
pub fn things_at(words: [Word], from: Int) -> (List<Thing>, Int) {
  var things = List<Thing>(), at = from, end = from
  loop {
    (found, next) = thing_at(words, at)
    thing = found else return (things, if at == from { next } else { end })
    if at > from and auxiliaries.is_at(words, next) { return (things, end) }
    things.push(thing)
    end = next
    at = list_joints.skip(words, end)
    if at == end { return (things, end) }
  }
}
