// The details that customers give, and the ways in which a clerk asks for them.
import ../../text/phrases { Match, Phrases }
import ../../text/sentences { Sentence }
import ../../text/span { Span }
import ../../text/words { Word, lead_up, span_of, word_set }
import ../topics { colours }
import ../values { times_in }

pub table Detail  | label: Str {
  order_number    | "the order number"
  tracking_number | "the tracking number"
  email_address   | "an email address"
  phone_number    | "a phone number"
  address         | "an address"
  postcode        | "a postcode"
  photo           | "a photo"
  receipt         | "a receipt"
  purchase_date   | "the date of purchase"
  size            | "a size"
  colour          | "a colour"
}

fn names_for(detail: Detail) -> List<Text> {
  match detail {
    :order_number => [
      "order|reference|confirmation number|no|id|reference|ref|#",
      "your reference",
      "which order",
      "number of your|the order",
    ]
    :tracking_number => ["tracking number|code|reference"]
    :email_address => ["email|mail address", "your|best email ?"]
    :phone_number => [
      "phone|telephone|mobile|contact|cell|your|best number",
      "number to call|reach",
    ]
    :address => ["[delivery|shipping|postal] address", "where ... send|deliver|ship"]
    :postcode => ["postcode|zip", "post|postal code"]
    :photo => ["photo|photos|picture|pictures|photograph|photographs|image|images|pic|pics"]
    :receipt => ["receipt", "proof of purchase"]
    :purchase_date => [
      "purchase|order date",
      "date of purchase",
      "when|date [did] you buy|bought|order|ordered|purchase|purchased|place|placed",
    ]
    :size => ["which|what|your|the size"]
    :colour => ["which|what|the colour|color"]
  }
}

// A place where a detail is given, or asked for.
pub data Mention { detail: Detail, span: Span }

const detail_names = Detail.all.map(detail => Phrases(names_for(detail)))

const street_kinds = Phrases([
  "street|st|road|rd|avenue|ave|lane|drive|close|way|court|place|terrace|crescent|gardens|square|boulevard|blvd|row|hill|grove",
])

const phone_cues = Phrases(["phone|telephone|tel|mobile|cell|call|ring|text|reach"])
const tracking_cues = Phrases(["tracking|track|consignment"])

const attaching =
  Phrases(["attached|attaching|attachment|enclosed|enclosing", "i attach|enclose", "here is|are"])

const not_attaching = Phrases([
  "not|no|forgot|lost|can|could|should|shall|will ... attach|attached|attaching|enclose|enclosed",
  "lost|no|without [the|my|a] receipt",
])

const buying = Phrases(["bought|ordered|purchased|placed"])
const clause_ends = Phrases([",|;|and|but|for"])

const giving = "send|provide|give|share|attach|supply|forward"

const asking = Phrases([
  "can|could|would|will you",
  "can|could|may i|we [please|just|also] have|get|ask|take|see",
  "do you [still] [happen] [to] have|know|remember",
  "have you got",
  "please|kindly [also] {giving}|confirm|tell|let|reply|include|email|quote|state",
  "if you [can|could|would] [just|please] {giving}",
  "it would help|be ... to have",
  "let me|us know|have",
  "send|give|tell me|us",
  "i|we [will|would] [just|also|still] need|require",
])

// These only ask if they open the sentence, or end it.
const demanding = Phrases(["{giving} your"])
const pleading = Phrases(["please [?]"])

// An address that follows one of these is the shop's.
const shops_own = Phrases(["our", "to the|this"])

// "Please quote your order number on the form" doesn't ask for it now.
const elsewhere = Phrases(["on|in|inside|with the [returns] parcel|package|box|form|label"])

const offering = Phrases(["would you like|prefer", "let me|us know if"])
const direct_questions = Phrases(["what|which|where|when"])

pub fn details_given(words: [Word]) -> List<Mention> {
  var found = List<Mention>()
  for at in 0..words.size {
    if detail_at(words, at) is some((detail, place)) {
      span = span_of(words[place.from..place.to])
      if not found.any(earlier => earlier.span.overlaps(span)) {
        found.push(Mention { detail, span })
      }
    }
  }

  found
}

fn detail_at(words: [Word], at: Int) -> (Detail, Match)? {
  word = words[at].text
  here = Match { from: at, to: at + 1 }
  if word.has('@') and word.has('.') { return (:email_address, here) }
  if is_tracking_number(words, at) { return (:tracking_number, here) }
  if phone_end(words, at) is some(to) { return (:phone_number, Match { from: at, to }) }
  if street_end(words, at) is some(to) { return (:address, Match { from: at, to }) }
  if postcode_end(words, at) is some(to) { return (:postcode, Match { from: at, to }) }
  if colours.has(word) { return (:colour, here) }
  if sizes.end_from(words, at) is some(to) { return (:size, Match { from: at, to }) }
  if purchase_date(words, at) is some(place) { return (:purchase_date, place) }
  attachment =
    try [Detail.photo, Detail.receipt].first_where(it => detail_names[Int(it)].is_at(words, at))
  if attaching.is_in(words) and not not_attaching.is_in(words) { (attachment, here) } else { none }
}

const sizes = Phrases(["size N|xs|s|m|l|xl|xxl|small|medium|large"])

fn is_tracking_number(words: [Word], at: Int) -> Bool {
  before = lead_up(words, at, 4)
  words[at].digit_count() >= 6
    and tracking_cues.is_in(before)
    and not before.any(word => word.text == "order")
}

fn phone_end(words: [Word], at: Int) -> Int? {
  if not words[at].is_number()
      or lead_up(words, at, 3).any(word => word.text is "order" | "orders" | "#") {
    return none
  }

  var end = at
  while end < words.size
      and (words[end].is_number() or (words[end].text == ")" and end == at + 1)) {
    end += 1
  }

  digits = words[at..end].sum(word => word.digit_count())
  looks_dialled = end > at + 1 or words[at].text.starts_with("0") or words[at].text.count("-") == 2
  if 10 <= digits <= 13 and (looks_dialled or phone_cues.is_in(words[..at])) { end } else { none }
}

// A house number, a name of one or two words, and a word such as "Road".
fn street_end(words: [Word], at: Int) -> Int? {
  if not (1 <= words[at].digit_count() <= 4 and words[at].text[0].is_digit()) { return none }
  for kind in at + 2..min(at + 4, words.size) {
    if words[kind - 1].is_sign() or not_street_names.is_at(words, kind - 1) { return none }
    if street_kinds.is_at(words, kind) { return kind + 1 }
  }

  none
}

const not_street_names = Phrases([
  "the|a|its|is|was|on|in|to|by|each|either|one|minute|minutes|hour|hours|days|weeks|mile|miles",
])

const states = word_set("""
  al ak az ar ca co ct dc de fl ga hi id il in ia ks ky la me md ma mi mn ms mo mt ne nv nh nj nm ny
  nc nd oh ok or pa ri sc sd tn tx ut vt va wa wv wi wy
  """)

// A British postcode such as "LS6 2AB", or a state and a ZIP code such as "Salem, OR 97301".
fn postcode_end(words: [Word], at: Int) -> Int? {
  next = try words.get(at + 1)
  (first, second) = (shape(words[at].text), shape(next.text))
  is_british = first is "a9" | "a99" | "aa9" | "aa99" | "a9a" | "aa9a" and second == "9aa"
  is_american = states.has(words[at].text)
    and second is "99999" | "99999-9999"
    and words.get(at - 1)?.text == ","
    and words.get(at - 2)?.digit_count() == 0
  if is_british or is_american { at + 2 } else { none }
}

// The word with "9" for each digit and "a" for each letter.
fn shape(word: Str) -> Text {
  var result = ""
  for char in word.chars {
    result.push_char(if char.is_digit() { '9' } else if char is 'a'..='z' { 'a' } else { char })
  }

  result
}

// The date that follows a word such as "bought" in the same clause.
fn purchase_date(words: [Word], at: Int) -> Match? {
  if not buying.is_at(words, at) { return none }
  rest = words[at..]
  time = try times_in(clause_ends.before(rest)).first()
  Match { from: at + time.from, to: at + time.to }
}

// Where a clerk's sentence starts to ask the customer for something, if it does.
fn asking_start(words: [Word]) -> Int? {
  if asking.all_in(words).first_where(it => not offering.is_at(words, it.from)) is some(found) {
    return if direct_questions.begins(words) { 0 } else { found.from }
  }

  if demanding.begins(words) or (words.first()?.text == "your" and pleading.ends(words)) {
    return 0
  }

  if words.any(word => word.text == "?") { direct_questions.first_in(words)?.from } else { none }
}

pub fn details_asked_for(words: [Word]) -> List<Mention> {
  details_named(words[(asking_start(words) else words.size)..])
}

// Each sentence of a reply is passed in turn, since after "Please send:", each item of a list is
// asked for.
pub fn details_asked_in(sentence: Sentence, edit in_asking_list: Bool) -> List<Mention> {
  words = sentence.words
  is_listed = in_asking_list and sentence.starts_item
  if not sentence.starts_item {
    in_asking_list = words.last()?.text is some(":" | "?") and is_asking(words)
  }

  if is_listed { details_named(words) } else { details_asked_for(words) }
}

// Whether a list that follows would be of things to send.
pub fn is_asking(words: [Word]) -> Bool { asking_start(words) is not none }

fn details_named(words: [Word]) -> List<Mention> {
  var found = List<Mention>(), at = 0
  while at < words.size {
    var next = at + 1
    for detail in Detail.all {
      next = detail_names[Int(detail)].end_from(words, at) else continue
      is_shops_own = detail is :address | :email_address and shops_own.ends(lead_up(words, at, 2))
      if not (is_shops_own or elsewhere.is_at(words, next)) {
        found.push(Mention { detail, span: span_of(words[at..next]) })
      }

      break
    }

    at = next
  }

  found
}
