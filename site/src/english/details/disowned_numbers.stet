// Finds the numbers that a customer says aren't theirs.
import ../../text/phrases { Phrases }
import ../../text/sentences { Sentence }
import ../../text/words { Word, lead_up, words_of }
import ../topics { topics_of }
import ./order_numbers { Code }

// A number that isn't the customer's, and the one that they give in its place.
pub data Disowned { wrong: Code, right: Code? = none }

const label = "[the|my|our] [order] [number|no|ref|reference] [#]"
const words_read = 12

// "Why isn't order 48213 here?" is none of these.
const denials = Phrases(["it|that|this|mine|ours|order|number|ref|reference is|was not {label}"])

const which = "[)] [,|-] [but|and] [which|that|it] [one|number]"

const rejections = Phrases([
  "{which} is not mine|ours",
  "{which} is not my|our order|number",
  "{which} is not the right|correct [order] number",
  "{which} is the wrong [order] number",
  "{which} is|was a typo",
  "{which} is someone|somebody else",
  "{which} does not belong to me|us",
  "{which} belongs to someone|somebody",
])

// `codes` are all those in the `sentences`.
pub fn disowned_among(sentences: [Sentence], codes: [Code]) -> List<Disowned> {
  if codes.is_empty() { return [] }
  words = sentences.flat_map(sentence => sentence.words)
  var found = List<Disowned>()
  for i, code in codes {
    if denials.ends(words_before(words, code)) or rejections.is_at(words, end_of(words, code)) {
      found.push(Disowned { wrong: code })
    }

    if i > 0 and set_against(words, codes, codes[i - 1], code) is some(pair) { found.push(pair) }
  }

  // The 4000 of "It's the Lumo 3000, not 4000" is no order, unless the email's orders look like it.
  found.filter(it => {
    it.wrong.could_stand_alone()
      or lead_up(words, start_of(words, it.wrong), 4).any(word => word.text == "order")
      or codes.any(code => code.is_named and code.digit_count() == it.wrong.digit_count())
  })
}

const contrasts = Phrases([
  "[is] [mine] [,|(|-] [and] not {label}",
  "[,|(|-] rather than {label}",
  "[,|(|-] instead of {label}",
])

const attributions = Phrases([
  "you [have] wrote|written|said|say|put|quoted|gave|mentioned|used|typed",
  "your [last] email|reply|message says|said|has|had|gives|quotes|mentions",
])

// Which of two numbers in a row is the wrong one, if the customer says that one is.
fn set_against(words: [Word], codes: [Code], first: Code, second: Code) -> Disowned? {
  if first.is_same_as(second) { return none }
  before = words_before(words, first)
  between = words[end_of(words, first)..start_of(words, second)]
  if contrasts.end_from(between, 0) == between.size {
    if is_the_shops_word(before) { return Disowned { wrong: first, right: second } }
    if is_a_choice(before) or is_listed(words, codes, second) { return none }
    return Disowned { wrong: second, right: if second.is_named { first } else { none } }
  }

  if (first.is_named or is_the_shops_word(before)) and corrects(before, first, between, second) {
    Disowned { wrong: first, right: second }
  } else {
    none
  }
}

const own_word = Phrases(["but|however|actually|mine|i|we|,"])

// As in "You wrote order 48231", but not "You wrote to me, but my order is 48213".
fn is_the_shops_word(before: [Word]) -> Bool {
  attributions.all_in(before).last() is some(it)
    and topics_of(before[it.to..]).is_empty()
    and not own_word.is_in(before[it.to..])
}

const having = Phrases(["got|have|had|want|need|keep"])
const being = Phrases(["is|was"])

// "Please cancel order 48213, not order 48231" picks one of two orders.
fn is_a_choice(before: [Word]) -> Bool {
  lead_in = lead_up(before, before.size, 4)
  not being.is_in(lead_in)
    and (having.is_in(lead_in) or topics_of(lead_in).any(topic => topic is :subject(_)))
}

const joints = Phrases(["and|& {label}"])

// As both numbers are in "I have orders 48213 and 48231".
fn is_listed(words: [Word], codes: [Code], code: Code) -> Bool {
  any i in 1..codes.size {
    (codes[i - 1].is_same_as(code) or codes[i].is_same_as(code))
      and joints.end_from(words, end_of(words, codes[i - 1])) == start_of(words, codes[i])
  }
}

const own_numbers = Phrases(["mine|ours is [actually] {label}"])

const my_order = "my|our [correct|actual|real] order [number|no] is [actually] [#]"

const corrections = Phrases([
  "but {my_order}",
  "right|correct [order] one|number is {label}",
  "it should be {label}",
  "i|we meant {label}",
])

const restatements = Phrases([my_order, "it is [actually] {label}"])

// These may be said of a wrong number, where any other topic changes the subject.
const faults = topics_of(words_of("""
  wrong incorrect correct actual real number ref reference mistake typo meant last email reply message
  """))

const nots = Phrases(["not {label}"])
const buts = Phrases(["[,] but {label}"])

// "The total for order 4821 is wrong, it should be 1200" corrects something else.
const owners = Phrases(["in|on|for|of|with {label}"])

fn corrects(before: [Word], first: Code, between: [Word], second: Code) -> Bool {
  if between.size > 2 * words_read { return false }
  if nots.ends(before) and buts.end_from(between, 0) == between.size { return true }
  is_the_shops = is_the_shops_word(before)

  // "Hers is order 48231 and mine is order 48213" gives two orders.
  if own_numbers.ends(between) {
    return is_the_shops or not between.any(it => it.text == "and")
  }

  (first.digit_count() - second.digit_count()).abs() <= 1
    and topics_of(between).all(topic => faults.has(topic))
    and if is_the_shops {
      corrections.ends(between) or restatements.ends(between)
    } else {
      corrections.ends(between) and not owners.ends(before)
    }
}

fn words_before(words: [Word], code: Code) -> [Word] {
  lead_up(words, start_of(words, code), words_read)
}

fn start_of(words: [Word], code: Code) -> Int {
  words.partition_point(word => word.span.start < code.span.start)
}

fn end_of(words: [Word], code: Code) -> Int {
  words.partition_point(word => word.span.start < code.span.end)
}
