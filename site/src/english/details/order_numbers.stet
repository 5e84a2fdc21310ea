// Finds order numbers, and other codes that could be one.
import ../../text/phrases { Phrases }
import ../../text/sentences { Sentence }
import ../../text/span { Span }
import ../../text/words { Word, lead_up, span_of, word_set }
import ../dates/tense { has_past_form }
import ../goods/things { thing_at }
import ../helping_verbs { auxiliary }
import ../topics { topic_at }
import ../values { amounts_in, is_inside, measures_in, times_in }
import ./details { details_given }

pub type Code {
  // Its letters and digits, so that "#AB-1234" and "ab1234" are the same.
  pub readonly id: Text,
  // The same without a prefix that stands apart, so "1042" for "WEB 1042".
  pub readonly short_id: Text,
  pub readonly span: Span,
  // Whether the sentence calls it an order number.
  pub readonly is_named: Bool,
}
  // Leaving the prefix off never leaves off a digit.
  claim @id.ends_with(@short_id) and digits_of(@id) == digits_of(@short_id)

pub spec fn digits_of(text: [u8]) -> [u8] { text.filter(byte => '0' <= byte <= '9') }

pub fn Code.is_same_as(self, other: Code) -> Bool {
  claim if @id == other.id { result }

  // Whatever their prefixes, two numbers whose digits differ, or are in another order, differ.
  claim if result { digits_of(@id) == digits_of(other.id) }

  // So do two whose letters differ, unless one is just the other with a prefix left off.
  claim if result and @id != other.id {
    (@id.size < other.id.size and @id == other.short_id)
      or (other.id.size < @id.size and other.id == @short_id)
  }

  // With no prefix to leave off, any other difference counts.
  claim if @id == @short_id and other.id == other.short_id { result == (@id == other.id) }

  // One number is the same as itself without its prefix, but not as itself with another.
  claim if @short_id == other.short_id and @id != other.id {
    result == (@id == @short_id or other.id == other.short_id)
  }

  @id == other.id or @id == other.short_id or @short_id == other.id
}

pub proof fn sameness_goes_both_ways(a: Code, b: Code) { claim a.is_same_as(b) == b.is_same_as(a) }

pub fn is_among(code: Code, codes: [Code]) -> Bool { codes.any(other => code.is_same_as(other)) }

pub fn Code.digit_count(self) -> Int { @id.bytes.count(byte => byte.is_digit()) }

// Whether it could be taken for an order number with no label.
pub fn Code.could_stand_alone(self) -> Bool {
  @id.size >= 5 and (@digit_count() >= 4 or @is_jumbled())
}

// Whether its letters and digits take turns, as in "XK7P2Q" but not in "USB3".
pub fn Code.is_jumbled(self) -> Bool {
  is_mixed(@id)
    and (@id.split_in(digit_bytes) + @id.split_in(letter_bytes)).count(run => not run.is_empty())
      >= 4
}

const digit_bytes = ascii_set("0123456789-/")
const separators = ascii_set("-/.")
const letter_bytes = ascii_set_where(byte => byte is 'a'..='z')

const label = "number|numbers|no|nr|num|id|ref|reference|#"

const sure_cues = Phrases([
  "order|orders [,|(] [confirmation] {label} [is|was|are] [:|-] [#]",
  "order code [is|was] [:|-] [#]",
])

const longest_cue = 7

const cues =
  Phrases(["order|orders|ref|reference [is|was] [:|-|,|(] [#]", "reference number [is] [:]", "#"])

const colons = Phrases(["order :"])
const list_joints = Phrases([",|and|or|&"])

const statements = Phrases(["my|our|your|the order is|was"])
const later_cues = Phrases(["is|was my|our|your|the order [{label}]"])
const several_orders = Phrases(["orders [:] [#]", "order numbers [are] [:] [#]"])

// "Order" is a verb in these.
const ordering = Phrases([
  "i|we order",
  "{auxiliary}|if|when|whenever|once|unless|before|after|that|and|so|,|suggest you order",
  "like|want|need|wish|hoping|going|able to order",
])

// In these it may not be, as in "When will order 1042 arrive?" and "I've sent you order 1042".
const perhaps_ordering = Phrases(["you|can|could|please|will order"])
const questions = Phrases(["when|where|how|why|soon|long|day|time can|could|will order"])
const someone_ordering = Phrases(["i|we|you|he|she|they can|could|will|please order"])

const verbs_of_orders =
  Phrases(["[still|also|please|now|not] be|arrive|come|ship|get|go|reach|leave|have|include"])

const counting = Phrases(["more|of|x|items"])

const other_labels = Phrases([
  "tracking|return|returns|case|ticket|invoice|model|item|product|part|serial|sku|voucher|code [number|no|ref|reference] [is] [:] [#]",
  "flat|apt|apartment|suite|unit|room|box [number|no] [#]",
])

// These only give an order number after another, as in "You wrote order 48231, but mine is 48213".
const corrections = Phrases(["mine is", "right|correct one|number is", "it should be"])

const not_prefixes = word_set("order no nr num id ref is was and or re ok ps nb fyi gbp usd eur")
const before_goods = word_set("the a an my your our this in")
const units = word_set("x am pm st nd rd th mm cm m in ft g kg ml l w v gb tb pcs pk")

// A form may have "Order number:" on one line, and the number on the next.
pub fn codes_among(sentences: [Sentence], theirs: [Code] = []) -> List<Code> {
  var codes = List<Code>(), heading = List<Word>()
  for sentence in sentences {
    words = sentence.words
    codes.append(codes_in(heading + words, theirs: theirs))
    has_no_stop = span_of(words).end == sentence.span.end
    cue = sure_cues.all_in(words).last_where(it => has_no_stop and it.to == words.size)
    heading = words[(cue?.from else words.size)..]
  }

  codes
}

// `theirs` are the customer's numbers, whose letters are known even without capitals.
pub fn codes_in(words: [Word], theirs: [Code] = []) -> List<Code> {
  if words.all(word => word.digit_count() == 0) { return [] }
  values = times_in(words) + amounts_in(words) + measures_in(words)
  details = details_given(words)
  var codes = List<Code>(), read_to = 0
  for at in 0..words.size {
    if words[at].digit_count() == 0 or at < read_to { continue }
    groups = words[at..end_of_groups(words, at, theirs)]
    word = Word { ..words[at], text: groups.map(group => group.text).join("") }
    digits = word.digit_count()

    // The second of "orders web 1042 and web 1043" has the first's prefix.
    known = theirs + codes[max(0, codes.size - 1)..].filter(code => code.is_named)
    from = max(prefix_before(words, at, known) else at, read_to)
    last = end_of_code(words, at, theirs)
    prefix = if from < at { words[from].text } else { "" }

    // "4821g" is a weight, but "4821G" needn't be.
    is_explained = (is_inside(values, at) and not (digits >= 4 and word.capitals == 1))
      or details.any(detail => detail.span.overlaps(word.span))
      or follows(other_labels, words, from)
      or follows(other_labels, words, at)
      or (word.text.has('.') and digits < (if follows(cues, words, from) { 4 } else { 6 }))
    is_named = follows(sure_cues, words, from)
      or is_called_the_order(words, from, last, word)
      or (suits_label(word, is_explained) and (is_labelled(words, from) or is_labelled(words, at)))
      or (digits >= 4 and suits_label(word, is_explained) and colons.is_at(words, from - 2))
      or (not is_explained and is_cued(words, from, at, word, codes))
    could_be_one = (digits >= 4 and not is_year_or_quantity(word))
      or is_long_mix(word)
      or is_known_prefix(prefix, theirs)
    if is_named or (could_be_one and not is_explained) {
      short_id = words[at..last + 1].map(part => part.text).join("").split_in(separators).join("")
      span = span_of(words[from..last + 1])
      codes.push(Code { id: prefix + short_id, short_id, span, is_named })
      read_to = last + 1
    } else if not is_inside(values, at) {
      // The end of a tracking number is no code either.
      read_to = at + groups.size
    }
  }

  codes
}

// As in "My order is 52" and "52 is my order number", but not "Your order is 12.50".
fn is_called_the_order(words: [Word], from: Int, last: Int, number: Word) -> Bool {
  if later_cues.end_from(words, last + 1) is some(end) {
    return number.digit_count() >= 2
      and (words[end - 1].text != "order" or (is_pause(words, from - 1) and is_pause(words, end)))
  }

  follows(statements, words, from)
    and from == last
    and is_pause(words, last + 1)
    and suits_label(number, is_explained: false)
}

fn is_pause(words: [Word], at: Int) -> Bool {
  words.get(at)?.text is none | some("," | ";" | "and")
}

fn is_too_long_for_a_price(word: Word) -> Bool {
  word.text.count(".") == 1 and word.digit_count() >= 6 and word.digit_count() == word.text.size - 1
}

// Whether the "order" before this word is something that someone does.
fn follows_verb(words: [Word], at: Int) -> Bool {
  if follows(ordering, words, at) { return true }
  if not follows(perhaps_ordering, words, at) { return false }
  number = at + (words[at..].find_where(word => word.digit_count() > 0) else return true)
  next = end_of_code(words, number, []) + 1
  if verbs_of_orders.is_at(words, next) { return false }
  if counts_things(words, next) or follows(someone_ordering, words, at) { return true }

  // A "you" does the ordering if it opens the sentence, as in "You order 200". Further on, it's who
  // gets the order, as in "I've sent you order 1042".
  before_order = at - 2
  if words[before_order].text == "you" { return before_order == 0 }

  // Only a question puts "will" or "can" before its subject.
  words.last()?.text != "?" and not follows(questions, words, at)
}

// Whether what starts here is like the "mugs" or "blue mugs" after a quantity.
fn counts_things(words: [Word], at: Int) -> Bool {
  counting.is_at(words, at)
    or words[at..thing_at(words, at).1].any(word => word.text.ends_with("s"))
}

// Whether there are letters among its digits, and not as in "30x40cm" or "9am-5pm".
fn is_mixed(code: Str) -> Bool {
  code.bytes.all(byte => digit_bytes.has(byte) or letter_bytes.has(byte))
    and (letter_bytes.has(code[0])
      or code.split_in(digit_bytes).any(run => not run.is_empty() and not units.has(run)))
}

fn is_long_mix(word: Word) -> Bool { word.text.size >= 4 and is_mixed(word.text) }

fn end_of_code(words: [Word], number: Int, theirs: [Code]) -> Int {
  var last = end_of_groups(words, number, theirs) - 1
  while suffix_after(words, last, theirs) is some(next) {
    last = end_of_groups(words, next, theirs) - 1
  }

  last
}

// The position after a number that may be spaced out, as "482 113" is.
fn end_of_groups(words: [Word], number: Int, theirs: [Code]) -> Int {
  var end = number + 1
  while end < words.size and is_further_group(words, end) { end += 1 }

  // Only the customer's number tells "order 48213 100 days ago" from "order 482 113 days ago".
  if end == number + 1 or not periods.is_at(words, end) { return end }
  shorter = words[number..end - 1].map(group => group.text).join("")
  if theirs.any(code => code.short_id == shorter) { end - 1 } else { end }
}

const periods = Phrases(["hours|days"])

// The "2" of "order 482 113 2 days ago" isn't one, and nor is "250 ml", "100%" or a date.
fn is_further_group(words: [Word], at: Int) -> Bool {
  (before, group) = (words[at - 1].text, words[at].text)
  if words[at].tie is not none {
    return words[at].digit_count() > 0 and not is_next_order(words, at)
  }

  words[at].follows_space
    and before[before.size - 1].is_digit()
    and group.size >= 3
    and group.bytes[..3].all(byte => byte.is_digit())
    and (group.bytes.all(byte => digit_bytes.has(byte)) or is_mixed(group))
    and (words[at].capitals > 0 or measures_in(words[at..min(at + 2, words.size)]).is_empty())
    and words.get(at + 1)?.text != "%"
    and times_in(words[at..at + 1]).is_empty()
}

// As the second of "orders 48213/48214" is.
fn is_next_order(words: [Word], at: Int) -> Bool {
  var first = at
  while first > 0
      and words[first].tie == '/'
      and words[first - 1].text.size == words[at].text.size {
    first -= 1
  }

  first < at and follows(several_orders, words, first)
}

// The position of the part that goes on "4821G", "1042-AB" or "48213/A", which is a word of its
// own.
fn suffix_after(words: [Word], number: Int, theirs: [Code]) -> Int? {
  next = try words.get(number + 1)
  if next.span == words[number].span { return number + 1 }

  // A dot may only be a full stop with no space after it, as in "order 48213.I need it".
  if next.tie is some(tie) and not is_next_order(words, number + 1) {
    is_part = if tie == '.' {
      next.text.size == 1 and next.text != "i"
    } else {
      next.text.size <= 3 or is_short_in_capitals(next) or is_known_suffix(next.text, theirs)
    }

    return if is_part or next.digit_count() > 0 { number + 1 } else { none }
  }

  word = try words.get(number + 2)
  is_joined = next.text == "-"
    and next.span == Span { start: words[number].span.end, end: word.span.start }
  is_part =
    is_short_in_capitals(word) or is_known_suffix(word.text, theirs) or word.digit_count() > 0
  if is_joined and is_part { number + 2 } else { none }
}

// The position of "WEB" in "WEB 1042" or "WEB #1042".
fn prefix_before(words: [Word], number: Int, theirs: [Code]) -> Int? {
  claim if result is some(at) {
    0 <= at < words.size and digits_of(words[at].text).is_empty()
  }

  sign = try words.get(number - 1)
  is_joined = sign.text is "#" | "-" and sign.span.end == words[number].span.start
  at = number - (if is_joined { 2 } else { 1 })
  word = try words.get(at)
  if word.digit_count() > 0 { return none }
  if is_known_prefix(word.text, theirs) { return at }
  if not_prefixes.has(word.text) or (word.text.size > 5 and not is_joined) { return none }
  if not is_in_capitals(word) {
    return if is_quiet_prefix(words, at, number) { at } else { none }
  }

  // Capitals say little in "WE HAVE 1042", or in "the LUMO 3000".
  is_common = topic_at(words, at).0 is none
  previous = words.get(at - 1)
  is_shouted = previous is some(it) and is_in_capitals(it) and it.text.size > 1
  is_prefix = if follows(sure_cues, words, at) or follows(cues, words, at) {
    not (is_shouted and is_common)
  } else {
    not (is_shouted or is_common or before_goods.has(previous?.text else ""))
  }

  if is_prefix { at } else { none }
}

// These may stand between "order" and a number that isn't the order's.
const before_quantities = word_set("""
  size value worth under below above since plus minus early late last till ready code numbr nos
  """)

// Without capitals, it takes a label to tell the "web" of "order web 1042" from any other word.
fn is_quiet_prefix(words: [Word], at: Int, number: Int) -> Bool {
  word = words[at]
  rest = words[at..min(number + 3, words.size)]
  is_a_value = is_inside(measures_in(rest), number - at) or is_inside(times_in(rest), 0)
  is_long = is_long_mix(words[number])
    or words[number..end_of_groups(words, number, [])].sum(group => group.digit_count()) >= 4
  has_label = is_labelled(words, at)
    or follows(sure_cues, words, at)
    or (is_long and (follows(cues, words, at) or follows(corrections, words, at)))

  // "So" is too common to have a topic, but before a long number it's the "SO" of a sales order.
  is_sales_order = is_long and word.text == "so"
  has_label
    and not follows_verb(words, at)
    and (topic_at(words, at).0 is some(:word(_)) or is_sales_order)
    and not (is_a_value or has_past_form(word) or before_quantities.has(word.text))
    and not (word.text.size > 3 and word.text.ends_with("s"))
}

fn is_in_capitals(word: Word) -> Bool {
  word.capitals == word.text.size and word.digit_count() == 0
}

fn is_short_in_capitals(word: Word) -> Bool { word.text.size <= 5 and is_in_capitals(word) }

// The customer may have written it apart, or joined to the digits.
fn is_known_prefix(word: Str, theirs: [Code]) -> Bool {
  not word.is_empty() and theirs.any(code => {
    code.id == "{word}{code.short_id}" or code.id.split_in(digit_bytes)[0] == word
  })
}

fn is_known_suffix(word: Str, theirs: [Code]) -> Bool {
  theirs.any(code => code.id.split_in(digit_bytes).last() == word)
}

fn suits_label(word: Word, is_explained: Bool) -> Bool {
  if is_too_long_for_a_price(word) { return true }
  digits = word.digit_count()
  if digits < word.text.size {
    return word.text.size >= 3 and is_mixed(word.text) and not is_explained
  }

  digits >= (if is_explained and word.capitals != 1 { 4 } else { 2 })
}

// Whether it's straight after "order" or "#".
fn is_labelled(words: [Word], at: Int) -> Bool {
  words.get(at - 1)?.text is some("order" | "#")
    and not follows_verb(words, at)
    and not follows(other_labels, words, at)
}

// The code begins at `from`, and has its `number` at `at`.
fn is_cued(words: [Word], from: Int, at: Int, number: Word, earlier: [Code]) -> Bool {
  has_enough_digits =
    number.digit_count() >= (if from < at and words[from].text.size > 2 { 2 } else { 3 })
  if not has_enough_digits and not is_long_mix(number) { return false }
  if follows(cues, words, from) { return not follows_verb(words, from) }
  previous = earlier.last() else return false

  // "Order 48213 and USB3 cable" isn't a list of orders.
  previous.is_named
    and (has_enough_digits or is_mixed(previous.id))
    and (follows(corrections, words, from)
      or is_next_order(words, at)
      or (list_joints.is_at(words, from - 1) and words[from - 2].span.end == previous.span.end))
}

// Whether one of the phrases ends just before this word.
fn follows(phrases: Phrases, words: [Word], at: Int) -> Bool {
  before = lead_up(words, at, longest_cue)
  for from in 0..before.size {
    if phrases.end_from(before, from) == before.size { return true }
  }

  false
}

fn is_year_or_quantity(word: Word) -> Bool {
  word.text.to_int() is some(1990..=2049) or word.text.has(',')
}
