// Cuts text into words, numbers and signs, and spells each in one standard way.
import unicode
import ./span { Span }

// `text` is in lower case, and `capitals` counts those that it was written with. Both halves of a
// contraction have the span of the whole. It `follows_space` if just one space, or a line's wrap,
// parts it from the letter or digit before. If just a dot, a slash or the like does, that's its
// `tie`.
pub data Word {
  text: Text,
  span: Span,
  capitals: Int = 0,
  follows_space: Bool = false,
  tie: Char? = none,
}

const signs = ",;:?#£$€%()&".char_list()
const dashes = "-‐‑–—".char_list()
const apostrophes = "'’‘´`ʼ′".char_list()
const ties = "./_".char_list()
const spaces = " \n\u{a0}\u{2009}\u{202f}".char_list()
const number_bytes = ascii_set("0123456789.,-")
const units = word_set("am pm st nd rd th p mm cm m kg g ml l oz lb lbs ft h hrs days weeks")

const irregular_contractions = [
  ("can't", "can not"), ("cant", "can not"), ("cannot", "can not"), ("won't", "will not"),
  ("wont", "will not"), ("dont", "do not"), ("doesnt", "does not"), ("didnt", "did not"),
  ("hasnt", "has not"), ("havent", "have not"), ("isnt", "is not"), ("whats", "what is"),
  ("whens", "when is"), ("wheres", "where is"), ("im", "i am"), ("pls", "please"), ("u", "you"),
]

const contracted_endings = [
  ("n't", "not"), ("'ll", "will"), ("'ve", "have"), ("'re", "are"), ("'m", "am"), ("'d", "would"),
]

// After any other word, "'s" is taken for a possessive.
const before_is = word_set("it that there here what when where who how he she")

pub fn word_set(list: Str) -> Set<Text> {
  var set = Set<Text>()
  for word in list.words() { set.add(word) }
  set
}

pub fn Word.is_number(self) -> Bool {
  @text.bytes.all(byte => number_bytes.has(byte)) and @digit_count() > 0
}

pub fn Word.digit_count(self) -> Int { @text.bytes.count(byte => byte.is_digit()) }

pub fn Word.is_sign(self) -> Bool { not @text.char_list().any(is_alphanumeric) }

// The span from the first of these words to the last.
pub fn span_of(words: [Word]) -> Span {
  require words.size > 0

  Span { start: words[0].span.start, end: words[words.size - 1].span.end }
}

// The words without their signs, which stays the same if only spacing or capitals are edited.
pub fn wording(words: [Word]) -> Text {
  words.filter(word => not word.is_sign()).map(word => word.text).join(" ")
}

pub fn words_of(text: Str) -> List<Word> { words_in(text, Span { start: 0, end: text.size }) }

pub fn words_in(text: Str, within: Span) -> List<Word> {
  chars = text[within.start..within.end].char_list()
  var words = List<Word>(), at = 0, start = within.start
  while at < chars.size {
    end = token_end(chars, at)
    var token = ""
    for char in chars[at..end] { token.push_char(char) }
    span = Span { start, end: start + token.size }
    if is_alphanumeric(chars[at]) {
      capitals = chars[at..end].count(unicode.is_upper)
      is_close = at >= 2 and is_alphanumeric(chars[at - 2])
      follows_space = is_close and spaces.has(chars[at - 1])
      tie = if is_close and ties.has(chars[at - 1]) { chars[at - 1] } else { none }
      words.append(spell_out(token)
        .map(part => Word { text: part, span, capitals, follows_space, tie }))
    } else if dashes.has(chars[at]) {
      words.push(Word { text: "-", span })
    } else if signs.has(chars[at]) {
      words.push(Word { text: token, span })
    }

    at = end
    start = span.end
  }

  words
}

fn is_alphanumeric(char: Char) -> Bool { char.is_digit() or unicode.is_letter(char) }

fn token_end(chars: [Char], start: Int) -> Int {
  if not is_alphanumeric(chars[start]) { return start + 1 }
  if address_end(chars, start) is some(end) { return end }
  var end = run_end(chars, start)
  while end + 1 < chars.size and is_alphanumeric(chars[end + 1]) {
    next_end = run_end(chars, end + 1)
    if not joins(chars[start..end], chars[end], chars[end + 1..next_end]) { break }
    end = next_end
  }

  end
}

fn run_end(chars: [Char], start: Int) -> Int {
  var end = start
  while end < chars.size and is_alphanumeric(chars[end]) { end += 1 }
  end
}

// Where an email address or a link ends, if one starts here.
fn address_end(chars: [Char], start: Int) -> Int? {
  // Looking again from each slash would make a long run of signs very slow to read.
  if start > 0 and is_address_sign(chars[start - 1]) { return none }
  var end = start, token = ""
  while end < chars.size and (is_alphanumeric(chars[end]) or is_address_sign(chars[end])) {
    token.push_char(chars[end])
    end += 1
  }

  while not is_alphanumeric(chars[end - 1]) { end -= 1 }
  if token.has('@') or token.contains("://") or token.starts_with("www.") { end } else { none }
}

fn is_address_sign(char: Char) -> Bool {
  char is '.' | '@' | '/' | ':' | '-' | '_' | '+' | '?' | '=' | '&' | '%'
}

// Whether a sign is inside a word, as in "I'll", "4.50", "3-5" or "AB-1234", but not "2-year".
fn joins(before: [Char], sign: Char, after: [Char]) -> Bool {
  if apostrophes.has(sign) { return true }
  follows_digit = before[before.size - 1].is_digit()
  if sign is '.' | ',' | ':' | '/' {
    return follows_digit and after[0].is_digit() and after.size <= 4
  }

  if not dashes.has(sign) { return false }
  if after.any(char => char.is_digit()) {
    follows_digit or before.size <= 4
  } else {
    follows_digit and after.size == 1
  }
}

fn spell_out(token: Str) -> List<Text> {
  var word = ""
  for char in unicode.lower(token).chars {
    word.push_char(if apostrophes.has(char) { '\'' } else if dashes.has(char) { '-' } else { char })
  }

  if irregular_contractions.first_where(pair => pair.0 == word) is some((_, full)) {
    return full.words().list().map(part => Text(part))
  }

  for (ending, full) in contracted_endings {
    if word.strip_suffix(ending) is some(first) { return [first, full] }
  }

  if word.strip_suffix("'s") is some(first) {
    return if before_is.has(first) { [first, "is"] } else { [first] }
  }

  (number, unit) = unicode.split_prefix_where(word, char => not unicode.is_letter(char))
  if not number.is_empty() and units.has(unit) { [number, unit] } else { [word] }
}

// The few words that come before this one.
pub fn lead_up(words: [Word], at: Int, count: Int) -> [Word] { words[max(0, at - count)..at] }
