// Cuts a mail into sentences, which may be wrapped over several lines.
import unicode
import ./quoting { Line, header_name }
import ./span { Span }
import ./words { Word, word_set, words_in }

pub data Sentence {
  span: Span,
  words: List<Word>,
  starts_paragraph: Bool,
  starts_item: Bool,
  is_in_item: Bool,
  // The number of the list item that it begins, as in "2. Yes, we do."
  item_number: Int?,
}

// Lines that run on from one another.
data Block { span: Span, starts_paragraph: Bool, is_item: Bool, item_number: Int? }

// Mailers wrap at about 72 columns, so a line much shorter than that was ended on purpose.
const least_wrapped_width = 60

const abbreviations = word_set("mr mrs ms dr st e.g i.e approx ref inc incl vs p.s")

const abbreviations_before_numbers =
  word_set("no nr apt jan feb mar apr jun jul aug sep sept oct nov dec")

const greetings = word_set("hi hello hey dear good morning afternoon thanks")

const sentence_openers = word_set(
  "When What Where Why How Which Who Can Could Do Does Is Are Will Would Please Also The We It Your Yes No"
)

const question_openers =
  word_set("when what where why how can could do does is are will would please also")

const bullets = "•·◦▪‣●○■\u{f0b7}".char_list()
const dashes = "-*–—".char_list()
const numerals = word_set("ii iii iv vi vii viii ix")
const stops = ascii_set(".?!")
const stops_and_closers = ascii_set(".?!\"')")
const spaces = ascii_set(" \t\r\n")

pub fn sentences_of(text: Str, lines: [Line]) -> List<Sentence> {
  var sentences = List<Sentence>()
  for block in blocks_of(text, lines) {
    for i, span in split_block(text, block.span) {
      words = words_in(text, span)
      if words.all(word => word.is_sign()) { continue }
      item_number = if i == 0 { block.item_number } else { none }
      sentences.push(Sentence {
        span,
        words,
        starts_paragraph: i == 0 and block.starts_paragraph,
        starts_item: i == 0 and block.is_item,
        is_in_item: block.is_item,
        item_number,
      })
    }
  }

  sentences
}

fn blocks_of(text: Str, lines: [Line]) -> List<Block> {
  var blocks = List<Block>()
  for i, line in lines {
    if line.text.is_empty() { continue }
    follows_gap = i == 0 or lines[i - 1].text.is_empty()
    marker = list_marker(lines, i)
    if not follows_gap and marker.is_empty() and runs_on(lines[i - 1], line) {
      blocks[blocks.size - 1].span.end = line.span.end
      continue
    }

    blocks.push(Block {
      span: Span { start: trimmed(text, line.span).start + marker.size, end: line.span.end },
      starts_paragraph: follows_gap or not marker.is_empty(),
      is_item: not marker.is_empty(),
      item_number: marker.trim_chars(ascii_set("(.)")).to_int(),
    })
  }

  blocks
}

// The bullet, number or letter that a line begins with, or "" if it has none.
fn list_marker(lines: [Line], i: Int) -> Text {
  marker = marker_of(lines[i].text) else return ""
  if marker.is_sure { return marker.text }
  neighbours = [
    lines[..i].last_where(it => not it.text.is_empty())?.text else "",
    lines[i + 1..].first_where(it => not it.text.is_empty())?.text else "",
  ]
  if neighbours.any(it => marker_of(it)?.is_sure == false) { marker.text } else { "" }
}

// "J. Smith" and "-Jo" may be names, so a marker like theirs needs another beside it.
data Marker { text: Text, is_sure: Bool }

fn marker_of(line: Str) -> Marker? {
  [first, second, ..] = line.first_bytes(8).char_list() else return none
  if bullets.has(first) or (dashes.has(first) and is_a_gap(second)) {
    return Marker { text: "{first}", is_sure: true }
  }

  if first == '-' and unicode.is_letter(second) { return Marker { text: "-", is_sure: false } }
  (text, rest) = unicode.split_prefix_where(line, char => not is_a_gap(char))
  if rest.is_empty() { return none }
  label = (try (text.trim_prefix("(").strip_suffix(")") else text.strip_suffix("."))).lower_ascii()
  if label.size <= 2 and label.parse_digits(10) is not none {
    return Marker { text, is_sure: true }
  }

  is_a_letter = numerals.has(label) or (label.size == 1 and label[0] is 'a'..='z')
  if is_a_letter { Marker { text, is_sure: text.ends_with(")") } } else { none }
}

fn is_a_gap(char: Char) -> Bool { char is ' ' | '\t' | '\u{a0}' }

fn runs_on(above: Line, line: Line) -> Bool {
  if above.is_quoted != line.is_quoted or line.text == ">" { return false }
  if header_name(above.text) is not none or header_name(line.text) is not none { return false }
  if above.text.ends_with(":") or is_greeting(above.text) { return false }
  words = line.text.trim_start_chars(ascii_set("> "))
  if above.text.size >= least_wrapped_width { return not sentence_openers.has(first_word(words)) }
  words.char_list().first() is some(first)
    and unicode.is_lower(first)
    and not question_openers.has(first_word(words))
}

fn is_greeting(line: Str) -> Bool {
  greetings.has(first_word(line).lower_ascii()) and line.words().list().size <= 3
}

fn first_word(line: Str) -> Text { unicode.split_prefix_where(line, unicode.is_letter).0 }

fn split_block(text: Str, block: Span) -> List<Span> {
  var spans = List<Span>(), start = block.start, at = block.start
  while at < block.end {
    if not stops.has(text[at]) {
      at += 1
      continue
    }

    end = text.bytes.skip(at, stops_and_closers)
    if ends_sentence(text[start..at], text[at..end], text[end..block.end]) {
      spans.push(trimmed(text, Span { start, end }))
      start = end
    }

    at = end
  }

  spans.push(trimmed(text, Span { start, end: block.end }))
  spans
}

fn ends_sentence(before: Str, stop: Str, after: Str) -> Bool {
  last_word = (before.last_bytes(200).split_in(spaces).last() else "").lower_ascii()
  if stop.has('?') or stop.has('!') {
    return not last_word.contains("://") or after.starts_with(" ")
  }

  upcoming = after.first_bytes(20).char_list()
  next = upcoming.first_where(char => not char.is_space() and char != '\u{a0}') else return true
  if next == upcoming[0] or abbreviations.has(last_word.trim_prefix("(")) { return false }
  if next.is_digit() or next == '#' { return not abbreviations_before_numbers.has(last_word) }
  if before.last_bytes(8).lower_ascii() == "order no" { return false }

  // People who write in lower case still end their sentences, but "5 p.m. today" goes on.
  not (unicode.is_lower(next) and (last_word.has('.') or last_word == "etc"))
}

fn trimmed(text: Str, span: Span) -> Span {
  whole = text[span.start..span.end]
  kept = unicode.trim(whole)
  start = span.start + (whole.find_bytes(kept) else panic("a text contains its trimmed self"))
  Span { start, end: start + kept.size }
}
