// Tells the lines that someone wrote in this mail from the older mail that it quotes.
import unicode
import ./span { Span }
import ./words { word_set }

// `text` has no spaces at either end, though `span` is the whole line.
pub data Line { span: Span, text: Text, is_quoted: Bool = false }

const header_names = word_set("from to cc bcc sent date subject reply-to")

const divider_titles = [
  "original message",
  "forwarded message",
  "begin forwarded message",
  "reply message",
]

const divider_trim = ascii_set("-_=*: ")

pub fn lines_of(text: Str) -> List<Line> {
  claim are_lines_of(result, text)

  mark_quoted(split_lines(text))
}

// They run from the start of the text to its end, and are cut at each line feed and nowhere else.
// So no writing is lost, and each line's span lies on its own words.
spec fn are_lines_of(lines: [Line], text: Str) -> Bool {
  lines.size > 0 and lines[lines.size - 1].span.end == text.size and are_first_lines_of(lines, text)
}

spec fn are_first_lines_of(lines: [Line], text: Str) -> Bool {
  every i, line in lines {
    line.span.start == (if i == 0 { 0 } else { lines[i - 1].span.end + 1 })
      and is_line_of(line, text)
  }
}

spec fn is_line_of(line: Line, text: Str) -> Bool {
  (start, end) = (line.span.start, line.span.end)
  0 <= start <= end <= text.size
    and (end == text.size or text[end] == '\n')
    and not text.bytes[start..end].has('\n')
    and text.bytes[start..end].utf8() is some(whole)
    and line.text == unicode.trim(whole)
}

fn split_lines(text: Str) -> List<Line> {
  claim are_lines_of(result, text)

  var lines = List<Line>(), start = 0
  for line in text.split('\n') {
    invariant are_first_lines_of(lines, text)
    invariant start == (if lines.is_empty() { 0 } else { lines[lines.size - 1].span.end + 1 })
    invariant 0 <= start <= text.size + 1
    invariant _rest.remaining()
      == (if start > text.size { [] } else { text.bytes[start..].parts('\n') })

    lines.push(Line { span: Span { start, end: start + line.size }, text: unicode.trim(line) })
    start += line.size + 1
  }

  lines
}

fn mark_quoted(lines: [Line]) -> List<Line> {
  claim result.size == lines.size
  claim every i in 0..lines.size {
    result[i].span == lines[i].span and result[i].text == lines[i].text
  }

  // A line that begins with ">" is quoted, wherever it stands.
  claim every i in 0..lines.size {
    if lines[i].text.starts_with(">") { result[i].is_quoted }
  }

  // So is everything from a divider such as "Original Message" down.
  claim every i in 0..lines.size {
    every above in 0..=i {
      if is_divider(lines[above].text) { result[i].is_quoted }
    }
  }

  var marked = List<Line>(), in_history = false
  for i, line in lines {
    in_history = in_history or is_divider(line.text) or starts_unmarked_history(lines, i)
    is_quoted = in_history or line.text.starts_with(">") or attribution_end(lines, i) is not none
    marked.push(Line { ..line, is_quoted })
  }

  marked
}

fn is_divider(line: Str) -> Bool {
  title = line.trim_chars(divider_trim).lower_ascii()
  divider_titles.any(known => known == title)
}

// Some mailers put no ">" before the older mail, which then runs to the end.
fn starts_unmarked_history(lines: [Line], at: Int) -> Bool {
  if attribution_end(lines, at) is some(end) {
    next = lines[end..].first_where(line => not line.text.is_empty()) else return true
    return not next.text.starts_with(">")
  }

  // Headers that have no writing above them are this mail's own.
  header_name(lines[at].text) == "from"
    and lines[at + 1..min(at + 5, lines.size)].any(
      line => header_name(line.text) is some("sent" | "date" | "subject")
    )
    and lines[..at].any(line => not line.text.is_empty() and header_name(line.text) is none)
}

// If this line is part of "On Monday, Sam wrote:", which may be wrapped, gives the line after that.
fn attribution_end(lines: [Line], at: Int) -> Int? {
  line = lines[at].text
  if ends_attribution(line) {
    is_wrapped = at > 0 and begins_wrapped_attribution(lines[at - 1].text)
    return if line.starts_with("On ") or line.has('@') or is_wrapped { at + 1 } else { none }
  }

  next = try lines.get(at + 1)
  if begins_wrapped_attribution(line)
      and ends_attribution(next.text)
      and not next.text.starts_with("On ") {
    at + 2
  } else {
    none
  }
}

fn begins_wrapped_attribution(line: Str) -> Bool {
  line.starts_with("On ") and has_digit(line) and not line.has('?')
}

// "On Monday you wrote:" is the writer's own sentence, since a mailer would give the date.
fn ends_attribution(line: Str) -> Bool {
  is_own_voice = line.ends_with(" you wrote:") or line.ends_with(" I wrote:")
  line.ends_with("wrote:") and (has_digit(line) or not is_own_voice)
}

fn has_digit(line: Str) -> Bool { line.bytes.any(byte => byte.is_digit()) }

// "subject" for a line such as "Subject: My order".
pub fn header_name(line: Str) -> Text? {
  (name, some(_)) = line.cut(':') else return none
  plain_name = name.trim_prefix("*").lower_ascii()
  if header_names.has(plain_name) { plain_name } else { none }
}

pub fn touches_quoted(lines: [Line], span: Span) -> Bool {
  lines.any(line => line.is_quoted and line.span.overlaps(span))
}
