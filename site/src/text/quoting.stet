// Tells the lines that someone wrote in this mail from the older mail that it quotes.
import unicode
import ./span { Span }
import ./words { word_set }

// `text` has no spaces at either end, though `span` is the whole line.
pub data Line { span: Span, text: Text, is_quoted: Bool = false }

const header_names = word_set("from to cc bcc sent date subject reply-to")

const forward_titles = ["forwarded message", "begin forwarded message"]
const reply_titles = ["original message", "original email", "reply message"]

const divider_trim = ascii_set("-_=*: ")
const stops = ascii_set(".?!,")
const weekdays = word_set("Mon Tue Wed Thu Fri Sat Sun")

pub fn lines_of(text: Str) -> List<Line> {
  claim are_lines_of(result, text)

  // A line is marked if it begins with ">", or is at or below a divider.
  claim every i, line in result {
    if line.text.starts_with(">") or any above in 0..=i { is_divider(result[above].text) } {
      line.is_quoted
    }
  }

  // The writer's own lines stay unmarked, even below or between lines that are quoted with ">".
  claim every i, line in result {
    if is_plainly_own(result, i) { not line.is_quoted }
  }

  lines = split_lines(text)
  marked = mark_quoted(lines)
  prove every i in 0..lines.size {
    if is_plainly_own(marked, i) { not is_older_mail(lines, i) }
  } by {
    own_is_not_older(lines, marked, i)
  }

  marked
}

// They run from the start of the text to its end, and are cut at each line feed and nowhere else.
// So no writing is lost, and each line's span lies on its own words.
spec fn are_lines_of(lines: [Line], text: Str) -> Bool {
  lines.size > 0 and lines[lines.size - 1].span.end == text.size and are_first_lines_of(lines, text)
}

spec fn are_first_lines_of(lines: [Line], text: Str) -> Bool {
  every i, line in lines {
    line.span.start == (if i == 0 { 0 } else { lines[i - 1].span.end + 1 })
      and is_line_of(line, text)
  }
}

spec fn is_line_of(line: Line, text: Str) -> Bool {
  (start, end) = (line.span.start, line.span.end)
  0 <= start <= end <= text.size
    and (end == text.size or text[end] == '\n')
    and not text.bytes[start..end].has('\n')
    and text.bytes[start..end].utf8() is some(whole)
    and line.text == unicode.trim(whole)
}

fn split_lines(text: Str) -> List<Line> {
  claim are_lines_of(result, text)

  var lines = List<Line>(), start = 0
  for line in text.split('\n') {
    invariant are_first_lines_of(lines, text)
    invariant start == (if lines.is_empty() { 0 } else { lines[lines.size - 1].span.end + 1 })
    invariant _rest.remaining()
      == (if start > text.size { [] } else { text.bytes[start..].parts('\n') })

    lines.push(Line { span: Span { start, end: start + line.size }, text: unicode.trim(line) })
    start += line.size + 1
  }

  lines
}

fn mark_quoted(lines: [Line]) -> List<Line> {
  claim result.size == lines.size
  claim every i in 0..lines.size {
    result[i].span == lines[i].span and result[i].text == lines[i].text
  }

  // Just these are marked: a line with ">", "On Monday, Sam wrote:", and older mail that has no
  // ">".
  claim every i in 0..lines.size { result[i].is_quoted == is_older_mail(lines, i) }

  var marked = List<Line>(), in_history = false
  for i, line in lines {
    invariant in_history == is_history_above(lines, i)

    in_history = in_history or is_divider(line.text) or starts_unmarked_history(lines, i)
    is_quoted = in_history or line.text.starts_with(">") or attribution_end(lines, i) is not none
    marked.push(Line { ..line, is_quoted })
  }

  marked
}

spec fn is_older_mail(lines: [Line], at: Int) -> Bool {
  require 0 <= at < lines.size

  lines[at].text.starts_with(">")
    or attribution_end(lines, at) is not none
    or is_history_above(lines, at + 1)
}

spec fn is_history_above(lines: [Line], end: Int) -> Bool {
  require end <= lines.size

  any above in 0..end {
    is_divider(lines[above].text) or starts_unmarked_history(lines, above)
  }
}

// Marking changes no text, so a line that looks like the writer's own afterwards did so before.
proof fn own_is_not_older(lines: [Line], marked: [Line], at: Int) {
  require 0 <= at < lines.size == marked.size and is_plainly_own(marked, at)
  require every i in 0..lines.size { marked[i].text == lines[i].text }
  claim not is_older_mail(lines, at)
}

// It has no ">", isn't part of "… wrote:", and has nothing above it that opens older mail.
spec fn is_plainly_own(lines: [Line], at: Int) -> Bool {
  require 0 <= at < lines.size

  not lines[at].text.starts_with(">")
    and not may_attribute(lines, at, at + 1)
    and not may_attribute(lines, at, at + 2)
    and every above in 0..=at { not could_open_history(lines, above) }
}

// Whether these are one line that has "wrote" and ends with a colon or a rule, or two that begin
// with "On" and end so.
spec fn may_attribute(lines: [Line], from: Int, to: Int) -> Bool {
  0 <= from < to <= lines.size
    and lines[to - 1].text.contains("wrote")
    and (lines[to - 1].text.ends_with(":") or lines[to - 1].text.ends_with("--"))
    and (to == from + 1 or (to == from + 2 and lines[from].text.starts_with("On ")))
}

// The only lines that may hide all that's below them.
spec fn could_open_history(lines: [Line], at: Int) -> Bool {
  require 0 <= at < lines.size

  if is_divider(lines[at].text) { return true }
  if lines[at].text.starts_with(">") { return false }
  header_name(lines[at].text) == "from"
    or (may_attribute(lines, at, at + 1) and not is_quote_next(lines, at + 1))
    or (may_attribute(lines, at, at + 2) and not is_quote_next(lines, at + 2))
}

spec fn is_quote_next(lines: [Line], from: Int) -> Bool {
  require 0 <= from

  any next in from..lines.size {
    lines[next].text.starts_with(">") and every blank in from..next { lines[blank].text.is_empty() }
  }
}

fn is_divider(line: Str) -> Bool {
  // No question is taken for one.
  claim if result { not line.has('?') }

  title = divider_title(line) else return false
  forward_titles.any(known => known == title) or reply_titles.any(known => known == title)
}

// The first line such as "--- Forwarded message ---".
pub fn forward_line(text: Str) -> Span? {
  claim (result is none) == every line in split_lines(text) { not opens_forward(line.text) }
  claim if result is some(span) {
    0 <= span.start <= span.end <= text.size and any at, line in split_lines(text) {
      line.span == span
        and opens_forward(line.text)
        and every above in 0..at { not opens_forward(split_lines(text)[above].text) }
    }
  }

  split_lines(text).first_where(line => opens_forward(line.text))?.span
}

fn opens_forward(line: Str) -> Bool {
  // Read from the top, all that's below it is older mail.
  claim if result { is_divider(line) }

  divider_title(line) is some(title) and forward_titles.any(known => known == title)
}

// What the line would be called if it were a divider, which a question never is.
fn divider_title(line: Str) -> Text? {
  if line.has('?') { return none }

  // Some phones run the headers on after it.
  var ruled = Text(line.cut_text("--From:").0)
  for dash in ["‐", "–", "—"] { ruled = ruled.replace(dash, "-") }
  ruled.trim_chars(divider_trim).lower_ascii()
}

// Some mailers put no ">" before the older mail, which then runs to the end.
fn starts_unmarked_history(lines: [Line], at: Int) -> Bool {
  claim if result { 0 <= at < lines.size and could_open_history(lines, at) }

  if lines[at].text.starts_with(">") { return false }
  if attribution_end(lines, at) is some(end) {
    next = lines[end..].first_where(line => not line.text.is_empty()) else return true
    return not next.text.starts_with(">")
  }

  header_name(lines[at].text) == "from" and are_older_headers(lines, at)
}

// `from` is the position of a "From:" line. Headers that have no writing above them are this mail's
// own, and so are a contact form's few, under a title.
fn are_older_headers(lines: [Line], from: Int) -> Bool {
  ahead = lines[from + 1..min(from + 5, lines.size)].filter_map(line => header_name(line.text))
  names = ahead[..(ahead.find("from") else ahead.size)]
  if names.has("sent") or (names.has("subject") and (names.has("date") or names.has("to"))) {
    return lines[..from].any(line => is_writing(line.text))
  }

  // A gift tag has a "From:" and a "Date:" too.
  (names.has("subject") or (names.has("date") and lines[from].text.has('@')))
    and lines[..from].any(line => is_writing(line.text) and line.text.find_in(stops) is not none)
}

// A name such as "Return-Path" is taken for a header too.
fn is_writing(line: Str) -> Bool {
  (name, rest) = line.cut(':')
  is_header =
    header_name(line) is not none or (rest is not none and name.has('-') and not name.has(' '))
  not (line.is_empty() or is_header)
}

// If this line is part of "On Monday, Sam wrote:", which may be wrapped, gives the line after that.
fn attribution_end(lines: [Line], at: Int) -> Int? {
  claim if result is some(end) {
    0 <= at < end <= lines.size and may_attribute(lines, at, end)
  }

  line = lines[at].text
  if ends_attribution(line) {
    is_wrapped = at > 0 and begins_wrapped_attribution(lines[at - 1].text)
    is_by_mailer = opens_with_date(line) or line.has('@') or is_ruled(line) or ends_with_date(line)
    return if is_by_mailer or is_wrapped { at + 1 } else { none }
  }

  next = try lines.get(at + 1)
  if begins_wrapped_attribution(line)
      and ends_attribution(next.text)
      and not next.text.starts_with("On ") {
    at + 2
  } else {
    none
  }
}

fn begins_wrapped_attribution(line: Str) -> Bool {
  line.starts_with("On ") and has_digit(line) and not line.has('?')
}

// As "On Monday, Sam wrote:" does, but not "On the card my mum wrote:".
fn opens_with_date(line: Str) -> Bool {
  rest = line.strip_prefix("On ") else return false
  has_digit(rest) or weekdays.has(rest.first_bytes(3))
}

// "On 4 May you wrote:" is the writer's own sentence, since a mailer would give the time.
fn ends_attribution(line: Str) -> Bool {
  claim if result {
    line.contains("wrote") and (line.ends_with(":") or line.ends_with("--"))
  }

  if not line.contains("wrote") { return false }
  if is_ruled(line) { return true }
  is_own_voice = ["i", "we", "you"].any(who => " {line.lower_ascii()}".contains(" {who} wrote"))
  line.ends_with(":")
    and (line.trim_chars(divider_trim).ends_with("wrote") or ends_with_date(line))
    and (line.count(":") > 1 or not is_own_voice)
}

// As "---- Sam wrote ----" is.
fn is_ruled(line: Str) -> Bool { line.starts_with("--") and line.ends_with("--") }

// As "Sam wrote on 4 Jan 2027:" does. It takes a year, since "Mum wrote on 2 cards:" doesn't.
fn ends_with_date(line: Str) -> Bool {
  line.cut_text(" wrote on ").1 is some(date) and date.bytes.count(byte => byte.is_digit()) > 4
}

fn has_digit(line: Str) -> Bool { line.bytes.any(byte => byte.is_digit()) }

// "subject" for a line such as "Subject: My order".
pub fn header_name(line: Str) -> Text? {
  claim if result is some(name) {
    line.trim_prefix("*").trim_prefix("*").lower_ascii().starts_with(name + ":")
  }

  (name, some(_)) = line.cut(':') else return none
  plain_name = name.trim_prefix("*").trim_prefix("*").lower_ascii()
  if header_names.has(plain_name) { plain_name } else { none }
}

pub fn touches_quoted(lines: [Line], span: Span) -> Bool {
  lines.any(line => line.is_quoted and line.span.overlaps(span))
}
