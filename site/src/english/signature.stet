// Tells a reply's signature from the rest of it.
import unicode
import ../text/phrases { Phrases }
import ../text/quoting { Line }
import ../text/sentences { sentences_of }
import ../text/span { Span }
import ../text/words { Word, word_set, words_of }
import ./stance { is_clause }
import ./topics { topic_at }
import ./values { amounts_in, times_in }

// A stretch of a reply. A line is cut in two if a signature begins or ends within it.
pub data Part { lines: List<Line>, is_signature: Bool }

// A sentence, or as much of it as is on one line.
data Piece {
  start: Int,
  text: Text,
  words: List<Word>,
  is_quoted: Bool,
  is_whole_line: Bool,
  follows_gap: Bool,
}

const sign_offs = Phrases([
  "[many] [thanks] [and|&|with] [very] [kind|kindest|best|warm|warmest] regards|rgds",
  "[many] [thanks] [and|&|with] [very] best|warm|warmest|kind wishes",
  "[yours] sincerely|faithfully [yours]",
  "yours truly",
  "all the [very] best",
])

// These may end a reply, but may also come earlier in it.
const thanks = Phrases([
  "[with] [many] thanks [so|very] [much] [again]",
  "thank you [so|very] [much] [again]",
  "cheers|best|yours|warmly",
  "take care",
  "speak|talk soon",
])

const greetings = Phrases(["hi|hiya|hello|hey|dear", "[good] morning|afternoon|evening"])
const postscripts = Phrases(["[p] p s [:|-]", "ps|pps [:|-]"])
const small_words = word_set("the at from and of team service services support x")
const stops = ascii_set(".!?")

// Mailers put this line above a signature.
const signature_rule = "--"

// A signature runs from the sign-off to the end, apart from the paragraph of a P.S., and the one
// under a quoted line.
pub fn parts_of(reply: Str, lines: [Line]) -> List<Part> {
  pieces = pieces_of(reply, lines)
  last_sign_off = pieces.find_last_where(
    piece => is_sign_off(piece) or (is_thanks(piece) and not is_finished(piece))
  ) else 0
  var parts = List<Part>(), start = 0, is_signed = false, in_signature = false
  for at, piece in pieces {
    is_signature = if piece.is_quoted or postscripts.begins(piece.words) {
      false
    } else {
      in_signature
        or begins_signature(pieces, at, last_sign_off)
        or (is_signed and resumes_signature(piece, pieces[at - 1]))
    }

    if is_signature != in_signature {
      parts.push(part(reply, lines, Span { start, end: piece.start }, in_signature))
      (start, is_signed, in_signature) = (piece.start, true, is_signature)
    }
  }

  parts + [part(reply, lines, Span { start, end: reply.size }, in_signature)]
}

fn part(reply: Str, lines: [Line], within: Span, is_signature: Bool) -> Part {
  cut_lines = lines.filter(line => line.span.overlaps(within)).map(line => {
    span = Span { start: max(line.span.start, within.start), end: min(line.span.end, within.end) }
    Line { span, text: unicode.trim(span.cut_from(reply)), is_quoted: line.is_quoted }
  })

  Part { lines: cut_lines, is_signature }
}

fn pieces_of(reply: Str, lines: [Line]) -> List<Piece> {
  var pieces = List<Piece>()
  for at, line in lines {
    var found = sentences_of(reply, [line]).map(sentence => (sentence.span, sentence.words))
    if line.text == signature_rule { found.push((line.span, [])) }
    for i, (span, words) in found {
      text = unicode.trim(reply[span.start..span.end])
      pieces.push(Piece {
        start: span.start,
        text,
        words,
        is_quoted: line.is_quoted,
        is_whole_line: text == line.text,
        follows_gap: i == 0 and at > 0 and lines[at - 1].text.is_empty(),
      })
    }
  }

  pieces
}

// A P.S. or a quoted question's answer ends with its paragraph, or at a line that isn't a sentence.
fn resumes_signature(piece: Piece, above: Piece) -> Bool {
  if above.is_quoted or postscripts.ends(above.words) { return false }
  piece.follows_gap
    or (piece.is_whole_line
      and is_finished(above)
      and not is_finished(piece)
      and not is_clause(piece.words))
}

fn begins_signature(pieces: [Piece], at: Int, last_sign_off: Int) -> Bool {
  piece = pieces[at]
  if is_sign_off(piece) { return true }
  is_signed_later = at < last_sign_off
  if not is_thanks(piece) { return not is_signed_later and is_bare_name(pieces, at) }
  is_opening = pieces[..at].all(is_greeting) or pieces[at - 1].is_quoted
  next = pieces.get(at + 1) else return true
  not ((is_opening or is_signed_later or not piece.is_whole_line) and carries_on(piece, next))
}

fn is_greeting(piece: Piece) -> Bool {
  greetings.begins(piece.words) or thanks.begins(piece.words) or is_name(piece.words)
}

fn is_sign_off(piece: Piece) -> Bool {
  if piece.is_quoted { return false }
  end = sign_offs.end_from(piece.words, 0) else return piece.text == signature_rule
  end == piece.words.size or piece.words[end].is_sign() or is_name(piece.words[end..])
}

// A name may follow it, as in "Thanks, Sam", but not a sentence, as in "Thanks Jo, it's here".
fn is_thanks(piece: Piece) -> Bool {
  if piece.is_quoted { return false }
  end = thanks.end_from(piece.words, 0) else return false
  rest = piece.words[end..].filter(word => not word.is_sign())
  rest.is_empty()
    or is_name(rest)
    or (is_name(rest[..1]) and not is_finished(piece) and not is_clause(rest))
}

// A name on its own line, unless it's part of a list or an address, or answers a quoted question.
fn is_bare_name(pieces: [Piece], at: Int) -> Bool {
  piece = pieces[at]
  if not piece.is_whole_line or is_punctuated(piece) or not is_name(piece.words) { return false }

  // At the very top, one name alone is the customer's.
  above = pieces.get(at - 1) else return pieces.get(1) is some(next) and is_name(next.words)
  if above.is_quoted or above.text.ends_with(":") { return false }
  piece.follows_gap
    or is_finished(above)
    or not (is_name(above.words) or above.words.any(word => word.digit_count() > 0))
}

// Whether more of the reply follows. After "Thanks," only a whole sentence counts, and after
// "Thanks, Sam" nothing does.
fn carries_on(piece: Piece, next: Piece) -> Bool {
  if is_name(next.words) { return false }
  is_sentence = is_finished(next) or next.is_quoted
  if piece.text.has(',') { return is_punctuated(piece) and is_sentence }
  is_sentence or not is_name(words_of(next.text.split_in(ascii_set("|,"))[0]))
}

fn is_punctuated(piece: Piece) -> Bool {
  is_finished(piece) or piece.text.ends_with(",") or piece.text.ends_with(":")
}

fn is_finished(piece: Piece) -> Bool { stops.has(piece.text[piece.text.size - 1]) }

// A few words with capitals, which aren't a heading such as "Delivery" or an answer such as "Yes".
fn is_name(words: [Word]) -> Bool {
  main = words.filter(word => not word.is_sign() and not small_words.has(word.text))
  1 <= main.size <= 6
    and not greetings.begins(main)
    and main.all(word => word.capitals > 0 and word.digit_count() == 0)
    and (topic_at(main, 0).0 is some(:word(_)) or main[0].text is "will" | "may" | "hope")
    and times_in(main).is_empty()
    and amounts_in(main).is_empty()
}
