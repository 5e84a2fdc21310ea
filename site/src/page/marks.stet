// Which stretches of the email and the reply are highlighted, and how.
import ../answers/status { Status }
import ../email/email { Email }
import ../review/review { Review }
import ../text/quoting { lines_of }
import ../text/span { Span }

// The first three are in order, from the least done.
pub type Tone = open | deferred | answered | quoted | supplied | wrong

pub data Mark {
  span: Span,
  tone: Tone,
  // The requests that it belongs to.
  numbers: List<Int> = [],
}

// `accents` pick out a few words, and may lie inside `passages`.
pub data Marks { passages: List<Mark>, accents: List<Mark> }

pub data Piece { span: Span, mark: Mark? }

table tone_of(status: Status) -> Tone {
  :open     => :open
  :deferred => :deferred
  :answered => :answered
}

// `note` is what a colleague wrote above the email, if they forwarded it.
pub fn email_marks(email: Email, note: Str, review: Review) -> Marks {
  // A problem may lie inside a request, or share its words with another. Each thread still needs a
  // mark to start from.
  var requests = List<Mark>()
  for item in review.checklist() {
    mark = Mark { span: item.request.span, tone: tone_of(item.status), numbers: [item.number] }
    if edit requests.last() is some(last) {
      if last.span.start == mark.span.start {
        last.span.end = max(last.span.end, mark.span.end)
        last.numbers.push(item.number)
        if Int(mark.tone) < Int(last.tone) { last.tone = mark.tone }
        continue
      }

      last.span.end = min(last.span.end, mark.span.start)
    }

    requests.push(mark)
  }

  greyed = lines_of(note) + email.lines.filter(line => line.is_quoted)
  Marks {
    passages: requests + greyed.map(line => Mark { span: line.span, tone: :quoted }),
    accents: email.details.map(detail => Mark { span: detail.span, tone: :supplied }),
  }
}

pub fn reply_marks(review: Review) -> Marks {
  var passages = List<Mark>()
  accents = review.wrong_numbers.map(code => Mark { span: code.span, tone: :wrong })
    + review.needless_asks.map(it => Mark { span: it.asked.span, tone: :wrong })
  checklist = review.checklist().map(item => (item, item.evidence()))
  for statement in review.statements {
    // A promise shows as deferred even if there's no telling which request it's for.
    is_promise = statement.stance == :promises and not statement.is_in_signature
    var mark = Mark { span: statement.span, tone: if is_promise { :deferred } else { :open } }

    for (item, evidence) in checklist {
      link = evidence.first_where(it => it.statement.span == statement.span) else continue
      mark.numbers.push(item.number)
      effect = item.effect_of(link)
      if effect == :answered or mark.tone == :open { mark.tone = tone_of(effect) }
    }

    if mark.tone == :deferred or not mark.numbers.is_empty() { passages.push(mark) }
  }

  Marks { passages, accents }
}

// Cuts `whole` into pieces that follow one another exactly. Where marks overlap, the first wins.
pub fn pieces_of(whole: Span, marks: [Mark]) -> List<Piece> {
  var pieces = List<Piece>(), done = whole.start
  for mark in marks.filter(it => it.span.overlaps(whole)).sorted_by(it => it.span.start) {
    span = Span { start: max(done, mark.span.start), end: min(whole.end, mark.span.end) }
    if span.start >= span.end { continue }
    if done < span.start {
      pieces.push(Piece { span: Span { start: done, end: span.start }, mark: none })
    }

    pieces.push(Piece { span, mark })
    done = span.end
  }

  if done < whole.end {
    pieces.push(Piece { span: Span { start: done, end: whole.end }, mark: none })
  }

  pieces
}

test "the pieces cover the text exactly, however the marks lie" (size: u8, spans: List<(u8, u8)>) {
  marks = spans.map(((start, end)) => Mark { span: Span { start, end }, tone: :open })
  var done = 0
  for piece in pieces_of(Span { start: 0, end: size }, marks) {
    expect piece.span.start == done < piece.span.end
    done = piece.span.end
  }

  expect done == size
}
