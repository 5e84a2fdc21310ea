// Finds the pleas that need no card, since a problem's covers them. One that may be about anything
// else keeps its own.
import ../email/request { Request }
import ../english/problems/remarks { Remark, remarks_in }
import ../english/requests/pleas { is_a_plea }
import ../english/topics { topic_at, topics_of }
import ../text/phrases { Phrases }
import ../text/sentences { Sentence }
import ../text/span { Span }
import ../text/words { Word, span_of, words_of }
import ./problem { Problem }
import ./remedy_requests { stood_for_by }

const greetings = Phrases(["hi|hello|dear ... ,"])

// `told` has every telling of the `problems`, and `sentences` are the customer's own.
pub fn is_covered_plea(
  request: Request,
  requests: [Request],
  told: [Problem],
  problems: [Problem],
  sentences: [Sentence],
) -> Bool {
  claim if result {
    pleads_about(request.words, problems)
      and any telling in told { telling.span.end <= request.span.start }
  }

  last = told.last_where(it => it.span.end <= request.span.start) else return false

  // "Please fix this" asks for a repair, if something is broken.
  if not pleads_about(request.words, problems)
      or not stood_for_by(request, problems, requests, sentences).is_empty() {
    return false
  }

  between = Span { start: last.span.end, end: request.span.start }
  sentences
    .filter(
      sentence => sentence.span.overlaps(between)
        and greetings.end_from(sentence.words, 0) != sentence.words.size
    )
    .flat_map(sentence => remarks_in(sentence.words))
    .filter(remark => span_of(remark.words).overlaps(between))
    .all(remark => match requests.first_where(it => it.span.overlaps(span_of(remark.words))) {
      some(other) => pleads_about(other.words, problems)
        or not stood_for_by(other, problems, requests, sentences).is_empty()
      none => keeps_to(last, remark)
    })
}

// It may name their goods, as "What can you do about the vase?" does.
pub fn pleads_about(words: [Word], problems: [Problem]) -> Bool {
  terms = problems.flat_map(it => it.terms())
  is_a_plea(words.filter(word => not (topic_at([word], 0).0 is some(topic) and terms.has(topic))))
}

const pointing_back = Phrases(["it|this|they|them"])
const troubles = Phrases(["can|could not", "unable"])

const trappings = topics_of(words_of("""
  photo picture attach attached enclosed box packaging number reference disappointed disappointing
  unhappy upset annoyed frustrated frustrating enough
  """))

// Whether it goes on about this problem, as "It was a present" and "I've attached a photo" do.
fn keeps_to(problem: Problem, remark: Remark) -> Bool {
  topics = topics_of(remark.words)
  remark.mood == :pleads
    or pointing_back.is_in(remark.words)
    or topics.any(topic => problem.terms().has(topic) or trappings.has(topic))
    or (topics.is_empty() and not troubles.is_in(remark.words))
}

const helping = Phrases(["help|advise|assist"])

// The first "Please help", which is otherwise never read as a request.
pub fn cry_for_help(email: Str, sentences: [Sentence]) -> Request? {
  for at, sentence in sentences {
    if not helping.is_in(sentence.words) { continue }
    remark = remarks_in(sentence.words)
        .first_where(it => it.mood == :pleads and helping.is_in(it.words))
      else continue
    before: List<Word> = if remark.place.from > 0 {
      sentence.words[..remark.place.from]
    } else if sentence.starts_paragraph {
      []
    } else {
      sentences.get(at - 1)?.words else []
    }

    return Request(email, sentence.span.start, remark.words, before)
  }

  none
}
