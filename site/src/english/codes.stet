// Finds order numbers, and other codes that could be one.
import ../text/phrases { Phrases }
import ../text/span { Span }
import ../text/words { Word }
import ./details { details_given, lead_up }
import ./values { amounts_in, is_inside, measures_in, times_in }

pub data Code {
  // Its letters and digits, so that "#AB-1234" and "ab1234" are the same.
  id: Text,
  span: Span,
  // Whether the sentence calls it an order number.
  is_named: Bool,
}

const sure_cues =
  Phrases(["order|orders number|numbers|no|nr|id|ref|reference|# [is|was|are] [:|-] [#]"])

const cues =
  Phrases(["order|orders|ref|reference [is|was] [:|-|,|(] [#]", "reference number [is] [:]", "#"])

const list_joints = Phrases([",|and|or|&"])

const ordering = Phrases([
  "i|we|you|can|could|please|will order",
  "like|want|need|wish|hoping|going|able to order",
])

const other_labels = Phrases([
  "tracking|return|returns|case|ticket|invoice|model|item|product|part|serial|sku|voucher|code [number|no|ref|reference] [is] [:] [#]",
])

pub fn codes_in(words: [Word]) -> List<Code> {
  if words.all(word => word.digit_count() == 0) { return [] }
  values = times_in(words) + amounts_in(words) + measures_in(words)
  details = details_given(words)
  var codes = List<Code>()
  for at, word in words {
    digits = word.digit_count()
    is_explained = is_inside(values, at)
      or details.any(detail => detail.span.overlaps(word.span))
      or follows(other_labels, words, at)
      or word.text.has('.')
    is_named = (digits > 0 and follows(sure_cues, words, at))
      or (digits >= (if is_explained { 4 } else { 2 }) and is_labelled(words, at))
      or (digits >= 3 and not is_explained and is_cued(words, at, codes))
    if is_named or (digits >= 4 and not is_explained and not is_year_or_quantity(word)) {
      codes.push(Code {
        id: word.text.replace("-", "").replace("/", ""),
        span: word.span,
        is_named,
      })
    }
  }

  codes
}

// Whether it's plain digits straight after "order" or "#".
fn is_labelled(words: [Word], at: Int) -> Bool {
  words[at].digit_count() == words[at].text.size
    and words.get(at - 1)?.text is some("order" | "#")
    and not follows(ordering, words, at)
    and not follows(other_labels, words, at)
}

fn is_cued(words: [Word], at: Int, earlier: [Code]) -> Bool {
  if follows(cues, words, at) { return not follows(ordering, words, at) }
  previous = earlier.last() else return false
  previous.is_named and list_joints.is_at(words, at - 1) and words[at - 2].span == previous.span
}

// Whether one of the phrases ends just before this word.
fn follows(phrases: Phrases, words: [Word], at: Int) -> Bool {
  before = lead_up(words, at, 5)
  for from in 0..before.size {
    if phrases.end_from(before, from) == before.size { return true }
  }

  false
}

fn is_year_or_quantity(word: Word) -> Bool {
  word.text.to_int() is some(1990..=2049) or word.text.has(',')
}
