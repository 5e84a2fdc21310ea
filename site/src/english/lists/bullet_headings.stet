// Reads a request that a list completes, such as "Please send me:"
import ../../text/phrases { Match, Phrases }
import ../../text/sentences { Sentence }
import ../../text/span { Span }
import ../../text/words { Word, span_of }
import ../details/details { details_given }
import ../requests/asks { asks_in }
import ./bullet_extents { Gist, gist_of }

// Each item goes between the words `before` and those `after`. `start` is that of its sentence.
pub type Heading { pub readonly start: Int, before: List<Word>, after: List<Word> }

const things = "[two|three|four|N] [items|things|products|parts]"

const pointers =
  Phrases(["the following|below {things}", "these {things}", "the items|things below"])

const open_ends = Phrases(["send [me|us]", "need|like|want"])
const favours = Phrases(["please [can|could] [you] :", "can|could|would you [please] :"])

// The request that the sentence ends with, if a list could complete it.
pub fn heading_in(sentence: Sentence) -> Heading? {
  all = sentence.words[..]
  ask = asks_in(all).last() else try favours.first_in(all)
  if ask.to < all.size { return none }
  words = all[ask.from..].filter(word => word.text is not (":" | "?"))
  has_colon = all[max(0, all.size - 2)..].any(word => word.text == ":")
  has_no_stop = span_of(all).end == sentence.span.end and open_ends.ends(all)
  gap = pointers.first_in(words)
    else try (if has_colon or has_no_stop {
      Match { from: words.size, to: words.size }
    } else {
      none
    })

  Heading { start: sentence.span.start, before: words[..gap.from], after: words[gap.to..] }
}

// The whole request for one item. The heading's words take up no room, so its span is the item's.
pub fn Heading.around(self, item: [Word]) -> List<Word> {
  span = span_of(item)
  moved_to(span.start, @before) + item + moved_to(span.end, @after)
}

pub fn Heading.gist(self) -> Gist { gist_of(@before + @after) }

fn moved_to(at: Int, words: [Word]) -> List<Word> {
  words.map(word => Word { ..word, span: Span { start: at, end: at } })
}

const other_headings = Phrases([
  "address [is|to|below|instead] :",
  "following|this|below address",
  "it|them|this|everything|order|parcel|please ... to|at|here :",
  "send|deliver|post|ship the|my|our|a ... to :",
  "ordered|bought|purchased [from] [you] [is|are|was|were] :",
  "because|since|as :",
  "reason|reasons|either :",
  "one of these|the",
  "which is|are|one|of|would|do|should",
])

const the_order = Phrases(["[my|our|the|this] order [number] [#] [N] [of|for] :"])
const before_extras = Phrases(["to|from|with|in|on|for|about|regarding"])

// Whether the list under this sentence is an address, what was bought, some reasons or a choice.
pub fn heads_another_list(sentence: [Word], items: [Sentence]) -> Bool {
  words = sentence[(asks_in(sentence).last()?.from else 0)..]
  if words.any(word => word.text is "questions" | "queries") { return false }
  other_headings.is_in(words)
    or the_order.all_in(words).any(it => not before_extras.is_at(words, it.from - 1))
    or items.any(item => details_given(item.words).any(given => {
      given.detail is :address | :postcode and given.span.start == item.words[0].span.start
    }))
}
