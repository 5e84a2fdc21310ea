// Reads the name of a deadline, a party or the like, and finds a question about when one is.
import ../../text/phrases { Phrases }
import ../../text/words { Word, words_of }
import ../goods/things { Thing }
import ../helping_verbs { auxiliary }
import ../topics { topics_of }

pub const occasion = "deadline|birthday|wedding|party|anniversary|event|trip|flight"

pub const occasion_nouns = Phrases([occasion])

pub data Occasion { name: Thing, is_customers: Bool }

// The reply's "your party" is the customer's own, so it isn't the shop's that they asked about.
pub fn Occasion.could_be(self, asked: Occasion) -> Bool {
  @name.could_be(asked.name) and (asked.is_customers or not @is_customers)
}

const longest_name = 4

const determiner = "the|a|an|my|our|your|his|her|their|this|that|any"

const before_names = Phrases([
  determiner,
  "{auxiliary}|for|to|of|by|before|after|at|in|on|with|until|and|as|me|us|i|we|you|it|,",
])

// Where the name starts that ends with this noun.
fn start_of_name(words: [Word], noun: Int) -> Int {
  var start = noun
  while start > max(0, noun - longest_name) and not before_names.is_at(words, start - 1) {
    start -= 1
  }

  start
}

// These don't tell one deadline from another.
const vague = topics_of(words_of("final last ordering official"))

// `owners` are the words that make it the customer's, and `purpose` is what it's said to be for.
fn occasion_at(words: [Word], noun: Int, owners: Phrases, purpose: [Word] = []) -> Occasion {
  start = start_of_name(words, noun)
  Occasion {
    name: Thing {
      noun: :word(words[noun].text),
      qualities: topics_of(words[start..noun] + purpose).filter(it => not vague.has(it)),
    },
    is_customers: owners.is_at(words, start - 1),
  }
}

const second_person = Phrases(["your|his|her|their"])
const first_person = Phrases(["my|our"])

// The occasion in a reply whose noun is at this position.
pub fn occasion_told_at(words: [Word], noun: Int) -> Occasion {
  occasion_at(words, noun, second_person)
}

// With any other word before its name, the question is about something else.
const asking = Phrases([
  "when|what|which|date|day|time|exactly|{auxiliary}|there|the|a|an|any|my|our|your|this|that",
  "please|kindly|i|we|you|me|us|tell|let|know|confirm|remind|give|like|need|want|wondering|idea",
  "having|holding|hosting|to|if|:",
  "date|day|time of|for",
  "how soon|long [is] [it] [until|till]",
])

// "Will my deadline be met?" is about the goods.
const closed_questions = Phrases(["{auxiliary} the|my|our|your|this|that"])
const determiners = Phrases([determiner])

// With any other word after it, it only describes a thing, as in "my birthday cake".
const after_names = Phrases([
  "?|,|-|(|for|to|on|in|at|if|this|next|please|date|is|was|will|be|being|held|going|exactly|again",
  "start|starts|begin|begins|happen|happening|take|taking",
])

const only_it = Phrases(["it [be] [exactly] ?"])
const introductions = Phrases(["is|having|holding|hosting|have|about|saw a|an|your|the"])

// The occasion that a question asks the date of. `before` is the sentence before it.
pub fn occasion_asked_about(question: [Word], before: [Word]) -> Occasion? {
  lead_in = asking.skip(question, 0)
  if only_it.is_at(question, lead_in) {
    noun = try occasion_nouns.all_in(before).last()?.from
    is_introduced = introductions.is_at(before, start_of_name(before, noun) - 2)
    return if is_introduced and ends_name(before, noun) {
      occasion_at(before, noun, first_person)
    } else {
      none
    }
  }

  noun = try occasion_nouns.all_in(question).first_where(it => ends_name(question, it.from))?.from
  start = start_of_name(question, noun)
  is_subject = start <= lead_in and (start == noun or determiners.is_at(question, start - 1))
  if not is_subject or closed_questions.begins(question) { return none }
  is_for_something = question.get(noun + 1)?.text is some("for" | "to")
  occasion_at(
    question,
    noun,
    first_person,
    if is_for_something { question[noun + 1..] } else { [] },
  )
}

fn ends_name(words: [Word], noun: Int) -> Bool {
  noun + 1 == words.size or after_names.is_at(words, noun + 1)
}
