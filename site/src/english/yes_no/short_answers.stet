// Finds a yes or no that has neither word in it, such as "Not yet" or "We do!"
import ../../text/phrases { Phrases }
import ../../text/words { Word }
import ../helping_verbs { auxiliaries, auxiliary }

// `size` counts its words, and `echo` is the verb that it repeats from the question.
pub data ShortAnswer { size: Int, echo: Text? = none }

const regret = "[no|sadly|unfortunately] [,]"

const denials = Phrases([
  "{regret} not [just|quite|as] yet",
  "{regret} not at|for the moment|minute",
  "{regret} not at present|all",
  "{regret} not at this time",
  "{regret} not any more|longer",
  "{regret} not [right|just|for] now",
  "{regret} not anymore|currently|presently|really",
  "no longer",
])

const echoes = Phrases([
  "i|we|it|they|you|there [sure] {auxiliary} [not] [indeed|yet|anymore]",
  "i|we|it|they {auxiliary} not at the moment",
  "i|we|it|they {auxiliary} not any more",
])

// With anything else after it, it's only the start of "Not yet sure" or "We do apologise".
const pauses = Phrases([",|-|;|and|but|sorry|though|no"])

// As in "We do, however, charge for it".
const interruptions =
  Phrases([", however|though|sadly|unfortunately ,", ", of course ,", ", as|if|i ... ,"])

// The short answer that these words open with. They run to the end of their sentence.
pub fn short_answer_in(words: [Word]) -> ShortAnswer? {
  answer = if denials.end_from(words, 0) is some(size) {
    ShortAnswer { size }
  } else {
    size = try echoes.end_from(words, 0)
    if interruptions.is_at(words, size) { return none }
    ShortAnswer { size, echo: words[(try auxiliaries.first_in(words)).from].text }
  }

  if answer.size == words.size or pauses.is_at(words, answer.size) { answer } else { none }
}

pub fn is_short_answer(words: [Word]) -> Bool { short_answer_in(words)?.size == words.size }

fn is_being(verb: Str) -> Bool { verb is "am" | "is" | "are" | "was" | "were" }

// "We do" is no answer to "Is it oak?", nor "It is" to "Do you ship to Ireland?"
pub fn ShortAnswer.suits(self, question: [Word]) -> Bool {
  echo = @echo else return true
  verbs = auxiliaries.all_in(question).map(it => question[it.from].text)
  verbs.is_empty() or verbs.any(verb => is_being(verb) == is_being(echo))
}
