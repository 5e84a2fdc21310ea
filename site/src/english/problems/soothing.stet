// Finds what a reply says about a problem short of putting it right: an apology, or a question
// back.
import ../../text/phrases { Phrases }
import ../../text/words { Word }
import ../details/details { is_asking }

pub const apologies = Phrases(["sorry|apologise|apologize|apology|apologies|regret|forgive|oops"])

pub const sympathy = Phrases([
  "understand|sympathise|sympathize|shame|pity|frustrating|frustration|disappointing|disappointment",
  "upsetting|annoying|awful|terrible|unacceptable|unfortunate|inconvenience",
  "should not|never have",
  "not good enough",
  "oh no|dear",
])

pub const excuses = Phrases([
  "because|busy|understaffed|staffed|backlog|strike|strikes|weather|glitch|error|mistake|fault|blame",
  "due|owing|down to",
  "must|may|might have",
  "happen|happens|happened",
  "our|the supplier|courier|system|warehouse ... has|have|had|was|were|let",
])

// Whether it's an apology, sympathy or an excuse.
pub fn soothes(words: [Word]) -> Bool {
  apologies.is_in(words) or sympathy.is_in(words) or makes_excuses(words)
}

pub fn soothes_before(words: [Word], at: Int) -> Bool {
  [apologies.first_in(words), sympathy.first_in(words), excuses.first_in(words)].any(
    it => it is some(found) and found.from < at
  )
}

pub fn makes_excuses(words: [Word]) -> Bool { excuses.is_in(words) }

const probing = Phrases([
  "which|what|where|when|how|describe|explain|detail|details|information|video|screenshot|statement",
  "more about",
  "tell me|us more",
  "a bit|little more",
  "confirm|check whether|if|that",
])

const closed_questions = Phrases(["is|are|was|were|does|do|did|has|have it|they|the|you|there|any"])

const arranging = Phrases([
  "like|prefer|want|think|decide|suit|suits|convenient|ok|okay|alright|else|happy",
  "how are you",
  "how|what about",
  "can i|we",
])

// Whether it asks for a fact, as "Which part is cracked?" does, and "Which day suits you?" doesn't.
pub fn asks_for_a_fact(words: [Word]) -> Bool {
  is_question = words.last()?.text == "?"
  ((is_question or is_asking(words)) and probing.is_in(words)
      or (is_question and closed_questions.begins(words)))
    and not arranging.is_in(words)
}
