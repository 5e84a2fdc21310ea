// Reads the short yes or no that may open an answer, as in "Yes, and it will arrive on Friday".
import ../../email/need { Need }
import ../../text/phrases { Phrases }
import ../../text/words { Word }
import ../goods/dimensions { dimensions_named }
import ../goods/whereabouts { located_in, places }
import ../requests/needs { names_need }
import ../stance { is_promise }
import ../topics { topics_of }
import ../values { amounts_in, figures_in, times_in }
import ./short_answers { is_short_answer }
import ./verdicts { empty_words, verdicts }
import ./vocabulary { a_no, a_yes, assurance, consent }

// "Absolutely" and "definitely" are left out, since they're more than politeness.
const pleasantries = Phrases([
  "of course",
  "[that|it] [is] no|not [a] problem|trouble|bother|worries [at] [all]",
  "sure thing",
  "happy to",
  "certainly|{consent}|thanks|,",
])

// Whether it's a yes or a no and nothing more, and isn't one that may be only politeness.
pub fn is_short_verdict(clause: [Word]) -> Bool {
  words = without_name(clause)
  is_short_answer(words)
    or (names_nothing(words) and verdicts.is_in(words) and pleasantries.skip(words, 0) < words.size)
}

fn without_name(words: [Word]) -> [Word] {
  is_named = words.get(words.size - 2)?.text == ","
    and words[words.size - 1].capitals == 1
    and not verdicts.is_at(words, words.size - 1)
  if is_named { words[..words.size - 2] } else { words }
}

// What `empty_words` lacks of a short yes or no.
const interjections = Phrases(["yep|nope|right|correct|,|-", "for you"])

fn names_nothing(words: [Word]) -> Bool {
  var at = 0
  while (empty_words.end_from(words, at) else interjections.end_from(words, at)) is some(end) {
    at = end
  }

  at == words.size
}

// Whether it gives a date, an amount, a size or a place, or promises to find one out.
pub fn brings_a_value(words: [Word]) -> Bool {
  if is_promise(words) {
    return Need.all.any(need => need.is_a_value() and names_need(words, need))
      or not dimensions_named(words).is_empty()
      or topics_of(words).any(it => it is :subject(:arrival | :dispatch))
  }

  not (times_in(words) + amounts_in(words) + figures_in(words)).is_empty()
    or located_in(words, []) is not none
    or places.is_in(words)
}

// Consent is left out, since "OK, it's £40" only gives the price. So is regret, which is for that.
const before_prices = Phrases([
  "{a_yes}|{a_no}|{assurance}|,|-",
  "of course",
  "it|that|they|is|are|will|would|be|cost|costs|price|priced|the|at",
  "only|just|now|still|currently|about|around",
])

const after_prices = Phrases([",|-|(|each|plus|including|inc|per|for|with|at|in|and|now"])

// As "Yes, it's £40" is, but not "Yes, if you spend £40" or "Yes, it's £5 off".
pub fn is_verdict_and_price(words: [Word]) -> Bool {
  start = before_prices.skip(words, 0)
  if not verdicts.is_in(words[..start]) { return false }
  price = amounts_in(words).first() else return false
  price.from == start
    and words[price.to - 1].text != "%"
    and (price.to == words.size or after_prices.is_at(words, price.to))
}

const open_questions =
  Phrases(["[roughly|about|approximately] [by|until|on|at|in] when|where|how|what|which"])

// "How much is postage?" takes no yes, though "Can you tell me how much postage is?" might.
pub fn takes_no_yes(question: [Word]) -> Bool { open_questions.begins(question) }
