// Decides which kind of answer a request needs.
import ../../email/need { Need }
import ../../text/phrases { Phrases }
import ../../text/words { Word }
import ../helping_verbs { auxiliary }
import ./asks { deeds, tell_me }

const asks_when = Phrases([
  "how soon|quickly|fast|late|early|often|long",
  "how much longer|time|notice",
  "how many [more] [working|business] hours|days|weeks|months|years",
  "what|which time|times|day|days|date|dates|week|month",
  "of|on|for|about|to|by|until|roughly|exactly|approximately when",
  "when [exactly] {auxiliary}|?",
  "decided|remember|recall|estimate|guess|heard|sure when",
  "known|idea|indicate|indication|checking|curious|specify|predict when",
  "you|anyone|anybody|someone|somebody know|knows|see when",
  "inform me|us when",
  "look up when",
  "at what point|stage",
  "how far out|off",
])

const time_nouns = Phrases([
  "eta|date|deadline|timeframe|timescale|timeline|turnaround",
  "delivery|lead|shipping|opening|closing|wait|waiting|arrival|dispatch time|times|estimate",
  "opening|your|store|shop hours",
  "time frame",
  "estimated|expected delivery|arrival",
  "last|latest day",
])

// These only ask when in an open question, which "Can I choose the delivery day?" isn't.
const day_nouns = Phrases([
  "delivery|shipping|arrival|dispatch|despatch|collection|exact day",
  "day|time of delivery|shipping|arrival|dispatch|despatch|collection",
  "the day it|they|my|that|when|?",
])

const if_and_when = Phrases(["if|whether [,|(] [and|or|&] [if] [so] [,] when"])

const asks_length = Phrases([
  "how long is|are ... cable|cord|lead|strap|chain|sleeve|sleeves|table|scarf|dress|handle|blade|legs|shelf|rug|necklace",
])

const waits = Phrases(["wait|delivery|shipping|warranty|guarantee"])

const asks_figure = Phrases([
  "how many|big|large|small|wide|tall|high|deep|heavy|thick",
  "how much ... weigh|hold",
  "what is|are the|its dimensions|measurements|weight|width|height|length|capacity",
  "the dimensions|measurements",
])

const asks_amount = Phrases(["how much|expensive"])
const money_nouns = Phrases(["price|prices|cost|costs|charge|fee|fees|total|quote|rate|amount"])
const changes = Phrases(["change|move|update|put|print|engrave|add"])
const news = Phrases(["update me|us|on|about|regarding"])
const offers_choice = Phrases(["or"])
const false_choices = Phrases(["or not|so|something|anything|two"])
const question_words = Phrases(["when|where|why|what|which|who|how"])
const closed_questions = Phrases(["{auxiliary}|if|whether|that", "any chance"])

const favours = Phrases([
  "please|kindly",
  "i|we would|need|want|wish|require|demand|am",
  "i|we ... need|want",
  "send me|us",
  "it would",
])

const asks_steps =
  Phrases(["how {auxiliary} i|we|you", "how to|i|we", "what do|should i|we [need] [to] do"])

pub fn need_of(ask: [Word]) -> Need {
  // In "Could you tell me where it is?", the question is what follows "tell me".
  preamble = question_words.before(ask)
  inner_start = tell_me.all_in(preamble).last()?.to else 0
  inner = ask[inner_start + (if ask.get(inner_start)?.text == ":" { 1 } else { 0 })..]
  first = inner.first()?.text else ""
  is_open = not closed_questions.begins(inner) and (inner_start > 0 or not favours.begins(inner))

  if asks_length.first_in(ask) is some(length) and not waits.is_in(ask[length.from..length.to]) {
    return :figure
  }

  if first == "when" or if_and_when.begins(inner) or asks_when.is_in(ask) { return :when }
  if first == "where" { return :place }
  if first == "why" { return :reason }
  if asks_figure.is_in(inner) { return :figure }
  if asks_amount.is_in(ask) { return :amount }
  if asks_steps.begins(inner) { return :steps }
  is_a_change = changes.all_in(inner).any(change => not news.is_at(inner, change.from))
  if (time_nouns.is_in(inner) or (is_open and day_nouns.is_in(inner))) and not is_a_change {
    return :when
  }

  if is_open and money_nouns.is_in(inner) { return :amount }
  if first == "which" or (offers_choice.is_in(inner) and not false_choices.is_in(inner)) {
    return :choice
  }

  if closed_questions.begins(inner) { return :yes_or_no }
  if question_words.begins(inner) or inner_start > 0 { return :detail }
  if favours.is_in(inner) { return :confirmation }
  if inner.last()?.text == "?" { return :yes_or_no }
  if deeds.begins(inner) { :confirmation } else { :detail }
}

const need_names = [
  (Need.when, Phrases(["when|date|dates|timing|eta", "how long|soon"])),
  (Need.amount, Phrases(["price|prices|cost|costs|quote|fee", "how much"])),
  (Need.figure, Phrases(["size|measurements|dimensions", "how many"])),
  (Need.place, Phrases(["where"])),
  (Need.reason, Phrases(["why"])),
]

// Whether a reply speaks of this kind of answer, as "I'll check the price" does of an amount.
pub fn names_need(words: [Word], need: Need) -> Bool {
  need_names.any(((named, phrases)) => named == need and phrases.is_in(words))
}
