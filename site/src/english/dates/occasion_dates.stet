// Finds the dates that never say when goods will come, such as the customer's own deadline and the
// day in a greeting.
import ../../text/phrases { Match, Phrases }
import ../../text/words { Word, lead_up }
import ../helping_verbs { auxiliary }
import ../values { times_in, weekday }
import ./occasions { Occasion, occasion, occasion_nouns, occasion_told_at }

// This keeps an endless sentence quick to read.
const words_looked_back = 16

const pleasant = "lovely|great|nice|wonderful|fantastic|pleasant|restful|relaxing"

// Each comes straight before its day. "Good Friday" is no greeting.
const greetings = Phrases([
  "happy|{pleasant}",
  "a good",
  "enjoy [the] [rest] [of] [your]",
  "hope your",
  "hope ... well",
  "good|{pleasant} to hear|speak|talk|see|meet|chat [from|to|with] you [on]",
])

const named_before = Phrases([
  "your|his|her|their|the ... {occasion} [{occasion}] [date] [is|was|of] [on|in|by]",
  "you leave|travel|fly [on|in]",
  "you are leaving|travelling|flying|moving [on|in]",
])

const named_after = Phrases([
  "{occasion}",
  "is|was your|his|her|their|the {occasion}",
  "is|was when|the [day|date] you need|needed|want|wanted",
])

const wishes = Phrases([
  "you [will|had|really|still|do|urgently] need|needed|want|wanted|require|required|requested",
  "you [had] asked|hoped for",
  "you [had] said|mentioned|expected",
  "you would like|prefer",
  "you are|were [really] hoping|expecting|wanting|counting",
  "you are|were [really] hoping [that] ... would|will [arrive|come]",
  "you [had] hoped [that] ... would [arrive|come]",
  "is|are|was|were needed|wanted",
  "know|understand|realise|realize ... has|have|needs|need to arrive|be|come [there|ready|delivered|with]",
])

// With one of these between, the date isn't the one that's wished for.
const breaks = Phrases([
  "{auxiliary}|,|;|:|-|(|and|but|so|then|i|we|arrives|ships|comes|leaves|goes|takes|allow",
])

const arriving = Phrases(["arrive|arrives|come|comes|there|ready|delivered", "with you", "have it"])

// "You need to" goes on to what they have to do, unless it's one of these.
const having_it = Phrases(["to have|get|receive|know"])
const prepositions = Phrases(["on|by|in|within|before|for"])
const before_wishes = Phrases(["know|see|that|understand|realise|realize|appreciate|sorry|and|but"])

const day_names = Phrases(["{weekday} ,|at"])

// The date counts words from the start of its clause.
pub fn is_of_occasion_or_greeting(clause: [Word], date: Match) -> Bool {
  before = words_before(clause, date)
  is_greeting = greetings.ends(before)
    or (before.last()?.text == "good" and clause[date.to - 1].text == "morning")
  if is_greeting or is_wished_for(before) { return true }

  // "It will arrive before your party on Saturday" says when, if nothing else does.
  (named_before.ends(before) or named_after.is_at(clause, date.to))
    and not (arriving.is_in(before) and times_in(before).is_empty())
}

// The deadline, the party or the like that this is said to be the date of.
pub fn occasion_of(clause: [Word], date: Match) -> Occasion? {
  before = words_before(clause, date)
  if named_before.ends(before) {
    return occasion_told_at(before, try occasion_nouns.all_in(before).last()?.from)
  }

  end = try named_after.end_from(clause, date.to)
  if occasion_nouns.is_at(clause, end - 1) { occasion_told_at(clause, end - 1) } else { none }
}

fn words_before(clause: [Word], date: Match) -> [Word] {
  // "Friday, 15 January" is one date.
  from = if day_names.is_at(clause, date.from - 2) { date.from - 2 } else { date.from }
  lead_up(clause, from, words_looked_back)
}

fn is_wished_for(before: [Word]) -> Bool {
  wish = wishes.all_in(before).last() else return false
  between = before[wish.to..]
  if breaks.is_in(between) or arriving.begins(between) { return false }
  if between.first()?.text == "to" { return having_it.begins(between) }

  // The wish is for the lamp in "I'll send the lamp you want on Friday".
  prepositions.skip(between, 0) < between.size
    or wish.from == 0
    or before_wishes.is_in(before[wish.from - 1..wish.from + 1])
}
