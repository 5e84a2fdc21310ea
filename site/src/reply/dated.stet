// The dates and time spans that a clause of a reply tells, and what each is the date of.
import ../email/request { Request }
import ../english/dates/circumstance_dates { is_of_circumstance }
import ../english/dates/legs { Leg, is_day_shipped, leg_of_date }
import ../english/dates/occasion_dates { is_of_occasion_or_greeting, occasion_of }
import ../english/dates/occasions { Occasion }
import ../english/dates/tense { still_to_come }
import ../english/requests/when_questions { leads_to_readiness }
import ../text/phrases { Match, Phrases }
import ../text/words { Word, lead_up, span_of }

pub type DateOf =
  // What the clause is telling the customer, such as when their goods will come.
  | main_point
  // A strike, an absence, the care of the goods or the shop's usual days.
  | circumstance
  // A deadline, a party or the like, or the day in "Happy Friday".
  | occasion_or_greeting

// A date or a span as it was written, and the leg of a parcel's journey that it's said to be for.
// `at` counts words from the start of the clause.
pub data Dated {
  text: Text,
  at: Int,
  of: DateOf,
  is_coming: Bool,
  is_day_shipped: Bool,
  // The deadline or the party, if it's named. Such a date answers only a question about that.
  occasion: Occasion?,
  // Whether it's said to be when goods will be ready or back in stock.
  is_of_readiness: Bool,
  leg: Leg?,
}

// Those of the clause's `times` that it really tells. What stands before `told_from`, where a
// notice ends, has no bearing on a date after it.
pub fn dates_told(
  reply: Str,
  sentence: [Word],
  clause: Match,
  times: [Match],
  told_from: Int,
) -> List<Dated> {
  claim result.size <= times.size

  words = sentence[clause.from..clause.to]
  told = times.filter(time => {
    before = words[(if time.from < told_from { 0 } else { told_from })..time.from + 1]
    not (is_beside_the_point(before) or denials.is_at(words, time.to))
  })

  coming = still_to_come(sentence, clause, told)
  told.map(date => {
    is_coming = coming.has(date)
    is_shipped = not is_coming and is_day_shipped(words, date)
    Dated {
      text: span_of(words[date.from..date.to]).cut_from(reply),
      at: date.from,
      of: date_of(sentence, clause, date),
      is_coming,
      is_day_shipped: is_shipped,
      occasion: occasion_of(words, date),
      is_of_readiness: leads_to_readiness(lead_up(words, date.from, 12)),
      leg: if is_shipped { Leg.leaving } else { leg_of_date(words, date, is_coming) },
    }
  })
}

fn date_of(sentence: [Word], clause: Match, date: Match) -> DateOf {
  if is_of_occasion_or_greeting(sentence[clause.from..clause.to], date) {
    return :occasion_or_greeting
  }

  if is_of_circumstance(sentence, clause, date) { :circumstance } else { :main_point }
}

const errands = Phrases(["spoke|spoken|checked|called|rang|phoned|emailed|contacted|chased|asked"])

const outcomes = Phrases(["will|should|is|are|say|says|said|expect|expects"])

const negations = Phrases([
  "not|never|unable|unlikely|impossible",
  "no longer|chance",
  "no delivery|deliveries on|next|this|today|tomorrow",
  "i|we doubt",
  "if it|they arrive|arrives|come|comes on|by",
])

// These follow the date, as in "Friday isn't possible".
pub const denials = Phrases([
  "[delivery] is|are|will|would not|no [longer] [be] possible|available|likely|guaranteed",
  "[delivery] is|are|looks [very] unlikely|impossible",
  "[delivery] is|has [been] cancelled|canceled",
])

const limits = Phrases(["until|till|before|than|worry|so|,"])

// "It won't be there by Friday" doesn't say when it will be, though "not until Friday" does.
// Nor does "I rang the courier today."
pub fn is_beside_the_point(before: [Word]) -> Bool {
  if errands.all_in(before).last() is some(errand) and not outcomes.is_in(before[errand.to..]) {
    return true
  }

  negation = negations.all_in(before).last() else return false
  not limits.is_in(before[negation.to..])
}

// Whether it's the date of the very deadline or party that the request asks about.
pub fn Dated.is_of_occasion_in(self, request: Request) -> Bool {
  @occasion is some(told)
    and request.occasion is some(asked)
    and told.could_be(asked)
    and not (request.awaits_goods_or_refund() or request.timing == :readiness)
}

// Whether it's the date of something other than what the request asks about. A circumstance's
// isn't, if the question could be about that, as "When are you back?" is.
pub fn Dated.is_irrelevant_to(self, request: Request) -> Bool {
  if @is_of_occasion_in(request) { return false }
  match @of {
    :main_point => false
    :circumstance => request.awaits_goods_or_refund()
      or request.timing == :cutoff
      or (request.timing == :readiness and not @is_of_readiness)
    :occasion_or_greeting => true
  }
}

pub fn Dated.suits(self, request: Request) -> Bool {
  not @is_irrelevant_to(request)
    and (@is_coming or request.is_about_past or (@is_day_shipped and request.asks_when_it_ships()))
}
