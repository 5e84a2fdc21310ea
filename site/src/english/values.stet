// Finds the values that settle a question: dates, time spans, money and measurements.
import ../text/phrases { Match, Phrases }
import ../text/words { Word, lead_up }

pub const weekday =
  "monday|tuesday|wednesday|thursday|friday|saturday|sunday|mon|tue|tues|wed|thu|thur|thurs|fri"

pub const weekdays =
  "mondays|tuesdays|wednesdays|thursdays|fridays|saturdays|sundays|weekdays|weekends"

const month =
  "january|february|march|april|may|june|july|august|september|october|november|december"
    + "|jan|feb|mar|apr|jun|jul|aug|sep|sept|oct|nov|dec"

const several = "two|three|four|five|six|seven|eight|nine|ten|eleven|twelve|fourteen|fifteen|twenty"
  + "|thirty|forty|fifty|sixty|ninety|hundred|dozen"

const count = "N|one|{several}"
const period = "minute|hour|day|week|fortnight|month|year"
const periods = "minutes|mins|hours|hrs|h|days|weeks|months|years"
const working = "[working|business|calendar|more]"
const ordinal = "st|nd|rd|th"

const time_phrases = Phrases([
  "[next|this|last] {weekday} [morning|afternoon|evening]",
  "{weekdays}|today|tonight|tomorrow|yesterday|overnight|noon|midday|midnight",
  "[{weekday}] N [{ordinal}] [of] {month}",
  "[{weekday}] {month} N [{ordinal}]",
  "the N {ordinal}",
  "in|by|until|before|after|during|of|early|mid|late|next [-] {month}|christmas|easter",
  "in|by|until|next|this [the] spring|summer|autumn|winter",
  "next|this|last week|weekend|month|year",
  "this morning|afternoon|evening",
  "next|same|following [-] {working} day",
  "end|start|beginning of the day|week|month|year",
  "{count} to|or|and|- {count} {working} {periods}",
  "{count} [-] {working} {period}|{periods}",
  "in|within|about|around|take|takes|allow|another|to [a|an|the] {working} {period}",
  "a couple|few [of] {working} {periods}",
  "N am|pm|o'clock",
])

const amount_phrases = Phrases([
  "£|$|€|gbp|usd|eur N",
  "{count} £|$|€|%|p|pence|pound|pounds|quid|dollar|dollars|cents|euro|euros|gbp|usd|eur|percent",
  "free [of] [charge]",
  "no|any [extra|additional] charge|cost|fee",
  "not charge|cost [you]",
  "costs|cost [you] nothing",
  "complimentary|prepaid",
  "full refund",
  "we [will] cover|pay",
])

const measure_units =
  "mm|cm|m|metres|meters|inch|inches|ft|feet|g|grams|kg|kilos|oz|lb|lbs|ml|l|litres|liters|watts"

const figure_phrases = Phrases(["{count}|none [{measure_units}]"])
const measure_phrases = Phrases(["N {measure_units}"])

// "A week" takes a word such as "in" before it, unless it opens "a week for the refund".
const opening_spans = Phrases(["a|an {working} {period} for|to"])

// These only look like a date, a time or a price.
const false_times = Phrases([
  "N may be|take|have|not|need|arrive|ship|come|still|well|already",
  "the N {ordinal} class|floor|time|item|one|attempt",
])

const false_amounts =
  Phrases(["feel|-|gluten|nut|dairy|egg|soya|wheat|alcohol|sugar|lead|plastic free"])

// Dates, times of day and time spans. "Soon" and "shortly" are none of those.
pub fn times_in(words: [Word]) -> List<Match> {
  var found = time_phrases.all_in(words).filter(it => not false_times.is_at(words, it.from))
  if opening_spans.end_from(words, 0) is some(end) { found.push(Match { from: 0, to: end - 1 }) }
  for at, word in words {
    if is_numeric_date(word.text) or is_clock_time(word.text) {
      found.push(Match { from: at, to: at + 1 })
    }
  }

  found.filter(it => not is_in_address(words, it)).sorted_by(it => it.from)
}

const street = "street|road|rd|avenue|ave|lane|terrace|crescent|gardens|square|boulevard|grove"

const streets = Phrases([street])
const streets_by_capital = Phrases(["st|drive|close|way|court|place|row|hill|house|cottage"])
const flats = Phrases(["flat|apt|apartment|suite|unit|room|floor|block [number|no] [#]"])
const before_dates = Phrases(["on|by|until|before"])

// As in "14 May Road", "Flat 2/1" and "2/1 High Street".
fn is_in_address(words: [Word], time: Match) -> Bool {
  if is_street(words, time.to) and words[time.to - 1].digit_count() == 0 { return true }
  if not words[time.from].text.has('/') or before_dates.is_at(words, time.from - 1) { return false }
  if flats.ends(lead_up(words, time.from, 3)) or is_street(words, time.from - 2) { return true }

  for at in time.to..min(time.to + 5, words.size) {
    if is_street(words, at) { return true }
    if words[at].text is "at" | "to" { break }
  }

  false
}

fn is_street(words: [Word], at: Int) -> Bool {
  streets.is_at(words, at) or (streets_by_capital.is_at(words, at) and words[at].capitals == 1)
}

pub fn amounts_in(words: [Word]) -> List<Match> {
  var found = amount_phrases.all_in(words).filter(it => not false_amounts.is_at(words, it.from - 1))
  for at, word in words {
    if has_two_decimals(word)
        and not is_inside(found, at)
        and not measure_phrases.is_at(words, at)
        and not time_phrases.is_at(words, at) {
      found.push(Match { from: at, to: at + 1 })
    }
  }

  found.sorted_by(it => it.from)
}

pub fn measures_in(words: [Word]) -> List<Match> { measure_phrases.all_in(words) }

// Counts and measurements. A long number with no unit is more likely someone's reference.
pub fn figures_in(words: [Word]) -> List<Match> {
  taken = times_in(words) + amounts_in(words)
  figure_phrases.all_in(words).filter(it => {
    not is_inside(taken, it.from) and (words[it.from].digit_count() < 4 or it.to > it.from + 1)
  })
}

pub fn is_inside(matches: [Match], at: Int) -> Bool { matches.any(it => it.from <= at < it.to) }

fn has_two_decimals(word: Word) -> Bool {
  word.is_number() and word.text.count(".") == 1 and word.text.cut('.').1?.size == 2
}

// Such as 12/1, 12.01.2027 or 2027-01-12.
fn is_numeric_date(word: Str) -> Bool {
  if word is "24/7" | "1/2" | "1/4" | "3/4" { return false }
  parts = word.split_in(ascii_set("/.-")).map(part => part.to_int() else 0)
  match parts {
    [a, b] => word.has('/') and is_day_and_month(a, b)
    [a, b, c] => (is_day_and_month(a, b) and is_year(c)) or (is_year(a) and is_day_and_month(b, c))
    else => false
  }
}

fn is_day_and_month(a: Int, b: Int) -> Bool { 1 <= min(a, b) <= 12 and max(a, b) <= 31 }

fn is_year(number: Int) -> Bool { 20 <= number <= 99 or 2000 <= number <= 2099 }

fn is_clock_time(word: Str) -> Bool {
  (hours, some(minutes)) = word.cut(':') else return false
  hours.to_int() is some(0..=23) and minutes.size == 2 and minutes.to_int() is some(0..=59)
}
