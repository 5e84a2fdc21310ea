// Finds an aside that puts off only the hour, as in "It will arrive on Friday (time tbc)".
import ../../text/phrases { Match, Phrases }
import ../../text/words { Word }
import ../stance { stance_of }
import ../values { times_in }
import ./times_to_allow { is_a_span }

const hour = "[the] [exact] [delivery|arrival] time|times|timing|slot|window [slot]"

const how = "[by] [the] [courier|carrier|driver|text|email] [tomorrow|later|soon]"

const unknown_hours = Phrases([
  "{hour} [is] [still] tbc {how}",
  "{hour} [is] [still] to be confirmed {how}",
  "i|we will confirm {hour} {how}",
])

const joints = Phrases([",|;|-|(|)|and|but|with"])

// Where such an aside is, if the clause that starts at `from` tells a day and has one at `joint`.
pub fn hour_aside_at(words: [Word], from: Int, joint: Int) -> Match? {
  start = joints.skip(words, joint)
  to = try unknown_hours.end_from(words, start)
  is_whole = to == words.size or joints.is_at(words, to)
  if not (is_whole and tells_a_day(words[from..joint])) { return none }

  // It doesn't start at the "and" of "Friday (date and time tbc)".
  is_set_off = words[joint].is_sign() or times_in(words[from..joint]).last()?.to == joint - from
  if is_set_off and words[joint - 1].text != "date" { Match { from: start, to } } else { none }
}

// Where the sentence goes on after an aside.
pub fn after_aside(words: [Word], aside: Match) -> Int { joints.skip(words, aside.to) }

pub fn is_of_the_hour(words: [Word]) -> Bool { unknown_hours.end_from(words, 0) == words.size }

// In "at 3pm (time tbc)" and "in 3 days (time tbc)", it's the answer itself that's in doubt.
pub fn tells_a_day(words: [Word]) -> Bool {
  stance_of(words) == :tells and times_in(words).any(time => {
    last = words[time.to - 1].text
    not (is_a_span(words, time)
      or last.has(':')
      or last is "am" | "pm" | "o'clock" | "noon" | "midday")
  })
}

const asking = Phrases(["what|which time|times|slot"])

pub fn asks_the_hour(question: [Word]) -> Bool { asking.is_in(question) }
