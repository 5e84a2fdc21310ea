// If the customer asks both when a thing ships and when it arrives, keeps each date to the question
// that it's for. question_for_wait.stet does the same for a time to allow.
import ../../answers/promises_asked_for { dates_another_thing }
import ../../email/request { Request, positions }
import ../../english/dates/legs { Leg, leg_in }
import ../../english/values { times_in }
import ../../reply/statement { Statement }
import ../../text/phrases { Phrases }
import ../../text/words { words_of }
import ../by_layout { requests_over }
import ./question_for_wait { goods_of, is_of_another_thing, other_leg_among, says_it }

// A date that was guessed to be for the wrong one of the two questions is moved to the other, and a
// clause with a date for each gets both.
pub fn move_dates_to_their_legs(
  requests: [Request],
  statements: [Statement],
  at: Int,
  guessed: [Int],
) -> List<Int> {
  claim every i in result { not dates_other_leg(requests, statements, at, i) }

  // Nothing else is taken away, and nothing changes unless both are asked.
  claim every i in guessed {
    result.has(i) or dates_other_leg(requests, statements, at, i)
  }

  claim every i in result {
    guessed.has(i) or any first in guessed { twin_of(requests, first) == some(i) }
  }

  // A clause with a time to allow answers one question at most, so it gains none.
  claim statements[at].waited_for is none or every i in result { guessed.has(i) }

  statement = statements[at]
  twins = guessed.filter_map(i => twin_of(requests, i)).filter(i => {
    not guessed.has(i)
      and statement.waited_for is none
      and has_date_for(requests, statements, at, i)
      and not is_of_another_thing(requests[i], statement)
      and not dates_another_thing(requests[i], statement)
  })

  (guessed + twins).filter(i => not dates_other_leg(requests, statements, at, i))
}

// Whether both legs are asked about, and the statement has dates but none for this question's.
pub fn dates_other_leg(requests: [Request], statements: [Statement], at: Int, i: Int) -> Bool {
  gives_a_date(statements[at])
    and twin_of(requests, i) is some(twin)
    // The day that the invoice is emailed has nothing to do with the order's journey.
    and not dates_another_thing(requests[twin], statements[at])
    and not has_date_for(requests, statements, at, i)
}

// Whether it tells a time, and not just one to allow.
pub fn gives_a_date(statement: Statement) -> Bool {
  statement.stance == :tells
    and statement.has_time()
    and (statement.waited_for is none or times_in(statement.words).size > 1)
}

// The question about the other leg of the same thing's journey, whether that's past or to come.
pub fn twin_of(requests: [Request], i: Int) -> Int? {
  claim if result is some(twin) { 0 <= twin < requests.size }

  twin = other_leg_among(requests, i, it => it.need == :when) else return loose_twin_of(requests, i)
  (mine, theirs) = (goods_of(requests[i]), goods_of(requests[twin]))

  // "My order" may be the lamp, but it isn't the replacement or the invoice.
  is_same_thing = mine == theirs
    or says_it(requests[if mine.is_empty() { i } else { twin }])
    or (mine + theirs).all(topic => topic is :word(_))
  if is_same_thing { twin } else { none }
}

const pronouns = Phrases(["it|they|them"])

// As in "When will the blue lamp ship? When will the lamp arrive?", and "When will it get to
// Leeds?"
fn loose_twin_of(requests: [Request], i: Int) -> Int? {
  claim if result is some(twin) { 0 <= twin < requests.size }

  leg = try requests[i].leg
  positions(requests, it => it.leg is some(other) and other != leg).first_where(other => {
    (first, second) = (min(i, other), max(i, other))
    (earlier, later) = (goods_of(requests[first]), goods_of(requests[second]))
    (not (earlier.is_empty() or later.is_empty())
        and (earlier.ends_with(later) or later.ends_with(earlier)))
      or (pronouns.is_in(requests[second].words)
        and later.all(topic => topic is :word(_))
        and requests[first + 1..second].all(
          it => it.need != :when or it.leg == requests[first].leg
        ))
  })
}

// The requests that a date with no topic could be for. "You'll have it on Friday" leaves one of the
// two questions, but a bare "Friday" leaves both, and so goes to neither.
pub fn open_to_date(
  requests: [Request],
  statements: [Statement],
  at: Int,
  unmet: [Int],
) -> List<Int> {
  unmet.filter(i => {
    not dates_other_leg(requests, statements, at, i)
      or (twin_of(requests, i) is some(twin) and dates_other_leg(requests, statements, at, twin))
  })
}

fn has_date_for(requests: [Request], statements: [Statement], at: Int, i: Int) -> Bool {
  statements[at].dates.any(date => {
    date.suits(requests[i]) and match date.leg {
      some(leg) => requests[i].leg == leg
      none => requests[i].leg == leg_in_hand(requests, statements, at)
    }
  })
}

// The leg that the paragraph was last speaking of, which is the one that a bare "Friday" is for.
fn leg_in_hand(requests: [Request], statements: [Statement], at: Int) -> Leg? {
  if statements[at].notice is not none { return Leg.leaving }
  for before in reverse 0..=at {
    if leg_in(statements[before].words) is some(leg) { return leg }
    match statements[before].lead {
      :quote(wording) => return leg_in(words_of(wording))
      :item(_) => return requests[try requests_over(requests, statements[before]).first()].leg
      :new_paragraph => return none
      :same_sentence | :same_paragraph => {}
    }
  }

  none
}
