// Guesses which statements of a reply go with which requests. A wrong "answered" is worse than a
// missed one, since the clerk would stop looking, so a statement that could go anywhere is left
// out.
import ./by_layout { aims_by_layout, aims_laid_out }
import ./by_topic { aims_by_topic, aims_of_notice }
import ./contact_outcomes { is_outcome }
import ./context { aims_by_context }
import ./covering { left_out_by }
import ./dating { dates_other_leg, has_dates, move_dates_to_their_legs, open_to_date, twin_of }
import ./doing { strays_from }
import ./english/hours { asks_the_hour }
import ./english/values { times_in }
import ./items { Reach, reaches_of, with_items_together }
import ./order_whereabouts { aim_of_whereabouts, with_place }
import ./put_off_hours { puts_off_hour }
import ./redress { redresses }
import ./relevance { responds }
import ./request { Request }
import ./responding { is_kept_from }
import ./statement { Statement }
import ./substitutes { may_send_another_thing, sends_one }
import ./waiting {
  aims_of_wait, asks_when, has_one_when_at_most, is_for_other_leg, is_granted, is_under_a_question,
  move_to_its_leg, narrow_wait, times_a_check,
}

// For each statement, the positions of the requests that it's aimed at. `responses` has the
// cards that each has been given already, for the problems that they have or stand for.
pub fn aims_of(
  requests: [Request],
  statements: [Statement],
  responses: [List<Int>] = [],
) -> List<List<Int>> {
  claim result.size == statements.size
  claim every at in 0..statements.size { keeps_to_one_wait(requests, statements, at, result[at]) }
  claim every at in 0..statements.size { keeps_dates_apart(requests, statements, at, result[at]) }

  var aims = List.filled(statements.size, List<Int>())
  var unmet = List
    .filled_by(requests.size, i => i)
    .filter(i => requests[i].need != :remedy or not responses.any(it => it.has(i)))
  var unmet_things = requests.map(request => List.filled_by(request.listed.size, thing => thing))
  left_out = left_out_by(requests, statements)
  reaches = reaches_of(requests, statements)
  strays =
    List.filled_by(requests.size, i => unfit_for(i, requests, statements, responses, reaches))

  // Once a wait is known to be for one thing, it can't answer when another will happen.
  var is_placed = List.filled(statements.size, false)
  for at, statement in statements {
    invariant every done in 0..statements.size {
      keeps_to_one_wait(requests, statements, done, aims[done])
    }

    invariant every done in 0..statements.size {
      keeps_dates_apart(requests, statements, done, aims[done])
    }

    // This keeps the second pass from giving the time of a check to another question.
    invariant every done in 0..at {
      if times_a_check(statements, done) and not statements[done].is_in_signature {
        is_placed[done]
      }
    }

    if statement.is_in_signature { continue }
    aims[at] = aims_laid_out(requests, statement, reaches[at])
    if aims[at].is_empty() {
      aims[at] = if puts_off_hour(statements, at) {
        []
      } else if statement.stance == :promises and statement.notice is not none {
        aims_of_notice(requests, statement, unmet)
      } else {
        aims_by_topic(requests, statement, unmet)
      }

      aims[at] = with_items_together(requests, statement, reaches[at], aims[at], unmet)
      if aims_of_wait(requests, statements, at, aims, unmet) is some(awaited) {
        aims[at] = awaited + aims[at].filter(i => requests[i].need != :when)
        is_placed[at] = true
      }

      guessed = aims[at].size
      aims[at] = narrow_wait(requests, statement, by_leg(requests, statements, at, aims[at]), unmet)
      if aims[at].size < guessed { is_placed[at] = true }
    }

    aims[at].retain(i => not strays[i][at])

    // A contact leaves its request for the answer that follows.
    if is_outcome(statements, at + 1) { continue }
    mark_met(requests, statement, at, aims[at], left_out, edit unmet, edit unmet_things)
  }

  // The order's place shares no word with "Where is it?", and may stand beside another answer.
  var located = List<(Int, Int)>()
  for at, statement in statements {
    if statement.is_in_signature { continue }
    i = aim_of_whereabouts(requests, statement, aims[at], unmet) else continue
    located.push((at, i))
    unmet.retain(other => other != i)
  }

  // The rest wait for a second pass, so that they can't take a request that a later sentence names.
  for at, statement in statements {
    invariant every done in 0..statements.size {
      keeps_to_one_wait(requests, statements, done, aims[done])
    }

    invariant every done in 0..statements.size {
      keeps_dates_apart(requests, statements, done, aims[done])
    }

    if statement.is_in_signature or not aims[at].is_empty() { continue }
    aims[at] = aims_of_leftover(requests, statements, at, aims, unmet, reaches[at], is_placed[at])
    aims[at].retain(i => not strays[i][at])
    mark_met(requests, statement, at, aims[at], left_out, edit unmet, edit unmet_things)
  }

  // "I've chased the courier and it will arrive on Friday" doesn't put off when it will ship.
  for at in 1..statements.size {
    invariant every done in 0..statements.size {
      keeps_to_one_wait(requests, statements, done, aims[done])
    }

    invariant every done in 0..statements.size {
      keeps_dates_apart(requests, statements, done, aims[done])
    }

    if not statements[at - 1].runs_on() { continue }
    other_legs = aims[at].filter_map(i => twin_of(requests, i))
    aims[at - 1].retain(i => not other_legs.has(i))
  }

  for (at, i) in located {
    invariant every done in 0..statements.size {
      keeps_to_one_wait(requests, statements, done, aims[done])
    }

    invariant every done in 0..statements.size {
      keeps_dates_apart(requests, statements, done, aims[done])
    }

    aims[at] = with_place(requests, aims[at], i)
  }

  for at, cards in responses {
    invariant every done in 0..statements.size {
      keeps_to_one_wait(requests, statements, done, aims[done])
    }

    invariant every done in 0..statements.size {
      keeps_dates_apart(requests, statements, done, aims[done])
    }

    // A date is left to the passes above, which know what it's for.
    is_timed = statements[at].waited_for is not none or has_dates(statements[at])
    aims[at] += cards.filter(i => {
      not aims[at].has(i)
        and (requests[i].need == :remedy
          or not (strays[i][at] or (requests[i].need == :when and is_timed)))
    })
  }

  aims
}

// For each statement, whether it can't be for this request, whatever words they share. "Friday
// (time tbc)" doesn't answer "What time will it arrive?"
fn unfit_for(
  i: Int,
  requests: [Request],
  statements: [Statement],
  responses: [List<Int>],
  reaches: [List<Reach>],
) -> List<Bool> {
  request = requests[i]
  var strays = strays_from(request, statements)
  for at, cards in responses {
    statement = statements[at]
    is_for_problem =
      cards.any(other => requests[other].need == :remedy or (other != i and sends_one(statement)))
    if (is_for_problem and is_kept_from(request, statement))
        or may_send_another_thing(request, requests, statement) {
      strays[at] = true
    }
  }

  for at, reach in reaches {
    if reach.any(it => it.barred.has(i)) { strays[at] = true }
  }

  if not asks_the_hour(request.words) { return strays }
  List.filled_by(statements.size, at => strays[at] or puts_off_hour(statements, at + 1))
}

spec fn keeps_to_one_wait(
  requests: [Request],
  statements: [Statement],
  at: Int,
  aims: [Int],
) -> Bool {
  require 0 <= at < statements.size

  statement = statements[at]
  if statement.waited_for is none { return true }

  // A time to allow goes to one question about when at most.
  has_one_when_at_most(requests, aims) and every i in aims {
    if asks_when(requests, i) {
      // That isn't about the past, unless the clerk puts it under the question or gives a date too.
      (not requests[i].is_about_past
          or is_under_a_question(statement)
          or times_in(statement.words).size > 1)
        // After a promise to check, it can only say when that promise will be kept.
        and (not times_a_check(statements, at) or is_granted(requests, i, statements[at - 1]))
        // It isn't given to shipping if it's for arriving and both are asked, nor the other way
        // round.
        and (is_under_a_question(statement) or not is_for_other_leg(requests, statements, at, i))
    }
  }
}

// If both are asked, a date for shipping never goes to arriving, nor the other way round, unless
// it's written under that very question.
spec fn keeps_dates_apart(
  requests: [Request],
  statements: [Statement],
  at: Int,
  aims: [Int],
) -> Bool {
  require 0 <= at < statements.size

  every i in aims {
    not asks_when(requests, i)
      or not dates_other_leg(requests, statements, at, i)
      or aims_by_layout(requests, statements[at]).has(i)
  }
}

fn aims_of_leftover(
  requests: [Request],
  statements: [Statement],
  at: Int,
  aims: [List<Int>],
  unmet: [Int],
  reaches: [Reach],
  is_placed: Bool,
) -> List<Int> {
  proved require 0 <= at < statements.size and (is_placed or not times_a_check(statements, at))
  claim keeps_to_one_wait(requests, statements, at, result)
  claim keeps_dates_apart(requests, statements, at, result)

  open = open_to_date(requests, statements, at, unmet)
  by_context = aims_by_context(requests, statements, at, aims, open)
  together = with_items_together(requests, statements[at], reaches, by_context, unmet)
  guessed = by_leg(requests, statements, at, together)
  narrow_wait(requests, statements[at], guessed, unmet)
    .filter(i => not is_placed or requests[i].need != :when)
}

fn by_leg(requests: [Request], statements: [Statement], at: Int, guessed: [Int]) -> List<Int> {
  claim every i in result {
    not is_for_other_leg(requests, statements, at, i)
      and not dates_other_leg(requests, statements, at, i)
  }

  claim if times_a_check(statements, at) {
    every i in result { guessed.has(i) }
  }

  if has_dates(statements[at]) {
    move_dates_to_their_legs(requests, statements, at, guessed)
  } else {
    move_to_its_leg(requests, statements, at, guessed)
  }
}

// A request that lists things stays unmet until each of them has had a response.
fn mark_met(
  requests: [Request],
  statement: Statement,
  at: Int,
  aims: [Int],
  left_out: [List<List<Int>>],
  edit unmet: List<Int>,
  edit unmet_things: List<List<Int>>,
) {
  met = aims.filter(i => {
    unmet.has(i)
      and responds(requests[i], statement)
      and (statement.stance == :promises
        or not requests[i].seeks_redress()
        or redresses(requests[i], statement))
  })

  for i in met { unmet_things[i].retain(thing => left_out[i][at].has(thing)) }
  unmet.retain(i => not (met.has(i) and unmet_things[i].is_empty()))
}
