// Guesses which statements of a reply go with which requests. A wrong "answered" is worse than a
// missed one, since the clerk would stop looking, so a statement that could go anywhere is left
// out.
import ./contact_outcomes { is_outcome }
import ./context { aims_by_context }
import ./covering { left_out_by }
import ./dating { dates_other_leg, has_dates, move_dates_to_their_legs, open_to_date, twin_of }
import ./doing { does_another_thing, strays_from }
import ./english/extents { plurals_in, speaks_of_several }
import ./english/hours { asks_the_hour }
import ./english/journeys { the_order }
import ./english/needs { names_need }
import ./english/topics { Topic }
import ./english/values { times_in }
import ./granting { dates_another_thing, grants }
import ./items { Reach, reaches_of, with_items_together }
import ./naming { those_named }
import ./order_whereabouts { aim_of_whereabouts, with_place }
import ./promise_matters { is_for_another_matter, is_other_news, promised_topics }
import ./put_off_hours { puts_off_hour }
import ./redress { redresses }
import ./relevance {
  awaits_post, foreign_topics, is_about_post, is_to_the_point, names_the_post, shared_topics,
}
import ./request { Request, positions }
import ./responding { is_kept_from }
import ./statement { Statement }
import ./substitutes { may_send_another_thing, sends_one }
import ./text/phrases { Phrases }
import ./together { aims_of_both, pairs }
import ./waiting {
  aims_of_wait, asks_when, has_one_when_at_most, is_for_other_leg, is_granted, is_under_a_question,
  move_to_its_leg, narrow_wait, times_a_check,
}

// For each statement, the positions of the requests that it's aimed at. `responses` has the
// cards that each has been given already, for the problems that they have or stand for.
pub fn aims_of(
  requests: [Request],
  statements: [Statement],
  responses: [List<Int>] = [],
) -> List<List<Int>> {
  claim result.size == statements.size
  claim every at in 0..statements.size { keeps_to_one_wait(requests, statements, at, result[at]) }
  claim every at in 0..statements.size { keeps_dates_apart(requests, statements, at, result[at]) }

  var aims = List.filled(statements.size, List<Int>())
  var unmet = List
    .filled_by(requests.size, i => i)
    .filter(i => requests[i].need != :remedy or not responses.any(it => it.has(i)))
  var unmet_things = requests.map(request => List.filled_by(request.listed.size, thing => thing))
  left_out = left_out_by(requests, statements)
  reaches = reaches_of(requests, statements)
  strays =
    List.filled_by(requests.size, i => unfit_for(i, requests, statements, responses, reaches))

  // Once a wait is known to be for one thing, it can't answer when another will happen.
  var is_placed = List.filled(statements.size, false)
  for at, statement in statements {
    invariant every done in 0..statements.size {
      keeps_to_one_wait(requests, statements, done, aims[done])
    }

    invariant every done in 0..statements.size {
      keeps_dates_apart(requests, statements, done, aims[done])
    }

    // This keeps the second pass from giving the time of a check to another question.
    invariant every done in 0..at {
      if times_a_check(statements, done) and not statements[done].is_in_signature {
        is_placed[done]
      }
    }

    if statement.is_in_signature { continue }
    aims[at] = aims_laid_out(requests, statement, reaches[at])
    if aims[at].is_empty() {
      aims[at] = if puts_off_hour(statements, at) {
        []
      } else if statement.stance == :promises and statement.notice is not none {
        aims_of_notice(requests, statement, unmet)
      } else {
        aims_by_topic(requests, statement, unmet)
      }

      aims[at] = with_items_together(requests, statement, reaches[at], aims[at], unmet)
      if aims_of_wait(requests, statements, at, aims, unmet) is some(awaited) {
        aims[at] = awaited + aims[at].filter(i => requests[i].need != :when)
        is_placed[at] = true
      }

      guessed = aims[at].size
      aims[at] = narrow_wait(requests, statement, by_leg(requests, statements, at, aims[at]), unmet)
      if aims[at].size < guessed { is_placed[at] = true }
    }

    aims[at].retain(i => not strays[i][at])

    // A contact leaves its request for the answer that follows.
    if is_outcome(statements, at + 1) { continue }
    mark_met(requests, statement, at, aims[at], left_out, edit unmet, edit unmet_things)
  }

  // The order's place shares no word with "Where is it?", and may stand beside another answer.
  var located = List<(Int, Int)>()
  for at, statement in statements {
    if statement.is_in_signature { continue }
    i = aim_of_whereabouts(requests, statement, aims[at], unmet) else continue
    located.push((at, i))
    unmet.retain(other => other != i)
  }

  // The rest wait for a second pass, so that they can't take a request that a later sentence names.
  for at, statement in statements {
    invariant every done in 0..statements.size {
      keeps_to_one_wait(requests, statements, done, aims[done])
    }

    invariant every done in 0..statements.size {
      keeps_dates_apart(requests, statements, done, aims[done])
    }

    if statement.is_in_signature or not aims[at].is_empty() { continue }
    aims[at] = aims_of_leftover(requests, statements, at, aims, unmet, reaches[at], is_placed[at])
    aims[at].retain(i => not strays[i][at])
    mark_met(requests, statement, at, aims[at], left_out, edit unmet, edit unmet_things)
  }

  // "I've chased the courier and it will arrive on Friday" doesn't put off when it will ship.
  for at in 1..statements.size {
    invariant every done in 0..statements.size {
      keeps_to_one_wait(requests, statements, done, aims[done])
    }

    invariant every done in 0..statements.size {
      keeps_dates_apart(requests, statements, done, aims[done])
    }

    if not statements[at - 1].runs_on() { continue }
    other_legs = aims[at].filter_map(i => twin_of(requests, i))
    aims[at - 1].retain(i => not other_legs.has(i))
  }

  for (at, i) in located {
    invariant every done in 0..statements.size {
      keeps_to_one_wait(requests, statements, done, aims[done])
    }

    invariant every done in 0..statements.size {
      keeps_dates_apart(requests, statements, done, aims[done])
    }

    aims[at] = with_place(requests, aims[at], i)
  }

  for at, cards in responses {
    invariant every done in 0..statements.size {
      keeps_to_one_wait(requests, statements, done, aims[done])
    }

    invariant every done in 0..statements.size {
      keeps_dates_apart(requests, statements, done, aims[done])
    }

    // A date is left to the passes above, which know what it's for.
    is_timed = statements[at].waited_for is not none or has_dates(statements[at])
    aims[at] += cards.filter(i => {
      not aims[at].has(i)
        and (requests[i].need == :remedy
          or not (strays[i][at] or (requests[i].need == :when and is_timed)))
    })
  }

  aims
}

// For each statement, whether it can't be for this request, whatever words they share. "Friday
// (time tbc)" doesn't answer "What time will it arrive?"
fn unfit_for(
  i: Int,
  requests: [Request],
  statements: [Statement],
  responses: [List<Int>],
  reaches: [List<Reach>],
) -> List<Bool> {
  request = requests[i]
  var strays = strays_from(request, statements)
  for at, cards in responses {
    statement = statements[at]
    is_for_problem =
      cards.any(other => requests[other].need == :remedy or (other != i and sends_one(statement)))
    if (is_for_problem and is_kept_from(request, statement))
        or may_send_another_thing(request, requests, statement) {
      strays[at] = true
    }
  }

  for at, reach in reaches {
    if reach.any(it => it.barred.has(i)) { strays[at] = true }
  }

  if not asks_the_hour(request.words) { return strays }
  List.filled_by(statements.size, at => strays[at] or puts_off_hour(statements, at + 1))
}

spec fn keeps_to_one_wait(
  requests: [Request],
  statements: [Statement],
  at: Int,
  aims: [Int],
) -> Bool {
  require 0 <= at < statements.size

  statement = statements[at]
  if statement.waited_for is none { return true }

  // A time to allow goes to one question about when at most.
  has_one_when_at_most(requests, aims) and every i in aims {
    if asks_when(requests, i) {
      // That isn't about the past, unless the clerk puts it under the question or gives a date too.
      (not requests[i].is_about_past
          or is_under_a_question(statement)
          or times_in(statement.words).size > 1)
        // After a promise to check, it can only say when that promise will be kept.
        and (not times_a_check(statements, at) or is_granted(requests, i, statements[at - 1]))
        // It isn't given to shipping if it's for arriving and both are asked, nor the other way
        // round.
        and (is_under_a_question(statement) or not is_for_other_leg(requests, statements, at, i))
    }
  }
}

// If both are asked, a date for shipping never goes to arriving, nor the other way round, unless
// it's written under that very question.
spec fn keeps_dates_apart(
  requests: [Request],
  statements: [Statement],
  at: Int,
  aims: [Int],
) -> Bool {
  require 0 <= at < statements.size

  every i in aims {
    not asks_when(requests, i)
      or not dates_other_leg(requests, statements, at, i)
      or aims_by_layout(requests, statements[at]).has(i)
  }
}

fn aims_of_leftover(
  requests: [Request],
  statements: [Statement],
  at: Int,
  aims: [List<Int>],
  unmet: [Int],
  reaches: [Reach],
  is_placed: Bool,
) -> List<Int> {
  proved require 0 <= at < statements.size and (is_placed or not times_a_check(statements, at))
  claim keeps_to_one_wait(requests, statements, at, result)
  claim keeps_dates_apart(requests, statements, at, result)

  open = open_to_date(requests, statements, at, unmet)
  by_context = aims_by_context(requests, statements, at, aims, open)
  together = with_items_together(requests, statements[at], reaches, by_context, unmet)
  guessed = by_leg(requests, statements, at, together)
  narrow_wait(requests, statements[at], guessed, unmet)
    .filter(i => not is_placed or requests[i].need != :when)
}

fn by_leg(requests: [Request], statements: [Statement], at: Int, guessed: [Int]) -> List<Int> {
  claim every i in result {
    not is_for_other_leg(requests, statements, at, i)
      and not dates_other_leg(requests, statements, at, i)
  }

  claim if times_a_check(statements, at) {
    every i in result { guessed.has(i) }
  }

  if has_dates(statements[at]) {
    move_dates_to_their_legs(requests, statements, at, guessed)
  } else {
    move_to_its_leg(requests, statements, at, guessed)
  }
}

// A request that lists things stays unmet until each of them has had a response.
fn mark_met(
  requests: [Request],
  statement: Statement,
  at: Int,
  aims: [Int],
  left_out: [List<List<Int>>],
  edit unmet: List<Int>,
  edit unmet_things: List<List<Int>>,
) {
  met = aims.filter(i => {
    unmet.has(i)
      and responds(requests[i], statement)
      and (statement.stance == :promises
        or not requests[i].seeks_redress()
        or redresses(requests[i], statement))
  })

  for i in met { unmet_things[i].retain(thing => left_out[i][at].has(thing)) }
  unmet.retain(i => not (met.has(i) and unmet_things[i].is_empty()))
}

fn responds(request: Request, statement: Statement) -> Bool {
  statement.stance == :promises
    or (statement.stance == :tells
      and statement.gives(request)
      and not dates_another_thing(request, statement)
      and not does_another_thing(request, statement))
}

// A promise that the customer will hear is for what it's about, and for any request for it.
fn aims_of_notice(requests: [Request], statement: Statement, unmet: [Int]) -> List<Int> {
  granted = positions(requests, request => grants(request, statement))
  about = aims_by_topic(requests, statement, unmet, passed_over: granted)

  // It may share no word with its request, as "with a date" and "When will I get my lamp?" don't.
  means_post = names_the_post(statement) and not about.any(i => awaits_post(requests[i]))
  implied = unmet.filter(i => {
    not (granted.has(i) or about.has(i) or is_other_news(requests[i], statement))
      and ((about.is_empty() and statement.notice?.need == requests[i].need)
        or (means_post and awaits_post(requests[i])))
  })

  granted + about + implied[..min(1, implied.size)]
}

// The best match comes first. Another is kept only if it needs a different kind of answer, or if
// the statement has a word that's for it alone.
fn aims_by_topic(
  requests: [Request],
  statement: Statement,
  unmet: [Int],
  passed_over: [Int] = [],
) -> List<Int> {
  is_promise = statement.stance == :promises
  candidates = positions(requests, request => {
    if is_promise {
      not (shared_topics(request, statement).is_empty()
        or is_for_another_matter(requests, request, statement))
    } else {
      is_to_the_point(request, statement) and responds(request, statement)
    }
  })

  // "I've refunded them" is for a list before it's for one thing.
  is_for_list =
    candidates.any(i => requests[i].entry is not none) and speaks_of_several(statement.words)
  ranked = candidates.filter(i => not passed_over.has(i)).sorted_by(i => {
    weight =
      topics_for(requests[i], statement).sum(topic => if is_about_post(topic) { 1 } else { 2 })
    (
      -weight,
      not (names_need(statement.words, requests[i].need) or is_of_postage(requests[i], statement)),
      is_for_list and requests[i].entry is none and plurals_in(requests[i].words).is_empty(),
      not unmet.has(i),
      statement.day_shipped is not none and not requests[i].is_about_past,
      statement.value_for(requests[i]) is none,
    )
  })

  var chosen = List<Int>(), used = List<Topic>(), weighed = List<Int>()
  has_both = pairs.is_in(statement.words)
  for i in if is_promise { ranked } else { those_named(requests, statement, ranked) } {
    if weighed.has(i) { continue }
    shared = topics_for(requests[i], statement)
    need = requests[i].need
    is_outright = statement.value_for(requests[i]) is not none
      or statement.has_verdict()
      or shared.any(topic => topic is :subject(_) and not is_about_post(topic))
      or requests[i].topics.all(topic => shared.has(topic))
    is_another_kind =
      not is_promise and is_outright and chosen.all(other => requests[other].need != need)
    if (is_promise and chosen.is_empty())
        or is_another_kind
        or shared.any(topic => not used.has(topic)) {
      // "I've cancelled both" says no more of this request than of another like it.
      peers = if has_both {
        ranked.filter(other => is_alike(requests[i], requests[other], statement))
      } else {
        []
      }

      both = aims_of_both(requests, statement, peers, unmet)
      if both is not none { weighed.append(peers) }
      chosen.append(both else [i])
      used.append(shared)
    }
  }

  chosen
}

const postage = Phrases(["postage"])

// "I'll check the postage" is for its price before it's for "Do you ship to France?"
fn is_of_postage(request: Request, statement: Statement) -> Bool {
  statement.stance == :promises and request.need == :amount and postage.is_in(statement.words)
}

fn is_alike(request: Request, other: Request, statement: Statement) -> Bool {
  (mine, theirs) = (shared_topics(request, statement), shared_topics(other, statement))
  statement.value_for(request) == statement.value_for(other)
    and (mine + theirs).all(it => is_about_post(it) or (mine.has(it) and theirs.has(it)))
}

fn topics_for(request: Request, statement: Statement) -> List<Topic> {
  if statement.stance != :promises { return shared_topics(request, statement) }
  is_for_order = statement.travellers.has(the_order) and request.topics.all(is_about_post)
  promised_topics(request, statement) + (if is_for_order { [the_order] } else { [] })
}

// "1. I've refunded them" isn't just for the first item of a list.
fn aims_laid_out(requests: [Request], statement: Statement, reaches: [Reach]) -> List<Int> {
  claim result.is_empty() or result == aims_by_layout(requests, statement)

  aims = aims_by_layout(requests, statement)
  is_for_more = reaches.any(it => it.together.size > 1 and aims.any(i => it.together.has(i)))
  if is_for_more { [] } else { aims }
}

// A statement under a quoted question, or in a numbered list, is for that question.
fn aims_by_layout(requests: [Request], statement: Statement) -> List<Int> {
  claim result.size <= 1
  claim result.is_empty() or is_under_a_question(statement)

  match statement.lead {
    :item(number)
      if 1 <= number <= requests.size
        and foreign_topics(requests[number - 1], statement).is_empty() => [number - 1]
    :quote(wording) => {
      exact = positions(requests, request => wording.trim() == request.wording)
      if exact.size == 1 { return exact }
      quoted = positions(requests, request => wording.contains(request.wording))
      fitting = quoted.filter(i => responds(requests[i], statement))
      if quoted.size == 1 {
        quoted
      } else if fitting.size == 1 and statement.topics.is_empty() {
        fitting
      } else {
        []
      }
    }
    else => []
  }
}
