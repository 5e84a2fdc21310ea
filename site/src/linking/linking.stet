// Guesses which statements of a reply go with which requests. A wrong "answered" is worse than a
// missed one, since the clerk would stop looking, so a statement that could go anywhere is left
// out.
import ../answers/jobs_on_other_things { strays_from }
import ../email/request { Request }
import ../english/dates/hours { asks_the_hour }
import ../english/values { times_in }
import ../reply/statement { Statement }
import ./by_context { aims_by_context }
import ./by_layout { aims_by_layout, aims_laid_out }
import ./by_topic { aims_by_topic, aims_of_notice }
import ./contact_outcomes { is_outcome }
import ./lists/bullet_coverage { BulletListReach, reaches_of, with_items_together }
import ./order_whereabouts { aim_of_whereabouts }
import ./problems/responses { is_kept_from }
import ./problems/substitutes { may_send_another_thing, sends_one }
import ./time/put_off_hours { puts_off_hour }
import ./time/question_for_wait {
  aims_of_wait, asks_when, has_one_when_at_most, is_for_other_leg, is_granted, is_under_a_question,
  move_to_its_leg, narrow_wait, times_a_check,
}
import ./time/shipping_or_arriving {
  dates_other_leg, gives_a_date, move_dates_to_their_legs, open_to_date, twin_of,
}
import ./unmet { Unmet }

// For each statement, the positions of the requests that it's aimed at. `responses` has the
// cards that each has been given already, for the problems that they have or stand for.
pub fn aims_of(
  requests: [Request],
  statements: [Statement],
  responses: [List<Int>] = [],
) -> List<List<Int>> {
  claim result.size == statements.size
  claim every at in 0..statements.size { keeps_to_one_wait(requests, statements, at, result[at]) }
  claim every at in 0..statements.size { keeps_dates_apart(requests, statements, at, result[at]) }

  linker = Linker(requests, statements, responses)
  var unmet = Unmet(requests, statements, responses)

  // Three passes share out the requests, and each takes only what those before it left.
  (named, is_placed) = linker.link_by_layout_and_topic(edit unmet)
  places = linker.find_places(named, edit unmet)
  aims = linker.link_by_context(named, is_placed, edit unmet)

  // Three more then finish each statement's links.
  finished = List.filled_by(statements.size, at => {
    trimmed = linker.without_other_leg(at, aims)
    located = linker.with_place(trimmed, places[at])
    linker.with_responses(at, located)
  })

  // None of those three breaks a rule that the first three kept.
  prove linker.keeps_rules(finished)
  finished
}

// What every pass reads, and none changes.
type Linker {
  requests: [Request],
  statements: [Statement],
  responses: [List<Int>],
  // For each statement, the items that it may speak for in each bulleted list.
  reaches: List<List<BulletListReach>>,
  // For each request and each statement, whether they can't go together, whatever words they share.
  is_unfit: List<List<Bool>>,
}

fn Linker.new(requests: [Request], statements: [Statement], responses: [List<Int>]) -> Linker {
  reaches = reaches_of(requests, statements)
  is_unfit =
    List.filled_by(requests.size, i => unfit_for(i, requests, statements, responses, reaches))
  Linker { requests, statements, responses, reaches, is_unfit }
}

// Links each statement that shows by itself what it's for. It also returns whether each is a wait
// that's now known to be for one thing, and so can't answer when another will happen.
fn Linker.link_by_layout_and_topic(self, edit unmet: Unmet) -> (List<List<Int>>, List<Bool>) {
  claim @keeps_rules(result.0) and has_placed_checks(@statements, result.1, @statements.size)

  var aims = List.filled(@statements.size, List<Int>())
  var is_placed = List.filled(@statements.size, false)
  for at, statement in @statements {
    invariant @keeps_rules(aims) and has_placed_checks(@statements, is_placed, at)

    if statement.is_in_signature { continue }
    aims[at] = aims_laid_out(@requests, statement, @reaches[at])
    if aims[at].is_empty() {
      (guessed, is_settled) = @guess_by_topic(at, aims, unmet.requests)
      aims[at] = guessed
      is_placed[at] = is_settled
    }

    aims[at].retain(i => not @is_unfit[i][at])

    // A contact leaves its request for the answer that follows.
    if not is_outcome(@statements, at + 1) { unmet.meet(@requests, statement, at, aims[at]) }
  }

  (aims, is_placed)
}

// For each statement, the question that it tells the order's place for. The link is made later,
// since the statement may have another answer that only its context can place.
fn Linker.find_places(self, aims: [List<Int>], edit unmet: Unmet) -> List<Int?> {
  claim every place in result {
    if place is some(i) { not asks_when(@requests, i) }
  }

  var places: List<Int?> = List.filled(@statements.size, none)
  for at, statement in @statements {
    if statement.is_in_signature { continue }
    i = aim_of_whereabouts(@requests, statement, aims[at], unmet.requests) else continue
    places[at] = i
    unmet.remove(i)
  }

  places
}

// Links the statements that are left. They've waited so that they can't take a request that a later
// sentence names.
fn Linker.link_by_context(
  self,
  take named: List<List<Int>>,
  is_placed: [Bool],
  edit unmet: Unmet,
) -> List<List<Int>> {
  proved require @keeps_rules(named) and has_placed_checks(@statements, is_placed, @statements.size)
  claim @keeps_rules(result)

  var aims = named
  for at, statement in @statements {
    invariant @keeps_rules(aims)

    if statement.is_in_signature or not aims[at].is_empty() { continue }
    aims[at] = @guess_by_context(at, aims, unmet.requests, is_placed[at])
    aims[at].retain(i => not @is_unfit[i][at])
    unmet.meet(@requests, statement, at, aims[at])
  }

  aims
}

// "I've chased the courier and it will arrive on Friday" doesn't put off when it will ship.
fn Linker.without_other_leg(self, at: Int, aims: [List<Int>]) -> List<Int> {
  claim every i in result { aims[at].has(i) }

  if at + 1 == @statements.size or not @statements[at].runs_on() { return aims[at] }
  other_legs = aims[at + 1].filter_map(i => twin_of(@requests, i))
  aims[at].filter(i => not other_legs.has(i))
}

// A statement answers one question about where at most.
fn Linker.with_place(self, take aims: List<Int>, place: Int?) -> List<Int> {
  claim every i in result { aims.has(i) or place == some(i) }

  question = place else return aims
  aims.filter(other => @requests[other].need != :place) + [question]
}

// Adds the cards that the statement was given for their problems.
fn Linker.with_responses(self, at: Int, take aims: List<Int>) -> List<Int> {
  proved require 0 <= at < @statements.size and @keeps_rules_at(at, aims)
  claim @keeps_rules_at(at, result)

  cards = @responses.get(at) else return aims

  // A date is left to the other passes, which know what it's for.
  is_timed = @statements[at].waited_for is not none or gives_a_date(@statements[at])
  aims + cards.filter(i => {
    not aims.has(i)
      and (@requests[i].need == :remedy
        or not (@is_unfit[i][at] or (@requests[i].need == :when and is_timed)))
  })
}

// The statement's requests, and whether it's a wait whose question about when is now settled.
fn Linker.guess_by_topic(self, at: Int, aims: [List<Int>], unmet: [Int]) -> (List<Int>, Bool) {
  proved require 0 <= at < @statements.size
  claim @keeps_rules_at(at, result.0)
  claim if times_a_check(@statements, at) { result.1 }

  statement = @statements[at]
  by_topic = if puts_off_hour(@statements, at) {
    []
  } else if statement.stance == :promises and statement.notice is not none {
    aims_of_notice(@requests, statement, unmet)
  } else {
    aims_by_topic(@requests, statement, unmet)
  }

  var guessed = with_items_together(@requests, statement, @reaches[at], by_topic, unmet)
  awaited = aims_of_wait(@requests, @statements, at, guessed, aims, unmet)
  if awaited is some(questions) {
    guessed = questions + guessed.filter(i => @requests[i].need != :when)
  }

  narrowed = narrow_wait(@requests, statement, by_leg(@requests, @statements, at, guessed), unmet)
  is_placed = awaited is not none or narrowed.size < guessed.size
  (narrowed, is_placed)
}

fn Linker.guess_by_context(
  self,
  at: Int,
  aims: [List<Int>],
  unmet: [Int],
  is_placed: Bool,
) -> List<Int> {
  proved require 0 <= at < @statements.size and (is_placed or not times_a_check(@statements, at))
  claim @keeps_rules_at(at, result)

  open = open_to_date(@requests, @statements, at, unmet)
  by_context = aims_by_context(@requests, @statements, at, aims, open)
  together = with_items_together(@requests, @statements[at], @reaches[at], by_context, unmet)
  guessed = by_leg(@requests, @statements, at, together)
  narrow_wait(@requests, @statements[at], guessed, unmet)
    .filter(i => not is_placed or @requests[i].need != :when)
}

fn by_leg(requests: [Request], statements: [Statement], at: Int, guessed: [Int]) -> List<Int> {
  claim every i in result {
    not is_for_other_leg(requests, statements, at, i)
      and not dates_other_leg(requests, statements, at, i)
  }

  claim if times_a_check(statements, at) {
    every i in result { guessed.has(i) }
  }

  if gives_a_date(statements[at]) {
    move_dates_to_their_legs(requests, statements, at, guessed)
  } else {
    move_to_its_leg(requests, statements, at, guessed)
  }
}

// For each statement, whether it can't be for this request, whatever words they share. "Friday
// (time tbc)" doesn't answer "What time will it arrive?"
fn unfit_for(
  i: Int,
  requests: [Request],
  statements: [Statement],
  responses: [List<Int>],
  reaches: [List<BulletListReach>],
) -> List<Bool> {
  request = requests[i]
  var is_unfit = strays_from(request, statements)
  for at, cards in responses {
    statement = statements[at]
    is_for_problem =
      cards.any(other => requests[other].need == :remedy or (other != i and sends_one(statement)))
    if (is_for_problem and is_kept_from(request, statement))
        or may_send_another_thing(request, requests, statement) {
      is_unfit[at] = true
    }
  }

  for at, reach in reaches {
    if reach.any(it => it.barred.has(i)) { is_unfit[at] = true }
  }

  if not asks_the_hour(request.words) { return is_unfit }
  List.filled_by(statements.size, at => is_unfit[at] or puts_off_hour(statements, at + 1))
}

// The two rules that follow hold of every statement's aims.
spec fn Linker.keeps_rules(self, aims: [List<Int>]) -> Bool {
  aims.size == @statements.size and every at in 0..aims.size { @keeps_rules_at(at, aims[at]) }
}

spec fn Linker.keeps_rules_at(self, at: Int, aims: [Int]) -> Bool {
  require 0 <= at < @statements.size

  keeps_to_one_wait(@requests, @statements, at, aims)
    and keeps_dates_apart(@requests, @statements, at, aims)
}

spec fn keeps_to_one_wait(
  requests: [Request],
  statements: [Statement],
  at: Int,
  aims: [Int],
) -> Bool {
  require 0 <= at < statements.size

  statement = statements[at]
  if statement.waited_for is none { return true }

  // A time to allow goes to one question about when at most.
  has_one_when_at_most(requests, aims) and every i in aims {
    if asks_when(requests, i) {
      // That isn't about the past, unless the clerk puts it under the question or gives a date too.
      (not requests[i].is_about_past
          or is_under_a_question(statement)
          or times_in(statement.words).size > 1)
        // After a promise to check, it can only say when that promise will be kept.
        and (not times_a_check(statements, at) or is_granted(requests, i, statements[at - 1]))
        // It isn't given to shipping if it's for arriving and both are asked, nor the other way
        // round.
        and (is_under_a_question(statement) or not is_for_other_leg(requests, statements, at, i))
    }
  }
}

// If both are asked, a date for shipping never goes to arriving, nor the other way round, unless
// it's written under that very question.
spec fn keeps_dates_apart(
  requests: [Request],
  statements: [Statement],
  at: Int,
  aims: [Int],
) -> Bool {
  require 0 <= at < statements.size

  every i in aims {
    not asks_when(requests, i)
      or not dates_other_leg(requests, statements, at, i)
      or aims_by_layout(requests, statements[at]).has(i)
  }
}

// This keeps linking by context from giving the time of a check to another question.
spec fn has_placed_checks(statements: [Statement], is_placed: [Bool], count: Int) -> Bool {
  count <= statements.size == is_placed.size and every at in 0..count {
    if times_a_check(statements, at) and not statements[at].is_in_signature { is_placed[at] }
  }
}
