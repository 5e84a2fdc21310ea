// Guesses which problems each statement of a reply responds to. As with requests, one that could go
// to either of two goes to neither.
import ../../answers/jobs_on_other_things { additions }
import ../../answers/problem_answers { asks_for_more, is_enough, puts_right, tells_when_or_where }
import ../../answers/remedy_request_answers { is_what_was_asked }
import ../../email/need { Need }
import ../../email/request { Request, positions }
import ../../english/details/details { Detail }
import ../../english/lists/both { says_both_problems }
import ../../english/problems/remedies { Means, Remedy, remedies_in }
import ../../english/problems/soothing { soothes }
import ../../problems/problem { Problem }
import ../../problems/remedy_fit { Choice, choices_for, could_be_for }
import ../../problems/remedy_requests { remedies_asked_for }
import ../../reply/statement { Statement }
import ../../text/words { words_of }
import ../linking { aims_of }
import ../relevance { awaits_post, is_about_post, names_the_post }
import ./problem_in_hand { Matter, matters_of, names_request, problems_named }
import ./substitutes { is_given_instead, is_one_asked_for, rivals_request }

// For each statement, the positions of the cards whose problems it's aimed at. Promises are left to
// linking.stet, which shares them out among all the cards.
pub fn responses_to(
  told: [Problem],
  requests: [Request],
  statements: [Statement],
) -> List<List<Int>> {
  claim if told.is_empty() and every request in requests { request.grievances.is_empty() } {
    result.is_empty()
  }

  problems = with_grievances(told, requests)
  if problems.is_empty() { return [] }
  matters = matters_of(problems, requests, statements)
  asked = requests.flat_map(remedies_asked_for)
  traced = List.filled_by(problems.size, i => tracing(i, problems, requests, statements, matters))
  var meant = List.filled_by(statements.size, at => {
    statement = statements[at]
    if statement.is_in_signature or statement.stance == :promises { return [] }
    remedies_in(statement.words)
        .flat_map(remedy => put_right_by(remedy, statement, matters[at], problems, asked))
      + List.filled_by(problems.size, i => i).filter(i => traced[i].has(at))
  })

  // A question back waits for the answers, so that it goes to a problem that has none.
  supplied = requests.first()?.supplied else []
  var met = Set.of(meant.flat_map(it => it))
  var cards = List.filled_by(
    statements.size,
    at => cards_among(requests, problems, meant[at])
      + requests_met_by(statements[at], matters[at], problems, requests),
  )
  for at, statement in statements {
    if statement.is_in_signature or statement.stance == :promises or not meant[at].is_empty() {
      continue
    }

    queried = asked_about(statement, matters[at], problems, requests, supplied, met)
    for i in queried { met.add(i) }
    cards[at] += cards_among(requests, problems, queried)
      + requests_among(requests, problems, queried)
  }

  cards
}

// A problem that's told only inside a request can be put right or asked about like the rest.
fn with_grievances(told: [Problem], requests: [Request]) -> List<Problem> {
  inside =
    requests.flat_map(it => it.grievances).filter(it => not told.any(other => it.is_same_as(other)))
  (told + inside).sorted_by(it => it.span.start)
}

// A remedy needn't share a word with its request, as "That's only a hold" doesn't with "Please
// refund me". One that names nothing is left alone if another request asks for it too.
fn requests_met_by(
  statement: Statement,
  matter: Matter,
  problems: [Problem],
  requests: [Request],
) -> List<Int> {
  if statement.is_in_signature
      or statement.stance == :promises
      or not requests.any(it => it.seeks_redress()) {
    return []
  }

  remedies_in(statement.words).flat_map(remedy => {
    asked = choices_for(remedy, problems).flat_map(choice => {
      chosen = requests_among(requests, problems, chosen_among(choice, statement, matter))
      chosen.filter(i => {
        is_what_was_asked(remedy, requests[i])
          and (choice.is_named
            or (not (matter.is_named and matter.problems.is_empty() and not matter.requests.has(i))
              and requests.count(other => asks_for(other, remedy.means)) <= chosen.size))
      })
    })

    if remedy.is_of_one {
      positions(requests, it => is_one_asked_for(remedy, it, requests))
        .filter(i => not has_turned_from(i, matter, problems, requests))
    } else {
      asked + requests_met_instead(remedy, statement, matter, problems, requests)
    }
  })
}

// A different remedy is for the request whose goods it names, or else the only card that it could
// be for.
fn requests_met_instead(
  remedy: Remedy,
  statement: Statement,
  matter: Matter,
  problems: [Problem],
  requests: [Request],
) -> List<Int> {
  possible = positions(requests, it => is_given_instead(remedy, it, statement))
  if possible.is_empty() { return [] }
  by_problem = choices_for(remedy, problems).flat_map(choice => {
    chosen = chosen_among(choice, statement, matter)
    requests_among(requests, problems, chosen).filter(i => {
      choice.is_named
        or chosen.any(it => matter.problems.has(it))
        or not (has_turned_from(i, matter, problems, requests)
          or requests.any(other => rivals_request(other, requests[i])))
    })
  })

  // The mug is only in the request, in "It's chipped. Could I have a new mug?"
  by_name =
    possible.filter(i => remedies_asked_for(requests[i]).any(it => remedy.goods.could_be(it.goods)))
  possible.filter(i => by_problem.has(i) or by_name == [i])
}

// Whether the paragraph was last speaking of some other card.
fn has_turned_from(i: Int, matter: Matter, problems: [Problem], requests: [Request]) -> Bool {
  not (matter.problems.is_empty() and matter.requests.is_empty())
    and not matter.requests.has(i)
    and not matter.problems.any(it => requests[i].grievances.has(problems[it]))
}

fn asks_for(request: Request, means: Means) -> Bool {
  remedies_asked_for(request).any(wanted => wanted.means == means)
}

// Like a promise, an ask that names nothing defers just one problem, so that it can't hide others.
// It mustn't bring along a remedy that was for no problem in particular.
fn asked_about(
  statement: Statement,
  matter: Matter,
  problems: [Problem],
  requests: [Request],
  supplied: [Detail],
  met: Set<Int>,
) -> List<Int> {
  among = positions_of(
    problems,
    it => asks_for_more(it, supplied, statement) and not puts_right(it, statement),
  )
  near = among.filter(i => {
    matter.problems.has(i)
      or (matter.problems.is_empty()
        and matter.requests.any(it => requests[it].grievances.has(problems[i])))
  })

  if matter.is_named or matter.is_laid_out { return near }
  if among.size == 2 and says_both_problems(statement.words) { return among }
  wants_photo = statement.asks_for.has(:photo)
  best = among.min_by(
    i => (not near.has(i), wants_photo and problems[i].kind is :late | :charged, met.has(i))
  )
  [best].filter_map(it => it)
}

// The positions of the statements that would answer "When will it arrive?" or "Where is it?" about
// this problem's thing, if it's late.
fn tracing(
  i: Int,
  problems: [Problem],
  requests: [Request],
  statements: [Statement],
  matters: [Matter],
) -> List<Int> {
  problem = problems[i]
  telling = List.filled_by(statements.size, at => at).filter(at => {
    tells_when_or_where(problem, statements[at])
      and is_about(i, problems, requests, statements[at], matters[at])
  })

  if telling.is_empty() { return [] }
  name = problem.awaited?.name
    else (if problem.goods.name.is_empty() { "order" } else { problem.goods.name[..] })
  var answering = List<Int>()
  for text in ["When will my {name} arrive?", "Where is my {name}?"] {
    question = Request(text, 0, words_of(text), [])
    aims = aims_of([question], statements)
    answering += telling.filter(at => not aims[at].is_empty() and statements[at].gives(question))
  }

  answering
}

// A date or a place that names nothing is this problem's only if nothing else is awaiting one.
fn is_about(
  i: Int,
  problems: [Problem],
  requests: [Request],
  statement: Statement,
  matter: Matter,
) -> Bool {
  if matter.problems.has(i) {
    return matter.problems.count(it => problems[it].kind == :late) == 1
      or names_goods(statement, problems[i])
      or says_both_problems(statement.words)
  }

  // "It will come on Friday" goes on about a new lamp or a refund, but no refund is at the depot.
  is_of_parcel = statement.located is not none or names_the_post(statement)
  if matter.problems.any(it => problems[it].kind != :charged or not is_of_parcel) { return false }
  if matter.is_named and not matter.requests.is_empty() { return false }
  rivals = requests.count(request => {
    request.need == (if statement.has_coming_time() { Need.when } else { Need.place })
      and (awaits_post(request)
        or not statement.topics.any(is_about_post) and statement.located is none)
  })

  awaiting = rivals + problems.count(it => it.kind == :late)
  awaiting == 1 or (awaiting == 2 and says_both_problems(statement.words))
}

fn names_goods(statement: Statement, problem: Problem) -> Bool {
  problem.terms().any(term => statement.topics.has(term))
}

fn put_right_by(
  remedy: Remedy,
  statement: Statement,
  matter: Matter,
  problems: [Problem],
  asked: [Remedy],
) -> List<Int> {
  choices_for(remedy, problems).flat_map(choice => {
    chosen = chosen_among(choice, statement, matter).filter(i => is_enough(remedy, problems[i]))
    if choice.is_named or chosen.size == 2 { return chosen }

    // The refund in "I've cancelled the chair and refunded you" is for the chair.
    if matter.is_named and matter.problems.is_empty() { return [] }

    // A remedy that a request asked for goes to that request, unless the reply has turned to this
    // problem and it's plainly a second one.
    chosen.filter(i => asked.all(wanted => {
      wanted.means != remedy.means
        or (matter.problems == [i]
          and (matter.is_laid_out
            or additions.is_in(statement.words)
            or not could_be_for(wanted, problems[i])))
    }))
  })
}

fn chosen_among(choice: Choice, statement: Statement, matter: Matter) -> List<Int> {
  if choice.is_plain or choice.among.size == 1 { return choice.among }
  near = choice.among.filter(i => matter.problems.has(i))
  if says_both_problems(statement.words) {
    return if choice.among.size == 2 { choice.among } else if near.size == 2 { near } else { [] }
  }

  if near.size == 1 { near } else { [] }
}

// Whether a statement that answers a problem is no answer to this request as well. "We'll send a
// new lamp today" doesn't say when the chair will come.
pub fn is_kept_from(request: Request, statement: Statement) -> Bool {
  goods = request.topics.filter(topic => topic is :word(_))
  not (goods.is_empty()
      or goods.any(topic => statement.topics.has(topic))
      or says_both_problems(statement.words))
    and (request.need is :when | :place or not remedies_asked_for(request).is_empty())
}

// For each statement, the positions of the cards whose problems it speaks of, even if it answers
// none. An apology that names nothing is for them all.
pub fn mentions_of(
  told: [Problem],
  requests: [Request],
  statements: [Statement],
) -> List<List<Int>> {
  problems = with_grievances(told, requests)
  if problems.is_empty() { return [] }
  statements.map(statement => {
    mentioned = mentioned_by(statement, problems, requests)
    cards_among(requests, problems, mentioned) + requests_among(requests, problems, mentioned)
  })
}

fn mentioned_by(statement: Statement, problems: [Problem], requests: [Request]) -> List<Int> {
  is_soothing = soothes(statement.words)
  if statement.stance == :promises or (statement.stance == :courtesy and not is_soothing) {
    return []
  }

  named = problems_named(problems, statement)
  if not named.is_empty() or requests.any(request => names_request(request, statement)) {
    return named
  }

  remedies = remedies_in(statement.words)
  positions_of(problems, problem => {
    is_soothing
      or (problem.kind == :late and statement.topics.any(is_about_post))
      or remedies.any(remedy => could_be_for(remedy, problem))
  })
}

fn positions_of(problems: [Problem], is_wanted: fn(Problem) -> Bool) -> List<Int> {
  List.filled_by(problems.size, i => i).filter(i => is_wanted(problems[i]))
}

// A problem that a request stands for has no card.
fn cards_among(requests: [Request], problems: [Problem], chosen: [Int]) -> List<Int> {
  chosen.filter_map(
    i => requests.find_where(it => it.span == problems[i].span and it.problem == problems[i])
  )
}

// The requests that ask for a remedy for any of these problems.
fn requests_among(requests: [Request], problems: [Problem], chosen: [Int]) -> List<Int> {
  if chosen.is_empty() { return [] }
  positions(requests, request => chosen.any(i => request.grievances.has(problems[i])))
}
