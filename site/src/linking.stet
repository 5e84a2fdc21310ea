// Guesses which statements of a reply go with which requests. A wrong "answered" is worse than a
// missed one, since the clerk would stop looking, so a statement that could go anywhere is left
// out.
import ./english/stance { checking }
import ./english/topics { Topic }
import ./need { Need }
import ./relevance {
  foreign_topics, is_about_post, is_stale, is_to_the_point, names_a_rival, opens_with_another_thing,
  shared_topics,
}
import ./request { Request }
import ./statement { Statement }
import ./text/phrases { Phrases }

const points_back =
  Phrases(["it|that|this|they|yes|no|usually|normally|around|within", "of course", "we only"])

const everything_else =
  Phrases(["both|rest|everything|questions|these|those", "all [of] that|this"])

const need_names = [
  (Need.when, Phrases(["when|date|dates|timing|eta", "how long|soon"])),
  (Need.amount, Phrases(["price|prices|cost|costs|quote|fee", "how much"])),
  (Need.figure, Phrases(["size|measurements|dimensions", "how many"])),
  (Need.place, Phrases(["where"])),
  (Need.reason, Phrases(["why"])),
]

// For each statement, the positions of the requests that it's aimed at.
pub fn aims_of(requests: [Request], statements: [Statement]) -> List<List<Int>> {
  var aims = List.filled(statements.size, List<Int>())
  var unmet = List.filled_by(requests.size, i => i)
  for at, statement in statements {
    aims[at] = aims_by_layout(requests, statement)
    if aims[at].is_empty() { aims[at] = aims_by_topic(requests, statement, unmet) }
    unmet.retain(i => not (aims[at].has(i) and responds(requests[i], statement)))
  }

  // "Yes" and "That's £3" name no topic, so they go by their neighbours and by what's still unmet.
  for at, statement in statements {
    if not aims[at].is_empty() { continue }
    nearby = nearby_aims(requests, statements, aims, at)
    aims[at] = match statement.stance {
      // In "I'll check. It may take two days", it's the checking that takes two days.
      :tells if at > 0 and statements[at - 1].stance == :promises and carries_on(statement) => []
      :tells => aims_of_bare_answer(requests, statement, nearby, unmet)
      :promises => aims_of_bare_promise(requests, statement, nearby, unmet)
      :wonders | :courtesy => []
    }

    unmet.retain(i => not (aims[at].has(i) and responds(requests[i], statement)))
  }

  aims
}

fn responds(request: Request, statement: Statement) -> Bool {
  statement.stance == :promises or (statement.stance == :tells and statement.gives(request.need))
}

fn positions(requests: [Request], is_wanted: fn(Request) -> Bool) -> List<Int> {
  List.filled_by(requests.size, i => i).filter(i => is_wanted(requests[i]))
}

// The best match comes first. Another is kept only if it needs a different kind of answer, or if
// the statement has a word that's for it alone.
fn aims_by_topic(requests: [Request], statement: Statement, unmet: [Int]) -> List<Int> {
  is_promise = statement.stance == :promises
  candidates = positions(requests, request => {
    if is_promise {
      not shared_topics(request, statement).is_empty()
    } else {
      is_to_the_point(request, statement) and responds(request, statement)
    }
  })

  ranked = candidates.sorted_by(i => {
    weight =
      shared_topics(requests[i], statement).sum(topic => if is_about_post(topic) { 1 } else { 2 })
    (
      -weight,
      not names_need(statement, requests[i].need),
      not unmet.has(i),
      statement.value_for(requests[i].need) is none,
    )
  })

  var chosen = List<Int>(), used = List<Topic>()
  for i in ranked {
    shared = shared_topics(requests[i], statement)
    need = requests[i].need
    is_outright = statement.value_for(need) is not none
      or statement.has_verdict()
      or shared.any(topic => topic is :subject(_) and not is_about_post(topic))
      or requests[i].topics.all(topic => shared.has(topic))
    is_another_kind =
      not is_promise and is_outright and chosen.all(other => requests[other].need != need)
    if is_another_kind or shared.any(topic => not used.has(topic)) {
      chosen.push(i)
      used.append(shared)
    }
  }

  chosen
}

// A statement under a quoted question, or in a numbered list, is for that question.
fn aims_by_layout(requests: [Request], statement: Statement) -> List<Int> {
  match statement.lead {
    :item(number)
      if 1 <= number <= requests.size
        and foreign_topics(requests[number - 1], statement).is_empty() => [number - 1]
    :quote(wording) => {
      exact = positions(requests, request => wording.trim() == request.wording)
      if exact.size == 1 { return exact }
      quoted = positions(requests, request => wording.contains(request.wording))
      fitting = quoted.filter(i => responds(requests[i], statement))
      if quoted.size == 1 {
        quoted
      } else if fitting.size == 1 and statement.topics.is_empty() {
        fitting
      } else {
        []
      }
    }
    else => []
  }
}

// The requests that the paragraph has turned to by this point, or else those that it turns to next.
fn nearby_aims(
  requests: [Request],
  statements: [Statement],
  aims: [List<Int>],
  at: Int,
) -> List<Int> {
  for before in reverse 0..at {
    if not carries_on(statements[before + 1]) { break }
    if not aims[before].is_empty() { return aims[before] }
    mentioned = positions(requests, request => is_to_the_point(request, statements[before]))
    if not mentioned.is_empty() { return mentioned }
  }

  if statements.get(at + 1) is some(next) and carries_on(next) { aims[at + 1] } else { [] }
}

fn carries_on(statement: Statement) -> Bool { statement.lead is :same_sentence | :same_paragraph }

fn aims_of_bare_answer(
  requests: [Request],
  statement: Statement,
  nearby: [Int],
  unmet: [Int],
) -> List<Int> {
  possible = positions(requests, request => could_answer(request, statement))
  near = possible.filter(i => nearby.has(i))
  if (near.first_where(i => unmet.has(i)) else near.first()) is some(i) { return [i] }

  // Once a paragraph is about one thing, its "it" isn't a different thing that was asked about.
  open = possible.filter(i => {
    unmet.has(i)
      and (nearby.is_empty()
        or requests[i].topics.all(
          topic => topic == :subject(:arrival)
            or nearby.any(other => requests[other].topics.has(topic))
        ))
  })

  echoed = open.filter(i => statement.words.any(word => word.text == requests[i].words[0].text))
  if open.size == 1 { open } else if echoed.size == 1 { echoed } else { [] }
}

fn could_answer(request: Request, statement: Statement) -> Bool {
  if not statement.gives(request.need)
      or is_stale(request, statement)
      or names_a_rival(request, statement)
      or opens_with_another_thing(request, statement) {
    return false
  }

  foreign = foreign_topics(request, statement)
  changes_subject = foreign.any(topic => topic is :subject(_) and not is_implied(request, topic))
  is_bare = foreign.is_empty()
    or (not changes_subject and (request.topics.is_empty() or points_back.begins(statement.words)))
  match request.need {
    :when | :amount | :figure | :place => is_bare
    :yes_or_no | :confirmation => is_bare and statement.has_verdict()
    // A reason or a set of steps is bound to bring up new things.
    :reason | :steps => not changes_subject and not foreign.is_empty()
    :choice | :detail => is_bare and not foreign.is_empty() and points_back.begins(statement.words)
  }
}

// "Do you have it?" is about stock without saying so. "When can I expect it?" is about the post,
// and so are most of a shop's reasons and instructions.
fn is_implied(request: Request, topic: Topic) -> Bool {
  (topic == :subject(:stock) and request.wording.contains("you have"))
    or (is_about_post(topic) and (request.topics.is_empty() or request.need is :reason | :steps))
}

// A promise that names nothing defers just one request, so that it can't hide a forgotten one.
fn aims_of_bare_promise(
  requests: [Request],
  statement: Statement,
  nearby: [Int],
  unmet: [Int],
) -> List<Int> {
  if everything_else.is_in(statement.words) { return unmet }
  named = unmet.filter(i => names_need(statement, requests[i].need))
  near = nearby.filter(i => unmet.has(i))
  is_new_errand = statement.lead != :same_sentence and checking.is_in(statement.words)
  choices = named + near + (if is_new_errand { unmet + nearby } else { nearby + unmet })
  choices[..min(1, choices.size)]
}

fn names_need(statement: Statement, need: Need) -> Bool {
  need_names.any(((named, phrases)) => named == need and phrases.is_in(statement.words))
}
