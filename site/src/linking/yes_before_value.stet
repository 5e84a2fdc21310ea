// Finds what a short yes or no is for, when another answer comes straight after it.
import ../email/request { Request }
import ../english/requests/needs { names_need }
import ../english/stance { makes_a_point }
import ../english/values { amounts_in }
import ../english/yes_no/short_verdicts { is_short_verdict, is_verdict_and_price, takes_no_yes }
import ../reply/statement { Statement, carries_on }
import ../text/words { Word }
import ./by_context { could_answer }

// If a short yes or no opens its paragraph and a value comes next, these are the requests that it's
// taken to lead up to. There are none in "Yes, we do. Postage is £9", so it answers as it would
// alone. `aims` has the requests that each statement has been given so far.
pub fn aims_led_up_to(
  requests: [Request],
  statements: [Statement],
  at: Int,
  aims: [List<Int>],
  unmet: [Int],
) -> List<Int>? {
  statement = statements[at]
  next = try statements.get(at + 1)
  if not (statement.has_verdict()
      and (next.lead == :same_paragraph or next.follows_and)
      and is_short_verdict(statement.words)
      and opens_paragraph(statements, at)) {
    return none
  }

  ahead = if aims[at + 1].is_empty() {
    unmet.filter(i => requests[i].need.is_a_value() and is_for(requests[i], next))
  } else {
    aims[at + 1]
  }

  if ahead.is_empty() or not ahead.all(i => requests[i].need.is_a_value()) { return none }

  // "Yes, we do" can't be for a "Can you…?" if there's a "Do you…?"
  echoed = unmet.filter(i => statement.echoes(requests[i]) and could_answer(requests[i], statement))
  later =
    aims_without_verdict(statements, at + 2, aims).filter(i => not takes_no_yes(requests[i].words))
  rivals = ((ahead + unmet).filter(i => asks_politely(requests[i])) + later).filter(
    i => echoed.is_empty() or statement.echoes(requests[i])
  )
  if rivals.is_empty() { return some([]) }
  if aims[at + 1].is_empty() and not later.is_empty() { later } else { none }
}

// "Yes, it's £40" answers what "Yes. It's £40" would. It's none for any other statement.
pub fn aims_of_verdict_and_price(
  requests: [Request],
  statements: [Statement],
  at: Int,
  aims: [List<Int>],
  unmet: [Int],
) -> List<Int>? {
  statement = statements[at]
  if not (is_verdict_and_price(statement.words) and opens_paragraph(statements, at)) { return none }
  later = aims_without_verdict(statements, at + 1, aims)
  possible = (unmet + later).filter(i => could_answer(requests[i], statement))
  asked = possible.filter(i => requests[i].need is :yes_or_no | :confirmation)

  // The price is only the one that's confirmed, after "Is it £40?"
  if asked.is_empty() or asked.any(i => has_a_price(requests[i].words)) { return none }
  priced = possible.filter(i => {
    requests[i].need == :amount
      and unmet.has(i)
      and requests[i].topics.all(topic => asked.any(other => requests[other].topics.has(topic)))
  })

  is_one_question = asked.all(i => requests[i].sentence == requests[asked[0]].sentence)
  (if is_one_question { asked } else { [] }) + (if priced.size == 1 { priced } else { [] })
}

fn has_a_price(words: [Word]) -> Bool {
  amounts_in(words).any(it => words[it.from..it.to].any(word => word.is_number()))
}

// A greeting or a "Good news!" may come first.
fn opens_paragraph(statements: [Statement], at: Int) -> Bool {
  for before in reverse 0..at {
    if not carries_on(statements[before + 1]) { break }
    statement = statements[before]
    if statement.stance != :courtesy and makes_a_point(statement.words) { return false }
  }

  true
}

// "It's £40" and "I'll check the price" share no topic with "How much is it?"
fn is_for(request: Request, statement: Statement) -> Bool {
  match statement.stance {
    :tells => could_answer(request, statement)
    :promises => names_need(statement.words, request.need)
    :wonders | :courtesy => false
  }
}

// Whether it needs more than a yes, but is worded so that a reply may well open with one.
fn asks_politely(request: Request) -> Bool {
  (request.need.is_a_value() or request.need is :reason | :steps | :detail)
    and not takes_no_yes(request.words)
}

// The requests that the rest of the paragraph turns to with no yes or no of their own.
fn aims_without_verdict(statements: [Statement], from: Int, aims: [List<Int>]) -> List<Int> {
  var found = List<Int>()
  for at in from..statements.size {
    if not carries_on(statements[at]) { break }
    if not statements[at].has_verdict() { found.extend(aims[at]) }
  }

  found
}
