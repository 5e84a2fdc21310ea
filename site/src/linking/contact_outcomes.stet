// Links a contact that's been made together with what came of it, as in "I've asked the maker and
// it's £4".
import ../answers/problem_answers { tells_when_or_where }
import ../email/request { Request, positions }
import ../english/promises/contact_findings { awaits_word, is_a_finding, is_only_a_date }
import ../english/stance { is_contact_made }
import ../reply/statement { Statement, carries_on }
import ../text/phrases { Phrases }
import ./by_context { aims_of_bare_answer }
import ./relevance { is_about_post, seeks_the_order }

pub const getting_it = Phrases(["come|comes|coming", "have|get|expect it|them"])

// Whether it has the form of an answer, and follows a contact that's been made, as "it's £4" does
// after "I've asked the maker". A bare yes in another sentence may be for anything.
pub fn is_outcome(statements: [Statement], at: Int) -> Bool {
  if not (0 < at < statements.size) { return false }
  (before, statement) = (statements[at - 1], statements[at])
  words = statement.words[..]
  before.stance == :promises
    and statement.stance == :tells
    and carries_on(statement)
    and is_contact_made(before.words)
    and not awaits_word(words)
    and (statement.located is not none
      or statement.amount is not none
      or (if statement.has_time() {
        getting_it.is_in(words) or statement.topics.any(is_about_post) or is_only_a_date(words)
      } else {
        before.runs_on() and (is_a_finding(words) or statement.short_answer is not none)
      }))
}

// "I've asked the warehouse and it's £4" is for the price, and defers nothing else.
pub fn aims_of_contact(
  requests: [Request],
  statements: [Statement],
  at: Int,
  aims: [List<Int>],
  unmet: [Int],
) -> List<Int>? {
  if not statements[at].runs_on() or not is_outcome(statements, at + 1) { return none }
  outcome = statements[at + 1]
  traced = positions(requests, request => match request.problem {
    some(problem) => tells_when_or_where(problem, outcome)
    none => seeks_the_order(request) and outcome.gives(request)
  })

  [
    aims[at + 1],
    aims_of_bare_answer(requests, outcome, [], unmet),
    traced.filter(i => not unmet.has(i)),
  ].first_where(it => not it.is_empty())
}
