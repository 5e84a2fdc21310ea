// The rule for what one clause of a reply does for a problem, supposing that it's about it.
import ../english/details/details { Detail }
import ../english/problems/complaints { Kind }
import ../english/problems/remedies { Remedy, remedies_in }
import ../english/problems/soothing { asks_for_a_fact }
import ../problems/problem { Problem }
import ../problems/remedy_fit { could_be_for }
import ../reply/statement { Statement }
import ../text/phrases { Phrases }

pub fn puts_right(problem: Problem, statement: Statement) -> Bool {
  statement.stance != :promises
    and (remedies_in(statement.words).any(remedy => is_enough(remedy, problem))
      or tells_when_or_where(problem, statement))
}

const with_the_bank =
  Phrases(["is|was [now|still|already] [back] with|at|in|on the|your|our bank|card|account"])

// Whether it has the form of an answer to "When will it arrive?" or "Where is it?"
pub fn tells_when_or_where(problem: Problem, statement: Statement) -> Bool {
  claim if result {
    (any date in statement.dates { date.is_coming and date.of == :main_point })
      or statement.located is not none
      or (problem.awaited == :refund and with_the_bank.is_in(statement.words))
  }

  is_placed = match statement.located {
    none => problem.awaited == :refund and with_the_bank.is_in(statement.words)
    some(:other(name)) => name.any(
      topic => problem.terms().has(topic) or topic is :subject(it) and problem.awaited == it
    )
    some(:order | :it | :goods) => true
  }

  problem.kind == :late
    and statement.stance == :tells
    and (is_placed
      or (statement.notice is none
        and statement.dates.any(it => it.is_coming and it.of == :main_point)))
}

pub fn is_enough(remedy: Remedy, problem: Problem) -> Bool {
  could_be_for(remedy, problem) and match remedy.manner {
    :mentioned => false
    :given => true
    // The customer already knows that their late refund is meant to be coming.
    :awaited => problem.awaited is none
    :routine => problem.kind != :late
    :refused => problem.kind != :charged
  }
}

table bears_on(detail: Detail, kind: Kind) -> Bool {
  :email_address or :phone_number           | _                 => false
  :address or :postcode                     | :late or :missing => true
  :size or :colour                          | :wrong            => true
  :address or :postcode or :size or :colour | _                 => false
  _                                         | _                 => true
}

// Whether it asks for a photo or a detail of the problem that isn't among those `supplied`.
pub fn asks_for_more(problem: Problem, supplied: [Detail], statement: Statement) -> Bool {
  if statement.asks_for.is_empty() { return asks_for_a_fact(statement.words) }
  statement.asks_for.any(detail => bears_on(detail, problem.kind) and not supplied.has(detail))
}
