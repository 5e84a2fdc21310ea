// Finds the request for a statement by the quoted line or the number that it's written under.
import ./items { Reach }
import ./relevance { foreign_topics, responds }
import ./request { Request, positions }
import ./statement { Statement }
import ./waiting { is_under_a_question }

// "1. I've refunded them" isn't just for the first item of a list.
pub fn aims_laid_out(requests: [Request], statement: Statement, reaches: [Reach]) -> List<Int> {
  claim result.is_empty() or result == aims_by_layout(requests, statement)

  aims = aims_by_layout(requests, statement)
  is_for_more = reaches.any(it => it.together.size > 1 and aims.any(i => it.together.has(i)))
  if is_for_more { [] } else { aims }
}

// A statement under a quoted question, or in a numbered list, is for that question.
pub fn aims_by_layout(requests: [Request], statement: Statement) -> List<Int> {
  claim result.size <= 1
  claim result.is_empty() or is_under_a_question(statement)

  match statement.lead {
    :item(number)
      if 1 <= number <= requests.size
        and foreign_topics(requests[number - 1], statement).is_empty() => [number - 1]
    :quote(wording) => {
      exact = positions(requests, request => wording.trim() == request.wording)
      if exact.size == 1 { return exact }
      quoted = positions(requests, request => wording.contains(request.wording))
      fitting = quoted.filter(i => responds(requests[i], statement))
      if quoted.size == 1 {
        quoted
      } else if fitting.size == 1 and statement.topics.is_empty() {
        fitting
      } else {
        []
      }
    }
    else => []
  }
}
