// Reads the quoted line or the number that a statement is written under, and finds its request by
// that.
import ../email/request { Request, positions }
import ../reply/statement { Statement, carries_on }
import ./lists/bullet_coverage { BulletListReach }
import ./relevance { foreign_topics, responds }
import ./time/question_for_wait { is_under_a_question }

// The requests that the statement is the first to be written under: the one with its number, or all
// whose words are in the quote. The rest of linking starts from this.
pub fn requests_over(requests: [Request], statement: Statement) -> List<Int> {
  match statement.lead {
    :item(number) if 1 <= number <= requests.size => [number - 1]
    :quote(wording) => positions(requests, request => wording.contains(request.wording))
    else => []
  }
}

// Those of them that are the whole of the quote. "A lamp" is only inside "> A lamp shade".
pub fn quoted_exactly(requests: [Request], statement: Statement, over: [Int]) -> List<Int> {
  :quote(wording) = statement.lead else return []
  over.filter(i => wording.trim() == requests[i].wording)
}

// "1. I've refunded them" isn't just for the first item of a list.
pub fn aims_laid_out(
  requests: [Request],
  statement: Statement,
  reaches: [BulletListReach],
) -> List<Int> {
  claim result.is_empty() or result == aims_by_layout(requests, statement)

  aims = aims_by_layout(requests, statement)
  is_for_more = reaches.any(it => it.together.size > 1 and aims.any(i => it.together.has(i)))
  if is_for_more { [] } else { aims }
}

// A statement under a quoted question, or in a numbered list, is for that question. This makes a
// link by itself, so it takes just one request, and none if the number may be the clerk's own.
pub fn aims_by_layout(requests: [Request], statement: Statement) -> List<Int> {
  claim result.size <= 1
  claim result.is_empty() or is_under_a_question(statement)

  over = requests_over(requests, statement)
  if statement.lead is :item(_) {
    return over.filter(i => foreign_topics(requests[i], statement).is_empty())
  }

  if over.size <= 1 { return over }
  exact = quoted_exactly(requests, statement, over)
  if exact.size == 1 { return exact }
  fitting = over.filter(i => responds(requests[i], statement))
  if fitting.size == 1 and statement.topics.is_empty() { fitting } else { [] }
}

// What's written under quoted questions can only be for those `among` them, even after a "Sorry". A
// number rules nothing out here, since `aims_by_layout` has tried its one request already.
pub fn those_quoted(
  requests: [Request],
  statements: [Statement],
  at: Int,
  among: [Int],
) -> List<Int> {
  var first = at
  while first > 0 and carries_on(statements[first]) and statements[first - 1].stance == :courtesy {
    first -= 1
  }

  if statements[first].lead is not :quote(_) { return among }
  over = requests_over(requests, statements[first])
  among.filter(i => over.has(i))
}

// Whether the layout cuts it off from what the reply was speaking of. That needs no request, so any
// quote does, and so does a "0." Only a number past the last card's is taken for the clerk's own.
pub fn is_set_apart(requests: [Request], statement: Statement) -> Bool {
  statement.lead is :quote(_) | :item(0) or not requests_over(requests, statement).is_empty()
}
