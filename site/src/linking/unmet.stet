// Keeps track of the requests that linking has found no response for yet.
import ../answers/remedy_request_answers { redresses }
import ../email/request { Request }
import ../reply/statement { Statement }
import ./lists/inline_coverage { left_out_by }
import ./relevance { responds }

pub type Unmet {
  // Their positions, in order.
  pub readonly requests: List<Int>,
  // For each request, those of its listed things that have had no response.
  things: List<List<Int>>,
  // For each request and each statement, the listed things that it doesn't speak for.
  left_out: List<List<List<Int>>>,
}

// A problem's card is met from the start if one of the `responses` is for it.
pub fn Unmet.new(requests: [Request], statements: [Statement], responses: [List<Int>]) -> Unmet {
  Unmet {
    requests: List
      .filled_by(requests.size, i => i)
      .filter(i => requests[i].need != :remedy or not responses.any(it => it.has(i))),
    things: requests.map(request => List.filled_by(request.listed.size, thing => thing)),
    left_out: left_out_by(requests, statements),
  }
}

pub fn Unmet.remove(edit self, i: Int) { @requests.retain(other => other != i) }

// Takes out those of its `aims` that the statement responds to. A request that lists things stays
// until each of them has had a response.
pub fn Unmet.meet(edit self, requests: [Request], statement: Statement, at: Int, aims: [Int]) {
  if aims.is_empty() { return }
  met = aims.filter(i => {
    @requests.has(i)
      and responds(requests[i], statement)
      and (statement.stance == :promises
        or not requests[i].seeks_redress()
        or redresses(requests[i], statement))
  })

  for i in met { @things[i].retain(thing => @left_out[i][at].has(thing)) }
  @requests.retain(i => not (met.has(i) and @things[i].is_empty()))
}
