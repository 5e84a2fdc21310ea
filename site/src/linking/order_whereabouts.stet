// Finds the question that a statement of where the order is answers. The two often share no word,
// as "It's at the depot" and "Where is my lamp?" don't.
import ../email/request { Request, positions }
import ../english/topics { topics_of }
import ../reply/statement { Statement }
import ../text/words { words_of }
import ./relevance { awaits_post, is_about_post, seeks_the_order }

const order_labels = topics_of(words_of("number reference ref"))

// The question about where the order is, if this says so and answers no other such question.
// `aimed` has the requests that it's been given already, such as when the order will come.
pub fn aim_of_whereabouts(
  requests: [Request],
  statement: Statement,
  aimed: [Int],
  unmet: [Int],
) -> Int? {
  claim if result is some(i) { 0 <= i < requests.size and requests[i].need == :place }

  located = try statement.located
  questions = positions(requests, seeks_the_order)
  [i] = questions.filter(it => unmet.has(it)) else return none
  if aimed.any(other => requests[other].need == :place) { return none }
  is_about_goods = statement.topics.all(topic => topic is :word(_) or is_about_post(topic))
    and aimed.all(other => awaits_post(requests[other]))
  is_the_order = match located {
    :order => true
    :it => is_about_goods and statement.topics.any(is_about_post)
    :goods => is_about_goods and requests[i].topics.all(topic => order_labels.has(topic))
    :other(_) => false
  }

  if is_the_order { i } else { none }
}
