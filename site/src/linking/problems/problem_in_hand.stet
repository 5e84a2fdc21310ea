// Follows which of the customer's problems a reply is speaking of, clause by clause.
import ../../email/request { Request }
import ../../english/problems/complaints { Kind, complaints_in }
import ../../english/topics { Topic, topics_of }
import ../../problems/problem { Problem }
import ../../reply/statement { Statement }
import ../../text/phrases { Phrases }
import ../../text/words { Word }
import ../by_layout { requests_over }

// `problems` has positions among the email's problems, and `requests` among its cards.
pub data Matter {
  problems: List<Int> = [],
  requests: List<Int> = [],
  // Whether the clause names them itself.
  is_named: Bool = false,
  // Whether it's under their quote or their number.
  is_laid_out: Bool = false,
}

// A clause that names nothing goes on about whatever its paragraph last named.
pub fn matters_of(
  problems: [Problem],
  requests: [Request],
  statements: [Statement],
) -> List<Matter> {
  var matters = List<Matter>()
  for statement in statements {
    before = match statement.lead {
      :quote(_) | :item(_) =>
        matter_of_cards(problems, requests, requests_over(requests, statement))
      :new_paragraph => Matter {}
      :same_sentence | :same_paragraph => Matter {
        ..(matters.last() else Matter {}),
        is_named: false,
      }
    }

    named = problems_named(problems, statement)
    asked = List.filled_by(requests.size, i => i).filter(i => names_request(requests[i], statement))
    matters.push(
      if named.is_empty() and asked.is_empty() {
        before
      } else {
        Matter { problems: named, requests: asked, is_named: true }
      }
    )
  }

  matters
}

fn matter_of_cards(problems: [Problem], requests: [Request], cards: [Int]) -> Matter {
  Matter {
    problems: cards.filter_map(i => problems.find(try requests[i].problem)),
    requests: cards.filter(i => requests[i].problem is none),
    is_laid_out: not cards.is_empty(),
  }
}

pub fn names_request(request: Request, statement: Statement) -> Bool {
  request.problem is none and request.topics.any(topic => {
    topic is :word(_) and statement.topics.has(topic) and not statement.value_topics.has(topic)
  })
}

// By their goods or their kind, and by both if it has words for both.
pub fn problems_named(problems: [Problem], statement: Statement) -> List<Int> {
  terms = statement.topics + labels_in(statement.words)
  shared = problems.map(it => (it.terms() + labels_of(it)).filter(term => terms.has(term)))

  // "The blue mug" isn't the red mug, though they share a word.
  all = List.filled_by(problems.size, i => i)
  by_goods = all.filter(i => {
    not shared[i].is_empty()
      and not shared.any(
        other => shared[i].all(it => other.has(it)) and other.any(it => not shared[i].has(it))
      )
  })

  kinds = kinds_spoken_of(statement.words)
  by_kind = all.filter(i => kinds.has(problems[i].kind))
  by_both = by_goods.filter(i => by_kind.has(i))
  if not by_both.is_empty() { return by_both }

  // "The scratch" is the chair's, if the lamp is only broken.
  by_word =
    by_kind.filter(i => topics_of(problems[i].words).any(it => it is :word(_) and terms.has(it)))
  by_goods + (if by_word.is_empty() { by_kind } else { by_word })
}

const the_order = Phrases(["your|the|my|our order|parcel|package"])
const the_refund = Phrases(["your|the|my refund|money"])

// "Your order", "your refund" and a number are no topics, but they may tell two problems apart.
fn labels_in(words: [Word]) -> List<Topic> {
  var labels = words.filter(word => word.digit_count() >= 4).map(word => Topic.word(word.text))
  if the_order.is_in(words) { labels.push(:word("order")) }
  if the_refund.is_in(words) { labels.push(:word("refund")) }
  labels
}

fn labels_of(problem: Problem) -> List<Topic> {
  if problem.awaited == :refund { return [:word("refund")] }
  is_of_order = problem.kind != :charged and problem.goods.things.is_empty()
  labels_in(problem.words).filter(it => it is not :word("order" | "refund"))
    + (if is_of_order { [Topic.word("order")] } else { [] })
}

const kind_names = [
  (Kind.damaged, Phrases(["crack|chip|scratch|dent|leak|fault|defect|breakage|tear|hole"])),
  (Kind.wrong, Phrases(["mix [-] up", "mixup"])),
  (Kind.late, Phrases(["delay|delays|lateness", "the|long wait"])),
  (
    Kind.charged,
    Phrases(["charged|billing|payments|charges", "the|that|this|second charge|payment"]),
  ),
]

pub fn kinds_spoken_of(words: [Word]) -> List<Kind> {
  complaints_in(words).map(it => it.kind)
    + kind_names.filter(it => it.1.is_in(words)).map(it => it.0)
}
