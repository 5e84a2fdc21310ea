// Finds the requests that one statement answers together, as "Yes, of course" and "Yes to both"
// may.
import ../email/request { Request }
import ../english/dates/tense { has_past_form }
import ../english/goods/things { determiners }
import ../english/helping_verbs { auxiliaries, auxiliary }
import ../english/lists/both { both_of_requests }
import ../english/topics { topic_at }
import ../english/yes_no/vocabulary { a_no, a_yes, assurance, consent, regret }
import ../reply/statement { Statement }
import ../text/phrases { Phrases }

// "Yes to the first" and "Yes, but only one" have more than these.
const verdict_words = Phrases([
  "{a_yes}|{a_no}|{assurance}|{consent}|{regret}|not|sorry|great",
  "i|we|you|it|they|that|this|{auxiliary}|be|been|all|done|fine|possible|indeed|yet|so|now|,|-",
  "of course",
  "sure thing",
  "[a] problem",
  "happy to",
  "at all|the [moment]",
])

// Whether it's a yes or a no and nothing more.
pub fn is_bare_verdict(statement: Statement) -> Bool {
  statement.stance == :tells
    and statement.has_verdict()
    and (statement.short_answer?.size == statement.words.size
      or verdict_words.skip(statement.words, 0) == statement.words.size)
}

// The requests that a bare yes or no answers, if they're several and were asked in one sentence.
// `open` has all that it could go with.
pub fn aims_in_one_sentence(requests: [Request], statement: Statement, open: [Int]) -> List<Int>? {
  claim if result is some(aims) {
    every i in aims {
      open.has(i) and every j in aims { requests[i].sentence == requests[j].sentence }
    }
  }

  // "We can" isn't for "Is it oak?", but it is for the "deliver it" of "Can you wrap and deliver
  // it?"
  echoed = open.filter(i => statement.echoes(requests[i]))
  fitting = open.filter(i => {
    echoed.is_empty()
      or echoed.has(i)
      or (not auxiliaries.begins(requests[i].words)
        and echoed.any(other => requests[other].sentence == requests[i].sentence))
  })

  [first, _, ..] = fitting else return none
  if fitting.all(i => requests[i].sentence == requests[first].sentence) { fitting } else { none }
}

// Whether it has a "both" that could be this request and another. "In both colours" couldn't.
fn could_be_one_of_both(request: Request, statement: Statement) -> Bool {
  words = statement.words
  both = both_of_requests(words) else return false
  name = determiners.skip(words, both.to + (if words.get(both.to)?.text == "of" { 1 } else { 0 }))
  names_others = name < words.size
    and topic_at(words, name).0 is some(:word(word))
    and not (request.topics.has(:word(word)) or has_past_form(words[name]))
  statement.stance == :tells and not names_others
}

// The two requests that a "both" is for, out of those that it `could_be`. There are none if it
// could be others, and it's none if there's no pair to speak of, or the pair may be one request's
// list.
pub fn aims_of_both(
  requests: [Request],
  statement: Statement,
  could_be: [Int],
  unmet: [Int],
) -> List<Int>? {
  claim if result is some(aims) {
    aims.size is 0 | 2 and every i in aims { could_be.has(i) }
  }

  if could_be.size < 2
      or not could_be.all(
        i => requests[i].listed.is_empty() and could_be_one_of_both(requests[i], statement)
      ) {
    return none
  }

  // One that has had its own answer is out of the way, but two may be the very pair.
  left = if could_be.size == 3 { could_be.filter(i => unmet.has(i)) } else { could_be.list() }
  if left.size == 2 { left } else { [] }
}
