// Finds the requests that one statement answers together, as "Yes, of course" may.
import ./english/asks { auxiliary }
import ./request { Request }
import ./statement { Statement }
import ./text/phrases { Phrases }

// "Yes to the first" and "Yes, but only one" have more than these.
const verdict_words = Phrases([
  "yes|yep|no|nope|not|certainly|absolutely|definitely|unfortunately|sadly|afraid|sure|sorry",
  "i|we|you|it|they|that|this|{auxiliary}|be|been|all|done|fine|possible|indeed|yet|so|now|,|-",
  "of course",
  "sure thing",
  "[a] problem",
  "happy to",
  "at all|the [moment]",
  "gladly|happily|ok|okay|great",
])

const auxiliaries = Phrases([auxiliary])

// Whether it's a yes or a no and nothing more.
pub fn is_bare_verdict(statement: Statement) -> Bool {
  statement.stance == :tells
    and statement.has_verdict()
    and (statement.short_answer?.size == statement.words.size
      or verdict_words.skip(statement.words, 0) == statement.words.size)
}

// The requests that a bare yes or no answers, if they're several and were asked in one sentence.
// `open` has all that it could go with.
pub fn aims_in_one_sentence(requests: [Request], statement: Statement, open: [Int]) -> List<Int>? {
  claim if result is some(aims) {
    every i in aims {
      open.has(i) and every j in aims { requests[i].sentence == requests[j].sentence }
    }
  }

  // "We can" isn't for "Is it oak?", but it is for the "deliver it" of "Can you wrap and deliver
  // it?"
  echoed = open.filter(i => statement.words.any(word => word.text == requests[i].words[0].text))
  fitting = open.filter(i => {
    echoed.is_empty()
      or echoed.has(i)
      or (not auxiliaries.begins(requests[i].words)
        and echoed.any(other => requests[other].sentence == requests[i].sentence))
  })

  [first, _, ..] = fitting else return none
  if fitting.all(i => requests[i].sentence == requests[first].sentence) { fitting } else { none }
}

// What's written under quoted questions can only be for those, even after a "Sorry".
pub fn those_quoted(
  requests: [Request],
  statements: [Statement],
  at: Int,
  among: [Int],
) -> List<Int> {
  for before in reverse 0..=at {
    if before < at and statements[before].stance != :courtesy { break }
    match statements[before].lead {
      :quote(wording) => return among.filter(i => wording.contains(requests[i].wording))
      :same_sentence | :same_paragraph => {}
      :new_paragraph | :item(_) => break
    }
  }

  among.list()
}
