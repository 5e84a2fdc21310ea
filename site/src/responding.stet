// Guesses which problems each statement of a reply responds to. As with requests, one that could go
// to either of two goes to neither.
import ./doing { additions }
import ./english/remedies { Remedy, remedies_in }
import ./matters { Matter, matters_of }
import ./problem { Problem }
import ./request { Request, positions }
import ./righting { is_enough }
import ./standing { remedies_asked_for }
import ./statement { Statement }
import ./suiting { Choice, choices_for, could_be_for }
import ./text/phrases { Phrases }

// For each statement, the positions of the problems' cards that it's aimed at. Promises are left to
// linking.stet, which shares them out among all the cards.
pub fn responses_to(
  problems: [Problem],
  requests: [Request],
  statements: [Statement],
) -> List<List<Int>> {
  claim if problems.is_empty() { result.is_empty() }

  if problems.is_empty() { return [] }
  matters = matters_of(problems, requests, statements)
  asked = requests.flat_map(remedies_asked_for)
  List.filled_by(statements.size, at => {
    statement = statements[at]
    if statement.is_in_signature or statement.stance == :promises { return [] }
    meant = remedies_in(statement.words)
      .flat_map(remedy => put_right_by(remedy, statement, matters[at], problems, asked))
    positions(requests, card => meant.any(i => card.problem == problems[i]))
  })
}

fn put_right_by(
  remedy: Remedy,
  statement: Statement,
  matter: Matter,
  problems: [Problem],
  asked: [Remedy],
) -> List<Int> {
  choices_for(remedy, problems).flat_map(choice => {
    chosen = chosen_among(choice, statement, matter).filter(i => is_enough(remedy, problems[i]))
    if choice.is_named or chosen.size == 2 { return chosen }

    // The refund in "I've cancelled the chair and refunded you" is for the chair.
    if matter.is_named and matter.problems.is_empty() { return [] }

    // A remedy that a request asked for goes to that request, unless the reply has turned to this
    // problem and it's plainly a second one.
    chosen.filter(i => asked.all(wanted => {
      wanted.means != remedy.means
        or (matter.problems == [i]
          and (matter.is_laid_out
            or additions.is_in(statement.words)
            or not could_be_for(wanted, problems[i])))
    }))
  })
}

fn chosen_among(choice: Choice, statement: Statement, matter: Matter) -> List<Int> {
  if choice.is_plain or choice.among.size == 1 { return choice.among }
  near = choice.among.filter(i => matter.problems.has(i))
  if says_both(statement) {
    return if choice.among.size == 2 { choice.among } else if near.size == 2 { near } else { [] }
  }

  if near.size == 1 { near } else { [] }
}

const pairs = Phrases(["both|neither"])

const false_pairs =
  Phrases(["both of you|us", "you|we both", "not ... both", "both payments|charges"])

pub fn says_both(statement: Statement) -> Bool {
  pairs.is_in(statement.words) and not false_pairs.is_in(statement.words)
}

// Whether a statement that answers a problem is no answer to this request as well. "We'll send a
// new lamp today" doesn't say when the chair will come.
pub fn is_kept_from(request: Request, statement: Statement) -> Bool {
  goods = request.topics.filter(topic => topic is :word(_))
  not (goods.is_empty() or goods.any(topic => statement.topics.has(topic)) or says_both(statement))
    and (request.need is :when | :place or not remedies_asked_for(request).is_empty())
}
