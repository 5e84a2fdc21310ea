// Tells doing what was asked from doing the same job to something else. "I've cancelled the chair"
// doesn't answer "Can you cancel the lamp?"
import ./english/deeds { Deed, things_done_to }
import ./english/topics { Topic }
import ./request { Request }
import ./statement { Statement }
import ./text/phrases { Phrases }

// These answer for the thing that was asked about, whatever else they name.
const refusals = Phrases(["no|nope ,", "we|can only", "sadly|unfortunately|afraid not"])

// "When will you refund the lamp?" doesn't.
fn asks_for_a_deed(request: Request) -> Bool {
  request.need is :yes_or_no | :confirmation | :choice | :detail
}

pub fn does_another_thing(request: Request, statement: Statement) -> Bool {
  // It does if it names things for each job of hers that it speaks of, and none could be hers.
  claim if asks_for_a_deed(request)
      and request.deeds.any(deed => statement.topics.has(deed.job))
      and not refusals.is_in(statement.words)
      and every deed in request.deeds {
        not statement.topics.has(deed.job) or is_only_for_others(deed, statement)
      } {
    result
  }

  // It doesn't if it names nothing, nor if anything that it names could be hers.
  claim if result {
    (any deed in request.deeds { is_only_for_others(deed, statement) })
      and every deed in request.deeds { not is_for_hers(deed, statement) }
  }

  asks_for_a_deed(request)
    and request.deeds.any(deed => target_of(deed, statement) == :another)
    and not request.deeds.any(deed => target_of(deed, statement) == :hers)
    and not refusals.is_in(statement.words)
}

spec fn is_for_hers(deed: Deed, statement: Statement) -> Bool {
  statement.topics.has(deed.job) and any told in things_done_to(statement.words, deed.job) {
    any asked in deed.things { asked.could_be(told) }
  }
}

spec fn is_only_for_others(deed: Deed, statement: Statement) -> Bool {
  not things_done_to(statement.words, deed.job).is_empty() and not is_for_hers(deed, statement)
}

// What a statement does the job to. It's `hers` if it could be the thing that she asked about.
type Target = nothing | hers | another

fn target_of(deed: Deed, statement: Statement) -> Target {
  if not statement.topics.has(deed.job) { return :nothing }
  things = things_done_to(statement.words, deed.job)
  if things.any(told => deed.things.any(asked => asked.could_be(told))) { return :hers }
  if things.is_empty() { :nothing } else { :another }
}

const whole_order = Phrases(["order|everything|both"])
const additions = Phrases(["also|too", "as well"])
const denials = Phrases(["not|no|nope"])
const reassurances = Phrases(["no|not [a] problem|trouble|worries"])

// Whether it only adds to a job that's done to something else, as the yes and the last sentence do
// in "Yes. I've refunded the chair. The refund will take 3 days."
pub fn goes_with_another_thing(request: Request, statements: [Statement], at: Int) -> Bool {
  deed = request.deeds.first() else return false
  statement = statements[at]
  is_refusal = denials.is_in(statement.words) and not reassurances.is_in(statement.words)
  if not asks_for_a_deed(request) or statement.stance != :tells or is_refusal { return false }
  for before in reverse 0..=at {
    if is_elsewhere(deed, statements[before]) and does_another_thing(request, statements[before]) {
      return true
    }

    if names_hers(deed, statements[before]) { return false }
    if statements[before].lead is :quote(_) | :item(_) { break }
  }

  if statement.topics.has(deed.job) { return false }
  rest = statements[at + 1..]
  later = rest[..(rest.find_where(it => it.lead is :quote(_) | :item(_)) else rest.size)]
  later.any(it => is_elsewhere(deed, it) and not additions.is_in(it.words))
    and not later.any(it => target_of(deed, it) == :hers)
}

// To send a tracking number is only part of sending the goods.
fn is_elsewhere(deed: Deed, statement: Statement) -> Bool {
  statement.notice is none and target_of(deed, statement) == :another
}

fn names_hers(deed: Deed, statement: Statement) -> Bool {
  deed.things.any(thing => thing.noun is some(noun) and statement.topics.has(noun))
    or (statement.topics.has(deed.job) and whole_order.is_in(statement.words))
}
