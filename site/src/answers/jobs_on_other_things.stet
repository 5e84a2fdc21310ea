// Tells doing what was asked from doing the same job to something else. "I've cancelled the chair"
// doesn't answer "Can you cancel the lamp?"
import ../email/request { Request }
import ../english/goods/deeds { Deed, things_done_to }
import ../english/goods/things { Thing }
import ../english/yes_no/vocabulary { a_no, regret }
import ../reply/statement { Statement, starts_afresh }
import ../text/phrases { Phrases }

// These answer for the thing that was asked about, whatever else they name.
const refusals = Phrases(["{a_no} ,", "we|can only", "{regret} not"])

// It may ask for the job, or for its day or its price. "Why did you cancel the lamp?" does neither.
fn asks_for_a_deed(request: Request) -> Bool {
  request.need is :yes_or_no | :confirmation | :choice | :detail | :when | :amount
}

pub fn does_another_thing(request: Request, statement: Statement) -> Bool {
  // It does if it names things for each job of hers that it speaks of, and none could be hers.
  claim if asks_for_a_deed(request)
      and request.deeds.any(deed => statement.topics.has(deed.job))
      and not refusals.is_in(statement.words)
      and every deed in request.deeds {
        not statement.topics.has(deed.job) or is_only_for_others(deed, statement)
      } {
    result
  }

  // It doesn't if it names nothing, nor if anything that it names could be hers.
  claim if result {
    (any deed in request.deeds { is_only_for_others(deed, statement) })
      and every deed in request.deeds { not is_for_hers(deed, statement) }
  }

  asks_for_a_deed(request)
    and request.deeds.any(deed => target_of(deed, statement) == :another)
    and not request.deeds.any(deed => target_of(deed, statement) == :hers)
    and not refusals.is_in(statement.words)
}

spec fn is_for_hers(deed: Deed, statement: Statement) -> Bool {
  statement.topics.has(deed.job) and any told in things_done_to(statement.words, deed.job) {
    any asked in deed.things { asked.could_be(told) }
  }
}

spec fn is_only_for_others(deed: Deed, statement: Statement) -> Bool {
  not things_done_to(statement.words, deed.job).is_empty() and not is_for_hers(deed, statement)
}

// What a statement does the job to. It's `hers` if it could be the thing that she asked about.
type Target = nothing | hers | another

fn target_of(deed: Deed, statement: Statement) -> Target {
  if not statement.topics.has(deed.job) { return :nothing }
  if statement.jobs.first_where(it => it.job == deed.job) is some(done) {
    return target_among(deed, done.things)
  }

  target_among(deed, things_done_to(statement.words, deed.job))
}

fn target_among(deed: Deed, things: [Thing]) -> Target {
  if things.any(told => deed.things.any(asked => asked.could_be(told))) { return :hers }
  if things.is_empty() { :nothing } else { :another }
}

const whole_order = Phrases(["order|everything|both"])
pub const additions = Phrases(["also|too", "as well"])
const denials = Phrases(["not|{a_no}"])
const reassurances = Phrases(["no|not [a] problem|trouble|worries"])

// For each statement, whether it only adds to a job that's done to something else, as the yes and
// the last sentence do in "Yes. I've refunded the chair. The refund will take 3 days."
pub fn strays_from(request: Request, statements: [Statement]) -> List<Bool> {
  var strays = List.filled(statements.size, false)
  deed = request.deeds.first() else return strays
  if not asks_for_a_deed(request) { return strays }

  // To send a tracking number is only part of sending the goods.
  targets =
    statements.map(it => if it.notice is none { target_of(deed, it) } else { Target.nothing })
  ahead = targets_ahead(statements, targets)

  // This is what the reply last spoke of.
  var last = Target.nothing
  for at, statement in statements {
    if starts_afresh(statement) { last = :nothing }
    if targets[at] == :another and does_another_thing(request, statement) {
      last = :another
    } else if names_hers(deed, statement) {
      last = :hers
    }

    is_bare = last == :nothing and not statement.topics.has(deed.job)
    strays[at] = (last == :another or (is_bare and ahead[at] == :another))
      and statement.stance == :tells
      and (reassurances.is_in(statement.words) or not denials.is_in(statement.words))
  }

  strays
}

// For each statement, what the reply goes on to do the job to. It's `hers` if any of that could be.
fn targets_ahead(statements: [Statement], targets: [Target]) -> List<Target> {
  var ahead = List.filled(statements.size, Target.nothing)
  for next in reverse 1..statements.size {
    if starts_afresh(statements[next]) { continue }
    counts = targets[next] == :hers
      or (targets[next] == :another
        and ahead[next] == :nothing
        and not additions.is_in(statements[next].words))
    ahead[next - 1] = if counts { targets[next] } else { ahead[next] }
  }

  ahead
}

fn names_hers(deed: Deed, statement: Statement) -> Bool {
  deed.things.any(thing => thing.noun is some(noun) and statement.topics.has(noun))
    or (statement.topics.has(deed.job) and whole_order.is_in(statement.words))
}
