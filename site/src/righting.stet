// The rule for what one clause of a reply does for a problem, supposing that it's about it.
import ./english/remedies { Remedy, remedies_in }
import ./problem { Problem }
import ./statement { Statement }
import ./suiting { could_be_for }

pub fn puts_right(problem: Problem, statement: Statement) -> Bool {
  statement.stance != :promises
    and remedies_in(statement.words).any(remedy => is_enough(remedy, problem))
}

pub fn is_enough(remedy: Remedy, problem: Problem) -> Bool {
  could_be_for(remedy, problem) and match remedy.manner {
    :mentioned => false
    :given => true
    // The customer already knows that their late refund is meant to be coming.
    :awaited => problem.awaited is none
    :refused => problem.kind != :charged
  }
}
