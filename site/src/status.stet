// The rule for when a request counts as answered. Other files guess which statements go with which
// request, and the clerk can overrule them, but only this one decides what a link is worth.
import ./need { Need }
import ./statement { Statement }

// A `passing` link only touches on the request, and a `direct` one is about what it asks.
pub type Strength = passing | direct | by_hand

pub data Link { statement: Statement, strength: Strength }

pub table Status | label: Str {
  open           | "Not answered"
  deferred       | "Deferred"
  answered       | "Answered"
}

pub fn Link.settles(self, need: Need) -> Bool {
  match @strength {
    :passing => false
    :direct => @statement.stance == :tells and @statement.gives(need)
    :by_hand => not @defers() and (need != :when or @statement.gives(need))
  }
}

pub fn Link.defers(self) -> Bool { @statement.stance == :promises }

pub fn status_of(need: Need, links: [Link]) -> Status {
  // A question about when needs a date or a time span, and not one that's part of a promise.
  claim if need == :when and result == :answered {
    any link in links {
      link.statement.time is not none and link.statement.stance != :promises
    }
  }

  // A date that's told directly is enough.
  claim every link in links {
    if need == :when
        and link.strength == :direct
        and link.statement.stance == :tells
        and link.statement.time is not none {
      result == :answered
    }
  }

  // Whatever else is linked, it's never a promise that does the answering.
  claim (result == :answered)
    == any link in links { link.settles(need) and link.statement.stance != :promises }

  // A request is deferred just when it has a promise and no answer.
  claim (result == :deferred)
    == (result != :answered and any link in links { link.statement.stance == :promises })

  // A customer who gets only promises or passing mentions is never counted as answered.
  claim if every link in links {
    link.statement.stance == :promises or link.strength == :passing
  } {
    result != :answered
  }

  if links.any(link => link.settles(need)) { return :answered }
  if links.any(link => link.defers()) { :deferred } else { :open }
}
