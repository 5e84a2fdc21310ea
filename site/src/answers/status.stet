// The rule for when a request counts as answered. Other files guess which statements go with which
// request, and the clerk can overrule them, but only this one decides what a link is worth.
import ../email/request { Request }
import ../english/dates/legs { Leg }
import ../english/problems/remedies { remedies_in }
import ../english/promises/contacts { contacts_in }
import ../linking/relevance { seeks_the_order }
import ../problems/remedy_fit { could_be_for, is_for_other_goods }
import ../reply/statement { Statement }
import ./jobs_on_other_things { does_another_thing }
import ./problem_answers { asks_for_more, puts_right, tells_when_or_where }
import ./promises_asked_for { dates_another_thing, grants, matches_request, sends_what_is_named }
import ./remedy_request_answers { deals_with_it, is_goods, is_what_was_asked, redresses }

// A `passing` link only touches on the request, and a `direct` one is about what it asks.
pub type Strength = passing | direct | by_hand

pub data Link {
  statement: Statement,
  strength: Strength,
  // If the email asks both when a thing ships and when it arrives, which one the request is about.
  leg: Leg? = none,
  // The positions in the request's list of the things that the statement doesn't speak for.
  left_out: List<Int> = [],
}

// The clerk's own link is for the whole request.
pub fn Link.is_for(self, thing: Int) -> Bool { @strength == :by_hand or not @left_out.has(thing) }

pub table Status | label: Str {
  open           | "Not answered"
  deferred       | "Deferred"
  answered       | "Answered"
}

pub fn Link.is_for_any_of(self, request: Request) -> Bool {
  claim result
    == (request.listed.is_empty() or any thing in 0..request.listed.size { @is_for(thing) })

  for thing in 0..request.listed.size {
    if @is_for(thing) { return true }
  }

  request.listed.is_empty()
}

pub fn Link.settles(self, request: Request) -> Bool {
  claim if result and @strength != :by_hand and @owes_redress(request) {
    @strength == :direct and deals_with_it(request, @statement)
  }

  if @defers(request) { return false }
  match @strength {
    :passing => false
    :direct if request.need == :remedy =>
      request.problem is some(problem) and puts_right(problem, @statement)
    :direct if @owes_redress(request) => redresses(request, @statement)
    :direct => @statement.stance is :tells | :promises
      and @statement.gives(request)
      and not dates_another_thing(request, @statement)
      and not does_another_thing(request, @statement)
    :by_hand => request.need != :when or @value_for(request) is not none
  }
}

// The label in "Can you send a new lamp and a label?" is answered for like any other thing.
pub fn Link.owes_redress(self, request: Request) -> Bool {
  claim result
    == (request.seeks_redress()
      and ((every thing in request.listed { not is_goods(thing) })
        or any i, thing in request.listed { is_goods(thing) and @is_for(i) }))

  if not request.seeks_redress() { return false }
  for i, thing in request.listed {
    if is_goods(thing) and @is_for(i) { return true }
  }

  not request.listed.any(is_goods)
}

// The clerk may answer with a date that the page took for a past one.
pub fn Link.value_for(self, request: Request) -> Text? {
  // The date of something else is never shown as that of the goods, unless she links it.
  claim if request.need == :when
      and request.awaits_goods_or_refund()
      and @strength != :by_hand
      and @statement.has_date_of_something_else()
      and result is some(shown) {
    any date in @statement.dates { date.text == shown and date.of == :main_point }
  }

  // Nor is any other date that's irrelevant to what was asked.
  claim if request.need == :when
      and @strength != :by_hand
      and @statement.dates.any(it => it.is_irrelevant_to(request))
      and result is some(shown) {
    any date in @statement.dates { date.text == shown and not date.is_irrelevant_to(request) }
  }

  value = @statement.value_for(request)
  if value is none {
    return if request.need == :when and @strength == :by_hand {
      @statement.dates.last()?.text
    } else {
      none
    }
  }

  leg = @leg else return value
  @statement.dates.last_where(date => date.leg == leg and date.suits(request))?.text else value
}

pub fn Link.defers(self, request: Request) -> Bool {
  if @waits_on_customer(request) { return true }
  @statement.stance == :promises
    and (request.need == :remedy
      or not grants(request, @statement)
      or (@strength != :by_hand and @owes_redress(request) and not redresses(request, @statement)))
}

// Whether it asks them for more about their problem, and doesn't put it right meanwhile.
pub fn Link.waits_on_customer(self, request: Request) -> Bool {
  if @strength != :direct { return false }
  if request.seeks_redress() {
    return request.grievances.any(problem => asks_for_more(problem, request.supplied, @statement))
      and not redresses(request, @statement)
  }

  request.need == :remedy
    and request.problem is some(problem)
    and asks_for_more(problem, request.supplied, @statement)
    and not puts_right(problem, @statement)
}

// Any promise is one, unless it's to do the very thing that this request asks for. A problem asks
// for none, and a call about a refund isn't the refund.
spec fn is_promise_to_check(request: Request, link: Link) -> Bool {
  link.statement.stance == :promises
    and (request.need == :remedy
      or not grants(request, link.statement)
      or (link.strength != :by_hand
        and link.owes_redress(request)
        and not redresses(request, link.statement)))
}

spec fn has_number_for(request: Request, link: Link) -> Bool {
  (request.need == :amount and link.statement.amount is not none)
    or (request.need == :figure and link.statement.figure is not none)
}

pub fn status_of(request: Request, links: [Link]) -> Status {
  // A question about when needs a date or a time span, and not one in a promise to check.
  claim if request.need == :when and result == :answered {
    any link in links {
      link.statement.has_time() and not is_promise_to_check(request, link)
    }
  }

  // Only the clerk can answer a question about what's to come with a date that's gone by, unless
  // it's when the goods will ship, and that's the day that they did.
  claim if request.need == :when and not request.is_about_past and result == :answered {
    any link in links {
      (link.strength == :by_hand
          or link.statement.has_coming_time()
          or (request.asks_when_it_ships() and link.statement.has_day_shipped()))
        and not is_promise_to_check(request, link)
    }
  }

  // A customer who asks only when it will arrive is never left with just a day that's gone by.
  claim if request.need == :when
      and request.leg == :arriving
      and request.listed.is_empty()
      and not request.is_about_past
      and result == :answered {
    any link in links {
      link.strength == :by_hand or link.statement.has_coming_time()
    }
  }

  // Unless the clerk links it, a customer who's waiting for goods or a refund is never left with
  // just the date of an excuse, of an absence or of the shop's usual days.
  claim if request.need == :when and request.awaits_goods_or_refund() and result == :answered {
    any link in links {
      link.strength == :by_hand or any date in link.statement.dates { date.of == :main_point }
    }
  }

  // Nor is one who's waiting for goods to be ready or back in stock.
  claim if request.need == :when and request.timing == :readiness and result == :answered {
    any link in links {
      link.strength == :by_hand
        or any date in link.statement.dates { date.is_of_readiness or date.of == :main_point }
    }
  }

  // Nobody who asks when is left with just a deadline, a party or a greeting, unless it's the very
  // one that they asked about.
  claim if request.need == :when and result == :answered {
    any link in links {
      link.strength == :by_hand or any date in link.statement.dates {
        date.of != :occasion_or_greeting
          or (date.occasion is some(told)
            and request.occasion is some(asked)
            and told.name.could_be(asked.name))
      }
    }
  }

  // If it is, its date is enough.
  claim every link in links {
    if request.need == :when
        and link.strength == :direct
        and link.statement.stance == :tells
        and link.statement.notice is none
        and not does_another_thing(request, link.statement)
        and any date in link.statement.dates {
          date.is_coming and date.is_of_occasion_in(request)
        } {
      result == :answered
    }
  }

  // A date that's told is enough, if it's still to come, or the question is about the past, or it's
  // the day of the shipping that's asked about, or the clerk links it. If it's the day that a thing
  // is sent, the question has to name that thing, and if it's the day of a job, that can't be done
  // to something else. Nor can it be the date of something else.
  claim every link in links {
    if request.need == :when
        and link.strength != :passing
        and link.statement.stance == :tells
        and link.statement.has_time()
        and (link.statement.has_coming_time()
          or request.is_about_past
          or (request.asks_when_it_ships() and link.statement.has_day_shipped())
          or link.strength == :by_hand)
        and (link.statement.notice is none
          or sends_what_is_named(request, link.statement)
          or link.strength == :by_hand)
        and (not does_another_thing(request, link.statement) or link.strength == :by_hand)
        and (not link.statement.dates.any(it => it.is_irrelevant_to(request))
          or (any date in link.statement.dates {
            date.is_coming and not date.is_irrelevant_to(request)
          })
          or link.strength == :by_hand) {
      result == :answered
    }
  }

  // A question about how much or how many needs its own kind of value, unless the clerk links it.
  claim if request.need is :amount | :figure and result == :answered {
    any link in links {
      (link.strength == :by_hand or (link.strength == :direct and has_number_for(request, link)))
        and not is_promise_to_check(request, link)
    }
  }

  // That value is enough, if it's told and linked directly, and isn't for a job on something else.
  claim every link in links {
    if link.strength == :direct
        and link.statement.stance == :tells
        and has_number_for(request, link)
        and not does_another_thing(request, link.statement) {
      result == :answered
    }
  }

  // Apart from a date, the clerk's word is enough for anything that isn't a promise.
  claim every link in links {
    if request.need != :when and link.strength == :by_hand and link.statement.stance != :promises {
      result == :answered
    }
  }

  // Without her word, a greeting, a doubt or a question back answers no request. A problem's remedy
  // may be offered in a question, or follow an apology.
  claim if request.need != :remedy and not request.seeks_redress() and result == :answered {
    any link in links {
      link.strength == :by_hand
        or (link.strength == :direct and link.statement.stance is :tells | :promises)
    }
  }

  // Only the clerk can answer a request to do something to one thing with doing it to another.
  claim if result == :answered {
    any link in links {
      link.strength == :by_hand
        or (link.strength == :direct and not does_another_thing(request, link.statement))
    }
  }

  // Only the clerk can say where the order is with a clause that puts nothing in a place.
  claim if seeks_the_order(request) and result == :answered {
    any link in links {
      link.strength == :by_hand or (link.strength == :direct and link.statement.located is not none)
    }
  }

  // Whatever else is linked, it's never a promise to check that does the answering.
  claim (result == :answered) == any link in links {
    link.settles(request) and not is_promise_to_check(request, link)
  }

  // A request is deferred just when it has a promise to check and no answer. For a problem, asking
  // the customer for more will do too.
  claim (result == :deferred)
    == (result != :answered and any link in links {
      is_promise_to_check(request, link) or link.waits_on_customer(request)
    })

  // A customer who gets only promises to check or passing mentions is never counted as answered.
  claim if every link in links {
    is_promise_to_check(request, link) or link.strength == :passing
  } {
    result != :answered
  }

  // Nor is one who gets only promises to do what she didn't speak of, even if the clerk links them.
  claim if every link in links {
    link.strength == :passing
      or (link.statement.stance == :promises and not matches_request(request, link.statement))
  } {
    result != :answered
  }

  // Unless the customer asks to hear, or names what's sent, only the clerk can answer when with the
  // day of a message.
  claim if request.need == :when and request.notices.is_empty() and result == :answered {
    any link in links {
      link.statement.has_time()
        and (link.statement.notice is none
          or sends_what_is_named(request, link.statement)
          or (link.strength == :by_hand and link.statement.stance != :promises))
    }
  }

  // The date of a promise answers nothing, unless the question is when someone will be contacted,
  // or names what's sent.
  claim if request.need == :when
      and contacts_in(request.words).is_empty()
      and request.notices.is_empty()
      and result == :answered {
    any link in links {
      link.statement.has_time()
        and (link.statement.stance != :promises or sends_what_is_named(request, link.statement))
    }
  }

  // Unless the clerk links it, a problem is answered only by a remedy for its own thing that's
  // given or refused, by word on the charge, or by a late thing's date or place. An apology is none
  // of those.
  claim if request.need == :remedy and request.problem is some(problem) and result == :answered {
    any link in links {
      link.statement.stance != :promises
        and (link.strength == :by_hand
          or (link.strength == :direct
            and ((problem.kind == :late and tells_when_or_where(problem, link.statement))
              or any remedy in remedies_in(link.statement.words) {
                remedy.manner != :mentioned
                  and (problem.kind == :charged or not is_for_other_goods(remedy, problem))
              })))
    }
  }

  // A customer who was wrongly charged is never left with goods, a voucher, a date or a refusal.
  claim if request.need == :remedy and request.problem?.kind == :charged and result == :answered {
    any link in links {
      link.strength == :by_hand or any remedy in remedies_in(link.statement.words) {
        remedy.means is :money | :word_on_charge and remedy.manner is :given | :awaited | :routine
      }
    }
  }

  // A remedy that's given is enough, whatever apology or question stands with it.
  claim every link in links {
    if request.need == :remedy
        and request.problem is some(problem)
        and link.strength == :direct
        and link.statement.stance != :promises
        and any remedy in remedies_in(link.statement.words) {
          remedy.manner == :given and could_be_for(remedy, problem)
        } {
      result == :answered
    }
  }

  // So is the remedy that a request asks for, given or refused, unless it asks when.
  claim every link in links {
    if request.seeks_redress()
        and request.need != :when
        and link.strength == :direct
        and link.owes_redress(request)
        and link.statement.stance != :promises
        and not does_another_thing(request, link.statement)
        and any remedy in remedies_in(link.statement.words) {
          remedy.manner is :given | :refused and is_what_was_asked(remedy, request)
        } {
      result == :answered
    }
  }

  // So is a yes on terms that the customer can meet.
  claim every link in links {
    if request.seeks_redress()
        and request.need != :when
        and link.strength == :direct
        and link.owes_redress(request)
        and link.statement.stance == :tells
        and link.statement.proviso == :for_customer
        and not does_another_thing(request, link.statement) {
      result == :answered
    }
  }

  // Asking for more about its problem never leaves such a request open.
  claim every link in links {
    if request.seeks_redress()
        and link.strength == :direct
        and not redresses(request, link.statement)
        and any problem in request.grievances {
          asks_for_more(problem, request.supplied, link.statement)
        } {
      result != :open
    }
  }

  // Asking only for listed details that the customer has supplied defers nothing.
  claim if result == :deferred {
    any link in links {
      link.statement.stance == :promises
        or link.statement.asks_for.is_empty()
        or any detail in link.statement.asks_for { not request.supplied.has(detail) }
    }
  }

  if links.any(link => link.settles(request)) { return :answered }
  if links.any(link => link.defers(request)) { :deferred } else { :open }
}

// Each listed thing is judged as the request would be, by just the links that are for it.
pub fn status_of_thing(request: Request, links: [Link], thing: Int) -> Status {
  claim (result == :answered) == any link in links { link.is_for(thing) and link.settles(request) }
  claim (result == :open) == every link in links {
    not (link.is_for(thing) and (link.settles(request) or link.defers(request)))
  }

  status_of(request, links.filter(link => link.is_for(thing)))
}

// What a card shows. A request that lists things is only as far along as the least of them.
pub fn overall_status(request: Request, links: [Link]) -> Status {
  claim if request.listed.is_empty() { result == status_of(request, links) }

  // A list gets round none of the rules above.
  claim if result == :answered { status_of(request, links) == :answered }
  claim if result == :answered {
    any link in links { link.is_for_any_of(request) and link.settles(request) }
  }

  claim if result == :deferred {
    any link in links { link.is_for_any_of(request) and link.defers(request) }
  }

  // Nothing that the customer listed is left without an answer of its own, unless the clerk says
  // so.
  claim if result == :answered {
    every thing in 0..request.listed.size {
      any link in links {
        link.settles(request) and (link.strength == :by_hand or not link.left_out.has(thing))
      }
    }
  }

  // An answer for each is enough, and so is the clerk's link.
  claim if not request.listed.is_empty() {
    (result == :answered) == every thing in 0..request.listed.size {
      status_of_thing(request, links, thing) == :answered
    }
  }

  claim every link in links {
    if link.strength == :by_hand and link.settles(request) { result == :answered }
  }

  // Unless the clerk links it, a customer who asks for a problem to be put right is never left with
  // only apologies and excuses, whatever else she lists.
  claim if request.seeks_redress() and result == :answered {
    any link in links {
      link.strength == :by_hand
        or (link.strength == :direct and deals_with_it(request, link.statement))
    }
  }

  // A promise about one thing doesn't hide another that has neither promise nor answer.
  claim if not request.listed.is_empty() {
    (result == :open)
      == any thing in 0..request.listed.size { status_of_thing(request, links, thing) == :open }
  }

  var least = status_of(request, links)
  for thing in 0..request.listed.size {
    invariant if thing == 0 { least == status_of(request, links) } else { least != :open }
    invariant every done in 0..thing { status_of_thing(request, links, done) != :open }
    invariant (least == :answered)
      == (status_of(request, links) == :answered
        and every done in 0..thing { status_of_thing(request, links, done) == :answered })

    match status_of_thing(request, links, thing) {
      :open => return :open
      :deferred => least = :deferred
      :answered => {}
    }
  }

  prove request.listed.is_empty() or status_of_thing(request, links, 0) != :open
  prove if request.seeks_redress() and least == :answered {
    any link in links { link.settles(request) and link.owes_redress(request) }
  }

  least
}
