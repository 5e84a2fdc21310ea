// The rule for what one clause of a reply does for a request that a problem be put right. A remark
// on its subject isn't enough, as it is for other requests.
import ../email/request { Request }
import ../english/goods/things { Thing }
import ../english/lists/inline_things { Listed }
import ../english/problems/complaint_goods { Goods, is_merchandise }
import ../english/problems/own_slips { undoings_in }
import ../english/problems/remedies { Means, Remedy, remedies_in }
import ../english/yes_no/agreeing { says_yes_or_no }
import ../problems/problem { Problem }
import ../problems/remedy_fit { could_be_for }
import ../problems/remedy_requests { remedies_asked_for, undoings_asked_for }
import ../reply/statement { Statement }
import ../text/phrases { Phrases }
import ./jobs_on_other_things { does_another_thing }
import ./problem_answers { tells_when_or_where }
import ./promises_asked_for { dates_another_thing }

pub fn redresses(request: Request, statement: Statement) -> Bool {
  claim if result { deals_with_it(request, statement) }

  // A yes that waits on someone at the shop counts for nothing, though a remedy beside it may.
  claim if result and request.need != :when and statement.proviso == :for_shop {
    any remedy in remedies_in(statement.words) { remedy.manner != :mentioned }
  }

  if not request.seeks_redress() or does_another_thing(request, statement) { return false }
  is_told = statement.stance is :tells | :promises and statement.gives(request)
  if request.need == :when {
    return is_told and not dates_another_thing(request, statement)
  }

  remedies = remedies_in(statement.words).filter(remedy => remedy.manner != :mentioned)
  remedies.any(
    remedy => is_what_was_asked(remedy, request) or is_offered_instead(remedy, request, statement)
  )
    or statement.agrees_on_terms()
    or (is_told
      and statement.proviso != :for_shop
      and (says_yes_or_no(statement.words, statement.is_amid_excuses, request.words)
        or gives_steps(request, statement)
        or undoes_slip(request, statement)
        or request.grievances.any(it => traces_remedy(it, statement))))
}

// An apology, an excuse or a remark on the thing is none of these.
pub spec fn deals_with_it(request: Request, statement: Statement) -> Bool {
  if request.need == :when {
    return any date in statement.dates { date.of == :main_point }
  }

  (any remedy in remedies_in(statement.words) {
    remedy.manner != :mentioned
      and (is_what_was_asked(remedy, request) or is_offered_instead(remedy, request, statement))
  })
    or statement.agrees_on_terms()
    or says_yes_or_no(statement.words, statement.is_amid_excuses, request.words)
    or gives_steps(request, statement)
    or undoes_slip(request, statement)
    or any problem in request.grievances {
      problem.awaited is not none and tells_when_or_where(problem, statement)
    }
}

// Whether it's a remedy that the request asks for, given or refused, or word on the charge.
pub fn is_what_was_asked(remedy: Remedy, request: Request) -> Bool {
  // The very thing that's asked for always is.
  claim if remedy.manner is :given | :refused and any problem in request.grievances {
    could_be_for(remedy, problem) and any wanted in remedies_asked_for(request) {
      wanted.means == remedy.means and could_be_for(wanted, problem)
    }
  } {
    result
  }

  // A customer who asks for money is never fobbed off with goods or a voucher.
  claim if result
      and undoings_asked_for(request).is_empty()
      and every wanted in remedies_asked_for(request) { wanted.means == :money } {
    remedy.means is :money | :word_on_charge
  }

  request.grievances.any(problem => {
    // The customer already knows that their late refund is meant to be coming.
    is_news = remedy.manner != :mentioned
      and (remedy.manner is not (:awaited | :routine) or problem.awaited is none)
    is_news
      and (makes_good_slip(remedy, request, problem) or remedies_asked_for(request).any(wanted => {
        (does_for(remedy.means, wanted.means, problem)
            or (remedy.is_of_one and wanted.means == :replacement))
          and could_be_for(wanted, problem)
          and is_for_same_thing(remedy, wanted, problem, request)
      }))
  })
}

// To swap it is to change it, and to refund it is to cancel it or take it back.
fn makes_good_slip(remedy: Remedy, request: Request, problem: Problem) -> Bool {
  problem.is_own_slip and could_be_for(remedy, problem) and undoings_asked_for(request).any(job => {
    if job == :change {
      remedy.means is :replacement | :sending
    } else {
      remedy.means is :money | :collection
    }
  })
}

fn undoes_slip(request: Request, statement: Statement) -> Bool {
  request.grievances.any(problem => problem.is_own_slip)
    and undoings_in(statement.words)
      .any(it => undoings_asked_for(request).has(it.job) and it.is_decided(statement.words))
}

// To send one is to replace it, unless it's the late one that's being sent.
fn does_for(given: Means, wanted: Means, problem: Problem) -> Bool {
  given == wanted or match problem.kind {
    :charged => given is :money | :word_on_charge
    :damaged | :wrong | :missing =>
      given is :replacement | :sending and wanted is :replacement | :sending
    :late => false
  }
}

// The request may have its own name for it, as in "Can you swap it for a jug?"
fn is_for_same_thing(remedy: Remedy, wanted: Remedy, problem: Problem, request: Request) -> Bool {
  could_be_for(remedy, problem)
    or could_be_for(Remedy { ..remedy, means: wanted.means }, problem)
    or (remedy.goods.things.is_empty() and not remedy.is_for_charge)
    or (remedy.manner == :refused and remedy.goods.things.all(thing => thing.noun is none))
    or remedy.goods.could_be(wanted.goods)
    or request.deeds.any(deed => remedy.goods.could_be(Goods { things: deed.things }))
}

const alternatives = Phrases(["instead", "can|could only"])

// "We can only refund it" refuses a replacement.
pub fn is_offered_instead(remedy: Remedy, request: Request, statement: Statement) -> Bool {
  alternatives.is_in(statement.words) and request.grievances.any(it => could_be_for(remedy, it))
}

// As "It's with your bank" does, if the remedy is itself what's late.
fn traces_remedy(problem: Problem, statement: Statement) -> Bool {
  problem.awaited is not none and tells_when_or_where(problem, statement)
}

const steps = Phrases([
  "[you] [can|should|need] [to] [just|simply|please] use|click|bring|print|fill|visit|follow|pack|drop|go|send|post|log|pop|select|return|reply|email|call",
])

// For "How do I get a refund?"
fn gives_steps(request: Request, statement: Statement) -> Bool {
  request.need == :steps and steps.begins(statement.words)
}

// A label or a receipt isn't.
pub fn is_goods(listed: Listed) -> Bool {
  listed.terms.all(term => is_merchandise(Goods { things: [Thing { noun: term }] }))
}
