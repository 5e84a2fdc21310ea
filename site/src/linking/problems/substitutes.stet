// Tells when "I'll send one" or "I've refunded you instead" is for a request that a problem be put
// right. Neither need share a word with it.
import ../../answers/remedy_request_answers { is_offered_instead, is_what_was_asked }
import ../../email/request { Request }
import ../../english/goods/things { thing_at }
import ../../english/problems/complaint_goods { Goods }
import ../../english/problems/remedies { Remedy, remedies_in }
import ../../english/topics { topics_of }
import ../../problems/remedy_fit { could_be_for }
import ../../problems/remedy_requests { remedies_asked_for, undoings_asked_for }
import ../../reply/statement { Statement, starts_afresh }
import ../../text/phrases { Phrases }
import ../../text/words { words_of }
import ./problem_in_hand { names_request }

// Whether its "one" is what this request asks for, and the email has nothing else that it could be.
pub fn is_one_asked_for(remedy: Remedy, request: Request, requests: [Request]) -> Bool {
  request.seeks_redress()
    and request.listed.is_empty()
    and is_what_was_asked(remedy, request)
    and not has_more_to_send(remedy, request, requests)
}

// Whether all that it does is to send "one", which may be something that another card is for. A
// quoted question or a number settles which.
pub fn may_send_another_thing(request: Request, requests: [Request], statement: Statement) -> Bool {
  if not request.seeks_redress() or not sends_one(statement) { return false }
  not starts_afresh(statement)
    and not names_request(request, statement)
    and remedies_in(statement.words)
      .all(it => it.is_of_one and has_more_to_send(it, request, requests))
}

pub fn sends_one(statement: Statement) -> Bool {
  statement.words.any(word => word.text == "one")
    and remedies_in(statement.words).any(it => it.is_of_one)
}

fn has_more_to_send(remedy: Remedy, request: Request, requests: [Request]) -> Bool {
  requests.any(other => {
    if other.problem is some(problem) { return could_be_for(remedy, problem) }
    other.span != request.span
      and (asks_for_a_thing(other, besides: request)
        or (other.grievances != request.grievances and is_what_was_asked(remedy, other)))
  })
}

const articles = Phrases(["a|an|another|some|any"])

const wanting =
  Phrases(["have|get|like|want|need|order|buy|send|post|email|include|enclose [me|us]"])

const intangibles = topics_of(words_of("""
  call chat word apology explanation discount reply response shop store branch
  """))

// As "Could I have a catalogue?" does, and "When will I get my chair?" doesn't.
fn asks_for_a_thing(other: Request, besides: Request) -> Bool {
  after_verbs = if other.need == :when { [] } else { wanting.all_in(other.words).map(it => it.to) }
  (articles.all_in(other.words).map(it => it.from) + after_verbs).any(at => {
    thing = thing_at(other.words, at).0 else return false
    thing.noun is some(noun)
      and not intangibles.has(noun)
      and not besides.grievances.any(it => it.goods.things.any(theirs => theirs.could_be(thing)))
  })
}

// "We must have sent another instead" only owns up.
const slips = Phrases(["must|may|might have", "by|in mistake|error|accident"])
const having_sent = Phrases(["sent|posted|shipped|dispatched"])

// Whether it's given in place of what the request asks for, and isn't said to be for other goods.
pub fn is_given_instead(remedy: Remedy, request: Request, statement: Statement) -> Bool {
  if not (request.seeks_redress()
      and request.listed.is_empty()
      and remedy.manner is :given | :awaited
      and is_offered_instead(remedy, request, statement)) {
    return false
  }

  is_admission = slips.is_in(statement.words)
    or (remedy.means == :sending
      and having_sent.is_in(statement.words)
      and request.grievances.any(it => it.kind == :wrong))
  theirs = Goods {
    things: request.grievances.flat_map(it => it.goods.things)
      + remedies_asked_for(request).flat_map(it => it.goods.things),
  }

  not is_admission
    and (remedy.goods.things.is_empty()
      or theirs.things.is_empty()
      or remedy.goods.could_be(theirs))
}

// Whether this other request could have been given the remedy instead, as "Can I return the scarf?"
// could.
pub fn rivals_request(other: Request, request: Request) -> Bool {
  other.span != request.span
    and other.problem is none
    and not (remedies_asked_for(other).is_empty() and undoings_asked_for(other).is_empty())
}
