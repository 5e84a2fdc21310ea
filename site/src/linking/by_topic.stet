// Finds the requests for a statement by the topics that it shares with them.
import ../answers/promises_asked_for { grants }
import ../email/request { Request, positions }
import ../english/lists/both { pairs }
import ../english/lists/bullet_extents { plurals_in, speaks_of_several }
import ../english/promises/travellers { the_order }
import ../english/requests/needs { names_need }
import ../english/topics { Topic }
import ../reply/statement { Statement }
import ../text/phrases { Phrases }
import ./joint_answers { aims_of_both }
import ./promise_matters { is_for_another_matter, is_other_news, promised_topics }
import ./relevance {
  awaits_post, is_about_post, is_to_the_point, names_the_post, responds, shared_topics,
}
import ./shared_words { those_named }

// The best match comes first. Another is kept only if it needs a different kind of answer, or if
// the statement has a word that's for it alone.
pub fn aims_by_topic(
  requests: [Request],
  statement: Statement,
  unmet: [Int],
  passed_over: [Int] = [],
) -> List<Int> {
  is_promise = statement.stance == :promises
  candidates = positions(requests, request => {
    if is_promise {
      not (shared_topics(request, statement).is_empty()
        or is_for_another_matter(requests, request, statement))
    } else {
      is_to_the_point(request, statement) and responds(request, statement)
    }
  })

  // "I've refunded them" is for a list before it's for one thing.
  is_for_list =
    candidates.any(i => requests[i].bullet is not none) and speaks_of_several(statement.words)
  ranked = candidates.filter(i => not passed_over.has(i)).sorted_by(i => {
    weight =
      topics_for(requests[i], statement).sum(topic => if is_about_post(topic) { 1 } else { 2 })
    (
      -weight,
      not (names_need(statement.words, requests[i].need) or is_of_postage(requests[i], statement)),
      is_for_list and requests[i].bullet is none and plurals_in(requests[i].words).is_empty(),
      not unmet.has(i),
      statement.has_day_shipped() and not requests[i].is_about_past,
      statement.value_for(requests[i]) is none,
    )
  })

  var chosen = List<Int>(), used = List<Topic>(), weighed = List<Int>()
  has_both = pairs.is_in(statement.words)
  for i in if is_promise { ranked } else { those_named(requests, statement, ranked) } {
    if weighed.has(i) { continue }
    shared = topics_for(requests[i], statement)
    need = requests[i].need
    is_outright = statement.value_for(requests[i]) is not none
      or statement.has_verdict()
      or shared.any(topic => topic is :subject(_) and not is_about_post(topic))
      or requests[i].topics.all(topic => shared.has(topic))
    is_another_kind =
      not is_promise and is_outright and chosen.all(other => requests[other].need != need)
    if (is_promise and chosen.is_empty())
        or is_another_kind
        or shared.any(topic => not used.has(topic)) {
      // "I've cancelled both" says no more of this request than of another like it.
      peers = if has_both {
        ranked.filter(other => is_alike(requests[i], requests[other], statement))
      } else {
        []
      }

      both = aims_of_both(requests, statement, peers, unmet)
      if both is not none { weighed.append(peers) }
      chosen.append(both else [i])
      used.append(shared)
    }
  }

  chosen
}

const postage = Phrases(["postage"])

// "I'll check the postage" is for its price before it's for "Do you ship to France?"
fn is_of_postage(request: Request, statement: Statement) -> Bool {
  statement.stance == :promises and request.need == :amount and postage.is_in(statement.words)
}

fn is_alike(request: Request, other: Request, statement: Statement) -> Bool {
  (mine, theirs) = (shared_topics(request, statement), shared_topics(other, statement))
  statement.value_for(request) == statement.value_for(other)
    and (mine + theirs).all(it => is_about_post(it) or (mine.has(it) and theirs.has(it)))
}

fn topics_for(request: Request, statement: Statement) -> List<Topic> {
  if statement.stance != :promises { return shared_topics(request, statement) }
  is_for_order = statement.travellers.has(the_order) and request.topics.all(is_about_post)
  promised_topics(request, statement) + (if is_for_order { [the_order] } else { [] })
}

// A promise that the customer will hear is for what it's about, and for any request for it.
pub fn aims_of_notice(requests: [Request], statement: Statement, unmet: [Int]) -> List<Int> {
  granted = positions(requests, request => grants(request, statement))
  about = aims_by_topic(requests, statement, unmet, passed_over: granted)

  // It may share no word with its request, as "with a date" and "When will I get my lamp?" don't.
  means_post = names_the_post(statement) and not about.any(i => awaits_post(requests[i]))
  implied = unmet.filter(i => {
    not (granted.has(i) or about.has(i) or is_other_news(requests[i], statement))
      and ((about.is_empty() and statement.notice?.need == requests[i].need)
        or (means_post and awaits_post(requests[i])))
  })

  granted + about + implied[..min(1, implied.size)]
}
