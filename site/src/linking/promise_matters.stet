// Tells which matter a promise is about, so that it defers no request about another.
import ../email/request { Request }
import ../english/problems/remedies { remedies_in }
import ../english/promises/travellers { the_order }
import ../english/requests/needs { names_need }
import ../english/topics { Subject, Topic }
import ../problems/remedy_fit { could_be_for }
import ../reply/statement { Statement }
import ../text/phrases { Phrases }
import ./problems/problem_in_hand { kinds_spoken_of }
import ./relevance { awaits_post, is_about_post, names_the_post, shared_topics }
import ./time/question_for_wait { goods_of, says_it }

// Any question about the goods may turn on one of these.
fn bears_on_goods(subject: Subject) -> Bool {
  subject is :arrival | :dispatch | :tracking | :stock | :replacement | :repair
}

// As "I'll check the price" and "I'll chase your refund" are, for "When will it arrive?"
pub fn is_for_another_matter(requests: [Request], request: Request, promise: Statement) -> Bool {
  if is_promised_for(request, promise) is some(is_for_it) { return not is_for_it }
  if is_other_news(request, promise) or is_other_journey(requests, request, promise) { return true }
  if request.topics.is_empty()
      or request.need is :reason | :steps
      or names_need(promise.words, request.need)
      or not promised_topics(request, promise).is_empty() {
    return false
  }

  is_about_journey = names_need(promise.words, :when) and promise.topics.any(is_about_post)
  if is_about_journey and not awaits_post(request) and not request.topics.has(:subject(:stock)) {
    return true
  }

  promise.notice is none
    and (names_need(promise.words, :amount)
      or promise.topics.any(topic => topic is :subject(subject) and not bears_on_goods(subject)))
}

// A refund and a parcel both "arrive", so that word alone doesn't make a promise about one defer
// the other.
fn is_other_journey(requests: [Request], request: Request, promise: Statement) -> Bool {
  if request.need is :reason | :steps or not promise.topics.any(is_about_post) { return false }
  (travellers, goods) = (promise.travellers, goods_of(request))
  shared = goods.filter(topic => promise.topics.has(topic))

  // The lamp is beside the point in "when the refund for the lamp will arrive".
  if travellers is [:subject(:refund)] and awaits_post(request) {
    return shared.is_empty() or not promise.words.any(word => word.text == "and")
  }

  // To check when the ring will arrive isn't to check whether it can be engraved.
  if not shared.is_empty() {
    return request.need is not (:when | :place)
      and not request.topics.any(is_about_post)
      and shared.all(topic => travellers.has(topic) and not request.focus.has(topic))
      and requests.any(other => other.need == :when and awaits_post(other))
  }

  if not (awaits_post(request) or request.topics.any(is_about_post)) { return false }
  if request.topics.has(:subject(:refund)) {
    return not travellers.is_empty() or (names_the_post(promise) and requests.any(awaits_post))
  }

  if travellers.is_empty() or travellers.has(:subject(:stock)) { return false }
  if travellers.has(the_order) { return goods.any(is_sent_apart) }
  travellers.has(:subject(:refund))
    or (travellers.any(is_sent_apart) and not says_it(request))
    or request.topics.any(topic => topic is :word(_) and not request.focus.has(topic))
    or requests.any(other => other.need == :when and other.topics.any(it => travellers.has(it)))
}

// These don't come in the order's parcel.
fn is_sent_apart(topic: Topic) -> Bool {
  topic is :subject(:replacement | :invoice | :discount) | :word("label")
}

// Whether a promise is plainly about this card's problem, or plainly isn't. It's none if there's
// no telling.
pub fn is_promised_for(card: Request, promise: Statement) -> Bool? {
  problem = try card.problem
  kinds = kinds_spoken_of(promise.words)
  if not kinds.is_empty() { return kinds.has(problem.kind) }
  remedies = remedies_in(promise.words).filter(remedy => remedy.means != :sending)
  if remedies.is_empty() { none } else { remedies.any(remedy => could_be_for(remedy, problem)) }
}

// Whether the customer is promised word of something other than what this request asks.
pub fn is_other_news(request: Request, statement: Statement) -> Bool {
  notice = statement.notice else return false
  if request.need is :when | :amount | :figure
      and notice.need is some(need)
      and need != request.need {
    return true
  }

  if request.topics.is_empty()
      or request.need is :reason | :steps
      or shared_topics(request, statement).any(topic => not is_about_post(topic)) {
    return false
  }

  // Any question about the goods may turn on their being in stock, and that on a delivery.
  is_about_goods = request.topics.all(topic => topic is :word(_))
  if names_the_post(statement) {
    return not awaits_post(request) and not request.topics.has(:subject(:stock))
  }

  statement.topics.any(topic => {
    topic is :subject(subject)
      and not is_about_post(topic)
      and not (subject == :stock and is_about_goods)
      and notice.thing != topic
  })
}

const couriers = Phrases(["courier|carrier"])

// The request's topics that a promise is about. To check the postage isn't to check when it
// arrives, but the courier may be asked about either.
pub fn promised_topics(request: Request, promise: Statement) -> List<Topic> {
  shared_topics(request, promise).filter(
    topic => not is_about_post(topic) or promise.topics.has(topic) or couriers.is_in(promise.words)
  )
}
