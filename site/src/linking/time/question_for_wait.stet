// Finds the question about when that "Please allow 3 days" or "It takes a week" is for. That's the
// one that the reply was last speaking of.
import ../../answers/promises_asked_for { grants }
import ../../email/request { Request, positions }
import ../../english/dates/legs { Leg, has_left, leg_in }
import ../../english/topics { Topic, topic_at, topics_of }
import ../../english/values { times_in }
import ../../reply/statement { Statement }
import ../../text/phrases { Phrases }
import ../by_layout { is_set_apart, requests_over }
import ../relevance { awaits_post, is_about_post, is_to_the_point, names_a_rival }

// The questions about when that this statement answers. It's none if the statement gives no wait,
// or if nothing here settles it, and then it's linked like any other. `guessed` has the requests
// that its own topics point to, and `aims` those of the statements before it.
pub fn aims_of_wait(
  requests: [Request],
  statements: [Statement],
  at: Int,
  guessed: [Int],
  aims: [List<Int>],
  unmet: [Int],
) -> List<Int>? {
  claim if result is some(awaited) and 0 <= at < statements.size and times_a_check(statements, at) {
    every i in awaited { is_granted(requests, i, statements[at - 1]) }
  }

  claim if times_a_check(statements, at) { result is not none }

  // If the reply says nothing else, it's for the email's only question about what's to come.
  claim if statements.size == 1
      and statements[0].waited_for is some([])
      and not is_under_a_question(statements[0])
      and positions(requests, is_waiting) is [only] {
    result is some([found]) and found == only
  }

  statement = statements[at]
  named = try statement.waited_for
  if named.any(topic => not is_about_post(topic) and is_of_note(requests, topic)) {
    return aim_by_own_words(requests, statement, named, unmet)
  }

  source = if is_set_apart(requests, statement) {
    at
  } else {
    statements[..at].find_last_where(it => sets_subject(requests, it))
  }

  spoken_of = match source {
    some(before) if before == at => some(questions_behind(requests, statement, guessed, unmet))
    some(before) => some(questions_behind(requests, statements[before], aims[before], unmet))
    none => aim_with_no_subject(requests, statements, at, unmet)
  }

  // "For delivery" says what it's for, but a refund too may take days "to arrive".
  if named.any(is_about_post) {
    is_vague = not parcel_talk.is_in(statement.words)
    is_settled = match spoken_of {
      some([i]) => unmet.has(i) and (is_vague or awaits_post(requests[i]))
      some(_) => is_vague and source is some(before) and is_of_something_sent(statements[before])
      none => false
    }

    if not is_settled { return aim_by_own_words(requests, statement, named, unmet) }
  }

  // "Allow a day for the glue to dry" is for something of its own.
  if named.all(is_about_post) or spoken_of is some([]) { spoken_of } else { none }
}

// Whether it's a wait that names nothing, and follows straight on from a promise to check.
pub spec fn times_a_check(statements: [Statement], at: Int) -> Bool {
  0 < at < statements.size
    and statements[at].waited_for is some([])
    and not is_under_a_question(statements[at])
    and statements[at - 1].stance == :promises
    and statements[at - 1].notice is none
    and not statements[at - 1].is_in_signature
}

pub spec fn is_under_a_question(statement: Statement) -> Bool {
  statement.lead is :quote(_) | :item(_)
}

pub spec fn is_granted(requests: [Request], i: Int, promise: Statement) -> Bool {
  0 <= i < requests.size and grants(requests[i], promise)
}

pub spec fn asks_when(requests: [Request], i: Int) -> Bool {
  0 <= i < requests.size and requests[i].need == :when
}

pub spec fn has_one_when_at_most(requests: [Request], aims: [Int]) -> Bool {
  every i in aims {
    every j in aims {
      i == j or not (asks_when(requests, i) and asks_when(requests, j))
    }
  }
}

// However these requests were guessed, a wait is left with one question about when at most.
pub fn narrow_wait(
  requests: [Request],
  statement: Statement,
  guessed: [Int],
  unmet: [Int],
) -> List<Int> {
  claim every i in result { guessed.has(i) }
  claim statement.waited_for is none or has_one_when_at_most(requests, result)

  // A wait that's the only time in its clause never says when something was done.
  claim if statement.waited_for is not none and times_in(statement.words).size <= 1 {
    every i in result { not (asks_when(requests, i) and requests[i].is_about_past) }
  }

  // Nothing else is taken away: no other kind of request, nor a lone question about what's to come.
  claim every i in guessed {
    if statement.waited_for is none
        or not asks_when(requests, i)
        or (guessed.size == 1 and not requests[i].is_about_past) {
      result.has(i)
    }
  }

  if statement.waited_for is none { return guessed }

  // "Delivery takes 3 days" doesn't say when it was sent, but "Sent on Monday, takes 3 days" does.
  kept = guessed.filter(
    i => requests[i].need != :when or is_waiting(requests[i]) or times_in(statement.words).size > 1
  )
  questions = kept.filter(i => requests[i].need == :when)
  best = if questions.size <= 1 {
    questions.first()
  } else {
    best_fit(requests, statement, subject_of(statement), unmet).first()
  }

  kept.filter(i => requests[i].need != :when or best == some(i))
}

// If the customer asks both when a thing will ship and when it will arrive, a wait that was guessed
// to be for the wrong one of those is moved to the other. One that could be for either gets
// neither.
pub fn move_to_its_leg(
  requests: [Request],
  statements: [Statement],
  at: Int,
  guessed: [Int],
) -> List<Int> {
  claim every i in result { not is_for_other_leg(requests, statements, at, i) }

  // Nothing else is taken away, and all that's added is a question about the wait's own leg.
  claim every i in guessed {
    result.has(i) or is_for_other_leg(requests, statements, at, i)
  }

  claim every i in result {
    guessed.has(i)
      or (asks_when(requests, i)
        and leg_of_wait(statements, at) is some(leg)
        and requests[i].leg == leg)
  }

  leg = leg_of_wait(statements, at) else return guessed
  (kept, wrong) = (
    guessed.filter(i => not is_for_other_leg(requests, statements, at, i)),
    guessed.filter(i => is_for_other_leg(requests, statements, at, i)),
  )
  kept + wrong
    .filter_map(i => other_leg_of(requests, i))
    .filter(i => requests[i].leg == leg and not kept.has(i))
}

// Whether the wait isn't plainly for the leg that this asks about, and the email asks about the
// other.
pub fn is_for_other_leg(requests: [Request], statements: [Statement], at: Int, i: Int) -> Bool {
  leg_of_wait(statements, at) is some(leg)
    and other_leg_of(requests, i) is not none
    and requests[i].leg != leg
}

fn leg_of_wait(statements: [Statement], at: Int) -> Leg? {
  claim if times_a_check(statements, at) { result is none }

  statement = statements[at]
  named = try statement.waited_for
  before: read Statement? = statements.get(at - 1)
  if times_in(statement.words).size > 1 or (named.is_empty() and before?.stance == :promises) {
    return none
  }

  if leg_in(statement.words) is some(leg) { return leg }
  is_under_way = before is some(it) and (has_left(it.words) or leg_in(it.words) == :arriving)
  if is_under_way { Leg.arriving } else { none }
}

fn other_leg_of(requests: [Request], i: Int) -> Int? {
  claim if result is some(other) { 0 <= other < requests.size }

  other_leg_among(requests, i, is_waiting)
}

// The question about the same thing's arriving, for one about its leaving, and the other way round.
pub fn other_leg_among(requests: [Request], i: Int, counts: fn(Request) -> Bool) -> Int? {
  claim if result is some(other) { 0 <= other < requests.size }

  leg = try requests[i].leg
  if not counts(requests[i]) { return none }
  others = positions(requests, it => counts(it) and it.leg is some(other) and other != leg)
  others.first_where(other => goods_of(requests[other]) == goods_of(requests[i]))
    else others.first_where(other => {
      (first, second) = (min(i, other), max(i, other))
      not requests[first + 1..second].any(is_waiting)
        and (stands_for(requests[first], requests[second])
          or stands_for(requests[second], requests[first]))
    })
}

pub fn goods_of(request: Request) -> List<Topic> {
  request.topics.filter(topic => not is_about_post(topic))
}

// "It" may be anything, and "my order" any goods but not a refund.
fn stands_for(vague: Request, named: Request) -> Bool {
  goods_of(vague).is_empty() and (awaits_post(named) or says_it(vague))
}

pub fn says_it(request: Request) -> Bool { request.words.any(word => word.text == "it") }

// As in "Please allow 3 days for the lamp".
fn aim_by_own_words(
  requests: [Request],
  statement: Statement,
  named: [Topic],
  unmet: [Int],
) -> List<Int>? {
  if requests.any(it => it.need == :when and is_to_the_point(it, statement)) { return none }
  [i] = best_fit(requests, statement, named, unmet) else return none
  if named.all(topic => is_about_post(topic) or requests[i].topics.has(topic)) { [i] } else { none }
}

fn aim_with_no_subject(
  requests: [Request],
  statements: [Statement],
  at: Int,
  unmet: [Int],
) -> List<Int>? {
  earlier = statements[..at].filter(it => not it.is_in_signature)
  if earlier.any(it => it.notice is not none) { return some([]) }
  questions = positions(requests, is_waiting)

  // It may be named just after, as in "Allow 2 days, and I'll get back to you".
  if statements.get(at + 1) is some(next)
      and next.lead is :same_sentence | :same_paragraph
      and sets_subject(requests, next) {
    if next.stance == :promises { return none }
    if not is_for_another_kind(requests, next) {
      return questions_behind(requests, next, [], unmet)
    }
  }

  sent = statements[..=at].find_last_where(it => it.topics.any(is_about_post))
  fitting = if questions.size == 1 {
    questions
  } else {
    best_fit(requests, statements[try sent], [:subject(:arrival)], unmet)
  }

  has_named = earlier.any(it => names_something(requests, it))
  if has_named or fitting.is_empty() { none } else { fitting }
}

fn is_waiting(request: Request) -> Bool { request.need == :when and not request.is_about_past }

fn is_of_note(requests: [Request], topic: Topic) -> Bool {
  topic is :subject(_) or requests.any(request => request.topics.has(topic))
}

fn names_something(requests: [Request], statement: Statement) -> Bool {
  subject_of(statement).any(topic => not is_about_post(topic) and is_of_note(requests, topic))
    or requests.any(request => is_waiting(request) and is_of_another_thing(request, statement))
}

fn is_for_another_kind(requests: [Request], statement: Statement) -> Bool {
  requests.any(request => request.need != :when and is_to_the_point(request, statement))
}

// Jobs that take time, besides the post.
fn is_a_job(topic: Topic) -> Bool {
  topic is :subject(:refund | :replacement | :repair | :invoice | :wrapping)
}

fn is_of_something_sent(statement: Statement) -> Bool {
  statement.stance != :promises
    and statement.topics.any(
      topic => topic is :subject(:refund | :replacement | :invoice | :dispatch)
    )
}

const parcel_talk = Phrases([
  "post|posted|posting|postage|ship|ships|shipped|shipping|dispatch|dispatched|despatched",
  "deliver|delivered|delivery|courier|carrier|transit|order|parcel|package",
])

const offers = Phrases(["i|we can|could|will", "can|will be"])
const timings = Phrases(["confirm|confirmation|confirming", "when|once|as it|they"])
const matters_to_report = Phrases(["about|regarding|know|hear"])

// "I'll email you to confirm" and "I'll text you when it ships" need no time to allow.
fn is_an_aside(statement: Statement) -> Bool {
  notice = statement.notice else return false
  notice.news is none
    and (statement.has_time() or timings.is_in(statement.words) or not notice.brings_news())
    and not matters_to_report.is_in(statement.words[notice.place.to..])
}

// Whether a wait that follows would be for what this is about. A plain fact or a reason is passed
// over, and so are "It was sent" and "I'll email you to confirm", which could be about anything.
fn sets_subject(requests: [Request], statement: Statement) -> Bool {
  if statement.is_in_signature { return false }
  if is_set_apart(requests, statement) { return true }
  if statement.notice is some(notice) {
    return not is_an_aside(statement)
      or (notice.thing is not none and requests.any(it => is_waiting(it) and grants(it, statement)))
  }

  if statement.stance == :promises { return true }
  if statement.lead == :same_sentence and statement.words[0].text is "as" | "because" | "since" {
    return false
  }

  topics = subject_of(statement)
  topics.any(is_a_job)
    or (topics.any(is_about_post)
      and (parcel_talk.is_in(statement.words) or not topics.all(is_about_post)))
    or requests.any(request => {
      (is_waiting(request) or offers.is_in(statement.words))
        and topics.any(topic => not is_about_post(topic) and request.topics.has(topic))
    })
}

const the_order = Phrases(["your|the order|parcel|package"])

// In "I've refunded you and posted the lamp", that's the posting and the lamp. In "Your order is
// packed", it's the post.
fn subject_of(statement: Statement) -> List<Topic> {
  topics = statement.topics.filter(topic => not statement.value_topics.has(topic))
  if statement.stance == :tells
      and the_order.is_in(statement.words)
      and topics.all(it => it is :word(_)) {
    return topics + [:subject(:dispatch)]
  }

  joint = statement.words.find_last_where(word => word.text == "and") else return topics
  last = topics_of(statement.words[joint..])
  if not last.any(topic => is_a_job(topic) or is_about_post(topic)) { return topics }
  topics.filter(topic => topic is :word(_) or last.has(topic))
}

fn questions_behind(
  requests: [Request],
  statement: Statement,
  aims: [Int],
  unmet: [Int],
) -> List<Int> {
  if statement.stance == :promises or statement.notice is not none {
    return positions(requests, request => is_waiting(request) and grants(request, statement))
  }

  fitting = best_fit(requests, statement, subject_of(statement), unmet)
  laid_out = match statement.lead {
    :quote(_) => aims.list()
    :item(_) if fitting.is_empty() and not subject_of(statement).any(is_a_job) =>
      requests_over(requests, statement)
    else => []
  }

  waiting = positions(requests, is_waiting).filter(i => laid_out.has(i))
  if waiting.is_empty() { fitting } else { waiting }
}

// The question that fits best, unless another fits as well.
fn best_fit(requests: [Request], statement: Statement, topics: [Topic], unmet: [Int]) -> List<Int> {
  ranks = positions(requests, request => fits(requests, request, statement, topics)).map(i => {
    shared = requests[i].topics.filter(topic => topics.has(topic) and not is_about_post(topic))
    (
      i,
      (
        shared.count(topic => topic is :subject(_)),
        shared.size,
        unmet.has(i),
        requests[i].topics.has(:subject(:arrival)),
        requests[i].leg == :arriving and other_leg_of(requests, i) is not none,
      ),
    )
  })

  (best, rank) = ranks.max_by(it => it.1) else return []
  if ranks.count(it => it.1 == rank) == 1 { [best] } else { [] }
}

fn fits(requests: [Request], request: Request, statement: Statement, topics: [Topic]) -> Bool {
  if not is_waiting(request) or names_a_rival(request, statement) { return false }
  shared = topics.filter(topic => request.topics.has(topic) and not is_about_post(topic))
  if shared.any(topic => topic is :subject(_)) { return true }
  jobs = topics.filter(is_a_job)

  // "How long will it take?" fits whatever nobody else has asked about.
  if request.topics.is_empty() and not jobs.is_empty() {
    return not requests.any(other => jobs.any(job => other.topics.has(job)))
  }

  if not jobs.all(job => job is :subject(:replacement | :repair)) { return false }
  if jobs.is_empty() and not topics.any(is_about_post) { return not shared.is_empty() }
  awaits_post(request)
    and (not shared.is_empty() or (jobs.is_empty() and not is_of_another_thing(request, statement)))
}

const sending_goods = Phrases(["posted|sent|shipped|dispatched the|your"])

// As "I've posted your chair" is, if the question was about a lamp.
pub fn is_of_another_thing(request: Request, statement: Statement) -> Bool {
  words = statement.words
  name = if words[0].text is "the" | "your" {
    1
  } else {
    sending_goods.first_in(words)?.to else words.size
  }

  name < words.size
    and topic_at(words, name).0 is some(:word(thing))
    and not request.topics.has(:word(thing))
    and request.topics.any(topic => topic is :word(_))
}
