// Finds the request for a statement that names no topic, such as "Yes" or "That's £3". It goes by
// the statement's neighbours, and by which requests are still unmet.
import ../answers/jobs_on_other_things { does_another_thing }
import ../email/request { Request, positions }
import ../english/helping_verbs { auxiliary }
import ../english/lists/both { pairs }
import ../english/lists/bullet_extents { speaks_of_several }
import ../english/promises/notices { documents }
import ../english/requests/needs { names_need }
import ../english/stance { is_errand }
import ../english/topics { Topic, topics_of }
import ../english/values { weekday }
import ../reply/statement { Statement, carries_on }
import ../text/phrases { Phrases }
import ../text/words { words_of }
import ./by_layout { those_quoted }
import ./contact_outcomes { aims_of_contact, getting_it, is_outcome }
import ./joint_answers { aims_in_one_sentence, aims_of_both, is_bare_verdict }
import ./problems/problem_in_hand { names_request }
import ./promise_matters { is_for_another_matter, is_promised_for }
import ./relevance {
  awaits_post, foreign_topics, is_about_post, is_for_other_goods, is_stale, is_to_the_point,
  names_a_rival, names_the_post, seeks_the_order,
}
import ./shared_words { goes_on_about_another, is_said_of_another }
import ./time/put_off_hours { aims_of_put_off_hour, puts_off_hour }
import ./yes_before_value { aims_led_up_to, aims_of_verdict_and_price }

const points_back =
  Phrases(["it|that|this|they|who|yes|no|usually|normally|around|within", "of course", "we only"])

const excuses =
  Phrases(["i|we am|are away|off|out", "i|we am|are in|back [on] today|tomorrow|next|{weekday}"])

const everything_else =
  Phrases(["both|rest|everything|questions|these|those", "all [of] that|this"])

// `aims` has the requests that each statement has been given so far.
pub fn aims_by_context(
  requests: [Request],
  statements: [Statement],
  at: Int,
  aims: [List<Int>],
  unmet: [Int],
) -> List<Int> {
  statement = statements[at]
  nearby = nearby_aims(requests, statements, aims, at)
  match statement.stance {
    // In "I'll check. It may take two days", it's the checking that takes two days.
    :tells
      if at > 0
        and belongs_to_promise(statement, statements[at - 1])
        and not puts_off_hour(statements, at - 1)
        and not is_outcome(statements, at) => []
    // In "I'm away today, so I'll call you", today is only the reason.
    :tells
      if excuses.begins(statement.words)
        and statements.get(at + 1) is some(next)
        and next.lead == :same_sentence
        and (next.notice is not none or (next.stance == :promises and statement.has_time())) => []
    :tells => {
      open = unmet.filter(i => not (statement.has_verdict() and is_passed_over(requests, i, unmet)))
      aims_of_opening(requests, statements, at, aims, open)
        else aims_of_bare_verdict(requests, statements, at, aims, nearby, open)
        else aims_of_verdict_and_price(requests, statements, at, aims, open)
        else aims_of_bare_both(requests, statements, at, open)
        else aims_of_bare_answer(requests, statement, nearby, open)
    }
    :promises if puts_off_hour(statements, at) =>
      aims_of_put_off_hour(requests, aims[at - 1], unmet)
    :promises => aims_of_contact(requests, statements, at, aims, unmet)
      else aims_of_bare_promise(requests, statement, nearby, unmet)
    :wonders | :courtesy => []
  }
}

// Whether it's an item of a list that the reply answers one by one, so that a bare yes isn't for
// it.
fn is_passed_over(requests: [Request], i: Int, unmet: [Int]) -> Bool {
  requests[i].bullet is not none
    and positions(requests, it => it.shares_heading(requests[i])).any(other => not unmet.has(other))
}

// After "I'll text you", a price is an answer and so is "It should come on Friday", but "That will
// be tomorrow" is the day of the text.
fn belongs_to_promise(statement: Statement, before: Statement) -> Bool {
  before.stance == :promises
    and carries_on(statement)
    and (before.notice is none or (statement.has_time() and not getting_it.is_in(statement.words)))
}

// The requests that the paragraph has turned to by this point, or else those that it turns to next.
fn nearby_aims(
  requests: [Request],
  statements: [Statement],
  aims: [List<Int>],
  at: Int,
) -> List<Int> {
  for before in reverse 0..at {
    if not carries_on(statements[before + 1]) { break }
    if not aims[before].is_empty() { return aims[before] }

    // Only a promise can go on about a problem, so "Sorry about the vase" hides no "Yes, we do".
    mentioned = positions(requests, request => {
      (request.problem is none or statements[at].stance == :promises)
        and is_to_the_point(request, statements[before])
    })

    if not mentioned.is_empty() { return mentioned }
  }

  if statements.get(at + 1) is some(next) and carries_on(next) { aims[at + 1] } else { [] }
}

// The requests that a short yes or no is for, if it opens a paragraph that goes on to a value.
fn aims_of_opening(
  requests: [Request],
  statements: [Statement],
  at: Int,
  aims: [List<Int>],
  unmet: [Int],
) -> List<Int>? {
  statement = statements[at]
  ahead = try aims_led_up_to(requests, statements, at, aims, unmet)
  open = unmet.filter(i => could_answer(requests[i], statement))
  if ahead.is_empty()
      and is_bare_verdict(statement)
      and aims_in_one_sentence(requests, statement, those_quoted(requests, statements, at, open))
        is some(all) {
    return all
  }

  found = aims_of_bare_answer(requests, statement, ahead, unmet)
  if found.is_empty() { none } else { found }
}

const invites_a_yes = Phrases(["{auxiliary}|please"])

// The requests from one sentence that a yes or no is for, unless its neighbours give it another
// meaning.
fn aims_of_bare_verdict(
  requests: [Request],
  statements: [Statement],
  at: Int,
  aims: [List<Int>],
  nearby: [Int],
  unmet: [Int],
) -> List<Int>? {
  statement = statements[at]
  if not is_bare_verdict(statement) { return none }

  // As in "Postage is £4. No problem", and "Yes. It's £4" after "Can you tell me the postage?"
  is_taken = not nearby.is_empty()
    and ((at > 0 and carries_on(statement) and statements[at - 1].stance != :courtesy)
      or nearby.any(
        i => invites_a_yes.begins(requests[i].words) or could_answer(requests[i], statement)
      ))

  // As in "Yes, but only one", "Yes. I'll check" and "Yes. I've cancelled the rug".
  is_qualified = statements.get(at + 1) is some(next)
    and carries_on(next)
    and next.stance != :courtesy
    and aims[at + 1].is_empty()
    and not is_bare_verdict(next)
    and (next.lead == :same_sentence
      or next.stance != :tells
      or requests.any(request => does_another_thing(request, next)))
  if is_taken or is_qualified { return none }
  open = unmet.filter(i => could_answer(requests[i], statement))
  aims_in_one_sentence(requests, statement, those_quoted(requests, statements, at, open))
}

fn aims_of_bare_both(
  requests: [Request],
  statements: [Statement],
  at: Int,
  unmet: [Int],
) -> List<Int>? {
  if not pairs.is_in(statements[at].words) { return none }
  possible = positions(requests, request => could_answer(request, statements[at]))
  aims_of_both(requests, statements[at], those_quoted(requests, statements, at, possible), unmet)
}

pub fn aims_of_bare_answer(
  requests: [Request],
  statement: Statement,
  nearby: [Int],
  unmet: [Int],
) -> List<Int> {
  // "I'm away until Monday" doesn't pass to another question just because it can't be the order's.
  is_an_excuse =
    statement.has_date_of_something_else() and requests.any(it => it.awaits_goods_or_refund())

  // "Yes, as long as the scarf is unworn" is for the question that has the scarf.
  has_its_own = requests.any(it => names_request(it, statement) and could_answer(it, statement))
  possible = positions(requests, request => {
    could_answer(request, statement)
      and not goes_on_about_another(requests, request, statement)
      and not (has_its_own and statement.has_verdict() and not names_request(request, statement))
      and not (is_an_excuse and request.need == :when and request.timing is none | some(:readiness))
  })

  near = possible.filter(i => nearby.has(i))
  if (near.first_where(i => unmet.has(i)) else near.first()) is some(i) {
    return near.filter(it => it == i or requests[it].shares_heading(requests[i]))
  }

  // Once a paragraph is about one thing, its "it" isn't a different thing that was asked about.
  open = possible.filter(i => {
    unmet.has(i)
      and (nearby.is_empty()
        or is_attached(requests[i], statement)
        or is_yes_to_both(requests[i], statement)
        or requests[i].topics.all(
          topic => topic == :subject(:arrival)
            or nearby.any(other => requests[other].topics.has(topic))
        ))
  })

  // "They're £40" is for a whole list, if nothing else could take it.
  if open.all(i => requests[i].shares_heading(requests[open[0]]))
      and speaks_of_several(statement.words) {
    return open
  }

  echoed = open.filter(i => statement.echoes(requests[i]))
  if open.size == 1 { open } else if echoed.size == 1 { echoed } else { [] }
}

const verdicts_on_both = Phrases(["yes|no to both"])

fn is_yes_to_both(request: Request, statement: Statement) -> Bool {
  request.listed.size == 2 and verdicts_on_both.begins(statement.words)
}

const attaching = Phrases([
  "both|they [of] [them] [both|all] are|have [both|all] [been] [now] attached|enclosed",
  "attach|attached|attaching|enclose|enclosed|enclosing both|them",
])

const asking_for = Phrases(["send|resend|email|attach|have|get|like|need|want"])

// To attach a receipt is to send it.
fn is_attached(request: Request, statement: Statement) -> Bool {
  request.need is :yes_or_no | :confirmation
    and attaching.is_in(statement.words)
    and asking_for.is_in(request.words)
    and request.words.any(word => documents.has(word.text))
}

pub fn could_answer(request: Request, statement: Statement) -> Bool {
  if is_attached(request, statement) { return true }

  // Terms are bound to bring up other things, such as the post or a receipt.
  if statement.agrees_on_terms() and request.seeks_redress() and request.need != :when {
    return not names_a_rival(request, statement)
  }

  if not statement.gives(request)
      or is_stale(request, statement)
      or names_a_rival(request, statement)
      or is_for_other_goods(request, statement)
      or is_said_of_another(request, statement) {
    return false
  }

  foreign = foreign_topics(request, statement)
  changes_subject = foreign.any(topic => topic is :subject(_) and not is_implied(request, topic))
  is_bare = foreign.is_empty()
    or (not changes_subject
      and (request.topics.is_empty()
        or statement.short_answer is not none
        or (seeks_the_order(request) and statement.located == :it)
        or points_back.begins(statement.words)))
  match request.need {
    :when | :amount | :figure | :place => is_bare
    :yes_or_no | :confirmation =>
      is_bare and statement.has_verdict() and statement.short_answer?.suits(request.words) != false
    // A reason or a set of steps is bound to bring up new things.
    :reason | :steps => not changes_subject and not foreign.is_empty()
    :choice | :detail => is_bare and not foreign.is_empty() and points_back.begins(statement.words)
    :remedy => false
  }
}

// "Do you have it?" is about stock without saying so. "When can I expect it?" is about the post,
// and so are most of a shop's reasons and instructions.
fn is_implied(request: Request, topic: Topic) -> Bool {
  (topic == :subject(:stock) and request.wording.contains("you have"))
    or (is_about_post(topic) and (request.topics.is_empty() or request.need is :reason | :steps))
}

const about_them = Phrases(["about|on|into|check|for them"])
const parcel_topics = topics_of(words_of("tracking depot driver"))

// A promise that names nothing defers just one request, so that it can't hide a forgotten one.
fn aims_of_bare_promise(
  requests: [Request],
  statement: Statement,
  nearby: [Int],
  unmet: [Int],
) -> List<Int> {
  if everything_else.is_in(statement.words) { return unmet }
  named = unmet.filter(
    i => names_need(statement.words, requests[i].need)
      or is_promised_for(requests[i], statement) == true
  )
  near = nearby.filter(i => unmet.has(i))
  is_new_errand = statement.lead != :same_sentence and is_errand(statement.words)
  is_about_parcel = names_the_post(statement) or statement.topics.any(it => parcel_topics.has(it))
  tracked = unmet.filter(i => is_about_parcel and awaits_post(requests[i]))
  listed = unmet.filter(i => requests[i].bullet is not none and about_them.is_in(statement.words))
  choices =
    named + tracked + near + listed + (if is_new_errand { unmet + nearby } else { nearby + unmet })
  if choices.first_where(i => not is_for_another_matter(requests, requests[i], statement))
      is some(i) {
    [i]
  } else {
    []
  }
}
