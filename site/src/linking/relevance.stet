// How closely one statement bears on one request, going by their words alone.
import ../answers/jobs_on_other_things { does_another_thing }
import ../answers/promises_asked_for { dates_another_thing }
import ../email/request { Request }
import ../english/lists/bullet_extents { speaks_of_several }
import ../english/promises/contacts { contacts_in }
import ../english/promises/notices { notices_in }
import ../english/requests/when_questions { awaits_paperwork }
import ../english/stance { contacts_promised }
import ../english/topics { Topic, are_rivals, is_colour, topic_at }
import ../reply/statement { Statement }
import ../text/phrases { Phrases }
import ./shared_words { is_said_of_another }

const past = Phrases([
  "was|were|did|ago|yesterday|last|ordered|bought|placed",
  "it|we|i|order shipped|posted|sent|dispatched|left",
])

const future = Phrases(["will|should|would|can|due|expect|is|are"])
const alternatives = Phrases(["only|instead"])

// Nearly every mail to a shop mentions these, so they say little about which request is meant.
pub fn is_about_post(topic: Topic) -> Bool { topic is :subject(:arrival | :dispatch) }

// The request's topics that the statement has too.
pub fn shared_topics(request: Request, statement: Statement) -> List<Topic> {
  // "It ships on Friday" will do for "When will it arrive?", but "It was sent on Monday" won't.
  covers_post = statement.topics.any(is_about_post) and not is_past(statement)
  shared = request.topics.filter(
    topic => statement.topics.has(topic)
      or (covers_post and is_about_post(topic))
      or (topic is :word("colour" | "color") and statement.topics.any(is_colour))
  )

  if shared.is_empty() or names_a_rival(request, statement) { return [] }

  // "I'll ring the courier" has nothing to do with "Can you engrave the ring?"
  matters = shared.filter(topic => not statement.errand_topics.has(topic))
  is_by_chance = matters.size < shared.size
    and matters.all(is_about_post)
    and not speaks_of_contact(request, statement)
  if is_by_chance { matters } else { shared }
}

fn speaks_of_contact(request: Request, promise: Statement) -> Bool {
  (not request.notices.is_empty() and not notices_in(promise.words).is_empty())
    or contacts_in(request.words)
      .any(asked => contacts_promised(promise.words).any(promised => promised.fulfils(asked)))
}

// The statement's topics that have nothing to do with the request.
pub fn foreign_topics(request: Request, statement: Statement) -> List<Topic> {
  statement.topics.filter(topic => {
    not request.topics.has(topic)
      and not statement.value_topics.has(topic)
      and not (is_about_post(topic) and request.topics.any(is_about_post))
      // Being closed is only the reason in "We're closed today so it will arrive on Friday".
      and not (topic == :subject(:opening)
        and request.awaits_goods_or_refund()
        and statement.has_date_of_something_else())
  })
}

pub fn is_past(statement: Statement) -> Bool {
  past.is_in(statement.words) and not future.is_in(statement.words)
}

// A date in the past doesn't say when something else will happen.
pub fn is_stale(request: Request, statement: Statement) -> Bool {
  request.need == :when
    and is_past(statement)
    and not past.is_in(request.words)
    and not (request.asks_when_it_ships() and statement.has_day_shipped())
    and not request.focus.any(topic => statement.topics.has(topic))
}

pub fn names_a_rival(request: Request, statement: Statement) -> Bool {
  not alternatives.is_in(statement.words) and request.topics.any(asked => {
    not statement.topics.has(asked)
      and statement.topics.any(told => are_rivals(asked, told) and not request.topics.has(told))
  })
}

// Whether the statement is about what the request asks, and doesn't just share a word with it.
pub fn is_to_the_point(request: Request, statement: Statement) -> Bool {
  shared = shared_topics(request, statement)
  if shared.is_empty() or is_stale(request, statement) { return false }
  if statement.dates.any(it => it.is_of_occasion_in(request)) { return true }
  in_focus = shared.filter(topic => request.focus.has(topic))
  if in_focus.any(topic => not is_about_post(topic)) {
    return not is_said_of_another(request, statement)
  }

  if is_about_the_list(request, statement, shared) { return true }

  foreign = foreign_topics(request, statement)
  if request.need is :when | :amount | :figure | :place {
    if shared.all(is_about_post) and is_for_other_goods(request, statement) { return false }
    return foreign.is_empty()
      or (not in_focus.is_empty() and not foreign.any(topic => topic is :subject(_)))
  }

  if in_focus.is_empty() {
    statement.has_verdict() and foreign.is_empty()
  } else {
    in_focus.size == request.focus.size or statement.has_verdict()
  }
}

const whole_list = Phrases(["both|everything|them", "all three|four"])

// "I've posted the teapot" needn't also name the sugar bowl that was listed with it.
fn is_about_the_list(request: Request, statement: Statement, shared: [Topic]) -> Bool {
  // Nor need "I've sent them" name any item under "Please send me:"
  if request.bullet?.gist is some(gist)
      and gist.topics.first() is some(job)
      and statement.topics.has(job)
      and speaks_of_several(statement.words)
      and gist.topics_besides(statement.words).all(it => statement.value_topics.has(it)) {
    return true
  }

  // "The shelf is 80 cm wide" needn't say "width".
  if request.listed.first()?.sort is some(:measure(_)) { return not shared.all(is_about_post) }
  not request.listed.is_empty()
    and request.focus.all(topic => shared.has(topic) or request.lists(topic))
    and (shared.any(topic => request.lists(topic) and not is_about_post(topic))
      or (whole_list.is_in(statement.words) and foreign_topics(request, statement).is_empty()))
}

pub fn is_for_other_goods(request: Request, statement: Statement) -> Bool {
  opens_with_another_thing(request, statement)
    or posts_another_thing(request, statement)
    or dates_the_original(request, statement)
    or (the_orders_journey.begins(statement.words)
      and request.listed.is_empty()
      and awaits_paperwork(request.words))
}

// Its date isn't that of an invoice or a reply.
const the_orders_journey =
  Phrases(["your|the order|parcel|package [N] will|should|is|arrives|ships"])

const whole_order = Phrases(["your|the order"])

// As "Your order was shipped on Monday" does, if the question was about its replacement.
fn dates_the_original(request: Request, statement: Statement) -> Bool {
  statement.has_day_shipped()
    and whole_order.is_in(statement.words)
    and request.topics.has(:subject(:replacement))
    and not statement.topics.has(:subject(:replacement))
}

const posting = Phrases([
  "deliver|delivers|delivering|ship|shipping|post|posting|send|sending|dispatch|dispatching the|your",
])

const having_posted = Phrases(["shipped|posted|sent|dispatched the|your"])

// As "We'll deliver the chair on Friday" does, if the question was about "the lamp" or "my lamp".
fn posts_another_thing(request: Request, statement: Statement) -> Bool {
  verbs = if statement.has_day_shipped() { having_posted } else { posting }
  name = verbs.first_in(statement.words)?.to else return false
  goods = request.topics.filter(topic => not request.focus.has(topic))
  name < statement.words.size
    and topic_at(statement.words, name).0 is some(:word(_))
    and not goods.is_empty()
    and not goods.any(topic => statement.topics.has(topic))
}

// As "The chair will arrive on Friday" does, if the question was about a lamp or a refund.
fn opens_with_another_thing(request: Request, statement: Statement) -> Bool {
  [first, _, ..] = statement.words else return false
  if first.text is not ("the" | "your") { return false }
  match topic_at(statement.words, 1).0 {
    some(topic) => not is_about_post(topic) and not request.topics.all(is_about_post)
    none => request.topics.has(:subject(:refund))
  }
}

const the_post = Phrases(["delivery|courier|carrier|shipping|postage|parcel|package", "your order"])

// Whether it means the parcel's journey, which "it arrives" and "it was sent" may not.
pub fn names_the_post(statement: Statement) -> Bool {
  the_post.is_in(statement.words) and statement.topics.any(is_about_post)
}

// "Where is my lamp?" is about the post without saying so, and "When will my refund arrive?" isn't.
pub fn awaits_post(request: Request) -> Bool {
  if request.topics.any(is_about_post) { return not request.topics.has(:subject(:refund)) }
  request.need is :when | :place
    and request.topics.all(topic => topic is :word(_) | :subject(:replacement))
}

// "Where is my parcel?" does, and "Where is my refund?" doesn't.
pub fn seeks_the_order(request: Request) -> Bool {
  request.need == :place and request.is_after_order and awaits_post(request)
}

// Whether it's a promise, or has the form of an answer and isn't given for something else.
pub fn responds(request: Request, statement: Statement) -> Bool {
  statement.stance == :promises
    or (statement.stance == :tells
      and statement.gives(request)
      and not dates_another_thing(request, statement)
      and not does_another_thing(request, statement))
}
