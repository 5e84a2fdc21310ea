// Tells whether a request in the body asks the same as one in the subject line. A lost card is
// worse than a spare one, so any doubt means that it doesn't.
import ../english/details/order_numbers { Code }
import ../english/goods/whereabouts { order_talk }
import ../english/helping_verbs { auxiliaries }
import ../english/topics { Topic, topic_at, topics_of }
import ../linking/relevance { is_about_post }
import ../text/phrases { Phrases }
import ../text/sentences { Sentence }
import ../text/words { Word, word_set }
import ./need { Need }
import ./request { Request }

// `sentences` and `orders` are the customer's own.
pub fn asks_the_same(
  subject: Request,
  body: Request,
  sentences: [Sentence],
  orders: [Code],
) -> Bool {
  // They need the same kind of answer, and a question about the past isn't one about what's to
  // come.
  claim if result {
    subject.is_about_past == body.is_about_past
      and (subject.need == body.need or (wants_a_yes(subject) and wants_a_yes(body)))
  }

  // The body has every term of the subject's, or has an "it" that may stand for one.
  claim if result and subject.wording != body.wording and not pronouns.is_in(body.words) {
    every term in terms_of(subject.words, subject.need, orders) {
      terms_of(main_part(body, subject), body.need, orders).has(term)
    }
  }

  is_same_kind = subject.need == body.need or (wants_a_yes(subject) and wants_a_yes(body))
  if not is_same_kind or subject.is_about_past != body.is_about_past { return false }
  if subject.wording == body.wording { return true }

  // "Please refund them" wouldn't show which of the subject's things is left.
  if body.listed.size < subject.listed.size { return false }
  asked = terms_of(subject.words, subject.need, orders)
  if asked.is_empty() or not open_alike(subject, body) { return false }

  var terms = terms_of(main_part(body, subject), body.need, orders)
  added = terms.filter(term => not asked.has(term))
  if pronouns.is_in(body.words) and not names_a_thing(terms) {
    terms.append(meaning_of_it(subject, body, sentences, orders) else return false)
  }

  asked.all(term => terms.has(term))
    and in_order(asked, asked) == in_order(asked, terms)
    and added.all(term => is_only_detail(term, subject, body, asked))
}

// "Blue for red" isn't "red for blue".
fn in_order(asked: [Topic], terms: [Topic]) -> List<Topic> {
  asked
    .filter(term => term is :word(_) and term != the_order)
    .sorted_by(term => terms.find(term) else 0)
}

fn wants_a_yes(request: Request) -> Bool { request.need is :yes_or_no | :confirmation }

const pronouns = Phrases(["it|they|them"])

// What follows one of these in the body doesn't make it another request.
const afterthoughts = Phrases(["because|since|as|today", "to N"])

fn main_part(body: Request, subject: Request) -> [Word] {
  if afterthoughts.is_in(subject.words) { return body.words }
  afterthoughts.before(body.words)
}

const favours =
  Phrases(["can|could|would|will you", "can|could|may i|we have|get", "is|would it [be] possible"])

// "Did you cancel it?" doesn't ask what "Please cancel it" does, but "In stock?" is "Is it in
// stock?"
fn open_alike(subject: Request, body: Request) -> Bool {
  is_fragment = subject.need == :yes_or_no and not auxiliaries.is_in(subject.words)
  opener_of(subject) == opener_of(body) or (is_fragment and opener_of(body) is "is" | "are" | "do")
}

fn opener_of(request: Request) -> Text {
  is_plain_question = auxiliaries.begins(request.words) and not favours.begins(request.words)
  if is_plain_question { request.words[0].text } else { "" }
}

const framing = word_set("""
  a an the my our your this that it they them i we me us you to of for on about can could will would
  shall do does is are am be have get please kindly just also still like want need tell let know
  wonder wondering if possible when where what how much long soon expect expected asap urgent
  urgently immediately now thanks
  """)

// These only name the kind of answer that's needed.
table names_the_need(word: Str, need: Need) -> Bool {
  "date" or "time" or "eta" | :when   => true
  "price" or "cost"         | :amount => true
  _                         | _       => false
}

const awaiting = Phrases(["i|we get|have|expect it|them|my|the"])

const orders_by_name = word_set("order orders parcel package")
const the_order = Topic.word("order")

// What a request says, apart from its framing. If the customer has only one order, its number says
// nothing more.
fn terms_of(words: [Word], need: Need, orders: [Code]) -> List<Topic> {
  has_one_order = orders.all(code => code.is_same_as(orders[0]))
  var terms = List<Topic>(), at = 0
  if need == :when and awaiting.is_in(words) { terms.push(:subject(:arrival)) }
  while at < words.size {
    (word, previous) = (words[at], words.get(at - 1)?.text else "")
    (topic, end) = topic_at(words, at)
    is_framing = word.is_sign()
      or framing.has(word.text)
      or names_the_need(word.text, need)
      or orders_by_name.has(word.text)
      or (word.text == "number" and previous == "order")
      or (has_one_order and orders.any(code => code.span.overlaps(word.span)))
    if words[at..end].any(it => orders_by_name.has(it.text)) { terms.push(the_order) }
    if topic == :subject(:opening) {
      // Opening and closing share a topic.
      terms.push(:word(word.text.first_bytes(4)))
    } else if topic is some(:subject(_)) or not is_framing {
      // "When can I call?" isn't "When will you call?"
      if previous is "i" | "we" and topic != :subject(:arrival) { terms.push(:word("i")) }
      terms.push(topic else :word(word.text))
    }

    at = end
  }

  terms
}

fn names_a_thing(terms: [Topic]) -> Bool { terms.any(term => term is :word(_)) }

const narrowing = word_set("i not never other another first second next last rest")

// "Delivery date?" is the same as "When will my lamp arrive?", but "Please cancel my order" isn't
// the same as "Please cancel the lamp on my order".
fn is_only_detail(term: Topic, subject: Request, body: Request, asked: [Topic]) -> Bool {
  names_no_thing = asked is [:subject(_)]
    and (subject.need == :when or (wants_a_yes(subject) and opener_of(subject) == ""))
  awaits_word = body.notices.any(it => it.means != :any_means or it.thing is not none)
  match term {
    :word(word) => names_no_thing and not awaits_word and not narrowing.has(word)
    :subject(:dispatch) =>
      wants_a_yes(subject) and asked.any(it => it is :subject(:refund | :replacement))
    :subject(_) => false
  }
}

const greetings = Phrases(["hi|hello|hey|dear", "good morning|afternoon|evening"])

// That's the subject's own terms if nothing comes between, or the order if that was just spoken of.
fn meaning_of_it(
  subject: Request,
  body: Request,
  sentences: [Sentence],
  orders: [Code],
) -> List<Topic>? {
  earlier = sentences
    .filter(sentence => subject.span.end <= sentence.span.start < body.span.start)
    .map(
      sentence => sentence.words.filter(it => it.span.end <= body.span.start and not it.is_sign())
    )
  words = earlier.last_where(
    words => not words.is_empty() and not (words.size <= 3 and greetings.begins(words))
  ) else return terms_of(subject.words, subject.need, orders).filter(term => term is :word(_))
  is_about_order = order_talk.is_in(words)
    and topics_of(words).all(topic => topic is :word(_) or is_about_post(topic))
  if is_about_order { [the_order] } else { none }
}
