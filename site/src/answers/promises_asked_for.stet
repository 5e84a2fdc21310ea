// Tells a promise to check from a promise to do the very thing that the customer asked for.
// "I'll ring the courier" defers "When will it arrive?", but answers "Can you ring the courier?"
import ../email/request { Request }
import ../english/helping_verbs { auxiliary }
import ../english/promises/contacts { Contact, contacts_in }
import ../english/promises/notices { Notice }
import ../english/stance { contacts_promised, is_promise }
import ../english/topics { Topic, topic_at, topics_of }
import ../linking/relevance { is_about_post }
import ../reply/statement { Statement }
import ../text/phrases { Phrases }
import ../text/words { Word }

const reporting_back = Phrases([
  "check|investigate",
  "find out",
  "let you|me|us know",
  "back to you|me|us",
  "update|tell|keep you|me|us",
])

const enquiring = Phrases(["if|whether|when|where|why|what|how|see"])
const doers = Phrases(["i|we|you|someone|please|kindly"])
const favours = Phrases(["can|could|would|will you [please|also|just]", "please"])
const purposes = Phrases(["and|to"])
const articles = Phrases(["the|your"])

pub fn grants(request: Request, statement: Statement) -> Bool {
  // A promise that contacts nobody, such as "I'll check", is never taken for an answer.
  claim if contacts_promised(statement.words).is_empty() and statement.notice is none { not result }

  // A promise is taken for an answer only if the request has something in it that the promise does.
  claim if result { matches_request(request, statement) }

  // An errand isn't, if the clerk is to check first or to report back.
  claim if result and statement.notice is none {
    not reporting_back.is_in(statement.words)
      and statement.contact is some(promised)
      and not is_promise(statement.words[..promised.place.from])
  }

  // A promise of news has to have the form of an answer, such as a day for "When will I hear?"
  claim if result and statement.notice?.news is not none { statement.gives(request) }

  // A plain promise to make the contact that the shop is asked to make is never turned down.
  claim if not result
      and request.need is :when | :yes_or_no | :confirmation
      and statement.notice is none
      and statement.contact is some(promised)
      and not is_promise(statement.words[..promised.place.from])
      and not reporting_back.is_in(statement.words) {
    every asked in contacts_in(request.words) {
      not (promised.fulfils(asked) and is_plainly_asked(request, asked))
    }
  }

  // Nor is a plain promise to send the thing that's named.
  claim if sends_what_is_named(request, statement)
      and statement.notice?.news is none
      and not is_promise(statement.words) {
    result
  }

  if statement.notice is some(notice) { return is_notice_asked_for(request, statement, notice) }
  promised = statement.contact else return false
  if request.need is :amount | :figure | :place | :reason | :steps { return false }
  rest = statement.words[promised.place.to..]
  if is_promise(statement.words[..promised.place.from]) or reporting_back.is_in(statement.words) {
    return false
  }

  is_asked_for = contacts_in(request.words).any(asked => {
    promised.fulfils(asked)
      and is_for_the_shop(request.words[..asked.place.from])
      and not is_only_supposed(request, request.words[..asked.place.from])
      and not wants_news(request.words[asked.place.to..])
  })

  is_asked_for or (promised.verb != "ask" and does_the_favour(request, rest))
}

// "I'll ring the courier" does none of these for "Do you have it in green?"
pub spec fn matches_request(request: Request, statement: Statement) -> Bool {
  if sends_what_is_named(request, statement) { return true }

  // No contact says how much, how many, where, why or how.
  if request.need is :amount | :figure | :place | :reason | :steps { return false }
  if statement.notice is some(notice) {
    return any asked in request.notices { asked.means == :any_means or asked.means == notice.means }
  }

  promised = statement.contact else return false
  (0 <= promised.place.to <= statement.words.size
      and repeats_the_deed(request, statement.words[promised.place.to..]))
    or any asked in contacts_in(request.words) {
      promised.fulfils(asked)
        and is_within(asked, request.words)
        and not wants_news(request.words[asked.place.to..])
    }
}

pub spec fn sends_what_is_named(request: Request, statement: Statement) -> Bool {
  statement.notice is some(notice) and notice.thing is some(thing) and request.topics.has(thing)
}

// The word after "please" or "can you" comes again in the rest of the promise.
spec fn repeats_the_deed(request: Request, rest: [Word]) -> Bool {
  request.need is :yes_or_no | :confirmation
    and favours.first_in(request.words) is some(favour)
    and request.words.get(favour.to) is some(deed)
    and any word in rest { word.text == deed.text }
}

spec fn is_within(contact: Contact, words: [Word]) -> Bool {
  0 <= contact.place.from <= words.size and 0 <= contact.place.to <= words.size
}

spec fn is_plainly_asked(request: Request, asked: Contact) -> Bool {
  is_within(asked, request.words)
    and is_for_the_shop(request.words[..asked.place.from])
    and not is_only_supposed(request, request.words[..asked.place.from])
    and not wants_news(request.words[asked.place.to..])
}

// The day that the invoice is emailed doesn't say when the order will come.
pub fn dates_another_thing(request: Request, statement: Statement) -> Bool {
  request.need == :when and statement.notice is not none and not grants(request, statement)
}

// "When can I ring the courier?" doesn't ask the shop to.
fn is_for_the_shop(lead_up: [Word]) -> Bool {
  doer = doers.all_in(lead_up).last() else return lead_up.is_empty()
  lead_up[doer.from].text is not ("i" | "we")
}

const conditions = Phrases(["if|once|after|unless"])
const condition_ends = Phrases(["{auxiliary}|please|kindly|to|possible|so|not|,"])

// "When will it arrive if you ring the courier?" doesn't ask for the call, though "I wonder if you
// could ring them?" does.
fn is_only_supposed(request: Request, lead_up: [Word]) -> Bool {
  request.need is :when | :yes_or_no
    and conditions.all_in(lead_up).last() is some(condition)
    and not condition_ends.is_in(lead_up[condition.to..])
}

fn wants_news(words: [Word]) -> Bool { enquiring.is_in(words) or reporting_back.is_in(words) }

// As the end of "I'll ring the warehouse and cancel it" does for "Please cancel my order."
fn does_the_favour(request: Request, rest: [Word]) -> Bool {
  claim if result { repeats_the_deed(request, rest) }

  if request.need is not (:yes_or_no | :confirmation) or wants_news(rest) { return false }
  favour = favours.first_in(request.words) else return false
  deed = request.words.get(favour.to) else return false
  topic_at(request.words, favour.to).0 is not none
    and purposes.all_in(rest).any(
      purpose => rest.get(purpose.to)?.text == deed.text
        and not opens_with_other_goods(request, rest[purpose.to + 1..])
    )
    and request.focus.all(topic => is_about_post(topic) or topics_of(rest).has(topic))
}

// As "the chair" does, if the request names a lamp.
fn opens_with_other_goods(request: Request, words: [Word]) -> Bool {
  articles.begins(words)
    and words.size > 1
    and topic_at(words, 1).0 is some(:word(goods))
    and not request.topics.has(:word(goods))
    and request.topics.any(topic => topic is :word(_))
}

// As "I'll call you tomorrow" is by "Can you call me?" and "When will I hear?"
fn is_notice_asked_for(request: Request, statement: Statement, notice: Notice) -> Bool {
  if (notice.news is not none or is_promise(statement.words)) and not statement.gives(request) {
    return false
  }

  if notice.thing is some(thing)
      and request.topics.has(thing)
      and not (notice.news is not none and is_a_query_on(request, thing)) {
    return true
  }

  request.notices.any(asked => {
    is_the_question(request, asked)
      and (asked.means == :any_means or asked.means == notice.means)
      and has_what_was_wanted(request, asked, statement, notice)
  })
}

const queries = Phrases(["is|are|was|were|does|did|has|will|would"])
const stand_ins = Phrases(["i|we|you|it|there|someone"])

// "Is VAT on the invoice?" asks about the invoice, and not for it.
fn is_a_query_on(request: Request, thing: Topic) -> Bool {
  queries.begins(request.words)
    and not stand_ins.is_at(request.words, 1)
    and request.topics.any(topic => topic != thing and not is_about_post(topic))
}

const asking_when = Phrases(["when", "how long|soon|quickly", "what time|day|date"])
const finding_out = Phrases(["know|find"])
const triggers = Phrases(["when|once", "as soon as"])
const other_questions = Phrases(["and|or|so|if"])

// Whether the customer wants the contact itself. "Can you tell me the date?" wants the date.
fn is_the_question(request: Request, asked: Notice) -> Bool {
  lead_up = request.words[..asked.place.from]
  is_by_customer = doers.is_in(lead_up) and not is_for_the_shop(lead_up)
  is_fitting =
    asked.manner == :named or asked.news is not none or is_by_customer == (asked.manner == :hear)
  if not is_fitting or is_only_supposed(request, lead_up) { return false }
  match request.need {
    :when => asking_when.all_in(lead_up).last() is some(opener)
      and not other_questions.is_in(lead_up[opener.to..])
    :yes_or_no | :confirmation | :detail => asked.manner is :reach | :named
      or (asked.news is none
        and (if asked.manner == :hear {
          not finding_out.is_at(request.words, asked.place.from)
        } else {
          triggers.is_at(request.words, asked.place.to)
        }))
    else => false
  }
}

const couriers = Phrases(["courier|carrier|driver"])

// Whether it's from the right person, about the right matter, and with whatever was asked for.
fn has_what_was_wanted(
  request: Request,
  asked: Notice,
  statement: Statement,
  notice: Notice,
) -> Bool {
  words = statement.words
  if couriers.is_in(request.words[..asked.place.from])
      and not couriers.is_in(words)
      and words[0].text is "i" | "we" {
    return false
  }

  matters = matters_in(words[notice.place.to..])
  if asked.thing is some(thing) {
    return topics_of(abouts.before(words)).has(thing)
      or (asked.means != :any_means and notice.news is none and matters.is_empty())
  }

  is_same_news = if request.need == :when {
    asked.need is none or notice.need is none or asked.need == notice.need
  } else {
    asked.news is none or asked.news == notice.news
  }

  is_same_news and not differ(matters_in(request.words[asked.place.to..]), matters)
}

const abouts = Phrases(["about|regarding"])

// What a contact is said to be about.
fn matters_in(words: [Word]) -> List<Topic> {
  named = topics_of(words[(abouts.first_in(words)?.to else words.size)..])
  named + topics_of(words).filter(topic => topic is :subject(_))
}

// A call about the delivery may be one about the lamp, but it isn't one about the refund.
fn differ(asked: [Topic], told: [Topic]) -> Bool {
  is_vague = asked.is_empty() or told.is_empty()
  not is_vague and not told.any(topic => {
    asked.has(topic)
      or (is_about_post(topic) and asked.all(it => it is :word(_) or is_about_post(it)))
  })
}
