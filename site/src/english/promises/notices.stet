// Finds where a sentence says that the customer is to hear from someone, or to be sent something.
import ../../email/need { Need }
import ../../text/phrases { Match, Phrases }
import ../../text/words { Word, lead_up, word_set }
import ../topics { Topic, topics_of }
import ../values { amounts_in, times_in }
import ./contacts { can_carry, contact_at, contacting, determiners, name_end }

pub type Means = phone | email | text | any_means

// The shop will `reach` the customer, or they'll `hear`. "I can tell you" and "I can give you a
// date" may `tell` there and then. A request may only have it `named`, as in "I'd like a call".
pub type Manner = reach | tell | hear | named

pub type News =
  // The word for it, such as "date" in "with a delivery date".
  | named(word: Text)
  // The answer to an "if" or a "whether" that's left open.
  | open_question

pub data Notice {
  // The words that only say how they'll hear, such as "send you an email".
  place: Match,
  manner: Manner,
  means: Means,
  // What they'll be told.
  news: News? = none,
  // The kind of answer that this news is, if that's known.
  need: Need? = none,
  // What they'll be sent, such as an invoice.
  thing: Topic? = none,
}

const customer = "you|me|us"

const reaching = Phrases([
  "give|drop {customer} a [quick] call|ring|bell|line",
  "keep {customer} posted|updated|informed",
  "come back to {customer}",
  "get|be in touch|contact [with] [{customer}]",
  "whatsapp|mail|texts|calls|emails|rings|contacts {customer}",
  "call|ring|phone your mobile|phone|number",
  "make contact",
  "report back",
  "reply|respond [to] [{customer}]",
])

// These need no object, as in "I'll call tomorrow".
const calling = Phrases([
  "ring|call|phone|telephone|email|text|message [back]",
  "e - mail",
  "write back|again|to|today|tomorrow|soon|later",
  "reach out",
  "follow up",
])

// After anything else they're names, as in "my ring" and "by phone".
const before_verbs = word_set("""
  i we you they someone courier driver will shall should can could must may might to please and then
  just also certainly definitely
  """)

const telling = Phrases(["tell|inform|advise|update {customer}", "let {customer} know"])

const hearing = Phrases(["hear|hearing [back] [from] [{customer}]", "know", "find out"])

const being_told = Phrases(["be contacted|notified|emailed|texted|called|phoned|told|informed"])

// What follows each of these may be a message, some news, a document or the goods themselves.
const sending = Phrases(["send|forward|pop [{customer}] [over|out]"])
const giving = Phrases(["give|provide|drop|share|confirm [{customer}] [with]"])

const getting = Phrases([
  "get|getting|receive|receiving|have|expect [{customer}]",
  "be sent|given",
  "look|watch out for",
  "allow ... ... for",
])

const in_writing = Phrases(["[to] [you] by|via email|e|text"])
const enclosing = Phrases(["with|containing|including|and"])

const open_questions = Phrases(["if i|we|it|they|there|the", "whether"])

// What comes before one of these may be too.
pub const being_sent = Phrases([
  "will|should [also] be sent|emailed|texted|confirmed|known",
  "will|should follow|arrive",
])

const in_passing = Phrases(["and|with a|an text|email|call"])

const messages = word_set("email e text sms call message notification letter reply response")

const news_names: List<(Need?, Phrases)> = [
  (
    Need.when,
    Phrases([
      "date|dates|eta|slot|timeframe|timescale",
      "a|delivery|arrival|collection|exact time|window",
    ]),
  ),
  (Need.amount, Phrases(["price|prices|cost|quote"])),
  (Need.figure, Phrases(["measurements|dimensions"])),
  (none, Phrases(["news|update|updates|answer|details|information|info|estimate"])),
  (none, Phrases(["decision|outcome|result|status|availability|options|plan|idea"])),
]

// "A gift message" and "the sale price" aren't anything that the customer is waiting to hear, and
// "I expect the date will be Friday" tells them now.
const lookalikes = Phrases([
  "gift|birthday|personal|handwritten message|letter",
  "message|text|letter on|in|with it|them",
  "message|text|letter on|in|with the card|tag|box|parcel|gift|front|back",
  "same|sale|better|lower|discount|discounted|reduced|old|full|trade price|prices",
  "price|cost back",
  "date|time|price|cost is|will|should|would",
  "date|time|price|cost to be",
  "as you will|should know",
  "tell you what ,|-|:",
])

pub const documents = word_set("""
  invoice receipt label link number code voucher copy form confirmation instructions manual guide
  chart list catalogue brochure certificate note tracking photo photos picture pictures paperwork
  """)

// These say little alone, so "the tracking number" is known by "tracking".
const wrappers = word_set("number link code copy details information info")

// As in "I'll text you the day before".
const moments = word_set("moment minute second hour day morning evening night week little bit")

// How far a notice is read, to either side of its verb.
pub const words_read = 20

const naming = Phrases([
  "a|an [quick|phone] call|email|text|callback",
  "the|my [confirmation] call|email|text arrive|arriving|come|coming|be",
  "confirm|reply|answer [this|it|that] by email|text|phone",
  "text|email alerts|updates",
])

// The notices that a request speaks of.
pub fn notices_asked_about(words: [Word]) -> List<Notice> {
  found = notices_in(words)
  if not found.is_empty() { return found }
  naming.all_in(words).map(it => Notice(words, it.from, it.to, :named))
}

pub fn notices_in(words: [Word]) -> List<Notice> {
  var notices = List<Notice>()
  for at in 0..words.size {
    if at >= (notices.last()?.place.to else 0) and notice_at(words, at) is some(notice) {
      notices.push(notice)
    }
  }

  notices
}

fn notice_at(words: [Word], from: Int) -> Notice? {
  notice = try (said_outright(words, from) else said_by_object(words, from))
  if contact_at(words, from)?.target == :someone_else or is_lookalike(words, notice) { return none }
  with_enclosures(notice, words[..min(notice.place.to + words_read, words.size)])
}

fn is_lookalike(words: [Word], notice: Notice) -> Bool {
  to = notice.place.to
  last = if notice.news is none { to } else { name_end(words, to) else to }
  any at in max(0, notice.place.from - 3)..last {
    lookalikes.end_from(words, at) is some(end) and end >= last
  }
}

fn Notice.new(words: [Word], from: Int, to: Int, manner: Manner) -> Notice {
  means = words[from..to].filter_map(word => means_of(word.text)).first() else :any_means
  Notice { place: Match { from, to }, manner, means }
}

table means_of(word: Str) -> Means? {
  "call" or "calling" or "called"           => Means.phone
  "ring" or "ringing" or "bell" or "speak"  => Means.phone
  "phone" or "phoning" or "phoned" or "telephone" => Means.phone
  "email" or "emailing" or "emailed" or "e" => Means.email
  "text" or "texting" or "texted" or "sms"  => Means.text
  else                                      => none
}

// As in "call you" and "hear from us".
fn said_outright(words: [Word], from: Int) -> Notice? {
  if telling.end_from(words, from) is some(to) { return with_object(words, from, to, :tell) }
  if reaching.end_from(words, from) is some(to) { return Notice(words, from, to, :reach) }
  if hearing.end_from(words, from) is some(to) { return with_object(words, from, to, :hear) }
  if being_told.end_from(words, from) is some(to)
      and lead_up(words, from, 3).any(word => word.text is "you" | "i" | "we") {
    return with_object(words, from, to, :hear)
  }

  if contacting.end_from(words, from) is some(end)
      and words.get(end)?.text is some("you" | "me" | "us")
      and words[from].text != "ask" {
    return with_object(words, from, end + 1, :reach)
  }

  to = try calling.end_from(words, from)
  if from > 0 and not before_verbs.has(words[from - 1].text) { return none }
  if name_end(words, to) is none { return Notice(words, from, to, :reach) }
  if can_carry(words[from].text) {
    carrying(Notice(words, from, to, :reach), words, to, true)
  } else {
    none
  }
}

fn with_object(words: [Word], from: Int, to: Int, manner: Manner) -> Notice? {
  // "I should tell you that it's late" tells them now, and "I'll email you it" names no thing.
  if words.get(to)?.text == "it" or (words.get(to)?.text == "that" and manner != :reach) {
    return none
  }

  notice = Notice(words, from, to, manner)
  carrying(notice, words, to, can_carry(words[from].text)) else notice
}

// As in "send you an email" and "have a date", where the verb alone could be about the goods.
fn said_by_object(words: [Word], from: Int) -> Notice? {
  if being_sent.end_from(words, from) is some(to) {
    before = lead_up(words, from, 4)
    name = before[(determiners.all_in(before).last()?.from else 0)..]
    notice = Notice(words, from, to, :hear)
    sent = try about_name(notice, name, notice.means != :any_means)

    // The photos that "will arrive" may well be the order.
    return if words[to - 1].text == "arrive" and sent.thing is not none { none } else { sent }
  }

  if is_in_passing(words, from) { return Notice(words, from, from + 2, :hear) }
  for (manner, verbs) in [(Manner.reach, sending), (Manner.tell, giving), (Manner.hear, getting)] {
    to = verbs.end_from(words, from) else continue
    end = try name_end(words, to)
    if is_message(words[to..end]) { return Notice(words, from, end, manner) }
    return carrying(Notice(words, from, to, manner), words, to, in_writing.is_at(words, end))
  }

  none
}

// As in "It will come on Friday, with a text on Thursday".
pub fn is_in_passing(words: [Word], from: Int) -> Bool {
  in_passing.is_at(words, from - 1)
    and times_in(words[from + 2..min(from + 6, words.size)]).any(time => time.from <= 1)
}

fn is_message(name: [Word]) -> Bool { name.last() is some(last) and messages.has(last.text) }

// The notice, with the news or the thing whose name starts at `at`, if one does.
// `is_written` says that it can't be the goods, as when it's emailed.
fn carrying(notice: Notice, words: [Word], at: Int, is_written: Bool) -> Notice? {
  var end = try name_end(words, at)
  if words.get(end)?.text == "of" {
    // "A delivery date of 3 May" is given there and then.
    value = words[end + 1..min(end + 4, words.size)]
    if (times_in(value) + amounts_in(value)).any(it => it.from == 0) { return none }
    if words[end - 1].text == "copy" { end = name_end(words, end + 1) else end }
  }

  about_name(notice, words[at..end], is_written)
}

fn about_name(notice: Notice, name: [Word], is_written: Bool) -> Notice? {
  last = try name.last()
  if is_message(name) {
    return Notice { ..notice, means: means_of(last.text) else notice.means }
  }

  if moments.has(last.text) { return none }
  is_document = documents.has(last.text)
    or (wrappers.has(last.text) and name.any(word => documents.has(word.text)))
  if news_names.first_where(((_, names)) => names.ends(name)) is some((need, _))
      and not is_document {
    // A quote is news of a price, and a thing that can be asked for too.
    thing = if last.text == "quote" { topics_of([last]).first() } else { notice.thing }
    return Notice { ..notice, news: News.named(last.text), need, thing }
  }

  if not (is_document or (is_written and determiners.begins(name))) { return none }
  thing = topics_of(name.filter(word => not wrappers.has(word.text))).last()
  Notice { ..notice, thing: notice.thing else thing else :word(last.text) }
}

// As in "I'll email you tomorrow with a date".
fn with_enclosures(notice: Notice, words: [Word]) -> Notice {
  var whole = notice
  for link in enclosing.all_in(words).filter(it => it.from >= notice.place.to) {
    is_and = words[link.from].text == "and"
    if is_and and not determiners.is_at(words, link.to) { break }
    whole = carrying(whole, words, link.to, not is_and and notice.means != :phone) else whole
  }

  // "I'll email a photo if we have it" leaves open whether they have it.
  if not whole.brings_news() and open_questions.is_in(words[notice.place.to..]) {
    whole.news = News.open_question
  }

  whole
}

// Whether there's more to it than sending a thing.
pub fn Notice.brings_news(self) -> Bool { @thing is none or @news is not none }
