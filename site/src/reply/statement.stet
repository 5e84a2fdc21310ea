// A reply, read as a row of statements. Each is a sentence, or one clause of a longer sentence.
import ../email/request { Request }
import ../english/clauses { clauses_in, further_deeds, has_errand_besides, with_outcome }
import ../english/dates/times_to_allow { waited_for }
import ../english/details/details { Detail, Mention, details_asked_in }
import ../english/goods/deeds { Deed, deeds_done, things_done_to }
import ../english/goods/named_goods { goods_carried_on, goods_told_of }
import ../english/goods/things { Thing }
import ../english/goods/whereabouts { Located, located_in, places }
import ../english/promises/contacts { Contact }
import ../english/promises/notices { Notice, notices_in }
import ../english/promises/promised_notices { notices_promised }
import ../english/promises/travellers { travellers_in }
import ../english/signature { Part, parts_of }
import ../english/stance { Stance, contacts_promised, is_promise, makes_a_point, stance_of }
import ../english/topics { Topic, topics_of }
import ../english/values { amounts_in, figures_in, is_inside, times_in }
import ../english/yes_no/agreeing { is_amid_excuses }
import ../english/yes_no/provisos { Proviso, proviso_of }
import ../english/yes_no/short_answers { ShortAnswer, short_answer_in }
import ../english/yes_no/verdicts { is_a_verdict, verdicts }
import ../linking/relevance { is_about_post, seeks_the_order }
import ../text/phrases { Match, Phrases }
import ../text/quoting { lines_of, touches_quoted }
import ../text/sentences { sentences_of }
import ../text/span { Span }
import ../text/words { Word, span_of, wording }
import ./dated { Dated, dates_told }

// What comes just before a statement, which may show what it's a reply to.
pub type Lead =
  | same_sentence
  | same_paragraph
  | new_paragraph
  | item(number: Int)
  | quote(wording: Text)

pub type Statement {
  pub readonly span: Span,
  pub readonly text: Text,
  pub readonly wording: Text,
  // Those of "I've chased the courier" run on past its span, to take in what came of it.
  pub readonly words: List<Word>,
  pub readonly lead: Lead,
  // Whether an "and" joins it to the clause before.
  pub readonly follows_and: Bool,
  pub readonly is_in_signature: Bool,
  pub readonly stance: Stance,
  // Whom it promises to contact, if anyone.
  pub readonly contact: Contact?,
  // How the customer is to hear later, if it promises that and no errand besides.
  pub readonly notice: Notice?,
  // The "Not yet" or "We do" that it opens with.
  pub readonly short_answer: ShortAnswer?,
  // Whether it has a word such as "no" or "definitely" that's no part of another remark.
  is_a_verdict: Bool,
  // Whether the rest of its sentence admits or explains a fault.
  pub readonly is_amid_excuses: Bool,
  // If it says yes, what that depends on.
  pub readonly proviso: Proviso?,
  pub readonly topics: List<Topic>,

  // The topics that are only part of a date or an amount, such as "Friday".
  pub readonly value_topics: List<Topic>,
  // Those that only say how or when a promise will be kept, as in "I'll ring them on Friday".
  pub readonly errand_topics: List<Topic>,
  pub readonly dates: List<Dated>,
  // The last of each, as it was written, such as "£4.50".
  pub readonly amount: Text?,
  pub readonly figure: Text?,
  // If it tells a time to allow or the time that something takes, what it says that this is for.
  pub readonly waited_for: List<Topic>?,
  // If it's a promise about the post, what it says is on its way.
  pub readonly travellers: List<Topic>,
  // If it tells where something is now, what that is.
  pub readonly located: Located?,
  // What it does the everyday jobs to, which is read once here and not again for each request.
  pub readonly jobs: List<Deed>,
  // The goods that it tells of by name.
  pub readonly goods: List<Thing>,
  // The same, or if it only says "it", those that the clause before had in hand.
  pub readonly goods_in_hand: List<Thing>,
  // The details that it asks the customer for.
  pub readonly asks_for: List<Detail>,
}
  // Each value is of its own kind, and comes from this clause's own words.
  claim @dates.is_empty() or not times_in(@words).is_empty()
  claim (@amount is none) == amounts_in(@words).is_empty()
  claim (@figure is none) == figures_in(@words).is_empty()
  claim (@stance == :promises)
    == (is_promise(@words) or (@notice is some(notice) and notice.brings_news()))
  claim @contact is none or not contacts_promised(@words).is_empty()
  claim every deed in @jobs { deed.things == things_done_to(@words, deed.job) }

const reasons = Phrases([
  "because|since|reason|caused|mistake|error|fault|glitch|why",
  ", so",
  "due|owing|down to",
  "as the|we|our|it",
  "delayed|held [up] by|at|in",
])

const instructions = Phrases([
  "you can|need|should|just",
  "just|simply|please|instructions|steps",
  "use|click|press|hold|turn|bring|print|fill|visit|follow|pack|drop|wash|wipe|go|send|post|log|put|pop|select",
])

pub fn statements_of(reply: Str) -> List<Statement> {
  parts_of(reply, lines_of(reply)).flat_map(part => statements_in(reply, part))
}

// Quoted lines make no statements, so the customer's own words can't answer for the clerk.
fn statements_in(reply: Str, part: Part) -> List<Statement> {
  var statements = List<Statement>(), quote = "", in_asking_list = false
  for sentence in sentences_of(reply, part.lines) {
    if touches_quoted(part.lines, sentence.span) {
      quote.add(" {wording(sentence.words)}")
      continue
    }

    var lead: Lead = if sentence.starts_paragraph { :new_paragraph } else { :same_paragraph }
    if sentence.item_number is some(number) { lead = :item(number) }
    if not quote.is_empty() { lead = :quote(replace(edit quote, "")) }
    notices = notices_promised(sentence.words)
    asks = details_asked_in(sentence, edit in_asking_list)
    clauses = clauses_in(sentence.words, notices)
    for at, clause in clauses {
      span = span_of(sentence.words[clause.from..clause.to])
      whole = with_outcome(sentence.words, clause, clauses.get(at + 1))
      notice = notice_of(sentence.words, clause, notices)
      before: read Statement? = if lead is :same_sentence | :same_paragraph {
        statements.last()
      } else {
        none
      }

      statement =
        Statement(reply, sentence.words, whole, span, before, notice, asks, lead, part.is_signature)
      statements.push(statement)
      lead = :same_sentence
    }
  }

  statements
}

fn Statement.new(
  reply: Str,
  sentence: [Word],
  clause: Match,
  span: Span,
  before: read Statement?,
  notice: Notice?,
  asks: [Mention],
  lead: Lead,
  is_in_signature: Bool,
) -> Statement {
  words = sentence[clause.from..clause.to]
  (times, amounts, figures) = (times_in(words), amounts_in(words), figures_in(words))
  is_news = notice is some(promised) and promised.brings_news()
  stance: Stance = if is_news { :promises } else { stance_of(words) }
  short_answer = short_answer_in(sentence[clause.from..])
  topics = if is_news and notice is some(promised) {
    topics_of_news(words, promised, times)
  } else {
    topics_of(words_after(short_answer, words))
  }

  goods = goods_told_of(words)
  Statement {
    span,
    text: span.on_one_line(reply),
    wording: wording(words),
    words,
    lead,
    follows_and: lead == :same_sentence and sentence[clause.from - 1].text is "and" | "&",
    is_in_signature,
    stance,
    contact: if stance == :promises { contacts_promised(words).first() } else { none },
    notice,
    short_answer,
    is_a_verdict: is_a_verdict(sentence, clause),
    is_amid_excuses: is_amid_excuses(sentence, clause),
    proviso: proviso_of(sentence, clause),
    topics,
    value_topics: (times + amounts + figures).flat_map(it => topics_of(words[it.from..it.to])),
    errand_topics: if stance == :promises { errand_topics_of(words, times) } else { [] },
    amount: last_of(amounts, words, reply),
    figure: last_of(figures, words, reply),
    dates: dates_told(reply, sentence, clause, times, notice?.place.to else 0),
    waited_for: if stance == :tells and notice is none {
      waited_for(sentence[..clause.from], words)
    } else {
      none
    },
    travellers: if stance == :promises { travellers_in(words) } else { [] },
    located: if stance == :tells { located_in(words, before?.words else []) } else { none },
    jobs: deeds_done(words, topics),
    goods,
    goods_in_hand: if goods.is_empty() and before is some(last) {
      goods_carried_on(words, last.words, last.goods_in_hand)
    } else {
      goods
    },
    asks_for: asks.filter(ask => ask.span.overlaps(span)).map(ask => ask.detail),
  }
}

// "Not at the moment" names no topic and no place.
fn words_after(short_answer: ShortAnswer?, words: [Word]) -> [Word] {
  words[min(short_answer?.size else 0, words.size)..]
}

// Its place counts words from the start of the clause.
fn notice_of(sentence: [Word], clause: Match, notices: [Notice]) -> Notice? {
  inside = notices.filter(it => clause.from <= it.place.from and it.place.to <= clause.to)
  notice = try (inside.first_where(it => it.brings_news()) else inside.first())
  if has_errand_besides(sentence, clause, notice) { return none }
  (from, to) = (notice.place.from, notice.place.to)
  Notice { ..notice, place: Match { from: from - clause.from, to: to - clause.from } }
}

// "The courier will text you on Monday about your refund" is about the refund and nothing else.
fn topics_of_news(words: [Word], notice: Notice, times: [Match]) -> List<Topic> {
  before = topics_between(words, 0, notice.place.from, times)
  after = topics_between(words, notice.place.to, words.size, times)
  before.filter(topic => after.is_empty() or not (is_about_post(topic) or after.has(topic))) + after
}

// A date after one of these is what's to be checked, and not the day of the checking.
const open_questions = Phrases(["if|whether"])
const matters = Phrases(["about|regarding|for|check"])

fn errand_topics_of(words: [Word], times: [Match]) -> List<Topic> {
  question = open_questions.before(words).size
  means = contacts_promised(words).flat_map(contact => contact.wording)
    + notices_in(words).map(it => it.place)
  left_out =
    means + times.filter(time => time.from < question and not matters.is_at(words, time.from - 1))
  others = topics_between(words, 0, words.size, left_out)
  topics_of(words).filter(topic => not others.has(topic))
}

fn topics_between(words: [Word], from: Int, to: Int, left_out: [Match]) -> List<Topic> {
  kept = List.filled_by(to - from, i => from + i).filter(at => not is_inside(left_out, at))
  topics_of(kept.map(at => words[at]))
}

fn last_of(matches: [Match], words: [Word], reply: Str) -> Text? {
  found = try matches.last()
  span_of(words[found.from..found.to]).cut_from(reply)
}

pub fn Statement.runs_on(self) -> Bool { @words.last()?.span.end != @span.end }

// Whether it tells a date or a time span.
pub fn Statement.has_time(self) -> Bool { not @dates.is_empty() }

// Whether one of them isn't put in the past.
pub fn Statement.has_coming_time(self) -> Bool { @dates.any(it => it.is_coming) }

// Whether one is the day that it says the goods really were shipped.
pub fn Statement.has_day_shipped(self) -> Bool { @dates.any(it => it.is_day_shipped) }

pub fn Statement.has_date_of_something_else(self) -> Bool { @dates.any(it => it.of != :main_point) }

// As "Yes, as long as it's unworn" and "Yes, just send us a photo" do.
pub fn Statement.agrees_on_terms(self) -> Bool {
  @proviso == :for_customer
    and (@stance == :tells
      or (@stance == :wonders and not @asks_for.is_empty() and @words.last()?.text != "?"))
}

// Whether it says yes or no in so many words.
pub fn Statement.has_verdict(self) -> Bool { @short_answer is not none or @is_a_verdict }

// Whether it repeats the request's first word, as "We do" does that of "Do you sell lids?"
pub fn Statement.echoes(self, request: Request) -> Bool {
  @words.any(word => word.text == request.words[0].text)
}

// "Cancel the order" does, after "I'll call you and".
fn Statement.says_something(self) -> Bool {
  makes_a_point(@words)
    or @notice is not none
    or (@lead == :same_sentence and further_deeds.begins(@words))
}

// The date, amount or number that it gives, if that's what is needed.
pub fn Statement.value_for(self, request: Request) -> Text? {
  claim if request.need == :when and request.awaits_goods_or_refund() and result is not none {
    any date in @dates { date.of == :main_point }
  }

  claim if request.need == :when and result is not none {
    any date in @dates { not date.is_irrelevant_to(request) }
  }

  match request.need {
    :when => @dates[try @date_for(request)].text
    :amount => @amount
    :figure => @figure
    :yes_or_no | :confirmation | :choice | :place | :reason | :steps | :detail | :remedy => none
  }
}

// The position of the date that answers this question about when.
fn Statement.date_for(self, request: Request) -> Int? {
  if @dates.find_last_where(it => it.is_of_occasion_in(request) and it.suits(request)) is some(at) {
    return at
  }

  if @dates.any(it => it.is_irrelevant_to(request)) {
    return @dates.find_last_where(it => it.suits(request))
  }

  if request.is_about_past {
    return if @has_time() { @dates.size - 1 } else { none }
  }

  coming = @dates.find_last_where(it => it.is_coming)
  shipped = @dates.find_last_where(it => it.is_day_shipped)
  if request.leg == :leaving and not @dates.any(it => it.is_coming and it.leg == :leaving) {
    return shipped else coming
  }

  if request.asks_when_it_ships() { coming else shipped } else { coming }
}

// Whether it has the form of this kind of answer, whatever it's about.
pub fn Statement.gives(self, request: Request) -> Bool {
  match request.need {
    :when | :amount | :figure => @value_for(request) is not none
    // "No nuts" is no answer by itself, but it is to a question about nuts.
    :yes_or_no | :confirmation => @has_verdict()
      or verdicts.is_in(@words)
      or @says_something()
      or (request.need == :confirmation and @wording.ends_with("ed"))
    :choice | :detail => @says_something()
    :place if seeks_the_order(request) => match @located {
      none => false
      some(:other(name)) => name.any(topic => topic is :word(_) and request.topics.has(topic))
      some(:order | :it | :goods) => true
    }
    :place => @located is not none or places.is_in(words_after(@short_answer, @words))
    :reason => reasons.is_in(@words)
    :steps => instructions.is_in(@words)
    // What answers a problem is read apart, in problem_answers.stet.
    :remedy => false
  }
}

// Whether it's in the same paragraph as the statement before.
pub fn carries_on(statement: Statement) -> Bool {
  statement.lead is :same_sentence | :same_paragraph
}

// Whether it's the first under a quoted line or a number.
pub fn starts_afresh(statement: Statement) -> Bool { statement.lead is :quote(_) | :item(_) }
