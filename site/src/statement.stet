// A reply, read as a row of statements. Each is a sentence, or one clause of a longer sentence.
import ./english/agreeing { is_amid_excuses }
import ./english/asides { is_an_aside, occasion_of }
import ./english/awaiting { leads_to_readiness }
import ./english/circumstances { is_incidental }
import ./english/clauses { clauses_in, deeds, has_errand_besides, with_outcome }
import ./english/contacts { Contact }
import ./english/deeds as doings { Deed, deeds_done, things_done_to }
import ./english/details { Detail, Mention, details_asked_in, lead_up }
import ./english/journeys { travellers_in }
import ./english/legs { Leg, is_day_shipped, leg_of_date }
import ./english/notices { Notice, notices_in }
import ./english/occasions { Occasion }
import ./english/promised { notices_promised }
import ./english/provisos { Proviso, proviso_of }
import ./english/short_answers { ShortAnswer, short_answer_in }
import ./english/signature { Part, parts_of }
import ./english/stance { Stance, contacts_promised, is_promise, makes_a_point, stance_of }
import ./english/subjects { goods_carried_on, goods_told_of }
import ./english/tense { still_to_come }
import ./english/things { Thing }
import ./english/topics { Topic, topics_of }
import ./english/values { amounts_in, figures_in, is_inside, times_in }
import ./english/verdicts { is_a_verdict, verdicts }
import ./english/waits { waited_for }
import ./english/whereabouts { Located, located_in, places }
import ./relevance { is_about_post, seeks_the_order }
import ./request { Request }
import ./text/phrases { Match, Phrases }
import ./text/quoting { lines_of, touches_quoted }
import ./text/sentences { sentences_of }
import ./text/span { Span }
import ./text/words { Word, span_of, wording }

// What comes just before a statement, which may show what it's a reply to.
pub type Lead =
  | same_sentence
  | same_paragraph
  | new_paragraph
  | item(number: Int)
  | quote(wording: Text)

// A date or a span as it was written, and the leg of a parcel's journey that it's said to be for.
// `at` counts words from the start of the clause.
pub data Dated {
  text: Text,
  at: Int,
  is_coming: Bool,
  is_day_shipped: Bool,
  // Whether it only says when something else is so, such as a strike or the shop's usual days.
  is_incidental: Bool,
  // Whether it's that of a deadline, a party, a greeting or the like.
  is_aside: Bool,
  // Such a date answers only a question about this, if it's named.
  occasion: Occasion?,
  // Whether it's said to be when goods will be ready or back in stock.
  is_of_readiness: Bool,
  leg: Leg?,
}

// Whether it's the date of the very deadline or party that the request asks about.
pub fn Dated.is_of_occasion_in(self, request: Request) -> Bool {
  @occasion is some(told)
    and request.occasion is some(asked)
    and told.could_be(asked)
    and not (request.awaits_goods_or_refund() or request.timing == :readiness)
}

// Whether it's the date of something other than what the request asks about.
pub fn Dated.is_beside(self, request: Request) -> Bool {
  if @is_of_occasion_in(request) { return false }
  @is_aside
    or (@is_incidental
      and (request.awaits_goods_or_refund()
        or request.timing == :cutoff
        or (request.timing == :readiness and not @is_of_readiness)))
}

pub fn Dated.suits(self, request: Request) -> Bool {
  not @is_beside(request)
    and (@is_coming or request.is_about_past or (@is_day_shipped and request.asks_when_it_ships()))
}

pub type Statement {
  pub readonly span: Span,
  pub readonly text: Text,
  pub readonly wording: Text,
  // Those of "I've chased the courier" run on past its span, to take in what came of it.
  pub readonly words: List<Word>,
  pub readonly lead: Lead,
  // Whether an "and" joins it to the clause before.
  pub readonly follows_and: Bool,
  pub readonly is_in_signature: Bool,
  pub readonly stance: Stance,
  // Whom it promises to contact, if anyone.
  pub readonly contact: Contact?,
  // How the customer is to hear later, if it promises that and no errand besides.
  pub readonly notice: Notice?,
  // The "Not yet" or "We do" that it opens with.
  pub readonly short_answer: ShortAnswer?,
  // Whether it has a word such as "no" or "definitely" that's no part of another remark.
  is_a_verdict: Bool,
  // Whether the rest of its sentence admits or explains a fault.
  pub readonly is_amid_excuses: Bool,
  // If it says yes, what that depends on.
  pub readonly proviso: Proviso?,
  pub readonly topics: List<Topic>,

  // The topics that are only part of a date or an amount, such as "Friday".
  pub readonly value_topics: List<Topic>,
  // Those that only say how or when a promise will be kept, as in "I'll ring them on Friday".
  pub readonly errand_topics: List<Topic>,
  // These are as they were written, such as "3-5 working days".
  pub readonly time: Text?,
  pub readonly amount: Text?,
  pub readonly figure: Text?,
  // The last date or span that isn't put in the past.
  pub readonly coming_time: Text?,
  // The day that it says the goods really were shipped.
  pub readonly day_shipped: Text?,
  pub readonly dates: List<Dated>,
  // If it tells a time to allow or the time that something takes, what it says that this is for.
  pub readonly waited_for: List<Topic>?,
  // If it's a promise about the post, what it says is on its way.
  pub readonly travellers: List<Topic>,
  // If it tells where something is now, what that is.
  pub readonly located: Located?,
  // What it does the everyday jobs to, which is read once here and not again for each request.
  pub readonly jobs: List<Deed>,
  // The goods that it tells of by name.
  pub readonly goods: List<Thing>,
  // The same, or if it only says "it", those that the clause before had in hand.
  pub readonly goods_in_hand: List<Thing>,
  // The details that it asks the customer for.
  pub readonly asks_for: List<Detail>,
}
  // Each value is of its own kind, and comes from this clause's own words.
  claim @time is none or not times_in(@words).is_empty()
  claim (@amount is none) == amounts_in(@words).is_empty()
  claim (@figure is none) == figures_in(@words).is_empty()
  claim @coming_time is none or @time is not none
  claim @day_shipped is none or @time is not none
  claim (@time is none) == @dates.is_empty()
  claim (@coming_time is not none) == @dates.any(it => it.is_coming)
  claim (@day_shipped is not none) == @dates.any(it => it.is_day_shipped)
  // So an aside is never taken for the date of a late thing.
  claim every date in @dates { date.is_incidental or not date.is_aside }
  claim (@stance == :promises)
    == (is_promise(@words) or (@notice is some(notice) and notice.brings_news()))
  claim @contact is none or not contacts_promised(@words).is_empty()
  claim every deed in @jobs { deed.things == things_done_to(@words, deed.job) }

const errands = Phrases(["spoke|spoken|checked|called|rang|phoned|emailed|contacted|chased|asked"])
const outcomes = Phrases(["will|should|is|are|say|says|said|expect|expects"])

const negations = Phrases([
  "not|never|unable|unlikely|impossible",
  "no longer|chance",
  "no delivery|deliveries on|next|this|today|tomorrow",
  "i|we doubt",
  "if it|they arrive|arrives|come|comes on|by",
])

// These follow the date, as in "Friday isn't possible".
const denials = Phrases([
  "[delivery] is|are|will|would not|no [longer] [be] possible|available|likely|guaranteed",
  "[delivery] is|are|looks [very] unlikely|impossible",
  "[delivery] is|has [been] cancelled|canceled",
])

const limits = Phrases(["until|till|before|than|worry|so|,"])

const reasons = Phrases([
  "because|since|reason|caused|mistake|error|fault|glitch|why",
  ", so",
  "due|owing|down to",
  "as the|we|our|it",
  "delayed|held [up] by|at|in",
])

const instructions = Phrases([
  "you can|need|should|just",
  "just|simply|please|instructions|steps",
  "use|click|press|hold|turn|bring|print|fill|visit|follow|pack|drop|wash|wipe|go|send|post|log|put|pop|select",
])

pub fn statements_of(reply: Str) -> List<Statement> {
  parts_of(reply, lines_of(reply)).flat_map(part => statements_in(reply, part))
}

// Quoted lines make no statements, so the customer's own words can't answer for the clerk.
fn statements_in(reply: Str, part: Part) -> List<Statement> {
  var statements = List<Statement>(), quote = "", in_asking_list = false
  for sentence in sentences_of(reply, part.lines) {
    if touches_quoted(part.lines, sentence.span) {
      quote.add(" {wording(sentence.words)}")
      continue
    }

    var lead: Lead = if sentence.starts_paragraph { :new_paragraph } else { :same_paragraph }
    if sentence.item_number is some(number) { lead = :item(number) }
    if not quote.is_empty() { lead = :quote(replace(edit quote, "")) }
    notices = notices_promised(sentence.words)
    asks = details_asked_in(sentence, edit in_asking_list)
    clauses = clauses_in(sentence.words, notices)
    for at, clause in clauses {
      span = span_of(sentence.words[clause.from..clause.to])
      whole = with_outcome(sentence.words, clause, clauses.get(at + 1))
      notice = notice_of(sentence.words, clause, notices)
      before: read Statement? = if lead is :same_sentence | :same_paragraph {
        statements.last()
      } else {
        none
      }

      statement =
        Statement(reply, sentence.words, whole, span, before, notice, asks, lead, part.is_signature)
      statements.push(statement)
      lead = :same_sentence
    }
  }

  statements
}

fn Statement.new(
  reply: Str,
  sentence: [Word],
  clause: Match,
  span: Span,
  before: read Statement?,
  notice: Notice?,
  asks: [Mention],
  lead: Lead,
  is_in_signature: Bool,
) -> Statement {
  words = sentence[clause.from..clause.to]
  (times, amounts, figures) = (times_in(words), amounts_in(words), figures_in(words))
  is_news = notice is some(promised) and promised.brings_news()
  stance: Stance = if is_news { :promises } else { stance_of(words) }
  short_answer = short_answer_in(sentence[clause.from..])
  told_from = notice?.place.to else 0
  told_times = times.filter(time => {
    lead_up = words[(if time.from < told_from { 0 } else { told_from })..time.from + 1]
    not (is_beside_the_point(lead_up) or denials.is_at(words, time.to))
  })

  coming = still_to_come(sentence, clause, told_times)
  asides = told_times.filter(date => is_an_aside(words, date))
  shipped = told_times.filter(date => not coming.has(date) and is_day_shipped(words, date))
  topics = if is_news and notice is some(promised) {
    topics_of_news(words, promised, times)
  } else {
    topics_of(words_after(short_answer, words))
  }

  goods = goods_told_of(words)
  Statement {
    span,
    text: span.cut_from(reply).words().list().join(" "),
    wording: wording(words),
    words,
    lead,
    follows_and: lead == :same_sentence and sentence[clause.from - 1].text is "and" | "&",
    is_in_signature,
    stance,
    contact: if stance == :promises { contacts_promised(words).first() } else { none },
    notice,
    short_answer,
    is_a_verdict: is_a_verdict(sentence, clause),
    is_amid_excuses: is_amid_excuses(sentence, clause),
    proviso: proviso_of(sentence, clause),
    topics,
    value_topics: (times + amounts + figures).flat_map(it => topics_of(words[it.from..it.to])),
    errand_topics: if stance == :promises { errand_topics_of(words, times) } else { [] },
    time: last_of(told_times, words, reply),
    amount: last_of(amounts, words, reply),
    figure: last_of(figures, words, reply),
    coming_time: last_of(coming, words, reply),
    day_shipped: last_of(shipped, words, reply),
    dates: told_times.map(date => Dated {
      text: span_of(words[date.from..date.to]).cut_from(reply),
      at: date.from,
      is_coming: coming.has(date),
      is_day_shipped: shipped.has(date),
      is_incidental: asides.has(date) or is_incidental(sentence, clause, date),
      is_aside: asides.has(date),
      occasion: occasion_of(words, date),
      is_of_readiness: leads_to_readiness(lead_up(words, date.from, 12)),
      leg: if shipped.has(date) { Leg.leaving } else { leg_of_date(words, date, coming.has(date)) },
    }),
    waited_for: if stance == :tells and notice is none {
      waited_for(sentence[..clause.from], words)
    } else {
      none
    },
    travellers: if stance == :promises { travellers_in(words) } else { [] },
    located: if stance == :tells { located_in(words, before?.words else []) } else { none },
    jobs: deeds_done(words, topics),
    goods,
    goods_in_hand: if goods.is_empty() and before is some(last) {
      goods_carried_on(words, last.words, last.goods_in_hand)
    } else {
      goods
    },
    asks_for: asks.filter(ask => ask.span.overlaps(span)).map(ask => ask.detail),
  }
}

// "Not at the moment" names no topic and no place.
fn words_after(short_answer: ShortAnswer?, words: [Word]) -> [Word] {
  words[min(short_answer?.size else 0, words.size)..]
}

// Its place counts words from the start of the clause.
fn notice_of(sentence: [Word], clause: Match, notices: [Notice]) -> Notice? {
  inside = notices.filter(it => clause.from <= it.place.from and it.place.to <= clause.to)
  notice = try (inside.first_where(it => it.brings_news()) else inside.first())
  if has_errand_besides(sentence, clause, notice) { return none }
  (from, to) = (notice.place.from, notice.place.to)
  Notice { ..notice, place: Match { from: from - clause.from, to: to - clause.from } }
}

// "The courier will text you on Monday about your refund" is about the refund and nothing else.
fn topics_of_news(words: [Word], notice: Notice, times: [Match]) -> List<Topic> {
  before = topics_between(words, 0, notice.place.from, times)
  after = topics_between(words, notice.place.to, words.size, times)
  before.filter(topic => after.is_empty() or not (is_about_post(topic) or after.has(topic))) + after
}

// A date after one of these is what's to be checked, and not the day of the checking.
const open_questions = Phrases(["if|whether"])
const matters = Phrases(["about|regarding|for|check"])

fn errand_topics_of(words: [Word], times: [Match]) -> List<Topic> {
  question = open_questions.first_in(words)?.from else words.size
  means = contacts_promised(words).flat_map(contact => contact.wording)
    + notices_in(words).map(it => it.place)
  left_out =
    means + times.filter(time => time.from < question and not matters.is_at(words, time.from - 1))
  others = topics_between(words, 0, words.size, left_out)
  topics_of(words).filter(topic => not others.has(topic))
}

fn topics_between(words: [Word], from: Int, to: Int, left_out: [Match]) -> List<Topic> {
  kept = List.filled_by(to - from, i => from + i).filter(at => not is_inside(left_out, at))
  topics_of(kept.map(at => words[at]))
}

fn last_of(matches: [Match], words: [Word], reply: Str) -> Text? {
  found = try matches.last()
  span_of(words[found.from..found.to]).cut_from(reply)
}

// "It won't be there by Friday" doesn't say when it will be, though "not until Friday" does.
// Nor does "I rang the courier today."
fn is_beside_the_point(lead_up: [Word]) -> Bool {
  if errands.all_in(lead_up).last() is some(errand) and not outcomes.is_in(lead_up[errand.to..]) {
    return true
  }

  negation = negations.all_in(lead_up).last() else return false
  not limits.is_in(lead_up[negation.to..])
}

pub fn Statement.runs_on(self) -> Bool { @words.last()?.span.end != @span.end }

pub fn Statement.has_incidental_date(self) -> Bool { @dates.any(it => it.is_incidental) }

// As "Yes, as long as it's unworn" and "Yes, just send us a photo" do.
pub fn Statement.agrees_on_terms(self) -> Bool {
  @proviso == :for_customer
    and (@stance == :tells
      or (@stance == :wonders and not @asks_for.is_empty() and @words.last()?.text != "?"))
}

// Whether it says yes or no in so many words.
pub fn Statement.has_verdict(self) -> Bool { @short_answer is not none or @is_a_verdict }

// Whether it repeats the request's first word, as "We do" does that of "Do you sell lids?"
pub fn Statement.echoes(self, request: Request) -> Bool {
  @words.any(word => word.text == request.words[0].text)
}

// "Cancel the order" does, after "I'll call you and".
fn Statement.says_something(self) -> Bool {
  makes_a_point(@words) or @notice is not none or (@lead == :same_sentence and deeds.begins(@words))
}

// The date, amount or number that it gives, if that's what is needed.
pub fn Statement.value_for(self, request: Request) -> Text? {
  claim if request.need == :when and request.awaits_goods_or_refund() and result is not none {
    any date in @dates { not date.is_incidental }
  }

  claim if request.need == :when and result is not none {
    any date in @dates { not date.is_beside(request) }
  }

  match request.need {
    :when
      if @dates.last_where(it => it.is_of_occasion_in(request) and it.suits(request))
        is some(date) => date.text
    :when if @dates.any(it => it.is_beside(request)) =>
      @dates.last_where(it => it.suits(request))?.text
    :when if request.is_about_past => @time
    :when
      if request.leg == :leaving and not @dates.any(it => it.is_coming and it.leg == :leaving) =>
        @day_shipped else @coming_time
    :when if request.asks_when_it_ships() => @coming_time else @day_shipped
    :when => @coming_time
    :amount => @amount
    :figure => @figure
    :yes_or_no | :confirmation | :choice | :place | :reason | :steps | :detail | :remedy => none
  }
}

// Whether it has the form of this kind of answer, whatever it's about.
pub fn Statement.gives(self, request: Request) -> Bool {
  match request.need {
    :when | :amount | :figure => @value_for(request) is not none
    // "No nuts" is no answer by itself, but it is to a question about nuts.
    :yes_or_no | :confirmation => @has_verdict()
      or verdicts.is_in(@words)
      or @says_something()
      or (request.need == :confirmation and @wording.ends_with("ed"))
    :choice | :detail => @says_something()
    :place if seeks_the_order(request) => match @located {
      none => false
      some(:other(name)) => name.any(topic => topic is :word(_) and request.topics.has(topic))
      some(:order | :it | :goods) => true
    }
    :place => @located is not none or places.is_in(words_after(@short_answer, @words))
    :reason => reasons.is_in(@words)
    :steps => instructions.is_in(@words)
    // What answers a problem is read apart, in righting.stet.
    :remedy => false
  }
}

// Whether it's in the same paragraph as the statement before.
pub fn carries_on(statement: Statement) -> Bool {
  statement.lead is :same_sentence | :same_paragraph
}

// Whether it's the first under a quoted line or a number.
pub fn starts_afresh(statement: Statement) -> Bool { statement.lead is :quote(_) | :item(_) }
