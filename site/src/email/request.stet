// One thing that a customer asks for, or a problem of theirs that needs putting right.
import ../english/dates/legs { Leg, leg_asked_about }
import ../english/dates/occasions { Occasion, occasion_asked_about }
import ../english/dates/tense { asks_about_past }
import ../english/details/details { Detail }
import ../english/goods/deeds { Deed, deeds_asked_for }
import ../english/goods/named_goods { goods_asked_about }
import ../english/goods/things { Thing }
import ../english/goods/whereabouts { asks_after_order }
import ../english/lists/bullet_extents { Gist }
import ../english/lists/inline_things { Listed, listed_in }
import ../english/promises/notices { Notice, notices_asked_about }
import ../english/requests/asks { asks_in }
import ../english/requests/needs { need_of }
import ../english/requests/when_questions { Timing, as_arrival, timing_asked }
import ../english/topics { Topic, colours, topic_at, topics_of }
import ../linking/relevance { is_about_post }
import ../problems/problem { Problem }
import ../text/phrases { Phrases }
import ../text/span { Span }
import ../text/words { Word, span_of, wording, words_of }
import ./need { Need }

// `list` is where its heading starts, and `words` are the item's own. A heading such as "Please
// send me:" has a `gist`, while "Can you tell me:" only introduces the items.
pub data Bullet { list: Int, words: List<Word>, gist: Gist? }

pub data Request {
  span: Span,
  // Where its sentence starts, which tells whether two were asked in one.
  sentence: Int,
  // As it's shown, on one line.
  text: Text,
  // The clerk's corrections go by this, so that they outlast edits elsewhere in the email.
  wording: Text,
  words: List<Word>,
  need: Need,
  is_about_past: Bool,
  // Whether it asks where something of the customer's has got to.
  is_after_order: Bool,
  // If it asks when, whether that's plainly about the customer's things or the shop's own days.
  timing: Timing?,
  // If it asks when a deadline, a party or the like is, which.
  occasion: Occasion? = none,
  // If it asks when something leaves or when it arrives, which.
  leg: Leg?,
  topics: List<Topic>,
  // The topics that it's really asking about. In "Is the jacket waterproof?", that's not the
  // jacket.
  focus: List<Topic>,
  // Each thing that its subject could be, if it names one.
  goods: List<Thing> = [],
  // Where it speaks of hearing from the shop, as in "Can you call me?"
  notices: List<Notice>,
  // The jobs that it speaks of, and the things that they're for.
  deeds: List<Deed>,
  // The things that it lists, if there are several. Each needs its own answer.
  listed: List<Listed>,
  // If it's one item of a list on separate lines, which asks nothing by itself.
  bullet: Bullet? = none,
  problem: Problem? = none,
  // If it asks for a remedy, the problems that it stands for or tells itself.
  grievances: List<Problem> = [],
  // For either, the details that the email has already, so that asking for them defers nothing.
  supplied: List<Detail> = [],
}

const determiners = Phrases(["the|my|our|your|these|those"])

const tag_questions = Phrases([
  "is|would|will that|this|it [be] [at] [all] possible|ok|okay|alright|fine ?",
  "can|could you do that|this ?",
])

// `before` is what the customer wrote just before, which "How much would that be?" points back to.
pub fn Request.new(email: Str, sentence: Int, words: [Word], before: [Word]) -> Request {
  span = span_of(words)
  need = need_of(words)
  is_after_order = need == :place and asks_after_order(words, before)
  points_back = topics_of(words).is_empty() and not (is_after_order and is_another_matter(before))
  arrival = if need == :when { as_arrival(words, before) } else { none }
  asked = if arrival is some(reworded) { reworded[..] } else { words }
  subject = if points_back and arrival is none {
    before.list()
  } else if points_back and topics_of(before).any(is_putting_right) {
    // "When will I get it?" is about the new one, after "Can you replace it?"
    before + asked
  } else {
    asked.list()
  }

  is_about_past = asks_about_past(if need == :detail { subject } else { words })

  // "Any idea?" asks when, if it follows "I haven't heard when it's due."
  asks_when = need == :when or (need == :detail and need_of(subject) == :when)
  occasion = if asks_when { occasion_asked_about(words, before) } else { none }
  timing = if asks_when { timing_asked(asked) else timing_asked(subject) } else { none }
  is_cutoff = occasion is not none and timing is some(:theirs | :readiness)
  Request {
    span,
    sentence,
    text: span.on_one_line(email),
    wording: wording(words),
    words,
    need: if asks_when { :when } else { need },
    is_about_past,
    is_after_order,
    timing: if is_cutoff { Timing.cutoff } else { timing },
    occasion,
    leg: if need == :when and occasion is none {
      leg_asked_about(asked, is_about_past)
    } else {
      none
    },
    topics: topics_of(subject),
    focus: focus_of(subject),
    goods: if need is :reason | :steps | :place { [] } else { goods_asked_about(words, before) },
    notices: notices_asked_about(words),
    deeds: deeds_asked_for(words, before),
    listed: listed_in(email, asked, before, need),
  }
}

pub fn card_for(problem: Problem, supplied: [Detail]) -> Request {
  claim result.problem == problem and result.need == :remedy and result.span == problem.span

  // "It arrived broken" isn't waiting for the post.
  subjects: List<Topic> = match problem.kind {
    :late =>
      [:subject(:arrival)] + [problem.awaited].filter_map(it => it.map(x => Topic.subject(x)))
    :charged => [:subject(:payment)]
    :damaged | :wrong | :missing => []
  }

  own = topics_of(problem.words).filter(it => it is :word(_) and not problem.terms().has(it))
  topics = problem.terms() + own + subjects
  Request {
    span: problem.span,
    sentence: problem.sentence,
    text: problem.text,
    wording: wording(words_of(problem.text)),
    words: problem.words,
    need: :remedy,
    is_about_past: false,
    is_after_order: false,
    timing: none,
    leg: none,
    topics,
    focus: topics,
    notices: [],
    deeds: [],
    listed: [],
    problem,
    supplied,
  }
}

// Whether it asks for a remedy for a problem. "How much is a new one?" never does.
pub fn Request.seeks_redress(self) -> Bool {
  not @grievances.is_empty() and @need is not (:amount | :figure | :place | :reason | :remedy)
}

// Whether it asks when the customer's goods, their refund or another remedy will come.
pub fn Request.awaits_goods_or_refund(self) -> Bool { @timing == :theirs or @seeks_redress() }

// Whether both are items under one heading such as "Please send me:"
pub fn Request.shares_heading(self, other: Request) -> Bool {
  @bullet?.gist is not none and @bullet?.list == other.bullet?.list
}

// Whether this is part of the name of a thing that it lists.
pub fn Request.lists(self, topic: Topic) -> Bool { @listed.any(thing => thing.terms.has(topic)) }

// "When will it ship and arrive?" does too, though that's only half of it.
pub fn Request.asks_when_it_ships(self) -> Bool {
  @leg == :leaving or @listed.any(it => it.sort == :leg(:leaving))
}

fn is_putting_right(topic: Topic) -> Bool { topic is :subject(:replacement | :repair) }

// "Where is my order?" carries on from "My lamp is late", but not from a request or from a refund.
fn is_another_matter(before: [Word]) -> Bool {
  not asks_in(before).is_empty()
    or topics_of(before).any(topic => topic is :subject(_) and not is_about_post(topic))
}

// "Is that possible?" only repeats the request before it.
pub fn is_tag_question(words: [Word]) -> Bool { tag_questions.begins(words) }

fn focus_of(words: [Word]) -> List<Topic> {
  var known = List<Topic>()
  for determiner in determiners.all_in(words) {
    var at = determiner.to
    while at < words.size and topic_at(words, at).0 is some(:word(word)) {
      known.push(:word(word))
      if not colours.has(word) { break }
      at += 1
    }
  }

  topics = topics_of(words)
  fresh = topics.filter(topic => not known.has(topic))
  if fresh.is_empty() { topics } else { fresh }
}

pub fn positions(requests: [Request], is_wanted: fn(Request) -> Bool) -> List<Int> {
  List.filled_by(requests.size, i => i).filter(i => is_wanted(requests[i]))
}
