// Finds the problems that need no card, since a request's stands for them. A lost card is worse
// than a spare one, so a request that could be for either of two stands for neither.
import ../answers/jobs_on_other_things { additions }
import ../email/request { Request }
import ../english/goods/deeds { things_done_to }
import ../english/goods/things { Thing }
import ../english/lists/both { pairs }
import ../english/problems/complaint_goods { Goods, goods_introduced, is_merchandise }
import ../english/problems/own_slips { undoings_in }
import ../english/problems/remedies { Remedy, remedies_in }
import ../english/topics { Subject, Topic, are_rivals, topics_of }
import ../linking/relevance { is_about_post }
import ../text/phrases { Phrases }
import ../text/sentences { Sentence }
import ../text/span { Span }
import ../text/words { lead_up, words_of }
import ./problem { Problem, problems_inside }
import ./remedy_fit { choices_for, could_be_for }

// Any other question leaves the problem its own card.
pub spec fn could_stand_for(request: Request, problem: Problem) -> Bool {
  (any remedy in remedies_asked_for(request) { could_be_for(remedy, problem) })
    or could_undo(request, problem)
    or (problem.kind == :late and request.need is :when | :place)
}

// The problems that this request's card stands for. `sentences` are the customer's own.
pub fn stood_for_by(
  request: Request,
  problems: [Problem],
  requests: [Request],
  sentences: [Sentence],
) -> List<Problem> {
  claim every problem in result { could_stand_for(request, problem) }

  if problems.is_empty() { return [] }
  remedies = remedies_asked_for(request)
  late = problems.filter(problem => asks_after(request, problem))
  is_named = late.all(problem => names_goods(request, problem))
  var meant = if is_named { late } else { chosen_by(request, late, requests, sentences) }
  for remedy in remedies {
    for choice in choices_for(remedy, problems) {
      among = choice.among.map(i => problems[i]).filter(it => not is_for_something_else(remedy, it))
      meant += if choice.is_plain { among } else { chosen_by(request, among, requests, sentences) }
    }
  }

  slips = problems.filter(problem => could_undo(request, problem))
  if not slips.is_empty() {
    meant += chosen_by(request, slips, requests, sentences)
      .filter(slip => is_in_hand(slip, request, problems, sentences))
  }

  meant.filter(problem => {
    asks_after(request, problem)
      or could_undo(request, problem)
      or remedies.any(it => could_be_for(it, problem))
  })
}

// The problems that this request wants a remedy for: those of `stood_for`, and any other that it
// tells itself.
pub fn grievances_of(
  email: Str,
  request: Request,
  stood_for: [Problem],
  sentences: [Sentence],
) -> List<Problem> {
  claim every problem in stood_for {
    result.has(problem)
      or (not could_undo(request, problem)
        and every remedy in remedies_asked_for(request) { not could_be_for(remedy, problem) })
  }

  remedies = remedies_asked_for(request)
  own = sentences
    .filter(it => it.span.start == request.sentence and not remedies.is_empty())
    .flat_map(it => problems_inside(email, it, request.span))
    .filter(it => not stood_for.any(other => it.is_same_as(other)))
  (stood_for + own).filter(
    problem => could_undo(request, problem) or remedies.any(it => could_be_for(it, problem))
  )
}

// Whether it asks to change, cancel or return what the customer ordered by mistake.
pub fn could_undo(request: Request, problem: Problem) -> Bool {
  // A wrong thing that the shop sent is never let off.
  claim if result {
    problem.is_own_slip and request.need is :yes_or_no | :confirmation | :choice | :steps
  }

  problem.is_own_slip
    and request.need is :yes_or_no | :confirmation | :choice | :steps
    and undoings_asked_for(request).any(job => {
      things = things_undone(request, job)
      things.is_empty() or things.any(thing => could_be_ordered(thing, problem))
    })
}

const refraining = Phrases(["not|without|than"])

pub fn undoings_asked_for(request: Request) -> List<Subject> {
  words = request.words[..]
  if enquiries.begins(words) and not polite_enquiries.begins(words) { return [] }
  undoings_in(words)
    .filter(it => not refraining.is_in(lead_up(words, it.place.from, 3)))
    .map(it => it.job)
}

// "It", "my order" and "the size" could be anything.
fn things_undone(request: Request, job: Subject) -> List<Thing> {
  things_done_to(request.words, :subject(job))
    .filter(thing => thing.noun is some(noun) and not features.has(noun))
}

const features = topics_of(words_of("size colour style model"))

const arrangements = topics_of(words_of("account subscription newsletter name appointment mind"))
  + [Topic.word("date")]

fn could_be_ordered(thing: Thing, problem: Problem) -> Bool {
  goods = Goods { things: [thing] }
  if not problem.goods.things.is_empty() { return goods.could_be(problem.goods) }
  thing.noun is some(:word(noun)) and is_merchandise(goods) and not arrangements.has(:word(noun))
}

// The "it" of "Can I return it?" isn't the slip, if other goods or another problem have come
// between.
fn is_in_hand(slip: Problem, request: Request, problems: [Problem], sentences: [Sentence]) -> Bool {
  between = Span { start: slip.span.end, end: request.span.start }
  is_other = problems.any(it => not it.is_own_slip and it.span.overlaps(between))
    or sentences.any(it => {
      slip.sentence < it.span.start < request.sentence
        and additions.is_in(it.words)
        and goods_introduced(it.words) is some(goods)
        and not goods.could_be(slip.goods)
    })

  not is_other or names_goods(request, slip)
}

// The vase may be the order that arrived broken, but the postage isn't, and a chair that's to be
// refunded needn't be what's late.
fn is_for_something_else(remedy: Remedy, problem: Problem) -> Bool {
  problem.goods.things.is_empty()
    and problem.kind != :charged
    and remedy.goods.things.any(thing => problem.kind == :late or thing.noun is some(:subject(_)))
}

// Of several, it's the only one in its sentence, or the only one since the request before.
fn chosen_by(
  request: Request,
  possible: [Problem],
  requests: [Request],
  sentences: [Sentence],
) -> List<Problem> {
  // The "it" is the chair in "The lamp is broken. I bought a chair too. Can you exchange it?"
  var among = possible.list()
  if pronouns.is_in(request.words)
      and sentences.last_where(it => it.span.start < request.sentence) is some(before)
      and goods_introduced(before.words) is some(goods) {
    among.retain(
      it => it.goods.things.is_empty()
        or it.sentence >= before.span.start
        or it.goods.could_be(goods)
    )
  }

  if among.size == 1 or (among.size == 2 and pairs.is_in(request.words)) { return among }
  beside = among.filter(it => it.sentence == request.sentence)
  if beside.size == 1 { return beside }
  last = requests.last_where(it => it.sentence < request.sentence)?.span.start else 0
  lately = among.filter(it => last <= it.span.start < request.span.start)
  if lately.size == 1 { lately } else { [] }
}

const pronouns = Phrases(["it|they|them"])

// "Do you sell spare lids?" and "Can I fix it myself?" ask the shop to put nothing right.
const enquiries = Phrases(["do|does|did|is|are|was|were|has|have|what|which|who"])

const polite_enquiries = Phrases([
  "is it possible",
  "is there any|a",
  "are you able|going",
  "what about",
  "do you think",
  "do i|we get",
])

const shopping = Phrases([
  "buy|sell|stock|recommend|policy|myself",
  "i|we order|purchase|fix|repair|mend|collect|pick|send|post",
])

pub fn remedies_asked_for(request: Request) -> List<Remedy> {
  claim result.is_empty() or request.need is not (:amount | :figure | :place | :reason | :remedy)

  words = request.words[..]
  if request.need is :amount | :figure | :place | :reason | :remedy
      or (request.need == :when and request.is_about_past)
      or (enquiries.begins(words) and not polite_enquiries.begins(words))
      or shopping.is_in(words) {
    return []
  }

  remedies_in(words)
}

const goods_words = Phrases(["it|they|them|order|parcel|package|delivery|longer|eta"])
const order_words = Phrases(["order|parcel|package"])

const waiting_words =
  topics_of(words_of("longer likely estimated late overdue delayed delay gone home"))

// Whether it asks when or where this late thing is.
fn asks_after(request: Request, problem: Problem) -> Bool {
  if problem.kind != :late or request.need is not (:when | :place) or request.is_about_past {
    return false
  }

  topics = topics_of(request.words).filter(it => not waiting_words.has(it))
  awaited = problem.awaited.map(it => Topic.subject(it))
  if topics.any(it => it is :subject(_) and not is_about_post(it) and awaited != it) {
    return false
  }

  if awaited is some(topic) and topics.has(topic) { return true }
  if problem.awaited == :refund and order_words.is_in(request.words) { return false }
  if names_goods(request, problem) { return problem.awaited != :refund }
  topics.all(is_about_post)
    and (goods_words.is_in(request.words) or not topics.is_empty() or request.words.size <= 2)
}

fn names_goods(request: Request, problem: Problem) -> Bool {
  topics = topics_of(request.words)
  problem.goods.things.any(thing => thing.noun is some(noun) and topics.has(noun))
    and not problem.terms()
      .any(term => not topics.has(term) and topics.any(it => are_rivals(it, term)))
}
