// Something that a customer says has gone wrong.
import ../english/details/order_numbers { codes_in }
import ../english/goods/things { determiners }
import ../english/problems/complaint_goods {
  Goods, goods_after, goods_at, goods_before, goods_introduced, is_merchandise, only_goods,
}
import ../english/problems/complaints { Complaint, Kind, complaints_in }
import ../english/problems/contrasts { contrast_in, contrast_with }
import ../english/problems/endings { Ending, could_end, ending_in }
import ../english/problems/own_slips { blames_nobody, owns_up }
import ../english/problems/remarks { Remark, remarks_in }
import ../english/problems/remedies { remedies_in }
import ../english/topics { Subject, Topic, topics_of }
import ../text/phrases { Phrases }
import ../text/sentences { Sentence }
import ../text/span { Span }
import ../text/words { Word, span_of }

pub data Problem {
  kind: Kind,
  span: Span,
  // Where its sentence starts.
  sentence: Int,
  is_in_subject: Bool,
  // As it's shown, on one line.
  text: Text,
  words: List<Word>,
  // These name nothing if it's only "my order".
  goods: Goods,
  // The refund or the replacement, if it's that which is late.
  awaited: Subject?,
  // Whether they say that they ordered the wrong thing themselves.
  is_own_slip: Bool,
}

// The topics that name its goods.
pub fn Problem.terms(self) -> List<Topic> { @goods.things.flat_map(thing => thing.terms()) }

const subject_lines = Phrases(["subject :"])
const not_their_news = Phrases(["subject : re|fwd|fw", "from :"])

// Each telling of a problem in these sentences of `email`, but for those that are said to be over.
pub fn problems_told(email: Str, sentences: [Sentence]) -> List<Problem> {
  var told = List<Problem>(), in_hand = List<Goods>()

  // The remark before, if it told no problem of its own.
  var plain: Remark? = none
  for sentence in sentences {
    if not_their_news.begins(sentence.words) { continue }
    remarks = remarks_in(sentence.words)
    for at, remark in remarks {
      before = plain.take()
      if remark.mood != :states { continue }
      var found = complaints_at(remarks, at)
        .flat_map(complaint => problems_of(email, sentence, remarks, at, complaint, in_hand))
      if found.is_empty()
          and (problem_by_contrast(email, sentence, before, remark)
              else problem_by_echo(email, sentence, told.last(), remark))
            is some(problem) {
        found.push(problem)
      }

      if found.is_empty() {
        plain = remark

        // The later names in a list have been taken with the first.
        if (at == 0 or only_goods(remark.words) is none)
            and goods_introduced(remark.words) is some(goods) {
          in_hand = [goods] + listed_after(remarks, at)
        }
      } else if found[0].kind != :charged or not found[0].goods.things.is_empty() {
        in_hand = found
          .filter(it => it.kind == found[0].kind and not it.goods.things.is_empty())
          .map(it => it.goods)
      }

      told.append(found)
      if not told.is_empty() and ending_in(remark) is some(ending) {
        end_problem(edit told, ending, remark)
      }
    }
  }

  told.map(problem => Problem { ..problem, is_own_slip: is_only_theirs(problem, told) })
}

// Whichever telling is kept, it's their own slip only if one says so and none blames the shop.
fn is_only_theirs(problem: Problem, told: [Problem]) -> Bool {
  if not told.any(it => it.is_own_slip) { return false }
  tellings = told.filter(it => it.is_same_as(problem))
  tellings.any(it => it.is_own_slip)
    and tellings.all(it => it.is_own_slip or blames_nobody(it.words, it.is_in_subject))
}

// Those that the request at `span` tells in asking, as "Can you replace my broken lamp?" does. "I
// wonder if you could replace it" supposes nothing about the lamp.
pub fn problems_inside(email: Str, sentence: Sentence, span: Span) -> List<Problem> {
  remarks = remarks_in(sentence.words)
  var told = List<Problem>()
  for at, remark in remarks {
    is_asking = remark.mood == :asks
      or (remark.mood == :supposes and not remedies_in(remark.words).is_empty())
    if not is_asking or not span.overlaps(span_of(remark.words)) { continue }
    for complaint in complaints_at(remarks, at) {
      told.append(problems_of(email, sentence, remarks, at, complaint, []))
    }
  }

  told
}

const past = Phrases(["was|were|had|arrived|came|sent|broke|thought"])
const thanks = Phrases(["for"])

// Drops the last problem that this could end, however often it was told. "The missing lid has
// turned up" ends its own, but "The lamp you replaced is broken" doesn't.
fn end_problem(edit told: List<Problem>, ending: Ending, remark: Remark) {
  is_thanks = thanks.is_at(remark.words, ending.place.from)
  verb = remark.words[ending.place.from].span
  over = copy told.last_where(problem => {
    is_own = problem.span.overlaps(verb)
    could_end(ending.resolution, problem.kind)
      and (if is_own {
        is_thanks
          or complaints_in(remark.words[..ending.place.from]).any(it => it.kind == problem.kind)
      } else {
        is_about(ending, remark, problem)
      })
  }) else return

  told.retain(problem => not problem.is_same_as(over))
}

// Nothing is over in "The lid is missing, but it came today" or "It's broken. It was repaired
// once."
fn is_about(ending: Ending, remark: Remark, problem: Problem) -> Bool {
  is_of_goods = if not ending.goods.things.is_empty() {
    ending.goods.could_be(problem.goods)
      or (problem.goods.things.is_empty()
        and problem.awaited is none
        and afterwards.is_in(remark.words))
  } else if vague.is_in(remark.words) {
    problem.kind == :late and problem.awaited is none
  } else {
    ending.resolution != :came or problem.kind == :late or afterwards.is_in(remark.words)
  }

  // "It was late and it arrived broken" is two complaints.
  is_good_news = complaints_in(remark.words).is_empty() or afterwards.is_in(remark.words)
  is_of_goods
    and is_good_news
    and (ending.is_news or ending.resolution == :found or past.is_in(problem.words))
}

const afterwards = Phrases(["now|since|finally|eventually"])
const others = Phrases(["other|another|second"])
const doubling = Phrases(["twice|double|duplicate|two|again"])

// Whether these are one problem, told twice. One that names nothing may be any of its kind.
pub fn Problem.is_same_as(self, other: Problem) -> Bool {
  claim if self == other { result }

  // Problems of two kinds are two, unless it's a missing thing that hasn't come. So are those of
  // two things.
  claim if result {
    @awaited == other.awaited
      and (@kind == other.kind or (@kind is :late | :missing and other.kind is :late | :missing))
  }

  claim if result
      and self != other
      and not @goods.things.is_empty()
      and not other.goods.things.is_empty() {
    @goods.could_be(other.goods) or other.goods.could_be(@goods)
  }

  self == other
    or @has_not_come_for(other)
    or other.has_not_come_for(self)
    or (@kind == other.kind
      and @awaited == other.awaited
      and (@goods.is_within(other.goods) or other.goods.is_within(@goods))
      and not @is_set_apart_from(other)
      and not other.is_set_apart_from(self))
}

const not_yet = Phrases(["not|never|waiting"])

// As in "Only one mug came. The other still hasn't arrived."
fn Problem.has_not_come_for(self, missing: Problem) -> Bool {
  @kind == :late
    and missing.kind == :missing
    and @awaited == missing.awaited
    and not_yet.is_in(@words)
    and @goods.could_be(missing.goods)
    and missing.goods.is_within(@goods)
}

// As "the other one is chipped" is, and "order 48299" from "order 48213", and "overcharged for
// postage" from "charged twice".
fn Problem.is_set_apart_from(self, other: Problem) -> Bool {
  (mine, theirs) = (order_codes(@words), order_codes(other.words))
  (not mine.is_empty() and not theirs.is_empty() and not mine.any(code => theirs.has(code)))
    or match @kind {
      :damaged | :wrong | :late => others.is_in(@words) and not others.is_in(other.words)
      :missing => false
      :charged =>
        doubling.is_in(other.words) and not doubling.is_in(@words) and not @goods.things.is_empty()
    }
}

fn order_codes(words: [Word]) -> List<Text> {
  codes_in(words).filter(code => code.is_named).map(code => code.id)
}

// One telling of each problem, in the email's order. That's the first that names its goods, and the
// body's before the subject's.
pub fn distinct(told: [Problem]) -> List<Problem> {
  claim every problem in result { told.has(problem) }
  claim every problem in told {
    any kept in result { problem.is_same_as(kept) }
  }

  var kept = List<Problem>()
  for problem in told.sorted_by(it => (it.goods.things.is_empty(), it.is_in_subject)) {
    if not kept.any(other => problem.is_same_as(other)) { kept.push(problem) }
  }

  kept.sorted_by(it => it.span.start)
}

// Whether these words only tell the problems at `spans`, and perhaps plead for help.
pub fn only_complains(words: [Word], spans: [Span]) -> Bool {
  spans.any(span => span.overlaps(span_of(words))) and remarks_in(words).all(remark => {
    remark.mood == :pleads or spans.any(span => span.overlaps(span_of(remark.words)))
  })
}

fn Problem.new(email: Str, sentence: Sentence, words: [Word], kind: Kind, goods: Goods) -> Problem {
  Problem {
    kind,
    span: span_of(words),
    sentence: sentence.span.start,
    is_in_subject: subject_lines.begins(sentence.words),
    text: span_of(words).on_one_line(email),
    words,
    goods,
    awaited: if kind == :late { awaited_in(words) } else { none },
    is_own_slip: kind == :wrong and owns_up(words, sentence.words),
  }
}

fn problem_by_contrast(
  email: Str,
  sentence: Sentence,
  before: Remark?,
  remark: Remark,
) -> Problem? {
  if contrast_in(remark.words) is some(contrast) {
    return Problem(email, sentence, remark.words, contrast.kind, contrast.goods)
  }

  first = try before
  contrast = try contrast_with(first, remark)
  from = if remark.joint.is_empty() { remark.place.from } else { first.place.from }
  problem =
    Problem(email, sentence, sentence.words[from..remark.place.to], contrast.kind, contrast.goods)

  // The first half may be in the sentence before, with older mail between.
  if not remark.joint.is_empty() { return problem }
  Problem { ..problem, text: "{span_of(first.words).on_one_line(email)}. {problem.text}" }
}

const so_is = Phrases(["so|as is|was|are|were|did|does|has|have", "nor|neither has|have|did|does"])
const is_too = Phrases(["is|was|are|were|did|does|has|have [not] too|also|either", "too"])

// As in "The lamp is broken and so is the chair", or "and the chair is too".
fn problem_by_echo(
  email: Str,
  sentence: Sentence,
  last: read Problem?,
  remark: Remark,
) -> Problem? {
  (original, words) = (try last, remark.words[..])
  start = so_is.end_from(words, 0)
  (goods, end) = goods_at(words, start else 0)
  is_echo = (if start is none { is_too.end_from(words, end) } else { end }) == words.size
  if not is_echo or original.sentence != sentence.span.start { return none }
  Problem(email, sentence, words, original.kind, try goods)
}

const alternatives = Phrases(["or|nor"])

// One of each kind. The "nothing" in "Nothing was cracked, chipped or missing" denies all three.
fn complaints_at(remarks: [Remark], at: Int) -> List<Complaint> {
  words = remarks[at].words
  found = complaints_in(words).filter(it => not it.is_denied)
  if found.first()?.place.from == 0
      and alternatives.is_in(words)
      and at > 0
      and complaints_in(remarks[at - 1].words).any(it => it.is_denied) {
    return []
  }

  Kind.all
    .filter_map(kind => found.first_where(it => it.kind == kind))
    .sorted_by(it => it.place.from)
}

const vague = Phrases(["order|parcel|package|item|items|delivery|something|nothing|anything|goods"])
const plurals = Phrases(["they|them|both|neither"])
const pronouns = Phrases(["it|they|them"])

const whole_order =
  Phrases(["order|parcel|package is|was|has|seems ... missing", "missing order|parcel|package"])

const singular_verbs = Phrases(["is|was|has|does"])

// There's one for each of the things in "The lamp and the chair are broken".
fn problems_of(
  email: Str,
  sentence: Sentence,
  remarks: [Remark],
  at: Int,
  complaint: Complaint,
  in_hand: [Goods],
) -> List<Problem> {
  words = remarks[at].words
  (before, after) = (words[..complaint.place.from], words[complaint.place.to..])
  subject = if complaint.kind == :charged { Goods {} } else { subject_of(words, complaint) }
  object = object_of(words, complaint)
  goods = subject.with_also(object)

  // A parcel that's missing has only failed to come.
  is_lost = complaint.kind == :missing and goods.things.is_empty() and whole_order.is_in(words)
  kind = if is_lost { Kind.late } else { complaint.kind }
  awaited = if kind == :late { awaited_in(words) } else { none }
  if kind is :late | :missing and awaited is none and not is_of_goods(words, complaint, goods) {
    return []
  }

  if kind == :wrong and not is_merchandise(goods) { return [] }
  earlier = if subject.things.is_empty() { [] } else { listed_before(remarks, at) }
  later = if object.things.is_empty() or kind == :charged { [] } else { listed_after(remarks, at) }
  points_back = goods.things.is_empty()
    and awaited is none
    and (if kind == :charged { pronouns.is_in(after) } else { not vague.is_in(words) })
    and (in_hand.size == 1 or (in_hand.size > 1 and plurals.is_in(words)))

  // It's the chair that's missing in "I ordered a lamp and a chair, but only the lamp came".
  absent = in_hand.filter(
    it => not it.things.any(thing => thing.terms().any(term => topics_of(words).has(term)))
  )
  is_the_rest = kind == :missing and goods.things.is_empty() and 0 < absent.size < in_hand.size
  all = if is_the_rest {
    absent
  } else if points_back {
    in_hand.list()
  } else {
    earlier + [goods] + later
  }

  (first, last) = (at - earlier.size, at + later.size)
  own = sentence.words[remarks[first].place.from..remarks[last].place.to]

  // The second card of "It came late and broken" needs more than its own word.
  shown_from = if first > 0 and words.size <= 3 and before.size <= 1 and goods.things.is_empty() {
    first - 1
  } else {
    first
  }

  shown = sentence.words[remarks[shown_from].place.from..remarks[last].place.to]
  text = span_of(shown).on_one_line(email)
  all.map(it => Problem {
    ..Problem(email, sentence, own, kind, it),
    text: if all.size > 1 { "{text} ({it.name})" } else { text },
  })
}

const counting = Phrases(["only|just"])

// The mug in "only one mug arrived" is among the complaint's own words.
fn subject_of(words: [Word], complaint: Complaint) -> Goods {
  before = goods_before(words[..complaint.place.from])
  own = words[complaint.place.from..complaint.place.to]
  is_counted = counting.begins(own) and own[1].text != "the"
  if is_counted { before.with_also(goods_before(own[1..])) } else { before }
}

const purposes = Phrases(["for", "on the|my|our"])

const before_adjectives =
  Phrases(["the|a|an|my|our|this|some|N|one|two|three|got|received|sent|me|:"])

const before_nouns = Phrases(["no|of|without|missing|different|right|correct|N|one|two|three|four"])

fn object_of(words: [Word], complaint: Complaint) -> Goods {
  (own, end) = (words[complaint.place.from..complaint.place.to], complaint.place.to)
  if complaint.kind == :charged or own.last()?.text == "waiting" {
    rest = words[complaint.place.from..]
    return goods_after(rest[(after_purpose(rest) else rest.size)..])
  }

  // The lamp in "I only got the lamp" is just what isn't missing.
  if own.last()?.text == "the" { return Goods {} }
  from = complaint.place.from
  need_a_noun =
    from == 0 or before_adjectives.is_at(words, from - 1) or before_nouns.is_at(words, end - 1)
  goods_after(words[end..], need_a_noun)
}

// Where the lamp starts in "waiting three weeks for the lamp".
fn after_purpose(words: [Word]) -> Int? { purposes.first_in(words).map(it => it.from + 1) }

const money = Phrases(["refund|refunded|reimbursed|money"])

fn awaited_in(words: [Word]) -> Subject? {
  if money.is_in(words) { return Subject.refund }
  if words.any(word => word.text == "replacement") { Subject.replacement } else { none }
}

const needing_object = Phrases(["had|got|get|no|of"])
const taking_object = Phrases(["receive|received|waiting"])
const objects = Phrases(["my|our|the|it|them|anything|order|parcel|package|delivery"])
const not_objects = Phrases(["the time|chance", "anything back|from", "it|them to", "to"])

// "I haven't had my lamp" is, but not "I haven't had a chance" or "I'm still waiting to hear".
fn is_of_goods(words: [Word], complaint: Complaint, goods: Goods) -> Bool {
  if not is_merchandise(goods) or topics_of(words).has(:subject(:stock)) { return false }
  (verb, rest) = (complaint.place.to - 1, words[complaint.place.to..])
  if complaint.kind != :late {
    return not goods.things.is_empty() or words[verb].text != "no"
  }

  if not (needing_object.is_at(words, verb) or taking_object.is_at(words, verb)) { return true }
  object = rest[(if words[verb].text == "waiting" { after_purpose(rest) else 0 } else { 0 })..]
  not not_objects.begins(object)
    and (objects.begins(object)
      or (words[verb].text == "no" and not goods.things.is_empty())
      or (taking_object.is_at(words, verb) and not determiners.begins(object)))
}

const list_joints = Phrases([",|and|&|or"])

fn is_list_joint(joint: [Word]) -> Bool {
  not joint.is_empty() and list_joints.skip(joint, 0) == joint.size
}

// The chair in "I haven't had the lamp or the chair".
fn listed_after(remarks: [Remark], at: Int) -> List<Goods> {
  var listed = List<Goods>()
  for remark in remarks[at + 1..] {
    goods = only_goods(remark.words) else break
    if not is_list_joint(remark.joint) or not complaints_in(remark.words).is_empty() { break }
    listed.push(goods)
    if remark.joint.last()?.text != "," { return listed }
  }

  []
}

// The lamp in "The lamp and the chair are broken".
fn listed_before(remarks: [Remark], at: Int) -> List<Goods> {
  var listed = List<Goods>()
  if remarks[at].joint.last()?.text is not some("and" | "&")
      or singular_verbs.is_in(remarks[at].words) {
    return listed
  }

  for before in reverse 0..at {
    goods = only_goods(remarks[before].words) else break
    if not is_list_joint(remarks[before + 1].joint)
        or not complaints_in(remarks[before].words).is_empty() {
      break
    }

    listed.insert(0, goods)
  }

  listed
}
