// Finds a complaint that's made only by setting one thing against another, as in "You sent the blue
// one, I ordered green."
import ../../text/phrases { Phrases }
import ../../text/words { Word }
import ../goods/things { determiners }
import ../topics { colours }
import ../values { times_in }
import ./complaint_goods { Goods, goods_at, is_merchandise }
import ./complaints { Kind }
import ./remarks { Remark }

pub data Contrast { kind: Kind, goods: Goods }

// What's said to have been ordered, or to have come.
data Lot { goods: Goods, colour: Text?, size: Text?, count: Int? }

const wanting = Phrases(["ordered|wanted|chose|bought|expected", "asked|paid for"])
const getting = Phrases(["sent|got|received|delivered|gave [me|us]", "came|arrived in"])
const being = Phrases(["is|are|was|were [a]"])
const instead = Phrases(["instead of", "rather than", "not"])
const turns = Phrases(["but|however|yet|though|although|whereas|instead"])
const other_times = Phrases(["too|also|another|year|years|before|previously|now"])
const by_customer = Phrases(["i|we [have] sent|gave|delivered"])
const pronouns = Phrases(["it|they|mine", "this one"])

// Between two parts of one remark, as in "You sent blue instead of green".
pub fn contrast_in(words: [Word]) -> Contrast? {
  turn = try instead.first_in(words)
  got = try lot_got(words[..turn.from], may_be: true)
  between(try lot_at(words, turn.to), got, is_plain: words[turn.from].text != "not")
}

// Between a remark and the one before it, which may be in the sentence before.
pub fn contrast_with(before: Remark, remark: Remark) -> Contrast? {
  (first, second) = (before.words[..], remark.words[..])
  is_turn = turns.is_in(remark.joint) or turns.begins(second) or turns.ends(second)
  if is_turn and left_behind(first, second) is some(goods) {
    return Contrast { kind: :missing, goods }
  }

  if is_turn and is_overcharge(first, second) {
    return Contrast { kind: :charged, goods: Goods {} }
  }

  if not is_turn and (other_times.is_in(first) or other_times.is_in(second)) { return none }
  if instead.end_from(second, 0) is some(end) {
    return between(try lot_at(second, end), try lot_got(first, may_be: true), is_plain: false)
  }

  (wanted, got) = if wanting.is_in(first) { (first, second) } else { (second, first) }
  between(
    try lot_at(wanted, (try wanting.first_in(wanted)).to),
    try lot_got(got, may_be: is_turn or pronouns.begins(got)),
    is_plain: is_turn or (got.first()?.text == "you" and not remark.joint.is_empty()),
  )
}

// Two things with different names are only a mistake if it `is_plain` that they're set apart.
fn between(wanted: Lot, got: Lot, is_plain: Bool) -> Contrast? {
  (asked, sent) = (wanted.goods.things.first()?.noun, got.goods.things.first()?.noun)
  is_other_thing = asked is not none and sent is not none and asked != sent
  goods = wanted.goods.with_also(got.goods)
  if is_other_thing {
    return if is_plain { Contrast { kind: :wrong, goods } } else { none }
  }

  is_other_sort = is_plain
    and not (wanted.goods.things.is_empty()
      or got.goods.things.is_empty()
      or wanted.goods.could_be(got.goods))
  if is_other_sort or differ(wanted.colour, got.colour) or differ(wanted.size, got.size) {
    return Contrast { kind: :wrong, goods }
  }

  if (try got.count) < (try wanted.count) { Contrast { kind: :missing, goods } } else { none }
}

fn differ(first: Text?, second: Text?) -> Bool {
  first is not none and second is not none and first != second
}

// "It's blue" says what came, if it `may_be` read so, but "It's a gift" doesn't.
fn lot_got(words: [Word], may_be: Bool) -> Lot? {
  if words.is_empty() or by_customer.is_in(words) { return none }
  if getting.first_in(words) is some(verb) { return lot_at(words, verb.to) }
  if words[0].text is "a" | "an" and coming.ends(words) { return lot_at(words, 0) }
  verb = try (if may_be { being.first_in(words) } else { none })
  lot = try lot_at(words, verb.to)
  if lot.goods.things.is_empty() or lot.goods.things[0].noun is none { lot } else { none }
}

const counts: List<Text> = [
  "one", "two", "three", "four", "five", "six", "seven", "eight", "nine", "ten",
]

const sizes = Phrases(["small|medium|large|xs|xl|xxl", "size N|s|m|l", "a N"])
const fitting = Phrases(["in [a|the]"])

fn lot_at(words: [Word], from: Int) -> Lot? {
  (found, name_end) = goods_at(words, from)
  end = if fitting.end_from(words, name_end) is some(next) {
    goods_at(words, next).1
  } else {
    name_end
  }

  name = words[from..min(max(end, from + 1), words.size)]
  goods = found else Goods {}
  if not is_merchandise(goods) or times_in(words[from..]).first()?.from == 0 { return none }
  size = sizes.first_in(name).map(it => name[it.to - 1].text)
  colour = name.first_where(word => colours.has(word.text))?.text
  opener = try name.first()
  Lot {
    goods: as_a_quality(goods, words[..name_end].last()?.text, [colour, size]),
    colour,
    size,
    count: opener.text.to_int() else counts.find(opener.text).map(at => at + 1),
  }
}

// The "green" of "I ordered green" is no noun.
fn as_a_quality(goods: Goods, last_word: Text?, qualities: [Text?]) -> Goods {
  if last_word is none or not qualities.has(last_word) { return goods }
  var described = copy goods
  for edit thing in described.things {
    if thing.noun.take() is some(noun) { thing.qualities.push(noun) }
  }

  described
}

const coming = Phrases(["arrived|came|received|got|delivered"])
const not_so = Phrases(["did|has|have not"])

// The chair in "The lamp came but the chair didn't" and "I got the lamp but not the chair".
fn left_behind(first: [Word], second: [Word]) -> Goods? {
  if not coming.is_in(first) { return none }
  start = if second[0].text is "not" | "no" { 1 } else { 0 }
  (found, end) = goods_at(second, start)
  goods = try found
  is_left = if start == 1 {
    end == second.size and (second[0].text == "no" or determiners.is_at(second, 1))
  } else {
    not_so.end_from(second, end) == second.size
  }

  if is_left and is_merchandise(goods) { goods } else { none }
}

const charging = Phrases(["charged|billed|debited ... £|$|€|for", "you [have] took|taken £|$|€"])

const rightful = Phrases([
  "said|says|quoted|listed|advertised|price|total|only|should|supposed|meant|was|is ... £|$|€|free",
  "i|we cancelled",
  "only ordered|bought",
  "i|we did not order",
])

// As in "I was charged £40, but the price was £30".
fn is_overcharge(first: [Word], second: [Word]) -> Bool {
  (charging.is_in(first) and rightful.is_in(second))
    or (charging.is_in(second) and rightful.is_in(first))
}
