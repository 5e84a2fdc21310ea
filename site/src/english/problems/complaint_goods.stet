// Finds the goods that a customer's remark is about, such as the lamp in "My lamp arrived broken".
import ../../text/phrases { Phrases }
import ../../text/words { Word, words_of }
import ../goods/things { Thing, determiners, thing_at }
import ../helping_verbs { auxiliary }
import ../requests/asks { lead_ins }
import ../topics { topics_of }

// In "a crack in the lamp's shade", `things` has each that a reply might call it. `name` is the
// first, as the customer wrote it.
pub data Goods { name: Text = "", things: List<Thing> = [] }

// These say where or how something is wrong, and not what it is.
const asides = topics_of(words_of("""
  box packaging photo side top bottom corner edge middle front inside outside place piece product
  goods size colour model style version type card account statement bank issue complaint condition
  state arrival delay crack chip scratch dent leak fault defect breakage error mix bit little lot
  hole tear stain week month overcharge duplicate double patience half rest
  """))

const verbs = Phrases([
  "{auxiliary}|had|keeps|kept|seems|seem|looks|look|appears|feels|never|only|still|got|arrives",
  "came|turned|received|included",
])

// The thing that's named here, if it could be goods, and the position after its name.
pub fn goods_at(words: [Word], from: Int) -> (Goods?, Int) {
  ahead = words[min(from, words.size)..min(from + 12, words.size)]
  name = verbs.before(ahead)
  (found, size) = thing_at(name, 0)
  thing = found else return (none, from + size)
  is_aside = thing.noun is some(noun) and asides.has(noun)
  named = if is_aside { without_noun(thing) } else { thing }
  if named.is_unnamed() { return (none, from + size) }
  text = name[min(determiners.skip(name, 0), size)..size].map(word => word.text).join(" ")

  // "The lid of the jug" and "the jug's lid" are put right with the jug.
  owner = name[..size]
    .find_where(word => word.text == "of")
    .map(at => goods_at(name, at + 1).0?.things else [])
  possessor = name[..max(0, size - 1)].find_where(is_possessive)
    .map(at => goods_at(name[..at + 1], 0).0?.things else [])
  (Goods { name: text, things: [named] + (owner else []) + (possessor else []) }, from + size)
}

// A word's text leaves out its "'s".
fn is_possessive(word: Word) -> Bool { word.span.end - word.span.start > word.text.size }

// "The lamp box" and "the side of the lamp" are the lamp.
fn without_noun(thing: Thing) -> Thing {
  var qualities = thing.qualities.filter(it => not asides.has(it))
  noun = qualities.pop()
  Thing { noun, qualities }
}

const bystanding = Phrases(["for|to|with|by|at|as|like|than|since|after|before"])

// All that's named before a complaint's own words, but for such as the mother in "The lamp for my
// mother is broken".
pub fn goods_before(words: [Word]) -> Goods {
  var all = Goods {}, at = lead_ins.skip(words, 0)
  start = at
  while at < words.size {
    is_name = determiners.is_at(words, at)
      or (at == start and not (openers.is_at(words, at) or subjects.is_in(words)))
    (found, end) = if is_name { goods_at(words, at) } else { (none, at) }

    // The leg is the very point of "It came with a leg missing".
    is_bystander =
      bystanding.is_at(words, at - 1) and not (words[at - 1].text == "with" and end == words.size)
    if found is some(goods) and not is_bystander { all = all.with_also(goods) }
    at = max(end, at + 1)
  }

  all
}

const openers = Phrases(["unfortunately|sadly|annoyingly|upon|having|disappointed|unhappy|thought"])
const subjects = Phrases(["it|they|the|my|there"])
const leading_on = Phrases(["for|in|on|of|from|to the|my|our|your|a|an|its", "for|of|with"])
const possessives = Phrases(["its|their"])

// All that's named straight after them, as in "the wrong lamp" and "a crack in the shade". Unless
// they `need_a_noun`, a bare word is no name, as "badly" isn't in "It leaks badly".
pub fn goods_after(words: [Word], need_a_noun: Bool = true) -> Goods {
  var all = Goods {}, at = 0
  loop {
    (found, end) = goods_at(words, possessives.skip(words, at))
    if found is some(goods) and (need_a_noun or at > 0 or determiners.begins(words)) {
      all = all.with_also(goods)
    }

    if not leading_on.is_at(words, end) or (words[end].text == "for" and found is not none) {
      return all
    }

    at = end + 1
  }
}

pub fn Goods.with_also(take self, other: Goods) -> Goods {
  Goods { name: if @name.is_empty() { other.name } else { @name }, things: @things + other.things }
}

// Whether they have a name in common.
pub fn Goods.could_be(self, other: Goods) -> Bool {
  @things.any(mine => other.things.any(theirs => mine.could_be(theirs)))
}

// "The handle" is within "the handle of the jug", but "the handle of the teapot" isn't.
pub fn Goods.is_within(self, other: Goods) -> Bool {
  @things.all(mine => other.things.any(theirs => mine.could_be(theirs)))
}

// The goods, if these words are their name and nothing more.
pub fn only_goods(words: [Word]) -> Goods? {
  (goods, end) = goods_at(words, 0)
  if determiners.begins(words) and end == words.size and goods?.things[0].noun is not none {
    goods
  } else {
    none
  }
}

const buying = Phrases(["ordered|bought|purchased|received|returned|about|regarding", "sent back"])

const coming = Phrases([
  "the|my|our ... arrived|came|ordered|bought|received",
  "the ... is|was|are|were|has|have",
])

// What a later "it" would be, after "I bought a lamp" or "The lamp came today".
pub fn goods_introduced(words: [Word]) -> Goods? {
  if not coming.begins(words)
      and buying.first_in(words) is some(verb)
      and goods_at(words, verb.to).0 is some(goods) {
    return if is_merchandise(goods) { goods } else { none }
  }

  goods = try (if coming.begins(words) { goods_at(words, 0).0 } else { only_goods(words) })
  if is_merchandise(goods) { goods } else { none }
}

const not_merchandise = topics_of(words_of("""
  reply response email message letter call confirmation notification text word sale train bus flight
  birthday wedding party number code link password information attachment website opportunity
  invoice receipt payment tracking discount warranty contact apology explanation luck courage label
  range batch supplier system date update form paypal address manager colleague
  """))

// A late reply isn't a late order, and nor is a missing receipt.
pub fn is_merchandise(goods: Goods) -> Bool {
  noun = goods.things.first()?.noun else return true
  not not_merchandise.has(noun)
}
