// Finds the items of a bulleted list that a statement names.
import ../../email/request { Bullet, Request }
import ../../english/goods/things { determiners }
import ../../english/lists/bullet_extents { Extent, plurals_in }
import ../../english/requests/needs { names_need }
import ../../english/topics { Topic, topics_of }
import ../../english/values { amounts_in, is_inside }
import ../../reply/statement { Statement }
import ../../text/words { Word }
import ../relevance { is_about_post, shared_topics }

// What picks out the item that's at `i` among the requests.
pub type BulletName {
  i: Int,
  terms: List<Topic>,
  // Those after a colon only count all together, so "Hi Jo" doesn't name "Name: Jo Brown".
  value: List<Topic>,
  // Whether only a number tells it from another item.
  is_numbered: Bool,
  // Whether it's the only item that needs a date, or the only one that needs an amount or the like.
  has_own_need: Bool,
}

pub fn names_of(requests: [Request], items: [Int]) -> List<BulletName> {
  bullets = items.filter_map(i => requests[i].bullet)
  topics = bullets.map(it => topics_of(it.words))
  List.filled_by(items.size, at => {
    (bullet, need) = (bullets[at], requests[items[at]].need)
    is_numbered = topics.count(it => it == topics[at]) > 1
    colon = bullet.words.find_where(word => word.text == ":") else bullet.words.size
    BulletName {
      i: items[at],
      terms: terms_of(bullet, bullet.words[..colon], is_numbered),
      value: terms_of(bullet, bullet.words[colon..], is_numbered),
      is_numbered,
      has_own_need: need.is_a_value() and items.count(i => requests[i].need == need) == 1,
    }
  })
}

// A short number is only a quantity, unless the item `is_numbered`.
fn terms_of(bullet: Bullet, words: [Word], is_numbered: Bool) -> List<Topic> {
  topics = topics_of(words).filter(it => bullet.gist?.topics.has(it) != true)
  least_digits = if is_numbered { 1 } else { 3 }
  numbers = words.filter(word => word.digit_count() >= least_digits).map(as_written)
  terms = topics.filter(it => not is_about_post(it)) + numbers
  if not terms.is_empty() { return terms }

  // As in "the postage" and "the price".
  topics + words[determiners.skip(words, 0)..].filter(word => not word.is_sign()).map(as_written)
}

fn as_written(word: Word) -> Topic { :word(word.text) }

pub data BulletListNaming {
  named: List<Int>,
  // Those of the named that only a number tells apart, which linking by topics can't.
  by_number: List<Int>,
  // All that it has a word of, as "the lamp" has of a desk lamp and a floor lamp.
  among: List<Int>,
  // Whether that word is for them all, as "the lamps" is, or for one of them.
  extent: Extent?,
}

pub fn naming_in(
  requests: [Request],
  names: [BulletName],
  statement: Statement,
) -> BulletListNaming {
  words = statement.words
  amounts = amounts_in(words)
  written = List
    .filled_by(words.size, at => at)
    .filter(at => not is_inside(amounts, at))
    .map(at => as_written(words[at]))
  var named = List<BulletName>(), among = List<Int>(), terms = List<Topic>()
  for name in names {
    request = requests[name.i]
    told = shared_topics(request, statement)
    shared = name.terms.filter(it => told.has(it) or written.has(it))
      + (if name.value.all(it => told.has(it) or written.has(it)) { name.value } else { [] })
    has_its_value = name.has_own_need
      and (statement.value_for(request) is not none or names_need(words, request.need))
    if shared.is_empty() and not has_its_value { continue }
    among.push(name.i)
    terms.extend(shared)
    if has_its_value
        or (name.terms + name.value).all(it => shared.has(it))
        or names.count(other => shared.all(it => other.terms.has(it) or other.value.has(it))) == 1 {
      named.push(name)
    }
  }

  BulletListNaming {
    named: named.map(it => it.i),
    by_number: named.filter(it => it.is_numbered).map(it => it.i),
    among,
    extent: if among.is_empty() {
      none
    } else if plurals_in(words).any(it => terms.has(it)) {
      Extent.whole
    } else {
      Extent.one
    },
  }
}
