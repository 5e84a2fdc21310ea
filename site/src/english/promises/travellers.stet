// Finds what a promise says is on its way, such as the refund in "when the refund will arrive".
import ../../text/phrases { Phrases }
import ../../text/words { Word, words_of }
import ../goods/things { determiners }
import ../topics { Topic, topic_at, topics_of }

// This stands for "your order" and "the parcel", which are no topics.
pub const the_order = Topic.word("order")

const openers = Phrases(["when|if|whether|where|why", "how long|soon"])
const orders = Phrases(["order|parcel|package|delivery"])
const asides = Phrases(["for|on|of|from|with your|the order|parcel|package"])
const stand_ins = Phrases(["it|they|them|both|everything"])

const owned = Phrases([
  "arrival|delivery|dispatch [date|time] of|for the|your",
  "send|post|ship|dispatch|deliver|receive the|your",
])

// These don't say what's on its way.
const bystanders = topics_of(words_of("""
  deliver send driver van supplier warehouse depot workshop royal mail funds payment
  """))

// The topics of whatever its words about the post are said of. There are none if that could be
// anything.
pub fn travellers_in(words: [Word]) -> List<Topic> {
  named = subjects_of_post(words)
  if named.is_empty() and is_only_of_refund(words) { [:subject(:refund)] } else { named }
}

// As "I'll chase the refund and see when it will arrive" is, but not with its halves swapped.
fn is_only_of_refund(words: [Word]) -> Bool {
  before_and = words[..(words.find_where(word => word.text == "and") else words.size)]
  topics_of(before_and).has(:subject(:refund))
    and not words.any(word => word.text is "courier" | "carrier")
    and not names_order(words)
}

fn subjects_of_post(words: [Word]) -> List<Topic> {
  cuts = [0] + openers.all_in(words).map(it => it.from) + [words.size]
  parts = List.filled_by(cuts.size - 1, i => words[cuts[i]..cuts[i + 1]].list())
  var travellers = List<Topic>()
  for i, part in parts {
    post = first_post_word(part) else continue

    // In "I'll ask the courier when the refund will arrive", the courier is only who's asked.
    if i == 0 and parts[1..].any(it => first_post_word(it) is not none) and not has_and(part) {
      continue
    }

    name = if owned.first_in(part) is some(owner) {
      part[owner.to..]
    } else if i > 0 and not stand_ins.is_in(part) {
      part[..max(post, orders.first_in(part)?.to else 0)]
    } else if i == 0 and part[post].text == "arrival" {
      part[(determiners.all_in(part[..post]).last()?.from else post)..post]
    } else {
      return []
    }

    named = topics_in(name)
    if named.is_empty() { return [] }
    travellers.append(named)
  }

  travellers
}

fn has_and(words: [Word]) -> Bool { words.any(word => word.text == "and") }

fn first_post_word(words: [Word]) -> Int? {
  for at in 0..words.size {
    if topic_at(words, at).0 is some(:subject(:arrival | :dispatch)) { return at }
  }

  none
}

// Only the refund is on its way in "the refund for the lamp".
fn topics_in(name: [Word]) -> List<Topic> {
  named = topics_of(name).filter(topic => not bystanders.has(topic))
  if named.first() == :subject(:refund) and not has_and(name) { return [:subject(:refund)] }
  if names_order(name) { named + [the_order] } else { named }
}

fn names_order(words: [Word]) -> Bool {
  orders.all_in(words).any(it => not asides.is_at(words, it.from - 2))
}
