// Reads how much of a list a clause speaks of, and what a list's heading asks.
import ../../text/phrases { Phrases }
import ../../text/words { Word }
import ../helping_verbs { auxiliary }
import ../topics { Topic, topic_at, topics_of }
import ../values { is_inside, times_in }

// In order, as in "everything", "both", "them", "the rest", "the other", "it", "one" and "one of
// them".
pub type Extent = whole | pair | plural | rest | other | single | one | part

const count = "two|three|four|five|six|N"

const parts = Phrases([
  "one|some|part|half|most|either|first|second|last|{count} of them|these|those|your",
  "one|some|either|first|second|last|{count} of the two|three|items",
  "all {count}",
  "not ... both|all|everything",
])

const denied_pairs = Phrases(["not ... either"])
const rests = Phrases(["the rest|others|remainder|remaining", "everything else", "the other ones"])
const others = Phrases(["the other"])

const wholes = Phrases([
  "everything",
  "them|they|it [{auxiliary}] all",
  "all|each [of] them|these|those",
  "your|the|all items|goods|orders",
  "the whole|entire order|lot|list",
])

const pairs = Phrases(["both|neither"])
const objects = Phrases(["them"])
const singulars = Phrases(["it"])
const plurals = Phrases(["they|these|those"])
const ones = Phrases(["one|some|either|item|two|three", "the first|second|third|last"])
const false_ones = Phrases(["one|some of my|our", "the first|second class"])

// It's none if the clause doesn't say. "They" may be people, so it gives way to an "it".
pub fn extent_of(words: [Word]) -> Extent? {
  if denied_pairs.is_in(words) { return Extent.pair }
  if parts.is_in(words) { return Extent.part }
  if rests.is_in(words) { return Extent.rest }
  if others.is_in(words) { return Extent.other }
  if pairs.is_in(words) { return Extent.pair }
  if wholes.is_in(words) { return Extent.whole }
  if objects.is_in(words) { return Extent.plural }
  if singulars.is_in(words) { return Extent.single }
  if plurals.is_in(words) { return Extent.plural }
  is_one = ones.all_in(words).any(it => {
    not (false_ones.is_at(words, it.from) or is_inside(times_in(words), it.to - 1))
  })

  if is_one { Extent.one } else { none }
}

// What it says "both" of, such as the colours in "both colours".
pub fn pair_named(words: [Word]) -> Topic? {
  name = try pairs.first_in(words)?.to
  plurals_in(words[name..min(name + 1, words.size)]).first()
}

// Whether it has a word such as "them" or "both".
pub fn speaks_of_several(words: [Word]) -> Bool {
  extent_of(words) is some(:whole | :pair | :plural)
}

// What a heading asks for, and its `name` for the list, such as "details" in "Please update my
// details:"
pub data Gist { topics: List<Topic>, name: Text? }

const prepositions = Phrases(["to|for|by|on|in|with|from|as|at"])

pub fn gist_of(heading: [Word]) -> Gist {
  places = List.filled_by(heading.size, at => at).filter(at => topic_at(heading, at).0 is not none)
  first = places.first() else return Gist { topics: [], name: none }
  end = first + prepositions.before(heading[first..]).size
  name = places.last_where(at => {
    at < end
      and topic_at(heading, at).0 is some(:word(_))
      and (at > first or is_plural(heading[at]))
  })

  Gist { topics: topics_of(heading), name: name.map(at => heading[at].text) }
}

fn is_plural(word: Word) -> Bool { word.text.ends_with("s") and not word.text.ends_with("ss") }

// The topics that a "them" could stand for.
pub fn plurals_in(words: [Word]) -> List<Topic> { topics_of(words.filter(is_plural)) }

// These only say how a job was done, or to how much of the list.
const asides = Phrases([
  "everything|goods|whole|entire|lot|list|others|remainder",
  "in|a full",
  "as requested|promised",
  "by email",
  "first|second class",
  "to your card|account|email|address",
  "issue|issued|process|processed|arrange|arranged|today",
])

// What a clause brings up besides the heading's own topics and the post.
pub fn Gist.topics_besides(self, words: [Word]) -> List<Topic> {
  left_out = asides.all_in(words)
  kept = List.filled_by(words.size, at => at).filter(at => not is_inside(left_out, at))
  topics_of(kept.map(at => words[at]))
    .filter(it => not (@topics.has(it) or it is :subject(:arrival | :dispatch)))
}
