// Tells the things in a request's list apart, and finds where a reply names each.
import ../../email/need { Need }
import ../../text/phrases { Match, Phrases }
import ../../text/words { Word, span_of, word_set }
import ../dates/legs { Leg, asks_both_legs }
import ../goods/dimensions { Dimension, dimensions_named }
import ../goods/things { Thing, determiners, thing_at }
import ../topics { Topic, stem, topic_at }
import ../values { weekday }
import ./inline_lists { bare_list_in, days, is_a_topic, is_in_name, list_in, opens_question }
import ./inline_qualities { qualities_in }

// A `bare` name has no "the", as in "lids and handles". "When will it ship and arrive?" lists the
// two legs of a journey, and no things.
pub type Sort = thing | bare | day | quality | measure(Dimension) | leg(Leg)

pub data Listed {
  // As the customer wrote it.
  text: Text,
  sort: Sort = :thing,
  terms: List<Topic> = [],
  // The terms that pick it out. That's its noun, or if another has the same, what tells them apart.
  keys: List<Topic> = [],
  // The thing that it names, if that's plain.
  thing: Thing? = none,
}

const both_legs: List<Listed> = [
  Listed { text: "shipping", sort: :leg(:leaving) },
  Listed { text: "arriving", sort: :leg(:arriving) },
]

const owning = Phrases(["of|for|on"])

const plurals = Phrases(["they|them|both"])
const buying = Phrases(["ordered|bought|purchased"])

// `before` is the sentence that a "they" points back to, if that says what was bought.
pub fn listed_in(email: Str, words: [Word], before: [Word], need: Need) -> List<Listed> {
  list = list_in(words)
  if need == :when and asks_both_legs(words) and list.all(it => words[it.to - 1].text == "date") {
    return both_legs
  }

  if list.is_empty() and plurals.is_in(words) and buying.first_in(before) is some(bought) {
    return things_in(email, before[bought.to..], list_in(before[bought.to..]))
  }

  bare = if list.is_empty() { bare_list_in(words) } else { [] }
  if need is :figure | :detail and measures_in(email, words, list + bare) is some(measures) {
    return measures
  }

  if not list.is_empty() { return things_in(email, words, list) }
  is_of_days = not bare.is_empty() and bare.all(it => days.is_at(words, it.from))
  qualities = if need == :yes_or_no and not is_of_days { qualities_in(words) } else { [] }
  if not qualities.is_empty() { return qualities_of(email, words, qualities) }
  sort: Sort = if is_of_days { :day } else { :bare }
  things_in(email, words, bare).map(it => Listed { ..it, sort, thing: none })
}

// It's none unless each is another measurement of one thing.
fn measures_in(email: Str, words: [Word], list: [Match]) -> List<Listed>? {
  measures = list.filter_map(it => dimensions_named(words[it.to - 1..it.to]).first())
  if list.is_empty()
      or measures.size < list.size
      or measures.any(it => measures.count(other => other == it) > 1) {
    return none
  }

  listed = things_in(email, words, list)
  List.filled_by(listed.size, i => Listed { ..listed[i], sort: :measure(measures[i]) })
}

// These are shared by many qualities, so "safe for children" doesn't name "dishwasher safe".
const quality_endings = word_set("safe proof resistant friendly free suitable made solid real")

// Any word of its own picks out a quality, as "dishwasher" does in "It can go in the dishwasher".
fn qualities_of(email: Str, words: [Word], list: [Match]) -> List<Listed> {
  listed = things_in(email, words, list)
  telling = list.map(it => {
    terms_of(
      words[it.from..it.to].filter(word => is_a_topic(word) and not quality_endings.has(word.text))
    )
  })

  List.filled_by(listed.size, i => {
    own = telling[i].filter(term => telling.count(terms => terms.has(term)) == 1)
    keys = if own.is_empty() { listed[i].keys } else { own }
    Listed { ..listed[i], sort: :quality, keys, thing: none }
  })
}

fn things_in(email: Str, words: [Word], list: [Match]) -> List<Listed> {
  names = list.map(it => words[it.from..it.to].list())
  List.filled_by(names.size, i => {
    name = names[i]

    // Any word may be the noun in "Are the rug and the chair sturdy enough?"
    is_unsure = i == names.size - 1 and opens_question(words, list)
    Listed {
      text: span_of(name).on_one_line(email),
      terms: terms_of(name),
      keys: keys_of(name, names[..i] + names[i + 1..], is_unsure),
      thing: if is_unsure or owning.is_in(name) { none } else { thing_at(name, 0).0 },
    }
  })
}

fn keys_of(name: [Word], others: [List<Word>], is_unsure: Bool) -> List<Topic> {
  nouns = nouns_of(name)

  // "The red one" is a mug too, beside "the blue mug".
  taken =
    others.flat_map(other => nouns_of(other) + (if is_a_stand_in(other) { nouns } else { [] }))
  own_nouns = nouns.filter(noun => not taken.has(noun))
  if not own_nouns.is_empty() and not is_unsure { return own_nouns }
  own_terms = terms_of(name)
    .filter(term => not taken.has(term) and not others.any(other => terms_of(other).has(term)))
  if own_terms.is_empty() { nouns } else { own_terms }
}

fn is_a_stand_in(name: [Word]) -> Bool { name.last()?.text is some("one" | "ones") }

// There are two in "the size of the dress".
fn nouns_of(name: [Word]) -> List<Topic> {
  name.split_where(word => word.text is "of" | "for" | "on").filter_map(part => {
    noun = part.find_last_where(is_a_topic) else try part.find_last_where(it => not it.is_number())
    terms_at(part, noun).first()
  })
}

fn terms_of(name: [Word]) -> List<Topic> {
  List
    .filled_by(name.size, at => at)
    .filter(at => not (name[at].is_sign() or owning.is_at(name, at) or is_an_article(name, at)))
    .flat_map(at => terms_at(name, at))
}

fn is_an_article(words: [Word], at: Int) -> Bool {
  determiners.is_at(words, at) and not words[at].is_number()
}

const postage = word_set("postage shipping delivery")

table in_full(word: Str) -> Str {
  "mon"                      => "monday"
  "tue" or "tues"            => "tuesday"
  "wed"                      => "wednesday"
  "thu" or "thur" or "thurs" => "thursday"
  "fri"                      => "friday"
  "sat"                      => "saturday"
  "sun"                      => "sunday"
  else                       => word
}

const week: List<Text> = [
  "monday", "tuesday", "wednesday", "thursday", "friday", "saturday", "sunday",
]

const day_ranges = Phrases(["{weekday} to|until|through|- {weekday}"])

// Whether a range such as "Friday to Sunday" takes in this day.
pub fn Listed.is_in_range(self, words: [Word]) -> Bool {
  day = week.find_where(it => @keys.has(:word(it))) else return false
  day_ranges.all_in(words).any(range => {
    [from, to] = [range.from, range.to - 1].filter_map(at => week.find(in_full(words[at].text)))
      else panic("a range has a day at each end")
    (day - from).floor_mod(7) <= (to - from).floor_mod(7)
  })
}

// A word's subject, if it has one, and then its stem. "I've sent it" doesn't name the postage.
fn terms_at(words: [Word], at: Int) -> List<Topic> {
  word = words[at]
  plain = Topic.word(stem(in_full(word.text)))
  if postage.has(word.text) { return [:subject(:dispatch), plain] }
  match topic_at(words, if word.text == "new" { max(0, at - 1) } else { at }).0 {
    some(:subject(subject)) if subject is not (:arrival | :dispatch) => [:subject(subject), plain]
    else => [plain]
  }
}

// A name in the reply. `thing` is its position in the list, and is none if it only has a word in
// common with a listed thing, as "the lamp shade" has with "the lamp".
pub data InlineListNaming { place: Match, thing: Int? }

// `runs` are those of the same words, and `asked` has the request's topics.
pub fn namings_in(
  words: [Word],
  runs: [Run],
  listed: [Listed],
  asked: [Topic],
) -> List<InlineListNaming> {
  var namings = List<InlineListNaming>()
  for run in runs {
    place = run.place
    terms = run.terms
    if not listed.any(it => it.keys.any(key => terms.has(key))) { continue }
    best = List
        .filled_by(listed.size, i => i)
        .filter(i => listed[i].keys.any(key => terms.has(key)))
        .max_by(i => {
          last_key = terms.find_last_where(term => listed[i].keys.has(term)) else 0
          (terms.count(term => listed[i].terms.has(term)), last_key)
        })
      else continue
    if is_described(words, place, listed[best]) or is_an_owner(words, place, namings.last()) {
      continue
    }

    is_hers = not is_another(words, place, listed[best], asked)
    namings.push(InlineListNaming { place, thing: if is_hers { best } else { none } })
  }

  namings
}

// A row of words that could be a name, or any other word by itself.
pub data Run { place: Match, terms: List<Topic> }

pub fn runs_in(words: [Word]) -> List<Run> {
  var runs = List<Run>(), at = 0
  while at < words.size {
    from = at
    while at < words.size and is_in_name(words, at, is_opening: at == from) {
      // "Saturday/Sunday" is two names.
      if at > from and days.is_at(words, at) and days.is_at(words, at - 1) { break }
      at += 1
    }

    at = max(at, from + 1)
    terms = List.filled_by(at - from, i => from + i).flat_map(i => terms_at(words, i))
    runs.push(Run { place: Match { from, to: at }, terms })
  }

  runs
}

const being = Phrases(["is|are|be"])

// As "sturdy" is in "The rug is sturdy", if that was taken for part of the chair's name.
fn is_described(words: [Word], place: Match, listed: Listed) -> Bool {
  listed.sort == :thing
    and listed.thing is none
    and listed.keys.size > 1
    and being.is_at(words, place.from - 1)
}

// As the lamp is in "the postage on the lamp".
fn is_an_owner(words: [Word], place: Match, before: InlineListNaming?) -> Bool {
  end = before?.place.to else return false
  owning.is_at(words, end) and determiners.skip(words, end + 1) >= place.from
}

fn is_another(words: [Word], place: Match, listed: Listed, asked: [Topic]) -> Bool {
  hers = listed.thing else return false
  run = words[place.from..place.to]

  // The name ends sooner than it seems to in "The lamp weighs 2 kg" and "The lamp looks fine".
  noun = run.find_last_where(word => terms_at([word], 0).any(term => listed.terms.has(term)))
    else return false
  if run[noun + 1..].any(word => {
    word.is_number() or word.text.ends_with("s") or asked.has(:word(stem(word.text)))
  }) {
    return false
  }

  determiners.is_at(words, place.from - 1)
    and thing_at(words[..place.to], place.from - 1).0 is some(told)
    and not (hers.could_be(told) or hers.qualities.any(quality => told.noun == quality))
}
