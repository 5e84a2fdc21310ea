// Finds the things that a request lists, as in "Please refund the lamp and the postage". Each has
// its own "the", "a", "my" or the like, or is one word, so "the salt and pepper mill" is no list.
import ../../text/phrases { Match, Phrases }
import ../../text/words { Word, word_set, wording }
import ../goods/things { determiners, ends_name }
import ../helping_verbs { auxiliaries, auxiliary }
import ../topics { colours, topic_at }
import ../values { is_inside, times_in, weekday, weekdays }

// One name, and perhaps its owner's, as in "the size" of "the dress".
data Name { head: Match, owner: Match? }

fn Name.whole(self) -> Match { Match { from: @head.from, to: (@owner else @head).to } }

const ands = Phrases(["[,] and|&|plus [also]", "[,] as well as", "[,] along with"])

const before_subjects =
  Phrases(["{auxiliary}|not|when|where|why|if|whether|that|much|long|confirm"])

// Where each thing is named in the request's first list, if it has one.
pub fn list_in(request: [Word]) -> List<Match> {
  words = request[..end_of_asking(request)]
  names = names_in(words)
  for second in 1..names.size {
    list = list_from(words, first_of(words, names[..second], names[second]), names[second..])
    [first, .., last] = list else continue

    // In "Please refund the lamp, and the chair is broken too", the chair starts a clause.
    if auxiliaries.is_at(words, last.whole().to)
        and not before_subjects.is_at(words, first.head.from - 1) {
      continue
    }

    return without_predicate(words, own_words(words, list))
  }

  []
}

// Where each is named in a list with no "the" at all, such as "on Saturday and Sunday" or "lids and
// handles".
pub fn bare_list_in(request: [Word]) -> List<Match> {
  if not ands.is_in(request) { return [] }
  words = without_remarks(request)
  listed_days = joined(words, days.all_in(words), day_joints)
  if not listed_days.is_empty() { return listed_days }
  list = joined(words, plain_names_in(words), bare_joints)
  [first, .., last] = list else return []

  // It's a verb in "wash and dry it", and starts a clause in "Sam and Jo are away".
  goes_on = objects.is_at(words, last.to)
    or determiners.is_at(words, last.to)
    or plain_name_at(words, last.to) is not none
    or (auxiliaries.is_at(words, last.to)
      and not (before_subjects.is_at(words, first.from - 1) or words[first.from - 1].text == "how"))
  if goes_on { [] } else { list }
}

const remarks =
  Phrases([",|-|;|( it|they|i|we|the|my|this", "it|they is|are|was|were|came|arrived"])

// Nothing is listed in "Can I return it, it's old and broken?"
pub fn without_remarks(request: [Word]) -> [Word] {
  words = request[..end_of_asking(request)]
  remark = remarks.all_in(words).first_where(it => {
    it.from > 0 and not before_subjects.is_at(words, it.from - 1)
  })

  words[..(remark?.from else words.size)]
}

pub const days = Phrases(["{weekday}|{weekdays}|today|tomorrow", "bank|public holiday|holidays"])

const day_joints = Phrases([
  "[morning|afternoon|evening] [,] and|& [on] [this|next]",
  "[morning|afternoon|evening] ,",
])

const bare_joints = Phrases(["[,] and|& [to|in]", ","])

// The first row of these names that has only joints between them, as far as its "and".
fn joined(words: [Word], names: [Match], joints: Phrases) -> List<Match> {
  var list = List<Match>(), size = 0
  for name in names {
    between = words[(list.last()?.to else 0)..name.from]
    is_new = list.all(it => wording(words[it.from..it.to]) != wording(words[name.from..name.to]))
    if not (is_new and joints.end_from(between, 0) == between.size) {
      if size > 0 { break }
      list.clear()
    }

    list.push(name)
    if list.size > 1 and ands.is_in(between) { size = list.size }
  }

  list[..size].list()
}

fn plain_names_in(words: [Word]) -> List<Match> {
  taken = names_in(words).map(name => name.whole()) + days.all_in(words)
  var names = List<Match>()
  for at in 1..words.size {
    if at < (names.last()?.to else 0) or is_inside(taken, at) { continue }
    if plain_name_at(words, at) is some(name) { names.push(name) }
  }

  names
}

// One word, or a name with capitals such as "New Zealand".
fn plain_name_at(words: [Word], from: Int) -> Match? {
  rest = words[from..]
  size = rest.find_where(it => it.capitals != 1 or it.text.size == 1 or is_a_shade(it.text))
    else rest.size
  if size > 0 { return Match { from, to: from + size } }
  if from < words.size and is_a_noun(words, from) { Match { from, to: from + 1 } } else { none }
}

const asides = Phrases(["as|because|since|between", "which|that|who is|are|was|were|has|have|came"])

// No list after this is asked about, as in "the difference between the lamp and the chair".
fn end_of_asking(words: [Word]) -> Int {
  joints = ands.all_in(words)
  asides.all_in(words).first_where(it => it.from > 0 and not is_inside(joints, it.from))?.from
    else words.size
}

// The names that commas join to the first, as far as an "and", and any that follow straight on.
fn list_from(words: [Word], first: Name, rest: [Name]) -> List<Name> {
  var list = [first].list(), size = 0
  for name in rest {
    between = words[list[list.size - 1].whole().to..name.head.from]
    is_after_and = ands.ends(between)
    if not (is_after_and or between.last()?.text == ",")
        or auxiliaries.is_in(between)
        or (size > 0 and between.size > 1 and not ands.begins(between)) {
      break
    }

    list.push(name)
    if is_after_and { size = list.size }
  }

  // "My order" only sums up the rest of "my order, the lamp and the chair".
  is_heading = size > 2 and words[first.head.from..first.head.to].all(word => not is_a_topic(word))
  list[(if is_heading { 1 } else { 0 })..size].list()
}

table kind_of(determiner: Str) -> Str {
  "the" or "this" or "that" or "these" or "those" => "the"
  "my" or "our" or "your" or "his" or "her" or "their" => "my"
  else => "a"
}

fn open_alike(words: [Word], a: Match, b: Match) -> Bool {
  kind_of(words[a.from].text) == kind_of(words[b.from].text)
}

// That's the lamp in "the lamp from my order and the postage".
fn first_of(words: [Word], earlier: [Name], second: Name) -> Name {
  earlier.last_where(it => {
    open_alike(words, it.head, second.head) or open_alike(words, it.owner else it.head, second.head)
  }) else earlier[earlier.size - 1]
}

// What stands at one end is shared, as in "the price of the lamp and the chair" and "the size and
// the colour of the dress".
fn own_words(words: [Word], list: [Name]) -> List<Match> {
  if list.all(name => name.owner is not none) { return list.map(name => name.whole()) }
  List.filled_by(list.size, i => match list[i].owner {
    some(owner) if i == 0 and open_alike(words, owner, list[1].head) => owner
    some(_) if i == list.size - 1 => list[i].head
    else => list[i].whole()
  })
}

// As in "Are the lamp and the chair waterproof?", where nothing marks the end of the last name.
pub fn opens_question(words: [Word], list: [Match]) -> Bool {
  list.first() is some(first)
    and auxiliaries.is_at(words, first.from - 1)
    and not owners.ends(words[..first.from])
}

const owners = Phrases(["i|we|you|it|they|to [also|still|please] have|has|do"])

pub const predicates = Phrases([
  "dishwasher|microwave|oven|machine|solid|real|safe|suitable|compatible|weigh|measure|fit|match|work",
])

const complete_questions = Phrases(["much|where|what is|are|was|were"])

fn without_predicate(words: [Word], take list: List<Match>) -> List<Match> {
  if not opens_question(words, list) or complete_questions.ends(words[..list[0].from]) {
    return list
  }

  edit last = list[list.size - 1]
  noun_end = min(determiners.skip(words, last.from) + 1, last.to)
  if predicates.first_in(words[noun_end..last.to]) is some(predicate) {
    last.to = noun_end + predicate.from
  } else if words[last.to..].all(word => word.is_sign()) {
    last.to = max(noun_end, last.to - 1)
  }

  list
}

const owning = Phrases(["of|for|on"])

fn names_in(words: [Word]) -> List<Name> {
  var names = List<Name>(), at = 0
  while at < words.size {
    head = name_at(words, at) else bare_name_at(words, at, names.last()) else {
      at += 1
      continue
    }

    owner = if owning.is_at(words, head.to) { name_at(words, head.to + 1) } else { none }
    names.push(Name { head, owner })
    at = (owner else head).to
  }

  names
}

const objects = Phrases(["it|them|me|us"])

// These are only half of a set phrase, such as "postage and packing" or "nice and soft".
pub const halves = word_set("packing packaging handling conditions nice lovely")

// As "chair" is in "the lamp and chair", where it shares the "the" of the name before it.
fn bare_name_at(words: [Word], at: Int, before: Name?) -> Match? {
  first = try before?.whole()
  is_joined = first.to == at - 1 and words[at - 1].text is "and" | "&" | ","
  if not (is_joined and words[at].capitals == 0 and is_a_noun(words, at)) { return none }

  // It's a verb in "the lamp and engrave it", and a quality in "Is the lamp safe and waterproof?"
  is_verb = objects.is_at(words, at + 1) or determiners.is_at(words, at + 1)
  is_quality = auxiliaries.is_at(words, first.from - 1) and first.to - first.from > 2
  goes_on = at + 1 < words.size and is_a_topic(words[at + 1]) and is_in_name(words, at + 1)
  if is_verb or is_quality or goes_on { none } else { Match { from: at, to: at + 1 } }
}

const other_shades = word_set("""
  turquoise maroon burgundy ivory tan mustard lilac violet indigo charcoal khaki olive coral bronze
  """)

pub fn is_a_shade(word: Str) -> Bool { colours.has(word) or other_shades.has(word) }

fn is_a_noun(words: [Word], at: Int) -> Bool {
  word = words[at].text
  is_a_topic(words[at])
    and is_in_name(words, at)
    and not (word.ends_with("ly") or halves.has(word) or is_a_shade(word))
}

const possessives = Phrases(["his|her"])
const longest_name = 6

// These are no topics, but go on with a name, as in "the delivery date" and "the blue one".
const plain_nouns = word_set("date time day one ones order")

pub fn name_at(words: [Word], from: Int) -> Match? {
  start = possessives.end_from(words, from) else determiners.skip(words, from)
  if start == from { return none }
  ahead = words[start..min(start + longest_name, words.size)]
  name = ahead[..(times_in(ahead).first_where(it => it.from > 0)?.from else ahead.size)]
  var size = 0
  while size < name.size {
    word = name[size]
    if not (is_in_name(name, size, is_opening: size == 0) or joins_words(name, size)) { break }
    is_filler = not (is_a_topic(word) or word.is_sign() or word.is_number() or word.text == "and")
    if is_filler and not plain_nouns.has(word.text) and name[..size].any(is_a_topic) { break }
    size += 1
  }

  if size == 0 { return none }

  // A number counts "2 mugs", but not "14 Mill Lane".
  is_a_label =
    words[from].is_number() and words[from].text != "1" and not name[size - 1].text.ends_with("s")
  if is_a_label { none } else { Match { from, to: start + size } }
}

// As the "and" does in "the salt and pepper mill", though not in "the lamp and post it".
fn joins_words(name: [Word], at: Int) -> Bool {
  at == 1
    and name[at].text == "and"
    and name.size > 3
    and [0, 2, 3].all(i => is_in_name(name, i) and is_a_topic(name[i]))
}

const jobs_as_nouns =
  word_set("refund refunds return returns exchange repair cancellation guarantee coupon")

// Unlike a thing that a job is done to, this may be a job, as in "a refund and a returns label".
pub fn is_in_name(words: [Word], at: Int, is_opening: Bool = false) -> Bool {
  jobs_as_nouns.has(words[at].text) or not ends_name(words, at, is_opening)
}

pub fn is_a_topic(word: Word) -> Bool { topic_at([word], 0).0 is not none }
