// Reads which goods a question is about, and which goods a clause tells of.
import ../../text/phrases { Phrases }
import ../../text/words { Word, words_of }
import ../helping_verbs { auxiliary }
import ../topics { Topic, topics_of }
import ./things { Thing, determiners, thing_at, things_at }

// Each is followed by the name of what's asked about.
const asking = Phrases(["{auxiliary}|if|whether the|my|our|your|this|that|these|those"])
const asking_for_stock = Phrases(["you [still|also] have|sell|stock|got", "is|are there"])
const bringing_up = Phrases(["ordered|bought|like|love|saw|about the|a|an|your", "interested in"])
const pronouns = Phrases(["it|they|them|yours"])
const asking_of_it = Phrases(["{auxiliary}|if|whether|have it|they|them"])

// With one of these after it, a name hasn't run on into what's asked.
const predicates = Phrases(["{auxiliary}|be|available", "[back] in stock"])

// Each thing that the question's subject could be. Nothing marks the end of the name in "Is the
// desk lamp dimmable?", so that could be a desk or a desk lamp.
pub fn goods_asked_about(words: [Word], before: [Word]) -> List<Thing> {
  if start_of_name(words) is some(from) { return readings_at(words, from) }
  if not asking_of_it.is_in(words) { return [] }
  from = start_of_name(before) else bringing_up.first_in(before)?.to else return []
  readings_at(before, from) + things_at(before, from).0
}

fn start_of_name(words: [Word]) -> Int? {
  // As in "Are lamps in stock?"
  if predicates.begins(words)
      and thing_at(words, 1) is (some(thing), end)
      and thing.noun is not none
      and predicates.is_at(words, end) {
    return 1
  }

  asking.first_in(words).map(it => it.from + 1) else {
    from = try asking_for_stock.first_in(words)?.to
    if pronouns.is_at(words, from) { none } else { from }
  }
}

fn readings_at(words: [Word], from: Int) -> List<Thing> {
  end = thing_at(words, from).1
  shortest = if predicates.is_at(words, end) { end } else { from }
  List
    .filled_by(end - shortest + 1, extra => thing_at(words[..shortest + extra], from).0)
    .filter_map(it => if it is some(thing) and is_vague(thing) { Thing { noun: none } } else { it })
}

const having =
  Phrases(["i|we [do] [not] [still|also|now] have|sell|stock [got]", "there is|are [still]"])

const verbs = Phrases(["{auxiliary}|costs|comes|takes|needs", "[back] in stock"])
const quantities = Phrases(["[a|the] plenty|lots|lot|loads|couple|set|pack|box of"])
const owning = Phrases(["for|on"])
const prepositions = Phrases(["of|for|on|in|at|to|with|from|by"])
const asides = Phrases([",|-|(|and|so|if|when|once|as|because"])

// This keeps an endless sentence quick to read.
const words_read = 20

// The goods that are a clause's subject, or that it says the shop has. There are none if it has an
// "it", or anything else that could be the customer's goods, whatever those are.
pub fn goods_told_of(clause: [Word]) -> List<Thing> {
  words = clause[..min(words_read, clause.size)].filter(word => not is_an_adverb(word))
  for at in 0..words.size {
    if pronouns.is_at(words, at) { break }
    (things, end) = match having.end_from(words, at) {
      some(from) => stocked_at(words, quantities.skip(words, from))
      none if could_open_subject(words, at) => subject_at(words, quantities.skip(words, at))
      none => continue
    }

    if things.is_empty() { continue }
    rest = words[end..]
    says_it = has_pronoun(asides.before(rest))
    return if says_it or things.any(is_vague) { [] } else { things }
  }

  []
}

// What an "it" or a "which" stands for, after a clause that had these goods `in_hand`.
pub fn goods_carried_on(clause: [Word], before: [Word], in_hand: [Thing]) -> List<Thing> {
  if clause.first()?.text == "which" and determiners.all_in(before).last() is some(name) {
    return things_at(before, name.from).0
  }

  if has_pronoun(clause) { in_hand.list() } else { [] }
}

// These would pass for part of a name, as in "We have the lamp safely in stock".
fn is_an_adverb(word: Word) -> Bool {
  word.text is "itself" | "themselves" or (word.text.size > 5 and word.text.ends_with("ly"))
}

pub fn has_pronoun(words: [Word]) -> Bool { pronouns.is_in(words) }

fn could_open_subject(words: [Word], at: Int) -> Bool {
  at == 0
    or words[at - 1].text == ","
    or (determiners.is_at(words, at) and not prepositions.is_at(words, at - 1))
}

// "We have blue" names none.
fn stocked_at(words: [Word], from: Int) -> (List<Thing>, Int) {
  (things, end) = things_at(words, from)
  is_a_name = determiners.is_at(words, from) or words[end - 1].text.ends_with("s")
  (if is_a_name { things } else { [] }, end)
}

// The things that are named from here as far as a verb, and where that is.
fn subject_at(words: [Word], start: Int) -> (List<Thing>, Int) {
  var things = List<Thing>(), from = start
  loop {
    (some(thing), end) = owned_thing_at(words, from) else return ([], from)
    if verbs.is_at(words, end) { return (things + [thing], end) }

    // The verb passes for part of the name in "The cake contains nuts".
    for verb in determiners.skip(words, from) + 1..end {
      if determiners.is_at(words, from)
          and words[verb].text.ends_with("s")
          and words.get(verb + 1)?.text != "and" {
        return (things + [owned_thing_at(words[..verb], from).0].filter_map(it => it), verb)
      }
    }

    if words.get(end)?.text is not some("and" | ",") { return ([], end) }
    things.push(thing)
    from = end + 1
  }
}

// "The bulb for the lamp" is the lamp bulb.
fn owned_thing_at(words: [Word], from: Int) -> (Thing?, Int) {
  (some(thing), end) = thing_at(words, from) else return (none, from)
  if not owning.is_at(words, end) { return (thing, end) }
  (owner, owner_end) = thing_at(words, end + 1)
  (Thing { ..thing, qualities: thing.qualities + (owner?.terms() else []) }, owner_end)
}

fn is_vague(thing: Thing) -> Bool {
  thing.is_unnamed() or (thing.noun is some(noun) and vague_nouns.has(noun))
}

// These may stand for any goods, or are the people who sell them, or the day that they're for.
const vague_nouns = topics_of(words_of("""
  product model range design version piece unit batch fabric material finish glaze recipe ingredients
  sale size colour lot loads plenty couple several five six seven eight nine ten dozen left none nothing
  shop store team staff colleague warehouse supplier maker driver
  deadline birthday wedding party
  """))
  + [Topic.word("date")]
