// Works out which things of an inline list, such as "the lamp and the chair", each statement speaks
// for. The list has one card, and whether a statement then answers for its things is left to the
// usual rules.
import ../../answers/jobs_on_other_things { additions }
import ../../email/request { Request }
import ../../english/dates/legs { leg_asked_about, leg_in }
import ../../english/goods/dimensions { dimensions_given, dimensions_named }
import ../../english/goods/things { determiners }
import ../../english/helping_verbs { auxiliaries, auxiliary }
import ../../english/lists/both { pairs }
import ../../english/lists/inline_things { InlineListNaming, Run, namings_in, runs_in }
import ../../english/stance { is_errand }
import ../../english/topics { topic_at, topics_of }
import ../../english/values { amounts_in, figures_in, is_inside }
import ../../reply/statement { Statement, starts_afresh }
import ../../text/phrases { Match, Phrases }
import ../../text/words { Word }
import ../relevance { is_about_post, is_to_the_point }
import ../time/put_off_hours { puts_off_hour }

// For each request and each statement, the positions in the request's list of the things that the
// statement doesn't speak for.
pub fn left_out_by(requests: [Request], statements: [Statement]) -> List<List<List<Int>>> {
  has_a_list = requests.any(request => not request.listed.is_empty())
  runs = if has_a_list { statements.map(it => runs_in(it.words)) } else { [] }
  requests.map(request => {
    first = request.listed.first() else return List.filled(statements.size, List<Int>())
    var covered = match first.sort {
      :thing | :bare | :day | :quality => things_covered(request, statements, runs)
      :measure(_) => statements.map(statement => measures_covered(request, statement))
      :leg(_) => statements.map(statement => legs_covered(request, statement))
    }

    for at in 0..statements.size {
      if puts_off_hour(statements, at) { covered[at] = covered[at - 1] }
    }

    covered.map(things => every_thing(request).filter(it => not things.has(it)))
  })
}

fn every_thing(request: Request) -> List<Int> { List.filled_by(request.listed.size, i => i) }

// A promise is for both legs unless it names one, a date for its own, and a bare time to allow for
// arriving.
fn legs_covered(request: Request, statement: Statement) -> List<Int> {
  is_bare_wait = statement.waited_for is not none and leg_in(statement.words) is none
  named = leg_asked_about(statement.words, true)
  every_thing(request).filter(i => {
    :leg(leg) = request.listed[i].sort else panic("the legs are listed with nothing else")
    (statement.stance == :promises and (named is none or named == leg))
      or (is_bare_wait and leg == :arriving)
      or statement.dates.any(date => date.suits(request) and date.leg == leg)
  })
}

// A promise is for all the measurements unless it names some, and a figure is for its own.
fn measures_covered(request: Request, statement: Statement) -> List<Int> {
  asked = request.listed.filter_map(it => if it.sort is :measure(which) { which } else { none })
  named = dimensions_named(statement.words)
  told = if statement.stance == :promises {
    asked.filter(it => named.is_empty() or named.has(:size) or named.has(it))
  } else {
    dimensions_given(statement.words, asked)
  }

  every_thing(request).filter(i => told.has(asked[i]))
}

// The things that the reply has been speaking of, which a clause that names none goes on about.
data InlineListThread {
  // What "they" would be.
  named: List<Int> = [],
  // What "it" would be.
  last: List<Int>? = none,
  // The same, but passing over an apology, and over an earlier paragraph on another matter.
  in_hand: List<Int>? = none,
  outlasts_paragraph: Bool = false,
}

fn things_covered(request: Request, statements: [Statement], runs: [List<Run>]) -> List<List<Int>> {
  namings = List.filled_by(
    statements.size,
    at => namings_in(statements[at].words, runs[at], request.listed, request.topics),
  )

  var covered = List<List<Int>>(), thread = InlineListThread {}, bare_verdicts = List<Int>()
  for at, statement in statements {
    if starts_afresh(statement) {
      thread = InlineListThread {}
      bare_verdicts.clear()
    } else if statement.lead == :new_paragraph and not thread.outlasts_paragraph {
      thread.in_hand = none
    }

    is_bare = thread.in_hand is none and statement.topics.is_empty() and statement.has_verdict()
    var things = things_spoken_for(request, statement, namings[at], edit thread)
    if at > 0 and statement.lead is :same_sentence | :same_paragraph {
      if is_an_echo(request, statement.words, namings[at]) {
        covered[at - 1] += things_of(namings[at])
      }

      if statement.lead == :same_sentence and namings[at].first()?.place.from == 1 {
        things += subject_cut_off(statements[at - 1].words, namings[at - 1])
      }
    }

    // The yes in "Yes. I've refunded the lamp" is only for the lamp, unless that's done "also".
    if not namings[at].is_empty()
        and statement.stance == :tells
        and is_to_the_point(request, statement) {
      if not additions.is_in(statement.words) {
        for verdict in bare_verdicts { covered[verdict] = things }
      }

      bare_verdicts.clear()
    } else if is_bare and not everything.is_in(statement.words) {
      bare_verdicts.push(at)
    }

    covered.push(things)
  }

  covered
}

fn things_of(namings: [InlineListNaming]) -> List<Int> { namings.filter_map(it => it.thing) }

const apologies = Phrases(["sorry|apologies|apologise|apologize|thanks|thank"])

fn things_spoken_for(
  request: Request,
  statement: Statement,
  namings: [InlineListNaming],
  edit thread: InlineListThread,
) -> List<Int> {
  stretches = stretches_of(request, statement.words, namings)
  telling =
    stretches.filter(it => stretches.size == 1 or tells_what_is_asked(request, statement, it))
  var things = List<Int>()
  for stretch in stretches {
    inside = namings.filter(it => stretch.from <= it.place.from < stretch.to)
    about = subject_of(request, statement, stretch, inside, thread)
    if statement.stance == :promises or telling.is_empty() or telling.has(stretch) {
      things += about
    }

    // After "I've refunded both", the reply is no longer about the one that it last named.
    if inside.is_empty()
        and not (everything.is_in(statement.words) and is_to_the_point(request, statement)) {
      continue
    }

    thread.named += about.filter(it => not thread.named.has(it))
    thread.last = about
    if statement.stance != :courtesy or not apologies.is_in(statement.words) {
      thread.in_hand = about
      thread.outlasts_paragraph = is_to_the_point(request, statement)
    }
  }

  things
}

const everything = Phrases([
  "everything|both|neither",
  "them|they [will|are] all",
  "all [of] them|the|your|these|those|three|four|items",
  "your|the [whole|entire] order|items|goods|pair|set|lot",
])

// The order isn't what's spoken of in "the refund for your order".
const asides = Phrases(["for|on|of|from|with your|the order", "hope everything"])

const every_day = Phrases(["every day", "daily", "all week|weekend", "seven|7 days"])

const only_some = Phrases([
  "one|some|part|half|most of them|these|those|your",
  "one|some {auxiliary}",
  "the first|second [one|item] {auxiliary}",
])

const the_rest = Phrases(["the rest|other|others|remainder|remaining", "everything else"])
const plurals = Phrases(["they|them|these|those"])
const singular = Phrases(["it"])

const including: List<Text> = [
  "including",
  "inclusive of",
  "which includes",
  "as well as",
  "along|together with",
]

const inclusions = Phrases(including)
const it_as_well = Phrases(["it and|plus the|your|a|an", "it along with", "it as well as"])

const postponed = Phrases(["to follow", "following|later"])

const exceptions = Phrases([
  "not|except|excluding|without|before|after|than [for] [the|your|a|an]",
  "apart|separately|ahead|instead from|of [the|your|a|an]",
  "not including|counting [the|your|a|an]",
])

// The things that one stretch of a clause is about. Its own words settle that if they can, and
// otherwise it goes on from the thread.
fn subject_of(
  request: Request,
  statement: Statement,
  stretch: Match,
  namings: [InlineListNaming],
  thread: InlineListThread,
) -> List<Int> {
  words = statement.words[stretch.from..stretch.to]
  all = every_thing(request)

  // "Not the chair" is a no for the chair, but gives it no date or price.
  excepted = namings.filter(it => {
    needs_a_value(request)
      and (exceptions.ends(statement.words[..it.place.from])
        or postponed.is_at(statement.words, it.place.to))
  })

  is_wanted = all.map(thing => not things_of(excepted).has(thing))
  named = (
    things_of(namings) + all.filter(thing => request.listed[thing].is_in_range(words))
  ).filter(thing => is_wanted[thing])
  has_the_rest = the_rest.all_in(words).any(rest => {
    not namings.any(it => it.place.from < stretch.from + rest.to <= it.place.to)
  })

  about = if request.listed[0].sort == :day and every_day.is_in(words) {
    all
  } else if has_the_rest and not (thread.named.is_empty() and named.is_empty()) {
    named + all.filter(it => not thread.named.has(it))
  } else if namings.size > excepted.size {
    if everything.is_in(words) and inclusions.is_in(words) {
      all
    } else if it_as_well.is_in(words) {
      named + (thread.last else [])
    } else {
      named
    }
  } else if statement.stance != :promises and (only_some.is_in(words) or has_the_rest) {
    []
  } else if speaks_of_all(words, all.size) {
    all
  } else if pairs.is_in(words) and all.size > 2 {
    if thread.named.size == 2 { thread.named } else { [] }
  } else if request.listed[0].sort == :quality and is_another_quality(statement) {
    []
  } else if singular.is_in(words) and thread.last is some(last) {
    last
  } else if could_be_either(request, words) {
    thread.last else []
  } else if thread.in_hand is some(in_hand) and asides.is_in(words) {
    in_hand
  } else if plurals.is_in(words) or everything.is_in(words) {
    if thread.named.is_empty() { all } else { thread.named }
  } else if statement.stance == :promises and is_errand(words) and stretch.from == 0 {
    all
  } else if opens_with_unlisted_thing(request, words) {
    []
  } else {
    thread.in_hand else all
  }

  about.filter(thing => is_wanted[thing])
}

// "It" is no quality, so "It is very safe" doesn't go on about one.
fn is_another_quality(statement: Statement) -> Bool {
  statement.stance != :promises and not statement.has_verdict()
}

// "Both" doesn't, if there are three.
fn speaks_of_all(words: [Word], count: Int) -> Bool {
  everything.all_in(words).any(it => {
    not asides.is_at(words, it.from - 1) and not (pairs.is_at(words, it.from) and count > 2)
  })
}

// As "the lamp" could, of "the desk lamp and the floor lamp". "The lamps" are both.
fn could_be_either(request: Request, words: [Word]) -> Bool {
  nouns = request.listed.filter_map(it => it.thing?.noun)
  nouns.any(noun => {
    nouns.count(it => it == noun) > 1
      and topics_of(words.filter(word => not word.text.ends_with("s"))).has(noun)
  })
}

// As "The table is in stock" does, if the question was about a lamp and a chair.
fn opens_with_unlisted_thing(request: Request, words: [Word]) -> Bool {
  request.listed[0].sort == :thing
    and words.size > 1
    and words[0].text is "the" | "your"
    and topic_at(words, 1).0 is some(:word(word))
    and not request.topics.has(:word(word))
}

fn needs_a_value(request: Request) -> Bool { request.need is :when | :amount | :figure }

const joints = Phrases([",|-|and|&|plus"] + including)

const turns = Phrases([
  "because|since|as|while|whereas|which|who|so|then|if|once|when|until|i|we", "( the|your",
])

const prepositions = Phrases(["on|to|in"])
const before_names = Phrases(["not|also|£|$|€"])

// A clause may treat two things differently, as "I've refunded the lamp and posted the chair" and
// "The lamp will come on Friday and the chair soon" do. It's only cut after a thing is named.
fn stretches_of(request: Request, words: [Word], namings: [InlineListNaming]) -> List<Match> {
  var stretches = List<Match>(), from = 0, at = namings.first()?.place.to else words.size
  while at < words.size {
    next = joints.skip(words, at)
    if (next > at or turns.is_at(words, at))
        and namings.any(it => from <= it.place.from < at)
        and not (next > at
          and goes_on_listing(request, words, namings, Match { from: at, to: next }))
        and not is_an_echo(request, words, namings, from: at) {
      stretches.push(Match { from, to: at })
      from = at
    }

    at = max(next, at + 1)
  }

  stretches + [Match { from, to: words.size }]
}

// "I've refunded the lamp today and the postage" does, but a date there may be the lamp's alone.
fn goes_on_listing(
  request: Request,
  words: [Word],
  namings: [InlineListNaming],
  joint: Match,
) -> Bool {
  is_after_preposition = request.listed[0].sort != :thing and prepositions.is_at(words, joint.to)
  name = joint.to + (if is_after_preposition { 1 } else { 0 })
  is_name_next = determiners.is_at(words, joint.to) or namings.any(it => it.place.from == name)
  if not needs_a_value(request) { return is_name_next or before_names.is_at(words, joint.to) }
  is_name_next
    and (namings.any(it => it.place.to == joint.from)
      or inclusions.is_in(words[joint.from..joint.to]))
}

// Whether it has the date or the amount, or else a word of what's asked, such as "refunded".
fn tells_what_is_asked(request: Request, statement: Statement, stretch: Match) -> Bool {
  words = statement.words[stretch.from..stretch.to]
  match request.need {
    :when => statement.dates.any(it => it.suits(request) and stretch.from <= it.at < stretch.to)
    :amount => not amounts_in(words).is_empty()
    :figure => not figures_in(words).is_empty()
    else => topics_of(words).any(topic => {
      request.focus.has(topic) and not is_about_post(topic) and not request.lists(topic)
    })
  }
}

const echoing = Phrases(["{auxiliary}|so|too|also|as|well|same|goes|for|be|not|nor|neither|free"])
const likewise = Phrases(["so|too|also|well|same", "as {auxiliary}"])
const denials = Phrases(["not|nor|neither"])

// "So is the chair" leaves the rest to the clause before. So do "but not the chair" and "but the
// chair is", which give a yes or no but no date or price.
fn is_an_echo(request: Request, words: [Word], namings: [InlineListNaming], from: Int = 0) -> Bool {
  if not namings.any(it => it.place.from >= from) { return false }
  rest = besides_names(words, namings, from)
  echoing.skip(rest, 0) == rest.size
    and if needs_a_value(request) {
      likewise.is_in(rest) and not denials.is_in(rest)
    } else {
      likewise.is_in(rest) or denials.is_in(rest) or auxiliaries.is_in(rest)
    }
}

const reporting =
  Phrases(["confirm|say|expect|think|hope|believe|afraid|that|yes|no|sorry|news|both"])

// "I can confirm the lamp and the chair will come on Friday" is read as two clauses, and this is
// what the first has of the second's subject.
fn subject_cut_off(words: [Word], namings: [InlineListNaming]) -> List<Int> {
  from = reporting.all_in(words).last()?.to else return []
  if not besides_names(words, namings, from).is_empty() { return [] }
  things_of(namings.filter(it => it.place.from >= from))
}

fn besides_names(words: [Word], namings: [InlineListNaming], from: Int) -> List<Word> {
  names = namings.map(it => it.place)
  List
    .filled_by(words.size - from, i => from + i)
    .filter(at => {
      likewise.is_at(words, at)
        or not (joints.is_at(words, at) or determiners.is_at(words, at) or is_inside(names, at))
    })
    .map(at => words[at])
}
