// Whether a statement names what a request asks about, or only has some of its words.
import ../email/request { Request }
import ../english/goods/named_goods { has_pronoun }
import ../english/goods/things { Thing }
import ../english/lists/bullet_extents { speaks_of_several }
import ../english/topics { Topic, is_colour, topic_at, topics_of }
import ../reply/statement { Statement }
import ../text/phrases { Phrases }
import ../text/words { words_of }
import ./relevance { foreign_topics, is_about_post, shared_topics }

// Each needs another word to say what's asked, as in "nut free" and "safe for babies".
const weak_words = topics_of(words_of("""
  free safe proof resistant friendly suitable compatible solid real contain include use work fit
  add put
  """))

// What the request asks about, such as the nuts in "Does the cake contain nuts?"
fn points_of(request: Request) -> List<Topic> {
  name = if request.goods is [only] { only.terms() } else { [] }
  request.focus.filter(it => not (weak_words.has(it) or name.has(it) or request.lists(it)))
}

// Whether it has words of what's asked, but says them of something else. "The chair is in stock"
// does for "Is the lamp in stock?", and "It's gluten free" for "Is it nut free?"
pub fn is_said_of_another(request: Request, statement: Statement) -> Bool {
  shared = shared_topics(request, statement).filter(it => request.focus.has(it))
  if shared.all(is_about_post) { return false }
  if are_other_goods(request, statement, statement.goods) { return true }
  points = points_of(request).filter(it => it is :word(_))
  request.need == :yes_or_no
    and not statement.has_verdict()
    and shared.all(it => weak_words.has(it))
    and not points.is_empty()
    and foreign_topics(request, statement)
      .any(it => not (it is :word(word) and word.ends_with("ly")))
}

// "You'll have it on Friday" gives the date that's asked for, and doesn't say that the shop is open
// on Friday.
fn lends_only_a_value(requests: [Request], request: Request, statement: Statement) -> Bool {
  request.need == :yes_or_no
    and has_pronoun(statement.words)
    and not statement.has_verdict()
    and shared_topics(request, statement).all(it => statement.value_topics.has(it))
    and points_of(request).any(it => not statement.topics.has(it) and not is_about_post(it))
    and requests.any(other => statement.value_for(other) is not none)
}

// Of the requests that it shares words with, best first, those that one statement may answer. It's
// the ones whose point it names, or failing that the best.
pub fn those_named(requests: [Request], statement: Statement, ranked: [Int]) -> List<Int> {
  fitting = ranked.filter(i => {
    not goes_on_about_another(requests, requests[i], statement)
      and not lends_only_a_value(requests, requests[i], statement)
  })

  if fitting.size < 2 { return fitting }
  shares = fitting.map(i => Share { i, topics: shared_topics(requests[i], statement) })
  named = shares.filter(share => {
    is_outdone = shares.any(other => {
      requests[other.i].need == requests[share.i].need
        and other.topics.size > share.topics.size
        and share.topics.all(it => other.topics.has(it))
    })

    names_point(requests[share.i], statement, share.topics, is_outdone)
  })

  if named.is_empty() { [fitting[0]] } else { named.map(it => it.i) }
}

// A request's position, and the topics that it shares with a statement.
data Share { i: Int, topics: List<Topic> }

// It `is_outdone` if a request of its kind has all the topics that it shares, and more.
fn names_point(request: Request, statement: Statement, shared: [Topic], is_outdone: Bool) -> Bool {
  // The rest need a date, an amount or the like, which is what they ask about.
  if request.need is not (:yes_or_no | :confirmation | :choice | :detail) { return true }
  if request.bullet?.gist is not none and speaks_of_several(statement.words) { return true }
  points = points_of(request)
  named = points.filter(it => shared.has(it))
  if named.size == points.size { return true }

  if is_outdone { return false }

  // One of two choices will do, and so will a job without its details.
  main_point(request, points).all(it => shared.has(it) and not is_about_post(it))
    or named.any(topic => {
      if is_about_post(topic) { return statement.has_verdict() }
      request.need == :choice or topic is :subject(_)
    })
}

// The first row of its points, so not the switch in "Is it dimmable with a normal switch?"
fn main_point(request: Request, points: [Topic]) -> List<Topic> {
  var found = List<Topic>()
  for at in 0..request.words.size {
    if topic_at(request.words, at).0 is some(topic) and points.has(topic) {
      found.push(topic)
    } else if not found.is_empty() {
      break
    }
  }

  if found.is_empty() { points.list() } else { found }
}

// Whether it's about the goods of another request. "It's in stock" is after "The mug is £12", if
// the customer asks about a mug and a lamp.
pub fn goes_on_about_another(requests: [Request], request: Request, statement: Statement) -> Bool {
  if request.goods.is_empty() or could_be_among(statement.goods_in_hand, request.goods) {
    return false
  }

  requests.any(other => {
    theirs = other.goods + other.deeds.flat_map(it => it.things)
    named = theirs.first() else return false
    some(:word(name)) = named.noun else return false
    if could_be_among(statement.goods_in_hand, theirs) {
      return are_other_goods(request, statement, statement.goods_in_hand)
    }

    request.need == :yes_or_no
      and statement.topics.has(:word(name))
      and not request.topics.has(:word(name))
      and are_other_goods(request, statement, [named])
  })
}

fn could_be_among(told: [Thing], asked: [Thing]) -> Bool {
  told.any(
    thing => asked.any(
      it => it.could_be(thing) or is_its_colour(it, thing) or is_its_colour(thing, it)
    )
  )
}

// "The blue" may be the blue mug.
fn is_its_colour(colour: Thing, thing: Thing) -> Bool {
  colour.noun is some(noun) and is_colour(noun) and thing.qualities.has(noun)
}

// These answer for the thing that was asked about, whatever else they name.
const alternatives = Phrases(["we|can only", "only the", "instead"])

fn are_other_goods(request: Request, statement: Statement, told: [Thing]) -> Bool {
  if told.is_empty() or could_be_among(told, request.goods) { return false }

  // inline_coverage.stet follows the things of a list, and the two legs of a journey.
  if request.listed.any(it => it.sort is :thing | :bare | :leg(_)) { return false }
  name = (request.goods.first() else return false).terms()
  terms = told.flat_map(it => it.terms())

  // "The warranty is 2 years" is about the lamp's, if that's what is asked.
  is_asked = told.any(it => {
    it.noun is some(noun)
      and (request.topics.has(noun) or (is_about_post(noun) and request.topics.any(is_about_post)))
      and not request.goods.any(asked => asked.terms().has(noun))
  })

  is_named_too = name.all(it => statement.topics.has(it) and not terms.has(it))
  not (is_asked or is_named_too or alternatives.is_in(statement.words))
}
