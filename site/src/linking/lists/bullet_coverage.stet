// Works out which items of a bulleted or numbered list each statement speaks for. Each has a card
// of its own, unlike the things of an inline list.
import ../../email/request { Request, positions }
import ../../english/lists/bullet_extents { Extent, Gist, extent_of, pair_named, plurals_in }
import ../../english/requests/needs { names_need }
import ../../english/stance { is_errand }
import ../../reply/statement { Statement, carries_on, starts_afresh }
import ../../text/phrases { Phrases }
import ../by_layout { quoted_exactly, requests_over }
import ../joint_answers { is_bare_verdict }
import ../relevance { awaits_post, is_about_post, is_to_the_point, shared_topics }
import ./bullet_names { BulletListNaming, names_of, naming_in }

// What one statement may do for one list. All three have positions among the requests.
pub data BulletListReach {
  items: List<Int>,
  // Those that it can't be for.
  barred: List<Int> = [],
  // Those that it's for together, if it's for the list at all.
  together: List<Int> = [],
}

// For each statement, its reach in each list of several items.
pub fn reaches_of(requests: [Request], statements: [Statement]) -> List<List<BulletListReach>> {
  starts = Set.of(requests.filter_map(it => it.bullet?.list))
  var reaches = List.filled(statements.size, List<BulletListReach>())
  for start in starts {
    items = positions(requests, it => it.bullet?.list == start)
    if items.size < 2 { continue }
    names = names_of(requests, items)
    namings = statements.map(it => naming_in(requests, names, it))
    found = if requests[items[0]].bullet is some(bullet) and bullet.gist is some(gist) {
      reaches_under(gist, requests, items, statements, namings)
    } else {
      reaches_in_questions(requests, items, statements, namings)
    }

    for at, reach in found { reaches[at].push(reach) }
  }

  reaches
}

// A guess at one item becomes all those that the statement speaks for together. A promise
// that goes on about an item with an answer gains none.
pub fn with_items_together(
  requests: [Request],
  statement: Statement,
  reaches: [BulletListReach],
  guessed: [Int],
  unmet: [Int],
) -> List<Int> {
  guessed + reaches.flat_map(reach => reach.together.filter(i => {
    not guessed.has(i) and guessed.any(other => {
      reach.items.has(other)
        and (if statement.stance == :promises {
          unmet.has(i) and (unmet.has(other) or reach.barred.has(other))
        } else {
          requests[other].need == requests[i].need
        })
    })
  }))
}

fn reach_of(items: [Int], meant: [Int]) -> BulletListReach {
  BulletListReach { items, barred: items.filter(i => not meant.has(i)), together: meant }
}

// The items that the reply has been speaking of, which a clause that names none goes on about.
data BulletListThread {
  // What "them" would be.
  named: List<Int> = [],
  // What "it" would be.
  last: List<Int> = [],
  // Those that have had an answer or a promise of their own.
  met: List<Int> = [],
}

// Under "Can you tell me:", the "them" of an answer is the goods, so only a promise is for the
// list.
fn reaches_in_questions(
  requests: [Request],
  items: [Int],
  statements: [Statement],
  namings: [BulletListNaming],
) -> List<BulletListReach> {
  List.filled_by(statements.size, at => {
    statement = statements[at]
    if statement.stance != :promises
        or starts_afresh(statement)
        or (at > 0 and carries_on(statement) and statements[at - 1].stance != :courtesy)
        or not namings[at].among.is_empty()
        or statement.topics.any(it => it is :subject(_))
        or items.any(i => names_need(statement.words, requests[i].need)) {
      return BulletListReach { items }
    }

    match extent_of(statement.words) {
      some(:part | :one) => reach_of(items, [])
      some(:pair | :rest | :other) => BulletListReach { items }
      some(:whole | :plural | :single) | none => reach_of(items, items)
    }
  })
}

fn reaches_under(
  gist: Gist,
  requests: [Request],
  items: [Int],
  statements: [Statement],
  namings: [BulletListNaming],
) -> List<BulletListReach> {
  answered = List.filled_by(statements.size, at => {
    namings[at].named.filter(i => {
      statements[at].stance == :promises or is_to_the_point(requests[i], statements[at])
    })
  })

  item = requests[items[0]]
  is_itemised = answered.any(it => not it.is_empty())
  var reaches = List<BulletListReach>(), thread = BulletListThread {}
  var bare_verdicts = List<(Int, List<Int>)>(), is_partly_answered = false
  for at, statement in statements {
    naming = namings[at]
    laid_out = items_laid_out(requests, items, statement)
    if starts_afresh(statement) {
      is_plural = statement.lead is :quote(_) or could_be_them(requests, laid_out)
      thread = BulletListThread {
        named: if is_plural { laid_out } else { [] },
        last: laid_out,
        met: thread.met,
      }
    }

    among = if naming.among.is_empty() { items.list() } else { naming.among }
    extent = extent_of(statement.words) else naming.extent
    if not naming.named.is_empty() {
      reaches.push(BulletListReach { ..reach_of(items, naming.named), together: naming.by_number })
      thread.last = naming.named
      if statement.stance != :courtesy or could_be_them(requests, naming.named) {
        thread.named += naming.named.filter(i => not thread.named.has(i))
      }
    } else if is_only_a_verdict(gist, statement, extent) {
      reaches.push(BulletListReach { items })
      bare_verdicts.push((at, thread.last))
    } else {
      meant = match extent {
        some(:plural) if follows_other_things(requests, items, statements, namings, at) => []
        _
          if thread.last.is_empty()
            and could_be_for_parcel(requests, items, statement, extent) => []
        none | some(:single) if has_own_words(gist, item, statement) => items.list()
        some(told) => items_within(told, item, statement, among, thread)
        none => items_implied(gist, item, statement, items, thread, is_itemised)
      }

      excepted = items_excepted(requests, statements, namings, at)
      reaches.push(reach_of(items, meant.filter(i => among.has(i) and not excepted.has(i))))
      if meant.is_empty() and is_for_part(gist, item, statement, extent) {
        is_partly_answered = true
      }
    }

    thread.met += answered[at] + laid_out
  }

  // The yes isn't for the whole list in "Yes. I've refunded one of them".
  if is_partly_answered {
    for (at, last) in bare_verdicts { reaches[at].barred = items.filter(i => not last.has(i)) }
  }

  reaches
}

// The items that it's written under. A quote of one item leaves out another that it only contains.
fn items_laid_out(requests: [Request], items: [Int], statement: Statement) -> List<Int> {
  over = requests_over(requests, statement).filter(i => items.has(i))
  exact = quoted_exactly(requests, statement, over)
  if exact.is_empty() { over } else { exact }
}

fn could_be_them(requests: [Request], items: [Int]) -> Bool {
  items.size > 1 or items.any(i => not plurals_in(requests[i].bullet?.words else []).is_empty())
}

// by_context.stet knows which items one of these is for.
fn is_only_a_verdict(gist: Gist, statement: Statement, extent: Extent?) -> Bool {
  is_bare_verdict(statement)
    or (statement.stance == :tells
      and statement.has_verdict()
      and extent is none | some(:single)
      and not gist.topics.any(it => statement.topics.has(it)))
}

// As "I'll send them today" does after "We sell candles", if another request asks about those.
fn follows_other_things(
  requests: [Request],
  items: [Int],
  statements: [Statement],
  namings: [BulletListNaming],
  at: Int,
) -> Bool {
  at > 0
    and carries_on(statements[at])
    and namings[at - 1].among.is_empty()
    and plurals_in(statements[at - 1].words).any(topic => {
      positions(requests, it => it.topics.has(topic)).any(i => not items.has(i))
    })
}

// As the chair is in "They'll come on Friday, but not the chair".
fn items_excepted(
  requests: [Request],
  statements: [Statement],
  namings: [BulletListNaming],
  at: Int,
) -> List<Int> {
  next = statements.get(at + 1) else return []
  if next.lead != :same_sentence or next.follows_and { return [] }
  namings[at + 1].named.filter(i => requests[i].need.is_a_value() or next.stance == :promises)
}

// After "Where are my mugs?", "I've sent them" needn't be for the list under "Please send me:"
fn could_be_for_parcel(
  requests: [Request],
  items: [Int],
  statement: Statement,
  extent: Extent?,
) -> Bool {
  statement.topics.any(is_about_post)
    and statement.topics.all(it => is_about_post(it) or not requests[items[0]].topics.has(it))
    and positions(requests, awaits_post).any(i => {
      words = requests[i].words[..]
      not items.has(i) and match extent {
        // The "they" of "I'll ask the courier when they can come" is the courier.
        some(:plural)
          if statement.stance == :promises and not statement.words.any(it => it.text == "them") =>
            true
        some(:plural) => not plurals_in(words).is_empty() or extent_of(words) == :plural
        none | some(:single) => true
        some(_) => false
      }
    })
}

// As "I've updated your details" has, for "Please update my details:"
fn has_own_words(gist: Gist, item: Request, statement: Statement) -> Bool {
  statement.words.any(word => word.text == gist.name)
    and (statement.stance == :promises or has_job(gist, item, statement))
}

fn has_job(gist: Gist, item: Request, statement: Statement) -> Bool {
  gist.topics.first() is some(job) and shared_topics(item, statement).has(job)
}

// Whether it does what's asked to some of the list, and doesn't say which.
fn is_for_part(gist: Gist, item: Request, statement: Statement, extent: Extent?) -> Bool {
  match extent {
    none => false
    some(:single | :plural) => is_to_the_point(item, statement)
    some(_) => is_to_the_point(item, statement) or has_job(gist, item, statement)
  }
}

// The items that a word such as "them" or "both" takes in. `item` is any of the list.
fn items_within(
  extent: Extent,
  item: Request,
  statement: Statement,
  among: [Int],
  thread: BulletListThread,
) -> List<Int> {
  is_promise = statement.stance == :promises
  left = among.filter(i => not thread.met.has(i))
  match extent {
    :whole => among
    :pair if pair_named(statement.words) is some(name) and not item.topics.has(name) => []
    :pair => [among.list(), thread.named].first_where(it => it.size == 2) else []
    :plural => if thread.named.is_empty() { among } else { thread.named }
    :rest => if is_promise or left.size < among.size { left } else { [] }
    :other => if left.size == 1 { left } else { [] }
    :single | :one if thread.last.size == 1 => thread.last
    :single if is_promise => left
    :single | :one | :part => []
  }
}

// The items that a clause is for if it has no such word. It `is_itemised` if the reply answers some
// by name.
fn items_implied(
  gist: Gist,
  item: Request,
  statement: Statement,
  items: [Int],
  thread: BulletListThread,
  is_itemised: Bool,
) -> List<Int> {
  if statement.stance == :promises {
    if not (is_errand(statement.words) or thread.last.is_empty()) { return thread.last }
    return [thread.last, items.list()]
        .map(choice => choice.filter(i => not thread.met.has(i)))
        .first_where(it => not it.is_empty())
      else thread.last
  }

  if not thread.last.is_empty() { return thread.last }
  is_for_all = gist.name is none
    and not is_itemised
    and has_job(gist, item, statement)
    and adds_nothing(gist, item, statement)
  if is_for_all { items } else { [] }
}

const order = Phrases(["order"])

// "I've refunded you in full" doesn't, unlike "I've refunded £40" and "Refunds take 5 days".
fn adds_nothing(gist: Gist, item: Request, statement: Statement) -> Bool {
  // "Your order" is just one, in a list of orders.
  if order.is_in(statement.words) and order.is_in(item.bullet?.words else []) { return false }
  besides = gist.topics_besides(statement.words)
  if item.need.is_a_value() { return besides.all(it => statement.value_topics.has(it)) }
  besides.is_empty()
    and statement.waited_for is none
    and not statement.words.any(word => word.is_number())
}
