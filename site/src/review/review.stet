// A reply, held up against the email that it answers. This is everything that the page shows.
import ../answers/status { Link, Status, Strength, overall_status, status_of, status_of_thing }
import ../email/email { Email }
import ../email/request { Request }
import ../english/dates/legs { Leg }
import ../english/details/order_numbers { Code, is_among }
import ../linking/linking { aims_of }
import ../linking/lists/inline_coverage { left_out_by }
import ../linking/problems/responses { mentions_of, responses_to }
import ../linking/relevance { shared_topics }
import ../linking/time/shipping_or_arriving { twin_of }
import ../problems/problem { Problem }
import ../reply/statement { Statement, statements_of }
import ./corrections { Corrections, keys_of }
import ./warnings {
  NeedlessAsk, asks_of, codes_of, differs_from_customers, has_other_digits, needless_asks,
  wrong_order_numbers,
}

pub type Item {
  pub readonly number: Int,
  pub readonly key: Text,
  pub readonly request: Request,
  pub readonly links: List<Link>,
  pub readonly status: Status,
  pub readonly is_set_aside: Bool,
}
  // No guess and no correction gets round the rule.
  claim @status == overall_status(@request, @links)
  // Only the clerk can link the signature.
  claim every link in @links {
    link.strength == :by_hand or not link.statement.is_in_signature
  }

pub type Review {
  pub readonly items: List<Item>,
  pub readonly statements: List<Statement>,
  pub readonly statement_keys: List<Text>,
  pub readonly wrong_numbers: List<Code>,
  pub readonly needless_asks: List<NeedlessAsk>,
}

pub fn Review.new(email: Email, reply: Str, corrections: Corrections) -> Review {
  // Every request in the email is listed, and nothing else is.
  claim result.items.map(item => item.request) == email.requests

  // Corrections go by these keys, and no two requests or statements share one.
  claim result.items.map(item => item.key) == keys_of(email.requests.map(it => it.wording))
  claim result.statements == statements_of(reply)
  claim result.statement_keys == keys_of(result.statements.map(it => it.wording))

  // What the clerk set aside is set aside, and nothing else is.
  claim every item in result.items { item.is_set_aside == corrections.set_aside.has(item.key) }

  claim every item in result.items {
    obeys(corrections, item.key, item.links, result.statements, result.statement_keys)
  }

  // Where she has said nothing, the direct links are just those that were guessed.
  claim every i, item in result.items {
    follows_aims(
      corrections,
      item.key,
      item.links,
      i,
      result.statements,
      result.statement_keys,
      aims_of(
        email.requests,
        result.statements,
        responses_to(email.problems, email.requests, result.statements),
      ),
    )
  }

  // No correction can silence the flag on an order number.
  claim every code in codes_of(email, reply) {
    if code.is_named and differs_from_customers(email, code) { result.wrong_numbers.has(code) }
  }

  claim every code in codes_of(email, reply) {
    if code.is_named and has_other_digits(email, code) { result.wrong_numbers.has(code) }
  }

  claim every code in codes_of(email, reply) {
    if is_among(code, email.disowned) and not is_among(code, email.order_numbers) {
      result.wrong_numbers.has(code)
    }
  }

  // The customer's own number is never flagged.
  claim every code in result.wrong_numbers {
    every theirs in email.order_numbers { not code.is_same_as(theirs) }
  }

  // Each ask for a supplied detail is warned of, and no other.
  claim result.needless_asks.map(it => it.asked)
    == asks_of(reply).filter(ask => email.details.any(given => given.detail == ask.detail))

  statements = statements_of(reply)
  statement_keys = keys_of(statements.map(statement => statement.wording))
  Review {
    items: items_of(email.requests, email.problems, statements, statement_keys, corrections),
    statements,
    statement_keys,
    wrong_numbers: wrong_order_numbers(email, codes_of(email, reply)),
    needless_asks: needless_asks(email.details, asks_of(reply)),
  }
}

// Each link that the clerk made is there, none that she took away is, and no other is called hers.
spec fn obeys(
  corrections: Corrections,
  key: Text,
  links: [Link],
  statements: [Statement],
  statement_keys: [Text],
) -> Bool {
  require statements.size <= statement_keys.size

  has_her_links = every at, statement in statements {
    corrections.ruling_on(key, statement_keys[at]) != some(true)
      or any link in links { link.statement == statement and link.strength == :by_hand }
  }

  has_her_links and every link in links {
    any at, statement in statements {
      link.statement == statement
        and corrections.ruling_on(key, statement_keys[at])
          == (if link.strength == :by_hand { some(true) } else { none })
    }
  }
}

spec fn follows_aims(
  corrections: Corrections,
  key: Text,
  links: [Link],
  position: Int,
  statements: [Statement],
  statement_keys: [Text],
  aims: [List<Int>],
) -> Bool {
  require statements.size <= statement_keys.size and statements.size <= aims.size

  has_each_guess = every at, statement in statements {
    if aims[at].has(position)
        and not statement.is_in_signature
        and corrections.ruling_on(key, statement_keys[at]) is none {
      any link in links { link.statement == statement and link.strength == :direct }
    }
  }

  has_each_guess and every link in links {
    link.strength != :direct
      or any at, statement in statements { link.statement == statement and aims[at].has(position) }
  }
}

fn items_of(
  requests: [Request],
  problems: [Problem],
  statements: [Statement],
  statement_keys: [Text],
  corrections: Corrections,
) -> List<Item> {
  proved require statement_keys.size == statements.size
  claim result.map(item => item.request) == requests
  claim result.map(item => item.key) == keys_of(requests.map(it => it.wording))
  claim every item in result {
    item.is_set_aside == corrections.set_aside.has(item.key)
      and obeys(corrections, item.key, item.links, statements, statement_keys)
  }

  claim every i, item in result {
    follows_aims(
      corrections,
      item.key,
      item.links,
      i,
      statements,
      statement_keys,
      aims_of(requests, statements, responses_to(problems, requests, statements)),
    )
  }

  aims = aims_of(requests, statements, responses_to(problems, requests, statements))
  mentions = mentions_of(problems, requests, statements)
  left_out = left_out_by(requests, statements)
  keys = keys_of(requests.map(request => request.wording))
  var items = List<Item>()
  for i, request in requests {
    invariant items.size == i and every done in 0..i { items[done].key == keys[done] }

    leg = if twin_of(requests, i) is none { none } else { request.leg }
    links = links_of(
      i,
      keys[i],
      leg,
      left_out[i],
      statements,
      statement_keys,
      aims,
      corrections,
      at => if request.problem is none {
        touches_on(request, statements[at]) or (request.seeks_redress() and mentions[at].has(i))
      } else {
        mentions[at].has(i)
      },
    )
    status = overall_status(request, links)
    is_set_aside = corrections.set_aside.has(keys[i])
    items.push(Item { number: i + 1, key: keys[i], request, links, status, is_set_aside })
  }

  items
}

fn links_of(
  position: Int,
  key: Text,
  leg: Leg?,
  left_out: [List<Int>],
  statements: [Statement],
  statement_keys: [Text],
  aims: [List<Int>],
  corrections: Corrections,
  is_mention: fn(Int) -> Bool,
) -> List<Link> {
  proved require statement_keys.size == statements.size == aims.size
  claim obeys(corrections, key, result, statements, statement_keys)
  claim follows_aims(corrections, key, result, position, statements, statement_keys, aims)
  claim every link in result {
    link.strength == :by_hand or not link.statement.is_in_signature
  }

  var links = List<Link>()
  for at, statement in statements {
    strength = match corrections.ruling_on(key, statement_keys[at]) {
      some(true) => Strength.by_hand
      some(false) => continue
      none if statement.is_in_signature => continue
      none if aims[at].has(position) => Strength.direct
      none if aims[at].is_empty() and is_mention(at) => Strength.passing
      none => continue
    }

    links.push(Link { statement, strength, leg, left_out: left_out[at] })
  }

  links
}

fn touches_on(request: Request, statement: Statement) -> Bool {
  statement.stance is :tells | :wonders and not shared_topics(request, statement).is_empty()
}

// The links that explain the status. Near misses only matter while the request is open.
pub fn Item.evidence(self) -> List<Link> {
  // A card that's green or amber always shows a sentence that makes it so.
  claim if @status == :answered {
    any link in result { link.settles(@request) }
  }

  claim if @status == :deferred {
    any link in result { link.defers(@request) }
  }

  @links.filter(link => {
    @status == :open
      or (link.is_for_any_of(@request) and (link.defers(@request) or link.settles(@request)))
  })
}

// Whether the statement counts toward the status, or the clerk has said that it should. Half an
// answer to an open request doesn't, so that she can still say that it's the whole.
pub fn Item.is_linked_to(self, statement: Statement) -> Bool {
  @links.any(
    link => link.statement.span == statement.span
      and (link.strength == :by_hand or (@status != :open and @effect_of(link) != :open))
  )
}

// What the customer is still owed, such as "an amount for the chair" if the lamp has its own.
pub fn Item.still_owed(self) -> Text {
  things = List.filled_by(@request.listed.size, thing => thing)
  left = things.filter(thing => @status_of_thing(thing) == @status)
  if left.size == things.size { return @request.need.label }
  "{@request.need.label} for {left.map(thing => @request.listed[thing].text).join(" and ")}"
}

// How far along the thing at this position in the request's list is.
pub fn Item.status_of_thing(self, thing: Int) -> Status { status_of_thing(@request, @links, thing) }

// What this one link does for the request, or for those of its things that it's about.
pub fn Item.effect_of(self, link: Link) -> Status {
  if link.is_for_any_of(@request) { status_of(@request, [link]) } else { :open }
}

// The requests that the clerk hasn't set aside.
pub fn Review.checklist(self) -> List<Item> { @items.filter(item => not item.is_set_aside) }

pub fn Review.count(self, status: Status) -> Int {
  @items.count(item => not item.is_set_aside and item.status == status)
}

pub fn Review.warning_count(self) -> Int { @wrong_numbers.size + @needless_asks.size }

pub fn Review.is_ready(self) -> Bool {
  // A reply is ready just when it passes over no request and has no warning.
  claim result
    == (@wrong_numbers.is_empty()
      and @needless_asks.is_empty()
      and every item in @items { item.is_set_aside or item.status != :open })

  @count(:open) == 0 and @warning_count() == 0
}
