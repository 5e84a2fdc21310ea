// What a customer's email asks for, and what it tells the shop.
import ../english/details/details { Detail, Mention, details_given }
import ../english/details/disowned_numbers { Disowned, disowned_among }
import ../english/details/order_numbers { Code, codes_among, digits_of, is_among }
import ../english/lists/bullet_headings { Heading, heading_in, heads_another_list }
import ../english/requests/asks { after_greeting, asks_in, introduces_requests }
import ../english/topics { topics_of }
import ../problems/covered_pleas { cry_for_help, is_covered_plea, pleads_about }
import ../problems/problem { Problem, distinct, only_complains, problems_told }
import ../problems/remedy_requests { could_stand_for, grievances_of, stood_for_by }
import ../text/quoting { Line, header_name, lines_of, touches_quoted }
import ../text/sentences { Sentence, sentences_of }
import ../text/span { Span }
import ../text/words { Word, span_of, wording }
import ./repeated_subject { asks_the_same }
import ./request { Bullet, Request, card_for, is_tag_question }

pub type Email {
  pub readonly lines: List<Line>,
  // The customer's own sentences, without the quoted ones.
  pub readonly sentences: List<Sentence>,
  // Each has a card. They include the problems that no other stands for.
  pub readonly requests: List<Request>,
  pub readonly problems: List<Problem>,
  // Where the pleas are that have no card, since a problem's covers them.
  covered_pleas: List<Span>,
  // How many requests were left out because they're in older mail.
  pub readonly ignored_count: Int,
  pub readonly order_numbers: List<Code>,
  // The numbers that the customer says aren't theirs.
  pub readonly disowned: List<Code>,
  pub readonly details: List<Mention>,
}
  // A number that the customer disowns is never taken for theirs.
  claim every kept in @order_numbers { not is_among(kept, @disowned) }
  // No part of a request or a problem's card is in quoted older mail, even if the clerk added it by
  // hand.
  claim every request in @requests {
    every line in @lines { not (line.is_quoted and line.span.overlaps(request.span)) }
  }

// `added` has the wording of each sentence that the clerk has marked as a request.
pub fn Email.new(text: Str, added: [Text] = []) -> Email {
  claim result.lines == lines_of(text)

  // A request that's found is left out only if it touches a quoted line, if it only tells a
  // problem, if it's a plea after a problem that some card covers, or if it's in the subject line
  // and one that's kept from the body asks the same.
  claim every request in requests_in(text, body_of(text, result.lines), added) {
    has_card(result.requests, request)
      or (any line in result.lines { line.is_quoted and line.span.overlaps(request.span) })
      or only_complains(request.words, problems_told(text, result.sentences).map(it => it.span))
      or (pleads_about(request.words, result.problems)
        and follows_a_card(request, problems_told(text, result.sentences), result.requests))
      or is_asked_again(
        request,
        result.requests,
        result.lines,
        result.sentences,
        order_numbers_in(
          result.sentences,
          body_of(text, result.lines),
          disowned_among(result.sentences, codes_among(result.sentences)),
        ),
      )
  }

  // Each problem that's told in the customer's own lines is kept, or another telling of it is.
  claim every telling in problems_told(text, result.sentences) {
    (any line in result.lines { line.is_quoted and line.span.overlaps(telling.span) })
      or any kept in result.problems { telling.is_same_as(kept) }
  }

  // Each that's kept has a card of its own, or a request's that stands for it.
  claim every problem in result.problems {
    any card in result.requests { covers(card, problem) }
  }

  // Just the numbers that they're read as disowning are kept as that.
  claim result.disowned
    == disowned_among(result.sentences, codes_among(result.sentences)).map(it => it.wrong)

  // Any other order number in the customer's own lines is never lost, which would silence every
  // flag, and counts as supplied.
  claim every code in codes_among(result.sentences) {
    if code.is_named and not is_among(code, result.disowned) {
      (any kept in result.order_numbers { digits_of(kept.id) == digits_of(code.id) })
        and any given in result.details { given.detail == :order_number }
    }
  }

  // If they give one, no number from older mail is taken for theirs.
  claim if any code in codes_among(result.sentences) {
    code.is_named and not is_among(code, result.disowned)
  } {
    every kept in result.order_numbers { codes_among(result.sentences).has(kept) }
  }

  lines = lines_of(text)
  sentences = body_of(text, lines)
  own = sentences.filter(sentence => not touches_quoted(lines, sentence.span))
  found = requests_in(text, sentences, added)
  asked = found.filter(request => not touches_quoted(lines, request.span))
  disowned = disowned_among(own, codes_among(own))
  given = order_numbers_in(own, sentences, disowned)
  order_numbers = fullest_forms(given)
  details = given.map(code => Mention { detail: :order_number, span: code.span })
    + own.flat_map(sentence => details_given(sentence.words))
  tellings = problems_told(text, own)
  spans = tellings.map(it => it.span)
  asking = asked.filter(request => not only_complains(request.words, spans))

  // The clerk can have a problem's own card by adding its sentence.
  told = tellings.filter(problem => not touches_quoted(lines, problem.span))
  marked = told.filter(problem => is_added(problem.span, own, added))
  problems = kept_among(told, marked)
  pleas = covered_pleas(asking, told, problems, own, added)
  questions = questions_among(text, asking, pleas, not told.is_empty(), lines, own, given, added)
  requests = cards_of(text, questions, problems, marked, own, details.map(it => it.detail))
  prove every plea in pleas { follows_a_card(plea, tellings, requests) }
  prove every request in asking {
    has_card(requests, request)
      or pleas.has(request)
      or is_asked_again(request, requests, lines, own, given)
  }

  prove every request in found {
    asking.has(request)
      or touches_quoted(lines, request.span)
      or only_complains(request.words, spans)
  }

  Email {
    lines,
    sentences: own,
    ignored_count: found.size - asked.size,
    requests,
    problems,
    covered_pleas: pleas.map(it => it.span),
    order_numbers,
    disowned: disowned.map(it => it.wrong),
    details,
  }
}

// A card adds only what it knows of the rest of the email.
spec fn is_card_of(card: Request, request: Request) -> Bool {
  card == Request { ..request, grievances: card.grievances, supplied: card.supplied }
}

spec fn has_card(cards: [Request], request: Request) -> Bool {
  any card in cards { is_card_of(card, request) }
}

// A request stands for a problem only if it's held to putting that right, or asks when or where the
// late thing is.
spec fn covers(card: Request, problem: Problem) -> Bool {
  (card.problem == problem and card.need == :remedy)
    or ((any request: Request {
      is_card_of(card, request) and could_stand_for(request, problem)
    })
      and ((card.seeks_redress() and card.grievances.has(problem))
        or (problem.kind == :late and card.need is :when | :place)))
}

// Whether it's in the subject line, and a request that has a card in the body asks the same.
spec fn is_asked_again(
  request: Request,
  cards: [Request],
  lines: [Line],
  sentences: [Sentence],
  orders: [Code],
) -> Bool {
  is_in_subject(lines, request) and any kept: Request {
    has_card(cards, kept)
      and not is_in_subject(lines, kept)
      and asks_the_same(request, kept, sentences, orders)
  }
}

// Whether a problem that's told before this plea has a card, or a request's that stands for it.
spec fn follows_a_card(plea: Request, tellings: [Problem], cards: [Request]) -> Bool {
  any telling in tellings {
    telling.span.end <= plea.span.start and any card in cards {
      any problem: Problem { telling.is_same_as(problem) and covers(card, problem) }
    }
  }
}

// The clerk can have a plea's card by adding its sentence.
fn covered_pleas(
  asking: [Request],
  told: [Problem],
  problems: [Problem],
  sentences: [Sentence],
  added: [Text],
) -> List<Request> {
  claim every plea in result {
    pleads_about(plea.words, problems)
      and any telling in told { telling.span.end <= plea.span.start }
  }

  asking.filter(request => {
    is_covered_plea(request, asking, told, problems, sentences)
      and not is_added(request.span, sentences, added)
  })
}

// The requests that get cards.
fn questions_among(
  text: Str,
  asking: [Request],
  pleas: [Request],
  has_a_problem: Bool,
  lines: [Line],
  sentences: [Sentence],
  orders: [Code],
  added: [Text],
) -> List<Request> {
  claim every request in result {
    asking.has(request) or not touches_quoted(lines, request.span)
  }

  claim every request in asking {
    result.has(request)
      or pleas.has(request)
      or (is_in_subject(lines, request) and any kept in result {
        not is_in_subject(lines, kept) and asks_the_same(request, kept, sentences, orders)
      })
  }

  definite = asking.filter(request => not pleas.has(request))
  var questions = without_repeated_subject(definite, lines, sentences, orders, added)

  // "Please help" needs a card if nothing has one but what the clerk added.
  if not has_a_problem
      and asking.all(request => is_added(request.span, sentences, added))
      and cry_for_help(text, sentences) is some(plea)
      and not touches_quoted(lines, plea.span)
      and not asking.any(request => request.span.overlaps(plea.span)) {
    questions.push(plea)
  }

  questions
}

fn kept_among(told: [Problem], marked: [Problem]) -> List<Problem> {
  claim every problem in result { told.has(problem) or marked.has(problem) }
  claim every telling in told {
    any kept in result { telling.is_same_as(kept) }
  }

  distinct(told).filter(problem => not marked.has(problem)) + marked
}

// In the email's order.
fn cards_of(
  text: Str,
  questions: [Request],
  problems: [Problem],
  marked: [Problem],
  sentences: [Sentence],
  supplied: [Detail],
) -> List<Request> {
  claim every question in questions { has_card(result, question) }
  claim every card in result {
    (any question in questions { card.span == question.span })
      or any problem in problems { card.span == problem.span }
  }

  claim every problem in problems {
    any card in result { covers(card, problem) }
  }

  var asking = List<Request>(), stood_for = List<Problem>()
  for at, question in questions {
    invariant asking.size == at and every i in 0..at { is_card_of(asking[i], questions[i]) }
    invariant every problem in stood_for {
      any card in asking { covers(card, problem) }
    }

    own = stood_for_by(question, problems, questions, sentences)
    grievances = grievances_of(text, question, own, sentences)
    card = Request { ..question, grievances, supplied }
    prove is_card_of(card, question)
    prove every problem in own { covers(card, problem) }
    asking.push(card)
    stood_for.append(own)
  }

  cards = problems
    .filter(problem => marked.has(problem) or not stood_for.has(problem))
    .map(problem => card_for(problem, supplied))
  (cards + asking).sorted_by(it => it.span.start)
}

// The sentences that the clerk could add. One with a problem's card may have more to it.
pub fn Email.sentences_left(self) -> List<Sentence> {
  spans = @requests.filter(it => it.problem is not none).map(it => it.span)
  @sentences.filter(sentence => {
    @covered_pleas.any(plea => plea.overlaps(sentence.span))
      or (not @requests.any(it => it.problem is none and it.span.overlaps(sentence.span))
        and not only_complains(sentence.words, spans))
  })
}

// Of the headers, only these two may hold a request or a detail of the customer's. A question is
// theirs whatever it opens with, as "Date: can you come on Friday?" is.
fn body_of(text: Str, lines: [Line]) -> List<Sentence> {
  sentences_of(text, lines).filter(
    sentence => header_name(sentence.span.cut_from(text)) is none | some("subject" | "from")
      or sentence.words.last()?.text == "?"
  )
}

fn requests_in(text: Str, sentences: [Sentence], added: [Text]) -> List<Request> {
  var requests = List<Request>(), in_request_list = false, heading: Heading? = none, list = 0

  // The clerk's own requests don't count here, so that adding one takes no other's card away.
  var last_found_end = 0
  for i, sentence in sentences {
    before: List<Word> = if i == 0 or sentence.starts_paragraph {
      []
    } else {
      sentences[i - 1].words
    }

    follows_request = not before.is_empty() and last_found_end == span_of(before).end
    var found = split_sentence(text, sentence, before)
    is_inner_heading =
      sentence.words.last()?.text == ":" and not in_request_list and heading is none
    if not sentence.is_in_item or is_inner_heading {
      list = sentence.span.start
      items = items_at_start(sentences[i + 1..])
      is_of_requests = not (items.is_empty() or heads_another_list(sentence.words, items))
      in_request_list = is_of_requests and introduces_requests(sentence.words)
      heading = if is_of_requests and not in_request_list and items.any(it => is_bare(text, it)) {
        heading_in(sentence)
      } else {
        none
      }

      // The items' cards take the place of their heading's.
      if heading is not none { _ = found.pop() }
    }

    is_listed = in_request_list and sentence.starts_item
    is_marked = added.has(wording(sentence.words))
    if sentence.starts_item and heading is some(asking) and is_bare(text, sentence) {
      request = Request(text, asking.start, asking.around(sentence.words), [])
      bullet = Bullet { list, words: sentence.words, gist: asking.gist() }
      found.push(Request { ..request, wording: wording(sentence.words), bullet })
    } else if found.is_empty() and (is_listed or is_marked) {
      bullet = if is_listed { Bullet { list, words: sentence.words, gist: none } } else { none }
      requests.push(Request {
        ..Request(text, sentence.span.start, sentence.words, before),
        bullet,
      })

      if is_listed { last_found_end = span_of(sentence.words).end }
    }

    for at, request in found {
      is_repeat = (at > 0 or follows_request) and is_tag_question(request.words)
      if not is_repeat or is_marked { requests.push(request) }
      if not is_repeat { last_found_end = request.span.end }
    }
  }

  requests
}

// The first sentence of each item in the list that these begin with.
fn items_at_start(sentences: [Sentence]) -> List<Sentence> {
  end = sentences.find_where(it => not it.is_in_item) else sentences.size
  sentences[..end].filter(it => it.starts_item)
}

// Whether an item would get no card by itself.
fn is_bare(text: Str, item: Sentence) -> Bool {
  asks_in(item.words).is_empty()
    and not only_complains(item.words, problems_told(text, [item]).map(it => it.span))
}

fn is_in_subject(lines: [Line], request: Request) -> Bool {
  lines.any(line => line.span.overlaps(request.span) and header_name(line.text) == "subject")
}

// The clerk can have the subject's card back by adding its sentence.
fn without_repeated_subject(
  asked: [Request],
  lines: [Line],
  sentences: [Sentence],
  orders: [Code],
  added: [Text],
) -> List<Request> {
  claim every request in result { asked.has(request) }
  claim every request in asked {
    result.has(request)
      or (is_in_subject(lines, request) and any kept in result {
        not is_in_subject(lines, kept) and asks_the_same(request, kept, sentences, orders)
      })
  }

  body = asked.filter(request => not is_in_subject(lines, request))
  asked.filter(request => {
    not is_in_subject(lines, request)
      or is_added(request.span, sentences, added)
      or not body.any(other => asks_the_same(request, other, sentences, orders))
  })
}

fn is_added(span: Span, sentences: [Sentence], added: [Text]) -> Bool {
  sentences.any(it => it.span.overlaps(span) and added.has(wording(it.words)))
}

fn split_sentence(text: Str, sentence: Sentence, sentence_before: [Word]) -> List<Request> {
  words = sentence.words

  // The "it" of "Hi Sam where is it" isn't Sam.
  var requests = List<Request>(), from = after_greeting(words)
  for ask in asks_in(words) {
    lead_up = words[from..ask.from]
    before = if topics_of(lead_up).is_empty() { sentence_before } else { lead_up }
    requests.push(Request(text, sentence.span.start, words[ask.from..ask.to], before))
    from = ask.from
  }

  requests
}

// What the customer says now comes first, since older mail may have the number wrong.
fn order_numbers_in(own: [Sentence], all: [Sentence], disowned: [Disowned]) -> List<Code> {
  claim every kept in result { not is_among(kept, disowned.map(it => it.wrong)) }
  claim if any code in codes_among(own) {
    code.is_named and not is_among(code, disowned.map(it => it.wrong))
  } {
    every kept in result { codes_among(own).has(kept) }
  }

  wrong = disowned.map(it => it.wrong)
  own_codes = codes_among(own).filter(code => not is_among(code, wrong))
  named = own_codes.filter(code => code.is_named or disowned.any(it => it.right == code))
  if not named.is_empty() { return named }
  quoted = codes_among(all).filter(code => code.is_named and not is_among(code, wrong))
  if not quoted.is_empty() { return quoted }
  own_codes.filter(code => code.could_stand_alone())
}

// If they write both "WEB 1042" and "1042", it's the first that a reply has to agree with.
fn fullest_forms(given: [Code]) -> List<Code> {
  claim every kept in result { given.has(kept) }
  claim every code in given {
    any kept in result { digits_of(kept.id) == digits_of(code.id) }
  }

  prove every code in given {
    any kept in given {
      digits_of(kept.id) == digits_of(code.id) and not is_cut_short(kept, given)
    }
  } by {
    longest_form_is_kept(code, given)
  }

  given.filter(code => not is_cut_short(code, given))
}

fn is_cut_short(code: Code, given: [Code]) -> Bool {
  given.any(full => full.short_id == code.id and full.id != code.id)
}

proof fn longest_form_is_kept(code: Code, given: [Code]) {
  require given.has(code)
  claim any kept in given {
    digits_of(kept.id) == digits_of(code.id) and not is_cut_short(kept, given)
  }

  decreases (1 << 56) - code.id.size

  if given.first_where(full => full.short_id == code.id and full.id != code.id) is some(full) {
    longest_form_is_kept(full, given)
  }
}
