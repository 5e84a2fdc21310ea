// The two slips that a reply is warned about.
import ../email/email { Email }
import ../english/details/details { Mention, details_asked_in }
import ../english/details/order_numbers { Code, codes_among, codes_in, digits_of, is_among }
import ../text/quoting { lines_of, touches_quoted }
import ../text/sentences { sentences_of }

// The reply asks for a detail that the email already has.
pub data NeedlessAsk { asked: Mention, given: Mention }

// Every code in the reply. Its quoted lines count too, since the customer will see them.
pub fn codes_of(email: Email, reply: Str) -> List<Code> {
  codes_among(sentences_of(reply, lines_of(reply)), theirs: email.order_numbers + email.disowned)
}

pub fn wrong_order_numbers(email: Email, codes: [Code]) -> List<Code> {
  // An order number that differs from the customer's is always flagged.
  claim every code in codes {
    if code.is_named and differs_from_customers(email, code) { result.has(code) }
  }

  // In particular, so is one whose digits aren't those of any of theirs, whatever its prefix.
  claim every code in codes {
    if code.is_named and has_other_digits(email, code) { result.has(code) }
  }

  // So is one that they disown, unless it's a shorter form of their own too.
  claim every code in codes {
    if is_among(code, email.disowned) and not is_among(code, email.order_numbers) {
      result.has(code)
    }
  }

  // Nothing is flagged that the reply doesn't have, nor any other if the customer has no number.
  claim every code in result {
    codes.has(code) and (email.order_numbers.size > 0 or is_among(code, email.disowned))
  }

  // The customer's own number never is.
  claim every code in result {
    every theirs in email.order_numbers { not code.is_same_as(theirs) }
  }

  codes.filter(code => {
    not is_among(code, email.order_numbers)
      and (is_among(code, email.disowned)
        or (code.is_named and not email.order_numbers.is_empty())
        or resembles_order_number(email, code))
  })
}

pub spec fn differs_from_customers(email: Email, code: Code) -> Bool {
  email.order_numbers.size > 0
    and every theirs in email.order_numbers { not code.is_same_as(theirs) }
}

pub spec fn has_other_digits(email: Email, code: Code) -> Bool {
  email.order_numbers.size > 0
    and every theirs in email.order_numbers { digits_of(code.id) != digits_of(theirs.id) }
}

// A bare code that's like theirs is taken for a slip, unless the customer wrote it too.
fn resembles_order_number(email: Email, code: Code) -> Bool {
  email.order_numbers.any(theirs => is_like(code, theirs))
    and not email.sentences.any(
      sentence => codes_in(sentence.words).any(other => other.is_same_as(code))
    )
}

// It has about as many digits, or is the same sort of jumble, or is only two characters out.
fn is_like(code: Code, theirs: Code) -> Bool {
  if code.digit_count() >= 4 and (code.digit_count() - theirs.digit_count()).abs() <= 1 {
    return true
  }

  shared = code.id.common_prefix(theirs.id).size + code.id.common_suffix(theirs.id).size
  (code.id.size - theirs.id.size).abs() <= 1
    and ((code.is_jumbled() and theirs.is_jumbled()) or shared >= code.id.size - 2)
}

pub fn asks_of(reply: Str) -> List<Mention> {
  lines = lines_of(reply)
  var asks = List<Mention>(), in_asking_list = false
  for sentence in sentences_of(reply, lines) {
    if touches_quoted(lines, sentence.span) { continue }
    asks.append(details_asked_in(sentence, edit in_asking_list))
  }

  asks
}

pub fn needless_asks(supplied: [Mention], asks: [Mention]) -> List<NeedlessAsk> {
  // There's a warning for each ask whose detail was given, and for no other.
  claim result.map(it => it.asked)
    == asks.filter(ask => supplied.any(given => given.detail == ask.detail))

  // What a warning points to is the very detail that's asked for.
  claim every it in result {
    supplied.has(it.given) and it.given.detail == it.asked.detail
  }

  var needless = List<NeedlessAsk>()
  for asked in asks {
    given = supplied.first_where(it => it.detail == asked.detail) else continue
    needless.push(NeedlessAsk { asked, given })
  }

  needless
}
