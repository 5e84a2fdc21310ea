// The two slips that a reply is warned about.
import ./email { Email }
import ./english/codes { Code, codes_in }
import ./english/details { Mention, details_asked_for }
import ./text/quoting { lines_of, touches_quoted }
import ./text/sentences { sentences_of }

// The reply asks for a detail that the email already has.
pub data NeedlessAsk { asked: Mention, given: Mention }

// Every code in the reply. Its quoted lines count too, since the customer will see them.
pub fn codes_of(reply: Str) -> List<Code> {
  sentences_of(reply, lines_of(reply)).flat_map(sentence => codes_in(sentence.words))
}

pub fn wrong_order_numbers(email: Email, codes: [Code]) -> List<Code> {
  // An order number that differs from the customer's is always flagged.
  claim every code in codes {
    if code.is_named and differs_from_customers(email, code) { result.has(code) }
  }

  // The customer's own number never is.
  claim every code in result {
    every theirs in email.order_numbers { code.id != theirs.id }
  }

  if email.order_numbers.is_empty() { return [] }
  codes.filter(
    code => email.order_numbers.all(theirs => theirs.id != code.id)
      and (code.is_named or resembles_order_number(email, code))
  )
}

pub spec fn differs_from_customers(email: Email, code: Code) -> Bool {
  email.order_numbers.size > 0 and every theirs in email.order_numbers { theirs.id != code.id }
}

// A bare code of about the right length is taken for a slip, unless the customer wrote it too.
fn resembles_order_number(email: Email, code: Code) -> Bool {
  email.order_numbers.any(theirs => (digit_count(theirs) - digit_count(code)).abs() <= 1)
    and not email.sentences.any(
      sentence => codes_in(sentence.words).any(other => other.id == code.id)
    )
}

fn digit_count(code: Code) -> Int { code.id.bytes.count(byte => byte.is_digit()) }

pub fn asks_of(reply: Str) -> List<Mention> {
  lines = lines_of(reply)
  sentences_of(reply, lines)
    .filter(sentence => not touches_quoted(lines, sentence.span))
    .flat_map(sentence => details_asked_for(sentence.words))
}

pub fn needless_asks(supplied: [Mention], asks: [Mention]) -> List<NeedlessAsk> {
  // There's a warning for each ask whose detail was given, and for no other.
  claim result.map(it => it.asked)
    == asks.filter(ask => supplied.any(given => given.detail == ask.detail))

  var needless = List<NeedlessAsk>()
  for asked in asks {
    given = supplied.first_where(it => it.detail == asked.detail) else continue
    needless.push(NeedlessAsk { asked, given })
  }

  needless
}
