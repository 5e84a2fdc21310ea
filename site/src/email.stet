// What a customer's email asks for, and what it tells the shop.
import ./english/asks { asks_in }
import ./english/codes { Code, codes_in }
import ./english/details { Mention, details_given }
import ./request { Request, is_tag_question }
import ./text/quoting { Line, header_name, lines_of, touches_quoted }
import ./text/sentences { Sentence, sentences_of }
import ./text/words { wording }

pub type Email {
  pub readonly lines: List<Line>,
  // The customer's own sentences, without the quoted ones.
  pub readonly sentences: List<Sentence>,
  pub readonly requests: List<Request>,
  // How many requests were left out because they're in older mail.
  pub readonly ignored_count: Int,
  pub readonly order_numbers: List<Code>,
  pub readonly details: List<Mention>,
}
  // No part of a request is in quoted older mail, even if the clerk added it by hand.
  claim every request in @requests {
    every line in @lines { not (line.is_quoted and line.span.overlaps(request.span)) }
  }

// `added` has the wording of each sentence that the clerk has marked as a request.
pub fn Email.new(text: Str, added: [Text] = []) -> Email {
  claim result.lines == lines_of(text)

  lines = lines_of(text)
  sentences = sentences_of(text, lines).filter(
    sentence => header_name(sentence.span.cut_from(text)) is none | some("subject" | "from")
  )
  own = sentences.filter(sentence => not touches_quoted(lines, sentence.span))
  found = requests_in(text, sentences, added)
  requests = found.filter(request => not touches_quoted(lines, request.span))
  order_numbers = order_numbers_in(own, sentences)
  details = order_numbers.map(code => Mention { detail: :order_number, span: code.span })
    + own.flat_map(sentence => details_given(sentence.words))
  Email {
    lines,
    sentences: own,
    ignored_count: found.size - requests.size,
    requests,
    order_numbers,
    details,
  }
}

fn requests_in(text: Str, sentences: [Sentence], added: [Text]) -> List<Request> {
  var requests = List<Request>()
  for i, sentence in sentences {
    var before = if i > 0 and not sentence.starts_paragraph {
      sentences[i - 1].words[..]
    } else {
      sentence.words[..0]
    }

    asks = asks_in(sentence.words)
    if asks.is_empty() and added.has(wording(sentence.words)) {
      requests.push(Request(text, sentence.words, before))
    }

    var done = 0
    for ask in asks {
      if ask.from - done > 2 { before = sentence.words[done..ask.from] }
      words = sentence.words[ask.from..ask.to]
      follows_request = before.any(word => requests.last()?.span.covers(word.span) == true)
      if not (follows_request and is_tag_question(words)) {
        requests.push(Request(text, words, before))
      }

      done = ask.from
    }
  }

  requests
}

// What the customer says now comes first, since older mail may have the number wrong.
fn order_numbers_in(own: [Sentence], all: [Sentence]) -> List<Code> {
  own_codes = own.flat_map(sentence => codes_in(sentence.words))
  if own_codes.any(code => code.is_named) { return own_codes.filter(code => code.is_named) }
  quoted = all.flat_map(sentence => codes_in(sentence.words)).filter(code => code.is_named)
  if quoted.is_empty() { own_codes.filter(code => code.id.size >= 5) } else { quoted }
}
