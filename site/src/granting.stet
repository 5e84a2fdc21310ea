// Tells a promise to check from a promise to do the very thing that the customer asked for.
// "I'll ring the courier" defers "When will it arrive?", but answers "Can you ring the courier?"
import ./english/contacts { contacts_in }
import ./english/stance { contacts_promised, is_promise }
import ./english/topics { topic_at, topics_of }
import ./relevance { is_about_post }
import ./request { Request }
import ./statement { Statement }
import ./text/phrases { Phrases }
import ./text/words { Word }

const reporting_back = Phrases([
  "check|investigate",
  "find out",
  "let you|me|us know",
  "back to you|me|us",
  "update|tell|keep you|me|us",
])

const enquiring = Phrases(["if|whether|when|where|why|what|how|see"])
const doers = Phrases(["i|we|you|someone|please|kindly"])
const favours = Phrases(["can|could|would|will you [please|also|just]", "please"])
const purposes = Phrases(["and|to"])

pub fn grants(request: Request, statement: Statement) -> Bool {
  // A promise that contacts nobody, such as "I'll check", is never taken for an answer.
  claim if contacts_promised(statement.words).is_empty() { not result }

  promised = statement.contact else return false
  rest = statement.words[promised.place.to..]
  if is_promise(statement.words[..promised.place.from]) or reporting_back.is_in(statement.words) {
    return false
  }

  is_asked_for = contacts_in(request.words).any(asked => {
    promised.fulfils(asked)
      and is_for_the_shop(request.words[..asked.place.from])
      and not wants_news(request.words[asked.place.to..])
  })

  is_asked_for or (promised.verb != "ask" and does_the_favour(request, rest))
}

// "When can I ring the courier?" doesn't ask the shop to.
fn is_for_the_shop(lead_up: [Word]) -> Bool {
  doer = doers.all_in(lead_up).last() else return lead_up.is_empty()
  lead_up[doer.from].text is not ("i" | "we")
}

fn wants_news(words: [Word]) -> Bool { enquiring.is_in(words) or reporting_back.is_in(words) }

// As the end of "I'll ring the warehouse and cancel it" does for "Please cancel my order."
fn does_the_favour(request: Request, rest: [Word]) -> Bool {
  if request.need is not (:yes_or_no | :confirmation) or wants_news(rest) { return false }
  favour = favours.first_in(request.words) else return false
  deed = request.words.get(favour.to) else return false
  topic_at(request.words, favour.to).0 is not none
    and purposes.all_in(rest).any(purpose => rest.get(purpose.to)?.text == deed.text)
    and request.focus.all(topic => is_about_post(topic) or topics_of(rest).has(topic))
}
