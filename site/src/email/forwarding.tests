import ../review/corrections { Corrections }
import ../review/review { Review }
import ../text/span { Span }
import ../text/words { wording }
import ./email { Email }

const gmail_line = "---------- Forwarded message ---------"

// All that's made of an email, with each span counted from `start`.
fn reading(email: Email, start: Int) -> List<Text> {
  reply = "Order 48231 will arrive on Friday. We'll replace the mug. What's your phone number?"
  review = Review(email, reply, Corrections {})
  review.items.map(it => "card {it.key} {it.status.name} {place(it.request.span, start)}")
    + email.order_numbers.map(it => "order {it.id} {place(it.span, start)}")
    + email.disowned.map(it => "disowned {it.id} {place(it.span, start)}")
    + email.details.map(it => "detail {it.detail.name} {place(it.span, start)}")
    + email.sentences_left().map(it => "left {place(it.span, start)}")
    + email.lines.filter(it => it.is_quoted).map(it => "older {place(it.span, start)}")
    + ["{email.ignored_count} ignored, {review.warning_count()} warnings"]
}

fn place(span: Span, start: Int) -> Text { "{span.start - start}-{span.end - start}" }

const notes: List<Text> = [
  "",
  "Sam, can you deal with this one?\n\n",
  "I think this is order 48231. My phone number is 07700 900123.\n",
  "It isn't order 48213. Zoë says the vase is cracked 🙁 Please help\r\n\r\n",
  "From: Al <al@example.com>\nSubject: Fwd: Order 48231\n\nCould you tell me:\nOrder number:\n",
  "> Is it order 48231?\nOn 4 Jan, Al wrote:\nWhen?\n-----Original Message-----\n",
]

const emails: List<Text> = [
  "",
  "When will my lamp arrive? The mug arrived chipped.",
  "From: Jo <jo@example.com>\nDate: 7 Jan 2027\nSubject: Order 48213\nTo: a@example.com\n\nWhy?",
  "\r\nFrom: Jo\r\nSent: Monday\r\nSubject: Where is my lamp?\r\n\r\nWhere is my lamp?",
  "Please help",
  "What can you do?",
  "- the price\n- 48213",
  "It's order 48213, not order 48231. My phone number is 07700 900456.",
  "Any news?\n\nOn 4 Jan, Sam wrote:\n> Thanks for order 48213. Is it blue?",
  "Is it oak?\n\nFrom: Shop\nSent: Monday\n\nIs it blue?",
  "Is it oak?\n\nBegin forwarded message:\n\nIs it blue?",
]

test "a forwarded email is read just as it would be alone, whatever the note says" {
  top = "{notes[each(0..notes.size)]}{each(gmail_line, "Begin forwarded message:\r")}\n"
  own = emails[each(0..emails.size)]
  expect reading(Email(customers_text(top + own, true)), top.size) == reading(Email(own), 0)
}

test "any text at all is read the same when it's forwarded as when it's alone" (
  note: Text,
  own: Text,
) {
  pasted = "{note}\n{gmail_line}\n{own}"

  // The note may have such a line of its own, which then counts.
  start = (forward_line(note)?.end else "{note}\n{gmail_line}".size) + 1
  expect reading(Email(customers_text(pasted, true)), start) == reading(Email(pasted[start..]), 0)
}

test "the note gets no card even if the clerk has added its sentence" {
  pasted = "The lid smells.\n{gmail_line}\nThanks."
  added = Email(pasted).sentences.map(it => wording(it.words))
  expect Email(customers_text(pasted, false), added: added).requests.size == 1
  expect Email(customers_text(pasted, true), added: added).requests.is_empty()
}

test "nothing is blanked until the clerk chooses, or if there's no line" {
  note = notes[each(0..notes.size)]
  pasted = "{note}{gmail_line}\nIs it oak?"
  expect customers_text(pasted, false) == pasted
  expect customers_text(note, true) == note
}

expect customers_text("Zoë\nForwarded message", true) == " ".repeat(22)
