// Each item of a list on separate lines has its own card.
import ../answers/status { Status }
import ./helpers { statuses }

// --- Answering item by item ---

test "sending one item of a list leaves the others" {
  email = "Please send me:\n- a receipt\n- a returns label\n- a spare bulb"
  expect statuses(email, "I've sent you a receipt.") == [:answered, :open, :open]
  expect statuses(email, "I've sent you a receipt, a returns label and a spare bulb.")
    == [:answered, :answered, :answered]
}

test "a bare yes is for a whole list, unless the reply goes through its items" {
  email = "Please send me:\n- a receipt\n- a returns label\n- a spare bulb"
  expect statuses(email, "Yes, of course.") == [:answered, :answered, :answered]
  expect statuses(email, "No problem.\n\nI've sent you a receipt.") == [:answered, :open, :open]
}

test "however a list is asked for and marked, just the items that are answered show so" {
  set_time_limit(120s)
  (heading, answer) = each(
    ("Please send me:", "I've sent you _."),
    ("Hi Sam, could you send the following?\n", "I'll send _."),
    ("I'd like to cancel these items:", "I've cancelled _."),
    ("Do you have these in stock:", "We have _ in stock."),
    ("How much are:", "It's £5 for _."),
    ("When will you deliver:", "We'll deliver _ on Friday."),
  )
  markers = each(
    ["- ", "- ", "- "],
    ["-", "-", "-"],
    ["•\t", "•\t", "•\t"],
    ["  ·\u{a0}", "  ·\u{a0}", "  ·\u{a0}"],
    ["1.\t", "2.\t", "3.\t"],
    ["a) ", "b) ", "c) "],
    ["A. ", "B. ", "C. "],
    ["(i) ", "(ii) ", "(iii) "],
  )
  things = ["the lamp", "the chair", "the rug"]
  email = heading + List.filled_by(3, i => "\n{markers[i]}{things[i]}").join("")
  for told in ["", "0", "2", "0 1", "0 1 2"] {
    answered = told.words().list().filter_map(it => it.to_int())
    reply = answered.map(i => answer.replace("_", things[i])).join(" ")
    expect statuses(email, reply)
      == List.filled_by(3, i => if answered.has(i) { Status.answered } else { Status.open })
  }
}

// --- Answering the whole list ---

const lamp_and_chair = "Please refund these:\n- the lamp\n- the chair"

test "a list on separate lines can be answered as a whole" {
  expect statuses(lamp_and_chair, "I've refunded them.") == [:answered, :answered]
  expect statuses(lamp_and_chair, "I've refunded one of them.") == [:open, :open]
  expect statuses(lamp_and_chair, "I'll ask my manager about them.") == [:deferred, :deferred]
  expect statuses(lamp_and_chair, "I've refunded the chair.") == [:open, :answered]

  papers = "Please send me:\n- a receipt\n- a returns label"
  expect statuses(papers, "I've sent both.") == [:answered, :answered]
  expect statuses("{papers}\n- a spare bulb", "I've sent both.") == [:open, :open, :open]
  expect statuses("{papers}\n- a spare bulb", "I've sent them.")
    == [:answered, :answered, :answered]

  details = "Please update my details:\n- Name: Jo Brown\n- Phone: 07700 900123"
  expect statuses(details, "I've updated your details.") == [:answered, :answered]
  expect statuses(details, "I've updated your phone number.") == [:open, :answered]
}

fn list_of(heading: Str, items: [Str]) -> Text { heading + items.map(it => "\n- {it}").join("") }

const headings_and_answers = [
  ("Please refund these:", "I've refunded _."),
  ("Please send me:", "I've sent _."),
  ("Could you engrave the following?", "Yes, we can engrave _."),
  ("Do you have these in stock:", "We have _ in stock."),
  ("How much are:", "It's £5 for _."),
  ("When will you deliver:", "We'll deliver _ on Friday."),
]

test "words that name no item speak for all of a list or for none of it" {
  set_time_limit(120s)
  (heading, answer) = headings_and_answers[each(0..headings_and_answers.size)]
  (count, article) = each((2, "the"), (3, "the"), (2, "a"), (3, "a"))
  email = list_of(heading, ["{article} lamp", "{article} chair", "{article} rug"][..count])
  (words, is_for_all) = each(
    ("them", true),
    ("them all", true),
    ("all of these", true),
    ("everything", true),
    ("both", count == 2),
    ("both of them", count == 2),
    ("one of them", false),
    ("some of these", false),
    ("the first of them", false),
  )
  for (reply, status) in [
    (answer.replace("_", words), Status.answered),
    ("I'll ask my manager about {words}.", Status.deferred),
  ] {
    wanted = List.filled(count, if is_for_all { status } else { Status.open })
    expect statuses(email, reply) == wanted
    expect statuses(email, "Hi Jo,\n\n1. {reply}\n\nKind regards,\nSam") == wanted
  }
}

test "a sentence that names no item is never taken for just the first" {
  set_time_limit(120s)
  (heading, answer) = headings_and_answers[each(0..headings_and_answers.size)]
  email = list_of(heading, ["the lamp", "the chair", "the rug"])
  words = each("it", "one", "one item", "the second", "the other", "all three", "your order", "you")
  for reply in [answer.replace("_", words), "I'll ask about {words}.", "I'll check."] {
    for opening in ["", "Yes. ", "No problem.\n\n"] {
      found = statuses(email, opening + reply)
      expect found.all(it => it == found[0])
    }
  }
}

test "an it or a them goes on about the items that the reply has named" {
  (heading, answer) = each(
    ("Please refund these:", "I've refunded _."),
    ("Do you have these in stock:", "We have _ in stock."),
  )
  email = list_of(heading, ["the lamp", "the chair", "the mugs"])
  (opening, words, wanted) = each(
    ("Thanks for asking about the chair.", "it", [Status.open, :answered, :open]),
    ("Thanks for asking about the mugs.", "them", [Status.open, :open, :answered]),
    ("I found the lamp and the chair.", "them", [Status.answered, :answered, :open]),
    ("I found the chair. I found the mugs.", "these", [Status.open, :answered, :answered]),
  )
  expect statuses(email, "{opening} {answer.replace("_", words)}") == wanted
}

test "a list is answered in its heading's own words, and only an item by that item's" {
  details = "Please update my details:\n- Name: Jo Brown\n- Phone: 07700 900123"
  mugs = "Please refund these mugs:\n- the red one\n- the blue one"
  orders = "Please cancel:\n- order 48213\n- order 48214"
  lamps = "Please refund these:\n- the desk lamp\n- the floor lamp"
  (email, reply, wanted) = each(
    (details, "Hi Jo,\nI've updated your details on our system, Jo.", [Status.answered, :answered]),
    (details, "Your details have been changed.", [Status.answered, :answered]),
    (details, "I'll check your details.", [Status.deferred, :deferred]),
    (details, "I've updated one of your details.", [Status.open, :open]),
    (details, "I've updated your order.", [Status.open, :open]),
    (lamp_and_chair, "I've refunded you in full.", [Status.answered, :answered]),
    (lamp_and_chair, "Refunds take 5 days.", [Status.open, :open]),
    (lamp_and_chair, "I've refunded £40.", [Status.open, :open]),
    (lamp_and_chair, "Yes.\n\nI've refunded one of them.", [Status.open, :open]),
    (
      lamp_and_chair,
      "Your refund is on its way. I've refunded the chair.",
      [Status.open, :answered],
    ),
    (mugs, "I've refunded the mugs.", [Status.answered, :answered]),
    (mugs, "I've refunded the mug.", [Status.open, :open]),
    (lamps, "I've refunded the lamps.", [Status.answered, :answered]),
    (lamps, "I've refunded the lamp.", [Status.open, :open]),
    (orders, "I've cancelled your orders.", [Status.answered, :answered]),
    (orders, "I've cancelled your order.", [Status.open, :open]),
    (orders, "I've cancelled order 48214.", [Status.open, :answered]),
  )
  expect statuses(email, reply) == wanted
}

test "what's said of a whole list leaves the rest of the email, and the other way round" {
  email = "Do you sell candles?\n\n{lamp_and_chair}\n\nPlease send me:\n- a receipt\n- a label"
  expect statuses(email, "I've refunded them.") == [:open, :answered, :answered, :open, :open]
  expect statuses(email, "I've sent both.") == [:open, :open, :open, :answered, :answered]
  expect statuses(email, "We sell candles. I'll send them today.")
    == [:answered, :open, :open, :open, :open]
  expect statuses("Is it oak? {lamp_and_chair}", "I'll ask my manager about them.")
    == [:open, :deferred, :deferred]
}

test "a promise may be for a whole list of questions, but an answer is for its own" {
  email = "Can you tell me:\n- the price\n- what they're made of"
  expect statuses(email, "I'll check them.") == [:deferred, :deferred]
  expect statuses(email, "I'll check the price.") == [:deferred, :open]
  expect statuses(email, "They're £40.") == [:answered, :open]
}

expect statuses(
  "When will you deliver:\n- the lamp\n- the chair",
  "We'll deliver them on Friday, but not the chair.",
) == [:answered, :open]

// A time to allow answers one question about when at most, and can't be just the first item's.
expect statuses("When will you deliver:\n- the lamp\n- the chair", "They take 3 days to arrive.")
  == [:open, :open]

expect statuses(lamp_and_chair, "I've refunded the lamp and I'll check on the other.")
  == [:answered, :deferred]

// --- Beside the rest of the email ---

test "what may be said of the parcel isn't taken for a list of things to send" {
  papers = "Please send me:\n- a receipt\n- a label"
  (question, reply, status) = each(
    ("I ordered two mugs. Where are they?", "They are on their way.", Status.answered),
    ("My mugs haven't arrived.", "They will arrive on Friday.", Status.answered),
    ("When will my mugs arrive?", "They were sent on Monday.", Status.open),
    ("When will my lamp arrive?", "I'll ask the courier.", Status.deferred),
    ("When will my lamp arrive?", "I'll ask the courier when they can come.", Status.deferred),
  )
  expect statuses("{question} {papers}", reply) == [status, :open, :open]
  expect statuses("When will my lamp arrive? {papers}", "I've sent you both.")
    == [:open, :answered, :answered]
}

expect statuses(
  "Please send me:\n- a receipt\n- a spare bulb",
  "I'll call you tomorrow and send a replacement.",
) == [:open, :answered]
