// What "Please allow 3 days" or "It takes a week" answers.
import ./helpers { both_legs, pairs_not, statuses, values }

// --- One wait ---

test "a time to allow, or the time that it takes, answers when" {
  pairs = """
    When will I get my refund? | I've processed your refund. Please allow 3-5 working days.
    When will my order arrive? | Please allow 3-5 working days.
    When will my order arrive? | It has been posted. Please allow 3-5 working days.
    When will my order arrive? | It was sent on Monday and takes 3-5 days.
    When will I get my refund? | I refunded it this morning; allow 5 working days.
    """
  expect pairs_not(:answered, pairs) == []
  email = "When will my lamp arrive? When will I get my refund?"
  reply = "I've processed your refund. Please allow 3-5 working days."
  expect statuses(email, reply) == [:open, :answered]
  expect values(email, reply) == ["3-5 working days"]
  expect statuses(email, "Please allow 3-5 working days.") == [:open, :open]
  expect statuses(
    "When will my order arrive?",
    "I'll check with the courier. Please allow 2 days for me to get back to you.",
  ) == [:deferred]
}

const waits: List<Text> = [
  ". Please allow 3-5 days",
  ".\n\nPlease allow up to 3-5 days for it to reach you",
  "; allow 3-5 days",
  ", so please allow around 3-5 days",
  " so you should allow 3-5 days",
  " and takes 3-5 days",
  " and should take about 3-5 days",
  ", which usually takes 3-5 days",
  ". It can take 3-5 days to arrive",
  ". Sorry for the trouble. This takes 3-5 days",
]

test "a wait answers for whatever the reply is speaking of, and for nothing else" {
  (lamp, refund) = (
    each("When will my lamp arrive?", "When will I get my lamp?"),
    each("When will I get my refund?", "When will my refund arrive?"),
  )
  (told, spoken_of, other) = each(
    ("Your lamp was sent on Monday", lamp, refund),
    ("Your order has been posted", lamp, refund),
    ("I've processed your refund", refund, lamp),
    ("It was refunded yesterday", refund, lamp),
  )
  reply = "{told}{waits[each(0..waits.size)]}."
  expect values(spoken_of, reply) == ["3-5 days"]
  expect statuses(other, reply) == [:open]
  expect statuses("{spoken_of} {other}", reply) == [:answered, :open]
  expect statuses("{other} {spoken_of}", reply) == [:open, :answered]
}

test "a wait for word from the shop never says when the order will come" {
  promise = each("I'll ask the courier", "I'll email you about the delivery", "You'll hear from us")
  wait = each(
    ". Please allow 2 days",
    ".\n\nIt can take 2 days",
    " and it takes 2 days",
    "; allow 2 days",
  )
  expect statuses("When will my order arrive?", "{promise}{wait}.") == [:deferred]
  purpose =
    each("a reply", "us to respond", "me to look into it", "us to email you a delivery date")
  expect statuses(
    "When will my order arrive?",
    "It has been posted. Please allow 2 days for {purpose}.",
  ) == [:deferred]
}

test "a wait goes past what's beside the point, and stops at anything else" {
  answered = """
    When will my order arrive? | It's been posted. Your tracking number is AB12. Allow 3 days.
    When will my order arrive? | Please allow 3-5 days, and I'll text you when it's on its way.
    When will my order arrive? | I've refunded the postage. Please allow 3 days for delivery.
    When will my order arrive? | I've refunded the postage and posted it. Please allow a week.
    When will my lamp arrive? | Please allow 3-5 days for the lamp.
    When will I get my refund? | I've refunded you. You'll get an email to confirm. Allow 5 days.
    When will I get my refund? | I've refunded you, as the courier lost it. Allow 5 days.
    When will I get my refund? | Refund processed, please allow 5 days for the funds to clear.
    When will I get my refund? | It was sent on Monday and takes 3-5 days.
    When will I hear back? | Please allow 2 days for a reply.
    """
  expect pairs_not(:answered, answered) == []
  open = """
    When will my order arrive? | Please allow 3-5 days. I've processed your refund.
    When will my order arrive? | Please allow 24 hours for the glue to dry.
    When will my order arrive? | For refunds, please allow 3-5 days.
    When will my order arrive? | We allow 30 days.
    When will my order arrive? | It was supposed to take 3 days.
    When will my order arrive? | Please allow some time.
    When will my order arrive? | I'll email you the invoice. Please allow 2 days.
    When will my lamp arrive? | I've posted your chair. Please allow 3-5 days.
    When will I get my refund? | Your order is packed. Please allow 3-5 days.
    When was it sent? | Please allow 3-5 days.
    """
  expect pairs_not(:open, open) == []
  expect statuses("When will it arrive? Can you engrave it?", "We can engrave it. It takes 2 days.")
    == [:open, :answered]
}

test "each wait in a reply goes with its own question" {
  reply = each(
    "I've refunded you. Please allow 5 days. Your lamp has been posted. Please allow 2 days.",
    "1. Please allow 2 days.\n2. It's been processed. Please allow 5 days.",
    "The lamp is ready; allow 2 days.\n\n> When will I get my refund?\nSorry. Allow 5 days.",
  )
  expect values("When will my lamp arrive? When will I get my refund?", reply)
    == ["2 days", "5 days"]
}

test "a wait answers one question about when at most" {
  lamp = "When will my lamp ship? When will my lamp arrive?"
  expect statuses(lamp, "Please allow 3 days for the lamp to arrive.") == [:open, :answered]
  calls = "When will you ring the courier? When will you ring the bank?"
  expect statuses(calls, "I'll ring them. Please allow 2 days.") == [:open, :open]
  expect statuses("When will you call me? When will I hear back?", "I'll call you. Allow 2 days.")
    == [:open, :open]
}

test "a wait doesn't say when something was done" {
  email = "When was it sent?"
  expect statuses(
    email,
    each("Delivery takes 3 days.", "Please allow 3 days for delivery.", "It takes 3 days."),
  ) == [:open]
  expect statuses(email, "Sent on Monday, takes 3 days.") == [:answered]
}

test "a wait with nothing named before it goes by what follows, or to the post" {
  pairs = """
    When will my order arrive? | Please allow 3 days. We can engrave it.
    When will my order arrive? | We have a new courier. Allow 3 days for delivery.
    """
  expect pairs_not(:answered, pairs) == []
  email = "When will my order arrive? When will I get my refund?"
  expect statuses(email, "It was sent on Monday. Please allow 3 days.") == [:answered, :open]
  expect statuses(email, "Please allow 3 days for delivery.") == [:answered, :open]
  expect statuses("When will it arrive?", "Allow 2 days, and I'll ask the courier.") == [:deferred]
  expect statuses("When will it arrive?", "We have it in stock. Please allow 3 days.") == [:open]
  expect statuses("When will it arrive? Is it oak?", "Allow 3 days. It is oak.")
    == [:answered, :answered]
}

expect statuses(
  "When will my lamp arrive? How do I return it?",
  "I've posted your chair. Please allow 3-5 days.",
) == [:open, :open]

// --- Two waits under one verb ---

const lamp_and_refund = "When will my lamp arrive? When will I get my refund?"

test "two waits in one clause each answer their own question" {
  reply = "Please allow 2 days for the lamp and 5 days for the refund."
  expect statuses(lamp_and_refund, reply) == [:answered, :answered]
  expect values(lamp_and_refund, reply) == ["2 days", "5 days"]
}

test "however two waits share a verb, each goes to its own question and shows there" {
  (email, first, second) = each(
    (lamp_and_refund, "for the lamp", "for the refund"),
    (lamp_and_refund, "for delivery", "for the refund to clear"),
    (both_legs, "for dispatch", "for delivery"),
    ("When will the lamp arrive? When will the chair arrive?", "for the lamp", "for the chair"),
  )
  (opening, joint) = (each("Please allow", "It takes"), each(" and ", ", ", ", and "))
  span = each("5 days", "a week", "3-5 working days")
  (one, other) = ("2 days {first}", "{span} {second}")
  expect statuses(email, "{opening} {one}{joint}{other}.") == [:answered, :answered]
  expect values(email, "{opening} {one}{joint}{other}.") == ["2 days", span]
  expect statuses(email, "{opening} {other}{joint}{one}.") == [:answered, :answered]
  expect values(email, "{opening} {other}{joint}{one}.")[0] == "2 days"
}

test "a second wait answers only if it has a time, and is for what was asked" {
  (reply, expected) = each(
    ("The lamp takes 2 days and the refund 5 days.", ["2 days", "5 days"].list()),
    (
      "Allow 2 days for the lamp and between 3 and 5 days for the refund.",
      ["2 days", "3 and 5 days"],
    ),
    ("Allow 2 days for the lamp, and up to 5 days for the refund.", ["2 days", "5 days"]),
    ("Allow 2 days for the lamp and 5 for the refund.", ["2 days"]),
    ("Allow 2 days for the lamp and 5 days for the chair.", ["2 days"]),
    ("Allow 2 days for the lamp and 5 days for us to email you about the refund.", ["2 days"]),
    ("Allow 2 days for the lamp and 5 days for us to look into the refund.", []),
  )
  expect values(lamp_and_refund, reply) == expected.map(it => Text(it))
}
