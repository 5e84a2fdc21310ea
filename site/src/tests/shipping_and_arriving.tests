// The two legs of a parcel's journey each need their own date.
import ../answers/status { Status }
import ./helpers { both_legs, ruled, statuses, thing_letters, values }

// --- A date for one leg ---

test "a date for shipping doesn't say when it arrives, nor the other way round" {
  expect statuses(both_legs, "It ships on Monday.") == [:answered, :open]
  expect statuses(both_legs, "It will arrive on Friday.") == [:open, :answered]
  expect statuses(both_legs, "It ships on Monday. I'll check when it will arrive.")
    == [:answered, :deferred]
  expect statuses(both_legs, "It ships on Monday and will arrive on Friday.")
    == [:answered, :answered]
}

test "each leg of the journey is answered by its own date, and shows that one" {
  (ships, arrives) = each(
    ("When will my order ship?", "When will it arrive?"),
    ("When will the lamp be dispatched?", "When is it due?"),
    ("When will you send it?", "When will I get it?"),
  )
  leaving = each("it ships", "we'll post it")
  arriving = each("it will arrive", "you should have it", "delivery will be")
  (left, arrived) = each(("on Monday", "soon"), ("soon", "on Friday"), ("on Monday", "on Friday"))
  (first, second) = ("{leaving} {left}", "{arriving} {arrived}")
  joint = each(". ", " and ", ".\n\n")
  reply = each("{first}{joint}{second}.", "{second}{joint}{first}.")
  dates = [left, arrived].filter_map(it => it.strip_prefix("on ")).map(it => Text(it))
  expected = [left, arrived].map(it => if it == "soon" { Status.open } else { :answered })
  expect statuses("{ships} {arrives}", reply) == expected
  expect statuses("{arrives} {ships}", reply) == expected.reversed()
  expect values("{ships} {arrives}", reply) == dates
}

test "a date's leg is told by its own words, or by its paragraph" {
  (reply, expected) = each(
    ("It's shipping on Monday.", [Status.answered, :open]),
    ("It's due to ship on Monday.", [Status.answered, :open]),
    ("We'll send it by express delivery on Monday.", [Status.answered, :open]),
    ("It will arrive soon after it ships on Monday.", [Status.answered, :open]),
    ("It will arrive 2 days after it ships.", [Status.open, :answered]),
    ("You'll have it on Friday.", [Status.open, :answered]),
    ("It has been posted. Friday.", [Status.open, :answered]),
    ("It will arrive on Friday. Please allow 3 days.", [Status.open, :answered]),
    ("It ships on Monday. Please allow 3 days.", [Status.answered, :answered]),
    ("Monday for dispatch and Friday for delivery.", [Status.answered, :answered]),
    ("The courier is booked for Monday.", [Status.open, :open]),
    ("> When will it arrive?\nSorry for the delay. Friday.", [Status.open, :answered]),
    ("> {both_legs}\nIt ships on Monday.", [Status.answered, :open]),
  )
  expect statuses(both_legs, reply) == expected
}

test "the two legs are kept apart however they're asked about, and only if both are" {
  email = each(
    "When was it sent? When will it arrive?",
    "Can you tell me when it was sent, and when it will arrive?",
    "When will the blue lamp ship? When will the lamp arrive?",
    "When will my lamp leave the warehouse? When will it arrive in Leeds?",
  )
  expect statuses(email, "It will arrive on Friday.") == [:open, :answered]
  expect statuses("When will it arrive?", "It ships on Monday.") == [:answered]
  expect statuses("When will it ship?", "It will arrive on Friday.") == [:answered]
  two_lamps = "When will the blue lamp ship? When will the red lamp arrive?"
  expect statuses(two_lamps, "The red lamp ships on Monday.") == [:open, :answered]
  expect statuses("When will the lamp ship? When will it arrive?", "The chair ships on Monday.")
    == [:open, :open]
  expect statuses(
    "When will my order ship? When will I get the label?",
    "I'll email the label today.",
  ) == [:open, :answered]
}

test "the clerk can answer one leg with the other's date" {
  reply = "It ships on Monday."
  linked = ruled("when will it arrive #1", "it ships on monday #1", true)
  expect statuses(both_legs, reply, corrections: linked) == [:answered, :answered]
  expect statuses(both_legs, each("> When will it arrive?\n{reply}", "2. {reply}"))
    == [:open, :answered]
}

test "one question about both shipping and arriving needs a date for each" {
  email = each(
    "When will my order ship and arrive?",
    "When will it be dispatched and delivered?",
    "What are the shipping date and the delivery date?",
  )
  (reply, expected) = each(
    ("It ships on Monday.", Status.open),
    ("It will arrive on Friday.", Status.open),
    ("Shipping takes 2 days.", Status.open),
    ("It ships on Monday. I'll check when it will arrive.", Status.deferred),
    ("It ships on Monday. Please allow 3 days.", Status.answered),
    ("It ships on Monday and will arrive on Friday.", Status.answered),
  )
  expect statuses(email, reply) == [expected]
  expect statuses("How long does it take to ship and arrive?", "5 days.") == [:answered]
}

// --- A time to allow for one leg ---

test "a time to allow for dispatch says when it ships, and one for delivery when it arrives" {
  expect statuses(
    "When will my order ship? When will it arrive?",
    "Please allow 2 days for dispatch.",
  ) == [:answered, :open]
  expect statuses(
    "When will the lamp ship? When will it arrive?",
    "Please allow 3 days for the lamp to arrive.",
  ) == [:open, :answered]
}

test "a wait goes to its own leg of the journey, whichever question names the goods" {
  (ships, arrives) = each(
    ("When will my order ship?", "When will it arrive?"),
    ("When will the lamp be dispatched?", "When will it arrive?"),
    ("When will you send it?", "When will the lamp be delivered?"),
    ("When will my lamp ship?", "When will I get my lamp?"),
  )
  opening = each("", "Your order is packed. ")
  (wait, is_for_dispatch) = each(
    ("Please allow 2 days for dispatch.", true),
    ("Please allow 2 days for us to post it.", true),
    ("Allow 2 days before it ships.", true),
    ("Dispatch takes 2 days.", true),
    ("Please allow 2 days for delivery.", false),
    ("It takes 2 days to arrive.", false),
    ("Please allow 2 days from dispatch.", false),
    ("It has been posted. Please allow 2 days.", false),
  )
  expected: List<Status> = if is_for_dispatch { [:answered, :open] } else { [:open, :answered] }
  expect statuses("{ships} {arrives}", opening + wait) == expected
  expect statuses("{arrives} {ships}", opening + wait) == expected.reversed()
}

test "a wait that could be for either leg answers neither, and one question takes any" {
  reply = each("Shipping takes 2 days.", "Please allow 2 days for dispatch and delivery.")
  expect statuses("When will my order ship? When will it arrive?", reply) == [:open, :open]
  expect statuses("When will it arrive?", each(reply, "Please allow 2 days for dispatch."))
    == [:answered]
  expect statuses(
    "When will my refund be sent? When will my order arrive?",
    "Please allow 2 days for dispatch.",
  ) == [:open, :answered]
  expect values(
    "When will the lamp ship? When will it arrive?",
    "Delivery takes 3 days. Please allow 2 days for dispatch.",
  ) == ["2 days", "3 days"]
}

// --- Words for leaving ---

test "going out today says when it ships" {
  reply = "It's going out today, so it should be with you on Friday."
  expect statuses(both_legs, reply) == [:answered, :answered]
  expect values(both_legs, reply) == ["today", "Friday"]
}

test "each word for leaving says when it ships and not when it arrives, in any tense" {
  (plain, present, going) = each(
    ("go out", "goes out", "going out"),
    ("leave us", "leaves us", "leaving us"),
    ("go in the post", "goes in the post", "going in the post"),
    ("ship", "ships", "shipping"),
  )
  leaving = each("It will {plain}", "It {present}", "It's {going}", "Your order will be {going}")
  expect statuses(both_legs, "{leaving} today.") == [:answered, :open]
  expect values(both_legs, "{leaving} today, so it should be with you on Friday.")
    == ["today", "Friday"]
}

test "not all that goes out is shipped" {
  reply = each("I'm going out today.", "It's going out of stock today.")
  expect statuses(both_legs, reply) == [:open, :open]
  expect statuses(both_legs, "It's going out for delivery today.") == [:open, :answered]
}

// --- The day that it was shipped ---

test "the day that it was shipped answers when it will ship" {
  reply = "It was shipped yesterday and will arrive on Friday."
  expect statuses(both_legs, reply) == [:answered, :answered]
  expect values(both_legs, reply) == ["yesterday", "Friday"]
  expect statuses(both_legs, "It was shipped yesterday.") == [:answered, :open]
  expect statuses(both_legs, "It should have shipped yesterday.") == [:open, :open]
  expect statuses("When will my order ship?", "It was shipped yesterday.") == [:answered]
  expect statuses("When will my order arrive?", "It was shipped yesterday.") == [:open]
}

test "the day that it really was shipped says when it ships, and never when it arrives" {
  shipped = each(
    "It was shipped _",
    "Your order was dispatched _",
    "We posted it _",
    "It went out _",
    "It left our warehouse _",
    "I'm pleased to say that it was sent _ by courier",
    "It was due last month and was shipped _",
  )
  reply = shipped.replace("_", each("yesterday", "on 3 January", "this morning", "2 days ago"))
  arrives = each("When will it arrive?", "When will I get it?")
  expect statuses("When will my order ship?", "{reply}.") == [:answered]
  expect statuses("When will you send it? {arrives}", "{reply}.") == [:answered, :open]
  expect statuses(arrives, each("{reply}.", "> {arrives}\n{reply}.")) == [:open]
  expect thing_letters("When will it ship and arrive?", "{reply}.") == "ao"
  expect thing_letters("When will it ship and arrive?", "{reply} and will arrive on Friday.")
    == "aa"
}

test "a past day doesn't say when it ships, unless the goods really were shipped then" {
  reply = each(
    "It should have been packed and shipped yesterday.",
    "It was due to be shipped yesterday.",
    "It was to have shipped yesterday.",
    "We tried to get it shipped yesterday.",
    "It wasn't shipped yesterday.",
    "Nothing was shipped yesterday.",
    "I think it was shipped yesterday.",
    "We've shipped your order of 3 January.",
    "It was ordered on Monday and has been shipped.",
    "It was shipped 2 days late.",
    "It was packed yesterday.",
    "It was shipped and arrived yesterday.",
    "I sent you an email yesterday.",
    "You posted it on Monday.",
    "I went out yesterday.",
    "We shipped the chair yesterday.",
    "The chair was shipped yesterday.",
  )
  expect statuses("When will my lamp ship?", reply) == [:open]
  expect statuses("When will my lamp ship? When will it arrive?", reply) == [:open, :open]
}

expect statuses("When will the replacement ship?", "Your order was shipped on Monday.") == [:open]

test "the day that it was shipped goes first to a question about the past" {
  expect statuses("When will you ship the lamp? When was it sent?", "It was posted on Monday.")[1]
    == :answered
}

expect values(
  "When will my lamp ship?",
  "We shipped the chair yesterday and will ship your lamp on Friday.",
) == ["Friday"]
