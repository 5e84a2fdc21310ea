import ../../text/words { span_of, words_of }

fn asked(text: Str) -> Text {
  words = words_of(text)
  asks_in(words).map(it => span_of(words[it.from..it.to]).cut_from(text)).join("|")
}

test "a sentence that asks several things is split" {
  expect asked("Can you wrap it, and if so how much is that?")
    == "Can you wrap it|how much is that?"
  expect asked("Is it in stock and does the lid lock?") == "Is it in stock|does the lid lock?"
  expect asked("Tell me the price, and when it will ship.") == "Tell me the price|when it will ship"
  expect asked("Please cancel it and refund my card.") == "Please cancel it|refund my card"
  expect asked("Where is it, why is it late, and who has it?")
    == "Where is it|why is it late|who has it?"
}

test "a sentence that asks one thing stays whole" {
  text = each(
    "Do you have it in black and white?",
    "Can I swap it, or do I need to reorder?",
    "Could you send the lid, which is missing?",
    "Can you resend it, please?",
    "You ship to Ireland?",
    "do you sell spare lids",
    "I'd like a refund",
    "Can you help me choose a size?",
  )
  expect asked(text) == text
}

test "what leads up to a request is left out" {
  expect asked("When I opened it, it was cracked, so can I swap it?") == "can I swap it?"
  expect asked("It came and is the wrong size, can I swap it?") == "can I swap it?"
  expect asked("Oh, and by the way: when do you open?") == "when do you open?"
}

test "statements and pleasantries ask nothing" {
  text = each(
    "It came and is the wrong size.",
    "How are you?",
    "Please find a photo attached.",
    "Can you help?",
    "Please advise.",
    "Let me know if you need anything else.",
    "Have a nice day!",
    "What a lovely mug!",
    "When it came I was out.",
    "Subject: Re: When is it due?",
    "I'd like to thank you.",
    "Hello?",
    "",
  )
  expect asked(text) == ""
}

test "each exception drops its own sentence, and keeps the request that's worded like it" {
  (dropped, kept) = each(
    ("Please find the receipt attached", "Please find out where it is"),
    ("Please find enclosed a photo", "Please find me another one"),
    ("Please see the photo", "Please see if it's in stock"),
    ("Please see below", "Please see what you can do about the lid"),
    ("Please accept my sincere apologies", "Please accept my return"),
    ("To unsubscribe, please click here", "Please unsubscribe me"),
    ("Would you like to unsubscribe?", "Can I unsubscribe?"),
    ("If you got this email in error, please tell me", "Did I get this email in error?"),
    ("Could you tell me:", "Could you tell me: when it ships?"),
    ("Refund received", "Refund my card"),
    ("Cancel culture is odd", "Cancel order 48213"),
    ("I had to go and cancel my order", "Cancel my order"),
    ("I wish to thank you", "I wish to return it"),
  )
  expect asked(dropped) == "" and asked(kept) == kept
  expect asked("Thanks, and {kept}") == kept
}

const errands_to_run: List<Text> = [
  "wrap it", "deliver it on Friday", "ship the rest", "post them today", "engrave the ring",
  "exchange my lamp", "give me a discount", "repair the lid", "cancel it",
]

test "two things to do are two requests, in either order and however they're asked for" {
  opener = each("Can you", "Please", "Would you", "I'd like you to", "I want to")
  first = errands_to_run[each(0..errands_to_run.size)]
  second = errands_to_run[each(0..errands_to_run.size)]
  expect asked("{opener} {first} and {second}") == "{opener} {first}|{second}"
}

test "a price and a date are two requests, in either order" {
  (price, date) = (each("price", "total cost"), each("delivery date", "delivery time", "ETA"))
  (first, second) = each((price, date), (date, price))
  the = each("the ", "")
  expect asked("What is the {first} and {the}{second}?") == "What is the {first}|{the}{second}?"
}

test "a thing that's named like a deed is no second request, and nor is a run-up a first" {
  text = each(
    "Please go ahead and cancel it",
    "I'd like to come and collect it",
    "Can you refund the lamp and delivery?",
    "Can you send the gate and post?",
    "Please add a card and gift wrap",
    "I'd like the lamp and the chair",
    "What is the price of the lamp and the chair?",
  )
  expect asked(text) == text
}

test "each of three things to do is a request, and so is each of two with no please" {
  second = errands_to_run[each(0..errands_to_run.size)]
  third = errands_to_run[each(0..errands_to_run.size)]
  expect asked("Can you add a card, {second} and {third}") == "Can you add a card|{second}|{third}"
  expect asked("Cancel my order and {third}") == "Cancel my order|{third}"
}
