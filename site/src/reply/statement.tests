fn read_as(reply: Str) -> List<Text> {
  statements_of(reply).map(it => "{it.stance.name}: {it.text}")
}

test "a promise to check is one statement, with whatever date it has" {
  reply = each(
    "I'll check",
    "I'll check with the courier, and I'll write on Friday",
    "Let me find out",
    "We're looking into it",
    "I need to ask our supplier",
    "I will get back to you by 5pm",
    "I'll double-check that",
    "I'll let you know tomorrow",
    "We should have an answer in 2 days",
    "I'm going to look into it",
    "Yes, I'll check",
    "I'll call back tomorrow",
    "I'll give you a ring",
    "I'm calling you tomorrow",
    "Your delivery date will be confirmed tomorrow",
    "I'll email you a photo if we have one",
  )
  expect read_as(reply) == ["promises: {reply}"]
}

test "what only sounds like a promise isn't one" {
  reply = each(
    "I can confirm that it ships today",
    "I checked with the courier",
    "You can check it online",
    "Just to let you know it has shipped",
    "You'll need to ring the courier",
    "I can't ring the courier",
    "As far as I can tell the parcel is lost",
    "It comes on Friday, so ring the depot if not",
    "I can tell you that it ships today",
    "You should know it ships today",
    "I'm emailing you today to say so",
    "You should call ahead",
    "I hope to hear from you soon",
    "I'll expect your call",
    "We expect the delivery date to be Friday",
    "I won't call you at work",
    "It will come on Friday, or call back if not",
    "We will have a delivery date of 3 May",
    "You'll get the sale price",
    "We'll send a gift message too",
    "I'll email you tomorrow with the invoice",
    "I'll email the pattern to you",
    "The driver will ring the bell",
    "It will go to the depot on Friday",
    "We'll send the charger and phone case on Friday",
    "We'll post your ring Special Delivery on Friday",
    "will a text Thanks",
  )
  expect read_as(reply) == ["tells: {reply}"]
}

expect read_as("It ships on Friday, but I'll check the price.")
  == ["tells: It ships on Friday", "promises: I'll check the price"]

expect read_as("Postage is £4 and wrapping is £2.")
  == ["tells: Postage is £4", "tells: wrapping is £2"]

expect read_as("The lamp and the shade are here.") == ["tells: The lamp and the shade are here"]
expect read_as("Hi Jo, yes, we do.") == ["courtesy: Hi Jo", "tells: yes, we do"]
expect read_as("I'm not sure. Is it blue?") == ["wonders: I'm not sure", "wonders: Is it blue?"]
expect read_as("Please send your order number.") == ["wonders: Please send your order number"]
expect read_as("> It ships on Friday.").is_empty()

expect statements_of("It won't be there by Friday.")[0].dates.is_empty()
expect statements_of("It won't be there until Friday.")[0].dates.last()?.text == "Friday"
expect statements_of("> Is it blue?\n\nYes.")[0].lead == :quote(" is it blue")
expect statements_of("I'll send you {"the ".repeat(30)}email.").size == 1
