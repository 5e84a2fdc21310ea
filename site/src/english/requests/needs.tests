import ../../text/words { words_of }

fn need(text: Str) -> Need { need_of(words_of(text)) }

test "every way of asking when needs a date or a time span" {
  text = each(
    "When will it arrive?",
    "Could you tell me when it ships?",
    "Do you know when it's due?",
    "How long does delivery take?",
    "How soon can I have it?",
    "How many days will it be?",
    "What time do you close?",
    "Is there an ETA?",
    "What's the delivery date?",
    "Any news on when it's back?",
    "By when must I order?",
    "How much longer?",
    "I was wondering when you open",
    "When can you confirm it?",
    "Please let me know when I can check it",
  )
  expect need(text) == :when
}

expect need("Can you call me when it arrives?") == :yes_or_no
expect need("Will it come by Friday?") == :yes_or_no
expect need("Can I change the delivery date?") == :yes_or_no
expect need("Does the price include VAT or not?") == :yes_or_no
expect need("Let me know if it's in stock") == :yes_or_no
expect need("How much is postage?") == :amount
expect need("What would that cost?") == :amount
expect need("Could you give me a price?") == :amount
expect need("How much does it weigh?") == :figure
expect need("How long is the cable?") == :figure
expect need("Where is my parcel?") == :place
expect need("Can you explain why I paid twice?") == :reason
expect need("How do I return it?") == :steps
expect need("Is it oak or pine?") == :choice
expect need("What is it made of?") == :detail
expect need("Please cancel my order") == :confirmation
expect need("I'd like a refund") == :confirmation

test "however it's led up to, a question about when needs a date or a time span" {
  lead_in = each(
    "Does anyone know",
    "Do you have an idea",
    "Can you see",
    "Could you inform me",
    "Could you indicate",
    "Is it known",
    "Just checking",
    "Can you look up",
    "Can you update me on",
    "Can you give me an update on",
  )
  question = each("when it will ship", "when my order is due", "the delivery date", "the ETA")
  expect need("{lead_in} {question}?") == :when
}

test "asking how long the wait for a thing is needs a time span, but its length needs a figure" {
  thing = each("table", "rug", "cable")
  wait = each("the wait for", "delivery on", "shipping for", "the warranty on")
  expect need("How long is {wait} the {thing}?") == :when
  expect need("How long is the {thing}?") == :figure
}

test "a when that only says when to do something, or a date to change, asks for no date" {
  text = each(
    "Can you call me when it arrives?",
    "Can you wrap it when you send it?",
    "Can I see it when I come in?",
    "Will you be checking it when it arrives?",
    "Can you update the delivery date?",
    "Can you update me when it ships?",
    "Is it easy to see when it's dark?",
  )
  expect need(text) == :yes_or_no
}

expect need("Could you tell me: when it ships?") == :when
expect need("Cancel my order") == :confirmation
expect need("How do I know when it's charged?") == :steps
expect need("At what point will it ship?") == :when
expect need("What's the wait time?") == :when
expect need("How far out is delivery?") == :when
expect need("Please update me with a delivery date") == :when
