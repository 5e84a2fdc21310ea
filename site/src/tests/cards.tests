// Which requests get a card of their own.
import ../answers/status { Status }
import ../email/email { Email }
import ../review/corrections { Corrections }
import ../review/review { Review }
import ./helpers { statuses }

// --- A subject line ---

// Each card's text, and its status.
fn cards(email: Str, reply: Str) -> List<Text> {
  Review(Email(email), reply, Corrections {}).items
    .map(item => "{item.request.text} {item.status.name}")
}

test "a subject that the body repeats has no card of its own" {
  expect cards("Subject: Please cancel my order\n\nPlease cancel my order.", "I've cancelled it.")
    == ["Please cancel my order answered"]
  question = "Could you tell me when my lamp will arrive?"
  expect cards("Subject: Delivery date?\n\n{question}", "It will arrive on Friday.")
    == ["{question} answered"]
  email = "Subject: Where is order 48213?\n\nWhere is my order?"
  reply = "Order 48231 is in Leeds."
  expect cards(email, reply) == ["Where is my order? answered"]
  expect Review(Email(email), reply, Corrections {}).wrong_numbers.map(it => it.id) == ["48231"]
}

test "a subject that asks something else keeps its card" {
  subject = "Subject: When will my order arrive?"
  expect cards("{subject}\n\nWhen will I get my refund?", "Your refund will take 5 days.")
    == ["When will my order arrive? open", "When will I get my refund? answered"]
  expect cards("{subject}\n\nSee above.", "It will arrive on Friday.")
    == ["When will my order arrive? answered"]
}

test "a subject's list isn't lost to a body that only points at it" {
  email = "Subject: Please refund the lamp and the chair\n\nPlease refund them."
  expect statuses(email, "I've refunded the lamp.").first() == Status.open
}

// --- A greeting ---

test "a request that follows a greeting with no comma gets a card" {
  expect cards("Hi Sam can you cancel my order", "") == ["can you cancel my order open"]
  expect statuses("Good morning could you tell me when my lamp will arrive", "") == [:open]
  expect statuses(
    "hi sam when will my order arrive and can i change the address",
    "It will arrive on Friday.",
  ) == [:answered, :open]
  expect statuses("Hi Sam hope you are well", "").is_empty()
}

// --- Several requests in one sentence ---

test "answering the first of two requests in a sentence doesn't answer the second" {
  expect statuses("Can you wrap it and deliver it on Friday?", "We can wrap it.")
    == [:answered, :open]
  expect statuses("I'd like to return it and get a refund.", "You can return it.")
    == [:answered, :open]
  expect statuses("What's the price and the delivery date?", "It will be delivered on Friday.")
    == [:open, :answered]
}

test "answering two of three jobs in a sentence doesn't answer the third" {
  email = "Can you wrap it, add a card and deliver it on Friday?"
  expect statuses(email, "We can wrap it. We can add a card.") == [:answered, :answered, :open]
  expect statuses(email, "Yes.") == [:answered, :answered, :answered]
}
