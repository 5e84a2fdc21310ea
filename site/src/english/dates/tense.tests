import ../../reply/statement { Statement, statements_of }
import ../../text/words { words_of }

fn last_to_come(statement: Statement) -> Text? {
  statement.dates.last_where(it => it.is_coming)?.text
}

test "a date that's still to come is picked out from among those that aren't" {
  reply = each(
    "It should have arrived on Monday, but it will now come on Friday",
    "Your order of 3 January will arrive on Friday",
    "On Friday we'll deliver your order of 3 January",
    "It will come on Friday instead of Monday",
    "It will come on Friday as it was only posted today",
    "It was posted yesterday to arrive on Friday",
    "The lamp you ordered arrives on Friday",
    "You should have it by Friday",
    "It will have arrived by Friday",
    "It will be packed and shipped on Friday",
    "We'll get your order delivered as promised on Friday",
    "It's expected on Friday",
    "Estimated delivery: Friday",
    "I've booked delivery for Friday",
    "It has been delayed until Friday",
    "I'm pleased to confirm delivery on Friday",
    "The courier has confirmed Friday",
    "It's available to order from Friday",
    "We've got a delivery on Friday",
    "It has come in and you can collect your order from Friday",
  )
  expect statements_of(reply).filter_map(last_to_come) == ["Friday"]
}

expect last_to_come(statements_of("Usually delivered in 3-5 days")[0]) == "3-5 days"
expect last_to_come(statements_of("We've ordered more for next week")[0]) == "next week"
expect last_to_come(statements_of("You have 30 days from when it arrived")[0]) == "30 days"

test "a question is about the past if its own verb is, or it asks for the date of the order" {
  question = each(
    "When was it sent?",
    "When did you post the lamp that is missing?",
    "Can you tell me when you posted it?",
    "Tell me the date my order was sent",
    "When should it have arrived?",
    "How long has it been at the depot?",
    "How long ago was it sent?",
    "What was the dispatch date?",
    "What's my order date?",
  )
  expect asks_about_past(words_of(question))
}

test "a question isn't about the past just because it has a past verb in it" {
  question = each(
    "When will the lamp I ordered arrive?",
    "I was wondering when it would come",
    "Tell me when the lamp I ordered turns up",
    "When are orders dispatched?",
    "When were you planning to send it?",
    "Any ETA for the lamp I bought?",
  )
  expect not asks_about_past(words_of(question))
}
