import ../email/email { Email }
import ../reply/statement { statements_of }

// Each statement's requests, counted from 1, with "-" for a statement that has none.
fn aimed(email: Str, reply: Str) -> Text {
  aims_of(Email(email).requests, statements_of(reply))
    .map(aims => if aims.is_empty() { "-" } else { aims.sorted().map(i => "{i + 1}").join("+") })
    .join(" ")
}

const lamp = "When will my lamp arrive? Can you gift wrap it, and how much would that be?"
const two_dates = "When will the lamp arrive? When will I get my refund?"
const two_facts = "Do you ship to Ireland? Is the jacket waterproof?"

test "statements go with requests by their topics, in any order" {
  expect aimed(lamp, "We can wrap it. Delivery is on Friday.") == "2 1"
  expect aimed(lamp, "Yes, we wrap gifts for £3.") == "2+3"
  expect aimed(two_dates, "Your refund will arrive in 3 days.") == "2"
  expect aimed("How much is the blue mug? How much is the red mug?", "The red mug is £4.") == "2"
}

test "a statement about something else goes with nothing" {
  expect aimed(lamp, "The chair will arrive on Friday.") == "-"
  expect aimed(lamp, "Your lamp was ordered on Monday.") == "-"
  expect aimed(lamp, "We are closed on Monday.") == "-"
  expect aimed(two_facts, "The jacket is £40.") == "-"
}

test "a bare answer goes by its paragraph, or to the only request that it fits" {
  expect aimed(lamp, "Yes. We can wrap it. That's £3.") == "2 2 3"
  expect aimed(lamp, "By Friday.") == "1"
  expect aimed(two_dates, "About your refund: it takes 3 days.") == "- 2"
  expect aimed(two_facts, "Yes, it is.") == "2"
}

test "a bare answer that could go anywhere goes nowhere" {
  expect aimed(two_dates, "By Friday.") == "-"
  expect aimed(two_facts, "Yes.") == "-"
  expect aimed(two_facts, "We ship to Ireland. No problem!") == "1 1"
}

test "numbered lists and quoted questions are followed" {
  expect aimed(two_dates, "> When will I get my refund?\nIt will arrive on Friday.") == "2"
  expect aimed(two_facts, "1. No.\n2. Yes.") == "1 2"
  expect aimed(two_facts, "> Is the jacket waterproof?\nYes.") == "2"
}

test "a promise goes with what it names, or else with one request" {
  expect aimed(lamp, "It ships on Friday, but I'll check the price.") == "1 3"
  expect aimed(lamp, "I'll ask the courier.") == "1"
  expect aimed(lamp, "I'll check and get back to you.") == "1"
  expect aimed(lamp, "It ships on Friday. I'll keep you posted.") == "1 1"
  expect aimed(lamp, "It ships on Friday. I'll look into the rest.") == "1 2+3"
}
