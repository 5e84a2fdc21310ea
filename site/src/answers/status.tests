import ../email/email { Email }
import ../email/need { Need }
import ../reply/statement { statements_of }

fn status(need: Need, reply: Str, strength: Strength) -> Status {
  request = Request { ..Email("When will it come?").requests[0], need }
  status_of(request, statements_of(reply).map(statement => Link { statement, strength }))
}

test "a question about when needs a date, however it was linked" {
  strength = each(Strength.direct, Strength.by_hand)
  expect status(:when, "It will come soon.", strength) == :open
  expect status(:when, "It will come on Friday.", strength) == :answered
  expect status(:when, "It takes two weeks.", strength) == :answered
  expect status(:when, "I'll find out by Friday.", strength) == :deferred
}

test "a promise to check defers every kind of request" (need: Need, strength: Strength) {
  expect status(need, "Yes, I'll check the £5 fee for 2 at the depot today.", strength) == :deferred
  expect status(need, "", strength) == :open
}

expect status(:when, "It will come on Friday.", :passing) == :open
expect status(:when, "I'll check. It will come on Friday.", :direct) == :answered
expect status(:amount, "It's the same as before.", :direct) == :open
expect status(:amount, "It's the same as before.", :by_hand) == :answered
expect status(:yes_or_no, "I'm not sure that it is.", :direct) == :open

test "a date, an amount and a figure each answer only their own kind of question" {
  (reply, kind) = each(
    ("It's on Friday.", Need.when),
    ("It's 3 days.", Need.when),
    ("It's £3.", Need.amount),
    ("It's 3.50.", Need.amount),
    ("It's 3.", Need.figure),
    ("It's 3.50 kg.", Need.figure),
  )
  need = each(Need.when, Need.amount, Need.figure)
  expect status(need, reply, :direct) == if need == kind { Status.answered } else { :open }
}
