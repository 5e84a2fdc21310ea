import ../email/email { Email }
import ../reply/statement { statements_of }

const requests = Email("Is it oak? Is it oak veneer? Why?").requests

test "a statement is under the request with its number, or under all that its quote contains" {
  (reply, over, aims, is_apart) = each<(Text, List<Int>, List<Int>, Bool)>(
    ("2. Yes.", [1], [1], true),
    ("2. Postage is £4.", [1], [], true),
    ("4. Yes.", [], [], false),
    ("0. Yes.", [], [], true),
    ("> Is it oak veneer?\nYes.", [0, 1], [1], true),
    ("> Hello\nYes.", [], [], true),
    ("Yes.", [], [], false),
  )
  statement = statements_of(reply)[0]
  expect requests_over(requests, statement) == over
  expect aims_by_layout(requests, statement) == aims
  expect is_set_apart(requests, statement) == is_apart
}
