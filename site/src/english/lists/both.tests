import ../../text/words { words_of }

test "a both may be for two requests, two problems, either or neither" {
  (clause, of_requests, of_problems) = each(
    ("We'll replace both", true, true),
    ("Neither is in stock", true, true),
    ("Thank you both", false, false),
    ("We can't do both", false, false),
    ("I've refunded both payments", true, false),
    ("It suits us both", false, true),
    ("We never meant to send both", false, true),
  )
  expect (both_of_requests(words_of(clause)) is not none) == of_requests
  expect says_both_problems(words_of(clause)) == of_problems
}
