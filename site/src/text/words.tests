fn spelled(text: Str) -> Text { words_of(text).map(word => word.text).join(" ") }

expect spelled("I’ll check, but it's Ann's and we CAN'T.")
  == "i will check , but it is ann and we can not"

expect spelled("£1,204.50 for order #AB-1234") == "£ 1,204.50 for order # ab-1234"

expect spelled("3–5 days, a 2-year cover, 5pm on the 3rd")
  == "3-5 days , a 2 - year cover , 5 pm on the 3 rd"

expect spelled("Mail jo.b@example.com, or see https://example.com/a?b=1.")
  == "mail jo.b@example.com , or see https://example.com/a?b=1"

expect spelled("orders 48213,48214") == "orders 48213 , 48214"
expect wording(words_of("When,  WILL it come?")) == "when will it come"

test "spans count bytes, whatever the alphabet" {
  text = "Café 🎁 £5"
  expect words_of(text).map(word => word.span.cut_from(text)) == ["Café", "£", "5"]
}

test "every word can be cut from its text" (text: Text) {
  expect words_of(text).all(word => not word.span.cut_from(text).is_empty())
}
