import ../text/words { span_of, words_of }

fn shown(text: Str, find: fn([Word]) -> List<Match>) -> Text {
  words = words_of(text)
  find(words).map(it => span_of(words[it.from..it.to]).cut_from(text)).join("|")
}

test "dates and time spans are found whole" {
  time = each(
    "Friday",
    "next Tuesday",
    "tomorrow",
    "12 January",
    "Tuesday 12th of Jan",
    "May 3",
    "the 3rd",
    "12/01/2027",
    "2027-01-12",
    "3-5 working days",
    "two to three weeks",
    "48h",
    "within a week",
    "next month",
    "mid-March",
    "5pm",
    "17:30",
    "a couple of days",
  )
  expect shown("Expect it {time}, Jo.", words => times_in(words)) == time
}

test "vague words, prices and references aren't times" {
  text = each(
    "soon",
    "as soon as possible",
    "shortly",
    "in due course",
    "Have a nice day",
    "It may be late",
    "Order 48213 may be late",
    "£12.01",
    "It went by the 1st class post",
    "We sat in the sun",
    "24/7",
  )
  expect shown(text, words => times_in(words)) == ""
}

test "amounts are found whole" {
  amount =
    each("£4.50", "$1,200", "20 euros", "ten pounds", "50p", "15%", "12.99", "free of charge")
  expect shown("That is {amount} for you.", words => amounts_in(words)) == amount
}

test "a time, a weight, an order number and most uses of free aren't amounts" {
  text = each("Feel free to ask", "3 days", "1.25 kg", "order 48213", "It's gluten-free", "9.30 am")
  expect shown(text, words => amounts_in(words)) == ""
}

expect shown("Order 48213 has six, 30cm wide, for £5, in 2 days", words => figures_in(words))
  == "six|30cm"
