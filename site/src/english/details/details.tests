import ../../text/words { words_of }

fn given(text: Str) -> Text {
  details_given(words_of(text)).map(it => "{it.detail.name}: {it.span.cut_from(text)}").join("|")
}

fn wanted(text: Str) -> List<Detail> { details_asked_for(words_of(text)).map(it => it.detail) }

expect given("I'm at 14 Mill Lane, Leeds LS6 2AB") == "address: 14 Mill Lane|postcode: LS6 2AB"
expect given("Salem, OR 97301") == "postcode: OR 97301"

expect given("Try 07700 900123 or jo@example.com")
  == "phone_number: 07700 900123|email_address: jo@example.com"

expect given("The tracking number is JD00123456") == "tracking_number: JD00123456"

expect given("I bought a navy size 10 on 3 May")
  == "purchase_date: 3 May|colour: navy|size: size 10"

expect given("I've attached a photo and the receipt") == "photo: photo|receipt: receipt"

test "a detail that's only talked about hasn't been given" {
  text = each(
    "Shall I attach a photo?",
    "I haven't attached the receipt",
    "It's not like the photo",
    "Order 1234567890 is on its way",
    "It's a 20 minute drive",
    "I ordered it and need it by Friday",
  )
  expect given(text) == ""
}

expect wanted("Could you send your order number and a photo?") == [:order_number, :photo]
expect wanted("What's your email address?") == [:email_address]
expect wanted("Please confirm your delivery address.") == [:address]
expect wanted("When did you buy it?") == [:purchase_date]
expect wanted("Thanks for the photo, but could you send the receipt?") == [:receipt]
expect wanted("I have your order number and address.").is_empty()
expect wanted("Would you like a photo of it?").is_empty()
