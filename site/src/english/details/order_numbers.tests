import ../../text/words { words_of }

// A code that isn't called an order number is shown with a question mark.
fn found(text: Str) -> Text {
  codes_in(words_of(text)).map(code => if code.is_named { code.id } else { "{code.id}?" }).join(" ")
}

expect found("My order number is 48213.") == "48213"
expect found("About #AB-1234 and order no. 77") == "ab1234 77"
expect found("Orders 48213, 48214 and 48215") == "48213 48214 48215"
expect found("My order (112-3456789-1234567) is late") == "11234567891234567"
expect found("Order 48213 may reach you late") == "48213"
expect found("I've looked up 48231 for you") == "48231?"

test "a quantity, a price, a size, a date or a number with another label isn't a code" {
  text = each(
    "I'd like to order 200 mugs",
    "It was £1250 in 2026",
    "Your order is 1200 mm wide",
    "Ring 07700 900123",
    "The tracking number is 123456789",
    "Your returns reference is 77123",
    "Your order, 12/01/2027",
    "Your order is A4 size",
    "Collect your order, 9am-5pm",
    "Your order is 64GB",
    "Your order is GBP 1250",
    "Use voucher code SAVE10",
    "OAK SHOP, EST 1998",
  )
  expect found(text) == ""
}

expect found("You order 200 and we ship") == ""
expect found("I've sent you order 200 today") == "200"
expect found("My order is so 48213") == "so48213"
expect found("My order is so 482") == ""
