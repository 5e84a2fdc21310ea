fn flagged(email: Str, reply: Str) -> List<Text> {
  wrong_order_numbers(Email(email), codes_of(Email(email), reply))
    .map(code => code.span.cut_from(reply))
}

fn needless(email: Str, reply: Str) -> List<Text> {
  needless_asks(Email(email).details, asks_of(reply)).map(it => it.given.span.cut_from(email))
}

// --- A wrong order number ---

test "an order number that isn't the customer's is flagged, wherever it stands" (
  theirs: u16,
  ours: u16,
) {
  (right, written) = (10000 + Int(theirs), 10000 + Int(ours))
  reply = each(
    "Order {written} ships today.",
    "I'll check #{written}.",
    "Thanks for order no. {written}!",
    "I found {written}.",
    "Is it order {written}?",
    "> Order {written}",
    "Orders {right} and {written} are here.",
    "Your order\n{written} is here.",
    "Order number: {written}",
    "Sorry, is {written} yours?",
    "Is it {right}, or {written}?",
    "#{written} March 3",
  )
  expect flagged("Where is order {right}?", reply)
    == if right == written { [] } else { ["{written}"] }
}

expect flagged("Order #AB-1234", "Order ab1234, order AC-1234, order 1234") == ["AC-1234", "1234"]
expect flagged("Order 48213", "Is it 4821 or 482133?") == ["4821", "482133"]
expect flagged("Orders 48213 and 48214", "Order 48214 costs £1200.").is_empty()
expect flagged("Order 48213 was for the Lumo 30000.", "The Lumo 30000 is back.").is_empty()
expect flagged("It's order 52.", "I added it to order 25.") == ["25"]
expect flagged("Where is my lamp?", "It's order 48213.").is_empty()

expect flagged("Where is order XK7P2Q?", "Order XK7P3Q is in Leeds.") == ["XK7P3Q"]
expect flagged("Where is order XK7P2Q?", "Order xk7p2q is in Leeds.").is_empty()

expect flagged("Order 48213", "Order 48213 and USB3 cable").is_empty()
expect flagged("Order XK7P2Q", "The IP67 lamp is 30x40cm.").is_empty()

// --- What makes a number an order's ---

test "a wrong order number is flagged, however either side labels it" {
  expect flagged("Where is order 48213?", "Your order code is 48231.") == ["48231"]
  expect flagged("My order (number 4821) is late.", "Order 4812 is here.") == ["4812"]
  expect flagged("Order number:\n4821", "Order 4812 is here.") == ["4812"]
  expect flagged("Where is order 1234-AB-56?", "Order 1234-AB-57 is here.") == ["1234-AB-57"]
  expect flagged("Where is order ONLINE-1042?", "Order ONLINE-1024 is here.") == ["ONLINE-1024"]
}

const labelled: List<Text> = [
  "Order _ is late.", "My order (number _) is late.", "The order, no. _, is late.",
  "Your order code is _.", "Order num _", "Order confirmation number: _", "Order number:\n_",
  "Order number\n\n_", "Order: _ £40",
]

test "under any two labels, a number is flagged just if it differs, whichever part does" {
  shape = each("482_", "1234-AB-5_", "12_4-ABC-5678", "ONLINE-104_", "GB-2027-10_")
  email = labelled[each(0..labelled.size)].replace("_", shape.replace("_", "1"))
  (right, wrong) = (shape.replace("_", "1"), shape.replace("_", "2"))
  expect needless(email, "What is your order number?") == [right]
  for reply in labelled {
    expect flagged(email, reply.replace("_", right)).is_empty()
    expect flagged(email, reply.replace("_", wrong)) == [wrong]
  }
}

expect flagged("Where is order 48213?", "Orders 48213/48231 are here.") == ["48231"]
expect flagged("Order 48213", "Order 48213 - 2 mugs. Order 48213-thanks for waiting.").is_empty()
expect flagged("I have no order number. 20 mugs are late.", "It's order 48213.").is_empty()
expect flagged("Order 48213", "Your order: 12 mugs. On your next order, code SAVE10.").is_empty()

test "the customer's own number isn't flagged for differing from their flat's" {
  expect flagged("Where is 48213? I live at Apt #12.", "Order 48213 is in Leeds.").is_empty()
  expect flagged("You wrote order 48231, but mine is 48213.", "Order 48213 is here.").is_empty()
}

test "no other number in the email takes the place of the order's, or passes for it" {
  theirs = each("Where is 48213?", "Where is order 48213?", "Mine is 48213.")
  label = each("Flat", "Apt.", "apartment", "Suite", "Unit", "Room", "PO Box", "Item", "Ticket")
  other = "{label} #120"
  email = each("{theirs} It's for {other}.", "It's for {other}. {theirs}")
  expect flagged(email, "Order 48213 goes to {other}.").is_empty()
  expect flagged(email, "Order 120 is here.") == ["120"]
}

test "a number beside the order's isn't part of it, and part of another isn't an order's" {
  reply = each(
    "Order 482113 250 ml is here.",
    "Order 482113 100% refunded.",
    "We sent order 482113 100 days ago.",
    "We sent order 482 113 days ago.",
    "Order 482113 2027-01-03",
    "Order 482113 (100 mugs)",
    "Order 482113\n100 mugs",
    "Your tracking number is 123 456 789.",
    "Ring 0113 496 0000.",
  )
  expect flagged("Where is order 482 113?", reply).is_empty()
}

test "a wrong number is flagged after a will, a can or a you, and by its last part" {
  (email, reply, right, wrong) = each(
    ("When will order 1042 arrive?", "Order _ will arrive on Friday.", "1042", "1024"),
    ("Can order 1042 be cancelled?", "Yes, I've cancelled order _.", "1042", "1024"),
    (
      "When will order 48213 arrive?\n\n> Your order 48231 has been received.",
      "Order _ will arrive on Friday.",
      "48213",
      "48231",
    ),
    ("My order is 482.", "I've sent you order _.", "482", "428"),
    ("My order is 48213/A.", "Your order _ is on its way.", "48213/A", "48213/B"),
    ("My order is 100.48213.", "Your order _ is on its way.", "100.48213", "100.48231"),
  )
  expect flagged(email, reply.replace("_", wrong)) == [wrong]
  expect flagged(email, reply.replace("_", right)).is_empty()
  expect needless(email, "What is your order number?") == [right]
}

test "a second order is theirs too, though it follows a will" {
  email = "Please cancel order 48213. When will order 48214 arrive?"
  expect flagged(email, "I've cancelled order 48213. Order 48214 will arrive on Friday.").is_empty()
}

const ways_to_name_an_order = [
  "When will order _ arrive?",
  "Could order _ be sent today?",
  "Will order _ fit through my door?",
  "Will order _ for my mum come by Friday?",
  "Hi Sam can order _ still go today",
  "when will order _ turn up",
  "If I pay you can order _ be changed?",
  "I've sent you order _.",
  "Thank you order _ came today.",
  "My order is _.",
  "_ is my order number.",
]

test "wherever a number is called an order, the whole of it counts, in either letter" {
  set_time_limit(120s)
  way = ways_to_name_an_order[each(0..ways_to_name_an_order.size)]
  (right, wrong) = each(
    ("52", "25"),
    ("482", "428"),
    ("2027", "2072"),
    ("WEB 1042", "WEB 1024"),
    ("48213/A", "48213/B"),
    ("48213/a", "48213"),
    ("48213.A", "48213.B"),
    ("48213.01", "48213.02"),
    ("48213_1", "48213_2"),
    ("100.482", "100.428"),
    ("100.48213", "100.48231"),
    ("2027/48213", "2026/48213"),
    ("1042/AB/7", "1042/AB/8"),
  )
  for (email, reply) in [(way, "Order _ is here."), ("Where is order _?", way)] {
    theirs = email.replace("_", right)
    expect flagged(theirs, reply.replace("_", wrong)) == [wrong]
    expect flagged(theirs, reply.replace("_", right)).is_empty()
    expect needless(theirs, "What is your order number?") == [right]
  }
}

test "how many someone will order is no order number" {
  text = each(
    "Can I order 200 mugs?",
    "I will order 200 mugs. Is that OK?",
    "Will order 200 mugs, is that OK?",
    "My boss will order 200 tomorrow.",
    "If I order 200 will you give me a discount?",
    "Do you think we could order 200?",
    "Could you order 200 for me?",
    "It's cheaper if you order 200.",
    "Please order 200 more.",
    "Before you order 200, try one.",
  )
  expect flagged(text, "Yes, your order number is 48213.").is_empty()
  expect flagged("Order 48213", text).is_empty()
}

// --- Prefixes, suffixes and capitals ---

expect flagged("Order 1042-AB", "Order 1042AB, order 1042-ab, order 1042-AC") == ["1042-AC"]
expect flagged("Order 123M", "Order 123m, order 123G") == ["123G"]
expect flagged("My order is WEB 42", "Order WEB 24") == ["WEB 24"]
expect flagged("Order WEB 1042. Where is order 1042?", "Order APP 1042") == ["APP 1042"]

const web_order = "My order number is WEB 1042. Where is it?"

expect flagged(web_order, "Order WEB 1024 is in Leeds.") == ["WEB 1024"]
expect flagged(web_order, "Order WEB-1042 is in Leeds. Order 1042 is in Leeds.").is_empty()

type Digit = Int where 0 <= it <= 9

test "an order number of any shape is supplied, and flagged just if it differs" (
  a: Digit,
  b: Digit,
) {
  shape = each("XK7P_Q", "_QZ4KD", "ABCDE_", "AB1_", "4821_G", "WEB 104_", "SO 201_", "STORE 7K_PQ")
  (theirs, ours) = (shape.replace("_", "{a}"), shape.replace("_", "{b}"))
  email = each(
    "Where is order {theirs}?",
    "My order number is {theirs}.",
    "Subject: Order #{theirs}",
    "My order ({theirs}) is late.",
  )
  expect needless(email, "What is your order number?") == [theirs]
  expect flagged(email, "Order {theirs.lower_ascii()} is here.").is_empty()
  for reply in [
    "Order {ours} is here.",
    "Your order no. is {ours}",
    "Orders {theirs} and {ours} are here.",
    "I found {ours}.",
    "Kind regards,\nSam\nRef: {ours}",
  ] {
    expect flagged(email, reply) == if a == b { [] } else { [ours] }
  }
}

test "a prefix's space is no difference, nor is leaving it off, but another prefix is" (n: u8) {
  number = 1000 + Int(n)
  email =
    each("It's order WEB {number}.", "MY ORDER NUMBER IS WEB {number}", "Where is WEB {number}?")
  for prefix in ["WEB ", "web ", "Web ", "WEB-", "WEB", "WEB #", "", "ID ", "NO "] {
    expect flagged(email, "Order {prefix}{number} is here.").is_empty()
    expect flagged(email, "Order {prefix}{number + 1} is here.").size == 1
  }

  expect flagged(email, "FYI {number} is here. YOUR ORDER IS {number}. WE HAVE {number}.")
    .is_empty()
  expect flagged(email, "Order APP {number} is here.") == ["APP {number}"]
  for prefix in ["WEB-", "WEB", ""] {
    expect flagged("It's order {prefix}{number}.", "Order WEB {number} is here.").is_empty()
  }
}

test "a prefix never hides digits that are swapped or added" (a: Digit, b: Digit) {
  (theirs, swapped) = ("10{a}{b}", "10{b}{a}")
  their_prefix = each("WEB ", "WEB-", "")
  email = "My order number is {their_prefix}{theirs}."
  for prefix in ["WEB ", "WEB-", "WEB #"] {
    // A prefix that's joined on can't be left off.
    is_same = a == b and not (prefix == "WEB-" and their_prefix == "")
    expect flagged(email, "Order {prefix}{swapped} is here.").size == if is_same { 0 } else { 1 }
    expect flagged(email, "Order {prefix}{theirs}{a} is here.").size == 1
  }
}

test "an order number counts without its capitals" {
  email = "Where is order web 1042?"
  expect flagged(email, "Order WEB 1024 is in Leeds.") == ["WEB 1024"]
  expect flagged(email, "Order WEB 1042 is in Leeds.").is_empty()
}

test "capitals on either side make no difference to what's flagged" {
  (right, wrong) = each(
    ("WEB 1042", "WEB 1024"),
    ("WEB 1042", "APP 1042"),
    ("SO 2011", "SO 2012"),
    ("STORE 7K1PQ", "STORE 7K2PQ"),
    ("ONLINE-1042", "ONLINE-1024"),
    ("UK 482 113", "UK 482 131"),
  )
  label = each("Where is order _?", "My order is _.", "Order number:\n_", "About #_")
  email = label.replace("_", each(right, right.lower_ascii()))
  for (ours, is_wrong) in [(right, false), (wrong, true)] {
    for written in [Text(ours), ours.lower_ascii()] {
      expect flagged(email, "Order {written} is here.") == if is_wrong { [written] } else { [] }
    }
  }
}

expect flagged("Where are orders web 1042 and web 1043?", "Order WEB 1043. Order WEB 1044.")
  == ["WEB 1044"]

test "a common word before a number is no prefix, nor is any word after order as a verb" {
  text = each(
    "Your order of 200 mugs",
    "Your order holds 200 mugs",
    "Your order is oak 120 x 80",
    "Your order is blue 1200 mm",
    "Order value 120",
    "The order March 2026",
    "I want to order lamp 3000",
  )
  expect flagged(text, "Order 482113 is here.").is_empty()
  expect flagged("Order 482113", text).is_empty()
}

test "the end of one number isn't the prefix of the next" {
  expect flagged("Order 1042-AB 1043", "Order 1042-AB 1044") == ["1044"]
}

expect flagged("Where are orders 48213/48214?", "Order 48213 and order 48214 are here.").is_empty()
expect flagged("It's order 48213.I need it.", "Order 48213.Thanks!").is_empty()

// --- Spaces inside a number ---

test "an order number with a space in it is read whole" {
  email = "Where is order 482 113?"
  expect flagged(email, "Order 482 131 is in Leeds.") == ["482 131"]
  expect flagged(email, "Order 482113 is in Leeds.").is_empty()
  expect flagged(email, "We posted order 482 113 2 days ago.").is_empty()
  expect flagged("Where is order 482113?", "Order 482 113 is in Leeds.").is_empty()
}

const spacings: List<List<Int>> = [[], [3], [6], [3, 6], [1], [2, 5]]

fn spaced(digits: Str, cuts: [Int], space: Str) -> Text {
  ends = [0] + cuts + [digits.size]
  List.filled_by(cuts.size + 1, i => Text(digits[ends[i]..ends[i + 1]])).join(space)
}

test "however each side spaces a number, it's flagged just if a digit differs" {
  (prefix, space) = each(("", " "), ("WEB ", " "), ("AB-", "\u{a0}"))
  theirs = prefix + spaced("482113907", spacings[each(0..spacings.size)], space)
  cuts = spacings[each(0..spacings.size)]
  for digits in ["482113907", "842113907", "482131907", "482113970"] {
    ours = prefix + spaced(digits, cuts, space)
    for reply in ["Order {ours} is here.", "I found {ours}.", "We sent #{ours} 12 days ago."] {
      expect flagged("Where is order {theirs}?", reply)
        == if digits == "482113907" { [] } else { [ours] }
    }
  }
}

test "a spaced number may be wrapped over two lines" {
  email = "I was told last week that it had been sent, so where is my order 482\n113?"
  expect flagged(email, "Orders 482113 and 482 131 are here.") == ["482 131"]
}

// --- A number that the customer disowns ---

test "the number that a customer gives as the right one is theirs" {
  correction = each("mine is", "the right number is", "the correct one is", "it should be")
  email = "You wrote order 48231, but {correction} 48213."
  expect flagged(email, "Order 48213 is here.").is_empty()
  expect flagged(email, "Order 48214 is here.") == ["48214"]
}

test "a number that the customer disowns is flagged" {
  email = each(
    "You wrote order 48231, but mine is 48213",
    "My order number is 48213, not order 48231. Where is it?",
  )
  expect flagged(email, "Order 48231 is in Leeds.") == ["48231"]
  expect flagged(email, "Order 48213 is in Leeds.").is_empty()
  expect flagged("Where are orders 48213 and 48231?", "Orders 48231 and 48213 are here.").is_empty()
}

test "however a number is disowned, it's flagged and the one in its place isn't" {
  (right, wrong) = each(("48213", "48231"), ("WEB 1042", "WEB 1024"), ("482 113", "482 131"))
  body = each(
    "You wrote order {wrong}, but mine is {right}.",
    "You wrote order {wrong}. Mine is {right}.",
    "You wrote order {wrong} in your last email, but my order number is {right}.",
    "You wrote order {wrong} instead of {right}.",
    "You said order {wrong}. That's wrong. It should be {right}.",
    "Order {wrong} is wrong, the correct order number is {right}.",
    "My order is {right} (not {wrong}).",
    "My order number is {right} and not order {wrong}.",
    "You wrote {wrong}, but mine is {right}.",
    "It's not order {wrong}, it's order {right}.",
    "Not order {wrong}, but order {right}.",
    "Order {wrong} isn't mine. Where is order {right}?",
  )
  email = each(body, "Subject: Re: Order {wrong}\n\n{body}\n\n> Order {wrong} is here.")
  expect flagged(email, "Order {right} is here. I found {right}.").is_empty()
  expect flagged(email, "Order {wrong} is here. I found {wrong}.") == [wrong, wrong]
  expect needless(email, "What is your order number?") == [right]
}

test "a not or a but beside a customer's two orders disowns neither" {
  email = each(
    "Order 48213 came. Why hasn't order 48231 arrived?",
    "I got order 48213 but not order 48231.",
    "Please cancel order 48213, not order 48231.",
    "I have orders 48213 and 48231. I'm asking about order 48213, not order 48231.",
    "You wrote about order 48231, but my other order is 48213.",
    "Hers is order 48231 and mine is order 48213.",
    "Order 48231 is the wrong colour, and order 48213 is not here.",
    "The postcode on order 48231 is wrong, it should be 97301. Order 48213 is fine.",
  )
  expect flagged(email, "Order 48213 is here. Order 48231 is here.").is_empty()
}

expect needless("Order 48231 isn't mine.", "What is your order number?").is_empty()

// --- Asking for what was supplied ---

expect needless("Order 48213. Photo attached.", "Please send a photo and your order number.")
  == ["Photo", "48213"]

expect needless("Order 48213.", "What's your address?").is_empty()
expect needless("Order 48213.", "> What's your order number?").is_empty()

expect needless("Where is order XK7P2Q?", "What is your order number?") == ["XK7P2Q"]

test "an ask for what was supplied is warned of, even if it isn't a question" {
  reply = each(
    "Please quote your order number.",
    "If you send your order number, I'll check.",
    "Please send:\n- your order number\n- a photo",
  )
  expect needless("My order is 48213.", reply) == ["48213"]
}

expect needless("I live at 14 Mill Lane.", "Could you send it back to our address?").is_empty()

test "however a detail is asked for, there's a warning just if it was supplied" {
  ask = each(
    "Please quote your _.",
    "Kindly provide your _.",
    "If you could let us have your _, I'll check.",
    "If you send your _, I'll check.",
    "Send your _ and I'll check.",
    "Have you got your _?",
    "Do you happen to have your _?",
    "It would help to have your _.",
    "We require your _.",
    "Your _, please.",
    "Please send:\n- your _\n- your name",
    "Could you give me the following?\n1. Your name\n2. Your _",
  )
  (detail, email, given) = each(
    ("order number", "It's order 48213.", "48213"),
    ("address", "I'm at 14 Mill Lane.", "14 Mill Lane"),
    ("phone number", "Ring 07700 900123.", "07700 900123"),
  )
  expect needless(email, ask.replace("_", detail)) == [given]
  expect needless("Hello.", ask.replace("_", detail)).is_empty()
}

test "a detail that's only spoken of, or is the shop's own, isn't asked for" {
  reply = each(
    "We'll send it to your address.",
    "Please send it to the address below.",
    "If you send it to our address, I'll refund you.",
    "Please quote your order number on the returns form.",
    "Here is what we have:\n- your address\n- your order number",
    "Could you wait a day?\n\nWe have these:\n- your address",
  )
  expect needless("It's order 48213. I'm at 14 Mill Lane.", reply).is_empty()
}
