// "Where is my order?" needs the order's place.
import ../answers/status { Status }
import ./helpers { pairs_not, statuses }

// --- The question ---

test "asking where the order is doesn't take on the question before it" {
  email = "{each("When will I get my refund?", "Can you cancel the chair?")} Where is my order?"
  expect statuses(email, "Your order is at the depot.") == [:open, :answered]
  address = "Can you change my address? Where is my parcel?"
  expect statuses(address, "I've changed the size to a 12.") == [:open, :open]
  expect statuses(address, "I've changed the size to a 12. I'll find out where your parcel is.")
    == [:open, :deferred]
}

test "whatever comes before it, where the order is gets the card that it would get alone" {
  (other, answer) = each(
    ("When will I get my refund?", "It will go back to your card on Friday."),
    ("Can you cancel the chair?", "I've cancelled the chair at the warehouse."),
    ("Can you change the address on my order?", "I've changed the address to the new one."),
    ("Please send me the invoice.", "The invoice is in the post."),
    ("Is the lamp in stock?", "The lamp is in stock at our shop."),
    ("I'm still waiting for my refund.", "Your refund is on its way."),
  )
  question = each(
    "Where is my order?",
    "And where's my parcel?",
    "Could you tell me where my order is?",
    "Where has order 48213 got to?",
  )
  (reply, expected) = each(
    (answer, Status.open),
    ("Your order is at the depot.", Status.answered),
    ("{answer} Your parcel is with the courier.", Status.answered),
    ("{answer} I'll find out where your parcel is.", Status.deferred),
  )
  expect statuses("{other} {question}", reply).last() == expected
  expect statuses("{other} {question}", reply) == statuses("{other}\n\n{question}", reply)
}

// --- What says where the order is ---

test "saying where the order is answers" {
  pairs = """
    My order number is 48213. Where is it? | Your order is at the depot.
    My order number is 48213. Where is it? | Your parcel is with the courier.
    My order number is 48213. Where is it? | Order 48213 is in Leeds.
    """
  expect pairs_not(:answered, pairs) == []
  expect statuses(
    "Where is my order? When will it arrive?",
    "It's at the Leeds depot and will arrive on Friday.",
  ) == [:answered, :answered]
  expect statuses("Where is my order?", "I'll ask the Leeds depot where it is.") == [:deferred]
}

test "however the order is asked after, its place answers where, and its date only when" {
  question = each(
    "Where is my order?",
    "My order number is WEB 1042. Where is it?",
    "I ordered a lamp last week. Where is it?",
    "My parcel hasn't arrived. Could you tell me where it is?",
    "Where is my lamp?",
    "Where has order WEB 1042 got to?",
  )
  order = each("Your order", "The parcel", "Order WEB 1042")
  place = each(
    "is at the depot",
    "is with Royal Mail",
    "is still in Leeds",
    "has reached our Leeds hub",
    "is out for delivery",
  )
  both = "{question} When will it arrive?"
  expect statuses(question, "{order} {place}.") == [:answered]
  expect statuses(both, "{order} {place}.") == [:answered, :open]
  expect statuses(both, "{order} {place} and will arrive on Friday.") == [:answered, :answered]
  expect statuses(both, "It {place} and will arrive on Friday.") == [:answered, :answered]
  expect statuses(both, "{order} will arrive on Friday.") == [:open, :answered]
}

test "what only sounds like the order's place doesn't say where it is" {
  reply = each(
    "Your order is in stock.",
    "Your order is in the wrong colour.",
    "Your order will be at the depot.",
    "The invoice for your order is in the post.",
    "Our shop is in Leeds.",
  )
  expect statuses("My order number is 48213. Where is it?", reply) == [:open]
  expect statuses("Where is my order? When will it arrive?", "It will arrive at your door today.")
    == [:open, :answered]
  expect statuses("Where is my lamp? Where is my chair?", "Your order is at the depot.")
    == [:open, :open]
  expect statuses("Where is my order? Where are you?", "Your order is at the depot.")
    == [:answered, :open]
}

test "the order's place doesn't say where anything else is" {
  question = each(
    "Where is my refund?",
    "Where is your shop?",
    "Where can I park?",
    "I can't find the manual. Where is it?",
    "I ordered a lamp. Where is it made?",
  )
  expect statuses(question, "Your order is at the depot.") == [:open]
  expect statuses("{question} When will it arrive?", "It's at the depot and will arrive on Friday.")
    == [:open, :answered]
}

test "a sentence that doesn't say where the order is doesn't answer that" {
  open = """
    Where is my order? | We're very busy at the moment.
    Where is my order? | I'm in the office tomorrow.
    Where is my order? | Our shop is in Leeds.
    Where is my order? | Your order is in progress.
    """
  expect pairs_not(:open, open) == []
  answered = """
    Where is my order? | At the Leeds depot.
    Where is my order? | It's on its way.
    Where is my order? | It's with Royal Mail.
    """
  expect pairs_not(:answered, answered) == []
  expect statuses("Where is my order? Where is your shop?", "Our shop is in Leeds.")
    == [:open, :answered]
}

test "it takes the order, a place and the present tense to say where the order is" {
  question = each("Where is my order?", "Where's my lamp?", "My parcel is late. Where is it?")
  (subject, is_the_order) = each(
    ("Your order", true),
    ("It", true),
    ("Our shop", false),
    ("The manager", false),
    ("Your message", false),
  )
  (verb, is_so_now) =
    each(("is", true), ("is still waiting", true), ("isn't", false), ("will be", false))
  (place, is_a_place) = each(
    ("at the depot", true),
    ("in Leeds", true),
    ("with our courier", true),
    ("in progress", false),
    ("in the queue", false),
    ("at the top of our list", false),
  )
  reply = "{each("", "> {question}\n")}{subject} {verb} {place}."
  is_answer = is_the_order and is_so_now and is_a_place
  expect statuses(question, reply) == [if is_answer { Status.answered } else { :open }]
}

test "the order's place may be told in many ways, and a place may be mentioned in many more" {
  answered = """
    Where is my order? | It was delivered on Monday to your neighbour.
    Where is my order? | It was sent on Monday and is now with DPD.
    Where is my order? | We have it at the warehouse.
    Where is my order? | I can confirm your order is in the UK.
    Where is my order? | It hasn't come because it's stuck in customs.
    Where is my order? | The lamp is at the depot.
    Where is my order? | Out for delivery today.
    I ordered a lamp. Where is it? | The lamp is in Leeds.
    My lamp is late. Where is my order? | At the Leeds depot.
    Where is my refund? | I've sent the refund to your card.
    Where is my nearest shop? | Our nearest shop is in Leeds.
    """
  expect pairs_not(:answered, answered) == []
  open = """
    Where is my order? | It's very busy at the depot.
    Where is my order? | There is a strike at the depot.
    Where is my order? | Back in the office tomorrow.
    Where is my order? | At our shop, we pack by hand.
    Where is my order? | Your order should have reached the depot.
    Where is my order? | Your order is delayed at the moment.
    Where is my order? | I will leave it with your neighbour.
    Where is the lamp I ordered? | The lamp is in production.
    I ordered from your shop. Where is my order? | The shop is in Leeds.
    """
  expect pairs_not(:open, open) == []
}

// --- An "it" that means the shop ---

test "an it that means the shop doesn't say where the order is" {
  expect statuses("Where is my order?", "Our shop is shut. It's in Leeds.") == [:open]
}

test "an it is the order, unless the reply has just turned to the shop" {
  (before, is_the_shop) = each(
    ("Our shop is shut.", true),
    ("The showroom is open again,", true),
    ("Our new store opened today, and", true),
    ("Our shop is shut.\n\n", false),
    ("Our shop has your order.", false),
    ("Our workshop has finished it.", false),
    ("Sorry for the wait.", false),
  )
  (place, is_in_the_post) =
    each(("in Leeds", false), ("near the station", false), ("with the courier", true))
  is_answer = is_in_the_post or not is_the_shop
  expect statuses("Where is my order?", "{before} It's {place}.")
    == [if is_answer { Status.answered } else { :open }]
}
