// What answers or defers a problem's own card.
import ../email/email { Email }
import ../review/corrections { Corrections, Ruling }
import ../review/review { Review }
import ./helpers { status_letters, wrong_cards }

// --- A remedy ---

const three_cards = "My lamp arrived broken and I was charged twice. When will the chair come?"

expect wrong_cards(three_cards, """
  ooa I'm so sorry about the lamp. The chair will come on Friday.
  aaa We'll send a new lamp today. I've refunded the second payment. The chair will come on Friday.
  aoo We'll send a replacement today.
  ooo I've refunded you.
  oao Sorry about the double charge. I've refunded it.
  aao I've refunded the lamp and the second payment.
  oao I've refunded the second payment for the lamp.
  ooo I've refunded the chair.
  """)
  == []

expect wrong_cards(
  "The teapot leaks.",
  """
    a Sorry about that, we'll replace it.
    a Would you like a refund or a replacement?
    a I'm afraid we can't replace it, as it's out of warranty.
    a I'm so sorry and we'll repair it at no extra charge.
    o I'm so sorry, that shouldn't have happened.
    o We'll replace the jug.
    o It will arrive on Friday.
    o Kind regards,//Sam//We can replace any faulty item
    """,
) == []

expect wrong_cards(
  "The lamp is broken and the chair is scratched.",
  """
    ao I've refunded the lamp.
    oo We'll send a replacement.
    aa We'll replace both.
    oo We can't replace both.
    oo Please send a photo and we'll send a replacement.
    aa We'll replace the lamp and repair the chair.
    aa The lamp and the chair will be replaced.
    oa Sorry about the chair. We'll replace it.
    oo Sorry about the lamp and the chair. We'll send a replacement.
    ao I've refunded the lamp. We'll send a replacement.
    oa > the chair is scratched//Sorry. We'll replace it.
    aa 1. We'll replace it.//2. We'll refund it.
    oo > The lamp is broken//I've refunded the rug.
    """,
) == []

expect wrong_cards(
  "I was charged twice.",
  """
    o We'll send a replacement.
    o We'll give you a voucher.
    o We can't refund it.
    o I'm sorry you were charged twice.
    o > I was charged twice//We'll send a replacement.
    a The second charge is only a hold, and you were charged once.
    a I've refunded you.
    a I've corrected the charge.
    """,
) == []

expect wrong_cards(
  "I ordered two mugs but only one arrived.",
  """
    a We'll send the other one today.
    a The second mug is on its way.
    o We sent two mugs.
    o I'll send you a photo.
    """,
) == []

expect wrong_cards(
  "You sent the blue one, I ordered green.",
  """
    a We'll send the green one.
    a We'll collect it.
    o We'll send the blue one.
    """,
) == []

expect wrong_cards(
  "The blue mug is chipped and the red mug is cracked.",
  """
    oa We'll replace the red mug.
    oo We'll replace the mug.
    aa We'll replace both mugs.
    """,
) == []

expect status_letters("The mug's handle is broken.", "We'll replace the mug.") == "a"
expect status_letters("The chair came with a leg missing.", "We'll send the leg.") == "a"
expect status_letters("I was charged £30 instead of £25.", "£30 is the correct price.") == "a"

expect status_letters("The jumper has a hole.", "Yes, as long as it's unworn.") == "o"

test "a refund of the wrong order is still flagged" {
  review =
    Review(Email("Order 48213 arrived damaged."), "I've refunded order 48231.", Corrections {})
  expect review.wrong_numbers.map(it => it.id) == ["48231"] and not review.is_ready()
}

// --- A late thing ---

expect wrong_cards(
  "My order still hasn't arrived.",
  """
    a It will arrive on Friday.
    a It's at the Leeds depot.
    a I've refunded your order.
    a Sorry for the delay. Please allow 3 more days.
    a We'll send another.
    o It will arrive soon.
    o We'll send it soon.
    o It should have arrived on Monday.
    o It was sent on Monday.
    o We're closed on Monday.
    o Our shop is in Leeds.
    """,
) == []

expect wrong_cards(
  "I still haven't had my refund.",
  """
    a Your refund will take 5 days.
    a It's with your bank.
    a Your refund has now been issued.
    o Your refund will arrive soon.
    o There was a problem with your refund.
    o Your order will arrive on Friday.
    o We'll send a replacement.
    """,
) == []

expect wrong_cards(
  "The lamp and the chair haven't arrived.",
  """
    ao The lamp will arrive on Friday.
    oa Your chair is at the depot.
    aa Both will arrive on Friday.
    aa The lamp and the chair will arrive on Friday.
    oo It will arrive on Friday.
    """,
) == []

expect wrong_cards(
  "My lamp is late. When will the chair arrive?",
  """
    oa The chair will arrive on Friday.
    oa The chair is ready. It will arrive on Friday.
    ao Sorry about the lamp. It will arrive on Friday.
    aa The lamp will arrive on Friday. The chair will arrive on Monday.
    """,
) == []

expect wrong_cards(
  "The lamp is broken and my order is late.",
  """
    ao We'll send a new lamp. It will arrive on Friday.
    oa Your order will arrive on Friday.
    oa It will arrive on Friday.
    """,
) == []

test "a date or a place answers a late thing just if it would answer when or where about it" {
  (late, thing) = each(("My lamp is late.", "lamp"), ("My order hasn't come.", "order"))
  subject = each("It", "Your lamp", "Your order", "The chair")
  news = each(
    "will arrive on Friday",
    "ships tomorrow",
    "is at the depot",
    "is on its way",
    "will be with you in 3 days",
    "won't arrive by Friday",
    "was due on Monday",
    "is lovely",
  )
  reply = "{subject} {news}."
  would_answer = status_letters("When will my {thing} arrive?", reply) == "a"
    or status_letters("Where is my {thing}?", reply) == "a"
  expect status_letters(late, reply) == if would_answer { "a" } else { "o" }
}

expect wrong_cards(
  "My order hasn't arrived and I was charged twice.",
  """
    ao I've refunded your order.
    oa I've refunded the second payment. It will be with you on Friday.
    aa I've refunded the second payment. Your order will be with you on Friday.
    aa I've refunded the second payment. It's at the Leeds depot.
    """,
) == []

// --- Beside a request ---

test "a remedy that a request asked for isn't used again" {
  email = "The vase is cracked and I was charged twice. Can you send a new one?"
  expect status_letters(email, "We'll send a new one today.") == "oa"
  expect status_letters(email, "We'll send a new one today. I've refunded the second payment.")
    == "aa"
  rows = """
    oa I've refunded you.
    aa I've refunded the lamp and the chair.
    ao Sorry about the lamp. I've refunded it.
    ao We'll replace it.
    """
  expect wrong_cards("The lamp is broken. Please refund the chair.", rows) == []
}

expect wrong_cards(
  "The vase is cracked. Do you sell plates?",
  """
    aa We'll replace the vase. Yes, we do.
    oa Sorry about the vase. Yes, we do.
    ao Yes, we'll replace it.
    oa We'll send you some new plates.
    da Yes, we sell plates. I'll look into it.
    od I'll check if we sell plates.
    """,
) == []

// --- A promise to check, or an ask for more ---

expect wrong_cards(
  "The teapot leaks.",
  """
    d I'll ask my manager whether we can refund it.
    d I'll look into it and refund you if need be.
    d Could you send me a photo?
    d Could you send a photo so we can replace it?
    d Please send://- a photo//- your order number
    d Could you tell me where it leaks?
    a We'll replace it. Could you send me a photo?
    o I'll check the price.
    o What's your phone number?
    o Is there anything else I can help with?
    """,
) == []

expect status_letters("My order still hasn't arrived.", "I'll ring the courier tomorrow.") == "d"

expect wrong_cards(three_cards, """
  doo I'll look into it.
  ddd I'll look into all of this.
  odo I'll look into the double charge.
  doo I'll look into the damage.
  ood I'll check when the chair will come.
  ado We'll replace the lamp.////I'll look into it.
  doo Could you send a photo?
  odo What does your statement show for the second payment?
  ooo Which colour of chair would you like?
  """)
  == []

expect wrong_cards(
  "Do you sell plates? The lamp is broken and the chair is scratched.",
  """
    odo I'll ask whether we can replace it.
    ood Sorry about the chair. I'll look into it.
    odd I'll look into the lamp and the chair.
    odo Could you send a photo?
    ood Could you send a photo of the chair?
    odd Could you send photos of both?
    """,
) == []

test "asking for what they've supplied gets a warning, and defers nothing" {
  (email, status, warnings) =
    each(("The teapot leaks.", "d", 0), ("The teapot leaks. I've attached a photo.", "o", 1))
  reply = "Could you send me a photo?"
  expect status_letters(email, reply) == status
  expect Review(Email(email), reply, Corrections {}).warning_count() == warnings
}

// --- An apology ---

const complaining = [
  "The teapot leaks.",
  "You sent the blue one, I ordered green.",
  "I ordered two mugs but only one arrived.",
  "My order still hasn't arrived.",
  "I still haven't had my refund.",
  "I was charged twice.",
]

test "no apology answers or defers any problem, and none takes anything from a refund" {
  email = complaining[each(0..complaining.size)]
  matter = each(
    "about that",
    "about the refund",
    "that you need a new one",
    "we haven't replaced it",
    "for the delay on Monday",
    "it was sent like that",
    "you were refunded so little",
    "that the replacement was sent broken",
  )
  apology = "{each("I'm so sorry", "We apologise", "Apologies")} {matter}"
  expect status_letters(email, "{apology}.") == "o"
  expect status_letters(email, "> {email}//{apology}.") == "o"
  expect status_letters(email, "{apology}{each(". ", ", ", " and ", " - ")}I've refunded you.")
    == "a"
}

// --- A plea, older mail and the clerk's link ---

test "dealing with the problem deals with the plea after it" {
  plea =
    each("What can you do?", "What should I do?", "Please sort this out.", "Can you look into it?")
  expect status_letters("The vase arrived cracked. {plea}", "We'll send a new vase today.") == "a"
  expect status_letters("The vase arrived cracked. {plea}", "I'm so sorry.") == "o"
}

test "older mail gives no problem a card, and ends none" {
  complaint = complaining[each(0..complaining.size)]
  opener = each("> ", "On 4 Jan 2027, Jo wrote://", "-----Original Message-----//From: Jo////")
  expect status_letters("Do you sell bulbs?////{opener}{complaint}", "") == "o"
  expect status_letters("{complaint}////{opener}It has now been sorted.", "") == "o"
}

test "the clerk's link answers a problem, unless it's to a promise to check" {
  (reply, key, status) = each(
    ("So sorry.", "so sorry #1", "a"),
    ("Could you send a photo?", "could you send a photo #1", "a"),
    ("I'll check.", "i will check #1", "d"),
  )
  for is_linked in [true, false] {
    ruling = Ruling { request: "the teapot leaks #1", statement: key, is_linked }
    expect status_letters("The teapot leaks.", reply, Corrections { rulings: [ruling] })
      == if is_linked { status } else { "o" }
  }
}
