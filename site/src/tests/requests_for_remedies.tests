// What answers a request that a problem be put right.
import ../email/email { Email }
import ../review/corrections { Corrections, Ruling }
import ../review/review { Review }
import ./helpers { status_letters, wrong_cards }

// --- The remedy that's asked for ---

expect wrong_cards(
  "I was charged twice. Please refund the second payment.",
  """
    o I'm so sorry. The second payment was taken by mistake.
    o Yes, that's our mistake. I'm so sorry.
    a The second payment was taken by mistake. I've refunded it.
    a Yes, of course. I'm so sorry.
    a The second payment is only a hold, and you were charged once.
    """,
) == []

test "a request for a new lamp needs one or a refusal, and asking for a photo defers it" {
  email =
    each("My lamp arrived broken. Could you send me a new lamp?", "Can you replace my broken lamp?")
  rows = """
    o I'm so sorry. The lamp must have been damaged in the post.
    o Our lamps are checked before they leave us.
    a We'll send a new lamp today.
    a I'm afraid we can't replace the lamp.
    d Could you send me a photo?
    """
  expect wrong_cards(email, rows) == []
  (with_photo, reply) = ("{email} I've attached a photo.", "Could you send me a photo?")
  expect status_letters(with_photo, reply) == "o"
  expect Review(Email(with_photo), reply, Corrections {}).warning_count() == 1
}

expect wrong_cards(
  "You sent the blue jug, I ordered green. Can you send the green one?",
  """
    o Sorry, we sent the wrong one by mistake.
    a We'll send the green one today.
    """,
) == []

expect status_letters("Can I bring my dog?", "Dogs are welcome.") == "a"

// Each is a problem, a request that it be put right, the thing's name, and the remedy.
const asking_for_remedies = [
  ("The teapot leaks.", "Can you repair the teapot?", "teapot", "We'll repair it"),
  ("My lamp arrived broken.", "Please send a new lamp.", "lamp", "We'll send a new lamp"),
  ("", "I'd like a refund for my cracked vase.", "vase", "I've refunded it"),
  ("You sent the wrong jug.", "Could you collect the jug?", "jug", "We'll collect it"),
  ("The lid is missing.", "Can you send the lid?", "lid", "We'll post the lid"),
  ("My rug hasn't arrived.", "Can I have a refund or a new rug?", "rug", "I've refunded you"),
  ("I was charged twice.", "Please refund the extra payment.", "extra payment", "I've refunded it"),
  ("The mug is chipped.", "How do I get a refund for the mug?", "mug", "I've refunded it"),
  (
    "The clock is faulty.",
    "When can you replace the clock?",
    "clock",
    "We'll replace it on Friday",
  ),
]

test "no excuse answers a problem, whatever its card, and none takes anything from the remedy" {
  set_time_limit(120s)
  (problem, request, thing, remedy) = asking_for_remedies[each(0..asking_for_remedies.size)]
  excuse = each(
    "I'm so sorry about the {thing}",
    "The {thing} was our mistake",
    "The {thing} must have been mixed up at the depot",
    "Our {thing}s are sent out with great care",
    "It is just very busy this week",
    "Unfortunately that can happen",
    "Yes, that's our fault",
    "Yes, you're right about the {thing}",
    "Yes, we did",
    "I'm afraid so",
    "No, that shouldn't have happened",
  )
  email = "{problem} {request}"
  for lead in ["", "> {request}//", "1. "] {
    expect status_letters(email, "{lead}{excuse}.") == "o"
  }

  expect problem == "" or status_letters(problem, "{excuse}.") == "o"
  expect status_letters(email, "{excuse}. {remedy}.") == "a"
  expect status_letters(email, "{excuse}. Could you send me a photo?") == "d"
}

expect wrong_cards(
  "I was charged twice, please refund me.",
  """
    a That's only a hold.
    a I've reversed the charge.
    a I'm afraid we can't refund it.
    a I've put the refund through.
    o We'll give you a voucher.
    o Refunds are handled by our accounts team.
    """,
) == []

expect wrong_cards(
  "The lamp is broken. When will you send a new one?",
  """
    a On Friday.
    a It will be Friday because of the strike.
    o We'll send a new one.
    o Yes, of course.
    """,
) == []

expect wrong_cards(
  "The lamp is broken. Can you send a new lamp and a receipt?",
  """
    a We'll send a new lamp. I'll email you a receipt.
    o The lamp was damaged in the post. I'll email you a receipt.
    """,
) == []

expect wrong_cards(
  "Can you replace my broken lamp? The chair is scratched.",
  """
    do Could you send a photo?
    od Could you send a photo of the chair?
    dd Could you send photos of both?
    oa We'll replace the chair.
    """,
) == []

expect status_letters("The lamp is broken. How do I get a refund?", "Just fill in the form.") == "a"

expect status_letters("The lamp is broken. Please call me about a refund.", "I'll call you today.")
  == "d"

expect status_letters("Can you replace my clock if it's broken?", "The clock is covered.")
  == status_letters("Can you replace my clock?", "The clock is covered.")

test "the clerk's link answers a request for a remedy, even with an apology" {
  ruling = Ruling { request: "please refund me #1", statement: "so sorry #1", is_linked: true }
  expect status_letters("I was charged twice. Please refund me.", "So sorry.", Corrections {
    rulings: [ruling],
  }) == "a"
}

// --- The thing that it's for ---

test "naming the thing answers a request to replace it, and naming another doesn't" {
  (complaint, thing) = each(
    ("The teapot leaks", "teapot"),
    ("My teapot leaks", "teapot"),
    ("The zip broke", "zip"),
    ("The handle fell off", "handle"),
    ("The clock keeps stopping", "clock"),
  )
  email = "{complaint}. Can you replace it?"
  expect status_letters(email, "We'll replace the {thing}.") == "a"
  expect status_letters(email, "We'll replace the chair.") == "o"
}

test "whatever a thing is said to do, that's no part of its name" {
  set_time_limit(120s)
  (name, other) = each(("teapot", "chair"), ("desk lamp", "desk"), ("lid of the jug", "chair"))
  verb = each(
    "is broken",
    "leaks",
    "leaks badly",
    "broke",
    "fell apart",
    "keeps stopping",
    "seems odd",
    "never worked",
    "no longer works",
    "smells",
    "hums all night",
    "sometimes sticks",
    "shrank",
    "split",
  )
  (job, done) = each(("replace", "replaced"), ("return", "returned"))
  email = "The {name} {verb}{each(". C", ", c")}an you {job} it?"
  expect status_letters(email, "I've {done} the {name}.").ends_with("a")
  expect status_letters(email, "I've {done} the {other}.").ends_with("o")
}

expect status_letters("The blue mugs leak badly. Can you replace them?", "We'll replace the mugs.")
  == "a"

expect status_letters("The camera lens for Jo is a gift. Can you wrap it?", "We'll wrap the lens.")
  == "a"

// --- A yes or a no ---

expect wrong_cards(
  "My teapot leaks. Is it possible to replace it?",
  """
    a Yes, it is.
    a Yes, of course, Maria.
    a Of course, I'm so sorry.
    a I'll do that today, yes.
    a I'm afraid not.
    a We'll send another.
    a We'll send a new one free of charge.
    a I'm so sorry and we'll replace it.
    a Yes, of course. Could you send me a photo?
    a > Is it possible to replace it?//We can only refund it.
    o > Is it possible to replace it?//We've refunded it.
    o Yes, I'm so sorry.
    o Yes, of course, that was our mistake.
    o Yes; the courier must have dropped it.
    o We might be able to replace it.
    o Our replacement policy is on the website.
    d Which part is leaking?
    """,
) == []

expect wrong_cards(
  "I was charged twice. Can you refund me?",
  """
    o Yes, we have processed it twice.
    o That has been done by mistake.
    o Yes, we've done that before.
    o Yes, you can blame us.
    a Yes, we have processed it.
    a That has been done.
    """,
) == []

expect wrong_cards(
  each(
    "The jumper has a hole. Can I have a refund?",
    "I ordered the wrong size. Can I exchange it?",
  ),
  """
    a Yes, as long as it's unworn.
    a Yes, within 30 days.
    a Yes, once we have it back.
    a Yes, just send it back to us.
    o Yes, that's our mistake.
    o Yes, it was packed badly.
    o Yes, if my manager agrees.
    """,
) == []

const asking_for_a_yes = [
  "The jumper has a hole. Can I have a refund?",
  "The teapot leaks. Please replace it.",
  "Could you repair my broken clock?",
  "I ordered the wrong size. Can I return it?",
]

test "a yes answers whatever terms or next step it goes on to" {
  set_time_limit(120s)
  email = asking_for_a_yes[each(0..asking_for_a_yes.size)]
  yes = each("Yes,", "Yes, of course -", "Certainly,")
  for terms in [
    "provided you have the receipt",
    "so long as it was bought from us",
    "if it's still in its box",
    "if you pay the postage",
    "but it must have its tags on",
    "as soon as it reaches us",
    "when we receive it",
    "with proof of purchase",
    "up to 28 days after delivery",
    "please post it to the shop",
    "just fill in the returns form",
    "you'll need to bring it in",
    "that's our mistake, so just send the wrong one back",
  ] {
    expect status_letters(email, "{yes} {terms}.") == "a"
  }
}

test "a yes that only admits the fault, or waits on the shop, never answers" {
  set_time_limit(120s)
  email = asking_for_a_yes[each(0..asking_for_a_yes.size)]
  lead = each("", "> {email}//", "1. ")
  for rest in [
    "that can happen if it's washed",
    "if it has a hole that's our fault",
    "when it was packed it got torn",
    "it must have been the courier",
    "it should have been sent within 3 days",
    "it must have left us in that condition",
    "as you can see it was packed badly",
    "within a batch there are always some faulty ones",
    "please accept our apologies",
    "as long as Sam says so",
    "once the new stock arrives",
    "subject to approval",
    "as long as the owner is happy",
    "once we have inspected it",
    "once we have it back and my manager agrees",
    "but only if my manager agrees",
    "we can, if my manager agrees",
    "but I need to ask my manager",
    "I'll refund, repair or replace it once my manager approves",
  ] {
    expect not status_letters(email, "{lead}Yes, {rest}.").has('a')
  }
}

expect wrong_cards(
  "The jumper has a hole. Can I have a refund? Do you ship to Ireland?",
  """
    ao Yes, just send it back to us.
    oo Yes, as long as it's unworn.
    """,
) == []

// --- The customer's own slip ---

test "undoing the customer's own slip leaves nothing open" {
  slip = "I ordered the wrong size."
  expect status_letters("{slip} Can you change it to a 12?", "I've changed it to a 12.") == "a"
  expect status_letters("{slip} Can I return it?", "Yes, you can.") == "a"
}

test "undoing a slip answers its one card, but no excuse does, and the shop's slip keeps its own" {
  set_time_limit(120s)
  (request, answer) = each(
    ("Can you change it to the other one?", "I've changed it."),
    ("Can you change it?", "We'll swap it."),
    ("Please cancel my order.", "It's too late to cancel it."),
    ("I'd like to cancel it.", "Your order has been cancelled."),
    ("Can I send it back?", "You can return it within 30 days."),
    ("How do I return it?", "Just drop it at the post office."),
  )
  wrong = each("size", "colour", "lamp")
  email = "{each("I ordered", "I've accidentally bought", "I think we chose")} the wrong {wrong}. {request}"
  expect status_letters(email, answer) == "a"
  expect status_letters(
    email,
    "> {request}//Sorry, our website is confusing. Yes, that's our fault.",
  ) == "o"
  expect status_letters(email, "Could you tell me your order number?") == "d"
  for fault in [
    "You sent the wrong {wrong}",
    "The one I ordered came in the wrong colour",
    "It's broken",
  ] {
    expect status_letters("{fault}. {request}", "") == "oo"
  }
}

// --- "I'll send one", and a remedy given instead ---

const chipped_mug = "The mug arrived chipped. Could I have a replacement?"

expect wrong_cards(chipped_mug, """
  a I'll send one out today.
  a Yes, I'll post one today.
  a That mug is sold out, so I've refunded you instead.
  o I've refunded you.
  o I've refunded the scarf instead.
  """)
  == []

expect status_letters("{chipped_mug} Could I have a catalogue?", "I'll send one out today.")
  .starts_with("o")

expect wrong_cards(
  "{chipped_mug} You also sent the wrong scarf.",
  """
    ao I've refunded the mug instead.
    oo I've refunded you instead.
    """,
) == []

test "any way to send one answers for the replacement, unless it could be another thing" {
  set_time_limit(120s)
  email = each(
    chipped_mug,
    "The teapot leaks. Can you send a new one?",
    "My mug hasn't arrived. I'd like a replacement mug.",
  )
  reply = each(
    "I'll send one out today.",
    "Yes, we'll post you one tomorrow.",
    "I'll pop one in the post.",
    "I'll get one out to you.",
    "One is on its way.",
    "I'll send one straight away.",
    "One will be sent today.",
    "I'll have one sent out.",
  )
  for other in ["", "Are you open on Sunday?"] {
    expect status_letters("{email} {other}", reply).starts_with("a")
  }

  for other in [
    "Could I have a catalogue?",
    "Please send your price list.",
    "The lid is missing.",
  ] {
    expect status_letters("{email} {other}", reply).starts_with("o")
  }

  expect status_letters("The mug arrived chipped. Can I have a refund?", reply) == "o"
}

expect wrong_cards(chipped_mug, """
  o We sent one that was chipped.
  o I might send one.
  o I'll send one if my manager agrees.
  o I'll send one of our catalogues.
  o Please send one back.
  """)
  == []

test "a remedy given instead answers if it names the goods, or could be for no other card" {
  set_time_limit(120s)
  (request, remedy) = each(
    ("Could I have a replacement?", "I've refunded _ instead."),
    ("Can you repair it?", "We'll replace _ instead."),
    ("I'd like a refund.", "We can only repair _."),
  )
  email = "The mug arrived chipped. {request}"
  for (other, thing, expected) in [
    ("", "the mug", "a"),
    ("", "it", "a"),
    ("", "the scarf", "o"),
    ("Do you sell plates?", "it", "ao"),
    ("The scarf is torn.", "the mug", "ao"),
    ("The scarf is torn.", "it", "oo"),
    ("Can I return the scarf?", "the mug", "ao"),
    ("Can I return the scarf?", "it", "oo"),
  ] {
    expect status_letters("{email} {other}", remedy.replace("_", thing)) == expected
  }

  plainly = remedy.replace(" instead", "").replace("can only", "will")
  expect status_letters(email, plainly.replace("_", "the mug")) == "o"
}

expect status_letters("{chipped_mug} When will my chair arrive?", "I'll send one out today.")
  == "ao"

expect status_letters(
  "It arrived chipped. Could I have a new mug? Can I return the scarf?",
  "I've refunded the mug instead.",
) == "ao"

expect status_letters(
  "The mug arrived chipped. Could I have a replacement and a catalogue?",
  "I've refunded you instead.",
) == "o"

test "an admission with an \"instead\" gives no remedy" {
  rows = """
    o We've sent you the blue scarf instead.
    o We must have sent you another scarf instead.
    o We have replaced it with blue instead by mistake.
    a We'll send you a new scarf instead.
    """
  expect wrong_cards("You sent the wrong scarf. Can I have a refund?", rows) == []
}

expect wrong_cards(chipped_mug, """
  a That mug is sold out, so I can only refund you.
  a That mug is sold out, so I can offer a refund instead.
  o It has to come back first so I can refund you instead.
  """)
  == []
