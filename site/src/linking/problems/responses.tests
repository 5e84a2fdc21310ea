import ../../email/email { Email }
import ../../review/corrections { Corrections, Ruling }
import ../../review/review { Review }

// The first letter of each card's status. "//" is a line break.
fn statuses(email: Str, reply: Str, corrections: Corrections = Corrections {}) -> Text {
  Review(Email(email.replace("//", "\n")), reply.replace("//", "\n"), corrections)
    .checklist()
    .map(item => Text(item.status.name[..1]))
    .join("")
}

// Each row is the statuses and a reply. These are the rows that come out otherwise.
fn misjudged(email: Str, rows: Str) -> List<Text> {
  rows.lines().filter_map(row => {
    (expected, reply) = row.cut(' ')
    found = statuses(email, reply else "")
    if found == expected { none } else { "{row} => {found}" }
  })
}

const three_cards = "My lamp arrived broken and I was charged twice. When will the chair come?"

expect misjudged(three_cards, """
  ooa I'm so sorry about the lamp. The chair will come on Friday.
  aaa We'll send a new lamp today. I've refunded the second payment. The chair will come on Friday.
  aoo We'll send a replacement today.
  ooo I've refunded you.
  oao Sorry about the double charge. I've refunded it.
  aao I've refunded the lamp and the second payment.
  oao I've refunded the second payment for the lamp.
  ooo I've refunded the chair.
  """)
  == []

expect misjudged(
  "The teapot leaks.",
  """
    a Sorry about that, we'll replace it.
    a Would you like a refund or a replacement?
    a I'm afraid we can't replace it, as it's out of warranty.
    a I'm so sorry and we'll repair it at no extra charge.
    o I'm so sorry, that shouldn't have happened.
    o We'll replace the jug.
    o It will arrive on Friday.
    o Kind regards,//Sam//We can replace any faulty item
    """,
) == []

expect misjudged(
  "The lamp is broken and the chair is scratched.",
  """
    ao I've refunded the lamp.
    oo We'll send a replacement.
    aa We'll replace both.
    oo We can't replace both.
    oo Please send a photo and we'll send a replacement.
    aa We'll replace the lamp and repair the chair.
    aa The lamp and the chair will be replaced.
    oa Sorry about the chair. We'll replace it.
    oo Sorry about the lamp and the chair. We'll send a replacement.
    ao I've refunded the lamp. We'll send a replacement.
    oa > the chair is scratched//Sorry. We'll replace it.
    aa 1. We'll replace it.//2. We'll refund it.
    oo > The lamp is broken//I've refunded the rug.
    """,
) == []

expect misjudged(
  "I was charged twice.",
  """
    o We'll send a replacement.
    o We'll give you a voucher.
    o We can't refund it.
    o I'm sorry you were charged twice.
    o > I was charged twice//We'll send a replacement.
    a The second charge is only a hold, and you were charged once.
    a I've refunded you.
    a I've corrected the charge.
    """,
) == []

expect misjudged(
  "I ordered two mugs but only one arrived.",
  """
    a We'll send the other one today.
    a The second mug is on its way.
    o We sent two mugs.
    o I'll send you a photo.
    """,
) == []

expect misjudged(
  "You sent the blue one, I ordered green.",
  """
    a We'll send the green one.
    a We'll collect it.
    o We'll send the blue one.
    """,
) == []

expect misjudged(
  "The blue mug is chipped and the red mug is cracked.",
  """
    oa We'll replace the red mug.
    oo We'll replace the mug.
    aa We'll replace both mugs.
    """,
) == []

test "a remedy that a request asked for isn't used again" {
  email = "The vase is cracked and I was charged twice. Can you send a new one?"
  expect statuses(email, "We'll send a new one today.") == "oa"
  expect statuses(email, "We'll send a new one today. I've refunded the second payment.") == "aa"
  rows = """
    oa I've refunded you.
    aa I've refunded the lamp and the chair.
    ao Sorry about the lamp. I've refunded it.
    ao We'll replace it.
    """
  expect misjudged("The lamp is broken. Please refund the chair.", rows) == []
}

test "a refund of the wrong order is still flagged" {
  review =
    Review(Email("Order 48213 arrived damaged."), "I've refunded order 48231.", Corrections {})
  expect review.wrong_numbers.map(it => it.id) == ["48231"] and not review.is_ready()
}

expect misjudged(
  "My order still hasn't arrived.",
  """
    a It will arrive on Friday.
    a It's at the Leeds depot.
    a I've refunded your order.
    a Sorry for the delay. Please allow 3 more days.
    a We'll send another.
    o It will arrive soon.
    o We'll send it soon.
    o It should have arrived on Monday.
    o It was sent on Monday.
    o We're closed on Monday.
    o Our shop is in Leeds.
    """,
) == []

expect misjudged(
  "I still haven't had my refund.",
  """
    a Your refund will take 5 days.
    a It's with your bank.
    a Your refund has now been issued.
    o Your refund will arrive soon.
    o There was a problem with your refund.
    o Your order will arrive on Friday.
    o We'll send a replacement.
    """,
) == []

expect misjudged(
  "The lamp and the chair haven't arrived.",
  """
    ao The lamp will arrive on Friday.
    oa Your chair is at the depot.
    aa Both will arrive on Friday.
    aa The lamp and the chair will arrive on Friday.
    oo It will arrive on Friday.
    """,
) == []

expect misjudged(
  "My lamp is late. When will the chair arrive?",
  """
    oa The chair will arrive on Friday.
    oa The chair is ready. It will arrive on Friday.
    ao Sorry about the lamp. It will arrive on Friday.
    aa The lamp will arrive on Friday. The chair will arrive on Monday.
    """,
) == []

expect misjudged(
  "The lamp is broken and my order is late.",
  """
    ao We'll send a new lamp. It will arrive on Friday.
    oa Your order will arrive on Friday.
    oa It will arrive on Friday.
    """,
) == []

test "what would answer when or where about a late thing answers its problem, and nothing else does" {
  (late, thing) = each(("My lamp is late.", "lamp"), ("My order hasn't come.", "order"))
  subject = each("It", "Your lamp", "Your order", "The chair")
  news = each(
    "will arrive on Friday",
    "ships tomorrow",
    "is at the depot",
    "is on its way",
    "will be with you in 3 days",
    "won't arrive by Friday",
    "was due on Monday",
    "is lovely",
  )
  reply = "{subject} {news}."
  would_answer = statuses("When will my {thing} arrive?", reply) == "a"
    or statuses("Where is my {thing}?", reply) == "a"
  expect statuses(late, reply) == if would_answer { "a" } else { "o" }
}

expect misjudged(
  "The teapot leaks.",
  """
    d I'll ask my manager whether we can refund it.
    d I'll look into it and refund you if need be.
    d Could you send me a photo?
    d Could you send a photo so we can replace it?
    d Please send://- a photo//- your order number
    d Could you tell me where it leaks?
    a We'll replace it. Could you send me a photo?
    o I'll check the price.
    o What's your phone number?
    o Is there anything else I can help with?
    """,
) == []

expect statuses("My order still hasn't arrived.", "I'll ring the courier tomorrow.") == "d"

expect misjudged(three_cards, """
  doo I'll look into it.
  ddd I'll look into all of this.
  odo I'll look into the double charge.
  doo I'll look into the damage.
  ood I'll check when the chair will come.
  ado We'll replace the lamp.////I'll look into it.
  doo Could you send a photo?
  odo What does your statement show for the second payment?
  ooo Which colour of chair would you like?
  """)
  == []

expect misjudged(
  "Do you sell plates? The lamp is broken and the chair is scratched.",
  """
    odo I'll ask whether we can replace it.
    ood Sorry about the chair. I'll look into it.
    odd I'll look into the lamp and the chair.
    odo Could you send a photo?
    ood Could you send a photo of the chair?
    odd Could you send photos of both?
    """,
) == []

test "asking for what they've supplied gets a warning, and defers nothing" {
  (email, status, warnings) =
    each(("The teapot leaks.", "d", 0), ("The teapot leaks. I've attached a photo.", "o", 1))
  reply = "Could you send me a photo?"
  expect statuses(email, reply) == status
  expect Review(Email(email), reply, Corrections {}).warning_count() == warnings
}

test "the clerk's link answers a problem, unless it's to a promise to check" {
  (reply, key, status) = each(
    ("So sorry.", "so sorry #1", "a"),
    ("Could you send a photo?", "could you send a photo #1", "a"),
    ("I'll check.", "i will check #1", "d"),
  )
  for is_linked in [true, false] {
    ruling = Ruling { request: "the teapot leaks #1", statement: key, is_linked }
    expect statuses("The teapot leaks.", reply, Corrections { rulings: [ruling] })
      == if is_linked { status } else { "o" }
  }
}

expect misjudged(
  "The vase is cracked. Do you sell plates?",
  """
    aa We'll replace the vase. Yes, we do.
    oa Sorry about the vase. Yes, we do.
    ao Yes, we'll replace it.
    oa We'll send you some new plates.
    da Yes, we sell plates. I'll look into it.
    od I'll check if we sell plates.
    """,
) == []

expect misjudged(
  "My order hasn't arrived and I was charged twice.",
  """
    ao I've refunded your order.
    oa I've refunded the second payment. It will be with you on Friday.
    aa I've refunded the second payment. Your order will be with you on Friday.
    aa I've refunded the second payment. It's at the Leeds depot.
    """,
) == []

const complaining = [
  "The teapot leaks.",
  "You sent the blue one, I ordered green.",
  "I ordered two mugs but only one arrived.",
  "My order still hasn't arrived.",
  "I still haven't had my refund.",
  "I was charged twice.",
]

test "no apology answers or defers any problem, and none takes anything from a refund" {
  email = complaining[each(0..complaining.size)]
  matter = each(
    "about that",
    "about the refund",
    "that you need a new one",
    "we haven't replaced it",
    "for the delay on Monday",
    "it was sent like that",
    "you were refunded so little",
    "that the replacement was sent broken",
  )
  apology = "{each("I'm so sorry", "We apologise", "Apologies")} {matter}"
  expect statuses(email, "{apology}.") == "o"
  expect statuses(email, "> {email}//{apology}.") == "o"
  expect statuses(email, "{apology}{each(". ", ", ", " and ", " - ")}I've refunded you.") == "a"
}

test "older mail gives no problem a card, and ends none" {
  complaint = complaining[each(0..complaining.size)]
  opener = each("> ", "On 4 Jan 2027, Jo wrote://", "-----Original Message-----//From: Jo////")
  expect statuses("Do you sell bulbs?////{opener}{complaint}", "") == "o"
  expect statuses("{complaint}////{opener}It has now been sorted.", "") == "o"
}

const pieces = (
  "the lamp|my order|a|the|it|they|is|was|has|not|only|one|two|arrived|came|broken|leaks|missing"
    + "|late|wrong|charged|twice|ordered|sent|got|blue|green|instead of|so is|too|still waiting|for|of"
    + "|now|turned up|refund|refunded|replace|new|we'll|I've|would you like|get|both|sorry|photo"
    + "|can you|please|help|when will|Friday|at the depot|I'll check|if|and|but|or|,|-|.|?|\n|\n> "
    + "|\n1. |Subject:|Hi"
).split_text("|").map(it => Text(it))

test "any jumble of problems and remedies can be reviewed" (asked: List<u8>, told: List<u8>) {
  set_time_limit(120s)
  [text, reply] = [asked, told].map(
    picks => picks.map(pick => pieces[Int(pick) % pieces.size]).join(" ")
  ) else panic("there are two")
  email = Email("The chair is late.\n{text}")
  expect email.requests.map(it => it.span.start) == email.requests.map(it => it.span.start).sorted()
  for item in Review(email, reply, Corrections {}).items {
    expect item.status == :open or not item.evidence().is_empty()
  }
}

expect statuses("The mug's handle is broken.", "We'll replace the mug.") == "a"
expect statuses("The chair came with a leg missing.", "We'll send the leg.") == "a"
expect statuses("I was charged £30 instead of £25.", "£30 is the correct price.") == "a"

expect misjudged(
  "I was charged twice. Please refund the second payment.",
  """
    o I'm so sorry. The second payment was taken by mistake.
    o Yes, that's our mistake. I'm so sorry.
    a The second payment was taken by mistake. I've refunded it.
    a Yes, of course. I'm so sorry.
    a The second payment is only a hold, and you were charged once.
    """,
) == []

test "a request for a new lamp needs one or a refusal, and asking for a photo defers it" {
  email =
    each("My lamp arrived broken. Could you send me a new lamp?", "Can you replace my broken lamp?")
  rows = """
    o I'm so sorry. The lamp must have been damaged in the post.
    o Our lamps are checked before they leave us.
    a We'll send a new lamp today.
    a I'm afraid we can't replace the lamp.
    d Could you send me a photo?
    """
  expect misjudged(email, rows) == []
  (with_photo, reply) = ("{email} I've attached a photo.", "Could you send me a photo?")
  expect statuses(with_photo, reply) == "o"
  expect Review(Email(with_photo), reply, Corrections {}).warning_count() == 1
}

expect misjudged(
  "You sent the blue jug, I ordered green. Can you send the green one?",
  """
    o Sorry, we sent the wrong one by mistake.
    a We'll send the green one today.
    """,
) == []

expect statuses("Can I bring my dog?", "Dogs are welcome.") == "a"

// Each is a problem, a request that it be put right, the thing's name, and the remedy.
const asking_for_remedies = [
  ("The teapot leaks.", "Can you repair the teapot?", "teapot", "We'll repair it"),
  ("My lamp arrived broken.", "Please send a new lamp.", "lamp", "We'll send a new lamp"),
  ("", "I'd like a refund for my cracked vase.", "vase", "I've refunded it"),
  ("You sent the wrong jug.", "Could you collect the jug?", "jug", "We'll collect it"),
  ("The lid is missing.", "Can you send the lid?", "lid", "We'll post the lid"),
  ("My rug hasn't arrived.", "Can I have a refund or a new rug?", "rug", "I've refunded you"),
  ("I was charged twice.", "Please refund the extra payment.", "extra payment", "I've refunded it"),
  ("The mug is chipped.", "How do I get a refund for the mug?", "mug", "I've refunded it"),
  (
    "The clock is faulty.",
    "When can you replace the clock?",
    "clock",
    "We'll replace it on Friday",
  ),
]

test "no excuse answers a problem, whatever its card, and none takes anything from the remedy" {
  set_time_limit(120s)
  (problem, request, thing, remedy) = asking_for_remedies[each(0..asking_for_remedies.size)]
  excuse = each(
    "I'm so sorry about the {thing}",
    "The {thing} was our mistake",
    "The {thing} must have been mixed up at the depot",
    "Our {thing}s are sent out with great care",
    "It is just very busy this week",
    "Unfortunately that can happen",
    "Yes, that's our fault",
    "Yes, you're right about the {thing}",
    "Yes, we did",
    "I'm afraid so",
    "No, that shouldn't have happened",
  )
  email = "{problem} {request}"
  for lead in ["", "> {request}//", "1. "] { expect statuses(email, "{lead}{excuse}.") == "o" }
  expect problem == "" or statuses(problem, "{excuse}.") == "o"
  expect statuses(email, "{excuse}. {remedy}.") == "a"
  expect statuses(email, "{excuse}. Could you send me a photo?") == "d"
}

expect misjudged(
  "My teapot leaks. Is it possible to replace it?",
  """
    a Yes, it is.
    a Yes, of course, Maria.
    a Of course, I'm so sorry.
    a I'll do that today, yes.
    a I'm afraid not.
    a We'll send another.
    a We'll send a new one free of charge.
    a I'm so sorry and we'll replace it.
    a Yes, of course. Could you send me a photo?
    a > Is it possible to replace it?//We can only refund it.
    o > Is it possible to replace it?//We've refunded it.
    o Yes, I'm so sorry.
    o Yes, of course, that was our mistake.
    o Yes; the courier must have dropped it.
    o We might be able to replace it.
    o Our replacement policy is on the website.
    d Which part is leaking?
    """,
) == []

expect misjudged(
  "I was charged twice, please refund me.",
  """
    a That's only a hold.
    a I've reversed the charge.
    a I'm afraid we can't refund it.
    a I've put the refund through.
    o We'll give you a voucher.
    o Refunds are handled by our accounts team.
    """,
) == []

expect misjudged(
  "The lamp is broken. When will you send a new one?",
  """
    a On Friday.
    a It will be Friday because of the strike.
    o We'll send a new one.
    o Yes, of course.
    """,
) == []

expect misjudged(
  "The lamp is broken. Can you send a new lamp and a receipt?",
  """
    a We'll send a new lamp. I'll email you a receipt.
    o The lamp was damaged in the post. I'll email you a receipt.
    """,
) == []

expect misjudged(
  "Can you replace my broken lamp? The chair is scratched.",
  """
    do Could you send a photo?
    od Could you send a photo of the chair?
    dd Could you send photos of both?
    oa We'll replace the chair.
    """,
) == []

expect statuses("The lamp is broken. How do I get a refund?", "Just fill in the form.") == "a"
expect statuses("The lamp is broken. Please call me about a refund.", "I'll call you today.") == "d"

expect statuses("Can you replace my clock if it's broken?", "The clock is covered.")
  == statuses("Can you replace my clock?", "The clock is covered.")

test "the clerk's link answers a request for a remedy with anything" {
  ruling = Ruling { request: "please refund me #1", statement: "so sorry #1", is_linked: true }
  expect statuses("I was charged twice. Please refund me.", "So sorry.", Corrections {
    rulings: [ruling],
  }) == "a"
}

test "naming the thing answers a request to replace it, and naming another doesn't" {
  (complaint, thing) = each(
    ("The teapot leaks", "teapot"),
    ("My teapot leaks", "teapot"),
    ("The zip broke", "zip"),
    ("The handle fell off", "handle"),
    ("The clock keeps stopping", "clock"),
  )
  email = "{complaint}. Can you replace it?"
  expect statuses(email, "We'll replace the {thing}.") == "a"
  expect statuses(email, "We'll replace the chair.") == "o"
}

test "whatever a thing is said to do, that's no part of its name" {
  set_time_limit(120s)
  (name, other) = each(("teapot", "chair"), ("desk lamp", "desk"), ("lid of the jug", "chair"))
  verb = each(
    "is broken",
    "leaks",
    "leaks badly",
    "broke",
    "fell apart",
    "keeps stopping",
    "seems odd",
    "never worked",
    "no longer works",
    "smells",
    "hums all night",
    "sometimes sticks",
    "shrank",
    "split",
  )
  (job, done) = each(("replace", "replaced"), ("return", "returned"))
  email = "The {name} {verb}{each(". C", ", c")}an you {job} it?"
  expect statuses(email, "I've {done} the {name}.").ends_with("a")
  expect statuses(email, "I've {done} the {other}.").ends_with("o")
}

expect statuses("The blue mugs leak badly. Can you replace them?", "We'll replace the mugs.") == "a"
expect statuses("The camera lens for Jo is a gift. Can you wrap it?", "We'll wrap the lens.") == "a"

test "dealing with the problem deals with the plea after it" {
  plea =
    each("What can you do?", "What should I do?", "Please sort this out.", "Can you look into it?")
  expect statuses("The vase arrived cracked. {plea}", "We'll send a new vase today.") == "a"
  expect statuses("The vase arrived cracked. {plea}", "I'm so sorry.") == "o"
}

test "having chased the courier doesn't hide the date, and defers if there's none" {
  rows = """
    a I've chased the courier and it will arrive on Friday.
    a I've chased the courier, who say it will arrive on Friday.
    d I've chased the courier.
    d I've asked the courier if it will arrive on Friday.
    d I've chased the courier and should hear back on Friday.
    """
  expect misjudged(each("When will my order arrive?", "My order hasn't arrived."), rows) == []
}

test "an answer after a contact that's been made counts as it would after a call" {
  set_time_limit(120s)
  (email, answer) = each(
    ("When will my order arrive?", "it will arrive on Friday"),
    ("When will my order arrive?", "they say it will come on Friday"),
    ("My order hasn't arrived.", "it should be with you tomorrow"),
    ("Where is my order? Do you sell bulbs?", "your order is at the Leeds depot"),
    ("Do you sell bulbs? My lamp is late.", "it's at the Leeds depot"),
    ("Do you sell bulbs? How much is the lamp?", "it's £30"),
    ("Is it dishwasher safe?", "yes, it is"),
    ("What is it made of?", "it's solid oak"),
    ("When will the lamp arrive? When will the chair arrive?", "the chair will arrive on Friday"),
    ("When will the lamp and the chair arrive?", "the lamp will arrive on Friday"),
    ("When will it ship? When will it arrive?", "it will arrive on Friday"),
  )
  rest = "{each("the courier", "our supplier")}{each(" and ", ", and ", " - ")}{answer}."
  expect statuses(email, "I've {each("chased", "asked", "contacted")} {rest}")
    == statuses(email, "I've called {rest}")
}

test "what was asked, and when the clerk will hear, are no answer" {
  set_time_limit(120s)
  rest = each(
    " to deliver it on Friday",
    " to find it and make sure it arrives on Friday",
    " whether it has left and it will arrive on Friday",
    " and the depot if it will arrive on Friday",
    " and it will arrive soon",
    " and they will reply on Friday",
    " and their answer is due on Friday",
    ", who say they will get back to me by Friday",
    " and I should have a delivery date on Friday",
    " and they are very busy this week",
    " and it may take 2 days",
    ". Their reply should come on Friday",
  )
  email = each("When will my order arrive?", "My order hasn't arrived.")
  expect statuses(email, "I've {each("chased", "asked", "contacted")} the courier{rest}.") == "d"
}

expect misjudged(
  "When will my order arrive?",
  """
    a I've chased the courier who say it will come on Friday.
    a I've chased the courier and they say Friday.
    a I've chased the courier and it will arrive on Friday (time tbc).
    a I've chased the courier. It will come on Friday.
    d I've asked the courier who will deliver it on Friday.
    d I've asked the courier whether, as promised, it will arrive on Friday.
    d I've chased the courier and the courier is busy this week.
    d I'll chase the courier and it will arrive on Friday.
    """,
) == []

expect statuses("Is it dishwasher safe?", "I've asked the maker and no one has replied.") == "d"

expect statuses("Is it oak? How much is postage?", "I've asked the maker, but postage is £4.")
  == "da"

test "undoing the customer's own slip leaves nothing open" {
  slip = "I ordered the wrong size."
  expect statuses("{slip} Can you change it to a 12?", "I've changed it to a 12.") == "a"
  expect statuses("{slip} Can I return it?", "Yes, you can.") == "a"
}

test "undoing a slip answers its one card, but no excuse does, and the shop's slip keeps its own" {
  set_time_limit(120s)
  (request, answer) = each(
    ("Can you change it to the other one?", "I've changed it."),
    ("Can you change it?", "We'll swap it."),
    ("Please cancel my order.", "It's too late to cancel it."),
    ("I'd like to cancel it.", "Your order has been cancelled."),
    ("Can I send it back?", "You can return it within 30 days."),
    ("How do I return it?", "Just drop it at the post office."),
  )
  wrong = each("size", "colour", "lamp")
  email = "{each("I ordered", "I've accidentally bought", "I think we chose")} the wrong {wrong}. {request}"
  expect statuses(email, answer) == "a"
  expect statuses(email, "> {request}//Sorry, our website is confusing. Yes, that's our fault.")
    == "o"
  expect statuses(email, "Could you tell me your order number?") == "d"
  for fault in [
    "You sent the wrong {wrong}",
    "The one I ordered came in the wrong colour",
    "It's broken",
  ] {
    expect statuses("{fault}. {request}", "") == "oo"
  }
}

expect misjudged(
  "I was charged twice. Can you refund me?",
  """
    o Yes, we have processed it twice.
    o That has been done by mistake.
    o Yes, we've done that before.
    o Yes, you can blame us.
    a Yes, we have processed it.
    a That has been done.
    """,
) == []

expect misjudged(
  each(
    "The jumper has a hole. Can I have a refund?",
    "I ordered the wrong size. Can I exchange it?",
  ),
  """
    a Yes, as long as it's unworn.
    a Yes, within 30 days.
    a Yes, once we have it back.
    a Yes, just send it back to us.
    o Yes, that's our mistake.
    o Yes, it was packed badly.
    o Yes, if my manager agrees.
    """,
) == []

const asking_for_a_yes = [
  "The jumper has a hole. Can I have a refund?",
  "The teapot leaks. Please replace it.",
  "Could you repair my broken clock?",
  "I ordered the wrong size. Can I return it?",
]

test "a yes answers whatever terms or next step it goes on to" {
  set_time_limit(120s)
  email = asking_for_a_yes[each(0..asking_for_a_yes.size)]
  yes = each("Yes,", "Yes, of course -", "Certainly,")
  for terms in [
    "provided you have the receipt",
    "so long as it was bought from us",
    "if it's still in its box",
    "if you pay the postage",
    "but it must have its tags on",
    "as soon as it reaches us",
    "when we receive it",
    "with proof of purchase",
    "up to 28 days after delivery",
    "please post it to the shop",
    "just fill in the returns form",
    "you'll need to bring it in",
    "that's our mistake, so just send the wrong one back",
  ] {
    expect statuses(email, "{yes} {terms}.") == "a"
  }
}

test "a yes that only admits the fault, or waits on the shop, never answers" {
  set_time_limit(120s)
  email = asking_for_a_yes[each(0..asking_for_a_yes.size)]
  lead = each("", "> {email}//", "1. ")
  for rest in [
    "that can happen if it's washed",
    "if it has a hole that's our fault",
    "when it was packed it got torn",
    "it must have been the courier",
    "it should have been sent within 3 days",
    "it must have left us in that condition",
    "as you can see it was packed badly",
    "within a batch there are always some faulty ones",
    "please accept our apologies",
    "as long as Sam says so",
    "once the new stock arrives",
    "subject to approval",
    "as long as the owner is happy",
    "once we have inspected it",
    "once we have it back and my manager agrees",
    "but only if my manager agrees",
    "we can, if my manager agrees",
    "but I need to ask my manager",
    "I'll refund, repair or replace it once my manager approves",
  ] {
    expect not statuses(email, "{lead}Yes, {rest}.").has('a')
  }
}

expect misjudged(
  "The jumper has a hole. Can I have a refund? Do you ship to Ireland?",
  """
    ao Yes, just send it back to us.
    oo Yes, as long as it's unworn.
    """,
) == []

expect statuses("The jumper has a hole.", "Yes, as long as it's unworn.") == "o"

const chipped_mug = "The mug arrived chipped. Could I have a replacement?"

expect misjudged(chipped_mug, """
  a I'll send one out today.
  a Yes, I'll post one today.
  a That mug is sold out, so I've refunded you instead.
  o I've refunded you.
  o I've refunded the scarf instead.
  """)
  == []

expect statuses("{chipped_mug} Could I have a catalogue?", "I'll send one out today.")
  .starts_with("o")

expect misjudged(
  "{chipped_mug} You also sent the wrong scarf.",
  """
    ao I've refunded the mug instead.
    oo I've refunded you instead.
    """,
) == []

test "any way to send one answers for the replacement, unless it could be another thing" {
  set_time_limit(120s)
  email = each(
    chipped_mug,
    "The teapot leaks. Can you send a new one?",
    "My mug hasn't arrived. I'd like a replacement mug.",
  )
  reply = each(
    "I'll send one out today.",
    "Yes, we'll post you one tomorrow.",
    "I'll pop one in the post.",
    "I'll get one out to you.",
    "One is on its way.",
    "I'll send one straight away.",
    "One will be sent today.",
    "I'll have one sent out.",
  )
  for other in ["", "Are you open on Sunday?"] {
    expect statuses("{email} {other}", reply).starts_with("a")
  }

  for other in [
    "Could I have a catalogue?",
    "Please send your price list.",
    "The lid is missing.",
  ] {
    expect statuses("{email} {other}", reply).starts_with("o")
  }

  expect statuses("The mug arrived chipped. Can I have a refund?", reply) == "o"
}

expect misjudged(chipped_mug, """
  o We sent one that was chipped.
  o I might send one.
  o I'll send one if my manager agrees.
  o I'll send one of our catalogues.
  o Please send one back.
  """)
  == []

test "a remedy given instead answers if it names the goods, or could be for no other card" {
  set_time_limit(120s)
  (request, remedy) = each(
    ("Could I have a replacement?", "I've refunded _ instead."),
    ("Can you repair it?", "We'll replace _ instead."),
    ("I'd like a refund.", "We can only repair _."),
  )
  email = "The mug arrived chipped. {request}"
  for (other, thing, expected) in [
    ("", "the mug", "a"),
    ("", "it", "a"),
    ("", "the scarf", "o"),
    ("Do you sell plates?", "it", "ao"),
    ("The scarf is torn.", "the mug", "ao"),
    ("The scarf is torn.", "it", "oo"),
    ("Can I return the scarf?", "the mug", "ao"),
    ("Can I return the scarf?", "it", "oo"),
  ] {
    expect statuses("{email} {other}", remedy.replace("_", thing)) == expected
  }

  plainly = remedy.replace(" instead", "").replace("can only", "will")
  expect statuses(email, plainly.replace("_", "the mug")) == "o"
}

expect statuses("{chipped_mug} When will my chair arrive?", "I'll send one out today.") == "ao"

expect statuses(
  "It arrived chipped. Could I have a new mug? Can I return the scarf?",
  "I've refunded the mug instead.",
) == "ao"

expect statuses(
  "The mug arrived chipped. Could I have a replacement and a catalogue?",
  "I've refunded you instead.",
) == "o"

test "an admission with an \"instead\" gives no remedy" {
  rows = """
    o We've sent you the blue scarf instead.
    o We must have sent you another scarf instead.
    o We have replaced it with blue instead by mistake.
    a We'll send you a new scarf instead.
    """
  expect misjudged("You sent the wrong scarf. Can I have a refund?", rows) == []
}

expect misjudged(chipped_mug, """
  a That mug is sold out, so I can only refund you.
  a That mug is sold out, so I can offer a refund instead.
  o It has to come back first so I can refund you instead.
  """)
  == []
