import test_tabs { BrowserTab, css, open_tab, wait }

with test_tabs

const lamp = """
  It's order 48213. When will my lamp arrive? Can you wrap it, and how much is that?

  > Is it sold in green?
  """

// --- Cards, highlights and threads ---

test "requests are listed, and are settled one by one as the reply is written" {
  tab = open_tab("/")
  tab.type(css("#email"), lamp)
  expect tab.texts(css(".request h3"))
    == ["When will my lamp arrive?", "Can you wrap it", "how much is that?"]
  expect tab.texts(css(".need"))
    == ["Needs a date or time span", "Needs a yes or no", "Needs an amount"]
  expect tab.is_visible("Ignored 1 question in quoted older mail.")

  tab.type(css("#reply"), "It will arrive soon.")
  expect tab.texts(css(".verdict")) == ["Not answered", "Not answered", "Not answered"]
  expect tab.texts(css(".need"))[0] == "Mentioned, but still needs a date or time span"

  tab.type(css("#reply"), "It will arrive on Friday. I'll check the price by Monday.")
  expect tab.texts(css(".verdict")) == ["Answered", "Not answered", "Deferred"]
  expect tab.texts(css(".need"))
    == ["Has a date or time span: Friday", "Needs a yes or no", "You’ll still owe them an amount"]
  expect tab.texts(css(".request blockquote"))
    == ["It will arrive on Friday", "I'll check the price by Monday"]
}

test "both letters are highlighted by status" {
  tab = open_tab("/")
  tab.type(css("#email"), lamp)
  tab.type(css("#reply"), "Hi Zoë 🎁\nYes, we wrap for £3. I’ll ask the courier.")
  expect tab.texts(css(".email mark.tone-answered")) == ["Can you wrap it", "how much is that?"]
  expect tab.texts(css(".email mark.tone-deferred")) == ["When will my lamp arrive?"]
  expect tab.texts(css(".email mark.tone-quoted")) == ["> Is it sold in green?"]
  expect tab.texts(css(".email u")) == ["48213"]
  expect tab.texts(css(".reply mark.tone-answered")) == ["Yes, we wrap for £3"]
  expect tab.attribute(css(".reply mark.tone-answered"), "data-numbers") == "2+3"
  expect tab.texts(css(".reply mark.tone-deferred")) == ["I’ll ask the courier"]
}

test "an email that asks nothing says so, and a promise still shows as deferred" {
  tab = open_tab("/")
  tab.type(css("#email"), "Thanks, it's lovely.")
  tab.type(css("#reply"), "I'll check.")
  expect tab.is_visible("No requests were found in this email.")
  expect tab.texts(css(".reply mark.tone-deferred")) == ["I'll check"]
}

test "the tally counts answers and promises apart, and leaves out what's set aside" {
  tab = open_tab("/")
  tab.type(css("#email"), lamp)
  tab.type(css("#reply"), "Yes, we can wrap order 48231 for £3. I'll ask the courier.")
  expect tab.texts(css(".tally p")) == ["2 of 3 answered, 1 deferred"]
  expect tab.count(css(".pips .tone-answered")) == 2 and tab.is_visible("1 warning")
  tab.click("Set request 3 aside")
  expect tab.texts(css(".tally p")) == ["1 of 2 answered, 1 deferred"]
}

test "threads join each request to its card, and the card to its own sentence" {
  tab = open_tab("/")
  tab.type(css("#email"), "Is it oak? When will it arrive?")
  tab.type(css("#reply"), "Hi. It will arrive today.")
  expect tab.count(css(".thread.asked")) == 2 and tab.count(css(".thread.told")) == 1
  asked = tab.attribute(css(".asked.tone-answered"), "style") else ""
  told = tab.attribute(css(".told.tone-answered"), "style") else ""
  expect asked.contains("--email-11") and asked.contains("--card-2")
  expect told.contains("--card-2") and told.contains("--reply-4")
  expect (tab.attribute(css(".reply mark"), "style") else "").contains("--reply-4")
}

test "a thread is drawn from its highlight to its own card" {
  tab = open_tab("/")
  tab.resize(1400, 900)
  tab.click("A birthday teapot")
  expect tab.attribute(css(".email mark.tone-deferred"), "data-numbers") == "4"
  highlight = tab.bounding_box(css(".email mark.tone-deferred"))
  numeral = tab.bounding_box(css(".request.tone-deferred .numeral"))
  thread = tab.bounding_box(css(".asked.tone-deferred .falling"))
  expect highlight.y < thread.y < highlight.y + highlight.height
  expect numeral.y < thread.y + thread.height < numeral.y + numeral.height
}

test "cards that share words each have a highlight to start from" {
  tab = open_tab("/")
  tab.type(
    css("#email"),
    "The lamp and the rug are damaged. Please call me, as I was charged twice.",
  )
  tab.type(css("#reply"), "We'll replace the lamp.")
  expect tab.texts(css(".email mark.tone-open"))
    == ["The lamp and the rug are damaged", "Please call me, as", "I was charged twice"]
  expect tab.attribute(css(".email mark", text: "The lamp and the rug are damaged"), "data-numbers")
    == "1+2"
}

test "it fits a phone, and the highlights lie exactly behind the text" {
  tab = open_tab("/")
  tab.resize(360, 740)
  expect not tab.overflows_horizontally(css("html"))
  tab.click("A birthday teapot")
  expect not tab.overflows_horizontally(css("html"))
  expect tab.bounding_box(css("#email")) == tab.bounding_box(css(".email .backdrop"))
}

// --- What a card shows of its answer ---

test "a sentence under a quoted request answers it, with no word in common" {
  tab = open_tab("/")
  tab.type(css("#email"), "Is it oak? Is it vegan?")
  tab.type(css("#reply"), "Hi Jo,")
  tab.click("Quote request 2 in the reply")
  expect tab.value(css("#reply")) == "Hi Jo,\n\n> Is it vegan?\n" and tab.is_focused(css("#reply"))
  tab.type(css("#reply"), "Hi Jo,\n\n> Is it vegan?\nWe polish it with beeswax.")
  expect tab.texts(css(".verdict")) == ["Not answered", "Answered"]
}

test "a promise still shows as deferred beside an answer to the same request" {
  tab = open_tab("/")
  tab.type(css("#email"), "When is it due?")
  tab.type(css("#reply"), "It's due on Friday, but I'll check with the courier.")
  expect tab.texts(css(".verdict")) == ["Answered"]
  expect tab.texts(css(".request blockquote"))
    == ["It's due on Friday", "Deferred: I'll check with the courier"]
  expect tab.count(css(".told.tone-answered")) == 1 and tab.count(css(".told.tone-deferred")) == 1
}

test "a date for the order answers when it will arrive, and a usual day or an excuse's doesn't" {
  (reply, verdict) = each(
    ("It will arrive in a few days.", "Answered"),
    ("We ship it on Monday.", "Answered"),
    ("We ship on Monday.", "Not answered"),
    ("It will arrive after the strike on Friday.", "Not answered"),
    ("When it ships tomorrow, I'll text you.", "Deferred"),
  )
  tab = open_tab("/")
  tab.type(css("#email"), "When will my order arrive?")
  tab.type(css("#reply"), reply)
  expect tab.texts(css(".verdict")) == [verdict]
}

test "the card shows the date that's to come, and a past one only if the clerk links it" {
  tab = open_tab("/")
  tab.type(css("#email"), "When will my order arrive?")
  for reply in [
    "It should have arrived on Monday, but it will now come on Friday.",
    "Your order of 3 January will arrive on Friday.",
    "It will arrive on Friday. It should have arrived on Monday.",
  ] {
    tab.type(css("#reply"), reply)
    expect tab.texts(css(".need")) == ["Has a date or time span: Friday"]
  }

  tab.type(css("#reply"), "It was delivered on Monday.")
  expect tab.texts(css(".need")) == ["Mentioned, but still needs a date or time span"]
  tab.click("Link sentences to request 1")
  tab.click(css("[role=menuitemcheckbox]"))
  expect tab.texts(css(".need")) == ["Has a date or time span: Monday"]
}

test "the date of a strike holds up the reply, and the card shows the real one" {
  tab = open_tab("/")
  tab.type(css("#email"), "When will I get my lamp?")
  tab.type(css("#reply"), "Sorry for the delay, the courier is on strike this week.")
  expect tab.texts(css(".verdict")) == ["Not answered"]
  expect tab.texts(css(".need")) == ["Mentioned, but still needs a date or time span"]
  tab.click("Copy reply")
  expect tab.copied() is none
  tab.click("Keep writing")
  tab.type(css("#reply"), "It will arrive on Monday because of the strike this week.")
  expect tab.texts(css(".need")) == ["Has a date or time span: Monday"]
}

test "the day is shown as the answer, and the hour as deferred beside it" {
  tab = open_tab("/")
  tab.type(css("#email"), "When will my order arrive?")
  tab.type(css("#reply"), "It will arrive on Friday (time tbc).")
  expect tab.texts(css(".need")) == ["Has a date or time span: Friday"]
  expect tab.texts(css(".request blockquote")) == ["It will arrive on Friday", "Deferred: time tbc"]
}

test "shipping, arriving and the order's place each show their own answer" {
  tab = open_tab("/")
  tab.type(css("#email"), "When will my order ship? When will it arrive? Where is my order?")
  tab.type(css("#reply"), "It ships on Monday. Our shop is in Leeds.")
  expect tab.texts(css(".verdict")) == ["Answered", "Not answered", "Not answered"]
  tab.type(css("#reply"), "It ships on Monday and will arrive on Friday. Your order is in Leeds.")
  expect tab.texts(css(".need"))
    == ["Has a date or time span: Monday", "Has a date or time span: Friday", "Has a place"]
}

test "a promise to email a date is deferred, and a time to allow finishes the reply" {
  tab = open_tab("/")
  tab.type(css("#email"), "When will my lamp arrive? When will I get my refund?")
  tab.type(css("#reply"), "I've processed your refund. Please allow 3-5 working days.")
  expect tab.texts(css(".need"))
    == ["Needs a date or time span", "Has a date or time span: 3-5 working days"]

  reply = "{tab.value(css("#reply"))} I'll email you tomorrow with a delivery date."
  tab.type(css("#reply"), reply)
  expect tab.texts(css(".verdict")) == ["Deferred", "Answered"]
  expect tab.texts(css(".reply mark.tone-deferred"))
    == ["I'll email you tomorrow with a delivery date"]
  tab.click("Copy reply")
  expect tab.copied() == reply

  tab.type(css("#reply"), "It will arrive on Friday, and I'll text you on Thursday to confirm.")
  tab.type(css("#email"), "When will my order arrive?")
  expect tab.texts(css(".need")) == ["Has a date or time span: Friday"]
}

test "a promise about the refund doesn't let the reply be copied without the delivery" {
  tab = open_tab("/")
  tab.type(css("#email"), "When will my order arrive? When will I get my refund?")
  tab.type(css("#reply"), "I'll check when the refund will arrive.")
  expect tab.texts(css(".verdict")) == ["Not answered", "Deferred"]
  tab.click("Copy reply")
  expect tab.is_visible("“When will my order arrive?” still needs a date or time span.")
  expect tab.copied() is none
}

test "a job done to the wrong thing holds up the reply, and plain answers finish it" {
  tab = open_tab("/")
  tab.type(
    css("#email"),
    "Subject: Can you cancel the lamp?\n\nPlease cancel the lamp. Do you have it in green?"
      + " Where is my order? When will it ship? When will it arrive?",
  )
  rest = "\n\nNot yet.\n\nYour order is at the depot.\n\nPlease allow 2 days for dispatch."
  tab.type(css("#reply"), "I've cancelled the chair.{rest}")
  expect tab.texts(css(".request h3"))[..2]
    == ["Please cancel the lamp", "Do you have it in green?"]
  expect tab.texts(css(".need"))[0] == "Mentioned, but still needs a confirmation"
  tab.click("Copy reply")
  expect tab.is_visible("This reply isn’t finished")
  tab.click("Keep writing")

  tab.type(css("#reply"), "I've cancelled the lamp.{rest}")
  expect tab.texts(css(".need")) == [
    "Has a confirmation",
    "Has a yes or no",
    "Has a place",
    "Has a date or time span: 2 days",
    "Needs a date or time span",
  ]
}

test "a yes and the answer after it each show on their own card" {
  tab = open_tab("/")
  tab.type(css("#email"), "Can you gift wrap it? When will it arrive?")
  tab.type(css("#reply"), "Yes, and it will arrive on Friday.")
  expect tab.texts(css(".request blockquote")) == ["Yes", "it will arrive on Friday"]
  tab.click("Copy reply")
  expect tab.copied() == "Yes, and it will arrive on Friday."
}

test "a short yes, a price, a whole list and a deadline each show, and the reply is copied" {
  tab = open_tab("/")
  tab.type(
    css("#email"),
    "Is it in stock? How much is it? When is the deadline for Christmas orders?\n\n"
      + "Please refund these:\n- the lamp\n- the chair",
  )
  opening = "Hi Jo,\n\nYes, it's £40. The deadline is 18 December.\n\n"
  tab.type(css("#reply"), "{opening}I've refunded one of them.")

  // While the list is open, the yes could be for that too.
  expect tab.texts(css(".verdict"))
    == ["Not answered", "Answered", "Answered", "Not answered", "Not answered"]
  tab.click("Copy reply")
  tab.click("Keep writing")
  expect tab.copied() is none

  tab.type(css("#reply"), "{opening}I've refunded them.")
  expect tab.texts(css(".verdict")) == List.filled(5, "Answered")
  expect tab.texts(css(".need"))[..3]
    == ["Has a yes or no", "Has an amount: £40", "Has a date or time span: 18 December"]
  expect tab.texts(css(".request blockquote"))[3..] == ["I've refunded them", "I've refunded them"]
  tab.click("Copy reply")
  expect tab.copied() == "{opening}I've refunded them."
}

test "a card shows which listed thing is left, and holds up the reply until it's deferred" {
  tab = open_tab("/")
  tab.type(css("#email"), "Please refund the lamp and the postage.")
  tab.type(css("#reply"), "I've refunded the lamp.")
  expect tab.texts(css(".verdict")) == ["Not answered"]
  expect tab.texts(css(".things li")) == ["the lamp: Answered", "the postage: Not answered"]
  expect tab.texts(css(".need")) == ["Still needs a confirmation for the postage"]
  tab.click("Copy reply")
  expect tab.is_visible(
    "“Please refund the lamp and the postage” still needs a confirmation for the postage."
  )
  tab.click("Keep writing")

  reply = "I've refunded the lamp. I'll check about the postage."
  tab.type(css("#reply"), reply)
  expect tab.texts(css(".verdict")) == ["Deferred"]
  expect tab.texts(css(".things li")) == ["the lamp: Answered", "the postage: Deferred"]
  expect tab.texts(css(".need")) == ["You’ll still owe them a confirmation for the postage"]
  tab.click("Copy reply")
  expect tab.copied() == reply
}

test "a card shows which day, quality or measurement is left" {
  tab = open_tab("/")
  tab.type(
    css("#email"),
    "Are you open on Saturday and Sunday? Is it waterproof and dishwasher safe? "
      + "What are the width and the height?",
  )
  tab.type(css("#reply"), "We are open on Saturday.\n\nIt is waterproof.\n\nIt is 80 cm wide.")
  expect tab.texts(css(".verdict")) == ["Not answered", "Not answered", "Not answered"]
  expect tab.texts(css(".need")) == [
    "Still needs a yes or no for Sunday",
    "Still needs a yes or no for dishwasher safe",
    "Still needs a number or size for the height",
  ]
}

test "a list's items have their own cards, and the whole of an order number is offered" {
  tab = open_tab("/")
  tab.type(
    css("#email"),
    "When will order 48213/A arrive? Please send me:\n- a receipt\n- a returns label\n- a spare bulb",
  )
  date = "I know you need it by Friday, and order 48213/B will arrive on Thursday."
  tab.type(css("#reply"), "{date} I've sent you a receipt.")
  expect tab.texts(css(".request h3"))
    == ["When will order 48213/A arrive?", "a receipt", "a returns label", "a spare bulb"]
  expect tab.texts(css(".verdict")) == ["Answered", "Answered", "Not answered", "Not answered"]
  expect tab.texts(css(".need"))[0] == "Has a date or time span: Thursday"
  expect tab.texts(css(".slip p")) == ["You wrote order 48213/B, but theirs is 48213/A."]
  tab.click("Use 48213/A")
  expect tab.count(css(".slip")) == 0
  tab.click("Copy reply")
  tab.click("Keep writing")
  expect tab.copied() is none

  reply = tab.value(css("#reply")).replace("receipt", "receipt, a returns label and a spare bulb")
  tab.type(css("#reply"), reply)
  tab.click("Copy reply")
  expect tab.copied() == reply
}

// --- Problems ---

test "each problem has a card that names its kind, and sorry alone holds up the reply" {
  tab = open_tab("/")
  tab.type(
    css("#email"),
    "My lamp arrived broken and I was charged twice. When will the chair come?",
  )
  expect tab.texts(css(".request h3"))
    == ["My lamp arrived broken", "I was charged twice", "When will the chair come?"]
  expect tab.texts(css(".kind")) == ["Damaged or faulty", "Wrongly charged"]
  tab.type(css("#reply"), "I'm so sorry about the lamp. The chair will come on Friday.")
  expect tab.texts(css(".verdict")) == ["Not answered", "Not answered", "Answered"]
  expect tab.texts(css(".need")) == [
    "Still needs putting right: sorry alone doesn’t put it right",
    "Needs putting right",
    "Has a date or time span: Friday",
  ]
  expect tab.texts(css(".tally p")) == ["1 of 3 answered"]
  tab.click("Copy reply")
  expect tab.is_visible(
    "“My lamp arrived broken” still needs putting right. “I was charged twice” still needs putting right."
  )
  tab.click("Keep writing")
  reply =
    "We'll send a new lamp today. I've refunded the second payment. The chair will come on Friday."
  tab.type(css("#reply"), reply)
  expect tab.texts(css(".tally p")) == ["3 of 3 answered"]
  tab.click("Copy reply")
  expect tab.copied() == reply
}

test "a problem's card says whether it's dealt with, or still needs putting right" {
  tab = open_tab("/")
  tab.type(css("#email"), "The teapot leaks.")
  tab.type(css("#reply"), "We'll replace it.")
  expect tab.texts(css(".verdict")) == ["Answered"]
  expect tab.texts(css(".need")) == ["Dealt with in your reply"]
  tab.type(css("#reply"), "I'll look into it.")
  expect tab.texts(css(".verdict")) == ["Deferred"]
  expect tab.texts(css(".need")) == ["Still needs putting right"]
}

test "an apology, sympathy or an excuse shows as a mention that falls short" {
  tab = open_tab("/")
  tab.type(css("#email"), "The teapot leaks.")
  mention = each("So sorry", "How frustrating", "The courier must have dropped it")
  tab.type(css("#reply"), "Thanks for your order. {mention}.")
  expect tab.texts(css(".need")) == ["Still needs putting right: sorry alone doesn’t put it right"]
  expect tab.texts(css(".reply mark.tone-open")) == [mention]
}

test "an excuse leaves a request for a refund open, and holds up the reply" {
  tab = open_tab("/")
  tab.type(css("#email"), "I was charged twice. Please refund the second payment.")
  excuse = "I'm so sorry. The second payment was taken by mistake."
  tab.type(css("#reply"), excuse)
  expect tab.texts(css(".verdict")) == ["Not answered"]
  expect tab.texts(css(".need")) == ["Still needs putting right: sorry alone doesn’t put it right"]
  expect tab.texts(css(".request blockquote"))
    == ["I'm so sorry", "The second payment was taken by mistake"]
  tab.click("Copy reply")
  expect tab.copied() is none
  tab.click("Keep writing")
  tab.type(css("#reply"), "{excuse} I've refunded it.")
  expect tab.texts(css(".request blockquote")) == ["I've refunded it"]
  tab.click("Copy reply")
  expect tab.copied() == "{excuse} I've refunded it."
}

test "it takes a both, and not a them, to put two broken things right" {
  tab = open_tab("/")
  tab.type(css("#email"), "The lamp and the chair are broken.")
  tab.type(css("#reply"), "We'll replace them.")
  expect tab.texts(css(".verdict")) == ["Not answered", "Not answered"]
  tab.type(css("#reply"), "We'll replace both.")
  expect tab.texts(css(".verdict")) == ["Answered", "Answered"]
}

test "a late order keeps its card beside a question about the lamp" {
  tab = open_tab("/")
  tab.type(css("#email"), "My order is late. When will my lamp arrive?")
  expect tab.texts(css(".request h3")) == ["My order is late", "When will my lamp arrive?"]
  expect tab.texts(css(".need")) == ["Needs putting right", "Needs a date or time span"]
}

test "a plea doesn't hold up the reply, and can be added by hand" {
  tab = open_tab("/")
  tab.type(css("#email"), "The vase arrived cracked. What can you do?")
  tab.type(css("#reply"), "We'll send a new vase today.")
  expect tab.texts(css(".tally p")) == ["1 of 1 answered"]
  tab.click("Add a missed request")
  tab.click("What can you do?")
  expect tab.texts(css(".request h3")) == ["The vase arrived cracked", "What can you do?"]
}

// --- Warnings ---

test "a wrong order number is flagged, and one press mends it" {
  tab = open_tab("/")
  tab.type(css("#email"), "Subject: Order 48213\n\n{lamp}")
  tab.type(css("#reply"), "Zoë, order #48231 is here.")
  expect tab.texts(css(".slip p")) == ["You wrote order 48231, but theirs is 48213."]
  expect tab.texts(css(".reply u")) == ["48231"]
  tab.click("Use 48213")
  expect tab.value(css("#reply")) == "Zoë, order #48213 is here."
  expect tab.count(css(".slip")) == 0 and tab.is_focused(css("#reply"))
}

test "each of the customer's two order numbers is offered in place of a wrong one" {
  tab = open_tab("/")
  tab.type(css("#email"), "Where are orders 48213 and 48214?")
  tab.type(css("#reply"), "Order 48231 is at the depot.")
  expect tab.texts(css(".slip p")) == ["You wrote order 48231, but theirs is 48213 or 48214."]
  expect tab.texts(css(".slip button")) == ["Use 48213", "Use 48214"]
  tab.click("Use 48214")
  expect tab.value(css("#reply")) == "Order 48214 is at the depot."
  expect tab.count(css(".slip")) == 0
}

test "an order number of one digit is flagged just if it differs" {
  tab = open_tab("/")
  tab.type(css("#email"), "Where is order #7?")
  tab.type(css("#reply"), "Order #8 is at the depot.")
  expect tab.texts(css(".slip p")) == ["You wrote order 8, but theirs is 7."]
  tab.type(css("#reply"), "Order #7 is at the depot.")
  expect tab.count(css(".slip")) == 0
}

test "one press mends an order number along with its prefix" {
  tab = open_tab("/")
  tab.type(css("#email"), "My order number is WEB 1042. Where is it?")
  wrong = each("WEB 1024", "web 1024", "1024")
  tab.type(css("#reply"), "Order {wrong} is in Leeds.")
  expect tab.texts(css(".slip p")) == ["You wrote order {wrong}, but theirs is WEB 1042."]
  tab.click("Use WEB 1042")
  expect tab.value(css("#reply")) == "Order WEB 1042 is in Leeds."
  expect tab.count(css(".slip")) == 0
}

test "one press mends the whole of a spaced order number" {
  tab = open_tab("/")
  tab.type(css("#email"), "Where is order 482 113?")
  tab.type(css("#reply"), "Order 482 131 is in Leeds.")
  expect tab.texts(css(".slip p")) == ["You wrote order 482 131, but theirs is 482 113."]
  tab.click("Use 482 113")
  expect tab.value(css("#reply")) == "Order 482 113 is in Leeds."
  expect tab.count(css(".slip")) == 0
}

test "a disowned number is flagged even if the customer gives no other" {
  tab = open_tab("/")
  tab.type(css("#email"), "Order 48231 isn't mine.")
  tab.type(css("#reply"), "Order 48231 is in Leeds.")
  expect tab.texts(css(".slip p")) == ["You wrote order 48231, but they say that it isn’t theirs."]
  expect tab.count(css(".slip button")) == 0
}

test "asking for what was supplied is warned of, and asking for anything else isn't" {
  tab = open_tab("/")
  tab.type(css("#email"), lamp)
  tab.type(css("#reply"), "Could you send your address and order number?")
  expect tab.texts(css(".slip p"))
    == ["You ask for the order number, but they’ve already supplied it: “48213”"]
  tab.type(css("#email"), "Why?")
  expect tab.count(css(".slip")) == 0
}

// --- Corrections ---

test "a sentence can be linked by hand, and unlinked again" {
  tab = open_tab("/")
  tab.type(css("#email"), "Is it oak? Is it vegan?")
  tab.type(css("#reply"), "Hi Jo. We use no animal products.")
  tab.click("Link sentences to request 2")
  tab.click(css("[role=menuitemcheckbox]", text: "We use no animal products"))
  expect tab.texts(css(".need")) == ["Needs a yes or no", "Linked by you"]
  tab.click(css("[role=menuitemcheckbox]", text: "We use no animal products"))
  expect tab.texts(css(".verdict")) == ["Not answered", "Not answered"]
}

test "a link made by hand outlasts a greeting put above it, and lapses when it's reworded" {
  tab = open_tab("/")
  tab.type(css("#email"), "Is it vegan?")
  tab.type(css("#reply"), "We use no animal products.")
  expect tab.texts(css(".verdict")) == ["Not answered"]
  tab.click("Link sentences to request 1")
  tab.click(css("[role=menuitemcheckbox]"))
  expect tab.texts(css(".verdict")) == ["Answered"]
  tab.type(css("#reply"), "Hi Jo,\n\nWe use no animal products.")
  expect tab.texts(css(".verdict")) == ["Answered"]
  tab.type(css("#reply"), "Hi Jo,\n\nWe use only plants.")
  expect tab.texts(css(".verdict")) == ["Not answered"]
}

test "linking by hand doesn't answer when without a date" {
  tab = open_tab("/")
  tab.type(css("#email"), "When will it arrive?")
  tab.type(css("#reply"), "Bear with us.")
  tab.click("Link sentences to request 1")
  tab.click(css("[role=menuitemcheckbox]"))
  expect tab.texts(css(".need")) == ["Mentioned, but still needs a date or time span"]
}

test "linking by hand answers with the day that a thing is sent, but not with the day of a call" {
  tab = open_tab("/")
  tab.type(css("#email"), "When will my order arrive? When will I get my refund?")
  tab.type(css("#reply"), "I'll send you the photos today. I'll call you tomorrow about the post.")
  tab.click("Link sentences to request 2")
  tab.click(css("[role=menuitemcheckbox]", text: "I'll call you tomorrow about the post"))
  expect tab.texts(css(".verdict")) == ["Deferred", "Deferred"]
  tab.click(css("[role=menuitemcheckbox]", text: "I'll send you the photos today"))
  expect tab.texts(css(".need"))[1] == "Has a date or time span: today"
}

test "one tick makes half an answer the whole" {
  tab = open_tab("/")
  tab.type(css("#email"), "How much are the lamp and the chair?")
  tab.type(css("#reply"), "The lamp is £40.")
  tab.click("Link sentences to request 1")
  tab.click(css("[role=menuitemcheckbox]", text: "The lamp is £40"))
  expect tab.texts(css(".verdict")) == ["Answered"]
  expect tab.texts(css(".things li")) == ["the lamp: Answered", "the chair: Answered"]
  expect tab.texts(css(".need")) == ["Linked by you"]
}

test "a signature is neither marked nor counted, until the clerk links it" {
  tab = open_tab("/")
  tab.type(css("#email"), "When will my order arrive? How much is delivery?")
  tab.type(css("#reply"), """
    Hi Jo,

    Kind regards,
    Sam
    Oak Shop
    Mon-Fri 9am-5pm
    Free delivery on orders over £50
    We'll get back to you within a day
    """)
  expect tab.texts(css(".verdict")) == ["Not answered", "Not answered"]
  expect tab.count(css(".reply mark")) == 0
  tab.click("Copy reply")
  expect tab.is_visible("This reply isn’t finished")
  tab.click("Keep writing")

  tab.click("Link sentences to request 2")
  tab.click(css("[role=menuitemcheckbox]", text: "We'll get back to you within a day"))
  expect tab.texts(css(".reply mark.tone-deferred")) == ["We'll get back to you within a day"]
  tab.click(css("[role=menuitemcheckbox]", text: "Free delivery on orders over £50"))
  expect tab.texts(css(".verdict")) == ["Not answered", "Answered"]
}

test "a problem can be quoted, unlinked, linked and set aside" {
  tab = open_tab("/")
  tab.type(css("#email"), "The lamp and the chair are broken.")
  tab.click("Quote request 2 in the reply")
  tab.type(css("#reply"), "{tab.value(css("#reply"))}We'll replace it.")
  expect tab.texts(css(".verdict")) == ["Not answered", "Answered"]
  tab.click("Link sentences to request 2")
  tab.click(css(":popover-open [role=menuitemcheckbox]"))
  expect tab.texts(css(".verdict")) == ["Not answered", "Not answered"]
  tab.click(css(":popover-open [role=menuitemcheckbox]"))
  tab.press("escape")
  tab.click("Set request 1 aside")
  tab.reload()
  expect tab.texts(css(".need")) == ["Linked by you"]
  expect tab.texts(css(".tally p")) == ["1 of 1 answered"]
}

test "requests can be added, set aside and brought back" {
  tab = open_tab("/")
  tab.type(css("#email"), "The lid smells. Isn't that odd?")
  tab.click("Add a missed request")
  tab.click(css("[role=menuitem]"))
  tab.click("Set request 2 aside")
  expect tab.texts(css(".request h3")) == ["The lid smells"]
  tab.click("Bring request 2 back")
  expect tab.texts(css(".request h3")) == ["The lid smells", "Isn't that odd?"]
}

test "the clerk can have a repeated subject's card back" {
  tab = open_tab("/")
  tab.type(css("#email"), "Subject: Delivery date?\n\nWhen will my lamp arrive?")
  expect tab.texts(css(".request h3")) == ["When will my lamp arrive?"]
  expect tab.count(css(".footnote")) == 0
  tab.click("Add a missed request")
  tab.click("Subject: Delivery date?")
  expect tab.texts(css(".request h3")) == ["Delivery date?", "When will my lamp arrive?"]
}

test "a request can be added even if it only seems to repeat the one before" {
  tab = open_tab("/")
  tab.type(css("#email"), "I'd like to collect it. So is that possible?")
  tab.click("Add a missed request")
  tab.click("So is that possible?")
  expect tab.texts(css(".request h3")) == ["I'd like to collect it", "is that possible?"]
}

test "a correction to one of two repeats leaves the other alone, and outlasts a reload" {
  tab = open_tab("/")
  tab.type(css("#email"), "Is it oak? Why is it late? Is it oak?")
  tab.type(css("#reply"), "Bear with us. Bear with us!")
  tab.click("Set request 3 aside")
  tab.click("Link sentences to request 2")
  tab.click(css("[role=menuitemcheckbox]:last-child"))
  tab.reload()
  expect tab.texts(css(".request .numeral")) == ["1", "2"]
  expect tab.texts(css(".need")) == ["Needs a yes or no", "Linked by you"]
  expect tab.count(css(".request blockquote")) == 1
}

test "a correction outlasts an edit, but doesn't pass to the next customer" {
  tab = open_tab("/")
  tab.type(css("#email"), "Hi, Jo here. Is it oak? Thanks a lot")
  tab.click("Set request 1 aside")
  tab.press_in(css("#email"), "x")
  expect tab.value(css("#email")).has('x')
  expect tab.count(css(".request")) == 0
  tab.type(css("#email"), "Hi, I like your table. Is it oak? Regards, Al")
  expect tab.count(css(".request")) == 1
}

test "a correction outlasts deleting the older mail" {
  tab = open_tab("/")
  tab.paste(css("#email"), "Is it oak? Why?\n\n> This older mail goes on and on and on.")
  tab.click("Set request 1 aside")
  tab.press_in(css("#email"), "ctrl+a")
  tab.paste(css("#email"), "Is it oak? Why?")
  expect tab.texts(css(".request h3")) == ["Why?"]
}

test "a correction doesn't pass to the next customer who uses the same contact form" {
  tab = open_tab("/")
  form = "\nCan you call me?\n\nThis message was sent from the contact form of the Oak Shop."
  tab.paste(css("#email"), "Name: Jo Lee{form}")
  tab.click("Set request 1 aside")
  tab.press_in(css("#email"), "ctrl+a")
  tab.paste(css("#email"), "Name: Al Roy{form}")
  expect tab.texts(css(".tally p")) == ["0 of 1 answered"]
}

// --- Copying ---

test "a finished reply is copied at once" {
  tab = open_tab("/")
  tab.type(css("#email"), "Is it oak?")
  expect tab.is_disabled("Copy reply")
  tab.type(css("#reply"), "Yes.")
  tab.click("Copy reply")
  expect tab.copied() == "Yes."
}

test "with nothing to answer, a reply is copied with no question" {
  tab = open_tab("/")
  tab.type(css("#email"), "Thanks, it's lovely.")
  expect tab.texts(css(".tally p")) == ["Nothing to answer"]
  tab.type(css("#reply"), "Thank you!")
  tab.click("Copy reply")
  expect not tab.is_visible("Copy anyway") and tab.copied() == "Thank you!"
  expect tab.is_visible("Copied. Paste it into your mail program.")
}

test "an unfinished reply is copied only after its loose ends are listed" {
  tab = open_tab("/")
  tab.type(css("#email"), "It's order 48213. When is it due?")
  (reply, loose_end) = each(
    ("Soon.", "“When is it due?” still needs a date or time span."),
    ("Order 48231 is due today.", "An order number differs from the customer’s."),
    ("Today. What's your order number?", "It asks for something they’ve already supplied."),
  )
  tab.type(css("#reply"), reply)
  tab.click("Copy reply")
  expect tab.is_visible(loose_end)
  tab.click("Keep writing")
  expect tab.copied() is none
  tab.click("Copy reply")
  tab.click("Copy anyway")
  expect tab.copied() == reply
}

test "both kinds of warning are counted, and a deferred request isn't a loose end" {
  tab = open_tab("/")
  tab.type(css("#email"), "It's order 48213. When is it due?")
  tab.type(css("#reply"), "I'll check order 48231. What's your order number?")
  expect tab.is_visible("2 warnings")
  tab.click("Copy reply")
  expect tab.is_visible(
    "An order number differs from the customer’s. It asks for something they’ve already supplied."
  )
}

// --- A forwarded email ---

const forward_line = "---------- Forwarded message ---------"

const from_jo = """
  From: Jo Bloggs <jo@example.com>
  Date: Thu, 7 Jan 2027 at 09:12
  Subject: Order 48213
  To: <shop@example.com>

  When will my lamp arrive? The mug arrived chipped.

  Jo
  """

const jos_cards: List<Text> = ["When will my lamp arrive?", "The mug arrived chipped"]

fn forwarded(note: Str = "Sam, can you deal with this one?", below: Str = from_jo) -> Text {
  "{note}\n\n{forward_line}\n{below}"
}

// The page sees one change, where `type` would empty the field first.
fn paste_over(tab: BrowserTab, text: Str) {
  tab.press_in(css("#email"), "ctrl+a")
  tab.paste(css("#email"), text)
}

test "a forwarded email gets its own cards once the clerk asks, and the note is greyed" {
  tab = open_tab("/")
  tab.paste(css("#email"), forwarded())
  tab.type(css("#reply"), "Hi Jo,")
  expect tab.texts(css(".request h3")) == ["can you deal with this one?"]
  expect tab.is_visible("Ignored 1 question in quoted older mail.")
  expect not tab.is_visible("Read from the top")

  tab.click("Read the forwarded email")
  expect tab.texts(css(".request h3")) == jos_cards
  expect tab.texts(css(".email mark.tone-open")) == jos_cards
  expect tab.texts(css(".email mark.tone-quoted"))
    == ["Sam, can you deal with this one?", forward_line]
  expect tab.texts(css(".email u")) == ["jo@example.com", "48213"]
  expect tab.value(css("#email")) == forwarded() and tab.value(css("#reply")) == "Hi Jo,"
  expect tab.count(css(".footnote")) == 0
  expect tab.is_focused("Read from the top") and not tab.is_visible("Read the forwarded email")
}

test "a forwarded email is answered in the usual way" {
  tab = open_tab("/")
  tab.paste(css("#email"), forwarded())
  tab.click("Read the forwarded email")
  tab.type(css("#reply"), "Your lamp will arrive on Friday. We'll replace the mug.")
  expect tab.texts(css(".verdict")) == ["Answered", "Answered"]
  tab.type(css("#reply"), "I'll ask the courier about the lamp. Sorry about the mug.")
  expect tab.texts(css(".verdict")) == ["Deferred", "Not answered"]
}

test "the order number is the forwarded email's, and never the note's" {
  tab = open_tab("/")
  note = "I think this is order 48231."
  tab.paste(css("#email"), forwarded(note: note))
  tab.click("Read the forwarded email")
  tab.type(css("#reply"), "Thanks for writing about order 48231.")
  expect tab.texts(css(".slip p")) == ["You wrote order 48231, but theirs is 48213."]
  tab.type(css("#reply"), "Thanks for writing about order 48213.")
  expect tab.count(css(".slip")) == 0
  tab.type(css("#reply"), "Could you send your order number?")
  expect tab.texts(css(".slip p"))
    == ["You ask for the order number, but they’ve already supplied it: “48213”"]

  paste_over(tab, forwarded(note: note).replace("Order 48213", "Lamp"))
  expect tab.is_visible("Read from the top") and tab.count(css(".slip")) == 0
}

test "a phone number is supplied if it's in the forwarded email, and not if it's in the note" {
  tab = open_tab("/")
  pasted = forwarded(note: "My phone number is 07700 900123.")
  tab.paste(css("#email"), pasted)
  tab.click("Read the forwarded email")
  tab.type(css("#reply"), "Could you send your phone number?")
  expect tab.count(css(".slip")) == 0
  paste_over(tab, pasted.replace("chipped.", "chipped. My phone number is 07700 900456."))
  expect tab.texts(css(".slip p"))
    == ["You ask for a phone number, but they’ve already supplied it: “07700 900456”"]
}

test "the choice outlasts a reload, and either button clears the corrections" {
  tab = open_tab("/")
  tab.paste(css("#email"), forwarded())
  tab.click("Read the forwarded email")
  tab.click("Set request 2 aside")
  tab.reload()
  expect tab.texts(css(".request h3")) == [jos_cards[0]]
  expect tab.texts(css(".aside s")) == [jos_cards[1]]
  tab.click("Read from the top")
  expect tab.texts(css(".request h3")) == ["can you deal with this one?"]
  tab.click("Set request 1 aside")
  tab.click("Read the forwarded email")
  expect tab.texts(css(".request h3")) == jos_cards and tab.count(css(".aside")) == 0
  tab.click("Read from the top")
  expect tab.count(css(".request")) == 1 and tab.count(css(".aside")) == 0
}

test "another forward is read from the top until the clerk asks again" {
  tab = open_tab("/")
  tab.paste(css("#email"), forwarded())
  tab.click("Read the forwarded email")
  paste_over(tab, "Begin forwarded message:\n\nIs the vase dishwasher safe?")
  expect tab.count(css(".request")) == 0
  tab.click("Read the forwarded email")
  tab.type(css("#reply"), "Yes, it is.")
  expect tab.texts(css(".request h3")) == ["Is the vase dishwasher safe?"]
  expect tab.texts(css(".verdict")) == ["Answered"]
}

test "an email that only speaks of forwarding gets no button" {
  tab = open_tab("/")
  tab.paste(css("#email"), "I forwarded your message to my sister. Is it oak?")
  expect tab.texts(css(".request h3")) == ["Is it oak?"]
  expect not tab.is_visible("Read the forwarded email") and not tab.is_visible("Read from the top")
}

test "the choice outlasts an edit, and putting the line back doesn't bring it back" {
  tab = open_tab("/")
  tab.paste(css("#email"), forwarded())
  tab.click("Read the forwarded email")
  tab.click("Set request 2 aside")
  paste_over(tab, forwarded(note: "Zoë, can you deal with this one?"))
  expect tab.texts(css(".email mark.tone-open")) == [jos_cards[0]]
  expect tab.texts(css(".aside s")) == [jos_cards[1]]

  edited = tab.value(css("#email"))
  paste_over(tab, edited.replace(forward_line, ""))
  expect tab.texts(css(".request h3")) == ["can you deal with this one?"]
  expect not tab.is_visible("Read the forwarded email") and not tab.is_visible("Read from the top")
  paste_over(tab, edited)
  expect tab.texts(css(".request h3")) == ["can you deal with this one?"]
  expect tab.is_visible("Read the forwarded email")
}

test "a new email starts from the top, and Undo brings the choice back with the old one" {
  tab = open_tab("/")
  tab.paste(css("#email"), forwarded())
  tab.click("Read the forwarded email")
  tab.click("New email")
  tab.paste(css("#email"), forwarded())
  expect tab.texts(css(".request h3")) == ["can you deal with this one?"]
  tab.click("Undo")
  expect tab.texts(css(".request h3")) == jos_cards
}

// --- Saving, and starting a new email ---

test "work outlasts a reload, and each tab has its own" {
  first = open_tab("/")
  second = open_tab("/")
  first.type(css("#email"), lamp)
  second.type(css("#email"), "Is it blue?")
  first.type(css("#reply"), "By Friday.")
  second.type(css("#reply"), "Yes.")
  first.reload()
  expect first.value(css("#email")) == lamp and first.value(css("#reply")) == "By Friday."
  expect second.value(css("#reply")) == "Yes."
}

test "saved work opens with its choice and each kind of correction" {
  tab = open_tab("/")
  tab.store(
    :session,
    "work",
    `{"email":"Forwarded message\nIs it vegan? Why? The lid smells.","reply":"We use no animal products.","corrections":{"added":["the lid smells"],"set_aside":["why #1"],"rulings":[{"request":"is it vegan #1","statement":"we use no animal products #1","is_linked":true}]},"is_reading_forward":true}`,
  )
  tab.reload()
  expect tab.texts(css(".request h3")) == ["Is it vegan?", "The lid smells"]
  expect tab.texts(css(".verdict")) == ["Answered", "Not answered"]
  expect tab.texts(css(".aside s")) == ["Why?"] and tab.is_visible("Read from the top")
}

test "work that was saved before there was a choice opens, and is read from the top" {
  tab = open_tab("/")
  tab.store(
    :session,
    "work",
    `{"email":"Is it oak? Why?\nForwarded message\nIs it blue?","reply":"Yes.","corrections":{"added":[],"set_aside":["why #1"],"rulings":[]}}`,
  )
  tab.reload()
  expect tab.texts(css(".request h3")) == ["Is it oak?"] and tab.texts(css(".aside s")) == ["Why?"]
  expect tab.value(css("#reply")) == "Yes." and tab.is_visible("Read the forwarded email")
}

test "typing goes on when the browser can't save" {
  tab = open_tab("/")
  tab.type(css("#email"), "Is it oak?")
  tab.set_storage_full(true)
  tab.type(css("#reply"), "Yes.")
  expect tab.value(css("#reply")) == "Yes." and tab.texts(css(".verdict")) == ["Answered"]
}

test "starting a new email can be undone, without losing the one begun since" {
  tab = open_tab("/")
  tab.type(css("#email"), "Is it oak?")
  tab.type(css("#reply"), "Yes.")
  tab.click("New email")
  expect tab.value(css("#email")) == "" and tab.is_focused(css("#email"))
  tab.type(css("#email"), "Why?")
  tab.click("Undo")
  expect tab.value(css("#email")) == "Is it oak?" and tab.value(css("#reply")) == "Yes."
  wait(1s)
  tab.click("Undo")
  expect tab.value(css("#email")) == "Why?"
}

// --- The examples, and random use ---

test "the example in README.md runs as it's shown there" {
  email = """
    Hi,

    It's about order 48213. When will my lamp arrive?
    Can you gift wrap it? How much is postage to France?
    The mug arrived chipped.

    Jo

    > Would you like to join our mailing list?
    """
  reply = """
    Hi Jo,

    Order 48231 will arrive on Friday. I'll check the postage to France.

    I'm sorry about the mug. What's your order number?

    Kind regards,
    Sam
    """
  tab = open_tab("/")
  tab.type(css("#email"), email)
  expect tab.texts(css(".request h3")) == [
    "When will my lamp arrive?",
    "Can you gift wrap it?",
    "How much is postage to France?",
    "The mug arrived chipped",
  ]

  tab.type(css("#reply"), reply)
  expect tab.texts(css(".tally p")) == ["1 of 4 answered, 1 deferred"]
  expect tab.texts(css(".verdict")) == ["Answered", "Not answered", "Deferred", "Not answered"]
  expect tab.texts(css(".need")) == [
    "Has a date or time span: Friday",
    "Needs a yes or no",
    "You’ll still owe them an amount",
    "Still needs putting right: sorry alone doesn’t put it right",
  ]
  expect tab.texts(css(".slip p")) == [
    "You wrote order 48231, but theirs is 48213.",
    "You ask for the order number, but they’ve already supplied it: “48213”",
  ]

  tab.click("Use 48213")
  finished = tab.value(css("#reply"))
    .replace("What's your order number?", "We'll replace the mug. Yes, we can gift wrap it.")
  tab.type(css("#reply"), finished)
  expect tab.count(css(".slip")) == 0
  expect tab.texts(css(".tally p")) == ["3 of 4 answered, 1 deferred"]
  tab.click("Copy reply")
  expect tab.copied() == finished
}

test "the teapot's hurried reply can be finished" {
  tab = open_tab("/")
  tab.click("A birthday teapot")
  expect tab.texts(css(".verdict")) == ["Not answered", "Answered", "Answered", "Deferred"]
  tab.click("Use 48213")
  tab.type(css("#reply"), tab.value(css("#reply")).replace("very soon", "in 2-3 days"))
  expect tab.texts(css(".tally p")) == ["3 of 4 answered, 1 deferred"]
  expect tab.count(css(".slip")) == 0
}

test "the lamp's reply asks for two things that were supplied" {
  tab = open_tab("/")
  tab.click("A cracked lamp")
  expect tab.texts(css(".need"))
    == ["Has a confirmation", "Needs a date or time span", "Needs a yes or no"]
  expect tab.texts(css(".slip b")) == ["“LM-20917”", "“photo”"]
  tab.type(css("#reply"), "A new shade will reach you by Tuesday. There's no need to send it back.")
  expect tab.texts(css(".tally p")) == ["3 of 3 answered"]
}

test "an email with no question marks is still split up" {
  tab = open_tab("/")
  tab.click("Sent from a phone")
  tab.type(
    css("#reply"),
    "We ship to Ireland for £9. The boards are back in March. The large one is 40cm wide.",
  )
  expect tab.texts(css(".need")) == [
    "Has a yes or no",
    "Has an amount: £9",
    "Has a date or time span: in March",
    "Has a number or size: 40cm",
  ]
}

test "the complaint's reply only says sorry for the vase" {
  tab = open_tab("/")
  tab.click("An upset customer")
  expect tab.texts(css(".kind")) == ["Damaged or faulty", "Wrongly charged", "Late"]
  expect tab.texts(css(".verdict")) == ["Not answered", "Deferred", "Answered"]
}

test "the welcome's three specimens are what the page would really say" {
  tab = open_tab("/")
  (lines, verdicts) = (tab.texts(css(".specimen span")), tab.texts(css(".specimen b")))
  tab.type(css("#email"), "{lines[0]} {lines[2]} {lines[4]}")
  tab.type(css("#reply"), "{lines[1]} {lines[3]} {lines[5]}")
  expect tab.texts(css(".verdict")) == verdicts
}

test "random use breaks nothing" {
  set_time_limit(120s)
  tab = open_tab("/")
  tab.paste(css("#email"), lamp)
  tab.run_random_steps(60)
}
