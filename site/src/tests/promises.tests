// A promise defers, unless it's to do the very thing that was asked for.
import ../answers/status { Status }
import ../email/email { Email }
import ../reply/statement { statements_of }
import ../review/review { Review }
import ./helpers { both_legs, pairs_not, ruled, status_letters, statuses, values, wrong_cards }

// --- A promise to check ---

test "a promise to check defers, whatever is said between the will and the check" {
  pairs = """
    When will it arrive? | I will definitely check the delivery tomorrow.
    When will it arrive? | The delivery will be investigated tomorrow.
    When will it arrive? | I'm in tomorrow, so I'll check the delivery.
    When will my order arrive? | We'll book your delivery by phone tomorrow.
    Is it in stock? | Sam will look into the stock.
    Is it in stock? | I'll do a stock check.
    Is it in stock? | Bear with me while I check it is in stock.
    """
  expect pairs_not(:deferred, pairs) == []
}

test "whoever is to check, and however that's put, its date answers nothing" {
  who = each("I'll", "We will", "Sam will", "The warehouse is going to")
  manner = each("", "definitely", "gladly", "of course", "quickly just", "have someone")
  check = each(
    "check the delivery",
    "re-check the delivery",
    "look into the delivery",
    "look at the delivery",
    "do a quick check on the delivery",
    "make enquiries about the delivery",
    "get the delivery checked",
  )
  expect statuses("When will it arrive?", "{who} {manner} {check} tomorrow.") == [:deferred]
}

test "a check that's promised with no will defers, and one that isn't promised doesn't" {
  deferred = """
    Is it in stock? | The stock is being checked.
    Is it in stock? | Just need to check it is in stock.
    Is it in stock? | Give me a day to check if it is in stock.
    Is it in stock? | Ill check if it is in stock.
    When will it arrive? | The delivery date is to be confirmed on Monday.
    """
  expect pairs_not(:deferred, deferred) == []
  answered = """
    Is it in stock? | I've checked, and it is in stock.
    Can I have a refund? | I'll refund you by check.
    Can you send a replacement? | I'll send a replacement check shirt.
    How do I track it? | You should check the link in your email.
    When will it arrive? | It has been checked and will arrive on Friday.
    Can you post it? | It will be checked and posted.
    Will you have shirts? | We will have the checked shirts.
    How do I care for it? | It should be looked after, so just wipe it.
    """
  expect pairs_not(:answered, answered) == []
  expect statuses("Is it in stock?", "I haven't checked the stock yet.") == [:open]
}

test "checking that's under way defers, with or without a subject" {
  lead = each("", "Just ", "I'm ", "We'll be ", "No problem, ", "P.S. ")
  doing = each("Checking with", "Chasing", "Ringing", "Emailing", "Getting in touch with")
  expect statuses("When will my order arrive?", "{lead}{doing} the courier today.") == [:deferred]
}

test "going to look defers, wherever that is and whatever is looked for" {
  going = each("go", "pop down to the stockroom", "nip out the back", "walk over to our other shop")
  looking = each("and check", "to see", "and have a quick look", "and find out", "and look")
  (email, what) = each(
    ("Do you have it in green?", "if we have it in green"),
    ("When will it ship?", "today when it ships"),
    ("How much is the vase?", "if the vase is £20"),
  )
  expect statuses(email, "{each("I'll", "Let me", "Sam will")} {going} {looking} {what}.")
    == [:deferred]
}

// --- Which request a promise defers ---

test "a promise to check one thing doesn't hide a question about another" {
  expect statuses(both_legs, "I'll check when it will arrive.") == [:open, :deferred]
  expect statuses("When will it arrive? How much is postage?", "I'll check about the postage.")
    == [:open, :deferred]
  expect statuses("When will it arrive? Is it oak?", "I'll check the price.") == [:open, :open]
  expect statuses("When will it ship and arrive?", "I'll check when it will ship.") == [:open]
}

const checks = [
  ("When will it arrive?", "I'll check when it will arrive."),
  ("When will it ship?", "I'll find out when it ships."),
  ("How much is the vase?", "I'll check the price."),
  ("Is it under warranty?", "I'll check the warranty."),
  ("Can you gift wrap it?", "I'll check if we can wrap it."),
  ("When will I get my refund?", "I'll chase your refund."),
]

test "a promise defers the question that it's about, and no other, even if that's the only one" {
  (about, other) = (each(0..checks.size), each(0..checks.size))
  if about == other { return }
  (question, promise) = checks[about]
  expect statuses("{question} {checks[other].0}", promise) == [:deferred, :open]
  expect statuses("{checks[other].0} {question}", promise) == [:open, :deferred]
  expect statuses("{question} {checks[other].0}", "{promise} {checks[other].1}")
    == [:deferred, :deferred]

  // With only one question about when, "when it will arrive" and "when it ships" are about that.
  is_the_only_when = promise.contains("when it") and checks[other].0.starts_with("When")
  expect statuses(checks[other].0, promise)
    == [if is_the_only_when { Status.deferred } else { :open }]
}

test "a promise may be for two questions, or be in other words than its question" {
  reply = each("I'll check when it will ship and arrive.", "I'll ask the courier.")
  expect statuses(both_legs, reply) == [:deferred, :deferred]
  expect statuses("When will it ship and arrive?", reply) == [:deferred]
  expect statuses("Is it oak? When will it arrive?", "I'll check the tracking.")
    == [:open, :deferred]
  pairs = """
    When will it arrive? | I'll check the stock.
    When will it arrive? | I'll check the date and the price.
    Is delivery free? | I'll check the delivery cost.
    Can I cancel? | I'll check if it has shipped.
    Why was I charged twice? | I'll check your invoice.
    """
  expect pairs_not(:deferred, pairs) == []
}

const order_and_refund = "When will my order arrive? When will I get my refund?"

test "a promise to check when the refund will arrive doesn't defer when the order will" {
  expect statuses(order_and_refund, "I'll check when the refund will arrive.") == [:open, :deferred]
}

test "whatever is on its way, a promise about it defers its own question and no other" {
  names: List<Text> = ["order", "refund", "invoice", "replacement"]
  things = each(names, ["lamp", "chair", "refund"])
  (about, other) = (things[each(0..things.size)], things[each(0..things.size)])
  if about == other { return }
  asking = each("When will my _ arrive?", "When will I get my _?")
  promise = each(
    "I'll check when the _ will arrive.",
    "I'll ask Sam whether your _ has been sent.",
    "I'll find out when you will receive your _.",
    "I'll check the arrival date of your _.",
  ).replace("_", about)
  (question, second) = (asking.replace("_", about), asking.replace("_", other))
  expect statuses("{question} {second}", promise) == [:deferred, :open]
  expect statuses("{second} {question}", promise) == [:open, :deferred]
  expect statuses("{question} {second}", "I'll check when the {about} and the {other} will arrive.")
    == [:deferred, :deferred]
}

test "a promise about the post goes to the question about the post" {
  other = each("When will my refund arrive?", "Can you engrave the ring?")
  question = each("When will my order arrive?", "When will I get my ring?")
  promise = each("I'll ask the courier.", "I'll check the delivery date.")
  expect statuses("{other} {question}", promise) == [:open, :deferred]
}

test "a promise about something's journey defers only what's asked about that" {
  expect statuses(
    "When will my order arrive? Can you engrave the ring?",
    "I'll check when the ring will arrive.",
  ) == [:deferred, :open]
  open = """
    When will it arrive? | I'll check when the refund will arrive.
    When will my lamp arrive? | I'll check when the refund for the lamp will arrive.
    When will my lamp arrive? | I'll chase the refund and see when it will arrive.
    When will my lamp arrive? | I'll check when the chair will arrive.
    """
  expect pairs_not(:open, open) == []
  deferred = """
    When will it arrive? | I'll check when the replacement will arrive.
    When will it arrive? | I'll check when it will arrive and chase the refund.
    When will my lamp arrive? | I'll check on the lamp and when the refund will arrive.
    When will my lamp arrive? | I'll check when the driver will arrive.
    When will my lamp arrive? | I'll check when the new stock will arrive.
    When will my refund arrive? | I'll check when it will arrive.
    """
  expect pairs_not(:deferred, deferred) == []
}

test "a promise to ring the courier doesn't defer a question about a ring" {
  email = "When will my order arrive? Can you engrave the ring?"
  expect statuses(email, "I'll ring the courier tomorrow.") == [:deferred, :open]
}

test "how and when a promise will be kept defers no request that shares the word" {
  (promise, other) = each(
    ("I'll ring _", "Can you engrave the ring?"),
    ("I'll give _ a ring", "Can you engrave the ring?"),
    ("I'll check with _ and ring you", "Can you engrave the ring?"),
    ("I'll ring _", "Can you ring the bank?"),
    ("I'll ring _", "Can you ring me?"),
    ("I'll phone _", "Do you sell phone cases?"),
    ("I'll email _", "Can you change my email?"),
    ("I'll send a message to _", "Can you add a message?"),
    ("I'll drop _ a line", "Can you add a line to the card?"),
    ("I'll ask _ on Friday", "Are you open on Friday?"),
    ("I'll ask _ about the delivery tomorrow", "Can I visit tomorrow?"),
  )
  reply = "{promise.replace("_", each("the courier", "the depot"))}."
  expect statuses("When will my order arrive? {other}", reply) == [:deferred, :open]
  expect statuses("{other} When will my order arrive?", reply) == [:open, :deferred]
}

test "a word for how or when a promise is kept defers a request if it's also its subject" {
  (other, reply) = each(
    ("Can you engrave the ring?", "I'll ring the workshop about the ring."),
    ("Can you ring the bank and find out?", "I'll ring them."),
    ("Are you open on Friday?", "I'll check about Friday."),
    ("Are you open on Friday?", "I'll check if Friday is all right."),
  )
  expect statuses("When will my order arrive? {other}", reply) == [:open, :deferred]
}

// --- A promise to contact someone else ---

test "a promise to contact someone else, or to go and look, defers" {
  pairs = """
    When will my order arrive? | I'll ring the courier tomorrow.
    When will my order arrive? | I'll call the courier today to see when it will arrive.
    When will my order arrive? | I'll email the warehouse today about your delivery.
    When will my order arrive? | I'll get in touch with the courier tomorrow.
    When will my order arrive? | I'll reach out to the carrier today.
    When will my order arrive? | Checking with the courier today.
    Do you have it in green? | I'll go to the stockroom and check if we have it in green.
    """
  expect pairs_not(:deferred, pairs) == []
  expect statuses(
    "When will my order arrive? How much is gift wrapping?",
    "Gift wrapping is £3. I'll phone the courier on Monday.",
  ) == [:deferred, :answered]
}

test "a promise to do the very thing that was asked for answers" {
  pairs = """
    When will you call me? | I'll call you tomorrow.
    Can you email me the invoice? | I'll email you the invoice today.
    Can I have an invoice? | I'll email the invoice today.
    Can you send the invoice to my accountant? | I'll email the invoice to your accountant today.
    Can you email the invoice to my accountant? | I'll email your accountant today.
    Can you send me the knitting pattern? | I'll email the knitting pattern today.
    Can you email me some photos? | I'll email them today.
    Could you ring the courier? | I'll ring the courier tomorrow.
    Could you ring the courier? | Yes, I'll call them today.
    Please phone the courier about my lamp. | I'll phone the carrier today to see where it is.
    When will you call the courier? | I'll call the courier tomorrow.
    When will you contact me? | I'll contact you tomorrow.
    Can you ask the driver to knock? | I'll ask the driver to knock.
    Please cancel my order. | I'll ring the warehouse and cancel it today.
    """
  expect pairs_not(:answered, pairs) == []
}

test "a contact or a thing that a question only mentions isn't asked for" {
  deferred = """
    When will it arrive if you ring the courier? | I'll ring the courier tomorrow.
    When will my order arrive once you call the courier? | I'll call the courier tomorrow.
    When will it arrive after you email me? | I'll email you tomorrow.
    When will it come once the courier contacts me? | The courier will contact you tomorrow.
    Would it come sooner if you ring the courier? | I'll ring the courier tomorrow.
    How much do you charge to ring the courier? | I'll ring the courier about the £5 fee.
    Why did you ring the courier? | I'll ring the courier.
    Is the photo accurate? | I'll email you a photo if we have one.
    Is VAT on the invoice? | I'll email you the invoice with an answer.
    Will the invoice show VAT? | I'll email you the invoice and an update tomorrow.
    """
  expect pairs_not(:deferred, deferred) == []
  answered = """
    I wonder if you could ring the courier? | I'll ring the courier tomorrow.
    If it's late, can you ring the courier? | I'll ring the courier tomorrow.
    If not, please ring the courier. | I'll ring the courier tomorrow.
    I would appreciate it if you call me. | I'll call you tomorrow.
    How soon after ordering will you call me? | I'll call you tomorrow.
    How long until I hear back? | I'll let you know tomorrow.
    Can you ring the courier or the depot? | I'll ring the courier.
    Is there any chance of a quote for the table? | I'll email you a quote tomorrow.
    Is a quote possible? | I'll email you a quote tomorrow.
    Can you send me a photo of the green one? | I'll email you a photo if we have one.
    """
  expect pairs_not(:answered, answered) == []
}

// Each has a "_" for whoever is contacted.
const contacts: List<Text> = [
  "ring _", "call _", "phone _", "email _", "e-mail _", "message _", "contact _", "write to _",
  "speak to _", "reach out to _", "get in touch with _", "get on to _", "get hold of _",
  "have a word with _", "give _ a call", "drop _ a line", "send _ an email", "send a message to _",
  "tell _", "let _ know",
]

test "however someone else is to be contacted, the date of that answers nothing" {
  party = each("the courier", "our supplier", "Royal Mail", "your local depot", "them")
  contact = contacts[each(0..contacts.size)].replace("_", party)
  reply = each(
    "I'll {contact} tomorrow.",
    "We're going to {contact} on Monday about your delivery.",
    "Let me just {contact} today to see when it will arrive.",
    "Tomorrow, Sam will {contact} about the delivery.",
    "I'll dig out the delivery note and {contact} by 5pm.",
    "Will {contact} today.",
    "I'll {contact} over the next 2 days.",
    "I'll get someone to {contact} today.",
  )
  expect statuses("When will my order arrive?", reply) == [:deferred]
}

test "a contact answers the request for it, and no other" {
  contact = contacts[each(0..contacts.size)]
  (asked, other) = (contact.replace("_", "the courier"), contact.replace("_", "the bank"))
  reply = "I'll {asked} tomorrow."
  expect statuses("Could you {asked}? When will my order arrive?", reply) == [:answered, :deferred]
  expect statuses("When will you {asked}?", reply) == [:answered]
  expect statuses("When will you {other}?", reply) == [:deferred]
  expect statuses("When can I {asked}?", reply) == [:deferred]
  expect statuses("Could you {asked} to see if it's lost?", reply) == [:deferred]
  expect statuses("When will you {asked}?", "I'll {asked} and update you on Friday.") == [:deferred]
}

test "a promise of contact answers no question that asks for none, even if it's linked by hand" {
  email = Email(
    each(
      "Do you have it in green?",
      "Can you engrave it?",
      "Please cancel my order.",
      "When will my lamp arrive?",
      "How much is gift wrap?",
      "How wide is the shelf?",
      "Is it oak or pine?",
      "Where is my parcel?",
      "Why is it late?",
      "How do I return it?",
      "What is it made of?",
    )
  )
  contact = contacts[each(0..contacts.size)].replace("_", each("the courier", "you"))
  reply = "Yes, I'll {contact} today if we have 2 in green at £3."
  [statement] = statements_of(reply) else panic("the reply is one promise")
  corrections = ruled("{email.requests[0].wording} #1", "{statement.wording} #1", true)
  expect Review(email, reply, corrections).items.map(item => item.status) == [:deferred]
}

test "a deed, or some news, has to be the one that was asked for" {
  answered = """
    Ring the courier please. | I'll ring the courier today.
    Can you cancel the lamp? | I'll ring the warehouse and cancel the lamp.
    Can you call me with an update? | I'll call you tomorrow with an update.
    """
  expect pairs_not(:answered, answered) == []
  deferred = """
    Can you cancel the lamp? | I'll ring the warehouse and hold the lamp.
    Can you cancel the lamp? | I'll ring the warehouse and cancel the chair.
    Can you cancel the lamp? | I'll ring the warehouse and cancel the lamp if I can.
    Can you cancel the lamp? | I'll ask the warehouse to cancel the lamp.
    Can you call me with an update? | I'll call you tomorrow with a price.
    Can you call me with a date? | I'll call you tomorrow with a date.
    """
  expect pairs_not(:deferred, deferred) == []
}

// --- A promise that the customer will hear ---

test "a promise to tell the customer later defers" {
  pairs = """
    When will my order arrive? | I'll email you tomorrow with a delivery date.
    When will my order arrive? | I'll call you tomorrow about your delivery.
    When will my order arrive? | I'll ring you on Monday to arrange delivery.
    When will my order arrive? | The courier will contact you tomorrow to arrange delivery.
    When will my order arrive? | You'll get an email tomorrow with your delivery date.
    When will my order arrive? | We will have a delivery date for you on Monday.
    When will I get my refund? | I'll email you tomorrow about your refund.
    Do you have it in green? | I'll email you once I know if we have it in green.
    Do you have it in green? | I'll text you if we have it in green.
    """
  expect pairs_not(:deferred, pairs) == []
  expect statuses(
    "When will my order arrive? How much is gift wrapping?",
    "Gift wrapping is £3. I'll text you today with the delivery date.",
  ) == [:deferred, :answered]
  expect statuses(
    "When will my order arrive? Can you call me?",
    "I'll call you tomorrow about your delivery.",
  ) == [:deferred, :answered]
}

test "the contact or the thing that was asked for answers, and so does what's beside a promise" {
  pairs = """
    When will you call me? | I'll call you tomorrow about your delivery.
    When will I hear about my refund? | I'll email you tomorrow about your refund.
    When will I get the invoice? | I'll email you the invoice today.
    Can you text me when it's back in stock? | I'll text you when it's back in stock.
    When will my order arrive? | It will arrive on Friday, and I'll text you on Thursday to confirm.
    When will my order arrive? | I'll post it to you on Monday.
    Do you have it in green? | Yes, we have it in green, and I'll email you a photo.
    """
  expect pairs_not(:answered, pairs) == []
  expect statuses(
    "Can you email me the invoice? When will my order arrive?",
    "I'll email you the invoice today.",
  ) == [:answered, :open]
}

// Ways to say that the customer will hear from the shop, besides those in `contacts`.
const ways_to_hear: List<Text> = [
  "I'll get in touch", "I'll call back", "We'll email", "I'll give you a ring", "I can phone you",
  "I'll be calling you", "Sam is due to call you", "The courier will text you",
  "We'll send a confirmation email", "You'll get an email", "You should receive a text",
  "You'll hear from us", "You will be contacted", "Please expect a call", "We'll have more news",
  "I should have the details", "You'll be sent an email", "A text will arrive", "I'll report back",
  "You'll be hearing from us", "I'll call your mobile",
]

fn promises_to_tell() -> List<Text> {
  contacts.map(contact => "I'll {contact.replace("_", "you")}") + ways_to_hear
}

test "however the customer is to hear, that defers what it's about, and nothing else" {
  promise = promises_to_tell()[each(0..contacts.size + ways_to_hear.size)]
  day = each("tomorrow", "early next week", "within 2 days")
  (about, expected) = each(
    ("about your delivery", [Status.deferred, :open, :open]),
    ("regarding your refund", [Status.open, :deferred, :open]),
    ("once I know if we have it in green", [Status.open, :open, :deferred]),
  )
  email = "When will my order arrive? When will I get my refund? Do you have it in green?"
  expect statuses(email, "{promise} {day} {about}.") == expected
}

test "however the customer is to hear, that answers when they will" {
  promise = promises_to_tell()[each(0..contacts.size + ways_to_hear.size)]
  question = each("When will I hear about my refund?", "When will you contact me?")
  expect statuses("When will I get my refund? {question}", "{promise} tomorrow about your refund.")
    == [:deferred, :answered]
}

test "a contact answers only a request for that contact" {
  answered = """
    Can you call me? | I'll ring you tomorrow.
    Could someone give me a call? | Sam will phone you today.
    Will I get a text when it ships? | You'll get a text when it ships.
    When will I hear back? | I'll let you know tomorrow.
    When will the courier contact me? | The courier will contact you tomorrow to arrange delivery.
    When will you have a delivery date? | We will have a delivery date for you on Monday.
    When will I get the tracking number? | I'll email you the tracking details tomorrow.
    When will I get the invoice? | I'll email you today with the invoice.
    Can you email me the invoice? | Yes, I'll email you today.
    Can I have a quote? | I'll email you a quote tomorrow.
    I'd like a call please. | I'll call you tomorrow.
    When will the email arrive? | You'll get an email tomorrow.
    Please let me know once it ships. | I'll text you when it ships.
    Can I have the tracking details? | I'll email you the tracking details today.
    """
  expect pairs_not(:answered, answered) == []
  deferred = """
    Can you call me? | I'll email you tomorrow.
    When can I call you? | I'll call you tomorrow.
    When will the courier contact me? | I'll call you tomorrow.
    When will I hear back? | I'll let you know.
    When will I hear back? | I'll check and let you know tomorrow.
    When will I get the invoice? | I'll email you today about the invoice.
    When will I get my lamp? | I'll call you tomorrow about your delivery.
    When will it be back in stock? | I'll text you when it arrives.
    Can you email me the delivery date? | I'll email you the delivery date tomorrow.
    Can you tell me if you have it in green? | I'll tell you tomorrow if we have it in green.
    Do you know the price? | I'll email you tomorrow.
    """
  expect pairs_not(:deferred, deferred) == []
  open = """
    When will you call me? | I'll call you soon.
    When will I hear about my refund? | I'll email you tomorrow about your delivery.
    When will my refund arrive? | I'll call you tomorrow about your delivery.
    When will my order arrive? | I'll email you the delivery price tomorrow.
    """
  expect pairs_not(:open, open) == []
}

test "an answer keeps its own date, however a promise to tell is joined to it" {
  answer =
    each("it will arrive on Friday", "we'll post it on Friday", "you should have it by Friday")
  promise = each(
    "I'll text you on Thursday to confirm",
    "the local delivery driver will call you on Thursday",
    "you'll get an email on Thursday",
    "I'll let you know on Thursday",
  )
  joint = each(", and ", " and ", ", ", " - ", "; ", ". ", ", so ")
  email = "When will my order arrive?"
  expect values(email, "{answer}{joint}{promise}.") == ["Friday"]
  expect values(email, "{promise}{joint}{answer}.") == ["Friday"]
  expect statuses(email, "It will arrive soon{joint}{promise}.") == [:deferred]
}

test "an answer that shares its verb or has none still counts beside a promise to tell" {
  reply = each(
    "The courier will deliver on Friday and text you on Thursday.",
    "I'll text you on Thursday and post it on Friday.",
    "It will arrive on Friday (I'll text you on Thursday).",
    "It will arrive on Friday with a text on Thursday.",
    "By Friday, and I'll text you on Thursday.",
    "I'll post it on Friday and email you the invoice today.",
  )
  expect values("When will my order arrive?", reply) == ["Friday"]
  pairs = """
    Can you gift wrap it? | Yes, and I'll text you when it's wrapped.
    Please cancel my order. | I'll cancel it and email you to confirm.
    Can I have a replacement? | I'll call you tomorrow and send a replacement.
    """
  expect pairs_not(:answered, pairs) == []
}

test "a date or a condition that goes with a promise to tell answers nothing" {
  pairs = """
    When will my order arrive? | Tomorrow, I'll call you about your delivery.
    When will my order arrive? | Tomorrow, once I know, I'll call you about your delivery.
    When will my order arrive? | Between Monday and Friday we'll call you about delivery.
    When will my order arrive? | I'll call you and arrange delivery tomorrow.
    When will my order arrive? | I'll call you and we can arrange delivery tomorrow.
    When will my order arrive? | I can give you a delivery date on Monday.
    When will my order arrive? | I'm away today, so I'll call you tomorrow about delivery.
    When will my order arrive? | I'll call you today and send a delivery date tomorrow.
    When will my order arrive? | I'll call you about your delivery. That will be tomorrow.
    When will I get my refund? | I'll call you about delivery and refund tomorrow.
    Do you have it in green? | If we have it in green, I'll text you.
    Do you have it in green? | I'll text you, if we have it in green.
    Do you have it in green? | I'll text you if it's in stock and we have it in green.
    """
  expect pairs_not(:deferred, pairs) == []
}

test "the day that one thing is sent answers for that thing, and leaves another alone" {
  thing =
    each("invoice", "delivery note", "tracking number", "returns label", "care guide", "photo")
  promise = each(
    "I'll email you the {thing} today",
    "I'll send you the {thing} today",
    "I'll send a copy of the {thing} today",
    "I'll send you an email with the {thing} today",
    "You'll receive the {thing} today",
    "The {thing} will be sent today",
  )
  order = "When will my order arrive?"
  expect statuses(order, "{promise}.") == [:open]
  expect statuses(order, "> {order}\n{promise}.") == [:open]
  expect statuses("{order} When will I get the {thing}?", "{promise}.") == [:open, :answered]
}

test "what only sounds like word from the shop is no promise" {
  expect statuses("When will my order arrive?", "I'm happy to update you that it comes on Friday.")
    == [:answered]
  expect statuses(
    "When will I get my refund?",
    "We will send the cost back to your card on Monday.",
  ) == [:answered]
  expect statuses("How much is gift wrap?", "We can wrap it and send a message with it for £3.")
    == [:answered]
  expect statuses(
    "Is it oak?",
    each("It's due on Friday, as you will know.", "I'll tell you what, I'll post it today."),
  ) == [:open]
  request =
    each("Can you resize my ring?", "Can you fix my phone?", "Can I have a message on the card?")
  expect statuses(request, "I'll call you tomorrow.") == [:deferred]
}

// --- A contact that's been made ---

test "having chased the courier doesn't hide the date, and defers if there's none" {
  rows = """
    a I've chased the courier and it will arrive on Friday.
    a I've chased the courier, who say it will arrive on Friday.
    d I've chased the courier.
    d I've asked the courier if it will arrive on Friday.
    d I've chased the courier and should hear back on Friday.
    """
  expect wrong_cards(each("When will my order arrive?", "My order hasn't arrived."), rows) == []
}

test "an answer after a contact that's been made counts as it would after a call" {
  set_time_limit(120s)
  (email, answer) = each(
    ("When will my order arrive?", "it will arrive on Friday"),
    ("When will my order arrive?", "they say it will come on Friday"),
    ("My order hasn't arrived.", "it should be with you tomorrow"),
    ("Where is my order? Do you sell bulbs?", "your order is at the Leeds depot"),
    ("Do you sell bulbs? My lamp is late.", "it's at the Leeds depot"),
    ("Do you sell bulbs? How much is the lamp?", "it's £30"),
    ("Is it dishwasher safe?", "yes, it is"),
    ("What is it made of?", "it's solid oak"),
    ("When will the lamp arrive? When will the chair arrive?", "the chair will arrive on Friday"),
    ("When will the lamp and the chair arrive?", "the lamp will arrive on Friday"),
    ("When will it ship? When will it arrive?", "it will arrive on Friday"),
  )
  rest = "{each("the courier", "our supplier")}{each(" and ", ", and ", " - ")}{answer}."
  expect status_letters(email, "I've {each("chased", "asked", "contacted")} {rest}")
    == status_letters(email, "I've called {rest}")
}

test "what was asked, and when the clerk will hear, are no answer" {
  set_time_limit(120s)
  rest = each(
    " to deliver it on Friday",
    " to find it and make sure it arrives on Friday",
    " whether it has left and it will arrive on Friday",
    " and the depot if it will arrive on Friday",
    " and it will arrive soon",
    " and they will reply on Friday",
    " and their answer is due on Friday",
    ", who say they will get back to me by Friday",
    " and I should have a delivery date on Friday",
    " and they are very busy this week",
    " and it may take 2 days",
    ". Their reply should come on Friday",
  )
  email = each("When will my order arrive?", "My order hasn't arrived.")
  expect status_letters(email, "I've {each("chased", "asked", "contacted")} the courier{rest}.")
    == "d"
}

expect wrong_cards(
  "When will my order arrive?",
  """
    a I've chased the courier who say it will come on Friday.
    a I've chased the courier and they say Friday.
    a I've chased the courier and it will arrive on Friday (time tbc).
    a I've chased the courier. It will come on Friday.
    d I've asked the courier who will deliver it on Friday.
    d I've asked the courier whether, as promised, it will arrive on Friday.
    d I've chased the courier and the courier is busy this week.
    d I'll chase the courier and it will arrive on Friday.
    """,
) == []

expect status_letters("Is it dishwasher safe?", "I've asked the maker and no one has replied.")
  == "d"

expect status_letters("Is it oak? How much is postage?", "I've asked the maker, but postage is £4.")
  == "da"
