import ./corrections { Ruling }

fn statuses(email: Str, reply: Str, corrections: Corrections = Corrections {}) -> List<Status> {
  Review(Email(email), reply, corrections).checklist().map(item => item.status)
}

// Every date or amount that answers a request.
fn values(email: Str, reply: Str) -> List<Text> {
  Review(Email(email), reply, Corrections {}).items.flat_map(item => {
    item.links
      .filter(link => link.settles(item.request))
      .filter_map(link => link.value_for(item.request))
  })
}

fn ruled(request: Str, statement: Str, is_linked: Bool) -> Corrections {
  Corrections { rulings: [Ruling { request, statement, is_linked }] }
}

// The pairs of a request and a reply that don't come out as they should.
fn misjudged(status: Status, pairs: Str) -> List<Text> {
  pairs.lines().map(line => Text(line)).filter(line => {
    (email, reply) = line.cut('|')
    statuses(email, reply else "") != [status]
  })
}

test "everyday answers count" {
  pairs = """
    When will my lamp arrive? | It should be with you on Friday.
    When will I get my order? | We're posting it tomorrow.
    When can I expect it? | Your lamp ships on 12 January.
    How long does delivery take? | Usually 3-5 working days with Royal Mail.
    When will the blue mug be back in stock? | We expect more in next week.
    When will I be charged? | You'll be charged today.
    Can I bring my dog? | Dogs are welcome.
    When was it sent? | It was posted on Monday.
    When will I get my money back? | Refunds take 5 days.
    What time do you close on Saturday? | We're open until 5pm.
    How long is the warranty? | It has a 2-year guarantee.
    How much is delivery to Ireland? | Shipping is £9.
    How much is the large one? | It's $40.
    What does it cost to return it? | Returns are free.
    Do you have it in green? | Sorry, we only have it in blue.
    Do you have this in a size 10? | Yes, we have it in stock.
    Is it dishwasher safe? | It can go in the dishwasher.
    Do you sell lids? | Sorry we don't sell lids.
    Do you ship to Canada? | Unfortunately not.
    Are you open on Sunday? | We're closed on Sundays.
    Can I pay by card? | We take all major cards.
    Could you send a replacement lid? | A new lid is on its way.
    Please cancel my order. | I've cancelled it.
    Please cancel my order. | Order cancelled.
    I'd like a refund. | I have refunded you in full.
    Where is my parcel? | It's at the Leeds depot.
    Why was I charged twice? | Our card machine had a fault.
    How do I return it? | Just print the label and drop it at a post office.
    How wide is the shelf? | It's 80 cm.
    Is it oak or pine? | It's solid oak.
    What is it made of? | It's merino wool.
    What colours does it come in? | We have it in navy and cream.
    """
  expect misjudged(:answered, pairs) == []
}

test "near misses don't count" {
  pairs = """
    When will my lamp arrive? | It will arrive very soon.
    When will my lamp arrive? | It was sent on Monday.
    When will my lamp arrive? | It won't arrive by Friday.
    When will my lamp arrive? | Thanks for your email of 3 January.
    When will my lamp arrive? | Would delivery on Friday suit you?
    When will my lamp arrive? | It has a 2-year warranty.
    When will my lamp arrive? | > It will arrive on Friday.
    When will it ship? | I spoke to the courier today.
    Have you decided when you reopen? | Yes, we have decided to reopen.
    I haven't heard when it's due. Any idea? | It is due soon.
    When can I expect it? | We are closed on Monday.
    When will it be ready? | We are closed on Monday.
    When will my refund arrive? | Your replacement will arrive on Friday.
    When will my refund arrive? | Your order will arrive on Friday.
    How much is gift wrap? | Postage is £4.
    How much is gift wrap? | Gift wrap is very cheap.
    How much is the blue mug? | The red mug is £4.
    How much is express delivery? | Standard delivery is £4.
    Do you ship to Ireland? | Your lamp will ship on Friday.
    Is the jacket waterproof? | The jacket is very popular.
    Is the jacket waterproof? | I'm not sure if it's waterproof.
    Can you gift wrap it? | You asked about gift wrapping.
    Can you gift wrap it? | I'm sure you will love it.
    Why is it late? | Sorry that it's late.
    Why is it late? | We're so glad you like the mug.
    """
  expect misjudged(:open, pairs) == []
}

test "promises defer" {
  pairs = """
    When will my lamp arrive? | I'll check with the courier and tell you by Friday.
    When will my lamp arrive? | I'll check. You'll hear from me tomorrow.
    When will my lamp arrive? | I'll check, but that may take 2 days.
    When will my lamp arrive? | I'll ask the warehouse. They open on Monday.
    When will my lamp arrive? | Tomorrow, I'll find out.
    How much is gift wrap? | I'll find out if it's still £3.
    Is it in stock? | Let me look into that.
    """
  expect misjudged(:deferred, pairs) == []
}

test "the clerk can link and unlink, but can't answer when without a date" {
  expect statuses("Is it vegan?", "We use no animal products.") == [:open]
  linked = ruled("is it vegan #1", "we use no animal products #1", true)
  expect statuses("Is it vegan?", "Hi! We use no animal products.", corrections: linked)
    == [:answered]
  expect statuses("Is it vegan?", "Yes.", corrections: ruled("is it vegan #1", "yes #1", false))
    == [:open]
  expect statuses("When?", "Soon.", corrections: ruled("when #1", "soon #1", true)) == [:open]
}

type Place = Int where 0 <= it <= 2
type Move = link(Place, Place) | unlink(Place, Place) | set_aside(Place) | bring_back(Place)
type Moves = List<Move> where it.size <= 12

test "any run of corrections agrees with a plain table of them" (moves: Moves) {
  email = Email("Is it oak? Is it vegan? Is it oak?")
  reply = "Yes, it's vegan. Bear with us. Bear with us."
  untouched = Review(email, reply, Corrections {})
  (requests, statements) = (untouched.items.map(item => item.key), untouched.statement_keys)
  var corrections = Corrections {}, is_aside = [false; 3], answers = Set.of([(1, 0)])
  for move in moves {
    match move {
      :link(i, at) => {
        corrections.set_link(requests[i], statements[at], true)
        _ = answers.add((i, at))
      }
      :unlink(i, at) => {
        corrections.set_link(requests[i], statements[at], false)
        _ = answers.swap_remove((i, at))
      }
      :set_aside(i) => {
        corrections.set_request_aside(requests[i])
        is_aside[i] = true
      }
      :bring_back(i) => {
        corrections.bring_back(requests[i])
        is_aside[i] = false
      }
    }
  }

  review = Review(email, reply, corrections)
  for i, item in review.items {
    expect item.is_set_aside == is_aside[i]
    for at, statement in review.statements {
      expect item.is_linked_to(statement) == answers.has((i, at))
    }
  }

  expect review.is_ready() == every i in 0..3 {
    is_aside[i] or any at in 0..3 { answers.has((i, at)) }
  }
}

const pieces = (
  "when|will|it|arrive|how much|can you|please|order|#|48213|£|4.50|and|but|the|not|yes"
    + "|I'll check|Friday|tell me|your|address|é|🎁|\u{a0}|?|.|,|:|-|\n|\n\n|\n> |\n2.|\nOn 3 May|wrote:"
    + "|Thanks|Regards|Sam|P.S.|\n--\n|\n- |WEB|XK7P2Q|12G|was|should have|ordered"
    + "|allow|takes|3 days|for|so|(|with|a text|of|about|refund"
).split_text("|").map(it => Text(it))

fn jumble(picks: [u8]) -> Text {
  picks.map(pick => pieces[Int(pick) % pieces.size] + (if pick < 200 { " " } else { "" })).join("")
}

// No promise can be made from the other pieces. Run into the next, "tell me" names someone else.
const promising_pieces = ["I'll check", "a text", "tell me"]

expect statuses("How much?", "Should have a text.") == [:deferred]
expect statuses("When?", "Will tell Mel.") == [:deferred]

test "any jumble of words can be reviewed" (asked: List<u8>, told: List<u8>) {
  reply = jumble(told)
  for item in Review(Email(jumble(asked)), reply, Corrections {}).items {
    expect item.status != :deferred or promising_pieces.any(piece => reply.contains(piece))
    expect item.status == :open or not item.evidence().is_empty()
  }
}

test "a promise to contact someone else, or to go and look, defers" {
  pairs = """
    When will my order arrive? | I'll ring the courier tomorrow.
    When will my order arrive? | I'll call the courier today to see when it will arrive.
    When will my order arrive? | I'll email the warehouse today about your delivery.
    When will my order arrive? | I'll get in touch with the courier tomorrow.
    When will my order arrive? | I'll reach out to the carrier today.
    When will my order arrive? | Checking with the courier today.
    Do you have it in green? | I'll go to the stockroom and check if we have it in green.
    """
  expect misjudged(:deferred, pairs) == []
  expect statuses(
    "When will my order arrive? How much is gift wrapping?",
    "Gift wrapping is £3. I'll phone the courier on Monday.",
  ) == [:deferred, :answered]
}

test "a promise to do the very thing that was asked for answers" {
  pairs = """
    When will you call me? | I'll call you tomorrow.
    Can you email me the invoice? | I'll email you the invoice today.
    Can I have an invoice? | I'll email the invoice today.
    Can you send the invoice to my accountant? | I'll email the invoice to your accountant today.
    Can you email the invoice to my accountant? | I'll email your accountant today.
    Can you send me the knitting pattern? | I'll email the knitting pattern today.
    Can you email me some photos? | I'll email them today.
    Could you ring the courier? | I'll ring the courier tomorrow.
    Could you ring the courier? | Yes, I'll call them today.
    Please phone the courier about my lamp. | I'll phone the carrier today to see where it is.
    When will you call the courier? | I'll call the courier tomorrow.
    When will you contact me? | I'll contact you tomorrow.
    Can you ask the driver to knock? | I'll ask the driver to knock.
    Please cancel my order. | I'll ring the warehouse and cancel it today.
    """
  expect misjudged(:answered, pairs) == []
}

test "a contact or a thing that a question only mentions isn't asked for" {
  deferred = """
    When will it arrive if you ring the courier? | I'll ring the courier tomorrow.
    When will my order arrive once you call the courier? | I'll call the courier tomorrow.
    When will it arrive after you email me? | I'll email you tomorrow.
    When will it come once the courier contacts me? | The courier will contact you tomorrow.
    Would it come sooner if you ring the courier? | I'll ring the courier tomorrow.
    How much do you charge to ring the courier? | I'll ring the courier about the £5 fee.
    Why did you ring the courier? | I'll ring the courier.
    Is the photo accurate? | I'll email you a photo if we have one.
    Is VAT on the invoice? | I'll email you the invoice with an answer.
    Will the invoice show VAT? | I'll email you the invoice and an update tomorrow.
    """
  expect misjudged(:deferred, deferred) == []
  answered = """
    I wonder if you could ring the courier? | I'll ring the courier tomorrow.
    If it's late, can you ring the courier? | I'll ring the courier tomorrow.
    If not, please ring the courier. | I'll ring the courier tomorrow.
    I would appreciate it if you call me. | I'll call you tomorrow.
    How soon after ordering will you call me? | I'll call you tomorrow.
    How long until I hear back? | I'll let you know tomorrow.
    Can you ring the courier or the depot? | I'll ring the courier.
    Is there any chance of a quote for the table? | I'll email you a quote tomorrow.
    Is a quote possible? | I'll email you a quote tomorrow.
    Can you send me a photo of the green one? | I'll email you a photo if we have one.
    """
  expect misjudged(:answered, answered) == []
}

// Each has a "_" for whoever is contacted.
const contacts: List<Text> = [
  "ring _", "call _", "phone _", "email _", "e-mail _", "message _", "contact _", "write to _",
  "speak to _", "reach out to _", "get in touch with _", "get on to _", "get hold of _",
  "have a word with _", "give _ a call", "drop _ a line", "send _ an email", "send a message to _",
  "tell _", "let _ know",
]

test "however someone else is to be contacted, the date of that answers nothing" {
  party = each("the courier", "our supplier", "Royal Mail", "your local depot", "them")
  contact = contacts[each(0..contacts.size)].replace("_", party)
  reply = each(
    "I'll {contact} tomorrow.",
    "We're going to {contact} on Monday about your delivery.",
    "Let me just {contact} today to see when it will arrive.",
    "Tomorrow, Sam will {contact} about the delivery.",
    "I'll dig out the delivery note and {contact} by 5pm.",
    "Will {contact} today.",
    "I'll {contact} over the next 2 days.",
    "I'll get someone to {contact} today.",
  )
  expect statuses("When will my order arrive?", reply) == [:deferred]
}

test "a contact answers the request for it, and no other" {
  contact = contacts[each(0..contacts.size)]
  (asked, other) = (contact.replace("_", "the courier"), contact.replace("_", "the bank"))
  reply = "I'll {asked} tomorrow."
  expect statuses("Could you {asked}? When will my order arrive?", reply) == [:answered, :deferred]
  expect statuses("When will you {asked}?", reply) == [:answered]
  expect statuses("When will you {other}?", reply) == [:deferred]
  expect statuses("When can I {asked}?", reply) == [:deferred]
  expect statuses("Could you {asked} to see if it's lost?", reply) == [:deferred]
  expect statuses("When will you {asked}?", "I'll {asked} and update you on Friday.") == [:deferred]
}

test "a promise of contact answers no question that asks for none, even if it's linked by hand" {
  email = Email(
    each(
      "Do you have it in green?",
      "Can you engrave it?",
      "Please cancel my order.",
      "When will my lamp arrive?",
      "How much is gift wrap?",
      "How wide is the shelf?",
      "Is it oak or pine?",
      "Where is my parcel?",
      "Why is it late?",
      "How do I return it?",
      "What is it made of?",
    )
  )
  contact = contacts[each(0..contacts.size)].replace("_", each("the courier", "you"))
  reply = "Yes, I'll {contact} today if we have 2 in green at £3."
  [statement] = statements_of(reply) else panic("the reply is one promise")
  corrections = ruled("{email.requests[0].wording} #1", "{statement.wording} #1", true)
  expect Review(email, reply, corrections).items.map(item => item.status) == [:deferred]
}

test "a deed, or some news, has to be the one that was asked for" {
  answered = """
    Ring the courier please. | I'll ring the courier today.
    Can you cancel the lamp? | I'll ring the warehouse and cancel the lamp.
    Can you call me with an update? | I'll call you tomorrow with an update.
    """
  expect misjudged(:answered, answered) == []
  deferred = """
    Can you cancel the lamp? | I'll ring the warehouse and hold the lamp.
    Can you cancel the lamp? | I'll ring the warehouse and cancel the chair.
    Can you cancel the lamp? | I'll ring the warehouse and cancel the lamp if I can.
    Can you cancel the lamp? | I'll ask the warehouse to cancel the lamp.
    Can you call me with an update? | I'll call you tomorrow with a price.
    Can you call me with a date? | I'll call you tomorrow with a date.
    """
  expect misjudged(:deferred, deferred) == []
}

test "going to look defers, wherever that is and whatever is looked for" {
  going = each("go", "pop down to the stockroom", "nip out the back", "walk over to our other shop")
  looking = each("and check", "to see", "and have a quick look", "and find out", "and look")
  (email, what) = each(
    ("Do you have it in green?", "if we have it in green"),
    ("When will it ship?", "today when it ships"),
    ("How much is the vase?", "if the vase is £20"),
  )
  expect statuses(email, "{each("I'll", "Let me", "Sam will")} {going} {looking} {what}.")
    == [:deferred]
}

test "checking that's under way defers, with or without a subject" {
  lead = each("", "Just ", "I'm ", "We'll be ", "No problem, ", "P.S. ")
  doing = each("Checking with", "Chasing", "Ringing", "Emailing", "Getting in touch with")
  expect statuses("When will my order arrive?", "{lead}{doing} the courier today.") == [:deferred]
}

test "a shop's hours and offers in its signature answer nothing" {
  sign_off = each("Kind regards,", "Thanks,", "Best wishes,")
  reply = "Hi Jo,\n\n{sign_off}\nSam\nOak Shop\nMon-Fri 9am-5pm\nFree delivery on orders over £50"
  expect statuses("When will my order arrive? How much is delivery?", reply) == [:open, :open]
  expect statuses("When will my order arrive?", "Hi Jo,\n{sign_off}\nSam\nMon-Fri 9am-5pm")
    == [:open]
}

test "a P.S. answers, and so does what follows an opening thanks" {
  email = "When will order 48213 arrive?"
  reply = "Hi Jo,\n\nKind regards,\nSam\nOrder 48231\n\nP.S. It will arrive on Friday."
  expect statuses(email, reply) == [:answered]
  expect Review(Email(email), reply, Corrections {}).wrong_numbers.map(it => it.id) == ["48231"]
  expect statuses(email, "Hi Jo,\n\nThanks!\n\nIt will arrive on Friday.") == [:answered]
}

test "signing a reply changes no card, whatever the signature says" {
  email = "When will my order arrive? How much is gift wrap? Do you ship to Ireland?"
  body = each("", "Hi Jo,\n", "Hi Jo,\n\nThanks!\n\nGift wrap is £3.\n\n")
  name = each(
    "Kind regards,\nSam",
    "best wishes\nsam",
    "Yours sincerely,\n\nSam Lee\n",
    "Regards, Sam |",
    "Thanks,\nSam",
    "Thanks!\nWill",
    "Many thanks, Sam",
    "Cheers\nThe Oak Shop team",
    "Thanks for your patience,\nSam",
    "Sam Lee\nOak Shop",
    "-- ",
  )
  footer = each(
    "Mon-Fri 9am-5pm",
    "We deliver the next day. Gift wrap is free.",
    "Yes, we ship to Ireland, and to every other country in Europe too",
    "We'll get back to you within 24 hours",
  )
  after = each("", "\nP.S. It will arrive on Friday.", "\n\n> Do you ship to Ireland?\nNo.")
  gap = if name.ends_with("|") { " " } else { "\n" }
  expect statuses(email, "{body}{name}{gap}{footer}{after}") == statuses(email, body + after)
}

test "a date that's gone by doesn't say when it will come" {
  pairs = """
    When will my order arrive? | It should have arrived on Monday.
    When will my order arrive? | It was due to arrive yesterday.
    When will my order arrive? | Your order was placed on 3 January and will arrive soon.
    When will my order arrive? | Your order of 3 January will arrive shortly.
    When will my order arrive? | I know you have been waiting 10 days for your order to arrive.
    """
  expect misjudged(:open, pairs) == []
}

test "a past date answers no question about what's to come, and hides no date that does" {
  question = each(
    "When will my order arrive?",
    "When will the parcel I ordered arrive?",
    "I was wondering when it would arrive?",
    "Can you tell me when the parcel that was sent will arrive?",
    "What's the delivery date?",
  )
  (date, span) = each(("Monday", "10 days"), ("3 January", "two weeks"), ("12/01/2027", "48 hours"))
  gone = each(
    "It should have arrived on {date}",
    "It ought to have come by {date}",
    "It was due to be delivered on {date}",
    "We expected it to arrive on {date}",
    "We said it would arrive in {span}",
    "You were told to expect delivery on {date}",
    "The courier tried to deliver on {date}",
    "I can see it left us on {date}",
    "On {date}, it was out for delivery",
    "The original delivery date is {date}",
    "We will deliver your order of {date}",
    "We will deliver what you ordered on {date}",
    "Your {date} order is in transit",
    "Your order on {date} at 5pm is in transit",
    "Your order XK7P2Q of {date} is in transit",
    "After {span}, it is in transit",
    "We did expect it to arrive on {date}",
    "Your order, placed on {date}, is in transit",
    "It is in transit since {date}",
    "It has been in transit for {span}",
    "You've waited {span} for delivery",
    "Delivery is {span} late",
    "I know {span} is a long time to wait for delivery",
  )
  joint = each(" and will", ", but it will", ". It should now")
  expect statuses(question, "{gone}.") == [:open]
  expect statuses(question, "{gone}{joint} arrive soon.") == [:open]
  expect statuses(question, "{gone}{joint} arrive on Friday.") == [:answered]
}

test "a promise to tell the customer later defers" {
  pairs = """
    When will my order arrive? | I'll email you tomorrow with a delivery date.
    When will my order arrive? | I'll call you tomorrow about your delivery.
    When will my order arrive? | I'll ring you on Monday to arrange delivery.
    When will my order arrive? | The courier will contact you tomorrow to arrange delivery.
    When will my order arrive? | You'll get an email tomorrow with your delivery date.
    When will my order arrive? | We will have a delivery date for you on Monday.
    When will I get my refund? | I'll email you tomorrow about your refund.
    Do you have it in green? | I'll email you once I know if we have it in green.
    Do you have it in green? | I'll text you if we have it in green.
    """
  expect misjudged(:deferred, pairs) == []
  expect statuses(
    "When will my order arrive? How much is gift wrapping?",
    "Gift wrapping is £3. I'll text you today with the delivery date.",
  ) == [:deferred, :answered]
  expect statuses(
    "When will my order arrive? Can you call me?",
    "I'll call you tomorrow about your delivery.",
  ) == [:deferred, :answered]
}

test "the contact or the thing that was asked for answers, and so does what's beside a promise" {
  pairs = """
    When will you call me? | I'll call you tomorrow about your delivery.
    When will I hear about my refund? | I'll email you tomorrow about your refund.
    When will I get the invoice? | I'll email you the invoice today.
    Can you text me when it's back in stock? | I'll text you when it's back in stock.
    When will my order arrive? | It will arrive on Friday, and I'll text you on Thursday to confirm.
    When will my order arrive? | I'll post it to you on Monday.
    Do you have it in green? | Yes, we have it in green, and I'll email you a photo.
    """
  expect misjudged(:answered, pairs) == []
  expect statuses(
    "Can you email me the invoice? When will my order arrive?",
    "I'll email you the invoice today.",
  ) == [:answered, :open]
}

// Ways to say that the customer will hear from the shop, besides those in `contacts`.
const ways_to_hear: List<Text> = [
  "I'll get in touch", "I'll call back", "We'll email", "I'll give you a ring", "I can phone you",
  "I'll be calling you", "Sam is due to call you", "The courier will text you",
  "We'll send a confirmation email", "You'll get an email", "You should receive a text",
  "You'll hear from us", "You will be contacted", "Please expect a call", "We'll have more news",
  "I should have the details", "You'll be sent an email", "A text will arrive", "I'll report back",
  "You'll be hearing from us", "I'll call your mobile",
]

fn promises_to_tell() -> List<Text> {
  contacts.map(contact => "I'll {contact.replace("_", "you")}") + ways_to_hear
}

test "however the customer is to hear, that defers what it's about, and nothing else" {
  promise = promises_to_tell()[each(0..contacts.size + ways_to_hear.size)]
  day = each("tomorrow", "early next week", "within 2 days")
  (about, expected) = each(
    ("about your delivery", [Status.deferred, :open, :open]),
    ("regarding your refund", [Status.open, :deferred, :open]),
    ("once I know if we have it in green", [Status.open, :open, :deferred]),
  )
  email = "When will my order arrive? When will I get my refund? Do you have it in green?"
  expect statuses(email, "{promise} {day} {about}.") == expected
}

test "however the customer is to hear, that answers when they will" {
  promise = promises_to_tell()[each(0..contacts.size + ways_to_hear.size)]
  question = each("When will I hear about my refund?", "When will you contact me?")
  expect statuses("When will I get my refund? {question}", "{promise} tomorrow about your refund.")
    == [:deferred, :answered]
}

test "a contact answers only a request for that contact" {
  answered = """
    Can you call me? | I'll ring you tomorrow.
    Could someone give me a call? | Sam will phone you today.
    Will I get a text when it ships? | You'll get a text when it ships.
    When will I hear back? | I'll let you know tomorrow.
    When will the courier contact me? | The courier will contact you tomorrow to arrange delivery.
    When will you have a delivery date? | We will have a delivery date for you on Monday.
    When will I get the tracking number? | I'll email you the tracking details tomorrow.
    When will I get the invoice? | I'll email you today with the invoice.
    Can you email me the invoice? | Yes, I'll email you today.
    Can I have a quote? | I'll email you a quote tomorrow.
    I'd like a call please. | I'll call you tomorrow.
    When will the email arrive? | You'll get an email tomorrow.
    Please let me know once it ships. | I'll text you when it ships.
    Can I have the tracking details? | I'll email you the tracking details today.
    """
  expect misjudged(:answered, answered) == []
  deferred = """
    Can you call me? | I'll email you tomorrow.
    When can I call you? | I'll call you tomorrow.
    When will the courier contact me? | I'll call you tomorrow.
    When will I hear back? | I'll let you know.
    When will I hear back? | I'll check and let you know tomorrow.
    When will I get the invoice? | I'll email you today about the invoice.
    When will I get my lamp? | I'll call you tomorrow about your delivery.
    When will it be back in stock? | I'll text you when it arrives.
    Can you email me the delivery date? | I'll email you the delivery date tomorrow.
    Can you tell me if you have it in green? | I'll tell you tomorrow if we have it in green.
    Do you know the price? | I'll email you tomorrow.
    """
  expect misjudged(:deferred, deferred) == []
  open = """
    When will you call me? | I'll call you soon.
    When will I hear about my refund? | I'll email you tomorrow about your delivery.
    When will my refund arrive? | I'll call you tomorrow about your delivery.
    When will my order arrive? | I'll email you the delivery price tomorrow.
    """
  expect misjudged(:open, open) == []
}

test "an answer keeps its own date, however a promise to tell is joined to it" {
  answer =
    each("it will arrive on Friday", "we'll post it on Friday", "you should have it by Friday")
  promise = each(
    "I'll text you on Thursday to confirm",
    "the local delivery driver will call you on Thursday",
    "you'll get an email on Thursday",
    "I'll let you know on Thursday",
  )
  joint = each(", and ", " and ", ", ", " - ", "; ", ". ", ", so ")
  email = "When will my order arrive?"
  expect values(email, "{answer}{joint}{promise}.") == ["Friday"]
  expect values(email, "{promise}{joint}{answer}.") == ["Friday"]
  expect statuses(email, "It will arrive soon{joint}{promise}.") == [:deferred]
}

test "an answer that shares its verb or has none still counts beside a promise to tell" {
  reply = each(
    "The courier will deliver on Friday and text you on Thursday.",
    "I'll text you on Thursday and post it on Friday.",
    "It will arrive on Friday (I'll text you on Thursday).",
    "It will arrive on Friday with a text on Thursday.",
    "By Friday, and I'll text you on Thursday.",
    "I'll post it on Friday and email you the invoice today.",
  )
  expect values("When will my order arrive?", reply) == ["Friday"]
  pairs = """
    Can you gift wrap it? | Yes, and I'll text you when it's wrapped.
    Please cancel my order. | I'll cancel it and email you to confirm.
    Can I have a replacement? | I'll call you tomorrow and send a replacement.
    """
  expect misjudged(:answered, pairs) == []
}

test "a date or a condition that goes with a promise to tell answers nothing" {
  pairs = """
    When will my order arrive? | Tomorrow, I'll call you about your delivery.
    When will my order arrive? | Tomorrow, once I know, I'll call you about your delivery.
    When will my order arrive? | Between Monday and Friday we'll call you about delivery.
    When will my order arrive? | I'll call you and arrange delivery tomorrow.
    When will my order arrive? | I'll call you and we can arrange delivery tomorrow.
    When will my order arrive? | I can give you a delivery date on Monday.
    When will my order arrive? | I'm away today, so I'll call you tomorrow about delivery.
    When will my order arrive? | I'll call you today and send a delivery date tomorrow.
    When will my order arrive? | I'll call you about your delivery. That will be tomorrow.
    When will I get my refund? | I'll call you about delivery and refund tomorrow.
    Do you have it in green? | If we have it in green, I'll text you.
    Do you have it in green? | I'll text you, if we have it in green.
    Do you have it in green? | I'll text you if it's in stock and we have it in green.
    """
  expect misjudged(:deferred, pairs) == []
}

test "the day that one thing is sent answers for that thing, and leaves another alone" {
  thing =
    each("invoice", "delivery note", "tracking number", "returns label", "care guide", "photo")
  promise = each(
    "I'll email you the {thing} today",
    "I'll send you the {thing} today",
    "I'll send a copy of the {thing} today",
    "I'll send you an email with the {thing} today",
    "You'll receive the {thing} today",
    "The {thing} will be sent today",
  )
  order = "When will my order arrive?"
  expect statuses(order, "{promise}.") == [:open]
  expect statuses(order, "> {order}\n{promise}.") == [:open]
  expect statuses("{order} When will I get the {thing}?", "{promise}.") == [:open, :answered]
}

test "a time to allow, or the time that it takes, answers when" {
  pairs = """
    When will I get my refund? | I've processed your refund. Please allow 3-5 working days.
    When will my order arrive? | Please allow 3-5 working days.
    When will my order arrive? | It has been posted. Please allow 3-5 working days.
    When will my order arrive? | It was sent on Monday and takes 3-5 days.
    When will I get my refund? | I refunded it this morning; allow 5 working days.
    """
  expect misjudged(:answered, pairs) == []
  email = "When will my lamp arrive? When will I get my refund?"
  reply = "I've processed your refund. Please allow 3-5 working days."
  expect statuses(email, reply) == [:open, :answered]
  expect values(email, reply) == ["3-5 working days"]
  expect statuses(email, "Please allow 3-5 working days.") == [:open, :open]
  expect statuses(
    "When will my order arrive?",
    "I'll check with the courier. Please allow 2 days for me to get back to you.",
  ) == [:deferred]
}

const waits: List<Text> = [
  ". Please allow 3-5 days",
  ".\n\nPlease allow up to 3-5 days for it to reach you",
  "; allow 3-5 days",
  ", so please allow around 3-5 days",
  " so you should allow 3-5 days",
  " and takes 3-5 days",
  " and should take about 3-5 days",
  ", which usually takes 3-5 days",
  ". It can take 3-5 days to arrive",
  ". Sorry for the trouble. This takes 3-5 days",
]

test "a wait answers for whatever the reply is speaking of, and for nothing else" {
  (lamp, refund) = (
    each("When will my lamp arrive?", "When will I get my lamp?"),
    each("When will I get my refund?", "When will my refund arrive?"),
  )
  (told, spoken_of, other) = each(
    ("Your lamp was sent on Monday", lamp, refund),
    ("Your order has been posted", lamp, refund),
    ("I've processed your refund", refund, lamp),
    ("It was refunded yesterday", refund, lamp),
  )
  reply = "{told}{waits[each(0..waits.size)]}."
  expect values(spoken_of, reply) == ["3-5 days"]
  expect statuses(other, reply) == [:open]
  expect statuses("{spoken_of} {other}", reply) == [:answered, :open]
  expect statuses("{other} {spoken_of}", reply) == [:open, :answered]
}

test "a wait for word from the shop never says when the order will come" {
  promise = each("I'll ask the courier", "I'll email you about the delivery", "You'll hear from us")
  wait = each(
    ". Please allow 2 days",
    ".\n\nIt can take 2 days",
    " and it takes 2 days",
    "; allow 2 days",
  )
  expect statuses("When will my order arrive?", "{promise}{wait}.") == [:deferred]
  purpose =
    each("a reply", "us to respond", "me to look into it", "us to email you a delivery date")
  expect statuses(
    "When will my order arrive?",
    "It has been posted. Please allow 2 days for {purpose}.",
  ) == [:deferred]
}

test "a wait goes past what's beside the point, and stops at anything else" {
  answered = """
    When will my order arrive? | It's been posted. Your tracking number is AB12. Allow 3 days.
    When will my order arrive? | Please allow 3-5 days, and I'll text you when it's on its way.
    When will my order arrive? | I've refunded the postage. Please allow 3 days for delivery.
    When will my order arrive? | I've refunded the postage and posted it. Please allow a week.
    When will my lamp arrive? | Please allow 3-5 days for the lamp.
    When will I get my refund? | I've refunded you. You'll get an email to confirm. Allow 5 days.
    When will I get my refund? | I've refunded you, as the courier lost it. Allow 5 days.
    When will I get my refund? | Refund processed, please allow 5 days for the funds to clear.
    When will I get my refund? | It was sent on Monday and takes 3-5 days.
    When will I hear back? | Please allow 2 days for a reply.
    """
  expect misjudged(:answered, answered) == []
  open = """
    When will my order arrive? | Please allow 3-5 days. I've processed your refund.
    When will my order arrive? | Please allow 24 hours for the glue to dry.
    When will my order arrive? | For refunds, please allow 3-5 days.
    When will my order arrive? | We allow 30 days.
    When will my order arrive? | It was supposed to take 3 days.
    When will my order arrive? | Please allow some time.
    When will my order arrive? | I'll email you the invoice. Please allow 2 days.
    When will my lamp arrive? | I've posted your chair. Please allow 3-5 days.
    When will I get my refund? | Your order is packed. Please allow 3-5 days.
    When was it sent? | Please allow 3-5 days.
    """
  expect misjudged(:open, open) == []
  expect statuses("When will it arrive? Can you engrave it?", "We can engrave it. It takes 2 days.")
    == [:open, :answered]
}

test "each wait in a reply goes with its own question" {
  reply = each(
    "I've refunded you. Please allow 5 days. Your lamp has been posted. Please allow 2 days.",
    "1. Please allow 2 days.\n2. It's been processed. Please allow 5 days.",
    "The lamp is ready; allow 2 days.\n\n> When will I get my refund?\nSorry. Allow 5 days.",
  )
  expect values("When will my lamp arrive? When will I get my refund?", reply)
    == ["2 days", "5 days"]
}

test "a wait answers one question about when at most" {
  lamp = "When will my lamp ship? When will my lamp arrive?"
  expect statuses(lamp, "Please allow 3 days for the lamp to arrive.") == [:open, :answered]
  calls = "When will you ring the courier? When will you ring the bank?"
  expect statuses(calls, "I'll ring them. Please allow 2 days.") == [:open, :open]
  expect statuses("When will you call me? When will I hear back?", "I'll call you. Allow 2 days.")
    == [:open, :open]
}

test "a wait doesn't say when something was done" {
  email = "When was it sent?"
  expect statuses(
    email,
    each("Delivery takes 3 days.", "Please allow 3 days for delivery.", "It takes 3 days."),
  ) == [:open]
  expect statuses(email, "Sent on Monday, takes 3 days.") == [:answered]
}

test "a wait with nothing named before it goes by what follows, or to the post" {
  pairs = """
    When will my order arrive? | Please allow 3 days. We can engrave it.
    When will my order arrive? | We have a new courier. Allow 3 days for delivery.
    """
  expect misjudged(:answered, pairs) == []
  email = "When will my order arrive? When will I get my refund?"
  expect statuses(email, "It was sent on Monday. Please allow 3 days.") == [:answered, :open]
  expect statuses(email, "Please allow 3 days for delivery.") == [:answered, :open]
  expect statuses("When will it arrive?", "Allow 2 days, and I'll ask the courier.") == [:deferred]
  expect statuses("When will it arrive?", "We have it in stock. Please allow 3 days.") == [:open]
  expect statuses("When will it arrive? Is it oak?", "Allow 3 days. It is oak.")
    == [:answered, :answered]
}

test "what only sounds like word from the shop is read as before" {
  expect statuses("When will my order arrive?", "I'm happy to update you that it comes on Friday.")
    == [:answered]
  expect statuses(
    "When will I get my refund?",
    "We will send the cost back to your card on Monday.",
  ) == [:answered]
  expect statuses("How much is gift wrap?", "We can wrap it and send a message with it for £3.")
    == [:answered]
  expect statuses(
    "Is it oak?",
    each("It's due on Friday, as you will know.", "I'll tell you what, I'll post it today."),
  ) == [:open]
  request =
    each("Can you resize my ring?", "Can you fix my phone?", "Can I have a message on the card?")
  expect statuses(request, "I'll call you tomorrow.") == [:deferred]
}

test "a yes counts before a promise to tell, unless the promise leaves it open" {
  expect statuses("Can I have a refund?", "Yes, I'll email you to confirm.") == [:answered]
  expect statuses("Is it oak?", each("Yes, I'll text you if it is.", "Yes, I'll let you know."))
    == [:deferred]
}

const notice_pieces = (
  "I'll|you'll|can|call|email|send|give|get|be sent|hear|let|you|know|me|a|the|text|date|invoice|copy"
    + "|of|with|and|so|if|when|about|for|to|allow|takes|3 days|Friday|refund|posted|yes|(|,|-|.|?|\n2."
).split_text("|").map(it => Text(it))

test "any jumble of promises and waits can be reviewed" (asked: List<u8>, told: List<u8>) {
  email = asked.map(pick => notice_pieces[Int(pick) % notice_pieces.size]).join(" ")
  reply = told.map(pick => notice_pieces[Int(pick) % notice_pieces.size]).join(" ")
  for item in Review(
    Email("When will it come? When will you {email}?"),
    reply,
    Corrections {},
  ).items {
    expect item.status == :open or not item.evidence().is_empty()
  }
}

test "doing it to something else doesn't answer" {
  pairs = """
    Can you change my address? | I've changed the size to a 12.
    Can you refund the postage? | I've refunded the lamp.
    Can you cancel the lamp? | I have cancelled the chair.
    Please change the delivery address. | I've changed the delivery date.
    Can you send a replacement lid? | I've sent a replacement handle.
    """
  expect misjudged(:open, pairs) == []
  expect statuses(
    "Can you change my address? When will my order arrive?",
    "I've changed the size to a 12. It will arrive on Friday.",
  ) == [:open, :answered]
}

test "doing it to that thing, to no other or to the whole order answers" {
  pairs = """
    Can you cancel the lamp? | I've cancelled it.
    Can you cancel the lamp? | I've cancelled your order.
    Can you cancel the lamp? | I've cancelled the lamp and the chair.
    Can you cancel my order? | I've cancelled the lamp.
    Can you refund the lamp? | I've refunded £40 to your card.
    Can you send a replacement lid? | I've sent a new one.
    """
  expect misjudged(:answered, pairs) == []
}

// Each job as it's asked for, and as it's been done.
const jobs = [
  ("cancel", "cancelled"), ("refund", "refunded"), ("change", "changed"), ("replace", "replaced"),
  ("repair", "fixed"), ("gift wrap", "wrapped"), ("send", "posted"), ("remove", "removed"),
  ("engrave", "engraved"),
]

test "whatever the job, and however it's reported, it answers only for the thing it was done to" {
  (job, done) = jobs[each(0..jobs.size)]
  (thing, other) = each(("lamp", "chair"), ("desk lamp", "floor lamp"), ("teapot", "teapot lid"))
  email = each("Can you {job} the {thing}?", "Please {job} the {thing} on my order.")
  reply = each(
    "Yes, I've {done} the _.",
    "Of course. We'll {job} your _ today.",
    "Yes, the _ has now been {done}.",
    "Yes, I've {done} the _ on order 48213.",
    "Yes, I've {done} the rug, the vase and the _.",
    "Yes, I've {done} the _. It was {done} this morning.",
    "> {email}\nI've {done} the _.",
    "1. Done. I've {done} the _.",
  )
  expect statuses(email, reply.replace("_", thing)) == [:answered]
  expect statuses(email, reply.replace("_", other)) == [:open]
}

test "two jobs that are done to each other's things answer neither request" {
  (job, done) = jobs[each(1..jobs.size)]
  email = "Can you cancel the lamp? Can you {job} the chair?"
  joint = each(" and ", ". I've ")
  expect statuses(email, "I've cancelled the chair{joint}{done} the lamp.") == [:open, :open]
  expect statuses(email, "I've cancelled the lamp{joint}{done} the chair.")
    == [:answered, :answered]
}

test "a job's thing is found wherever it's named, and by the words that a shop uses" {
  open = """
    Can you refund the postage? | I've refunded £40 to your card for the lamp.
    Can you refund the postage? | I've refunded the lamp. The refund will take 3 days.
    Can you refund the postage? | I'll ring the bank and refund the lamp.
    I'd like a refund on the lamp. | I've refunded the postage on the lamp.
    Can you cancel the lamp? | Your order for the chair has been cancelled.
    Can you cancel the lamp? | I've cancelled the chair, not the lamp.
    Can the lamp be cancelled? | I've cancelled your chair order.
    Can you update my address? | I've updated your email address.
    Can you change the size of the dress? | I've changed the colour of the dress.
    Can you replace the lid? | A new handle is on its way.
    """
  expect misjudged(:open, open) == []
  expect statuses("The lamp is too big. Can you cancel it?", "I've cancelled the chair.")
    == [:open, :open]
  answered = """
    Can you refund the postage? | I've refunded the delivery charge.
    Can you refund the lamp? | I've refunded £4 for the postage and £40 for the lamp.
    Can you refund the lamp? | I've refunded your card, sorry for the bother.
    Can you refund the lamp? | I've refunded it. I've refunded the postage too.
    Can you cancel the lamp? | I've cancelled order WEB 1042.
    Can you cancel the lamp? | Yes. I've also cancelled the chair.
    Can you send the lamp today? | Yes. I'll send you the tracking number.
    Can you cancel the lamp? | No, I can only cancel the chair.
    Can you cancel order number 48213? | I've cancelled the lamp.
    Can you change my delivery address? | I've changed your address.
    Can you change the delivery date? | I've changed the delivery to Friday.
    Can you change the dress to a 12? | I've changed the size.
    Can you change the lamp to blue? | I've changed the colour.
    Can I exchange the lamp for a chair? | Yes, I'll send you a new chair.
    Can you send a replacement lid? | I've sent you a returns label. A replacement is on its way.
    Can you repair my necklace? | I've fixed the clasp on your necklace.
    Can you repair my ring? | Yes, we repair jewellery.
    Can you recommend a lamp? | Yes, I recommend the Lumo.
    """
  expect misjudged(:answered, answered) == []
}

test "the clerk can answer with a job that's done to something else" {
  linked = ruled("can you cancel the lamp #1", "i have cancelled the light #1", true)
  (email, reply) = ("Can you cancel the lamp?", "I've cancelled the light.")
  expect statuses(email, reply) == [:open]
  expect statuses(email, reply, corrections: linked) == [:answered]
}

const job_pieces = (
  "can you|I've|cancel|cancelled|refund|refunded|update the|replacement|a new|fixed|sent|email|has been"
    + "|the|your|it|one|order|lamp|chair|size|card|£|4|of|for|on|to|and|not|yes|Friday|-|,|.|?|\n2."
).split_text("|").map(it => Text(it))

const plain_pieces = (
  "where is|when will|my|your|order|48213|it|lamp|ship|arrive|allow|2 days|for|dispatch|is|at|the|in"
    + "|Leeds|not|yet|at the moment|we|do|and|as|I'll check|,|.|?|\n\n|\n> |\n1."
).split_text("|").map(it => Text(it))

test "any jumble of subjects and plain answers can be reviewed" (
  subject: List<u8>,
  asked: List<u8>,
  told: List<u8>,
) {
  [first, body, reply] = [subject, asked, told].map(
    picks => picks.map(pick => plain_pieces[Int(pick) % plain_pieces.size]).join(" ")
  ) else panic("there are three")
  email = Email("Subject: {first}\n\nWhen will it ship? When will it arrive? {body}")
  for item in Review(email, reply, Corrections {}).items {
    expect item.status == :open or not item.evidence().is_empty()
  }
}

test "any jumble of jobs and things can be reviewed" (asked: List<u8>, told: List<u8>) {
  email = asked.map(pick => job_pieces[Int(pick) % job_pieces.size]).join(" ")
  reply = told.map(pick => job_pieces[Int(pick) % job_pieces.size]).join(" ")
  review = Review(Email("Please cancel or refund the lamp. Please {email}"), reply, Corrections {})
  for item in review.items {
    expect item.status == :open or not item.evidence().is_empty()
  }
}

test "a short yes or no answers" {
  pairs = """
    Do you have it in green? | Not yet.
    Do you have it in green? | Not at the moment.
    Do you have it in green? | Not any more.
    Do you have it in green? | We do!
    Do you have it in green? | Not yet, but I'll email you when it's in.
    """
  expect misjudged(:answered, pairs) == []
  expect statuses("Has it shipped? When will my order arrive?", "Not yet.") == [:answered, :open]
}

test "what only opens like a short yes or no doesn't answer" {
  email = "Do you have it in green?"
  expect statuses(email, each("Not sure.", "Not to worry.")) == [:open]
  expect statuses(email, "Not sure, I'll check.") == [:deferred]
}

const short_answers: List<Text> = [
  "Not yet", "Not just yet", "Not at the moment", "Not at present", "Not any more", "Not anymore",
  "Not right now", "Not currently", "No longer", "We do", "We don't", "We do indeed", "We have",
  "We don't at the moment",
]

test "a short answer does just what a plain no does, wherever it stands" {
  email = each(
    "Do you have it in green?",
    "Do you have it in green? When will my order arrive?",
    "Where is my order? Do you have it in green? How much is it?",
  )
  reply = each(
    "_.",
    "Hi Jo,\n\n_!\n\nKind regards,\nSam",
    "Sorry, _.",
    "_, sorry.",
    "_, but I'll email you when it's in.",
    "_, I'll email you when it's in.",
    "_, I'll check.",
    "_. It will arrive on Friday.",
  )
  answer = short_answers[each(0..short_answers.size)]
  expect statuses(email, reply.replace("_", answer)) == statuses(email, reply.replace("_", "No"))
}

test "a bare yes or no never says when, even if it's linked by hand, nor where" {
  answer = (short_answers + ["Yes", "No", "Sadly not", "It will"])[each(0..short_answers.size + 4)]
  email = Email(each("When will it arrive?", "Do you know when it will ship?", "When was it sent?"))
  [request] = email.requests else panic("the email is one question")
  reply = each("{answer}.", "> {request.text}\n{answer}.", "1. {answer}.")
  linked = ruled("{request.wording} #1", "{statements_of(reply)[0].wording} #1", true)
  expect Review(email, reply, each(Corrections {}, linked)).items[0].status == :open
  expect statuses("Where is my order?", "{answer}.") == [:open]
}

test "a short answer that repeats a verb has to stand alone, and goes with that verb's question" {
  email = "Do you have it in green? Is it oak?"
  expect statuses(email, "We do!") == [:answered, :open]
  expect statuses(email, "It isn't.") == [:open, :answered]
  expect statuses(email, "Not yet.") == [:open, :open]
  open = """
    Is it oak? | We do!
    Do you have it in green? | Not yet sure.
    Do you have it in green? | We do apologise.
    Do you have it in green? | We don't know.
    Do you have it in green? | We do, however, sell lids.
    """
  expect misjudged(:open, open) == []
}

test "saying where the order is answers" {
  pairs = """
    My order number is 48213. Where is it? | Your order is at the depot.
    My order number is 48213. Where is it? | Your parcel is with the courier.
    My order number is 48213. Where is it? | Order 48213 is in Leeds.
    """
  expect misjudged(:answered, pairs) == []
  expect statuses(
    "Where is my order? When will it arrive?",
    "It's at the Leeds depot and will arrive on Friday.",
  ) == [:answered, :answered]
  expect statuses("Where is my order?", "I'll ask the Leeds depot where it is.") == [:deferred]
}

test "however the order is asked after, its place answers where, and its date only when" {
  question = each(
    "Where is my order?",
    "My order number is WEB 1042. Where is it?",
    "I ordered a lamp last week. Where is it?",
    "My parcel hasn't arrived. Could you tell me where it is?",
    "Where is my lamp?",
    "Where has order WEB 1042 got to?",
  )
  order = each("Your order", "The parcel", "Order WEB 1042")
  place = each(
    "is at the depot",
    "is with Royal Mail",
    "is still in Leeds",
    "has reached our Leeds hub",
    "is out for delivery",
  )
  both = "{question} When will it arrive?"
  expect statuses(question, "{order} {place}.") == [:answered]
  expect statuses(both, "{order} {place}.") == [:answered, :open]
  expect statuses(both, "{order} {place} and will arrive on Friday.") == [:answered, :answered]
  expect statuses(both, "It {place} and will arrive on Friday.") == [:answered, :answered]
  expect statuses(both, "{order} will arrive on Friday.") == [:open, :answered]
}

test "what only sounds like the order's place doesn't say where it is" {
  reply = each(
    "Your order is in stock.",
    "Your order is in the wrong colour.",
    "Your order will be at the depot.",
    "The invoice for your order is in the post.",
    "Our shop is in Leeds.",
  )
  expect statuses("My order number is 48213. Where is it?", reply) == [:open]
  expect statuses("Where is my order? When will it arrive?", "It will arrive at your door today.")
    == [:open, :answered]
  expect statuses("Where is my lamp? Where is my chair?", "Your order is at the depot.")
    == [:open, :open]
  expect statuses("Where is my order? Where are you?", "Your order is at the depot.")
    == [:answered, :open]
}

test "the order's place doesn't say where anything else is" {
  question = each(
    "Where is my refund?",
    "Where is your shop?",
    "Where can I park?",
    "I can't find the manual. Where is it?",
    "I ordered a lamp. Where is it made?",
  )
  expect statuses(question, "Your order is at the depot.") == [:open]
  expect statuses("{question} When will it arrive?", "It's at the depot and will arrive on Friday.")
    == [:open, :answered]
}

// Each card's text, and its status.
fn cards(email: Str, reply: Str) -> List<Text> {
  Review(Email(email), reply, Corrections {}).items
    .map(item => "{item.request.text} {item.status.name}")
}

test "a subject that the body repeats has no card of its own" {
  expect cards("Subject: Please cancel my order\n\nPlease cancel my order.", "I've cancelled it.")
    == ["Please cancel my order answered"]
  question = "Could you tell me when my lamp will arrive?"
  expect cards("Subject: Delivery date?\n\n{question}", "It will arrive on Friday.")
    == ["{question} answered"]
  email = "Subject: Where is order 48213?\n\nWhere is my order?"
  reply = "Order 48231 is in Leeds."
  expect cards(email, reply) == ["Where is my order? answered"]
  expect Review(Email(email), reply, Corrections {}).wrong_numbers.map(it => it.id) == ["48231"]
}

test "a subject that asks something else keeps its card" {
  subject = "Subject: When will my order arrive?"
  expect cards("{subject}\n\nWhen will I get my refund?", "Your refund will take 5 days.")
    == ["When will my order arrive? open", "When will I get my refund? answered"]
  expect cards("{subject}\n\nSee above.", "It will arrive on Friday.")
    == ["When will my order arrive? answered"]
}

test "a time to allow for dispatch says when it ships, and one for delivery when it arrives" {
  expect statuses(
    "When will my order ship? When will it arrive?",
    "Please allow 2 days for dispatch.",
  ) == [:answered, :open]
  expect statuses(
    "When will the lamp ship? When will it arrive?",
    "Please allow 3 days for the lamp to arrive.",
  ) == [:open, :answered]
}

test "a wait goes to its own leg of the journey, whichever question names the goods" {
  (ships, arrives) = each(
    ("When will my order ship?", "When will it arrive?"),
    ("When will the lamp be dispatched?", "When will it arrive?"),
    ("When will you send it?", "When will the lamp be delivered?"),
    ("When will my lamp ship?", "When will I get my lamp?"),
  )
  opening = each("", "Your order is packed. ")
  (wait, is_for_dispatch) = each(
    ("Please allow 2 days for dispatch.", true),
    ("Please allow 2 days for us to post it.", true),
    ("Allow 2 days before it ships.", true),
    ("Dispatch takes 2 days.", true),
    ("Please allow 2 days for delivery.", false),
    ("It takes 2 days to arrive.", false),
    ("Please allow 2 days from dispatch.", false),
    ("It has been posted. Please allow 2 days.", false),
  )
  expected: List<Status> = if is_for_dispatch { [:answered, :open] } else { [:open, :answered] }
  expect statuses("{ships} {arrives}", opening + wait) == expected
  expect statuses("{arrives} {ships}", opening + wait) == expected.reversed()
}

test "a wait that could be for either leg answers neither, and one question takes any" {
  reply = each("Shipping takes 2 days.", "Please allow 2 days for dispatch and delivery.")
  expect statuses("When will my order ship? When will it arrive?", reply) == [:open, :open]
  expect statuses("When will it arrive?", each(reply, "Please allow 2 days for dispatch."))
    == [:answered]
  expect statuses(
    "When will my refund be sent? When will my order arrive?",
    "Please allow 2 days for dispatch.",
  ) == [:open, :answered]
  expect values(
    "When will the lamp ship? When will it arrive?",
    "Delivery takes 3 days. Please allow 2 days for dispatch.",
  ) == ["2 days", "3 days"]
}

test "asking where the order is doesn't take on the question before it" {
  email = "{each("When will I get my refund?", "Can you cancel the chair?")} Where is my order?"
  expect statuses(email, "Your order is at the depot.") == [:open, :answered]
  address = "Can you change my address? Where is my parcel?"
  expect statuses(address, "I've changed the size to a 12.") == [:open, :open]
  expect statuses(address, "I've changed the size to a 12. I'll find out where your parcel is.")
    == [:open, :deferred]
}

test "whatever comes before it, where the order is gets the card that it would get alone" {
  (other, answer) = each(
    ("When will I get my refund?", "It will go back to your card on Friday."),
    ("Can you cancel the chair?", "I've cancelled the chair at the warehouse."),
    ("Can you change the address on my order?", "I've changed the address to the new one."),
    ("Please send me the invoice.", "The invoice is in the post."),
    ("Is the lamp in stock?", "The lamp is in stock at our shop."),
    ("I'm still waiting for my refund.", "Your refund is on its way."),
  )
  question = each(
    "Where is my order?",
    "And where's my parcel?",
    "Could you tell me where my order is?",
    "Where has order 48213 got to?",
  )
  (reply, expected) = each(
    (answer, Status.open),
    ("Your order is at the depot.", Status.answered),
    ("{answer} Your parcel is with the courier.", Status.answered),
    ("{answer} I'll find out where your parcel is.", Status.deferred),
  )
  expect statuses("{other} {question}", reply).last() == expected
  expect statuses("{other} {question}", reply) == statuses("{other}\n\n{question}", reply)
}

test "a sentence that doesn't say where the order is doesn't answer that" {
  open = """
    Where is my order? | We're very busy at the moment.
    Where is my order? | I'm in the office tomorrow.
    Where is my order? | Our shop is in Leeds.
    Where is my order? | Your order is in progress.
    """
  expect misjudged(:open, open) == []
  answered = """
    Where is my order? | At the Leeds depot.
    Where is my order? | It's on its way.
    Where is my order? | It's with Royal Mail.
    """
  expect misjudged(:answered, answered) == []
  expect statuses("Where is my order? Where is your shop?", "Our shop is in Leeds.")
    == [:open, :answered]
}

test "it takes the order, a place and the present tense to say where the order is" {
  question = each("Where is my order?", "Where's my lamp?", "My parcel is late. Where is it?")
  (subject, is_the_order) = each(
    ("Your order", true),
    ("It", true),
    ("Our shop", false),
    ("The manager", false),
    ("Your message", false),
  )
  (verb, is_so_now) =
    each(("is", true), ("is still waiting", true), ("isn't", false), ("will be", false))
  (place, is_a_place) = each(
    ("at the depot", true),
    ("in Leeds", true),
    ("with our courier", true),
    ("in progress", false),
    ("in the queue", false),
    ("at the top of our list", false),
  )
  reply = "{each("", "> {question}\n")}{subject} {verb} {place}."
  is_answer = is_the_order and is_so_now and is_a_place
  expect statuses(question, reply) == [if is_answer { Status.answered } else { :open }]
}

test "the order's place may be told in many ways, and a place may be mentioned in many more" {
  answered = """
    Where is my order? | It was delivered on Monday to your neighbour.
    Where is my order? | It was sent on Monday and is now with DPD.
    Where is my order? | We have it at the warehouse.
    Where is my order? | I can confirm your order is in the UK.
    Where is my order? | It hasn't come because it's stuck in customs.
    Where is my order? | The lamp is at the depot.
    Where is my order? | Out for delivery today.
    I ordered a lamp. Where is it? | The lamp is in Leeds.
    My lamp is late. Where is my order? | At the Leeds depot.
    Where is my refund? | I've sent the refund to your card.
    Where is my nearest shop? | Our nearest shop is in Leeds.
    """
  expect misjudged(:answered, answered) == []
  open = """
    Where is my order? | It's very busy at the depot.
    Where is my order? | There is a strike at the depot.
    Where is my order? | Back in the office tomorrow.
    Where is my order? | At our shop, we pack by hand.
    Where is my order? | Your order should have reached the depot.
    Where is my order? | Your order is delayed at the moment.
    Where is my order? | I will leave it with your neighbour.
    Where is the lamp I ordered? | The lamp is in production.
    I ordered from your shop. Where is my order? | The shop is in Leeds.
    """
  expect misjudged(:open, open) == []
}

const both_legs = "When will my order ship? When will it arrive?"

test "a date for shipping doesn't say when it arrives, nor the other way round" {
  expect statuses(both_legs, "It ships on Monday.") == [:answered, :open]
  expect statuses(both_legs, "It will arrive on Friday.") == [:open, :answered]
  expect statuses(both_legs, "It ships on Monday. I'll check when it will arrive.")
    == [:answered, :deferred]
  expect statuses(both_legs, "It ships on Monday and will arrive on Friday.")
    == [:answered, :answered]
}

test "each leg of the journey is answered by its own date, and shows that one" {
  (ships, arrives) = each(
    ("When will my order ship?", "When will it arrive?"),
    ("When will the lamp be dispatched?", "When is it due?"),
    ("When will you send it?", "When will I get it?"),
  )
  leaving = each("it ships", "we'll post it")
  arriving = each("it will arrive", "you should have it", "delivery will be")
  (left, arrived) = each(("on Monday", "soon"), ("soon", "on Friday"), ("on Monday", "on Friday"))
  (first, second) = ("{leaving} {left}", "{arriving} {arrived}")
  joint = each(". ", " and ", ".\n\n")
  reply = each("{first}{joint}{second}.", "{second}{joint}{first}.")
  dates = [left, arrived].filter_map(it => it.strip_prefix("on ")).map(it => Text(it))
  expected = [left, arrived].map(it => if it == "soon" { Status.open } else { :answered })
  expect statuses("{ships} {arrives}", reply) == expected
  expect statuses("{arrives} {ships}", reply) == expected.reversed()
  expect values("{ships} {arrives}", reply) == dates
}

test "a date's leg is told by its own words, or by its paragraph" {
  (reply, expected) = each(
    ("It's shipping on Monday.", [Status.answered, :open]),
    ("It's due to ship on Monday.", [Status.answered, :open]),
    ("We'll send it by express delivery on Monday.", [Status.answered, :open]),
    ("It will arrive soon after it ships on Monday.", [Status.answered, :open]),
    ("It will arrive 2 days after it ships.", [Status.open, :answered]),
    ("You'll have it on Friday.", [Status.open, :answered]),
    ("It has been posted. Friday.", [Status.open, :answered]),
    ("It will arrive on Friday. Please allow 3 days.", [Status.open, :answered]),
    ("It ships on Monday. Please allow 3 days.", [Status.answered, :answered]),
    ("Monday for dispatch and Friday for delivery.", [Status.answered, :answered]),
    ("The courier is booked for Monday.", [Status.open, :open]),
    ("> When will it arrive?\nSorry for the delay. Friday.", [Status.open, :answered]),
    ("> {both_legs}\nIt ships on Monday.", [Status.answered, :open]),
  )
  expect statuses(both_legs, reply) == expected
}

test "the two legs are kept apart however they're asked about, and only if both are" {
  email = each(
    "When was it sent? When will it arrive?",
    "Can you tell me when it was sent, and when it will arrive?",
    "When will the blue lamp ship? When will the lamp arrive?",
    "When will my lamp leave the warehouse? When will it arrive in Leeds?",
  )
  expect statuses(email, "It will arrive on Friday.") == [:open, :answered]
  expect statuses("When will it arrive?", "It ships on Monday.") == [:answered]
  expect statuses("When will it ship?", "It will arrive on Friday.") == [:answered]
  two_lamps = "When will the blue lamp ship? When will the red lamp arrive?"
  expect statuses(two_lamps, "The red lamp ships on Monday.") == [:open, :answered]
  expect statuses("When will the lamp ship? When will it arrive?", "The chair ships on Monday.")
    == [:open, :open]
  expect statuses(
    "When will my order ship? When will I get the label?",
    "I'll email the label today.",
  ) == [:open, :answered]
}

test "the clerk can answer one leg with the other's date" {
  reply = "It ships on Monday."
  linked = ruled("when will it arrive #1", "it ships on monday #1", true)
  expect statuses(both_legs, reply, corrections: linked) == [:answered, :answered]
  expect statuses(both_legs, each("> When will it arrive?\n{reply}", "2. {reply}"))
    == [:open, :answered]
}

const lamp_and_postage = "Please refund the lamp and the postage."

test "an answer for one of two things doesn't answer the request" {
  pairs = """
    Please refund the lamp and the postage. | I've refunded the lamp.
    How much are the lamp and the chair? | The lamp is £40.
    When will the lamp and the chair arrive? | The lamp will arrive on Friday.
    Do you have the lamp and the chair in stock? | The lamp is in stock.
    """
  expect misjudged(:open, pairs) == []
}

test "an answer for all the things, or for none in particular, answers the request" {
  reply = each(
    "I've refunded the lamp and the postage.",
    "I've refunded both.",
    "I've refunded your order.",
    "Yes, of course.",
    "I've refunded the lamp, but we can't refund the postage.",
  )
  expect statuses(lamp_and_postage, reply) == [:answered]
  expect statuses("When will the lamp and the chair arrive?", "They will arrive on Friday.")
    == [:answered]
  expect statuses("Is the salt and pepper mill in stock?", "Yes, the mill is in stock.")
    == [:answered]
}

// Ways to ask about some things, each with a way to answer for some of them.
const list_exchanges = [
  ("Please refund _.", "I've refunded _."),
  ("Can you cancel _?", "Yes. I've cancelled _. It was cancelled today."),
  ("Could you send me _?", "I've posted _."),
  ("Do you have _ in stock?", "Yes, we have _ in stock."),
  ("Are _ dishwasher safe?", "_ will be dishwasher safe."),
  ("How much do _ cost?", "It's £40 for _."),
  ("When will _ arrive?", "_ will arrive on Friday."),
  ("Can you tell me when _ will arrive?", "I've posted _. Please allow 3 days."),
]

fn in_words(things: [Text]) -> Text {
  last = things.size - 1
  if last == 0 { things[0] } else { "{things[..last].join(", ")} and {things[last]}" }
}

test "a list is answered just when each of its things is, together or one by one" {
  (asking, telling) = list_exchanges[each(0..list_exchanges.size)]
  things: List<Text> = each(
    ["the mug", "the bowl"],
    ["the blue mug", "the red mug"],
    ["the teapot", "the teapot lid"],
    ["the mug", "the sugar bowl", "the jug"],
  )
  told = things.filter(_ => each(true, false))
  if told.is_empty() { return }
  reply =
    each(telling.replace("_", in_words(told)), told.map(it => telling.replace("_", it)).join(" "))
  expected: Status = if told == things { :answered } else { :open }
  expect statuses(asking.replace("_", in_words(things)), reply) == [expected]
}

// The first letter of each listed thing's status, for the email's one request.
fn thing_statuses(email: Str, reply: Str) -> Text {
  items = Review(Email(email), reply, Corrections {}).items
  [item] = items.filter(it => it.request.problem is none) else panic("there's one request")
  List.filled_by(item.request.listed.size, it => Text(item.status_of_thing(it).name[..1])).join("")
}

// The replies that don't leave the things as the letters before them say.
fn miscovered(email: Str, replies: Str) -> List<Text> {
  replies.lines().map(line => Text(line)).filter(line => {
    (expected, reply) = line.cut(' ')
    thing_statuses(email, reply else "") != expected
  })
}

test "each listed thing has its own answer or promise" {
  reply = "I've refunded the lamp. I'll check about the postage."
  expect thing_statuses(lamp_and_postage, reply) == "ad"
  expect statuses(lamp_and_postage, reply) == [:deferred]
  expect statuses(lamp_and_postage, "I'll check about the postage.") == [:open]
  expect thing_statuses(
    "When will the lamp and the chair arrive?",
    "The lamp will arrive on Friday. The chair will arrive soon.",
  ) == "ao"
  expect thing_statuses(
    "Can you send a returns label, a receipt and a catalogue?",
    "I've attached a returns label and a receipt.",
  ) == "aao"
  expect thing_statuses("Can you send a label and a receipt?", "I've sent both.") == "aa"
}

test "a clause that names nothing goes on about what the reply last named" {
  replies = """
    ao I've refunded the lamp. The refund for your order will take 3 days.
    ao I've refunded the lamp. Your order has been updated. The refund will take 3 days.
    ao I've refunded the lamp. I'll email you to confirm.
    ad I've refunded the lamp. I'll look into the rest.
    ad I've refunded the lamp. I'll check and get back to you.
    ad I've refunded the lamp. As for the postage, I'll check.
    dd I'll check.
    ao Yes. I've refunded the lamp.
    aa Yes. I've also refunded the postage.
    aa Yes, of course. Please keep the lamp.
    aa Sorry about the lamp. I've refunded you.
    ao Sorry about the lamp. I've refunded it.
    aa Sorry about the lamp. I've refunded it and the postage.
    """
  expect miscovered(lamp_and_postage, replies) == []
  dates = """
    ao The lamp is with the courier. They will deliver on Friday.
    aa The lamp is ready. The chair is ready. They will arrive on Friday.
    aa The lamp is ready. Both will arrive on Friday.
    aa The lamp will arrive on Friday. The other will arrive on Monday.
    oo One of them will arrive on Friday.
    """
  expect miscovered("When will the lamp and the chair arrive?", dates) == []
}

test "a thing that's only mentioned beside the answer doesn't share it" {
  replies = """
    ao I've refunded the lamp and sent you a confirmation.
    ao I've refunded the lamp because the postage was free.
    ao I've refunded the lamp on your order.
    oa I've refunded the postage on the lamp.
    oa I've refunded the lamp shade and the postage.
    aa I've refunded £4 for the postage and £40 for the lamp.
    aa I've refunded the lamp but not the postage.
    aa I've refunded your order, including the postage.
    """
  expect miscovered(lamp_and_postage, replies) == []
  dates = """
    ao The lamp will arrive on Friday and the chair soon.
    oa The lamp will arrive soon and the chair on Monday.
    ao The lamp will arrive on Friday, but not the chair.
    ao The lamp will arrive on Friday with the chair to follow.
    ao Everything except the chair will arrive on Friday.
    aa The lamp will arrive on Friday and the chair on Monday.
    aa The lamp will arrive on Friday, and so will the chair.
    aa I can confirm the lamp and the chair will arrive on Friday.
    """
  expect miscovered("When will the lamp and the chair arrive?", dates) == []
}

test "things that are alike are told apart" {
  (email, reply) = each(
    ("How much are the blue mug and the red one?", "The blue one is £4."),
    ("How much are the lamp and the other lamp?", "The lamp is £4."),
    ("Can you send an invoice and a receipt?", "I've attached the invoice."),
    ("Can I have a refund and a returns label?", "I've refunded you."),
    ("Are the rug and the chair sturdy enough?", "The rug is sturdy."),
    ("Please cancel my order and my subscription.", "I've cancelled your order."),
    ("Are you open on the 24th and the 25th?", "We're open on the 24th."),
  )
  expect thing_statuses(email, reply) == "ao"
  expect thing_statuses("Do you have the lamp and the chair in stock?", "The table is in stock.")
    == "oo"
}

test "a name that fits two of the things is for neither, unless it's plural" {
  replies = """
    oo I've refunded the lamp.
    aa I've refunded the lamps.
    """
  expect miscovered("Please refund the desk lamp and the floor lamp.", replies) == []
}

test "the clerk's own link answers for the whole list, but still needs a date to say when" {
  request = "please refund the lamp and the postage #1"
  linked = ruled(request, "i have refunded the lamp #1", true)
  expect statuses(lamp_and_postage, "I've refunded the lamp.", corrections: linked) == [:answered]
  expect statuses(
    "When will the lamp and the chair arrive?",
    "The lamp will arrive on Friday. The chair is slow.",
    corrections: ruled("when will the lamp and the chair arrive #1", "the chair is slow #1", true),
  ) == [:open]
}

const list_pieces = (
  "the|a|my|2|lamp|chair|postage|blue|one|refund|order|and|and the|, the|of|for|not|both|it|they|rest"
    + "|is|are|will|ship|arrive|Friday|£4|so|too|as well as|yes|I'll check|(|-|,|.|?|\n\n|\n1."
).split_text("|").map(it => Text(it))

test "any jumble of lists can be reviewed" (asked: List<u8>, told: List<u8>) {
  [list, reply] = [asked, told].map(
    picks => picks.map(pick => list_pieces[Int(pick) % list_pieces.size]).join(" ")
  ) else panic("there are two")
  email = Email("When will the lamp and the chair ship? Are the {list}? Please refund {list}")
  for item in Review(email, reply, Corrections {}).items {
    expect item.status == :open or not item.evidence().is_empty()
  }
}

test "one question about both shipping and arriving needs a date for each" {
  email = each(
    "When will my order ship and arrive?",
    "When will it be dispatched and delivered?",
    "What are the shipping date and the delivery date?",
  )
  (reply, expected) = each(
    ("It ships on Monday.", Status.open),
    ("It will arrive on Friday.", Status.open),
    ("Shipping takes 2 days.", Status.open),
    ("It ships on Monday. I'll check when it will arrive.", Status.deferred),
    ("It ships on Monday. Please allow 3 days.", Status.answered),
    ("It ships on Monday and will arrive on Friday.", Status.answered),
  )
  expect statuses(email, reply) == [expected]
  expect statuses("How long does it take to ship and arrive?", "5 days.") == [:answered]
}

test "a subject's list isn't lost to a body that only points at it" {
  email = "Subject: Please refund the lamp and the chair\n\nPlease refund them."
  expect statuses(email, "I've refunded the lamp.").first() == Status.open
}

test "a promise to check defers, whatever is said between the will and the check" {
  pairs = """
    When will it arrive? | I will definitely check the delivery tomorrow.
    When will it arrive? | The delivery will be investigated tomorrow.
    When will it arrive? | I'm in tomorrow, so I'll check the delivery.
    When will my order arrive? | We'll book your delivery by phone tomorrow.
    Is it in stock? | Sam will look into the stock.
    Is it in stock? | I'll do a stock check.
    Is it in stock? | Bear with me while I check it is in stock.
    """
  expect misjudged(:deferred, pairs) == []
}

test "whoever is to check, and however that's put, its date answers nothing" {
  who = each("I'll", "We will", "Sam will", "The warehouse is going to")
  manner = each("", "definitely", "gladly", "of course", "quickly just", "have someone")
  check = each(
    "check the delivery",
    "re-check the delivery",
    "look into the delivery",
    "look at the delivery",
    "do a quick check on the delivery",
    "make enquiries about the delivery",
    "get the delivery checked",
  )
  expect statuses("When will it arrive?", "{who} {manner} {check} tomorrow.") == [:deferred]
}

test "a check that's promised with no will defers, and one that isn't promised doesn't" {
  deferred = """
    Is it in stock? | The stock is being checked.
    Is it in stock? | Just need to check it is in stock.
    Is it in stock? | Give me a day to check if it is in stock.
    Is it in stock? | Ill check if it is in stock.
    When will it arrive? | The delivery date is to be confirmed on Monday.
    """
  expect misjudged(:deferred, deferred) == []
  answered = """
    Is it in stock? | I've checked, and it is in stock.
    Can I have a refund? | I'll refund you by check.
    Can you send a replacement? | I'll send a replacement check shirt.
    How do I track it? | You should check the link in your email.
    When will it arrive? | It has been checked and will arrive on Friday.
    Can you post it? | It will be checked and posted.
    Will you have shirts? | We will have the checked shirts.
    How do I care for it? | It should be looked after, so just wipe it.
    """
  expect misjudged(:answered, answered) == []
  expect statuses("Is it in stock?", "I haven't checked the stock yet.") == [:open]
}

test "a promise to check one thing doesn't hide a question about another" {
  expect statuses(both_legs, "I'll check when it will arrive.") == [:open, :deferred]
  expect statuses("When will it arrive? How much is postage?", "I'll check about the postage.")
    == [:open, :deferred]
  expect statuses("When will it arrive? Is it oak?", "I'll check the price.") == [:open, :open]
  expect statuses("When will it ship and arrive?", "I'll check when it will ship.") == [:open]
}

const checks = [
  ("When will it arrive?", "I'll check when it will arrive."),
  ("When will it ship?", "I'll find out when it ships."),
  ("How much is the vase?", "I'll check the price."),
  ("Is it under warranty?", "I'll check the warranty."),
  ("Can you gift wrap it?", "I'll check if we can wrap it."),
  ("When will I get my refund?", "I'll chase your refund."),
]

test "a promise defers the question that it's about, and no other, even if that's the only one" {
  (about, other) = (each(0..checks.size), each(0..checks.size))
  if about == other { return }
  (question, promise) = checks[about]
  expect statuses("{question} {checks[other].0}", promise) == [:deferred, :open]
  expect statuses("{checks[other].0} {question}", promise) == [:open, :deferred]
  expect statuses("{question} {checks[other].0}", "{promise} {checks[other].1}")
    == [:deferred, :deferred]

  // With only one question about when, "when it will arrive" and "when it ships" are about that.
  is_the_only_when = promise.contains("when it") and checks[other].0.starts_with("When")
  expect statuses(checks[other].0, promise)
    == [if is_the_only_when { Status.deferred } else { :open }]
}

test "a promise may be for two questions, or be in other words than its question" {
  reply = each("I'll check when it will ship and arrive.", "I'll ask the courier.")
  expect statuses(both_legs, reply) == [:deferred, :deferred]
  expect statuses("When will it ship and arrive?", reply) == [:deferred]
  expect statuses("Is it oak? When will it arrive?", "I'll check the tracking.")
    == [:open, :deferred]
  pairs = """
    When will it arrive? | I'll check the stock.
    When will it arrive? | I'll check the date and the price.
    Is delivery free? | I'll check the delivery cost.
    Can I cancel? | I'll check if it has shipped.
    Why was I charged twice? | I'll check your invoice.
    """
  expect misjudged(:deferred, pairs) == []
}

test "a question about when needs a date, even if it doesn't open with that word" {
  pairs = """
    Does anyone know when it ships? | It ships soon.
    Can you see when it will arrive? | It will arrive soon.
    Can you give me an update on the delivery date? | It will be delivered soon.
    How long is the wait for the table? | The table is 2m.
    """
  expect misjudged(:open, pairs) == []
}

test "a date that's denied or doubted doesn't say when" {
  pairs = """
    When will my order arrive? | Delivery on Friday isn't possible.
    When will my order arrive? | We are unable to deliver on Friday.
    When will my order arrive? | It will no longer arrive on Friday.
    When will my order arrive? | It's unlikely to arrive by Friday.
    """
  expect misjudged(:open, pairs) == []
}

test "however a date is denied, it's no answer, and it hides no date that's given" {
  date = each("Friday", "12 January", "the 3rd")
  denial = each(
    "It won't arrive on {date}",
    "It will no longer arrive on {date}",
    "We are unable to deliver on {date}",
    "It's unlikely to arrive by {date}",
    "I doubt it will arrive by {date}",
    "It's impossible to deliver by {date}",
    "There is no delivery on {date}",
    "Delivery on {date} isn't possible",
    "Delivery by {date} is unlikely",
    "{date} delivery is no longer available",
    "Delivery on {date} has been cancelled",
    "If it arrives on {date}, great",
  )
  email = "When will my order arrive?"
  expect statuses(email, "{denial}.") == [:open]
  expect values(email, "{denial}, but it will arrive on Monday.") == ["Monday"]
  expect values(email, "It will arrive on Monday. {denial}.") == ["Monday"]
}

test "a denial of something else leaves the date alone" {
  pairs = """
    When will it arrive? | No problem it will arrive on Friday.
    When will it arrive? | It will arrive no later than Friday.
    When will it arrive? | We are unable to deliver until Friday.
    When will it arrive? | Delivery on Friday is not a problem.
    When will it arrive? | It will no doubt arrive on Friday.
    When will it arrive? | With no delivery charge it arrives on Friday.
    When will it arrive? | If you order today it will arrive on Friday.
    When will it arrive? | If all goes well it will arrive on Friday.
    When will it arrive? | If you like we can deliver on Friday.
    How long does delivery take? | Delivery takes no longer than 3 days.
    """
  expect misjudged(:answered, pairs) == []
}

test "the day or the price of doing it to something else doesn't answer" {
  pairs = """
    When will you refund the lamp? | I'll refund the chair on Friday.
    When will you ship the lamp? | I'll ship the chair on Friday.
    How much is it to repair the lamp? | It's £20 to repair the chair.
    """
  expect misjudged(:open, pairs) == []
}

test "whatever the job, its day or its price answers only for the thing that it's done to" {
  (job, done) = jobs[each(0..jobs.size)]
  (email, reply) = each(
    ("When will you {job} the lamp?", "I'll {job} _ on Friday."),
    ("When can you {job} my lamp?", "We can {job} _ in 3 days."),
    ("When will you {job} the lamp?", "> When will you {job} the lamp?\nI'll {job} _ on Friday."),
    ("How much would it cost if you could {job} the lamp?", "We can {job} _ for £20."),
  )
  for thing in ["the lamp", "it", "your order", "the chair and the lamp"] {
    expect statuses(email, reply.replace("_", thing)) == [:answered]
  }

  expect statuses(email, reply.replace("_", "the chair")) == [:open]
  expect statuses(email, "I've {done} the chair. That takes 3 days and costs £5.") == [:open]
}

test "answering the first of two requests in a sentence doesn't answer the second" {
  expect statuses("Can you wrap it and deliver it on Friday?", "We can wrap it.")
    == [:answered, :open]
  expect statuses("I'd like to return it and get a refund.", "You can return it.")
    == [:answered, :open]
  expect statuses("What's the price and the delivery date?", "It will be delivered on Friday.")
    == [:open, :answered]
}

test "half an answer doesn't answer for a list with one the, or for a they" {
  pairs = """
    Please refund the lamp and postage. | I've refunded the lamp.
    When will the lamp and chair arrive? | The lamp will arrive on Friday.
    I ordered a lamp and a chair. When will they arrive? | The lamp will arrive on Friday.
    """
  expect misjudged(:open, pairs) == []
}

test "however two things are listed, it takes an answer for both" {
  (question, answer) = each(
    ("When will _ arrive?", "_ will arrive on Friday."),
    ("Please cancel _.", "I've cancelled _."),
    ("Can you gift wrap _?", "We can wrap _."),
  )
  pronoun = if question.starts_with("When") { "they" } else { "them" }
  email = each(
    question.replace("_", "the lamp and the chair"),
    question.replace("_", "my lamp and chair"),
    "I ordered a lamp and a chair. {question.replace("_", pronoun)}",
    "We bought the lamp and chair, so {question.replace("_", pronoun)}",
  )
  expect statuses(email, answer.replace("_", each("the lamp", "the chair"))) == [:open]
  expect statuses(email, answer.replace("_", "the lamp and the chair")) == [:answered]
  expect statuses(email, answer.replace("_", pronoun)) == [:answered]
}

test "a they that isn't the things before it lists nothing" {
  pairs = """
    I rang the courier and the depot. When will they deliver? | They will deliver on Friday.
    I ordered a lamp and two chairs. When will the chairs arrive? | The chairs will arrive on Friday.
    I ordered a lamp and a chair. When will it arrive? | The lamp will arrive on Friday.
    """
  expect misjudged(:answered, pairs) == []
}

test "an it that means the shop doesn't say where the order is" {
  expect statuses("Where is my order?", "Our shop is shut. It's in Leeds.") == [:open]
}

test "an it is the order, unless the reply has just turned to the shop" {
  (before, is_the_shop) = each(
    ("Our shop is shut.", true),
    ("The showroom is open again,", true),
    ("Our new store opened today, and", true),
    ("Our shop is shut.\n\n", false),
    ("Our shop has your order.", false),
    ("Our workshop has finished it.", false),
    ("Sorry for the wait.", false),
  )
  (place, is_in_the_post) =
    each(("in Leeds", false), ("near the station", false), ("with the courier", true))
  is_answer = is_in_the_post or not is_the_shop
  expect statuses("Where is my order?", "{before} It's {place}.")
    == [if is_answer { Status.answered } else { :open }]
}

test "the day that another thing is delivered doesn't say when this one arrives" {
  expect statuses("When will the lamp arrive?", "We will deliver the chair on Friday.") == [:open]
}

test "wherever the goods are named, their date answers only for them" {
  reply = each(
    "The _ will arrive on Friday.",
    "We will deliver the _ on Friday.",
    "I'll post your _ tomorrow.",
    "We're shipping the _ on Monday.",
    "The courier delivers your _ on Friday.",
  )
  email = each("When will the lamp arrive?", "When is my lamp due?")
  expect statuses(email, reply.replace("_", each("lamp", "order", "parcel"))) == [:answered]
  expect statuses(email, reply.replace("_", "chair")) == [:open]
  expect statuses("When will my order arrive?", reply.replace("_", "chair")) == [:answered]
}

expect statuses("When will it get to Leeds?", "We will deliver the chair on Friday.")
  == statuses("When will it get to Leeds?", "We will deliver it on Friday.")

test "a request that follows a greeting with no comma gets a card" {
  expect cards("Hi Sam can you cancel my order", "") == ["can you cancel my order open"]
  expect statuses("Good morning could you tell me when my lamp will arrive", "") == [:open]
  expect statuses(
    "hi sam when will my order arrive and can i change the address",
    "It will arrive on Friday.",
  ) == [:answered, :open]
  expect statuses("Hi Sam hope you are well", "").is_empty()
}

const order_and_refund = "When will my order arrive? When will I get my refund?"

test "a promise to check when the refund will arrive doesn't defer when the order will" {
  expect statuses(order_and_refund, "I'll check when the refund will arrive.") == [:open, :deferred]
}

test "whatever is on its way, a promise about it defers its own question and no other" {
  names: List<Text> = ["order", "refund", "invoice", "replacement"]
  things = each(names, ["lamp", "chair", "refund"])
  (about, other) = (things[each(0..things.size)], things[each(0..things.size)])
  if about == other { return }
  asking = each("When will my _ arrive?", "When will I get my _?")
  promise = each(
    "I'll check when the _ will arrive.",
    "I'll ask Sam whether your _ has been sent.",
    "I'll find out when you will receive your _.",
    "I'll check the arrival date of your _.",
  ).replace("_", about)
  (question, second) = (asking.replace("_", about), asking.replace("_", other))
  expect statuses("{question} {second}", promise) == [:deferred, :open]
  expect statuses("{second} {question}", promise) == [:open, :deferred]
  expect statuses("{question} {second}", "I'll check when the {about} and the {other} will arrive.")
    == [:deferred, :deferred]
}

test "a promise about the post goes to the question about the post" {
  other = each("When will my refund arrive?", "Can you engrave the ring?")
  question = each("When will my order arrive?", "When will I get my ring?")
  promise = each("I'll ask the courier.", "I'll check the delivery date.")
  expect statuses("{other} {question}", promise) == [:open, :deferred]
}

test "a promise about something's journey defers only what's asked about that" {
  expect statuses(
    "When will my order arrive? Can you engrave the ring?",
    "I'll check when the ring will arrive.",
  ) == [:deferred, :open]
  open = """
    When will it arrive? | I'll check when the refund will arrive.
    When will my lamp arrive? | I'll check when the refund for the lamp will arrive.
    When will my lamp arrive? | I'll chase the refund and see when it will arrive.
    When will my lamp arrive? | I'll check when the chair will arrive.
    """
  expect misjudged(:open, open) == []
  deferred = """
    When will it arrive? | I'll check when the replacement will arrive.
    When will it arrive? | I'll check when it will arrive and chase the refund.
    When will my lamp arrive? | I'll check on the lamp and when the refund will arrive.
    When will my lamp arrive? | I'll check when the driver will arrive.
    When will my lamp arrive? | I'll check when the new stock will arrive.
    When will my refund arrive? | I'll check when it will arrive.
    """
  expect misjudged(:deferred, deferred) == []
}

test "a promise to ring the courier doesn't defer a question about a ring" {
  email = "When will my order arrive? Can you engrave the ring?"
  expect statuses(email, "I'll ring the courier tomorrow.") == [:deferred, :open]
}

test "how and when a promise will be kept defers no request that shares the word" {
  (promise, other) = each(
    ("I'll ring _", "Can you engrave the ring?"),
    ("I'll give _ a ring", "Can you engrave the ring?"),
    ("I'll check with _ and ring you", "Can you engrave the ring?"),
    ("I'll ring _", "Can you ring the bank?"),
    ("I'll ring _", "Can you ring me?"),
    ("I'll phone _", "Do you sell phone cases?"),
    ("I'll email _", "Can you change my email?"),
    ("I'll send a message to _", "Can you add a message?"),
    ("I'll drop _ a line", "Can you add a line to the card?"),
    ("I'll ask _ on Friday", "Are you open on Friday?"),
    ("I'll ask _ about the delivery tomorrow", "Can I visit tomorrow?"),
  )
  reply = "{promise.replace("_", each("the courier", "the depot"))}."
  expect statuses("When will my order arrive? {other}", reply) == [:deferred, :open]
  expect statuses("{other} When will my order arrive?", reply) == [:open, :deferred]
}

test "the same word still counts if it's what the promise is about" {
  (other, reply) = each(
    ("Can you engrave the ring?", "I'll ring the workshop about the ring."),
    ("Can you ring the bank and find out?", "I'll ring them."),
    ("Are you open on Friday?", "I'll check about Friday."),
    ("Are you open on Friday?", "I'll check if Friday is all right."),
  )
  expect statuses("When will my order arrive? {other}", reply) == [:open, :deferred]
}

const weekend = "Are you open on Saturday and Sunday?"

test "an answer for one of two days doesn't answer for both" {
  expect thing_statuses(weekend, "We are open on Saturday.") == "ao"
  expect statuses(weekend, "We are open on Saturday.") == [:open]
  reply = each("Yes.", "We are open on Saturday but not Sunday.", "We are open every day.")
  expect statuses(weekend, reply) == [:answered]
}

test "a list with no the is answered just when each of its names is" {
  (asking, telling, first, second, third) = each(
    ("Are you open on _?", "We are open on _.", "Friday", "Saturday", "Sunday"),
    ("Is the shop open _?", "The shop is open _.", "Mondays", "Tuesdays", "bank holidays"),
    ("Do you ship to _?", "Yes, we ship to _.", "Italy", "New Zealand", "Spain"),
    ("How much is postage to _?", "Postage to _ is £4.", "Italy", "France", "Spain"),
    ("Do you sell _?", "We sell _.", "lids", "handles", "hooks"),
  )
  names: List<Text> = each([first, third], [first, second, third])
  told = names.filter(_ => each(true, false))
  if told.is_empty() { return }
  reply =
    each(telling.replace("_", in_words(told)), told.map(it => telling.replace("_", it)).join(" "))
  expect thing_statuses(asking.replace("_", in_words(names)), reply)
    == names.map(it => if told.has(it) { "a" } else { "o" }).join("")
}

test "a day is answered for by its short name, a range or a word for them all" {
  replies = """
    ao We are open on Sat.
    ao Yes, on Saturday.
    ao We are open Monday to Saturday.
    ad We are open on Saturday. I'll check about Sunday.
    aa We are open Friday to Sunday.
    aa We are open Saturday/Sunday.
    aa We are open at weekends.
    aa The shop is open every day except Sunday.
    aa We are open on Saturday from 9am to 5pm, and on Sunday from 10am.
    """
  expect miscovered(weekend, replies) == []
}

test "colours stay one thing, and so does what only has an and in it" {
  email = each(
    "Do you have it in black and white?",
    "Do you have it in Black and White?",
    "Do you sell salt and pepper mills?",
    "Can you deliver between Monday and Friday?",
    "Can I come on Saturday and browse?",
    "How do I wash and dry it?",
    "Can you deliver on Friday, Sam and Jo are away",
  )
  expect thing_statuses(email, "") == ""
}

const two_qualities = "Is it waterproof and dishwasher safe?"

test "an answer for one of two qualities doesn't answer for both" {
  expect thing_statuses(two_qualities, "It is waterproof.") == "ao"
  expect statuses(two_qualities, "It is waterproof.") == [:open]
}

test "a list of qualities is answered just when each of them is" {
  (asking, telling) = each(
    ("Is it _?", "It is _."),
    ("Is the travel mug _?", "Yes, the travel mug is _."),
    ("Are they _?", "They are not _."),
    ("Can you tell me if the mug is _?", "It is _."),
  )
  qualities: List<Text> = each(
    ["waterproof", "dishwasher safe"],
    ["oven safe", "microwave safe"],
    ["in stock", "black and white"],
    ["vegan", "organic", "gluten free"],
  )
  told = qualities.filter(_ => each(true, false))
  if told.is_empty() { return }
  reply =
    each(telling.replace("_", in_words(told)), told.map(it => telling.replace("_", it)).join(" "))
  expect thing_statuses(asking.replace("_", in_words(qualities)), reply)
    == qualities.map(it => if told.has(it) { "a" } else { "o" }).join("")
}

test "a quality is answered for by its own word, or by a yes or no for them all" {
  replies = """
    aa Yes, it is.
    aa It is waterproof but not dishwasher safe.
    aa It's neither waterproof nor dishwasher safe.
    aa It is waterproof and can go in the dishwasher.
    ao Yes. It is waterproof.
    ao It is waterproof and safe for children.
    ad It is waterproof. I'll check if it's dishwasher safe.
    oo It is very safe.
    """
  expect miscovered(two_qualities, replies) == []
}

test "colours, a set phrase and a reason are no list of qualities" {
  email = each(
    "Is it black and white?",
    "Is the rug red, white and blue?",
    "Is it light blue and dark green?",
    "Is it turquoise and white?",
    "Do you have it in mustard and charcoal?",
    "Is it nice and soft?",
    "Is the large salt and pepper mill in stock?",
    "Is it possible to cancel and get a refund?",
    "Can I return it, it's old and broken?",
    "Can I return the lamp, the shade is cracked and dirty?",
  )
  expect thing_statuses(email, "") == ""
}

const width_and_height = "What are the width and the height?"

test "the width doesn't answer for the height too" {
  expect thing_statuses(width_and_height, "It is 80 cm wide.") == "ao"
  expect statuses(width_and_height, "It is 80 cm wide.") == [:open]
  reply = each("It is 80 cm wide and 120 cm high.", "It is 80 x 120 cm.")
  expect statuses(width_and_height, reply) == [:answered]
}

test "a list of measurements is answered just when each has its own figure" {
  all = [("width", "wide"), ("height", "tall"), ("depth", "deep")]
  asked = all[..each(2, 3)].list()
  (nouns, adjectives) = (asked.map(it => "the {it.0}"), asked.map(it => Text(it.1)))
  email = each(
    "What are {in_words(nouns)}?",
    "What are {in_words(nouns)} of the shelf?",
    "How {in_words(adjectives)} is it?",
  )
  told = all.list().filter(_ => each(true, false))
  if told.is_empty() { return }
  reply = each(
    "It is {in_words(told.map(it => "80 cm {it.1}"))}.",
    told.map(it => "It is 80 cm {it.1}.").join(" "),
  )
  expect thing_statuses(email, reply)
    == asked.map(it => if told.has(it) { "a" } else { "o" }).join("")
}

test "figures with no names answer only if there's one for each measurement" {
  replies = """
    aa It is 80cm by 120cm.
    aa It is 80 cm square.
    aa The width and the height are 80 cm.
    aa The width and height are 80 cm and 120 cm.
    oo It is 80 cm.
    oo It is 80 cm (31 inches).
    ao It is 80 cm wide and quite high.
    ao It is 80 cm wide (height unknown).
    ad It is 80 cm wide. I'll check the height.
    dd I'll check.
    """
  expect miscovered(width_and_height, replies) == []
  three = "What are the width, the height and the depth of the shelf?"
  expect thing_statuses(three, "The shelf is 80 x 120 cm.") == "ooo"
  expect thing_statuses(three, "The shelf is 80 x 120 x 40 cm.") == "aaa"
  expect thing_statuses("What are the size and the weight?", "It is 80 x 120 cm.") == "ao"
}

const wrap_and_deliver = "Can you wrap it and deliver it on Friday?"

test "a bare yes or no answers both requests of one sentence" {
  expect statuses(wrap_and_deliver, each("Yes, of course.", "No, sorry.")) == [:answered, :answered]
  expect statuses(wrap_and_deliver, "Yes, we can wrap it.") == [:answered, :open]
  expect statuses("Please cancel my order and refund me.", "That's all done.")
    == [:answered, :answered]
  expect statuses("Can you wrap it? Can you add a card?", "Yes.") == [:open, :open]
}

test "a bare yes or no answers all of one sentence, just if it could go with nothing else" {
  sentence = each(
    wrap_and_deliver,
    "Please cancel my order and refund me.",
    "I'd like to return it and get a refund.",
  )
  verdict = each("Yes.", "Hi Jo, yes, we can.", "Sorry, we can't.", "No problem at all!", "Done.")
  both: List<Status> = [:answered, :answered]
  expect statuses(sentence, verdict) == both
  expect statuses("{sentence} How much is the vase?", verdict) == both + [:open]
  expect statuses("{sentence} How much is the vase?", "{verdict} The vase is £4.")
    == both + [:answered]
  expect statuses("{sentence} Is it oak?", "It is oak.\n\n{verdict}") == both + [:answered]
  expect statuses("{sentence} Is it oak?", "> {sentence}\n{verdict}") == both + [:open]
  if not verdict.contains("can") {
    expect statuses("{sentence} Is it oak?", verdict) == [:open, :open, :open]
  }
}

test "a yes that's qualified, or is about something else, doesn't answer the whole sentence" {
  reply = each(
    "Yes to the first.",
    "Yes, but only one.",
    "Yes and no.",
    "Yes. I'll check.",
    "The vase is £4. No problem.",
  )
  expect not statuses("{wrap_and_deliver} How much is the vase?", reply)[..2].has(:answered)
  expect statuses("Can you cancel the lamp and refund the chair?", "Yes. I've cancelled the rug.")
    == [:open, :open]
  expect statuses("Is it oak and can you wrap it?", "Yes, we can.") == [:open, :answered]
  expect statuses("Can you wrap it, and how much is that?", "Yes.") == [:answered, :open]
}

test "answering two of three jobs in a sentence doesn't answer the third" {
  email = "Can you wrap it, add a card and deliver it on Friday?"
  expect statuses(email, "We can wrap it. We can add a card.") == [:answered, :answered, :open]
  expect statuses(email, "Yes.") == [:answered, :answered, :answered]
}

test "a both answers two requests" {
  reply = each("I've cancelled both.", "Yes to both.")
  expect statuses("Can you cancel the lamp? Can you cancel the chair?", reply)
    == [:answered, :answered]
  email = "Can you wrap it? Can you add a card?"
  expect statuses(email, "Yes to both.") == [:answered, :answered]
  expect statuses("{email} Is it oak?", "Yes to both.") == [:open, :open, :open]
}

test "a both answers just when there are two requests that it could be for" {
  (asking, reply) = each(
    ("Can you cancel the _?", "I've cancelled both."),
    ("Please cancel the _.", "Yes. Both have been cancelled."),
    ("Can you cancel the _?", "Neither can be cancelled."),
    ("Can you wrap the _?", "No to both, sorry."),
    ("Can you wrap the _?", "We can do both."),
    ("Is the _ in stock?", "We have both in stock."),
    ("When will the _ arrive?", "Both will arrive on Friday."),
    ("How much is the _?", "Both are £40."),
  )
  [lamp, chair, rug] =
    ["lamp", "chair", "rug"].map(it => asking.replace("_", it)) else panic("there are three")
  expect statuses("{lamp} {chair}", reply) == [:answered, :answered]
  expect statuses("{lamp} Where is your shop? {chair}", reply) == [:answered, :open, :answered]
  expect statuses("{lamp} {chair} {rug}", reply) == [:open, :open, :open]
}

test "a both that's about something else doesn't answer a second request" {
  (email, reply) = each(
    ("Is the lamp in stock? Is the chair in stock?", "It's in stock in both colours."),
    ("Is the lamp in stock? Is the chair in stock?", "Both lamps are in stock."),
    ("Can you cancel the lamp? Can you cancel the chair?", "We can't cancel both."),
    ("Can you cancel the lamp? Can you refund the chair?", "I've cancelled both."),
    ("Can you send a receipt and a label? Is it oak?", "Yes to both."),
  )
  expect statuses(email, reply)[1] == :open
}

test "a both passes over a third request that's answered already, or isn't quoted" {
  pair = "Can you wrap it? Can you add a card?"
  expect statuses("Is it oak? {pair}", "It is oak. Yes to both.")
    == [:answered, :answered, :answered]
  expect statuses("Is it oak? {pair}", "> {pair}\nYes to both.") == [:open, :answered, :answered]
}

test "attaching both answers a request to send two papers" {
  email = "Can you send me a receipt and a returns label?"
  expect thing_statuses(email, "Both are attached.") == "aa"
  expect statuses(email, "Both are attached.") == [:answered]
}

test "however papers are asked for, attaching both answers for two and not for three" {
  asking = each("Can you send me _?", "Please email me _.", "Could I have _?", "I need _.")
  reply = each("Both are attached.", "I've attached both.", "They are both enclosed.")
  papers: List<Text> = ["a receipt", "a returns label", "a catalogue"]
  expect statuses(asking.replace("_", in_words(papers[..2])), reply) == [:answered]
  expect statuses(papers[..2].map(it => asking.replace("_", it)).join(" "), reply)
    == [:answered, :answered]
  expect thing_statuses(asking.replace("_", in_words(papers)), reply) == "ooo"
  expect statuses("Is it oak? {asking.replace("_", in_words(papers[..2]))}", reply)
    == [:open, :answered]
}

test "a both is for two of three things only once those two are named" {
  replies = """
    ooo I've refunded both.
    aao I'm sorry about the lamp and the chair. I've refunded both.
    aaa I've refunded them all.
    """
  expect miscovered("Please refund the lamp, the chair and the rug.", replies) == []
}

test "a thing that's included in the answer is answered" {
  reply = "I've refunded the lamp, including the postage."
  expect statuses(lamp_and_postage, reply) == [:answered]
}

test "however a second thing is included, it shares the answer, and a comma changes nothing" {
  (email, answer) = each(
    ("Please refund the lamp and the chair.", "I've refunded the lamp"),
    ("Please refund the lamp and the chair.", "The lamp has been refunded in full"),
    ("When will the lamp and the chair arrive?", "The lamp will arrive on Friday"),
  )
  joint = each("including", "inclusive of", "which includes", "together with", "as well as")
  pause = each(" ", ", ", " - ")
  expect thing_statuses(email, "{answer}{pause}{joint} the chair.") == "aa"
  expect thing_statuses(email, "{answer}{pause}{joint} the shade.") == "ao"
}

expect thing_statuses(
  "How much are the lamp and the postage?",
  "The lamp is £40, not including the postage.",
) == "ao"

test "going out today says when it ships" {
  reply = "It's going out today, so it should be with you on Friday."
  expect statuses(both_legs, reply) == [:answered, :answered]
  expect values(both_legs, reply) == ["today", "Friday"]
}

test "each word for leaving says when it ships and not when it arrives, in any tense" {
  (plain, present, going) = each(
    ("go out", "goes out", "going out"),
    ("leave us", "leaves us", "leaving us"),
    ("go in the post", "goes in the post", "going in the post"),
    ("ship", "ships", "shipping"),
  )
  leaving = each("It will {plain}", "It {present}", "It's {going}", "Your order will be {going}")
  expect statuses(both_legs, "{leaving} today.") == [:answered, :open]
  expect values(both_legs, "{leaving} today, so it should be with you on Friday.")
    == ["today", "Friday"]
}

test "not all that goes out is shipped" {
  reply = each("I'm going out today.", "It's going out of stock today.")
  expect statuses(both_legs, reply) == [:open, :open]
  expect statuses(both_legs, "It's going out for delivery today.") == [:open, :answered]
}

test "the day that it was shipped answers when it will ship" {
  reply = "It was shipped yesterday and will arrive on Friday."
  expect statuses(both_legs, reply) == [:answered, :answered]
  expect values(both_legs, reply) == ["yesterday", "Friday"]
  expect statuses(both_legs, "It was shipped yesterday.") == [:answered, :open]
  expect statuses(both_legs, "It should have shipped yesterday.") == [:open, :open]
  expect statuses("When will my order ship?", "It was shipped yesterday.") == [:answered]
  expect statuses("When will my order arrive?", "It was shipped yesterday.") == [:open]
}

test "the day that it really was shipped says when it ships, and never when it arrives" {
  shipped = each(
    "It was shipped _",
    "Your order was dispatched _",
    "We posted it _",
    "It went out _",
    "It left our warehouse _",
    "I'm pleased to say that it was sent _ by courier",
    "It was due last month and was shipped _",
  )
  reply = shipped.replace("_", each("yesterday", "on 3 January", "this morning", "2 days ago"))
  arrives = each("When will it arrive?", "When will I get it?")
  expect statuses("When will my order ship?", "{reply}.") == [:answered]
  expect statuses("When will you send it? {arrives}", "{reply}.") == [:answered, :open]
  expect statuses(arrives, each("{reply}.", "> {arrives}\n{reply}.")) == [:open]
  expect thing_statuses("When will it ship and arrive?", "{reply}.") == "ao"
  expect thing_statuses("When will it ship and arrive?", "{reply} and will arrive on Friday.")
    == "aa"
}

test "no other day that's gone by says when it ships" {
  reply = each(
    "It should have been packed and shipped yesterday.",
    "It was due to be shipped yesterday.",
    "It was to have shipped yesterday.",
    "We tried to get it shipped yesterday.",
    "It wasn't shipped yesterday.",
    "Nothing was shipped yesterday.",
    "I think it was shipped yesterday.",
    "We've shipped your order of 3 January.",
    "It was ordered on Monday and has been shipped.",
    "It was shipped 2 days late.",
    "It was packed yesterday.",
    "It was shipped and arrived yesterday.",
    "I sent you an email yesterday.",
    "You posted it on Monday.",
    "I went out yesterday.",
    "We shipped the chair yesterday.",
    "The chair was shipped yesterday.",
  )
  expect statuses("When will my lamp ship?", reply) == [:open]
  expect statuses("When will my lamp ship? When will it arrive?", reply) == [:open, :open]
}

expect statuses("When will the replacement ship?", "Your order was shipped on Monday.") == [:open]

const lamp_and_refund = "When will my lamp arrive? When will I get my refund?"

test "two waits in one clause each answer their own question" {
  reply = "Please allow 2 days for the lamp and 5 days for the refund."
  expect statuses(lamp_and_refund, reply) == [:answered, :answered]
  expect values(lamp_and_refund, reply) == ["2 days", "5 days"]
}

test "however two waits share a verb, each goes to its own question and shows there" {
  (email, first, second) = each(
    (lamp_and_refund, "for the lamp", "for the refund"),
    (lamp_and_refund, "for delivery", "for the refund to clear"),
    (both_legs, "for dispatch", "for delivery"),
    ("When will the lamp arrive? When will the chair arrive?", "for the lamp", "for the chair"),
  )
  (opening, joint) = (each("Please allow", "It takes"), each(" and ", ", ", ", and "))
  span = each("5 days", "a week", "3-5 working days")
  (one, other) = ("2 days {first}", "{span} {second}")
  expect statuses(email, "{opening} {one}{joint}{other}.") == [:answered, :answered]
  expect values(email, "{opening} {one}{joint}{other}.") == ["2 days", span]
  expect statuses(email, "{opening} {other}{joint}{one}.") == [:answered, :answered]
  expect values(email, "{opening} {other}{joint}{one}.")[0] == "2 days"
}

test "a second wait answers only if it has a time, and is for what was asked" {
  (reply, expected) = each(
    ("The lamp takes 2 days and the refund 5 days.", ["2 days", "5 days"].list()),
    (
      "Allow 2 days for the lamp and between 3 and 5 days for the refund.",
      ["2 days", "3 and 5 days"],
    ),
    ("Allow 2 days for the lamp, and up to 5 days for the refund.", ["2 days", "5 days"]),
    ("Allow 2 days for the lamp and 5 for the refund.", ["2 days"]),
    ("Allow 2 days for the lamp and 5 days for the chair.", ["2 days"]),
    ("Allow 2 days for the lamp and 5 days for us to email you about the refund.", ["2 days"]),
    ("Allow 2 days for the lamp and 5 days for us to look into the refund.", []),
  )
  expect values(lamp_and_refund, reply) == expected.map(it => Text(it))
}

test "a day answers when, even if the hour is to be confirmed" {
  reply = "It will arrive on Friday (time tbc)."
  expect statuses("When will my order arrive?", reply) == [:answered]
  expect values("When will my order arrive?", reply) == ["Friday"]
}

test "putting off the hour changes no card, unless it's the hour that was asked for" {
  aside = each(
    " (time tbc)",
    ", exact timing TBC",
    " - delivery slot to be confirmed by the courier",
    " (I'll confirm the time tomorrow)",
    ". Exact timing tbc",
  )
  email = each(
    "When will my order arrive? When will I get my refund? How much is postage?",
    "When will the lamp and the chair arrive?",
    both_legs,
  )
  reply =
    each("It will arrive on Friday_.", "The lamp will arrive on 12 January_, and postage is £4.")
  if aside.starts_with(".") and reply.contains("postage") { return }
  expect statuses(email, reply.replace("_", aside)) == statuses(email, reply.replace("_", ""))
  expect statuses("What time will it arrive?", "It will arrive on Friday{aside}.") == [:deferred]
}

test "a day that's itself to be confirmed is still deferred" {
  reply = each(
    "It will arrive on Friday (tbc).",
    "It will arrive on Friday (date and time tbc).",
    "It will arrive soon (time tbc).",
    "It will arrive at 3pm (time tbc).",
    "It won't arrive on Friday (time tbc).",
    "It should have arrived on Monday, time tbc.",
    "I'll check on Friday (time tbc).",
  )
  expect statuses("When will my order arrive?", reply) == [:deferred]
  expect statuses(both_legs, "It ships on Monday (delivery time tbc).") == [:answered, :deferred]
}

test "the day that it was shipped goes first to a question about the past" {
  expect statuses("When will you ship the lamp? When was it sent?", "It was posted on Monday.")[1]
    == :answered
}

expect statuses(
  "When will my lamp arrive? How do I return it?",
  "I've posted your chair. Please allow 3-5 days.",
) == [:open, :open]

expect values(
  "When will my lamp ship?",
  "We shipped the chair yesterday and will ship your lamp on Friday.",
) == ["Friday"]

test "a both for a list still answers it beside another answer" {
  (email, both) = each(
    ("Can you send me a receipt and a returns label?", "Both are attached."),
    (two_qualities, "Yes to both."),
  )
  reply = each("{both} It will arrive on Friday.", "It will arrive on Friday. {both}")
  expect statuses("{email} When will it arrive?", reply) == [:answered, :answered]
}

const paired_pieces = (
  "order|482|113|48231|web|AB|-|#|not|mine is|you wrote|but|hi|Sam|hope you are well|can you|is it"
    + "|is the|what are|the|width|height|wide|80|x|cm|Saturday|Sun|to|waterproof|safe|black|and|both"
    + "|yes|attached|including|was shipped|yesterday|allow|2 days|a week|for|refund|arrive|when"
    + "|I'll check|ring|courier|time tbc|(|)|,|.|?|\n|\n> "
).split_text("|").map(it => Text(it))

test "any jumble of numbers, greetings and pairs can be reviewed" (
  asked: List<u8>,
  told: List<u8>,
) {
  [email, reply] = [asked, told].map(picks => {
    picks
      .map(
        pick => paired_pieces[Int(pick) % paired_pieces.size] + (if pick < 200 { " " } else { "" })
      )
      .join("")
  }) else panic("there are two")

  for item in Review(Email("{email} {width_and_height} {weekend}"), reply, Corrections {}).items {
    expect item.status == :open or not item.evidence().is_empty()
  }
}

test "a reply may open with a stray full stop" {
  expect statuses("Can you wrap it?", ". Yes. We can wrap it.") == [:answered]
}

test "signs with no words before a reply change no card" {
  email = "Can you wrap it? When will it arrive? My lamp is broken."
  reply = each(
    "Yes. We can wrap it.",
    "Please allow 3 days.",
    "Time tbc.",
    "I'll check. It may take two days.",
    "We'll replace it.",
  )
  expect statuses(email, "{each(". ", "! ", "... ", "* ")}{reply}") == statuses(email, reply)
}

test "the date of a strike, an absence or the usual days doesn't say when it will come" {
  email = each(
    "When will my order arrive?",
    "When will my order ship?",
    "When will I get my refund?",
    "My order hasn't arrived.",
  )
  reply = each(
    "Sorry for the delay, the courier is on strike this week.",
    "Sorry, there are delays with the post this month.",
    "I'm away until Monday.",
    "We deliver Monday to Friday.",
  )
  expect statuses(email, reply) == [:open]
}

test "a real date still answers, and is the one that's shown" {
  (reply, date) = each(
    ("The courier is on strike this week, so it will arrive on Monday.", "Monday"),
    ("I'm away until Monday, but it will arrive on Friday.", "Friday"),
    ("The courier will deliver it on Friday.", "Friday"),
    ("We deliver in 3-5 working days.", "3-5 working days"),
    ("Friday.", "Friday"),
  )
  expect statuses("When will my order arrive?", reply) == [:answered]
  expect values("When will my order arrive?", reply) == [date]
}

expect statuses("When are you back?", "I'm away until Monday.") == [:answered]
expect statuses("When do you deliver?", "We deliver Monday to Friday.") == [:answered]

const awaiting_goods = [
  "When will my lamp arrive?",
  "When will it ship and arrive?",
  "When can I expect it?",
  "How long will it take?",
  "When will the lamp and the chair arrive?",
  "When will I be refunded?",
  "My lamp is late.",
  "I still haven't had my refund.",
  "The lamp is broken. When will you send a new one?",
]

// Each has a date that only says when something else is so.
const other_dates = [
  "The courier is on strike until Friday",
  "This week, the courier is on strike",
  "Monday is a bank holiday",
  "It's snowing today",
  "There are delays of up to 5 days with deliveries",
  "The post is slow this month",
  "The courier's van is off the road until Tuesday",
  "Because of the strike nothing will ship this week",
  "Deliveries resume on Monday",
  "I'm on holiday for two weeks",
  "I'll be back on Monday",
  "We're moving premises next week",
  "Sorry we're closed on Monday, Tuesday and Wednesday",
  "We only ship on Tuesday and Thursday",
  "Orders go out every Friday",
  "Delivery is Mon-Fri, 9am to 5pm",
  "We deliver 7 days a week",
]

test "no date of something else says when goods or a refund will come, wherever it's written" {
  set_time_limit(120s)
  email = awaiting_goods[each(0..awaiting_goods.size)]
  other = other_dates[each(0..other_dates.size)]
  for lead in ["", "> {email}\n", "1. "] { expect statuses(email, "{lead}{other}.") == [:open] }
}

test "nor do the usual days for refunds" {
  email = awaiting_goods[each(0..awaiting_goods.size)]
  for lead in ["", "> {email}\n", "1. "] {
    expect statuses(email, "{lead}We issue refunds on Fridays.") == [:open]
  }
}

test "a date stays the goods' own beside a word that could start an excuse" {
  pairs = """
    When will it arrive? | No problem, Friday.
    When will it arrive? | It will arrive on Friday, weather permitting.
    When will it arrive? | It's due to ship on Monday.
    When will it arrive? | Delivery has been delayed until Friday.
    When will it arrive? | The courier is booked for Friday.
    When will it arrive? | The post is usually 2 days.
    When will it arrive? | Due to the strike, please allow 5 days.
    When will it arrive? | The courier is on strike this week, so Monday at the earliest.
    When will it arrive? | We deliver on weekdays, and yours will arrive on Monday.
    When will it ship? | I'll post it when I'm back on Monday.
    When will I get my refund? | I'm away until Monday so your refund will go through on Tuesday.
    My order hasn't arrived. | The courier is on strike this week so it will come on Monday.
    """
  expect misjudged(:answered, pairs) == []
}

test "the date of something else takes nothing from a real one beside it, and is never shown" {
  set_time_limit(120s)
  other = other_dates[each(0..other_dates.size)]
  (real, date) = each(
    ("it will arrive on 12 March", "12 March"),
    ("I'll post it tomorrow", "tomorrow"),
    ("it should be with you in 3 days", "3 days"),
  )
  for reply in [
    "{other}, so {real}.",
    "{other} so {real}.",
    "{other}, but {real}.",
    "{real}, though {other}.",
    "{real} because {other}.",
  ] {
    expect values("When will my order arrive?", reply) == [date]
    expect statuses("My order hasn't arrived.", reply) == [:answered]
  }
}

test "such a date answers a question about that very thing, and no other beside it" {
  (question, answer) = each(
    ("When are you back?", "I'm away until Monday."),
    ("What days do you deliver?", "We deliver Monday to Friday."),
    ("When does the courier strike end?", "The courier is on strike until Friday."),
    ("When do you process refunds?", "We process refunds on Fridays."),
    ("When can I collect it?", "You can collect it on weekdays."),
  )
  expect statuses(question, answer) == [:answered]
  expect statuses("When will my order arrive? {question}", answer) == [:open, :answered]
}

expect statuses("When will it arrive? When will it be in stock?", "I'm away until Monday.")
  == [:open, :open]

test "the clerk can answer with the date of something else" {
  linked = ruled("when will it arrive #1", "i am away until monday #1", true)
  expect statuses("When will it arrive?", "I'm away until Monday.", linked) == [:answered]
}

test "a delivery date answers when they'll get the lamp" {
  email = each(
    "When will I get my lamp?",
    "When can I expect my lamp?",
    "When will my lamp come?",
    "How long until I get my lamp?",
  )
  reply = each(
    "It will arrive on Friday.",
    "It should be with you by Friday.",
    "Your order will arrive on Friday.",
  )
  expect statuses(email, reply) == [:answered]
  expect statuses(email, "The chair will arrive on Friday.") == [:open]
}

test "the lamp's delivery date isn't the refund's or the invoice's" {
  email = "When will I get my lamp? When will I get my refund?"
  expect statuses(email, "Your order will arrive on Friday.") == [:answered, :open]
  expect statuses(email, "Your refund will arrive on Friday.") == [:open, :answered]
  expect statuses("When will I get my invoice?", "Your order will arrive on Friday.") == [:open]
}

const ways_to_ask_for = [
  "When will I get _?",
  "When am I getting _?",
  "How soon can we have _?",
  "When should I expect _?",
  "How long until I get _?",
  "Do you know when I'll get _?",
  "When will _ come?",
  "When is _ coming?",
]

test "however they ask when goods will come, it takes the answers that arriving does" {
  set_time_limit(120s)
  way = ways_to_ask_for[each(0..ways_to_ask_for.size)]
  (before, goods) = each(
    ("", "my lamp"),
    ("", "the blue lamp"),
    ("", "my order"),
    ("", "my replacement"),
    ("", "the lamp and the chair"),
    ("I ordered a lamp. ", "it"),
    ("When will it ship? ", "my lamp"),
  )
  for reply in [
    "It will arrive on Friday.",
    "Delivery is on Friday.",
    "We'll post the lamp tomorrow.",
    "The chair will arrive on Friday.",
    "Your refund will arrive on Friday.",
    "The lamp is on sale until Friday.",
    "It was sent on Monday.",
    "Please allow 3 days.",
    "I'll ask the courier.",
  ] {
    expect statuses(before + way.replace("_", goods), reply)
      == statuses("{before}When will {goods} arrive?", reply)
  }
}

test "a delivery date doesn't say when they'll get anything but goods" {
  set_time_limit(120s)
  way = ways_to_ask_for[each(0..ways_to_ask_for.size)]
  (before, thing) = each(
    ("", "my refund"),
    ("", "my money"),
    ("", "the refund for my lamp"),
    ("", "my lamp's invoice"),
    ("", "a reply"),
    ("", "your answer"),
    ("", "my quote"),
    ("", "the tracking number"),
    ("", "my cheque"),
    ("", "my lamp and my invoice"),
    ("You owe me £20. ", "it"),
    ("You promised me a refund. ", "it"),
    ("I'm waiting for an invoice. ", "it"),
  )
  expect statuses(before + way.replace("_", thing), "Your order will arrive on Friday.") == [:open]
}

test "a delivery date isn't that of a paper, a repair or new stock" {
  pairs = """
    When will I receive my invoice? | Your order will arrive on Friday.
    When will I get my lamp repaired? | It will arrive on Friday.
    When will the lamp come back in stock? | Your order will arrive on Friday.
    """
  expect misjudged(:open, pairs) == []
}

expect statuses("Can you replace my lamp? When will I get it?", "The replacement ships on Friday.")
  == [:answered, :answered]

test "a question still awaits the goods if it mentions a strike, or names nothing" {
  email = each(
    "When will the lamp arrive with the strike on?",
    "What days could the lamp arrive?",
    "How long do deliveries take?",
    "My lamp is late. How much longer?",
    "My lamp is late. How long will it be?",
    "My lamp is late. When is it expected?",
    "My lamp is late. Can you give me a date?",
  )
  expect statuses(email, "I'm away until Monday.").all(status => status == :open)
}

test "a closing line doesn't answer a forgotten question, and a real yes or no does" {
  email = "Can you gift wrap it? When will it arrive?"
  (last, status) = each(
    ("If you have any other questions, I'm happy to help.", Status.open),
    ("Happy to help!", Status.open),
    ("Of course, do get in touch if you need anything else.", Status.open),
    ("No signature is needed.", Status.open),
    ("You will definitely love it.", Status.open),
    ("Yes, of course.", Status.answered),
    ("Yes, we'd be happy to.", Status.answered),
    ("No problem.", Status.answered),
    ("No, sorry.", Status.answered),
  )
  expect statuses(email, "It will arrive on Friday.\n\n{last}") == [status, :answered]
}

const favours_and_facts = [
  "Can you gift wrap it?",
  "Please leave it in the porch.",
  "Is the lamp dimmable?",
  "Do you ship to Ireland?",
]

test "no word for yes or no answers anything from inside another remark" {
  set_time_limit(120s)
  question = favours_and_facts[each(0..favours_and_facts.size)]
  remark = each(
    "We're always happy to hear from you.",
    "I'm happy to answer any other questions.",
    "No need to thank me.",
    "No doubt you'll love it.",
    "No-one has to be in.",
    "No signature is needed on delivery.",
    "You will certainly love the lamp.",
    "It's absolutely beautiful.",
    "It is definitely worth the wait.",
    "Of course, we're here to help.",
    "Of course, just ask if you have any more questions.",
    "You'll love it, of course.",
    "If you need anything else, that's no problem.",
    "No problem if you have any other questions.",
    "Unfortunately I can't give you a time.",
    "It has been a busy month, I'm afraid.",
    "Sadly, prices are going up.",
    "Well done!",
    "We only use recycled boxes.",
  )
  expect statuses(question, remark) == [:open]
  for gap in [" ", "\n\n"] {
    expect statuses("{question} How much is it?", "It's £5.{gap}{remark}") == [:open, :answered]
  }
}

test "a real yes or no answers, with or without terms, and whatever closes the reply" {
  set_time_limit(120s)
  question = favours_and_facts[each(0..favours_and_facts.size)]
  answer = each(
    "Certainly.",
    "Of course, Jo!",
    "We definitely can.",
    "We'd be more than happy to do that for you.",
    "I'm happy to help with that.",
    "That's no problem at all.",
    "That is fine.",
    "Of course, as long as you order by noon.",
    "Of course, just add a note at checkout.",
    "No problem if you order today.",
    "No we can't.",
    "I'm afraid not.",
    "Unfortunately, that's not something we offer.",
    "That's not possible, sadly.",
  )
  for closing in ["", " If you have any other questions, I'm happy to help."] {
    expect statuses("{question} How much is it?", "It's £5.\n\n{answer}{closing}")
      == [:answered, :answered]
  }
}

test "an answer to one question leaves a forgotten one that shares a word with it" {
  (email, reply) = each(
    ("Is the cake nut free? How much is postage?", "Postage is free."),
    ("Does the cake contain nuts? Does it contain gluten?", "The cake does not contain gluten."),
    ("Is it safe for babies? When will it arrive?", "It will arrive safe and sound on Friday."),
    ("Is the lamp in stock? How much is the mug?", "The mug is in stock and costs £12."),
    (
      "Is the vase dishwasher safe? Can I return the scarf?",
      "Yes, as long as the scarf is unworn.",
    ),
  )
  expect statuses(email, reply) == [:open, :answered]
}

expect statuses("Is the lamp in stock?", "The chair is in stock.") == [:open]

// No answer here says anything of another row's question, though many share its words.
const questions_and_answers = [
  ("Is the cake nut free?", "The cake is nut free."),
  ("Is the cake egg free?", "Yes, it's free from eggs."),
  ("Does the cake contain soya?", "The cake does not contain soya."),
  ("Does the cake contain gluten?", "No, it contains no gluten."),
  ("How much is postage?", "Postage is free."),
  ("Is the rattle safe for babies?", "The rattle is safe for babies."),
  ("Is the vase dishwasher safe?", "It is dishwasher safe."),
  ("When will my order arrive?", "It will arrive safe and sound on Friday."),
  ("Does the radio have stereo sound?", "The radio has stereo sound."),
  ("Are you open on Friday?", "We're open on Friday."),
  ("Is the desk lamp in stock?", "The desk lamp is in stock."),
  ("Is the floor lamp in stock?", "Yes, we have the floor lamp in stock."),
  ("How much is the mug?", "The mug is in stock and costs £12."),
  ("When will the rug be back in stock?", "The rug has gone, but it will be in stock on Monday."),
  ("Is the bowl hand painted?", "It is painted by hand."),
  ("Can I wash the quilt?", "You can wash it by hand."),
  ("Can I return the scarf?", "Yes, as long as the scarf is unworn."),
]

test "of any two questions, a reply to one leaves the other unanswered" {
  set_time_limit(120s)
  (asked, answer) = questions_and_answers[each(0..questions_and_answers.size)]
  (forgotten, _) = questions_and_answers[each(0..questions_and_answers.size)]
  if asked == forgotten { return }
  expect statuses("{forgotten} {asked}", answer) == [:open, :answered]
  expect statuses("{asked} {forgotten}", answer) == [:answered, :open]
}

test "what's said of one thing answers for that thing, and for no other" {
  set_time_limit(120s)
  (question, answer) = each(
    ("Is the _ in stock?", "The _ is in stock."),
    ("Is the _ in stock?", "Yes, the _ is in stock."),
    ("Is the _ still available?", "I'm afraid the _ has sold out."),
    ("Do you have the _ in stock?", "We have the _ in stock."),
    ("Do you sell _s?", "We sell _s."),
    ("Can you tell me if the _ is waterproof?", "Our _s are waterproof."),
    ("Is the _ waterproof?", "_s are waterproof."),
    ("Does the _ come in green?", "The _ comes in green."),
    ("Does the _ contain lead?", "The _ contains no lead."),
    ("I like the _. Is it oak?", "The _ is oak."),
    ("When will the _ be back in stock?", "The _ will be back in stock on Friday."),
    ("How wide is the _?", "The _ is 80 cm wide."),
    ("What colour is the _?", "The _ is green."),
  )
  (theirs, other) = each(("lamp", "chair"), ("desk lamp", "floor lamp"), ("lamp", "lamp shade"))
  expect statuses(question.replace("_", theirs), answer.replace("_", other)) == [:open]
  expect statuses(question.replace("_", theirs), answer.replace("_", theirs)) == [:answered]
}

expect statuses(
  "Is the mug in stock? Can you wrap the lamp?",
  "I've wrapped the lamp, which was in stock.",
) == [:open, :answered]

test "another way to name the same thing still answers" {
  pairs = """
    Is the lamp in stock? | We have plenty in stock.
    Is the lamp in stock? | The lamp itself is in stock.
    Is the shelf in stock? | The shelves are in stock.
    Is the blue mug in stock? | The blue is in stock.
    Is the jacket waterproof? | The fabric is waterproof.
    Is there a warranty? | The lamp has a 2-year warranty.
    Does the lamp come with a bulb? | A bulb is included.
    Does the cake contain nuts? | Yes, it contains almonds.
    Is it safe for babies? | It's completely safe.
    How much are the mugs? | A set of mugs is £40.
    """
  expect misjudged(:answered, pairs) == []
}

test "a sentence that names what each question asks about answers both" {
  (email, reply) = each(
    ("Does the cake contain nuts? Does it contain gluten?", "It contains no nuts or gluten."),
    ("Is the lamp in stock? How much is it?", "The lamp is in stock at £12."),
    ("Is it nut free? Is it gluten free?", "It's nut and gluten free."),
    ("Can you wrap it for Christmas? How much is wrapping?", "We can wrap it for £3."),
    ("Can you engrave a name on it? How much is engraving?", "Yes, we can engrave it for £5."),
    ("Is the lamp in stock? Is the chair in stock?", "The chair and the lamp are in stock."),
  )
  expect statuses(email, reply) == [:answered, :answered]
}

test "a deadline, a greeting, an address, care and an absence don't say when" {
  pairs = """
    When will my lamp arrive? | I know you need it by Friday, and I'm sorry that I can't give you a date.
    When will my lamp arrive? | It will be delivered to Flat 2/1, 14 High Street.
    When will my lamp arrive? | Once it arrives, let it stand for 24 hours.
    My lamp hasn't arrived. | Happy Friday!
    My lamp hasn't arrived. | Sorry. I know you need it by Friday.
    When will my order be ready? | I'm away until Monday.
    When will the lamp be back in stock? | I'm away until Monday.
    Can you confirm the delivery day? | Delivery will be soon.
    Can you tell me if/when it will be back in stock? | It will be back in stock soon.
    """
  expect misjudged(:open, pairs) == []
  email = "When will my lamp arrive?"
  expect statuses(email, "Hi Jo,\n\nHappy Friday!\n\nYour lamp will arrive soon.") == [:open]
  expect statuses(email, "I´ll check the delivery tomorrow.") == [:deferred]
  expect values(email, "Friday.") == ["Friday"]
  expect values(email, "I know you need it by Friday, and it will arrive on Thursday.")
    == ["Thursday"]
}

const dates_of_nothing: List<Text> = [
  "I know you need it by Friday",
  "I see that you wanted it delivered by 12 May",
  "You were hoping it would arrive by Friday",
  "I see you asked for Friday, 15 January",
  "I know it has to be there by Friday",
  "I know your party is on Saturday",
  "I've noted your Friday deadline",
  "Friday is your deadline",
  "Happy Monday",
  "Enjoy your Sunday",
  "It was lovely to hear from you today",
  "It's going to Unit 3/12",
  "It's going to 2/1 High Street",
  "It's going to 14 May Road",
  "It's going to 3 Friday Street",
]

const times_of_care: List<Text> = [
  "Let it rest overnight",
  "It needs to stand for 24 hours",
  "Leave it for 2 hours",
  "Allow 24 hours before using it",
  "It should be watered every 3 days",
  "It will keep for 5 days",
  "When it arrives, wait 2 hours",
  "On arrival, give it 24 hours",
  "Eat it within 3 days of delivery",
]

const waits_and_answers = [
  ("When will my order be ready?", "it will be ready"),
  ("When will it be repaired?", "we'll repair it"),
  ("When will the lamp be back in stock?", "we're restocking"),
  ("When will you be back in stock?", "they are back in stock"),
  ("When will you have more in?", "we are getting more in"),
  ("Can you tell me if/when it will be back in stock?", "it will be back in stock"),
  ("Do you know if and when it will ship?", "it will ship"),
  ("Can you confirm the delivery day?", "delivery will be"),
  ("Please tell me the day of dispatch.", "it will be dispatched"),
  ("When will my lamp arrive?", "it will arrive"),
  ("My lamp hasn't arrived.", "it will arrive"),
]

test "whatever is awaited, only its own date answers, and only that is shown" {
  set_time_limit(120s)
  (email, answer) = waits_and_answers[each(0..waits_and_answers.size)]
  others = dates_of_nothing + times_of_care + ["I'm away until Monday", "I'm off this week"]
  other = others[each(0..others.size)]
  for reply in ["{other}.", "> {email}\n{other}.", "{other}, but {answer} soon."] {
    expect statuses(email, reply) == [:open]
  }

  for reply in ["{other}, and {answer} on Thursday.", "{other} so {answer} on Thursday."] {
    expect statuses(email, reply) == [:answered]
    expect values(email, reply).all(it => it == "Thursday")
  }
}

test "a deadline, a greeting or an address answers no question about when something else is" {
  email = each("When are you back?", "When can I collect it?", "When was it sent?")
  other = dates_of_nothing[each(0..dates_of_nothing.size)]
  expect statuses(email, "> {email}\n{other}.") == [:open]
}

test "a date that only resembles one of those still answers" {
  pairs = """
    When will it arrive? | I'll send the one you need on Friday.
    When will it arrive? | It will arrive before your party on Saturday.
    When will it arrive? | It will arrive on Good Friday.
    When will it arrive? | It will arrive on 12/1 at 14 High Street.
    When will it arrive? | You need to allow 3 days.
    When will it arrive? | You'll have to wait 2 weeks.
    When will it arrive? | Your birthday cake will arrive on Friday.
    When will I get my refund? | Once it arrives, we'll refund you within 5 days.
    When will it be back in stock? | Back in stock on Monday.
    When will it be back in stock? | We are out of stock until Monday.
    When will it be ready? | I'll be ready on Friday.
    How long should I let it stand? | Let it stand for 24 hours.
    How long do I have to return it? | You need to return it within 30 days.
    """
  expect misjudged(:answered, pairs) == []
}

test "any sign for an apostrophe reads as one" {
  sign = each("’", "´", "`", "‘", "ʼ", "′")
  expect statuses("When will it arrive?", "I{sign}ll check the delivery tomorrow.") == [:deferred]
  expect statuses("When will it arrive?", "It won{sign}t arrive by Friday.") == [:open]
}

test "sending one item of a list leaves the others" {
  email = "Please send me:\n- a receipt\n- a returns label\n- a spare bulb"
  expect statuses(email, "I've sent you a receipt.") == [:answered, :open, :open]
  expect statuses(email, "I've sent you a receipt, a returns label and a spare bulb.")
    == [:answered, :answered, :answered]
}

test "a bare yes is for a whole list, unless the reply goes through its items" {
  email = "Please send me:\n- a receipt\n- a returns label\n- a spare bulb"
  expect statuses(email, "Yes, of course.") == [:answered, :answered, :answered]
  expect statuses(email, "No problem.\n\nI've sent you a receipt.") == [:answered, :open, :open]
}

test "however a list is asked for and marked, just the items that are answered show so" {
  set_time_limit(120s)
  (heading, answer) = each(
    ("Please send me:", "I've sent you _."),
    ("Hi Sam, could you send the following?\n", "I'll send _."),
    ("I'd like to cancel these items:", "I've cancelled _."),
    ("Do you have these in stock:", "We have _ in stock."),
    ("How much are:", "It's £5 for _."),
    ("When will you deliver:", "We'll deliver _ on Friday."),
  )
  markers = each(
    ["- ", "- ", "- "],
    ["-", "-", "-"],
    ["•\t", "•\t", "•\t"],
    ["  ·\u{a0}", "  ·\u{a0}", "  ·\u{a0}"],
    ["1.\t", "2.\t", "3.\t"],
    ["a) ", "b) ", "c) "],
    ["A. ", "B. ", "C. "],
    ["(i) ", "(ii) ", "(iii) "],
  )
  things = ["the lamp", "the chair", "the rug"]
  email = heading + List.filled_by(3, i => "\n{markers[i]}{things[i]}").join("")
  for told in ["", "0", "2", "0 1", "0 1 2"] {
    answered = told.words().list().filter_map(it => it.to_int())
    reply = answered.map(i => answer.replace("_", things[i])).join(" ")
    expect statuses(email, reply)
      == List.filled_by(3, i => if answered.has(i) { Status.answered } else { Status.open })
  }
}

test "a short yes or no counts though the next answer follows it" {
  (email, reply) = each(
    ("Do you ship to France? How much is postage?", "Yes, we do. Postage is £9."),
    ("Do you ship to France? How much is postage?", "Yes we do, and postage is £9."),
    ("Can you gift wrap it? When will it arrive?", "Yes, of course. It will arrive on Friday."),
    ("Can you gift wrap it? When will it arrive?", "Yes, and it will arrive on Friday."),
    ("Is it oak? How wide is it?", "No, it isn't.\nIt's 80 cm wide."),
    ("Are you open on Sunday? Where is my order?", "No, sorry. Your order is at the Leeds depot."),
    (
      "Please cancel my order. When will I get my refund?",
      "That's done. Your refund will take 5 days.",
    ),
  )
  for letter in [reply, "Hi Jo,\n\n{reply}\n\nKind regards,\nSam"] {
    expect statuses(email, letter) == [:answered, :answered]
    expect Review(Email(email), letter, Corrections {}).is_ready()
  }
}

test "a yes counts before a promise, but not as politeness or as part of the next answer" {
  email = "Can you gift wrap it? When will it arrive?"
  expect statuses(email, "Yes, we can. I'll ask the courier when it will arrive.")
    == [:answered, :deferred]
  for reply in [
    "No problem. It will arrive on Friday.",
    "Of course. It will arrive on Friday.",
    "Yes, it will arrive on Friday.",
    "It will arrive on Friday. No problem.",
  ] {
    expect statuses(email, reply) == [:open, :answered]
  }
}

test "a yes that could go with another question leaves the first" {
  expect statuses(
    "Is it oak? Can you wrap it? When will it arrive?",
    "Yes. It will arrive on Friday.",
  ) == [:open, :open, :answered]
  expect statuses("Is it oak? Can you tell me how much postage is?", "Yes. Postage is £4.")
    == [:open, :answered]
  expect statuses("Is it oak? Can you wrap it?", "Yes. We can wrap it.") == [:open, :answered]
}

// Each has a question, a way to ask it that could take a yes, an answer and a promise.
const questions_for_values = [
  (
    "When will it arrive?",
    "Do you know when it will arrive?",
    "it will arrive on Friday",
    "I'll ask the courier when it will arrive",
  ),
  (
    "How long does delivery take?",
    "Please tell me how long delivery takes.",
    "delivery takes 3 days",
    "I'll let you know how long delivery takes",
  ),
  (
    "How much is postage?",
    "Can you tell me how much postage is?",
    "postage is £9",
    "I'll check the postage",
  ),
  ("How wide is it?", "Any idea how wide it is?", "it's 80 cm wide", "I'll check how wide it is"),
  (
    "Where is your shop?",
    "Could you tell me where your shop is?",
    "our shop is in Leeds",
    "I'll find out where the shop is",
  ),
]

fn as_sentence(clause: Str) -> Text { "{clause[..1].upper_ascii()}{clause[1..]}." }

test "any short yes or no answers its request, however the reply goes on to any value" {
  set_time_limit(120s)
  (asked, verdict) = each(
    ("Do you ship to France?", "Yes, we do"),
    ("Do you sell lids?", "We don't"),
    ("Can you gift wrap it?", "Yes"),
    ("Can you gift wrap it?", "Of course we can"),
    ("Can I pay by card?", "I'm afraid not"),
    ("Is it oak?", "No"),
    ("Is it in stock?", "Not yet"),
    ("Is it in stock?", "Yes, Jo"),
    ("Please add a note.", "All done"),
  )
  (question, _, answer, promise) = questions_for_values[each(0..questions_for_values.size)]
  for (next, status) in [(answer, Status.answered), (promise, Status.deferred)] {
    for reply in [
      "{verdict}. {as_sentence(next)}",
      "Hi Jo,\n{verdict}\n{as_sentence(next)}",
      "{verdict}, and {next}.",
      "Thanks for your email. {verdict} and {next}.",
    ] {
      expect statuses("{asked} {question}", reply) == [:answered, status]
      expect statuses("{question} {asked}", reply) == [status, :answered]
    }
  }
}

test "before any value, a yes that could mean something else answers nothing" {
  set_time_limit(120s)
  (question, politely, answer, _) = questions_for_values[each(0..questions_for_values.size)]
  next = each(". {as_sentence(answer)}", ", and {answer}.")
  expect statuses("Is it oak? {politely}", "Yes{next}") == [:open, :answered]
  expect statuses("Is it oak? Can you wrap it? {question}", "Yes{next}")
    == [:open, :open, :answered]
  expect statuses("Can you wrap it? {question} Is it oak?", "Yes{next} We'll wrap it in blue.")
    == [:answered, :answered, :open]
  expect statuses("Is it oak? Can you tell me its weight? {question}", "Yes{next}")
    == [:open, :open, :answered]
  expect statuses("Is it oak? Can you wrap it? {question}", "It's oak. Yes{next}")
    == [:answered, :open, :answered]
  for opening in [
    "No problem", "Of course", "Not a problem, Jo", "That's no trouble", "Certainly",
  ] {
    expect statuses("Can you wrap it? {question}", opening + next) == [:open, :answered]
  }
}

test "a yes before a value is for all that one sentence asks, or for the question that it echoes" {
  expect statuses("Is it oak and can you wrap it? How much is it?", "Yes, and it's £40.")
    == [:answered, :answered, :answered]
  expect statuses("Is it oak and can you wrap it? How much is it?", "Yes. I'll check the price.")
    == [:answered, :answered, :deferred]
  expect statuses(
    "Do you ship to France? How much is postage? Can you wrap it?",
    "Yes, we do. Postage is £9. We can wrap it.",
  ) == [:answered, :answered, :answered]
}

test "a price after a yes counts, unless it's the one that the yes confirms" {
  email = "Is it in stock? How much is it?"
  for reply in ["Yes, it's £40.", "Yes, and it's £40.", "Yes. It's £40."] {
    expect statuses(email, reply) == [:answered, :answered] and values(email, reply) == ["£40"]
  }

  expect statuses(email, "Yes, it is.") == [:answered, :open]
  expect statuses("Is it £40? How much is postage?", "Yes, it's £40.") == [:answered, :open]
}

test "a yes and a price answer what they would with a full stop between them" {
  set_time_limit(120s)
  (email, wanted) = each(
    ("Is it in stock? How much is it?", [Status.answered, :answered].list()),
    ("What does it cost? Do you have it in green?", [Status.answered, :answered].list()),
    ("Is the lamp in stock? How much is the lamp?", [Status.answered, :answered].list()),
    ("Can you wrap it? How much would that be?", [Status.answered, :answered].list()),
    ("Is the lamp in stock? How much is the mug?", [Status.answered, :open].list()),
    ("Is it in stock? When will it arrive?", [Status.answered, :open].list()),
    ("Is it oak, and can you wrap it? How much is it?", List.filled(3, Status.answered)),
    ("Is it oak? Can you wrap it? How much is it?", [Status.open, :open, :answered].list()),
    ("Is it oak? How much is it? How much is postage?", [Status.answered, :answered, :open].list()),
  )
  verdict = each("Yes", "Yep", "Absolutely")
  price = each("it's £40", "they are £40 each", "that would be £40", "the price is £40", "£40")
  expect statuses(email, "{verdict}. {price}.") == wanted
  for joint in [", ", " - ", ", and "] {
    expect statuses(email, "{verdict}{joint}{price}.") == wanted
    expect values(email, "{verdict}{joint}{price}.").all(it => it == "£40")
  }
}

test "a price that's confirmed, or is only a yes's terms, is not the one that's asked for" {
  question = each("How much is postage?", "How much is it?", "What is the total?")
  (asked, reply) = each(
    ("Is the lamp £40?", "Yes, it's £40."),
    ("Is wrapping £3?", "No, it's £4."),
    ("Can I have it for £30?", "Yes, £30 is fine."),
    ("Can you wrap it?", "Yes, if you spend £40."),
    ("Can you wrap it?", "Yes, for orders over £40."),
    ("Is it on sale?", "Yes, it's 20% off."),
    ("Is it on sale?", "Yes, it's £5 off."),
  )
  expect statuses("{asked} {question}", reply)[1] == :open
}

test "a yes before a bare price isn't left for a forgotten question" {
  joint = each(". ", ", ", ", and ")
  expect statuses(
    "Is it oak? Can you wrap it? How much would that be?",
    "Yes{joint}it's £3. We'll wrap it in blue.",
  ) == [:open, :answered, :answered]
}

const lamp_and_chair = "Please refund these:\n- the lamp\n- the chair"

test "a list on separate lines can be answered as a whole" {
  expect statuses(lamp_and_chair, "I've refunded them.") == [:answered, :answered]
  expect statuses(lamp_and_chair, "I've refunded one of them.") == [:open, :open]
  expect statuses(lamp_and_chair, "I'll ask my manager about them.") == [:deferred, :deferred]
  expect statuses(lamp_and_chair, "I've refunded the chair.") == [:open, :answered]

  papers = "Please send me:\n- a receipt\n- a returns label"
  expect statuses(papers, "I've sent both.") == [:answered, :answered]
  expect statuses("{papers}\n- a spare bulb", "I've sent both.") == [:open, :open, :open]
  expect statuses("{papers}\n- a spare bulb", "I've sent them.")
    == [:answered, :answered, :answered]

  details = "Please update my details:\n- Name: Jo Brown\n- Phone: 07700 900123"
  expect statuses(details, "I've updated your details.") == [:answered, :answered]
  expect statuses(details, "I've updated your phone number.") == [:open, :answered]
}

fn list_of(heading: Str, items: [Str]) -> Text { heading + items.map(it => "\n- {it}").join("") }

const headings_and_answers = [
  ("Please refund these:", "I've refunded _."),
  ("Please send me:", "I've sent _."),
  ("Could you engrave the following?", "Yes, we can engrave _."),
  ("Do you have these in stock:", "We have _ in stock."),
  ("How much are:", "It's £5 for _."),
  ("When will you deliver:", "We'll deliver _ on Friday."),
]

test "words that name no item speak for all of a list or for none of it" {
  set_time_limit(120s)
  (heading, answer) = headings_and_answers[each(0..headings_and_answers.size)]
  (count, article) = each((2, "the"), (3, "the"), (2, "a"), (3, "a"))
  email = list_of(heading, ["{article} lamp", "{article} chair", "{article} rug"][..count])
  (words, is_for_all) = each(
    ("them", true),
    ("them all", true),
    ("all of these", true),
    ("everything", true),
    ("both", count == 2),
    ("both of them", count == 2),
    ("one of them", false),
    ("some of these", false),
    ("the first of them", false),
  )
  for (reply, status) in [
    (answer.replace("_", words), Status.answered),
    ("I'll ask my manager about {words}.", Status.deferred),
  ] {
    wanted = List.filled(count, if is_for_all { status } else { Status.open })
    expect statuses(email, reply) == wanted
    expect statuses(email, "Hi Jo,\n\n1. {reply}\n\nKind regards,\nSam") == wanted
  }
}

test "a sentence that names no item is never taken for just the first" {
  set_time_limit(120s)
  (heading, answer) = headings_and_answers[each(0..headings_and_answers.size)]
  email = list_of(heading, ["the lamp", "the chair", "the rug"])
  words = each("it", "one", "one item", "the second", "the other", "all three", "your order", "you")
  for reply in [answer.replace("_", words), "I'll ask about {words}.", "I'll check."] {
    for opening in ["", "Yes. ", "No problem.\n\n"] {
      found = statuses(email, opening + reply)
      expect found.all(it => it == found[0])
    }
  }
}

test "an it or a them goes on about the items that the reply has named" {
  (heading, answer) = each(
    ("Please refund these:", "I've refunded _."),
    ("Do you have these in stock:", "We have _ in stock."),
  )
  email = list_of(heading, ["the lamp", "the chair", "the mugs"])
  (opening, words, wanted) = each(
    ("Thanks for asking about the chair.", "it", [Status.open, :answered, :open]),
    ("Thanks for asking about the mugs.", "them", [Status.open, :open, :answered]),
    ("I found the lamp and the chair.", "them", [Status.answered, :answered, :open]),
    ("I found the chair. I found the mugs.", "these", [Status.open, :answered, :answered]),
  )
  expect statuses(email, "{opening} {answer.replace("_", words)}") == wanted
}

test "a list is answered in its heading's own words, and only an item by that item's" {
  details = "Please update my details:\n- Name: Jo Brown\n- Phone: 07700 900123"
  mugs = "Please refund these mugs:\n- the red one\n- the blue one"
  orders = "Please cancel:\n- order 48213\n- order 48214"
  lamps = "Please refund these:\n- the desk lamp\n- the floor lamp"
  (email, reply, wanted) = each(
    (details, "Hi Jo,\nI've updated your details on our system, Jo.", [Status.answered, :answered]),
    (details, "Your details have been changed.", [Status.answered, :answered]),
    (details, "I'll check your details.", [Status.deferred, :deferred]),
    (details, "I've updated one of your details.", [Status.open, :open]),
    (details, "I've updated your order.", [Status.open, :open]),
    (lamp_and_chair, "I've refunded you in full.", [Status.answered, :answered]),
    (lamp_and_chair, "Refunds take 5 days.", [Status.open, :open]),
    (lamp_and_chair, "I've refunded £40.", [Status.open, :open]),
    (lamp_and_chair, "Yes.\n\nI've refunded one of them.", [Status.open, :open]),
    (
      lamp_and_chair,
      "Your refund is on its way. I've refunded the chair.",
      [Status.open, :answered],
    ),
    (mugs, "I've refunded the mugs.", [Status.answered, :answered]),
    (mugs, "I've refunded the mug.", [Status.open, :open]),
    (lamps, "I've refunded the lamps.", [Status.answered, :answered]),
    (lamps, "I've refunded the lamp.", [Status.open, :open]),
    (orders, "I've cancelled your orders.", [Status.answered, :answered]),
    (orders, "I've cancelled your order.", [Status.open, :open]),
    (orders, "I've cancelled order 48214.", [Status.open, :answered]),
  )
  expect statuses(email, reply) == wanted
}

test "what's said of a whole list leaves the rest of the email, and the other way round" {
  email = "Do you sell candles?\n\n{lamp_and_chair}\n\nPlease send me:\n- a receipt\n- a label"
  expect statuses(email, "I've refunded them.") == [:open, :answered, :answered, :open, :open]
  expect statuses(email, "I've sent both.") == [:open, :open, :open, :answered, :answered]
  expect statuses(email, "We sell candles. I'll send them today.")
    == [:answered, :open, :open, :open, :open]
  expect statuses("Is it oak? {lamp_and_chair}", "I'll ask my manager about them.")
    == [:open, :deferred, :deferred]
}

test "a promise may be for a whole list of questions, but an answer is for its own" {
  email = "Can you tell me:\n- the price\n- what they're made of"
  expect statuses(email, "I'll check them.") == [:deferred, :deferred]
  expect statuses(email, "I'll check the price.") == [:deferred, :open]
  expect statuses(email, "They're £40.") == [:answered, :open]
}

expect statuses(
  "When will you deliver:\n- the lamp\n- the chair",
  "We'll deliver them on Friday, but not the chair.",
) == [:answered, :open]

// A time to allow answers one question about when at most, and can't be just the first item's.
expect statuses("When will you deliver:\n- the lamp\n- the chair", "They take 3 days to arrive.")
  == [:open, :open]

test "what may be said of the parcel isn't taken for a list of things to send" {
  papers = "Please send me:\n- a receipt\n- a label"
  (question, reply, status) = each(
    ("I ordered two mugs. Where are they?", "They are on their way.", Status.answered),
    ("My mugs haven't arrived.", "They will arrive on Friday.", Status.answered),
    ("When will my mugs arrive?", "They were sent on Monday.", Status.open),
    ("When will my lamp arrive?", "I'll ask the courier.", Status.deferred),
    ("When will my lamp arrive?", "I'll ask the courier when they can come.", Status.deferred),
  )
  expect statuses("{question} {papers}", reply) == [status, :open, :open]
  expect statuses("When will my lamp arrive? {papers}", "I've sent you both.")
    == [:open, :answered, :answered]
}

test "a deadline or a party answers a question about itself, and none about the goods" {
  expect values("When is the deadline for Christmas orders?", "The deadline is 18 December.")
    == ["18 December"]
  expect statuses(
    "When will my lamp arrive? When is your launch party?",
    "The launch party is on Saturday.",
  ) == [:open, :answered]
  pairs = """
    When will my lamp arrive? | Your deadline is Friday.
    When will my lamp arrive? | I know the party is on Saturday.
    When is the deadline? | Happy Friday!
    """
  expect misjudged(:open, pairs) == []
}

const occasion_names: List<Text> = [
  "deadline", "delivery deadline", "launch party", "Christmas party", "next event", "anniversary",
]

test "however they ask when an occasion is, its date answers and is shown, and no other does" {
  set_time_limit(120s)
  name = occasion_names[each(0..occasion_names.size)]
  question = each(
    "When is the _?",
    "What date is your _?",
    "When will the _ be?",
    "Can you tell me when the _ is?",
    "Please let me know the date of your _.",
    "I hear there is a _. When is it?",
  ).replace("_", name)
  for reply in [
    "The {name} is on 18 May.",
    "Happy Friday! The {name} is 18 May.",
    "18 May is the {name}.",
    "The {name} is on 18 May for orders placed by 2 May.",
  ] {
    expect values(question, reply) == ["18 May"]
    expect statuses("When will my lamp arrive? {question}", reply) == [:open, :answered]
  }

  for other in dates_of_nothing + ["The wedding is on 18 May", "I know your {name} is on 18 May"] {
    expect statuses(question, "> {question}\n{other}.") == [:open]
  }
}

test "an occasion that a question only mentions never says when the goods will come" {
  set_time_limit(120s)
  name = each("deadline", "party", "birthday", "wedding", "birthday party")
  question = each(
    "When will my lamp arrive for the _?",
    "When is the delivery for the _?",
    "When is my _ order due?",
    "When is the _ cake ready?",
    "When can I collect the cake for my _?",
    "Will it arrive by the date of the _?",
    "When will it arrive, as there is a _?",
    "When will the cake for the _ arrive?",
    "I ordered a cake for a _. When will it be?",
    "My lamp for the _ hasn't come.",
  ).replace("_", name)
  for owner in ["The", "Your", "I know the"] {
    for lead in ["", "> {question}\n"] {
      expect statuses(question, "{lead}{owner} {name} is on Friday.").all(it => it == :open)
    }
  }
}

test "two occasions keep their own dates, and the deadline for delivery takes no excuse" {
  email = "When is the launch party? When is the Christmas party?"
  expect statuses(email, "The Christmas party is on Friday.") == [:open, :answered]
  expect statuses("When is the launch party?", "The Christmas party is on Friday.") == [:open]
  expect statuses("When is my deadline to return it?", "Your deadline is Friday.") == [:answered]
  expect statuses("Will my deadline be met?", "Your deadline is Friday.") == [:open]
  expect values(
    "When is the deadline for Christmas orders?",
    "The final deadline is 18 December for delivery by 24 December.",
  ) == ["18 December"]
  expect statuses("When is the deadline for delivery?", "We deliver on Fridays.") == [:open]
}

test "a yes that could go with two is still for the one whose date comes next" {
  expect statuses(
    "Is it oak? Can you refund me? When will I get the refund?",
    "Yes. The refund will take 5 days.",
  ) == [:open, :answered, :answered]
}

expect statuses(
  "Please send me:\n- a receipt\n- a spare bulb",
  "I'll call you tomorrow and send a replacement.",
) == [:open, :answered]

expect statuses(lamp_and_chair, "I've refunded the lamp and I'll check on the other.")
  == [:answered, :deferred]
