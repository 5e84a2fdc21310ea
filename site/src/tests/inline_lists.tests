// Each thing that a request lists in one sentence needs its own answer.
import ../answers/status { Status }
import ./helpers {
  in_words, pairs_not, ruled, statuses, thing_letters, two_qualities, weekend, width_and_height,
  wrong_things,
}

// --- Things ---

const lamp_and_postage = "Please refund the lamp and the postage."

test "an answer for one of two things doesn't answer the request" {
  pairs = """
    Please refund the lamp and the postage. | I've refunded the lamp.
    How much are the lamp and the chair? | The lamp is £40.
    When will the lamp and the chair arrive? | The lamp will arrive on Friday.
    Do you have the lamp and the chair in stock? | The lamp is in stock.
    """
  expect pairs_not(:open, pairs) == []
}

test "an answer for all the things, or for none in particular, answers the request" {
  reply = each(
    "I've refunded the lamp and the postage.",
    "I've refunded both.",
    "I've refunded your order.",
    "Yes, of course.",
    "I've refunded the lamp, but we can't refund the postage.",
  )
  expect statuses(lamp_and_postage, reply) == [:answered]
  expect statuses("When will the lamp and the chair arrive?", "They will arrive on Friday.")
    == [:answered]
  expect statuses("Is the salt and pepper mill in stock?", "Yes, the mill is in stock.")
    == [:answered]
}

// Ways to ask about some things, each with a way to answer for some of them.
const list_exchanges = [
  ("Please refund _.", "I've refunded _."),
  ("Can you cancel _?", "Yes. I've cancelled _. It was cancelled today."),
  ("Could you send me _?", "I've posted _."),
  ("Do you have _ in stock?", "Yes, we have _ in stock."),
  ("Are _ dishwasher safe?", "_ will be dishwasher safe."),
  ("How much do _ cost?", "It's £40 for _."),
  ("When will _ arrive?", "_ will arrive on Friday."),
  ("Can you tell me when _ will arrive?", "I've posted _. Please allow 3 days."),
]

test "a list is answered just when each of its things is, together or one by one" {
  (asking, telling) = list_exchanges[each(0..list_exchanges.size)]
  things: List<Text> = each(
    ["the mug", "the bowl"],
    ["the blue mug", "the red mug"],
    ["the teapot", "the teapot lid"],
    ["the mug", "the sugar bowl", "the jug"],
  )
  told = things.filter(_ => each(true, false))
  if told.is_empty() { return }
  reply =
    each(telling.replace("_", in_words(told)), told.map(it => telling.replace("_", it)).join(" "))
  expected: Status = if told == things { :answered } else { :open }
  expect statuses(asking.replace("_", in_words(things)), reply) == [expected]
}

test "each listed thing has its own answer or promise" {
  reply = "I've refunded the lamp. I'll check about the postage."
  expect thing_letters(lamp_and_postage, reply) == "ad"
  expect statuses(lamp_and_postage, reply) == [:deferred]
  expect statuses(lamp_and_postage, "I'll check about the postage.") == [:open]
  expect thing_letters(
    "When will the lamp and the chair arrive?",
    "The lamp will arrive on Friday. The chair will arrive soon.",
  ) == "ao"
  expect thing_letters(
    "Can you send a returns label, a receipt and a catalogue?",
    "I've attached a returns label and a receipt.",
  ) == "aao"
  expect thing_letters("Can you send a label and a receipt?", "I've sent both.") == "aa"
}

test "a clause that names nothing goes on about what the reply last named" {
  replies = """
    ao I've refunded the lamp. The refund for your order will take 3 days.
    ao I've refunded the lamp. Your order has been updated. The refund will take 3 days.
    ao I've refunded the lamp. I'll email you to confirm.
    ad I've refunded the lamp. I'll look into the rest.
    ad I've refunded the lamp. I'll check and get back to you.
    ad I've refunded the lamp. As for the postage, I'll check.
    dd I'll check.
    ao Yes. I've refunded the lamp.
    aa Yes. I've also refunded the postage.
    aa Yes, of course. Please keep the lamp.
    aa Sorry about the lamp. I've refunded you.
    ao Sorry about the lamp. I've refunded it.
    aa Sorry about the lamp. I've refunded it and the postage.
    """
  expect wrong_things(lamp_and_postage, replies) == []
  dates = """
    ao The lamp is with the courier. They will deliver on Friday.
    aa The lamp is ready. The chair is ready. They will arrive on Friday.
    aa The lamp is ready. Both will arrive on Friday.
    aa The lamp will arrive on Friday. The other will arrive on Monday.
    oo One of them will arrive on Friday.
    """
  expect wrong_things("When will the lamp and the chair arrive?", dates) == []
}

test "a thing that's only mentioned beside the answer doesn't share it" {
  replies = """
    ao I've refunded the lamp and sent you a confirmation.
    ao I've refunded the lamp because the postage was free.
    ao I've refunded the lamp on your order.
    oa I've refunded the postage on the lamp.
    oa I've refunded the lamp shade and the postage.
    aa I've refunded £4 for the postage and £40 for the lamp.
    aa I've refunded the lamp but not the postage.
    aa I've refunded your order, including the postage.
    """
  expect wrong_things(lamp_and_postage, replies) == []
  dates = """
    ao The lamp will arrive on Friday and the chair soon.
    oa The lamp will arrive soon and the chair on Monday.
    ao The lamp will arrive on Friday, but not the chair.
    ao The lamp will arrive on Friday with the chair to follow.
    ao Everything except the chair will arrive on Friday.
    aa The lamp will arrive on Friday and the chair on Monday.
    aa The lamp will arrive on Friday, and so will the chair.
    aa I can confirm the lamp and the chair will arrive on Friday.
    """
  expect wrong_things("When will the lamp and the chair arrive?", dates) == []
}

test "things that are alike are told apart" {
  (email, reply) = each(
    ("How much are the blue mug and the red one?", "The blue one is £4."),
    ("How much are the lamp and the other lamp?", "The lamp is £4."),
    ("Can you send an invoice and a receipt?", "I've attached the invoice."),
    ("Can I have a refund and a returns label?", "I've refunded you."),
    ("Are the rug and the chair sturdy enough?", "The rug is sturdy."),
    ("Please cancel my order and my subscription.", "I've cancelled your order."),
    ("Are you open on the 24th and the 25th?", "We're open on the 24th."),
  )
  expect thing_letters(email, reply) == "ao"
  expect thing_letters("Do you have the lamp and the chair in stock?", "The table is in stock.")
    == "oo"
}

test "a name that fits two of the things is for neither, unless it's plural" {
  replies = """
    oo I've refunded the lamp.
    aa I've refunded the lamps.
    """
  expect wrong_things("Please refund the desk lamp and the floor lamp.", replies) == []
}

test "the clerk's own link answers for the whole list, but still needs a date to say when" {
  request = "please refund the lamp and the postage #1"
  linked = ruled(request, "i have refunded the lamp #1", true)
  expect statuses(lamp_and_postage, "I've refunded the lamp.", corrections: linked) == [:answered]
  expect statuses(
    "When will the lamp and the chair arrive?",
    "The lamp will arrive on Friday. The chair is slow.",
    corrections: ruled("when will the lamp and the chair arrive #1", "the chair is slow #1", true),
  ) == [:open]
}

test "half an answer doesn't answer for a list with one the, or for a they" {
  pairs = """
    Please refund the lamp and postage. | I've refunded the lamp.
    When will the lamp and chair arrive? | The lamp will arrive on Friday.
    I ordered a lamp and a chair. When will they arrive? | The lamp will arrive on Friday.
    """
  expect pairs_not(:open, pairs) == []
}

test "however two things are listed, it takes an answer for both" {
  (question, answer) = each(
    ("When will _ arrive?", "_ will arrive on Friday."),
    ("Please cancel _.", "I've cancelled _."),
    ("Can you gift wrap _?", "We can wrap _."),
  )
  pronoun = if question.starts_with("When") { "they" } else { "them" }
  email = each(
    question.replace("_", "the lamp and the chair"),
    question.replace("_", "my lamp and chair"),
    "I ordered a lamp and a chair. {question.replace("_", pronoun)}",
    "We bought the lamp and chair, so {question.replace("_", pronoun)}",
  )
  expect statuses(email, answer.replace("_", each("the lamp", "the chair"))) == [:open]
  expect statuses(email, answer.replace("_", "the lamp and the chair")) == [:answered]
  expect statuses(email, answer.replace("_", pronoun)) == [:answered]
}

test "a they that isn't the things before it lists nothing" {
  pairs = """
    I rang the courier and the depot. When will they deliver? | They will deliver on Friday.
    I ordered a lamp and two chairs. When will the chairs arrive? | The chairs will arrive on Friday.
    I ordered a lamp and a chair. When will it arrive? | The lamp will arrive on Friday.
    """
  expect pairs_not(:answered, pairs) == []
}

// --- A thing that's included in the answer ---

test "a thing that's included in the answer is answered" {
  reply = "I've refunded the lamp, including the postage."
  expect statuses(lamp_and_postage, reply) == [:answered]
}

test "however a second thing is included, it shares the answer, and a comma changes nothing" {
  (email, answer) = each(
    ("Please refund the lamp and the chair.", "I've refunded the lamp"),
    ("Please refund the lamp and the chair.", "The lamp has been refunded in full"),
    ("When will the lamp and the chair arrive?", "The lamp will arrive on Friday"),
  )
  joint = each("including", "inclusive of", "which includes", "together with", "as well as")
  pause = each(" ", ", ", " - ")
  expect thing_letters(email, "{answer}{pause}{joint} the chair.") == "aa"
  expect thing_letters(email, "{answer}{pause}{joint} the shade.") == "ao"
}

expect thing_letters(
  "How much are the lamp and the postage?",
  "The lamp is £40, not including the postage.",
) == "ao"

// --- Days and bare names ---

test "an answer for one of two days doesn't answer for both" {
  expect thing_letters(weekend, "We are open on Saturday.") == "ao"
  expect statuses(weekend, "We are open on Saturday.") == [:open]
  reply = each("Yes.", "We are open on Saturday but not Sunday.", "We are open every day.")
  expect statuses(weekend, reply) == [:answered]
}

test "a list with no the is answered just when each of its names is" {
  (asking, telling, first, second, third) = each(
    ("Are you open on _?", "We are open on _.", "Friday", "Saturday", "Sunday"),
    ("Is the shop open _?", "The shop is open _.", "Mondays", "Tuesdays", "bank holidays"),
    ("Do you ship to _?", "Yes, we ship to _.", "Italy", "New Zealand", "Spain"),
    ("How much is postage to _?", "Postage to _ is £4.", "Italy", "France", "Spain"),
    ("Do you sell _?", "We sell _.", "lids", "handles", "hooks"),
  )
  names: List<Text> = each([first, third], [first, second, third])
  told = names.filter(_ => each(true, false))
  if told.is_empty() { return }
  reply =
    each(telling.replace("_", in_words(told)), told.map(it => telling.replace("_", it)).join(" "))
  expect thing_letters(asking.replace("_", in_words(names)), reply)
    == names.map(it => if told.has(it) { "a" } else { "o" }).join("")
}

test "a day is answered for by its short name, a range or a word for them all" {
  replies = """
    ao We are open on Sat.
    ao Yes, on Saturday.
    ao We are open Monday to Saturday.
    ad We are open on Saturday. I'll check about Sunday.
    aa We are open Friday to Sunday.
    aa We are open Saturday/Sunday.
    aa We are open at weekends.
    aa The shop is open every day except Sunday.
    aa We are open on Saturday from 9am to 5pm, and on Sunday from 10am.
    """
  expect wrong_things(weekend, replies) == []
}

test "colours stay one thing, and so does what only has an and in it" {
  email = each(
    "Do you have it in black and white?",
    "Do you have it in Black and White?",
    "Do you sell salt and pepper mills?",
    "Can you deliver between Monday and Friday?",
    "Can I come on Saturday and browse?",
    "How do I wash and dry it?",
    "Can you deliver on Friday, Sam and Jo are away",
  )
  expect thing_letters(email, "") == ""
}

// --- Qualities ---

test "an answer for one of two qualities doesn't answer for both" {
  expect thing_letters(two_qualities, "It is waterproof.") == "ao"
  expect statuses(two_qualities, "It is waterproof.") == [:open]
}

test "a list of qualities is answered just when each of them is" {
  (asking, telling) = each(
    ("Is it _?", "It is _."),
    ("Is the travel mug _?", "Yes, the travel mug is _."),
    ("Are they _?", "They are not _."),
    ("Can you tell me if the mug is _?", "It is _."),
  )
  qualities: List<Text> = each(
    ["waterproof", "dishwasher safe"],
    ["oven safe", "microwave safe"],
    ["in stock", "black and white"],
    ["vegan", "organic", "gluten free"],
  )
  told = qualities.filter(_ => each(true, false))
  if told.is_empty() { return }
  reply =
    each(telling.replace("_", in_words(told)), told.map(it => telling.replace("_", it)).join(" "))
  expect thing_letters(asking.replace("_", in_words(qualities)), reply)
    == qualities.map(it => if told.has(it) { "a" } else { "o" }).join("")
}

test "a quality is answered for by its own word, or by a yes or no for them all" {
  replies = """
    aa Yes, it is.
    aa It is waterproof but not dishwasher safe.
    aa It's neither waterproof nor dishwasher safe.
    aa It is waterproof and can go in the dishwasher.
    ao Yes. It is waterproof.
    ao It is waterproof and safe for children.
    ad It is waterproof. I'll check if it's dishwasher safe.
    oo It is very safe.
    """
  expect wrong_things(two_qualities, replies) == []
}

test "colours, a set phrase and a reason are no list of qualities" {
  email = each(
    "Is it black and white?",
    "Is the rug red, white and blue?",
    "Is it light blue and dark green?",
    "Is it turquoise and white?",
    "Do you have it in mustard and charcoal?",
    "Is it nice and soft?",
    "Is the large salt and pepper mill in stock?",
    "Is it possible to cancel and get a refund?",
    "Can I return it, it's old and broken?",
    "Can I return the lamp, the shade is cracked and dirty?",
  )
  expect thing_letters(email, "") == ""
}

// --- Measurements ---

test "the width doesn't answer for the height too" {
  expect thing_letters(width_and_height, "It is 80 cm wide.") == "ao"
  expect statuses(width_and_height, "It is 80 cm wide.") == [:open]
  reply = each("It is 80 cm wide and 120 cm high.", "It is 80 x 120 cm.")
  expect statuses(width_and_height, reply) == [:answered]
}

test "a list of measurements is answered just when each has its own figure" {
  all = [("width", "wide"), ("height", "tall"), ("depth", "deep")]
  asked = all[..each(2, 3)].list()
  (nouns, adjectives) = (asked.map(it => "the {it.0}"), asked.map(it => Text(it.1)))
  email = each(
    "What are {in_words(nouns)}?",
    "What are {in_words(nouns)} of the shelf?",
    "How {in_words(adjectives)} is it?",
  )
  told = all.list().filter(_ => each(true, false))
  if told.is_empty() { return }
  reply = each(
    "It is {in_words(told.map(it => "80 cm {it.1}"))}.",
    told.map(it => "It is 80 cm {it.1}.").join(" "),
  )
  expect thing_letters(email, reply)
    == asked.map(it => if told.has(it) { "a" } else { "o" }).join("")
}

test "figures with no names answer only if there's one for each measurement" {
  replies = """
    aa It is 80cm by 120cm.
    aa It is 80 cm square.
    aa The width and the height are 80 cm.
    aa The width and height are 80 cm and 120 cm.
    oo It is 80 cm.
    oo It is 80 cm (31 inches).
    ao It is 80 cm wide and quite high.
    ao It is 80 cm wide (height unknown).
    ad It is 80 cm wide. I'll check the height.
    dd I'll check.
    """
  expect wrong_things(width_and_height, replies) == []
  three = "What are the width, the height and the depth of the shelf?"
  expect thing_letters(three, "The shelf is 80 x 120 cm.") == "ooo"
  expect thing_letters(three, "The shelf is 80 x 120 x 40 cm.") == "aaa"
  expect thing_letters("What are the size and the weight?", "It is 80 x 120 cm.") == "ao"
}
