// What's done to one thing, or said of it, doesn't answer for another.
import ./helpers { pairs_not, ruled, statuses }

// --- A job that's done to something else ---

test "doing the job to something else doesn't answer" {
  pairs = """
    Can you change my address? | I've changed the size to a 12.
    Can you refund the postage? | I've refunded the lamp.
    Can you cancel the lamp? | I have cancelled the chair.
    Please change the delivery address. | I've changed the delivery date.
    Can you send a replacement lid? | I've sent a replacement handle.
    """
  expect pairs_not(:open, pairs) == []
  expect statuses(
    "Can you change my address? When will my order arrive?",
    "I've changed the size to a 12. It will arrive on Friday.",
  ) == [:open, :answered]
}

test "doing the job to the thing that's named, to no other or to the whole order answers" {
  pairs = """
    Can you cancel the lamp? | I've cancelled it.
    Can you cancel the lamp? | I've cancelled your order.
    Can you cancel the lamp? | I've cancelled the lamp and the chair.
    Can you cancel my order? | I've cancelled the lamp.
    Can you refund the lamp? | I've refunded £40 to your card.
    Can you send a replacement lid? | I've sent a new one.
    """
  expect pairs_not(:answered, pairs) == []
}

// Each job as it's asked for, and as it's been done.
const jobs = [
  ("cancel", "cancelled"), ("refund", "refunded"), ("change", "changed"), ("replace", "replaced"),
  ("repair", "fixed"), ("gift wrap", "wrapped"), ("send", "posted"), ("remove", "removed"),
  ("engrave", "engraved"),
]

test "whatever the job, and however it's reported, it answers only for the thing it was done to" {
  (job, done) = jobs[each(0..jobs.size)]
  (thing, other) = each(("lamp", "chair"), ("desk lamp", "floor lamp"), ("teapot", "teapot lid"))
  email = each("Can you {job} the {thing}?", "Please {job} the {thing} on my order.")
  reply = each(
    "Yes, I've {done} the _.",
    "Of course. We'll {job} your _ today.",
    "Yes, the _ has now been {done}.",
    "Yes, I've {done} the _ on order 48213.",
    "Yes, I've {done} the rug, the vase and the _.",
    "Yes, I've {done} the _. It was {done} this morning.",
    "> {email}\nI've {done} the _.",
    "1. Done. I've {done} the _.",
  )
  expect statuses(email, reply.replace("_", thing)) == [:answered]
  expect statuses(email, reply.replace("_", other)) == [:open]
}

test "two jobs that are done to each other's things answer neither request" {
  (job, done) = jobs[each(1..jobs.size)]
  email = "Can you cancel the lamp? Can you {job} the chair?"
  joint = each(" and ", ". I've ")
  expect statuses(email, "I've cancelled the chair{joint}{done} the lamp.") == [:open, :open]
  expect statuses(email, "I've cancelled the lamp{joint}{done} the chair.")
    == [:answered, :answered]
}

test "a job's thing is found wherever it's named, and by the words that a shop uses" {
  open = """
    Can you refund the postage? | I've refunded £40 to your card for the lamp.
    Can you refund the postage? | I've refunded the lamp. The refund will take 3 days.
    Can you refund the postage? | I'll ring the bank and refund the lamp.
    I'd like a refund on the lamp. | I've refunded the postage on the lamp.
    Can you cancel the lamp? | Your order for the chair has been cancelled.
    Can you cancel the lamp? | I've cancelled the chair, not the lamp.
    Can the lamp be cancelled? | I've cancelled your chair order.
    Can you update my address? | I've updated your email address.
    Can you change the size of the dress? | I've changed the colour of the dress.
    Can you replace the lid? | A new handle is on its way.
    """
  expect pairs_not(:open, open) == []
  expect statuses("The lamp is too big. Can you cancel it?", "I've cancelled the chair.")
    == [:open, :open]
  answered = """
    Can you refund the postage? | I've refunded the delivery charge.
    Can you refund the lamp? | I've refunded £4 for the postage and £40 for the lamp.
    Can you refund the lamp? | I've refunded your card, sorry for the bother.
    Can you refund the lamp? | I've refunded it. I've refunded the postage too.
    Can you cancel the lamp? | I've cancelled order WEB 1042.
    Can you cancel the lamp? | Yes. I've also cancelled the chair.
    Can you send the lamp today? | Yes. I'll send you the tracking number.
    Can you cancel the lamp? | No, I can only cancel the chair.
    Can you cancel order number 48213? | I've cancelled the lamp.
    Can you change my delivery address? | I've changed your address.
    Can you change the delivery date? | I've changed the delivery to Friday.
    Can you change the dress to a 12? | I've changed the size.
    Can you change the lamp to blue? | I've changed the colour.
    Can I exchange the lamp for a chair? | Yes, I'll send you a new chair.
    Can you send a replacement lid? | I've sent you a returns label. A replacement is on its way.
    Can you repair my necklace? | I've fixed the clasp on your necklace.
    Can you repair my ring? | Yes, we repair jewellery.
    Can you recommend a lamp? | Yes, I recommend the Lumo.
    """
  expect pairs_not(:answered, answered) == []
}

test "the clerk can answer with a job that's done to something else" {
  linked = ruled("can you cancel the lamp #1", "i have cancelled the light #1", true)
  (email, reply) = ("Can you cancel the lamp?", "I've cancelled the light.")
  expect statuses(email, reply) == [:open]
  expect statuses(email, reply, corrections: linked) == [:answered]
}

test "the day or the price of a job on something else doesn't answer" {
  pairs = """
    When will you refund the lamp? | I'll refund the chair on Friday.
    When will you ship the lamp? | I'll ship the chair on Friday.
    How much is it to repair the lamp? | It's £20 to repair the chair.
    """
  expect pairs_not(:open, pairs) == []
}

test "whatever the job, its day or its price answers only for the thing that it's done to" {
  (job, done) = jobs[each(0..jobs.size)]
  (email, reply) = each(
    ("When will you {job} the lamp?", "I'll {job} _ on Friday."),
    ("When can you {job} my lamp?", "We can {job} _ in 3 days."),
    ("When will you {job} the lamp?", "> When will you {job} the lamp?\nI'll {job} _ on Friday."),
    ("How much would it cost if you could {job} the lamp?", "We can {job} _ for £20."),
  )
  for thing in ["the lamp", "it", "your order", "the chair and the lamp"] {
    expect statuses(email, reply.replace("_", thing)) == [:answered]
  }

  expect statuses(email, reply.replace("_", "the chair")) == [:open]
  expect statuses(email, "I've {done} the chair. That takes 3 days and costs £5.") == [:open]
}

// --- The date of other goods ---

test "the day that another thing is delivered doesn't say when this one arrives" {
  expect statuses("When will the lamp arrive?", "We will deliver the chair on Friday.") == [:open]
}

test "wherever the goods are named, their date answers only for them" {
  reply = each(
    "The _ will arrive on Friday.",
    "We will deliver the _ on Friday.",
    "I'll post your _ tomorrow.",
    "We're shipping the _ on Monday.",
    "The courier delivers your _ on Friday.",
  )
  email = each("When will the lamp arrive?", "When is my lamp due?")
  expect statuses(email, reply.replace("_", each("lamp", "order", "parcel"))) == [:answered]
  expect statuses(email, reply.replace("_", "chair")) == [:open]
  expect statuses("When will my order arrive?", reply.replace("_", "chair")) == [:answered]
}

expect statuses("When will it get to Leeds?", "We will deliver the chair on Friday.")
  == statuses("When will it get to Leeds?", "We will deliver it on Friday.")

// --- A word that two questions share ---

test "an answer to one question leaves a forgotten one that shares a word with it" {
  (email, reply) = each(
    ("Is the cake nut free? How much is postage?", "Postage is free."),
    ("Does the cake contain nuts? Does it contain gluten?", "The cake does not contain gluten."),
    ("Is it safe for babies? When will it arrive?", "It will arrive safe and sound on Friday."),
    ("Is the lamp in stock? How much is the mug?", "The mug is in stock and costs £12."),
    (
      "Is the vase dishwasher safe? Can I return the scarf?",
      "Yes, as long as the scarf is unworn.",
    ),
  )
  expect statuses(email, reply) == [:open, :answered]
}

expect statuses("Is the lamp in stock?", "The chair is in stock.") == [:open]

// No answer here says anything of another row's question, though many share its words.
const questions_and_answers = [
  ("Is the cake nut free?", "The cake is nut free."),
  ("Is the cake egg free?", "Yes, it's free from eggs."),
  ("Does the cake contain soya?", "The cake does not contain soya."),
  ("Does the cake contain gluten?", "No, it contains no gluten."),
  ("How much is postage?", "Postage is free."),
  ("Is the rattle safe for babies?", "The rattle is safe for babies."),
  ("Is the vase dishwasher safe?", "It is dishwasher safe."),
  ("When will my order arrive?", "It will arrive safe and sound on Friday."),
  ("Does the radio have stereo sound?", "The radio has stereo sound."),
  ("Are you open on Friday?", "We're open on Friday."),
  ("Is the desk lamp in stock?", "The desk lamp is in stock."),
  ("Is the floor lamp in stock?", "Yes, we have the floor lamp in stock."),
  ("How much is the mug?", "The mug is in stock and costs £12."),
  ("When will the rug be back in stock?", "The rug has gone, but it will be in stock on Monday."),
  ("Is the bowl hand painted?", "It is painted by hand."),
  ("Can I wash the quilt?", "You can wash it by hand."),
  ("Can I return the scarf?", "Yes, as long as the scarf is unworn."),
]

test "of any two questions, a reply to one leaves the other unanswered" {
  set_time_limit(120s)
  (asked, answer) = questions_and_answers[each(0..questions_and_answers.size)]
  (forgotten, _) = questions_and_answers[each(0..questions_and_answers.size)]
  if asked == forgotten { return }
  expect statuses("{forgotten} {asked}", answer) == [:open, :answered]
  expect statuses("{asked} {forgotten}", answer) == [:answered, :open]
}

test "what's said of one thing answers for that thing, and for no other" {
  set_time_limit(120s)
  (question, answer) = each(
    ("Is the _ in stock?", "The _ is in stock."),
    ("Is the _ in stock?", "Yes, the _ is in stock."),
    ("Is the _ still available?", "I'm afraid the _ has sold out."),
    ("Do you have the _ in stock?", "We have the _ in stock."),
    ("Do you sell _s?", "We sell _s."),
    ("Can you tell me if the _ is waterproof?", "Our _s are waterproof."),
    ("Is the _ waterproof?", "_s are waterproof."),
    ("Does the _ come in green?", "The _ comes in green."),
    ("Does the _ contain lead?", "The _ contains no lead."),
    ("I like the _. Is it oak?", "The _ is oak."),
    ("When will the _ be back in stock?", "The _ will be back in stock on Friday."),
    ("How wide is the _?", "The _ is 80 cm wide."),
    ("What colour is the _?", "The _ is green."),
  )
  (theirs, other) = each(("lamp", "chair"), ("desk lamp", "floor lamp"), ("lamp", "lamp shade"))
  expect statuses(question.replace("_", theirs), answer.replace("_", other)) == [:open]
  expect statuses(question.replace("_", theirs), answer.replace("_", theirs)) == [:answered]
}

expect statuses(
  "Is the mug in stock? Can you wrap the lamp?",
  "I've wrapped the lamp, which was in stock.",
) == [:open, :answered]

test "an answer may have another way to name the thing that was asked about" {
  pairs = """
    Is the lamp in stock? | We have plenty in stock.
    Is the lamp in stock? | The lamp itself is in stock.
    Is the shelf in stock? | The shelves are in stock.
    Is the blue mug in stock? | The blue is in stock.
    Is the jacket waterproof? | The fabric is waterproof.
    Is there a warranty? | The lamp has a 2-year warranty.
    Does the lamp come with a bulb? | A bulb is included.
    Does the cake contain nuts? | Yes, it contains almonds.
    Is it safe for babies? | It's completely safe.
    How much are the mugs? | A set of mugs is £40.
    """
  expect pairs_not(:answered, pairs) == []
}

test "a sentence that names what each question asks about answers both" {
  (email, reply) = each(
    ("Does the cake contain nuts? Does it contain gluten?", "It contains no nuts or gluten."),
    ("Is the lamp in stock? How much is it?", "The lamp is in stock at £12."),
    ("Is it nut free? Is it gluten free?", "It's nut and gluten free."),
    ("Can you wrap it for Christmas? How much is wrapping?", "We can wrap it for £3."),
    ("Can you engrave a name on it? How much is engraving?", "Yes, we can engrave it for £5."),
    ("Is the lamp in stock? Is the chair in stock?", "The chair and the lamp are in stock."),
  )
  expect statuses(email, reply) == [:answered, :answered]
}
