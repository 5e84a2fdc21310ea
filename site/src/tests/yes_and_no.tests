// What counts as a yes or a no, and which request it's for.
import ../answers/status { Status }
import ../email/email { Email }
import ../reply/statement { statements_of }
import ../review/corrections { Corrections }
import ../review/review { Review }
import ./helpers { pairs_not, ruled, statuses, values }

// --- A short answer such as "Not yet" ---

test "a short yes or no answers" {
  pairs = """
    Do you have it in green? | Not yet.
    Do you have it in green? | Not at the moment.
    Do you have it in green? | Not any more.
    Do you have it in green? | We do!
    Do you have it in green? | Not yet, but I'll email you when it's in.
    """
  expect pairs_not(:answered, pairs) == []
  expect statuses("Has it shipped? When will my order arrive?", "Not yet.") == [:answered, :open]
}

test "what only opens like a short yes or no doesn't answer" {
  email = "Do you have it in green?"
  expect statuses(email, each("Not sure.", "Not to worry.")) == [:open]
  expect statuses(email, "Not sure, I'll check.") == [:deferred]
}

const short_answers: List<Text> = [
  "Not yet", "Not just yet", "Not at the moment", "Not at present", "Not any more", "Not anymore",
  "Not right now", "Not currently", "No longer", "We do", "We don't", "We do indeed", "We have",
  "We don't at the moment",
]

test "a short answer does just what a plain no does, wherever it stands" {
  email = each(
    "Do you have it in green?",
    "Do you have it in green? When will my order arrive?",
    "Where is my order? Do you have it in green? How much is it?",
  )
  reply = each(
    "_.",
    "Hi Jo,\n\n_!\n\nKind regards,\nSam",
    "Sorry, _.",
    "_, sorry.",
    "_, but I'll email you when it's in.",
    "_, I'll email you when it's in.",
    "_, I'll check.",
    "_. It will arrive on Friday.",
  )
  answer = short_answers[each(0..short_answers.size)]
  expect statuses(email, reply.replace("_", answer)) == statuses(email, reply.replace("_", "No"))
}

test "a bare yes or no doesn't say where, and never says when, even if it's linked by hand" {
  answer = (short_answers + ["Yes", "No", "Sadly not", "It will"])[each(0..short_answers.size + 4)]
  email = Email(each("When will it arrive?", "Do you know when it will ship?", "When was it sent?"))
  [request] = email.requests else panic("the email is one question")
  reply = each("{answer}.", "> {request.text}\n{answer}.", "1. {answer}.")
  linked = ruled("{request.wording} #1", "{statements_of(reply)[0].wording} #1", true)
  expect Review(email, reply, each(Corrections {}, linked)).items[0].status == :open
  expect statuses("Where is my order?", "{answer}.") == [:open]
}

test "a short answer that repeats a verb has to stand alone, and goes with that verb's question" {
  email = "Do you have it in green? Is it oak?"
  expect statuses(email, "We do!") == [:answered, :open]
  expect statuses(email, "It isn't.") == [:open, :answered]
  expect statuses(email, "Not yet.") == [:open, :open]
  open = """
    Is it oak? | We do!
    Do you have it in green? | Not yet sure.
    Do you have it in green? | We do apologise.
    Do you have it in green? | We don't know.
    Do you have it in green? | We do, however, sell lids.
    """
  expect pairs_not(:open, open) == []
}

// --- A word for yes or no inside another remark ---

test "a closing line doesn't answer a forgotten question, and a real yes or no does" {
  email = "Can you gift wrap it? When will it arrive?"
  (last, status) = each(
    ("If you have any other questions, I'm happy to help.", Status.open),
    ("Happy to help!", Status.open),
    ("Of course, do get in touch if you need anything else.", Status.open),
    ("No signature is needed.", Status.open),
    ("You will definitely love it.", Status.open),
    ("Yes, of course.", Status.answered),
    ("Yes, we'd be happy to.", Status.answered),
    ("No problem.", Status.answered),
    ("No, sorry.", Status.answered),
  )
  expect statuses(email, "It will arrive on Friday.\n\n{last}") == [status, :answered]
}

const favours_and_facts = [
  "Can you gift wrap it?",
  "Please leave it in the porch.",
  "Is the lamp dimmable?",
  "Do you ship to Ireland?",
]

test "no word for yes or no answers anything from inside another remark" {
  set_time_limit(120s)
  question = favours_and_facts[each(0..favours_and_facts.size)]
  remark = each(
    "We're always happy to hear from you.",
    "I'm happy to answer any other questions.",
    "No need to thank me.",
    "No doubt you'll love it.",
    "No-one has to be in.",
    "No signature is needed on delivery.",
    "You will certainly love the lamp.",
    "It's absolutely beautiful.",
    "It is definitely worth the wait.",
    "Of course, we're here to help.",
    "Of course, just ask if you have any more questions.",
    "You'll love it, of course.",
    "If you need anything else, that's no problem.",
    "No problem if you have any other questions.",
    "Unfortunately I can't give you a time.",
    "It has been a busy month, I'm afraid.",
    "Sadly, prices are going up.",
    "Well done!",
    "We only use recycled boxes.",
  )
  expect statuses(question, remark) == [:open]
  for gap in [" ", "\n\n"] {
    expect statuses("{question} How much is it?", "It's £5.{gap}{remark}") == [:open, :answered]
  }
}

test "a real yes or no answers, with or without terms, and whatever closes the reply" {
  set_time_limit(120s)
  question = favours_and_facts[each(0..favours_and_facts.size)]
  answer = each(
    "Certainly.",
    "Of course, Jo!",
    "We definitely can.",
    "We'd be more than happy to do that for you.",
    "I'm happy to help with that.",
    "That's no problem at all.",
    "That is fine.",
    "Of course, as long as you order by noon.",
    "Of course, just add a note at checkout.",
    "No problem if you order today.",
    "No we can't.",
    "I'm afraid not.",
    "Unfortunately, that's not something we offer.",
    "That's not possible, sadly.",
  )
  for closing in ["", " If you have any other questions, I'm happy to help."] {
    expect statuses("{question} How much is it?", "It's £5.\n\n{answer}{closing}")
      == [:answered, :answered]
  }
}

// --- One yes for a whole sentence ---

const wrap_and_deliver = "Can you wrap it and deliver it on Friday?"

test "a bare yes or no answers both requests of one sentence" {
  expect statuses(wrap_and_deliver, each("Yes, of course.", "No, sorry.")) == [:answered, :answered]
  expect statuses(wrap_and_deliver, "Yes, we can wrap it.") == [:answered, :open]
  expect statuses("Please cancel my order and refund me.", "That's all done.")
    == [:answered, :answered]
  expect statuses("Can you wrap it? Can you add a card?", "Yes.") == [:open, :open]
}

test "a bare yes or no answers all of one sentence, just if it could go with nothing else" {
  sentence = each(
    wrap_and_deliver,
    "Please cancel my order and refund me.",
    "I'd like to return it and get a refund.",
  )
  verdict = each("Yes.", "Hi Jo, yes, we can.", "Sorry, we can't.", "No problem at all!", "Done.")
  both: List<Status> = [:answered, :answered]
  expect statuses(sentence, verdict) == both
  expect statuses("{sentence} How much is the vase?", verdict) == both + [:open]
  expect statuses("{sentence} How much is the vase?", "{verdict} The vase is £4.")
    == both + [:answered]
  expect statuses("{sentence} Is it oak?", "It is oak.\n\n{verdict}") == both + [:answered]
  expect statuses("{sentence} Is it oak?", "> {sentence}\n{verdict}") == both + [:open]
  if not verdict.contains("can") {
    expect statuses("{sentence} Is it oak?", verdict) == [:open, :open, :open]
  }
}

test "a yes that's qualified, or is about something else, doesn't answer the whole sentence" {
  reply = each(
    "Yes to the first.",
    "Yes, but only one.",
    "Yes and no.",
    "Yes. I'll check.",
    "The vase is £4. No problem.",
  )
  expect not statuses("{wrap_and_deliver} How much is the vase?", reply)[..2].has(:answered)
  expect statuses("Can you cancel the lamp and refund the chair?", "Yes. I've cancelled the rug.")
    == [:open, :open]
  expect statuses("Is it oak and can you wrap it?", "Yes, we can.") == [:open, :answered]
  expect statuses("Can you wrap it, and how much is that?", "Yes.") == [:answered, :open]
}

// --- A yes before another answer or a promise ---

test "a yes counts before a promise to tell, unless the promise leaves it open" {
  expect statuses("Can I have a refund?", "Yes, I'll email you to confirm.") == [:answered]
  expect statuses("Is it oak?", each("Yes, I'll text you if it is.", "Yes, I'll let you know."))
    == [:deferred]
}

test "a short yes or no counts though the next answer follows it" {
  (email, reply) = each(
    ("Do you ship to France? How much is postage?", "Yes, we do. Postage is £9."),
    ("Do you ship to France? How much is postage?", "Yes we do, and postage is £9."),
    ("Can you gift wrap it? When will it arrive?", "Yes, of course. It will arrive on Friday."),
    ("Can you gift wrap it? When will it arrive?", "Yes, and it will arrive on Friday."),
    ("Is it oak? How wide is it?", "No, it isn't.\nIt's 80 cm wide."),
    ("Are you open on Sunday? Where is my order?", "No, sorry. Your order is at the Leeds depot."),
    (
      "Please cancel my order. When will I get my refund?",
      "That's done. Your refund will take 5 days.",
    ),
  )
  for letter in [reply, "Hi Jo,\n\n{reply}\n\nKind regards,\nSam"] {
    expect statuses(email, letter) == [:answered, :answered]
    expect Review(Email(email), letter, Corrections {}).is_ready()
  }
}

test "a yes counts before a promise, but not as politeness or as part of the next answer" {
  email = "Can you gift wrap it? When will it arrive?"
  expect statuses(email, "Yes, we can. I'll ask the courier when it will arrive.")
    == [:answered, :deferred]
  for reply in [
    "No problem. It will arrive on Friday.",
    "Of course. It will arrive on Friday.",
    "Yes, it will arrive on Friday.",
    "It will arrive on Friday. No problem.",
  ] {
    expect statuses(email, reply) == [:open, :answered]
  }
}

test "a yes that could go with another question leaves the first" {
  expect statuses(
    "Is it oak? Can you wrap it? When will it arrive?",
    "Yes. It will arrive on Friday.",
  ) == [:open, :open, :answered]
  expect statuses("Is it oak? Can you tell me how much postage is?", "Yes. Postage is £4.")
    == [:open, :answered]
  expect statuses("Is it oak? Can you wrap it?", "Yes. We can wrap it.") == [:open, :answered]
}

// Each has a question, a way to ask it that could take a yes, an answer and a promise.
const questions_for_values = [
  (
    "When will it arrive?",
    "Do you know when it will arrive?",
    "it will arrive on Friday",
    "I'll ask the courier when it will arrive",
  ),
  (
    "How long does delivery take?",
    "Please tell me how long delivery takes.",
    "delivery takes 3 days",
    "I'll let you know how long delivery takes",
  ),
  (
    "How much is postage?",
    "Can you tell me how much postage is?",
    "postage is £9",
    "I'll check the postage",
  ),
  ("How wide is it?", "Any idea how wide it is?", "it's 80 cm wide", "I'll check how wide it is"),
  (
    "Where is your shop?",
    "Could you tell me where your shop is?",
    "our shop is in Leeds",
    "I'll find out where the shop is",
  ),
]

fn as_sentence(clause: Str) -> Text { "{clause[..1].upper_ascii()}{clause[1..]}." }

test "any short yes or no answers its request, however the reply goes on to any value" {
  set_time_limit(120s)
  (asked, verdict) = each(
    ("Do you ship to France?", "Yes, we do"),
    ("Do you sell lids?", "We don't"),
    ("Can you gift wrap it?", "Yes"),
    ("Can you gift wrap it?", "Of course we can"),
    ("Can I pay by card?", "I'm afraid not"),
    ("Is it oak?", "No"),
    ("Is it in stock?", "Not yet"),
    ("Is it in stock?", "Yes, Jo"),
    ("Please add a note.", "All done"),
  )
  (question, _, answer, promise) = questions_for_values[each(0..questions_for_values.size)]
  for (next, status) in [(answer, Status.answered), (promise, Status.deferred)] {
    for reply in [
      "{verdict}. {as_sentence(next)}",
      "Hi Jo,\n{verdict}\n{as_sentence(next)}",
      "{verdict}, and {next}.",
      "Thanks for your email. {verdict} and {next}.",
    ] {
      expect statuses("{asked} {question}", reply) == [:answered, status]
      expect statuses("{question} {asked}", reply) == [status, :answered]
    }
  }
}

test "before any value, a yes that could mean something else answers nothing" {
  set_time_limit(120s)
  (question, politely, answer, _) = questions_for_values[each(0..questions_for_values.size)]
  next = each(". {as_sentence(answer)}", ", and {answer}.")
  expect statuses("Is it oak? {politely}", "Yes{next}") == [:open, :answered]
  expect statuses("Is it oak? Can you wrap it? {question}", "Yes{next}")
    == [:open, :open, :answered]
  expect statuses("Can you wrap it? {question} Is it oak?", "Yes{next} We'll wrap it in blue.")
    == [:answered, :answered, :open]
  expect statuses("Is it oak? Can you tell me its weight? {question}", "Yes{next}")
    == [:open, :open, :answered]
  expect statuses("Is it oak? Can you wrap it? {question}", "It's oak. Yes{next}")
    == [:answered, :open, :answered]
  for opening in [
    "No problem", "Of course", "Not a problem, Jo", "That's no trouble", "Certainly",
  ] {
    expect statuses("Can you wrap it? {question}", opening + next) == [:open, :answered]
  }
}

test "a yes before a value is for all that one sentence asks, or for the question that it echoes" {
  expect statuses("Is it oak and can you wrap it? How much is it?", "Yes, and it's £40.")
    == [:answered, :answered, :answered]
  expect statuses("Is it oak and can you wrap it? How much is it?", "Yes. I'll check the price.")
    == [:answered, :answered, :deferred]
  expect statuses(
    "Do you ship to France? How much is postage? Can you wrap it?",
    "Yes, we do. Postage is £9. We can wrap it.",
  ) == [:answered, :answered, :answered]
}

test "a yes that could go with two is still for the one whose date comes next" {
  expect statuses(
    "Is it oak? Can you refund me? When will I get the refund?",
    "Yes. The refund will take 5 days.",
  ) == [:open, :answered, :answered]
}

// --- A yes and a price ---

test "a price after a yes counts, unless it's the one that the yes confirms" {
  email = "Is it in stock? How much is it?"
  for reply in ["Yes, it's £40.", "Yes, and it's £40.", "Yes. It's £40."] {
    expect statuses(email, reply) == [:answered, :answered] and values(email, reply) == ["£40"]
  }

  expect statuses(email, "Yes, it is.") == [:answered, :open]
  expect statuses("Is it £40? How much is postage?", "Yes, it's £40.") == [:answered, :open]
}

test "a yes and a price answer what they would with a full stop between them" {
  set_time_limit(120s)
  (email, wanted) = each(
    ("Is it in stock? How much is it?", [Status.answered, :answered].list()),
    ("What does it cost? Do you have it in green?", [Status.answered, :answered].list()),
    ("Is the lamp in stock? How much is the lamp?", [Status.answered, :answered].list()),
    ("Can you wrap it? How much would that be?", [Status.answered, :answered].list()),
    ("Is the lamp in stock? How much is the mug?", [Status.answered, :open].list()),
    ("Is it in stock? When will it arrive?", [Status.answered, :open].list()),
    ("Is it oak, and can you wrap it? How much is it?", List.filled(3, Status.answered)),
    ("Is it oak? Can you wrap it? How much is it?", [Status.open, :open, :answered].list()),
    ("Is it oak? How much is it? How much is postage?", [Status.answered, :answered, :open].list()),
  )
  verdict = each("Yes", "Yep", "Absolutely")
  price = each("it's £40", "they are £40 each", "that would be £40", "the price is £40", "£40")
  expect statuses(email, "{verdict}. {price}.") == wanted
  for joint in [", ", " - ", ", and "] {
    expect statuses(email, "{verdict}{joint}{price}.") == wanted
    expect values(email, "{verdict}{joint}{price}.").all(it => it == "£40")
  }
}

test "a price that's confirmed, or is only a yes's terms, is not the one that's asked for" {
  question = each("How much is postage?", "How much is it?", "What is the total?")
  (asked, reply) = each(
    ("Is the lamp £40?", "Yes, it's £40."),
    ("Is wrapping £3?", "No, it's £4."),
    ("Can I have it for £30?", "Yes, £30 is fine."),
    ("Can you wrap it?", "Yes, if you spend £40."),
    ("Can you wrap it?", "Yes, for orders over £40."),
    ("Is it on sale?", "Yes, it's 20% off."),
    ("Is it on sale?", "Yes, it's £5 off."),
  )
  expect statuses("{asked} {question}", reply)[1] == :open
}

test "a yes before a bare price isn't left for a forgotten question" {
  joint = each(". ", ", ", ", and ")
  expect statuses(
    "Is it oak? Can you wrap it? How much would that be?",
    "Yes{joint}it's £3. We'll wrap it in blue.",
  ) == [:open, :answered, :answered]
}
