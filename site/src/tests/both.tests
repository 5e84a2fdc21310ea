// A "both" answers two requests.
import ./helpers { in_words, statuses, thing_letters, two_qualities, wrong_things }

test "a both answers two requests" {
  reply = each("I've cancelled both.", "Yes to both.")
  expect statuses("Can you cancel the lamp? Can you cancel the chair?", reply)
    == [:answered, :answered]
  email = "Can you wrap it? Can you add a card?"
  expect statuses(email, "Yes to both.") == [:answered, :answered]
  expect statuses("{email} Is it oak?", "Yes to both.") == [:open, :open, :open]
}

test "a both answers just when there are two requests that it could be for" {
  (asking, reply) = each(
    ("Can you cancel the _?", "I've cancelled both."),
    ("Please cancel the _.", "Yes. Both have been cancelled."),
    ("Can you cancel the _?", "Neither can be cancelled."),
    ("Can you wrap the _?", "No to both, sorry."),
    ("Can you wrap the _?", "We can do both."),
    ("Is the _ in stock?", "We have both in stock."),
    ("When will the _ arrive?", "Both will arrive on Friday."),
    ("How much is the _?", "Both are £40."),
  )
  [lamp, chair, rug] =
    ["lamp", "chair", "rug"].map(it => asking.replace("_", it)) else panic("there are three")
  expect statuses("{lamp} {chair}", reply) == [:answered, :answered]
  expect statuses("{lamp} Where is your shop? {chair}", reply) == [:answered, :open, :answered]
  expect statuses("{lamp} {chair} {rug}", reply) == [:open, :open, :open]
}

test "a both that's about something else doesn't answer a second request" {
  (email, reply) = each(
    ("Is the lamp in stock? Is the chair in stock?", "It's in stock in both colours."),
    ("Is the lamp in stock? Is the chair in stock?", "Both lamps are in stock."),
    ("Can you cancel the lamp? Can you cancel the chair?", "We can't cancel both."),
    ("Can you cancel the lamp? Can you refund the chair?", "I've cancelled both."),
    ("Can you send a receipt and a label? Is it oak?", "Yes to both."),
  )
  expect statuses(email, reply)[1] == :open
}

test "a both passes over a third request that's answered already, or isn't quoted" {
  pair = "Can you wrap it? Can you add a card?"
  expect statuses("Is it oak? {pair}", "It is oak. Yes to both.")
    == [:answered, :answered, :answered]
  expect statuses("Is it oak? {pair}", "> {pair}\nYes to both.") == [:open, :answered, :answered]
}

test "attaching both answers a request to send two papers" {
  email = "Can you send me a receipt and a returns label?"
  expect thing_letters(email, "Both are attached.") == "aa"
  expect statuses(email, "Both are attached.") == [:answered]
}

test "however papers are asked for, attaching both answers for two and not for three" {
  asking = each("Can you send me _?", "Please email me _.", "Could I have _?", "I need _.")
  reply = each("Both are attached.", "I've attached both.", "They are both enclosed.")
  papers: List<Text> = ["a receipt", "a returns label", "a catalogue"]
  expect statuses(asking.replace("_", in_words(papers[..2])), reply) == [:answered]
  expect statuses(papers[..2].map(it => asking.replace("_", it)).join(" "), reply)
    == [:answered, :answered]
  expect thing_letters(asking.replace("_", in_words(papers)), reply) == "ooo"
  expect statuses("Is it oak? {asking.replace("_", in_words(papers[..2]))}", reply)
    == [:open, :answered]
}

test "a both is for two of three things only once those two are named" {
  replies = """
    ooo I've refunded both.
    aao I'm sorry about the lamp and the chair. I've refunded both.
    aaa I've refunded them all.
    """
  expect wrong_things("Please refund the lamp, the chair and the rug.", replies) == []
}

test "a both for a list still answers it beside another answer" {
  (email, both) = each(
    ("Can you send me a receipt and a returns label?", "Both are attached."),
    (two_qualities, "Yes to both."),
  )
  reply = each("{both} It will arrive on Friday.", "It will arrive on Friday. {both}")
  expect statuses("{email} When will it arrive?", reply) == [:answered, :answered]
}
