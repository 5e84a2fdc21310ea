import ../email/email { Email }
import ../tests/rows { wrong_readings }
import ../text/words { wording }

fn card_kinds(email: Str, added: [Text] = []) -> Text {
  Email(email, added).requests.map(it => Text(it.problem?.kind.name else "request")).join(", ")
}

// "//" is a line break.
fn cards_read(email: Str) -> Text { card_kinds(email.replace("//", "\n")) }

test "each problem has a card among the requests, in the email's order" {
  rows = """
    My lamp arrived broken and I was charged twice. When will the chair come? | damaged, charged, request
    Do you sell plates? You sent the blue one, I ordered green. | request, wrong
    I ordered two mugs but only one arrived. | missing
    My order still hasn't arrived. | late
    It arrived safely and nothing was broken.
    The parcel was late but it has now turned up.
    Very disappointed.
    If it arrives broken, can I return it? | request
    Subject: Lamp arrived broken////My lamp arrived broken. | damaged
    Do you sell bulbs?////On 4 Jan 2027, Jo wrote://> My lamp arrived broken. | request
    My lamp is broken, please help. | damaged
    Please call me, as the lamp is broken. | request, damaged
    I have two questions://- the lamp is broken//- the price of bulbs | damaged, request
    """
  expect wrong_readings(rows, cards_read) == []
}

test "a request for the remedy, or for the late thing's date or place, stands for the problem" {
  rows = """
    The vase is cracked. Can you send a new one? | request
    The teapot leaks. Can you replace it? | request
    I'd like a refund, as the vase is cracked. | request
    The lid is missing. Please send it. | request
    I was charged twice. Please refund the second payment. | request
    My order still hasn't arrived. Where is it? | request
    My lamp is late. When will I get it? | request
    I still haven't had my refund. When will it come? | request
    The lamp and the chair are broken. Please replace both. | request
    The lamp is broken. Please replace it. The chair is scratched. Can you replace it? | request, request
    The vase is cracked and I was charged twice. Can you send a new one? | charged, request
    The lamp is broken and the chair is scratched. Please refund the chair. | damaged, request
    The vase is cracked. I was charged twice, please refund me. | damaged, request
    """
  expect wrong_readings(rows, cards_read) == []
}

test "a request for something else, or for either of two problems, leaves each problem its card" {
  rows = """
    The vase is cracked. Do you sell plates? | damaged, request
    The vase is cracked. How much is a new one? | damaged, request
    The vase is cracked. Can I buy another? | damaged, request
    The vase is cracked. What is your refund policy? | damaged, request
    The vase is cracked. Can you refund the chair? | damaged, request
    The vase is cracked. I bought a chair too. Can you exchange it? | damaged, request
    The vase is cracked. When will it arrive? | damaged, request
    The lid is missing. Can you send me a photo? | missing, request
    I was charged twice. Can you send a new one? | charged, request
    My lamp is late. When will the chair arrive? | late, request
    My lamp is late. When do you open? | late, request
    My lamp is late. Where are you? | late, request
    My order is late. Can you refund the chair? | late, request
    It arrived broken. Can you refund the postage? | damaged, request
    My lamp is late. I also ordered a chair. When will it arrive? | late, request
    My lamp is late. Why? | late, request
    My refund is late. Where is my order? | late, request
    The vase is cracked and I was charged twice. Can I have a refund? | damaged, charged, request
    """
  expect wrong_readings(rows, cards_read) == []
}

test "adding a sentence gives its problem a card, but never a second" {
  expect card_kinds("The vase is cracked.", ["the vase is cracked"]) == "damaged"
  expect card_kinds("The vase is cracked. Please replace it.", ["the vase is cracked"])
    == "damaged, request"
  email = "The vase is cracked and the rug smells. The lid is missing."
  expect Email(email).sentences_left().map(it => it.span.start) == [0]
  expect card_kinds(email, ["the vase is cracked and the rug smells"])
    == "damaged, request, missing"
}

test "a plea after a problem has no card, but a definite question has" {
  rows = """
    The vase arrived cracked. What can you do? | damaged
    The vase arrived cracked. What should I do? | damaged
    The vase arrived cracked. Please sort this out. | damaged
    The vase arrived cracked. Can you look into it? | damaged
    The vase arrived cracked. Do I need to send it back? | damaged, request
    I've forgotten my password. What should I do? | request
    """
  expect wrong_readings(rows, cards_read) == []
}

const pleas = [
  "What can you do?",
  "What are you going to do about it?",
  "What should I do now?",
  "What are my options?",
  "Is there anything you can do?",
  "Please sort this out asap.",
  "Could you please look into this for me?",
  "Please let me know what you can do.",
  "Please help.",
]

test "a plea adds no card to those of the problem before it, unless the clerk adds it" {
  set_time_limit(120s)
  plea = pleas[each(0..pleas.size)]
  complaint = each(
    "The vase arrived cracked.",
    "You sent blue, I ordered green.",
    "The lid is missing. It was a present. I've attached a photo.",
    "My order hasn't come. Where is it?",
    "I was charged twice. Please refund me.",
  )
  email = "{complaint} {plea}"
  expect card_kinds(email) == card_kinds(complaint)
  added = wording(Email(email).sentences_left().last()?.words else [])
  expect card_kinds(email, [added]) == "{card_kinds(complaint)}, request"
}

test "a plea keeps its card if no problem's is there to cover it" {
  plea = pleas[each(0..pleas.size)]
  email = each(
    "_",
    "I've forgotten my password. _",
    "The parcel was late but it has now turned up. _",
    "It might be faulty. _",
    "> The vase arrived cracked.\n\n_",
  )
  expect card_kinds(email.replace("_", plea)) == "request"
}

test "a plea that may be about something else keeps its card" {
  rows = """
    The vase is cracked. What can you do about the vase? | damaged
    The vase is cracked and I can't use it, what should I do? | damaged
    Subject: Vase is cracked////Hi Sam,////What can you do? | damaged
    I was charged twice. Please fix this. | charged
    The vase is cracked. Please fix this. | request
    The vase is cracked. What can you do about the postage? | damaged, request
    The vase is cracked. What should I do with it? | damaged, request
    The vase is cracked. I've forgotten my password. What should I do? | damaged, request
    The vase is cracked. I can't log in. What should I do? | damaged, request
    The vase is cracked. Do you sell plates? What can you do? | damaged, request, request
    What can you do? The vase is cracked. | request, damaged
    When will it come? Please advise. | request
    """
  expect wrong_readings(rows, cards_read) == []
}

expect card_kinds("The rug smells. Please help.", ["the rug smells"]) == "request, request"

test "a request to undo the customer's own slip stands for it" {
  rows = """
    I ordered the wrong size. Can you change it to a 12? | request
    I ordered the wrong size. Can I return it? | request
    I ordered the wrong size. | wrong
    You sent the wrong size. Can I return it? | wrong, request
    """
  expect wrong_readings(rows, cards_read) == []
}

test "a slip keeps its card unless it's plainly theirs, and the request plainly for it" {
  rows = """
    Subject: Wrong size////I ordered the wrong size. Can you change it? | request
    The dress is too small. I ordered the wrong size. Can I return it? | request
    The lamp is broken. I ordered the wrong size. Can I return it? | damaged, request
    I ordered the wrong size. The lamp is broken. Can I return it? | wrong, damaged, request
    I ordered the wrong size. I also bought a lamp. Can I return it? | wrong, request
    I ordered the wrong size. You also sent the wrong colour. Can I return it? | wrong, request
    You said that I ordered the wrong size. Can I return it? | wrong, request
    I ordered the wrong size. Can you change my address? | wrong, request
    I ordered the wrong lamp. Can you cancel the chair? | wrong, request
    I ordered the wrong size. Please don't cancel it. | wrong, request
    I ordered the wrong size. What is your returns policy? | wrong, request
    """
  expect wrong_readings(rows, cards_read) == []
}
