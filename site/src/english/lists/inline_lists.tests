import ../../text/words { span_of, words_of }

fn listed(request: Str) -> Text {
  words = words_of(request)
  list_in(words).map(it => span_of(words[it.from..it.to]).cut_from(request)).join(" + ")
}

test "each thing in a list is found by its own determiner" {
  cases = """
    Please refund the lamp and the postage | the lamp + the postage
    Can you send a returns label, a receipt and a catalogue? | a returns label + a receipt + a catalogue
    Can you send a label, a receipt, and a catalogue today? | a label + a receipt + a catalogue
    Can I have a full refund as well as a replacement lid? | a full refund + a replacement lid
    Please change my delivery address and the delivery date | my delivery address + the delivery date
    Can you send 2 mugs and 3 plates? | 2 mugs + 3 plates
    How much are the salt and pepper mill and the desk lamp? | the salt and pepper mill + the desk lamp
    When will the lamp and the chair arrive? | the lamp + the chair
    Could you tell me when the lamp and the chair will arrive? | the lamp + the chair
    Do you have the blue one and the red one in stock? | the blue one + the red one
    Are you open on the 24th and the 25th? | the 24th + the 25th
    Are the lamp and the dining chair waterproof? | the lamp + the dining chair
    Are the mug and the bowl dishwasher safe? | the mug + the bowl
    What is the price of the lamp and the chair? | the lamp + the chair
    Please change the size and the colour of the dress | the size + the colour
    Please change the size of the dress and the colour of the hat | the size of the dress + the colour of the hat
    Please send a replacement for the lid and a catalogue | a replacement for the lid + a catalogue
    Please refund the lamp from my order and the postage | the lamp + the postage
    Please refund the lamp I bought and the postage | the lamp + the postage
    Please change my address to 14 Mill Lane, 2nd floor and the name | my address + the name
    Please cancel my order, the lamp and the chair | the lamp + the chair
    Please refund the lamp, rug and chair | the lamp + rug + chair
    Please change the size and colour of the dress | the size + colour
    """
  for line in cases.lines() {
    (request, things) = line.cut_text(" | ")
    expect listed(request) == things
  }
}

test "what only looks like a list isn't one" {
  request = each(
    "Is the salt and pepper mill in stock?",
    "Can you send the lamp or the chair?",
    "Can you send the lamp, the blue one?",
    "What's the difference between the lamp and the chair?",
    "Please refund the lamp, as the shade and the base are cracked",
    "Please refund the lamp, and the chair is broken too",
    "Can you wrap the lamp and post it to my mum?",
    "Can you wrap the lamp and engrave it?",
    "Is the lamp safe and waterproof?",
    "How much is the postage and packing?",
    "Do you have the black and white?",
    "and the",
  )
  expect listed(request) == ""
}
