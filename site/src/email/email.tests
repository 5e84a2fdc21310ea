import ../tests/rows { wrong_pairs }

fn listed(email: Email) -> List<Text> { email.requests.map(it => "{it.need.name}: {it.text}") }

fn numbers(text: Str) -> List<Text> { Email(text).order_numbers.map(code => code.id) }

// --- Finding the requests ---

test "each request is listed with the answer that it needs" {
  email = Email(
    "Hi,\n\nHow are you? When will my lamp\narrive? Can you wrap it, and how much is that?\n\nJo"
  )
  expect listed(email) == [
    "when: When will my lamp arrive?",
    "yes_or_no: Can you wrap it",
    "amount: how much is that?",
  ]
  expect email.requests[2].topics == [:subject(:wrapping)]
}

test "a list of questions needs no question marks, and a footer asks nothing" {
  email = Email(
    "Could you tell me:\n- price of the vase\n- delivery time\n\nIf you aren't the intended recipient, please delete this."
  )
  expect listed(email) == ["amount: price of the vase", "when: delivery time"]
  expect listed(Email("I bought:\n- a vase\n- a lamp")).is_empty()
}

expect listed(Email("I'd like to collect it. Is that possible?"))
  == ["confirmation: I'd like to collect it"]

expect listed(Email("I hope to collect it. Is that possible?")) == ["yes_or_no: Is that possible?"]

expect Email("Is the blue jacket waterproof?").requests[0].focus == [:word("waterproof")]

test "a request isn't lost for sounding like a pleasantry or a footer" {
  request = each(
    "Please find out when it will arrive.",
    "Please see if you can deliver on Friday.",
    "How do I unsubscribe?",
    "Cancel my order.",
  )
  expect Email(request).requests.size == 1
}

// --- After a greeting ---

test "a greeting changes nothing about what follows it, with or without a comma" {
  greeting = each(
    "Hi Sam",
    "hi sam",
    "Hiya",
    "Hello there Sam",
    "Good morning",
    "Good evening Sam and Jo",
    "Dear Mr. Smith",
    "Hi Jo Price",
    "Hi Sam hope you're having a good week",
    "Dear customer service team",
    "Hi Sam hope you are well",
    "Hi Sam how are you",
  )
  rest = each(
    "can you cancel my order",
    "where is it",
    "how much is it?",
    "is the lamp in stock?",
    "I need a refund",
    "cancel my order",
    "please send a lid and tell me when it ships",
    "just wondering when it ships",
    "please find attached a photo",
    "when I opened it it was cracked",
    "thanks for telling me how much it is",
  )
  (greeted, plain) = (Email("{greeting}{each(" ", ", ")}{rest}"), Email(rest))
  expect listed(greeted) == listed(plain)
  expect greeted.requests.map(it => it.topics) == plain.requests.map(it => it.topics)
}

expect listed(Email("Hi Will can you wrap it")) == ["yes_or_no: can you wrap it"]
expect listed(Email("Hi blue lamp please")) == ["confirmation: blue lamp please"]
expect listed(Email("Hi how are you going to fix it")).size == 1
expect Email("Hello, lamp broken, how much is that?").requests[0].topics.has(:word("lamp"))

// --- Bulleted lists ---

test "a list with letters, or with tabs after its bullets, has a card for each item" {
  items = each("a) the price\nb) the delivery date", "•\tthe price\n•\tthe delivery date")
  expect listed(Email("Can you tell me:\n{items}"))
    == ["amount: the price", "when: the delivery date"]
}

test "an address, a purchase, a choice and a list of reasons are no lists of requests" {
  (heading, items) = each(
    ("Please send it to:", "Jo Bloggs|12 Mill Lane|Otley"),
    ("Please send it to:", "Jo Bloggs|Rose Cottage|Otley"),
    ("Could you send the lamp to:", "Jo Bloggs|Rose Cottage|Otley"),
    ("Please use the following address:", "Jo Bloggs|Rose Cottage|Otley"),
    ("Please update my details:", "Jo Bloggs|12 Mill Lane"),
    ("Is it oak? I ordered:", "A lamp|A chair"),
    ("Where is my order, in which I bought:", "A lamp|A chair"),
    ("Please cancel order 48213:", "A lamp|A chair"),
    ("When will it arrive?", "A lamp|A chair"),
    ("Can you tell which is stronger:", "Oak|Pine"),
    ("I'd like to return it because:", "Not my style|No room"),
  )
  marker = each("", "- ", "•\t")
  expect Email("{heading}|{items}".replace("|", "\n{marker}")).requests.size == 1
}

test "a list goes on after an item's second sentence, and ends before a name" {
  email = Email("Please send me:\n- a receipt. Mine got wet.\n- a label\nJ. Smith")
  expect listed(email) == ["confirmation: a receipt", "confirmation: a label"]
}

expect listed(Email("I'd like to return the lamp:\n- Is it free?\n- How long do I have?")).size == 3

// --- The subject line ---

// Each row has ways to ask one thing, and no two rows ask the same.
const askings: List<List<Text>> = [
  ["Please cancel my order", "Can you cancel my order?", "I'd like to cancel order 48213"],
  ["Please cancel the lamp", "Could you cancel my lamp, please?"],
  ["Please cancel the lamp shade"],
  ["Please cancel the lamp on my order"],
  ["Please don't cancel my order"],
  ["Please cancel my other order"],
  ["Did you cancel my order?"],
  ["When will my order arrive?", "When will I get my order?", "When is my parcel due?"],
  ["When will my order ship?", "When will you send my order?"],
  ["When was my order sent?"],
  ["When will my refund arrive?"],
  ["When do you open?", "What time do you open?"],
  ["When do you close?"],
  ["Where is my order?", "Could you tell me where my parcel is?"],
  ["Where are you?"],
  ["How much is the lamp?", "What is the price of the lamp?"],
  ["Do you have it in size 10?"],
  ["Do you have it in size 12?"],
  ["Can you collect it?"],
  ["Can I collect it?"],
]

test "a subject loses its card just when the body asks the same, and the body never does" {
  (row, other_row) = (each(0..askings.size), each(0..askings.size))
  subject = askings[row][each(0..askings[row].size)]
  body = askings[other_row][each(0..askings[other_row].size)]
  alone = listed(Email(body))
  email = Email("Subject: {subject}\n\nHi Sam,\n\n{body}")
  expect listed(email) == if row == other_row { alone } else { listed(Email(subject)) + alone }
  expect email.ignored_count == 0
  expect listed(Email("Subject: {subject}\n\n> {body}")) == listed(Email(subject))
}

fn request_count(subject: Str, body: Str) -> Int {
  Email("Subject: {subject}\n\n{body}").requests.count(it => it.problem is none)
}

test "the body may say more than the subject, so long as it asks nothing else" {
  same = """
    Refund please | Can I have a refund for the lamp?
    Replacement lid? | Could you send a replacement lid?
    Please cancel my order | Please cancel my order, as I no longer need the lamp.
    Please cancel the lamp | Please cancel it.
    Where is my order? | I ordered a lamp last week. Where is it?
    Order 48213. Where is it? | Where is it?
    Delivery date? | When will I get my lamp?
    In stock? | Is it in stock?
    Can you change my address? | Please change my address to 14 Mill Lane.
    """
  expect wrong_pairs(same, 1, request_count) == []
  different = """
    Delivery date? | When will my refund arrive?
    Delivery date? | I'm owed a refund. When will it arrive?
    Delivery date? | Can you change the delivery date?
    Delivery date? | When will the other parcel arrive?
    Please cancel the lamp | The chair is too big. Please cancel it.
    Please cancel the lamp | The chair broke. Please cancel it.
    Please cancel the lamp | I bought a chair. Please cancel it as I prefer the lamp.
    Where is order 48213? | Where is order 48231?
    Where is order 48213? | I also placed order 50000. Where is it?
    Can you change the delivery date? | Can you change the delivery address?
    Can you refund the postage? | Can you send a refund for the lamp?
    Can you swap blue for red? | Can you swap red for blue?
    When will you call me? | When can I call you?
    Delivery date? | When will the confirmation email arrive?
    How much is delivery? | How much is express delivery?
    Where is my order, and can you wrap it? | Where is my order?
    """
  expect wrong_pairs(different, 2, request_count) == []
}

expect Email("Subject: Is it oak?\n\nIs it oak?", added: ["subject is it oak"]).requests.size == 2

// --- Older mail ---

test "questions in older mail are ignored, and counted" {
  older = each(
    "> Is it blue?\n> > Is it big?",
    "On 4 Jan, Jo wrote:\nIs it blue? Is it big?",
    "-----Original Message-----\nFrom: Jo\n\nIs it blue? Is it big?",
  )
  email = Email("Where is it?\n\n{older}", added: ["is it blue"])
  expect listed(email) == ["place: Where is it?"]
  expect email.ignored_count == 2
}

test "whatever is quoted, it adds no request and hides none" (older: Text) {
  quoted = older.split('\n').list().map(line => "> {line}?").join("\n")
  expect listed(Email("Where is it?\n{quoted}\nwhy is it late?"))
    == ["place: Where is it?", "reason: why is it late?"]
}

test "the customer's own questions are kept, above, between and below quoted lines" {
  older = each(
    "> Is it blue?",
    "On 4 Jan, Sam wrote:\n\n> Is it blue?",
    "On Mon, 4 Jan 2027 at 09:12, Sam <\nsam@example.com> wrote:\n> Is it blue?",
    "> Is it blue?\n> On 3 Jan, Jo <jo@example.com> wrote:",
    "> -----Original Message-----\n> From: Jo\n> Sent: Monday\n>\n> Is it blue?",
  )
  gap = each("\n", "\n\n", "\r\n")
  email = Email(["Where is it?", older, "Why is it late?", older, "Is it oak?"].join(gap))
  expect listed(email)
    == ["place: Where is it?", "reason: Why is it late?", "yes_or_no: Is it oak?"]
}

test "the customer's own question isn't lost under something that looks like older mail" {
  above = each(
    "New message from your website\nFrom: Jo <jo@example.com>\nSubject: Lamp\n",
    "On the card my mum wrote:\nHappy birthday",
    "Gift tag:\nFrom: Jo\nDate: 4 May\n",
  )
  expect listed(Email("{above}\nWhen will it arrive?")) == ["when: When will it arrive?"]
}

test "what only looks like the start of older mail hides nothing, and the real thing still does" {
  lookalike = each(
    "Contact form\n\nFrom: Jo <jo@example.com>\nSubject: Lamp",
    "Return-Path: <jo@example.com>\nFrom: Jo\nDate: 4 Jan\nTo: Shop\nSubject: Lamp",
    "Here is the booking.\nFrom: Leeds\nDate: 4 May",
    "On your website someone wrote:\nIt leaks.",
    "On 4 January you wrote:\n\"It ships tomorrow.\"",
    "Date: any weekday",
  )
  older = each(
    "",
    "On Monday, Sam wrote:\nIs it blue?",
    "On 4 Jan 2027 at 09:12, you wrote:\nIs it blue?",
    "From: Sam\nSent: Monday\n\nIs it blue?",
    "From: Sam\nSubject: Lamp\n\nIs it blue?",
    "From: sam@example.com\nDate: 4 Jan\n\nIs it blue?",
  )
  gap = each("\n", "\n\n", "\r\n")
  problems: List<Text> = if lookalike.ends_with("It leaks.") { ["remedy: It leaks"] } else { [] }
  expect listed(Email([lookalike, "Why is it late?", older].join(gap)))
    == problems + ["reason: Why is it late?"]
}

expect listed(Email("Hi\nDate: can you come on Friday?")) == ["yes_or_no: can you come on Friday?"]
expect listed(Email("any news\n\nFrom: Sam\nDate: 4 Jan\nSubject: Lamp\n\nIs it blue?")).size == 1

test "older mail is ignored under the lines that other mailers open it with" {
  opener = each(
    "Sam Lee wrote on 4 Jan 2027:",
    "-------- Original message --------From: Sam Date: 04/01/2027 09:12",
  )
  expect listed(Email("Why is it late?\n\n{opener}\nIs it blue?")) == ["reason: Why is it late?"]
}

test "whatever opens older mail, its questions and its details aren't the customer's" {
  opener = each(
    "Sam <sam@example.com> wrote on 04/01/2027 09:12:",
    "On 4 Jan 2027 09:12, Sam wrote :",
    "---- On Mon, 04 Jan 2027 09:12 Sam <sam@example.com> wrote ----",
    "---- Sam wrote ----",
    "**From:** Sam\n**Sent:** Monday",
    "‐‐‐‐‐‐‐ Original Message ‐‐‐‐‐‐‐",
    "—— Original Message ——",
    "-----Original Email-----",
  )
  mark = each("", "> ")
  gap = each("\n", "\n\n")
  email = Email("Where is order 48213?{gap}{opener}{gap}{mark}Is order 48231 for 14 Mill Lane?")
  expect listed(email) == ["place: Where is order 48213?"] and email.ignored_count == 1
  expect email.details.map(it => it.detail) == [:order_number]
}

test "a customer who says what someone wrote still has her question" {
  above = each(
    "I wrote on 4 Jan 2027:",
    "You wrote on 04/01/2027:",
    "My mum wrote on 2 cards:",
    "This is what she wrote --",
    "Sam wrote on 4 Jan 2027:\n> Is it blue?",
  )
  expect listed(Email("{above}\nWhy is it late?")) == ["reason: Why is it late?"]
}

// --- A request that the clerk adds ---

expect listed(Email("The lid smells.", added: ["the lid smells"])) == ["detail: The lid smells"]

const picked_sentences: List<Text> = [
  "I'd like to collect it.", "Is that possible?", "So is that OK?", "Also, would that be possible?",
  "The lid is missing.", "How are you?", "Please find a photo attached.", "Thanks!", "- the price",
  "Subject: Is it oak?", "Is it oak?", "To unsubscribe, please click here.",
]

test "any sentence of the customer's has a card once it's added, and no other gains one" {
  first = picked_sentences[each(0..picked_sentences.size)]
  text = "{first}\n{picked_sentences[each(0..picked_sentences.size)]}"
  before = Email(text)
  for picked in before.sentences {
    after = Email(text, added: [wording(picked.words)])
    for sentence in before.sentences {
      had_card = before.requests.any(it => it.span.overlaps(sentence.span))
      expect after.requests.any(it => it.span.overlaps(sentence.span))
        == (had_card or wording(sentence.words) == wording(picked.words))
    }
  }
}

// --- Order numbers and details ---

expect numbers("It's order 48213.\n> Is it order 48231?") == ["48213"]
expect numbers("Any news?\n> Thanks for order 48213.") == ["48213"]
expect numbers("Subject: Order 48213\n\nAny news?") == ["48213"]
expect numbers("My lamp (48213) is late. Ring 07700 900123.") == ["48213"]
expect Email("To: shop@example.com\n\nHello\n> Ring us on 01130 496000").details.is_empty()
expect numbers("My lamp (XK7P2Q) is late.") == ["xk7p2q"]
expect numbers("Does the LUMO 3000 take USB3? Is it made in RAL 9010?").is_empty()
