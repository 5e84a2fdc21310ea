// Which dates answer a question about when.
import ./helpers { both_legs, pairs_not, ruled, statuses, values }

// --- What a question about when is waiting for ---

test "a question about when needs a date, even if it doesn't open with that word" {
  pairs = """
    Does anyone know when it ships? | It ships soon.
    Can you see when it will arrive? | It will arrive soon.
    Can you give me an update on the delivery date? | It will be delivered soon.
    How long is the wait for the table? | The table is 2m.
    """
  expect pairs_not(:open, pairs) == []
}

test "a delivery date answers when they'll get the lamp" {
  email = each(
    "When will I get my lamp?",
    "When can I expect my lamp?",
    "When will my lamp come?",
    "How long until I get my lamp?",
  )
  reply = each(
    "It will arrive on Friday.",
    "It should be with you by Friday.",
    "Your order will arrive on Friday.",
  )
  expect statuses(email, reply) == [:answered]
  expect statuses(email, "The chair will arrive on Friday.") == [:open]
}

test "the lamp's delivery date isn't the refund's or the invoice's" {
  email = "When will I get my lamp? When will I get my refund?"
  expect statuses(email, "Your order will arrive on Friday.") == [:answered, :open]
  expect statuses(email, "Your refund will arrive on Friday.") == [:open, :answered]
  expect statuses("When will I get my invoice?", "Your order will arrive on Friday.") == [:open]
}

const ways_to_ask_for = [
  "When will I get _?",
  "When am I getting _?",
  "How soon can we have _?",
  "When should I expect _?",
  "How long until I get _?",
  "Do you know when I'll get _?",
  "When will _ come?",
  "When is _ coming?",
]

test "however they ask when goods will come, it takes the answers that arriving does" {
  set_time_limit(120s)
  way = ways_to_ask_for[each(0..ways_to_ask_for.size)]
  (before, goods) = each(
    ("", "my lamp"),
    ("", "the blue lamp"),
    ("", "my order"),
    ("", "my replacement"),
    ("", "the lamp and the chair"),
    ("I ordered a lamp. ", "it"),
    ("When will it ship? ", "my lamp"),
  )
  for reply in [
    "It will arrive on Friday.",
    "Delivery is on Friday.",
    "We'll post the lamp tomorrow.",
    "The chair will arrive on Friday.",
    "Your refund will arrive on Friday.",
    "The lamp is on sale until Friday.",
    "It was sent on Monday.",
    "Please allow 3 days.",
    "I'll ask the courier.",
  ] {
    expect statuses(before + way.replace("_", goods), reply)
      == statuses("{before}When will {goods} arrive?", reply)
  }
}

test "a delivery date doesn't say when they'll get anything but goods" {
  set_time_limit(120s)
  way = ways_to_ask_for[each(0..ways_to_ask_for.size)]
  (before, thing) = each(
    ("", "my refund"),
    ("", "my money"),
    ("", "the refund for my lamp"),
    ("", "my lamp's invoice"),
    ("", "a reply"),
    ("", "your answer"),
    ("", "my quote"),
    ("", "the tracking number"),
    ("", "my cheque"),
    ("", "my lamp and my invoice"),
    ("You owe me £20. ", "it"),
    ("You promised me a refund. ", "it"),
    ("I'm waiting for an invoice. ", "it"),
  )
  expect statuses(before + way.replace("_", thing), "Your order will arrive on Friday.") == [:open]
}

test "a delivery date isn't that of a paper, a repair or new stock" {
  pairs = """
    When will I receive my invoice? | Your order will arrive on Friday.
    When will I get my lamp repaired? | It will arrive on Friday.
    When will the lamp come back in stock? | Your order will arrive on Friday.
    """
  expect pairs_not(:open, pairs) == []
}

expect statuses("Can you replace my lamp? When will I get it?", "The replacement ships on Friday.")
  == [:answered, :answered]

// --- A date that's denied ---

test "a date that's denied or doubted doesn't say when" {
  pairs = """
    When will my order arrive? | Delivery on Friday isn't possible.
    When will my order arrive? | We are unable to deliver on Friday.
    When will my order arrive? | It will no longer arrive on Friday.
    When will my order arrive? | It's unlikely to arrive by Friday.
    """
  expect pairs_not(:open, pairs) == []
}

test "however a date is denied, it's no answer, and it hides no date that's given" {
  date = each("Friday", "12 January", "the 3rd")
  denial = each(
    "It won't arrive on {date}",
    "It will no longer arrive on {date}",
    "We are unable to deliver on {date}",
    "It's unlikely to arrive by {date}",
    "I doubt it will arrive by {date}",
    "It's impossible to deliver by {date}",
    "There is no delivery on {date}",
    "Delivery on {date} isn't possible",
    "Delivery by {date} is unlikely",
    "{date} delivery is no longer available",
    "Delivery on {date} has been cancelled",
    "If it arrives on {date}, great",
  )
  email = "When will my order arrive?"
  expect statuses(email, "{denial}.") == [:open]
  expect values(email, "{denial}, but it will arrive on Monday.") == ["Monday"]
  expect values(email, "It will arrive on Monday. {denial}.") == ["Monday"]
}

test "a denial of something else leaves the date alone" {
  pairs = """
    When will it arrive? | No problem it will arrive on Friday.
    When will it arrive? | It will arrive no later than Friday.
    When will it arrive? | We are unable to deliver until Friday.
    When will it arrive? | Delivery on Friday is not a problem.
    When will it arrive? | It will no doubt arrive on Friday.
    When will it arrive? | With no delivery charge it arrives on Friday.
    When will it arrive? | If you order today it will arrive on Friday.
    When will it arrive? | If all goes well it will arrive on Friday.
    When will it arrive? | If you like we can deliver on Friday.
    How long does delivery take? | Delivery takes no longer than 3 days.
    """
  expect pairs_not(:answered, pairs) == []
}

// --- A date that has gone by ---

test "a date that's gone by doesn't say when it will come" {
  pairs = """
    When will my order arrive? | It should have arrived on Monday.
    When will my order arrive? | It was due to arrive yesterday.
    When will my order arrive? | Your order was placed on 3 January and will arrive soon.
    When will my order arrive? | Your order of 3 January will arrive shortly.
    When will my order arrive? | I know you have been waiting 10 days for your order to arrive.
    """
  expect pairs_not(:open, pairs) == []
}

test "a past date never says when it will arrive, and hides no date that does" {
  question = each(
    "When will my order arrive?",
    "When will the parcel I ordered arrive?",
    "I was wondering when it would arrive?",
    "Can you tell me when the parcel that was sent will arrive?",
    "What's the delivery date?",
  )
  (date, span) = each(("Monday", "10 days"), ("3 January", "two weeks"), ("12/01/2027", "48 hours"))
  gone = each(
    "It should have arrived on {date}",
    "It ought to have come by {date}",
    "It was due to be delivered on {date}",
    "We expected it to arrive on {date}",
    "We said it would arrive in {span}",
    "You were told to expect delivery on {date}",
    "The courier tried to deliver on {date}",
    "I can see it left us on {date}",
    "On {date}, it was out for delivery",
    "The original delivery date is {date}",
    "We will deliver your order of {date}",
    "We will deliver what you ordered on {date}",
    "Your {date} order is in transit",
    "Your order on {date} at 5pm is in transit",
    "Your order XK7P2Q of {date} is in transit",
    "After {span}, it is in transit",
    "We did expect it to arrive on {date}",
    "Your order, placed on {date}, is in transit",
    "It is in transit since {date}",
    "It has been in transit for {span}",
    "You've waited {span} for delivery",
    "Delivery is {span} late",
    "I know {span} is a long time to wait for delivery",
  )
  joint = each(" and will", ", but it will", ". It should now")
  expect statuses(question, "{gone}.") == [:open]
  expect statuses(question, "{gone}{joint} arrive soon.") == [:open]
  expect statuses(question, "{gone}{joint} arrive on Friday.") == [:answered]
}

// --- The date of an excuse, an absence or the usual days ---

test "the date of a strike, an absence or the usual days doesn't say when it will come" {
  email = each(
    "When will my order arrive?",
    "When will my order ship?",
    "When will I get my refund?",
    "My order hasn't arrived.",
  )
  reply = each(
    "Sorry for the delay, the courier is on strike this week.",
    "Sorry, there are delays with the post this month.",
    "I'm away until Monday.",
    "We deliver Monday to Friday.",
  )
  expect statuses(email, reply) == [:open]
}

test "the goods' date answers beside an excuse, and is the one that's shown" {
  (reply, date) = each(
    ("The courier is on strike this week, so it will arrive on Monday.", "Monday"),
    ("I'm away until Monday, but it will arrive on Friday.", "Friday"),
    ("The courier will deliver it on Friday.", "Friday"),
    ("We deliver in 3-5 working days.", "3-5 working days"),
    ("Friday.", "Friday"),
  )
  expect statuses("When will my order arrive?", reply) == [:answered]
  expect values("When will my order arrive?", reply) == [date]
}

expect statuses("When are you back?", "I'm away until Monday.") == [:answered]
expect statuses("When do you deliver?", "We deliver Monday to Friday.") == [:answered]

const awaiting_goods = [
  "When will my lamp arrive?",
  "When will it ship and arrive?",
  "When can I expect it?",
  "How long will it take?",
  "When will the lamp and the chair arrive?",
  "When will I be refunded?",
  "My lamp is late.",
  "I still haven't had my refund.",
  "The lamp is broken. When will you send a new one?",
]

// Each has a date that only says when something else is so.
const other_dates = [
  "The courier is on strike until Friday",
  "This week, the courier is on strike",
  "Monday is a bank holiday",
  "It's snowing today",
  "There are delays of up to 5 days with deliveries",
  "The post is slow this month",
  "The courier's van is off the road until Tuesday",
  "Because of the strike nothing will ship this week",
  "Deliveries resume on Monday",
  "I'm on holiday for two weeks",
  "I'll be back on Monday",
  "We're moving premises next week",
  "Sorry we're closed on Monday, Tuesday and Wednesday",
  "We only ship on Tuesday and Thursday",
  "Orders go out every Friday",
  "Delivery is Mon-Fri, 9am to 5pm",
  "We deliver 7 days a week",
]

test "no date of something else says when goods or a refund will come, wherever it's written" {
  set_time_limit(120s)
  email = awaiting_goods[each(0..awaiting_goods.size)]
  other = other_dates[each(0..other_dates.size)]
  for lead in ["", "> {email}\n", "1. "] { expect statuses(email, "{lead}{other}.") == [:open] }
}

test "the shop's usual days for refunds don't say when goods or a refund will come" {
  email = awaiting_goods[each(0..awaiting_goods.size)]
  for lead in ["", "> {email}\n", "1. "] {
    expect statuses(email, "{lead}We issue refunds on Fridays.") == [:open]
  }
}

test "a date stays the goods' own beside a word that could start an excuse" {
  pairs = """
    When will it arrive? | No problem, Friday.
    When will it arrive? | It will arrive on Friday, weather permitting.
    When will it arrive? | It's due to ship on Monday.
    When will it arrive? | Delivery has been delayed until Friday.
    When will it arrive? | The courier is booked for Friday.
    When will it arrive? | The post is usually 2 days.
    When will it arrive? | Due to the strike, please allow 5 days.
    When will it arrive? | The courier is on strike this week, so Monday at the earliest.
    When will it arrive? | We deliver on weekdays, and yours will arrive on Monday.
    When will it ship? | I'll post it when I'm back on Monday.
    When will I get my refund? | I'm away until Monday so your refund will go through on Tuesday.
    My order hasn't arrived. | The courier is on strike this week so it will come on Monday.
    """
  expect pairs_not(:answered, pairs) == []
}

test "the date of something else takes nothing from a real one beside it, and is never shown" {
  set_time_limit(120s)
  other = other_dates[each(0..other_dates.size)]
  (real, date) = each(
    ("it will arrive on 12 March", "12 March"),
    ("I'll post it tomorrow", "tomorrow"),
    ("it should be with you in 3 days", "3 days"),
  )
  for reply in [
    "{other}, so {real}.",
    "{other} so {real}.",
    "{other}, but {real}.",
    "{real}, though {other}.",
    "{real} because {other}.",
  ] {
    expect values("When will my order arrive?", reply) == [date]
    expect statuses("My order hasn't arrived.", reply) == [:answered]
  }
}

test "the date of a strike, an absence or the usual days answers only a question about that" {
  (question, answer) = each(
    ("When are you back?", "I'm away until Monday."),
    ("What days do you deliver?", "We deliver Monday to Friday."),
    ("When does the courier strike end?", "The courier is on strike until Friday."),
    ("When do you process refunds?", "We process refunds on Fridays."),
    ("When can I collect it?", "You can collect it on weekdays."),
  )
  expect statuses(question, answer) == [:answered]
  expect statuses("When will my order arrive? {question}", answer) == [:open, :answered]
}

expect statuses("When will it arrive? When will it be in stock?", "I'm away until Monday.")
  == [:open, :open]

test "the clerk can answer with the date of something else" {
  linked = ruled("when will it arrive #1", "i am away until monday #1", true)
  expect statuses("When will it arrive?", "I'm away until Monday.", linked) == [:answered]
}

test "a question awaits the goods even if it mentions a strike, or names nothing" {
  email = each(
    "When will the lamp arrive with the strike on?",
    "What days could the lamp arrive?",
    "How long do deliveries take?",
    "My lamp is late. How much longer?",
    "My lamp is late. How long will it be?",
    "My lamp is late. When is it expected?",
    "My lamp is late. Can you give me a date?",
  )
  expect statuses(email, "I'm away until Monday.").all(status => status == :open)
}

// --- A deadline, a party, a greeting or an address ---

test "a deadline, a greeting, an address, care and an absence don't say when goods will come" {
  pairs = """
    When will my lamp arrive? | I know you need it by Friday, and I'm sorry that I can't give you a date.
    When will my lamp arrive? | It will be delivered to Flat 2/1, 14 High Street.
    When will my lamp arrive? | Once it arrives, let it stand for 24 hours.
    My lamp hasn't arrived. | Happy Friday!
    My lamp hasn't arrived. | Sorry. I know you need it by Friday.
    When will my order be ready? | I'm away until Monday.
    When will the lamp be back in stock? | I'm away until Monday.
    Can you confirm the delivery day? | Delivery will be soon.
    Can you tell me if/when it will be back in stock? | It will be back in stock soon.
    """
  expect pairs_not(:open, pairs) == []
  email = "When will my lamp arrive?"
  expect statuses(email, "Hi Jo,\n\nHappy Friday!\n\nYour lamp will arrive soon.") == [:open]
  expect statuses(email, "I´ll check the delivery tomorrow.") == [:deferred]
  expect values(email, "Friday.") == ["Friday"]
  expect values(email, "I know you need it by Friday, and it will arrive on Thursday.")
    == ["Thursday"]
}

const dates_of_nothing: List<Text> = [
  "I know you need it by Friday",
  "I see that you wanted it delivered by 12 May",
  "You were hoping it would arrive by Friday",
  "I see you asked for Friday, 15 January",
  "I know it has to be there by Friday",
  "I know your party is on Saturday",
  "I've noted your Friday deadline",
  "Friday is your deadline",
  "Happy Monday",
  "Enjoy your Sunday",
  "It was lovely to hear from you today",
  "It's going to Unit 3/12",
  "It's going to 2/1 High Street",
  "It's going to 14 May Road",
  "It's going to 3 Friday Street",
]

const times_of_care: List<Text> = [
  "Let it rest overnight",
  "It needs to stand for 24 hours",
  "Leave it for 2 hours",
  "Allow 24 hours before using it",
  "It should be watered every 3 days",
  "It will keep for 5 days",
  "When it arrives, wait 2 hours",
  "On arrival, give it 24 hours",
  "Eat it within 3 days of delivery",
]

const waits_and_answers = [
  ("When will my order be ready?", "it will be ready"),
  ("When will it be repaired?", "we'll repair it"),
  ("When will the lamp be back in stock?", "we're restocking"),
  ("When will you be back in stock?", "they are back in stock"),
  ("When will you have more in?", "we are getting more in"),
  ("Can you tell me if/when it will be back in stock?", "it will be back in stock"),
  ("Do you know if and when it will ship?", "it will ship"),
  ("Can you confirm the delivery day?", "delivery will be"),
  ("Please tell me the day of dispatch.", "it will be dispatched"),
  ("When will my lamp arrive?", "it will arrive"),
  ("My lamp hasn't arrived.", "it will arrive"),
]

test "whatever is awaited, only its own date answers, and only that is shown" {
  set_time_limit(120s)
  (email, answer) = waits_and_answers[each(0..waits_and_answers.size)]
  others = dates_of_nothing + times_of_care + ["I'm away until Monday", "I'm off this week"]
  other = others[each(0..others.size)]
  for reply in ["{other}.", "> {email}\n{other}.", "{other}, but {answer} soon."] {
    expect statuses(email, reply) == [:open]
  }

  for reply in ["{other}, and {answer} on Thursday.", "{other} so {answer} on Thursday."] {
    expect statuses(email, reply) == [:answered]
    expect values(email, reply).all(it => it == "Thursday")
  }
}

test "a deadline, a greeting or an address answers no question about when something else is" {
  email = each("When are you back?", "When can I collect it?", "When was it sent?")
  other = dates_of_nothing[each(0..dates_of_nothing.size)]
  expect statuses(email, "> {email}\n{other}.") == [:open]
}

test "a date that only resembles a deadline, a greeting or an address answers" {
  pairs = """
    When will it arrive? | I'll send the one you need on Friday.
    When will it arrive? | It will arrive before your party on Saturday.
    When will it arrive? | It will arrive on Good Friday.
    When will it arrive? | It will arrive on 12/1 at 14 High Street.
    When will it arrive? | You need to allow 3 days.
    When will it arrive? | You'll have to wait 2 weeks.
    When will it arrive? | Your birthday cake will arrive on Friday.
    When will I get my refund? | Once it arrives, we'll refund you within 5 days.
    When will it be back in stock? | Back in stock on Monday.
    When will it be back in stock? | We are out of stock until Monday.
    When will it be ready? | I'll be ready on Friday.
    How long should I let it stand? | Let it stand for 24 hours.
    How long do I have to return it? | You need to return it within 30 days.
    """
  expect pairs_not(:answered, pairs) == []
}

test "a deadline or a party answers a question about itself, and none about the goods" {
  expect values("When is the deadline for Christmas orders?", "The deadline is 18 December.")
    == ["18 December"]
  expect statuses(
    "When will my lamp arrive? When is your launch party?",
    "The launch party is on Saturday.",
  ) == [:open, :answered]
  pairs = """
    When will my lamp arrive? | Your deadline is Friday.
    When will my lamp arrive? | I know the party is on Saturday.
    When is the deadline? | Happy Friday!
    """
  expect pairs_not(:open, pairs) == []
}

const occasion_names: List<Text> = [
  "deadline", "delivery deadline", "launch party", "Christmas party", "next event", "anniversary",
]

test "however they ask when an occasion is, its date answers and is shown, and no other does" {
  set_time_limit(120s)
  name = occasion_names[each(0..occasion_names.size)]
  question = each(
    "When is the _?",
    "What date is your _?",
    "When will the _ be?",
    "Can you tell me when the _ is?",
    "Please let me know the date of your _.",
    "I hear there is a _. When is it?",
  ).replace("_", name)
  for reply in [
    "The {name} is on 18 May.",
    "Happy Friday! The {name} is 18 May.",
    "18 May is the {name}.",
    "The {name} is on 18 May for orders placed by 2 May.",
  ] {
    expect values(question, reply) == ["18 May"]
    expect statuses("When will my lamp arrive? {question}", reply) == [:open, :answered]
  }

  for other in dates_of_nothing + ["The wedding is on 18 May", "I know your {name} is on 18 May"] {
    expect statuses(question, "> {question}\n{other}.") == [:open]
  }
}

test "an occasion that a question only mentions never says when the goods will come" {
  set_time_limit(120s)
  name = each("deadline", "party", "birthday", "wedding", "birthday party")
  question = each(
    "When will my lamp arrive for the _?",
    "When is the delivery for the _?",
    "When is my _ order due?",
    "When is the _ cake ready?",
    "When can I collect the cake for my _?",
    "Will it arrive by the date of the _?",
    "When will it arrive, as there is a _?",
    "When will the cake for the _ arrive?",
    "I ordered a cake for a _. When will it be?",
    "My lamp for the _ hasn't come.",
  ).replace("_", name)
  for owner in ["The", "Your", "I know the"] {
    for lead in ["", "> {question}\n"] {
      expect statuses(question, "{lead}{owner} {name} is on Friday.").all(it => it == :open)
    }
  }
}

test "two occasions keep their own dates, and the deadline for delivery takes no excuse" {
  email = "When is the launch party? When is the Christmas party?"
  expect statuses(email, "The Christmas party is on Friday.") == [:open, :answered]
  expect statuses("When is the launch party?", "The Christmas party is on Friday.") == [:open]
  expect statuses("When is my deadline to return it?", "Your deadline is Friday.") == [:answered]
  expect statuses("Will my deadline be met?", "Your deadline is Friday.") == [:open]
  expect values(
    "When is the deadline for Christmas orders?",
    "The final deadline is 18 December for delivery by 24 December.",
  ) == ["18 December"]
  expect statuses("When is the deadline for delivery?", "We deliver on Fridays.") == [:open]
}

// --- An hour that's put off ---

test "a day answers when, even if the hour is to be confirmed" {
  reply = "It will arrive on Friday (time tbc)."
  expect statuses("When will my order arrive?", reply) == [:answered]
  expect values("When will my order arrive?", reply) == ["Friday"]
}

test "putting off the hour changes no card, unless it's the hour that was asked for" {
  aside = each(
    " (time tbc)",
    ", exact timing TBC",
    " - delivery slot to be confirmed by the courier",
    " (I'll confirm the time tomorrow)",
    ". Exact timing tbc",
  )
  email = each(
    "When will my order arrive? When will I get my refund? How much is postage?",
    "When will the lamp and the chair arrive?",
    both_legs,
  )
  reply =
    each("It will arrive on Friday_.", "The lamp will arrive on 12 January_, and postage is £4.")
  if aside.starts_with(".") and reply.contains("postage") { return }
  expect statuses(email, reply.replace("_", aside)) == statuses(email, reply.replace("_", ""))
  expect statuses("What time will it arrive?", "It will arrive on Friday{aside}.") == [:deferred]
}

test "a day that's itself to be confirmed is still deferred" {
  reply = each(
    "It will arrive on Friday (tbc).",
    "It will arrive on Friday (date and time tbc).",
    "It will arrive soon (time tbc).",
    "It will arrive at 3pm (time tbc).",
    "It won't arrive on Friday (time tbc).",
    "It should have arrived on Monday, time tbc.",
    "I'll check on Friday (time tbc).",
  )
  expect statuses("When will my order arrive?", reply) == [:deferred]
  expect statuses(both_legs, "It ships on Monday (delivery time tbc).") == [:answered, :deferred]
}
