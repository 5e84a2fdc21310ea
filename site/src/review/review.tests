// The review as a whole. The tests of each rule are in tests/.
import ../tests/helpers { pairs_not, ruled, statuses }

// --- Everyday replies ---

test "everyday answers count" {
  pairs = """
    When will my lamp arrive? | It should be with you on Friday.
    When will I get my order? | We're posting it tomorrow.
    When can I expect it? | Your lamp ships on 12 January.
    How long does delivery take? | Usually 3-5 working days with Royal Mail.
    When will the blue mug be back in stock? | We expect more in next week.
    When will I be charged? | You'll be charged today.
    Can I bring my dog? | Dogs are welcome.
    When was it sent? | It was posted on Monday.
    When will I get my money back? | Refunds take 5 days.
    What time do you close on Saturday? | We're open until 5pm.
    How long is the warranty? | It has a 2-year guarantee.
    How much is delivery to Ireland? | Shipping is £9.
    How much is the large one? | It's $40.
    What does it cost to return it? | Returns are free.
    Do you have it in green? | Sorry, we only have it in blue.
    Do you have this in a size 10? | Yes, we have it in stock.
    Is it dishwasher safe? | It can go in the dishwasher.
    Do you sell lids? | Sorry we don't sell lids.
    Do you ship to Canada? | Unfortunately not.
    Are you open on Sunday? | We're closed on Sundays.
    Can I pay by card? | We take all major cards.
    Could you send a replacement lid? | A new lid is on its way.
    Please cancel my order. | I've cancelled it.
    Please cancel my order. | Order cancelled.
    I'd like a refund. | I have refunded you in full.
    Where is my parcel? | It's at the Leeds depot.
    Why was I charged twice? | Our card machine had a fault.
    How do I return it? | Just print the label and drop it at a post office.
    How wide is the shelf? | It's 80 cm.
    Is it oak or pine? | It's solid oak.
    What is it made of? | It's merino wool.
    What colours does it come in? | We have it in navy and cream.
    """
  expect pairs_not(:answered, pairs) == []
}

test "near misses don't count" {
  pairs = """
    When will my lamp arrive? | It will arrive very soon.
    When will my lamp arrive? | It was sent on Monday.
    When will my lamp arrive? | It won't arrive by Friday.
    When will my lamp arrive? | Thanks for your email of 3 January.
    When will my lamp arrive? | Would delivery on Friday suit you?
    When will my lamp arrive? | It has a 2-year warranty.
    When will my lamp arrive? | > It will arrive on Friday.
    When will it ship? | I spoke to the courier today.
    Have you decided when you reopen? | Yes, we have decided to reopen.
    I haven't heard when it's due. Any idea? | It is due soon.
    When can I expect it? | We are closed on Monday.
    When will it be ready? | We are closed on Monday.
    When will my refund arrive? | Your replacement will arrive on Friday.
    When will my refund arrive? | Your order will arrive on Friday.
    How much is gift wrap? | Postage is £4.
    How much is gift wrap? | Gift wrap is very cheap.
    How much is the blue mug? | The red mug is £4.
    How much is express delivery? | Standard delivery is £4.
    Do you ship to Ireland? | Your lamp will ship on Friday.
    Is the jacket waterproof? | The jacket is very popular.
    Is the jacket waterproof? | I'm not sure if it's waterproof.
    Can you gift wrap it? | You asked about gift wrapping.
    Can you gift wrap it? | I'm sure you will love it.
    Why is it late? | Sorry that it's late.
    Why is it late? | We're so glad you like the mug.
    """
  expect pairs_not(:open, pairs) == []
}

test "everyday promises to check defer" {
  pairs = """
    When will my lamp arrive? | I'll check with the courier and tell you by Friday.
    When will my lamp arrive? | I'll check. You'll hear from me tomorrow.
    When will my lamp arrive? | I'll check, but that may take 2 days.
    When will my lamp arrive? | I'll ask the warehouse. They open on Monday.
    When will my lamp arrive? | Tomorrow, I'll find out.
    How much is gift wrap? | I'll find out if it's still £3.
    Is it in stock? | Let me look into that.
    """
  expect pairs_not(:deferred, pairs) == []
}

// --- Stray signs ---

test "a reply may open with a stray full stop" {
  expect statuses("Can you wrap it?", ". Yes. We can wrap it.") == [:answered]
}

test "signs with no words before a reply change no card" {
  email = "Can you wrap it? When will it arrive? My lamp is broken."
  reply = each(
    "Yes. We can wrap it.",
    "Please allow 3 days.",
    "Time tbc.",
    "I'll check. It may take two days.",
    "We'll replace it.",
  )
  expect statuses(email, "{each(". ", "! ", "... ", "* ")}{reply}") == statuses(email, reply)
}

test "any sign for an apostrophe reads as one" {
  sign = each("’", "´", "`", "‘", "ʼ", "′")
  expect statuses("When will it arrive?", "I{sign}ll check the delivery tomorrow.") == [:deferred]
  expect statuses("When will it arrive?", "It won{sign}t arrive by Friday.") == [:open]
}

// --- The clerk's corrections ---

test "the clerk can link and unlink, but can't answer when without a date" {
  expect statuses("Is it vegan?", "We use no animal products.") == [:open]
  linked = ruled("is it vegan #1", "we use no animal products #1", true)
  expect statuses("Is it vegan?", "Hi! We use no animal products.", corrections: linked)
    == [:answered]
  expect statuses("Is it vegan?", "Yes.", corrections: ruled("is it vegan #1", "yes #1", false))
    == [:open]
  expect statuses("When?", "Soon.", corrections: ruled("when #1", "soon #1", true)) == [:open]
}

type Place = Int where 0 <= it <= 2
type Move = link(Place, Place) | unlink(Place, Place) | set_aside(Place) | bring_back(Place)
type Moves = List<Move> where it.size <= 12

test "any run of corrections agrees with a plain table of them" (moves: Moves) {
  email = Email("Is it oak? Is it vegan? Is it oak?")
  reply = "Yes, it's vegan. Bear with us. Bear with us."
  untouched = Review(email, reply, Corrections {})
  (requests, statements) = (untouched.items.map(item => item.key), untouched.statement_keys)
  var corrections = Corrections {}, is_aside = [false; 3], answers = Set.of([(1, 0)])
  for move in moves {
    match move {
      :link(i, at) => {
        corrections.set_link(requests[i], statements[at], true)
        _ = answers.add((i, at))
      }
      :unlink(i, at) => {
        corrections.set_link(requests[i], statements[at], false)
        _ = answers.swap_remove((i, at))
      }
      :set_aside(i) => {
        corrections.set_request_aside(requests[i])
        is_aside[i] = true
      }
      :bring_back(i) => {
        corrections.bring_back(requests[i])
        is_aside[i] = false
      }
    }
  }

  review = Review(email, reply, corrections)
  for i, item in review.items {
    expect item.is_set_aside == is_aside[i]
    for at, statement in review.statements {
      expect item.is_linked_to(statement) == answers.has((i, at))
    }
  }

  expect review.is_ready() == every i in 0..3 {
    is_aside[i] or any at in 0..3 { answers.has((i, at)) }
  }
}
