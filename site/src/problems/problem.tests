import ../tests/rows { wrong_readings }
import ../text/quoting { lines_of }
import ../text/sentences { sentences_of }

fn told(email: Str) -> List<Problem> {
  distinct(problems_told(email, sentences_of(email, lines_of(email))))
}

fn problems_read(email: Str) -> Text {
  told(email).map(it => Text("{it.kind.name} {it.goods.name}".trim())).join(", ")
}

test "each problem is about its own goods" {
  rows = """
    My lamp arrived broken and I was charged twice. | damaged lamp, charged
    The teapot leaks. | damaged teapot
    The lamp I bought for my mother keeps flickering. | damaged lamp
    When I opened the box the blue vase was cracked. | damaged blue vase
    I bought a desk lamp last week. It arrived late and broken. | late desk lamp, damaged desk lamp
    I received a broken lamp and a scratched chair. | damaged lamp, damaged chair
    Order 48213 arrived damaged. | damaged
    You sent the wrong chair. | wrong chair
    I ordered two mugs but only one arrived. | missing mugs
    The teapot is missing its lid. | missing teapot
    My parcel is missing. | late
    I've been waiting three weeks for my rug. | late rug
    I was charged twice for the lamp. | charged lamp
    The lamp and the chair are broken. | damaged lamp, damaged chair
    I haven't received the lamp or the chair. | late lamp, late chair
    I ordered a lamp and a chair. They haven't arrived. | late lamp, late chair
    I ordered a lamp and a chair and the chair is broken. | damaged chair
    Please call me, as the lamp arrived broken. | damaged lamp
    """
  expect wrong_readings(rows, problems_read) == []
}

test "a question, a supposition, a denial or a late reply is no problem" {
  rows = """
    Why was I charged twice?
    If it arrives broken, can I return it?
    Can you replace my broken lamp?
    It arrived safely and nothing was broken.
    Nothing was cracked, chipped or missing.
    I haven't had a chance to open it.
    I haven't received a reply.
    I'm still waiting to hear from you.
    I haven't got the receipt.
    I've been waiting for the mugs to come back in stock.
    Subject: Re: Lamp arrived broken
    """
  expect wrong_readings(rows, problems_read) == []
}

expect told("I still haven't had my refund.").map(it => it.awaited) == [some(Subject.refund)]

expect told("It came late and broken.").map(it => it.text)
  == ["It came late", "It came late and broken"]

expect told("The lamp and rug are torn.").map(it => it.text)
  == ["The lamp and rug are torn (lamp)", "The lamp and rug are torn (rug)"]

test "a problem may be told only by a contrast, or by an echo" {
  rows = """
    You sent the blue one, I ordered green. | wrong green
    I ordered a green mug. You sent a blue one. | wrong green mug
    I ordered the shirt in a large but got a small. | wrong shirt
    I asked for a size 10 and you sent a size 12. | wrong
    I ordered a lamp but received a vase. | wrong lamp
    I got a vase instead of a lamp. | wrong lamp
    It's blue, not green. | wrong green
    I ordered 3 plates and received 2. | missing plates
    The lamp arrived but the chair didn't. | missing chair
    I got the lamp but not the chair. | missing chair
    I was charged £40 but the price was £30. | charged
    The lamp is broken and so is the chair. | damaged lamp, damaged chair
    The lamp is broken and the chair is too. | damaged lamp, damaged chair
    I ordered the green one and you sent the green one.
    I ordered a lamp and got a lovely card with it.
    I ordered a lamp but got no email.
    I ordered a lamp but it's a gift.
    I ordered the blue lamp. My sofa is green.
    I got the blue one last year and ordered the green one.
    I ordered two and got them 3 days later.
    It came on Monday instead of Friday.
    """
  expect wrong_readings(rows, problems_read) == []
}

test "a problem that's said to be over is dropped, and no other" {
  rows = """
    The parcel was late but it has now turned up.
    My lamp was late. It arrived yesterday.
    The lid was missing but I found it.
    The missing lid has turned up.
    Thanks for replacing the broken lamp.
    I was charged twice, but you've refunded it now.
    It wasn't working, but it works now.
    I thought it was broken but it's fine.
    The parcel was late but it has now turned up broken. | damaged
    The lamp is broken but the chair is fine. | damaged lamp
    The lamp is scratched but it works. | damaged lamp
    The lamp you replaced is broken. | damaged lamp
    The lamp is broken and hasn't been replaced. | damaged lamp
    The lamp arrived broken. It was repaired badly. | damaged lamp
    The lid is missing, but it came today. | missing lid
    The lid was missing. The parcel arrived yesterday. | missing lid
    My lamp is late. The chair has now arrived. | late lamp
    It hasn't come, but the tracking says it was delivered. | late
    My parcel arrived late. | late
    The parcel was late and it arrived broken. | late, damaged
    """
  expect wrong_readings(rows, problems_read) == []
}

test "a problem that's told twice is one, but those of two things are two" {
  rows = """
    The lamp is broken. It won't turn on. | damaged lamp
    My order arrived damaged. The lamp is cracked and scratched. | damaged lamp
    I was charged twice. There are two payments on my card. | charged
    I ordered two mugs but only one came. The other is missing. | missing mugs
    I ordered two mugs but only one came. The other hasn't arrived. | missing mugs
    The mugs came late and one is missing. | late mugs, missing mugs
    The blue mug is chipped and the red mug is cracked. | damaged blue mug, damaged red mug
    The lid of the jug is cracked and the lid of the jar is chipped. | damaged lid of the jug, damaged lid of the jar
    One mug is chipped and the other one is cracked. | damaged mug, damaged mug
    Order 48213 is late and order 48299 is late. | late, late
    My order is late and I haven't had my refund. | late, late
    I was charged twice and overcharged for postage. | charged, charged postage
    """
  expect wrong_readings(rows, problems_read) == []
}

expect told("Subject: Lamp arrived broken\n\nMy lamp arrived broken.").map(it => it.text)
  == ["My lamp arrived broken"]

test "a problem may be told, or taken back, in many everyday ways" {
  rows = """
    I bought a teapot. It leaks badly. | damaged teapot
    The lamp, which arrived yesterday, is broken. | damaged lamp
    I ordered the oak table, but a pine one arrived. | wrong oak table
    This isn't the lamp I ordered. | wrong
    The instructions were missing. | missing instructions
    My refund has not gone through. | late
    I'm still waiting on my rug. | late rug
    You took £40 instead of £30. | charged
    I was charged for three but only ordered two. | charged
    It came in one piece, no chips or cracks.
    I thought the lid was missing, but it was in the box.
    The lamp was broken but you sent a new one.
    The lamp was faulty but the replacement works perfectly.
    My refund was late but has now come through.
    The chair has a broken leg. | damaged chair
    I ordered a lamp and a chair but only the lamp arrived. | missing chair
    It was late, but no harm done.
    I'll be home late.
    I sent the wrong link.
    """
  expect wrong_readings(rows, problems_read) == []
}
