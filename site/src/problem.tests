import ./text/quoting { lines_of }
import ./text/sentences { sentences_of }

fn told(email: Str) -> List<Problem> { problems_told(email, sentences_of(email, lines_of(email))) }

// Each row is an email, and the kind and the goods of each of its problems. These are the rows that
// come out otherwise, with what was found.
fn misread(rows: Str) -> List<Text> {
  rows.lines().filter_map(row => {
    (email, expected) = row.cut('|')
    found = told(email).map(it => Text("{it.kind.name} {it.goods.name}".trim())).join(", ")
    if found == (expected else "").trim() { none } else { "{row} => {found}" }
  })
}

test "each problem is about its own goods" {
  rows = """
    My lamp arrived broken and I was charged twice. | damaged lamp, charged
    The teapot leaks. | damaged teapot
    The lamp I bought for my mother keeps flickering. | damaged lamp
    When I opened the box the blue vase was cracked. | damaged blue vase
    I bought a desk lamp last week. It arrived late and broken. | late desk lamp, damaged desk lamp
    I received a broken lamp and a scratched chair. | damaged lamp, damaged chair
    Order 48213 arrived damaged. | damaged
    You sent the wrong chair. | wrong chair
    I ordered two mugs but only one arrived. | missing mugs
    The teapot is missing its lid. | missing teapot
    My parcel is missing. | late
    I've been waiting three weeks for my rug. | late rug
    I was charged twice for the lamp. | charged lamp
    The lamp and the chair are broken. | damaged lamp, damaged chair
    I haven't received the lamp or the chair. | late lamp, late chair
    I ordered a lamp and a chair. They haven't arrived. | late lamp, late chair
    I ordered a lamp and a chair and the chair is broken. | damaged chair
    Please call me, as the lamp arrived broken. | damaged lamp
    """
  expect misread(rows) == []
}

test "a question, a supposition, a denial or a late reply is no problem" {
  rows = """
    Why was I charged twice?
    If it arrives broken, can I return it?
    Can you replace my broken lamp?
    It arrived safely and nothing was broken.
    Nothing was cracked, chipped or missing.
    I haven't had a chance to open it.
    I haven't received a reply.
    I'm still waiting to hear from you.
    I haven't got the receipt.
    I've been waiting for the mugs to come back in stock.
    Subject: Re: Lamp arrived broken
    """
  expect misread(rows) == []
}

expect told("I still haven't had my refund.").map(it => it.awaited) == [some(Subject.refund)]

expect told("It came late and broken.").map(it => it.text)
  == ["It came late", "It came late and broken"]

expect told("The lamp and rug are torn.").map(it => it.text)
  == ["The lamp and rug are torn (lamp)", "The lamp and rug are torn (rug)"]
