import ../../tests/rows { wrong_rows }
import ../../text/words { words_of }

// The remarks that aren't read as just these kinds. A " | " parts two on one line.
fn remarks_not(kinds: [Kind], remarks: Str) -> List<(Text, List<Kind>)> {
  wrong_rows(remarks.replace(" | ", "\n"), remark => {
    found = complaints_in(words_of(remark)).filter(it => not it.is_denied)
    (kinds.list(), found.map(it => it.kind))
  })
}

expect remarks_not([:damaged], """
  The teapot leaks | My lamp arrived broken | There's a big crack in it | It won't turn on
  The handle fell off | It stopped working | The sleeve is torn | I'm not happy it's broken
  I can't believe the vase is cracked | It may have been damaged in transit | Faulty kettle
  """)
  == []

expect remarks_not([:wrong], """
  You sent the wrong size | It's not what I ordered | The shirt is too small | They don't fit
  The colour is wrong | It's not the right one | I got a different model
  """)
  == []

expect remarks_not([:missing], """
  The lid is missing | only one arrived | I only received two | It came without a lid
  There was no cable in the box | The plug wasn't included | You forgot the spoon
  It didn't come with screws | only 2 of the 3 mugs were in the box
  """)
  == []

expect remarks_not([:late], """
  My order still hasn't arrived | It's a week late | I still haven't had my refund | It never came
  I'm still waiting for my lamp | It should have arrived on Monday | Late delivery
  There's no sign of it | I haven't been refunded | It still hasn't shipped
  """)
  == []

expect remarks_not([:charged], """
  I was charged twice | You overcharged me | You charged me the wrong amount | I was double-charged
  I was charged £40 instead of £30 | There are two payments on my card | You took the money twice
  I've been billed for a rug I didn't order | My discount wasn't applied
  """)
  == []

test "there's no complaint in what's denied, only feared, or just looks like one" {
  remarks = """
    Nothing was broken | It isn't damaged at all | None of the mugs were chipped | No damage
    It wasn't broken or scratched | I don't think it's faulty | I wasn't charged twice
    It didn't arrive broken | There's nothing wrong with it | It's no longer leaking
    It might arrive broken | It would be too big | I don't want it to be late | Very disappointed
    Sorry for the late reply | It's for late March | I love the stained glass | I'm torn
    I gave the wrong address | Friday doesn't work for me | I've charged it twice | I broke my mug
    It has a scratch-resistant top | It only arrived today | There was no damage
    """
  expect remarks_not([], remarks) == []
}
