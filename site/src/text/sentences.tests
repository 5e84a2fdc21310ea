import ./quoting { lines_of }

fn cut(text: Str) -> Text {
  sentences_of(text, lines_of(text)).map(sentence => sentence.span.cut_from(text)).join("|")
}

expect cut("It broke. Why?? Tell me!") == "It broke.|Why??|Tell me!"
expect cut("it broke. can i swap it?is that free") == "it broke.|can i swap it?|is that free"
expect cut("Dr. Lee paid £4.50 for order no. 48213.") == "Dr. Lee paid £4.50 for order no. 48213."
expect cut("No. It comes at 5 p.m. on Jan. 12.") == "No.|It comes at 5 p.m. on Jan. 12."
expect cut("Hi Sam,\nwhen will it\ncome?") == "Hi Sam,|when will it\ncome?"
expect cut("Is it blue\nIs it big") == "Is it blue|Is it big"
expect cut("Two things:\n - the price\n - the size") == "Two things:|the price|the size"
expect cut("mine\n> theirs\nmine") == "mine|> theirs|mine"
expect cut("See https://example.com/a?b=1 for more.") == "See https://example.com/a?b=1 for more."
expect cut(" \n...\n") == ""

test "list items keep their numbers, and begin paragraphs" {
  text = "Hello.\n1. Yes. We do.\n2) No."
  sentences = sentences_of(text, lines_of(text))
  expect sentences.map(it => it.item_number else 0) == [0, 1, 0, 2]
  expect sentences.map(it => it.starts_paragraph) == [true, true, false, true]
}

test "sentences are in order, and can be cut from any text" (text: Text) {
  var end = 0
  for sentence in sentences_of(text, lines_of(text)) {
    expect sentence.span.start >= end and sentence.span.cut_from(text) != ""
    end = sentence.span.end
  }
}
