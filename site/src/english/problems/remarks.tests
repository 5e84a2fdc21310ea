import ../../text/words { wording, words_of }

fn read(sentence: Str) -> Text {
  remarks_in(words_of(sentence)).map(it => "{it.mood.name}: {wording(it.words)}").join(" | ")
}

expect read("Hi, my lamp broke and I was charged twice.")
  == "states: my lamp broke | states: i was charged twice"

expect read("It's a well-made lamp, but it hasn't yet come")
  == "states: it is a well made lamp | states: it has not yet come"

expect read("it broke can you send one") == "states: it broke | asks: can you send one"
expect read("It broke, please help") == "states: it broke | pleads: please help"
expect read(", and") == ""

test "a question or a supposition runs on, until a remark stands alone" {
  expect read("Is it chipped, or cracked?") == "asks: is it chipped | asks: or cracked"
  expect read("Can you call, as it's cracked?") == "asks: can you call | states: it is cracked"
  expect read("If it's late and it's cracked, can I return it?")
    == "supposes: if it is late | supposes: it is cracked | asks: can i return it"
  expect read("If you look, it's cracked") == "supposes: if you look | states: it is cracked"
  expect read("I hope you're well, lamp is cracked")
    == "supposes: i hope you are well | states: lamp is cracked"
}
