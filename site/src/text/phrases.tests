import ./words { span_of, wording, words_of }

fn found(patterns: [Text], text: Str) -> List<Text> {
  words = words_of(text)
  Phrases(patterns).all_in(words).map(it => span_of(words[it.from..it.to]).cut_from(text))
}

expect found(["N|two [working] days"], "Two days, 3-5 working days or some days")
  == ["Two days", "3-5 working days"]

expect found(["will ... check"], "I'll go and check") == ["I'll go and check"]
expect found(["will ... check"], "It will come to you soon, so check").is_empty()
expect found(["next", "next week"], "next week") == ["next week"]
expect found(["[very]"], "nothing here").is_empty()
expect Phrases(["also|,", "by the way"]).skip(words_of("Also, by the way, when?"), 0) == 6

test "filing patterns by their first words loses no match" (picks: List<u8>) {
  phrases = Phrases(["[a] [b|N] c", "a ... d", "N|d [a]", "[b] [c]"])
  vocabulary = ["a", "b", "c", "d", "N", "12", "3x", "-"]
  words = words_of(picks.map(pick => Text(vocabulary[Int(pick) % vocabulary.size])).join(" "))
  for from in 0..words.size {
    ends = phrases.patterns.filter_map(steps => match_steps(steps, 0, words, from))
    expect phrases.end_from(words, from) == ends.filter(end => end > from).max()
  }
}

// A stray "n't" is spelled out as an empty word and "not".
expect Phrases(["not"]).is_in(words_of("do n't"))

expect wording(Phrases(["and|but"]).before(words_of("oak and pine but not ash"))) == "oak"
expect wording(Phrases(["and|but"]).before(words_of("solid oak"))) == "solid oak"
