import ../text/words { words_of }

fn about(text: Str) -> List<Topic> { topics_of(words_of(text)) }

expect about("When will my lamp arrive?") == [:word("lamp"), :subject(:arrival)]
expect about("The lamps will be with you.") == [:word("lamp"), :subject(:arrival)]
expect about("Can I send it back?") == [:subject(:sending_back)]
expect about("Yes, of course we can.").is_empty()
expect about("engrave engraved engraving engravings").size == 1
expect about("glass glasses, box boxes, battery batteries, fit fitted").size == 4
expect are_rivals(:word("blue"), :word("green")) and not are_rivals(:word("blue"), :word("blue"))
expect not are_rivals(:subject(:refund), :subject(:arrival))
