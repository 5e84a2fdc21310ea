// Reads a "both" or a "neither" that may take in two of the customer's cards.
import ../../text/phrases { Match, Phrases }
import ../../text/words { Word }

pub const pairs = Phrases(["both|neither"])

// Nothing is done to two things in "thank you both".
const two_people: List<Text> = ["you|we both", "both of you|us"]

// Only a pair of requests is ruled out by "us both", and by a denial however far before the word.
// No rule calls for that difference, but ending it would change some answers.
const no_two_requests = Phrases(two_people + ["us both"])
const denials = Phrases(["not|never"])

// "Both payments" are the halves of one double charge, though two requests may each be about one.
const no_two_problems = Phrases(two_people + ["not ... both", "both payments|charges"])

// Where the word is, if it could be for two requests. It isn't in "We can't do both".
pub fn both_of_requests(words: [Word]) -> Match? {
  both = try pairs.first_in(words)
  if no_two_requests.is_in(words) or denials.is_in(words[..both.from]) { none } else { both }
}

pub fn says_both_problems(words: [Word]) -> Bool {
  pairs.is_in(words) and not no_two_problems.is_in(words)
}
