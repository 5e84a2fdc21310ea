// Tells a notice that the reply promises from one that it only mentions, asks about or advises.
import ../../text/phrases { Phrases }
import ../../text/words { Word, lead_up }
import ../values { times_in }
import ./contacts { name_end }
import ./notices { Notice, being_sent, is_in_passing, notices_in, words_read }

const adverb = "[just|also|still|certainly|definitely|personally|first|then|soon|automatically]"

const certainties = Phrases([
  "will|shall|should|gonna {adverb} [be] [able|sure] [to] {adverb}",
  "going|due|promise|hope|hoping|aim|plan|expect to {adverb}",
  "asked|told|booked ... to",
  "allow|take|takes ... ... for ... to",
  "allow me|us ... to",
])

const offers = Phrases(["can|could|may|might|must {adverb}", "need|have|happy to", "let me|us"])
const advice_to_wait = Phrases(["expect|allow", "look|watch out for"])

// It's the shop that hears in "Hope to hear from you" and "I'll expect your call".
const from_customer = Phrases(["from you", "your"])
const arranged = Phrases(["am|are|is"])
const next_steps = Phrases(["and|then {adverb}"])
const refusals = Phrases(["not|never"])

// The notices in a sentence of the reply that are yet to come.
pub fn notices_promised(sentence: [Word]) -> List<Notice> {
  notices_in(sentence).filter(notice => is_promised(sentence, notice))
}

fn is_promised(words: [Word], notice: Notice) -> Bool {
  (from, to) = (notice.place.from, notice.place.to)
  if being_sent.is_at(words, from) { return true }
  if is_in_passing(words, from) { return certainties.is_in(lead_up(words, from, words_read)) }
  names_customer = words[from..to].any(word => word.text == "you")
  if notice.manner != :hear and words[from..to].any(word => word.text is "me" | "us") {
    return false
  }

  before = lead_up(words, from, words_read)
  if notice.manner == :hear
      and from_customer.is_in(words[from..to])
      and not before.any(word => word.text == "you") {
    return false
  }

  if advice_to_wait.is_at(words, from) { return not refusals.is_in(lead_up(words, from, 2)) }

  // "I'm calling you tomorrow" is a plan, but "I'm emailing you today" is this very reply.
  verb = words[from].text
  if arranged.ends(before) or (from == 0 and verb.ends_with("ing")) or verb.ends_with("s") {
    return names_customer and is_dated(words, to) and words[to].text != "today"
  }

  // "I can tell you" only puts it off if it says until when.
  is_for_later = notice.manner == :reach or is_dated(words, name_end(words, to) else to)
  cues = certainties.all_in(before) + (if is_for_later { offers.all_in(before) } else { [] })
  cue = cues.max_by(it => it.to) else return false

  // "You should call ahead" is only advice.
  subject = before.get(cue.from - 1)?.text else ""
  is_advice = subject == "you" and notice.manner != :hear
  is_question = words.last()?.text == "?" and subject is not ("i" | "we")
  is_led_to = cue.to == before.size
    or next_steps.ends(before)
    or (names_customer and notice.manner == :reach and not verb.ends_with("ing"))
  is_led_to and not (is_advice or is_question or refusals.is_in(before[cue.to..]))
}

// Whether a date follows straight on.
fn is_dated(words: [Word], at: Int) -> Bool {
  time = times_in(words[at..min(at + 5, words.size)]).first() else return false
  time.from == 0 or (time.from == 1 and words[at].text is "on" | "by" | "at" | "in" | "within")
}
