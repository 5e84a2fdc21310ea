// Finds a time to allow, or the time that something takes.
import ../../text/phrases { Match, Phrases }
import ../../text/words { Word, lead_up, word_set, words_of }
import ../helping_verbs { auxiliary }
import ../topics { Topic, topics_of }
import ../values { times_in }

const cues = Phrases(["allow|take|takes"])
const most_hedges = 5

const hedges = word_set("""
  us me you for up to about around between approximately approx roughly at least most only just a an
  another further extra additional good no more less longer than anywhere from until
  """)

const periods =
  word_set("minutes mins hour hours hrs h day days week weeks fortnight month months year years")

// As "3 days" is, and "Friday" isn't.
pub fn is_a_span(words: [Word], time: Match) -> Bool { periods.has(words[time.to - 1].text) }

// "We allow 30 days" is a rule of the shop's.
const policies = Phrases(["we|they [only|also] allow"])

// From "allow" or "takes" to the end of the time.
fn wait_in(words: [Word]) -> Match? {
  for cue in cues.all_in(words) {
    ahead = words[cue.from..min(cue.to + most_hedges + 6, words.size)]
    time = times_in(ahead).first() else continue
    between = ahead[min(1, time.from)..time.from]
    if between.all(word => hedges.has(word.text))
        and (is_a_span(ahead, time) or between.last()?.text == "until")
        and not policies.ends(words[max(0, cue.from - 2)..cue.to]) {
      return Match { from: cue.from, to: cue.from + time.to }
    }
  }

  none
}

const joints = Phrases([",|and|but|plus"])
const ranges = Phrases(["between N [and]"])
const aims = Phrases(["for|to"])
const verbs = Phrases(["{auxiliary}|take|takes|be"])
const owners = Phrases(["the|your"])
const words_read = 80

// Whether these words give a second wait with no "allow" of its own, as "5 days for the refund" and
// "the refund 5 days" may. `before` is the rest of their sentence so far.
pub fn is_further_wait(before: [Word], words: [Word]) -> Bool {
  if wait_in(lead_up(before, before.size, words_read)) is none { return false }

  // "Between 3 and 5 days" is one wait.
  if ranges.ends(lead_up(before, before.size, 3)) { return false }
  span = times_in(words[..min(most_hedges + 6, words.size)]).first_where(it => is_a_span(words, it))
  lead_in = words[..(span?.from else words.find_where(it => not hedges.has(it.text)) else 0)]
  end = span?.to else lead_in.size + 1
  if lead_in.all(word => hedges.has(word.text)) {
    // The days go without saying in "and 5 for the refund".
    aims.is_at(words, end) and (span is not none or words[lead_in.size].is_number())
  } else {
    owners.begins(words)
      and lead_in.size <= 4
      and not (verbs.is_in(lead_in) or joints.is_in(lead_in))
  }
}

const lead_ins = Phrases([
  "so|then|which|it|this|that|you|please|kindly|just|do|will|should|can|could|may|might|need|to",
  "usually|normally|typically|generally|often|sometimes",
])

// As "so please allow 3 days" and "usually takes a week" do.
pub fn opens_wait(words: [Word]) -> Bool {
  cue = lead_ins.skip(words, 0)
  cues.is_at(words, cue) and wait_in(words)?.from == cue
}

const purposes = Phrases(["for|to|before|while"])
const purpose_ends = Phrases([",|(|-|and|as|because|depending|after|from|once"])

// These go with any wait, and don't say what it's for.
const bystanders = topics_of(words_of("""
  allow process clear show appear complete land through happen bank card account statement funds
  payment provider typically generally often sometimes royal mail class contact chase
  """))

// If the clause gives a wait, what it says that the wait is for, which may be nothing. `earlier` is
// the rest of its sentence so far.
pub fn waited_for(earlier: [Word], words: [Word]) -> List<Topic>? {
  wait = wait_in(words)
    else try (if is_further_wait(earlier, words) { times_in(words).first() } else { none })
  (before, after) = (words[..wait.from], words[wait.to..])
  has_subject = words[wait.from].text != "allow" or purposes.begins(before)
  purpose_size = if purposes.begins(after) { purpose_ends.before(after).size } else { 0 }

  named = topics_of(before).filter(topic => has_subject or topic is :subject(_))
    + topics_of(after[..purpose_size])
    + topics_of(after[purpose_size..])
      .filter(topic => topic is :subject(:refund | :replacement | :repair))
  named.filter(topic => not bystanders.has(topic))
}
