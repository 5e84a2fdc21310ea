// Finds where a sentence speaks of contacting someone, and who that is.
import ../../text/phrases { Match, Phrases }
import ../../text/words { Word, word_set }
import ../helping_verbs { auxiliaries, auxiliary }
import ../topics { topics_of }
import ../values { times_in }

// In "I'll email the invoice", what follows the verb is a `thing` that's sent to the customer.
pub type Target = customer | someone_else | thing

pub data Contact {
  place: Match,
  verb: Text,
  // The words that only say how, such as "give" and "a ring" in "give the depot a ring".
  wording: List<Match>,
  target: Target,
  // The last word of the target, such as "depot" in "our local depot".
  name: Word,
  // "Phone cases" and "ring boxes" are worded like "phone suppliers", and so is the end of "post
  // your ring Special Delivery".
  could_be_goods: Bool,
}

const message = "a|an [quick] call|ring|bell|nudge|line|email|message|text|query|enquiry"

pub const contacting = Phrases([
  "ring|ringing|call|calling|phone|phoning|telephone|chase|chasing [up|round|around]",
  "email|emailing|text|texting|message|messaging|contact|contacting",
  "consult|nudge|notify|inform|tell|ask",
  "e - mail|mailing",
  "write|writing|speak|speaking|talk|talking|chat|liaise to|with",
  "reach|reaching out to",
  "get|getting|be in touch|contact with",
  "get|getting on|through|back to",
  "get|getting onto",
  "get|getting hold of",
  "follow|following [it|this|that] up with",
  "raise|raising|query|take|escalate it|this|that [up] with",
  "touch base with",
  "have a [quick] word|chat with",
  "on the phone to|with",
  "send|sending|make|put [in] {message} to",
])

// As in "give them a call" and "let them know".
const giving = Phrases(["give|giving|drop|dropping|send|sending|let"])
const messages = Phrases([message, "know"])

const customers = word_set("you me us")
const pronouns = word_set("you me us them him her it")
pub const determiners = Phrases(["the|a|an|our|your|my|their|some|this|that|these|those"])
const before_nouns = Phrases(["the|a|an|our|your|my|their"])
const to_customer = Phrases(["over|across", "[through] to you|your|me|us"])
const over_a_period = Phrases(["over the"])
const to_another = Phrases(["[over|across|through] to the|our|my|their"])

const name_ends = Phrases([
  "about|to|for|on|in|at|by|with|of|from|over|across|through|before|after|regarding|re|as|via",
  "and|but|so|or|then|if|whether|when|once|who|which|i|we|you|{auxiliary}",
  "now|again|back|ahead|first|later|soon|shortly|asap|right|straight|directly|myself|please|know",
  "within|early|sometime|ready|containing|including|confirming|giving|telling|showing",
])

// Any other name is taken for a person or a firm, which leans away from calling it an answer.
const things = word_set("""
  it one invoice receipt label link number code voucher refund copy form confirmation details
  instructions manual guide chart list catalogue brochure certificate note tracking information info
  photo photos picture pictures date quote price prices address mobile phone bell doorbell buzzer
  """)

pub fn contacts_in(words: [Word]) -> List<Contact> {
  var contacts = List<Contact>()
  for at in 0..words.size {
    if contact_at(words, at) is some(contact) { contacts.push(contact) }
  }

  contacts
}

pub fn contact_at(words: [Word], from: Int) -> Contact? {
  verb = words[from].text
  verb_end = contacting.end_from(words, from)
  name_start = verb_end else try giving.end_from(words, from)
  var to = try name_end(words, name_start)
  var wording = [Match { from, to: name_start }].list()

  // Nobody is contacted in "As far as I can tell the parcel is lost."
  if auxiliaries.is_at(words, to) { return none }
  var name = words[to - 1], target = target_of(name)
  has_object = determiners.is_at(words, from + 1) or pronouns.has(name.text) or name.capitals > 0
  could_be_goods = verb_end == from + 1 and (before_nouns.is_at(words, from - 1) or not has_object)
  if messages.end_from(words, to) is some(end) {
    wording.push(Match { from: to, to: end })
    to = end
  } else if target == :customer and name_end(words, to) is some(end) {
    (name, target, to) = (words[end - 1], :thing, end)
  } else if verb_end is none or (verb == "ask" and words.get(to)?.text != "to") {
    return none
  } else if to_another.end_from(words, to) is some(next) and name_end(words, next) is some(end) {
    (name, target, to) = (words[end - 1], target_of(words[end - 1]), end)
  } else if can_carry(verb)
      and to_customer.is_at(words, to)
      and not over_a_period.is_at(words, to) {
    target = :thing
  }

  Contact { place: Match { from, to }, verb, wording, target, name, could_be_goods }
}

// Whether a thing can be sent this way. "E-mail" begins with the word "e".
pub fn can_carry(verb: Str) -> Bool { verb is "email" | "emailing" | "e" | "text" | "texting" }

fn target_of(name: Word) -> Target {
  if customers.has(name.text) { return :customer }
  if things.has(name.text) { :thing } else { :someone_else }
}

// Where the name that starts here ends, if one does.
pub fn name_end(words: [Word], from: Int) -> Int? {
  if pronouns.has((try words.get(from)).text) { return from + 1 }
  start = determiners.skip(words, from)
  ahead = words[from..min(start + 5, words.size)]
  limit = from + (times_in(ahead).first()?.from else ahead.size)
  var end = start
  while end < limit
      and not (words[end].is_sign()
        or name_ends.is_at(words, end)
        or determiners.is_at(words, end)) {
    end += 1
  }

  if end > start { end } else { none }
}

// Whether this contact of the shop's is the one that the customer asked for.
pub fn Contact.fulfils(self, asked: Contact) -> Bool {
  // A call to the customer isn't one to someone else, nor the other way round.
  claim if result and asked.target != :thing { @target == asked.target }

  // If both give a name, it's the same one, or another word for it.
  claim if result
      and asked.target == :someone_else
      and not pronouns.has(@name.text)
      and not pronouns.has(asked.name.text) {
    topics_of([@name]) == topics_of([asked.name])
  }

  // A thing has to be the same thing, and to go by email or text.
  claim if result and asked.target == :thing {
    can_carry(@verb) and (@name.text == asked.name.text or @name.text == "them")
  }

  claim if asked.target != :thing and self == asked { result }

  match asked.target {
    :customer => @target == :customer and @verb == asked.verb
    :someone_else => @target == :someone_else
      and (pronouns.has(@name.text)
        or pronouns.has(asked.name.text)
        or topics_of([@name]) == topics_of([asked.name]))
    :thing => can_carry(@verb)
      and (@name.text == asked.name.text
        or (@name.text == "them" and asked.name.text.ends_with("s")))
  }
}
