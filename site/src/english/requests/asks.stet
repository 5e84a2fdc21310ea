// Finds the separate things that one sentence asks for.
import ../../text/phrases { Match, Phrases }
import ../../text/words { Word }
import ../helping_verbs { auxiliary }
import ../topics { topic_at }

const pronoun = "i|you|we|it|they|there|someone|somebody"
const determiner = "the|my|your|our|this|that|these|those"
const question_word = "when|where|why|how|what|which|who"

const deed =
  "send|refund|cancel|change|update|replace|add|include|confirm|email|call|remove|arrange|resend"

// These ask at the start or after a comma, but not in "I had to go and cancel my order".
const demands = Phrases(["cancel|refund|replace my|our|the|this|it|them|me|us|order"])

pub const lead_ins = Phrases([
  "also|and|but|so|plus|then|finally|lastly|first|firstly|second|secondly|third|thirdly|oh|ps|btw|sorry|just",
  ",|;|:|-|(|&",
  "hi|hello|hey [there]",
  "p s",
  "by the way",
  "if so|not|possible",
  "subject :",
])

const joints = Phrases([",|;|:|-|(|&|and|but|so|also|plus"])

// These ask for something, with or without a question mark.
const plain_openers = Phrases([
  "{auxiliary} [not] {pronoun}",
  "[by|until] when|where|why|how|what [exactly] {auxiliary}",
  "[roughly|about] how much|many|long|soon|quickly|big|wide|tall|deep|heavy|often",
  "what time|size|colour|color|day|date|about",
  "please|kindly",
  "let me|us know|have",
  "tell me|us",
  "send|give me|us",
  "i|we would [also|really|just|still] like|love|prefer|appreciate",
  "i|we would be [very] grateful",
  "i|we wish to",
  "i|we [also|really|just|still|urgently] need|want|require|demand",
  "[i|we] [just|also] wanted to know|ask|check",
  "[i|we] [am|are|was|were] [also|just] wonder|wondering|wondered",
  "i|we am|are writing to ask|request|cancel|return|enquire|inquire",
  "any chance|idea|news|update|updates|word",
  "it would be great|helpful|good if",
])

// These only ask if they begin a question, or follow one. Compare "It came and is the wrong size."
const weak_openers =
  Phrases(["{auxiliary} {determiner}", "{question_word}", "{auxiliary} delivery|shipping|postage"])

const asides = Phrases([",|-|( which|who {auxiliary}|{pronoun}"])

// After "tell me", these go on to a second thing: "Tell me the price and when it will ship."
pub const tell_me = Phrases([
  "tell|give me|us",
  "let me|us know|have",
  "you|to [happen] [to] know",
  "wonder|wondering|wondered|confirm|advise|explain|clarify|ask|check|say",
  "find out",
  "any idea|news|update|updates|word",
])

const further_facts = Phrases([
  "and {question_word}|if|whether",
  ", whether|where|why|how|what",
  "and|, the [total|delivery|expected] price|cost|date|time|dimensions|size|weight",
])

const favours = Phrases(["please|kindly", "can|could|would|will you"])
const wishes = Phrases(["i|we [would] like|want|need|wish [you] to"])

// These could be things, so they need an object: "and post it", but not "the gate and post".
const deed_or_thing = "ship|deliver|post|dispatch|wrap|engrave|repair|fix|exchange|swap|return"
  + "|collect|hold|leave|give|get|text|ring"

pub const deeds = Phrases([deed, "[gift] {deed_or_thing} {determiner}|a|an|it|them|me|us"])

// "Please go ahead and ship it" is one request.
const run_ups = Phrases(["go|ahead|try|come [in|by|over|round]"])

// A price and a date need different answers, so they can't share a card as a list of things does.
const a_price = "[the] [total|delivery|shipping] price|cost"
const a_date = "[the] [expected|estimated] [delivery|shipping|lead] date|time|eta"

const two_facts =
  Phrases(["what is|are {a_price} and {a_date}", "what is|are {a_date} and {a_price}"])

// These are worded as requests, but nobody waits for an answer to them.
const pleasantries = Phrases([
  "how are you|things [doing] [today] ?|,",
  "please find|see|note|excuse|forgive|ignore",
  "please accept my|our ... apologies|apology|thanks",
  "[please] let me|us know if you need|require",
  "i|we [would] [just] like|want|love|wish to say|thank",
  "can|would you believe",
])

// These only begin like one.
const errands =
  Phrases(["please find out|me|us", "please see if|whether|what|when|where|why|about"])

// This asks nothing itself, though what follows it may.
const introductions =
  Phrases(["[please] [can|could|would] [you] [please] tell|let|confirm [me|us] [know] :"])

const old_subjects = Phrases(["subject : re|fwd|fw"])

const footers = Phrases([
  "intended recipient",
  "consider the environment",
  "email|message in error",
  "unsubscribe",
])

// No footer speaks as the customer does.
const own_voice = Phrases(["i|my", "unsubscribe me|us"])

const empty_requests = Phrases([
  "[can|could|would] [you] [please] help|advise|assist|reply|respond [me|us] [out] [with] [this] [please|asap|soon]",
  "[please] let me|us know [asap|soon]",
  "please|thanks|hello|right",
  "i need [some|your] help",
])

// As "Please help" and "Can you advise?" are.
pub fn is_empty_request(words: [Word]) -> Bool {
  empty_requests.end_from(words, 0) is some(end) and words[end..].all(word => word.is_sign())
}

// After "I have two questions:", each item of a list is a request, however it's worded.
pub fn introduces_requests(words: [Word]) -> Bool {
  words.last()?.text == ":"
    and (tell_me.is_in(words) or words.any(word => word.text is "questions" | "queries"))
}

// The words of each request, without what leads in to it.
pub fn asks_in(words: [Word]) -> List<Match> {
  is_question = words.any(word => word.text == "?")
  if old_subjects.is_in(words) or (footers.is_in(words) and not own_voice.is_in(words)) {
    return []
  }

  first = after_greeting(words)
  var starts = List<Int>(), asks = List<Match>()
  if plain_openers.is_at(words, first)
      or demands.is_at(words, first)
      or (is_question and opens_question(words, first)) {
    starts.push(first)
  }

  for at in first + 1..words.size {
    previous = starts.last()
    if at <= (previous else first) or not joints.is_at(words, at) { continue }
    if not starts_another(words, at, previous, is_question) { continue }
    if previous is some(from) { asks.push(Match { from, to: at }) }
    starts.push(lead_ins.skip(words, at))
  }

  // "You ship to Ireland?" and "A refund please" have no opener.
  if starts.is_empty() and (is_question or words.any(word => word.text == "please")) {
    starts.push(first)
  }

  if starts.last() is some(from) { asks.push(Match { from, to: words.size }) }
  asks.filter(ask => expects_answer(words, ask))
}

const greetings = Phrases([
  "hi|hiya|hello|hey|dear|greetings|thanks",
  "[good] morning|afternoon|evening",
  "good day",
  "thank you",
])

const plain_names = Phrases(["there|all|everyone|again|will|may|sir|madam|or|and|&"])
const longest_name = 4

const small_talk = Phrases([
  "[i|we] hope you are [all] [doing|keeping] well|ok|okay|good",
  "[i|we] hope all is well",
  "[i|we] hope you are having a good|nice|lovely|great day|week|weekend",
  "how are you|things [doing] [today]",
  "[a] quick question",
])

const real_questions = Phrases([
  "how are you going|able|planning|sending|shipping|posting|delivering|packing|getting|supposed",
])

// Where a sentence gets to its point. Nothing but a request marks the end of "Hi Sam" in "Hi Sam
// can you cancel it".
pub fn after_greeting(words: [Word]) -> Int {
  after_greeting_to(words, at => opens_request(words, at))
}

pub fn after_greeting_to(words: [Word], is_the_point: fn(Int) -> Bool) -> Int {
  first = lead_ins.skip(words, 0)
  if not (greetings.is_in(words[..first]) or greetings.is_at(words, first)) { return first }
  var at = first, name_size = 0
  while at < words.size and name_size <= longest_name {
    if small_talk.end_from(words, at) is some(end) and not real_questions.is_at(words, at) {
      return lead_ins.skip(words, end)
    }

    if is_the_point(at) { return lead_ins.skip(words, at) }
    if (greetings.end_from(words, at) else lead_ins.end_from(words, at)) is some(end) {
      at = end
    } else if could_be_a_name(words, at) {
      at += 1
      name_size += 1
    } else {
      break
    }
  }

  first
}

// After a comma it takes a capital, which "Hello, lamp broken, how much is that?" doesn't have.
fn could_be_a_name(words: [Word], at: Int) -> Bool {
  plain_names.is_at(words, at)
    or (words[at].capitals == 1 and words[at].text.size > 1)
    or (topic_at(words, at).0 is some(:word(_)) and not words[at - 1].is_sign())
}

// None opens in "Hi postage is free?" or "Hi blue lamp please", which have no name.
fn opens_request(words: [Word], at: Int) -> Bool {
  (plain_openers.is_at(words, at) and words[at + 1..].any(is_more_than_thanks))
    or demands.is_at(words, at)
    or (words.last()?.text == "?" and weak_openers.is_at(words, at) and opens_question(words, at))
}

fn is_more_than_thanks(word: Word) -> Bool { not word.is_sign() and word.text != "thanks" }

// "When I opened it, …" and "What a mess, …" only set the scene.
const scene_setters = Phrases(["when|where {pronoun}|{determiner}", "what a|an"])
const question_openers = Phrases(["{auxiliary}|{question_word}"])

fn opens_question(words: [Word], at: Int) -> Bool {
  question_openers.is_at(words, at) and not scene_setters.is_at(words, at)
}

// Whether a new request begins after the comma or "and" at `joint`.
fn starts_another(words: [Word], joint: Int, previous: Int?, is_question: Bool) -> Bool {
  next = lead_ins.skip(words, joint)
  if is_empty_request(words[next..]) { return false }
  if plain_openers.is_at(words, next) { return true }
  if words[joint].is_sign() and demands.is_at(words, next) { return true }
  may_ask = is_question
    and weak_openers.is_at(words, next)
    and opens_question(words, next)
    and not asides.is_at(words, next - 1)
  from = previous else return may_ask and words[joint].is_sign()
  so_far = words[from..joint]

  // "If and when" asks one thing.
  if so_far.last()?.text is some("if" | "whether") { return false }
  may_ask
    or (tell_me.is_in(so_far)
      and (further_facts.is_at(words, joint) or further_facts.is_at(words, next - 1)))
    or ((favours.begins(so_far) or wishes.begins(so_far) or deeds.begins(so_far))
      and so_far.size > 1
      and not run_ups.ends(so_far)
      and words[joint].text is "and" | ","
      and deeds.is_at(words, next))
    or two_facts.end_from(words, from) is some(end) and joint < end
}

fn expects_answer(words: [Word], ask: Match) -> Bool {
  if pleasantries.is_at(words, ask.from) and not errands.is_at(words, ask.from) { return false }
  end = introductions.end_from(words, ask.from)
    else empty_requests.end_from(words[..ask.to], ask.from)
    else ask.from
  words[min(end, ask.to)..ask.to].any(word => not word.is_sign())
}
