// What a sentence is about. Words that a shop uses for the same thing share a topic, so that
// "When will it arrive?" meets "Delivery is on Friday."
import ../text/phrases { Phrases }
import ../text/words { Word, word_set }

pub type Subject =
  | arrival
  | dispatch
  | refund
  | replacement
  | sending_back
  | cancellation
  | stock
  | repair
  | warranty
  | wrapping
  | discount
  | collection
  | opening
  | invoice
  | payment
  | tracking
  | change

pub type Topic = subject(Subject) | word(Text)

fn patterns_for(subject: Subject) -> List<Text> {
  match subject {
    :arrival => [
      "arrive|arrives|arrived|arriving|arrival|deliver",
      "delivers|delivered|delivering|delivery|due|eta|transit",
      "get|be here|there",
      "be with you",
      "reach|reaches me|us|you",
      "turn|turns|show up",
      "get to me|us|you",
      "receive|receives",
      "get|have|expect my|your order|parcel|package",
    ]
    :dispatch => [
      "ship|ships|shipped|shipping|dispatch|dispatched|despatch|despatched|send",
      "sends|sent|sending|post|posted|posting|postage|courier|carrier",
      "go|goes|went|gone out",
      "is|are|be [all] going|heading out",
      "is|are|be leaving",
      "on its|the|their way",
      "leave|leaves|left us|our|the",
    ]
    :refund => [
      "refund|refunds|refunded|refunding|reimburse|reimbursed|credited",
      "money [back]",
      "back on|in|to your|my card|account",
    ]
    :replacement => [
      "replace|replaced|replacing|replacement|replacements",
      "exchange|exchanged|swap|swapped|spare|spares", "a new", "another one",
    ]
    :sending_back => [
      "return|returns|returned|returning",
      "send|post|ship|bring [it|them|this] back",
    ]
    :cancellation => ["cancel|canceled|cancelled|canceling|cancelling|cancellation"]
    :stock => [
      "stock|stocks|restock|restocked|restocking|available|availability|sell|sells|carry",
      "sold out",
      "is|are|be going out of stock",
      "more in",
      "next|new batch",
    ]
    :repair => ["repair|repairs|repaired|fix|fixed|mend|mended"]
    :warranty => ["warranty|guarantee|guaranteed"]
    :wrapping => ["[gift] [-] wrap|wraps|wrapped|wrapping|giftwrap"]
    :discount => ["discount|discounts|coupon|voucher|promo", "% off"]
    :collection => ["collect|collected|collection|pickup", "pick [it|them|one] up"]
    :opening => ["open|opens|opening|close|closes|closed|closing|shut", "your|our hours"]
    :invoice => ["invoice|invoices|receipt|receipts"]
    :payment => ["pay|pays|paid|paying|payment|charged|billed"]
    :tracking => ["track|tracked|tracking"]
    :change => [
      "change|changed|amend|amended|updated|corrected|switch|switched",
      "update|correct my|the|your|it",
    ]
  }
}

const subject_phrases = Subject.all.map(subject => (subject, Phrases(patterns_for(subject))))

pub const colours = word_set(
  "black white grey gray red blue green yellow orange pink purple brown navy cream beige silver gold teal"
)

// These are stems.
const rival_words = [colours, word_set("small medium larg"), word_set("standard express economy")]

// Words such as "price" and "date" are here too, since they name a kind of answer and not a topic.
const fillers = word_set("""
  a able about absolutely actually advise afraid after again ah all already also although am an and
  another answer answers any anyone anything anyway appreciate approximately are around as asap ask
  asked asking at away back be because been before being both bring business but by can certainly
  chance charge charged charges check checking come comes coming confirm cost costs could course
  currently date day days definitely did do does doing done down each either else etc even exactly
  expect expected extra fee fees few finally find fine first for from get gets getting give glad go
  going good got great had happy has have having he hello help her here hi him his hope how however
  i idea if in indeed into is it item items its just kind kindly know lastly let like likely long
  look looking love made make many may me mean might mind mine more much must my need neither news
  next no nope normally not now of off offer ok okay on once one ones only or order ordered orders
  other our ours out over package parcel per perfectly please possible possibly price priced prices
  problem question questions quick quite re really regarding rest right roughly sadly say second see
  shall she shortly should so some something soon sorry still such sure take takes tell than thank
  thanks that the their them then there these they thing things think this those though time to too
  total unfortunately until up update us usually very wait want wanted was way we well were what
  when where whether which while who why will with within wonder wondered wondering would yep yes
  yet you your yours
  """)

// These say nothing of whether a thing is safe, or free of anything.
const idioms = Phrases(["safe and sound", "feel free"])

pub fn topics_of(words: [Word]) -> List<Topic> {
  var topics = List<Topic>(), at = 0
  while at < words.size {
    (topic, end) = topic_at(words, at)
    if topic is some(found) and not topics.has(found) { topics.push(found) }
    at = end
  }

  topics
}

// The topic that starts at this word, if any, and the position after it.
pub fn topic_at(words: [Word], at: Int) -> (Topic?, Int) {
  var found: Topic? = none, end = at
  for (subject, phrases) in subject_phrases {
    if phrases.end_from(words, at) is some(to) and to > end {
      found = :subject(subject)
      end = to
    }
  }

  if found is not none { return (found, end) }
  if idioms.end_from(words, at) is some(to) { return (none, to) }
  word = words[at]
  is_filler = word.is_sign() or word.digit_count() > 0 or fillers.has(word.text)
  (if is_filler { none } else { :word(stem(word.text)) }, at + 1)
}

// A rough stem, under which "engrave", "engraved" and "engraving" meet.
pub fn stem(word: Str) -> Text {
  if word.size <= 3 or word.ends_with("ss") or colours.has(word) { return word }
  if word.strip_suffix("ies") is some(root) { return "{root}y" }
  if word is "shelves" | "scarves" | "knives" | "loaves" { return word.replace("ves", "f") }
  var root = word.trim_suffix("s")
  for ending in ["ing", "ed", "e"] {
    if root.size >= ending.size + 3 { root = root.trim_suffix(ending) }
  }

  is_doubled =
    root.size > 3 and root[root.size - 1] == root[root.size - 2] and not root.ends_with("ss")
  if is_doubled { root.first_bytes(root.size - 1) } else { root }
}

// Topics of which a sentence usually means just one. A date for the refund isn't a date for the
// replacement, and a price for the blue one isn't a price for the green.
pub fn are_rivals(a: Topic, b: Topic) -> Bool {
  if a == b { return false }
  (:word(first), :word(second)) = (a, b) else return is_remedy(a) and is_remedy(b)
  rival_words.any(group => group.has(first) and group.has(second))
}

fn is_remedy(topic: Topic) -> Bool { topic is :subject(:refund | :replacement | :repair) }

pub fn is_colour(topic: Topic) -> Bool { topic is :word(word) and colours.has(word) }
