// What a clause of a reply is doing.
import ../text/phrases { Match, Phrases }
import ../text/words { Word }
import ./details/details { details_asked_for }
import ./helping_verbs { auxiliary }
import ./promises/contacts { Contact, contacts_in }
import ./requests/asks { lead_ins }
import ./values { amounts_in, times_in }

// A clause `wonders` if it asks something back, or says that the writer doesn't know.
pub type Stance = tells | promises | wonders | courtesy

const staff = "i|we|someone|colleague|manager|team"
const intend = "will|shall|must|to|can|could"
const first = "[just|also|certainly|need|have|go|now|happily|quickly|double] [to|and|-]"
const look_up = "check|ask|chase|investigate|enquire|inquire|verify|contact|speak|talk"

const looked_up = "checked|rechecked|investigated|chased|verified"

const have_contacted = "i|we have [just|now] asked|contacted|chased"
const contacts_made = Phrases([have_contacted])

const checking = Phrases([
  "{staff} ... {intend} {first} {look_up}",
  "{staff} ... {intend} {first} find|look|see|work|follow out|into|if|whether|what|up|about",
  "{staff} ... {intend} have|take a look",
  "{staff} will|shall {first} confirm",
  "{staff} need|have to confirm",
  "let me|us {first} {look_up}|find|look|see|confirm",
  "i|we am|are [just|still|currently|now] checking|chasing|asking|investigating|finding|looking|waiting",
  have_contacted,
  "will check|investigate",
  "get|come back to you",
  "will|should|to ... an|the answer|update",
  "will|should [get|give|send|email|have] [you] a|the date|quote",
  "i|we will|should know",
  "allow|take|takes ... ... for me|us to {look_up}|look|find|confirm",
  "allow me|us ... to {look_up}|look|find|confirm",
  "while|whilst i|we {first} {look_up}|look|find|confirm",
  "give me|us ... to {look_up}|look|find|confirm",
  "ill {first} {look_up}|find|look",
  "be|being looked into",
  "to be confirmed",
  "tbc",
])

// "It will be checked and posted" and "checked before dispatch" are only part of packing it.
const being_checked = Phrases(["will|should|to [also] be {looked_up}", "being {looked_up}"])
const packing = Phrases(["and|,|before|in"])

// These are promises whoever is to do them, unless that's the customer.
const inquiries = Phrases([
  "[double|re] [-] check|recheck|doublecheck",
  "investigate|verify|research|review|enquire|inquire",
  "look into|at",
  "find out",
  "do|run|make [a|some] [quick] [stock] check|checks|search|digging|enquiries|inquiries",
  "get|have [the|your] it|this|that|them|stock|delivery|order|parcel|price {looked_up}",
])

// These may come between a "will" and its verb, and so may any word that ends with "ly".
const before_inquiries =
  Phrases(["just|also|first|then|now", "of course", "get|have|ask someone|somebody|them [to]"])

const go = "go|going|pop|popping|nip|head|heading|run|walk|step|dash"
const look = "and|to check|look|see|find|ask|count|measure|search"
const have_a_look = "have|take a|another [quick|proper|good|closer] look"
const away = "to|into|in|down|up|over|out|round|back|through|downstairs|upstairs|next"
const backstage = "the|our stockroom|storeroom|stock|warehouse|workshop|depot|shelves|back"

const going_to_look = Phrases([
  "{go} {look}",
  "{go} look|see",
  "{go} {away} ... ... {look}",
  "{go} ... ... {have_a_look}",
  "visit|try|search {backstage}",
  "try the|our courier|carrier|supplier",
  "look in|for|through",
  have_a_look,
])

// Only the staff do this to look, since a parcel may well go to the depot.
const going_backstage = Phrases(["{go} [{away}] to|into {backstage}"])

const looking = Phrases([
  "checking|asking with|on|if|whether|for|now|today|the|this|that|it|them|our|your|stock",
  "looking into",
  "finding out",
  "waiting to hear",
])

const adverb =
  "[just|also|still|now|currently|certainly|definitely|happily|quickly|personally|first|then]"

const mean = "going|need|have|plan|planning|intend|about|try|trying|hope|hoping|happy"

// Each is followed by something that's yet to be done.
const intentions = Phrases([
  "will|shall|must|should|can|could|gonna {adverb}",
  "would|had better",
  "[will|would|may|might|are] {adverb} [be] {mean} to {adverb}",
  "let me|us {adverb}",
])

const planners = Phrases(["{staff}|me|us"])
const next_steps = Phrases(["and|then {adverb}"])
const being = Phrases(["am|are|is|be {adverb}"])

const keeping_in_touch = Phrases([
  "will|shall ... let you know",
  "keep you posted|updated|informed",
  "will be in touch",
  "will update you",
  "will|shall {first} book|arrange|agree|schedule ... by|over [the] phone|email|text",
])

const doubts = Phrases([
  "not [yet] sure|certain|know|say|tell|confirm|checked",
  "no idea|date|news|update",
  "unsure|maybe|perhaps",
])

const courtesies = Phrases([
  "hi|hello|hey|dear|thanks|thank|cheers|regards|sincerely|yours|sorry|apologies|regarding",
  "good morning|afternoon|evening",
  "many thanks",
  "kind|best|warm regards|wishes",
  "all the best",
  "i|we am|are [so|very|really] sorry",
  "i|we apologise|apologize|understand|appreciate",
  "[i|we] hope you|this|that",
  "have a",
  "see you",
  "as for|to",
  "about the|your",
  "you [also] asked",
  "[please] let me|us know if",
  "if you have|need any|anything",
  "i|we [have] received|got your email|message",
])

const false_courtesies = Phrases([
  "sorry to say",
  "sorry [that] we do|can|only",
  "yours will|should|is due|arrive|be|come|ship",
])

pub fn is_promise(words: [Word]) -> Bool { is_errand(words) or keeping_in_touch.is_in(words) }

// Whether the shop is to check, to go and look, or to contact someone other than the customer.
pub fn is_errand(words: [Word]) -> Bool {
  checking.is_in(words)
    or inquiries.all_in(words).any(found => is_intended(words, found.from))
    or being_checked.all_in(words).any(found => not packing.is_at(words, found.to))
    or goes_to_look(words)
    or looking.all_in(words).any(found => is_under_way(words, found.from))
    or contacts_promised(words).any(contact => contact.target == :someone_else)
}

// Whether it's a promise only because someone has been asked already.
pub fn is_contact_made(words: [Word]) -> Bool {
  made = contacts_made.first_in(words) else return false
  not is_promise(words[..made.from]) and not is_promise(words[made.to..])
}

pub fn contacts_promised(words: [Word]) -> List<Contact> {
  contacts_in(words).filter(contact => {
    is_in_hand(words, contact.place.from)
      or (is_planned(words, contact.place.from) and not contact.could_be_goods)
  })
}

pub fn goes_to_look(words: [Word]) -> Bool {
  going_to_look.all_in(words).any(it => is_in_hand(words, it.from) or is_planned(words, it.from))
    or going_backstage.all_in(words).any(it => is_planned(words, it.from))
}

// Whether anyone but the customer is doing the verb at this position, or is said to be about to.
fn is_in_hand(words: [Word], verb: Int) -> Bool {
  is_under_way(words, verb) or intention_before(words, verb)?.to == verb
}

// As the checking is in "Sam will gladly check", but not in "I'll refund you by check" or
// "Customers can check online".
fn is_intended(words: [Word], verb: Int) -> Bool {
  intention = intention_before(words, verb) else return false
  between = words[intention.to..verb].filter(word => not word.text.ends_with("ly"))
  words[intention.from].text is not ("can" | "could")
    and before_inquiries.skip(between, 0) == between.size
}

// "I can't ring them" and "Shall I ring them?" have none, and "You can ring them" is only advice.
fn intention_before(words: [Word], verb: Int) -> Match? {
  found = try intentions.all_in(words[..verb]).last()
  is_advice = words.get(found.from - 1)?.text == "you"
  if is_advice or words[found.to].text is "not" | "you" | "i" | "we" { none } else { found }
}

// Whether the staff mean to do the verb at this position, as in "I'll get Sam to ring them".
fn is_planned(words: [Word], verb: Int) -> Bool {
  intention = intention_before(words, verb) else return false
  (intention.from == 0 or planners.is_in(words[max(0, intention.from - 2)..intention.to]))
    and (verb - intention.to <= 4 or next_steps.ends(words[..verb]))
    and words[verb - 1].text is not ("please" | "you")
}

// As in "I'm ringing them", or a clause that begins "Ringing them".
fn is_under_way(words: [Word], verb: Int) -> Bool {
  before = words[..verb]
  word = words[verb].text
  ((word.ends_with("ing") and word != "ring") or word == "on")
    and (verb == 0 or being.ends(before) or lead_ins.ends(before))
}

pub fn stance_of(words: [Word]) -> Stance {
  // Nothing else in a clause, such as a date or a yes, can hide a promise.
  claim (result == :promises) == is_promise(words)

  if is_promise(words) { return :promises }
  if courtesies.begins(words) and not false_courtesies.is_in(words) { return :courtesy }
  asks_back = words.any(word => word.text == "?") or not details_asked_for(words).is_empty()
  if asks_back or doubts.is_in(words) { :wonders } else { :tells }
}

pub const verbs = Phrases(["{auxiliary}|costs|takes|ships|arrives|comes|come"])
pub const subjects = Phrases(["i|we|it|they|there|you|yes|no"])

// Whether there's more here than the name of something.
pub fn makes_a_point(words: [Word]) -> Bool {
  is_clause(words) or not times_in(words).is_empty() or not amounts_in(words).is_empty()
}

pub fn is_clause(words: [Word]) -> Bool {
  verbs.is_in(words) or (words.size > 2 and subjects.is_in(words))
}
