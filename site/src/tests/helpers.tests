// What the tests of several rules share.
import ../answers/status { Status }
import ../email/email { Email }
import ../review/corrections { Corrections, Ruling }
import ../review/review { Review }
import ./rows { wrong_letters, wrong_pairs }

pub fn statuses(email: Str, reply: Str, corrections: Corrections = Corrections {}) -> List<Status> {
  Review(Email(email), reply, corrections).checklist().map(item => item.status)
}

// The first letter of each card's status. "//" is a line break.
pub fn status_letters(email: Str, reply: Str, corrections: Corrections = Corrections {}) -> Text {
  letters(statuses(email.replace("//", "\n"), reply.replace("//", "\n"), corrections))
}

// The first letter of each listed thing's status, for the email's one request.
pub fn thing_letters(email: Str, reply: Str) -> Text {
  items = Review(Email(email), reply, Corrections {}).items
  [item] = items.filter(it => it.request.problem is none) else panic("there's one request")
  letters(List.filled_by(item.request.listed.size, it => item.status_of_thing(it)))
}

fn letters(found: [Status]) -> Text { found.map(status => Text(status.name[..1])).join("") }

// The pairs of a request and a reply that don't give one card with this status.
pub fn pairs_not(status: Status, pairs: Str) -> List<(Text, List<Status>)> {
  wrong_pairs<List<Status>>(pairs, [status], (email, reply) => statuses(email, reply))
}

// The replies that don't leave the cards as the letters before them say.
pub fn wrong_cards(email: Str, replies: Str) -> List<(Text, Text)> {
  wrong_letters(replies, reply => status_letters(email, reply))
}

// The same for the things that the email's one request lists.
pub fn wrong_things(email: Str, replies: Str) -> List<(Text, Text)> {
  wrong_letters(replies, reply => thing_letters(email, reply))
}

// Every date or amount that answers a request.
pub fn values(email: Str, reply: Str) -> List<Text> {
  Review(Email(email), reply, Corrections {}).items.flat_map(item => {
    item.links
      .filter(link => link.settles(item.request))
      .filter_map(link => link.value_for(item.request))
  })
}

pub fn ruled(request: Str, statement: Str, is_linked: Bool) -> Corrections {
  Corrections { rulings: [Ruling { request, statement, is_linked }] }
}

pub const both_legs = "When will my order ship? When will it arrive?"

pub fn in_words(things: [Text]) -> Text {
  last = things.size - 1
  if last == 0 { things[0] } else { "{things[..last].join(", ")} and {things[last]}" }
}

pub const weekend = "Are you open on Saturday and Sunday?"

pub const two_qualities = "Is it waterproof and dishwasher safe?"

pub const width_and_height = "What are the width and the height?"
