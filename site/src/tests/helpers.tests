// What the tests of several rules share. Each gives the page an email and a reply.
import ../answers/status { Status }
import ../email/email { Email }
import ../review/corrections { Corrections, Ruling }
import ../review/review { Review }

pub fn statuses(email: Str, reply: Str, corrections: Corrections = Corrections {}) -> List<Status> {
  Review(Email(email), reply, corrections).checklist().map(item => item.status)
}

// Every date or amount that answers a request.
pub fn values(email: Str, reply: Str) -> List<Text> {
  Review(Email(email), reply, Corrections {}).items.flat_map(item => {
    item.links
      .filter(link => link.settles(item.request))
      .filter_map(link => link.value_for(item.request))
  })
}

pub fn ruled(request: Str, statement: Str, is_linked: Bool) -> Corrections {
  Corrections { rulings: [Ruling { request, statement, is_linked }] }
}

// The pairs of a request and a reply that don't come out as they should.
pub fn misjudged(status: Status, pairs: Str) -> List<Text> {
  pairs.lines().map(line => Text(line)).filter(line => {
    (email, reply) = line.cut('|')
    statuses(email, reply else "") != [status]
  })
}

// The first letter of each listed thing's status, for the email's one request.
pub fn thing_statuses(email: Str, reply: Str) -> Text {
  items = Review(Email(email), reply, Corrections {}).items
  [item] = items.filter(it => it.request.problem is none) else panic("there's one request")
  List.filled_by(item.request.listed.size, it => Text(item.status_of_thing(it).name[..1])).join("")
}

// The replies that don't leave the things as the letters before them say.
pub fn miscovered(email: Str, replies: Str) -> List<Text> {
  replies.lines().map(line => Text(line)).filter(line => {
    (expected, reply) = line.cut(' ')
    thing_statuses(email, reply else "") != expected
  })
}

pub const both_legs = "When will my order ship? When will it arrive?"

pub fn in_words(things: [Text]) -> Text {
  last = things.size - 1
  if last == 0 { things[0] } else { "{things[..last].join(", ")} and {things[last]}" }
}

pub const weekend = "Are you open on Saturday and Sunday?"

pub const two_qualities = "Is it waterproof and dishwasher safe?"

pub const width_and_height = "What are the width and the height?"

// The first letter of each card's status. "//" is a line break.
pub fn status_letters(email: Str, reply: Str, corrections: Corrections = Corrections {}) -> Text {
  Review(Email(email.replace("//", "\n")), reply.replace("//", "\n"), corrections)
    .checklist()
    .map(item => Text(item.status.name[..1]))
    .join("")
}

// Each row is the status_letters and a reply. These are the rows that come out otherwise.
pub fn misjudged_replies(email: Str, rows: Str) -> List<Text> {
  rows.lines().filter_map(row => {
    (expected, reply) = row.cut(' ')
    found = status_letters(email, reply else "")
    if found == expected { none } else { "{row} => {found}" }
  })
}
