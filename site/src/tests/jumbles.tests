// Texts made of random pieces, which have to be read without a panic.
import ../email/email { Email }
import ../review/corrections { Corrections }
import ../review/review { Review }
import ./helpers { statuses, weekend, width_and_height }

const pieces = (
  "when|will|it|arrive|how much|can you|please|order|#|48213|£|4.50|and|but|the|not|yes"
    + "|I'll check|Friday|tell me|your|address|é|🎁|\u{a0}|?|.|,|:|-|\n|\n\n|\n> |\n2.|\nOn 3 May|wrote:"
    + "|Thanks|Regards|Sam|P.S.|\n--\n|\n- |WEB|XK7P2Q|12G|was|should have|ordered"
    + "|allow|takes|3 days|for|so|(|with|a text|of|about|refund"
).split_text("|").map(it => Text(it))

fn jumble(picks: [u8]) -> Text {
  picks.map(pick => pieces[Int(pick) % pieces.size] + (if pick < 200 { " " } else { "" })).join("")
}

// No promise can be made from the other pieces. Run into the next, "tell me" names someone else.
const promising_pieces = ["I'll check", "a text", "tell me"]

expect statuses("How much?", "Should have a text.") == [:deferred]
expect statuses("When?", "Will tell Mel.") == [:deferred]

test "any jumble of words can be reviewed" (asked: List<u8>, told: List<u8>) {
  reply = jumble(told)
  for item in Review(Email(jumble(asked)), reply, Corrections {}).items {
    expect item.status != :deferred or promising_pieces.any(piece => reply.contains(piece))
    expect item.status == :open or not item.evidence().is_empty()
  }
}

const notice_pieces = (
  "I'll|you'll|can|call|email|send|give|get|be sent|hear|let|you|know|me|a|the|text|date|invoice|copy"
    + "|of|with|and|so|if|when|about|for|to|allow|takes|3 days|Friday|refund|posted|yes|(|,|-|.|?|\n2."
).split_text("|").map(it => Text(it))

test "any jumble of promises and waits can be reviewed" (asked: List<u8>, told: List<u8>) {
  email = asked.map(pick => notice_pieces[Int(pick) % notice_pieces.size]).join(" ")
  reply = told.map(pick => notice_pieces[Int(pick) % notice_pieces.size]).join(" ")
  for item in Review(
    Email("When will it come? When will you {email}?"),
    reply,
    Corrections {},
  ).items {
    expect item.status == :open or not item.evidence().is_empty()
  }
}

const job_pieces = (
  "can you|I've|cancel|cancelled|refund|refunded|update the|replacement|a new|fixed|sent|email|has been"
    + "|the|your|it|one|order|lamp|chair|size|card|£|4|of|for|on|to|and|not|yes|Friday|-|,|.|?|\n2."
).split_text("|").map(it => Text(it))

test "any jumble of jobs and things can be reviewed" (asked: List<u8>, told: List<u8>) {
  email = asked.map(pick => job_pieces[Int(pick) % job_pieces.size]).join(" ")
  reply = told.map(pick => job_pieces[Int(pick) % job_pieces.size]).join(" ")
  review = Review(Email("Please cancel or refund the lamp. Please {email}"), reply, Corrections {})
  for item in review.items {
    expect item.status == :open or not item.evidence().is_empty()
  }
}

const plain_pieces = (
  "where is|when will|my|your|order|48213|it|lamp|ship|arrive|allow|2 days|for|dispatch|is|at|the|in"
    + "|Leeds|not|yet|at the moment|we|do|and|as|I'll check|,|.|?|\n\n|\n> |\n1."
).split_text("|").map(it => Text(it))

test "any jumble of subjects and plain answers can be reviewed" (
  subject: List<u8>,
  asked: List<u8>,
  told: List<u8>,
) {
  [first, body, reply] = [subject, asked, told].map(
    picks => picks.map(pick => plain_pieces[Int(pick) % plain_pieces.size]).join(" ")
  ) else panic("there are three")
  email = Email("Subject: {first}\n\nWhen will it ship? When will it arrive? {body}")
  for item in Review(email, reply, Corrections {}).items {
    expect item.status == :open or not item.evidence().is_empty()
  }
}

const list_pieces = (
  "the|a|my|2|lamp|chair|postage|blue|one|refund|order|and|and the|, the|of|for|not|both|it|they|rest"
    + "|is|are|will|ship|arrive|Friday|£4|so|too|as well as|yes|I'll check|(|-|,|.|?|\n\n|\n1."
).split_text("|").map(it => Text(it))

test "any jumble of lists can be reviewed" (asked: List<u8>, told: List<u8>) {
  [list, reply] = [asked, told].map(
    picks => picks.map(pick => list_pieces[Int(pick) % list_pieces.size]).join(" ")
  ) else panic("there are two")
  email = Email("When will the lamp and the chair ship? Are the {list}? Please refund {list}")
  for item in Review(email, reply, Corrections {}).items {
    expect item.status == :open or not item.evidence().is_empty()
  }
}

const paired_pieces = (
  "order|482|113|48231|web|AB|-|#|not|mine is|you wrote|but|hi|Sam|hope you are well|can you|is it"
    + "|is the|what are|the|width|height|wide|80|x|cm|Saturday|Sun|to|waterproof|safe|black|and|both"
    + "|yes|attached|including|was shipped|yesterday|allow|2 days|a week|for|refund|arrive|when"
    + "|I'll check|ring|courier|time tbc|(|)|,|.|?|\n|\n> "
).split_text("|").map(it => Text(it))

test "any jumble of numbers, greetings and pairs can be reviewed" (
  asked: List<u8>,
  told: List<u8>,
) {
  [email, reply] = [asked, told].map(picks => {
    picks
      .map(
        pick => paired_pieces[Int(pick) % paired_pieces.size] + (if pick < 200 { " " } else { "" })
      )
      .join("")
  }) else panic("there are two")

  for item in Review(Email("{email} {width_and_height} {weekend}"), reply, Corrections {}).items {
    expect item.status == :open or not item.evidence().is_empty()
  }
}

const problem_pieces = (
  "the lamp|my order|a|the|it|they|is|was|has|not|only|one|two|arrived|came|broken|leaks|missing"
    + "|late|wrong|charged|twice|ordered|sent|got|blue|green|instead of|so is|too|still waiting|for|of"
    + "|now|turned up|refund|refunded|replace|new|we'll|I've|would you like|get|both|sorry|photo"
    + "|can you|please|help|when will|Friday|at the depot|I'll check|if|and|but|or|,|-|.|?|\n|\n> "
    + "|\n1. |Subject:|Hi"
).split_text("|").map(it => Text(it))

test "any jumble of problems and remedies can be reviewed" (asked: List<u8>, told: List<u8>) {
  set_time_limit(120s)
  [text, reply] = [asked, told].map(
    picks => picks.map(pick => problem_pieces[Int(pick) % problem_pieces.size]).join(" ")
  ) else panic("there are two")
  email = Email("The chair is late.\n{text}")
  expect email.requests.map(it => it.span.start) == email.requests.map(it => it.span.start).sorted()
  for item in Review(email, reply, Corrections {}).items {
    expect item.status == :open or not item.evidence().is_empty()
  }
}
