// Texts made of random pieces, which have to be read without a panic.
import ../email/email { Email }
import ../review/corrections { Corrections }
import ../review/review { Review }
import ./helpers { statuses, weekend, width_and_height }

fn pieces_of(row: Str) -> List<Text> { row.split_text("|").map(it => Text(it)) }

fn spaced(pieces: [Text], picks: [u8]) -> Text {
  picks.map(pick => pieces[Int(pick) % pieces.size]).join(" ")
}

// Some of these pieces run into the next.
fn run_together(pieces: [Text], picks: [u8]) -> Text {
  picks.map(pick => pieces[Int(pick) % pieces.size] + (if pick < 200 { " " } else { "" })).join("")
}

// Whether each card that's green or amber shows a sentence that makes it so.
fn shows_its_evidence(review: Review) -> Bool {
  review.items.all(item => item.status == :open or not item.evidence().is_empty())
}

const word_pieces = pieces_of(
  "when|will|it|arrive|how much|can you|please|order|#|48213|£|4.50|and|but|the|not|yes"
    + "|I'll check|Friday|tell me|your|address|é|🎁|\u{a0}|?|.|,|:|-|\n|\n\n|\n> |\n2.|\nOn 3 May|wrote:"
    + "|Thanks|Regards|Sam|P.S.|\n--\n|\n- |WEB|XK7P2Q|12G|was|should have|ordered"
    + "|allow|takes|3 days|for|so|(|with|a text|of|about|refund"
)

// No promise can be made from the other pieces. Run into the next, "tell me" names someone else.
const promising_pieces = ["I'll check", "a text", "tell me"]

expect statuses("How much?", "Should have a text.") == [:deferred]
expect statuses("When?", "Will tell Mel.") == [:deferred]

test "any jumble of words can be reviewed" (asked: List<u8>, told: List<u8>) {
  reply = run_together(word_pieces, told)
  review = Review(Email(run_together(word_pieces, asked)), reply, Corrections {})
  expect shows_its_evidence(review)
  expect review.count(:deferred) == 0 or promising_pieces.any(piece => reply.contains(piece))
}

const notice_pieces = pieces_of(
  "I'll|you'll|can|call|email|send|give|get|be sent|hear|let|you|know|me|a|the|text|date|invoice|copy"
    + "|of|with|and|so|if|when|about|for|to|allow|takes|3 days|Friday|refund|posted|yes|(|,|-|.|?|\n2."
)

test "any jumble of promises and waits can be reviewed" (asked: List<u8>, told: List<u8>) {
  email = Email("When will it come? When will you {spaced(notice_pieces, asked)}?")
  expect shows_its_evidence(Review(email, spaced(notice_pieces, told), Corrections {}))
}

const job_pieces = pieces_of(
  "can you|I've|cancel|cancelled|refund|refunded|update the|replacement|a new|fixed|sent|email|has been"
    + "|the|your|it|one|order|lamp|chair|size|card|£|4|of|for|on|to|and|not|yes|Friday|-|,|.|?|\n2."
)

test "any jumble of jobs and things can be reviewed" (asked: List<u8>, told: List<u8>) {
  email = Email("Please cancel or refund the lamp. Please {spaced(job_pieces, asked)}")
  expect shows_its_evidence(Review(email, spaced(job_pieces, told), Corrections {}))
}

const plain_pieces = pieces_of(
  "where is|when will|my|your|order|48213|it|lamp|ship|arrive|allow|2 days|for|dispatch|is|at|the|in"
    + "|Leeds|not|yet|at the moment|we|do|and|as|I'll check|,|.|?|\n\n|\n> |\n1."
)

test "any jumble of subjects and plain answers can be reviewed" (
  subject: List<u8>,
  asked: List<u8>,
  told: List<u8>,
) {
  (first, body) = (spaced(plain_pieces, subject), spaced(plain_pieces, asked))
  email = Email("Subject: {first}\n\nWhen will it ship? When will it arrive? {body}")
  expect shows_its_evidence(Review(email, spaced(plain_pieces, told), Corrections {}))
}

const list_pieces = pieces_of(
  "the|a|my|2|lamp|chair|postage|blue|one|refund|order|and|and the|, the|of|for|not|both|it|they|rest"
    + "|is|are|will|ship|arrive|Friday|£4|so|too|as well as|yes|I'll check|(|-|,|.|?|\n\n|\n1."
)

test "any jumble of lists can be reviewed" (asked: List<u8>, told: List<u8>) {
  list = spaced(list_pieces, asked)
  email = Email("When will the lamp and the chair ship? Are the {list}? Please refund {list}")
  expect shows_its_evidence(Review(email, spaced(list_pieces, told), Corrections {}))
}

const paired_pieces = pieces_of(
  "order|482|113|48231|web|AB|-|#|not|mine is|you wrote|but|hi|Sam|hope you are well|can you|is it"
    + "|is the|what are|the|width|height|wide|80|x|cm|Saturday|Sun|to|waterproof|safe|black|and|both"
    + "|yes|attached|including|was shipped|yesterday|allow|2 days|a week|for|refund|arrive|when"
    + "|I'll check|ring|courier|time tbc|(|)|,|.|?|\n|\n> "
)

test "any jumble of numbers, greetings and pairs can be reviewed" (
  asked: List<u8>,
  told: List<u8>,
) {
  email = Email("{run_together(paired_pieces, asked)} {width_and_height} {weekend}")
  expect shows_its_evidence(Review(email, run_together(paired_pieces, told), Corrections {}))
}

const problem_pieces = pieces_of(
  "the lamp|my order|a|the|it|they|is|was|has|not|only|one|two|arrived|came|broken|leaks|missing"
    + "|late|wrong|charged|twice|ordered|sent|got|blue|green|instead of|so is|too|still waiting|for|of"
    + "|now|turned up|refund|refunded|replace|new|we'll|I've|would you like|get|both|sorry|photo"
    + "|can you|please|help|when will|Friday|at the depot|I'll check|if|and|but|or|,|-|.|?|\n|\n> "
    + "|\n1. |Subject:|Hi"
)

test "any jumble of problems and remedies can be reviewed" (asked: List<u8>, told: List<u8>) {
  set_time_limit(120s)
  email = Email("The chair is late.\n{spaced(problem_pieces, asked)}")
  expect email.requests.map(it => it.span.start) == email.requests.map(it => it.span.start).sorted()
  expect shows_its_evidence(Review(email, spaced(problem_pieces, told), Corrections {}))
}
