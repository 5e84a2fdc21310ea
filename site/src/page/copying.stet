// Copying the finished reply, which is the last chance to catch what it has missed.
import widgets/dialog
import widgets/toasts
import ../desk
import ../review/review { Review }

pub action copy_reply() {
  skip if running

  if not desk.review.is_ready() {
    is_sure = await dialog.confirm(
      "This reply isn’t finished",
      detail: loose_ends(desk.review),
      accept: "Copy anyway",
      decline: "Keep writing",
    )
    if not is_sure { return }
  }

  if await Clipboard.write(desk.reply) {
    toasts.show("Copied. Paste it into your mail program.", kind: :success)
  } else {
    toasts.show(
      "This browser wouldn’t copy it. Select the reply and copy it yourself.",
      kind: :error,
    )
  }
}

fn loose_ends(review: Review) -> Text {
  var ends = review.checklist()
    .filter(item => item.status == :open)
    .map(item => "“{item.request.text}” still needs {item.still_owed()}.")
  if not review.wrong_numbers.is_empty() {
    ends.push("An order number differs from the customer’s.")
  }

  if not review.needless_asks.is_empty() {
    ends.push("It asks for something they’ve already supplied.")
  }

  ends.join(" ")
}
