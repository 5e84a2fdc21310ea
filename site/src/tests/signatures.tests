// A signature answers nothing.
import ../email/email { Email }
import ../review/corrections { Corrections }
import ../review/review { Review }
import ./helpers { statuses }

test "a shop's hours and offers in its signature answer nothing" {
  sign_off = each("Kind regards,", "Thanks,", "Best wishes,")
  reply = "Hi Jo,\n\n{sign_off}\nSam\nOak Shop\nMon-Fri 9am-5pm\nFree delivery on orders over £50"
  expect statuses("When will my order arrive? How much is delivery?", reply) == [:open, :open]
  expect statuses("When will my order arrive?", "Hi Jo,\n{sign_off}\nSam\nMon-Fri 9am-5pm")
    == [:open]
}

test "a P.S. answers, and so does what follows an opening thanks" {
  email = "When will order 48213 arrive?"
  reply = "Hi Jo,\n\nKind regards,\nSam\nOrder 48231\n\nP.S. It will arrive on Friday."
  expect statuses(email, reply) == [:answered]
  expect Review(Email(email), reply, Corrections {}).wrong_numbers.map(it => it.id) == ["48231"]
  expect statuses(email, "Hi Jo,\n\nThanks!\n\nIt will arrive on Friday.") == [:answered]
}

test "signing a reply changes no card, whatever the signature says" {
  email = "When will my order arrive? How much is gift wrap? Do you ship to Ireland?"
  body = each("", "Hi Jo,\n", "Hi Jo,\n\nThanks!\n\nGift wrap is £3.\n\n")
  name = each(
    "Kind regards,\nSam",
    "best wishes\nsam",
    "Yours sincerely,\n\nSam Lee\n",
    "Regards, Sam |",
    "Thanks,\nSam",
    "Thanks!\nWill",
    "Many thanks, Sam",
    "Cheers\nThe Oak Shop team",
    "Thanks for your patience,\nSam",
    "Sam Lee\nOak Shop",
    "-- ",
  )
  footer = each(
    "Mon-Fri 9am-5pm",
    "We deliver the next day. Gift wrap is free.",
    "Yes, we ship to Ireland, and to every other country in Europe too",
    "We'll get back to you within 24 hours",
  )
  after = each("", "\nP.S. It will arrive on Friday.", "\n\n> Do you ship to Ireland?\nNo.")
  gap = if name.ends_with("|") { " " } else { "\n" }
  expect statuses(email, "{body}{name}{gap}{footer}{after}") == statuses(email, body + after)
}
