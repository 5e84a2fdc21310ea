fn own(text: Str) -> Text {
  lines_of(text)
    .filter(line => not line.is_quoted and line.text != "")
    .map(line => line.text)
    .join("|")
}

expect own("New\n> Old\n  >> Older\nNew again") == "New|New again"
expect own("New\r\n\r\nOn 4 Jan, Sam wrote:\r\n\r\n> Old\r\nBelow") == "New|Below"
expect own("New\nOn Mon, 4 Jan 2027 at 09:12, Sam <\nsam@example.com> wrote:\n> Old") == "New"
expect own("New\nOn Monday, Sam wrote:\nOld\n\nStill old") == "New"
expect own("New\n-----Original Message-----\nOld") == "New"
expect own("New\n\nBegin forwarded message:\nOld") == "New"
expect own("New\n\nFrom: Sam\nSent: Monday\nTo: Jo\n\nOld") == "New"
expect own("") == ""

test "what only looks like older mail is kept" {
  expect own("From: Jo\nSubject: Lamp\n\nNew") == "From: Jo|Subject: Lamp|New"
  expect own("Change it\nFrom: blue\nTo: green\nWhen?") == "Change it|From: blue|To: green|When?"
  expect own("On Monday you wrote:\nsoon. But when?") == "On Monday you wrote:|soon. But when?"
  expect own("On 3 May it broke.\nOn 1 May, Sam wrote:\n> Old") == "On 3 May it broke."
  expect own("See my original message\nWhen?") == "See my original message|When?"
}

test "a text is its lines, whatever ends them" (parts: List<Text>) {
  text = parts.join(each("\n", "\r\n", "\n\n"))
  expect lines_of(text).map(line => line.span.cut_from(text)).join("\n") == text
}

expect lines_of("\u{feff} é\u{a0}\r\n\n> b").map(line => line.text) == ["é", "", "> b"]

test "a quote that's been cut off at its own \"wrote:\" hides nothing below it" {
  expect own("> Hi Jo\n> On 3 Jan, Jo <jo@example.com> wrote:\n\nWhen?") == "When?"
  expect own("On 4 Jan, Sam <sam@example.com\n> wrote:\nOld").is_empty()
}

test "the first line that opens a forward is found, whatever is round it" {
  line = each(
    "---------- Forwarded message ---------",
    "-------- Forwarded Message --------\r",
    "  Begin forwarded message:",
    "—— FORWARDED MESSAGE ——",
    "Forwarded message",
    "----- Forwarded message -----From: Jo <jo@example.com>",
  )
  above = each("", "Zoë, one for you.\n\n", "-----Original Message-----\nFrom: Al\n")
  below = each("", "\nIs it oak?", "\nIs it oak?\nBegin forwarded message:\nOld")
  expect forward_line("{above}{line}{below}")
    == Span { start: above.size, end: above.size + line.size }
}

test "a line that only speaks of forwarding, or is quoted, opens no forward" {
  line = each(
    "",
    "I forwarded your message to my sister.",
    "See the forwarded message below.",
    "Forwarded message?",
    "> Begin forwarded message:",
    "-----Original Message-----",
    "----- End forwarded message -----",
    "Subject: Fwd: Forwarded message",
  )
  expect forward_line("Hi Sam,\n{line}\nFrom: Jo\nSent: Monday\n\nIs it oak?") is none
}
