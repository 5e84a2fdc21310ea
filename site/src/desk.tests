const line = "---------- Forwarded message ---------"
const message = "When will my lamp arrive? The mug arrived chipped."

// Whether the choice stands after this edit, and whether the corrections do.
fn outlasting(before: Str, after: Str) -> (Bool, Bool) {
  corrections = Corrections { set_aside: ["why #1"] }
  var work = Work { email: before, corrections, is_reading_forward: true }
  work.set_email(after)
  (work.is_reading_forward, work.corrections == corrections)
}

test "however long the note is, an edit keeps the choice and another email doesn't" (lines: u8) {
  above = "Sam, one for you.\n{"She rang twice.\n".repeat(lines)}"
  pasted = "{above}{line}\n{message}"
  for edited in [
    pasted.replace("Sam", "Zoë"),
    pasted.replace("lamp", "desk lamp"),
    pasted.replace(" The mug arrived chipped.", " Why?"),
    pasted.replace(line, line[1..]),
    pasted.replace(above, ""),
    "{pasted}\nBegin forwarded message:\nOld",
  ] {
    expect outlasting(pasted, edited) == (true, true)
  }

  for other in ["", "{above}{line}\n", "{above}{line}\nIs it oak?", "Yours.\n{line}\nIs it oak?"] {
    expect outlasting(pasted, other) == (false, false)
  }
}

test "a key that's typed or deleted anywhere but at the line keeps the choice" {
  (above, below) = ("Sam?\n\n", "\n\n{message}\n{each("Jo", "{line}\nOld")}")
  pasted = "{above}{line}{below}"
  at = each(0..pasted.size)
  if above.size - 1 <= at <= above.size + line.size { return }
  expect outlasting(pasted, "{pasted[..at]}x{pasted[at..]}") == (true, true)
  expect outlasting(pasted, "{pasted[..at]}{pasted[at + 1..]}") == (true, true)
}

test "the choice goes with its line, and doesn't pass to another" {
  below = "\n{message}{each("", "\n{line}\nOld", "\nBegin forwarded message:\nOld")}"
  pasted = "Sam?\n{line}{below}"
  for edited in [
    "Sam?{below}",
    "Sam?\n{line.replace("F", "")}{below}",
    below[1..],
    "Yours.\n{line}\nIs it oak?\n{pasted}",
  ] {
    expect outlasting(pasted, edited) == (false, true)
  }
}

test "deleting a second line keeps the choice" {
  pasted = "Sam?\n{line}\n{message}\n"
  expect outlasting("{pasted}{line}\nOld", "{pasted}Old") == (true, true)
}
