// Parts a colleague's note from the customer's email that they've forwarded under it.
import ./text/quoting { forward_line }

// The note runs from the top to the end of the line that opens the forward. There's none unless the
// clerk has chosen to read the forwarded email.
pub fn note_size(pasted: Str, is_reading_forward: Bool) -> Int {
  if is_reading_forward { forward_line(pasted)?.end else 0 } else { 0 }
}

// What's read as the customer's email. The note is blanked and not cut off, so that a span in this
// is the same span in what was pasted. Marking it as quoted wouldn't do, since an order number may
// be taken from older mail.
pub fn customers_text(pasted: Str, is_reading_forward: Bool) -> Text {
  size = note_size(pasted, is_reading_forward)
  " ".repeat(size) + pasted[size..]
}

// Whether the line that opened the forward still does after an edit. It doesn't if it has given way
// to one that was below it, or if a new one has been put above it.
pub fn keeps_forward_line(before: Str, after: Str) -> Bool {
  earlier = forward_line(before) else return false
  later = forward_line(after) else return false
  not before[earlier.end..].ends_with(after[later.start..])
    and not after[later.end..].ends_with(before[earlier.start..])
}
