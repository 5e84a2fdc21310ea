// Parts a colleague's note from the customer's email that they've forwarded under it.
import ../text/quoting { forward_line }
import ./email { Email }

// The note runs from the top to the end of the line that opens the forward. There's none unless the
// clerk has chosen to read the forwarded email.
pub fn note_size(pasted: Str, is_reading_forward: Bool) -> Int {
  if is_reading_forward { forward_line(pasted)?.end else 0 } else { 0 }
}

// What's read as the customer's email. The note is blanked and not cut off, so that a span in this
// is the same span in what was pasted. Marking it as quoted wouldn't do, since an order number may
// be taken from older mail.
pub fn customers_text(pasted: Str, is_reading_forward: Bool) -> Text {
  // Until she chooses, and whenever there's no such line, it's all read.
  claim if not is_reading_forward or forward_line(pasted) is none { result == pasted }

  // Then nothing is left of the note, and all that's below it stays where it was.
  claim if is_reading_forward and forward_line(pasted) is some(line) {
    result.size == pasted.size
      and result.bytes[line.end..] == pasted.bytes[line.end..]
      and every at in 0..line.end { result[at] == ' ' }
  }

  size = note_size(pasted, is_reading_forward)
  " ".repeat(size) + pasted[size..]
}

// The cards, the order numbers and the details are the same whatever the note says, so none of them
// can come from it. Only its size matters, since that moves the spans.
pub proof fn the_note_changes_nothing(one: Str, other: Str, end: Int, added: [Text]) {
  require forward_line(one)?.end == end and forward_line(other)?.end == end
  require one.bytes[end..] == other.bytes[end..]
  claim identical(
    Email(customers_text(one, true), added: added),
    Email(customers_text(other, true), added: added),
  )
}

// Whether the line that opened the forward still does after an edit. It doesn't if it has given way
// to one that was below it, or if a new one has been put above it.
pub fn keeps_forward_line(before: Str, after: Str) -> Bool {
  earlier = forward_line(before) else return false
  later = forward_line(after) else return false
  not before[earlier.end..].ends_with(after[later.start..])
    and not after[later.end..].ends_with(before[earlier.start..])
}
