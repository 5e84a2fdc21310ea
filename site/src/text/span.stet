// A stretch of some text, in bytes. The end isn't part of it.
pub data Span { start: Int, end: Int }

pub fn Span.cut_from(self, text: Str) -> Text { text[@start..@end] }

// The same, with one space for each run of spaces and line breaks.
pub fn Span.on_one_line(self, text: Str) -> Text { @cut_from(text).words().list().join(" ") }

pub fn Span.overlaps(self, other: Span) -> Bool { @start < other.end and other.start < @end }

// Two spans that have a byte in common overlap, and two that only touch don't.
pub proof fn overlap_means_a_shared_byte(a: Span, b: Span, at: Int) {
  claim if a.start <= at < a.end and b.start <= at < b.end { a.overlaps(b) }
  claim if a.end <= b.start or b.end <= a.start { not a.overlaps(b) }
}
