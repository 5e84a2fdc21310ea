// Tables of cases, with one on each line. Each function returns the rows that come out wrong.

// `outcome` gives what a row expects, and what's found.
pub fn wrong_rows<T: Equal + Copy + Owned>(
  rows: Str,
  outcome: fn(Str) -> (T, T),
) -> List<(Text, T)> {
  rows.lines().filter_map(row => {
    (expected, found) = outcome(row)
    if found == expected { none } else { (Text(row), found) }
  })
}

// Each row is a text, a "|" and how it should be read. With no "|", nothing should be found.
pub fn wrong_readings(rows: Str, read: fn(Str) -> Text) -> List<(Text, Text)> {
  wrong_rows(rows, row => {
    (text, expected) = row.cut('|')
    (Text((expected else "").trim()), read(text))
  })
}

// Each row is the letters that are expected, a space and a reply.
pub fn wrong_letters(rows: Str, letters_for: fn(Str) -> Text) -> List<(Text, Text)> {
  wrong_rows(rows, row => {
    (expected, reply) = row.cut(' ')
    (Text(expected), letters_for(reply else ""))
  })
}

// Each row is two texts with a "|" between them, and all should come out the same.
pub fn wrong_pairs<T: Equal + Copy + Owned>(
  rows: Str,
  expected: T,
  read: fn(Str, Str) -> T,
) -> List<(Text, T)> {
  wrong_rows(rows, row => {
    (first, second) = row.cut('|')
    (expected, read(first, second else ""))
  })
}

// A helper that found nothing wrong would pass every table.
expect wrong_readings("a | a\nb | c\nd", text => Text(text.trim())) == [("b | c", "b"), ("d", "d")]
expect wrong_letters("a a\no d", reply => Text(reply)) == [("o d", "d")]
expect wrong_pairs("a|b\nab|b", 2, (first, second) => first.size + second.size) == [("ab|b", 3)]
