// Tells which of a thing's measurements a clause gives, such as the width in "It is 80 cm wide".
import ../../text/phrases { Match, Phrases }
import ../../text/words { Word }
import ../values { figures_in }

// The `size` is any of the lengths.
pub type Dimension =
  | width
  | height
  | depth
  | length
  | diameter
  | thickness
  | size
  | weight
  | capacity

pub table dimension_named(word: Str) -> Dimension? {
  "width" or "wide" or "w"            => Dimension.width
  "height" or "high" or "tall" or "h" => Dimension.height
  "depth" or "deep" or "d"            => Dimension.depth
  "length" or "long"                  => Dimension.length
  "diameter"                          => Dimension.diameter
  "thickness" or "thick"              => Dimension.thickness
  "size" or "big" or "dimensions" or "measurements" => Dimension.size
  "weight" or "weighs" or "heavy"     => Dimension.weight
  "capacity" or "volume" or "holds"   => Dimension.capacity
  else                                => none
}

table measured_in(unit: Str) -> Dimension? {
  "mm" or "cm" or "m" or "metres" or "meters" => Dimension.size
  "inch" or "inches" or "ft" or "feet"        => Dimension.size
  "g" or "grams" or "kg" or "kilos" or "oz" or "lb" or "lbs" => Dimension.weight
  "ml" or "l" or "litres" or "liters"         => Dimension.capacity
  else                                        => none
}

fn is_a_length(dimension: Dimension) -> Bool { dimension is not (:size | :weight | :capacity) }

pub fn dimensions_named(words: [Word]) -> List<Dimension> {
  words.filter_map(word => dimension_named(word.text))
}

const joints = Phrases([",|and|&|but"])

// With one of these, one figure does for them all.
const sharing =
  Phrases(["width|height|depth|length are [both|each] N", "N [mm|cm|m|inches] square"])

const both = Phrases(["both"])

// Those of the `asked` ones that have a figure of their own here.
pub fn dimensions_given(words: [Word], asked: [Dimension]) -> List<Dimension> {
  figures = figures_in(words)
  if figures.is_empty() { return [] }
  cuts = [0] + joints.all_in(words).map(it => it.from) + [words.size]
  var given = figures.filter_map(figure => measured_in(words[figure.to - 1].text))
  for i in 1..cuts.size {
    names = dimensions_named(words[cuts[i - 1]..cuts[i]])
    given.extend(names[..min(names.size, figures.count(it => cuts[i - 1] <= it.from < cuts[i]))])
  }

  // Without their names, as in "80 x 120 cm", it takes a figure for each.
  named = dimensions_named(words).filter(is_a_length)
  lengths = if named.is_empty() { asked.filter(is_a_length) } else { named }
  is_shared = sharing.is_in(words) or (named.is_empty() and both.is_in(words))
  if is_shared or longest_row(words, figures) >= lengths.size { given.append(lengths) }
  asked.filter(dimension => given.has(dimension))
}

const row_joints = Phrases(["x|by|and|,"])

// How many lengths come in a row. "80 cm (31 inches)" and "80 or 90 cm" are one.
fn longest_row(words: [Word], figures: [Match]) -> Int {
  var longest = 0, row = List<Match>()
  for figure in figures {
    unit = words[figure.to - 1].text
    if measured_in(unit) is some(:weight | :capacity) { continue }
    follows_on = row.last() is some(last)
      and row_joints.skip(words, last.to) == figure.from
      and (last.to == last.from + 1 or words[last.to - 1].text == unit)
    if not follows_on { row.clear() }
    row.push(figure)
    longest = max(longest, row.size)
  }

  longest
}
