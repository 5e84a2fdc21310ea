// Finds the qualities that a yes-or-no question lists, as in "Is it waterproof and dishwasher
// safe?"
import ../../text/phrases { Match, Phrases }
import ../../text/words { Word }
import ../helping_verbs { auxiliary }
import ./inline_lists { halves, is_a_shade, is_a_topic, name_at, predicates, without_remarks }

const being = Phrases(["is|are"])
const pronouns = Phrases(["it|they|this|that|these|those [both|all|also|really]"])
const joints = Phrases(["[,] and|& [also]", ","])

// With one of these it's no quality, as in "Is it OK to wash and dry?"
const other_matters = Phrases(["{auxiliary}|i|we|you|it|they|them|me|us|if|when|please|thanks|or"])

pub fn qualities_in(request: [Word]) -> List<Match> {
  if not joints.is_in(request) { return [] }
  words = without_remarks(request)
  var from = start_of_qualities(words) else return []
  var parts = List<Match>(), size = 0
  for joint in joints.all_in(words) + [Match { from: words.size, to: words.size }] {
    if joint.from <= from or is_inside_quality(words, joint) { continue }
    part = words[from..joint.from]
    to = from + (part.find_where(word => word.text == "?") else part.size)
    if other_matters.is_in(words[from..to]) or not part.any(is_a_topic) { break }

    // The name is still going on in "Is the large salt and pepper mill in stock?"
    ends_subject = words[1].text == "the"
      and to - from > 2
      and part[..2].all(is_a_topic)
      and not predicates.begins(part)
    if ends_subject { break }
    parts.push(Match { from, to })
    if words[from - 1].text is "and" | "&" | "also" and parts.size > 1 { size = parts.size }
    from = joint.to
  }

  is_about_doing = size > 0 and words[parts[0].from..parts[0].to].any(word => word.text == "to")
  if is_about_doing { [] } else { parts[..size].list() }
}

// Colours stay together, since "black and white" may be one thing.
fn is_inside_quality(words: [Word], joint: Match) -> Bool {
  if joint.from == words.size { return false }
  halves.has(words[joint.from - 1].text)
    or halves.has(words.get(joint.to)?.text else "")
    or (is_a_shade(words[joint.from - 1].text)
      and words[joint.to..min(joint.to + 2, words.size)].any(word => is_a_shade(word.text)))
}

// That's after the "is", and after its subject if that comes next.
fn start_of_qualities(words: [Word]) -> Int? {
  verb = try being.first_in(words)
  if verb.from > 0 { return verb.to }
  name = name_at(words, verb.to)
  if pronouns.end_from(words, verb.to) is some(end)
      and (words[verb.to].text is "it" | "they"
        or (name?.to else 0) <= end + 1
        or predicates.is_at(words, end)) {
    return end
  }

  // Nothing marks the end of the name in "Is the desk lamp waterproof and dimmable?"
  (noun, end) = (verb.to + 1, (try name).to)
  if words[noun..end].any(word => word.text == "and") or end <= noun { return none }
  if predicates.first_in(words[noun + 1..end]) is some(found) { return noun + 1 + found.from }
  if not joints.is_at(words, end) { return end }
  if end > noun + 1 { end - 1 } else { none }
}
