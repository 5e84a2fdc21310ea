// Finds set phrases among words. A pattern is a row of steps, with spaces between them:
//
//     will|shall   one of these words
//     [just|also]  one of these words, or nothing
//     N            a number, which may be one of a step's choices
//     ...          up to four words of any kind, though not at the start
import ./words { Word }

const longest_gap = 4

type Step = one_of(List<Text>) | maybe(List<Text>) | gap

// Most words begin no phrase, so each pattern is filed under the words that can begin it.
pub type Phrases { patterns: List<List<Step>>, by_first_word: Map<Text, List<Int>> }

// Where a phrase was found. These count words, and `to` is the first one after it.
pub data Match { from: Int, to: Int }

pub fn Phrases.new(patterns: [Text]) -> Phrases {
  parsed = patterns.map(pattern => pattern.words().list().map(parse_step))
  var by_first_word = Map<Text, List<Int>>()
  for i, steps in parsed {
    for word in first_words(steps) { by_first_word.get_or_insert(word, []).push(i) }
  }

  Phrases { patterns: parsed, by_first_word }
}

fn first_words(steps: [Step]) -> List<Text> {
  match steps {
    [] => []
    [:one_of(choices), ..] => choices
    [:maybe(choices), ..] => choices + first_words(steps[1..])
    [:gap, ..] => panic("a pattern can't begin with a gap")
  }
}

fn parse_step(step: Str) -> Step {
  if step == "..." { return :gap }
  choices = step.trim_prefix("[").trim_suffix("]").split('|').list().map(choice => Text(choice))
  if step.starts_with("[") { :maybe(choices) } else { :one_of(choices) }
}

// Where the longest phrase that starts at this word ends.
pub fn Phrases.end_from(self, words: [Word], from: Int) -> Int? {
  word = try words.get(from)
  first_word = if word.is_number() { "N" } else { word.text[..] }
  var longest = from
  for i in try @by_first_word.get(first_word) {
    if match_steps(@patterns[i], 0, words, from) is some(end) { longest = max(longest, end) }
  }

  if longest > from { longest } else { none }
}

pub fn Phrases.is_at(self, words: [Word], at: Int) -> Bool { @end_from(words, at) is not none }

pub fn Phrases.begins(self, words: [Word]) -> Bool { @is_at(words, 0) }

pub fn Phrases.ends(self, words: [Word]) -> Bool { @all_in(words).last()?.to == words.size }

pub fn Phrases.is_in(self, words: [Word]) -> Bool { @first_in(words) is not none }

pub fn Phrases.first_in(self, words: [Word]) -> Match? {
  for from in 0..words.size {
    if @end_from(words, from) is some(to) { return Match { from, to } }
  }

  none
}

// The words before the first match, or all of them if there's none.
pub fn Phrases.before(self, words: [Word]) -> [Word] {
  words[..(@first_in(words)?.from else words.size)]
}

// The matches from left to right, none of which overlap.
pub fn Phrases.all_in(self, words: [Word]) -> List<Match> {
  var found = List<Match>(), from = 0
  while from < words.size {
    if @end_from(words, from) is some(to) {
      found.push(Match { from, to })
      from = to
    } else {
      from += 1
    }
  }

  found
}

// The position of the first word from `from` on that isn't in one of these phrases.
pub fn Phrases.skip(self, words: [Word], from: Int) -> Int {
  var at = from
  while @end_from(words, at) is some(end) { at = end }
  at
}

fn match_steps(steps: [Step], step: Int, words: [Word], at: Int) -> Int? {
  if step == steps.size { return at }
  match steps[step] {
    :one_of(choices) => if is_choice(choices, words, at) {
      match_steps(steps, step + 1, words, at + 1)
    } else {
      none
    }
    :maybe(choices) => {
      if is_choice(choices, words, at)
          and match_steps(steps, step + 1, words, at + 1) is some(end) {
        return end
      }

      match_steps(steps, step + 1, words, at)
    }
    :gap => {
      for next in at..=min(at + longest_gap, words.size) {
        if match_steps(steps, step + 1, words, next) is some(end) { return end }
      }

      none
    }
  }
}

fn is_choice(choices: [Text], words: [Word], at: Int) -> Bool {
  word = words.get(at) else return false
  choices.any(choice => choice == word.text or (choice == "N" and word.is_number()))
}
