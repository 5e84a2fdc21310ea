// Where the clerk has overruled the page's guesses. Requests and statements are named by their
// wording, so a correction outlasts edits elsewhere, and lapses if its own sentence is rewritten.
import json { Json }

pub data Ruling { request: Text, statement: Text, is_linked: Bool }
pub Ruling is Json

pub data Corrections {
  added: List<Text> = [],
  set_aside: List<Text> = [],
  rulings: List<Ruling> = [],
}

pub Corrections is Json

// Whether the clerk has linked these two, or none if she hasn't said.
pub fn Corrections.ruling_on(self, request: Str, statement: Str) -> Bool? {
  @rulings.last_where(it => it.request == request and it.statement == statement)?.is_linked
}

// Whether an edit left most of the email alone. If not, another customer's has been pasted over it,
// and may well ask something in the very same words.
pub fn is_same_email(before: Str, after: Str) -> Bool {
  (before.common_prefix(after).size + before.common_suffix(after).size) * 2 > before.size
}

// Tells repeats apart, since a reply may well say "Yes." twice.
pub fn keys_of(wordings: [Text]) -> List<Text> {
  claim result.size == wordings.size

  var keys = List<Text>(), counts = Map<Text, Int>()
  for wording in wordings {
    count = (counts.get(wording) else 0) + 1
    counts[wording] = count
    keys.push("{wording} #{count}")
  }

  keys
}

expect keys_of(["yes", "no", "yes"]) == ["yes #1", "no #1", "yes #2"]
expect is_same_email("Hi, Jo here. Is it oak?", "Hi, Joe here. Is it oak?")
expect not is_same_email("Hi, Jo here. Is it oak? Thanks", "Hi, nice table. Is it oak? Regards")
