// Where the clerk has overruled the page's guesses. Requests and statements are named by their
// wording, so a correction outlasts edits elsewhere, and lapses if its own sentence is rewritten.
import json { Json }
import ../text/quoting { lines_of }

pub data Ruling { request: Text, statement: Text, is_linked: Bool }
pub Ruling is Json

pub data Corrections {
  added: List<Text> = [],
  set_aside: List<Text> = [],
  rulings: List<Ruling> = [],
}

pub Corrections is Json

// Whether the clerk has linked these two, or none if she hasn't said.
pub fn Corrections.ruling_on(self, request: Str, statement: Str) -> Bool? {
  claim (result is none)
    == every ruling in @rulings { ruling.request != request or ruling.statement != statement }

  @rulings.last_where(it => it.request == request and it.statement == statement)?.is_linked
}

pub fn Corrections.set_link(edit self, request: Text, statement: Text, is_linked: Bool) {
  // Her latest word on these two stands, and nothing else changes.
  claim @ruling_on(request, statement) == some(is_linked)
  claim every other_request: Text, other_statement: Text {
    (other_request == request and other_statement == statement)
      or @ruling_on(other_request, other_statement)
        == (old self).ruling_on(other_request, other_statement)
  }

  claim @set_aside == old @set_aside and @added == old @added

  @rulings.push(Ruling { request, statement, is_linked })
}

pub fn Corrections.set_request_aside(edit self, request: Text) {
  claim every key: Text {
    @set_aside.has(key) == (key == request or (old @set_aside).has(key))
  }

  claim @rulings == old @rulings and @added == old @added

  @set_aside.push(request)
}

pub fn Corrections.bring_back(edit self, request: Text) {
  claim every key: Text {
    @set_aside.has(key) == (key != request and (old @set_aside).has(key))
  }

  claim @rulings == old @rulings and @added == old @added

  @set_aside.retain(other => other != request)
}

// Whether this is only an edit. If several words took the place of several others, or little of the
// customer's own writing is left, it's another customer's email, which may well ask something in
// the very same words. The first `note_size` bytes of `before` are a colleague's, and not theirs.
pub fn is_same_email(before: Str, after: Str, note_size: Int = 0) -> Bool {
  start = before.common_prefix(after).size
  end = min(before.common_suffix(after).size, min(before.size, after.size) - start)
  is_pasted_over = before.bytes[start..before.size - end].words().list().size > 1
    and after.bytes[start..after.size - end].words().list().size > 1
  theirs = before[note_size..]
  own_size = lines_of(theirs).sum(line => if line.is_quoted { 0 } else { line.text.size })
  kept_size = max(0, start - note_size) + min(end, theirs.size)
  not is_pasted_over and kept_size * 2 > own_size
}

// Tells repeats apart, since a reply may well say "Yes." twice.
pub fn keys_of(wordings: [Text]) -> List<Text> {
  claim result.size == wordings.size

  // No two share a key, so a correction to one can't reach another.
  claim every later in 0..result.size {
    every earlier in 0..later { result[earlier] != result[later] }
  }

  // A key depends only on its own wording and on repeats of that, so other edits leave it alone.
  claim every i in 0..result.size {
    result[i] == spelled_key(wordings[i], repeat_number(wordings, i))
  }

  var keys = List<Text>(), counts = Map<Text, Int>()
  for at, wording in wordings {
    invariant every other: Text { (counts.get(other) else 0) == wordings[..at].count_of(other) }
    invariant every i in 0..at {
      keys[i] == spelled_key(wordings[i], repeat_number(wordings, i))
    }

    count = (counts.get(wording) else 0) + 1
    counts[wording] = count
    keys.push("{wording} #{count}")
  }

  prove every later in 0..keys.size {
    every earlier in 0..later { keys[earlier] != keys[later] }
  } by {
    keys_differ(wordings, earlier, later)
  }

  keys
}

spec fn repeat_number(wordings: [Text], at: Int) -> Int {
  wordings[..at].count_of(wordings[at]) + 1
}

spec fn spelled_key(wording: [u8], count: Int) -> [u8] { wording + " #" + signed_decimal(count) }

// The count is what follows the last "#", so keys can match only if their wordings and counts do.
// And a later repeat has a higher count.
proof fn keys_differ(wordings: [Text], earlier: Int, later: Int) {
  require 0 <= earlier < later < wordings.size
  claim spelled_key(wordings[earlier], repeat_number(wordings, earlier))
    != spelled_key(wordings[later], repeat_number(wordings, later))

  (first, second) = (repeat_number(wordings, earlier), repeat_number(wordings, later))
  prove if wordings[earlier] == wordings[later] { first < second }
}

expect keys_of(["yes", "no", "yes"]) == ["yes #1", "no #1", "yes #2"]
expect is_same_email("Hi, Jo here. Is it oak?", "Hi, Joe here. Is it oak?")
expect not is_same_email("Hi, Jo here. Is it oak? Thanks", "Hi, nice table. Is it oak? Regards")
