// Where one clause of a reply ends and the next begins.
import ../text/phrases { Match, Phrases }
import ../text/words { Word }
import ./dates/hours { after_aside, hour_aside_at }
import ./dates/times_to_allow { is_further_wait, opens_wait }
import ./promises/contact_findings { is_loose_outcome, opens_outcome }
import ./promises/notices { Notice }
import ./stance {
  goes_to_look, is_clause, is_contact_made, is_errand, is_promise, makes_a_point, stance_of,
  subjects, verbs,
}
import ./yes_no/short_answers { is_short_answer }
import ./yes_no/short_verdicts { brings_a_value, is_short_verdict }

// Each comma has the words round it read again, so these keep an endless sentence quick to read.
const longest_clause = 80
const words_looked_ahead = 20

const joints = Phrases([",|;|:|-|and|but|although|though|however"])

const turns = Phrases([";|but|although|though|however"])

// These only end a clause before a promise that the customer will hear.
const loose_joints = Phrases(["so|then|(|&|who|when|with"])

// "It ships on Friday, but I'll check the price" answers one request and defers another.
pub fn clauses_in(words: [Word], notices: [Notice]) -> List<Match> {
  var clauses = List<Match>(), from = joints.skip(words, 0)
  for at in 1..words.size {
    if at > from and hour_aside_at(words, from, at) is some(aside) {
      clauses.extend([Match { from, to: at }, aside])
      from = after_aside(words, aside)
    }

    if 0 < at - from <= longest_clause
        and is_loose_outcome(words[at..])
        and leads_to_outcome(words[from..at], words[at..min(at + words_looked_ahead, words.size)]) {
      clauses.push(Match { from, to: at })
      from = at
    }

    is_joint = joints.is_at(words, at)
      or (words[at].text is "so" | "(" | "which" and opens_wait(words[at + 1..]))
      or (loose_joints.is_at(words, at)
        and notices.any(it => 0 < it.place.from - at <= words_looked_ahead))
    if at <= from or not is_joint { continue }
    next = max(at + 1, joints.skip(words, at))
    (before, after) =
      (Match { from, to: at }, Match { from: next, to: min(next + words_looked_ahead, words.size) })
    if after.from == after.to { break }
    if at - from > longest_clause or divides(words, before, after, notices) {
      clauses.push(before)
      from = next
    }
  }

  if from < words.size { clauses.push(Match { from, to: words.size }) }
  clauses
}

// A notice is parted from whatever stands beside it, so that each keeps its own date.
fn divides(words: [Word], before: Match, after: Match, notices: [Notice]) -> Bool {
  (first, joint, second) =
    (words[before.from..before.to], words[before.to..after.from], words[after.from..after.to])
  if turns.is_in(joint) { return true }

  // "Yes, and it will arrive on Friday" may answer two questions.
  if joint.last()?.text == "and" and is_short_verdict(first) and brings_a_value(second) {
    return true
  }

  if opens_wait(second) and is_clause(first) and not is_promise(first) { return true }

  // In "2 days for the lamp and 5 days for the refund", each wait is for its own thing.
  if is_further_wait(words[..before.to], second) and not is_promise(words[before.from..after.to]) {
    return true
  }

  is_notice_next = notices.first_where(it => after.from <= it.place.from < after.to) is some(next)
    and leads_straight_on(words[after.from..next.place.from])
  notice = notices.first_where(it => before.from <= it.place.from < before.to)
  if notice is some(promised) and not has_errand_besides(words, before, promised) {
    // "I'll find out when you will get the invoice" is one promise, and it's about the invoice.
    if joint[0].text == "when" and promised.brings_news() { return false }
    return is_notice_next or (joints.begins(joint) and follows_notice(first, joint, second))
  }

  if is_notice_next and not is_errand(first) { return precedes_notice(first, joint, second) }
  joints.begins(joint) and divides_plainly(first, joint, second)
}

fn divides_plainly(before: [Word], joint: [Word], after: [Word]) -> Bool {
  if goes_to_look(before + joint + after) and not goes_to_look(after) { return false }
  match stance_of(before) {
    // In "I'll check and write on Friday", the date belongs to the promise.
    :promises => leads_to_outcome(before, after)
    :courtesy => joint[0].is_sign()
    :tells if is_promise(after) and not verbs.is_in(before) and not subjects.begins(before) => false
    :tells if is_promise(after) and is_short_answer(before) => false
    :tells | :wonders => makes_a_point(before) and starts_clause(after)
  }
}

const stretch_ends = Phrases([",|;|:|-|(|and|but|although|though|however"])

fn leads_to_outcome(before: [Word], after: [Word]) -> Bool {
  // "Yes, it is" goes on past its comma.
  end = stretch_ends.all_in(after).first_where(it => it.from > 2)?.from else after.size
  is_contact_made(before) and opens_outcome(before, after[..end])
}

// A contact is about whatever came of it, so it's read with the clause that says so.
pub fn with_outcome(words: [Word], clause: Match, next: Match?) -> Match {
  outcome = next else return clause
  is_parted = turns.is_in(words[clause.to..outcome.from])
    or not is_contact_made(words[clause.from..clause.to])
  if is_parted { clause } else { Match { from: clause.from, to: outcome.to } }
}

fn starts_clause(words: [Word]) -> Bool {
  subjects.begins(words) or verbs.is_in(words[1..min(4, words.size)])
}

// As in "I'll ring the courier and let you know".
pub fn has_errand_besides(words: [Word], clause: Match, notice: Notice) -> Bool {
  is_errand(words[clause.from..notice.place.from])
    or is_errand(words[min(notice.place.to, clause.to)..clause.to])
}

const conditions = Phrases(["if|whether|once|when|after|before|unless", "as soon as"])
const open_questions = Phrases(["if|whether"])
const sequels = Phrases(["[so|then] we can|could"])
const adding = Phrases(["and|then|&"])
const openers = Phrases(["i|we|you|the|our|your|someone"])

// "Yes, I'll text you when it's done" says yes, but "Yes, I'll text you if we have it" doesn't. No
// rule calls for leaving out "yep", "nope" and "definitely", which other lists of a yes or no have.
const verdicts = Phrases(["yes|no|certainly|absolutely", "of course"])
const doubts = Phrases(["if|whether|know|hear|answer"])

// These make a statement without a verb, as in "Arriving Friday".
const tidings = Phrases(["arriving|coming|due|delivery|cancelled|refunded|done"])

// As in "I'll text you and post it today", where the second half shares the first's "will".
pub const further_deeds = Phrases([
  "[then|also|will] post|send|ship|dispatch|deliver|refund|replace|cancel|wrap it|them|you|the|your|a",
  "[then|also|will] post|send|ship|deliver on|by|today|tomorrow",
])

// Whether these words are all part of the notice that follows them.
fn leads_straight_on(words: [Word]) -> Bool {
  rest = words[loose_joints.skip(words, 0)..]
  conditions.begins(words) or not (joints.is_in(rest) or loose_joints.is_in(rest))
}

// "Tomorrow," and "If it's in," belong to the notice, but "By Friday, and" doesn't.
fn precedes_notice(before: [Word], joint: [Word], after: [Word]) -> Bool {
  if stance_of(before) == :courtesy { return true }
  is_verdict = verdicts.end_from(before, 0) == before.size or is_short_answer(before)
  if is_verdict and not adding.is_in(joint) {
    return not (doubts.is_in(after) or is_promise(after))
  }

  if adding.is_in(joint) {
    return is_clause(before)
      or (openers.begins(after) and (joint.size > 1 or makes_a_point(before)))
  }

  last_part = before[(joints.all_in(before).last()?.to else 0)..]
  not conditions.begins(last_part) and (is_clause(before) or tidings.is_in(before))
}

// A condition belongs to the notice, as all of "if it's in and it's green" does, and so does what
// "we can" do in the call.
fn follows_notice(before: [Word], joint: [Word], after: [Word]) -> Bool {
  is_condition = conditions.begins(after)
    or sequels.begins(after)
    or (open_questions.is_in(before) and not joint[0].is_sign())
  not is_condition and (starts_clause(after) or further_deeds.begins(after))
}
