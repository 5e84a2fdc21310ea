// Tells a plea, which asks for nothing in particular, from a definite request.
import ../../text/phrases { Phrases }
import ../../text/words { Word }

const it = "it|this|that|things"
const the_matter = "this|the problem|issue|matter"
const resolve = "resolve|rectify|address|investigate"

const pleas = Phrases([
  "what [else] can|could|will|would|should|shall|do you|i|we do",
  "what you|i|we can|will|should do",
  "what are you going to do",
  "what you are going to do",
  "what do|does|am i|we need|have|supposed to do",
  "what [i] [need] to do",
  "what can|will be done",
  "what [happens] now|next",
  "what are my|our|the options",
  "what my|our options are",
  "what is|are the next step|steps",
  "what do|would|can you suggest|advise|propose",
  "is there anything|something [that] you|i|we can|could do",
  "can anything|something be done",
  "do something|anything",
  "how [do|should|can|shall] [i|we] [to] proceed",
  "how can|will you help",
  "any ideas|suggestions|advice",
  "sort {it} [out]",
  "sort [out] {the_matter} [out]",
  "get {it} sorted|resolved [out]",
  "i|we [would] like|want|need {it} [to] [be] sorted|resolved [out]",
  "can {it} be sorted|resolved [out]",
  "look|looking into {it}",
  "look into {the_matter}",
  "look into",
  "deal with {it}",
  "[how] [can|will] [you] {resolve} [{it}]",
  "{resolve}|fix {the_matter}",
  "fix this",
  "put|make {it} right",
  "help|advise|assist [me|us] [out] [with] [{it}]",
])

const trimmings = Phrases([
  ",|-|?|:|and|to|please|kindly|just|possibly|now|next|then|here|asap|urgently|quickly|thanks|the|my",
  "can|could|would|will you|someone",
  "about [{it}]",
  "about {the_matter}",
  "for me|us",
  "as soon as possible",
  "let me|us know",
  "tell me|us",
  "i|we [am|are|was|were] wonder|wondering",
  "if you can|could",
  "get back to me|us",
])

// As "What can you do?" and "Please sort this out" are, and "What can you do by Friday?" isn't.
pub fn is_a_plea(words: [Word]) -> Bool {
  var at = trimmings.skip(words, 0), is_found = false
  while pleas.end_from(words, at) is some(end) {
    at = trimmings.skip(words, end)
    is_found = true
  }

  is_found and at == words.size
}
