// The verbs such as "is", "can" and "have", which open a question or stand before another verb.
import ../text/phrases { Phrases }

pub const auxiliary =
  "can|could|will|would|do|does|did|is|are|was|were|has|have|should|shall|may|am"

pub const auxiliaries = Phrases([auxiliary])
