// The words for yes and no, as choices for one step of a pattern. A list that leaves some of them
// out says whether that's meant.

pub const a_yes = "yes|yep"
pub const a_no = "no|nope"

// These say yes alone, but may only stress another remark, as in "You'll definitely love it".
pub const assurance = "certainly|absolutely|definitely"

// These agree to a favour, and don't say that a fact is so.
pub const consent = "sure|gladly|happily|ok|okay"

// These come with a no.
pub const regret = "unfortunately|sadly|afraid"
