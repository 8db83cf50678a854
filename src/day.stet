// A shoot day, as of its latest revision.
import ./breakdown { Breakdown, Email }
import ./call { Call }

pub type Revision = Int where it >= 1

// The calls are worked out once and stored, so that newer time zone data can't change a revision.
pub data Day { revision: Revision, breakdown: Breakdown, calls: Map<Email, Call> }
