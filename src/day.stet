// A shoot day, as of its latest revision.
import ./breakdown { Breakdown, Email }
import ./call { Call }

pub type Revision = Int where it >= 1

// The calls are worked out once and stored, so that newer time zone data can't change a revision.
pub data Day { revision: Revision, breakdown: Breakdown, calls: Map<Email, Call> }

// What a revision has to say to a person. With no call, it says that they aren't needed.
pub data Letter { revision: Revision, call: Call? }

pub fn Day.letter_to(self, email: Email) -> Letter {
  Letter { revision: @revision, call: @calls.get(email) }
}
