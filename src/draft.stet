// A breakdown that's being prepared for a date, and that nobody is mailed about until it's
// published.
import ./day { Day }

pub type DraftNumber = Int where it >= 1

// `day` has the calls worked out, so those that are previewed are those that are published. It only
// gets its real revision then.
pub data Draft { number: DraftNumber, day: Day }
