// A breakdown that's being prepared for a date, and that nobody is mailed about until it's
// published.
import ./breakdown { Breakdown }
import ./day { Day }

pub type DraftNumber = Int where it >= 1

// What the date had when its draft was begun. An older release didn't record that.
pub type Origin = unknown | no_day | day(Breakdown)

// `day` has the calls worked out, so those that are previewed are those that are published. It only
// gets its real revision then.
pub data Draft { number: DraftNumber, day: Day, origin: Origin = :unknown }

// This goes by the breakdown, since a revision may only resend mail, or may undo the one before.
pub fn Draft.has_day_changed(self, latest: Day?) -> Bool {
  match @origin {
    :unknown => false
    :no_day => latest is not none
    :day(breakdown) => latest is not some(day) or day.breakdown != breakdown
  }
}
