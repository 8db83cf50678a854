// Makes trouble for the mail.
import server/scenarios { move_clock, wait }

// Each mail that's waiting has one more try, and fails if the relay doesn't take it.
pub fn pass_three_days() {
  move_clock(72h)
  wait(6m)
}
