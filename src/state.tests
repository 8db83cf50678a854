// These tests break each rule in `State.rules` on purpose. The routes never do, so nothing else
// would notice if a rule were weakened or removed.
import ./breakdown { Breakdown }
import ./day { Revision }

const date = Date { year: 2027, month: 3, day: 2 }

fn empty_day(revision: Revision) -> Day {
  Day { revision, breakdown: Breakdown { time_zone: "UTC", people: [], scenes: [] }, calls: Map() }
}

// Returns whether the rules allow this edit of a State that has revision 2 of one day.
fn is_allowed(role: Role = :assistant_director, make_edit: fn(edit State)) -> Bool {
  var before = State {}
  before.days.put(date, empty_day(2))
  var after = copy before, tx = saved_state.fake_tx("ann", Moment.epoch(), role.level)
  make_edit(edit after)
  saved_state.run_rules(before, after, edit tx)
  tx.broken_rule is none
}

test "a day is only changed by its next revision" {
  expect is_allowed(state => state.days.put(date, empty_day(3)))
  expect not is_allowed(state => state.days.put(date, empty_day(each(1, 4))))
  expect not is_allowed(state => state.days.remove(date))
}

test "only an assistant director changes a day" {
  expect not is_allowed(:office, state => state.days.put(date, empty_day(3)))
}
