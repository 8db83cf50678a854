import time { Date }
import ./draft { Draft, DraftNumber, Origin }
import ./testing/broken_rules { broken_from, day_calling, empty_day }
import ./testing/sample_values { date }

// Returns the rule that this edit breaks, or "". The State has revision 2 of one day, and draft 2.
fn broken_with_draft(role: Role = :assistant_director, make_edit: fn(edit State)) -> Text {
  var before = State {}
  before.days.put(date, empty_day(2))
  put_draft(edit before, 2, last_number: 2)
  broken_from(before, role, job_count: 0, make_edit)
}

fn put_draft(edit state: State, number: DraftNumber, last_number: DraftNumber) {
  state.drafts.put(date, Draft { number, day: empty_day(1) })
  state.last_draft_numbers.put(date, last_number)
}

test "only an assistant director changes a draft" {
  role = each(Role.all)
  rule = if role is :office { "only an assistant director changes a draft" } else { "" }
  expect broken_with_draft(role, state => put_draft(edit state, 3, last_number: 3)) == rule
  expect broken_with_draft(role, state => state.drafts.remove(date)) == rule
}

test "a draft is only saved under its date's next number" {
  rule = "a draft is only saved under its date's next number"
  (number, last_number) = each((1, 1), (4, 4), (3, 2), (1, 3))
  expect broken_with_draft(state => put_draft(edit state, number, last_number)) == rule

  // Another breakdown takes the same number, and then the count is lost.
  other = Draft { number: 2, day: day_calling("ann", 1) }
  expect broken_with_draft(state => state.drafts.put(date, other)) == rule
  expect broken_with_draft(state => state.last_draft_numbers.remove(date)) == rule
}

test "a draft only changes with its day by being published" {
  rule = "a draft only changes with its day by being published"
  expect "" == broken_with_draft(state => {
    state.drafts.remove(date)
    state.days.put(date, empty_day(3))
  })

  // Saving a draft revises the day, and then a revision with other calls discards the draft.
  expect rule == broken_with_draft(state => {
    put_draft(edit state, 3, last_number: 3)
    state.days.put(date, empty_day(3))
  })

  expect rule == broken_with_draft(state => {
    state.drafts.remove(date)
    state.days.put(date, day_calling("ann", 3))
  })
}

test "a draft remembers the day as it was at first" {
  rule = "a draft remembers the day as it was at first"
  origin = each(Origin.unknown, Origin.no_day, Origin.day(empty_day(2).breakdown))

  // The draft that's saved again is from an older release, and the other date has no day.
  expect broken_with_draft(state => {
    state.drafts.put(date, Draft { number: 3, day: empty_day(1), origin })
    state.last_draft_numbers.put(date, 3)
  }) == if origin is :unknown { "" } else { rule }

  other = Date { ..date, day: 3 }
  expect broken_with_draft(state => {
    state.drafts.put(other, Draft { number: 1, day: empty_day(1), origin })
    state.last_draft_numbers.put(other, 1)
  }) == if origin is :no_day { "" } else { rule }
}
