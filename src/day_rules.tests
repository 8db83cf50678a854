import ./testing/broken_rules { empty_day, is_allowed }
import ./testing/sample_values { date }

test "a day is only changed by its next revision" {
  expect is_allowed(state => state.days.put(date, empty_day(3)))
  expect not is_allowed(state => state.days.put(date, empty_day(each(1, 4))))
  expect not is_allowed(state => state.days.remove(date))
}

test "only an assistant director changes a day" {
  expect not is_allowed(:office, state => state.days.put(date, empty_day(3)))
}
