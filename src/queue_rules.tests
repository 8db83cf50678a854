import ./day { Letter }
import ./delivery { Delivery }
import ./testing/broken_rules { broken_by, cut, empty_day, is_allowed, mailed_in, pub_call }
import ./testing/sample_values { date, finished, sending }

test "whoever is waiting for a mail has exactly one job" {
  count = each(0, 1, 2)
  rule = if count == 1 { "" } else { "whoever is waiting for a mail has exactly one job" }

  // A revision makes Ann due, then her mail starts, and then an older one ends.
  expect broken_by(mailed_in(2), job_count: count, state => state.days.put(date, empty_day(3)))
    == rule
  key: (Date, Email) = (date, "ann")
  started = sending(mailed_in(1), cut)
  expect broken_by(mailed_in(1), job_count: count, state => state.deliveries.put(key, started))
    == rule
  older = sending(Delivery("Ann"), Letter { revision: 1, call: pub_call })
  expect broken_by(older, job_count: count, state => state.deliveries.put(key, mailed_in(1)))
    == rule

  // She needs none once she has been told.
  expect broken_by(started, job_count: 0, state => state.deliveries.put(key, finished(started)))
    == ""
}

test "a day has at most 5,000 recipients" {
  others = each(4_999, 5_000)
  expect (others < 5_000) == is_allowed(state => {
    state.days.put(date, empty_day(3))
    for i in 0..others { state.deliveries.put((date, "{i}"), Delivery("Extra")) }
  })
}
