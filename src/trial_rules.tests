import ./testing/broken_rules { broken_from, empty_day }
import ./testing/sample_values { date }
import ./trial { Purpose }

test "data only gets its purpose once, before any day" {
  (was, now) = (each(none, some(Purpose.trial)), each(none, some(Purpose.real)))
  has_day = each(false, true)
  var before = State { purpose: was }
  if has_day { before.days.put(date, empty_day(1)) }
  broken = broken_from(before, :admin, job_count: 0, state => { state.purpose = now })
  expect broken.is_empty() == (was is none and (now is none or not has_day))
}
