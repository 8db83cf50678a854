// These tests break each rule in `State.rules` on purpose. The routes never do, so nothing else
// would notice if a rule were weakened or removed.
import ./breakdown { Breakdown, Person, Scene }
import ./call { Call }
import ./local_time { LocalTime }
import ./day { Revision }

const date = Date { year: 2027, month: 3, day: 2 }

const pub_call = Call {
  time: LocalTime { at: Moment.epoch(), utc_offset: 0 },
  location: "Pub",
  scenes: ["1"],
}

fn empty_day(revision: Revision) -> Day {
  Day(Breakdown { time_zone: "UTC", people: [], scenes: [] }).as_revision(revision)
}

// Returns a day on which this person has `pub_call`.
fn day_calling(email: Email, revision: Revision) -> Day {
  person = Person { name: "Ann", email, makeup_minutes: 0, wardrobe_minutes: 0 }
  scene = Scene { number: "1", start: pub_call.time, location: "Pub", people: Set.of([email]) }
  Day(Breakdown { time_zone: "UTC", people: [person], scenes: [scene] }).as_revision(revision)
}

fn mailed(revision: Revision) -> Delivery {
  var delivery = Delivery("Ann")
  expect delivery.hand_over(Letter { revision, call: pub_call })
  delivery.finish(is_confirmed: true)
  delivery
}

// Returns whether the rules allow this edit of a State that has revision 2 of one day, which
// Ann has been mailed.
fn is_allowed(role: Role = :assistant_director, make_edit: fn(edit State)) -> Bool {
  var before = State {}
  before.days.put(date, empty_day(2))
  before.deliveries.put((date, "ann"), mailed(2))
  var after = copy before, tx = saved_state.fake_tx("ann", Moment.epoch(), role.level)
  make_edit(edit after)
  saved_state.run_rules(before, after, edit tx)
  tx.broken_rule is none
}

test "a day is only changed by its next revision" {
  expect is_allowed(state => state.days.put(date, empty_day(3)))
  expect not is_allowed(state => state.days.put(date, empty_day(each(1, 4))))
  expect not is_allowed(state => state.days.remove(date))
}

test "only an assistant director changes a day" {
  expect not is_allowed(:office, state => state.days.put(date, empty_day(3)))
}

test "a person's last mail is only replaced by a later revision's" {
  expect is_allowed(state => state.deliveries.put((date, "ann"), mailed(3)))
  expect not is_allowed(state => state.deliveries.put((date, "ann"), mailed(1)))
  expect not is_allowed(state => state.deliveries.put((date, "ann"), Delivery("Ann")))
  expect not is_allowed(state => state.deliveries.remove((date, "ann")))
}

test "a day has at most 5,000 recipients" {
  others = each(4_999, 5_000)
  expect (others < 5_000) == is_allowed(state => {
    state.days.put(date, empty_day(3))
    for i in 0..others { state.deliveries.put((date, "{i}"), Delivery("Extra")) }
  })
}

test "everyone who has a call has a delivery" {
  email: Email = each("ann", "bo")
  day = day_calling(email, 3)
  expect is_allowed(state => state.days.put(date, day)) == (email == "ann")
}
