// For the tests that break each rule of `State.rules` on purpose. The routes never do, so nothing
// else would notice if a rule were weakened or removed.
import server/jobs { Queue }
import server/saved_state
import ../access { Role }
import ../breakdown { Breakdown, Email, Person, Scene }
import ../day { Day, Letter, Revision }
import ../delivery { Delivery }
import ../outbox { Outbox, Recipient }
import ../state { State }
import ./sample_values { call_to, date, finished, sending }

pub const pub_call = call_to("Pub")

pub fn empty_day(revision: Revision) -> Day {
  Day(Breakdown { time_zone: "UTC", people: [], scenes: [] }).as_revision(revision, Moment.epoch())
}

// Returns a day on which this person has `pub_call`.
pub fn day_calling(email: Email, revision: Revision) -> Day {
  person = Person { name: "Ann", email, makeup_minutes: 0, wardrobe_minutes: 0 }
  scene = Scene { number: "1", start: pub_call.time, location: "Pub", people: Set.of([email]) }
  Day(Breakdown { time_zone: "UTC", people: [person], scenes: [scene] })
    .as_revision(revision, Moment.epoch())
}

pub const cut = Letter { revision: 2, call: none }

pub fn mailed_in(revision: Revision) -> Delivery {
  finished(sending(Delivery("Ann"), Letter { revision, call: pub_call }))
}

// Returns the rule that this edit of `before` breaks, or "". `job_count` is how many jobs Ann has.
pub fn broken_from(before: State, role: Role, job_count: Int, make_edit: fn(edit State)) -> Text {
  var after = copy before, tx = saved_state.fake_tx("ann", Moment.epoch(), role.level)
  for _ in 0..job_count {
    Outbox {}.add(edit tx, "{date} ann", Recipient { date, email: "ann" })
  }

  make_edit(edit after)
  saved_state.run_rules(before, after, edit tx)
  tx.broken_rule.map(rule => "{rule.text()}") else ""
}

// The same, from a State that has Ann's delivery and revision 2 of one day, which calls nobody.
pub fn broken_by(
  anns: Delivery,
  role: Role = :assistant_director,
  job_count: Int = 1,
  make_edit: fn(edit State),
) -> Text {
  var before = State {}
  before.days.put(date, empty_day(2))
  before.deliveries.put((date, "ann"), anns)
  broken_from(before, role, job_count, make_edit)
}

pub fn is_allowed(role: Role = :assistant_director, make_edit: fn(edit State)) -> Bool {
  broken_by(finished(sending(mailed_in(1), cut)), role, make_edit).is_empty()
}
