// These tests break each rule in `State.rules` on purpose. The routes never do, so nothing else
// would notice if a rule were weakened or removed.
import server/jobs { Queue }
import ./access { Role }
import ./breakdown { Breakdown, Person, Scene }
import ./day { Revision }
import ./outbox { Outbox, Recipient }
import ./testing/sample_values { call_to, date, finished, sending }

const pub_call = call_to("Pub")

fn empty_day(revision: Revision) -> Day {
  Day(Breakdown { time_zone: "UTC", people: [], scenes: [] }).as_revision(revision, Moment.epoch())
}

// Returns a day on which this person has `pub_call`.
fn day_calling(email: Email, revision: Revision) -> Day {
  person = Person { name: "Ann", email, makeup_minutes: 0, wardrobe_minutes: 0 }
  scene = Scene { number: "1", start: pub_call.time, location: "Pub", people: Set.of([email]) }
  Day(Breakdown { time_zone: "UTC", people: [person], scenes: [scene] })
    .as_revision(revision, Moment.epoch())
}

const cut = Letter { revision: 2, call: none }

fn mailed(revision: Revision) -> Delivery {
  finished(sending(Delivery("Ann"), Letter { revision, call: pub_call }))
}

// Returns the rule that this edit breaks, or "". The State has revision 2 of one day, in which
// nobody is called. `job_count` is how many Ann has in the queue.
fn broken_by(
  anns: Delivery,
  role: Role = :assistant_director,
  job_count: Int = 1,
  make_edit: fn(edit State),
) -> Text {
  var before = State {}
  before.days.put(date, empty_day(2))
  before.deliveries.put((date, "ann"), anns)
  var after = copy before, tx = saved_state.fake_tx("ann", Moment.epoch(), role.level)
  for _ in 0..job_count {
    Outbox {}.add(edit tx, "{date} ann", Recipient { date, email: "ann" })
  }

  make_edit(edit after)
  saved_state.run_rules(before, after, edit tx)
  tx.broken_rule.map(rule => "{rule.text()}") else ""
}

fn is_allowed(role: Role = :assistant_director, make_edit: fn(edit State)) -> Bool {
  broken_by(finished(sending(mailed(1), cut)), role, make_edit).is_empty()
}

// Returns the rule that's broken if Ann's delivery is replaced, or "".
fn broken_by_step(was: Delivery, now: Delivery) -> Text {
  broken_by(was, state => state.deliveries.put((date, "ann"), now))
}

test "a day is only changed by its next revision" {
  expect is_allowed(state => state.days.put(date, empty_day(3)))
  expect not is_allowed(state => state.days.put(date, empty_day(each(1, 4))))
  expect not is_allowed(state => state.days.remove(date))
}

test "only an assistant director changes a day" {
  expect not is_allowed(:office, state => state.days.put(date, empty_day(3)))
}

test "a person's last mail is only replaced by a later revision's" {
  rule = "a person's last mail is only replaced by a later revision's"
  expect broken_by_step(sending(mailed(1), cut), finished(sending(mailed(1), cut))) == ""
  expect broken_by_step(mailed(2), mailed(1)) == rule
  expect broken_by_step(mailed(2), Delivery("Ann")) == rule
  expect broken_by(mailed(2), state => state.deliveries.remove((date, "ann"))) == rule
}

fn forgetting(take delivery: Delivery, revision: Revision) -> Delivery {
  var forgotten = delivery
  forgotten.forget_before(revision)
  forgotten
}

// Returns the rule that's broken if Ann's delivery is replaced along with revision 3, or "".
fn broken_by_revision(was: Delivery, now: Delivery, role: Role) -> Text {
  broken_by(was, role, state => {
    state.days.put(date, empty_day(3))
    state.deliveries.put((date, "ann"), now)
  })
}

test "mail is only forgotten by an admin's new revision" {
  (rule, ann) = ("mail is only forgotten by an admin's new revision", mailed(1))
  expect broken_by_revision(ann, forgetting(ann, 3), :admin) == ""
  expect broken_by_revision(ann, forgetting(ann, 3), :assistant_director) == rule
  expect broken_by_revision(ann, forgetting(ann, each(2, 4)), :admin) == rule

  // The day isn't revised, and then forgotten mail counts again.
  expect broken_by(ann, :admin, state => state.deliveries.put((date, "ann"), forgetting(ann, 2)))
    == rule
  expect broken_by_revision(forgetting(ann, 2), ann, :admin) == rule
}

test "a mail starts only with news of the person's latest call" {
  rule = "a mail starts only with news of the person's latest call"
  expect broken_by_step(mailed(1), sending(mailed(1), cut)) == ""

  // The revision is wrong, and then the call.
  expect broken_by_step(mailed(1), sending(mailed(1), Letter { ..cut, revision: 3 })) == rule
  called = sending(Delivery("Ann"), Letter { ..cut, call: pub_call })
  expect broken_by_step(Delivery("Ann"), called) == rule

  // Another mail is in flight, and then she has never been called.
  first = sending(Delivery("Ann"), Letter { revision: 1, call: pub_call })
  expect broken_by_step(first, sending(mailed(1), cut)) == rule
  expect broken_by_step(Delivery("Ann"), sending(mailed(1), cut)) == rule

  // Anything is news once an admin has asked to mail everyone.
  forgotten = forgetting(Delivery("Ann"), 2)
  expect broken_by_step(forgotten, sending(forgotten, cut)) == ""
}

test "a mail in flight is only forgotten if it's declined" {
  rule = "a mail in flight is only forgotten if it's declined"
  in_flight = sending(mailed(1), cut)
  var declined = copy in_flight
  declined.take_back()
  expect broken_by_step(in_flight, declined) == ""
  expect broken_by_step(in_flight, finished(in_flight, is_confirmed: false)) == ""

  // A stale copy of the row is saved, and then a new row over a first mail.
  expect broken_by_step(in_flight, mailed(1)) == rule
  expect broken_by_step(sending(declined, cut), declined) == rule
  first = sending(Delivery("Ann"), Letter { revision: 2, call: pub_call })
  expect broken_by_step(first, Delivery("Ann")) == rule
}

test "a mail is only recorded as sent if it was in flight" {
  rule = "a mail is only recorded as sent if it was in flight"
  expect broken_by_step(mailed(1), finished(sending(mailed(1), cut))) == rule
  expect broken_by_step(Delivery("Ann"), mailed(2)) == rule
}

test "whoever is waiting for a mail has exactly one job" {
  count = each(0, 1, 2)
  rule = if count == 1 { "" } else { "whoever is waiting for a mail has exactly one job" }

  // A revision makes Ann due, then her mail starts, and then an older one ends.
  expect broken_by(mailed(2), job_count: count, state => state.days.put(date, empty_day(3))) == rule
  key: (Date, Email) = (date, "ann")
  started = sending(mailed(1), cut)
  expect broken_by(mailed(1), job_count: count, state => state.deliveries.put(key, started)) == rule
  older = sending(Delivery("Ann"), Letter { revision: 1, call: pub_call })
  expect broken_by(older, job_count: count, state => state.deliveries.put(key, mailed(1))) == rule

  // She needs none once she has been told.
  expect broken_by(started, job_count: 0, state => state.deliveries.put(key, finished(started)))
    == ""
}

test "a day has at most 5,000 recipients" {
  others = each(4_999, 5_000)
  expect (others < 5_000) == is_allowed(state => {
    state.days.put(date, empty_day(3))
    for i in 0..others { state.deliveries.put((date, "{i}"), Delivery("Extra")) }
  })
}

test "everyone who has a call has a delivery" {
  email: Email = each("ann", "bo")
  day = day_calling(email, 3)
  expect is_allowed(state => state.days.put(date, day)) == (email == "ann")
}

// Returns the rule that this edit breaks, or "". The State has revision 2 of one day, and draft 2.
fn broken_with_draft(role: Role = :assistant_director, make_edit: fn(edit State)) -> Text {
  var before = State {}
  before.days.put(date, empty_day(2))
  put_draft(edit before, 2, last_number: 2)
  var after = copy before, tx = saved_state.fake_tx("ann", Moment.epoch(), role.level)
  make_edit(edit after)
  saved_state.run_rules(before, after, edit tx)
  tx.broken_rule.map(rule => "{rule.text()}") else ""
}

fn put_draft(edit state: State, number: DraftNumber, last_number: DraftNumber) {
  state.drafts.put(date, Draft { number, day: empty_day(1) })
  state.last_draft_numbers.put(date, last_number)
}

test "only an assistant director changes a draft" {
  role = each(Role.all)
  rule = if role is :office { "only an assistant director changes a draft" } else { "" }
  expect broken_with_draft(role, state => put_draft(edit state, 3, last_number: 3)) == rule
  expect broken_with_draft(role, state => state.drafts.remove(date)) == rule
}

test "a draft is only saved under its date's next number" {
  rule = "a draft is only saved under its date's next number"
  (number, last_number) = each((1, 1), (4, 4), (3, 2), (1, 3))
  expect broken_with_draft(state => put_draft(edit state, number, last_number)) == rule

  // Another breakdown takes the same number, and then the count is lost.
  other = Draft { number: 2, day: day_calling("ann", 1) }
  expect broken_with_draft(state => state.drafts.put(date, other)) == rule
  expect broken_with_draft(state => state.last_draft_numbers.remove(date)) == rule
}

test "a draft only changes with its day by being published" {
  rule = "a draft only changes with its day by being published"
  expect "" == broken_with_draft(state => {
    state.drafts.remove(date)
    state.days.put(date, empty_day(3))
  })

  // Saving a draft revises the day, and then a revision with other calls discards the draft.
  expect rule == broken_with_draft(state => {
    put_draft(edit state, 3, last_number: 3)
    state.days.put(date, empty_day(3))
  })

  expect rule == broken_with_draft(state => {
    state.drafts.remove(date)
    state.days.put(date, day_calling("ann", 3))
  })
}

test "data only gets its purpose once, before any day" {
  (was, now) = (each(none, some(Purpose.trial)), each(none, some(Purpose.real)))
  has_day = each(false, true)
  var before = State { purpose: was }
  var tx = saved_state.fake_tx("ann", Moment.epoch(), Role.admin.level)
  if has_day { before.days.put(date, empty_day(1)) }
  var after = copy before
  after.purpose = now
  saved_state.run_rules(before, after, edit tx)
  expect (tx.broken_rule is none) == (was is none and (now is none or not has_day))
}

test "a draft remembers the day as it was at first" {
  rule = "a draft remembers the day as it was at first"
  origin = each(Origin.unknown, Origin.no_day, Origin.day(empty_day(2).breakdown))

  // The draft that's saved again is from an older release, and the other date has no day.
  expect broken_with_draft(state => {
    state.drafts.put(date, Draft { number: 3, day: empty_day(1), origin })
    state.last_draft_numbers.put(date, 3)
  }) == if origin is :unknown { "" } else { rule }

  other = Date { ..date, day: 3 }
  expect broken_with_draft(state => {
    state.drafts.put(other, Draft { number: 1, day: empty_day(1), origin })
    state.last_draft_numbers.put(other, 1)
  }) == if origin is :no_day { "" } else { rule }
}
