import ./delivery { Delivery }
import ./testing/broken_rules {
  broken_by, cut, day_calling, empty_day, is_allowed, mailed_in, pub_call,
}
import ./testing/sample_values { date, finished, sending }

// Returns the rule that's broken if Ann's delivery is replaced, or "".
fn broken_by_step(was: Delivery, now: Delivery) -> Text {
  broken_by(was, state => state.deliveries.put((date, "ann"), now))
}

test "a person's last mail is only replaced by a later revision's" {
  rule = "a person's last mail is only replaced by a later revision's"
  expect broken_by_step(sending(mailed_in(1), cut), finished(sending(mailed_in(1), cut))) == ""
  expect broken_by_step(mailed_in(2), mailed_in(1)) == rule
  expect broken_by_step(mailed_in(2), Delivery("Ann")) == rule
  expect broken_by(mailed_in(2), state => state.deliveries.remove((date, "ann"))) == rule
}

fn forgetting(take delivery: Delivery, revision: Revision) -> Delivery {
  var forgotten = delivery
  forgotten.forget_before(revision)
  forgotten
}

// Returns the rule that's broken if Ann's delivery is replaced along with revision 3, or "".
fn broken_by_revision(was: Delivery, now: Delivery, role: Role) -> Text {
  broken_by(was, role, state => {
    state.days.put(date, empty_day(3))
    state.deliveries.put((date, "ann"), now)
  })
}

test "mail is only forgotten by an admin's new revision" {
  (rule, ann) = ("mail is only forgotten by an admin's new revision", mailed_in(1))
  expect broken_by_revision(ann, forgetting(ann, 3), :admin) == ""
  expect broken_by_revision(ann, forgetting(ann, 3), :assistant_director) == rule
  expect broken_by_revision(ann, forgetting(ann, each(2, 4)), :admin) == rule

  // The day isn't revised, and then forgotten mail counts again.
  expect broken_by(ann, :admin, state => state.deliveries.put((date, "ann"), forgetting(ann, 2)))
    == rule
  expect broken_by_revision(forgetting(ann, 2), ann, :admin) == rule
}

test "a mail starts only with news of the person's latest call" {
  rule = "a mail starts only with news of the person's latest call"
  expect broken_by_step(mailed_in(1), sending(mailed_in(1), cut)) == ""

  // The revision is wrong, and then the call.
  expect broken_by_step(mailed_in(1), sending(mailed_in(1), Letter { ..cut, revision: 3 })) == rule
  called = sending(Delivery("Ann"), Letter { ..cut, call: pub_call })
  expect broken_by_step(Delivery("Ann"), called) == rule

  // Another mail is in flight, and then she has never been called.
  first = sending(Delivery("Ann"), Letter { revision: 1, call: pub_call })
  expect broken_by_step(first, sending(mailed_in(1), cut)) == rule
  expect broken_by_step(Delivery("Ann"), sending(mailed_in(1), cut)) == rule

  // Anything is news once an admin has asked to mail everyone.
  forgotten = forgetting(Delivery("Ann"), 2)
  expect broken_by_step(forgotten, sending(forgotten, cut)) == ""
}

test "a mail in flight is only forgotten if it's declined" {
  rule = "a mail in flight is only forgotten if it's declined"
  in_flight = sending(mailed_in(1), cut)
  var declined = copy in_flight
  declined.take_back()
  expect broken_by_step(in_flight, declined) == ""
  expect broken_by_step(in_flight, finished(in_flight, is_confirmed: false)) == ""

  // A stale copy of the row is saved, and then a new row over a first mail.
  expect broken_by_step(in_flight, mailed_in(1)) == rule
  expect broken_by_step(sending(declined, cut), declined) == rule
  first = sending(Delivery("Ann"), Letter { revision: 2, call: pub_call })
  expect broken_by_step(first, Delivery("Ann")) == rule
}

test "a mail is only recorded as sent if it was in flight" {
  rule = "a mail is only recorded as sent if it was in flight"
  expect broken_by_step(mailed_in(1), finished(sending(mailed_in(1), cut))) == rule
  expect broken_by_step(Delivery("Ann"), mailed_in(2)) == rule
}

test "everyone who has a call has a delivery" {
  email: Email = each("ann", "bo")
  day = day_calling(email, 3)
  expect is_allowed(state => state.days.put(date, day)) == (email == "ann")
}
