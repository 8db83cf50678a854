// The three ways that a day gets a revision: a different breakdown, a resend and mailing everyone.
import error
import time { Date }
import server/saved_state { Tx }
import ./access { Role }
import ./breakdown { Email }
import ./day { Day, Revision, next_revision }
import ./delivery { Delivery }
import ./outbox { Recipient }
import ./state { State }

// Makes `edited` the next revision, unless the day already has that breakdown.
pub fn add_if_changed(edit state: State, edit tx: Tx, date: Date, take edited: Day) {
  revision = next_revision(state.days.get(date), edited) else return
  add(edit state, edit tx, date, edited.as_revision(revision, tx.now))
}

// Nobody is mailed twice for a revision, so another try for those whose mail failed or wasn't
// confirmed takes a new one. Nobody else's call differs, so nobody else is mailed.
pub fn resend(edit state: State, edit tx: Tx, date: Date) {
  day = error.found(state.days.get(date))
  is_needed = state.deliveries.all().under(date).to_list().any((((_, email), delivery)) => {
    delivery.status(day.letter_to(email)) is :failed | :unconfirmed
  })

  if is_needed { add(edit state, edit tx, date, reissued(day, tx.now)) }
}

// Makes a revision for which no earlier mail counts, so everyone who was ever called that day is
// mailed. That includes those with no mail on record, since a restore may have lost it.
pub fn mail_everyone(edit state: State, edit tx: Tx, date: Date) {
  claim if succeeds { add(date: date) returned _ }
  claim if succeeds {
    every email: Email {
      if (old state).deliveries.row((date, email)) is not none {
        forgotten_before(state, (date, email)) == state.days.row(date)?.revision
      }
    }
  }

  claim if succeeds {
    (old state).days.row(date) is some(was)
      and state.days.row(date) is some(saved)
      and saved.revision == was.revision + 1
      and saved.revised_at == (old tx).now
      and identical(saved.breakdown, was.breakdown)
      and identical(saved.calls, was.calls)
  }

  day = reissued(error.found(state.days.get(date)), tx.now)
  if tx.role < Role.admin.level { fail error.forbidden() }

  forget_mail(edit state, date, day.revision)
  add(edit state, edit tx, date, day)
}

// Returns the day's next revision, with the same breakdown and calls.
fn reissued(take day: Day, now: Moment) -> Day {
  revision = day.revision + 1
  day.as_revision(revision, now)
}

// Saves a day's next revision, and queues mail for everyone whom it affects.
pub fn add(edit state: State, edit tx: Tx, date: Date, take day: Day) {
  claim if succeeds {
    state.days.row(date) is some(saved) and identical(saved, day)
  }

  claim if succeeds {
    every email: Email {
      if state.is_due(date, email) { outbox.has_been_queued(Recipient { date, email }) }
    }
  }

  // The routes have checked this too, but a proof only sees the role that the change has.
  if tx.role < Role.assistant_director.level { fail error.forbidden() }

  add_deliveries(edit state, date, day)
  state.days.put(date, day)

  // This includes those who were in an earlier revision and aren't in this one.
  for (_, email) in state.deliveries.all().under(date).keys() {
    outbox.queue_if_due(state, edit tx, Recipient { date, email })
  }
}

fn forget_mail(edit state: State, date: Date, revision: Revision) {
  claim identical(state.days, old state.days)
  claim keeps_mail(old state, state)

  // This goes for all of the day's deliveries, and for no other day's.
  claim every key: (Date, Email) {
    forgotten_before(state, key)
      == if key.0 == date and (old state).deliveries.row(key) is not none {
        some(revision)
      } else {
        forgotten_before(old state, key)
      }
  }

  keys = state.deliveries.all().under(date).keys()
  for done, key in keys {
    invariant keeps_mail(old state, state)
    invariant every any_key: (Date, Email) {
      forgotten_before(state, any_key)
        == if keys[..done].has(any_key) {
          some(revision)
        } else {
          forgotten_before(old state, any_key)
        }
    }

    _ = state.deliveries.update(key, delivery => delivery.forget_before(revision))
  }
}

spec fn forgotten_before(state: State, key: (Date, Email)) -> Revision? {
  state.deliveries.row(key)?.forgotten_before
}

// Gives a delivery to everyone who is called for the first time, and updates the others' names.
fn add_deliveries(edit state: State, date: Date, day: Day) {
  claim identical(state.days, old state.days)
  claim every email, _ in day.calls { state.deliveries.row((date, email)) is not none }
  claim keeps_mail(old state, state)
  claim keeps_other_days(old state, state, date)
  claim every key: (Date, Email) {
    forgotten_before(state, key) == forgotten_before(old state, key)
  }

  for done, person in day.breakdown.people {
    invariant keeps_mail(old state, state)
    invariant keeps_other_days(old state, state, date)
    invariant every any_key: (Date, Email) {
      forgotten_before(state, any_key) == forgotten_before(old state, any_key)
    }

    invariant every earlier in day.breakdown.people[..done] {
      if day.calls.has(earlier.email) { state.deliveries.row((date, earlier.email)) is not none }
    }

    key = (date, person.email)
    is_known = state.deliveries.update(key, delivery => delivery.rename(person.name))
    if not is_known and day.calls.has(person.email) {
      state.deliveries.insert(key, Delivery(person.name))
    }
  }
}

spec fn keeps_other_days(before: State, after: State, date: Date) -> Bool {
  every key: (Date, Email) {
    if key.0 != date { after.deliveries.row(key) == before.deliveries.row(key) }
  }
}

// No delivery is removed, and nothing changes in what anyone has been mailed.
spec fn keeps_mail(before: State, after: State) -> Bool {
  every key: (Date, Email) {
    match (before.deliveries.row(key), after.deliveries.row(key)) {
      (some(was), some(now)) => now.last == was.last
        and now.in_flight == was.in_flight
        and now.failed_revision == was.failed_revision
      (none, some(now)) =>
        now.last is none and now.in_flight is none and now.failed_revision is none
      (was, none) => was is none
    }
  }
}
