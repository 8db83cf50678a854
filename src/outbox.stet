// The queue of mail. A person has at most one job for a day, so their mails go one at a time and in
// order. A job doesn't say what to send, since that's whatever is due when it runs.
import error
import json { Json }
import time { Date }
import server/jobs
import server/saved_state { Tx }
import ./access { Role }
import ./breakdown { Email }
import ./day { Day, Revision, next_revision }
import ./delivery { Delivery }
import ./state { State }

pub data Recipient { date: Date, email: Email }
pub Recipient is Json { is_saved = true }

// The name that the person's job for the day is kept under.
fn Recipient.owner(self) -> Text { "{@date} {@email}" }

pub data Outbox {}

pub Outbox is jobs.Queue {
  name = "call_mails"
  Value = Recipient
}

// Saves a day's next revision, and queues mail for everyone whom it affects.
pub fn publish(edit state: State, edit tx: Tx, date: Date, take day: Day) {
  claim if succeeds {
    state.days.row(date) is some(saved) and identical(saved, day)
  }

  claim if succeeds {
    every email: Email {
      if state.is_due(date, email) { has_been_queued(Recipient { date, email }) }
    }
  }

  // The routes have checked this too, but a proof only sees the role that the change has.
  if tx.role < Role.assistant_director.level { fail error.forbidden() }

  add_deliveries(edit state, date, day)
  state.days.put(date, day)

  // This includes those who were in an earlier revision and aren't in this one.
  for (_, email) in state.deliveries.all().under(date).keys() {
    queue_if_due(state, edit tx, Recipient { date, email })
  }
}

// Publishes `edited` as the next revision, unless the day already has that breakdown.
pub fn publish_if_changed(edit state: State, edit tx: Tx, date: Date, take edited: Day) {
  revision = next_revision(state.days.get(date), edited) else return
  publish(edit state, edit tx, date, edited.as_revision(revision, tx.now))
}

// Like `publish`, but no earlier mail counts, so everyone who was ever called that day is mailed.
// That includes those with no mail on record, since a restore may have lost it.
pub fn publish_to_everyone(edit state: State, edit tx: Tx, date: Date, take day: Day) {
  claim if succeeds { publish(date: date) returned _ }
  claim if succeeds {
    every email: Email {
      if (old state).deliveries.row((date, email)) is not none {
        forgotten_before(state, (date, email)) == day.revision
      }
    }
  }

  claim if succeeds {
    state.days.row(date) is some(saved) and identical(saved, day)
  }

  if tx.role < Role.admin.level { fail error.forbidden() }

  forget_mail(edit state, date, day.revision)
  publish(edit state, edit tx, date, day)
}

fn forget_mail(edit state: State, date: Date, revision: Revision) {
  claim identical(state.days, old state.days)
  claim keeps_mail(old state, state)

  // This goes for all of the day's deliveries, and for no other day's.
  claim every key: (Date, Email) {
    forgotten_before(state, key)
      == if key.0 == date and (old state).deliveries.row(key) is not none {
        some(revision)
      } else {
        forgotten_before(old state, key)
      }
  }

  keys = state.deliveries.all().under(date).keys()
  for done, key in keys {
    invariant keeps_mail(old state, state)
    invariant every any_key: (Date, Email) {
      forgotten_before(state, any_key)
        == if keys[..done].has(any_key) {
          some(revision)
        } else {
          forgotten_before(old state, any_key)
        }
    }

    _ = state.deliveries.update(key, delivery => delivery.forget_before(revision))
  }
}

spec fn forgotten_before(state: State, key: (Date, Email)) -> Revision? {
  state.deliveries.row(key)?.forgotten_before
}

// Gives a delivery to everyone who is called for the first time, and updates the others' names.
fn add_deliveries(edit state: State, date: Date, day: Day) {
  claim identical(state.days, old state.days)
  claim every email, _ in day.calls { state.deliveries.row((date, email)) is not none }
  claim keeps_mail(old state, state)
  claim keeps_other_days(old state, state, date)
  claim every key: (Date, Email) {
    forgotten_before(state, key) == forgotten_before(old state, key)
  }

  for done, person in day.breakdown.people {
    invariant keeps_mail(old state, state)
    invariant keeps_other_days(old state, state, date)
    invariant every any_key: (Date, Email) {
      forgotten_before(state, any_key) == forgotten_before(old state, any_key)
    }

    invariant every earlier in day.breakdown.people[..done] {
      if day.calls.has(earlier.email) { state.deliveries.row((date, earlier.email)) is not none }
    }

    key = (date, person.email)
    is_known = state.deliveries.update(key, delivery => delivery.rename(person.name))
    if not is_known and day.calls.has(person.email) {
      state.deliveries.insert(key, Delivery(person.name))
    }
  }
}

spec fn keeps_other_days(before: State, after: State, date: Date) -> Bool {
  every key: (Date, Email) {
    if key.0 != date { after.deliveries.row(key) == before.deliveries.row(key) }
  }
}

// No delivery is removed, and nothing changes in what anyone has been mailed.
spec fn keeps_mail(before: State, after: State) -> Bool {
  every key: (Date, Email) {
    match (before.deliveries.row(key), after.deliveries.row(key)) {
      (some(was), some(now)) => now.last == was.last
        and now.in_flight == was.in_flight
        and now.failed_revision == was.failed_revision
      (none, some(now)) =>
        now.last is none and now.in_flight is none and now.failed_revision is none
      (was, none) => was is none
    }
  }
}

// If the person already has a job, this has to be called again when that job ends.
pub fn queue_if_due(state: State, edit tx: Tx, to: Recipient) {
  claim if state.is_due(to.date, to.email) { has_been_queued(to) }

  is_due = state.delivery(to.date, to.email).is_due(state.latest_letter(to.date, to.email))
  if is_due and count_jobs(tx, to) == 0 { add_job(edit tx, to) }
}

// A proof can't see into the queue, so this says that a job was added for the person, or that the
// queue had one. `State.rules` checks the queue itself.
pub spec fn has_been_queued(to: Recipient) -> Bool {
  add_job(to: to) returned _ or any count_jobs(_, who) returned count { who == to and count != 0 }
}

pub fn count_jobs(tx: Tx, to: Recipient) -> Int { Outbox {}.count_for(tx, to.owner()) }

fn add_job(edit tx: Tx, to: Recipient) { Outbox {}.add(edit tx, to.owner(), to) }
