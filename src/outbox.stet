// The queue of mail. A person has at most one job for a day, so their mails go one at a time and in
// order. A job doesn't say what to send, since that's whatever is due when it runs.
import json { Json }
import time { Date }
import server/jobs
import server/saved_state { Tx }
import ./breakdown { Email }
import ./day { Day }
import ./delivery { Delivery }
import ./state { State }

pub data Recipient { date: Date, email: Email }
pub Recipient is Json { is_saved = true }

pub data Outbox {}

pub Outbox is jobs.Queue {
  name = "call_mails"
  Value = Recipient
}

// Saves a day's next revision, and queues mail for everyone whom it affects.
pub fn publish(edit state: State, edit tx: Tx, date: Date, take day: Day) {
  for person in day.breakdown.people {
    key = (date, person.email)
    is_known = state.deliveries.update(key, delivery => delivery.rename(person.name))
    if not is_known and day.calls.has(person.email) {
      state.deliveries.insert(key, Delivery(person.name))
    }
  }

  state.days.put(date, day)

  // This includes those who were in an earlier revision and aren't in this one.
  for (_, email) in state.deliveries.all().under(date).keys() {
    queue_if_due(state, edit tx, Recipient { date, email })
  }
}

// If the person already has a job, this has to be called again when that job ends.
pub fn queue_if_due(state: State, edit tx: Tx, to: Recipient) {
  owner = "{to.date} {to.email}"
  is_due = state.delivery(to.date, to.email).is_due(state.latest_letter(to.date, to.email))
  if is_due and Outbox {}.count_for(tx, owner) == 0 { Outbox {}.add(edit tx, owner, to) }
}
