// The queue of mail. A person has at most one job for a day, so their mails go one at a time and in
// order. A job doesn't say what to send, since that's whatever is due when it runs.
import json { Json }
import time { Date }
import server/jobs
import server/saved_state { Tx }
import ./breakdown { Email }
import ./state { State }

pub data Recipient { date: Date, email: Email }
pub Recipient is Json { is_saved = true }

// The name that the person's job for the day is kept under.
fn Recipient.owner(self) -> Text { "{@date} {@email}" }

pub data Outbox {}

pub Outbox is jobs.Queue {
  name = "call_mails"
  Value = Recipient
}

// If the person already has a job, this has to be called again when that job ends.
pub fn queue_if_due(state: State, edit tx: Tx, to: Recipient) {
  claim if state.is_due(to.date, to.email) { has_been_queued(to) }

  is_due = state.delivery(to.date, to.email).is_due(state.latest_letter(to.date, to.email))
  if is_due and count_jobs(tx, to) == 0 { add_job(edit tx, to) }
}

// A proof can't see into the queue, so this says that a job was added for the person, or that the
// queue had one. `State.rules` checks the queue itself.
pub spec fn has_been_queued(to: Recipient) -> Bool {
  add_job(to: to) returned _ or any count_jobs(_, who) returned count { who == to and count != 0 }
}

pub fn count_jobs(tx: Tx, to: Recipient) -> Int { Outbox {}.count_for(tx, to.owner()) }

fn add_job(edit tx: Tx, to: Recipient) { Outbox {}.add(edit tx, to.owner(), to) }
