// The rules on the queue of mail, and on how much a revision adds to it. `State.rules` runs them.
import time { Date }
import server/saved_state { Tx }
import ./breakdown { Email }
import ./outbox { Recipient }
import ./state { State }

// Without a job the mail would never go, and one of two jobs could take back the other's mail.
pub fn waiting_mail_has_one_job(before: State, after: State, edit tx: Tx) {
  changed_are_queued =
    after.deliveries.all_changes(before.deliveries, (key, _, _) => has_needed_job(after, tx, key))

  revised_are_queued = after.days.all_changes(before.days, (date, _, _) => {
    after.deliveries.all().under(date).keys().all(key => has_needed_job(after, tx, key))
  })

  holds = changed_are_queued and revised_are_queued
  tx.guard_rule("whoever is waiting for a mail has exactly one job", holds)
}

fn has_needed_job(state: State, tx: Tx, key: (Date, Email)) -> Bool {
  (date, email) = key
  match outbox.count_jobs(tx, Recipient { date, email }) {
    0 => {
      delivery = state.deliveries.get(key) else return true
      delivery.status(state.latest_letter(date, email)) is not :waiting | :sending
    }
    1 => true
    else => false
  }
}

// This bounds the work of a revision, which looks at each of the day's deliveries.
pub fn recipients_are_within_the_limit(before: State, after: State, edit tx: Tx) {
  holds =
    after.days.all_changes(before.days, (date, _, _) => after.deliveries.count_under(date) <= 5_000)
  tx.guard_rule(
    "a day has at most 5,000 recipients",
    holds,
    message: "A day's revisions can call at most 5,000 different addresses.",
  )
}
