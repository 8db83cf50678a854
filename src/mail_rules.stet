// The rules on every change to the record of people's mail. `State.rules` runs them.
import server/saved_state { Tx }
import ./access { Role }
import ./breakdown { Email }
import ./day { Day, Letter, Revision }
import ./delivery { Mailed }
import ./state { State }

pub fn last_mail_only_gets_newer(before: State, after: State, edit tx: Tx) {
  holds = after.deliveries.all_changes(before.deliveries, (_, old_row, new_row) => {
    new_row is some(row)
      and (old_row?.last is not some(was)
        or row.last is some(now) and (now == was or now.letter.revision > was.letter.revision))
  })

  kept = tx.keeps_rule("a person's last mail is only replaced by a later revision's", holds)
  proved require kept
}

// Any other change to `forgotten_before` would send mail that nobody asked for, or drop mail that's
// due.
pub fn only_admins_forget_mail(before: State, after: State, edit tx: Tx) {
  holds = after.deliveries.all_changes(before.deliveries, ((date, _), old_row, new_row) => {
    if new_row?.forgotten_before == old_row?.forgotten_before { return true }
    revision = after.days.read(date, day => day.revision)
    tx.role >= Role.admin.level
      and revision != before.days.read(date, day => day.revision)
      and new_row?.forgotten_before == revision
  })

  kept = tx.keeps_rule("mail is only forgotten by an admin's new revision", holds)
  proved require kept
}

// The next three rules follow a mail from start to end. Together with the claims on Delivery, they
// leave only one way to use a revision twice, which is to take back a declined mail.
pub fn only_news_goes_in_flight(before: State, after: State, edit tx: Tx) {
  holds = after.deliveries.all_changes(before.deliveries, ((date, email), old_row, new_row) => {
    letter = new_row?.in_flight else return true
    if old_row?.in_flight is some(earlier) { return letter == earlier }
    is_news(letter, old_row?.last, old_row?.forgotten_before)
      and after.days.read(date, day => is_latest(letter, day, email)) == true
  })

  kept = tx.keeps_rule("a mail starts only with news of the person's latest call", holds)
  proved require kept
}

pub fn mail_in_flight_stays_on_record(before: State, after: State, edit tx: Tx) {
  holds = after.deliveries.all_changes(before.deliveries, (_, old_row, new_row) => {
    was = old_row else return true
    letter = was.in_flight else return true
    new_row is some(row)
      and (row.in_flight == letter
        or row.last?.letter == letter
        or row.times_declined > was.times_declined)
  })

  kept = tx.keeps_rule("a mail in flight is only forgotten if it's declined", holds)
  proved require kept
}

pub fn sent_mail_was_in_flight(before: State, after: State, edit tx: Tx) {
  holds = after.deliveries.all_changes(before.deliveries, (_, old_row, new_row) => {
    new_row?.last is not some(last) or old_row?.last == last or old_row?.in_flight == last.letter
  })

  kept = tx.keeps_rule("a mail is only recorded as sent if it was in flight", holds)
  proved require kept
}

// The sheet and the mail both go by the deliveries, so someone without one would be missed.
pub fn everyone_called_has_a_delivery(before: State, after: State, edit tx: Tx) {
  holds = after.days.all_changes(before.days, (date, _, new_day) => {
    new_day is not some(day) or day.calls.all((email, _) => after.deliveries.has((date, email)))
  })

  kept = tx.keeps_rule("everyone who has a call has a delivery", holds)
  proved require kept
}

// These two don't call `Delivery.is_due` or `Day.letter_to`, or a slip there would be in both.
fn is_news(letter: Letter, last: Mailed?, forgotten_before: Revision?) -> Bool {
  if (last?.letter.revision else 0) < (forgotten_before else 0) { return true }
  match last {
    some(mailed) => mailed.letter.call != letter.call or not mailed.is_confirmed
    none => letter.call is not none
  }
}

fn is_latest(letter: Letter, day: Day, email: Email) -> Bool {
  letter.revision == day.revision and letter.call == day.calls.get(email)
}
