// The stored data, and the rules that every change to it follows.
import time { Date }
import server/saved_state { Tx }
import server/store
import ./access { Role }
import ./breakdown { Email }
import ./day { Day, Letter, Revision }
import ./delivery { Delivery, Mailed }
import ./draft { Draft, DraftNumber, Origin }
import ./outbox { Recipient }
import ./trial { Purpose }

pub type State {
  pub days: store.Table<Date, Day> = store.Table(),
  // There's a row for everyone who has had a call in any revision of the day.
  pub deliveries: store.Table<(Date, Email), Delivery> = store.Table(),
  pub drafts: store.Table<Date, Draft> = store.Table(),
  // This outlasts the date's draft, so that no number is used again.
  pub last_draft_numbers: store.Table<Date, DraftNumber> = store.Table(),
  // The first start sets this. Data from before it was added has none.
  pub purpose: Purpose? = none,
}

pub State is store.Tables

pub const database = saved_state.Database<State>.new()

// Returns the day's latest revision, or 0 if the date has no day.
pub fn State.revision(self, date: Date) -> Int { @days.read(date, day => day.revision) else 0 }

// Returns whether a draft that was begun now would have this origin. The preview's claim
// checks `Draft.has_day_changed` against this, so neither calls the other.
pub fn State.has_day_as(self, date: Date, origin: Origin) -> Bool {
  @days.read(date, day => origin is :day(breakdown) and breakdown == day.breakdown)
    else (origin is :no_day)
}

// Returns what the day's latest revision has to say to this person.
pub fn State.latest_letter(self, date: Date, email: Email) -> Letter {
  @days.read(date, day => day.letter_to(email)) else panic("a day is never removed")
}

pub fn State.delivery(self, date: Date, email: Email) -> Delivery {
  @deliveries.get((date, email)) else panic("a delivery is never removed")
}

pub spec fn State.is_due(self, date: Date, email: Email) -> Bool {
  @days.row(date) is some(day)
    and @deliveries.row((date, email)) is some(delivery)
    and delivery.is_due(day.letter_to(email))
}

// Everyone who has a call has a delivery. A new server starts out so, and `rules` keeps it so.
pub spec fn State.tracks_everyone(self) -> Bool {
  every date: Date {
    if @days.row(date) is some(day) {
      every email, _ in day.calls { @deliveries.row((date, email)) is not none }
    }
  }
}

pub proof fn new_state_tracks_everyone() { claim State {}.tracks_everyone() }

// Nobody has a delivery for a date that has no day, such as one that only has a draft.
pub spec fn State.tracks_only_days(self) -> Bool {
  every key: (Date, Email) {
    if @deliveries.row(key) is not none { @days.row(key.0) is not none }
  }
}

pub proof fn new_state_tracks_only_days() { claim State {}.tracks_only_days() }

pub State is saved_state.Stored {
  keeps_members = true
  keeps_jobs = true

  fn rules(before: State, after: State, edit tx: Tx) {
    // A new table won't compile until it's listed here.
    State { days, deliveries, drafts, last_draft_numbers, purpose } = after

    settled = purpose == before.purpose or before.purpose is none and before.days.size() == 0
    kept_settled = tx.keeps_rule("data only gets its purpose once, before any day", settled)
    proved require kept_settled

    revisions_count_up = days.all_changes(before.days, (_, old_day, new_day) => {
      new_day is some(day) and day.revision - 1 == (old_day?.revision else 0)
    })

    kept_revisions_count_up =
      tx.keeps_rule("a day is only changed by its next revision", revisions_count_up)
    proved require kept_revisions_count_up

    by_director =
      days.all_changes(before.days, (_, _, _) => tx.role >= Role.assistant_director.level)
    kept_by_director = tx.keeps_rule("only an assistant director changes a day", by_director)
    proved require kept_by_director

    drafted_by_director =
      drafts.all_changes(before.drafts, (_, _, _) => tx.role >= Role.assistant_director.level)
    kept_drafted_by_director =
      tx.keeps_rule("only an assistant director changes a draft", drafted_by_director)
    proved require kept_drafted_by_director

    // So a number that was previewed can never come to stand for another breakdown.
    numbers_count_up = last_draft_numbers.all_changes(before.last_draft_numbers, (_, was, now) => {
      now is some(number) and number - 1 == (was else 0)
    })

    numbered = numbers_count_up and drafts.all_changes(before.drafts, (date, _, new_draft) => {
      number = new_draft?.number else return true
      last_draft_numbers.get(date) == number and before.last_draft_numbers.get(date) != number
    })

    kept_numbered = tx.keeps_rule("a draft is only saved under its date's next number", numbered)
    proved require kept_numbered

    // So saving a draft leaves its day alone, and revising a day in any other way leaves its draft.
    only_published = drafts.all_changes(before.drafts, (date, old_draft, new_draft) => {
      if after.revision(date) == before.revision(date) { return true }
      Day { breakdown, calls, .. } = old_draft?.day else return false
      new_draft is none
        and days.read(date, day => day.breakdown == breakdown and day.calls == calls) == true
    })

    kept_only_published =
      tx.keeps_rule("a draft only changes with its day by being published", only_published)
    proved require kept_only_published

    // Otherwise saving a draft again could hide a colleague's save from the preview.
    origin_stays = drafts.all_changes(before.drafts, (date, old_draft, new_draft) => {
      origin = new_draft?.origin else return true
      if old_draft is some(earlier) {
        origin == earlier.origin
      } else {
        before.has_day_as(date, origin)
      }
    })

    kept_origin_stays = tx.keeps_rule("a draft remembers the day as it was at first", origin_stays)
    proved require kept_origin_stays

    remembered = deliveries.all_changes(before.deliveries, (_, old_row, new_row) => {
      new_row is some(row)
        and (old_row?.last is not some(was)
          or row.last is some(now) and (now == was or now.letter.revision > was.letter.revision))
    })

    kept_remembered =
      tx.keeps_rule("a person's last mail is only replaced by a later revision's", remembered)
    proved require kept_remembered

    // Any other change to this would send mail that nobody asked for, or drop mail that's due.
    asked = deliveries.all_changes(before.deliveries, ((date, _), old_row, new_row) => {
      if new_row?.forgotten_before == old_row?.forgotten_before { return true }
      revision = days.read(date, day => day.revision)
      tx.role >= Role.admin.level
        and revision != before.days.read(date, day => day.revision)
        and new_row?.forgotten_before == revision
    })

    kept_asked = tx.keeps_rule("mail is only forgotten by an admin's new revision", asked)
    proved require kept_asked

    // The next three rules follow a mail from start to end. Together with the claims on Delivery,
    // they leave only one way to use a revision twice, which is to take back a declined mail.
    owed = deliveries.all_changes(before.deliveries, ((date, email), old_row, new_row) => {
      letter = new_row?.in_flight else return true
      if old_row?.in_flight is some(earlier) { return letter == earlier }
      is_news(letter, old_row?.last, old_row?.forgotten_before)
        and days.read(date, day => is_latest(letter, day, email)) == true
    })

    kept_owed = tx.keeps_rule("a mail starts only with news of the person's latest call", owed)
    proved require kept_owed

    landed = deliveries.all_changes(before.deliveries, (_, old_row, new_row) => {
      was = old_row else return true
      letter = was.in_flight else return true
      new_row is some(row)
        and (row.in_flight == letter
          or row.last?.letter == letter
          or row.times_declined > was.times_declined)
    })

    kept_landed = tx.keeps_rule("a mail in flight is only forgotten if it's declined", landed)
    proved require kept_landed

    sent = deliveries.all_changes(before.deliveries, (_, old_row, new_row) => {
      new_row?.last is not some(last) or old_row?.last == last or old_row?.in_flight == last.letter
    })

    kept_sent = tx.keeps_rule("a mail is only recorded as sent if it was in flight", sent)
    proved require kept_sent

    // The sheet and the mail both go by the deliveries, so someone without one would be missed.
    all_tracked = days.all_changes(before.days, (date, _, new_day) => {
      new_day is not some(day) or day.calls.all((email, _) => deliveries.has((date, email)))
    })

    kept_all_tracked = tx.keeps_rule("everyone who has a call has a delivery", all_tracked)
    proved require kept_all_tracked
    if not tx.skips_proof {
      proved require if before.tracks_everyone() { after.tracks_everyone() }
      proved require if before.tracks_only_days() { after.tracks_only_days() }
    }

    // Without a job the mail would never go, and one of two jobs could take back the other's mail.
    changed_are_queued =
      deliveries.all_changes(before.deliveries, (key, _, _) => { after.has_needed_job(tx, key) })

    revised_are_queued = days.all_changes(before.days, (date, _, _) => {
      deliveries.all().under(date).keys().all(key => after.has_needed_job(tx, key))
    })

    all_queued = changed_are_queued and revised_are_queued
    tx.guard_rule("whoever is waiting for a mail has exactly one job", all_queued)

    // This bounds the work of a revision, which looks at each of the day's deliveries.
    within_limit =
      days.all_changes(before.days, (date, _, _) => deliveries.count_under(date) <= 5_000)
    tx.guard_rule(
      "a day has at most 5,000 recipients",
      within_limit,
      message: "A day's revisions can call at most 5,000 different addresses.",
    )
  }
}

fn State.has_needed_job(self, tx: Tx, key: (Date, Email)) -> Bool {
  (date, email) = key
  match outbox.count_jobs(tx, Recipient { date, email }) {
    0 => {
      delivery = @deliveries.get(key) else return true
      delivery.status(@latest_letter(date, email)) is not :waiting | :sending
    }
    1 => true
    else => false
  }
}

// These two don't call `Delivery.is_due` or `Day.letter_to`, or a slip there would be in both.
fn is_news(letter: Letter, last: Mailed?, forgotten_before: Revision?) -> Bool {
  if (last?.letter.revision else 0) < (forgotten_before else 0) { return true }
  match last {
    some(mailed) => mailed.letter.call != letter.call or not mailed.is_confirmed
    none => letter.call is not none
  }
}

fn is_latest(letter: Letter, day: Day, email: Email) -> Bool {
  letter.revision == day.revision and letter.call == day.calls.get(email)
}
