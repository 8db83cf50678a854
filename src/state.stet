// The stored data, and the list of rules that every change to it follows.
import time { Date }
import server/saved_state { Tx }
import server/store
import ./breakdown { Email }
import ./day { Day, Letter }
import ./day_rules
import ./delivery { Delivery }
import ./draft { Draft, DraftNumber, Origin }
import ./draft_rules
import ./mail_rules
import ./queue_rules
import ./trial { Purpose }
import ./trial_rules

pub type State {
  pub days: store.Table<Date, Day> = store.Table(),
  // There's a row for everyone who has had a call in any revision of the day.
  pub deliveries: store.Table<(Date, Email), Delivery> = store.Table(),
  pub drafts: store.Table<Date, Draft> = store.Table(),
  // This outlasts the date's draft, so that no number is used again.
  pub last_draft_numbers: store.Table<Date, DraftNumber> = store.Table(),
  // The first start sets this. Data from before it was added has none.
  pub purpose: Purpose? = none,
}

pub State is store.Tables

pub const database = saved_state.Database<State>.new()

// Returns the day's latest revision, or 0 if the date has no day.
pub fn State.revision(self, date: Date) -> Int { @days.read(date, day => day.revision) else 0 }

// Returns whether a draft that was begun now would have this origin. The preview's claim
// checks `Draft.has_day_changed` against this, so neither calls the other.
pub fn State.has_day_as(self, date: Date, origin: Origin) -> Bool {
  @days.read(date, day => origin is :day(breakdown) and breakdown == day.breakdown)
    else (origin is :no_day)
}

// Returns what the day's latest revision has to say to this person.
pub fn State.latest_letter(self, date: Date, email: Email) -> Letter {
  @days.read(date, day => day.letter_to(email)) else panic("a day is never removed")
}

pub fn State.delivery(self, date: Date, email: Email) -> Delivery {
  @deliveries.get((date, email)) else panic("a delivery is never removed")
}

pub spec fn State.is_due(self, date: Date, email: Email) -> Bool {
  @days.row(date) is some(day)
    and @deliveries.row((date, email)) is some(delivery)
    and delivery.is_due(day.letter_to(email))
}

// Everyone who has a call has a delivery. A new server starts out so, and `rules` keeps it so.
pub spec fn State.tracks_everyone(self) -> Bool {
  every date: Date {
    if @days.row(date) is some(day) {
      every email, _ in day.calls { @deliveries.row((date, email)) is not none }
    }
  }
}

pub proof fn new_state_tracks_everyone() { claim State {}.tracks_everyone() }

// Nobody has a delivery for a date that has no day, such as one that only has a draft.
pub spec fn State.tracks_only_days(self) -> Bool {
  every key: (Date, Email) {
    if @deliveries.row(key) is not none { @days.row(key.0) is not none }
  }
}

pub proof fn new_state_tracks_only_days() { claim State {}.tracks_only_days() }

pub State is saved_state.Stored {
  keeps_members = true
  keeps_jobs = true

  // Every change runs these, and each that uses `keeps_rule` is proved for every route and job.
  fn rules(before: State, after: State, edit tx: Tx) {
    // A new table won't compile until it's listed here, as a reminder to give it rules.
    State { days: _, deliveries: _, drafts: _, last_draft_numbers: _, purpose: _ } = after

    trial_rules.purpose_is_set_once(before, after, edit tx)

    day_rules.revisions_count_up(before, after, edit tx)
    day_rules.only_directors_change_days(before, after, edit tx)

    draft_rules.only_directors_change_drafts(before, after, edit tx)
    draft_rules.each_save_takes_the_next_number(before, after, edit tx)
    draft_rules.only_publishing_changes_draft_and_day(before, after, edit tx)
    draft_rules.drafts_keep_their_origin(before, after, edit tx)

    mail_rules.last_mail_only_gets_newer(before, after, edit tx)
    mail_rules.only_admins_forget_mail(before, after, edit tx)
    mail_rules.only_news_goes_in_flight(before, after, edit tx)
    mail_rules.mail_in_flight_stays_on_record(before, after, edit tx)
    mail_rules.sent_mail_was_in_flight(before, after, edit tx)
    mail_rules.everyone_called_has_a_delivery(before, after, edit tx)

    queue_rules.waiting_mail_has_one_job(before, after, edit tx)
    queue_rules.recipients_are_within_the_limit(before, after, edit tx)

    // The rules' proofs only pass on to the routes because this function has a `proved require` of
    // its own.
    if not tx.skips_proof {
      proved require if before.tracks_everyone() { after.tracks_everyone() }
      proved require if before.tracks_only_days() { after.tracks_only_days() }
    }
  }
}
