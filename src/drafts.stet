// The changes to a date's draft.
import error
import time { Date }
import server/saved_state { Tx }
import ./access { Role }
import ./breakdown { Email }
import ./day { Day }
import ./draft { Draft, DraftNumber, Origin }
import ./preview
import ./revisions
import ./state { State }

// Saves or replaces the date's draft, and returns its number.
pub fn save(edit state: State, tx: Tx, date: Date, take day: Day) -> DraftNumber {
  claim identical(state.days, old state.days) and identical(state.deliveries, old state.deliveries)
  claim if succeeds {
    state.drafts.row(date) is some(saved) and saved.number == result and identical(saved.day, day)
  }

  check_role(tx)
  number = (state.last_draft_numbers.get(date) else 0) + 1
  origin = state.drafts.read(date, draft => copy draft.origin)
    else state.days.read(date, latest => Origin.day(latest.breakdown))
    else :no_day
  state.last_draft_numbers.put(date, number)
  state.drafts.put(date, Draft { number, day, origin })
  number
}

pub fn discard(edit state: State, tx: Tx, date: Date) {
  claim identical(state.days, old state.days) and identical(state.deliveries, old state.deliveries)

  check_role(tx)
  if not state.drafts.has(date) { fail error.not_found() }
  state.drafts.remove(date)
}

// Saves the draft as the day, if it and the day's revision are still the ones that were previewed.
pub fn publish(edit state: State, edit tx: Tx, date: Date, number: Int, revision: Int) {
  claim if succeeds {
    (old state).drafts.row(date) is some(previewed)
      and previewed.number == number
      and ((old state).days.row(date)?.revision else 0) == revision
      and state.days.row(date)?.breakdown == previewed.day.breakdown
      and state.drafts.row(date) is none
  }

  // The preview's word is kept.
  claim if succeeds {
    every email: Email {
      match preview.mail_to(old state, date, email) {
        :yes => state.is_due(date, email)
          and state.days.row(date)?.calls.get(email)
            == preview.proposed_call(old state, date, email)
        :no => not state.is_due(date, email)
        :maybe => true
      }
    }
  }

  draft = error.found(state.drafts.get(date))
  if draft.number != number {
    fail error.new(412, "the draft has changed since that preview", code: "stale_draft")
  }

  if state.revision(date) != revision {
    fail error.new(412, "the day has changed since that preview", code: "stale_revision")
  }

  discard(edit state, tx, date)
  revisions.add_if_changed(edit state, edit tx, date, draft.day)
}

// The routes have checked this too, but a proof only sees the role that the change has.
fn check_role(tx: Tx) {
  if tx.role < Role.assistant_director.level { fail error.forbidden() }
}
