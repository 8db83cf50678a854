// The rules on every change to a draft. `State.rules` runs them.
import server/saved_state { Tx }
import ./access { Role }
import ./day { Day }
import ./state { State }

pub fn only_directors_change_drafts(before: State, after: State, edit tx: Tx) {
  holds =
    after.drafts.all_changes(before.drafts, (_, _, _) => tx.role >= Role.assistant_director.level)
  kept = tx.keeps_rule("only an assistant director changes a draft", holds)
  proved require kept
}

// So a number that was previewed can never come to stand for another breakdown.
pub fn each_save_takes_the_next_number(before: State, after: State, edit tx: Tx) {
  counts_up = after.last_draft_numbers.all_changes(before.last_draft_numbers, (_, was, now) => {
    now is some(number) and number - 1 == (was else 0)
  })

  holds = counts_up and after.drafts.all_changes(before.drafts, (date, _, new_draft) => {
    number = new_draft?.number else return true
    after.last_draft_numbers.get(date) == number and before.last_draft_numbers.get(date) != number
  })

  kept = tx.keeps_rule("a draft is only saved under its date's next number", holds)
  proved require kept
}

// So saving a draft leaves its day alone, and revising a day in any other way leaves its draft.
pub fn only_publishing_changes_draft_and_day(before: State, after: State, edit tx: Tx) {
  holds = after.drafts.all_changes(before.drafts, (date, old_draft, new_draft) => {
    if after.revision(date) == before.revision(date) { return true }
    Day { breakdown, calls, .. } = old_draft?.day else return false
    new_draft is none
      and after.days.read(date, day => day.breakdown == breakdown and day.calls == calls) == true
  })

  kept = tx.keeps_rule("a draft only changes with its day by being published", holds)
  proved require kept
}

// Otherwise saving a draft again could hide a colleague's save from the preview.
pub fn drafts_keep_their_origin(before: State, after: State, edit tx: Tx) {
  holds = after.drafts.all_changes(before.drafts, (date, old_draft, new_draft) => {
    origin = new_draft?.origin else return true
    if old_draft is some(earlier) {
      origin == earlier.origin
    } else {
      before.has_day_as(date, origin)
    }
  })

  kept = tx.keeps_rule("a draft remembers the day as it was at first", holds)
  proved require kept
}
