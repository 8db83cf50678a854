// The rules on every change to a day. `State.rules` runs them.
import server/saved_state { Tx }
import ./access { Role }
import ./state { State }

pub fn revisions_count_up(before: State, after: State, edit tx: Tx) {
  holds = after.days.all_changes(before.days, (_, old_day, new_day) => {
    new_day is some(day) and day.revision - 1 == (old_day?.revision else 0)
  })

  kept = tx.keeps_rule("a day is only changed by its next revision", holds)
  proved require kept
}

pub fn only_directors_change_days(before: State, after: State, edit tx: Tx) {
  holds = after.days.all_changes(before.days, (_, _, _) => tx.role >= Role.assistant_director.level)
  kept = tx.keeps_rule("only an assistant director changes a day", holds)
  proved require kept
}
