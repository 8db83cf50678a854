// The stored data, and the rules that every change to it follows.
import time { Date }
import server/saved_state { Tx }
import server/store
import ./access { Role }
import ./day { Day }

pub type State { pub days: store.Table<Date, Day> = store.Table() }
pub State is store.Tables

pub const database = saved_state.Database<State>.new()

pub State is saved_state.Stored {
  keeps_members = true

  fn rules(before: State, after: State, edit tx: Tx) {
    // A new table won't compile until it's listed here.
    State { days } = after

    revisions_count_up = days.all_changes(before.days, (_, old_day, new_day) => {
      new_day is some(day) and day.revision - 1 == (old_day?.revision else 0)
    })

    tx.guard_rule("a day is only changed by its next revision", revisions_count_up)

    by_director =
      days.all_changes(before.days, (_, _, _) => tx.role >= Role.assistant_director.level)
    tx.guard_rule("only an assistant director changes a day", by_director)
  }
}
