// The rule on every change to the data's purpose. `State.rules` runs it.
import server/saved_state { Tx }
import ./state { State }

pub fn purpose_is_set_once(before: State, after: State, edit tx: Tx) {
  holds = after.purpose == before.purpose or before.purpose is none and before.days.size() == 0
  kept = tx.keeps_rule("data only gets its purpose once, before any day", holds)
  proved require kept
}
