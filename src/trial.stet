// Keeps data that's for trying the server out apart from data that's for real. A mail that's only
// printed is recorded as accepted, so it would otherwise stand in for a real one.
import settings
import server/rules
import ./state { State, database }

pub type Purpose = trial | real

pub fn Purpose.from_settings() -> Purpose {
  if settings.text("SMTP") == "log" { :trial } else { :real }
}

// Gives new data this purpose. Fails if the data has the other one.
pub fn settle(wanted: Purpose) {
  claim if succeeds { admits(wanted: wanted) returned true }

  is_admitted = database.change(rules.no_caller(), (state, tx) => {
    admits(edit state, wanted, has_accounts: not tx.members.list(limit: 1).items.is_empty())
  })

  if is_admitted { return }
  fail settings.invalid("SMTP", match wanted {
    :trial => "it's log, but DATA was first started with a real relay. Try it out with another DATA"
    :real =>
      "it's a real relay, but DATA was first started with log. Use another DATA for real mail"
  })
}

// Data that's in use and has no purpose is from an older release. Nothing says whether its mail was
// real, so it never gets one.
fn admits(edit state: State, wanted: Purpose, has_accounts: Bool) -> Bool {
  claim result == (old state.purpose is none or old state.purpose == wanted)
  claim if result and not has_accounts and state.days.size() == 0 { state.purpose == wanted }

  is_new = state.purpose is none and not has_accounts and state.days.size() == 0
  if is_new { state.purpose = wanted }
  (state.purpose else wanted) == wanted
}
