// Keeps data that's for trying the server out apart from data that's for real. A mail that's only
// printed is recorded as accepted, so it would otherwise stand in for a real one.
import settings
import server/rules
import server/saved_state
import ./state { State, database }

pub type Purpose = trial | real

pub fn Purpose.from_settings() -> Purpose {
  if settings.text("SMTP") == "log" { :trial } else { :real }
}

// Gives new data this purpose. Fails if the data has the other one.
pub fn settle(wanted: Purpose) {
  claim if succeeds {
    last saved_state.Database<State>.state(_) returned saved
      and (saved.purpose is none or saved.purpose == wanted)
  }

  // Only new data is written to, since a full disk mustn't stop any other start.
  if is_new() {
    database.change(rules.no_caller(), (state, _) => {
      if is_blank(state) { state.purpose = wanted }
    })
  }

  found = database.state().purpose else return
  if found == wanted { return }
  fail settings.invalid("SMTP", match wanted {
    :trial => "it's log, but DATA was first started with a real relay. Try it out with another DATA"
    :real =>
      "it's a real relay, but DATA was first started with log. Use another DATA for real mail"
  })
}

// Data that's in use and has no purpose is from an older release. Nothing says whether its mail was
// real, so it never gets one.
fn is_new() -> Bool {
  is_blank(database.state()) and database.members().list(limit: 1).items.is_empty()
}

fn is_blank(state: State) -> Bool { state.purpose is none and state.days.size() == 0 }
