// The words of a person's mail.
import time { Date }
import zone
import ./day { Letter }
import ./delivery { Delivery }
import ./local_time { LocalTime }
import ./times { Times }

pub data Message { subject: Text, text: Text }

// The call's own date is always spelled out, since on a night shoot it may not be the shoot's.
pub fn compose(date: Date, to: Delivery, letter: Letter, times: Times?) -> Message {
  shoot = zone.format("%a %-d %b %Y", date.start_of_day())
  prefix = if to.is_corrected_by(letter) { "CORRECTION: " } else { "" }
  (headline, details) = match letter.call {
    some(call) => (
      "call at {call.time.format("%H:%M on %a %-d %b")}",
      time_line("Call time", call.time)
        + time_line("Makeup", times?.makeup)
        + time_line("Wardrobe", times?.wardrobe)
        + time_line("On set", times?.on_set)
        + "Location: {call.location}\nScenes: {call.scenes.join(", ")}",
    )
    // This is also what an old address gets when a person's address is changed.
    none => (
      "no call",
      """
        You're no longer called for this day.
        If this revision gives you a call at another email address, that call stands.
        """,
    )
  }

  Message {
    subject: "{prefix}Shoot of {shoot}, revision {letter.revision}: {headline}",
    text: """
      {to.name},

      {details}

      This is revision {letter.revision} of the call sheet for {shoot}.
      It replaces any earlier mail about that day.

      """,
  }
}

// There's no line for a time that the person doesn't have.
fn time_line(label: Str, when: LocalTime?) -> Text {
  shown = when?.format("%A %-d %B %Y, %H:%M (UTC%:z)") else return ""
  "{label}: {shown}\n"
}
