// What publishing a draft would change, and whom it would mail.
import error
import json { Json }
import time { Date }
import ./breakdown { Email }
import ./call { Call }
import ./day { Day, Letter, Revision, next_revision }
import ./delivery { Delivery }
import ./sheet
import ./state { State }

pub type Mail = yes | no | maybe

pub data ShownCall { time: Text, location: Text, scenes: List<Text> }
pub data Entry { email: Email, name: Text, current: ShownCall?, proposed: ShownCall?, mail: Mail }
pub data Preview { date: Date, draft: Int, revision: Int, day_changed: Bool, people: List<Entry> }

pub Entry is Json { writes_null = true }
pub Preview is Json

pub spec fn proposed_call(state: State, date: Date, email: Email) -> Call? {
  state.drafts.row(date)?.day.calls.get(email)
}

// What the preview says of anyone's mail. `drafts.publish` claims that it comes true.
pub spec fn mail_to(state: State, date: Date, email: Email) -> Mail {
  draft = state.drafts.row(date) else return :no
  latest = state.days.row(date)
  forecast(
    state.deliveries.row((date, email)),
    latest?.letter_to(email),
    next_revision(latest, draft.day),
    draft.day.calls.get(email),
  )
}

pub fn of_draft(state: State, date: Date) -> Preview {
  claim succeeds == (state.drafts.row(date) is not none)
  claim if succeeds {
    state.drafts.row(date)?.number == result.draft
      and result.revision == (state.days.row(date)?.revision else 0)
  }

  claim if succeeds and state.drafts.row(date)?.origin is some(origin) {
    result.day_changed == (origin is not :unknown and not state.has_day_as(date, origin))
  }

  claim if succeeds {
    every entry in result.people {
      entry.mail == mail_to(state, date, entry.email)
        and (entry.mail is :maybe) == sheet.is_still_trying(state, date, entry.email)
        and entry.proposed == shown(proposed_call(state, date, entry.email))
        and entry.current == shown(state.days.row(date)?.calls.get(entry.email))
    }
  }

  // Nobody is left out who has a call in the draft, or who might be mailed.
  claim if succeeds and state.tracks_only_days() {
    every email: Email {
      if proposed_call(state, date, email) is not none or mail_to(state, date, email) is not :no {
        result.people.any(entry => entry.email == email)
      }
    }
  }

  draft = error.found(state.drafts.get(date))
  latest = state.days.get(date)
  next = next_revision(latest, draft.day)
  names = Map.of(draft.day.breakdown.people, person => (person.email, person.name))

  var people = List<Entry>()
  emails = addresses(state, date, latest, draft.day)
  prove if state.tracks_only_days() {
    every email: Email {
      if mail_to(state, date, email) is not :no { emails.has(email) }
    }
  }

  for done, email in emails {
    invariant every earlier in emails[..done] { people.any(entry => entry.email == earlier) }

    people.push(Entry {
      email,
      name: names.get(email) else state.delivery(date, email).name,
      current: shown(latest?.calls.get(email)),
      proposed: shown(draft.day.calls.get(email)),
      mail: forecast(
        state.deliveries.get((date, email)),
        latest?.letter_to(email),
        next,
        draft.day.calls.get(email),
      ),
    })
  }

  Preview {
    date,
    draft: draft.number,
    revision: state.revision(date),
    day_changed: draft.has_day_changed(latest),
    people,
  }
}

// Returns everyone who has a call in the draft or is on the day's sheet, in order.
fn addresses(state: State, date: Date, latest: Day?, drafted: Day) -> List<Email> {
  claim every email, _ in drafted.calls { result.has(email) }
  claim if latest is some(day) {
    every line in sheet.all_lines(state, date, day) { result.has(line.email) }
  }

  var emails = Set.of(drafted.calls.keys())
  if latest is some(day) {
    for line in sheet.all_lines(state, date, day) { emails.add(line.email) }
  }

  emails.keys().sorted()
}

// Says whether the person would be mailed `proposed` in the revision `next`, if one is made. While
// a mail is still being tried, that depends on whether it gets through first.
fn forecast(delivery: Delivery?, current: Letter?, next: Revision?, proposed: Call?) -> Mail {
  if current is some(letter) and delivery?.status(letter) is some(:waiting | :sending) {
    return :maybe
  }

  revision = next else return :no
  is_due = delivery?.is_due(Letter { revision, call: proposed }) else (proposed is not none)
  if is_due { :yes } else { :no }
}

fn shown(call: Call?) -> ShownCall? {
  Call { time: when, location, scenes } = try call
  ShownCall { time: when.iso(), location, scenes }
}
