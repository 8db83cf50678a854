// What publishing a draft would change, and whom it would mail.
import error
import json { Json }
import time { Date }
import ./breakdown { Email }
import ./call { Call }
import ./day { Day, Letter, Revision, next_revision }
import ./delivery { Delivery }
import ./sheet
import ./state { State }

pub type Mail = yes | no | maybe

pub data ShownCall { time: Text, location: Text, scenes: List<Text> }
pub data Entry { email: Email, name: Text, current: ShownCall?, proposed: ShownCall?, mail: Mail }
pub data Preview { date: Date, draft: Int, revision: Int, people: List<Entry> }

pub Entry is Json { writes_null = true }
pub Preview is Json

pub fn of_draft(state: State, date: Date) -> Preview {
  draft = error.found(state.drafts.get(date))
  latest = state.days.get(date)
  next = next_revision(latest, draft.day)
  names = Map.of(draft.day.breakdown.people, person => (person.email, person.name))

  var people = List<Entry>()
  for email in addresses(state, date, latest, draft.day) {
    people.push(Entry {
      email,
      name: names.get(email) else state.delivery(date, email).name,
      current: shown(latest?.calls.get(email)),
      proposed: shown(draft.day.calls.get(email)),
      mail: forecast(
        state.deliveries.get((date, email)),
        latest?.letter_to(email),
        next.map(revision => Letter { revision, call: draft.day.calls.get(email) }),
      ),
    })
  }

  Preview { date, draft: draft.number, revision: state.revision(date), people }
}

// Returns everyone who has a call in the draft or is on the day's sheet, in order.
fn addresses(state: State, date: Date, latest: Day?, drafted: Day) -> List<Email> {
  var emails = Set.of(drafted.calls.keys())
  if latest is some(day) {
    for line in sheet.all_lines(state, date, day) { emails.add(line.email) }
  }

  emails.keys().sorted()
}

// Says whether the person would be mailed `next`, which is none if no revision would be made. While
// a mail is still being tried, that depends on whether it gets through first.
fn forecast(delivery: Delivery?, current: Letter?, next: Letter?) -> Mail {
  if current is some(letter) and delivery?.status(letter) is some(:waiting | :sending) {
    return :maybe
  }

  letter = next else return :no
  is_due = delivery?.is_due(letter) else (letter.call is not none)
  if is_due { :yes } else { :no }
}

fn shown(call: Call?) -> ShownCall? {
  Call { time: when, location, scenes } = try call
  ShownCall { time: when.iso(), location, scenes }
}
