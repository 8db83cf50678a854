// The day's call sheet, as the production office downloads it.
import csv
import time { Date }
import ./breakdown { Email }
import ./call { Call }
import ./day { Day }
import ./delivery { Delivery, Status }

data Line { name: Text, email: Email, call: Call?, status: Status }

// Someone who has been cut stays on the sheet until the mail that tells them so is accepted.
fn line_for(day: Day, email: Email, delivery: Delivery) -> Line? {
  spec is_told = delivery.has_been_told(day.calls.get(email))
  claim (result is not none) == (day.calls.has(email) or not is_told)
  claim if result is some(line) {
    line.email == email
      and line.call == day.calls.get(email)
      and (mark(line.status) == "accepted") == is_told
  }

  letter = day.letter_to(email)
  status = delivery.status(letter)
  if letter.call is none and status is :accepted { return none }
  Line { name: delivery.name, email, call: letter.call, status }
}

table mark(status: Status) -> Str {
  :accepted            => "accepted"
  :waiting or :sending => "NOT ACCEPTED: still trying"
  :unconfirmed         => "NOT ACCEPTED: may have been sent"
  :failed              => "NOT ACCEPTED: failed"
}

const header: List<Text> = [
  "Shoot date", "Revision", "Name", "Email", "Call date", "Call time", "Zone", "Location", "Scenes",
  "Mail",
]

// Returns a row for each person, in order of call time, with those who have been cut at the end.
pub fn write(date: Date, day: Day, deliveries: [(Email, Delivery)]) -> csv.Writer {
  var lines = deliveries.filter_map(((email, delivery)) => line_for(day, email, delivery))
  lines.sort_by(line => (line.call is none, line.call?.time.at else Moment.epoch(), line.name[..]))

  // Locations and scenes are words, or a spreadsheet would take scene 3-4 for a date.
  var sheet = csv.Writer.for_people(
    ',',
    header.map(name => if name is "Name" | "Location" | "Scenes" { :words } else { :general }),
  )
  sheet.write_row(header)
  for line in lines {
    person: List<Text> = ["{date}", "{day.revision}", line.name, line.email]
    sheet.write_row(person + call_cells(line.call) + [mark(line.status)])
  }

  sheet
}

fn call_cells(call: Call?) -> List<Text> {
  Call { time: when, location, scenes } = call else return ["", "no call", "", "", ""]
  [when.format("%F"), when.format("%R"), when.format("UTC%:z"), location, scenes.join(", ")]
}
