// The call sheet of a day or a draft, as the production office downloads it.
import csv
import error
import time { Date }
import server/http { Response }
import server/sheets
import ./breakdown { Email, Person }
import ./call { Call }
import ./day { Day }
import ./delivery { Delivery, Status }
import ./state { State }
import ./times { Times }

// What a line's Mail cell says.
pub table Mark  | text: Str {
  accepted      | "accepted"
  still_trying  | "NOT ACCEPTED: still trying"
  refused       | "NOT ACCEPTED: refused, still trying"
  unconfirmed   | "NOT ACCEPTED: may have been sent"
  failed        | "NOT ACCEPTED: failed"
  not_published | "NOT PUBLISHED"
}

table mark_for(status: Status, was_refused: Bool) -> Mark {
  :accepted            | _     => :accepted
  :waiting or :sending | false => :still_trying
  :waiting or :sending | true  => :refused
  :unconfirmed         | _     => :unconfirmed
  :failed              | _     => :failed
}

pub data Line { name: Text, email: Email, call: Call?, mark: Mark }

// Someone who has been cut stays on the sheet until the mail that tells them so is accepted.
fn line_for(day: Day, email: Email, delivery: Delivery) -> Line? {
  spec is_told = delivery.has_been_told(day.calls.get(email))
  claim (result is not none) == (day.calls.has(email) or not is_told)
  claim if result is some(line) {
    line.email == email
      and line.call == day.calls.get(email)
      and (line.mark.text == "accepted") == is_told
  }

  letter = day.letter_to(email)
  status = delivery.status(letter)
  if letter.call is none and status is :accepted { return none }
  mark = mark_for(status, delivery.was_refused)
  Line { name: delivery.name, email, call: letter.call, mark }
}

const header: List<Text> = [
  "Shoot date", "Revision", "Name", "Email", "Call date", "Call time", "Zone", "Location", "Scenes",
  "Mail", "Makeup", "Wardrobe", "On set",
]

spec fn line_in(state: State, date: Date, day: Day, email: Email) -> Line? {
  line_for(day, email, try state.deliveries.row((date, email)))
}

pub spec fn is_still_trying(state: State, date: Date, email: Email) -> Bool {
  state.days.row(date) is some(day)
    and line_in(state, date, day, email) is some(line)
    and line.mark.text is "NOT ACCEPTED: still trying" | "NOT ACCEPTED: refused, still trying"
}

pub fn all_lines(state: State, date: Date, day: Day) -> List<Line> {
  // Nobody has two lines.
  claim every email: Email { result.count(line => line.email == email) <= 1 }

  // The lines are those of the day's deliveries, with none left out.
  claim every line in result { line_in(state, date, day, line.email) == line }
  claim every email: Email {
    if line_in(state, date, day, email) is some(line) { result.has(line) }
  }

  // So everyone who has a call is on the sheet.
  claim if state.tracks_everyone()
      and state.days.row(date) is some(latest)
      and identical(latest, day) {
    every email, _ in day.calls { result.any(line => line.email == email) }
  }

  var lines = List<Line>()
  keys = state.deliveries.all().under(date).keys()
  prove every key in keys { key.0 == date }
  prove every i in 0..keys.size {
    every j in 0..i { keys[j].1 != keys[i].1 }
  }

  prove every who: Email {
    if state.deliveries.row((date, who)) is not none { keys.has((date, who)) }
  }

  for done, (_, email) in keys {
    invariant every who: Email { lines.count(line => line.email == who) <= 1 }
    invariant every i in done..keys.size { lines.count(line => line.email == keys[i].1) == 0 }
    invariant every line in lines { line_in(state, date, day, line.email) == line }
    invariant every i in 0..done {
      if line_in(state, date, day, keys[i].1) is some(line) { lines.has(line) }
    }

    if line_for(day, email, state.delivery(date, email)) is some(line) {
      prove line.email == email
      prove lines.count(it => it.email == email) == 0
      spec was = lines
      lines.push(line)
      prove every who: Email {
        lines.count(it => it.email == who)
          == was.count(it => it.email == who) + if who == email { 1 } else { 0 }
      }
    }
  }

  in_order(lines)
}

fn draft_lines(day: Day) -> List<Line> {
  // There's a line for each call, and none of them is marked as if it had been mailed.
  claim every email, _ in day.calls { result.any(line => line.email == email) }
  claim every line in result {
    line.call is not none
      and line.call == day.calls.get(line.email)
      and line.mark.text == "NOT PUBLISHED"
  }

  var lines = List<Line>()
  for done, Person { name, email, .. } in day.breakdown.people {
    invariant every earlier in day.breakdown.people[..done] {
      if day.calls.has(earlier.email) { lines.any(line => line.email == earlier.email) }
    }

    if day.calls.get(email) is some(call) {
      lines.push(Line { name, email, call, mark: :not_published })
    }
  }

  in_order(lines)
}

// Returns the lines in order of call time, with those who have been cut at the end.
fn in_order(take lines: List<Line>) -> List<Line> {
  claim is_permutation(result, old lines)

  lines.sort_by(line => {
    (line.call is none, line.call?.time.at else Moment.epoch(), line.name[..], line.email[..])
  })

  lines
}

fn cells(date: Date, revision: Str, line: Line, times: Times?) -> List<Text> {
  claim result.size == header.size
  claim result[1] == revision and result[3] == line.email and result[9] == line.mark.text
  claim if line.call is some(call) {
    result[4] == "{call.time.date()}"
      and result[5] == call.time.format("%R")
      and result[7] == call.location
  } else {
    result[5] == "no call"
  }

  claim result[10] == (times?.makeup?.iso() else "")
    and result[11] == (times?.wardrobe?.iso() else "")
    and result[12] == (times?.on_set.iso() else "")

  person: List<Text> = ["{date}", revision, line.name, line.email]
  person + call_cells(line.call) + [line.mark.text] + time_cells(times)
}

fn call_cells(call: Call?) -> List<Text> {
  Call { time: when, location, scenes } = call else return ["", "no call", "", "", ""]

  // Without the label, a list such as 7, 8 would need an apostrophe so as not to pass for a number.
  listed = "Sc. {scenes.join(", ")}"
  ["{when.date()}", when.format("%R"), when.format("UTC%:z"), location, listed]
}

fn time_cells(times: Times?) -> List<Text> {
  [times?.makeup, times?.wardrobe, times?.on_set].map(when => when?.iso() else "")
}

fn write(date: Date, revision: Str, day: Day, lines: [Line]) -> csv.Writer {
  // The header comes first, and then a row for each line.
  claim csv.Writer.write_row.calls.size == 1 + lines.size
  claim before csv.Writer.write_row(_, row) {
    done = csv.Writer.write_row.calls.size
    if done == 0 {
      row == header
    } else {
      done <= lines.size
        and row == cells(
          date,
          revision,
          lines[done - 1],
          day.times_of(day.breakdown.zone(), lines[done - 1].email),
        )
    }
  }

  // These columns are words, or a spreadsheet would take a location such as 3-4 for a date.
  var sheet = csv.Writer.for_people(
    ',',
    header.map(name => if name is "Name" | "Location" | "Scenes" { :words } else { :general }),
  )
  sheet.write_row(header)
  local = day.breakdown.zone()
  for line in lines {
    sheet.write_row(cells(date, revision, line, day.times_of(local, line.email)))
  }

  sheet
}

pub fn download(state: State, date: Date) -> Response {
  // Every day can be downloaded, and the file has all the lines of its latest revision.
  claim succeeds == (state.days.row(date) is not none)
  claim before write(written_date, revision, written_day, lines) {
    state.days.row(date) is some(latest)
      and written_date == date
      and revision == "{latest.revision}"
      and identical(written_day, latest)
      and lines == all_lines(state, date, latest)
  }

  claim before sheets.download(_, file) { last write returned written and identical(written, file) }
  claim if succeeds {
    last sheets.download returned reply and identical(reply, result)
  }

  day = error.found(state.days.get(date))
  name = "call-sheet-{date}-revision-{day.revision}.csv"
  sheets.download(name, write(date, "{day.revision}", day, all_lines(state, date, day)))
}

pub fn download_draft(state: State, date: Date) -> Response {
  claim succeeds == (state.drafts.row(date) is not none)
  claim before write(written_date, revision, written_day, lines) {
    state.drafts.row(date) is some(latest)
      and written_date == date
      and revision == "DRAFT {latest.number}"
      and identical(written_day, latest.day)
      and lines == draft_lines(latest.day)
  }

  claim before sheets.download(_, file) { last write returned written and identical(written, file) }
  claim if succeeds {
    last sheets.download returned reply and identical(reply, result)
  }

  draft = error.found(state.drafts.get(date))
  name = "draft-{draft.number}-call-sheet-{date}.csv"
  sheets.download(name, write(date, "DRAFT {draft.number}", draft.day, draft_lines(draft.day)))
}
