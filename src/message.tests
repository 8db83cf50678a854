import ./call { Call }
import ./testing/sample_values { berlin_time, date, told }

fn call_at(time: Str) -> Call {
  Call { time: berlin_time(time), location: "Docks", scenes: ["12A", "7"] }
}

// Returns the mail for someone who goes straight to the set.
fn mail_of(to: Delivery, letter: Letter) -> Message {
  times = letter.call.map(call => Times { makeup: none, wardrobe: none, on_set: call.time })
  compose(date, to, letter, times)
}

test "a first mail has the call's own date, the times, its location and the scenes" {
  call = call_at("2027-03-03T00:15")
  times = Times {
    makeup: call.time,
    wardrobe: berlin_time("2027-03-03T01:15"),
    on_set: berlin_time("2027-03-03T01:45"),
  }

  message = compose(date, Delivery("Ann"), Letter { revision: 1, call }, times)
  expect message.subject == "Shoot of Tue 2 Mar 2027, revision 1: call at 00:15 on Wed 3 Mar"
  expect message.text == """
    Ann,

    Call time: Wednesday 3 March 2027, 00:15 (UTC+01:00)
    Makeup: Wednesday 3 March 2027, 00:15 (UTC+01:00)
    Wardrobe: Wednesday 3 March 2027, 01:15 (UTC+01:00)
    On set: Wednesday 3 March 2027, 01:45 (UTC+01:00)
    Location: Docks
    Scenes: 12A, 7

    This is revision 1 of the call sheet for Tue 2 Mar 2027.
    It replaces any earlier mail about that day.

    """
}

test "a different call is a correction, and one that's sent again isn't" {
  call = call_at("2027-03-02T06:30")
  ann = told(Letter { revision: 1, call }, is_confirmed: false)
  expect mail_of(ann, Letter { revision: 2, call: call_at("2027-03-02T07:00") }).subject
    == "CORRECTION: Shoot of Tue 2 Mar 2027, revision 2: call at 07:00 on Tue 2 Mar"
  expect mail_of(ann, Letter { revision: 2, call }).subject.starts_with("Shoot of")
}

test "someone who is cut is told so" {
  ann = told(Letter { revision: 1, call: call_at("2027-03-02T06:30") })
  message = mail_of(ann, Letter { revision: 2, call: none })
  expect message.subject == "CORRECTION: Shoot of Tue 2 Mar 2027, revision 2: no call"
  expect message.text.contains("You're no longer called for this day.")
}

type Hour = Int where 6 <= it <= 8
type Fate = accepted | unconfirmed(has_arrived: Bool) | declined

// One revision's call for the person, if they have one, and what becomes of its mail.
data Turn { hour: Hour?, fate: Fate }

test "a mail that changes what the person has read always says CORRECTION" (turns: List<Turn>) {
  var ann = Delivery("Ann"), inbox = List<Call?>(), may_have_read = List<Call?>()
  for i, Turn { hour, fate } in turns {
    letter = Letter { revision: i + 1, call: hour.map(it => call_at("2027-03-02T0{it}:00")) }
    is_correction = mail_of(ann, letter).subject.starts_with("CORRECTION: ")
    if not ann.hand_over(letter) { continue }

    if inbox.last() is some(known) and known != letter.call { expect is_correction }
    if may_have_read.all(call => call == letter.call) { expect not is_correction }

    if fate is :declined {
      ann.take_back()
      continue
    }

    ann.finish(is_confirmed: fate is :accepted)
    may_have_read.push(letter.call)
    if fate is :accepted | :unconfirmed(true) { inbox.push(letter.call) }
  }
}
