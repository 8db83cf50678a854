import ./testing/sample_values { berlin_time }

fn reread(text: Str) -> Text { berlin_time(text).iso() }

expect reread("2027-03-02T21:30") == "2027-03-02T21:30+01:00"
expect reread("2027-07-02T21:30+02:00") == "2027-07-02T21:30+02:00"
expect reread("2027-07-02T21:30+01:00") fails :wrong_offset
expect reread(each("2027-03-02T21:30+01", "2027-03-02T21:30+0100")) == "2027-03-02T21:30+01:00"

expect reread(
  each("", "21:30", "2027-03-02", "2027-02-30T08:00", "2027-03-02T08:00:30")
) fails :malformed

// The clocks go forward on 28 March, and back on 31 October.
expect reread("2027-03-28T02:30") fails :skipped
expect reread("2027-10-31T02:30") fails :ambiguous
expect reread("2027-10-31T02:30+02:00") == "2027-10-31T02:30+02:00"
expect reread("2027-10-31T02:30+01:00") == "2027-10-31T02:30+01:00"

// In UTC, that's still the day before.
expect "{berlin_time("2027-03-03T00:30").date()}" == "2027-03-03"

const typed = "2027-11-12T10:35"

// A key that's missed, or another that's hit in its place or before it.
type Slip = missed | replaced(Stray) | added(Stray)
type Position = Int where 0 <= it < typed.size

table Stray      | text: Str {
  zero           | "0"
  one            | "1"
  space          | " "
  no_break_space | "\u{a0}"
  plus           | "+"
}

test "however a start is mistyped, it's refused or shown back as it was typed" (
  slips: Map<Position, Slip>,
  has_offset: Bool,
) {
  var start = ""
  for at in 0..typed.size {
    key = typed[at..at + 1]
    start.add(match slips.get(Position(at)) {
      none => key
      some(:missed) => ""
      some(:replaced(stray)) => stray.text
      some(:added(stray)) => "{stray.text}{key}"
    })
  }

  shown = reread(if has_offset { "{start}+01:00" } else { start }) catch _ {
    expect not slips.is_empty()
    return
  }

  expect shown.cut('+').0 == start
}
