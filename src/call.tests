import tzdata
import ./breakdown { LeadMinutes, Scene }
import ./testing/sample_values { after_clock_change, berlin_time, zone_named }

fn scene(number: Str, start: Str, location: Str, people: [Email]) -> Scene {
  Scene { number, start: berlin_time(start), location, people: Set.of(people) }
}

fn anns_call(take scenes: List<Scene>, makeup: LeadMinutes, wardrobe: LeadMinutes) -> Call? {
  ann = Person { name: "Ann", email: "ann", makeup_minutes: makeup, wardrobe_minutes: wardrobe }
  breakdown = Breakdown { time_zone: "Europe/Berlin", people: [ann], scenes }
  all_calls(breakdown, zone_named("Europe/Berlin")).get("ann")
}

fn call_time(start: Str, makeup: LeadMinutes, wardrobe: LeadMinutes) -> Text? {
  anns_call([scene("1", start, "Docks", ["ann"])], makeup, wardrobe).map(call => call.time.iso())
}

expect call_time("2027-03-02T08:00", 60, 30) == "2027-03-02T06:30+01:00"
expect call_time("2027-03-02T08:00", 0, 0) == "2027-03-02T08:00+01:00"

test "a call before midnight lands on the day before" {
  expect call_time("2027-03-03T00:30", 60, 30) == "2027-03-02T23:00+01:00"
  expect call_time("2027-03-03T01:30", 60, 30) == "2027-03-03T00:00+01:00"
  expect call_time("2028-03-01T00:00", 1, 0) == "2028-02-29T23:59+01:00"
  expect call_time("2999-01-01T00:00", 1440, 1440) == "2998-12-30T00:00+01:00"
}

test "a person gets their whole lead time when the clocks change" {
  expect call_time("2027-03-28T03:30", 60, 30) == "2027-03-28T01:00+01:00"
  expect call_time("2027-10-31T03:00", 60, 30) == "2027-10-31T02:30+02:00"
}

fn call_time_in(time_zone: Str, start: LocalTime, lead: LeadMinutes) -> LocalTime {
  ann = Person { name: "Ann", email: "ann", makeup_minutes: lead, wardrobe_minutes: 0 }
  scenes: List<Scene> = [
    Scene { number: "1", start, location: "Docks", people: Set.of([ann.email]) },
  ]
  breakdown = Breakdown { time_zone, people: [ann], scenes }
  call_for(breakdown, breakdown.zone(), ann)?.time else panic("she's in the scene")
}

fn shown_in(time_zone: Str, start: Str, lead: LeadMinutes) -> Text {
  call_time_in(time_zone, LocalTime.parse(zone_named(time_zone), start), lead).iso()
}

// These answers are from Python's zoneinfo.
test shown_in {
  // The date in UTC isn't the one on set.
  "America/Los_Angeles", "2027-03-03T00:30", 90  => "2027-03-02T23:00-08:00"
  "Pacific/Pago_Pago", "2027-03-02T23:30", 90    => "2027-03-02T22:00-11:00"
  "Pacific/Kiritimati", "2027-01-01T01:30", 90   => "2027-01-01T00:00+14:00"
  // The offset isn't in whole hours.
  "Asia/Kathmandu", "2027-03-03T01:29", 90       => "2027-03-02T23:59+05:45"
  "America/St_Johns", "2027-03-03T01:30", 90     => "2027-03-03T00:00-03:30"
  // The clocks change in between, so the scene's own offset would give the wrong date.
  "America/Santiago", "2027-09-05T01:15", 30     => "2027-09-04T23:45-04:00"
  "America/Havana", "2027-11-07T01:15", 90       => "2027-11-07T00:45-04:00"
  "Australia/Lord_Howe", "2027-10-03T02:45", 150 => "2027-10-02T23:45+10:30"
  // Samoa had no 30 December 2011.
  "Pacific/Apia", "2011-12-31T00:30", 90         => "2011-12-29T23:00-10:00"
}

test "in every zone, a call that's counted back over a clock change reads as the clocks do" {
  for name in tzdata.names() {
    local = zone_named(name)
    start = after_clock_change(local)
    for lead in [0, 30, 31, 24 * 60] {
      call = call_time_in(name, start, LeadMinutes.of(lead) else panic("that's in range"))
      expect call.format("%F %R") == local.format("%F %R", start.at - 1m * lead)
      expect LocalTime.parse(local, call.iso()) == call
    }
  }
}

test "of two scenes that start together, the first in the order gives the location" {
  call = anns_call(
    [
      scene("7", "2027-03-02T07:00", "Park", []),
      scene("9", "2027-03-02T08:00", "Docks", ["ann"]),
      scene("2", "2027-03-02T08:00", "Pub", ["ann"]),
    ],
    0,
    0,
  )
  expect call is some(found) and found.location == "Docks" and found.scenes == ["9", "2"]
}

test "someone who is in no scene has no call" {
  expect anns_call([], 60, 30) is none
  expect anns_call([scene("1", "2027-03-02T08:00", "Docks", [])], 60, 30) is none
}
