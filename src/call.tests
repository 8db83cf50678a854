import tzdata
import ./breakdown { LeadMinutes, Scene }

fn berlin() -> Zone { tzdata.load("Europe/Berlin") else panic("that's a zone") }

fn scene(number: Str, start: Str, location: Str, people: [Email]) -> Scene {
  Scene { number, start: LocalTime.parse(berlin(), start), location, people: Set.of(people) }
}

fn anns_call(take scenes: List<Scene>, makeup: LeadMinutes, wardrobe: LeadMinutes) -> Call? {
  ann = Person { name: "Ann", email: "ann", makeup_minutes: makeup, wardrobe_minutes: wardrobe }
  all_calls(Breakdown { time_zone: "Europe/Berlin", people: [ann], scenes }, berlin()).get("ann")
}

fn call_time(start: Str, makeup: LeadMinutes, wardrobe: LeadMinutes) -> Text? {
  anns_call([scene("1", start, "Docks", ["ann"])], makeup, wardrobe).map(call => call.time.iso())
}

expect call_time("2027-03-02T08:00", 60, 30) == "2027-03-02T06:30+01:00"
expect call_time("2027-03-02T08:00", 0, 0) == "2027-03-02T08:00+01:00"

test "a call before midnight lands on the day before" {
  expect call_time("2027-03-03T00:30", 60, 30) == "2027-03-02T23:00+01:00"
  expect call_time("2027-03-03T01:30", 60, 30) == "2027-03-03T00:00+01:00"
  expect call_time("2028-03-01T00:00", 1, 0) == "2028-02-29T23:59+01:00"
  expect call_time("2999-01-01T00:00", 1440, 1440) == "2998-12-30T00:00+01:00"
}

test "a person gets their whole lead time when the clocks change" {
  expect call_time("2027-03-28T03:30", 60, 30) == "2027-03-28T01:00+01:00"
  expect call_time("2027-10-31T03:00", 60, 30) == "2027-10-31T02:30+02:00"
}

test "of two scenes that start together, the first in the order gives the location" {
  call = anns_call(
    [
      scene("7", "2027-03-02T07:00", "Park", []),
      scene("9", "2027-03-02T08:00", "Docks", ["ann"]),
      scene("2", "2027-03-02T08:00", "Pub", ["ann"]),
    ],
    0,
    0,
  )
  expect call is some(found) and found.location == "Docks" and found.scenes == ["9", "2"]
}

test "someone who is in no scene has no call" {
  expect anns_call([], 60, 30) is none
  expect anns_call([scene("1", "2027-03-02T08:00", "Docks", [])], 60, 30) is none
}
