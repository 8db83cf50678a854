import tzdata
import ./breakdown { Breakdown, LeadMinutes, Scene }
import ./day { Day }
import ./testing/sample_values { after_clock_change, berlin_time, zone_named }

fn ann(makeup: LeadMinutes, wardrobe: LeadMinutes) -> Person {
  Person { name: "Ann", email: "ann", makeup_minutes: makeup, wardrobe_minutes: wardrobe }
}

// Ann is in the second and third of three scenes, and Bo is in none.
fn day_of(time_zone: Str, start: LocalTime, take person: Person) -> Day {
  local = zone_named(time_zone)
  scenes: List<Scene> = [
    Scene {
      number: "1",
      start: LocalTime.in_zone(local, start.at - 1h),
      location: "Pub",
      people: Set(),
    },
    Scene { number: "2", start, location: "Pub", people: Set.of([person.email]) },
    Scene {
      number: "3",
      start: LocalTime.in_zone(local, start.at + 1h),
      location: "Pub",
      people: Set.of([person.email]),
    },
  ]
  Day(Breakdown { time_zone, people: [Person { ..ann(5, 5), email: "bo" }, person], scenes })
}

fn shown(times: Times) -> Text {
  [times.makeup, times.wardrobe, some(times.on_set)]
    .map(it => it?.format("%d %R%:z") else "none")
    .join(", ")
}

fn in_berlin(start: Str, makeup: LeadMinutes, wardrobe: LeadMinutes) -> Text {
  day = day_of("Europe/Berlin", berlin_time(start), ann(makeup, wardrobe))
  expect day.times_of(day.breakdown.zone(), each("bo", "nobody")) is none
  shown(day.times_of(day.breakdown.zone(), "ann") else panic("she has a call"))
}

test in_berlin {
  "2027-03-02T09:30", 60, 30     => "02 08:00+01:00, 02 09:00+01:00, 02 09:30+01:00"
  "2027-03-02T09:30", 0, 20      => "none, 02 09:10+01:00, 02 09:30+01:00"
  "2027-03-02T09:30", 45, 0      => "02 08:45+01:00, none, 02 09:30+01:00"
  "2027-03-02T09:30", 0, 0       => "none, none, 02 09:30+01:00"
  "2999-01-03T00:00", 1440, 1440 => "01 00:00+01:00, 02 00:00+01:00, 03 00:00+01:00"
  // The clocks change during wardrobe, as it begins, and during makeup.
  "2027-03-28T03:15", 60, 30     => "28 00:45+01:00, 28 01:45+01:00, 28 03:15+02:00"
  "2027-03-28T03:30", 60, 30     => "28 01:00+01:00, 28 03:00+02:00, 28 03:30+02:00"
  "2027-10-31T03:00", 60, 30     => "31 02:30+02:00, 31 02:30+01:00, 31 03:00+01:00"
}

test "in every zone, times that span a clock change read as the clocks do" {
  for name in tzdata.names() {
    local = zone_named(name)
    start = after_clock_change(local)
    for person in [ann(60, 29), ann(60, 30), ann(60, 31), ann(1440, 1440)] {
      wardrobe = start.at - 1m * person.wardrobe_minutes
      clocks = [wardrobe - 1m * person.makeup_minutes, wardrobe, start.at].map(
        at => local.format("%d %R%:z", at)
      )
      expect day_of(name, start, person).times_of(local, "ann").map(it => shown(it))
        == clocks.join(", ")
    }
  }
}

// Lagos stands for a Berlin that has given up summer time since the day was saved.
test "newer time zone data doesn't put the wardrobe time out of step with the others" {
  (call, start) = (berlin_time("2027-07-02T08:00"), berlin_time("2027-07-02T09:30"))
  expect shown(Times(ann(60, 30), call, start, zone_named("Africa/Lagos")))
    == "02 08:00+02:00, 02 09:00+02:00, 02 09:30+02:00"
}
