// Inputs for the tests that call the program's functions directly, with no server.
import json
import time { Date }
import tzdata
import zone { Zone }
import ../breakdown_form { BreakdownForm }
import ../call { Call }
import ../day { Day, Letter }
import ../delivery { Delivery }
import ../local_time { LocalTime }

pub const date = Date { year: 2027, month: 3, day: 2 }

pub fn zone_named(name: Str) -> Zone { tzdata.load(name) else panic("that's a zone") }

pub fn berlin_time(text: Str) -> LocalTime { LocalTime.parse(zone_named("Europe/Berlin"), text) }

// Returns the time half an hour after the zone's next clock change from 2027 on, if it has one.
pub fn after_clock_change(local: Zone) -> LocalTime {
  new_year = Date { year: 2027, month: 1, day: 1 }.start_of_day()
  LocalTime.in_zone(local, (local.next_change(new_year) else new_year) + 30m)
}

// Takes a body from sample_days.tests.
pub fn day_from(body: Str) -> Day { Day(json.decode<BreakdownForm>(body).read(date)) }

// Returns a call whose time doesn't matter.
pub fn call_to(location: Str) -> Call {
  Call { time: LocalTime { at: Moment.epoch(), utc_offset: 0 }, location, scenes: ["1"] }
}

pub fn sending(take delivery: Delivery, letter: Letter) -> Delivery {
  var started = delivery
  expect started.hand_over(letter)
  started
}

pub fn finished(take delivery: Delivery, is_confirmed: Bool = true) -> Delivery {
  var ended = delivery
  ended.finish(is_confirmed)
  ended
}

// Returns Ann's delivery once she has been mailed this letter, and no other.
pub fn told(letter: Letter, is_confirmed: Bool = true) -> Delivery {
  finished(sending(Delivery("Ann"), letter), is_confirmed)
}
