// A day's breakdown: its scenes in shooting order, and the people they need.
import tzdata
import zone { Zone }
import ./local_time { LocalTime }

// A person is known by their address, which has only one spelling.
pub type Email = Text where it == it.lower_ascii()

pub type LeadMinutes = Int where 0 <= it <= 24 * 60

pub data Person {
  name: Text,
  email: Email,
  makeup_minutes: LeadMinutes,
  wardrobe_minutes: LeadMinutes,
}

pub data Scene { number: Text, start: LocalTime, location: Text, people: Set<Email> }
  where start.at >= Moment.epoch()  // so that counting back can't run off the calendar

// `time_zone` is an IANA name, such as Europe/Berlin.
pub data Breakdown { time_zone: Text, people: List<Person>, scenes: List<Scene> }
  where every i in 1..scenes.size { scenes[i - 1].start.at <= scenes[i].start.at }
    and every i in 0..people.size {
      every j in 0..i { people[j].email != people[i].email }
    }

pub fn Breakdown.zone(self) -> Zone {
  tzdata.load(@time_zone) else panic("a time zone is checked as it comes in")
}
