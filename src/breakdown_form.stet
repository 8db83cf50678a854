// A breakdown as clients write it, and the checks that turn it into a Breakdown.
import error
import json { Json }
import smtp
import time { Date }
import tzdata
import unicode
import zone { Zone }
import ./breakdown { Breakdown, Email, LeadMinutes, Person, Scene }
import ./local_time { LocalTime, Misread }

const max_people = 1_000
const max_scenes = 100

type Line = Text where is_line(it), "must be one line of 1 to 200 characters"

// Every call repeats its scenes' numbers, so these have to be short.
type SceneNumber = Line where it.char_count() <= 20, "can have at most 20 characters"

fn is_line(text: Str) -> Bool {
  not unicode.trim(text).is_empty()
    and text.char_count() <= 200
    and not text.chars.any(c => c is '\u{0}'..='\u{1f}' | '\u{7f}'..='\u{9f}')
}

data PersonForm {
  name: Line,
  email: Text,
  makeup_minutes: LeadMinutes = 0,
  wardrobe_minutes: LeadMinutes = 0,
}

type Addresses = List<Text> where it.size <= max_people, "can have at most 1,000 people"

// `people` has the email address of everyone the scene needs.
data SceneForm { number: SceneNumber, start: Text, location: Line, people: Addresses }

type PeopleForm = List<PersonForm> where it.size <= max_people, "can have at most 1,000 people"
type ScenesForm = List<SceneForm> where it.size <= max_scenes, "can have at most 100 scenes"

pub data BreakdownForm is Json { time_zone: Text, people: PeopleForm, scenes: ScenesForm }

pub fn BreakdownForm.of(breakdown: Breakdown) -> BreakdownForm {
  BreakdownForm {
    time_zone: breakdown.time_zone,
    people: breakdown.people.map((Person { name, email, makeup_minutes, wardrobe_minutes }) => {
      PersonForm { name, email, makeup_minutes, wardrobe_minutes }
    }),
    scenes: breakdown.scenes.map((Scene { number, start, location, people }) => {
      SceneForm { number, start: start.iso(), location, people: people.keys() }
    }),
  }
}

// Fails with a 400 that names the first field that's wrong.
pub fn BreakdownForm.read(self, date: Date) -> Breakdown {
  // Nobody is dropped, and everyone has the lead times that were entered.
  claim if succeeds {
    result.time_zone == @time_zone
      and result.people.size == @people.size
      and every i in 0..@people.size { @people[i].is_read_as(result.people[i]) }
  }

  // The scenes keep their order, and need the people that were entered.
  claim if succeeds {
    result.scenes.size == @scenes.size
      and every i in 0..@scenes.size { @scenes[i].is_read_as(result.scenes[i]) }
  }

  // Calls are worked out for the day's people, so anyone else in a scene would be missed.
  claim if succeeds {
    every scene in result.scenes {
      every email in scene.people { result.people.any(person => person.email == email) }
    }
  }

  // This keeps every call time well inside the calendar, and in zones with whole-minute offsets.
  if not (2000 <= date.year <= 2999) { fail invalid("date", "must be in the years 2000 to 2999") }
  local = tzdata.load(@time_zone) else fail invalid("time_zone", "isn't an IANA time zone")

  var people = List<Person>(), emails = Set<Email>()
  for i, form in @people {
    person = form.read("people[{i}]")
    if emails.has(person.email) {
      fail invalid("people[{i}].email", "is already someone else's")
    }

    emails.add(person.email)
    people.push(person)
  }

  var scenes = List<Scene>()
  for i, form in @scenes {
    scene = form.read("scenes[{i}]", date, local, emails)
    if scenes.any(earlier => earlier.number == scene.number) {
      fail invalid("scenes[{i}].number", "is already another scene's")
    }

    if scenes.last() is some(previous) and scene.start.at < previous.start.at {
      fail invalid("scenes[{i}].start", "is before the previous scene's start")
    }

    scenes.push(scene)
  }

  Breakdown { time_zone: @time_zone, people, scenes }
}

spec fn PersonForm.is_read_as(self, person: Person) -> Bool {
  person.email == @email.lower_ascii()
    and person.makeup_minutes == @makeup_minutes
    and person.wardrobe_minutes == @wardrobe_minutes
}

spec fn SceneForm.is_read_as(self, scene: Scene) -> Bool {
  scene.number == unicode.trim(@number)
    and scene.location == unicode.trim(@location)
    and every written in @people { scene.people.any(email => email == written.lower_ascii()) }
    and every email in scene.people { @people.any(written => email == written.lower_ascii()) }
}

fn PersonForm.read(self, path: Str) -> Person {
  claim if succeeds { @is_read_as(result) }

  email = Email.of(@email.lower_ascii()) else panic("it was put in lower case")
  if smtp.Address.parse(email) is none { fail invalid("{path}.email", "isn't an email address") }
  Person {
    name: read_line(@name, "{path}.name"),
    email,
    makeup_minutes: @makeup_minutes,
    wardrobe_minutes: @wardrobe_minutes,
  }
}

fn SceneForm.read(self, path: Str, date: Date, local: Zone, emails: Set<Email>) -> Scene {
  claim if succeeds {
    @is_read_as(result) and every email in result.people { emails.has(email) }
  }

  start = LocalTime.parse(local, @start) catch e { fail invalid("{path}.start", explain(e)) }

  // A night shoot runs on into the next date.
  if time.days_between(date, start.date()) is not 0..=1 {
    fail invalid("{path}.start", "must be on the shoot's date or the next")
  }

  var people = Set<Email>()
  for i, written in @people {
    email = Email.of(written.lower_ascii()) else panic("it was put in lower case")
    if not emails.has(email) {
      fail invalid("{path}.people[{i}]", "isn't one of the day's people")
    }

    people.add(email)
  }

  number = read_line(@number, "{path}.number")
  Scene { number, start, location: read_line(@location, "{path}.location"), people }
}

// Trimming keeps a stray space from counting as a change that needs a correction.
fn read_line(line: Line, field: Str) -> Text {
  claim if succeeds { result == unicode.trim(line) }

  // `Line` allows the line and paragraph separators, so that it can show a saved day that has one.
  trimmed = unicode.trim(line)
  if trimmed.chars.any(c => c is '\u{2028}' | '\u{2029}') {
    fail invalid(field, "must be one line")
  }

  trimmed
}

fn explain(misread: Misread) -> error.Sentence {
  match misread {
    :malformed => "must be a local date and time, such as 2027-03-02T21:30"
    :skipped => "is skipped when the clocks go forward"
    :ambiguous => "comes twice when the clocks go back, so end it with its offset, such as +01:00"
    :wrong_offset => "has an offset that the time zone doesn't have then"
  }
}

fn invalid(field: Str, take reason: error.Sentence) -> error.Error {
  error.with_field(error.bad_request(reason), field)
}
