// A breakdown as clients write it, and the checks that turn it into a Breakdown.
import error
import json { Json }
import smtp
import unicode
import ./breakdown { Breakdown, Email, LeadMinutes, Person, Scene }

pub const max_people = 1_000
pub const max_scenes = 100

type Line = Text where is_line(it), "must be one line of 1 to 200 characters"

fn is_line(text: Str) -> Bool {
  not unicode.trim(text).is_empty()
    and text.char_count() <= 200
    and not text.chars.any(c => c is '\u{0}'..='\u{1f}' | '\u{7f}'..='\u{9f}')
}

data PersonForm {
  name: Line,
  email: Text,
  makeup_minutes: LeadMinutes = 0,
  wardrobe_minutes: LeadMinutes = 0,
}

// `people` has the email address of everyone the scene needs.
data SceneForm { number: Line, start: Moment, location: Line, people: List<Text> }

type PeopleForm = List<PersonForm> where it.size <= max_people, "can have at most 1,000 people"
type ScenesForm = List<SceneForm> where it.size <= max_scenes, "can have at most 100 scenes"

pub data BreakdownForm is Json { people: PeopleForm, scenes: ScenesForm }

// Fails with a 400 that names the first field that's wrong.
pub fn BreakdownForm.read(self) -> Breakdown {
  var people = List<Person>(), emails = Set<Email>()
  for i, form in @people {
    person = form.read("people[{i}]")
    if emails.has(person.email) {
      fail invalid("people[{i}].email", "is already someone else's")
    }

    emails.add(person.email)
    people.push(person)
  }

  var scenes = List<Scene>()
  for i, form in @scenes {
    scene = form.read("scenes[{i}]", emails)
    if scenes.any(earlier => earlier.number == scene.number) {
      fail invalid("scenes[{i}].number", "is already another scene's")
    }

    if scenes.last() is some(previous) and scene.start < previous.start {
      fail invalid("scenes[{i}].start", "is before the previous scene's start")
    }

    scenes.push(scene)
  }

  Breakdown { people, scenes }
}

fn PersonForm.read(self, path: Str) -> Person {
  email = Email.of(@email.lower_ascii()) else panic("it was put in lower case")
  if smtp.Address.parse(email) is none { fail invalid("{path}.email", "isn't an email address") }
  Person {
    name: unicode.trim(@name),
    email,
    makeup_minutes: @makeup_minutes,
    wardrobe_minutes: @wardrobe_minutes,
  }
}

fn SceneForm.read(self, path: Str, emails: Set<Email>) -> Scene {
  var people = Set<Email>()
  for i, written in @people {
    email = Email.of(written.lower_ascii()) else panic("it was put in lower case")
    if not emails.has(email) {
      fail invalid("{path}.people[{i}]", "isn't one of the day's people")
    }

    people.add(email)
  }

  // Trimming keeps a stray space from counting as a change that needs a correction.
  Scene { number: unicode.trim(@number), start: @start, location: unicode.trim(@location), people }
}

fn invalid(field: Str, take reason: error.Sentence) -> error.Error {
  error.with_field(error.bad_request(reason), field)
}
