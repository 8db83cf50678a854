// The breakdowns that tests send. These types aren't the server's own, so they can hold mistakes.
import json { Json }

pub data TestPerson { name: Text, email: Text, makeup_minutes: Int?, wardrobe_minutes: Int? }
pub data TestScene { number: Text, start: Text, location: Text, people: List<Text> }
data TestDay is Json { time_zone: Text, people: List<TestPerson>, scenes: List<TestScene> }

// Ann is at ann@example.com, unless `email` says otherwise. Minutes that aren't given aren't sent.
pub fn person(
  name: Str,
  makeup: Int? = none,
  wardrobe: Int? = none,
  email: Str? = none,
) -> TestPerson {
  TestPerson {
    name,
    email: email else "{name.lower_ascii()}@example.com",
    makeup_minutes: makeup,
    wardrobe_minutes: wardrobe,
  }
}

// Returns the name in their address, which is how the helpers in inbox.tests know them.
pub fn TestPerson.mailbox(self) -> Text { @email.cut('@').0 }

// Takes minutes from a midnight, and returns the time of day, as in 09:30.
pub fn clock(minutes: Int) -> Text {
  "{(minutes / 60 % 24).zero_pad(2)}:{(minutes % 60).zero_pad(2)}"
}

pub fn scene(number: Str, start: Str, location: Str, people: [TestPerson]) -> TestScene {
  TestScene { number, start, location, people: people.map(it => it.email) }
}

// Returns the body of a request that saves a day or a draft.
pub fn breakdown(
  people: [TestPerson],
  scenes: [TestScene],
  time_zone: Str = "Europe/Berlin",
) -> Text {
  json.encode(TestDay { time_zone, people, scenes })
}

pub const ann = person("Ann", makeup: 60, wardrobe: 30)
pub const bo = person("Bo", wardrobe: 15)
pub const cy = person("Cy")
pub const cast: List<TestPerson> = [ann, bo, cy]

pub const docks_scene = scene("1", "2027-03-02T08:00", "Docks", [ann, cy])
pub const pub_scene = scene("2", "2027-03-02T11:00", "Pub", [bo, cy])

// Ann and Cy start at the docks, and Bo joins Cy in the pub. Pass the parts that differ from that.
pub fn usual_day(
  people: [TestPerson] = [ann, bo, cy],
  first: TestScene = docks_scene,
  second: TestScene = pub_scene,
) -> Text {
  breakdown(people, [first, second])
}

// Moves the usual day's second scene, which changes only Bo's call.
pub fn bo_in(location: Str) -> Text { usual_day(second: TestScene { ..pub_scene, location }) }

// Starts the usual day's second scene at this hour. Bo's call is a quarter of an hour before.
pub fn bo_at(hour: Int) -> Text {
  usual_day(second: TestScene { ..pub_scene, start: "2027-03-02T{hour}:00" })
}

// Returns a day that has only scene 7. Those who are `uncalled` are among its people, in no scene.
pub fn one_scene(
  called: [TestPerson],
  uncalled: [TestPerson] = [],
  at: Str = "09:30",
  location: Str = "Pub",
) -> Text {
  breakdown(called + uncalled, [scene("7", "2027-03-02T{at}", location, called)])
}

// Only Ann has a call, which is at 08:00.
pub fn ann_in(location: Str) -> Text { one_scene([ann], uncalled: [bo, cy], location: location) }

// Ann and Bo start in the pub. Only Ann goes on to the second scene, so moving it changes no call.
pub fn pub_then(location: Str, at: Str, first_number: Str = "7") -> Text {
  ready_bo = person("Bo", wardrobe: 0)
  breakdown(
    [ann, ready_bo, cy],
    [
      scene(first_number, "2027-03-02T09:30", "Pub", [ann, ready_bo]),
      scene("8", "2027-03-02T{at}", location, [ann]),
    ],
  )
}

// A day of one scene, for tests to generate. `needs` says which of the cast are in the scene, and
// `renames` changes the breakdown without changing any call.
pub data Plan { is_early: Bool, renames: Bool, needs: [Bool; 3] }

pub fn needed(needs: [Bool; 3]) -> List<TestPerson> {
  [0, 1, 2].filter(i => needs[i]).map(i => cast[i])
}

pub fn Plan.body(self) -> Text {
  people = [TestPerson { ..ann, name: if @renames { "Anna" } else { "Ann" } }, bo, cy]
  start = if @is_early { "07:30" } else { "09:30" }
  breakdown(people, [scene("7", "2027-03-02T{start}", "Pub", needed(@needs))])
}
