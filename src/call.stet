// Works back from a breakdown to each person's call.
import time
import zone { Zone }
import ./breakdown { Breakdown, Email, Person }
import ./local_time { LocalTime }

// Any difference here calls for a correction, which is why a person's `Times` are kept apart.
// `location` is where they report, and `scenes` has their scenes' numbers in shooting order.
pub data Call { time: LocalTime, location: Text, scenes: List<Text> }

// The spec's rule for a person's call, apart from the time zone that it's shown in. The store
// runs this on each day that it saves or loads, so it mustn't copy the scenes, as `filter` would.
pub spec fn is_right(given: Call?, breakdown: Breakdown, person: Person) -> Bool {
  lead = 1m * (person.makeup_minutes + person.wardrobe_minutes)
  match breakdown.scenes.first_where(scene => scene.people.has(person.email)) {
    none => given is none
    some(first) => given is some(call)
      and call.time.at + lead == first.start.at
      and call.location == first.location
      and call.scenes == breakdown.scenes.filter_map(scene => {
        if scene.people.has(person.email) { some(scene.number) } else { none }
      })
  }
}

// Returns none if no scene needs the person.
pub fn call_for(breakdown: Breakdown, local: Zone, person: Person) -> Call? {
  spec lead = 1m * (person.makeup_minutes + person.wardrobe_minutes)
  claim is_right(result, breakdown, person)

  // Nobody is called too late to be ready for any of their scenes.
  claim if result is some(call) {
    every scene in breakdown.scenes {
      if scene.people.has(person.email) { call.time.at + lead <= scene.start.at }
    }
  }

  // The call is shown as the clocks on set are at the call itself, and not at the scene. So its
  // date is the one there, even across midnight or a clock change.
  claim if result is some(call) {
    call.time.utc_offset == local.offset_at(call.time.at).seconds
      and if call.time.at.ms() <= time.max_millis {
        call.time.date() == local.to_local(call.time.at).date
      }
  }

  first = try breakdown.scenes.first_where(scene => scene.people.has(person.email))
  at = first.start.at - 1m * person.makeup_minutes - 1m * person.wardrobe_minutes
  var scenes = List<Text>()
  for scene in breakdown.scenes {
    if scene.people.has(person.email) { scenes.push(scene.number) }
  }

  Call { time: LocalTime.in_zone(local, at), location: first.location, scenes }
}

// Returns the call of everyone who has one. `local` is the breakdown's time zone.
pub fn all_calls(breakdown: Breakdown, local: Zone) -> Map<Email, Call> {
  claim every person in breakdown.people {
    result.get(person.email) == call_for(breakdown, local, person)
  }

  claim every email, _ in result { breakdown.people.any(person => person.email == email) }

  var calls = Map<Email, Call>()
  for person in breakdown.people {
    if call_for(breakdown, local, person) is some(call) { calls[person.email] = call }
  }

  calls
}
