// A shoot day, as of its latest revision.
import time
import zone { Zone }
import server/store
import ./breakdown { Breakdown, Email }
import ./call { Call }
import ./times { Times }

pub type Revision = Int where it >= 1

// The calls are worked out once and stored, so that newer time zone data can't change a revision.
// That's also why their offsets from UTC are claimed by `new`, and not here.
pub type Day {
  pub readonly revision: Revision,
  pub readonly breakdown: Breakdown,
  pub readonly calls: Map<Email, Call>,
  pub readonly revised_at: Moment = Moment.epoch(),
}
  // The calls are this breakdown's, and there are no others.
  // allow(slow-guard): a day has at most 1,000 people, and test/largest_day.py saves one.
  claim every person in @breakdown.people {
    call.is_right(@calls.get(person.email), @breakdown, person)
  }
  // allow(slow-guard): as above.
  claim every email, _ in @calls { @breakdown.people.any(person => person.email == email) }

pub Day is store.Row
pub Day is Equal

// Returns the breakdown as a day's first revision.
pub fn Day.new(take breakdown: Breakdown) -> Day {
  claim result.revision == 1 and identical(result.breakdown, breakdown)
  claim every _, each_call in result.calls {
    each_call.time.utc_offset == breakdown.zone().offset_at(each_call.time.at).seconds
  }

  calls = call.all_calls(breakdown, breakdown.zone())
  Day { revision: 1, breakdown, calls }
}

pub fn Day.as_revision(take self, revision: Revision, now: Moment) -> Day {
  claim result.revision == revision and result.revised_at == now
  claim identical(result.breakdown, @breakdown) and identical(result.calls, @calls)

  Day { ..self, revision, revised_at: now }
}

// Returns none if the person has no call. `local` is the breakdown's time zone, which is slow to
// load.
pub fn Day.times_of(self, local: Zone, email: Email) -> Times? {
  claim (result is not none) == @calls.has(email)
  claim if result is some(found) {
    @breakdown.scenes.first_where(scene => scene.people.has(email))?.start == found.on_set
      and (found.makeup is none or found.makeup == @calls.get(email)?.time)
  }

  // The times begin at the call, and leave each step its minutes. A Moment's sums stop at the end
  // of the calendar, which is far past any start that's accepted.
  claim if result is some(found) and found.on_set.at.ms() <= time.max_millis {
    @calls.get(email)?.time.at == (found.makeup else found.wardrobe else found.on_set).at
      and every person in @breakdown.people {
        if person.email == email { found.leave_exact_minutes(person) }
      }
  }

  // Nobody is due on set after one of their scenes has started.
  claim if result is some(found) {
    every scene in @breakdown.scenes {
      if scene.people.has(email) { found.on_set.at <= scene.start.at }
    }
  }

  // Wardrobe is shown as the clocks are then, unless the zone's rules have changed since the save.
  claim if result is some(found)
      and found.wardrobe is some(wardrobe)
      and @calls.get(email) is some(called) {
    if [called.time, found.on_set].all(
      saved => saved.utc_offset == local.offset_at(saved.at).seconds
    ) {
      wardrobe.utc_offset == local.offset_at(wardrobe.at).seconds
    } else {
      wardrobe.utc_offset == called.time.utc_offset
    }
  }

  given = try @calls.get(email)
  person = @breakdown.people.first_where(it => it.email == email)
    else panic("a call is for one of the day's people")
  first = @breakdown.scenes.first_where(scene => scene.people.has(email))
    else panic("whoever has a call is in a scene")
  Times(person, given.time, first.start, local)
}

// Returns the revision that saving `edited` would make. The same breakdown again makes none.
pub fn next_revision(latest: Day?, edited: Day) -> Revision? {
  if latest is some(day) and day.breakdown == edited.breakdown { return none }
  (latest?.revision else 0) + 1
}

// What a revision has to say to a person. With no call, it says that they aren't needed.
pub data Letter { revision: Revision, call: Call? }

pub fn Day.letter_to(self, email: Email) -> Letter {
  claim result.revision == @revision and result.call == @calls.get(email)

  Letter { revision: @revision, call: @calls.get(email) }
}
