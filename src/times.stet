// When a person is due in makeup, then in wardrobe, and then on set.
import zone { Zone }
import ./breakdown { Person }
import ./local_time { LocalTime }

// These aren't stored, since a day's breakdown and calls settle them.
pub data Times { makeup: LocalTime?, wardrobe: LocalTime?, on_set: LocalTime }

// Makeup lasts until wardrobe, if there is any, and wardrobe until the person is due on set.
pub spec fn Times.leave_exact_minutes(self, person: Person) -> Bool {
  dressing = @wardrobe else @on_set
  (@makeup is none) == (person.makeup_minutes == 0)
    and (@wardrobe is none) == (person.wardrobe_minutes == 0)
    and (@makeup else dressing).at + 1m * person.makeup_minutes == dressing.at
    and dressing.at + 1m * person.wardrobe_minutes == @on_set.at
}

// Takes the person's call time and their first scene's start, as they were saved.
pub fn Times.new(person: Person, call: LocalTime, start: LocalTime, local: Zone) -> Times {
  at = start.at - 1m * person.wardrobe_minutes

  // Newer time zone data doesn't change a saved time, so it mustn't put this one out of step.
  wardrobe = if call.is_in(local) and start.is_in(local) {
    LocalTime.in_zone(local, at)
  } else {
    LocalTime { ..call, at }
  }

  Times {
    makeup: if person.makeup_minutes > 0 { some(call) } else { none },
    wardrobe: if person.wardrobe_minutes > 0 { some(wardrobe) } else { none },
    on_set: start,
  }
}
