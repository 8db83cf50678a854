// Times as the clocks on set show them.
import time { Date }
import zone { Zone }

// An instant, and how far the local clocks are ahead of UTC then. Arithmetic is done on the
// instant, so that midnight and clock changes need no care.
pub data LocalTime { at: Moment, utc_offset: zone.OffsetSeconds }

pub fn LocalTime.in_zone(local: Zone, at: Moment) -> LocalTime {
  claim result.at == at and result.utc_offset == local.offset_at(at).seconds

  LocalTime { at, utc_offset: local.offset_at(at).seconds }
}

// Returns whether the zone's clocks show this instant with this offset.
pub fn LocalTime.is_in(self, local: Zone) -> Bool { @utc_offset == local.offset_at(@at).seconds }

pub type Misread = malformed | skipped | ambiguous | wrong_offset

// Reads a time such as 2027-03-02T21:30. It may end in its offset from UTC, and has to if the
// clocks show it twice.
pub fn LocalTime.parse(local: Zone, text: Str) -> LocalTime {
  claim if succeeds { result.utc_offset == local.offset_at(result.at).seconds }

  if not has_every_digit(text) { fail Misread.malformed }
  parsed = zone.parse("%FT%R", text) else zone.parse("%FT%R%:z", text) else fail Misread.malformed
  if parsed.offset is some(offset) {
    given = LocalTime.in_zone(local, parsed.moment() else fail Misread.malformed)
    if given.utc_offset != offset { fail Misread.wrong_offset }
    return given
  }

  match parsed.moment_in(local) {
    :unique(at) => LocalTime.in_zone(local, at)
    :ambiguous(_, _) => fail Misread.ambiguous
    :skipped(_, _) => fail Misread.skipped
  }
}

// `zone.parse` takes a number that's short of a digit, so it would read T07:3 as 07:03.
fn has_every_digit(text: Str) -> Bool {
  shape = "0000-00-00T00:00"
  text.size >= shape.size and every i in 0..shape.size { text[i].is_digit() == shape[i].is_digit() }
}

pub fn LocalTime.date(self) -> Date { time.date(@at + Duration.from_seconds(@utc_offset)) }

// Takes a strftime pattern.
pub fn LocalTime.format(self, pattern: Str) -> Text {
  zone.Offset { seconds: @utc_offset, name: "" }.format(pattern, @at)
}

// Returns a form that `parse` reads back, as in 2027-03-02T21:30+01:00.
pub fn LocalTime.iso(self) -> Text { @format("%FT%R%:z") }
