// Which moment a local time means, where the clocks skip it or show it twice.
import tzdata
import zone { LocalTime, Zone }

// No zone's clocks are further than this from UTC, by the range of `zone.OffsetSeconds`.
pub const max_offset = 170h

// The default is built directly, since loading a zone takes far longer than a decision.
pub fn zone_named(name: Str) -> Zone? {
  if name == "UTC" { Zone.new_utc() } else { tzdata.load(name) }
}

// For a start. Of a time that comes twice, it's the first.
pub fn first_moment(zone: Zone, wall: LocalTime) -> Moment {
  claim wall.is_near(result)
  claim every at: Moment {
    if 0 < wall.date.year < 9999 and zone.shows(at, wall) {
      zone.shows(result, wall) and result <= at
    }
  }

  match zone.to_moment(wall) {
    :unique(moment) | :ambiguous(moment, _) => moment
    :skipped(earliest, latest) => jump_between(zone, earliest, latest)
  }
}

// For an end. Of a time that comes twice, it's the second.
pub fn last_moment(zone: Zone, wall: LocalTime) -> Moment {
  claim wall.is_near(result)
  claim every at: Moment {
    if 0 < wall.date.year < 9999 and zone.shows(at, wall) {
      zone.shows(result, wall) and result >= at
    }
  }

  match zone.to_moment(wall) {
    :unique(moment) | :ambiguous(_, moment) => moment
    :skipped(earliest, latest) => jump_between(zone, earliest, latest)
  }
}

// When the clocks jumped, given that it was after `earliest` and no later than `latest`.
fn jump_between(zone: Zone, earliest: Moment, latest: Moment) -> Moment {
  if zone.next_change(earliest) is some(change) and change < latest { change } else { latest }
}
