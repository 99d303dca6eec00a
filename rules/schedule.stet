// Capacity that's planned in advance, and which of it is in force at a given time.
import time { Date, DayNumber, TimeOfDay }
import zone { LocalTime, Zone }
import ./clocks { first_moment, last_moment, max_offset }
import ./schedule_terms as terms

pub data Entry {
  name: Text,
  capacity: Size,
  when: When,
  // How much earlier than `startup_delay` before each start the entry comes into force.
  lead: Duration = 0s,
}

pub type When = once(Period) | weekly(Weekly)

// From one moment up to, but not including, another.
pub data Period { from: Moment, until: Moment }

// Its days, times and dates are local ones, in the settings' time zone.
pub data Weekly {
  // The days on which it starts.
  days: List<Weekday>,
  from: TimeOfDay,
  // If this isn't later than `from`, it's on the next day.
  until: TimeOfDay,
  // Dates on which it doesn't start, such as holidays.
  except_on: Set<Date> = Set(),
}

// The numbers are those of `Date.weekday`.
pub table Weekday | number: Int {
  monday          | 1
  tuesday         | 2
  wednesday       | 3
  thursday        | 4
  friday          | 5
  saturday        | 6
  sunday          | 7
}

// The entry that sets the floor, with its own capacity, whatever the bounds.
pub data Scheduled { name: Text, capacity: Size }

// The highest entry that's in force, and the first listed in a tie.
pub fn floor(schedule: [Entry], zone: Zone, startup_delay: Duration, now: Moment) -> Scheduled? {
  proved require startup_delay >= 0s and every entry in schedule { entry.lead >= 0s }

  claim terms.is_floor(result, schedule, zone, startup_delay, now)

  var highest: Scheduled? = none
  for at, entry in schedule {
    invariant terms.is_floor(highest, schedule[..at], zone, startup_delay, now)

    if highest is some(other) and other.capacity >= entry.capacity { continue }
    if entry.when.is_in_force(zone, startup_delay + entry.lead, now) {
      highest = Scheduled { name: entry.name, capacity: entry.capacity }
    }
  }

  highest
}

// The earliest moment after now at which an entry comes into force, even one that already is.
pub fn next(schedule: [Entry], zone: Zone, startup_delay: Duration, now: Moment) -> Moment? {
  proved require startup_delay >= 0s and every entry in schedule { entry.lead >= 0s }

  claim terms.is_next(result, schedule, zone, startup_delay, now)

  var earliest: Moment? = none
  for entry in schedule {
    notice = startup_delay + entry.lead
    start = entry.when.first_start_after(zone, now + notice) else continue
    earliest = min(start - notice, earliest else (start - notice))
  }

  earliest
}

// `notice` is how long before each start the entry comes into force.
fn When.is_in_force(self, zone: Zone, notice: Duration, now: Moment) -> Bool {
  match self {
    :once(period) => period.is_in_force(notice, now)
    :weekly(weekly) => weekly.is_in_force(zone, notice, now)
  }
}

fn When.first_start_after(self, zone: Zone, after: Moment) -> Moment? {
  claim if result is some(first) { first > after and terms.starts_at(self, zone, first) }
  claim every start: Moment {
    if start > after and terms.starts_at(self, zone, start) {
      result is some(first) and first <= start
    }
  }

  match self {
    :once(period) => if period.from > after { period.from } else { none }
    :weekly(weekly) => weekly.first_start_after(zone, after)
  }
}

fn Period.is_in_force(self, notice: Duration, now: Moment) -> Bool {
  @from - now <= notice and now < @until
}

fn Weekly.is_in_force(self, zone: Zone, notice: Duration, now: Moment) -> Bool {
  claim result == any day: DayNumber {
    terms.starts_on(self, day)
      and terms.start_on(self, day, zone) - now <= notice
      and terms.ends_after(self, day, zone, now)
  }

  // However long the notice, this ends at the first start that's still to come.
  for day in day_of(now - 24h - max_offset)..=day_of(now + notice + max_offset) {
    invariant every earlier: DayNumber {
      if earlier < day
          and terms.starts_on(self, earlier)
          and terms.start_on(self, earlier, zone) - now <= notice {
        not terms.ends_after(self, earlier, zone, now)
      }
    }

    if @period_on(day, zone) is some(period) and period.is_in_force(notice, now) { return true }
  }

  false
}

fn Weekly.first_start_after(self, zone: Zone, after: Moment) -> Moment? {
  claim if result is some(first) {
    first > after and any day: DayNumber {
      terms.starts_on(self, day) and terms.start_on(self, day, zone) == first
    }
  }

  claim every day: DayNumber {
    if terms.starts_on(self, day) and terms.start_on(self, day, zone) > after {
      result is some(first) and first <= terms.start_on(self, day, zone)
    }
  }

  var first: Moment? = none
  for day in day_of(after - max_offset)..=last_day {
    invariant every earlier: DayNumber {
      if earlier < day
          and terms.starts_on(self, earlier)
          and terms.start_on(self, earlier, zone) > after {
        first is some(start) and start <= terms.start_on(self, earlier, zone)
      }
    }

    // From here on, no change of the clocks could make a day start sooner.
    if first is some(start) and day > day_of(start + max_offset) { break }
    period = @period_on(day, zone) else continue
    if period.from > after { first = min(period.from, first else period.from) }
  }

  first
}

// The period that starts on this day, if there is one.
fn Weekly.period_on(self, day: DayNumber, zone: Zone) -> Period? {
  claim (result is not none) == terms.starts_on(self, day)
  claim if result is some(period) {
    period.from == terms.start_on(self, day, zone)
      and every at: Moment { (at < period.until) == terms.ends_after(self, day, zone, at) }
  }

  date = Date.from_day_number(day)
  weekday = date.weekday()
  if not @days.any(chosen => chosen.number == weekday) or @except_on.has(date) { return none }

  end_date = if @until > @from { date } else { try date.plus_days(1) }
  Period {
    from: first_moment(zone, LocalTime { date, time: @from }),
    until: last_moment(zone, LocalTime { date: end_date, time: @until }),
  }
}

const last_day = Date { year: 9999, month: 12, day: 31 }.day_number()

// The day in UTC, or the nearest that the calendar has.
fn day_of(at: Moment) -> DayNumber {
  claim result == at.micros().floor_div(24h.micros()).clamp(-719_528, last_day)

  time.date(at).day_number()
}
