// The terms that the claims about the schedule use. They're written from README.md and NOTES.md.
// Of the code that they judge, they call only clocks.stet, which has claims of its own.
import time { Date, DayNumber }
import zone { LocalTime, Zone }
import ./clocks { first_moment, last_moment, max_offset }
import ./schedule { Entry, Scheduled, Weekly, When }

pub spec fn is_valid_schedule(schedule: [Entry]) -> Bool {
  (every entry in schedule {
    entry.lead >= 0s and match entry.when {
      :once(period) => period.from < period.until
      :weekly(weekly) => weekly.days.size > 0
    }
  })
    and every i in 0..schedule.size {
      every j in 0..i { schedule[i].name != schedule[j].name }
    }
}

// The date on which it would end, if the calendar has it.
pub spec fn end_date(weekly: Weekly, day: DayNumber) -> Date? {
  date = Date.from_day_number(day)
  if weekly.until <= weekly.from { date.plus_days(1) } else { date }
}

pub spec fn starts_on(weekly: Weekly, day: DayNumber) -> Bool {
  date = Date.from_day_number(day)
  (any weekday in weekly.days { weekday.number == date.weekday() })
    and not weekly.except_on.has(date)
    and end_date(weekly, day) is not none
}

// When a day begins in UTC, in microseconds.
spec fn midnight(day: Int) -> Int { day * 86_400_000_000 }

pub spec fn start_on(weekly: Weekly, day: DayNumber, zone: Zone) -> Moment {
  claim midnight(day) - max_offset.micros()
    <= result.micros()
    < midnight(day + 1) + max_offset.micros()

  first_moment(zone, LocalTime { date: Date.from_day_number(day), time: weekly.from })
}

pub spec fn ends_after(weekly: Weekly, day: DayNumber, zone: Zone, at: Moment) -> Bool {
  claim if result { at.micros() < midnight(day + 2) + max_offset.micros() }

  end_date(weekly, day) is some(date)
    and at < last_moment(zone, LocalTime { date, time: weekly.until })
}

pub spec fn starts_at(when: When, zone: Zone, at: Moment) -> Bool {
  match when {
    :once(period) => period.from == at
    :weekly(weekly) => any day: DayNumber {
      starts_on(weekly, day) and start_on(weekly, day, zone) == at
    }
  }
}

// In microseconds, so that the sum is exact.
pub spec fn notice_of(entry: Entry, startup_delay: Duration) -> Int {
  startup_delay.micros() + entry.lead.micros()
}

pub spec fn is_in_force(entry: Entry, zone: Zone, startup_delay: Duration, now: Moment) -> Bool {
  notice = notice_of(entry, startup_delay)
  match entry.when {
    :once(period) => period.from.micros() - notice <= now.micros() and now < period.until
    :weekly(weekly) => any day: DayNumber {
      starts_on(weekly, day)
        and start_on(weekly, day, zone).micros() - notice <= now.micros()
        and ends_after(weekly, day, zone, now)
    }
  }
}

// Whether this is the highest entry in force, and the first listed in a tie. It's none only if no
// entry is in force.
pub spec fn is_floor(
  floor: Scheduled?,
  schedule: [Entry],
  zone: Zone,
  startup_delay: Duration,
  now: Moment,
) -> Bool {
  highest = floor
    else return every entry in schedule { not is_in_force(entry, zone, startup_delay, now) }

  (every entry in schedule {
    if is_in_force(entry, zone, startup_delay, now) { entry.capacity <= highest.capacity }
  })
    and any i in 0..schedule.size {
      schedule[i].name == highest.name
        and schedule[i].capacity == highest.capacity
        and is_in_force(schedule[i], zone, startup_delay, now)
        and every j in 0..i {
          if is_in_force(schedule[j], zone, startup_delay, now) {
            schedule[j].capacity < highest.capacity
          }
        }
    }
}

// Whether this is the earliest moment after now at which an entry comes into force. It's none only
// if there's no such moment.
pub spec fn is_next(
  next: Moment?,
  schedule: [Entry],
  zone: Zone,
  startup_delay: Duration,
  now: Moment,
) -> Bool {
  (every entry in schedule {
    every start: Moment {
      begins = start.micros() - notice_of(entry, startup_delay)
      if starts_at(entry.when, zone, start) and begins > now.micros() {
        next is some(at) and at.micros() <= begins
      }
    }
  })
    and if next is some(at) {
      at > now and any entry in schedule {
        any start: Moment {
          starts_at(entry.when, zone, start)
            and at.micros() == start.micros() - notice_of(entry, startup_delay)
        }
      }
    }
}
