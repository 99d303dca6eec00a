// Compares weekly entries with a slow model, which reads a zone's clocks every quarter of an hour.
import autoscale { Entry, Policy, Settings, State, Weekday, Weekly }
import time { Date, TimeOfDay }
import tzdata
import zone { LocalTime }
import ./helpers { date_of, with_schedule }

// Each has a local date on which its clocks change, apart from UTC.
table Place              | time_zone: Str        | date: Str {
  utc                    | "UTC"                 | "2028-02-29"
  forward                | "America/New_York"    | "2027-03-14"
  back                   | "America/New_York"    | "2027-11-07"
  forward_at_midnight    | "America/Santiago"    | "2022-09-11"
  back_over_midnight     | "America/Santiago"    | "2022-04-03"
  half_an_hour           | "Australia/Lord_Howe" | "2027-10-03"
  whole_day_skipped      | "Pacific/Apia"        | "2011-12-30"
  most_of_a_day_repeated | "Pacific/Kwajalein"   | "1969-09-30"
}

// A quarter of an hour that's near midnight, since that's when clocks change.
type Quarter = Int where -5 <= it <= 13

// A day, counted from the place's date.
type Day = Int where -3 <= it <= 8

data Shift {
  first_day: Weekday,
  other_days: List<Weekday>,
  from: Quarter,
  until: Quarter,
  holidays: List<Day>,
  lead_hours: Int where 0 <= it <= 200,
}

fn clock(quarter: Quarter) -> TimeOfDay { TimeOfDay.from_ms_since_midnight(0).plus(quarter * 15m) }

fn Place.day(self, day: Int) -> Date { date_of(@date).plus_days(day) else panic("it's in range") }

fn Shift.weekly(self, place: Place) -> Weekly {
  Weekly {
    days: @other_days + [@first_day],
    from: clock(@from),
    until: clock(@until),
    except_on: Set.of(@holidays.map(day => place.day(day))),
  }
}

// Each moment at which the clocks show this time, or else the first at which they're past it.
fn Place.moments(self, date: Date, of_day: TimeOfDay) -> List<Moment> {
  clocks = tzdata.load(@time_zone) else panic("it's known")
  around = List.filled_by(200, quarter => date.at(of_day) + (quarter - 100) * 15m)
  showing = around.filter(at => clocks.to_local(at) == LocalTime { date, time: of_day })
  if not showing.is_empty() { return showing }

  around.filter(at => at + 1s * clocks.offset_at(at).seconds > date.at(of_day))[..1]
}

// When the shift comes into force and ends, on each day that it starts.
fn Shift.periods(self, place: Place) -> List<(Moment, Moment)> {
  var periods = List<(Moment, Moment)>()
  for day in -8..32 {
    date = place.day(day)
    if not (@other_days + [@first_day]).has(Weekday.all[date.weekday() - 1]) { continue }
    if @holidays.any(holiday => holiday == day) { continue }

    end_date = if clock(@until) <= clock(@from) { place.day(day + 1) } else { date }
    starts = place.moments(date, clock(@from))
    ends = place.moments(end_date, clock(@until))
    periods.push((starts[0] - 3m - @lead_hours * 1h, ends[ends.size - 1]))
  }

  periods
}

test "a weekly entry is in force, and next comes into force, when the model says" (
  place: Place,
  shift: Shift,
) {
  entry = Entry {
    name: "shift",
    capacity: 20,
    when: :weekly(shift.weekly(place)),
    lead: shift.lead_hours * 1h,
  }

  policy = Policy.new(Settings { ..with_schedule([entry]), time_zone: place.time_zone })
  periods = shift.periods(place)

  // Every boundary within a week or so of the change, from both sides.
  first = place.day(-4).start_of_day()
  last = place.day(8).start_of_day()
  boundaries = [first, last] + periods.map(period => period.0) + periods.map(period => period.1)
  for boundary in boundaries.filter(at => first <= at <= last) {
    for now in [boundary - 1us, boundary] {
      decision = policy.decide(State.new(), [], 5, now)
      is_in_force = periods.any(((from, until)) => from <= now < until)
      expect decision.capacity == if is_in_force { 20 } else { 5 }
      expect decision.next_scheduled == periods.map(period => period.0).filter(at => at > now).min()
    }
  }
}
