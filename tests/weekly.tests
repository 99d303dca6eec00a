// When a weekly entry is in force.
import autoscale { Decision, Entry, Weekday, Weekly }
import ./helpers { Caller, Signal, date_of, hours, utc, with_schedule }

fn decide_at(weekly: Weekly, now: Moment, lead: Duration = 0s) -> Decision<Signal> {
  entry = Entry { name: "shift", capacity: 20, when: :weekly(weekly), lead }
  var caller = Caller.new(with_schedule([entry]), 5)
  caller.sees(now, 500)
}

test "each weekday starts on its own day, and no other" {
  position = each(0..7)
  weekly = hours([Weekday.all[position]], "09:00", "17:00")
  for days in 0..7 {
    expect decide_at(weekly, utc("12:00") + days * 24h).capacity
      == if days == position { 20 } else { 5 }
  }
}

fn friday_nights() -> Weekly {
  Weekly { ..hours([:friday], "22:00", "06:00"), except_on: Set.of([date_of("2027-01-22")]) }
}

test "a night ends on the next day, and a holiday stops the one that would start on it" {
  expect decide_at(friday_nights(), utc("05:59", "2027-01-16")).capacity == 20
  expect decide_at(friday_nights(), utc("06:00", "2027-01-16")).capacity == 5
  expect decide_at(friday_nights(), utc("05:59", "2027-01-23")).capacity == 5
}

test "the next start skips a holiday" {
  now = utc("05:59", each("2027-01-16", "2027-01-23"))
  expect decide_at(friday_nights(), now).next_scheduled == utc("21:57", "2027-01-29")
}

test "the next start is found after years of holidays" {
  closed = Set.of(date_of("2027-01-01").through(date_of("2036-12-31")))
  expect decide_at(Weekly { ..friday_nights(), except_on: closed }, utc("12:00")).next_scheduled
    == utc("21:57", "2037-01-02")
}

test "each start counts, even of an entry that's still in force" {
  decision = decide_at(hours([:monday, :tuesday], "00:00", "00:00"), utc("12:00"))
  expect decision.capacity == 20 and decision.next_scheduled == utc("23:57")
}

test "a holiday doesn't stop the night before it" {
  nights = Weekly { ..friday_nights(), days: [:thursday, :friday] }
  expect decide_at(nights, utc("05:59", "2027-01-22")).capacity == 20
}

test "an end that's the same as the start makes a whole day" {
  mondays = hours([:monday], "00:00", "00:00")
  expect decide_at(mondays, utc("23:56:59", "2027-01-17")).capacity == 5
  expect decide_at(mondays, utc("23:57", "2027-01-17")).capacity == 20
  expect decide_at(mondays, utc("23:59")).capacity == 20
  expect decide_at(mondays, utc("00:00", "2027-01-19")).capacity == 5
}

test "a lead can reach back over days, and over a holiday" {
  expect decide_at(friday_nights(), utc("21:56:59", "2027-01-19"), lead: 240h).capacity == 5
  expect decide_at(friday_nights(), utc("21:57", "2027-01-19"), lead: 240h).capacity == 20
}

test "the longest lead keeps an entry in force until the calendar ends" {
  longest = Duration.from_ms(Int.max_value())
  expect decide_at(friday_nights(), utc("12:00"), longest).capacity == 20
  expect decide_at(friday_nights(), utc("12:00") - longest, longest).capacity == 20
  expect decide_at(friday_nights(), utc("12:00") + longest, longest).capacity == 5
  expect decide_at(friday_nights(), utc("12:00"), longest).next_scheduled is none
}
