// Weekly entries in a time zone, and on the days when its clocks change.
import autoscale { Entry, Settings, Weekly }
import ./helpers { Caller, Signal, date_of, day, hours, utc, with_schedule }

fn shift_in(time_zone: Str, weekly: Weekly) -> Settings<Signal> {
  Settings {
    ..with_schedule([Entry { name: "shift", capacity: 20, when: :weekly(weekly) }]),
    time_zone,
  }
}

fn is_in_force(settings: Settings<Signal>, now: Moment) -> Bool {
  var caller = Caller.new(settings, 5)
  caller.sees(now, 500).capacity == 20
}

fn expect_in_force(settings: Settings<Signal>, from: Moment, until: Moment) {
  var caller = Caller.new(settings, 5)
  expect caller.sees(from - 24h, 500).next_scheduled == from
  expect not is_in_force(settings, from - 1us)
  for minute in 0..(until - from) / 1m { expect is_in_force(settings, from + minute * 1m) }
  expect is_in_force(settings, until - 1us)
  expect not is_in_force(settings, until)
}

test "opening hours are local" {
  var caller = Caller.new(Settings { ..with_schedule([day()]), time_zone: "America/New_York" }, 5)
  expect caller.sees(utc("21:59", "2027-03-12"), 500).capacity == 80

  closing = caller.sees(utc("22:00", "2027-03-12"), 500)
  expect closing.capacity == 5 and closing.next_scheduled == utc("12:57", "2027-03-15")
}

test "a start that the clocks skip is at the jump" {
  settings = shift_in("America/New_York", hours([:sunday], "02:30", "04:00"))
  expect_in_force(settings, utc("06:57", "2027-03-14"), utc("08:00", "2027-03-14"))
}

test "an end that the clocks skip is at the jump" {
  settings =
    shift_in("America/New_York", hours([:sunday], "01:00", each("02:00", "02:30", "03:00")))
  expect_in_force(settings, utc("05:57", "2027-03-14"), utc("07:00", "2027-03-14"))
}

test "if the clocks skip its start and its end, an entry is in force just while its units start" {
  settings = shift_in("America/New_York", hours([:sunday], "02:15", "02:45"))
  expect_in_force(settings, utc("06:57", "2027-03-14"), utc("07:00", "2027-03-14"))
}

test "an entry that the clocks skip still comes next, even if nothing takes time to start" {
  settings = shift_in("America/New_York", hours([:sunday], "02:15", "02:45"))
  var caller = Caller.new(Settings { ..settings, startup_delay: 0s }, 5)
  expect caller.sees(utc("06:00", "2027-03-14"), 500).next_scheduled == utc("07:00", "2027-03-14")
  expect caller.sees(utc("07:00", "2027-03-14"), 500).scheduled is none
}

test "a time that comes twice is the first for a start, and the second for an end" {
  settings = shift_in("America/New_York", hours([:sunday], "01:15", "01:45"))
  expect_in_force(settings, utc("05:12", "2027-11-07"), utc("06:45", "2027-11-07"))
}

test "a whole day is 25 hours when the clocks go back" {
  settings = shift_in("America/New_York", hours([:sunday], "00:00", "00:00"))
  expect_in_force(settings, utc("03:57", "2027-11-07"), utc("05:00", "2027-11-08"))
}

test "weekdays and holidays are local" {
  mondays = Weekly {
    ..hours([:monday], "09:00", "10:00"),
    except_on: Set.of([date_of("2027-01-25")]),
  }

  settings = shift_in("Pacific/Kiritimati", mondays)
  expect_in_force(settings, utc("18:57", "2027-01-17"), utc("20:00", "2027-01-17"))
  expect not is_in_force(settings, utc("19:30", "2027-01-24"))
}

test "a period can end two days after its date, in UTC" {
  settings = shift_in("Pacific/Pago_Pago", hours([:monday], "23:00", "23:00"))
  expect_in_force(settings, utc("09:57", "2027-01-19"), utc("10:00", "2027-01-20"))
}
