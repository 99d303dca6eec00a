// How the schedule's floor meets the other rules.
import autoscale { Amount, Entry, Reason, Scheduled, Settings }
import ./helpers { Caller, Signal, answer, by_cpu, day, older_state, once, utc, with_schedule }

fn shop() -> Settings<Signal> { with_schedule([day()]) }

test "capacity is ready for the start, and goes at the end" {
  var caller = Caller.new(shop(), 5)
  before = caller.sees(utc("08:56:59"), 500)
  expect answer(before) == (5, :on_target) and before.scheduled is none
  expect before.next_scheduled == utc("08:57")

  opening = caller.sees(utc("08:57"), 500)
  expect answer(opening) == (80, :scheduled) and opening.demand?.capacity == 5
  expect opening.scheduled == Scheduled { name: "day", capacity: 80 }
  expect opening.next_scheduled == utc("08:57", "2027-01-19")

  waiting = caller.sees(utc("08:58"), 500)
  expect waiting.capacity == 80 and waiting.starting == 75

  busy = caller.sees(utc("12:00"), 9500)
  expect answer(busy) == (95, :scale_up) and busy.scheduled?.name == "day"
  expect answer(caller.sees(utc("16:59:59"), 500)) == (80, :scheduled)
  expect answer(caller.sees(utc("17:00"), 500)) == (5, :scale_down)
}

test "an entry is in force to the microsecond" {
  (now, capacity) =
    each((utc("08:57") - 1us, 5), (utc("08:57"), 80), (utc("17:00") - 1us, 80), (utc("17:00"), 5))

  var caller = Caller.new(with_schedule([each(day(), once("day", 80, "09:00", "17:00"))]), 5)
  expect caller.sees(now, 500).capacity == capacity
}

test "neither window holds the floor back, or remembers it" {
  (late_load, closing) = each((500, (5, Reason.scale_down)), (3000, (30, Reason.down_window)))
  var caller = Caller.new(Settings { ..shop(), up_window: 10m, down_window: 5m }, 5)
  for minute in 0..490 {
    now = utc("08:50") + minute * 1m
    decision = caller.sees(now, Amount(if now == utc("16:58") { late_load } else { 500 }))
    expect decision.capacity == if now < utc("08:57") { 5 } else { 80 }
  }

  expect answer(caller.sees(utc("17:00"), 500)) == closing
}

test "the tolerance doesn't hold the floor back" {
  var caller = Caller.new(shop(), 79)
  expect answer(caller.sees(utc("12:00"), 7900)) == (80, :scheduled)
}

fn climbing() -> Settings<Signal> {
  Settings { ..with_schedule([Entry { ..day(), lead: 2m }]), up_step: :units(30) }
}

test "a lead gives a step limit time to climb" {
  var caller = Caller.new(climbing(), 5)
  expect answer(caller.sees(utc("08:54"), 500)) == (5, :on_target)
  expect answer(caller.sees(utc("08:55"), 500)) == (35, :up_step)
  expect answer(caller.sees(utc("08:56"), 500)) == (65, :up_step)
  expect answer(caller.sees(utc("08:57"), 500)) == (80, :scheduled)
}

test "the maximum holds the floor down, and wins a tie with the step limit" {
  most: Size = each(60, 65)
  var caller = Caller.new(Settings { ..climbing(), max: most }, 5)
  expect caller.sees(utc("08:54"), 500).capacity == 5
  expect answer(caller.sees(utc("08:55"), 500)) == (35, :up_step)
  for clock in ["08:56", "08:57"] {
    decision = caller.sees(utc(clock), 500)
    expect answer(decision) == (most, :maximum) and decision.scheduled?.capacity == 80
  }
}

test "a floor that's reached is the reason, even if it's right at both limits" {
  var caller = Caller.new(Settings { ..shop(), max: 80, up_step: :units(75) }, 5)
  expect answer(caller.sees(utc("09:00"), 500)) == (80, :scheduled)
}

test "a floor that raises nothing isn't the reason" {
  var caller = Caller.new(shop(), 5)
  expect answer(caller.sees(utc("09:00"), 8000)) == (80, :scale_up)
}

test "a clamp that makes the whole change gives its own reason, even at the floor" {
  var caller = Caller.new(Settings { ..shop(), max: 80 }, 120)
  expect answer(caller.sees(utc("09:00"), 500)) == (80, :maximum)
}

test "missing data doesn't hold back a rise to the floor, but does hold the fall from it" {
  var caller = Caller.new(shop(), 5)
  opening = caller.ask(utc("08:57"), [])
  expect answer(opening) == (80, :scheduled)
  expect opening.demand is none and opening.missing == [:requests]
  expect answer(caller.ask(utc("17:00"), [])) == (80, :missing_data)
  expect caller.sees(utc("17:01"), 500).capacity == 5
}

test "a call without data counts as a demand for the units that it had, and not for the floor" {
  var raised = Caller.new(Settings { ..shop(), down_window: 5m }, 5)
  expect raised.ask(utc("16:59"), []).capacity == 80
  expect answer(raised.sees(utc("17:00"), 500)) == (5, :scale_down)

  var held = Caller.new(Settings { ..shop(), down_window: 5m }, 5)
  expect held.sees(utc("16:58"), 500).capacity == 80
  expect answer(held.ask(utc("16:59"), [])) == (80, :missing_data)
  expect answer(held.sees(utc("17:04"), 500)) == (80, :down_window)
  expect answer(held.sees(utc("17:04:01"), 500)) == (5, :scale_down)
}

test "the highest entry sets the floor, and the first listed wins a tie" {
  schedule = [day(), once("sale", 90, "12:00", "13:00"), once("audit", 90, "12:00", "14:00")]
  var caller = Caller.new(with_schedule(schedule), 5)
  expect caller.sees(utc("11:00"), 500).next_scheduled == utc("11:57")
  for (clock, capacity, name) in [
    ("11:00", 80, "day"),
    ("11:57", 90, "sale"),
    ("13:00", 90, "audit"),
    ("14:00", 80, "day"),
  ] {
    decision = caller.sees(utc(clock), 500)
    expect decision.capacity == capacity and decision.scheduled?.name == name
  }
}

test "the next entry to come into force needn't be the next to start, or be listed first" {
  sale = Entry { ..once("sale", 10, "13:00", "14:00"), lead: 2h }
  var caller = Caller.new(with_schedule([once("audit", 90, "12:00", "14:00"), sale]), 5)
  expect caller.sees(utc("10:57") - 1us, 500).next_scheduled == utc("10:57")
  expect caller.sees(utc("10:57"), 500).next_scheduled == utc("11:57")
  expect caller.sees(utc("11:57"), 500).next_scheduled is none
}

test "with no schedule, nothing is in force or to come" {
  var caller = Caller.new(with_schedule([]), 5)
  decision = caller.sees(utc("12:00"), 500)
  expect decision.scheduled is none and decision.next_scheduled is none
}

test "an entry below the minimum is named, and changes nothing" {
  var caller = Caller.new(with_schedule([once("night", 0, "00:00", "06:00")]), 5)
  decision = caller.sees(utc("03:00"), 500)
  expect answer(decision) == (5, :on_target) and decision.scheduled?.name == "night"
}

test "an average allows for scheduled units while they start" {
  var caller = Caller.new(Settings { ..shop(), metrics: by_cpu().metrics }, 5)
  expect caller.sees(utc("08:56"), 60).capacity == 5
  expect answer(caller.sees(utc("08:57"), 60)) == (80, :scheduled)
  if each(false, true) { caller.restart() }

  waiting = caller.sees(utc("08:59"), 100)
  expect answer(waiting) == (80, :on_target) and waiting.starting == 75
  expect answer(caller.sees(utc("09:01"), 72)) == (96, :scale_up)
}

test "a state that was saved before there were schedules works with one" {
  var caller = Caller.new(Settings { ..shop(), down_window: 5m }, 50)
  caller.state = older_state()
  expect answer(caller.sees(utc("08:56"), 500)) == (50, :down_window)
  expect answer(caller.sees(utc("08:57"), 500)) == (80, :scheduled)
}
