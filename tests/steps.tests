import autoscale { Settings }
import ./helpers { Caller, answer, by_requests, noon, plain, under }

test "each direction has its own step limit" {
  settings = Settings { ..plain(), up_step: :units(4), down_step: :units(1) }
  expect under(settings, 10, 900) == (14, :up_step)
  expect under(settings, 10, 30) == (9, :down_step)
}

test "a change that just fits isn't blamed on the limit" {
  settings = Settings { ..plain(), up_step: :units(4) }
  expect under(settings, 10, 140) == (14, :scale_up)
  expect under(settings, 96, 9000) == (100, :maximum)
}

test "a percentage is rounded down" {
  settings = Settings {
    ..plain(),
    up_step: :percent(50, at_least: 1),
    down_step: :percent(10, at_least: 1),
  }

  expect under(settings, 19, 900) == (28, :up_step)
  expect under(settings, 19, 0) == (18, :down_step)
}

test "a small fleet moves by at_least" {
  settings = Settings { ..plain(), min: 0, up_step: :percent(100, at_least: 4) }
  expect under(settings, 0, 900) == (4, :up_step)
}

test "a limit of no units turns a direction off" {
  expect under(Settings { ..plain(), down_step: :units(0) }, 10, 0) == (10, :down_step)
}

test "a step is measured from the clamped capacity" {
  settings = Settings { ..plain(), up_step: :units(1), down_step: :percent(10, at_least: 1) }
  expect under(settings, 500, 0) == (90, :down_step)
  expect under(settings, 0, 900) == (3, :up_step)
}

test "the largest limits don't overflow" {
  most = Size.largest()
  settings = Settings {
    ..plain(),
    max: most,
    up_step: :percent(most, most),
    down_step: :percent(most, most),
  }

  expect under(settings, most, 30) == (3, :scale_down)
}

test "a step limit is for each call, even if several come at one moment" {
  var caller = Caller.new(Settings { ..by_requests(), up_step: :units(5) }, 5)
  for capacity in [10, 15, 20, 25] {
    expect answer(caller.sees(noon, 9000)) == (capacity, :up_step)
  }
}
