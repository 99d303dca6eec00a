import autoscale { Entry, Metric, Policy, Settings, SettingsError }
import ./helpers { Signal, day, hours, once, plain, with_schedule }

fn refusal(settings: Settings<Signal>) -> SettingsError? {
  _ = Policy.new(settings) catch problem { return problem }
  none
}

fn with_second(metric: Metric<Signal>) -> Settings<Signal> {
  Settings { ..plain(), metrics: plain().metrics + [metric] }
}

test "the bounds may meet, but not cross" {
  expect refusal(Settings { ..plain(), min: 0, max: 0 }) is none
  expect refusal(Settings { ..plain(), min: 5, max: 4 }) == :min_above_max
}

test "a fallback has to be within the bounds" {
  expect refusal(Settings { ..plain(), min: 1, fallback: each(1, 100) }) is none
  expect refusal(Settings { ..plain(), min: 1, fallback: each(0, 101) }) == :fallback_out_of_range
}

test "there has to be a metric" {
  expect refusal(Settings { ..plain(), metrics: [] }) == :no_metrics
}

test "a metric can't have two targets" {
  expect refusal(with_second(Metric { key: :queue, target: :per_unit(5) })) is none
  expect refusal(with_second(Metric { key: :requests, target: :per_unit(5) }))
    == :duplicate_metric(1)
}

test "a target has to be above zero" {
  expect refusal(with_second(Metric { key: :queue, target: :per_unit(0.000001) })) is none
  expect refusal(with_second(Metric { key: :queue, target: :per_unit(each(0, -1)) }))
    == :target_not_positive(1)
}

test "the target of an average has to be above zero" {
  expect refusal(with_second(Metric { key: :cpu, target: :average(0) })) == :target_not_positive(1)
}

test "the tolerance is from 0 to 99 percent" {
  expect refusal(Settings { ..plain(), tolerance_percent: each(0, 99) }) is none
  expect refusal(Settings { ..plain(), tolerance_percent: each(-1, 100) })
    == :tolerance_out_of_range
}

test "no length of time can be negative" {
  expect refusal(with_second(Metric { key: :queue, target: :per_unit(5), max_age: -1us }))
    == :negative_max_age(1)
  expect refusal(Settings { ..plain(), startup_delay: -1us }) == :negative_startup_delay
  expect refusal(Settings { ..plain(), up_window: -1us }) == :negative_window
  expect refusal(Settings { ..plain(), down_window: -1us }) == :negative_window
  expect refusal(Settings { ..plain(), max_clock_skew: -1us }) == :negative_clock_skew
}

test "a step limit in percent has to let a small fleet move" {
  expect refusal(Settings { ..plain(), up_step: :percent(50, at_least: 0) }) == :step_can_stall
  expect refusal(Settings { ..plain(), down_step: :percent(50, at_least: 0) }) == :step_can_stall
}

fn with_second_entry(entry: Entry) -> Settings<Signal> { with_schedule([day(), entry]) }

test "an entry's capacity may be outside the bounds" {
  expect refusal(with_second_entry(once("sale", each(0, 101), "12:00", "13:00"))) is none
}

test "two entries can't share a name" {
  expect refusal(with_second_entry(once("day", 90, "12:00", "13:00"))) == :duplicate_entry(1)
}

test "a lead can't be negative" {
  expect refusal(with_second_entry(Entry { ..once("sale", 90, "12:00", "13:00"), lead: -1us }))
    == :negative_lead(1)
}

test "a once entry has to end after it starts" {
  expect refusal(with_second_entry(once("sale", 90, "12:00", "12:00:00.001"))) is none
  expect refusal(with_second_entry(once("sale", 90, "12:00", each("12:00", "11:00"))))
    == :end_not_after_start(1)
}

test "a weekly entry has to have a weekday" {
  never_open = Entry { name: "night", capacity: 20, when: :weekly(hours([], "22:00", "06:00")) }
  expect refusal(with_second_entry(never_open)) == :no_weekday(1)
}

test "the time zone has to be known, even with no schedule" {
  expect refusal(Settings { ..plain(), time_zone: "Europe/Berlin" }) is none
  expect refusal(Settings { ..plain(), time_zone: each("Mars/Olympus", "", "europe/berlin") })
    == :unknown_time_zone
}

test "two policies are equal if their settings are" {
  expect Policy.new(plain()) == Policy.new(plain())
  expect Policy.new(plain()) != Policy.new(Settings { ..plain(), time_zone: "Europe/Berlin" })
}

test "a refusal says which metric is wrong" {
  expect "{SettingsError.target_not_positive(1)}" == "the target of metrics[1] must be above 0"
}

test "each refusal says what to change" {
  (problem, message) = each(
    (SettingsError.min_above_max, "min is above max"),
    (:no_metrics, "there must be at least one metric"),
    (:duplicate_metric(2), "metrics[2] has the same key as an earlier metric"),
    (:negative_max_age(3), "the max_age of metrics[3] can't be negative"),
    (:tolerance_out_of_range, "tolerance_percent must be from 0 to 99"),
    (:negative_startup_delay, "startup_delay can't be negative"),
    (:negative_window, "up_window and down_window can't be negative"),
    (:negative_clock_skew, "max_clock_skew can't be negative"),
    (:step_can_stall, "a step limit in percent must allow at least 1 unit"),
    (:unknown_time_zone, "time_zone must be an IANA name, such as America/New_York"),
    (:duplicate_entry(1), "schedule[1] has the same name as an earlier entry"),
    (:negative_lead(2), "the lead of schedule[2] can't be negative"),
    (:end_not_after_start(3), "schedule[3] must end after it starts"),
    (:no_weekday(4), "schedule[4] must have at least one weekday"),
    (:fallback_out_of_range, "fallback must be from min to max"),
  )

  expect "{problem}" == message
}
