import autoscale {
  Amount, Decision, Entry, Measurement, Metric, Period, Policy, Reason, Settings, State, Weekday,
  Weekly,
}
import json
import time

pub type Signal = requests | queue | cpu

// From 2 to 100 servers, which each take 10 requests a second. Each test turns on what it's about.
pub fn plain() -> Settings<Signal> {
  Settings {
    min: 2,
    max: 100,
    metrics: [Metric { key: :requests, target: :per_unit(10) }],
    tolerance_percent: 0,
    down_window: 0s,
  }
}

// Adds a queue, of which each server takes 5 jobs.
pub fn with_queue() -> Settings<Signal> {
  Settings { ..plain(), metrics: plain().metrics + [Metric { key: :queue, target: :per_unit(5) }] }
}

// From 1 to 100 servers, which each take 100 requests a second. The rest are the defaults.
pub fn by_requests() -> Settings<Signal> {
  Settings { min: 1, max: 100, metrics: [Metric { key: :requests, target: :per_unit(100) }] }
}

// The same, but the servers should be 60% busy.
pub fn by_cpu() -> Settings<Signal> {
  Settings { ..by_requests(), metrics: [Metric { key: :cpu, target: :average(60) }] }
}

// Like `plain`, but for servers that should be 60% busy, and take 3 minutes to start.
pub fn slow_to_start() -> Settings<Signal> {
  Settings { ..plain(), metrics: by_cpu().metrics, startup_delay: 3m, max_clock_skew: 0s }
}

// A queue that isn't waited for, of which each server takes 10 jobs.
pub fn optional_queue() -> Metric<Signal> {
  Metric { key: :queue, target: :per_unit(10), is_required: false }
}

pub const noon = Moment.from_seconds(1_800_014_400)

pub fn measured(key: Signal, value: Amount, at: Moment = noon) -> Measurement<Signal> {
  Measurement { key, value, at }
}

// A first call, at noon.
pub fn decide(
  settings: Settings<Signal>,
  current: Int,
  measurements: [Measurement<Signal>],
) -> Decision<Signal> {
  Policy.new(settings).decide(State.new(), measurements, current, noon)
}

pub fn answer(decision: Decision<Signal>) -> (Int, Reason) { (decision.capacity, decision.reason) }

// The recommendation, and how much was starting.
pub fn order(decision: Decision<Signal>) -> (Int, Int) { (decision.capacity, decision.starting) }

// The answer to one fresh measurement of the requests.
pub fn under(settings: Settings<Signal>, current: Int, requests: Amount) -> (Int, Reason) {
  answer(decide(settings, current, [measured(:requests, requests)]))
}

// A caller that follows every recommendation at once. To resize its fleet, set `capacity`.
pub data Caller { policy: Policy<Signal>, capacity: Int, state: State, may_restart: Bool = false }

pub fn Caller.new(settings: Settings<Signal>, capacity: Int) -> Caller {
  Caller { policy: Policy.new(settings), capacity, state: State.new() }
}

// This one tries each call both with and without a restart before it.
pub fn Caller.restarting(settings: Settings<Signal>, capacity: Int) -> Caller {
  Caller { ..Caller.new(settings, capacity), may_restart: true }
}

pub fn Caller.ask(edit self, now: Moment, measurements: [Measurement<Signal>]) -> Decision<Signal> {
  if @may_restart and each(false, true) { @restart() }
  decision = @policy.decide(@state, measurements, @capacity, now)
  @state = decision.state
  @capacity = decision.capacity
  decision
}

// Asks with one measurement of the first metric, which is fresh unless it's given a date.
pub fn Caller.sees(
  edit self,
  now: Moment,
  load: Amount,
  dated: Moment? = none,
) -> Decision<Signal> {
  @ask(now, [measured(@policy.settings.metrics[0].key, load, dated else now)])
}

// Saves the state and loads it again, as a program that exits between calls does.
pub fn Caller.restart(edit self) { @state = json.decode<State>(json.encode(@state)) }

// A state from before recommendations were saved. At noon, 50 units had a demand of 50.
pub fn older_state() -> State {
  json.decode<State>(
    `{"peaks":{"samples":[{"at":"2027-01-15T12:00:00.000Z","demand":50}]},`
      + `"troughs":{"samples":[{"at":"2027-01-15T12:00:00.000Z","demand":50}]},`
      + `"fleet":{"spans":[{"until":"2027-01-15T12:00:00.000Z","capacity":50}]}}`
  )
}

pub fn date_of(text: Str) -> time.Date { time.Date.parse(text) else panic("that's not a date") }

fn time_of(text: Str) -> time.TimeOfDay {
  time.TimeOfDay.parse(text) else panic("that's not a time of day")
}

// A time in UTC, such as "08:57" or "16:59:59", on Monday 2027-01-18 unless a date is given.
pub fn utc(clock: Str, date: Str = "2027-01-18") -> Moment { date_of(date).at(time_of(clock)) }

pub fn once(name: Str, capacity: Size, from: Str, until: Str) -> Entry {
  Entry { name, capacity, when: :once(Period { from: utc(from), until: utc(until) }) }
}

pub fn hours(days: List<Weekday>, from: Str, until: Str) -> Weekly {
  Weekly { days, from: time_of(from), until: time_of(until) }
}

pub fn day() -> Entry {
  opening = hours([:monday, :tuesday, :wednesday, :thursday, :friday], "09:00", "17:00")
  Entry { name: "day", capacity: 80, when: :weekly(opening) }
}

// Adds a schedule to `by_requests`, for servers that take 3 minutes to start and can go at once.
pub fn with_schedule(schedule: List<Entry>) -> Settings<Signal> {
  Settings { ..by_requests(), startup_delay: 3m, down_window: 0s, schedule }
}
