// Follows the recommendations with a simulated fleet, whose averages come from the servers that
// have really started. The answers are judged by the true load, which the package never sees.
import autoscale { Amount, Measurement, Metric, Policy, Settings, StepLimit }
import ./helpers { Caller, Signal, measured, noon }

type Seconds = Int where 0 <= it <= 4
type Wait = Int where 1 <= it <= 4
type Servers = Int where 1 <= it <= 30

// In percent of one server's CPU.
type Load = Int where 0 <= it <= 2000

const target = 60
const most_servers = 30

data Setup {
  servers: Servers,
  tolerance_percent: Int where 0 <= it <= 30,
  startup_delay: Int where 0 <= it <= 8,
  up_window: Seconds,
  down_window: Seconds,
  up_step: Servers?,
  down_step: Servers?,
  skew: Seconds,
}

// How one turn of the loop goes.
data Turn {
  wait: Wait,
  // The monitor reports what it saw this many turns ago.
  lag: Int where 0 <= it <= 2,
  // Its clock is this far ahead, up to the allowed skew.
  ahead: Seconds,
  // The servers that are ordered start this much sooner than the delay says.
  early: Seconds?,
}

// Somebody else sets the fleet's size, in place of the last recommendation. Both times count from
// the last call, and go no further than the next.
data Outside { servers: Servers, resized_after: Wait, measured_after: Wait }

fn step_limit(units: Servers?) -> StepLimit {
  if units is some(limit) { :units(limit) } else { :unlimited }
}

fn Setup.settings(self) -> Settings<Signal> {
  Settings {
    min: 1,
    max: most_servers,
    metrics: [Metric { key: :cpu, target: :average(Amount(target)), max_age: 8s }],
    tolerance_percent: @tolerance_percent,
    startup_delay: @startup_delay * 1s,
    up_window: @up_window * 1s,
    down_window: @down_window * 1s,
    up_step: step_limit(@up_step),
    down_step: step_limit(@down_step),
    max_clock_skew: @skew * 1s,
  }
}

fn needed(load: Load) -> Int { load.ceil_div(target).clamp(1, most_servers) }

fn Setup.tolerates(self, load: Load, servers: Int) -> Bool {
  planned = servers * target
  (load - planned).abs() * 100 <= planned * @tolerance_percent
}

data Report { measurement: Measurement<Signal>, load: Load }

// When a call with data was made, and the capacity that the true load behind that data called for.
data Need { at: Int, servers: Int }

data Site {
  setup: Setup,
  caller: Caller,
  // When each server starts, in the order that they were ordered.
  starts: List<Int>,
  reports: List<Report> = [],
  needs: List<Need> = [],
  now: Int = 0,
}

fn Site.new(setup: Setup) -> Site {
  Site {
    setup,
    caller: Caller.new(setup.settings(), setup.servers),
    starts: List.filled(setup.servers, 0),
  }
}

fn Site.resize(edit self, turn: Turn, servers: Int, at: Int) {
  @starts.truncate(servers)
  @starts.grow_to(servers, at + @setup.startup_delay - (turn.early else 0))
}

fn Site.measure(edit self, turn: Turn, load: Load, at: Int) {
  serving = @starts.count(start => start <= at)
  dated = at + min(turn.ahead, @setup.skew)
  measurement = measured(:cpu, Amount(load).div(serving, :floor), noon + dated * 1s)
  @reports.push(Report { measurement, load })
}

// Makes the next call. Returns the true load behind what was reported.
fn Site.ask(edit self, turn: Turn) -> Load {
  @now += turn.wait
  @caller.capacity = @starts.size
  report = @reports[max(@reports.size - 1 - turn.lag, 0)]
  decision = @caller.ask(noon + @now * 1s, [report.measurement])

  // In every run, the scale-up window only holds the fleet back for a load that needed no more.
  if decision.reason is :up_window {
    expect @needs.any(it => @now - it.at <= @setup.up_window and it.servers <= decision.capacity)
  }

  settings = @caller.policy.settings
  current = @starts.size.clamp(settings.min, settings.max)
  servers = if @setup.tolerates(report.load, current) { current } else { needed(report.load) }
  @needs.push(Need { at: @now, servers })
  report.load
}

// Follows the last recommendation at once, and later measures and asks.
fn Site.run(edit self, turn: Turn, load: Load) -> Load {
  @resize(turn, @caller.capacity, @now)
  @measure(turn, load, @now + turn.wait)
  @ask(turn)
}

// The same, but the monitor can't be reached. A later turn's lag may still bring its measurement.
fn Site.run_blind(edit self, turn: Turn, load: Load) {
  @resize(turn, @caller.capacity, @now)
  @now += turn.wait
  @measure(turn, load, @now)
  _ = @caller.ask(noon + @now * 1s, [])
}

fn Site.run_resized(edit self, turn: Turn, load: Load, outside: Outside) -> Load {
  resized_at = @now + min(outside.resized_after, turn.wait)
  measured_at = @now + min(outside.measured_after, turn.wait)
  if measured_at < resized_at { @measure(turn, load, measured_at) }
  @resize(turn, outside.servers, resized_at)
  if measured_at >= resized_at { @measure(turn, load, measured_at) }
  @ask(turn)
}

test "under a steady load, the fleet settles without overshooting or turning back" (
  setup: Setup,
  load: Load,
  first: Turn,
  others: List<Turn>,
) {
  turns = [first] + others
  var site = Site.new(setup)
  for count in 0..300 {
    before = site.caller.capacity
    _ = site.run(turns[count % turns.size], load)
    expect min(before, needed(load)) <= site.caller.capacity <= max(before, needed(load))
  }

  expect site.caller.capacity == needed(load) or setup.tolerates(load, site.caller.capacity)
}

test "under a changing load, no change goes past what the reported load needs" (
  setup: Setup,
  turns: List<(Turn, Load)>,
) {
  var site = Site.new(setup)
  for (turn, load) in turns {
    before = site.caller.capacity
    enough = needed(site.run(turn, load))
    expect min(before, enough) <= site.caller.capacity <= max(before, enough)
  }
}

test "no change overshoots if the bounds move, and leave the fleet outside them" (
  setup: Setup,
  turns: List<(Turn, Load, Servers, Servers)>,
) {
  var site = Site.new(setup)
  for (turn, load, one_bound, other_bound) in turns {
    low = min(one_bound, other_bound)
    high = max(one_bound, other_bound)
    site.caller.policy = Policy.new(Settings { ..setup.settings(), min: low, max: high })

    before = site.caller.capacity.clamp(low, high)
    enough = needed(site.run(turn, load))
    expect min(before, enough) <= site.caller.capacity <= max(before, enough)
  }
}

test "no change overshoots if somebody else resizes the fleet, at any moment between two calls" (
  setup: Setup,
  first: (Turn, Load),
  turns: List<(Turn, Load, Outside?)>,
) {
  var site = Site.new(setup)
  _ = site.run(first.0, first.1)
  for (turn, load, outside) in turns {
    reported = if outside is some(change) and change.servers != site.caller.capacity {
      site.run_resized(turn, load, change)
    } else {
      site.run(turn, load)
    }

    before = site.starts.size
    expect min(before, needed(reported)) <= site.caller.capacity <= max(before, needed(reported))
  }
}

test "no change overshoots after an outage, while the fallback's units start" (
  setup: Setup,
  fallback: Servers,
  turns: List<(Turn, Load, Bool)>,
) {
  var site = Site.new(setup)
  site.caller.policy = Policy.new(Settings { ..setup.settings(), fallback })
  for (turn, load, is_reachable) in turns {
    before = site.caller.capacity
    if is_reachable {
      enough = needed(site.run(turn, load))
      expect min(before, enough) <= site.caller.capacity <= max(before, enough)
    } else {
      site.run_blind(turn, load)
      reach = before + (setup.up_step else most_servers)
      expect site.caller.capacity == Int(fallback).clamp(before, reach)
    }
  }
}
