// Compares the package with a slow model, which keeps an entry for every call and counts in whole
// seconds.
import autoscale {
  Amount, Demand, Entry, Metric, Period, Policy, Reason, Scheduled, Settings, StepLimit, When,
}
import ./helpers { Caller, Signal, measured, noon }

// Small ranges make ties and exact boundaries common.
type Few = Int where 0 <= it <= 4
type Positive = Int where 1 <= it <= 4
type Capacity = Int where -1 <= it <= 26
type Spare = Int where 0 <= it <= 20
type Load = Int where 0 <= it <= 12

data Rule { target: Positive, is_average: Bool, is_required: Bool, max_age: Few }
type Limit = unlimited | units(Few) | quarters(Few, Positive)

// A once entry, which is named for its position. calendar.tests has the model of weekly ones.
data Booking {
  capacity: Int where 0 <= it <= 26,
  from: Int where -4 <= it <= 30,
  length: Int where 1 <= it <= 12,
  lead: Few,
}

data Setup {
  min: Few,
  room: Int where 0 <= it <= 20,
  requests: Rule,
  queue: Rule?,
  tolerance_tenths: Few,
  startup_delay: Few,
  up_window: Few,
  down_window: Few,
  up_step: Limit,
  down_step: Limit,
  skew: Int where 0 <= it <= 2,
  bookings: List<Booking>,
  // How far the fallback is above the minimum. It wraps round at the maximum.
  spare: Spare?,
}

fn Setup.fallback(self) -> Size? { @spare.map(spare => Size(@min + spare % (@room + 1))) }

data Reading { key: Signal, value: Int where -1 <= it <= 30, age: Int where -3 <= it <= 5 }

// `resized` is a capacity that somebody set by hand. `load` is a fresh measurement of the requests.
data Call { wait: Positive, resized: Capacity?, load: Load?, others: List<Reading> }

fn Call.readings(self) -> List<Reading> {
  value = @load else return @others
  @others + [Reading { key: :requests, value, age: 0 }]
}

fn Setup.rules(self) -> List<(Signal, Rule)> {
  if @queue is some(queue) {
    [(:requests, @requests), (:queue, queue)]
  } else {
    [(:requests, @requests)]
  }
}

fn Limit.step(self) -> StepLimit {
  match self {
    :unlimited => :unlimited
    :units(units) => :units(units)
    :quarters(quarters, at_least) => :percent(quarters * 25, at_least)
  }
}

fn Setup.schedule(self) -> List<Entry> {
  var entries = List<Entry>()
  for at, booking in @bookings {
    from = noon + booking.from * 1s
    when = When.once(Period { from, until: from + booking.length * 1s })
    entries.push(Entry { name: "{at}", capacity: booking.capacity, when, lead: booking.lead * 1s })
  }

  entries
}

fn Setup.settings(self) -> Settings<Signal> {
  Settings {
    min: @min,
    max: @min + @room,
    metrics: @rules().map(((key, rule)) => Metric<Signal> {
      key,
      target: if rule.is_average {
        :average(Amount(rule.target))
      } else {
        :per_unit(Amount(rule.target))
      },
      is_required: rule.is_required,
      max_age: rule.max_age * 1s,
    }),
    tolerance_percent: @tolerance_tenths * 10,
    startup_delay: @startup_delay * 1s,
    up_window: @up_window * 1s,
    down_window: @down_window * 1s,
    up_step: @up_step.step(),
    down_step: @down_step.step(),
    max_clock_skew: @skew * 1s,
    schedule: @schedule(),
    fallback: @fallback(),
  }
}

// An unexpected change. `between` has each time at which the fleet could have had either size.
// Those are in half seconds, so that there's one between calls that are a second apart.
data Surprise { old_size: Int, new_size: Int, seen: Int, between: List<Int> }

// Each pair holds a time and a capacity.
data Model {
  setup: Setup,
  sizes: List<(Int, Int)> = [],
  peaks: List<(Int, Int)> = [],
  dips: List<(Int, Int)> = [],
  set_back_to: Int? = none,
  surprises: List<Surprise> = [],
  recommended: Int = 0,
  last_demand: Int = 0,
}

// The first call that was made in this second or later, or else the last call.
fn Model.call_at(self, second: Int) -> Int {
  @sizes.find_where(size => size.0 >= second) else (@sizes.size - 1)
}

// How much of what one call saw had started by this second.
fn Model.ready(self, call: Int, second: Int) -> Int {
  var ready = @sizes[call].1
  for (seen, capacity) in @sizes[..call] {
    if second < seen + @setup.startup_delay { ready = min(ready, capacity) }
  }

  ready
}

// What a reading calls for with each number of units that could have been reporting, in order.
fn Model.answers(self, rule: Rule, reading: Reading, current: Int, now: Int) -> List<Int> {
  earliest = now - reading.age - @setup.skew
  var latest = min(now - reading.age, now)
  var latest_half = latest * 2
  if @set_back_to is some(second) and latest <= second {
    latest = second + 1
    latest_half = second * 2 + 1
  }

  var counts = List<Int>()
  for call in @call_at(earliest)..=@call_at(latest) {
    for units in @ready(call, earliest)..=@sizes[call].1 { counts.push(units) }
  }

  for surprise in @surprises {
    for half in surprise.between.filter(half => half <= latest_half) {
      if earliest * 2 <= half { counts.extend([surprise.old_size, surprise.new_size]) }
      if earliest < surprise.seen + @setup.startup_delay {
        counts.push(min(counts[0], surprise.old_size))
      }
    }
  }

  var answers = List<Int>()
  for units in counts {
    load = reading.value * (if rule.is_average { max(units, 1) } else { 1 })
    planned = rule.target * current
    is_close = (load - planned).abs() * 10 <= planned * @setup.tolerance_tenths
    answers.push(if is_close { current } else { load.ceil_div(rule.target) })
  }

  answers.sorted()
}

// Whatever is from after a clock that was set back counts as happening now.
fn Model.set_back(edit self, now: Int) {
  @set_back_to = now
  for edit entry in @sizes { entry.0 = min(entry.0, now) }
  for edit entry in @peaks { entry.0 = min(entry.0, now) }
  for edit entry in @dips { entry.0 = min(entry.0, now) }
  for edit surprise in @surprises {
    surprise.seen = min(surprise.seen, now)
    surprise.between = surprise.between.map(half => min(half, now * 2))
  }
}

// Drops what the latest call had no use for. Only a new policy or an earlier time could want it
// again, so in a run without those, the model forgets nothing.
fn Model.forget(edit self, now: Int) {
  setup = @setup
  oldest = setup.rules().map(((_, rule)) => Int(rule.max_age)).max() else 0
  @sizes.retain(entry => now - entry.0 <= oldest + setup.skew + setup.startup_delay)
  @surprises.retain(it => now - it.seen <= oldest + setup.skew + setup.startup_delay)
  @peaks.retain(entry => now - entry.0 <= setup.down_window)
  @dips.retain(entry => now - entry.0 <= setup.up_window)
}

fn Limit.allows(self, change: Int, current: Int) -> Bool {
  match self {
    :unlimited => true
    :units(units) => change <= units
    :quarters(quarters, at_least) => change <= at_least or change * 4 <= current * quarters
  }
}

fn within(history: [(Int, Int)], now: Int, window: Int) -> List<Int> {
  history.filter(entry => window > 0 and now - entry.0 <= window).map(entry => entry.1)
}

data Outcome {
  capacity: Int,
  reason: Reason,
  demand: Demand<Signal>?,
  missing: List<Signal>,
  starting: Int,
  scheduled: Scheduled?,
  next_scheduled: Moment?,
}

fn Setup.comes_into_force(self, booking: Booking) -> Int {
  booking.from - @startup_delay - booking.lead
}

fn Setup.highest_in_force(self, now: Int) -> Scheduled? {
  var in_force = List<Scheduled>()
  for at, booking in @bookings {
    if @comes_into_force(booking) <= now < booking.from + booking.length {
      in_force.push(Scheduled { name: "{at}", capacity: booking.capacity })
    }
  }

  in_force.first_where(it => in_force.all(other => other.capacity <= it.capacity))
}

fn Model.decide(edit self, readings: [Reading], capacity: Int, now: Int) -> Outcome {
  setup = @setup
  current = capacity.clamp(setup.min, setup.min + setup.room)
  if @sizes.is_empty() { @peaks.push((now, current)) }
  if @sizes.last() is some((previous, _)) and now - previous > setup.down_window {
    @peaks.push((now, @last_demand))
  }

  size = max(capacity, 0)
  if @sizes.last() is some((previous, old_size)) and size != old_size and capacity != @recommended {
    var between = List<Int>()
    for half in previous * 2 + 1..now * 2 { between.push(half) }
    if previous == now { between.push(now * 2) }
    @surprises.push(Surprise { old_size, new_size: size, seen: now, between })
  }

  @sizes.push((now, size))

  var demands = List<Demand<Signal>>(), missing = List<Signal>(), possible = List<Int>()
  for (key, rule) in setup.rules() {
    usable = readings.filter(
      it => it.key == key and it.value >= 0 and -setup.skew <= it.age <= rule.max_age
    )
    if usable.max_by(it => (-it.age, it.value)) is some(reading) {
      answers = @answers(rule, reading, current, now)
      smallest_change = current.clamp(answers[0], answers[answers.size - 1])
      demands.push(Demand { metric: key, capacity: smallest_change })
      possible.extend(answers)
    } else if rule.is_required {
      missing.push(key)
    }
  }

  hungriest = demands.first_where(it => demands.all(other => other.capacity <= it.capacity))
  demand = hungriest?.capacity else current
  is_blind = demands.is_empty() or not missing.is_empty()

  // Moves one unit at a time towards the demand, until a rule forbids it.
  var next = current, reason = Reason.on_target
  while next != demand {
    further = next + (demand - next).sign()
    if @objection(further, current, now) is some(limit) {
      reason = limit
      break
    }

    next = further
    reason = if next > current { :scale_up } else { :scale_down }
  }

  if is_blind and demand <= current {
    next = current
    reason = :missing_data
  }

  // Then it moves up one unit at a time towards the floor.
  scheduled = setup.highest_in_force(now)
  floor = scheduled?.capacity else 0
  top = setup.min + setup.room
  while next < floor and next < top and setup.up_step.allows(next + 1 - current, current) {
    next += 1
    reason = if next == floor { :scheduled } else if next == top { :maximum } else { :up_step }
  }

  // Unless that gets more than the fallback, a blind call goes on up towards it.
  if is_blind and setup.fallback() is some(fallback) and next <= fallback {
    while next < fallback and setup.up_step.allows(next + 1 - current, current) { next += 1 }
    reason = if next == fallback { :fallback } else { :up_step }
  }

  if next == current and capacity < current { reason = :minimum }
  if next == current and capacity > current { reason = :maximum }

  // A window of 0 keeps only what this call adds to it.
  if setup.down_window == 0 { @peaks.clear() }
  if setup.up_window == 0 { @dips.clear() }

  @last_demand = if is_blind { max(demand, current) } else { demand }
  @peaks.push((now, @last_demand))
  if not is_blind and possible.max() is some(most) { @dips.push((now, most)) }
  @recommended = next

  var starting = size - @ready(@sizes.size - 1, now)
  for it in @surprises {
    if now < it.seen + setup.startup_delay { starting = max(starting, size - it.old_size) }
  }

  to_come = setup.bookings.map(it => setup.comes_into_force(it)).filter(second => second > now)
  next_scheduled = to_come.min().map(second => noon + second * 1s)
  Outcome {
    capacity: next,
    reason,
    demand: hungriest,
    missing,
    starting,
    scheduled,
    next_scheduled,
  }
}

// The first rule that forbids going from the current capacity to this one.
fn Model.objection(self, capacity: Int, current: Int, now: Int) -> Reason? {
  setup = @setup
  if capacity > current {
    if capacity > setup.min + setup.room { return :maximum }
    if within(@dips, now, setup.up_window).any(it => capacity > it) { return :up_window }
    if not setup.up_step.allows(capacity - current, current) { return :up_step }
  } else {
    if capacity < setup.min { return :minimum }
    if within(@peaks, now, setup.down_window).any(it => capacity < it) { return :down_window }
    if not setup.down_step.allows(current - capacity, current) { return :down_step }
  }

  none
}

// The package and the model, side by side.
data Pair { caller: Caller, model: Model, now: Int = 0 }

fn Pair.new(setup: Setup) -> Pair {
  Pair { caller: Caller.new(setup.settings(), 5), model: Model { setup } }
}

fn Pair.compare(edit self, call: Call) {
  now = @now
  if call.resized is some(capacity) { @caller.capacity = capacity }
  readings = call.readings()
  expected = @model.decide(readings, @caller.capacity, now)

  decision = @caller.ask(
    noon + now * 1s,
    readings.map(it => measured(it.key, Amount(it.value), noon + (now - it.age) * 1s)),
  )
  expect expected == Outcome {
    capacity: decision.capacity,
    reason: decision.reason,
    demand: decision.demand,
    missing: decision.missing,
    starting: decision.starting,
    scheduled: decision.scheduled,
    next_scheduled: decision.next_scheduled,
  }
}

// Each run is also made without its schedule, its fallback or both, since either can hide what the
// other rules do.
fn Setup.keeping(self, has_schedule: Bool, has_fallback: Bool) -> Setup {
  Setup {
    ..self,
    bookings: if has_schedule { @bookings } else { [] },
    spare: if has_fallback { @spare } else { none },
  }
}

test "every decision agrees with the model" (setup: Setup, calls: List<Call>) {
  var pair = Pair.new(setup.keeping(each(false, true), each(false, true)))
  for call in calls {
    pair.now += call.wait
    pair.compare(call)
  }
}

// What happens between one call and the next.
type Gap = time_passes | no_time_passes | clock_set_back | new_policy(Setup)

test "every decision agrees with the model if time stops or goes back, or the policy changes" (
  setup: Setup,
  first: Call,
  later: List<(Gap, Call)>,
) {
  has_schedule = each(false, true)
  has_fallback = each(false, true)
  var pair = Pair.new(setup.keeping(has_schedule, has_fallback))
  pair.compare(first)
  for (gap, call) in later {
    match gap {
      :time_passes => pair.now += call.wait
      :no_time_passes => {}
      :clock_set_back => {
        pair.model.forget(pair.now)
        pair.now -= call.wait
        pair.model.set_back(pair.now)
      }
      :new_policy(changed) => {
        pair.model.forget(pair.now)
        pair.model.setup = changed.keeping(has_schedule, has_fallback)
        pair.caller.policy = Policy.new(pair.model.setup.settings())
        pair.now += call.wait - 1
      }
    }

    pair.compare(call)
  }
}
