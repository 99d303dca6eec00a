// How large the fleet has been lately. An average says little without it, since 90% of 10 servers
// is the same load after 5 more have been ordered.

// The fleet had this capacity from just after the span before it, up to and including `until`. So a
// change is dated to the call before the one that saw it, which is the call that recommended it.
pub data Span { until: Moment, capacity: Size }

pub data Fleet {
  // These are in order of time. The first reaches back forever, and the last forward.
  spans: List<Span> = [],
  // The time that the clock was last set back to.
  set_back_to: Moment? = none,
}

// Limits on how many units were carrying load. One may start sooner than the delay says, so `most`
// counts all that were ordered.
pub data Headcount { fewest: Size, most: Size }

// Records the current capacity, and forgets the spans that ended more than `memory` ago.
pub fn Fleet.advance(edit self, now: Moment, capacity: Size, memory: Duration) {
  if @spans.last() is some(last) and last.until > now { @set_back_to = now }

  // The `min` keeps the spans in order if the clock was set back.
  @spans = @spans
    .filter(span => now - span.until <= memory)
    .map(span => Span { until: min(span.until, now), capacity: span.capacity })

  if @spans.last()?.capacity == capacity { _ = @spans.pop() }
  @spans.push(Span { until: now, capacity })
}

// How many units were carrying load at some moment from `earliest` to `latest`.
pub fn Fleet.headcount(
  self,
  earliest: Moment,
  latest: Moment,
  startup_delay: Duration,
) -> Headcount {
  require not @spans.is_empty()

  // If the clock was set back, the times up to then may have come round again, so they could mean
  // any size up to the one that the fleet had afterwards.
  end = if @set_back_to is some(moment) { max(latest, moment + 1us) } else { latest }

  first = @span_at(earliest)
  var count = Headcount { fewest: @ready(first, earliest, startup_delay), most: 0 }
  for span in @spans[first..] {
    count.fewest = min(count.fewest, span.capacity)
    count.most = max(count.most, span.capacity)
    if span.until >= end { break }
  }

  count
}

// How much of the latest capacity is still starting.
pub fn Fleet.starting(self, now: Moment, startup_delay: Duration) -> Size {
  require not @spans.is_empty()

  last = @spans.size - 1
  @spans[last].capacity - @ready(last, now, startup_delay)
}

fn Fleet.span_at(self, at: Moment) -> Size {
  require not @spans.is_empty()

  @spans.find_where(span => span.until >= at) else (@spans.size - 1)
}

// How much of one span's capacity had been there for the whole delay. So when a fleet shrinks, the
// units that are still starting are taken to go first.
fn Fleet.ready(self, index: Size, at: Moment, startup_delay: Duration) -> Size {
  require index < @spans.size

  var ready = @spans[index].capacity
  for span in @spans[..index] {
    if at - span.until < startup_delay { ready = min(ready, span.capacity) }
  }

  ready
}
