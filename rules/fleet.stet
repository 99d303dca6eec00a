// How large the fleet has been lately. An average says little without it, since 90% of 10 servers
// is the same load after 5 more have been ordered.
import json { Json }
import ./fleet_terms as terms

// Time is in whole microseconds, and the ranges here include both their ends. So a range that has
// to leave out a call's own moment ends just before it, or starts just after it.
fn just_before(at: Moment) -> Moment { at - 1us }

fn just_after(at: Moment) -> Moment { at + 1us }

// The fleet had this capacity from just after the span before it, up to and including `until`. So a
// change is dated to the call before the one that saw it. Unless that call recommended it, there's
// a Resize too, which says how much later it may have come.
pub data Span { until: Moment, capacity: Size }

// A change that wasn't recommended. From `earliest` to `latest`, the fleet may have had either
// size. Any units that it added count as starting from `seen`, the call that first saw them.
pub data Resize { earliest: Moment, latest: Moment, seen: Moment, smaller: Size, larger: Size }

// Each call saw one size, so only the time between them is in doubt, unless they share a moment.
fn Resize.between(last: Span, now: Moment, capacity: Size) -> Resize {
  has_time_passed = last.until < now
  Resize {
    earliest: if has_time_passed { just_after(last.until) } else { now },
    latest: if has_time_passed { just_before(now) } else { now },
    seen: now,
    smaller: min(last.capacity, capacity),
    larger: max(last.capacity, capacity),
  }
}

pub fn Resize.no_later_than(self, now: Moment) -> Resize {
  Resize { ..self, earliest: min(@earliest, now), latest: min(@latest, now), seen: min(@seen, now) }
}

pub type Fleet {
  // The first reaches back forever, and the last forward.
  pub readonly spans: List<Span> = [],
  pub readonly resizes: List<Resize> = [],
  // The time that the clock was last set back to.
  pub readonly set_back_to: Moment? = none,
}
  claim every i in 1..@spans.size { @spans[i - 1].until <= @spans[i].until }

pub Fleet is Json

pub fn Fleet.new() -> Fleet { Fleet {} }

// Limits on how many units were carrying load. One may start sooner than the delay says, so `most`
// counts all that were ordered.
pub data Headcount { fewest: Size, most: Size }

// Records the current capacity, and forgets whatever ended more than `memory` ago.
pub fn Fleet.advance(
  edit self,
  now: Moment,
  capacity: Size,
  is_recommended: Bool,
  memory: Duration,
) {
  claim @spans.last() == Span { until: now, capacity }

  // What was recorded stays so, and the time since the last call gets the current capacity.
  claim every at: Moment {
    if now - at <= memory {
      was_recorded = at <= now and terms.has_seen(old self, at)
      terms.size_at(self, at) == if was_recorded { terms.size_at(old self, at) } else { capacity }
    }
  }

  // A change that wasn't recommended is recorded as a resize, and nothing else is.
  claim if (old @spans).last() is some(last) and last.capacity != capacity and not is_recommended {
    @resizes.last() is some(resize) and terms.changes_by(old self, resize, now, capacity)
  }

  claim every resize in @resizes {
    (not is_recommended and terms.changes_by(old self, resize, now, capacity))
      or any earlier in old @resizes { resize == earlier.no_later_than(now) }
  }

  claim every resize in old @resizes {
    if max(resize.earliest, resize.latest) <= now and 0s <= now - resize.seen <= memory {
      @resizes.has(resize)
    }
  }

  // A fleet that keeps its size takes no more room.
  claim if (old @spans).last()?.capacity == capacity { @spans.size <= (old @spans).size }

  @resizes =
    @resizes.filter(resize => now - resize.seen <= memory).map(resize => resize.no_later_than(now))

  if @spans.last() is some(last) {
    if last.until > now { @set_back_to = now }
    if last.capacity != capacity and not is_recommended {
      @resizes.push(Resize.between(last, now, capacity))
    }
  }

  // The `min` keeps the spans in order if the clock was set back.
  @spans = @spans
    .filter(span => now - span.until <= memory)
    .map(span => Span { until: min(span.until, now), capacity: span.capacity })

  if @spans.last()?.capacity == capacity { _ = @spans.pop() }
  @spans.push(Span { until: now, capacity })
}

// How many units were carrying load at some moment from `earliest` to `latest`.
pub fn Fleet.headcount(
  self,
  earliest: Moment,
  latest: Moment,
  startup_delay: Duration,
) -> Headcount {
  proved require not @spans.is_empty() and earliest <= latest

  claim result.fewest == terms.fewest_serving(self, earliest, latest, startup_delay)
  claim result.most == terms.most_serving(self, earliest, latest)

  count = @count_spans(earliest, latest, startup_delay)
  @allow_for_resizes(count, earliest, latest, startup_delay, is_size_known: false)
}

// If the clock was set back, the times up to then may have come round again. So they could mean any
// size up to the one that the fleet had afterwards, whose span begins just after that call.
fn Fleet.latest_meaning(self, at: Moment) -> Moment {
  if @set_back_to is some(moment) { max(at, just_after(moment)) } else { at }
}

// The headcount if every change came just after a call.
fn Fleet.count_spans(self, earliest: Moment, latest: Moment, startup_delay: Duration) -> Headcount {
  require not @spans.is_empty()
  proved require earliest <= latest

  spec since = terms.ready_if_there_since(earliest, startup_delay)

  claim result.fewest == terms.smallest_recorded(self, since, latest)
  claim result.most == terms.largest_recorded(self, earliest, latest)

  end = @latest_meaning(latest)
  first = @span_at(earliest)
  var count = Headcount { fewest: @ready(first, earliest, startup_delay), most: 0 }
  prove every i in 0..@spans.size {
    every j in 0..i { @spans[j].until <= @spans[i].until }
  }

  spec last = @span_at(end)

  for offset, span in @spans[first..] {
    invariant first + offset <= last + 1
    invariant every i in first..first + offset { @spans[i].until < end }
    invariant every i in first..first + offset { count.fewest <= @spans[i].capacity <= count.most }
    invariant every i in 0..first {
      if since <= @spans[i].until { count.fewest <= @spans[i].capacity }
    }

    invariant count.most == 0 or any i in first..first + offset { count.most == @spans[i].capacity }
    invariant any i in 0..=last {
      count.fewest == @spans[i].capacity and (i >= first or since <= @spans[i].until)
    }

    count.fewest = min(count.fewest, span.capacity)
    count.most = max(count.most, span.capacity)
    if span.until >= end { break }
  }

  count
}

// Widens a headcount for the changes that may have come later than their spans say. What one added
// is starting from the call that saw it, and while it's in doubt, the fleet may have had either
// size. If the size is known, as a call's own is, none is in doubt.
fn Fleet.allow_for_resizes(
  self,
  take count: Headcount,
  earliest: Moment,
  latest: Moment,
  startup_delay: Duration,
  is_size_known: Bool,
) -> Headcount {
  end = @latest_meaning(latest)
  for resize in @resizes {
    if resize.earliest > end { continue }
    is_in_doubt = not is_size_known and earliest <= resize.latest
    if is_in_doubt { count.most = max(count.most, resize.larger) }
    if is_in_doubt or earliest - resize.seen < startup_delay {
      count.fewest = min(count.fewest, resize.smaller)
    }
  }

  count
}

// How much of the latest capacity is still starting.
pub fn Fleet.starting(self, now: Moment, startup_delay: Duration) -> Size {
  proved require not @spans.is_empty()

  last = @spans.size - 1
  ordered = @spans[last].capacity
  count = Headcount { fewest: @ready(last, now, startup_delay), most: ordered }
  ordered - @allow_for_resizes(count, now, now, startup_delay, is_size_known: true).fewest
}

fn Fleet.span_at(self, at: Moment) -> Size {
  require not @spans.is_empty()

  @spans.find_where(span => span.until >= at) else (@spans.size - 1)
}

// How much of one span's capacity had been there for the whole delay. So when a fleet shrinks, the
// units that are still starting are taken to go first.
fn Fleet.ready(self, index: Size, at: Moment, startup_delay: Duration) -> Size {
  require index < @spans.size

  claim result <= @spans[index].capacity
  claim every i in 0..index {
    if at - @spans[i].until < startup_delay { result <= @spans[i].capacity }
  }

  claim any i in 0..=index {
    result == @spans[i].capacity and (i == index or at - @spans[i].until < startup_delay)
  }

  var ready = @spans[index].capacity
  for span in @spans[..index] {
    if at - span.until < startup_delay { ready = min(ready, span.capacity) }
  }

  ready
}
