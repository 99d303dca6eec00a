// The terms that the claims about the fleet's history use. They call none of the code that they
// judge. Time is in whole microseconds, so `+ 1us` is the very next moment.
import ./fleet { Fleet, Resize }

// Whether the latest call came at this moment or after it.
pub spec fn has_seen(fleet: Fleet, at: Moment) -> Bool {
  fleet.spans.last() is some(last) and last.until >= at
}

// How many units had been ordered at this moment.
pub spec fn size_at(fleet: Fleet, at: Moment) -> Int {
  span = fleet.spans.first_where(span => span.until >= at) else fleet.spans.last()
  span?.capacity else 0
}

// Whether this is a change between these sizes, which came between calls at these times. It's in
// doubt from just after the one to just before the other, or at `seen` if that's no later.
pub spec fn is_between(resize: Resize, after: Moment, seen: Moment, from: Int, to: Int) -> Bool {
  resize.earliest.micros() == min(after.micros() + 1, seen.micros())
    and resize.latest.micros() == max(seen.micros() - 1, min(after, seen).micros())
    and resize.seen == seen
    and resize.smaller == min(from, to)
    and resize.larger == max(from, to)
}

// Whether this resize is the change from the latest size to the one that a call sees now.
pub spec fn changes_by(fleet: Fleet, resize: Resize, now: Moment, capacity: Int) -> Bool {
  fleet.spans.last() is some(last)
    and last.capacity != capacity
    and is_between(resize, last.until, now, last.capacity, capacity)
}

// If the clock was set back, the times up to then may have come round again. So they could mean any
// size up to the one that the fleet had afterwards, which begins at the very next moment.
spec fn latest_meaning(fleet: Fleet, at: Moment) -> Moment {
  if fleet.set_back_to is some(moment) and at <= moment { moment + 1us } else { at }
}

// A unit is sure to be ready at `at` if the fleet has had it from this moment on. Its delay counts
// from the call that ordered it, but it's only in the fleet's size from the moment after that call.
// So it has been there for 1us less than the delay.
pub spec fn ready_if_there_since(at: Moment, startup_delay: Duration) -> Moment {
  at - max(startup_delay - 1us, 0s)
}

// The largest size that the spans record from `earliest` to `latest`.
pub spec fn largest_recorded(fleet: Fleet, earliest: Moment, latest: Moment) -> Int {
  claim every at: Moment {
    if earliest <= at <= latest { size_at(fleet, at) <= result }
  }

  end = latest_meaning(fleet, latest)
  ended = fleet.spans.filter(span => earliest <= span.until < end).max_by(span => span.capacity)
  max(size_at(fleet, end), ended?.capacity else 0)
}

// The smallest size that they record.
pub spec fn smallest_recorded(fleet: Fleet, earliest: Moment, latest: Moment) -> Int {
  claim every at: Moment {
    if earliest <= at <= latest { size_at(fleet, at) >= result }
  }

  end = latest_meaning(fleet, latest)
  ended = fleet.spans.filter(span => earliest <= span.until < end).min_by(span => span.capacity)
  min(size_at(fleet, end), ended?.capacity else size_at(fleet, end))
}

// The most units that may have been carrying load from `earliest` to `latest`, whenever each resize
// came.
pub spec fn most_serving(fleet: Fleet, earliest: Moment, latest: Moment) -> Int {
  claim result >= largest_recorded(fleet, earliest, latest)
  claim every resize in fleet.resizes {
    if resize.earliest <= latest and earliest <= resize.latest { resize.larger <= result }
  }

  end = latest_meaning(fleet, latest)
  doubt = fleet.resizes
    .filter(resize => resize.earliest <= end and earliest <= resize.latest)
    .max_by(resize => resize.larger)
  max(largest_recorded(fleet, earliest, latest), doubt?.larger else 0)
}

// The fewest, if every new unit took the whole delay to start.
pub spec fn fewest_serving(
  fleet: Fleet,
  earliest: Moment,
  latest: Moment,
  startup_delay: Duration,
) -> Int {
  claim result <= smallest_recorded(fleet, ready_if_there_since(earliest, startup_delay), latest)
  claim every resize in fleet.resizes {
    if resize.earliest <= latest and earliest - resize.seen < startup_delay {
      resize.smaller >= result
    }
  }

  end = latest_meaning(fleet, latest)
  ready = smallest_recorded(fleet, ready_if_there_since(earliest, startup_delay), latest)
  doubt = fleet.resizes
    .filter(
      resize => resize.earliest <= end
        and (earliest <= resize.latest or earliest - resize.seen < startup_delay)
    )
    .min_by(resize => resize.smaller)
  min(ready, doubt?.smaller else ready)
}
