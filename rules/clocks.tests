test "in every zone, a skipped time means the jump, and a repeated one has two moments" {
  set_time_limit(120s)
  for name in tzdata.names() {
    place = tzdata.load(name) else panic("it's listed")
    var at = Moment.epoch()
    while place.next_change(at) is some(change) and change < Moment.from_seconds(2_200_000_000) {
      at = change
      shift = 1s * (place.offset_at(change).seconds - place.offset_at(change - 1s).seconds)
      if shift == 0s { continue }

      // The first and the last local time that the change skips or repeats.
      for after in [0s, max(shift, -shift) - 1ms] {
        wall = place.to_local(change).plus(after - max(shift, 0s)) else panic("it's in range")
        expected = if shift > 0s {
          (change, change)
        } else {
          (change + shift + after, change + after)
        }

        expect (first_moment(place, wall), last_moment(place, wall)) == expected
      }
    }
  }
}
