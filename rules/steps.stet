// How far one recommendation may be from the current capacity.

pub type StepLimit =
  | unlimited
  // With 0, the capacity never moves in that direction.
  | units(Size)
  // A share of the current capacity, rounded down, or `at_least` units if that's more.
  | percent(percent: Size, at_least: Size)

// A bare percentage rounds down to nothing in a small fleet, which could then never change.
pub fn StepLimit.can_stall(self) -> Bool { self is :percent(_, 0) }

pub fn StepLimit.highest_from(self, current: Size) -> Size {
  Size(min(current + @largest_change(current), Size.largest()))
}

pub fn StepLimit.lowest_from(self, current: Size) -> Size {
  Size(max(current - @largest_change(current), 0))
}

fn StepLimit.largest_change(self, current: Size) -> i128 {
  match self {
    :unlimited => Size.largest()
    :units(units) => units
    :percent(percent, at_least) => max(i128(current) * percent / 100, at_least)
  }
}
