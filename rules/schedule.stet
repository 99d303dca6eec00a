// Capacity that's planned in advance, and which of it is in force at a given time.

pub data Entry {
  name: Text,
  capacity: Size,
  when: When,
  // How much earlier than `startup_delay` before each start the entry comes into force.
  lead: Duration = 0s,
}

pub type When = once(Period)

// From one moment up to, but not including, another.
pub data Period { from: Moment, until: Moment }

// The entry that sets the floor, with its own capacity, whatever the bounds.
pub data Scheduled { name: Text, capacity: Size }

// The highest entry that's in force, and the first listed in a tie.
pub fn floor(schedule: [Entry], startup_delay: Duration, now: Moment) -> Scheduled? {
  var highest: Scheduled? = none
  for entry in schedule {
    if highest is some(other) and other.capacity >= entry.capacity { continue }
    if entry.when.is_in_force(startup_delay + entry.lead, now) {
      highest = Scheduled { name: entry.name, capacity: entry.capacity }
    }
  }

  highest
}

// `notice` is how long before each start the entry comes into force.
fn When.is_in_force(self, notice: Duration, now: Moment) -> Bool {
  match self {
    :once(period) => period.is_in_force(notice, now)
  }
}

fn Period.is_in_force(self, notice: Duration, now: Moment) -> Bool {
  @from - now <= notice and now < @until
}
