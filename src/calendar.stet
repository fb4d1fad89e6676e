// Works out which nights a plan covers.
import time
import ./dusk { Night }

pub table Weekday | number: Int {
  mon             | 1
  tue             | 2
  wed             | 3
  thu             | 4
  fri             | 5
  sat             | 6
  sun             | 7
}

pub type Weekdays = List<Weekday>
  where 1 <= it.size <= 7 and are_different(it), "must be 1 to 7 different days"

fn are_different(days: [Weekday]) -> Bool {
  every i in 0..days.size { not days[..i].has(days[i]) }
}

// Without `last` it goes on, and without `days` it has every day.
pub data Calendar { first: Night, last: Night?, days: Weekdays? }

pub fn Calendar.has(self, night: Night) -> Bool {
  night.day_number() >= @first.day_number()
    and (@last is not some(last) or night.day_number() <= last.day_number())
    and (@days is not some(days) or days.any(day => day.number == night.weekday()))
}

pub fn Calendar.is_empty(self) -> Bool { not @shares_a_night(self) }

// The days repeat, so it's enough to try the first week that both have begun.
pub fn Calendar.shares_a_night(self, other: Calendar) -> Bool {
  claim result == any night: Night { @has(night) and other.has(night) }

  start = max(@first.day_number(), other.first.day_number())
  prove every night: Night {
    if @has(night) and other.has(night) {
      Night.of(in_first_week(start, night)) is some(same_day)
        and @has(same_day)
        and other.has(same_day)
    }
  }

  any day in start..start + 7 {
    Night.of(time.Date.from_day_number(day)) is some(night) and @has(night) and other.has(night)
  }
}

spec fn in_first_week(start: Int, night: Night) -> time.Date {
  time.Date.from_day_number(start + (night.day_number() - start) % 7)
}
