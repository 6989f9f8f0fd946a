// Days, and which of them parcels move on.
import time

// Counted from 1970-01-01, so that planning is plain arithmetic.
pub type Day = Int

// Includes both ends.
pub data Period { first: Day, last: Day } where first <= last

pub fn Period.has(self, day: Day) -> Bool { @first <= day <= @last }

pub fn Period.overlap(self, other: Period) -> Period? {
  first = max(@first, other.first)
  last = min(@last, other.last)
  if first <= last { Period { first, last } } else { none }
}

// Day 0 was a Thursday.
fn is_weekend(day: Day) -> Bool { day.floor_mod(7) is 2 | 3 }

// Monday to Friday, unless it's a holiday. Day 4 was a Monday.
pub spec fn is_shipping_day(day: Int, closed: Set<Day>) -> Bool {
  (day - 4).floor_mod(7) < 5 and not closed.has(day)
}

pub fn ships_on(day: Day, closed: Set<Day>) -> Bool {
  claim result == is_shipping_day(day, closed)

  not is_weekend(day) and not closed.has(day)
}

// Returns the first day, from `earliest` on, that's neither at a weekend nor closed.
pub fn next_shipping_day(earliest: Day, closed: Set<Day>) -> Day {
  claim result >= earliest and is_shipping_day(result, closed)
  claim every day in earliest..result { not is_shipping_day(day, closed) }

  var day = earliest
  while not ships_on(day, closed) { day += 1 }
  day
}

// The most days from one shipping day to the next.
pub fn longest_wait(closed: Set<Day>) -> Int {
  var longest = 3  // from Friday to Monday
  for holiday in closed {
    // The wait may begin with the weekend before the holiday.
    for day in holiday - 3..holiday {
      longest = max(longest, next_shipping_day(day + 1, closed) - day)
    }
  }

  longest
}

pub data OutsideCalendar {}

pub fn date_of(day: Day) -> time.Date {
  time.Date.from_day_number(time.DayNumber.of(day) else fail OutsideCalendar {})
}

test "weekends agree with the calendar" (date: time.Date) {
  expect is_weekend(date.day_number()) == (date.weekday() >= 6)
}

test "a closed Friday puts shipping off until Monday" {
  expect next_shipping_day(1, Set()) == 1
  expect next_shipping_day(1, Set.of([1])) == 4
}

test "holidays lengthen the wait only where they join up" {
  expect longest_wait(Set()) == 3
  expect longest_wait(Set.of([6])) == 3
  expect longest_wait(Set.of([each(1, 4)])) == 4
  expect longest_wait(Set.of([4, 5, 6, 7, 8])) == 10
}
