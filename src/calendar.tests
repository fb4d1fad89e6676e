fn march(day: time.Day) -> Night { time.Date { year: 2027, month: 3, day } }

fn Calendar.in_march(self) -> List<Int> {
  march(1).through(march(31)).filter(night => @has(night)).map(night => Int(night.day))
}

test "a calendar has its days from its first night through its last" {
  weekends = Calendar { first: march(6), last: march(19), days: [:sat, :fri] }
  expect weekends.in_march() == [6, 12, 13, 19]

  from_29th = Calendar { first: march(29), last: none, days: none }
  expect from_29th.in_march() == [29, 30, 31]
  expect from_29th.has(time.Date { year: 2099, month: 12, day: 31 })
}

test "each day's name is its day, in a week that begins on Monday the 1st" {
  for index, name in ["mon", "tue", "wed", "thu", "fri", "sat", "sun"] {
    day = Weekday.from_name(name) else panic("that's a day")
    weekly = Calendar { first: march(1), last: march(7), days: [day] }
    expect weekly.in_march() == [index + 1]
  }
}

test "a calendar that goes on is empty only if 2099 ends before its day comes" {
  thursday = time.Date { year: 2099, month: 12, day: 31 }
  day = each(Weekday.all)
  expect Calendar { first: thursday, last: none, days: [day] }.is_empty() == (day is not :thu)
}

type DayOfMarch = Int where 1 <= it <= 24
data Drawn { first: DayOfMarch, last: DayOfMarch?, days: [Bool; 7] }

fn Drawn.calendar(self) -> Calendar {
  days = Weekdays.of(Weekday.all.filter(day => @days[day.number - 1]))
  Calendar { first: march(@first), last: @last.map(day => march(day)), days }
}

test "two calendars share a night just if trying every night finds one" (a: Drawn, b: Drawn) {
  (one, other) = (a.calendar(), b.calendar())
  expect one.shares_a_night(other) == one.in_march().any(day => other.in_march().has(day))
  expect one.is_empty() == one.in_march().is_empty()
}
