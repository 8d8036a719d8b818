test "a time of day reads back as it's written" {
  for minute in 0..=1440 {
    expect ClockTime.read("{ClockTime { minute }}") == ClockTime { minute }
  }
}

expect "{ClockTime { minute: 485 }}" == "08:05"
expect ClockTime.read(each("24:01", "08:60", "8:00", "+8:00", "08:00:00", "0800", "")) is none

test "a week begins on Monday" (date: time.Date) {
  next = date.plus_days(1) else return
  expect week_of(next) - week_of(date) == if next.weekday() == 1 { 1 } else { 0 }
}
