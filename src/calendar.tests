test "a time of day reads back as it's written" {
  for minute in 0..=1440 {
    expect ClockTime.read("{ClockTime { minute }}") == ClockTime { minute }
  }
}

expect "{ClockTime { minute: 485 }}" == "08:05"
expect ClockTime.read(each("24:01", "08:60", "8:00", "+8:00", "08:00:00", "0800", "")) is none
