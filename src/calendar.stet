// Dates and times are those on the office's wall clock.
import settings
import time
import zone { LocalTime, Zone }

// main gives this to every request and job.
pub data OfficeZone { zone: Zone }

pub fn now() -> LocalTime { settings.Given<OfficeZone>.get().zone.to_local(Clock.now()) }

// A time of day, in minutes since midnight.
pub type Minute = Int where 0 <= it <= 1440

// A Minute as people write it, from 00:00 to 24:00.
pub data ClockTime { minute: Minute }

pub ClockTime is Shown {
  fn text(self) -> Text { "{(@minute / 60).zero_pad(2)}:{(@minute % 60).zero_pad(2)}" }
}

pub ClockTime is FromText {
  misfit = "must be a time from 00:00 to 24:00"

  fn read(text: Str) -> ClockTime? {
    (hours_text, rest) = text.cut(':')
    minutes_text = try rest
    if hours_text.size != 2 or minutes_text.size != 2 { return none }
    (hours, minutes) = (try hours_text.to_u64(), try minutes_text.to_u64())
    if hours > 24 or minutes > 59 { return none }
    ClockTime { minute: try Minute.of(Int(hours * 60 + minutes)) }
  }
}

pub fn has_passed(date: time.Date, minute: Minute, now: LocalTime) -> Bool {
  date < now.date or (date == now.date and minute <= now.time.hour * 60 + now.time.minute)
}

// Numbers the weeks, which run from Monday to Sunday.
pub fn week_of(date: time.Date) -> Int { (date.day_number() + 3).floor_div(7) }
