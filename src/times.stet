// Times, shifts and amounts of work, as the desk types and reads them.
import time { Date, TimeOfDay }
import zone { LocalTime, Zone }
import ./capacity { Minute, Shift, Work }

// Returns the minute that a clock shows at this moment.
pub fn minute_of(moment: Moment) -> Minute? {
  claim if result is some(minute) { minute * 60_000 <= moment.ms() < (minute + 1) * 60_000 }

  Minute.of(moment.ms().floor_div(60_000))
}

pub fn moment_of(minute: Minute) -> Moment { Moment.from_ms(minute * 60_000) }

// The clock on the newsroom's wall.
pub data WallClock { zone: Zone, now: Minute }

fn WallClock.date_of(self, minute: Minute) -> Date { @zone.to_local(moment_of(minute)).date }

pub fn WallClock.format(self, pattern: Str, minute: Minute) -> Text {
  @zone.format(pattern, moment_of(minute))
}

// Shows a time with as much of its date as it takes to tell it from today's.
pub fn WallClock.show(self, minute: Minute) -> Text {
  pattern = match time.days_between(@date_of(@now), @date_of(minute)) {
    0 => "%H:%M"
    1..=6 => "%a %H:%M"
    -180..=180 => "%-d %b %H:%M"
    else => "%Y-%m-%d"
  }

  @format(pattern, minute)
}

pub fn WallClock.show_shift(self, shift: Shift) -> Text {
  "{@show(shift.start)}-{@show(shift.end)}"
}

// Returns what someone would type for this deadline.
pub fn WallClock.as_typed(self, deadline: Minute) -> Text {
  short = @format("%H:%M", deadline)
  if @parse_deadline(short) == deadline { short } else { @format("%Y-%m-%d %H:%M", deadline) }
}

// Reads "15:30", which is the next time that the clock shows that, or "+2h" or "2027-01-08 09:00".
pub fn WallClock.parse_deadline(self, text: Str) -> Minute? {
  if text.strip_prefix("+") is some(delay) { return Minute.of(@now + try parse_work(delay)) }
  (day, some(rest)) =
    text.cut(' ') else return @around(try parse_time(text)).first_where(it => it >= @now)
  @minutes_at(try Date.parse(day), try parse_time(rest.trim())).first()
}

// Reads "9:00-17:00", which is the next such shift to end, or "17:00" for one that starts now.
pub fn WallClock.parse_shift(self, text: Str) -> Shift? {
  (first, second) = text.cut('-')
  end = try @around(try parse_time((second else first).trim())).first_where(it => it > @now)
  if second is none { return Shift { start: @now, end } }

  start = try @around(try parse_time(first.trim())).last_where(it => it < end)
  Shift { start, end }
}

// Returns each time from yesterday to tomorrow that the clock shows this, in order.
fn WallClock.around(self, shown: TimeOfDay) -> List<Minute> {
  days = [-1, 0, 1].filter_map(offset => @date_of(@now).plus_days(offset))
  days.flat_map(day => @minutes_at(day, shown))
}

// A time comes twice when the clocks go back. One that they skip is read as if they hadn't yet.
fn WallClock.minutes_at(self, date: Date, shown: TimeOfDay) -> List<Minute> {
  moments: List<Moment> = match @zone.to_moment(LocalTime { date, time: shown }) {
    :unique(moment) | :skipped(_, moment) => [moment]
    :ambiguous(first, second) => [first, second]
  }

  moments.filter_map(moment => minute_of(moment))
}

// Reads "9:05", "09:05" or "9".
fn parse_time(text: Str) -> TimeOfDay? {
  (hour, rest) = text.cut(':')
  minute = rest else "00"
  if minute.size != 2 { return none }
  TimeOfDay.of(try whole_number(hour), try whole_number(minute), 0)
}

fn whole_number(digits: Str) -> Int? { Int.of(try digits.parse_digits(10)) }

// Reads hours, as "2", "1.5", "1:30", "1h30m" or "45m". A part of a minute counts as a whole one.
pub fn parse_work(text: Str) -> Work? {
  with_units: Text = if text.cut(':') is (hours, some(minutes)) {
    if minutes.size != 2 or (try whole_number(minutes)) >= 60 { return none }
    "{try whole_number(hours)}h{minutes}m"
  } else if text.bytes.all(byte => byte.is_digit() or byte == '.') {
    "{text}h"
  } else {
    text
  }

  Work.of((try time.parse_duration(with_units)).micros().ceil_div(60_000_000))
}

pub fn show_minutes(minutes: Int) -> Text {
  match (minutes / 60, minutes % 60) {
    (0, rest) => "{rest}m"
    (hours, 0) => "{hours}h"
    (hours, rest) => "{hours}h{rest.zero_pad(2)}m"
  }
}
