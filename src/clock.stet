// The county's own time, which is counted in seconds from midnight on the first day of year 1.

// A time on the county's clock, or a length of time.
pub type Seconds = Int where it >= 0

pub const minute = 60
pub const hour = 60 * minute
pub const day = 24 * hour
pub const year = 365 * day

pub fn hour_of(time: Seconds) -> Int { time % day / hour }
pub fn is_night(time: Seconds) -> Bool { not 6 <= hour_of(time) < 18 }

pub fn date_text(time: Seconds) -> Text { "Year {time / year + 1}, day {time % year / day + 1}" }

pub fn time_text(time: Seconds) -> Text {
  "{hour_of(time).zero_pad(2)}:{(time % hour / minute).zero_pad(2)}"
}

// Minutes and seconds, with nothing rounded, so that the parts of a response visibly add up.
pub fn span_text(span: Seconds) -> Text { "{span / minute}:{(span % minute).zero_pad(2)}" }

expect date_text(year - 1) == "Year 1, day 365" and date_text(year) == "Year 2, day 1"
expect time_text(day + 9 * hour + 5 * minute + 59) == "09:05"
expect span_text(0) == "0:00" and span_text(hour + 61) == "61:01"
expect is_night(each(6 * hour - 1, 18 * hour)) and not is_night(each(6 * hour, 18 * hour - 1))
