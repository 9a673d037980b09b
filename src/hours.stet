// The time of day. It moves in ticks, and a tick is what one step takes.

pub const tick = 5
pub const hour = 60
pub const whole_day = 24 * hour

// Minutes since midnight.
pub type Time = Int where 0 <= it < whole_day

// The sun is on the ridge between these two.
pub const sunrise = 9 * hour
pub const sunset = 15 * hour

pub fn next(time: Time) -> Time { (time + tick) % whole_day }

// Returns how long it is until the clock next shows `time`, which is a whole day if it does now.
pub fn until(now: Time, time: Time) -> Int {
  if time > now { time - now } else { time - now + whole_day }
}

pub fn shown(time: Time) -> Text { "{time / hour}:{(time % hour).zero_pad(2)}" }

// Reads "9" or "13:30". Nobody has plans for the small hours, so 1 to 7 mean the afternoon.
pub fn parse(word: Str) -> Time? {
  (hours_text, minutes_text) = word.cut(':')
  hours = try hours_text.parse_digits(10)
  minutes = try (minutes_text else "0").parse_digits(10)
  if hours >= 24 or minutes >= 60 { return none }
  Time((Int(hours) + if 1 <= hours <= 7 { 12 } else { 0 }) * hour + Int(minutes))
}

test parse {
  "9"     => some(540)
  "13:05" => some(785)
  "1:05"  => some(785)
  "24"    => none
  "9:60"  => none
  "9:"    => none
}

expect shown(785) == "13:05"
expect until(600, 540) == 23 * hour
