// The time of day. It moves in ticks, and a tick is what one step takes.

pub const tick = 5
pub const hour = 60
pub const whole_day = 24 * hour

// Minutes since midnight.
pub type Time = Int where 0 <= it < whole_day

// The sun is on the ridge between these two.
pub const sunrise = 9 * hour
pub const sunset = 15 * hour

pub fn next(time: Time) -> Time { (time + tick) % whole_day }

// Returns how long it is until the clock next shows `time`, which is a whole day if it does now.
pub fn until(now: Time, time: Time) -> Int {
  if time > now { time - now } else { time - now + whole_day }
}

pub fn shown(time: Time) -> Text { "{time / hour}:{(time % hour).zero_pad(2)}" }

// Splits "8pm" into "8" and "pm". The second part is empty if the word has neither ending.
pub fn cut_am_or_pm(word: Str) -> (Str, Str) {
  stem = word.strip_suffix("am") else word.strip_suffix("pm") else word
  (stem, word[stem.size..])
}

// Reads "9", "13:30", "11.30" or "6am". Nobody has plans for the small hours, so a bare 1 to 7
// means the afternoon.
pub fn parse(word: Str) -> Time? {
  (clock, mark) = cut_am_or_pm(word)
  (hours_text, minutes_text) = clock.cut(if clock.has('.') { '.' } else { ':' })
  if clock.has('.') and minutes_text?.size != 2 { return none }  // 11.5 is a fraction.
  written = try hours_text.parse_digits(10)
  minutes = try (minutes_text else "0").parse_digits(10)
  if minutes >= 60 { return none }
  hours = match (mark, written) {
    ("am", 12) => 0
    ("", 1..=7) | ("pm", 1..=11) => written + 12
    ("", 0..=23) | ("am", 0..=11) | ("pm", 12..=23) => written
    else => return none
  }

  Time(hours * hour + minutes)
}

test parse {
  "9"     => some(540)
  "13:05" => some(785)
  "1:05"  => some(785)
  "24"    => none
  "9:60"  => none
  "9:"    => none
}

expect shown(785) == "13:05"
expect until(600, 540) == 23 * hour
