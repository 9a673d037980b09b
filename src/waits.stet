// Reads the lengths and times that WAIT and HOLD take. What can't be read exactly isn't read at
// all, since a wrong guess would cost the player the patch.
import ./hours { Time }

pub type Minutes = Int where 1 <= it <= hours.whole_day
pub type Wait = a_while | minutes(Minutes) | until(Time) | for_sun

const one_to_nineteen: List<Text> = [
  "one", "two", "three", "four", "five", "six", "seven", "eight", "nine", "ten", "eleven", "twelve",
  "thirteen", "fourteen", "fifteen", "sixteen", "seventeen", "eighteen", "nineteen",
]

table number_named(word: Str) -> Int? {
  "twenty" => 20
  "thirty" => 30
  "forty"  => 40
  "fifty"  => 50
  "sixty"  => 60
  else     => one_to_nineteen.find_where(name => name == word).map(at => at + 1)
}

// Whether a word is meant as a number, even if it's one that can't be read.
pub fn is_number(word: Str) -> Bool {
  word.chars.any(char => char is '0'..='9' | '¼' | '½' | '¾')
    or number_named(word) is not none
    or word is "zero" | "seventy" | "eighty" | "ninety" | "hundred" | "thousand"
}

// The numbers among the words, in digits, so that "twenty five" is "25" and "eight pm" is "8pm".
fn numbers_in(words: [Text]) -> List<Text> {
  var numbers = List<Text>()
  for at, word in words {
    previous = if at == 0 { "" } else { words[at - 1][..] }
    (stem, mark) = hours.cut_am_or_pm(word)
    if stem.is_empty() and is_number(previous) {
      numbers[numbers.size - 1] += mark
    } else if number_named(stem) is some(value) {
      if value < 10 and number_named(previous) is some(tens) and 20 <= tens < 60 {
        numbers[numbers.size - 1] = "{tens + value}{mark}"
      } else {
        numbers.push("{value}{mark}")
      }
    } else if is_number(word) {
      numbers.push(word)
    } else if previous == "a" and is_one_minute(word) {
      numbers.push("1")
    }
  }

  numbers
}

pub fn is_until(word: Str) -> Bool { word is "until" | "till" }

pub fn find_until(words: [Text]) -> Int? { words.find_where(word => is_until(word)) }

fn is_minus(word: Str) -> Bool { word is "minus" | "negative" }
fn is_one_minute(word: Str) -> Bool { word is "minute" | "min" }
fn is_minutes(word: Str) -> Bool { is_one_minute(word) or word is "minutes" | "mins" }
fn is_hours(word: Str) -> Bool { word is "hour" | "hours" | "hr" | "hrs" | "h" }

fn is_other_unit(word: Str) -> Bool {
  word is "day" | "days" | "week" | "weeks" | "month" | "months" | "year" | "years"
    or word is "nights" | "seconds" | "sec" | "secs" | "quarter" | "quarters" | "thirds"
}

fn is_unit(word: Str) -> Bool { is_minutes(word) or is_hours(word) or is_other_unit(word) }

// Whether a word can be part of the length or the time that HOLD takes.
pub fn is_known(word: Str) -> Bool {
  word.parse_digits(10) is not none
    or hours.parse(word) is not none
    or number_named(hours.cut_am_or_pm(word).0) is not none
    or is_minutes(word)
    or is_hours(word)
    or word is "half" | "oclock" | "am" | "pm" | "another" | "more" | "while"
}

// The ending that a part of the day gives a time, and the earliest that the time can then be.
table part_of_day(word: Str) -> (Str, Time)? {
  "morning"                         => ("am", 0)
  "afternoon"                       => ("pm", 12 * hours.hour)
  "evening" or "tonight" or "night" => ("pm", 16 * hours.hour)
  else                              => none
}

// Reads the end of "8 in the evening", but not of "11 for the afternoon turn".
fn part_after_number(words: [Text]) -> (Str, Time)? {
  at = try words.find_last_where(word => is_number(word))
  part_of_day(try words[at + 1..].first_where(word => {
    word is not "oclock" | "am" | "pm" | "in" | "the" | "this" | "tomorrow" | "at"
  }))
}

// Leaves out "noon" in "the noon mirror", and the like.
fn without_mirrors(words: [Text]) -> List<Text> {
  var rest = List<Text>()
  for at, word in words {
    is_name = (words.get(at + 1) else "") is "mirror" | "crank" | "turn" and not is_number(word)
    if not is_name { rest.push(word) }
  }

  rest
}

// Reads the time in a line that says "until". There can't be a length too.
pub fn time_in(words: [Text]) -> Time? {
  until_at = try find_until(words)
  if words[..until_at].any(word => is_number(word) or is_unit(word)) { return none }
  clock_in(without_mirrors(words[until_at..]))
}

fn clock_in(words: [Text]) -> Time? {
  if words.any(word => is_minus(word) or is_unit(word) or word == "half") { return none }
  numbers = numbers_in(words.filter(word => word != "oclock"))
  if words.has("noon") {
    return if numbers is [] | ["12"] { 12 * hours.hour } else { none }
  }

  [number] = numbers else return none
  (mark, earliest) = part_after_number(words) else return hours.parse(number)
  time = try hours.parse(if number.ends_with(mark) { number } else { "{number}{mark}" })
  if time >= earliest { time } else { none }
}

// Whether the words give a time of day, though they have no "until" and may have a bare number.
fn has_clock(words: [Text]) -> Bool {
  if words.any(word => is_unit(word)) { return false }
  words.has("noon") or words.has("oclock") or part_after_number(words) is not none
}

// Reads any other line, which gives a length, a time such as "11:30", or neither.
pub fn span_in(line: [Text]) -> Wait? {
  words = without_mirrors(line)
  if has_clock(words) { return :until(try clock_in(words)) }
  if words.any(word => is_minus(word) or is_other_unit(word)) { return none }
  if words.find_where(word => is_hours(word)) is some(at) {
    is_more = words[at..].any(word => is_number(word) or word == "half")
    if is_more or words.any(word => is_minutes(word)) { return none }
    if words[at] is "hours" | "hrs" and not words.any(word => is_number(word)) { return none }
    return :minutes(try hours_in(words[..at]))
  }

  if words.has("half") { return none }
  match numbers_in(words) {
    [] => if words.any(word => is_one_minute(word)) { :minutes(1) } else { :a_while }
    [number] if number.parse_digits(10) is some(count) => :minutes(try Minutes.of(count))
    [number] if not words.any(word => is_minutes(word)) => :until(try hours.parse(number))
    else => none
  }
}

// Reads the words that come before "hour" or "hours".
fn hours_in(words: [Text]) -> Minutes? {
  if words.has("third") and words.has("of") { return none }
  match (numbers_in(words), words.has("half")) {
    ([], true) => hours.hour / 2
    ([], false) => hours.hour
    ([number], false) => Minutes.of(try (try number.parse_digits(10)).checked_mul(hours.hour))
    else => none
  }
}

// Whether the words give any length, or any time but the morning, even one that can't be read.
pub fn has_other_end_than_morning(words: [Text]) -> Bool {
  is_timed = words.any(word => {
    (stem, _) = hours.cut_am_or_pm(word)
    is_number(stem)
      or is_unit(word)
      or word is "second" | "moment" | "while" | "bit"
      or word is "noon" | "midday" | "afternoon" | "evening" | "midnight"
  })

  until_at = find_until(words) else return is_timed
  end = words[until_at..]
  is_morning = end.any(word => word is "morning" | "tomorrow" | "dawn" | "sunrise" | "daybreak")
  is_timed or not is_morning or end.has("night")
}
