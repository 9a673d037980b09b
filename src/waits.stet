// Reads the lengths and times that WAIT and HOLD take. What can't be read exactly isn't read at
// all, since a wrong guess would cost the player the patch.
import ./hours { Time }

pub type Minutes = Int where 1 <= it <= hours.whole_day
pub type Wait = a_while | minutes(Minutes) | until(Time) | for_sun

const one_to_nineteen: List<Text> = [
  "one", "two", "three", "four", "five", "six", "seven", "eight", "nine", "ten", "eleven", "twelve",
  "thirteen", "fourteen", "fifteen", "sixteen", "seventeen", "eighteen", "nineteen",
]

table number_named(word: Str) -> Int? {
  "twenty" => 20
  "thirty" => 30
  "forty"  => 40
  "fifty"  => 50
  "sixty"  => 60
  else     => one_to_nineteen.find_where(name => name == word).map(at => at + 1)
}

// Whether a word is meant as a number, even if it's one that can't be read.
pub fn is_number(word: Str) -> Bool {
  word.chars.any(char => char is '0'..='9' | '¼' | '½' | '¾')
    or number_named(word) is not none
    or word is "zero" | "seventy" | "eighty" | "ninety" | "hundred" | "thousand"
}

// The numbers among the words, in digits, so that "twenty five" is "25" and "eight pm" is "8pm".
fn numbers_in(words: [Text]) -> List<Text> {
  var numbers = List<Text>()
  for at, word in words {
    previous = if at == 0 { "" } else { words[at - 1][..] }
    (stem, mark) = hours.cut_am_or_pm(word)
    if stem.is_empty() and is_number(previous) {
      numbers[numbers.size - 1] += mark
    } else if number_named(stem) is some(value) {
      if value < 10 and number_named(previous) is some(tens) and 20 <= tens < 60 {
        numbers[numbers.size - 1] = "{tens + value}{mark}"
      } else {
        numbers.push("{value}{mark}")
      }
    } else if is_number(word) {
      numbers.push(word)
    }
  }

  numbers
}

fn is_minus(word: Str) -> Bool { word is "minus" | "negative" }
fn is_minutes(word: Str) -> Bool { word is "minute" | "minutes" | "min" | "mins" }
fn is_hours(word: Str) -> Bool { word is "hour" | "hours" | "hr" | "hrs" | "h" }

fn is_other_unit(word: Str) -> Bool {
  word is "day" | "days" | "week" | "weeks" | "month" | "months" | "year" | "years"
    or word is "seconds" | "secs" | "quarter" | "quarters" | "thirds"
}

// Reads the time in a line that says "until".
pub fn time_in(words: [Text]) -> Time? {
  if words.any(word => is_minus(word) or word is "half" | "quarter") { return none }
  if words.has("noon") { return 12 * hours.hour }
  [number] = numbers_in(words.filter(word => word != "oclock")) else return none
  hours.parse(number)
}

// Reads any other line, which gives a length, a time such as "11:30", or neither.
pub fn span_in(words: [Text]) -> Wait? {
  if words.any(word => is_minus(word) or is_other_unit(word)) { return none }
  if words.find_where(word => is_hours(word)) is some(at) {
    is_more = words[at..].any(word => is_number(word) or word == "half")
    if is_more or words.any(word => is_minutes(word)) { return none }
    return :minutes(try hours_in(words[..at]))
  }

  if words.has("half") { return none }
  match numbers_in(words) {
    [] => :a_while
    [number] if number.parse_digits(10) is some(count) => :minutes(try Minutes.of(count))
    [number] if not words.any(word => is_minutes(word)) => :until(try hours.parse(number))
    else => none
  }
}

// Reads the words that come before "hour" or "hours".
fn hours_in(words: [Text]) -> Minutes? {
  if words.has("third") and words.has("of") { return none }
  match (numbers_in(words), words.has("half")) {
    ([], true) => hours.hour / 2
    ([], false) => hours.hour
    ([number], false) => Minutes.of(try (try number.parse_digits(10)).checked_mul(hours.hour))
    else => none
  }
}
