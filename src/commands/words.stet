// Splits a line into words, and finds its way among them.
part of commands

// A line's words, in lower case and without punctuation, apart from a number's. A possessive goes
// too, or its S would mean south. "Church yard" is one word, since each half is another place.
type Words { all: List<Text> }

fn Words.new(line: Str) -> Words {
  plain = with_plain_marks(line).lower_ascii().replace("'s", "").replace("'", "")
  cleaned = unpunctuated(plain)
  var all = List<Text>(), follows_dash = false
  for word in cleaned.words() {
    if follows_dash and waits.is_number(word) { all.push("minus") }
    follows_dash = word == "-"
    if word == "yard" and all.last() is some("church" | "chapel" | "grave") {
      all[all.size - 1] = "churchyard"
    } else if not follows_dash {
      all.push(word)
    }
  }

  Words { all: if all.has("village") { without_spare_village(all) } else { all } }
}

// Turns a typesetter's quotes, dashes and spaces into a keyboard's.
fn with_plain_marks(line: Str) -> Text {
  var plain = ""
  for char in line.chars {
    match char {
      '’' => plain.push('\'')
      '−' | '‐'..='―' => plain.push('-')
      '\u{a0}' | '«' | '»' | '\u{2000}'..='\u{206f}' => plain.push(' ')
      else => plain.push_char(char)
    }
  }

  plain
}

const punctuation = ascii_set_where(c => c is '!'..='/' | ':'..='@' | '['..='`' | '{'..='~')

// Turns punctuation into spaces, but leaves "1.5" and "11:30" whole, makes "p.m." one word, and
// sets apart a dash that may be a minus sign.
fn unpunctuated(text: Str) -> Text {
  var cleaned = List<u8>()
  for at, byte in text.bytes {
    before = text.get(at - 1) else ' '
    after = text.get(at + 1) else ' '
    match byte {
      '.' | ',' if after.is_digit() and (before.is_digit() or before == ' ') => cleaned.push(byte)
      '.' if is_in_am_or_pm(text, at) => {}
      '-' if before == ' ' or not after.is_letter() => cleaned.extend(" - ")
      ':' | '/' if after.is_digit() => cleaned.push(byte)
      else => cleaned.push(if punctuation.has(byte) { ' ' } else { byte })
    }
  }

  cleaned.into_text() else panic("only ASCII was changed")
}

fn is_in_am_or_pm(text: Str, dot: Int) -> Bool {
  text.get(dot - 1) is some('a' | 'p')
    and text.get(dot + 1) is some('m')
    and not (text.get(dot + 2) else ' ').is_letter()
}

// Returns the first thing that any of the words names.
fn Words.named<T: Copy>(self, meaning: fn(Str) -> T?) -> T? {
  for at, word in @all {
    invariant at == 0 or meaning(@all[0]) is none

    if meaning(word) is some(found) { return found }
  }

  none
}

fn Words.has_any(self, words: [Str]) -> Bool { @all.any(word => words.has(word)) }

// There's an empty word before the first and after the last.
fn Words.word(self, at: Int) -> Str { @all.get(at) else "" }

// Where the word before a name is, passing over a "the".
fn Words.link_before(self, at: Int) -> Int {
  if @word(at - 1) == "the" { at - 2 } else { at - 1 }
}

fn Words.before(self, end: Int) -> Words { Words { all: @all[..end] } }

fn Words.find_verb(self) -> Int? { @all.find_where(word => verb_named(word) is not none) }

pub fn first_word(line: Str) -> Text { Words(line).word(0) }

pub fn word_count(line: Str) -> Int { Words(line).all.size }

pub fn words_in(line: Str) -> List<Text> { Words(line).all }
