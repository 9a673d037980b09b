// Reads the commands that are about the game as a whole, and aren't things to do in the village.
import ./commands { refusal }

pub type SessionCommand = undo | quit

// Returns the first piece of the line that isn't all punctuation, and whatever was typed after it.
// Only that piece is read closely, since most lines turn out to be for the village.
fn cut_first_word(line: Str) -> (List<Text>, Str) {
  var rest = line.trim_start()
  while rest.words().first() is some(piece) {
    rest = rest[piece.size..].trim_start()
    words = commands.words_in(piece)
    if not words.is_empty() { return (words, rest) }
  }

  ([], rest)
}

// It's none for a line that's the village's to answer.
pub fn parse(line: Str) -> SessionCommand? {
  claim if succeeds and result is some(:quit) { commands.words_in(line) == ["quit"] }

  (first, _) = cut_first_word(line)
  match try first.first() {
    "undo" if commands.word_count(line) == 1 => :undo
    "undo" => fail refusal("To take back a line, type UNDO by itself.")
    "quit" if commands.words_in(line) == ["quit"] => :quit
    else => none
  }
}
