// Reads the commands that are about the game as a whole, and aren't things to do in the village.
import ./commands { refusal }
import ./shelf { Name }

pub type SessionCommand =
  | save(Name)
  | save_anyway(Name)
  | restore(Name)
  | saves
  | undo
  | quit
  | quit_anyway

// Returns the first piece of the line that isn't all punctuation, and whatever was typed after it.
// Only that piece is read closely, since most lines turn out to be for the village.
fn cut_first_word(line: Str) -> (List<Text>, Str) {
  var rest = line.trim_start()
  while rest.words().first() is some(piece) {
    rest = rest[piece.size..].trim_start()
    words = commands.words_in(piece)
    if not words.is_empty() { return (words, rest) }
  }

  ([], rest)
}

const bad_name = "A name is one word, of up to 20 letters and digits."

// A name is read with its punctuation, or "../x" would be "x". So is the rest of "save/x".
fn words_after_verb(first: [Text], rest: Str) -> List<Text> {
  if first.size > 1 { fail refusal(bad_name) }
  rest.words().map(word => word.lower_ascii())
}

fn name_in(words: [Text]) -> Name {
  match words {
    [] | ["the" | "my", "game"] => "game"
    [word] => Name.of(word) else fail refusal(bad_name)
    else => fail refusal(bad_name)
  }
}

fn save_in(words: [Text]) -> SessionCommand {
  if words.last() is some("anyway") { return :save_anyway(name_in(words[..words.size - 1])) }
  :save(name_in(words))
}

// It's none for a line that's the village's to answer.
pub fn parse(line: Str) -> SessionCommand? {
  claim if succeeds and result is some(:quit) { commands.words_in(line) == ["quit"] }
  claim if succeeds and result is some(:quit_anyway) {
    commands.words_in(line) == ["quit", "anyway"]
  }

  (first, rest) = cut_first_word(line)
  match try first.first() {
    "save" => save_in(words_after_verb(first, rest))
    "restore" | "load" => :restore(name_in(words_after_verb(first, rest)))
    "saves" if commands.word_count(line) == 1 => :saves
    "saves" => fail refusal("To list your saved games, type SAVES by itself.")
    "undo" if commands.word_count(line) == 1 => :undo
    "undo" => fail refusal("To take back a line, type UNDO by itself.")
    "quit" if commands.words_in(line) == ["quit"] => :quit
    "quit" if commands.words_in(line) == ["quit", "anyway"] => :quit_anyway
    else => none
  }
}
