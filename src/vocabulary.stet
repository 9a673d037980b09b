// The words that a line may have if it turns a crank, moves a reflector, or gives or ends a turn.
// Other lines skip what they don't know, since there a wrong guess spoils nothing.
part of commands

// A line about something that isn't a reflector moves none, and is told so.
fn Command.needs_every_word(self) -> Bool {
  match self {
    :aim(_, _) | :nudge(_, _) | :hold(_, _, _) | :ask(_, _, _) | :release(_, _) => true
    :set(pick, _) | :pick_up(pick) => pick is not :something_else
    else => false
  }
}

const longest_quoted_word = 30

fn unknown_word(word: Str) -> Refusal {
  quoted = printf.replace_control_chars(unicode.lower(word).first_chars(longest_quoted_word))
  refusal("The game doesn't know the word \"{quoted}\".")
}

// None of these can change what such a line means.
fn is_filler(word: Str) -> Bool {
  word is "the" | "a" | "an" | "it" | "this" | "that" | "my" | "your" | "her" | "his" | "i" | "me"
    or word is "please" | "kindly" | "thanks" | "just" | "now" | "again" | "gently" | "carefully"
    or word is "with" | "into" | "up" | "down" | "here" | "there" | "still" | "steady"
    or word is "old" | "warm" | "lane" | "bit" | "dial" | "reflector"
}

// These add nothing to a request, as in "Hedda, would you stop holding it?"
fn is_request_filler(word: Str) -> Bool {
  word is "can" | "could" | "will" | "would" | "you" | "so" | "over" | "winter"
    or word is "holding" | "turning" | "cranking" | "working"
}

pub fn is_known(word: Str) -> Bool {
  verb_named(word) is not none
    or order_named(word) is not none
    or direction_named(word) is not none
    or place_named(word) is not none
    or mirror_named(word) is not none
    or person_named(word) is not none
    or names_a_thing(word)
    or relation_named("", word) is not none
    or word is "and" | "away" | "back"
    or is_sun(word)
    or waits.is_known(word)
    or is_filler(word)
    or is_request_filler(word)
}
