// What you call yourself. No rule of the story is told, so it can only change words.
import unicode

pub const max_player_length = 20

pub type Player = Text where 1 <= it.char_count() <= max_player_length and unicode.trim(it) == it

pub const noon: Player = "Noon"

// This is none if the name is too long.
pub fn player_from(typed: Str) -> Player? {
  claim (result is none) == (unicode.trim(typed).char_count() > 20)
  claim if result is some(player) {
    if unicode.trim(typed).is_empty() { player == "Noon" } else { player == unicode.trim(typed) }
  }

  trimmed = unicode.trim(typed)
  if trimmed.is_empty() { noon } else { Player.of(trimmed) }
}

// Letters are taken as a reader sees them, so an accent stays on its letter.
pub fn reads_the_same_backward(player: Player) -> Bool {
  letters = unicode.graphemes(player).list().map(letter => unicode.fold_simple(letter))
  letters == letters.reversed()
}

// The script has this wherever your name goes.
pub const player_mark = "<name>"

pub fn addressed_to(player: Player, words: Str) -> Text { words.replace(player_mark, player) }
