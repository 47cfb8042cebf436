// Words from the script, with your name wherever it goes.
import ../game
import ../player { player_mark }

// The <bdi> keeps a name that's written from right to left apart from the words around it.
pub view Words(words: Str) {
  for at, part in words.split_text(player_mark) key at {
    if at > 0 { <bdi>{game.player}</bdi> }
    "{part}"
  }
}
