// Where the shelf is kept in the browser. Each friendship has a key of its own, so neither saving
// one nor damage to it can touch another.
import json { Json }
import ./backup { friendship_prefix, last_prefix }
import ./latest { Latest }
import ./player { Player, noon }
import ./shelf { Save, Shelf, capacity }

const count_key = "{last_prefix}number"
const played_key = "{last_prefix}played"
const player_key = "{last_prefix}climbed as"

// All that lasts from one visit to the next. The warning stays until the browser has it all.
pub data Kept { shelf: Shelf, last_played: Latest<Int>, last_player: Latest<Player> }

// The first has the key of the one save that there was before the shelf, so that needs no moving.
fn key_of(number: Int) -> Text {
  if number == 1 { friendship_prefix } else { "{friendship_prefix}/{number}" }
}

// "Start over" used to leave this under that key.
const no_friendship = `{"scenes":[]}`

pub fn read() -> Kept {
  texts = backup.texts()
  Kept {
    shelf: read_shelf(texts),
    last_played: read_latest(texts, played_key, 1),
    last_player: read_latest(texts, player_key, noon),
  }
}

fn read_latest<T: Json + Copy + Owned>(texts: Map<Text, Text>, key: Str, default: T) -> Latest<T> {
  text = texts.get(key) else return Latest { value: default }
  json.try_decode<Latest<T>>(text) else Latest { value: json.try_decode<T>(text) else default }
}

fn read_shelf(texts: Map<Text, Text>) -> Shelf {
  var saves = Map<Int, Save>()
  for key, text in texts {
    number = key.strip_prefix("{friendship_prefix}/")?.to_int() else 1
    if key != key_of(number) { continue }
    if number == 1 and text == no_friendship { continue }

    // A save with no scenes is listed as unreadable and never changed, so its text stays as it is.
    saves[number] = json.try_decode<Save>(text) else Save {}
  }

  Shelf(saves, texts.get(count_key)?.to_int() else 0)
}

// Saves what it can of whatever differs, and returns what the browser then holds.
pub fn write_changes(stored: Kept, wanted: Kept) -> Kept {
  // Saving never removes anything, so a tab that's behind can't lose what it hasn't heard of.
  claim before Storage.set(_, _, text) { text is not none }

  Kept {
    shelf: write_shelf(stored.shelf, wanted.shelf),
    last_played: write_latest(played_key, stored.last_played, wanted.last_played),
    last_player: write_latest(player_key, stored.last_player, wanted.last_player),
  }
}

fn write_latest<T: Json + Copy + Equal>(
  key: Str,
  stored: Latest<T>,
  wanted: Latest<T>,
) -> Latest<T> {
  if wanted != stored and backup.set(key, json.encode(wanted)) { wanted } else { stored }
}

fn write_shelf(stored: Shelf, wanted: Shelf) -> Shelf {
  if wanted == stored or not backup.set(count_key, "{wanted.last_number}") { return stored }
  changed = wanted.saves.filter((number, save) => stored.saves.get(number) != save)
  var saves = copy stored.saves
  for number, save in changed {
    has_room = saves.has(number) or saves.size < capacity
    if has_room and backup.set(key_of(number), json.encode(save)) { saves[number] = save }
  }

  Shelf(saves, wanted.last_number)
}

pub fn erase(number: Int) { backup.remove(key_of(number)) }
