// Where the shelf is in localStorage. This file has all of the keys, and every read and write of
// them. Each friendship has a key of its own, so neither saving one nor damage to it can touch
// another.
import json { Json }
import ./latest { Latest }
import ./player { Player, noon }
import ./shelf { Save, Shelf, capacity }

pub const friendship_prefix = "friendship"
pub const last_prefix = "last "
const count_key = "{last_prefix}number"
const played_key = "{last_prefix}played"
const player_key = "{last_prefix}climbed as"
const edition_key = "edition"

// All that lasts from one visit to the next. The warning stays until the browser has it all.
pub data Lasting { shelf: Shelf, last_played: Latest<Int>, last_player: Latest<Player> }

// The first has the key of the one save that there was before the shelf, so that needs no moving.
pub fn key_of(number: Int) -> Text {
  if number == 1 { friendship_prefix } else { "{friendship_prefix}/{number}" }
}

// "Start over" used to leave this under that key.
const no_friendship = `{"scenes":[]}`

// The saves as the browser holds them, each under its key.
pub fn read_texts() -> Map<Text, Text> {
  var texts = Map<Text, Text>()
  for key in Storage.keys(:local) {
    is_ours = key.starts_with(friendship_prefix) or key.starts_with(last_prefix)
    if is_ours and Storage.get(:local, key) is some(text) { texts[key] = text }
  }

  texts
}

pub fn decode(texts: Map<Text, Text>) -> Lasting {
  Lasting {
    shelf: decode_shelf(texts),
    last_played: decode_latest(texts, played_key, 1),
    last_player: decode_latest(texts, player_key, noon),
  }
}

fn decode_latest<T: Json + Copy + Owned>(
  texts: Map<Text, Text>,
  key: Str,
  default: T,
) -> Latest<T> {
  text = texts.get(key) else return Latest { value: default }
  json.try_decode<Latest<T>>(text) else Latest { value: json.try_decode<T>(text) else default }
}

fn decode_shelf(texts: Map<Text, Text>) -> Shelf {
  var saves = Map<Int, Save>()
  for key, text in texts {
    number = key.strip_prefix("{friendship_prefix}/")?.to_int() else 1
    if key != key_of(number) { continue }
    if number == 1 and text == no_friendship { continue }

    // A save with no scenes is listed as unreadable and never changed, so its text stays as it is.
    saves[number] = json.try_decode<Save>(text) else Save {}
  }

  Shelf(saves, texts.get(count_key)?.to_int() else 0)
}

// Saves what it can of whatever differs, and returns what the browser then holds.
pub fn write_changes(held: Lasting, wanted: Lasting) -> Lasting {
  // Saving never removes anything, so a tab that's behind can't lose what it hasn't heard of.
  claim before Storage.set(_, _, text) { text is not none }

  Lasting {
    shelf: write_shelf(held.shelf, wanted.shelf),
    last_played: write_latest(played_key, held.last_played, wanted.last_played),
    last_player: write_latest(player_key, held.last_player, wanted.last_player),
  }
}

fn write_latest<T: Json + Copy + Equal>(key: Str, held: Latest<T>, wanted: Latest<T>) -> Latest<T> {
  if wanted != held and write(key, json.encode(wanted)) { wanted } else { held }
}

fn write_shelf(held: Shelf, wanted: Shelf) -> Shelf {
  if wanted == held or not write(count_key, "{wanted.last_number}") { return held }
  changed = wanted.saves.filter((number, save) => held.saves.get(number) != save)
  var saves = copy held.saves
  for number, save in changed {
    has_room = saves.has(number) or saves.size < capacity
    if has_room and write(key_of(number), json.encode(save)) { saves[number] = save }
  }

  Shelf(saves, wanted.last_number)
}

// Returns false if there's no room.
fn write(key: Str, text: Str) -> Bool {
  Storage.get(:local, key) == text or Storage.set(:local, key, text)
}

pub fn erase(number: Int) { _ = Storage.set(:local, key_of(number), none) }

// The rest is for the backup. The edition says which of its copies was last made from these texts.
pub fn read_edition() -> Int { Storage.get(:local, edition_key)?.to_int() else 0 }

pub fn write_edition(edition: Int) -> Bool { Storage.set(:local, edition_key, "{edition}") }

// Leaves the browser with just these texts. Returns false if there's no room for some of them.
pub fn replace_texts(texts: Map<Text, Text>) -> Bool {
  for key, _ in read_texts() {
    if not texts.has(key) { _ = Storage.set(:local, key, none) }
  }

  var is_whole = true
  for key, text in texts {
    if not Storage.set(:local, key, text) { is_whole = false }
  }

  is_whole
}
