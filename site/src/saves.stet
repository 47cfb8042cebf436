// Where the shelf is kept in the browser. Each friendship has a key of its own, so neither saving
// one nor damage to it can touch another.
import json
import ./shelf { Save, Shelf, capacity }

pub const key_prefix = "friendship"
const count_key = "last number"

// The first has the key of the one save that there was before the shelf, so that needs no moving.
fn key_of(number: Int) -> Text {
  if number == 1 { key_prefix } else { "{key_prefix}/{number}" }
}

// "Start over" used to leave this under that key.
const no_friendship = `{"scenes":[]}`

pub fn read_shelf() -> Shelf {
  var saves = Map<Int, Save>()
  for key in Storage.keys(:local) {
    number = key.strip_prefix("{key_prefix}/")?.to_int() else 1
    if key != key_of(number) { continue }
    text = Storage.get(:local, key) else continue
    if number == 1 and text == no_friendship { continue }

    // A save with no scenes is listed as unreadable and never changed, so its text stays as it is.
    saves[number] = json.try_decode<Save>(text) else Save {}
  }

  Shelf(saves, Storage.get(:local, count_key)?.to_int() else 0)
}

// Saves what it can of the friendships that differ, and returns what the browser then holds.
pub fn write_changes(stored: Shelf, wanted: Shelf) -> Shelf {
  // Saving never removes anything, so a tab that's behind can't lose what it hasn't heard of.
  claim before Storage.set(_, _, text) { text is not none }

  changed = wanted.saves.filter((number, save) => stored.saves.get(number) != save)
  if changed.is_empty() or not write_count(wanted) { return stored }
  var saves = copy stored.saves
  for number, save in changed {
    has_room = saves.has(number) or saves.size < capacity
    if has_room and Storage.set(:local, key_of(number), json.encode(save)) { saves[number] = save }
  }

  Shelf(saves, wanted.last_number)
}

pub fn erase(stored: Shelf, number: Int) {
  _ = Storage.set(:local, key_of(number), none)

  // The save from before the shelf has a number that may never have been counted.
  _ = write_count(stored)
}

fn write_count(shelf: Shelf) -> Bool { Storage.set(:local, count_key, "{shelf.last_number}") }
