// How a tab's unsaved changes are laid over whatever other tabs have saved meanwhile.
import ./shelf { Save, Shelf }

// `moved` has the new number of each friendship that had to make way for another tab's.
pub data Merged { shelf: Shelf, moved: Map<Int, Int> }

// `was` is what the browser held when this tab last looked, and `theirs` is what it holds now.
pub fn merge(was: Shelf, mine: Shelf, theirs: Shelf) -> Merged {
  var saves = copy theirs.saves, moved = Map<Int, Int>()
  var last_number = max(mine.last_number, theirs.last_number)
  for number, save in mine.saves {
    is_forgotten = was.saves.has(number) and not theirs.saves.has(number)
    if is_forgotten or was.saves.get(number) == save { continue }
    if in_its_place(was, theirs, number, save) is some(kept) {
      saves[number] = kept
    } else {
      last_number += 1
      saves[last_number] = save
      moved[number] = last_number
    }
  }

  Merged { shelf: Shelf(saves, last_number), moved }
}

// The save to keep under this number, if one can hold both tabs' work.
fn in_its_place(was: Shelf, theirs: Shelf, number: Int, mine: Save) -> Save? {
  before = was.saves.get(number) else {
    is_taken = theirs.saves.has(number) or was.last_number < number <= theirs.last_number
    return if is_taken { none } else { mine }
  }

  other = try theirs.saves.get(number)
  name = if mine.name == before.name { other.name } else { mine.name }
  if other.scenes.starts_with(mine.scenes) { return Save { ..other, name } }
  is_behind = other.scenes.starts_with(before.scenes) and mine.scenes.starts_with(other.scenes)
  if is_behind { Save { ..other, scenes: mine.scenes, name } } else { none }
}
