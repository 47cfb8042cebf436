// How a tab's unsaved changes are laid over whatever other tabs have saved meanwhile.
import ./shelf { Save, Shelf }

// `moved` has the new number of each friendship whose old one another tab has taken or forgotten.
pub data Merged { shelf: Shelf, moved: Map<Int, Int> }

// `was` is what the browser held when this tab last looked, and `theirs` is what it holds now.
pub fn merge(was: Shelf, mine: Shelf, theirs: Shelf) -> Merged {
  // No other tab loses a friendship or a choice, and what this tab hasn't touched is as they left
  // it.
  claim every number, save in theirs.saves { has_story(result.shelf.saves, number, save) }
  claim every number, save in theirs.saves {
    if not is_unsaved(was, mine, number) { result.shelf.saves.get(number) == save }
  }

  // Nor does this tab lose an unsaved choice, whatever the others have done.
  claim every number, save in mine.saves {
    if must_survive(was, mine, theirs, number) {
      has_story(result.shelf.saves, result.moved.get(number) else number, save)
    }
  }

  // A forgotten friendship's number stays out of use, and only unsaved choices get it a new one.
  claim every number, _ in was.saves {
    if mine.saves.has(number) and not theirs.saves.has(number) {
      not result.shelf.saves.has(number)
        and result.moved.has(number) == has_unsaved_choices(was, mine, number)
    }
  }

  claim result.shelf.last_number >= max(mine.last_number, theirs.last_number)

  var saves = copy theirs.saves, moved = Map<Int, Int>()
  var last_number = max(mine.last_number, theirs.last_number)
  for number, save in mine.saves {
    invariant last_number >= max(mine.last_number, theirs.last_number)
    invariant every from, to in moved {
      not _rest.has(from) and mine.last_number < to <= last_number
    }

    invariant every done, its_save in mine.saves {
      if not _rest.has(done) and must_survive(was, mine, theirs, done) {
        has_story(saves, moved.get(done) else done, its_save)
      }
    }

    invariant every gone, _ in was.saves {
      if mine.saves.has(gone) and not theirs.saves.has(gone) {
        not saves.has(gone)
          and moved.has(gone) == (not _rest.has(gone) and has_unsaved_choices(was, mine, gone))
      }
    }

    stays_forgotten = not theirs.saves.has(number) and was.saves.get(number)?.scenes == save.scenes
    if stays_forgotten or was.saves.get(number) == save { continue }
    if in_its_place(was, theirs, number, save) is some(joined) {
      saves[number] = joined
    } else {
      last_number += 1
      saves[last_number] = save
      moved[number] = last_number
    }
  }

  Merged { shelf: Shelf(saves, last_number), moved }
}

spec fn is_unsaved(was: Shelf, mine: Shelf, number: Int) -> Bool {
  mine.saves.has(number) and mine.saves.get(number) != was.saves.get(number)
}

spec fn has_unsaved_choices(was: Shelf, mine: Shelf, number: Int) -> Bool {
  mine.saves.has(number) and mine.saves.get(number)?.scenes != was.saves.get(number)?.scenes
}

spec fn must_survive(was: Shelf, mine: Shelf, theirs: Shelf, number: Int) -> Bool {
  has_unsaved_choices(was, mine, number)
    or (is_unsaved(was, mine, number) and theirs.saves.has(number))
}

spec fn has_story(saves: Map<Int, Save>, number: Int, save: Save) -> Bool {
  saves.get(number) is some(held)
    and held.scenes.starts_with(save.scenes)
    and held.player == save.player
}

// The save to keep under this number, if one can hold both tabs' work.
fn in_its_place(was: Shelf, theirs: Shelf, number: Int, mine: Save) -> Save? {
  claim if result is some(joined) {
    joined.scenes.starts_with(mine.scenes) and joined.player == mine.player
  }

  before = was.saves.get(number) else {
    is_taken = theirs.saves.has(number) or was.last_number < number <= theirs.last_number
    return if is_taken { none } else { mine }
  }

  other = try theirs.saves.get(number)
  if other.player != mine.player { return none }
  given_title = if mine.given_title == before.given_title {
    other.given_title
  } else {
    mine.given_title
  }

  if other.scenes.starts_with(mine.scenes) { return Save { ..other, given_title } }
  is_behind = other.scenes.starts_with(before.scenes) and mine.scenes.starts_with(other.scenes)
  if is_behind { Save { ..other, scenes: mine.scenes, given_title } } else { none }
}
