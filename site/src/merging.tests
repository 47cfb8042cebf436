// Each letter stands for a scene.
fn story(letters: Str, given_title: Text? = none) -> Save {
  Save { scenes: List.filled_by(letters.size, at => "{Char(letters[at])}"), given_title }
}

fn shelf(saves: [(Int, Save)], counted: Int = 0) -> Shelf {
  Shelf(Map.of(saves, it => it), counted)
}

// Merges two tabs' changes to a lone friendship that was "ab".
fn merged(mine: Save, theirs: Save) -> Merged {
  merge(shelf([(1, story("ab"))]), shelf([(1, mine)]), shelf([(1, theirs)]))
}

test "a tab that has nothing unsaved takes the shelf as it finds it" {
  was = shelf([(1, story("a")), (2, story("b"))])
  theirs = shelf([(1, story("ac", given_title: "Mine")), (4, story("d"))], counted: 5)
  expect merge(was, was, theirs) == Merged { shelf: theirs, moved: Map() }
}

test "the longer story and the new name are both kept, whichever tab has them" {
  expected = shelf([(1, story("abc", given_title: "New"))])
  (played, renamed) = (story("abc"), story("ab", given_title: "New"))
  expect merged(played, renamed).shelf == expected and merged(renamed, played).shelf == expected
  expect merged(story("abcd"), story("abc")).shelf == shelf([(1, story("abcd"))])
  expect merged(story("abc"), story("abcd")).shelf == shelf([(1, story("abcd"))])
}

test "a story that has gone another way, or been damaged, is left alone and this tab's moves" {
  theirs = story(each("abd", ""))
  result = merged(story("abc"), theirs)
  expect result.shelf == shelf([(1, theirs), (2, story("abc"))]) and result.moved.get(1) == 2
}

test "a story that's told to another name is another story" {
  (mine, theirs) = (story("abc"), Save { ..story(each("ab", "abc", "abcd")), player: "Sam" })
  expect merged(mine, theirs).shelf == shelf([(1, theirs), (2, mine)])
}

test "a forgotten friendship's unsaved choices get a new number, but a new name alone doesn't" {
  (was, gone) = (shelf([(1, story("a"))]), shelf([], counted: 1))
  played = merge(was, shelf([(1, story("ab", given_title: "New"))]), gone)
  expect played.shelf == shelf([(2, story("ab", given_title: "New"))]) and played.moved.get(1) == 2
  expect merge(was, shelf([(1, story("a", given_title: "New"))]), gone).shelf == gone
}

test "a new friendship keeps its number unless another tab has used that" {
  (empty, mine) = (shelf([]), shelf([(1, story("a"))]))
  expect merge(empty, mine, empty).shelf == mine
  expect merge(empty, mine, shelf([(1, story("ab"))])).shelf
    == shelf([(1, story("ab")), (2, story("a"))])
  expect merge(empty, mine, shelf([], counted: 1)).shelf == shelf([(2, story("a"))])

  // Here this tab had saved the count, so the number is its own.
  expect merge(shelf([], counted: 1), mine, shelf([(2, story("b"))])).shelf
    == shelf([(1, story("a")), (2, story("b"))])
}
