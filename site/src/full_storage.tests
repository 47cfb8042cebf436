// Storage that's full: play goes on under a warning, and all of it is saved once there's room. A
// test that fills the storage goes here even if it has several tabs, unless it kills the browser
// too.
import random
import test_tabs { BrowserTab, becomes_true, css, open_tab, wait }
import ./link { long_link }
import ./page_steps {
  behind_its_back, calls_you, climb_as, cup_game, forget, found_on_return, listed, long_game,
  name_field, name_offered, not_saved, on_show, open, pick, play, press_any, rename, turn_to_choice,
  with_shelf,
}

with test_tabs

// Sam's game, which is finished in this tab, and saved only as far as its first choice.
fn finished_without_room() -> BrowserTab {
  tab = open_tab("/")
  climb_as(tab, "Sam")
  play(tab, long_game[..1])
  tab.set_storage_full(true)
  play(tab, long_game[1..])
  expect tab.is_visible(not_saved)
  tab
}

fn make_room(tab: BrowserTab) {
  tab.set_storage_full(false)
  expect becomes_true(5s, () => not tab.is_visible(not_saved))
}

fn opened_by_a_new_tab() -> List<Text> { open_tab("/").texts(css(".bar .name")) }

test "the game goes on when nothing can be saved" {
  tab = open_tab("/")
  tab.set_storage_full(true)
  tab.click("Climb the tower")
  for prompt in ["Will I see you again?", "Offer her a handshake", "I’m frightened of heights."] {
    pick(tab, prompt)
  }

  tab.click("Wait ten years")
  expect tab.texts(css("h1")) == ["The rain"] and tab.is_visible(not_saved)
}

test "if saving stops working part-way, the game goes on, and is all saved once it works again" {
  tab = with_shelf([3], game: cup_game)
  turn_to_choice(tab)
  tab.set_storage_full(true)
  for prompt in ["Do we ever quarrel?", "Tell her a joke, backward"] { pick(tab, prompt) }
  expect tab.is_visible(not_saved)
  tab.set_storage_full(false)
  pick(tab, "You called me Noon, that first night. I thought you were mad.")
  expect not tab.is_visible(not_saved)
  tab.reload()
  expect tab.count(css(".words")) == 19 and tab.is_visible("Wait ten years")
}

test "while nothing can be saved, every friendship can still be opened" {
  tab = with_shelf([1])
  tab.set_storage_full(true)
  play(tab, long_game[1..4])
  tab.click("Begin another")
  play(tab, long_game[..1])
  open(tab, "Friendship 1")
  expect tab.texts(css("h1")) == ["The rain"] and tab.is_visible(not_saved)
  tab.set_storage_full(false)
  play(tab, long_game[4..5])
  expect listed(open_tab("/")) == ["Friendship 1: Night 2", "Friendship 2: Night 1"]
}

test "your name holds while nothing can be saved, and is saved once it can be" {
  tab = open_tab("/")
  tab.set_storage_full(true)
  climb_as(tab, "Sam")
  pick(tab, "Will I see you again?")
  expect calls_you(tab, "Sam") and tab.is_visible(not_saved)
  tab.click("Begin another")
  expect tab.value(name_field) == "Sam"
  tab.set_storage_full(false)
  open(tab, "Friendship 1")
  expect calls_you(open_tab("/"), "Sam")
}

test "what's waiting is saved within five seconds of there being room, with no press" {
  tab = finished_without_room()
  wait(each(0s, 10m))
  tab.set_storage_full(false)
  wait(5s)
  expect not tab.is_visible(not_saved)
  tab.close()
  expect listed(open_tab("/")) == ["Friendship 1: Finished"]
}

test "a tab that was hidden when room was made saves once it's on show" {
  tab = with_shelf([1])
  tab.set_storage_full(true)
  play(tab, long_game[1..4])
  tab.hide()
  tab.set_storage_full(false)
  wait(1m)
  tab.show()
  wait(5s)
  expect not tab.is_visible(not_saved) and listed(open_tab("/")) == ["Friendship 1: Night 2"]
}

test "the name that you climbed with is saved before the warning goes" {
  tab = open_tab("/")
  tab.set_storage_full(true)
  climb_as(tab, "Sam")
  play(tab, long_game[..each(0, 1)])
  make_room(tab)
  tab.reload()
  expect name_offered(tab) == "Sam"
}

test "which friendship was last played is saved before the warning goes" {
  set_time_limit(120s)
  tab = with_shelf(List.filled(9, 1))
  tab.click("Begin another")
  tab.set_storage_full(true)
  play(tab, long_game[..1])
  make_room(tab)
  expect opened_by_a_new_tab() == ["Friendship 10"]
}

test "a number isn't reused, even if its friendship was forgotten before it could be saved" {
  tab = open_tab("/")
  tab.set_storage_full(true)
  play(tab, long_game[..1])
  forget(tab, "Friendship 1")
  make_room(tab)
  expect listed(with_shelf([1])) == ["Friendship 2: Night 1"]
}

test "your place in a link is saved before the warning goes" {
  tab = open_tab("/#{long_link}")
  tab.set_storage_full(true)
  tab.click("3: your third night")
  shown = on_show(tab)
  make_room(tab)
  tab.reload()
  expect on_show(tab) == shown
}

// Plays while this tab can't save, and then lets another tab save before this one has tried again.
fn with_saving_off(tab: BrowserTab, steps: fn(), others_steps: fn(BrowserTab)) {
  tab.set_storage_full(true)
  steps()
  expect tab.is_visible(not_saved)
  tab.set_storage_full(false)
  behind_its_back(tab, others_steps)
}

test "unsaved choices become a new friendship if another tab has gone a different way" {
  tab = with_shelf([1])
  with_saving_off(
    tab,
    () => play(tab, long_game[1..3]),
    other => { pick(other, "Offer her a handshake") },
  )

  play(tab, long_game[3..4])
  expect not tab.is_visible(not_saved)
  tab.reload()
  expect tab.texts(css(".bar .name, #choose")) == ["Friendship 2", "What do you give?"]
  expect listed(tab) == ["Friendship 1: Night 1", "Friendship 2: Night 2"]
}

test "an unsaved friendship whose place has been taken waits for room" {
  tab = with_shelf(List.filled(11, 1))
  tab.click("Begin another")
  with_saving_off(
    tab,
    () => play(tab, long_game[..3]),
    other => {
      other.click("Begin another")
      play(other, long_game[..1])
    },
  )

  play(tab, long_game[3..4])
  expect tab.is_visible(not_saved) and listed(open_tab("/")).size == 12
  forget(tab, "Friendship 1")
  expect not tab.is_visible(not_saved)
  tab.reload()
  expect listed(tab)[10..] == ["Friendship 12: Night 1", "Friendship 13: Night 2"]
}

test "unsaved choices become a new friendship if another tab forgets theirs" {
  first = finished_without_room()
  screen = first.screen()
  second = open_tab("/")
  expect listed(second) == ["Friendship 1: Night 1"]
  forget(second, "Friendship 1")
  expect first.screen() == screen.replace("Friendship 1", "Friendship 2")
  first.set_storage_full(false)
  wait(5s)
  expect not first.is_visible(not_saved)
  for tab in [second, first] { expect listed(tab) == ["Friendship 2: Finished"] }
  first.reload()
  first.click("1: your first night")
  expect calls_you(first, "Sam")
}

test "a forgotten friendship stays forgotten if another tab had no unsaved choice in it" {
  first = with_shelf([1])
  second = open_tab("/")
  if each(false, true) {
    first.click("Shelf")
    first.set_storage_full(true)
    rename(first, "Friendship 1", "A longer name")
    expect first.is_visible(not_saved)
  }

  forget(second, "Friendship 1")
  first.set_storage_full(false)
  for tab in [first, second, open_tab("/")] { expect listed(tab) == [] }
  expect not first.is_visible(not_saved)
}

test "forgetting a friendship in the tab that has its unsaved choices forgets those too" {
  tab = with_shelf([1, 1])
  tab.set_storage_full(true)
  play(tab, long_game[1..4])
  forget(tab, "Friendship 2")
  tab.set_storage_full(false)
  for it in [tab, open_tab("/")] { expect listed(it) == ["Friendship 1: Night 1"] }
}

test "a new tab opens the last played under its new number" {
  tab = with_shelf([1])
  tab.set_storage_full(true)
  play(tab, long_game[1..2])
  forget(open_tab("/"), "Friendship 1")
  make_room(tab)
  expect opened_by_a_new_tab() == ["Friendship 2"]
}

test "the later climb and the later choice count, whichever tab saves last" {
  tabs = [with_shelf([1, 1, 1]), open_tab("/")]
  for at, tab in tabs {
    tab.set_storage_full(true)
    open(tab, "Friendship {at + 1}")
    play(tab, long_game[1..2])
    tab.click("Begin another")
    climb_as(tab, ["Sam", "Anna"][at])
    tab.hide()
    wait(1s)
  }

  for at in each([0, 1], [1, 0]) {
    tabs[at].show()
    make_room(tabs[at])
  }

  expect opened_by_a_new_tab() == ["Friendship 2"] and name_offered(open_tab("/")) == "Anna"
}

test "whatever two tabs press without room, five seconds with room saves all that they show" {
  set_time_limit(120s)
  var rng = random.new(each(1, 2, 3, 4, 5, 6))
  tabs = [with_shelf([2, 1]), open_tab("/")]
  for tab in tabs { tab.set_storage_full(true) }
  for _ in 0..12 { _ = press_any(tabs[rng.below(2)], rng.below(1_000_000)) }
  for tab in tabs { tab.set_storage_full(false) }
  wait(5s)
  for tab in tabs {
    expect not tab.is_visible(not_saved)
    shown = on_show(tab)
    tab.reload()
    expect on_show(tab) == shown
  }
}

test "once the warning has gone, a browser that was full has all that one with room has" {
  set_time_limit(120s)
  var rng = random.new(each(1, 2, 3, 4, 5, 6))
  (tab, twin) = (with_shelf([1]), with_shelf([1], browser: "roomy"))
  for it in [tab, twin] { it.click("Begin another") }
  tab.set_storage_full(true)
  for _ in 0..2 + rng.below(8) {
    roll = rng.below(1_000_000)
    for it in [tab, twin] { _ = press_any(it, roll) }
  }

  make_room(tab)
  for it in [tab, twin] { it.reload() }
  expect on_show(tab) == on_show(twin)
  expect found_on_return("tab") == found_on_return("roomy")
}
