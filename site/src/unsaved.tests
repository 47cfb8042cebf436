// What becomes of the things that a tab couldn't save at the time.
import random
import test_tabs { BrowserTab, becomes_true, css, open_tab, wait }
import ./link { long_link }
import ./page_steps {
  calls_you, climb_as, forget, listed, long_game, found_on_return, name_offered, not_saved, on_show,
  open, play, press_any, rename, with_shelf,
}

with test_tabs

// Sam's game, which is finished in this tab, and saved only as far as its first choice.
fn finished_without_room() -> BrowserTab {
  tab = open_tab("/")
  climb_as(tab, "Sam")
  play(tab, long_game[..1])
  tab.set_storage_full(true)
  play(tab, long_game[1..])
  expect tab.is_visible(not_saved)
  tab
}

test "what's waiting is saved within five seconds of there being room, with no press" {
  tab = finished_without_room()
  wait(each(0s, 10m))
  tab.set_storage_full(false)
  wait(5s)
  expect not tab.is_visible(not_saved)
  tab.close()
  expect listed(open_tab("/")) == ["Friendship 1: Finished"]
}

test "a tab that was hidden when room was made saves once it's on show" {
  tab = with_shelf([1])
  tab.set_storage_full(true)
  play(tab, long_game[1..4])
  tab.hide()
  tab.set_storage_full(false)
  wait(1m)
  tab.show()
  wait(5s)
  expect not tab.is_visible(not_saved) and listed(open_tab("/")) == ["Friendship 1: Night 2"]
}

test "unsaved choices become a new friendship if another tab forgets theirs" {
  first = finished_without_room()
  screen = first.screen()
  second = open_tab("/")
  expect listed(second) == ["Friendship 1: Night 1"]
  forget(second, "Friendship 1")
  expect first.screen() == screen.replace("Friendship 1", "Friendship 2")
  first.set_storage_full(false)
  wait(5s)
  expect not first.is_visible(not_saved)
  for tab in [second, first] { expect listed(tab) == ["Friendship 2: Finished"] }
  first.reload()
  first.click("1: your first night")
  expect calls_you(first, "Sam")
}

test "a forgotten friendship stays forgotten if another tab had no unsaved choice in it" {
  first = with_shelf([1])
  second = open_tab("/")
  if each(false, true) {
    first.click("Shelf")
    first.set_storage_full(true)
    rename(first, "Friendship 1", "A longer name")
    expect first.is_visible(not_saved)
  }

  forget(second, "Friendship 1")
  first.set_storage_full(false)
  for tab in [first, second, open_tab("/")] { expect listed(tab) == [] }
  expect not first.is_visible(not_saved)
}

test "forgetting a friendship in the tab that has its unsaved choices forgets those too" {
  tab = with_shelf([1, 1])
  tab.set_storage_full(true)
  play(tab, long_game[1..4])
  forget(tab, "Friendship 2")
  tab.set_storage_full(false)
  for it in [tab, open_tab("/")] { expect listed(it) == ["Friendship 1: Night 1"] }
}

fn make_room(tab: BrowserTab) {
  tab.set_storage_full(false)
  expect becomes_true(5s, () => not tab.is_visible(not_saved))
}

fn opened_by_a_new_tab() -> List<Text> { open_tab("/").texts(css(".bar .name")) }

test "the name that you climbed with is saved before the warning goes" {
  tab = open_tab("/")
  tab.set_storage_full(true)
  climb_as(tab, "Sam")
  play(tab, long_game[..each(0, 1)])
  make_room(tab)
  tab.reload()
  expect name_offered(tab) == "Sam"
}

test "which friendship was last played is saved before the warning goes" {
  set_time_limit(120s)
  tab = with_shelf(List.filled(9, 1))
  tab.click("Begin another")
  tab.set_storage_full(true)
  play(tab, long_game[..1])
  make_room(tab)
  expect opened_by_a_new_tab() == ["Friendship 10"]
}

test "a new tab opens the last played under its new number" {
  tab = with_shelf([1])
  tab.set_storage_full(true)
  play(tab, long_game[1..2])
  forget(open_tab("/"), "Friendship 1")
  make_room(tab)
  expect opened_by_a_new_tab() == ["Friendship 2"]
}

test "the later climb and the later choice count, whichever tab saves last" {
  tabs = [with_shelf([1, 1, 1]), open_tab("/")]
  for at, tab in tabs {
    tab.set_storage_full(true)
    open(tab, "Friendship {at + 1}")
    play(tab, long_game[1..2])
    tab.click("Begin another")
    climb_as(tab, ["Sam", "Anna"][at])
    tab.hide()
    wait(1s)
  }

  for at in each([0, 1], [1, 0]) {
    tabs[at].show()
    make_room(tabs[at])
  }

  expect opened_by_a_new_tab() == ["Friendship 2"] and name_offered(open_tab("/")) == "Anna"
}

test "a number isn't reused, even if its friendship was forgotten before it could be saved" {
  tab = open_tab("/")
  tab.set_storage_full(true)
  play(tab, long_game[..1])
  forget(tab, "Friendship 1")
  make_room(tab)
  expect listed(with_shelf([1])) == ["Friendship 2: Night 1"]
}

test "your place in a link is saved before the warning goes" {
  tab = open_tab("/#{long_link}")
  tab.set_storage_full(true)
  tab.click("3: your third night")
  shown = on_show(tab)
  make_room(tab)
  tab.reload()
  expect on_show(tab) == shown
}

test "whatever two tabs press without room, five seconds with room saves all that they show" {
  set_time_limit(120s)
  var rng = random.new(each(1, 2, 3, 4, 5, 6))
  tabs = [with_shelf([2, 1]), open_tab("/")]
  for tab in tabs { tab.set_storage_full(true) }
  for _ in 0..12 { _ = press_any(tabs[rng.below(2)], rng.below(1_000_000)) }
  for tab in tabs { tab.set_storage_full(false) }
  wait(5s)
  for tab in tabs {
    expect not tab.is_visible(not_saved)
    shown = on_show(tab)
    tab.reload()
    expect on_show(tab) == shown
  }
}

test "once the warning has gone, a browser that was full has all that one with room has" {
  set_time_limit(120s)
  var rng = random.new(each(1, 2, 3, 4, 5, 6))
  (tab, twin) = (with_shelf([1]), with_shelf([1], browser: "roomy"))
  for it in [tab, twin] { it.click("Begin another") }
  tab.set_storage_full(true)
  for _ in 0..2 + rng.below(8) {
    roll = rng.below(1_000_000)
    for it in [tab, twin] { _ = press_any(it, roll) }
  }

  make_room(tab)
  for it in [tab, twin] { it.reload() }
  expect on_show(tab) == on_show(twin)
  expect found_on_return("tab") == found_on_return("roomy")
}
