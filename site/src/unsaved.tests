// What becomes of the things that a tab couldn't save at the time.
import random
import test_tabs { BrowserTab, css, open_tab, wait }
import ./page_steps {
  calls_you, climb_as, forget, listed, long_game, not_saved, play, press_any, rename, with_shelf,
}

with test_tabs

// Sam's game, which is finished in this tab, and saved only as far as its first choice.
fn finished_without_room() -> BrowserTab {
  tab = open_tab("/")
  climb_as(tab, "Sam")
  play(tab, long_game[..1])
  tab.set_storage_full(true)
  play(tab, long_game[1..])
  expect tab.is_visible(not_saved)
  tab
}

test "what's waiting is saved within five seconds of there being room, with no press" {
  tab = finished_without_room()
  wait(each(0s, 10m))
  tab.set_storage_full(false)
  wait(5s)
  expect not tab.is_visible(not_saved)
  tab.close()
  expect listed(open_tab("/")) == ["Friendship 1: Finished"]
}

test "a tab that was hidden when room was made saves once it's on show" {
  tab = with_shelf([1])
  tab.set_storage_full(true)
  play(tab, long_game[1..4])
  tab.hide()
  tab.set_storage_full(false)
  wait(1m)
  tab.show()
  wait(5s)
  expect not tab.is_visible(not_saved) and listed(open_tab("/")) == ["Friendship 1: Night 2"]
}

test "unsaved choices become a new friendship if another tab forgets theirs" {
  first = finished_without_room()
  screen = first.screen()
  second = open_tab("/")
  expect listed(second) == ["Friendship 1: Night 1"]
  forget(second, "Friendship 1")
  expect first.screen() == screen.replace("Friendship 1", "Friendship 2")
  first.set_storage_full(false)
  wait(5s)
  expect not first.is_visible(not_saved)
  for tab in [second, first] { expect listed(tab) == ["Friendship 2: Finished"] }
  first.reload()
  first.click("1: your first night")
  expect calls_you(first, "Sam")
}

test "a forgotten friendship stays forgotten if another tab had no unsaved choice in it" {
  first = with_shelf([1])
  second = open_tab("/")
  if each(false, true) {
    first.click("Shelf")
    first.set_storage_full(true)
    rename(first, "Friendship 1", "A longer name")
    expect first.is_visible(not_saved)
  }

  forget(second, "Friendship 1")
  first.set_storage_full(false)
  for tab in [first, second, open_tab("/")] { expect listed(tab) == [] }
  expect not first.is_visible(not_saved)
}

test "forgetting a friendship in the tab that has its unsaved choices forgets those too" {
  tab = with_shelf([1, 1])
  tab.set_storage_full(true)
  play(tab, long_game[1..4])
  forget(tab, "Friendship 2")
  tab.set_storage_full(false)
  for it in [tab, open_tab("/")] { expect listed(it) == ["Friendship 1: Night 1"] }
}

fn on_show(tab: BrowserTab) -> List<Text> {
  tab.texts(css("h1, .name, .words, .friendship .about"))
}

test "whatever two tabs press without room, five seconds with room saves all that they show" {
  set_time_limit(120s)
  var rng = random.new(each(1, 2, 3, 4, 5, 6))
  tabs = [with_shelf([2, 1]), open_tab("/")]
  for tab in tabs { tab.set_storage_full(true) }
  for _ in 0..12 { _ = press_any(tabs[rng.below(2)], rng.below(1_000_000)) }
  for tab in tabs { tab.set_storage_full(false) }
  wait(5s)
  for tab in tabs {
    expect not tab.is_visible(not_saved)
    shown = on_show(tab)
    tab.reload()
    expect on_show(tab) == shown
  }
}
