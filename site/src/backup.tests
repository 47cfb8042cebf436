// A browser that's killed. Its files are on disk, but its texts go back to some earlier moment.
import random
import test_tabs { BrowserTab, css, open_blank_tab, open_tab, wait }
import ./page_steps {
  climb_as, forget, found_on_return, listed, long_game, name_field, not_saved, play, press_any,
  with_shelf,
}

with test_tabs

fn texts_of(tab: BrowserTab) -> Map<Text, Text?> {
  Map.of(tab.stored_keys(:local), key => (key, tab.stored(:local, key)))
}

// Kills the browser two seconds after the last change, and returns a blank tab in the new one.
fn killed(tab: BrowserTab, on_disk: Map<Text, Text?>) -> BrowserTab {
  wait(2s)
  expect not tab.is_visible(not_saved)
  tab.close()
  blank = open_blank_tab()
  for key in blank.stored_keys(:local) { blank.store(:local, key, none) }
  for key, text in on_disk { blank.store(:local, key, text) }
  blank
}

test "whatever was pressed, and however far back its texts go, a killed browser has lost nothing" {
  set_time_limit(120s)
  var rng = random.new(each(1, 2, 3, 4, 5, 6))
  (tab, twin) = (with_shelf([1, 1]), with_shelf([1, 1], browser: "spared"))
  var moments: List<Map<Text, Text?>> = [Map()]
  for it in [tab, twin] { it.click("Shelf") }
  for _ in 0..8 {
    moments.push(texts_of(tab))
    roll = rng.below(1_000_000)
    for it in [tab, twin] { _ = press_any(it, roll) }
  }

  killed(tab, moments[rng.below(moments.size)]).close()
  expect found_on_return("tab") == found_on_return("spared")
}

test "the welcome offers the last name once it has come back" {
  tab = open_tab("/")
  climb_as(tab, "Anna")
  again = killed(tab, Map())
  again.visit("/")
  expect again.value(name_field) == "Anna"
}

// Friendship 1 is at night 2, and Friendship 2 has been begun, but the texts have neither change.
fn killed_and_full() -> BrowserTab {
  tab = with_shelf([1])
  on_disk = texts_of(tab)
  play(tab, long_game[1..4])
  tab.click("Begin another")
  play(tab, long_game[..1])
  again = killed(tab, on_disk)
  again.set_storage_full(true)
  again.visit("/")
  again
}

test "what a kill took comes back even without room, and can be played on" {
  tab = killed_and_full()
  if each(false, true) { tab.reload() }
  expect listed(tab) == ["Friendship 1: Night 2", "Friendship 2: Night 1"]
  play(tab, long_game[1..7])
  expect tab.is_visible(not_saved)
  tab.set_storage_full(false)
  wait(5s)
  expect not tab.is_visible(not_saved)
  expect listed(open_tab("/")) == ["Friendship 1: Night 2", "Friendship 2: Night 3"]
}

test "a friendship that's forgotten before there's room to put it back stays forgotten" {
  tab = killed_and_full()
  forget(tab, "Friendship 1")
  wait(3s)
  expect listed(tab) == ["Friendship 2: Night 1"]
  tab.set_storage_full(false)
  wait(5s)
  expect listed(open_tab("/")) == ["Friendship 2: Night 1"] and not tab.is_visible(not_saved)
}

test "a backup that's behind the texts, or damaged, undoes nothing and is replaced" {
  tab = with_shelf([1])
  (on_disk, early) = (texts_of(tab), tab.stored_file("backup")?.text() else panic("no backup"))
  play(tab, long_game[1..4])
  tab.store_file("backup", each(early, "][").bytes)
  tab.reload()
  expect listed(tab) == ["Friendship 1: Night 2"]
  again = killed(tab, on_disk)
  again.visit("/")
  expect listed(again) == ["Friendship 1: Night 2"]
}

test "a save from before there was a backup is backed up with the first change" {
  tab = open_blank_tab()
  tab.store(:local, "friendship", `{"scenes":["1 arrival","1 ask again 1"]}`)
  on_disk = texts_of(tab)
  tab.visit("/")
  play(tab, long_game[1..4])
  again = killed(tab, on_disk)
  again.visit("/")
  expect listed(again) == ["Friendship 1: Night 2"]
}
