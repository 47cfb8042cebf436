// A browser that's killed. Its files are on disk, but its texts go back to some earlier moment.
import random
import test_tabs { BrowserTab, css, open_blank_tab, open_tab, wait }
import ./page_steps { found_on_return, not_saved, press_any, with_shelf }

with test_tabs

fn texts_of(tab: BrowserTab) -> Map<Text, Text?> {
  Map.of(tab.stored_keys(:local), key => (key, tab.stored(:local, key)))
}

// Kills the browser two seconds after the last change, and returns a blank tab in the new one.
fn killed(tab: BrowserTab, on_disk: Map<Text, Text?>) -> BrowserTab {
  wait(2s)
  expect not tab.is_visible(not_saved)
  tab.close()
  blank = open_blank_tab()
  for key in blank.stored_keys(:local) { blank.store(:local, key, none) }
  for key, text in on_disk { blank.store(:local, key, text) }
  blank
}

test "whatever was pressed, and however far back its texts go, a killed browser has lost nothing" {
  set_time_limit(120s)
  var rng = random.new(each(1, 2, 3, 4, 5, 6))
  (tab, twin) = (with_shelf([1, 1]), with_shelf([1, 1], browser: "spared"))
  var moments: List<Map<Text, Text?>> = [Map()]
  for it in [tab, twin] { it.click("Shelf") }
  for _ in 0..8 {
    moments.push(texts_of(tab))
    roll = rng.below(1_000_000)
    for it in [tab, twin] { _ = press_any(it, roll) }
  }

  killed(tab, moments[rng.below(moments.size)]).close()
  expect found_on_return("tab") == found_on_return("spared")
}
