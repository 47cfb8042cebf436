import random
import test_tabs { BrowserTab, css, open_tab, role }
import ../link { forged_link, long_link, sams_link }
import ../page_steps {
  calls_you, forget, go_back, listed, long_game, open, pick, play, read_through, rename, with_shelf,
}

with test_tabs

// The speaker and the words of each line, in your order and then in hers.
fn both_readings(tab: BrowserTab) -> List<Text> {
  yours = read_through(tab, ".speaker, .words")
  tab.click("Read it in her order")
  yours + read_through(tab, ".speaker, .words")
}

fn all_stored(tab: BrowserTab) -> List<Text?> {
  tab.stored_keys(:local).map(key => tab.stored(:local, key))
}

test "only a finished friendship has a link, which is shown as well as copied" {
  tab = with_shelf([20])
  expect not tab.is_visible("Copy link")
  play(tab, long_game[20..])
  tab.click("Copy link")
  (site, link) = (tab.copied() else "").cut_text("/#")
  expect site.starts_with("http") and link == long_link and long_link.size < 498
  expect tab.value("Link") == tab.copied() and tab.has_text(role(:status), "Copied.")
  go_back(tab, 1, "Will I see you again?")
  expect not tab.is_visible("Copy link") and not tab.is_visible("Link")
}

test "a link shows its sender's lines in both orders, and leaves the shelf alone" {
  set_time_limit(120s)
  sender = with_shelf([21])
  sender.click("1: your first night")
  tab = with_shelf([4], browser: "another")
  (screen, stored) = (tab.screen(), all_stored(tab))
  tab.visit("/#{long_link}")
  expect tab.has_text(css(".notice"), "This friendship was sent to you.")
  lines = both_readings(tab)
  expect lines == both_readings(sender) and lines.size == 126 * 4
  tab.click("Read it in your order")
  expect read_through(tab, ".way-back") == []
  expect listed(tab) == ["Friendship 1: Night 2"] and all_stored(tab) == stored
  tab.visit("/")
  expect tab.screen() == screen
}

test "a reload keeps your place in a link, but opening it again starts at your first night" {
  tab = open_tab("/#{long_link}")
  tab.click("Her order")
  tab.click("3: her third night")
  tab.reload()
  expect tab.texts(css("h1")) == ["The arithmetic"]
  tab.visit("/")
  expect tab.is_visible("Climb the tower")
  tab.visit("/#{long_link}")
  expect tab.texts(css("h1")) == ["A stranger who knows you"]
}

test "opening a link again shows its story, though the tab was left on the shelf" {
  tab = open_tab("/#{long_link}")
  tab.click("Shelf")
  tab.visit("/#{long_link}")
  expect tab.texts(css("h1")) == ["A stranger who knows you"] and tab.is_visible("Keep it")
  expect listed(tab) == []
}

test "the shelf leads back to your place in a link that you haven't kept, even after reloads" {
  tab = with_shelf([each(0, 1)])
  tab.visit("/#{long_link}")
  tab.click("Her order")
  tab.click("3: her third night")
  tab.click("Shelf")
  tab.reload()
  expect tab.texts(css("h1")) == ["The shelf"]
  tab.click("Back to the story")
  expect tab.texts(css("h1")) == ["The arithmetic"] and tab.is_focused(css("h1"))
  tab.reload()
  expect tab.texts(css("h1")) == ["The arithmetic"] and tab.address() == "/#{long_link}"
}

test "whatever a tab has been showing, opening a link shows that link's story" {
  set_time_limit(120s)
  var rng = random.new(each(1, 2, 3, 4))
  tab = with_shelf([1])
  for _ in 0..8 {
    (link, name) = [(long_link, "Noon"), (long_link, "Noon"), (sams_link, "Sam")][rng.below(3)]
    tab.visit("/#{link}")
    expect tab.is_visible("Keep it")
    tab.click("Your order")
    tab.click("1: your first night")
    expect calls_you(tab, name)
    for _ in 0..1 + rng.below(3) {
      labels = tab.texts(css(".bar > button, .notice button, [role=tab]"))
      if labels.get(rng.below(labels.size + 1)) is some(label) {
        tab.click(label)
      } else {
        tab.reload()
      }
    }
  }
}

test "keeping a link shelves it once, and then you can go back in it" {
  tab = with_shelf([4])
  for _ in 0..2 {
    tab.visit("/#{long_link}")
    tab.click("Keep it")
    expect tab.address() == "/" and tab.texts(css(".bar .name, .notice")) == ["Friendship 2"]
    tab.reload()
    expect listed(tab) == ["Friendship 1: Night 2", "Friendship 2: Finished"]
  }

  go_back(tab, 1, "Lend her your red scarf")
  pick(tab, "Offer her a handshake")
  expect listed(tab)[2..] == ["Friendship 3: Night 1 · branched on night 1"]
}

test "a link shows its sender's name, which keeping it keeps and sends on" {
  set_time_limit(120s)
  tab = with_shelf([21])
  for _ in 0..2 {
    tab.visit("/#{sams_link}")
    lines = both_readings(tab)
    expect lines.count(line => line == "Sam. You’ll have it by heart.") == 2
    tab.click("Read it in your order")
    tab.click("Keep it")
    tab.reload()
    expect both_readings(tab) == lines

    // Noon's friendship has the same scenes, but not the same lines.
    expect listed(tab) == ["Friendship 1: Finished", "Friendship 2: Finished"]
  }

  tab.click("Copy link")
  expect tab.value("Link").ends_with("/#{sams_link}")
  tab.visit("/#{long_link}")
  expect tab.is_visible("I’m here, Noon. I’m right here.")
  tab.click("Keep it")
  expect tab.texts(css(".bar .name")) == ["Friendship 1"]
}

test "renaming doesn't change a link, and neither it nor keeping counts as a choice" {
  annas_link = "416e6e61-{long_link}"
  tab = with_shelf([1])
  tab.visit("/#{annas_link}")
  expect calls_you(tab, "Anna")
  tab.click("Keep it")
  tab.click("Copy link")
  copied = tab.value("Link")
  rename(tab, "Friendship 2", "Hers")
  open(tab, "Hers")
  tab.click("Copy link")
  expect tab.value("Link") == copied and copied.ends_with("/#{annas_link}")
  expect open_tab("/").texts(css(".bar .name")) == ["Friendship 1"]
}

test "a full shelf refuses a new link until there's room, but opens one that it has" {
  tab = with_shelf(List.filled(12, 1))
  twelve = listed(tab)
  tab.visit("/#{long_link}")
  tab.click("Keep it")
  expect tab.has_text(role(:dialog), "It holds twelve friendships.")
  tab.click("See the shelf")
  expect listed(tab) == twelve
  forget(tab, "Friendship 12")
  tab.click("Back to the story")
  tab.click("Keep it")
  tab.visit("/#{long_link}")
  tab.click("Keep it")
  expect tab.count(role(:dialog)) == 0 and listed(tab) == twelve[..11] + ["Friendship 13: Finished"]
}

test "a link that can't be read says so, and shows none of its lines" {
  link: Text = each(long_link.first_bytes(270), long_link.first_bytes(240), forged_link(), "%zz")
  tab = with_shelf([1])
  tab.visit("/#{link}")
  expect tab.texts(css("h1")) == ["This link can’t be read"]
  expect tab.count(css(".words, .debts, .notice, .choice")) == 0
  if each(false, true) { open(tab, "Friendship 1") } else { tab.click("Go on without it") }
  expect tab.is_visible("What do you give?") and listed(tab) == ["Friendship 1: Night 1"]
}
