// A save that can't be read is listed as unreadable, is left as it is, and harms no other.
import json
import test_tabs { css, role }
import ./page_steps {
  cup_game, forget, listed, long_game, open, open_choices, pick, play, turn_to_choice, with_shelf,
}
import ./sample_games { names_after }
import ./shelf { Save }

with test_tabs

test "a damaged friendship harms no other, and is listed until it's forgotten" {
  text: Text = each("][", "", `{"scenes":[]}`, `{"scenes":["1 arrival","cup down"]}`)
  tab = with_shelf([1, 2, 4])
  tab.store(:local, "friendship/2", text)
  tab.reload()
  play(tab, long_game[4..7])
  open(tab, "Friendship 1")
  play(tab, long_game[1..4])
  tab.reload()
  expect listed(tab)
    == ["Friendship 1: Night 2", "Friendship 2: Unreadable", "Friendship 3: Night 3"]
  tab.click("Shelf")
  expect tab.texts(css(".unreadable button")) == ["Forget"]
  tab.click("Forget Friendship 2")
  tab.click("Keep it")
  expect tab.stored(:local, "friendship/2") == text
  forget(tab, "Friendship 2")
  tab.reload()
  expect listed(tab) == ["Friendship 1: Night 2", "Friendship 3: Night 3"]
}

test "an unreadable friendship takes up a place until it's forgotten, and its number isn't reused" {
  tab = with_shelf(List.filled(12, 1))
  tab.store(:local, "friendship/5", "][")
  tab.reload()
  tab.click("Shelf")
  expect listed(tab)[4] == "Friendship 5: Unreadable" and tab.is_visible("12 of 12 places taken")
  tab.click("Begin another")
  expect tab.has_text(role(:dialog), "It holds twelve friendships.")
  tab.click("Not now")
  forget(tab, "Friendship 5")
  tab.click("Begin another")
  play(tab, long_game[..1])
  expect tab.texts(css(".bar .name")) == ["Friendship 13"]
}

test "a save that's damaged, or that breaks the rules, doesn't stop a new game" {
  tab = with_shelf([3], game: cup_game)
  turn_to_choice(tab)
  tab.store(:local, "friendship", each("][", `{"scenes":["1 arrival","1 ask again 1","cup down"]}`))
  tab.reload()
  tab.click("Begin another")
  tab.click("Climb the tower")
  expect tab.count(css(".words")) == 6 and tab.is_visible("What do you ask?")
}

test "a save with a scene that has since been renamed isn't thrown away in silence" {
  tab = with_shelf([6], game: cup_game)
  turn_to_choice(tab)
  saved = (tab.stored(:local, "friendship") else "").replace("2 confess smile", "2 confess grin")
  tab.store(:local, "friendship", saved)
  tab.reload()
  expect tab.is_visible("Unreadable")
  tab.click("Begin another")
  tab.click("Climb the tower")
  pick(tab, "Will I see you again?")
  expect tab.stored(:local, "friendship") == saved
}

type Damage = unharmed | renamed | dropped | repeated | cut_short

fn damaged(take names: List<Text>, damage: Damage, at: Int) -> Text {
  match damage {
    :renamed => names[at] += "?"
    :dropped => _ = names.remove(at)
    :repeated => names.insert(at, copy names[at])
    :unharmed | :cut_short => {}
  }

  text = json.encode(Save { scenes: names })
  if damage == :cut_short { text.first_bytes(10 + 10 * at) } else { text }
}

test "any save is either carried on, or listed as unreadable and left as it is" {
  set_time_limit(300s)
  (names, damage) = (names_after(16, 0), each(Damage.all))
  saved = damaged(names, damage, each(0, 7, 14))
  tab = with_shelf([3], game: cup_game)
  turn_to_choice(tab)
  tab.store(:local, "friendship", saved)
  if each(false, true) { tab.reload() }
  expect tab.is_visible("Unreadable") == (damage != :unharmed)
  if damage == :unharmed {
    tab.click("4: your fourth night")
  } else {
    tab.click("Begin another")
    tab.click("Climb the tower")
  }

  pick(tab, open_choices(tab)[0])

  after = tab.stored(:local, "friendship") else ""
  expect tab.is_visible("What do you give?")
  if damage == :unharmed {
    expect json.decode<Save>(after).scenes.starts_with(names)
    expect listed(tab) == ["Friendship 1: Night 4"]
  } else {
    expect after == saved and listed(tab) == ["Friendship 1: Unreadable", "Friendship 2: Night 1"]
  }
}
