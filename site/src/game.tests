import json
import test_tabs { css }
import ./page_steps { cup_game, listed, open_choices, pick, play, turn_to_choice, with_shelf }
import ./sample_games { names_after }
import ./shelf { Save }

with test_tabs

test "a reload keeps a night that's half played" {
  tab = with_shelf([6], game: cup_game)
  play(tab, ["Am I ever happy again?"])
  before = tab.texts(css(".words, .choice, .debts li"))
  tab.reload()
  expect tab.texts(css(".words, .choice, .debts li")) == before
}

test "a reload keeps your place in her reading" {
  tab = with_shelf([21], game: cup_game)
  tab.click("Read it in her order")
  tab.click("3: her third night")
  tab.reload()
  expect tab.texts(css("h1")) == ["The arithmetic"]
}

test "beginning another forgets nothing, and adds nothing until its first choice" {
  tab = with_shelf([21], game: cup_game)
  tab.click("Her order")
  tab.click("Begin another")
  expect tab.is_visible("Climb the tower")
  tab.reload()
  tab.click("Climb the tower")
  expect tab.texts(css("h1")) == ["A stranger who knows you"] and tab.count(css(".words")) == 6
  expect listed(tab) == ["Friendship 1: Finished"]
  pick(tab, "Will I see you again?")
  expect listed(tab) == ["Friendship 1: Finished", "Friendship 2: Night 1"]
}

test "a save that's damaged, or that breaks the rules, doesn't stop a new game" {
  tab = with_shelf([3], game: cup_game)
  turn_to_choice(tab)
  tab.store(:local, "friendship", each("][", `{"scenes":["1 arrival","1 ask again 1","cup down"]}`))
  tab.reload()
  tab.click("Begin another")
  tab.click("Climb the tower")
  expect tab.count(css(".words")) == 6 and tab.is_visible("What do you ask?")
}

test "a save with a scene that has since been renamed isn't thrown away in silence" {
  tab = with_shelf([6], game: cup_game)
  turn_to_choice(tab)
  saved = (tab.stored(:local, "friendship") else "").replace("2 confess smile", "2 confess grin")
  tab.store(:local, "friendship", saved)
  tab.reload()
  expect tab.is_visible("Unreadable")
  tab.click("Begin another")
  tab.click("Climb the tower")
  pick(tab, "Will I see you again?")
  expect tab.stored(:local, "friendship") == saved
}

type Damage = unharmed | renamed | dropped | repeated | cut_short

fn damaged(take names: List<Text>, damage: Damage, at: Int) -> Text {
  match damage {
    :renamed => names[at] += "?"
    :dropped => _ = names.remove(at)
    :repeated => names.insert(at, copy names[at])
    :unharmed | :cut_short => {}
  }

  text = json.encode(Save { scenes: names })
  if damage == :cut_short { text.first_bytes(10 + 10 * at) } else { text }
}

test "any save is either carried on, or listed as unreadable and left as it is" {
  set_time_limit(300s)
  (names, damage) = (names_after(16, 0), each(Damage.all))
  saved = damaged(names, damage, each(0, 7, 14))
  tab = with_shelf([3], game: cup_game)
  turn_to_choice(tab)
  tab.store(:local, "friendship", saved)
  if each(false, true) { tab.reload() }
  expect tab.is_visible("Unreadable") == (damage != :unharmed)
  if damage == :unharmed {
    tab.click("4: your fourth night")
  } else {
    tab.click("Begin another")
    tab.click("Climb the tower")
  }

  pick(tab, open_choices(tab)[0])

  after = tab.stored(:local, "friendship") else ""
  expect tab.is_visible("What do you give?")
  if damage == :unharmed {
    expect json.decode<Save>(after).scenes.starts_with(names)
    expect listed(tab) == ["Friendship 1: Night 4"]
  } else {
    expect after == saved and listed(tab) == ["Friendship 1: Unreadable", "Friendship 2: Night 1"]
  }
}
