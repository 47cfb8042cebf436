import json
import test_tabs { css, open_tab }
import ./page_steps {
  cup_game, listed, nameless_save, open_choices, pick, play, turn_to_choice, with_save, with_shelf,
}
import ./sample_games { played_at_random }
import ./shelf { Save }

with test_tabs

test "a reload keeps a night that's half played" {
  tab = with_shelf([6], game: cup_game)
  play(tab, ["Am I ever happy again?"])
  before = tab.texts(css(".words, .choice, .debts li"))
  tab.reload()
  expect tab.texts(css(".words, .choice, .debts li")) == before
}

test "a reload keeps your place in her reading" {
  tab = with_shelf([21], game: cup_game)
  tab.click("Read it in her order")
  tab.click("3: her third night")
  tab.reload()
  expect tab.texts(css("h1")) == ["The arithmetic"]
}

test "beginning another forgets nothing, and adds nothing until its first choice" {
  tab = with_shelf([21], game: cup_game)
  tab.click("Her order")
  tab.click("Begin another")
  expect tab.is_visible("Climb the tower")
  tab.reload()
  tab.click("Climb the tower")
  expect tab.texts(css("h1")) == ["A stranger who knows you"] and tab.count(css(".words")) == 6
  expect listed(tab) == ["Friendship 1: Finished"]
  pick(tab, "Will I see you again?")
  expect listed(tab) == ["Friendship 1: Finished", "Friendship 2: Night 1"]
}

test "two tabs take turns at one friendship" {
  first = with_shelf([3], game: cup_game)
  turn_to_choice(first)
  second = open_tab("/")
  pick(second, "Do we ever quarrel?")
  pick(first, "Tell her a joke, backward")
  expect second.is_visible("What do you confess?")
  expect second.texts(css(".words")) == first.texts(css(".words"))
}

test "a tab that slept through the rest of the game doesn't save over it" {
  finished = with_shelf([21], game: cup_game).stored(:local, "friendship")
  tab = open_tab("/", browser: "another")
  tab.click("Climb the tower")
  pick(tab, "Are we friends, where you come from?")
  tab.hide()
  tab.store(:local, "friendship", finished, is_heard: false)
  tab.show()
  pick(tab, "Offer her a handshake")
  expect tab.stored(:local, "friendship") == finished and tab.is_visible("Her order")
}

// The names that are saved once this many steps of a random game have been played.
fn names_after(steps: Int, seed: Int) -> List<Text> {
  played_at_random(seed).plan[..steps].map(scene => scene.name)
}

test "a choice adds to the saved game if that's the one on show, and otherwise shows that game" {
  set_time_limit(300s)
  shown = names_after(each(0, 2, 6, 33), 0)
  saved = names_after(each(0, 2, 6, 33, 35), each(0, 1))
  tab = with_save(nameless_save(shown))
  if shown.is_empty() { tab.click("Climb the tower") }
  tab.store(:local, "friendship", nameless_save(saved), is_heard: false)
  pick(tab, open_choices(tab)[0])

  after = json.decode<Save>(tab.stored(:local, "friendship") else "").scenes
  expect after.starts_with(saved) and (after.size > saved.size) == (shown == saved)

  // A tab that had no friendship begins its own, beside any that has been saved meanwhile.
  expect (tab.stored(:local, "friendship/2") is not none) == (shown.is_empty() and shown != saved)
  screen = tab.screen()
  tab.reload()
  expect tab.screen() == screen
}

test "a tab that's in her order stays there when another begins another" {
  first = with_shelf([21], game: cup_game)
  first.click("Her order")
  screen = first.screen()
  second = open_tab("/")
  second.click("Begin another")
  second.click("Climb the tower")
  pick(second, "Will I see you again?")
  first.reload()
  expect first.screen() == screen
}

test "a save that's damaged, or that breaks the rules, doesn't stop a new game" {
  tab = with_shelf([3], game: cup_game)
  turn_to_choice(tab)
  tab.store(:local, "friendship", each("][", `{"scenes":["1 arrival","1 ask again 1","cup down"]}`))
  tab.reload()
  tab.click("Begin another")
  tab.click("Climb the tower")
  expect tab.count(css(".words")) == 6 and tab.is_visible("What do you ask?")
}

test "a save with a scene that has since been renamed isn't thrown away in silence" {
  tab = with_shelf([6], game: cup_game)
  turn_to_choice(tab)
  saved = (tab.stored(:local, "friendship") else "").replace("2 confess smile", "2 confess grin")
  tab.store(:local, "friendship", saved)
  tab.reload()
  expect tab.is_visible("Unreadable")
  tab.click("Begin another")
  tab.click("Climb the tower")
  pick(tab, "Will I see you again?")
  expect tab.stored(:local, "friendship") == saved
}

type Damage = unharmed | renamed | dropped | repeated | cut_short

fn damaged(take names: List<Text>, damage: Damage, at: Int) -> Text {
  match damage {
    :renamed => names[at] += "?"
    :dropped => _ = names.remove(at)
    :repeated => names.insert(at, copy names[at])
    :unharmed | :cut_short => {}
  }

  text = json.encode(Save { scenes: names })
  if damage == :cut_short { text.first_bytes(10 + 10 * at) } else { text }
}

test "any save is either carried on, or listed as unreadable and left as it is" {
  set_time_limit(300s)
  (names, damage) = (names_after(16, 0), each(Damage.all))
  saved = damaged(names, damage, each(0, 7, 14))
  tab = with_shelf([3], game: cup_game)
  turn_to_choice(tab)
  tab.store(:local, "friendship", saved)
  if each(false, true) { tab.reload() }
  expect tab.is_visible("Unreadable") == (damage != :unharmed)
  if damage == :unharmed {
    tab.click("4: your fourth night")
  } else {
    tab.click("Begin another")
    tab.click("Climb the tower")
  }

  pick(tab, open_choices(tab)[0])

  after = tab.stored(:local, "friendship") else ""
  expect tab.is_visible("What do you give?")
  if damage == :unharmed {
    expect json.decode<Save>(after).scenes.starts_with(names)
    expect listed(tab) == ["Friendship 1: Night 4"]
  } else {
    expect after == saved and listed(tab) == ["Friendship 1: Unreadable", "Friendship 2: Night 1"]
  }
}
