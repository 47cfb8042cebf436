// Several tabs at once: what each one opens, how they stay in step, and one that has fallen behind.
import json
import random
import test_tabs { BrowserTab, css, open_tab, role, wait }
import ./link { long_link }
import ./page_steps {
  behind_its_back, calls_you, climb_as, cup_game, forget, listed, long_game, name_field,
  nameless_save, open, open_choices, pick, play, press_any, rename, turn_to_choice, with_save,
  with_shelf,
}
import ./sample_games { names_after }
import ./shelf { Save }

with test_tabs

test "each tab keeps its own friendship and place, and a new one opens the last played" {
  first = with_shelf([4, 1])
  second = open_tab("/")
  open(first, "Friendship 1")
  play(first, long_game[4..5])
  first.click("1: your first night")
  screens = [first.screen(), second.screen()]
  for tab in [first, second] { tab.reload() }
  expect [first.screen(), second.screen()] == screens
  expect second.texts(css(".bar .name")) == ["Friendship 2"]
  open(second, "Friendship 1")
  open(second, "Friendship 2")
  third = open_tab("/")
  expect third.texts(css(".bar .name")) == ["Friendship 1"]
  expect third.is_visible("What do you confess?")
}

test "two tabs take turns at one friendship" {
  first = with_shelf([3], game: cup_game)
  turn_to_choice(first)
  second = open_tab("/")
  pick(second, "Do we ever quarrel?")
  pick(first, "Tell her a joke, backward")
  expect second.is_visible("What do you confess?")
  expect second.texts(css(".words")) == first.texts(css(".words"))
}

test "a tab that's in her order stays there when another begins another" {
  first = with_shelf([21], game: cup_game)
  first.click("Her order")
  screen = first.screen()
  second = open_tab("/")
  second.click("Begin another")
  second.click("Climb the tower")
  pick(second, "Will I see you again?")
  first.reload()
  expect first.screen() == screen
}

test "a tab that has only shown the welcome is still new, but one that has climbed keeps its place" {
  (idle, climbed) = (open_tab("/"), open_tab("/"))
  climbed.click("Climb the tower")
  _ = with_shelf([1])
  for tab in [idle, climbed] { tab.reload() }
  expect idle.is_visible("What do you give?") and climbed.is_visible("What do you ask?")
}

test "a new tab shows the shelf if the last played has been forgotten" {
  forget(with_shelf([1, 1]), "Friendship 2")
  expect open_tab("/").texts(css(".friendship h2")) == ["Friendship 1"]
}

test "a new tab shows the welcome if the shelf has been emptied, and the numbering goes on" {
  first = open_tab("/")
  climb_as(first, "Sam")
  play(first, long_game[..1])
  forget(first, "Friendship 1")
  second = open_tab("/")
  expect second.value(name_field) == "Sam"
  play(second, long_game[..1])
  expect listed(second) == ["Friendship 2: Night 1"]
}

test "two tabs that climb at once keep their own names, and the later starts the next welcome" {
  (first, second) = (open_tab("/"), open_tab("/"))
  second.type(name_field, "Anna")
  climb_as(first, "Sam")
  second.click("Climb the tower")
  expect open_tab("/").value(name_field) == "Anna"
  first.reload()
  for tab in [second, first] { pick(tab, "Will I see you again?") }
  expect calls_you(first, "Sam") and calls_you(second, "Anna")
  open(first, "Friendship 1")
  open(second, "Friendship 2")
  expect calls_you(first, "Anna") and calls_you(second, "Sam")
  second.click("Begin another")
  expect second.value(name_field) == "Anna"
}

test "the welcome starts with the last name even in a tab that didn't hear of it" {
  tab = open_tab("/")
  climb_as(tab, "Sam")
  behind_its_back(tab, other => climb_as(other, "Anna"))
  tab.click("Begin another")
  expect tab.value(name_field) == "Anna"
}

test "a tab hears of another's climb without a press" {
  tab = open_tab("/#unreadable")
  climb_as(open_tab("/"), "Anna")
  tab.click("Go on without it")
  expect tab.value(name_field) == "Anna"
}

test "another tab's climb leaves alone a welcome that's on show" {
  tab = open_tab("/")
  climb_as(open_tab("/"), "Anna")
  wait(2s)
  expect tab.value(name_field) == "Noon"
}

test "tabs that don't hear each other choose by turns in two friendships, and lose nothing" {
  tab = with_shelf([1, 1])
  for turn in 1..4 {
    behind_its_back(tab, other => {
      open(other, "Friendship 1")
      play(other, long_game[turn..turn + 1])
    })

    play(tab, long_game[turn..turn + 1])
  }

  tab.reload()
  for name in ["Friendship 1", "Friendship 2"] {
    open(tab, name)
    expect tab.texts(css("h1, #choose")) == ["The rain", "What do you give?"]
  }
}

test "a tab that slept through the rest of the game doesn't save over it" {
  finished = with_shelf([21], game: cup_game).stored(:local, "friendship")
  tab = open_tab("/", browser: "another")
  tab.click("Climb the tower")
  pick(tab, "Are we friends, where you come from?")
  tab.hide()
  tab.store(:local, "friendship", finished, is_heard: false)
  tab.show()
  pick(tab, "Offer her a handshake")
  expect tab.stored(:local, "friendship") == finished and tab.is_visible("Her order")
}

test "a choice adds to the saved game if that's the one on show, and otherwise shows that game" {
  set_time_limit(300s)
  shown = names_after(each(0, 2, 6, 33), 0)
  saved = names_after(each(0, 2, 6, 33, 35), each(0, 1))
  tab = with_save(nameless_save(shown))
  if shown.is_empty() { tab.click("Climb the tower") }
  tab.store(:local, "friendship", nameless_save(saved), is_heard: false)
  pick(tab, open_choices(tab)[0])

  after = json.decode<Save>(tab.stored(:local, "friendship") else "").scenes
  expect after.starts_with(saved) and (after.size > saved.size) == (shown == saved)

  // A tab that had no friendship begins its own, beside any that has been saved meanwhile.
  expect (tab.stored(:local, "friendship/2") is not none) == (shown.is_empty() and shown != saved)
  screen = tab.screen()
  tab.reload()
  expect tab.screen() == screen
}

test "a tab whose friendship was forgotten goes to the shelf, and doesn't bring it back" {
  tab = with_shelf([1, 1])
  if each(false, true) {
    forget(open_tab("/"), "Friendship 2")
  } else {
    behind_its_back(tab, other => forget(other, "Friendship 2"))
    pick(tab, "Lend her your red scarf")
  }

  expect tab.texts(css("h1, .note"))
    == ["The shelf", "The friendship that was open is no longer here."]
  expect tab.is_focused(css("h1"))
  tab.reload()
  expect listed(tab) == ["Friendship 1: Night 1"]
}

test "a choice in a tab that missed a renaming keeps the new name" {
  tab = with_shelf([3])
  behind_its_back(tab, other => rename(other, "Friendship 1", "Hers"))
  play(tab, long_game[3..7])
  tab.reload()
  expect listed(tab) == ["Hers: Night 3"]
}

test "a tab that missed some choices renames without undoing them, and doesn't forget them" {
  tab = with_shelf([1])
  tab.click("Shelf")
  behind_its_back(tab, other => play(other, long_game[1..4]))
  forget(tab, "Friendship 1")
  expect tab.texts(role(:alert)) == ["Another tab has just changed this, so it was left alone."]
  behind_its_back(tab, other => play(other, long_game[4..7]))
  rename(tab, "Friendship 1", "Mine")
  expect tab.count(role(:alert)) == 0
  tab.reload()
  expect listed(tab) == ["Mine: Night 3"]
}

test "a first choice is refused if another tab has taken the last place" {
  tab = with_shelf(List.filled(11, 1))
  tab.click("Begin another")
  behind_its_back(tab, other => {
    other.click("Begin another")
    play(other, long_game[..4])
  })

  play(tab, long_game[..1])
  tab.click("See the shelf")
  expect listed(tab)[10..] == ["Friendship 11: Night 1", "Friendship 12: Night 2"]
}

fn stored_saves(tab: BrowserTab) -> Map<Text, Save> {
  keys = tab.stored_keys(:local).filter(key => key.starts_with("friendship"))
  Map.of(keys, key => (key, json.try_decode<Save>(tab.stored(:local, key) else "") else Save {}))
}

test "whatever three tabs press, a press changes one friendship at most, and undoes no choice" {
  set_time_limit(300s)
  var rng = random.new(each(1, 2, 3, 4))
  tabs = [with_shelf([7, 4, 2]), open_tab("/"), open_tab("/#{long_link}")]
  var used = Set.of(stored_saves(tabs[0]).keys())
  for _ in 0..80 {
    tab = tabs[rng.below(3)]
    if rng.below(10) == 0 { tab.reload() }
    before = stored_saves(tab)
    has_forgotten = press_any(tab, rng.below(1_000_000))
    after = stored_saves(tab)
    expect before.count((key, _) => not after.has(key)) == if has_forgotten { 1 } else { 0 }
    expect after.count((key, save) => before.get(key) != save) <= if has_forgotten { 0 } else { 1 }
    for key, save in after {
      expect save.friendship() is not none
      match before.get(key) {
        some(was) => expect save.scenes.starts_with(was.scenes)
        none => expect used.add(key)
      }
    }
  }

  expect used.size > 3
}
