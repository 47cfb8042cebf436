import test_tabs { css, open_blank_tab, open_tab, wait }
import ./page_steps { begin, pick, play_to_the_end, play_until }
import ./players { played_at_random }

with test_tabs

test "a reload keeps a night that's half played" {
  tab = play_until(3)
  pick(tab, "Am I ever happy again?")
  before = tab.texts(css(".words, .choice, .debts li"))
  tab.reload()
  expect tab.texts(css(".words, .choice, .debts li")) == before
}

test "a reload keeps your place in her reading" {
  tab = play_to_the_end()
  tab.click("Read it in her order")
  tab.click("3: her third night")
  tab.reload()
  expect tab.texts(css("h1")) == ["The arithmetic"]
}

test "starting over asks first, and then forgets everything" {
  tab = play_to_the_end()
  tab.click("Her order")
  tab.click("Start over")
  tab.click("Keep it")
  expect tab.texts(css("h1")) == ["A stranger who knows me"]
  tab.click("Start over")
  tab.click("Forget her")
  expect tab.is_visible("Climb the tower")
  tab.reload()
  tab.click("Climb the tower")
  expect tab.texts(css("h1")) == ["A stranger who knows you"] and tab.count(css(".words")) == 6
}

test "two tabs take turns at one friendship" {
  first = play_until(2)
  second = open_tab("/")
  pick(second, "Do we ever quarrel?")
  pick(first, "Tell her a joke, backward")
  expect second.is_visible("What do you confess?")
  expect second.texts(css(".words")) == first.texts(css(".words"))
}

test "a tab that slept through the rest of the game doesn't save over it" {
  finished = play_to_the_end().stored(:local, "friendship")
  tab = open_tab("/", browser: "another")
  tab.click("Climb the tower")
  tab.hide()
  tab.store(:local, "friendship", finished, is_heard: false)
  tab.show()
  pick(tab, "Will I see you again?")
  expect tab.stored(:local, "friendship") == finished and tab.is_visible("Her order")
}

// The names that are saved once this many steps of a random game have been played.
fn names_after(steps: Int, seed: Int) -> List<Text> {
  played_at_random(seed).plan[..steps].map(scene => scene.name)
}

test "a choice adds to the saved game if that's the one on show, and otherwise shows that game" {
  set_time_limit(300s)
  shown = names_after(each(0, 2, 6, 33), 0)
  saved = names_after(each(0, 2, 6, 33, 35), each(0, 1))
  tab = open_blank_tab()
  tab.store(:local, "friendship", json.encode(Save { scenes: shown }))
  tab.visit("/")
  if shown.is_empty() { tab.click("Climb the tower") }
  tab.store(:local, "friendship", json.encode(Save { scenes: saved }), is_heard: false)
  pick(tab, tab.texts(css(".choice:not([disabled]) .prompt"))[0])

  after = json.decode<Save>(tab.stored(:local, "friendship") else "").scenes
  expect after.starts_with(saved) and (after.size > saved.size) == (shown == saved)
  screen = tab.screen()
  tab.reload()
  expect tab.screen() == screen
}

test "a tab that's in her order follows another that starts over" {
  first = play_to_the_end()
  first.click("Her order")
  second = open_tab("/")
  second.click("Start over")
  second.click("Forget her")
  expect first.is_visible("Climb the tower") and first.count(css(".sky.night-1:not(.turned)")) == 1
}

test "a save that's damaged, or that breaks the rules, gives a new game" {
  tab = play_until(2)
  tab.store(:local, "friendship", each("][", `{"scenes":["1 arrival","1 ask again 1","cup down"]}`))
  tab.reload()
  tab.click("Climb the tower")
  expect tab.count(css(".words")) == 6 and tab.is_visible("What do you ask?")
}

const warning = "The friendship that was saved here can’t be read. Your first choice will begin a new one in its place."

test "a save with a scene that has since been renamed isn't thrown away in silence" {
  tab = play_until(3)
  saved = (tab.stored(:local, "friendship") else "").replace("2 confess smile", "2 confess grin")
  tab.store(:local, "friendship", saved)
  tab.reload()
  expect tab.is_visible(warning)
  tab.click("Climb the tower")
  pick(tab, "Will I see you again?")
  expect tab.stored(:local, "friendship.unread") == saved
}

type Damage = unharmed | renamed | dropped | repeated | cut_short

fn damaged(take names: List<Text>, damage: Damage, at: Int) -> Text {
  match damage {
    :renamed => names[at] += "?"
    :dropped => _ = names.remove(at)
    :repeated => names.insert(at, copy names[at])
    :unharmed | :cut_short => {}
  }

  text = json.encode(Save { scenes: names })
  if damage == :cut_short { text.first_bytes(10 + 10 * at) } else { text }
}

test "any save is either carried on, or replaced after a warning and with a copy kept" {
  set_time_limit(300s)
  (names, damage) = (names_after(16, 0), each(Damage.all))
  saved = damaged(names, damage, each(0, 7, 14))
  tab = begin()
  tab.store(:local, "friendship", saved)
  if each(false, true) { tab.reload() }
  expect tab.is_visible(warning) == (damage != :unharmed)
  if damage == :unharmed { tab.click("4: your fourth night") }
  pick(tab, tab.texts(css(".choice:not([disabled]) .prompt"))[0])

  after = json.decode<Save>(tab.stored(:local, "friendship") else "").scenes
  expect after.starts_with(names) or tab.stored(:local, "friendship.unread") == saved
  expect tab.is_visible("What do you give?") and not tab.is_visible(warning)
}

test "the game goes on when nothing can be saved" {
  tab = open_tab("/")
  tab.set_storage_full(true)
  tab.click("Climb the tower")
  for prompt in ["Will I see you again?", "Offer her a handshake", "I’m frightened of heights."] {
    pick(tab, prompt)
  }

  tab.click("Wait ten years")
  expect tab.texts(css("h1")) == ["The rain"]
}

test "if saving stops working part-way, the game goes on, and is all saved once it works again" {
  tab = play_until(2)
  tab.set_storage_full(true)
  for prompt in ["Do we ever quarrel?", "Tell her a joke, backward"] { pick(tab, prompt) }
  expect tab.is_visible("Your changes couldn't be saved on this device.")
  tab.set_storage_full(false)
  pick(tab, "You called me Noon, that first night. I thought you were mad.")
  tab.reload()
  expect tab.count(css(".words")) == 19 and tab.is_visible("Wait ten years")
}
