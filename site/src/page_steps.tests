// Steps for the page tests to use.
import json
import test_tabs { BrowserTab, css, open_blank_tab, open_tab }

// A game is its 21 choices in order, three to a night. Most tests play this one, which is also the
// story in link.tests's links.
pub const long_game: List<Text> = [
  "Will I see you again?",
  "Lend her your red scarf",
  "I’m frightened of heights.",
  "Do we ever quarrel?",
  "Tell her a joke, backward",
  "The night we met, you smiled. It’s the only reason I came back.",
  "What use am I to anyone?",
  "Share a silence with her",
  "You said I had so much time. You could have warned me.",
  "How does it begin, for you?",
  "Give her this dance",
  "You sat with me in the snow. I’ve loved you ever since.",
  "Is there anything you’re glad of?",
  "Give her someone to shout at",
  "You called your last night lovely. It didn’t hurt you at all.",
  "Are you lonely up there?",
  "Teach her a tune",
  "You called me a goose once. Some days it’s all I can remember.",
  "How are you? Are you frightened?",
  "Take back your scarf, as wool",
  "Last time, you said you hardly knew me. I’d give anything for hardly.",
]

// In this game the cup and the scarf are both on the moon at once, so more choices are barred.
pub const cup_game: List<Text> = [
  "Are we friends, where you come from?",
  "Lend her your broken cup",
  "I’m frightened of heights.",
  "What could I possibly give someone like you?",
  "Lend her your red scarf",
  "The night we met, you smiled. It’s the only reason I came back.",
  "Am I going to lose you too?",
  "Share a silence with her",
  "You said I had so much time. You could have warned me.",
  "Is this the best it gets?",
  "Give her this dance",
  "You sat with me in the snow. I’ve loved you ever since.",
  "Would you rather we had never met?",
  "Take back your cup, unbroken",
  "You called your last night lovely. It didn’t hurt you at all.",
  "Do I manage it well, at the end?",
  "Take back your scarf, as wool",
  "You called me a goose once. Some days it’s all I can remember.",
  "Do you remember me at all?",
  "Leave her the view",
  "You sat with me on the worst night of my life. I owe you for that.",
]

pub fn open_choices(tab: BrowserTab) -> List<Text> {
  tab.texts(css(".choice:not([disabled]) .prompt"))
}

pub fn pick(tab: BrowserTab, prompt: Str) { tab.click(css(".prompt", text: prompt)) }

// Climbs the tower or waits ten years, unless a choice is on show already.
pub fn turn_to_choice(tab: BrowserTab) {
  if tab.count(css(".choice")) == 0 { tab.click(css(".onward")) }
}

// Makes these choices, turning the page wherever that's needed to reach the next.
pub fn play(tab: BrowserTab, choices: [Text]) {
  for prompt in choices {
    turn_to_choice(tab)
    pick(tab, prompt)
  }
}

// A browser whose shelf has friendships that are this many choices into a game. The tab is left
// just after the last of those choices.
pub fn with_shelf(lengths: [Int], game: [Text] = long_game, browser: Str = "tab") -> BrowserTab {
  tab = open_tab("/", browser: browser)
  for at, length in lengths {
    if at > 0 { tab.click("Begin another") }
    play(tab, game[..length])
  }

  tab
}

// A browser that has this text as the first friendship's save.
pub fn with_save(text: Str) -> BrowserTab {
  tab = open_blank_tab()
  tab.store(:local, "friendship", text)
  tab.visit("/")
  tab
}

// A save as it was written before there were names. "Start over" used to leave one with no scenes.
pub fn nameless_save(scenes: [Text]) -> Text { "\{\"scenes\":{json.encode(scenes)}}" }

pub fn go_back(tab: BrowserTab, night: Int, prompt: Str) {
  tab.click(css("nav button", text: "{night}"))
  tab.click("Choose differently: {prompt}")
}

pub fn open(tab: BrowserTab, name: Str) {
  if tab.is_visible("Shelf") { tab.click("Shelf") }
  tab.click("Open {name}")
}

pub fn forget(tab: BrowserTab, name: Str) {
  if tab.is_visible("Shelf") { tab.click("Shelf") }
  tab.click("Forget {name}")
  tab.click("Forget her")
}

pub fn rename(tab: BrowserTab, name: Str, typed: Str) {
  if tab.is_visible("Shelf") { tab.click("Shelf") }
  tab.click("Rename {name}")
  tab.type("Name", typed)
  tab.press("enter")
}

pub const name_field = "What do you call yourself?"

pub fn climb_as(tab: BrowserTab, name: Str) {
  tab.type(name_field, name)
  tab.click("Climb the tower")
}

pub fn calls_you(tab: BrowserTab, name: Str) -> Bool {
  tab.texts(css(".line.by-her .words"))[0] == "I’m here, {name}. I’m right here."
}

pub const not_saved =
  "This isn’t being saved. You can play on, but what’s new may be lost if you leave the page."

// What the shelf lists, as in "Friendship 1: Night 2". The tab is left on the screen that it was
// on.
pub fn listed(tab: BrowserTab) -> List<Text> {
  is_away = tab.is_visible("Shelf")
  if is_away { tab.click("Shelf") }
  (names, notes) = (tab.texts(css(".friendship h2")), tab.texts(css(".friendship small")))
  if is_away { tab.click("Back to the story") }
  List.filled_by(names.size, at => "{names[at]}: {notes[at]}")
}

// Turns through seven nights, and gathers the text of whatever matches on each.
pub fn read_through(tab: BrowserTab, selector: Str) -> List<Text> {
  var found = tab.texts(css(selector))
  for _ in 0..6 {
    tab.click("Wait ten years")
    found.append(tab.texts(css(selector)))
  }

  found
}

// Takes steps in a tab of a twin browser, and then copies its storage to `tab`'s without a word.
// That's what a tab finds after it has been frozen while another was in use.
pub fn behind_its_back(tab: BrowserTab, steps: fn(BrowserTab)) {
  other = open_tab("/", browser: "twin {Random.below(1_000_000_000)}")
  copy_storage(tab, other)
  other.store(:session, "bookmark", none)
  other.reload()
  steps(other)
  copy_storage(other, tab)
  other.close()
}

fn copy_storage(from: BrowserTab, to: BrowserTab) {
  for key in to.stored_keys(:local) + from.stored_keys(:local) {
    to.store(:local, key, from.stored(:local, key), is_heard: false)
  }
}

// Presses one of the buttons on show, a choice more often than not, and sees any dialog through.
// Returns true if that confirmed forgetting a friendship.
pub fn press_any(tab: BrowserTab, roll: Int) -> Bool {
  var targets = List<Text>()
  for prompt in open_choices(tab) { targets.append(List.filled(2, css(".prompt", text: prompt))) }

  for label in tab.texts(css(".bar > button, .notice button, .onward")) { targets.push(label) }
  for name in tab.texts(css(".friendship h2")) {
    for verb in ["Open", "Open", "Rename", "Forget"] { targets.push("{verb} {name}") }
  }

  for prompt in long_game {
    label = "Choose differently: {prompt}"
    if tab.count(css("[aria-label='{label}']")) > 0 { targets.push(label) }
  }

  if tab.is_visible("Climb the tower") { tab.type(name_field, "Player {roll}") }
  tab.click(targets[roll % targets.size])
  match tab.texts(css("dialog[open] button")) {
    [] => false
    buttons if buttons.has("Rename") => {
      tab.type("Name", "Name {roll}")
      tab.press("enter")
      false
    }
    buttons if buttons.has("Forget her") => {
      tab.click("Forget her")
      true
    }
    else => {
      tab.click("Not now")
      false
    }
  }
}

// All that someone finds who comes back to this browser: the story that opens, the shelf, the name
// that the welcome offers and the next friendship's number. Finding the last begins that
// friendship.
pub fn found_on_return(browser: Str) -> List<Text> {
  tab = open_tab("/", browser: browser)
  var found = on_show(tab) + listed(tab) + [name_offered(tab)]
  play(tab, long_game[..1])
  found + tab.texts(css(".bar .name"))
}

pub fn on_show(tab: BrowserTab) -> List<Text> {
  tab.texts(css("h1, .name, .words, .friendship .about"))
}

pub fn name_offered(tab: BrowserTab) -> Text {
  if tab.is_visible("Begin another") { tab.click("Begin another") }
  tab.value(name_field)
}
