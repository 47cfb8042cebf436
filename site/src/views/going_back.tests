import test_tabs { BrowserTab, css, open_tab, role }
import ../page_steps {
  behind_its_back, forget, go_back, listed, long_game, open, open_choices, pick, play, read_through,
  turn_to_choice, with_shelf,
}

with test_tabs

fn owed(tab: BrowserTab) -> List<Text> { tab.texts(css(".debts.by-you li span")) }

fn tried(tab: BrowserTab) -> List<Text> { tab.texts(css(".choice:has(.tried) .prompt")) }

const take_scarf = "Take back your scarf, as wool"

test "a different question begins a new friendship, and leaves the old one whole" {
  tab = with_shelf([4])
  before = tab.screen()
  go_back(tab, 2, "Do we ever quarrel?")
  expect owed(tab) == ["Dance with her"] and open_choices(tab).size == 3
  expect tried(tab) == ["Do we ever quarrel?"] and listed(tab) == ["Friendship 1: Night 2"]
  pick(tab, "What could I possibly give someone like you?")
  expect listed(tab) == ["Friendship 1: Night 2", "Friendship 2: Night 2 · branched on night 2"]
  expect tab.texts(css(".choice[disabled] .wording > *"))[..2]
    == [take_scarf, "Not yet. She remembers this on your sixth night."]
  open(tab, "Friendship 1")
  expect open_choices(tab).has(take_scarf) and owed(tab) == ["Blame her", "Dance with her"]
  expect tab.screen() == before
}

test "each choice can be made again, unless no other was open, but not in her order" {
  tab = with_shelf([21])
  tab.click("1: your first night")
  (again, forced) = ("Choose differently", "No other choice was open")
  expect read_through(tab, ".way-back") == List<Text>.filled_by(21, at => {
    if at is 8 | 10 | 13 | 16 | 19 { forced } else { again }
  })

  tab.click("Read it in her order")
  expect read_through(tab, ".way-back") == []
}

test "a branch has none of the keepsakes or the ending that came after it" {
  tab = with_shelf([21])
  go_back(tab, 1, "Lend her your red scarf")
  expect tab.is_disabled("2: your second night")
  play(tab, ["Offer her a handshake", "I’m frightened of heights.", "Do we ever quarrel?"])
  expect tab.count(css(".aloft, .moon .keepsake")) == 0
  expect open_choices(tab).has("Lend her your red scarf")
  expect tried(tab) == ["Tell her a joke, backward"]
  expect not tab.texts(css(".prompt")).has(take_scarf) and not tab.is_visible("Her order")
  expect listed(tab) == ["Friendship 1: Finished", "Friendship 2: Night 2 · branched on night 1"]
  open(tab, "Friendship 1")
  tab.click("Read it in her order")
  expect read_through(tab, ".words").size == 126
}

test "the same question can get another answer in a branch, and each keeps its own" {
  rest: List<Text> = long_game[1..3] + ["What am I like, when I’m old?"]
  frightened = "On your sixth night, you were frightened, and you let me see it."
  truthful = "On your fifth night, I wanted a lie, and you told me the truth."
  tab = open_tab("/")
  play(tab, ["Are we friends, where you come from?"] + rest)
  expect tab.is_visible(frightened)
  go_back(tab, 1, "Are we friends, where you come from?")
  play(tab, ["Will I see you again?"] + rest[..2])
  tab.click("Wait ten years")
  expect tried(tab) == [rest[2]]
  pick(tab, rest[2])
  tab.reload()
  expect tab.is_visible(truthful) and not tab.is_visible(frightened)
  open(tab, "Friendship 1")
  expect tab.is_visible(frightened) and not tab.is_visible(truthful)
}

test "going back shows just what was there before each choice, even after a reload" {
  set_time_limit(120s)
  parts = css(".line, .direction, .wording, [disabled] .prompt, .debts li, .aloft, nav [disabled]")
  tab = open_tab("/")
  var seen = List<List<Text>>()
  for prompt in long_game {
    turn_to_choice(tab)
    seen.push(tab.texts(parts))
    pick(tab, prompt)
  }

  saved = tab.stored(:local, "friendship")
  for at, prompt in long_game {
    if at is 8 | 10 | 13 | 16 | 19 { continue }
    go_back(tab, at / 3 + 1, prompt)
    tab.reload()
    expect tab.texts(parts) == seen[at]
    tab.click("Never mind")
  }

  expect tab.stored(:local, "friendship") == saved and listed(tab) == ["Friendship 1: Finished"]
}

test "a choice that has been tried can be made again, and you can go further back first" {
  tab = with_shelf([5])
  go_back(tab, 2, "Tell her a joke, backward")
  go_back(tab, 1, "I’m frightened of heights.")
  pick(tab, "I’m frightened of heights.")
  expect listed(tab) == ["Friendship 1: Night 2", "Friendship 2: Night 2 · branched on night 1"]
}

test "you've still gone back after a look at the shelf, but not once you open the friendship" {
  tab = with_shelf([4])
  go_back(tab, 1, "Will I see you again?")
  tab.click("Shelf")
  tab.click("Back to the story")
  expect tab.has_text(css(".notice"), "You’ve gone back.") and tab.is_visible("What do you ask?")
  open(tab, "Friendship 1")
  expect tab.texts(css("h1, .notice, #choose")) == ["The rain", "What do you give?"]
  expect listed(tab) == ["Friendship 1: Night 2"]
}

test "with a full shelf you can go back and look, but the choice is refused" {
  tab = with_shelf(List.filled(12, 1))
  twelve = listed(tab)
  go_back(tab, 1, "Will I see you again?")
  pick(tab, "Are we friends, where you come from?")
  expect tab.has_text(role(:dialog), "It holds twelve friendships.")
  tab.click("Not now")
  expect tab.is_visible("What do you ask?") and listed(tab) == twelve
}

test "a branch outlasts the friendship that it came from, but none is made once that has gone" {
  tab = with_shelf([4])
  go_back(tab, 2, "Do we ever quarrel?")
  pick(tab, "What am I like, when I’m old?")
  branch = tab.texts(css(".words, .debts li"))
  open(tab, "Friendship 1")
  go_back(tab, 1, "Will I see you again?")
  behind_its_back(tab, other => forget(other, "Friendship 1"))
  pick(tab, "Are we friends, where you come from?")
  expect tab.texts(css(".friendship h2")) == ["Friendship 2"]
  open(tab, "Friendship 2")
  expect tab.texts(css(".words, .debts li")) == branch
}

test "the keyboard goes back, and from a choice's lines it still goes straight on to the next" {
  tab = with_shelf([1])
  tab.press("tab")
  expect tab.is_focused(css(".choice:first-of-type"))
  tab.press_in("Choose differently: Will I see you again?", "enter")
  expect tab.is_focused(css("#gone-back"))
  tab.press("tab")
  tab.press("enter")
  expect tab.is_focused(css("#step-1")) and tab.is_visible("What do you give?")
}
