import test_tabs { css, open_tab, wait }
import ./link { long_link }
import ./page_steps {
  calls_you, cup_game, nameless_save, open_choices, pick, play, read_through, rename,
  turn_to_choice, with_save, with_shelf,
}

with test_tabs

test "the example in README.md goes just as shown" {
  tab = open_tab("/")
  tab.type("What do you call yourself?", "Sam")
  tab.click("Climb the tower")
  expect calls_you(tab, "Sam")
  pick(tab, "Will I see you again?")
  expect tab.is_visible("On your fourth night, you danced with me.")
  expect tab.texts(css(".tag")) == ["You must, on your fourth night: Dance with her"]
  pick(tab, "Lend her your red scarf")
  expect tab.is_visible("On the moon, and owed back: the scarf.")
  pick(tab, "I’m frightened of heights.")
  tab.click("Wait ten years")
  expect tab.texts(css("h1")) == ["The rain"]
}

test "a night is a question, a gift and a confession" {
  tab = open_tab("/")
  tab.click("Climb the tower")
  expect tab.is_visible("What do you ask?") and tab.count(css(".debts li, .arc")) == 0
  pick(tab, "Will I see you again?")
  expect tab.texts(css("#step-1 .speaker")) == ["You", "Eve", "You", "Eve"]
  expect tab.texts(css(".tag")) == ["You must, on your fourth night: Dance with her"]
  expect tab.is_focused(css("#step-1")) and tab.is_visible("What do you give?")
  pick(tab, "Offer her a handshake")
  expect tab.is_visible("What do you confess?") and not tab.is_visible("Wait ten years")
  pick(tab, "I’m frightened of heights.")
  expect tab.count(css(".choice")) == 0 and tab.count(css(".words")) == 21
  tab.click("Wait ten years")
  expect tab.texts(css("h1")) == ["The rain"]
}

test "the picture shows their ages, and what has gone up to the moon" {
  tab = open_tab("/")
  tab.click("Climb the tower")
  pick(tab, "Will I see you again?")
  expect tab.count(css(".moon .keepsake")) == 0
  pick(tab, "Lend her your broken cup")
  expect tab.attribute(css(".moon .keepsake"), "data-keepsake") == "cup up"
  pick(tab, "I’m frightened of heights.")
  tab.click("Wait ten years")
  expect tab.attribute(css(".sky svg"), "aria-label")
    == "You, aged 30, on the tower, and Eve, aged 70, on her moon"
  pick(tab, "Do we ever quarrel?")
  pick(tab, "Take back your cup, unbroken")
  expect tab.count(css(".moon .keepsake")) == 0
}

test "in her order the cup goes up whole, on the one night that her lamp is out" {
  tab = with_shelf([21], game: cup_game)
  tab.click("Read it in her order")
  tab.click("3: her third night")
  expect tab.count(css(`.moon:not(.lit) [data-keepsake="cup down"]`)) == 1
  tab.click("Wait ten years")
  expect tab.count(css(`.moon.lit [data-keepsake="cup up"]`)) == 1
}

test "the accounts list each promise, and the chart draws it" {
  tab = with_shelf([12], game: cup_game)
  turn_to_choice(tab)
  expect tab.texts(css(".debts.by-you li")) == [
    "Lie to her tonight",
    "Take back your scarf, as wool your sixth",
    "Quote her own words to her your sixth",
    "Come with empty hands your last",
  ]
  expect tab.texts(css(".debts.by-her li")) == [
    "Sit with you in the snow your third",
    "Say that you have so much time your second",
    "Smile your first",
  ]
  expect tab.texts(css(".aloft")) == ["On the moon, and owed back: the cup, the scarf."]
  expect tab.count(css(".arc.by-you")) == 4 and tab.count(css(".arc.by-her")) == 3

  // The nights are 80 apart, so this runs from the first to the fifth.
  expect tab.attribute(css(".arc.due .shaft"), "d") == "M86 -18 C106 -68 374 -68 394 -21"
  expect tab.attribute(css(".stop.current"), "transform") == "translate(400 0)"

  // She has to smile on her seventh night, because of her sixth.
  expect tab.count(css(`.arc[transform="rotate(180 320 0)"] [d^="M486 "][d$=" 554 -21"]`)) == 1
}

test "choices that would break a promise or strand a keepsake are barred, with the reason" {
  tab = with_shelf([12], game: cup_game)
  play(tab, ["Would you rather we had never met?"])
  expect open_choices(tab) == ["Take back your cup, unbroken"]
  expect tab.texts(css(".choice[disabled] small"))
    == ["Not yet. She remembers this on your sixth night."]
      + List<Text>.filled(3, "Too few nights would be left for the keepsakes’ round trips.")
  pick(tab, "Take back your cup, unbroken")
  expect tab.texts(css(".choice small")) == [
    "Then she must, on your first night: Call it a lovely night.",
    "She remembers otherwise. You must: Lie to her.",
    "She remembers otherwise. You must: Lie to her.",
  ]
  expect tab.texts(css(".debts .due")) == ["Lie to her tonight"]
  pick(tab, "You called your last night lovely. It didn’t hurt you at all.")
  expect tab.texts(css(".tag.kept")) == ["Kept, from your first night: Lie to her"]
  expect tab.texts(css(".debts .kept")) == ["Lie to her kept"]
}

test "a question that would contradict her is barred, and says so" {
  names: List<Text> = [
    "1 arrival", "1 ask again 1", "1 give handshake", "1 confess heights", "1 parting",
    "2 arrival", "2 ask old 1", "2 give joke", "2 confess name", "2 parting",
    "3 arrival", "3 ask use 2", "3 give silence", "3 confess coat",
  ]
  tab = with_save(nameless_save(names))
  expect tab.texts(css(".choice[disabled] .wording > *")) == [
    "What’s the worst that’s still to come?",
    "That would contradict something that she has remembered.",
  ]
}

test "her reading shows exactly your lines, from the last to the first" {
  selector = each(".words", ".speaker")
  tab = with_shelf([21], game: cup_game)
  expect tab.is_focused(css("#step-33"))
  tab.click("Read it in her order")
  hers = read_through(tab, selector)
  tab.click("Read it in your order")
  expect read_through(tab, selector) == hers.reversed()

  // The greetings have 54 lines, and each night's three choices have 10.
  expect hers.size == 124 and tab.has_text(css(".ending"), "spoke 124 lines")
}

test "the ending counts the lines that were marked as hurting each of them" {
  tab = with_shelf([21], game: cup_game)
  tab.click("1: your first night")
  yours = read_through(tab, ".hurts .thought").size
  tab.click("Read it in her order")
  hers = read_through(tab, ".hurts .thought").size
  expect tab.texts(css(".ending p"))
    == ["They were the same 124 lines. {yours} of them hurt you, and a different {hers} hurt her."]
}

test "the tabs show one night both ways, with different lines hurting" {
  tab = with_shelf([21], game: cup_game)
  tab.click("2: your second night")
  expect tab.count(css(".hurts")) == 0
  expect tab.has_text(css(".direction"), "You unwind your red scarf")
  tab.click("Her order")
  expect tab.texts(css("article .eyebrow")) == ["her sixth night · your second"]
  expect tab.has_text(css(".direction"), "I give you back your wool.")
  expect tab.texts(css(".hurts .words")) == [
    "You need a proper coat, you goose.",
    "I might come again. I’m not promising.",
    "I’m no good with sad people.",
    "The night we met, you smiled. It’s the only reason I came back.",
    "It’s full of dropped stitches.",
    "What could I possibly give someone like you?",
    "You’ll see, Noon. You have so much time.",
    "I nearly didn’t come.",
  ]
  expect tab.texts(css(".tag.by-her")) == [
    "Kept, from her second night: Call you a goose",
    "She must, on her last night: Smile",
    "Kept, from her fifth night: Say that you have so much time",
  ]
  expect tab.texts(css(".debts.by-her li")) == [
    "Sit with you in the snow kept",
    "Call you a goose kept",
    "Say that you have so much time kept",
    "Call it a lovely night her last",
    "Smile her last",
  ]
  expect tab.count(css(".sky.turned")) == 1
}

test "earlier nights can be reread but not replayed, and nothing ahead can be read" {
  tab = with_shelf([6], game: cup_game)
  play(tab, ["Am I ever happy again?"])
  expect tab.is_disabled("4: your fourth night") and not tab.is_visible("Her order")
  tab.click("1: your first night")
  expect tab.count(css(".choice")) == 0
  tab.click("3: your third night")
  expect tab.is_visible("What do you give?")
}

test "a double click makes one choice, and doesn't turn the page" {
  set_time_limit(120s)
  tab = open_tab("/")
  tab.click("Climb the tower")
  tab.resize(1360, 820)
  expect not tab.overflows_horizontally(css("html"))
  for heading in ["What do you ask?", "What do you give?", "What do you confess?"] {
    expect tab.texts(css("#choose")) == [heading]
    wait(2s)
    tab.double_click(css(".choice:last-child"))
  }

  expect tab.texts(css("h1")) == ["A stranger who knows you"]
}

test "both readings fit a small phone" {
  set_time_limit(120s)
  tab = with_shelf([21], game: cup_game)
  tab.resize(320, 640)
  expect not tab.overflows_horizontally(css("html"))
  tab.click("Read it in her order")
  expect not tab.overflows_horizontally(css("html"))
}

test "the shelf, going back and a link fit a small phone, even with the widest name" {
  set_time_limit(120s)
  tab = with_shelf([1])
  tab.resize(320, 640)
  tab.visit("/#{long_link}")
  expect 0.0 < tab.bounding_box(css(".notice")).y < 500.0
  expect not tab.overflows_horizontally(css("html"))
  tab.click("Keep it")
  rename(tab, "Friendship 2", "W".repeat(40))
  expect not tab.overflows_horizontally(css("html"))
  tab.click("Back to the story")
  tab.click("Copy link")
  expect not tab.overflows_horizontally(css("html"))
  tab.click("Choose differently: Lend her your red scarf")
  expect not tab.overflows_horizontally(css("html")) and tab.is_visible("Tried")
}

test "random clicks and reloads never break the page" {
  set_time_limit(120s)
  tab = with_shelf([each(0, 9, 18)], game: cup_game)
  turn_to_choice(tab)
  tab.run_random_steps(60)
}

test "nor do they on the shelf, or in a link" {
  set_time_limit(120s)
  tab = with_shelf([4, 1, 2])
  if each(false, true) { tab.click("Shelf") } else { tab.visit("/#{long_link}") }
  tab.run_random_steps(60)
}
