import test_tabs { BrowserTab, css, open_tab }

with test_tabs

fn begin() -> BrowserTab {
  tab = open_tab("/")
  tab.click("Climb the tower")
  tab
}

fn pick(tab: BrowserTab, prompt: Str) { tab.click(css(".prompt", text: prompt)) }

test "a night is a question, a gift and a confession" {
  tab = begin()
  expect tab.is_visible("What do you ask?")
  pick(tab, "Will I see you again?")
  expect tab.texts(css(".tag")) == ["You must, on your fourth night: Dance with her"]
  expect tab.is_focused(css("#step-1")) and tab.is_visible("What do you give?")
  pick(tab, "Offer her a handshake")
  expect tab.is_visible("What do you confess?") and not tab.is_visible("Wait ten years")
  pick(tab, "I’m frightened of heights.")
  expect tab.count(css(".choice")) == 0 and tab.count(css(".words")) == 21
  tab.click("Wait ten years")
  expect tab.texts(css("h1")) == ["The rain"]
}

test "the picture shows their ages, and what has gone up to the moon" {
  tab = begin()
  pick(tab, "Will I see you again?")
  expect tab.count(css(".moon .keepsake")) == 0
  pick(tab, "Lend her your broken cup")
  expect tab.attribute(css(".moon .keepsake"), "data-keepsake") == "cup up"
  pick(tab, "I’m frightened of heights.")
  tab.click("Wait ten years")
  expect tab.attribute(css(".sky svg"), "aria-label")
    == "You, aged 30, on the tower, and Eve, aged 70, on her moon"
  pick(tab, "Do we ever quarrel?")
  pick(tab, "Take back your cup, unbroken")
  expect tab.count(css(".moon .keepsake")) == 0
}
