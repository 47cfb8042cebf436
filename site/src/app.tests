import test_tabs { BrowserTab, css, open_tab }

with test_tabs

fn begin() -> BrowserTab {
  tab = open_tab("/")
  tab.click("Climb the tower")
  tab
}

fn pick(tab: BrowserTab, prompt: Str) { tab.click(css(".prompt", text: prompt)) }

test "a night is a question, a gift and a confession" {
  tab = begin()
  expect tab.is_visible("What do you ask?")
  pick(tab, "Will I see you again?")
  expect tab.texts(css(".tag")) == ["You must, on your fourth night: Dance with her"]
  expect tab.is_focused(css("#step-1")) and tab.is_visible("What do you give?")
  pick(tab, "Offer her a handshake")
  expect tab.is_visible("What do you confess?") and not tab.is_visible("Wait ten years")
  pick(tab, "I’m frightened of heights.")
  expect tab.count(css(".choice")) == 0 and tab.count(css(".words")) == 21
  tab.click("Wait ten years")
  expect tab.texts(css("h1")) == ["The rain"]
}
