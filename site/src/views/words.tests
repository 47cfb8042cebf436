import test_tabs { BrowserTab, css, open_tab }
import ../page_steps { climb_as, go_back, long_game, pick, play }

with test_tabs

// A browser in which this player has made the long game's first choice.
fn begun_as(player: Str) -> BrowserTab {
  tab = open_tab("/")
  climb_as(tab, player)
  play(tab, long_game[..1])
  tab
}

fn said(tab: BrowserTab) -> List<Text> { tab.texts(css(".words")) }

const mad = "You called me Sam, that first night. I thought you were mad."

test "your name is in the lines, the choices, their notes and the promises, but not in the joke" {
  tab = begun_as("Sam")
  play(tab, long_game[1..5])
  expect said(tab).has("You’ll see, Sam. You have so much time.")
  expect tab.texts(css("#step-7 .words"))[..3] == ["Noon you all my life.", "Noon who?", "Noon."]
  expect tab.texts(css(".choice .wording > *"))[2..4]
    == [mad, "Then she must, on your first night: Call you Sam."]
  pick(tab, mad)
  expect tab.texts(css("#step-8 .words"))
    == [mad, "Does it bother you?", "Sam is what I call myself, when nobody’s listening."]
  expect tab.texts(css("#step-8 .speaker")) == ["You", "Eve", "You"]
  expect tab.texts(css("#step-8 .tag")) == ["She must, on your first night: Call you Sam"]
  expect tab.texts(css(".debts.by-her li span")) == ["Call you Sam"]
  expect tab.is_visible("Choose differently: {mad}")

  play(tab, long_game[6..9])
  expect said(tab).has("I’m dragging both feet, Sam.")
  play(tab, ["Is this the best it gets?", "Give her this dance"])
  expect said(tab).has("Look at the fireflies, Sam.")
  pick(tab, "You once had to say “Noon who?” for a joke. I think about it constantly.")
  expect tab.texts(css(".debts.by-her li span")).has("Ask “Noon who?”")
}

test "your name is the same from either end only if it is, in both orders, and hers always is" {
  (player, line): (Text, Text) = each(
    ("Sam", "Sam. You’ll have it by heart."),
    ("Anna", "Anna. It’s the same from either end."),
    ("Noon", "Noon. It’s the same from either end."),
  )

  tab = begun_as(player)
  play(tab, long_game[1..])
  expect tab.texts(css("#step-34 .words"))[1] == line
  tab.click("Her order")
  expect tab.texts(css("#step-34 .words"))[3] == line
  tab.click("7: her last night")
  expect said(tab).has("Eve. It’s the same from either end.")
}

test "a branch has its friendship's name" {
  tab = begun_as("Sam")
  go_back(tab, 1, "Will I see you again?")
  expect said(tab)[1] == "I’m here, Sam. I’m right here."
  pick(tab, "Are we friends, where you come from?")
  tab.reload()
  expect tab.texts(css(".bar .name")) == ["Friendship 2"]
  expect said(tab)[1] == "I’m here, Sam. I’m right here."
}

test "the widest name fits a small phone in a line, a choice, a note and a promise" {
  set_time_limit(120s)
  tab = begun_as("W".repeat(20))
  tab.resize(320, 640)
  expect not tab.overflows_horizontally(css("html"))
  play(tab, long_game[1..5])
  expect not tab.overflows_horizontally(css("html"))
  pick(tab, mad.replace("Sam", "W".repeat(20)))
  expect not tab.overflows_horizontally(css("html"))
}
