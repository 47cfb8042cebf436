// A reload keeps your place. The tests of your place in a link are in views/sending.tests.
import test_tabs { css }
import ./page_steps { cup_game, play, with_shelf }

with test_tabs

test "a reload keeps a night that's half played" {
  tab = with_shelf([6], game: cup_game)
  play(tab, ["Am I ever happy again?"])
  before = tab.texts(css(".words, .choice, .debts li"))
  tab.reload()
  expect tab.texts(css(".words, .choice, .debts li")) == before
}

test "a reload keeps your place in her reading" {
  tab = with_shelf([21], game: cup_game)
  tab.click("Read it in her order")
  tab.click("3: her third night")
  tab.reload()
  expect tab.texts(css("h1")) == ["The arithmetic"]
}
