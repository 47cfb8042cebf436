import test_tabs { css, open_tab, role }
import ../old_saves { save_from_before_the_shelf }
import ../page_steps {
  cup_game, forget, listed, long_game, open, pick, play, rename, with_save, with_shelf,
}

with test_tabs

test "the shelf can be reached from the first screen, and says when it's empty" {
  tab = open_tab("/")
  tab.click("Shelf")
  expect tab.texts(css(".note"))
    == ["There’s nothing here. A friendship joins the shelf at its first choice."]
  expect tab.is_focused(css("h1"))
  tab.click("Back to the story")
  expect tab.is_visible("Climb the tower") and tab.stored_keys(:local) == []
}

test "each friendship is listed with its night, and opens where it had got to" {
  tab = with_shelf([21, 1, 4])
  expect listed(tab) == ["Friendship 1: Finished", "Friendship 2: Night 1", "Friendship 3: Night 2"]
  open(tab, "Friendship 2")
  expect tab.texts(css(".bar .name")) == ["Friendship 2"] and tab.is_visible("What do you give?")
  open(tab, "Friendship 1")
  expect tab.is_visible("Read it in her order") and tab.is_focused(css("h1"))
}

test "beginning another forgets nothing, and adds nothing until its first choice" {
  tab = with_shelf([21], game: cup_game)
  tab.click("Her order")
  tab.click("Begin another")
  expect tab.is_visible("Climb the tower")
  tab.reload()
  tab.click("Climb the tower")
  expect tab.texts(css("h1")) == ["A stranger who knows you"] and tab.count(css(".words")) == 6
  expect listed(tab) == ["Friendship 1: Finished"]
  pick(tab, "Will I see you again?")
  expect listed(tab) == ["Friendship 1: Finished", "Friendship 2: Night 1"]
}

test "forgetting asks first, and takes only that friendship" {
  tab = with_shelf([1, 4])
  tab.click("Shelf")
  tab.click("Forget Friendship 1")
  tab.click("Keep it")
  tab.reload()
  expect listed(tab) == ["Friendship 1: Night 1", "Friendship 2: Night 2"]
  forget(tab, "Friendship 1")
  expect tab.is_focused(css("h1"))
  tab.reload()
  expect listed(tab) == ["Friendship 2: Night 2"]
}

test "a name is trimmed and kept, and one that's blank or too long is refused" {
  tab = with_save(save_from_before_the_shelf)
  tab.click("Shelf")
  rename(tab, "Friendship 1", "  The red scarf  ")
  expect tab.is_focused("Rename The red scarf")
  rename(tab, "The red scarf", each("   ", "x".repeat(41)))
  expect tab.texts(role(:alert)) == ["A name needs 1 to 40 characters."]
  tab.click("Cancel")
  tab.reload()
  open(tab, "The red scarf")
  pick(tab, "Give her this dance")
  expect listed(tab) == ["The red scarf: Night 4"]
}

test "two friendships can share a name, and forgetting one leaves the other" {
  tab = with_shelf([1, 4])
  for number in 1..=2 { rename(tab, "Friendship {number}", "Same") }
  expect listed(tab) == ["Same: Night 1", "Same: Night 2"]
  tab.click(css(".friendship:first-child button", text: "Forget"))
  tab.click("Forget her")
  tab.reload()
  expect listed(tab) == ["Same: Night 2"]
}

test "with twelve on the shelf another is refused, until one has been forgotten" {
  tab = with_shelf(List.filled(12, 1))
  twelve = List.filled_by(12, at => "Friendship {at + 1}: Night 1")
  tab.click("Begin another")
  expect tab.has_text(role(:dialog), "It holds twelve friendships.")
  tab.click("Not now")
  pick(tab, "Lend her your red scarf")
  expect tab.is_visible("What do you confess?") and listed(tab) == twelve
  tab.click("Begin another")
  tab.click("See the shelf")
  forget(tab, "Friendship 12")
  tab.reload()
  tab.click("Begin another")
  play(tab, long_game[..1])
  expect listed(tab) == twelve[..11] + ["Friendship 13: Night 1"]
}
