import test_tabs { css, open_tab, role }
import ../page_steps {
  forget, listed, long_game, open, open_choices, pick, play, rename, with_save, with_shelf,
}

with test_tabs

test "the shelf can be reached from the first screen, and says when it's empty" {
  tab = open_tab("/")
  tab.click("Shelf")
  expect tab.texts(css(".note"))
    == ["There’s nothing here. A friendship joins the shelf at its first choice."]
  expect tab.is_focused(css("h1"))
  tab.click("Back to the story")
  expect tab.is_visible("Climb the tower") and tab.stored_keys(:local) == []
}

test "each friendship is listed with its night, and opens where it had got to" {
  tab = with_shelf([21, 1, 4])
  expect listed(tab) == ["Friendship 1: Finished", "Friendship 2: Night 1", "Friendship 3: Night 2"]
  open(tab, "Friendship 2")
  expect tab.texts(css(".bar .name")) == ["Friendship 2"] and tab.is_visible("What do you give?")
  open(tab, "Friendship 1")
  expect tab.is_visible("Read it in her order") and tab.is_focused(css("h1"))
}

test "forgetting asks first, and takes only that friendship" {
  tab = with_shelf([1, 4])
  tab.click("Shelf")
  tab.click("Forget Friendship 1")
  tab.click("Keep it")
  tab.reload()
  expect listed(tab) == ["Friendship 1: Night 1", "Friendship 2: Night 2"]
  forget(tab, "Friendship 1")
  expect tab.is_focused(css("h1"))
  tab.reload()
  expect listed(tab) == ["Friendship 2: Night 2"]
}

// The page wrote this before there was a shelf, at the long game's fourth gift.
const save_from_before_the_shelf = `{"scenes":["1 arrival","1 ask again 1","scarf up","1 confess heights","1 parting","2 arrival","2 ask quarrel 1","2 give joke","2 confess smile","2 parting","3 arrival","3 ask use 1","3 give silence","3 confess blame","3 parting","4 arrival","4 ask begin 1"]}`

test "a save from before the shelf is Friendship 1, line for line" {
  (tab, played) = (with_save(save_from_before_the_shelf), with_shelf([10], browser: "another"))
  expect open_choices(tab) == ["Give her this dance"]
  expect listed(tab) == ["Friendship 1: Night 4"]
  for night in ["4: your fourth", "3: your third", "2: your second", "1: your first"] {
    for it in [tab, played] { it.click("{night} night") }
    expect tab.screen() == played.screen()
  }
}

test "once that save has been forgotten, neither it nor its number comes back" {
  tab = with_save(save_from_before_the_shelf)
  forget(tab, "Friendship 1")
  tab.reload()
  expect listed(tab) == []
  tab.click("Begin another")
  play(tab, long_game[..1])
  expect listed(tab) == ["Friendship 2: Night 1"]
}

test "what the old page left after starting over isn't a friendship" {
  tab = with_save(`{"scenes":[]}`)
  expect listed(tab) == []
  play(tab, long_game[..1])
  expect listed(tab) == ["Friendship 1: Night 1"]
}

test "a name is trimmed and kept, and one that's blank or too long is refused" {
  tab = with_save(save_from_before_the_shelf)
  tab.click("Shelf")
  rename(tab, "Friendship 1", "  The red scarf  ")
  expect tab.is_focused("Rename The red scarf")
  rename(tab, "The red scarf", each("   ", "x".repeat(41)))
  expect tab.texts(role(:alert)) == ["A name needs 1 to 40 characters."]
  tab.click("Cancel")
  tab.reload()
  open(tab, "The red scarf")
  pick(tab, "Give her this dance")
  expect listed(tab) == ["The red scarf: Night 4"]
}

test "two friendships can share a name, and forgetting one leaves the other" {
  tab = with_shelf([1, 4])
  for number in 1..=2 { rename(tab, "Friendship {number}", "Same") }
  expect listed(tab) == ["Same: Night 1", "Same: Night 2"]
  tab.click(css(".friendship:first-child button", text: "Forget"))
  tab.click("Forget her")
  tab.reload()
  expect listed(tab) == ["Same: Night 2"]
}

test "with twelve on the shelf another is refused, until one has been forgotten" {
  tab = with_shelf(List.filled(12, 1))
  twelve = List.filled_by(12, at => "Friendship {at + 1}: Night 1")
  tab.click("Begin another")
  expect tab.has_text(role(:dialog), "It holds twelve friendships.")
  tab.click("Not now")
  pick(tab, "Lend her your red scarf")
  expect tab.is_visible("What do you confess?") and listed(tab) == twelve
  tab.click("Begin another")
  tab.click("See the shelf")
  forget(tab, "Friendship 12")
  tab.reload()
  tab.click("Begin another")
  play(tab, long_game[..1])
  expect listed(tab) == twelve[..11] + ["Friendship 13: Night 1"]
}

test "a damaged friendship harms no other, and is listed until it's forgotten" {
  damaged: Text = each("][", "", `{"scenes":[]}`, `{"scenes":["1 arrival","cup down"]}`)
  tab = with_shelf([1, 2, 4])
  tab.store(:local, "friendship/2", damaged)
  tab.reload()
  play(tab, long_game[4..7])
  open(tab, "Friendship 1")
  play(tab, long_game[1..4])
  tab.reload()
  expect listed(tab)
    == ["Friendship 1: Night 2", "Friendship 2: Unreadable", "Friendship 3: Night 3"]
  tab.click("Shelf")
  expect tab.texts(css(".unreadable button")) == ["Forget"]
  tab.click("Forget Friendship 2")
  tab.click("Keep it")
  expect tab.stored(:local, "friendship/2") == damaged
  forget(tab, "Friendship 2")
  tab.reload()
  expect listed(tab) == ["Friendship 1: Night 2", "Friendship 3: Night 3"]
}

test "an unreadable friendship takes up a place until it's forgotten, and its number isn't reused" {
  tab = with_shelf(List.filled(12, 1))
  tab.store(:local, "friendship/5", "][")
  tab.reload()
  tab.click("Shelf")
  expect listed(tab)[4] == "Friendship 5: Unreadable" and tab.is_visible("12 of 12 places taken")
  tab.click("Begin another")
  expect tab.has_text(role(:dialog), "It holds twelve friendships.")
  tab.click("Not now")
  forget(tab, "Friendship 5")
  tab.click("Begin another")
  play(tab, long_game[..1])
  expect tab.texts(css(".bar .name")) == ["Friendship 13"]
}
