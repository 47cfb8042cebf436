// What earlier builds saved still opens. Those saves are written out here, and mustn't be brought
// up to date.
import test_tabs { css, open_blank_tab, open_tab }
import ./page_steps {
  calls_you, forget, listed, long_game, name_field, open_choices, play, with_save, with_shelf,
}

with test_tabs

// The page wrote this before there was a shelf, at the long game's fourth gift.
pub const save_from_before_the_shelf = `{"scenes":["1 arrival","1 ask again 1","scarf up","1 confess heights","1 parting","2 arrival","2 ask quarrel 1","2 give joke","2 confess smile","2 parting","3 arrival","3 ask use 1","3 give silence","3 confess blame","3 parting","4 arrival","4 ask begin 1"]}`

test "a save from before the shelf is Friendship 1, line for line" {
  (tab, played) = (with_save(save_from_before_the_shelf), with_shelf([10], browser: "another"))
  expect open_choices(tab) == ["Give her this dance"]
  expect listed(tab) == ["Friendship 1: Night 4"]
  for night in ["4: your fourth", "3: your third", "2: your second", "1: your first"] {
    for it in [tab, played] { it.click("{night} night") }
    expect tab.screen() == played.screen()
  }
}

test "once that save has been forgotten, neither it nor its number comes back" {
  tab = with_save(save_from_before_the_shelf)
  forget(tab, "Friendship 1")
  tab.reload()
  expect listed(tab) == []
  tab.click("Begin another")
  play(tab, long_game[..1])
  expect listed(tab) == ["Friendship 2: Night 1"]
}

test "what the old page left after starting over isn't a friendship" {
  tab = with_save(`{"scenes":[]}`)
  expect listed(tab) == []
  play(tab, long_game[..1])
  expect listed(tab) == ["Friendship 1: Night 1"]
}

test "a save or a climb from before there were names is Noon's, whoever climbed last" {
  tab = open_blank_tab()
  tab.store(:local, "last climbed as", `"Sam"`)
  match each("climbed", "arrived", "asked") {
    "climbed" => tab.store(:session, "bookmark", `{"night":1,"source":"fresh"}`)
    "arrived" => tab.store(:local, "friendship", `{"scenes":["1 arrival"]}`)
    else => tab.store(:local, "friendship", `{"scenes":["1 arrival","1 ask again 1"]}`)
  }

  tab.visit("/")
  expect calls_you(tab, "Noon")
  tab.click("Begin another")
  expect tab.value(name_field) == "Sam"
}

test "the last played is still read as it was saved before it was dated" {
  tab = with_shelf([1, 1, 1])
  tab.store(:local, "last played", "2")
  expect open_tab("/").texts(css(".bar .name")) == ["Friendship 2"]
}
