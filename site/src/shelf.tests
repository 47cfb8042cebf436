fn saved(scenes: [Text]) -> Save { Save { scenes } }

fn shelf_of(count: Int) -> Shelf {
  var shelf = Shelf(Map(), 0)
  for number in 1..=count { expect shelf.add(saved(["a", "{number}"])) == number }
  shelf
}

test "a thirteenth is refused, and a forgotten one's number isn't reused" {
  var shelf = shelf_of(12)
  expect shelf.add(saved(["b"])) is none and shelf == shelf_of(12)
  expect shelf.forget(12, saved(["a", "12"]))
  expect shelf.add(saved(["b"])) == 13 and shelf.saves.get(13)?.title(13) == "Friendship 13"
}

test "numbers go on from the highest in use, if the count has been lost" {
  var shelf = Shelf(Map.of([5, 2], number => (number, saved(["a"]))), 0)
  expect shelf.add(saved(["b"])) == 6
}

test "a story is only ever added to, and only as it was shown" {
  var shelf = shelf_of(1)
  expect not shelf.play_on(1, saved(["a"]), ["a", "1", "c"])
  expect not shelf.play_on(1, saved(["a", "1"]), ["a", "b", "c"])
  expect not shelf.play_on(2, saved(["a", "1"]), ["a", "1", "c"])
  expect shelf == shelf_of(1)
  expect shelf.play_on(1, saved(["a", "1"]), ["a", "1", "c"])
  expect not shelf.forget(1, saved(["a", "1"]))
}

test "a new title and a new choice don't undo each other" {
  var shelf = shelf_of(1)
  shown = saved(["a", "1"])
  expect shelf.rename(1, shown, "First") and shelf.play_on(1, shown, ["a", "1", "c"])
  expect shelf.saves.get(1)?.given_title == "First" and shelf.rename(1, shown, "Second")
  expect shelf.saves.get(1) == Save { scenes: ["a", "1", "c"], given_title: "Second" }
}

test "a title is saved under the key that it always has been" {
  text = `{"scenes":["a"],"name":"Hers","player":"Sam"}`
  save = Save { scenes: ["a"], given_title: "Hers", player: "Sam" }
  expect json.decode<Save>(text) == save and json.encode(save) == text
}

test "a title has 1 to 40 characters after trimming" {
  expect title_from("  The red scarf  ") == "The red scarf"
  expect title_from(each("", "   ", "\u{a0}\u{3000}\t")) is none
  letter = each("x", "é", "e\u{301}", "🧣")
  expect title_from(letter) == letter
  expect title_from(" {letter.repeat(40)} ") == letter.repeat(40)
  expect title_from(letter.repeat(41)) is none
}

test "a save keeps any player's name, and one from before there were names is Noon's" (
  typed: Text,
) {
  save = Save { scenes: ["a"], player: player.player_from(typed) else noon }
  expect json.decode<Save>(json.encode(save)) == save
  expect json.decode<Save>(`{"scenes":["a"]}`).player == "Noon"
}

test "a save is unreadable if it's empty, names an unknown scene or breaks a rule" {
  expect saved(["1 arrival", "1 ask again 1"]).friendship()?.steps_taken == 2
  expect saved([]).friendship() is none and saved(["1 arrival", "nonsense"]).friendship() is none
  expect saved(["1 arrival", "1 ask again 1", "cup down"]).friendship() is none
}
