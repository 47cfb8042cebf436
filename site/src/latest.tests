fn caught_up(take mine: Latest<Text>, was: Latest<Text>, theirs: Latest<Text>) -> Text {
  mine.catch_up(was, theirs)
  mine.value
}

test "an unsaved value is kept unless another tab has saved a later one" {
  (was, mine) = (Latest<Text> { value: "Noon", at: 1 }, Latest<Text> { value: "Sam", at: 5 })
  expect caught_up(mine, was, was) == "Sam"
  expect caught_up(mine, was, Latest { value: "Anna", at: 4 }) == "Sam"
  expect caught_up(mine, was, Latest { value: "Anna", at: each(5, 6) }) == "Anna"
}

test "a value that has been saved isn't put back once the browser has been cleared" {
  mine = Latest<Text> { value: "Sam", at: 5 }
  expect caught_up(mine, mine, Latest { value: "Noon" }) == "Noon"
}

test "a new value replaces one that's dated in the future" {
  future = Latest<Text> { value: "Anna", at: 4_000_000_000_000 }
  var mine = copy future
  mine.replace("Sam", 1_000)
  expect caught_up(mine, future, future) == "Sam"
}
