import ./sample_games { playing }

fn summary(story: [Scene], debtor: Person) -> List<Text> {
  obligations_of(story, debtor).map(it => "{it.said_on}>{it.memory.night} {it.memory.deed.name}")
}

test "her memories bind you and yours bind her, in the order that they fall due" {
  friendship = playing([
    "1 ask friends 1", "2 ask quarrel 1", "2 confess smile", "3 ask lose 1", "3 confess blame",
  ])
  expect summary(friendship.told(), :you) == ["2>3 blame", "1>5 lie", "3>7 bring_nothing"]
  expect summary(friendship.told(), :her) == ["3>2 promise_time", "2>1 smile"]
}

test "a memory that's told twice is owed once, from when the debtor first heard it" {
  story = playing([
    "4 ask begin 1", "4 confess secret", "5 ask glad 1", "6 ask think 1", "7 confess name",
  ]).plan
  expect summary(story, :you).filter(it => it.contains("take_back")) == ["4>7 take_back"]
  expect summary(story, :her).filter(it => it.contains("name_herself")) == ["7>1 name_herself"]
}

test "a memory that's told twice is listed from the first time that the reader hears it" {
  story = playing([
    "4 ask begin 1", "4 confess secret", "5 ask glad 1", "6 ask think 1", "7 confess name",
  ]).told()
  night = each(1..=7)

  // You mention her name on your fourth night and your last.
  hers = entries_on(story, :her, :you, night).map(it => it.obligation.memory.deed)
  expect hers.count(deed => deed == :name_herself) == if night >= 4 { 1 } else { 0 }

  // She recalls her first present on your sixth night, and again on your fourth.
  yours = entries_on(story, :you, :her, night).map(it => it.obligation.memory.deed)
  expect yours.count(deed => deed == :take_back) == if night <= 6 { 1 } else { 0 }
}
