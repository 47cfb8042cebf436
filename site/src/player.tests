test "a name is trimmed, and an empty one means Noon" {
  expect player_from("  Sam  ") == "Sam" and player_from("\u{3000}小月\u{a0}") == "小月"
  expect player_from(" mary  ANN ") == "mary  ANN" and player_from("Zoe\u{308}") == "Zoe\u{308}"
  expect player_from(each("", "   ", "\u{a0}\u{3000}\t")) == "Noon"
}

test "a name has up to twenty code points, whatever their size" {
  letter = each("W", "ë", "月", "🧣")
  expect player_from(" {letter.repeat(20)} ") == letter.repeat(20)
  expect player_from(letter.repeat(21)) is none
}

test "an accent that's typed by itself counts as a character" {
  ten = "e\u{308}".repeat(10)
  expect player_from(ten) == ten and player_from("Z{ten}") is none
}

test reads_the_same_backward {
  "Noon"              => true
  "Anna"              => true
  "J"                 => true
  "Анна"              => true
  "Σας"               => true
  "이효이"            => true
  "🧣x🧣"             => true
  "Ébé"               => true
  "E\u{301}be\u{301}" => true
  "Sam"               => false
  "Alma"              => false
  "Ève"               => false
  "小月"              => false
  "An na!"            => false
  "A nna"             => false
}

test "a name goes in just as it is, even if it looks like the mark or like a pattern" {
  player: Player = each("Sam", "<name>", "<name><name>", "Noon who?", "$&", "\{0}")
  expect addressed_to(player, "Noon? <name>, <name>.") == "Noon? {player}, {player}."
}
