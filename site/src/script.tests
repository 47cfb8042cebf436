import crc
import ./deeds { Deed }
import ./nights { Night }
import ./planner { memories_in, plan_from }
import ./player { addressed_to, noon }

test "no two scenes share a name" {
  expect Set.of(scenes.map(scene => scene.name)).size == scenes.size
}

// Each name that a save or a link may hold, with a checksum of Noon's lines. Add a row for a new
// scene, and never remove one. Change a checksum only to reword a scene, which changes it for
// everyone.
const released: List<(Text, u32)> = [
  ("scarf up", 0xf388acef), ("scarf down", 0x7c39111b),
  ("tree up", 0xcdd83063), ("tree down", 0x63b8bd86),
  ("cup up", 0xefc7bde0), ("cup down", 0x5ad4a1de),
  ("candle up", 0x5fa32727), ("candle down", 0x4f7d6745),
  ("1 arrival", 0x210b1373), ("1 parting", 0x0253bbb2),
  ("1 ask again 1", 0x16ec0622), ("1 ask look 1", 0xf4dff404),
  ("1 ask friends 1", 0x387ec9e0), ("1 give handshake", 0x2d4bcda7),
  ("1 confess friendless", 0xbad9843a), ("1 confess heights", 0x3a3d679b),
  ("1 confess leaving", 0xc57e787a), ("2 arrival", 0x086684f3),
  ("2 parting", 0xfe296864), ("2 ask old 1", 0x784cf8aa),
  ("2 ask old 2", 0x533cb3d6), ("2 ask present 1", 0x1fe12007),
  ("2 ask quarrel 1", 0xf91b311b), ("2 give joke", 0x456e4c91),
  ("2 confess smile", 0xc76e9522), ("2 confess name", 0x688e6530),
  ("2 confess weathervane", 0xf302bc76), ("3 arrival", 0x2d55f2fe),
  ("3 parting", 0xa175a83c), ("3 ask happy 1", 0x9f3e2545),
  ("3 ask happy 2", 0xe0c2fa06), ("3 ask lose 1", 0xd4a67c66),
  ("3 ask lose 2", 0x2a082e80), ("3 ask use 1", 0xb846ed56),
  ("3 ask use 2", 0xe9735e81), ("3 give silence", 0xe6722121),
  ("3 confess coat", 0x1c599377), ("3 confess blame", 0x9edbfaac),
  ("3 confess lamp", 0xe6d0b80c), ("3 confess hand", 0x9ff80a40),
  ("4 arrival", 0xbcdb183e), ("4 parting", 0x85342add),
  ("4 ask worst 1", 0x82f1c5b6), ("4 ask begin 1", 0xa7677bc2),
  ("4 ask begin 2", 0x94884370), ("4 ask best 1", 0xb5210811),
  ("4 ask best 2", 0x7cb48f2f), ("4 give dance", 0x89f2fdc1),
  ("4 confess love", 0x34ff2802), ("4 confess stayed", 0xaad0b497),
  ("4 confess secret", 0xcd93b454), ("4 confess joke", 0x1364f218),
  ("5 arrival", 0x9c67ce83), ("5 parting", 0xc95355b6),
  ("5 ask done 1", 0x97fd72ad), ("5 ask rather 1", 0x94ffa319),
  ("5 ask glad 1", 0x558c0e18), ("5 give shout", 0xaa986c53),
  ("5 confess lie", 0x01b966c7), ("5 confess truth", 0x74811704),
  ("5 confess happy", 0x741589d1), ("6 arrival", 0x1cb6b141),
  ("6 parting", 0x253beb4a), ("6 ask lonely 1", 0xbd3bdd5f),
  ("6 ask think 1", 0x1e817bea), ("6 ask think 2", 0x7d7c5101),
  ("6 ask end 1", 0xa2a467ff), ("6 give tune", 0x0bef350a),
  ("6 confess dark", 0x7600c0a7), ("6 confess there", 0xe7b354f4),
  ("6 confess goose", 0xef0e43c6), ("6 confess dance", 0xf4f05b8f),
  ("7 arrival", 0xa2f4c113), ("7 parting", 0x112b82f6),
  ("7 ask remember 1", 0x8aa1a7dd), ("7 ask frightened 1", 0x9324110e),
  ("7 ask need 1", 0x95964650), ("7 give view", 0x25af031b),
  ("7 give handshake", 0xdacb3aea), ("7 confess name", 0x5d48a5e9),
  ("7 confess thanks", 0xb0e5046e), ("7 confess goodbye", 0x6c9018be),
]

test "each name stands for the lines that it always has" {
  for (name, checksum) in released {
    lines = (scene_named(name) else panic("{name} has gone")).lines
    spoken = lines
      .map(line => "{line.speaker.name}: {addressed_to(noon, line.words_for(noon))}")
      .join("\n")
    expect (name, crc.crc32(0, spoken)) == (name, checksum)
  }

  expect scenes.map(scene => scene.name).sorted() == released.map(it => it.0).sorted()
}

test "only the joke, and what quotes it, says Noon to somebody else" {
  words = scenes.flat_map(scene => scene.lines.map(line => line.words_for("Anna")))
  expect words.filter(it => it.contains("Noon")) == [
    "Noon you all my life.",
    "Noon who?",
    "Noon.",
    "You once had to say “Noon who?” for a joke. I think about it constantly.",
  ]
  expect Deed.all.filter(deed => deed.task.contains("Noon")) == [:play_along]
}

test "the two take turns to speak" {
  for scene in scenes {
    for at in 1..scene.lines.size {
      expect scene.lines[at].speaker != scene.lines[at - 1].speaker
    }
  }
}

test "when she names a night, that's the night that the rules hold you to" {
  spoken_of = ["first", "second", "third", "fourth", "fifth", "sixth", "last"]
  for line in scenes.flat_map(scene => scene.lines).filter(it => it.speaker == :her) {
    named = spoken_of.find_where(word => line.words.contains("your {word} night"))
    expect named.map(index => index + 1) == line.memory?.night
  }
}

// The nights that these words of yours name, when they're said on the night `now`.
fn nights_named(words: Str, now: Night) -> List<Int> {
  phrases: List<(Text, Int)> = [
    ("the night we met", 1),
    ("that first night", 1),
    ("your last night", 1),
    ("in the snow", 3),
    ("the worst night of my life", 3),
    ("at fifty", 4),
    ("last time,", now - 1),
    ("for twenty years", now - 2),
    ("sixty years ago", now - 6),
  ]
  phrases.filter(((phrase, _)) => words.lower_ascii().contains(phrase)).map(((_, night)) => night)
}

test "when you name a night, that's the night that the rules hold her to" {
  var undated = List<Text>()
  for scene in scenes {
    for line in scene.lines.filter(it => it.speaker == :you) {
      named = nights_named(line.words, scene.night else 1)
      expect named.all(night => line.memory?.night == night)
      if named.is_empty() and line.memory is not none { undated.push(scene.name) }
    }
  }

  // These name no night. If another turns up here, add its phrase above, if it has one.
  expect undated == [
    "3 confess coat", "3 confess blame", "3 confess lamp", "4 confess stayed", "4 confess joke",
    "6 confess goose", "6 confess dance",
  ]
}

test "she does each thing that you can mention on just one night, so an undated mention is clear" {
  for deed in Deed.all {
    expect Set.of(scenes.filter(it => it.shows(:her, deed)).map(it => it.night)).size <= 1
  }
}

// Words that any memory of this deed has to have, as alternatives.
table telltale(deed: Deed) -> Str {
  :ask_after_her   => "how I was|asked about me"
  :dance           => "you danced"
  :bear_her_anger  => "scream"
  :teach_tune      => "a tune"
  :bring_nothing   => "empty hands"
  :hand_up         => "I handed you"
  :take_back       => "present"
  :take_wool       => "wool"
  :take_pip        => "pip"
  :blame           => "blamed"
  :show_devotion   => "what I am to you"
  :lie             => "you lied"
  :tell_truth      => "the truth"
  :comfort         => "comforting"
  :tell_ending     => "how it ends"
  :show_fear       => "frightened"
  :quote_her       => "words"
  :say_goodbye     => "said goodbye"
  :repay           => "owed"
  :name_you        => "called me <name>"
  :name_herself    => "your name"
  :call_out        => "I’m right here"
  :hold_on         => "let go"
  :cry             => "cried"
  :smile           => "smiled"
  :call_it_lovely  => "lovely"
  :promise_lamp    => "keep the lamp lit"
  :promise_time    => "so much time"
  :play_along      => "Noon who?"
  :mention_coat    => "a proper coat"
  :call_you_goose  => "goose"
  :sit_with_you    => "sat with me"
  :drag_feet       => "dragged your feet"
  :know_you        => "There you are"
  :call_it_dancing => "called it dancing"
  :be_happy        => "so happy"
  :darken_lamp     => "lamp was out"
  :hardly_know_you => "hardly knew me"
}

test "a memory's words speak of the deed in its tag" {
  for line in scenes.flat_map(scene => scene.lines) {
    memory = line.memory else continue
    expect telltale(memory.deed).split('|').list().any(words => line.words.contains(words))
  }
}

test "when you quote her, the line that's tagged has those words" {
  quoted = [
    Deed.call_out, :call_it_lovely, :promise_lamp, :promise_time, :play_along, :mention_coat,
    :call_you_goose, :know_you,
  ]
  for line in scenes.flat_map(scene => scene.lines) {
    for deed in line.deeds.filter(it => quoted.has(it)) {
      expect line.words.contains(telltale(deed))
    }
  }
}

test "every answer but her first is a memory, as is every confession but your first" {
  for scene in scenes {
    is_binding =
      (scene.beat == :ask and scene.night != 7) or (scene.beat == :confess and scene.night != 1)
    expect scene.lines.count(line => line.memory is not none) == if is_binding { 1 } else { 0 }
  }
}

test "every deed is remembered somewhere, and some scene makes each memory true" {
  memories = memories_in(scenes)
  for deed in Deed.all { expect memories.any(memory => memory.deed == deed) }
  for line in scenes.flat_map(scene => scene.lines) {
    memory = line.memory else continue
    expect scenes.any(it => it.fits(memory.step()) and it.shows(line.speaker.other(), memory.deed))
  }
}

test "each gift is tagged with all that it does, so a promise bars no gift that would keep it" {
  for scene in scenes.filter(it => it.beat == :give) {
    expect scene.shows(:you, :hand_up) == scene.name.ends_with(" up")
    expect scene.shows(:you, :take_back) == scene.name.ends_with(" down")
    expect scene.shows(:you, :take_wool) == (scene.name == "scarf down")
    expect scene.shows(:you, :take_pip) == (scene.name == "tree down")

    // Only the last night's empty hands are ever remembered.
    expect scene.shows(:you, :bring_nothing) == scene.name.starts_with("7 give")
  }
}

test "the script has a whole story in it" { expect plan_from(scenes, []) is not none }
