import ./deeds { Deed }
import ./nights { Night }
import ./planner { memories_in, plan_from }

test "no two scenes share a name" {
  expect Set.of(scenes.map(scene => scene.name)).size == scenes.size
}

test "the two take turns to speak" {
  for scene in scenes {
    for at in 1..scene.lines.size {
      expect scene.lines[at].speaker != scene.lines[at - 1].speaker
    }
  }
}

test "when she names a night, that's the night that the rules hold you to" {
  spoken_of = ["first", "second", "third", "fourth", "fifth", "sixth", "last"]
  for line in scenes.flat_map(scene => scene.lines).filter(it => it.speaker == :her) {
    named = spoken_of.find_where(word => line.words.contains("your {word} night"))
    expect named.map(index => index + 1) == line.memory?.night
  }
}

// The nights that these words of yours name, when they're said on the night `now`.
fn nights_named(words: Str, now: Night) -> List<Int> {
  phrases: List<(Text, Int)> = [
    ("the night we met", 1),
    ("that first night", 1),
    ("your last night", 1),
    ("in the snow", 3),
    ("the worst night of my life", 3),
    ("at fifty", 4),
    ("last time,", now - 1),
    ("for twenty years", now - 2),
    ("sixty years ago", now - 6),
  ]
  phrases.filter(((phrase, _)) => words.lower_ascii().contains(phrase)).map(((_, night)) => night)
}

test "when you name a night, that's the night that the rules hold her to" {
  var undated = List<Text>()
  for scene in scenes {
    for line in scene.lines.filter(it => it.speaker == :you) {
      named = nights_named(line.words, scene.night else 1)
      expect named.all(night => line.memory?.night == night)
      if named.is_empty() and line.memory is not none { undated.push(scene.name) }
    }
  }

  // These name no night. If another turns up here, add its phrase above, if it has one.
  expect undated == [
    "3 confess coat", "3 confess blame", "3 confess lamp", "4 confess stayed", "4 confess joke",
    "6 confess goose", "6 confess dance",
  ]
}

test "she does each thing that you can mention on just one night, so an undated mention is clear" {
  for deed in Deed.all {
    expect Set.of(scenes.filter(it => it.shows(:her, deed)).map(it => it.night)).size <= 1
  }
}

// Words that any memory of this deed has to have, as alternatives.
table telltale(deed: Deed) -> Str {
  :ask_after_her   => "how I was|asked about me"
  :dance           => "you danced"
  :bear_her_anger  => "scream"
  :teach_tune      => "a tune"
  :bring_nothing   => "empty hands"
  :hand_up         => "I handed you"
  :take_back       => "present"
  :take_wool       => "wool"
  :take_pip        => "pip"
  :blame           => "blamed"
  :show_devotion   => "what I am to you"
  :lie             => "you lied"
  :tell_truth      => "the truth"
  :comfort         => "comforting"
  :tell_ending     => "how it ends"
  :show_fear       => "frightened"
  :quote_her       => "words"
  :say_goodbye     => "said goodbye"
  :repay           => "owed"
  :name_you        => "called me Noon"
  :name_herself    => "your name"
  :call_out        => "I’m right here"
  :hold_on         => "let go"
  :cry             => "cried"
  :smile           => "smiled"
  :call_it_lovely  => "lovely"
  :promise_lamp    => "keep the lamp lit"
  :promise_time    => "so much time"
  :play_along      => "Noon who?"
  :mention_coat    => "a proper coat"
  :call_you_goose  => "goose"
  :sit_with_you    => "sat with me"
  :drag_feet       => "dragged your feet"
  :know_you        => "There you are"
  :call_it_dancing => "called it dancing"
  :be_happy        => "so happy"
  :darken_lamp     => "lamp was out"
  :hardly_know_you => "hardly knew me"
}

test "a memory's words speak of the deed in its tag" {
  for line in scenes.flat_map(scene => scene.lines) {
    memory = line.memory else continue
    expect telltale(memory.deed).split('|').list().any(words => line.words.contains(words))
  }
}

test "when you quote her, the line that's tagged has those words" {
  quoted = [
    Deed.call_out, :call_it_lovely, :promise_lamp, :promise_time, :play_along, :mention_coat,
    :call_you_goose, :know_you,
  ]
  for line in scenes.flat_map(scene => scene.lines) {
    for deed in line.deeds.filter(it => quoted.has(it)) {
      expect line.words.contains(telltale(deed))
    }
  }
}

test "every answer but her first is a memory, as is every confession but your first" {
  for scene in scenes {
    is_binding =
      (scene.beat == :ask and scene.night != 7) or (scene.beat == :confess and scene.night != 1)
    expect scene.lines.count(line => line.memory is not none) == if is_binding { 1 } else { 0 }
  }
}

test "every deed is remembered somewhere, and some scene makes each memory true" {
  memories = memories_in(scenes)
  for deed in Deed.all { expect memories.any(memory => memory.deed == deed) }
  for line in scenes.flat_map(scene => scene.lines) {
    memory = line.memory else continue
    expect scenes.any(it => it.fits(memory.step()) and it.shows(line.speaker.other(), memory.deed))
  }
}

test "each gift is tagged with all that it does, so a promise bars no gift that would keep it" {
  for scene in scenes.filter(it => it.beat == :give) {
    expect scene.shows(:you, :hand_up) == scene.name.ends_with(" up")
    expect scene.shows(:you, :take_back) == scene.name.ends_with(" down")
    expect scene.shows(:you, :take_wool) == (scene.name == "scarf down")
    expect scene.shows(:you, :take_pip) == (scene.name == "tree down")

    // Only the last night's empty hands are ever remembered.
    expect scene.shows(:you, :bring_nothing) == scene.name.starts_with("7 give")
  }
}

test "the script has a whole story in it" { expect plan_from(scenes, []) is not none }
