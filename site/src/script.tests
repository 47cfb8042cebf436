import ./deeds { Deed }
import ./planner { memories_in, plan_from }

test "no two scenes share a name" {
  expect Set.of(scenes.map(scene => scene.name)).size == scenes.size
}

test "the two take turns to speak" {
  for scene in scenes {
    for at in 1..scene.lines.size {
      expect scene.lines[at].speaker != scene.lines[at - 1].speaker
    }
  }
}

test "when she names a night, that's the night that the rules hold you to" {
  spoken_of = ["first", "second", "third", "fourth", "fifth", "sixth", "last"]
  for line in scenes.flat_map(scene => scene.lines).filter(it => it.speaker == :her) {
    named = spoken_of.find_where(word => line.words.contains("your {word} night"))
    expect named.map(index => index + 1) == line.memory?.night
  }
}

test "every answer but her first is a memory, as is every confession but your first" {
  for scene in scenes {
    is_binding =
      (scene.beat == :ask and scene.night != 7) or (scene.beat == :confess and scene.night != 1)
    expect scene.lines.count(line => line.memory is not none) == if is_binding { 1 } else { 0 }
  }
}

test "every deed is remembered somewhere, and some scene makes each memory true" {
  memories = memories_in(scenes)
  for deed in Deed.all { expect memories.any(memory => memory.deed == deed) }
  for line in scenes.flat_map(scene => scene.lines) {
    memory = line.memory else continue
    expect scenes.any(it => it.fits(memory.step()) and it.shows(line.speaker.other(), memory.deed))
  }
}

test "each gift is tagged with all that it does, so a promise bars no gift that would keep it" {
  for scene in scenes.filter(it => it.beat == :give) {
    expect scene.shows(:you, :hand_up) == scene.name.ends_with(" up")
    expect scene.shows(:you, :take_back) == scene.name.ends_with(" down")
    expect scene.shows(:you, :take_wool) == (scene.name == "scarf down")
    expect scene.shows(:you, :take_pip) == (scene.name == "tree down")

    // Only the last night's empty hands are ever remembered.
    expect scene.shows(:you, :bring_nothing) == scene.name.starts_with("7 give")
  }
}

test "the script has a whole story in it" { expect plan_from(scenes, []) is not none }
