import ./sample_games { played_at_random, playing }
import ./script

test "no line hurts both of them" {
  story = played_at_random(each(0..20)).plan
  for spoken in reading(story, :you) {
    expect Person.all.any(reader => thought_at(story, reader, spoken.step, spoken.line) is none)
  }
}

test "no line that could cost her something already hurts you, so none hurts both in any game" {
  for line in script.scenes.flat_map(scene => scene.lines) {
    if line.deeds.any(deed => cost_to_her(deed) is not none) {
      expect line.speaker == :her and line.ache?.person != :you
    }
  }
}

test "everything that you can mention costs her something" {
  for line in script.scenes.flat_map(scene => scene.lines) {
    memory = line.memory else continue
    expect (cost_to_her(memory.deed) is not none) == (line.speaker == :you)
  }
}

test "her smile hurts only if you told her about it" {
  confession = each("2 confess smile", "2 confess name")
  story = playing([confession]).told()
  smile = story[4].lines[4]
  expect (thought_at(story, :her, 4, smile) is not none) == (confession == "2 confess smile")
}

test "a line that keeps two promises shows the cost of both" {
  story = playing(["2 confess smile", "5 confess lie"]).told()
  thought = thought_at(story, :her, 4, story[4].lines[4]) else ""
  expect thought.contains("you liar") and thought.contains("So I smile")
}
