// What it takes for a whole story to make sense from both ends.
import ./deeds { Deed }
import ./nights { Step, step_at, night_of, step_count }
import ./scene { Keepsake, Line, Scene, Way }

pub fn is_coherent(story: [Scene]) -> Bool {
  claim result == makes_sense(story)

  if story.size != step_count { return false }
  for step in 0..step_count {
    if not is_sound_at(story, step) { return false }
  }

  true
}

pub spec fn makes_sense(story: [Scene]) -> Bool {
  story.size == step_count and every step in 0..step_count { is_sound_at(story, step) }
}

fn is_sound_at(story: [Scene], step: Step) -> Bool {
  require story.size == step_count

  story[step].fits(step)
    and story[step].lines.all(line => is_truthful(story, step, line))
    and is_round_trip(story, step)
}

// A memory has to be of the speaker's own past, and of something that the other does then.
fn is_truthful(story: [Scene], step: Step, line: Line) -> Bool {
  require story.size == step_count

  memory = line.memory else return true
  line.speaker.count_of(memory.night) < line.speaker.count_of(night_of(step))
    and story[memory.step()].shows(line.speaker.other(), memory.deed)
}

// A keepsake goes up once and later comes down once. Played backward, that's the same trip.
fn is_round_trip(story: [Scene], step: Step) -> Bool {
  require story.size == step_count

  crossing = story[step].crossing else return true
  (earlier, later) = (story[..step], story[step + 1..])
  if has_crossed(earlier, crossing.keepsake, crossing.way) { return false }
  match crossing.way {
    :up => has_crossed(later, crossing.keepsake, :down)
    :down => has_crossed(earlier, crossing.keepsake, :up)
  }
}

pub fn has_crossed(scenes: [Scene], keepsake: Keepsake, way: Way) -> Bool {
  scenes.any(scene => scene.carries(keepsake, way))
}

// She recalls only later nights, you mention only earlier ones, and both of you are right.
pub proof fn memories_come_true(story: [Scene], step: Step, line: Line) {
  require makes_sense(story) and story[step].lines.has(line)
  claim if line.memory is some(memory) {
    if line.speaker == :her { memory.night > night_of(step) } else { memory.night < night_of(step) }
  }

  claim if line.memory is some(memory) {
    night_of(memory.step()) == memory.night and any done in story[memory.step()].lines {
      done.speaker != line.speaker and done.deeds.has(memory.deed)
    }
  }
}

// What she remembers of a keepsake is what really crosses on that night.
pub proof fn remembered_gifts_are_given(story: [Scene], step: Step, line: Line) {
  require makes_sense(story) and story[step].lines.has(line)
  claim if line.memory is some(memory) {
    gift = story[step_at(memory.night, :give)]
    match memory.deed {
      :bring_nothing => gift.crossing is none
      :hand_up => any keepsake: Keepsake { gift.carries(keepsake, :up) }
      :take_back => any keepsake: Keepsake { gift.carries(keepsake, :down) }
      :take_wool => gift.carries(:scarf, :down)
      :take_pip => gift.carries(:tree, :down)
      else => true
    }
  }
}

// The harm to rule out is being told two things about one night that can't both be so.
pub proof fn no_two_memories_contradict(
  story: [Scene],
  step: Step,
  line: Line,
  other_step: Step,
  other: Line,
) {
  require makes_sense(story) and story[step].lines.has(line) and story[other_step].lines.has(other)
  require line.speaker == other.speaker
  claim if line.memory is some(memory)
      and other.memory is some(rival)
      and memory.night == rival.night {
    not is_absurd(memory.deed, rival.deed)
  }
}

// This is written from the deeds' meanings, and shares nothing with the check on a scene's tags.
spec fn is_absurd(one: Deed, other: Deed) -> Bool {
  match one {
    :bring_nothing => other is :hand_up | :take_back | :take_wool | :take_pip
    :hand_up => other is :take_back | :take_wool | :take_pip
    :take_wool => other == :take_pip
    :lie => other == :tell_truth
    :darken_lamp => other == :promise_lamp
    :hardly_know_you => other == :know_you
    else => false
  }
}

// Cut the story anywhere. You have lived what's before the cut, and she what's after it, yet you
// agree on which keepsakes are on the moon. So there are none there at either end.
pub proof fn both_agree_who_has_it(story: [Scene], cut: Int, keepsake: Keepsake) {
  require makes_sense(story) and 0 <= cut <= step_count

  spec yours = story[..cut]
  spec hers = story[cut..]
  claim (has_crossed(yours, keepsake, :up) and not has_crossed(yours, keepsake, :down))
    == (has_crossed(hers, keepsake, :down) and not has_crossed(hers, keepsake, :up))
}
