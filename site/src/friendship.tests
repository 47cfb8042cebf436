import ./deeds { Deed }
import ./nights { Night, beat_of }
import ./scene { Crossing, Memory, Way }

fn silence(step: Step) -> Scene {
  Scene { name: "{step}", night: night_of(step), beat: beat_of(step), lines: [] }
}

fn recollection(night: Night, deed: Deed) -> Scene {
  line = Line { speaker: :her, words: "I remember.", memory: Memory { night: 5, deed } }
  Scene { name: "recall {deed.name}", night, beat: :ask, lines: [line] }
}

fn confession(deed: Deed) -> Scene {
  line = Line { speaker: :you, words: "Well.", deeds: [deed] }
  Scene { name: deed.name, night: 5, beat: :confess, lines: [line] }
}

fn cup(way: Way) -> Scene {
  Scene {
    name: way.name,
    night: none,
    beat: :give,
    lines: [],
    crossing: Crossing { keepsake: :cup, way },
  }
}

const small_script: List<Scene> = List.filled_by(step_count, step => silence(step))
  + [confession(:lie), confession(:tell_truth), cup(:up), cup(:down)]

// Plays these scenes at their steps, with silence between them.
fn is_accepted(scenes: [(Step, Scene)]) -> Bool {
  script = Frozen.of(small_script + scenes.map(((_, scene)) => scene))
  var friendship = Friendship.after(script, []) else panic("the script has a story")
  for (step, scene) in scenes {
    for quiet in copy friendship.steps_taken..step {
      friendship = friendship.then(silence(quiet)) else panic("silence was refused")
    }

    friendship = friendship.then(scene) else return false
  }

  true
}

test "she can't recall what no scene would make true" {
  expect is_accepted([(1, recollection(1, :lie))])
  expect not is_accepted([(1, recollection(1, :comfort))])
}

test "she can't recall two things that no one scene makes true" {
  expect is_accepted([(6, recollection(2, :tell_truth))])
  expect not is_accepted([(1, recollection(1, :lie)), (6, recollection(2, :tell_truth))])
}

test "a recollection binds you when its night comes" {
  expect is_accepted([(1, recollection(1, :lie)), (23, confession(:lie))])
  expect not is_accepted([(1, recollection(1, :lie)), (23, confession(:tell_truth))])
}

test "a keepsake goes up only if it can come home, and then it has to" {
  expect is_accepted([(27, cup(:up)), (32, cup(:down))])
  expect not is_accepted([(32, cup(:up))])
  expect not is_accepted([(27, cup(:up)), (32, silence(32))])
  expect not is_accepted([(27, cup(:down))])
}

test "nothing is played out of its place, or after the end" {
  expect not is_accepted([(0, silence(5))])
  ended = Friendship.after(Frozen.of(small_script), small_script[..step_count])
    else panic("it's coherent")
  expect ended.next_step() is none and ended.then(silence(34)) is none
}

test "a scene that isn't in the script is refused" {
  script = Frozen.of(small_script)
  expect Friendship.after(script, [silence(0), silence(1)]) is not none
  expect Friendship.after(script, [silence(0), recollection(1, :lie)]) is none
}
