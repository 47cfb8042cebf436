import ./nights { Night, Person, beat_of, step_at }
import ./scene { Crossing, Memory }

pub fn silent_story() -> List<Scene> {
  List.filled_by(step_count, step => Scene {
    name: "{step}",
    night: night_of(step),
    beat: beat_of(step),
    lines: [],
  })
}

// On the fourth night, `speaker` remembers a lie that's told on `night`, where `liar` tells one.
pub fn story_of_a_lie(speaker: Person, night: Night, liar: Person) -> List<Scene> {
  var story = silent_story()
  memory = Memory { night, deed: :lie }
  story[step_at(4, :ask)].lines.push(Line { speaker, words: "You lied.", memory })
  story[step_at(night, :confess)].lines.push(Line { speaker: liar, words: "Fine.", deeds: [:lie] })
  story
}

fn story_of_a_cup(trips: [(Night, Way)]) -> List<Scene> {
  var story = silent_story()
  for (night, way) in trips {
    story[step_at(night, :give)].crossing = Crossing { keepsake: :cup, way }
  }

  story
}

test "a story has every step, each in its place" {
  var story = silent_story()
  expect is_coherent(story)
  expect not is_coherent([]) and not is_coherent(story[..34])
  story.swap(1, 6)
  expect not is_coherent(story)
}

test "she recalls only later nights, and you only earlier ones" {
  night = each(1..=7)
  expect is_coherent(story_of_a_lie(:her, night, :you)) == (night > 4)
  expect is_coherent(story_of_a_lie(:you, night, :her)) == (night < 4)
}

test "a memory has to be made true, and by the other person" {
  expect not is_coherent(story_of_a_lie(:her, 6, :her))
  var story = story_of_a_lie(:her, 6, :you)
  story[step_at(6, :confess)].lines[0].deeds = [:tell_truth]
  expect not is_coherent(story)
}

test "a keepsake goes up once, and then comes down once" {
  expect is_coherent(story_of_a_cup([(2, :up), (6, :down)]))
  expect not is_coherent(story_of_a_cup([(2, :up)]))
  expect not is_coherent(story_of_a_cup([(6, :down)]))
  expect not is_coherent(story_of_a_cup([(2, :down), (6, :up)]))
  expect not is_coherent(story_of_a_cup([(1, :up), (2, :up), (6, :down)]))
  expect not is_coherent(story_of_a_cup([(1, :up), (2, :down), (6, :down)]))
}
