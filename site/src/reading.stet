// The friendship as each of the two hears it.
import ./nights { Night, Person, Step, beats_a_night, step_at, step_count }
import ./scene { Line, Scene }

pub data Spoken { step: Step, line: Line }

pub fn reading(story: [Scene], reader: Person) -> List<Spoken> {
  require story.size <= step_count
  claim result.map(spoken => spoken.line) == lines_of(story, reader)
  claim every spoken in result { was_spoken(story, spoken) }
  claim every step, scene in story {
    every line in scene.lines { result.has(Spoken { step, line }) }
  }

  as_heard_by(reader, in_your_order(story, 0, story.size))
}

// What the page shows of one night.
pub fn passages_of_night(story: [Scene], reader: Person, night: Night) -> List<Passage> {
  require story.size <= step_count
  claim result.flat_map(passage => passage.lines) == lines_of_night(story, reader, night)
  claim every passage in result {
    every line in passage.lines { was_spoken(story, Spoken { step: passage.step, line }) }
  }

  start = step_at(night, :arrive)
  (from, to) = (min(start, story.size), min(start + beats_a_night, story.size))
  passages(as_heard_by(reader, in_your_order(story, from, to)))
}

spec fn lines_of(scenes: [Scene], reader: Person) -> [Line] {
  yours = scenes.flat_map(scene => scene.lines)
  if reader == :you { yours } else { yours.reversed() }
}

spec fn lines_of_night(story: [Scene], reader: Person, night: Night) -> [Line] {
  lines_of(story[min(5 * night - 5, story.size)..min(5 * night, story.size)], reader)
}

spec fn was_spoken(story: [Scene], spoken: Spoken) -> Bool {
  spoken.step < story.size and story[spoken.step].lines.has(spoken.line)
}

// Your seven pages are every line that was played, each once and in its place. Hers, from your
// last night to your first, are the same lines reversed.
pub proof fn the_nights_make_up_the_reading(story: [Scene]) {
  require story.size <= step_count

  spec played = story.flat_map(scene => scene.lines)
  claim [1, 2, 3, 4, 5, 6, 7].flat_map(night => lines_of_night(story, :you, night)) == played
  claim [7, 6, 5, 4, 3, 2, 1].flat_map(night => lines_of_night(story, :her, night))
    == played.reversed()

  one_more_night(story, 1)
  one_more_night(story, 2)
  one_more_night(story, 3)
  one_more_night(story, 4)
  one_more_night(story, 5)
  one_more_night(story, 6)
  one_more_night(story, 7)
}

proof fn one_more_night(story: [Scene], night: Night) {
  spec before = lines_of(story[..min(5 * night - 5, story.size)], :you)
  spec through = lines_of(story[..min(5 * night, story.size)], :you)
  claim through == before + lines_of_night(story, :you, night)
  claim through.reversed() == lines_of_night(story, :her, night) + before.reversed()
}

fn as_heard_by(reader: Person, take yours: List<Spoken>) -> List<Spoken> {
  if reader == :you { yours } else { yours.reversed() }
}

fn in_your_order(story: [Scene], from: Int, to: Int) -> List<Spoken> {
  require 0 <= from <= to <= story.size <= step_count
  claim result.map(spoken => spoken.line) == lines_of(story[from..to], :you)
  claim every spoken in result { was_spoken(story, spoken) }
  claim every step in from..to {
    every line in story[step].lines { result.has(Spoken { step, line }) }
  }

  var heard = List<Spoken>()
  for step in from..to {
    heard.append(story[step].lines.map(line => Spoken { step, line }))
  }

  heard
}

// Neither reading has a line that the other lacks, and your first is her last.
pub proof fn readings_have_the_same_lines(story: [Scene]) {
  require story.size <= step_count

  spec yours = reading(story, :you)
  spec hers = reading(story, :her)
  claim is_permutation(hers, yours)
  claim every at in 0..yours.size { hers[at] == yours[yours.size - 1 - at] }
}

// One scene's lines, in the order that the reader hears them.
pub data Passage { key step: Step, lines: List<Line> }

fn passages(heard: [Spoken]) -> List<Passage> {
  claim result.flat_map(passage => passage.lines) == heard.map(spoken => spoken.line)
  claim every passage in result {
    every line in passage.lines { heard.has(Spoken { step: passage.step, line }) }
  }

  var found = List<Passage>()
  for at, spoken in heard {
    invariant found.flat_map(passage => passage.lines) == heard[..at].map(it => it.line)

    if found.last()?.step != spoken.step { found.push(Passage { step: spoken.step, lines: [] }) }
    found[found.size - 1].lines.push(spoken.line)
  }

  found
}
