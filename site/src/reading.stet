// The friendship as each of the two hears it.
import ./nights { Night, Person, Step, night_of, step_count }
import ./scene { Line, Scene }

pub data Spoken { step: Step, line: Line }

pub fn reading(story: [Scene], reader: Person) -> List<Spoken> {
  require story.size <= step_count

  yours = in_your_order(story)
  if reader == :you { yours } else { yours.reversed() }
}

pub fn reading_of_night(story: [Scene], reader: Person, night: Night) -> List<Spoken> {
  require story.size <= step_count

  reading(story, reader).filter(spoken => night_of(spoken.step) == night)
}

fn in_your_order(story: [Scene]) -> List<Spoken> {
  require story.size <= step_count
  claim result.map(spoken => spoken.line) == story.flat_map(scene => scene.lines)
  claim every spoken in result {
    spoken.step < story.size and story[spoken.step].lines.has(spoken.line)
  }

  var heard = List<Spoken>()
  for step, scene in story { heard.append(scene.lines.map(line => Spoken { step, line })) }
  heard
}

// Neither reading has a line that the other lacks, and your first is her last.
pub proof fn readings_have_the_same_lines(story: [Scene]) {
  require story.size <= step_count

  spec yours = reading(story, :you)
  spec hers = reading(story, :her)
  claim is_permutation(hers, yours)
  claim every at in 0..yours.size { hers[at] == yours[yours.size - 1 - at] }
}

// One scene's lines, in the order that the reader hears them.
pub data Passage { key step: Step, lines: List<Line> }

pub fn passages(heard: [Spoken]) -> List<Passage> {
  claim result.flat_map(passage => passage.lines) == heard.map(spoken => spoken.line)

  var found = List<Passage>()
  for at, spoken in heard {
    invariant found.flat_map(passage => passage.lines) == heard[..at].map(it => it.line)

    if found.last()?.step != spoken.step { found.push(Passage { step: spoken.step, lines: [] }) }
    found[found.size - 1].lines.push(spoken.line)
  }

  found
}
