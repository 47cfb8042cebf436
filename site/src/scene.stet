// What a story is made of. A story is a list of scenes, with one for each step.
import ./deeds { Deed }
import ./nights { Beat, Night, Person, Step, beat_of, night_of, step_at }

// The speaker remembers that the other did this deed on this night.
pub data Memory { night: Night, deed: Deed }

pub fn Memory.step(self) -> Step { step_at(@night, @deed.beat) }

// A line hurts one of the two at most, and this is what that one thinks on hearing or saying it.
pub data Ache { person: Person, thought: Text }

pub data Line {
  speaker: Person,
  words: Text,
  memory: Memory? = none,
  deeds: List<Deed> = [],
  ache: Ache? = none,
}

pub fn Line.recalls(self, night: Night, deed: Deed) -> Line {
  Line { ..self, memory: Memory { night, deed } }
}

pub fn Line.does(self, deeds: [Deed]) -> Line { Line { ..self, deeds } }

pub fn Line.hurts(self, person: Person, thought: Str) -> Line {
  Line { ..self, ache: Ache { person, thought } }
}

pub type Keepsake = scarf | tree | cup | candle

// The way that a keepsake goes in your order: up to the moon, or down to the tower.
pub type Way = up | down
pub data Crossing { keepsake: Keepsake, way: Way }

pub data Scene {
  // Saved games refer to a scene by its name.
  name: Text,
  // A scene that has no night of its own can be played on any.
  night: Night?,
  beat: Beat,
  // The words by which you choose it. Scenes that share a prompt differ in what she answers.
  prompt: Text = "",
  lines: List<Line>,
  crossing: Crossing? = none,
}

pub fn Scene.fits(self, step: Step) -> Bool {
  @beat == beat_of(step) and (@night is none or @night == night_of(step))
}

pub fn Scene.shows(self, doer: Person, deed: Deed) -> Bool {
  @lines.any(line => line.speaker == doer and line.deeds.has(deed))
}

pub fn Scene.carries(self, keepsake: Keepsake, way: Way) -> Bool {
  @crossing == Crossing { keepsake, way }
}
