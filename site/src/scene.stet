// What a story is made of. A story is a list of scenes, with one for each step.
import ./deeds { Deed, are_opposed }
import ./nights { Beat, Night, Person, Step, beat_of, night_of, step_at }
import ./player { Player, reads_the_same_backward }

// The speaker remembers that the other did this deed on this night.
pub data Memory { night: Night, deed: Deed }

pub fn Memory.step(self) -> Step { step_at(@night, @deed.beat) }

// A line hurts one of the two at most, and this is what that one thinks on hearing or saying it.
pub data Ache { person: Person, thought: Text }

pub data Line {
  speaker: Person,
  words: Text,
  // These are said in their place if your name reads the same backward.
  palindrome_words: Text? = none,
  memory: Memory? = none,
  deeds: List<Deed> = [],
  ache: Ache? = none,
}

pub fn Line.words_for(self, player: Player) -> Text {
  if @palindrome_words is some(words) and reads_the_same_backward(player) { words } else { @words }
}

pub fn Line.for_a_palindrome(self, words: Str) -> Line { Line { ..self, palindrome_words: words } }

pub fn Line.recalls(self, night: Night, deed: Deed) -> Line {
  Line { ..self, memory: Memory { night, deed } }
}

pub fn Line.does(self, deeds: [Deed]) -> Line { Line { ..self, deeds } }

pub fn Line.hurts(self, person: Person, thought: Str) -> Line {
  Line { ..self, ache: Ache { person, thought } }
}

// An answer's number goes in its scene's name, so it keeps that wherever it's moved in the script.
pub data Answer { number: Int, line: Line }

pub fn Line.numbered(self, number: Int) -> Answer { Answer { number, line: self } }

pub type Keepsake = scarf | tree | cup | candle

// The way that a keepsake goes in your order: up to the moon, or down to the tower.
pub type Way = up | down
pub data Crossing { keepsake: Keepsake, way: Way }

pub data Scene {
  // Saves and links refer to a scene by its name, so that must never change.
  name: Text,
  // A scene that has no night of its own can be played on any.
  night: Night?,
  beat: Beat,
  // The words by which you choose it. Scenes that share a prompt differ in what she answers.
  prompt: Text = "",
  lines: List<Line>,
  crossing: Crossing? = none,
}
  // The script is a constant, so a scene that's wrongly tagged stops the build.
  where are_tags_sound(lines, beat, crossing)

// Each deed belongs to the beat, agrees with what's carried, and is opposed to none of its doer's.
fn are_tags_sound(lines: [Line], beat: Beat, crossing: Crossing?) -> Bool {
  lines.all(line => line.deeds.all(deed => {
    deed.beat == beat
      and is_borne_out(deed, crossing)
      and not lines.any(
        it => it.speaker == line.speaker and it.deeds.any(other => are_opposed(deed, other))
      )
  }))
}

fn is_borne_out(deed: Deed, crossing: Crossing?) -> Bool {
  match deed {
    :bring_nothing => crossing is none
    :hand_up => crossing?.way == :up
    :take_back => crossing?.way == :down
    :take_wool => crossing == Crossing { keepsake: :scarf, way: :down }
    :take_pip => crossing == Crossing { keepsake: :tree, way: :down }
    else => true
  }
}

pub fn Scene.fits(self, step: Step) -> Bool {
  @beat == beat_of(step) and (@night is none or @night == night_of(step))
}

pub fn Scene.shows(self, doer: Person, deed: Deed) -> Bool {
  @lines.any(line => line.speaker == doer and line.deeds.has(deed))
}

pub fn Scene.carries(self, keepsake: Keepsake, way: Way) -> Bool {
  @crossing == Crossing { keepsake, way }
}
