// The notation that the script is written in. She hears each scene from its last line to its
// first, so read a new scene both ways before you add it. Write <name> where the player's name
// goes.
import ../nights { Night }
import ../scene { Ache, Answer, Crossing, Keepsake, Line, Memory, Scene, Way }

pub fn you(words: Str) -> Line { Line { speaker: :you, words } }

pub fn eve(words: Str) -> Line { Line { speaker: :her, words } }

pub fn arrival(night: Night, lines: [Line]) -> Scene {
  Scene { name: "{night} arrival", night, beat: :arrive, lines }
}

pub fn parting(night: Night, lines: [Line]) -> Scene {
  Scene { name: "{night} parting", night, beat: :part, lines }
}

// There's a scene for each answer, and she gives the first in the list that conflicts with nothing.
pub fn question(
  night: Night,
  name: Str,
  asked: Line,
  answers: [Answer],
  rest: [Line],
) -> List<Scene> {
  answers.map(it => Scene {
    name: "{night} ask {name} {it.number}",
    night,
    beat: :ask,
    prompt: asked.words,
    lines: [asked, it.line] + rest,
  })
}

// A gift that weighs nothing, and so never has to come back.
pub fn gesture(night: Night, name: Str, prompt: Str, lines: [Line]) -> Scene {
  Scene { name: "{night} give {name}", night, beat: :give, prompt, lines }
}

pub fn handover(keepsake: Keepsake, way: Way, prompt: Str, lines: [Line]) -> Scene {
  crossing = Crossing { keepsake, way }
  Scene { name: "{keepsake.name} {way.name}", night: none, beat: :give, prompt, lines, crossing }
}

pub fn confession(night: Night, name: Str, lines: [Line]) -> Scene {
  Scene { name: "{night} confess {name}", night, beat: :confess, prompt: lines[0].words, lines }
}

test "an answer keeps its name when others are added or moved" {
  (yes, no, maybe) = (eve("Yes.").numbered(1), eve("No.").numbered(2), eve("Maybe.").numbered(3))
  before = question(1, "well", you("Well?"), [yes, no], [])
  after = question(1, "well", you("Well?"), [maybe, no, yes], [])
  expect after.map(scene => scene.name) == ["1 ask well 3", "1 ask well 2", "1 ask well 1"]
  expect before.all(scene => after.has(scene))
}
