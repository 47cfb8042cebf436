// A friendship in progress. It always holds one whole, coherent story, of which you've seen just
// the start. A choice is accepted only along with a new story that includes it, so there's always
// a way to go on that makes every memory come true.
import ./coherence { is_coherent, makes_sense }
import ./nights { Step, night_of, step_count }
import ./planner { plan_from }
import ./scene { Line, Memory, Scene }

pub type Friendship {
  pub readonly script: Frozen<List<Scene>>,
  pub readonly plan: List<Scene>,
  pub readonly steps_taken: Int,
}
  claim makes_sense(@plan)
  // Only the script's scenes can be offered or saved, so a plan mustn't rely on any other.
  claim every scene in @plan { @script.value.has(scene) }
  claim 0 <= @steps_taken <= step_count

// Picks up after these scenes, unless they can't be the start of a coherent story.
pub fn Friendship.after(script: Frozen<List<Scene>>, told: [Scene]) -> Friendship? {
  claim if result is some(friendship) { friendship.told() == told and friendship.script == script }

  plan = try plan_from(script.value, told)
  if not (is_coherent(plan) and plan.all(scene => script.value.has(scene))) { return none }
  if told.size > plan.size or plan[..told.size] != told { return none }
  Friendship { script, plan, steps_taken: told.size }
}

pub fn Friendship.told(self) -> [Scene] { @plan[..@steps_taken] }

// This is none once the story is over.
pub fn Friendship.next_step(self) -> Step? { Step.of(@steps_taken) }

// The friendship with one more scene, or none if that scene is refused.
pub fn Friendship.then(self, scene: Scene) -> Friendship? {
  // What has happened is never rewritten.
  claim if result is some(next) { next.told() == @told() + [scene] and next.script == @script }

  // There's no dead end, even if the planner were to find nothing.
  claim if @steps_taken < step_count and scene == @plan[@steps_taken] { result is not none }

  // The planner's search always ends. It goes just one call deeper for each step of the story.
  claim terminates
  claim never panics except ["deep recursion"]

  step = try @next_step()
  if scene == @plan[step] { return Friendship { ..self, steps_taken: step + 1 } }
  Friendship.after(@script, @told() + [scene])
}

pub fn Friendship.before(self, step: Step) -> Friendship {
  require step < @steps_taken

  Friendship { ..self, steps_taken: step }
}

pub fn Friendship.accepts(self, scene: Scene) -> Bool { @then(scene) is not none }

// She has spoken of this memory, so it's yours to make true.
pub spec fn Friendship.she_has_recalled(self, memory: Memory) -> Bool {
  any scene in @told() {
    any line in scene.lines { line.speaker == :her and line.memory == memory }
  }
}

pub fn Friendship.recollections(self) -> List<Memory> {
  claim every memory in result { @she_has_recalled(memory) }

  @told().flat_map(scene => scene.lines.filter_map(line => {
    if line.speaker == :her { line.memory } else { none }
  }))
}

pub fn Friendship.go_on_as_planned(edit self) {
  require @steps_taken < step_count

  @steps_taken += 1
}

// The harm to rule out is arriving at a meeting and finding that you can't do all that she has
// remembered of it. One scene is always accepted, and it keeps every such memory at once.
pub proof fn every_promise_can_be_kept(friendship: Friendship, said_at: Step, line: Line) {
  require said_at < friendship.steps_taken < step_count
  require friendship.told()[said_at].lines.has(line) and line.speaker == :her

  spec planned = friendship.plan[friendship.steps_taken]
  claim friendship.then(planned) is not none
  claim if line.memory is some(memory) and memory.step() == friendship.steps_taken {
    planned.shows(:you, memory.deed)
  }
}

// Nor can you break one: whatever either has remembered of a step that's been played, happened.
pub proof fn no_memory_is_ever_false(friendship: Friendship, said_at: Step, line: Line) {
  require said_at < friendship.steps_taken and friendship.told()[said_at].lines.has(line)
  claim if line.memory is some(memory) and memory.step() < friendship.steps_taken {
    friendship.told()[memory.step()].shows(line.speaker.other(), memory.deed)
  }
}
