// Searches a script for a way to finish a story. Nothing here is trusted: a Friendship checks each
// plan before it adopts it.
import ./coherence { is_coherent, makes_sense }
import ./deeds { Deed }
import ./nights { Step, beat_of, step_count }
import ./scene { Crossing, Memory, Scene }

// A whole story that begins with `start`, if the script has one.
pub fn plan_from(script: [Scene], start: [Scene]) -> List<Scene>? {
  var story = List<Scene>()
  for scene in start {
    if not may_follow(story, scene) { return none }
    story.push(scene)
  }

  if finish(script, edit story) { story } else { none }
}

// The deeds that have been remembered of this step, and that the scene would leave undone.
pub fn left_undone(memories: [Memory], step: Step, scene: Scene) -> List<Deed> {
  due = memories.filter(memory => memory.step() == step).map(memory => memory.deed)
  due.filter(deed => not scene.shows(:you, deed))
}

// Whether all that the scene mentions has happened, and its keepsake is there to be handed over.
pub fn suits_the_past(story: [Scene], scene: Scene) -> Bool {
  can_cross(crossings_in(story), scene) and memories_in([scene]).all(memory => {
    memory.step() >= story.size or story[memory.step()].shows(:her, memory.deed)
  })
}

pub proof fn a_coherent_story_suits_its_past(story: [Scene], step: Step) {
  require makes_sense(story)
  claim story[step].fits(step) and suits_the_past(story[..step], story[step])
}

pub fn memories_in(story: [Scene]) -> List<Memory> {
  story.flat_map(scene => scene.lines.filter_map(line => line.memory))
}

fn finish(script: [Scene], edit story: List<Scene>) -> Bool {
  require story.size <= step_count
  decreases step_count - story.size
  claim result or story.size == old story.size

  if story.size == step_count { return is_coherent(story) }
  if is_dead_end(script, story) { return false }
  for scene in script {
    if not may_follow(story, scene) { continue }
    story.push(scene)
    if finish(script, edit story) { return true }
    _ = story.pop()
  }

  false
}

fn may_follow(story: [Scene], scene: Scene) -> Bool {
  step = Step.of(story.size) else return false
  scene.fits(step) and can_fill(memories_in(story), step, scene) and suits_the_past(story, scene)
}

fn can_fill(memories: [Memory], step: Step, scene: Scene) -> Bool {
  scene.fits(step) and left_undone(memories, step, scene).is_empty()
}

// Without this look ahead, a clash on the last night would only be found after trying every
// conversation that leads to it.
fn is_dead_end(script: [Scene], story: [Scene]) -> Bool {
  memories = memories_in(story)
  for step in story.size..step_count {
    if not script.any(scene => can_fill(memories, step, scene)) { return true }
  }

  strands_a_keepsake(script, story)
}

// Whether every way to give the gifts that she remembers would leave a keepsake on the moon.
pub fn strands_a_keepsake(script: [Scene], story: [Scene]) -> Bool {
  var gift_steps = List<Step>()
  for step in story.size..step_count {
    if beat_of(step) == :give { gift_steps.push(step) }
  }

  not can_bring_home(script, memories_in(story), crossings_in(story), gift_steps)
}

// Whether there are gifts for these steps that leave no keepsake on the moon.
fn can_bring_home(script: [Scene], memories: [Memory], crossed: [Crossing], steps: [Step]) -> Bool {
  step = steps.first()
    else return crossed.count(it => it.way == :up) == crossed.count(it => it.way == :down)

  for scene in script {
    if not (can_fill(memories, step, scene) and can_cross(crossed, scene)) { continue }
    if can_bring_home(script, memories, crossed + crossings_in([scene]), steps[1..]) { return true }
  }

  false
}

fn can_cross(crossed: [Crossing], scene: Scene) -> Bool {
  crossing = scene.crossing else return true
  has_gone_up = crossed.has(Crossing { ..crossing, way: :up })
  not crossed.has(crossing) and (crossing.way == :up or has_gone_up)
}

fn crossings_in(story: [Scene]) -> List<Crossing> { story.filter_map(scene => scene.crossing) }
