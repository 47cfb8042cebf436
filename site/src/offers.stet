// What you're offered at each step, and how a choice moves the friendship on.
import ./deeds { Deed }
import ./friendship { Friendship }
import ./nights { Night, Step, beat_of }
import ./planner { left_undone, memories_in, suits_the_past }
import ./scene { Scene }
import ./script

pub type Obstacle =
  | promise(Deed)  // She remembers you doing this instead.
  | too_soon(Night)  // She remembers you doing it on this later night.
  | keepsakes  // The nights that are left couldn't bring every keepsake home as she remembers.

pub data Offer { scene: Scene, obstacle: Obstacle? }

pub fn first_meeting() -> Friendship { resume([]) else panic("the script has no coherent story") }

// Picks a friendship up again from the names of the scenes that were played.
pub fn resume(names: [Text]) -> Friendship? {
  var told = List<Scene>()
  for name in names { told.push(try script.scene_named(name)) }
  through_greetings(try Friendship.after(Frozen.of(script.scenes), told))
}

pub fn choose(friendship: Friendship, scene: Scene) -> Friendship? {
  through_greetings(try friendship.then(scene))
}

// Arrivals and partings aren't chosen, so they play by themselves.
fn through_greetings(take friendship: Friendship) -> Friendship {
  step = friendship.next_step() else return friendship
  if beat_of(step) is :ask | :give | :confess { return friendship }
  choose(friendship, friendship.plan[step]) else panic("the planned scene is always accepted")
}

// There's one offer for each prompt. Where a question has several answers, it has the first that
// conflicts with nothing.
pub fn offers_for(friendship: Friendship) -> List<Offer> {
  step = friendship.next_step() else return []
  var by_prompt = Map<Text, Offer>()
  for scene in friendship.script.value {
    if not (scene.fits(step) and suits_the_past(friendship.told(), scene)) { continue }
    if by_prompt.get(scene.prompt) is some(offer) and offer.obstacle is none { continue }
    by_prompt[scene.prompt] = Offer { scene, obstacle: obstacle_to(friendship, step, scene) }
  }

  by_prompt.values()
}

fn obstacle_to(friendship: Friendship, step: Step, scene: Scene) -> Obstacle? {
  if friendship.then(scene) is not none { return none }
  memories = memories_in(friendship.told())
  if left_undone(memories, step, scene).first() is some(deed) { return :promise(deed) }
  later = memories.first_where(memory => memory.step() > step and scene.shows(:you, memory.deed))
  if later is some(memory) and scene.crossing?.way == :down { return :too_soon(memory.night) }
  :keepsakes
}
