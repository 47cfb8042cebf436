// Why a choice is barred.
import ./deeds { Deed }
import ./friendship { Friendship }
import ./nights { Night }
import ./planner { strands_a_keepsake }
import ./scene { Memory, Scene }

pub type Obstacle =
  | promise(Deed)  // She remembers you doing this instead.
  | too_soon(Night)  // She remembers you doing it on this later night.
  | keepsakes  // The nights that are left couldn't bring every keepsake home as she remembers.
  | conflict  // It can't be squared with the rest of what she remembers.

pub fn obstacle_to(friendship: Friendship, scene: Scene) -> Obstacle? {
  claim (result is none) == friendship.accepts(scene)
  claim if friendship.plan.get(friendship.steps_taken) == scene { result is none }
  claim is_founded(result, friendship, scene)

  if friendship.accepts(scene) { return none }
  (now, recalled) = (friendship.steps_taken, friendship.recollections())
  broken = recalled.first_where(it => it.step() == now and not scene.shows(:you, it.deed))
  if broken is some(memory) { return :promise(memory.deed) }
  later = recalled.first_where(it => it.step() > now and scene.shows(:you, it.deed))
  if later is some(memory) and scene.crossing?.way == :down { return :too_soon(memory.night) }
  is_stranded = strands_a_keepsake(friendship.script.value, friendship.told() + [scene])
  if is_stranded { :keepsakes } else { :conflict }
}

// A reason that cites a memory cites one that she has spoken, and that bears on this scene.
pub spec fn is_founded(obstacle: Obstacle?, friendship: Friendship, scene: Scene) -> Bool {
  match obstacle {
    some(:promise(deed)) => any memory: Memory {
      friendship.she_has_recalled(memory)
        and memory.deed == deed
        and memory.step() == friendship.steps_taken
        and not scene.shows(:you, deed)
    }
    some(:too_soon(night)) => any memory: Memory {
      friendship.she_has_recalled(memory)
        and memory.night == night
        and memory.step() > friendship.steps_taken
        and scene.shows(:you, memory.deed)
    }
    else => true
  }
}
