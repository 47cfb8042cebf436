// Games played by the rules alone, with no page, for the other tests to use.
import random
import ./friendship { Friendship }
import ./offers { choose, first_meeting, offers_for }
import ./scene { Scene }

// Plays the named scenes, and whatever is offered last at the steps between them.
pub fn playing(names: [Str]) -> Friendship {
  var friendship = first_meeting()
  for name in names {
    loop {
      open = open_scenes(friendship)
      wanted = open.first_where(scene => scene.name == name)
      scene = wanted else open.last() else panic("{name} was never offered")
      friendship = choose(friendship, scene) else panic("an open offer was refused")
      if wanted is not none { break }
    }
  }

  friendship
}

pub fn played_at_random(seed: Int) -> Friendship {
  var rng = random.new(u64(seed)), friendship = first_meeting()
  while friendship.next_step() is not none {
    open = open_scenes(friendship)
    friendship =
      choose(friendship, open[rng.below(open.size)]) else panic("an open offer was refused")
  }

  friendship
}

pub fn open_scenes(friendship: Friendship) -> List<Scene> {
  offers_for(friendship).filter(offer => offer.obstacle is none).map(offer => offer.scene)
}

// The names that are saved once this many steps of a random game have been played.
pub fn names_after(steps: Int, seed: Int) -> List<Text> {
  played_at_random(seed).plan[..steps].map(scene => scene.name)
}
