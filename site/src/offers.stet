// What you're offered at each step, and how a choice moves the friendship on.
import ./friendship { Friendship }
import ./nights { Step, beat_of, step_count }
import ./obstacles { Obstacle, is_founded, obstacle_to }
import ./planner { a_coherent_story_suits_its_past, suits_the_past }
import ./scene { Memory, Scene }
import ./script

pub data Offer { scene: Scene, obstacle: Obstacle? }

// The page has a way on only from a choice, so a friendship mustn't come to rest anywhere else.
pub fn is_at_rest(friendship: Friendship) -> Bool {
  friendship.steps_taken == step_count or is_chosen(friendship.steps_taken)
}

pub fn is_chosen(step: Step) -> Bool { beat_of(step) is :ask | :give | :confess }

// `next` has played these scenes, and since then only greetings.
spec fn rests_after(next: Friendship, told: [Scene]) -> Bool {
  is_at_rest(next)
    and next.told().starts_with(told)
    and every step in told.size..next.steps_taken { not is_chosen(step) }
}

pub fn first_meeting() -> Friendship {
  claim result.steps_taken == 1

  resume([]) else panic("the script has no coherent story")
}

// Picks a friendship up again from the names of the scenes that were played.
pub fn resume(names: [Text]) -> Friendship? {
  claim if result is some(friendship) {
    rests_after(friendship, friendship.plan[..names.size])
      and every at in 0..names.size { friendship.plan[at].name == names[at] }
  }

  claim terminates
  claim never panics except ["deep recursion"]

  var told = List<Scene>()
  for name in names { told.push(try script.scene_named(name)) }
  through_greetings(try Friendship.after(Frozen.of(script.scenes), told))
}

pub fn choose(friendship: Friendship, scene: Scene) -> Friendship? {
  claim (result is not none) == friendship.accepts(scene)
  claim terminates
  claim never panics except ["deep recursion"]
  claim if result is some(next) { rests_after(next, friendship.told() + [scene]) }

  through_greetings(try friendship.then(scene))
}

// Arrivals and partings aren't chosen, so they play by themselves.
fn through_greetings(take friendship: Friendship) -> Friendship {
  claim rests_after(result, old friendship.told())
  claim never panics
  claim terminates

  while friendship.next_step() is some(step) and beat_of(step) is :arrive | :part {
    friendship.go_on_as_planned()
  }

  friendship
}

// There's one offer for each prompt. Where a question has several answers, it has the first that
// conflicts with nothing.
pub fn offers_for(friendship: Friendship) -> List<Offer> {
  // You're never left with nothing to choose.
  claim if friendship.next_step() is not none {
    any offer in result { offer.obstacle is none }
  }

  // A panic here would blank the choices, which the claim above doesn't rule out.
  claim terminates
  claim never panics except ["deep recursion"]

  // An offer is open just when its scene is accepted, and nothing that's accepted is hidden.
  claim every offer in result { (offer.obstacle is none) == friendship.accepts(offer.scene) }
  claim every scene in friendship.script.value {
    if friendship.accepts(scene) {
      any offer in result {
        offer.scene.prompt == scene.prompt and offer.obstacle is none
      }
    }
  }

  // No open offer breaks a promise, and none is barred by a promise that was never made.
  claim every offer in result {
    every memory: Memory {
      if offer.obstacle is none
          and friendship.she_has_recalled(memory)
          and memory.step() == friendship.steps_taken {
        offer.scene.shows(:you, memory.deed)
      }
    }
  }

  claim every offer in result { is_founded(offer.obstacle, friendship, offer.scene) }

  step = friendship.next_step() else return []
  var by_prompt = Map<Text, Offer>()
  for at, scene in friendship.script.value {
    invariant every prompt, offer in by_prompt {
      offer.scene.prompt == prompt and (offer.obstacle is none) == friendship.accepts(offer.scene)
    }

    invariant every _, offer in by_prompt { is_founded(offer.obstacle, friendship, offer.scene) }
    invariant every seen in friendship.script.value[..at] {
      if friendship.accepts(seen) { is_open(by_prompt.get(seen.prompt)) }
    }

    invariant if friendship.script.value[..at].has(friendship.plan[step]) {
      is_open(by_prompt.get(friendship.plan[step].prompt))
    }

    // The filter below hides neither the planned scene nor any other that would be accepted.
    proof a_coherent_story_suits_its_past(friendship.plan, step)
    proof what_is_accepted_suits_the_past(friendship, scene)

    if not (scene.fits(step) and suits_the_past(friendship.told(), scene)) { continue }
    if is_open(by_prompt.get(scene.prompt)) { continue }
    by_prompt[scene.prompt] = Offer { scene, obstacle: obstacle_to(friendship, scene) }
  }

  by_prompt.values()
}

fn is_open(found: read Offer?) -> Bool { found is some(offer) and offer.obstacle is none }

proof fn what_is_accepted_suits_the_past(friendship: Friendship, scene: Scene) {
  claim if friendship.accepts(scene) {
    scene.fits(friendship.steps_taken) and suits_the_past(friendship.told(), scene)
  }

  if friendship.then(scene) is some(next) {
    a_coherent_story_suits_its_past(next.plan, friendship.steps_taken)
  }
}
