// Going back to a choice, and what has been tried there.
import ./friendship { Friendship }
import ./nights { Step }
import ./offers { is_chosen, offers_for }
import ./shelf { Shelf }

// The friendship as it was when this choice was on offer, or none if no such choice has been made.
pub fn back_at(friendship: Friendship, step: Step) -> Friendship? {
  claim (result is not none) == (step < friendship.steps_taken and is_chosen(step))
  claim if result is some(then) { then.told() == friendship.told()[..step] }

  if step < friendship.steps_taken and is_chosen(step) { friendship.before(step) } else { none }
}

// Whether a choice was open at this step besides the one that was made.
pub fn had_another_choice(friendship: Friendship, step: Step) -> Bool {
  require step < friendship.steps_taken
  claim result == any offer in offers_for(friendship.before(step)) {
    offer.obstacle is none and offer.scene.prompt != friendship.told()[step].prompt
  }

  // This stops at the first, where listing the offers would plan a story for each.
  (then, made) = (friendship.before(step), friendship.told()[step])
  friendship.script.value.any(it => it.prompt != made.prompt and it.fits(step) and then.accepts(it))
}

// The choices that the shelf's friendships have made at this step, whatever she answered.
pub fn tried_at(shelf: Shelf, step: Step) -> List<Text> {
  claim every prompt: Text {
    result.has(prompt) == any _, save in shelf.saves {
      save.scenes.size > step and save.friendship() is some(it) and it.told()[step].prompt == prompt
    }
  }

  var prompts = List<Text>()
  for _, save in shelf.saves {
    if save.scenes.size > step and save.friendship() is some(friendship) {
      prompts.push(friendship.told()[step].prompt)
    }
  }

  prompts
}
