import ./model
import ./sample_games { open_scenes, played_at_random, playing }

fn open_after(names: [Str]) -> List<Text> { open_scenes(playing(names)).map(scene => scene.name) }

test "she passes over a memory that conflicts with an earlier one" {
  expect open_after(["1 ask again 1", "1 confess heights"])[0] == "2 ask old 1"

  // She has recalled a lie on the fifth night, so she can't recall the truth.
  expect open_after(["1 ask friends 1", "1 confess heights"])[0] == "2 ask old 2"
}

test "she passes over a memory that would leave too few nights for the keepsakes" {
  // The scarf and the tree have to go up, and they and the cup come down, in five nights.
  crowded = ["1 ask look 1", "cup up", "2 ask present 1", "2 give joke", "2 confess name"]
  expect open_after(crowded) == ["3 ask happy 1", "3 ask lose 2", "3 ask use 2"]
}

test "a promise bars the choices that would break it, and says which promise" {
  offers = offers_for(playing(["1 ask friends 1", "5 give shout"]))
  expect offers.map(offer => offer.obstacle) == [none, :promise(:lie), :promise(:lie)]
}

test "a keepsake that she remembers has to go up while there's still time" {
  offers = offers_for(playing(["1 ask look 1", "4 ask worst 1", "6 ask lonely 1"]))
  expect offers.filter(it => it.obstacle is none).map(it => it.scene.name) == ["tree up"]
  expect offers.count(it => it.obstacle == :keepsakes) == 4
}

test "you can mention only what happened" {
  expect open_after(["1 give handshake", "2 ask old 2", "3 give silence"]).has("3 confess hand")
  offers = offers_for(playing(["cup up", "2 ask old 2", "3 give silence"]))
  expect offers.map(it => it.scene.name) == ["3 confess coat", "3 confess blame", "3 confess lamp"]
}

test "a save is refused if it names an unknown scene, or breaks a rule" {
  expect resume(["1 arrival", "1 ask again 1", "cup up"])?.steps_taken == 3
  expect resume(["1 arrival", "nonsense"]) is none
  expect resume(["1 arrival", "1 ask again 1", "cup down"]) is none
}

test "a save that's made after any choice picks up at the same place" {
  story = played_at_random(each(0..10)).plan
  var friendship = first_meeting()
  while friendship.next_step() is some(step) {
    friendship = choose(friendship, story[step]) else panic("it was played")
    resumed = resume(friendship.told().map(scene => scene.name)) else panic("a save was refused")
    expect resumed.told() == friendship.told() and offers_for(resumed) == offers_for(friendship)
  }
}

test "random games all reach the end, and between them play every scene" {
  set_time_limit(120s)
  var played = Set<Text>()
  for seed in 0..300 {
    for scene in played_at_random(seed).told() { played.add(scene.name) }
  }

  expect script.scenes.map(it => it.name).filter(name => not played.has(name)) == []
}

test "a choice is refused only if there's no way to finish the story" {
  set_time_limit(120s)
  gift_lists = model.all_gift_lists([])
  for seed in 1000..1030 {
    story = played_at_random(seed).plan
    for step in 0..35 {
      friendship =
        Friendship.after(Frozen.of(script.scenes), story[..step]) else panic("it was played")
      for scene in script.scenes.filter(it => it.fits(step) and suits_the_past(story[..step], it)) {
        is_accepted = friendship.then(scene) is not none
        expect is_accepted == model.can_be_finished(story[..step] + [scene], gift_lists)
      }
    }
  }
}

// What can come next depends on how far a game has got, what you still owe and in what order she
// said it, which keepsakes have crossed, and what you could yet mention. The billions of games pass
// through few enough such situations to try them all.
fn situation_of(told: [Scene]) -> List<Text> {
  owed = model.recollections(told).filter(memory => memory.step() >= told.size)
  crossed = told.filter(scene => scene.crossing is not none).map(scene => scene.name).sorted()
  mentionable = mentions.filter(((said_at, memory)) => {
    memory.step() < told.size <= said_at and told[memory.step()].shows(:her, memory.deed)
  })

  ["{told.size}"]
    + crossed
    + (owed + mentionable.map(it => it.1)).map(memory => "{memory.night} {memory.deed.name}")
}

// Each memory of yours, with the step at which you can speak of it.
const mentions: List<(Int, Memory)> = List
  .filled_by(step_count, step => {
    lines = script.scenes.filter(scene => scene.fits(step)).flat_map(scene => scene.lines)
    lines.filter(line => line.speaker == :you).filter_map(line => line.memory).map(it => (step, it))
  })
  .flatten()

// Checks the offers here, and in each situation that they lead to and that hasn't been seen.
fn explore(friendship: Friendship, gift_lists: [List<Int>], edit seen: Set<List<Text>>) {
  told = friendship.told()
  still_possible = model.gifts_that_suit(told, gift_lists)
  offers = offers_for(friendship)
  expect offers.map(it => (it.scene.name, it.obstacle is none)) == model.menu(told, still_possible)
  for offer in offers {
    if offer.obstacle is some(obstacle) {
      expect is_the_true_reason(obstacle, told, offer.scene, still_possible)
    } else if seen.add(situation_of(told + [offer.scene])) {
      next = choose(friendship, offer.scene) else panic("an open offer was refused")
      explore(next, still_possible, edit seen)
    }
  }
}

fn is_the_true_reason(
  obstacle: Obstacle,
  told: [Scene],
  scene: Scene,
  gift_lists: [List<Int>],
) -> Bool {
  owed = model.recollections(told)
  broken = owed.filter(memory => memory.step() == told.size and not scene.shows(:you, memory.deed))
  match obstacle {
    :promise(deed) => broken.any(memory => memory.deed == deed)

    // However the story went on, this very gift would be given on that night.
    :too_soon(night) => broken.is_empty()
      and owed.any(memory => memory.night == night and scene.shows(:you, memory.deed))
      and gift_lists.all(gifts => script.scenes[gifts[night - 1]] == scene)

    // Each night's promises could be kept, if it weren't for the round trips.
    :keepsakes => model.can_keep_each_promise(told + [scene])
      and model.gifts_that_suit(told + [scene], gift_lists).is_empty()

    :conflict => broken.is_empty() and not model.can_keep_each_promise(told + [scene])
  }
}

test "in every situation, the model's choices are open, and the rest are barred for a true reason" {
  set_time_limit(300s)
  var seen = Set<List<Text>>()
  explore(first_meeting(), model.all_gift_lists([]), edit seen)

  // There are about 45,000 today. Far fewer would mean that the search had stopped short.
  expect seen.size > 40_000
}

test "a question whose only answer would contradict her isn't blamed on the keepsakes" {
  // She has recalled the truth and some comfort on the fifth night. No confession has both of
  // those and also tells her how it ends.
  friendship = resume([
    "1 arrival", "1 ask again 1", "1 give handshake", "1 confess heights", "1 parting",
    "2 arrival", "2 ask old 1", "2 give joke", "2 confess name", "2 parting",
    "3 arrival", "3 ask use 2", "3 give silence", "3 confess coat",
  ]) else panic("it's a coherent start")
  expect offers_for(friendship).map(offer => offer.obstacle) == [:conflict, none, none]
}
