import ./nights { Night, step_at }
import ./players { open_scenes, played_at_random, playing }
import ./scene { Keepsake }

fn open_after(names: [Str]) -> List<Text> { open_scenes(playing(names)).map(scene => scene.name) }

test "she passes over a memory that conflicts with an earlier one" {
  expect open_after(["1 ask again 1", "1 confess heights"])[0] == "2 ask old 1"

  // She has recalled a lie on the fifth night, so she can't recall the truth.
  expect open_after(["1 ask friends 1", "1 confess heights"])[0] == "2 ask old 2"
}

test "she passes over a memory that would leave too few nights for the keepsakes" {
  // The scarf and the tree have to go up, and they and the cup come down, in five nights.
  crowded = ["1 ask look 1", "cup up", "2 ask present 1", "2 give joke", "2 confess name"]
  expect open_after(crowded) == ["3 ask happy 1", "3 ask lose 2", "3 ask use 2"]
}

test "a promise bars the choices that would break it, and says which promise" {
  offers = offers_for(playing(["1 ask friends 1", "5 give shout"]))
  expect offers.map(offer => offer.obstacle) == [none, :promise(:lie), :promise(:lie)]
}

test "a keepsake that she remembers has to go up while there's still time" {
  offers = offers_for(playing(["1 ask look 1", "4 ask worst 1", "6 ask lonely 1"]))
  expect offers.filter(it => it.obstacle is none).map(it => it.scene.name) == ["tree up"]
  expect offers.count(it => it.obstacle == :keepsakes) == 4
}

test "you can mention only what happened" {
  expect open_after(["1 give handshake", "2 ask old 2", "3 give silence"]).has("3 confess hand")
  offers = offers_for(playing(["cup up", "2 ask old 2", "3 give silence"]))
  expect offers.map(it => it.scene.name) == ["3 confess coat", "3 confess blame", "3 confess lamp"]
}

test "a save is refused if it names an unknown scene, or breaks a rule" {
  expect resume(["1 arrival", "1 ask again 1", "cup up"])?.steps_taken == 3
  expect resume(["1 arrival", "nonsense"]) is none
  expect resume(["1 arrival", "1 ask again 1", "cup down"]) is none
}

test "random games all reach the end, and between them play every scene" {
  set_time_limit(120s)
  var played = Set<Text>()
  for seed in 0..300 {
    for scene in played_at_random(seed).told() { played.add(scene.name) }
  }

  expect script.scenes.map(it => it.name).filter(name => not played.has(name)) == []
}

// The seven gifts of every story, found by trying every gift on every night.
fn all_gift_lists(so_far: [Int]) -> List<List<Int>> {
  crossings = so_far.filter_map(index => script.scenes[index].crossing)
  trips = Keepsake.all.map(thing => crossings.filter(it => it.keepsake == thing).map(it => it.way))
  if not trips.all(trip => trip is [] | [:up] | [:up, :down]) { return [] }
  night = Night.of(so_far.size + 1) else {
    return if trips.any(trip => trip.size == 1) { [] } else { [so_far] }
  }

  var found = List<List<Int>>()
  for index, scene in script.scenes {
    if scene.fits(step_at(night, :give)) { found.append(all_gift_lists(so_far + [index])) }
  }

  found
}

// A plain model of whether a story can be finished, which shares no search with the planner.
fn can_be_finished(story: [Scene], gift_lists: [List<Int>]) -> Bool {
  owed = story.flat_map(it => it.lines).filter(it => it.speaker == :her).filter_map(it => it.memory)
  var allowed = List<List<Bool>>()
  for step in 0..35 {
    allowed.push(script.scenes.map(scene => {
      scene.fits(step)
        and (step >= story.size or story[step].name == scene.name)
        and owed.all(memory => memory.step() != step or scene.shows(:you, memory.deed))
    }))
  }

  allowed.all(row => row.has(true))
    and gift_lists.any(gifts => [0, 1, 2, 3, 4, 5, 6].all(at => allowed[at * 5 + 2][gifts[at]]))
}

test "a choice is refused only if there's no way to finish the story" {
  set_time_limit(120s)
  gift_lists = all_gift_lists([])
  for seed in 1000..1030 {
    story = played_at_random(seed).plan
    for step in 0..35 {
      friendship = Friendship.after(script.scenes, story[..step]) else panic("it was played")
      for scene in script.scenes.filter(it => it.fits(step) and suits_the_past(story[..step], it)) {
        is_accepted = friendship.then(script.scenes, scene) is not none
        expect is_accepted == can_be_finished(story[..step] + [scene], gift_lists)
      }
    }
  }
}
