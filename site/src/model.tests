// A plain model of which choices are open, which shares no search with the planner.
import ./nights { Night, step_at }
import ./scene { Keepsake, Memory, Scene }
import ./script

// The seven gifts of every story, as places in the script, found by trying every gift on every
// night.
pub fn all_gift_lists(so_far: [Int]) -> List<List<Int>> {
  crossings = so_far.filter_map(index => script.scenes[index].crossing)
  trips = Keepsake.all.map(thing => crossings.filter(it => it.keepsake == thing).map(it => it.way))
  if not trips.all(trip => trip is [] | [:up] | [:up, :down]) { return [] }
  night = Night.of(so_far.size + 1) else {
    return if trips.any(trip => trip.size == 1) { [] } else { [so_far] }
  }

  var found = List<List<Int>>()
  for index, scene in script.scenes {
    if scene.fits(step_at(night, :give)) { found.append(all_gift_lists(so_far + [index])) }
  }

  found
}

pub fn recollections(story: [Scene]) -> List<Memory> {
  var found = List<Memory>()
  for scene in story {
    for line in scene.lines {
      if line.speaker == :her and line.memory is some(memory) { found.push(memory) }
    }
  }

  found
}

pub fn can_be_finished(story: [Scene], gift_lists: [List<Int>]) -> Bool {
  can_keep_each_promise(story) and not gifts_that_suit(story, gift_lists).is_empty()
}

// Whether each step, taken by itself, has a scene that does all that she has remembered of it.
pub fn can_keep_each_promise(story: [Scene]) -> Bool {
  owed = recollections(story)
  owed.all(memory => {
    step = memory.step()
    candidates = if step < story.size { story[step..step + 1] } else { script.scenes[..] }
    candidates.any(scene => {
      scene.fits(step) and owed.all(it => it.step() != step or scene.shows(:you, it.deed))
    })
  })
}

// The lists that begin with the story's gifts, and have each gift that she has remembered.
pub fn gifts_that_suit(story: [Scene], gift_lists: [List<Int>]) -> List<List<Int>> {
  given = story.filter(scene => scene.beat == :give).map(scene => scene.name)
  owed = recollections(story).filter(memory => memory.deed.beat == :give)
  gift_lists.filter(gifts => {
    for at, name in given {
      if script.scenes[gifts[at]].name != name { return false }
    }

    owed.all(memory => script.scenes[gifts[memory.night - 1]].shows(:you, memory.deed))
  })
}

// The scene behind each prompt that should be on show, and whether it should be open.
pub fn menu(told: [Scene], gift_lists: [List<Int>]) -> List<(Text, Bool)> {
  var by_prompt = Map<Text, (Text, Bool)>()
  for scene in script.scenes {
    if told.size == 35 or not (scene.fits(told.size) and could_occur_to_you(told, scene)) {
      continue
    }

    if by_prompt.get(scene.prompt) is some((_, true)) { continue }
    by_prompt[scene.prompt] = (scene.name, can_be_finished(told + [scene], gift_lists))
  }

  by_prompt.values()
}

// You can mention only what she did, lend only what you've never lent, and take back only what's
// up.
fn could_occur_to_you(told: [Scene], scene: Scene) -> Bool {
  for line in scene.lines {
    memory = line.memory else continue
    if line.speaker == :you and not told[memory.step()].shows(:her, memory.deed) { return false }
  }

  crossing = scene.crossing else return true
  trips = told.count(earlier => earlier.crossing?.keepsake == crossing.keepsake)
  trips == if crossing.way == :up { 0 } else { 1 }
}
