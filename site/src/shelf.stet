// The friendships that a browser keeps, each under a number of its own.
import json { Json }
import unicode
import ./friendship { Friendship }
import ./nights { Night }
import ./offers { resume }
import ./player { Player, noon }

pub const capacity = 12

// A friendship's name is its `title`, and yours is `player`. One that has never been renamed has no
// `given_title`, and is called by its number.
pub data Save {
  scenes: List<Text> = [],
  given_title: Text? = none,
  branched_on: Night? = none,
  player: Player = noon,
}

pub Save is Json {
  is_saved = true
  given_title as "name"
}

// This is none if the save is unreadable.
pub fn Save.friendship(self) -> Friendship? {
  if @scenes.is_empty() { none } else { resume(@scenes) }
}

// Choices, answers and promises all come from the friendship, so your name can't change them.
pub proof fn a_name_changes_no_story(save: Save, player: Player) {
  claim Save { ..save, player }.friendship() == save.friendship()
}

pub fn Save.title(self, number: Int) -> Text { @given_title else "Friendship {number}" }

pub type Title = Text where 1 <= unicode.grapheme_count(it) <= 40

pub fn title_from(typed: Str) -> Title? { Title.of(unicode.trim(typed)) }

pub type Shelf { pub readonly saves: Map<Int, Save>, pub readonly last_number: Int }
  // A number that has ever been in use is never handed out again.
  claim every number, _ in @saves { number <= @last_number }
  claim every method { @last_number >= old @last_number }

pub fn Shelf.new(take saves: Map<Int, Save>, counted: Int) -> Shelf {
  claim result.saves == old saves and result.last_number >= counted

  last_number = max(counted, saves.keys().max() else 0)
  Shelf { saves, last_number }
}

pub fn Shelf.is_full(self) -> Bool { @saves.size >= capacity }

spec fn differs_only_at(was: Shelf, now: Shelf, number: Int) -> Bool {
  every other: Int {
    other == number or now.saves.get(other) == was.saves.get(other)
  }
}

// Returns the new friendship's number, or none if there's no room.
pub fn Shelf.add(edit self, take save: Save) -> Int? {
  claim (result is none) == (old @saves.size >= 12)
  claim match result {
    some(number) => number == old @last_number + 1
      and @saves.get(number) == old save
      and differs_only_at(old self, self, number)
    none => identical(self, old self)
  }

  if @is_full() { return none }
  @last_number += 1
  @saves[@last_number] = save
  @last_number
}

// Returns the number of the friendship that has this very story and player, adding one if there's
// none.
pub fn Shelf.find_or_add(edit self, scenes: [Text], player: Player) -> Int? {
  spec is_there = any _, save in old @saves { save.scenes == scenes and save.player == player }
  claim (result is none) == (not is_there and old @saves.size >= 12)
  claim if is_there or result is none { identical(self, old self) }
  claim if result is some(number) {
    @saves.get(number)?.scenes == scenes and @saves.get(number)?.player == player
  }

  claim every number, save in old @saves { @saves.get(number) == save }

  for number, save in @saves {
    if save.scenes == scenes and save.player == player { return number }
  }

  @add(Save { scenes, player })
}

// The next three are told the save as it was shown, since another tab may have changed it.
pub fn Shelf.play_on(edit self, number: Int, shown: Save, scenes: [Text]) -> Bool {
  spec was = old @saves.get(number)
  claim differs_only_at(old self, self, number)
  claim result == (was?.scenes == shown.scenes and scenes.starts_with(shown.scenes))
  claim if not result { identical(self, old self) }
  claim if result and was is some(save) { @saves.get(number) == Save { ..save, scenes } }

  edit save = @saves.get(number) else return false
  if save.scenes != shown.scenes or not scenes.starts_with(save.scenes) { return false }
  save.scenes = scenes
  true
}

pub fn Shelf.rename(edit self, number: Int, shown: Save, title: Title) -> Bool {
  spec was = old @saves.get(number)
  claim differs_only_at(old self, self, number)
  claim result == (was is some(save) and save.scenes.starts_with(shown.scenes))
  claim if not result { identical(self, old self) }
  claim if result and was is some(save) {
    @saves.get(number) == Save { ..save, given_title: title }
  }

  edit save = @saves.get(number) else return false
  if not save.scenes.starts_with(shown.scenes) { return false }
  save.given_title = title
  true
}

pub fn Shelf.forget(edit self, number: Int, shown: Save) -> Bool {
  claim differs_only_at(old self, self, number)
  claim result == (old @saves.get(number) == shown)
  claim if result { not @saves.has(number) } else { identical(self, old self) }

  if @saves.get(number) != shown { return false }
  _ = @saves.swap_remove(number)
  true
}
