// The friendship that's being played, and the place in it that's on show.
import json { Json }
import storage
import ./nights { Night, Person, night_of }
import ./offers { choose, first_meeting, is_at_rest, resume }
import ./scene { Scene }
import ./shelf { Save }

// A save that can't be resumed counts as unreadable, so the slot copies it before replacing it.
fn read_save(text: Str) -> Save? {
  found = try json.try_decode<Save>(text)
  if resume(found.scenes) is none { none } else { found }
}

// With no night, it's at the latest one.
data Bookmark { is_in_her_order: Bool = false, night: Night? = none }
Bookmark is Json

// Tabs share the friendship but each keeps its own place, so the two orders can be read side by
// side.
live save = storage.slot("friendship", Save {}, from_text: read_save)
live bookmark = storage.slot("bookmark", Bookmark {}, area: :session)

pub live friendship = match @save.found {
  some(found) => resume(found.scenes) else panic("only a save that resumes is read")
  none => first_meeting()
}

tested claim is_at_rest(@friendship)

pub live is_save_unreadable = @save.is_unreadable
pub live has_begun = @friendship.steps_taken > 1 or @bookmark.value.night == 1
pub live is_over = @friendship.next_step() is none
pub live latest_night = night_of(@friendship.steps_taken - 1)
pub live night: Night = min(@bookmark.value.night else @latest_night, @latest_night)
pub live reader: Person = if @is_over and @bookmark.value.is_in_her_order { :her } else { :you }

pub fn play(scene: Scene) {
  next = choose(@friendship, scene) else return

  // A confession brings on the next night, but the page stays on this one until it's been read.
  turn_to(:you, @night)

  // A tab that has missed another's saves drops the choice, and catches up with the newest game.
  shown = @save.value
  @save.change(newest => {
    if newest == shown { newest.scenes = next.told().map(told => told.name) }
  })
}

pub fn turn_to(person: Person, wanted: Night) {
  @bookmark.set(Bookmark { is_in_her_order: person == :her, night: wanted })
}

pub fn start_over() {
  @save.set(Save {})
  @bookmark.set(Bookmark {})
}
