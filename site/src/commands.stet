// What the player can do. A command moves the tab by `place.mark`, and changes what lasts by
// `syncing.change`, which sees to the saving.
import ./game
import ./nights { Night, Person, Step, night_of }
import ./offers { choose }
import ./place { Bookmark }
import ./player { Player }
import ./scene { Scene }
import ./shelf { Save, Title }
import ./syncing

pub data ShelfIsFull {}

pub fn climb(player: Player) {
  syncing.change(lasting => lasting.last_player.replace(player, Clock.now().ms()))
  place.mark(Bookmark { source: :fresh, night: 1, player })
}

pub fn play(scene: Scene) {
  next = choose(game.friendship, scene) else return
  (scenes, shown) = (next.told().map(told => told.name), copy game.save)

  // A confession brings on the next night, but the page stays on this one until it's been read.
  turn_to(:you, game.night)
  syncing.change(lasting => {
    if not game.has_story { return }
    if game.number is some(number) and game.gone_back_to is none {
      // A tab that has missed another's saves drops the choice, now that it has caught up.
      if not lasting.shelf.play_on(number, shown else return, scenes) { return }
    } else {
      branched_on = game.gone_back_to.map(step => night_of(step))
      added = lasting.shelf.add(Save { scenes, branched_on, player: game.player })
        else fail ShelfIsFull {}
      place.mark(Bookmark { ..place.bookmark, source: :shelved(added), gone_back_to: none })
    }

    if game.number is some(number) { lasting.last_played.replace(number, Clock.now().ms()) }
  })
}

pub fn shelve_link() {
  syncing.change(lasting => {
    scenes = game.friendship.told().map(told => told.name)
    number = lasting.shelf.find_or_add(scenes, game.player) else fail ShelfIsFull {}
    place.mark(Bookmark { ..place.bookmark, source: :shelved(number) })
  })
}

pub fn turn_to(person: Person, night: Night) {
  place.mark(Bookmark { ..place.bookmark, is_in_her_order: person == :her, night })
}

pub fn go_back_to(step: Step) {
  place.mark(Bookmark { source: place.source, night: night_of(step), gone_back_to: step })
}

pub fn stop_going_back() {
  night = game.gone_back_to.map(step => night_of(step))
  place.mark(Bookmark { source: place.source, night })
}

// These two change nothing that lasts. They sync just to see what other tabs have done.
pub fn begin_another() {
  syncing.sync()
  if game.shelf.is_full() { fail ShelfIsFull {} }
  place.mark(Bookmark { source: :fresh })
}

pub fn show_shelf(is_shown: Bool) {
  syncing.sync()
  place.mark(Bookmark { ..place.bookmark, is_at_shelf: is_shown })
}

pub fn open(number: Int) {
  is_open = game.number == number and game.gone_back_to is none
  if not is_open { place.mark(Bookmark { source: :shelved(number) }) }
  show_shelf(false)
}

// These two return false if the friendship is no longer the one that was shown.
pub fn rename(number: Int, shown: Save, title: Title) -> Bool {
  syncing.change(lasting => lasting.shelf.rename(number, shown, title))
}

pub fn forget(number: Int, shown: Save) -> Bool { await syncing.forget(number, shown) }
