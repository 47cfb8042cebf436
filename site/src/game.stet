// The shelf, the friendship that this tab has open, and the place in it that's on show.
import ./branching { back_at }
import ./friendship { Friendship }
import ./link { read_link }
import ./nights { Night, Person, Step, night_of }
import ./offers { choose, first_meeting, is_at_rest }
import ./place { Bookmark, mark }
import ./player { Player }
import ./scene { Scene }
import ./shelf { Name, Save }
import ./syncing

pub live shelf = syncing.shelf
pub live last_player = syncing.last_player
pub live needs_warning = syncing.needs_warning

live number: Int? = match place.source {
  :shelved(number) => number
  :fresh | :sent(_) => none
}

live save: Save? = if @number is some(number) { @shelf.saves.get(number) } else { none }
live sent = if place.source is :sent(link) { read_link(link) } else { none }

pub live title: Text? = if @number is some(number) { @save?.title(number) } else { none }
pub live gone_back_to = place.bookmark.gone_back_to

// These are none if the friendship has been forgotten, or can't be read.
live whole = match place.source {
  :fresh => some(first_meeting())
  :shelved(_) => @save?.friendship()
  :sent(_) => @sent?.friendship
}

live opened: Friendship? = match (@whole, @gone_back_to) {
  (some(whole), some(step)) => back_at(whole, step)
  else => @whole
}

pub live friendship = @opened else first_meeting()
pub live player: Player = @save?.player else @sent?.player else place.bookmark.player

tested claim is_at_rest(@friendship)

pub live has_story = @opened is not none
pub live is_sent = place.source is :sent(_)
pub live is_missing = @number is not none and @save is none
pub live is_at_shelf = place.bookmark.is_at_shelf or not (@has_story or @is_sent)
pub live can_go_back = @number is not none and @reader == :you
pub live has_begun = @has_story and (place.source != :fresh or place.bookmark.night == 1)
pub live is_over = @friendship.next_step() is none
pub live latest_night = night_of(@friendship.steps_taken - 1)
pub live night: Night = min(place.bookmark.night else @latest_night, @latest_night)
pub live reader: Person = if @is_over and place.bookmark.is_in_her_order { :her } else { :you }

pub data ShelfIsFull {}

pub fn climb(player: Player) {
  syncing.change(lasting => lasting.last_player.replace(player, Clock.now().ms()))
  mark(Bookmark { source: :fresh, night: 1, player })
}

pub fn play(scene: Scene) {
  next = choose(@friendship, scene) else return
  (scenes, shown) = (next.told().map(told => told.name), copy @save)

  // A confession brings on the next night, but the page stays on this one until it's been read.
  turn_to(:you, @night)
  syncing.change(lasting => {
    if not @has_story { return }
    if @number is some(number) and @gone_back_to is none {
      // A tab that has missed another's saves drops the choice, now that it has caught up.
      if not lasting.shelf.play_on(number, shown else return, scenes) { return }
    } else {
      branched_on = @gone_back_to.map(step => night_of(step))
      added = lasting.shelf.add(Save { scenes, branched_on, player: @player })
        else fail ShelfIsFull {}
      mark(Bookmark { ..place.bookmark, source: :shelved(added), gone_back_to: none })
    }

    if @number is some(number) { lasting.last_played.replace(number, Clock.now().ms()) }
  })
}

pub fn keep() {
  syncing.change(lasting => {
    shelved = lasting.shelf.keep(@friendship.told().map(told => told.name), @player)
      else fail ShelfIsFull {}
    mark(Bookmark { ..place.bookmark, source: :shelved(shelved) })
  })
}

pub fn turn_to(person: Person, wanted: Night) {
  mark(Bookmark { ..place.bookmark, is_in_her_order: person == :her, night: wanted })
}

pub fn go_back_to(step: Step) {
  mark(Bookmark { source: place.source, night: night_of(step), gone_back_to: step })
}

pub fn stop_going_back() {
  mark(Bookmark { source: place.source, night: @gone_back_to.map(step => night_of(step)) })
}

pub fn begin_another() {
  syncing.sync()
  if @shelf.is_full() { fail ShelfIsFull {} }
  mark(Bookmark { source: :fresh })
}

pub fn show_shelf(is_shown: Bool) {
  syncing.sync()
  mark(Bookmark { ..place.bookmark, is_at_shelf: is_shown })
}

pub fn open(wanted: Int) {
  is_open = @number == wanted and @gone_back_to is none
  if not is_open { mark(Bookmark { source: :shelved(wanted) }) }
  show_shelf(false)
}

// These two return false if the friendship is no longer the one that was shown.
pub fn rename(wanted: Int, shown: Save, name: Name) -> Bool {
  syncing.change(lasting => lasting.shelf.rename(wanted, shown, name))
}

pub fn forget(wanted: Int, shown: Save) -> Bool { await syncing.forget(wanted, shown) }
