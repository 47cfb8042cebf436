// The shelf, the friendship that this tab has open, and the place in it that's on show.
import storage
import ./backup
import ./branching { back_at }
import ./friendship { Friendship }
import ./link { read_link }
import ./merging { merge }
import ./nights { Night, Person, Step, night_of }
import ./offers { choose, first_meeting, is_at_rest }
import ./place { Bookmark, Source, mark }
import ./player { Player }
import ./saves
import ./scene { Scene }
import ./shelf { Name, Save }

// What the browser held when this tab last looked, and the same with this tab's unsaved changes.
var stored = saves.read()
var kept = copy @stored

pub live shelf = @kept.shelf
pub live last_player: Player = @kept.last_player.value

live others_friendships = storage.watch(backup.friendship_prefix, on.outside_change: sync())
live others_lasts = storage.watch(backup.last_prefix, on.outside_change: sync())

// Takes in other tabs' saves, and saves this one's changes. It comes before each change as well as
// after, since a tab may not have heard of the others.
fn sync() {
  found = saves.read()
  merged = merge(@stored.shelf, @shelf, found.shelf)
  @kept.shelf = merged.shelf
  if merged.moved.get(@kept.last_played.value) is some(moved_to) {
    @kept.last_played.replace(moved_to, @kept.last_played.at)
  }

  @kept.last_played.catch_up(@stored.last_played, found.last_played)
  @kept.last_player.catch_up(@stored.last_player, found.last_player)
  @stored = saves.write_changes(found, @kept)
  place.follow_friendship(merged.moved)
}

// What a kill took comes back as if another tab had saved it, under this tab's own changes.
task recover_from_kill {
  at_first = copy @stored
  loop {
    // A tab that can't read the backup saves all the same, and restoring it undoes those saves.
    may_have_saved = copy backup.is_unreadable
    if await backup.restore() and may_have_saved { @stored = copy at_first }
    sync()
    if backup.is_restored { return }
    await sleep(1s)
  }
}

// The backup is always a moment behind, which needs no warning unless it lasts.
var is_overdue = false

task notice_delay {
  run while backup.is_due or not @is_stored

  on_exit(() => @is_overdue = false)
  await sleep(1s)
  @is_overdue = true
  await until false
}

// A browser doesn't say when there's room again. Hidden tabs wait until they're shown, since their
// timers are all woken together, and they could save over each other.
task save_what_waits {
  run while not @is_stored

  loop {
    await sleep(1s)
    if not Window.is_visible() { continue }
    sync()
    place.write_again()
  }
}

// A new tab opens the friendship that was last played, which a kill may have taken.
task open_last_played {
  place.open_if_new(last_played_source())
  await until not backup.is_reading
  if backup.has_news { place.open_if_new(last_played_source()) }
  place.stop_being_new()
}

fn last_played_source() -> Source {
  if @shelf.saves.is_empty() { :fresh } else { :shelved(@kept.last_played.value) }
}

live number: Int? = match place.source {
  :shelved(number) => number
  :fresh | :sent(_) => none
}

live save: Save? = if @number is some(number) { @shelf.saves.get(number) } else { none }
live sent = if place.source is :sent(link) { read_link(link) } else { none }

pub live title: Text? = if @number is some(number) { @save?.title(number) } else { none }
pub live gone_back_to = place.bookmark.gone_back_to

// These are none if the friendship has been forgotten, or can't be read.
live whole = match place.source {
  :fresh => some(first_meeting())
  :shelved(_) => @save?.friendship()
  :sent(_) => @sent?.friendship
}

live opened: Friendship? = match (@whole, @gone_back_to) {
  (some(whole), some(step)) => back_at(whole, step)
  else => @whole
}

pub live friendship = @opened else first_meeting()
pub live player: Player = @save?.player else @sent?.player else place.bookmark.player

tested claim is_at_rest(@friendship)

live is_stored = @kept == @stored and not place.is_unwritten

pub live has_story = @opened is not none
pub live is_sent = place.source is :sent(_)
pub live is_missing = @number is not none and @save is none
pub live is_at_shelf = place.bookmark.is_at_shelf or not (@has_story or @is_sent)
pub live is_saved = @is_stored and not @is_overdue
pub live can_go_back = @number is not none and @reader == :you
pub live has_begun = @has_story and (place.source != :fresh or place.bookmark.night == 1)
pub live is_over = @friendship.next_step() is none
pub live latest_night = night_of(@friendship.steps_taken - 1)
pub live night: Night = min(place.bookmark.night else @latest_night, @latest_night)
pub live reader: Person = if @is_over and place.bookmark.is_in_her_order { :her } else { :you }

pub data ShelfIsFull {}

pub fn climb(name: Player) {
  sync()
  @kept.last_player.replace(name, Clock.now().ms())
  sync()
  mark(Bookmark { source: :fresh, night: 1, player: name })
}

pub fn play(scene: Scene) {
  next = choose(@friendship, scene) else return
  (scenes, shown) = (next.told().map(told => told.name), copy @save)

  // A confession brings on the next night, but the page stays on this one until it's been read.
  turn_to(:you, @night)
  sync()
  if not @has_story { return }
  if @number is some(number) and @gone_back_to is none {
    // A tab that has missed another's saves drops the choice, now that it has caught up.
    if not @kept.shelf.play_on(number, shown else return, scenes) { return }
  } else {
    shelve(Save { scenes, branched_on: @gone_back_to.map(step => night_of(step)), player: @player })
  }

  if @number is some(number) { @kept.last_played.replace(number, Clock.now().ms()) }
  sync()
}

fn shelve(new_save: Save) {
  added = @kept.shelf.add(new_save) else fail ShelfIsFull {}
  mark(Bookmark { ..place.bookmark, source: :shelved(added), gone_back_to: none })
}

pub fn keep() {
  sync()
  shelved = @kept.shelf.keep(@friendship.told().map(told => told.name), @player)
    else fail ShelfIsFull {}
  mark(Bookmark { ..place.bookmark, source: :shelved(shelved) })
  sync()
}

pub fn turn_to(person: Person, wanted: Night) {
  mark(Bookmark { ..place.bookmark, is_in_her_order: person == :her, night: wanted })
}

pub fn go_back_to(step: Step) {
  mark(Bookmark { source: place.source, night: night_of(step), gone_back_to: step })
}

pub fn stop_going_back() {
  mark(Bookmark { source: place.source, night: @gone_back_to.map(step => night_of(step)) })
}

pub fn begin_another() {
  sync()
  if @shelf.is_full() { fail ShelfIsFull {} }
  mark(Bookmark { source: :fresh })
}

pub fn show_shelf(is_shown: Bool) {
  sync()
  mark(Bookmark { ..place.bookmark, is_at_shelf: is_shown })
}

pub fn open(wanted: Int) {
  is_open = @number == wanted and @gone_back_to is none
  if not is_open { mark(Bookmark { source: :shelved(wanted) }) }
  show_shelf(false)
}

// These two return false if the friendship is no longer the one that was shown.
pub fn rename(wanted: Int, shown: Save, name: Name) -> Bool {
  sync()
  is_done = @kept.shelf.rename(wanted, shown, name)
  sync()
  is_done
}

pub fn forget(wanted: Int, shown: Save) -> Bool {
  // The backup may have choices that weren't shown.
  await until not backup.is_reading
  sync()
  if not @kept.shelf.forget(wanted, shown) { return false }
  saves.erase(wanted)
  sync()
  true
}
