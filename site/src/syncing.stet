// Keeps this tab's copy of what lasts in step with the browser. From the press to the disk:
//
// 1. A command calls `change`, which makes the change in this tab's copy.
// 2. `sync` lays that over whatever other tabs have saved (merging.stet), and writes it to
//    localStorage (saves.stet). If there's no room, `write_what_waits` keeps trying.
// 3. A moment later it's copied to a file (backup.stet), since a kill can undo step 2.
//
// The way back is `recover_from_kill`, which runs each time that the page opens.
import storage
import ./backup { Snapshot }
import ./merging { merge }
import ./place { Source }
import ./player { Player }
import ./saves { Lasting }
import ./shelf { Save }

// What the browser held when this tab last looked, and the same with this tab's unsaved changes.
var last_seen = saves.decode(backup.restored_texts())
var mine = copy @last_seen

pub live shelf = @mine.shelf
pub live last_player: Player = @mine.last_player.value

// This is the only way for a command to change what lasts. It catches up first, since the tab may
// not have heard of the others, so `make_change` may find that what's on show has changed.
pub fn change<R: Owned, E>(make_change: fn(edit Lasting) -> R fails E) -> R fails E {
  sync()

  // It's given a copy so that it can still read what's on show, which comes from `mine`.
  var changed = copy @mine
  outcome = make_change(edit changed)
  if changed != @mine {
    @mine = changed
    sync()
  }

  outcome
}

// Forgetting is the one change that removes a save, which `sync` never does.
pub fn forget(number: Int, shown: Save) -> Bool {
  // The backup may have choices that weren't shown.
  await backup.wait_for_first_try()
  change(lasting => {
    if not lasting.shelf.forget(number, shown) { return false }
    saves.erase(number)
    backup.note_erased(number)
    true
  })
}

// Takes in other tabs' saves, and saves this one's changes.
pub fn sync() {
  theirs = saves.decode(backup.restored_texts())
  merged = merge(@last_seen.shelf, @mine.shelf, theirs.shelf)
  @mine.shelf = merged.shelf
  if merged.moved.get(@mine.last_played.value) is some(moved_to) {
    @mine.last_played.replace(moved_to, @mine.last_played.at)
  }

  @mine.last_played.catch_up(@last_seen.last_played, theirs.last_played)
  @mine.last_player.catch_up(@last_seen.last_player, theirs.last_player)
  @last_seen = if backup.may_write_over_saves() {
    theirs
  } else {
    saves.write_changes(theirs, @mine)
  }

  if @last_seen != theirs { backup.note_change() }
  place.follow_friendship(merged.moved)
}

// Nothing reads these two, but each is a listener that lasts as long as it's declared. Without
// them, this tab wouldn't hear of another's saves until its own next press.
live friendship_listener = storage.watch(saves.friendship_prefix, on.outside_change: sync())
live last_listener = storage.watch(saves.last_prefix, on.outside_change: sync())

live has_unwritten_changes = @mine != @last_seen or place.is_unwritten

// A browser doesn't say when there's room again. Hidden tabs wait until they're shown, since their
// timers are all woken together, and they could save over each other.
task write_what_waits {
  run while @has_unwritten_changes

  loop {
    await sleep(1s)
    if not Window.is_visible() { continue }
    sync()
    place.write_again()
  }
}

// The backup is always a moment behind, which needs no warning unless it lasts.
var is_overdue = false

task notice_delay {
  run while backup.is_due or @has_unwritten_changes

  on_exit(() => @is_overdue = false)
  await sleep(1s)
  @is_overdue = true
  await until false
}

pub live needs_warning = @has_unwritten_changes or @is_overdue

// This is true once the backup has turned out to have more than the page opened with.
var has_recovered = false

// What a kill took comes back as if another tab had saved it, under this tab's own changes.
task recover_from_kill {
  as_opened = copy @last_seen
  var copied = await backup.read() else await save_without_backup(as_opened)
  loop {
    @has_recovered = backup.is_news(copied)
    is_restored = backup.restore(copied)
    sync()
    if is_restored { return }
    copied = await read_backup_again()
  }
}

// A tab that's refused the backup saves all the same. This returns the backup once it can be read.
fn save_without_backup(as_opened: Lasting) -> Snapshot {
  sync()
  copied = await read_backup_again()

  // Restoring is about to write over those saves. So they're counted as unsaved again, by going
  // back to what the page opened with, and the next sync lays them over what has been restored.
  if backup.is_ahead(copied) { @last_seen = as_opened }
  copied
}

fn read_backup_again() -> Snapshot {
  loop {
    await sleep(1s)
    if await backup.read() is some(copied) { return copied }
    sync()
  }
}

// The name that you last climbed with, once it has come back. This waits for good if no kill took
// anything.
pub fn recovered_player() -> Player {
  await until @has_recovered
  @last_player
}

// A new tab opens the friendship that was last played, which a kill may have taken.
task open_last_played {
  place.open_if_new(last_played_source())
  await backup.wait_for_first_try()
  if @has_recovered { place.open_if_new(last_played_source()) }
  place.stop_being_new()
}

fn last_played_source() -> Source {
  if @shelf.saves.is_empty() { :fresh } else { :shelved(@mine.last_played.value) }
}
