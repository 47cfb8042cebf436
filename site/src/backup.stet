// The copy of the saves that outlasts a kill. Every tab can read and write localStorage at once,
// but a browser that's killed can lose a minute of it. So after each change its texts are all
// copied to a file in IndexedDB, which goes straight to the disk, and they're put back as the page
// opens.
import json { Json }
import ./saves

const file_key = "backup"

// Each copy has the next edition, which is noted beside the texts. So a kill that takes any of the
// copied texts takes that too, and leaves them with an earlier edition than the file's.
data Snapshot { edition: Int = 0, texts: Map<Text, Text> = Map() }

Snapshot is Json { is_saved = true }

// It's `restoring` for as long as there's no room to put the texts back.
type Stage = reading | unreadable | restoring(Snapshot) | restored

var stage = Stage.reading
var first_edition = saves.read_edition()

// This is true once the file has been found to have more than the page opened with.
pub var has_news = false

pub live is_reading = @stage == :reading
pub live is_unreadable = @stage == :unreadable
pub live is_restored = @stage == :restored

// This is true from a change until the file has it.
pub var is_due = false

// The file's copy, if it has what a kill took and no tab has put that back yet.
fn to_restore() -> Snapshot? {
  if @stage is :restoring(copied) and copied.edition > saves.read_edition() { copied } else { none }
}

pub fn texts() -> Map<Text, Text> { to_restore()?.texts else saves.read_texts() }

// Whatever is saved while this is true could be lost to the file's copy.
pub fn may_write_over_saves() -> Bool { @is_reading or to_restore() is not none }

pub fn note_change() { @is_due = true }

pub fn note_erased(number: Int) {
  if edit @stage is :restoring(copied) { _ = copied.texts.swap_remove(saves.key_of(number)) }
  @is_due = true
}

// Puts back what it can of whatever a kill took, and returns true if one took anything. Call it
// until `is_restored`.
pub fn restore() -> Bool {
  found = await read_file()

  // The file may not have heard of a friendship that this tab has just forgotten.
  copied = (if @is_due { to_restore() } else { none }) else found else {
    if @is_reading { @stage = :unreadable }
    return false
  }

  @has_news = copied.edition > @first_edition
  is_behind = copied.edition > saves.read_edition()
  @stage = if is_behind and not put_back(copied) { :restoring(copied) } else { :restored }

  // A tab may have gone before it could copy its last change.
  if saves.read_edition() > 0 and texts() != copied.texts { @is_due = true }
  is_behind
}

// This is none if the browser refuses. A file that's damaged has nothing to give, now or later.
fn read_file() -> Snapshot? {
  match await Storage.get_file(file_key) {
    :found(file) => json.try_decode<Snapshot>(await Files.read_text(file) else "") else Snapshot {}
    :missing => Snapshot {}
    :failed(_) => none
  }
}

// The edition goes last, so that the texts count as behind until they're all there.
fn put_back(copied: Snapshot) -> Bool {
  saves.replace_texts(copied.texts) and saves.write_edition(copied.edition)
}

task copy_changes {
  run while @is_due and not @is_unreadable

  while not await copy_texts() { await sleep(500ms) }
  @is_due = false
}

// It copies them again if they've changed meanwhile, since another tab's later copy may have
// reached the file first.
fn copy_texts() -> Bool {
  loop {
    copied = to_restore() else next_edition() else return false
    file = Files.from_bytes(file_key, "application/json", json.encode(copied))
    if not await Storage.set_file(file_key, file) { return false }
    if texts() == copied.texts { return true }
  }
}

fn next_edition() -> Snapshot? {
  edition = saves.read_edition() + 1
  if not saves.write_edition(edition) { return none }
  Snapshot { edition, texts: saves.read_texts() }
}
