// The texts that last from one visit to the next. Every tab can read and write them at once, but a
// browser that's killed can lose a minute of them. So after each change they're all copied to a
// file, which goes straight to the disk, and they're put back from it as the page opens.
import json { Json }

pub const friendship_prefix = "friendship"
pub const last_prefix = "last "
const edition_key = "edition"
const file_key = "backup"

// Each copy has the next edition, which is noted beside the texts. So a kill that takes any of the
// copied texts takes that too, and leaves them with an earlier edition than the file's.
data Snapshot { edition: Int = 0, texts: Map<Text, Text> = Map() }

Snapshot is Json { is_saved = true }

// It's `restoring` for as long as there's no room to put the texts back.
type Stage = reading | unreadable | restoring(Snapshot) | restored

var stage = Stage.reading
var first_edition = local_edition()

// This is true once the file has been found to have more than the page opened with.
pub var has_news = false

pub live is_reading = @stage == :reading
pub live is_unreadable = @stage == :unreadable
pub live is_restored = @stage == :restored

// This is true from a change until the file has it.
pub var is_due = false

fn local_edition() -> Int { Storage.get(:local, edition_key)?.to_int() else 0 }

fn local_texts() -> Map<Text, Text> {
  var texts = Map<Text, Text>()
  for key in Storage.keys(:local) {
    is_ours = key.starts_with(friendship_prefix) or key.starts_with(last_prefix)
    if is_ours and Storage.get(:local, key) is some(text) { texts[key] = text }
  }

  texts
}

// The file's copy, if it has what a kill took and no tab has put that back yet.
fn to_restore() -> Snapshot? {
  if @stage is :restoring(copied) and copied.edition > local_edition() { copied } else { none }
}

pub fn texts() -> Map<Text, Text> { to_restore()?.texts else local_texts() }

// Returns false if there's no room, or if restoring might yet write over this.
pub fn set(key: Str, text: Str) -> Bool {
  if @is_reading or to_restore() is not none { return false }
  if Storage.get(:local, key) == text { return true }
  if not Storage.set(:local, key, text) { return false }
  @is_due = true
  true
}

pub fn remove(key: Str) {
  if edit @stage is :restoring(copied) { _ = copied.texts.swap_remove(key) }
  _ = Storage.set(:local, key, none)
  @is_due = true
}

// Puts back what it can of whatever a kill took, and returns true if one took anything. Call it
// until `is_restored`.
pub fn restore() -> Bool {
  found = await read_file()

  // The file may not have heard of a friendship that this tab has just forgotten.
  copied = (if @is_due { to_restore() } else { none }) else found else {
    if @is_reading { @stage = :unreadable }
    return false
  }

  @has_news = copied.edition > @first_edition
  is_behind = copied.edition > local_edition()
  @stage = if is_behind and not put_back(copied) { :restoring(copied) } else { :restored }

  // A tab may have gone before it could copy its last change.
  if local_edition() > 0 and texts() != copied.texts { @is_due = true }
  is_behind
}

// This is none if the browser refuses. A file that's damaged has nothing to give, now or later.
fn read_file() -> Snapshot? {
  match await Storage.get_file(file_key) {
    :found(file) => json.try_decode<Snapshot>(await Files.read_text(file) else "") else Snapshot {}
    :missing => Snapshot {}
    :failed(_) => none
  }
}

fn put_back(copied: Snapshot) -> Bool {
  for key, _ in local_texts() {
    if not copied.texts.has(key) { _ = Storage.set(:local, key, none) }
  }

  var is_whole = true
  for key, text in copied.texts {
    if not Storage.set(:local, key, text) { is_whole = false }
  }

  is_whole and Storage.set(:local, edition_key, "{copied.edition}")
}

task copy_changes {
  run while @is_due and not @is_unreadable

  while not await copy_texts() { await sleep(500ms) }
  @is_due = false
}

// It copies them again if they've changed meanwhile, since another tab's later copy may have
// reached the file first.
fn copy_texts() -> Bool {
  loop {
    copied = to_restore() else next_edition() else return false
    file = Files.from_bytes(file_key, "application/json", json.encode(copied))
    if not await Storage.set_file(file_key, file) { return false }
    if texts() == copied.texts { return true }
  }
}

fn next_edition() -> Snapshot? {
  edition = local_edition() + 1
  if not Storage.set(:local, edition_key, "{edition}") { return none }
  Snapshot { edition, texts: local_texts() }
}
