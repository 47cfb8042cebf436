// The copy of the saves that outlasts a kill. Every tab can read and write localStorage at once,
// but a browser that's killed can lose a minute of it. So after each change its texts are all
// copied to a file in IndexedDB, which goes straight to the disk, and they're put back as the page
// opens. Only syncing.stet calls this file, and its `recover_from_kill` has the steps in order.
import json { Json }
import ./saves

const file_key = "backup"

// Each copy has the next edition, which is noted beside the texts. So a kill that takes any of the
// copied texts takes that too, and leaves them with an earlier edition than the file's.
pub data Snapshot { edition: Int = 0, texts: Map<Text, Text> = Map() }

Snapshot is Json { is_saved = true }

type Stage =
  | unread  // The page has just opened. Changes wait, since the file may have what a kill took.
  | refused  // The browser won't hand over the file. Changes are saved, but aren't copied.
  | waiting_for_room(Snapshot)  // This copy can't be put back yet, so it stands in for the texts.
  | restored

var stage = Stage.unread
var first_edition = saves.read_edition()

// This is true from a change until the file has it.
pub var is_due = false

// The copy has something that a kill took, and no tab has put that back yet.
pub fn is_ahead(copied: Snapshot) -> Bool { copied.edition > saves.read_edition() }

// The copy has more than this page opened with, even if another tab has put it back since.
pub fn is_news(copied: Snapshot) -> Bool { copied.edition > @first_edition }

fn waiting_copy() -> Snapshot? {
  if @stage is :waiting_for_room(copied) and is_ahead(copied) { copied } else { none }
}

// The texts that the browser holds, or will once there's room to put them back.
pub fn restored_texts() -> Map<Text, Text> { waiting_copy()?.texts else saves.read_texts() }

pub fn may_write_over_saves() -> Bool { @stage == :unread or waiting_copy() is not none }

pub fn note_change() { @is_due = true }

pub fn note_erased(number: Int) {
  if edit @stage is :waiting_for_room(copied) { _ = copied.texts.swap_remove(saves.key_of(number)) }
  note_change()
}

task copy_changes {
  run while @is_due and @stage != :refused

  while not await copy_texts() { await sleep(500ms) }
  @is_due = false
}

// It copies them again if they've changed meanwhile, since another tab's later copy may have
// reached the file first.
fn copy_texts() -> Bool {
  loop {
    copied = waiting_copy() else next_edition() else return false
    file = Files.from_bytes(file_key, "application/json", json.encode(copied))
    if not await Storage.set_file(file_key, file) { return false }
    if restored_texts() == copied.texts { return true }
  }
}

fn next_edition() -> Snapshot? {
  edition = saves.read_edition() + 1
  if not saves.write_edition(edition) { return none }
  Snapshot { edition, texts: saves.read_texts() }
}

// Returns the copy to restore from, or none if the browser refuses.
pub fn read() -> Snapshot? {
  in_file = await read_file()

  // The file may not have heard of a friendship that this tab has just forgotten.
  if @is_due and waiting_copy() is some(waiting) { return waiting }
  if in_file is none and @stage == :unread { @stage = :refused }
  in_file
}

// A file that's damaged has nothing to give, now or later, so it counts as an empty one.
fn read_file() -> Snapshot? {
  match await Storage.get_file(file_key) {
    :found(file) => json.try_decode<Snapshot>(await Files.read_text(file) else "") else Snapshot {}
    :missing => Snapshot {}
    :failed(_) => none
  }
}

// Puts back whatever a kill took. Returns false if there's no room.
pub fn restore(copied: Snapshot) -> Bool {
  is_done = not is_ahead(copied) or put_back(copied)
  @stage = if is_done { :restored } else { :waiting_for_room(copied) }

  // A tab may have gone before it could copy its last change.
  if saves.read_edition() > 0 and restored_texts() != copied.texts { note_change() }
  is_done
}

// The edition goes last, so that the copy stays ahead until all of its texts are back.
fn put_back(copied: Snapshot) -> Bool {
  saves.replace_texts(copied.texts) and saves.write_edition(copied.edition)
}

// Waits until the page has had its first try at restoring, whether or not that worked.
pub fn wait_for_first_try() { await until @stage != :unread }
