// A value that any tab may replace, such as the name that you last climbed with. It's dated, since
// a tab may not be able to save it until after another has replaced it.
import json { Json }

// `at` is in milliseconds, and is 0 for a value that was saved before they were dated.
pub data Latest<T> { value: T, at: Int = 0 }

pub Latest<T: Json> is Json { is_saved = true }

// The new one counts as later, even if the clock has been put back.
pub fn Latest.replace(edit self, take value: T, now: Int) {
  claim @at > old @at

  self = Latest { value, at: max(now, @at + 1) }
}

// `was` is what the browser held when this tab last looked, and `theirs` is what it holds now.
pub fn Latest.catch_up(edit self, was: Latest<T>, take theirs: Latest<T>) {
  is_waiting = @at > was.at
  if not is_waiting or theirs.at >= @at { self = theirs }
}
