// What each friend owes the other.
import ./nights { Night, Person, Step, night_of, step_count }
import ./reading { Spoken, reading }
import ./scene { Line, Memory, Scene }

// `debtor` has to make this memory true, since the other spoke of it on the night `said_on`.
pub data Obligation { debtor: Person, said_on: Night, key memory: Memory }

pub fn obligations_of(story: [Scene], debtor: Person) -> List<Obligation> {
  obligations_in(reading(story, debtor), debtor)
}

// These are in the order that they fall due. A memory that's repeated binds from its first telling.
fn obligations_in(heard: [Spoken], debtor: Person) -> List<Obligation> {
  var found = List<Obligation>()
  for spoken in heard {
    memory = spoken.line.memory else continue
    if spoken.line.speaker == debtor or found.any(it => it.memory == memory) { continue }
    found.push(Obligation { debtor, said_on: night_of(spoken.step), memory })
  }

  found.sorted_by(it => if debtor == :you { it.memory.step() } else { -it.memory.step() })
}

// The obligations that the speaker meets by saying this line at this step.
pub fn kept_by(story: [Scene], step: Step, line: Line) -> List<Obligation> {
  if line.deeds.is_empty() { return [] }
  obligations_of(story, line.speaker)
    .filter(it => it.memory.step() == step and line.deeds.has(it.memory.deed))
}

pub type Standing = ahead | due | kept

pub data Entry { key obligation: Obligation, standing: Standing }

// The obligations that the reader knows of by the end of this night, or of what's told of it. The
// other's are always still ahead, since they fall in the reader's past.
pub fn entries_on(story: [Scene], debtor: Person, reader: Person, night: Night) -> List<Entry> {
  so_far = reader.count_of(night)
  known = reading(story, debtor).filter(it => reader.count_of(night_of(it.step)) <= so_far)
  obligations_in(known, debtor).map(obligation => {
    is_reached = debtor == reader and reader.count_of(obligation.memory.night) <= so_far
    is_played = obligation.memory.step() < story.size
    Entry {
      obligation,
      standing: if not is_reached { :ahead } else if is_played { :kept } else { :due },
    }
  })
}
