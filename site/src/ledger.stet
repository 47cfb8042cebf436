// What each friend owes the other.
import ./friendship { Friendship, no_memory_is_ever_false }
import ./nights { Night, Person, Step, night_of, step_count }
import ./reading { Spoken, reading }
import ./scene { Line, Memory, Scene }

// `debtor` has to make this memory true, since the other spoke of it on the night `said_on`.
pub data Obligation { debtor: Person, said_on: Night, key memory: Memory }

spec fn was_incurred(story: [Scene], obligation: Obligation) -> Bool {
  any step, scene in story {
    any line in scene.lines { incurs(Spoken { step, line }, obligation) }
  }
}

spec fn incurs(spoken: Spoken, obligation: Obligation) -> Bool {
  spoken.line.speaker != obligation.debtor
    and spoken.line.memory == obligation.memory
    and night_of(spoken.step) == obligation.said_on
}

pub fn obligations_of(story: [Scene], debtor: Person) -> List<Obligation> {
  obligations_in(reading(story, debtor), debtor)
}

// These are in the order that they fall due. A memory that's repeated binds from its first telling.
fn obligations_in(heard: [Spoken], debtor: Person) -> List<Obligation> {
  claim every it in result {
    it.debtor == debtor and any spoken in heard { incurs(spoken, it) }
  }

  claim every spoken in heard {
    if spoken.line.speaker != debtor and spoken.line.memory is some(memory) {
      result.count(it => it.memory == memory) == 1
    }
  }

  claim every at in 1..result.size {
    debtor.count_of(result[at - 1].memory.night) <= debtor.count_of(result[at].memory.night)
  }

  var found = List<Obligation>()
  for spoken in heard {
    memory = spoken.line.memory else continue
    if spoken.line.speaker == debtor or found.any(it => it.memory == memory) { continue }
    found.push(Obligation { debtor, said_on: night_of(spoken.step), memory })
  }

  found.sorted_by(it => if debtor == :you { it.memory.step() } else { -it.memory.step() })
}

// The obligations that the speaker meets by saying this line at this step.
pub fn promises_kept_by(story: [Scene], step: Step, line: Line) -> List<Obligation> {
  require story.size <= step_count
  claim every it in result {
    was_incurred(story, it)
      and it.debtor == line.speaker
      and it.memory.step() == step
      and line.deeds.has(it.memory.deed)
  }

  claim every obligation: Obligation {
    if was_incurred(story, obligation)
        and obligation.debtor == line.speaker
        and obligation.memory.step() == step
        and line.deeds.has(obligation.memory.deed) {
      result.any(it => it.memory == obligation.memory)
    }
  }

  if line.deeds.is_empty() { return [] }
  obligations_of(story, line.speaker)
    .filter(it => it.memory.step() == step and line.deeds.has(it.memory.deed))
}

pub type Standing = ahead | due | kept

pub data Entry { key obligation: Obligation, standing: Standing }

// The obligations that the reader knows of by the end of this night, or of what's told of it. The
// other's are always still ahead, since they fall in the reader's past.
pub fn entries_on(story: [Scene], debtor: Person, reader: Person, night: Night) -> List<Entry> {
  require story.size <= step_count

  // Nothing is listed that wasn't said, or that's said on a night which the reader hasn't reached.
  claim every entry in result {
    entry.obligation.debtor == debtor
      and was_incurred(story, entry.obligation)
      and has_reached(reader, night, entry.obligation.said_on)
  }

  // Each memory that the reader has heard is listed just once.
  claim every step, scene in story {
    every line in scene.lines {
      if line.speaker != debtor
          and line.memory is some(memory)
          and has_reached(reader, night, night_of(step)) {
        result.count(entry => entry.obligation.memory == memory) == 1
      }
    }
  }

  // They're in the order of the nights on which the debtor has to keep them.
  claim every at in 1..result.size {
    has_reached(debtor, result[at].obligation.memory.night, result[at - 1].obligation.memory.night)
  }

  claim every entry in result {
    memory = entry.obligation.memory
    (entry.standing == :ahead) == (debtor != reader or not has_reached(reader, night, memory.night))
      and (entry.standing == :ahead or (entry.standing == :kept) == (memory.step() < story.size))
  }

  so_far = reader.count_of(night)
  known = reading(story, debtor).filter(it => reader.count_of(night_of(it.step)) <= so_far)
  obligations_in(known, debtor).map(obligation => {
    is_reached = debtor == reader and reader.count_of(obligation.memory.night) <= so_far
    is_played = obligation.memory.step() < story.size
    Entry {
      obligation,
      standing: if not is_reached { :ahead } else if is_played { :kept } else { :due },
    }
  })
}

// Whether someone who is at `night` has come to `other`, on that night or before it.
spec fn has_reached(person: Person, night: Night, other: Night) -> Bool {
  if person == :you { other <= night } else { other >= night }
}

// The harm to rule out is a list that says "kept" of something that wasn't done, or "tonight" of
// another night. The page shows only a night that has begun, and her order only once it's all over.
pub proof fn standings_are_true(
  friendship: Friendship,
  debtor: Person,
  reader: Person,
  night: Night,
) {
  require friendship.steps_taken > 5 * night - 5
  require reader == :you or friendship.steps_taken == step_count

  claim every entry in entries_on(friendship.told(), debtor, reader, night) {
    memory = entry.obligation.memory
    match entry.standing {
      :kept => friendship.told()[memory.step()].shows(debtor, memory.deed)
      :due => memory.night == night and memory.step() >= friendship.steps_taken
      :ahead => true
    }
  }
}
