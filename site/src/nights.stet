// The two friends, and the time that they share. Nights and steps are always numbered in your
// order, whoever is reading.

pub type Person = you | her

pub const night_count = 7
pub type Night = Int where 1 <= it <= night_count

// Every night has these five beats. You choose the middle three.
pub type Beat = arrive | ask | give | confess | part

pub const beats_a_night = 5
pub const step_count = night_count * beats_a_night

// A step is one beat of one night.
pub type Step = Int where 0 <= it < step_count

pub fn step_at(night: Night, beat: Beat) -> Step {
  claim night_of(result) == night and beat_of(result) == beat

  (night - 1) * beats_a_night + Int(beat)
}

pub fn night_of(step: Step) -> Night { step / beats_a_night + 1 }

pub fn beat_of(step: Step) -> Beat { Beat.all[step % beats_a_night] }

pub fn Person.other(self) -> Person {
  if self == :you { :her } else { :you }
}

// Which meeting this is by the person's own count, so your first is her seventh.
pub fn Person.count_of(self, night: Night) -> Night {
  if self == :you { night } else { night_count + 1 - night }
}

pub fn Person.night_after(self, night: Night) -> Night? {
  // Turning the page from a reader's first night visits each of the seven, in that reader's order.
  claim match result {
    some(next) => @count_of(next) == @count_of(night) + 1
    none => @count_of(night) == night_count
  }

  Night.of(if self == :you { night + 1 } else { night - 1 })
}

// Each of you is twenty at your own first meeting, and the moon passes every ten years.
pub fn Person.age_on(self, night: Night) -> Int { 10 + 10 * @count_of(night) }

expect step_at(1, :arrive) == 0 and step_at(3, :give) == 12 and step_at(7, :part) == 34
expect Person.you.age_on(1) == 20 and Person.her.age_on(1) == 80
expect Person.you.age_on(4) == 50 and Person.her.age_on(4) == 50
