// Where the keepsakes are.
import ./coherence { both_agree_who_has_it, has_crossed, makes_sense }
import ./nights { Night, Person, night_count, night_of, step_count }
import ./scene { Keepsake, Scene, Way }

// A keepsake's stay on the moon. It has no `down_on` while it's still there.
pub data Loan { key keepsake: Keepsake, up_on: Night, down_on: Night? }

pub fn loans_in(story: [Scene]) -> List<Loan> {
  require story.size <= step_count
  claim every loan in result { is_true_of(story, loan) }
  claim every step, scene in story {
    every keepsake: Keepsake {
      if scene.carries(keepsake, :up) {
        any loan in result { loan.keepsake == keepsake and loan.up_on == night_of(step) }
      }
    }
  }

  var found = List<Loan>()
  for step, scene in story {
    crossing = scene.crossing else continue
    if crossing.way == :down { continue }
    down_at = story.find_where(other => other.carries(crossing.keepsake, :down))
    found.push(Loan {
      keepsake: crossing.keepsake,
      up_on: night_of(step),
      down_on: down_at.map(at => night_of(at)),
    })
  }

  found
}

spec fn is_true_of(story: [Scene], loan: Loan) -> Bool {
  went_up = any step, scene in story {
    scene.carries(loan.keepsake, :up) and night_of(step) == loan.up_on
  }

  down_at = story.find_where(scene => scene.carries(loan.keepsake, :down))
  went_up and loan.down_on == down_at.map(step => night_of(step))
}

// The keepsakes that the moon carries away from this night, as the reader lives it.
pub fn aloft_after(story: [Scene], reader: Person, night: Night) -> List<Loan> {
  require story.size <= step_count

  // They're the ones that have gone up before that gap, and haven't come down.
  spec gap = min(if reader == :you { 5 * night } else { 5 * night - 5 }, story.size)
  claim every keepsake: Keepsake {
    result.any(loan => loan.keepsake == keepsake) == is_aloft(story[..gap], keepsake, :up, :down)
  }

  claim every loan in result { is_true_of(story, loan) }

  gap_follows = if reader == :you { night } else { night - 1 }
  loans_in(story).filter(loan => loan.up_on <= gap_follows < (loan.down_on else night_count + 1))
}

spec fn is_aloft(lived: [Scene], keepsake: Keepsake, leaving: Way, returning: Way) -> Bool {
  has_crossed(lived, keepsake, leaving) and not has_crossed(lived, keepsake, returning)
}

// She has lived only this night and the later ones. Her page lists just the keepsakes that you have
// given her in those, and that she hasn't given back. Yours lists the same for that gap.
pub proof fn her_page_shows_what_she_holds(story: [Scene], night: Night, keepsake: Keepsake) {
  require makes_sense(story)

  spec hers = aloft_after(story, :her, night)
  claim hers.any(loan => loan.keepsake == keepsake)
    == is_aloft(story[5 * night - 5..], keepsake, :down, :up)
  claim if night > 1 { hers == aloft_after(story, :you, night - 1) }

  // Her list is worked out from your side of the gap, which this shows to be the same as hers.
  both_agree_who_has_it(story, 5 * night - 5, keepsake)
}

pub proof fn nothing_is_left_on_the_moon(story: [Scene]) {
  require makes_sense(story)
  claim aloft_after(story, :you, 7).is_empty() and aloft_after(story, :her, 1).is_empty()
}
