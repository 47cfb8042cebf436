// The friendship that's being played, and the place in it that's on show.
import ./nights { Night, Person, night_of }
import ./offers { choose, first_meeting }
import ./scene { Scene }

pub var friendship = first_meeting()
pub var has_begun = false
pub var night: Night = 1
pub var reader = Person.you

pub live latest_night = night_of(@friendship.steps_taken - 1)

pub fn begin() { @has_begun = true }

pub fn play(scene: Scene) { @friendship = choose(@friendship, scene) else return }

pub fn turn_to(wanted: Night) { @night = wanted }
