// How the page names people and nights.
import ./nights { Night, Person }

const ordinals: List<Text> = ["first", "second", "third", "fourth", "fifth", "sixth", "last"]

// A night as one of the two counts it, such as "her third".
pub fn counted_by(person: Person, night: Night) -> Text {
  owner = if person == :you { "your" } else { "her" }
  "{owner} {ordinals[person.count_of(night) - 1]}"
}

pub fn name_of(person: Person) -> Str {
  if person == :you { "You" } else { "Eve" }
}
