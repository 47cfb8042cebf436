// Going from one night to another.
import ../commands
import ../nights { Night, Person }
import ./focus { go_to_top }

pub view Onward(reader: Person, night: Night, children: view()) {
  <button class="onward" on.click={turn_to(reader, night)}>children()</button>
}

pub fn turn_to(reader: Person, night: Night) {
  commands.turn_to(reader, night)
  go_to_top()
}
