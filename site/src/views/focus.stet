// Where the keyboard and the eye are taken once a press has changed the screen.
import ../nights { Step }

pub fn go_to_top() {
  Window.focus("title")
  Window.scroll("html", 0, 0)
}

pub fn go_to_step(step: Step) { go_to("step-{step}") }

pub fn go_to(id: Str) {
  Window.focus(id)
  Window.scroll_to(id)
}
