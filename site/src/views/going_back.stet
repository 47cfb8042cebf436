// The way back to a choice that has been made, and the way out again.
import ../branching { had_another_choice }
import ../commands
import ../game
import ../nights { Step }
import ../player { addressed_to }
import ./focus { go_to, go_to_step }

// This sits on the rule above the choice's lines, so it takes no room from them.
pub view WayBack(step: Step) {
  made = game.friendship.told().get(step) else return

  <div class="way-back">
    if had_another_choice(game.friendship, step) {
      <button
        class="plain"
        aria-label="Choose differently: {addressed_to(game.player, made.prompt)}"
        on.click={enter(step)}
      >
        "Choose differently"
      </button>
    } else {
      <small>"No other choice was open"</small>
    }
  </div>
}

fn enter(step: Step) {
  commands.go_back_to(step)
  go_to("gone-back")
}

pub view GoneBack(step: Step, title: Str) {
  <div class="notice" id="gone-back" tabindex="-1">
    <p>"You’ve gone back. Choosing begins a new friendship, and “{title}” stays whole."</p>
    <button class="ghost small" on.click={leave(step)}>"Never mind"</button>
  </div>
}

fn leave(step: Step) {
  commands.stop_going_back()
  go_to_step(step)
}
