// The first screen.
import ../commands
import ../game
import ../player { max_player_length, player_from }
import ./focus { go_to_top }

pub view Welcome() {
  <article>
    <p class="eyebrow">"A friendship in seven nights"</p>
    <h1 id="title" tabindex="-1">"Friends in " <em>"Opposite Order"</em></h1>
    <p class="lead">
      "Every ten years a small moon passes your tower, going the wrong way. Its keeper lives backward. Tonight is your first meeting, and her last."
    </p>
    <dl>
      <dt>"Ask"</dt>
      <dd>"Whatever she remembers, you have yet to do."</dd>
      <dt>"Give"</dt>
      <dd>"Whatever you lend her, she is giving back."</dd>
      <dt>"Confess"</dt>
      <dd>"Whatever you remember, she will have to live."</dd>
    </dl>
    <p class="lead">"Afterward, read the very same words as she heard them."</p>
    <WayIn/>
  </article>
}

view WayIn() {
  var typed: Text = game.last_player
  var is_refused = false

  // After a kill, the last name may come back a moment after the page opens.
  task offer_recovered_name {
    offered = copy @typed
    recovered = await game.recovered_player()
    if @typed == offered { @typed = recovered }
  }

  fn climb() {
    player = player_from(@typed) else {
      @is_refused = true
      return Window.focus("player")
    }

    commands.climb(player)
    go_to_top()
  }

  <form on.submit={climb()}>
    <label>
      "What do you call yourself?"
      <input
        id="player"
        dir="auto"
        spellcheck="false"
        aria-invalid={@is_refused}
        aria-describedby={if @is_refused { some("too-long") } else { none }}
        value={edit @typed}
        on.input={@is_refused = false}
      />
    </label>
    if @is_refused {
      <p class="problem" id="too-long" role="alert">
        "That’s too long. A name can have up to {max_player_length} characters."
      </p>
    }
    <button class="onward">"Climb the tower"</button>
  </form>
}
