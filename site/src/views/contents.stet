// The row above the story, which leads to any night that has been reached.
import ../game
import ../nights { night_count }
import ../wording { counted_by }
import ./turning { turn_to }

pub view Contents() {
  <header>
    <nav class="by-{game.reader.name}" aria-label="Nights">
      for count in 1..=night_count {
        night = game.reader.count_of(count)
        <button
          class="plain"
          aria-label="{count}: {counted_by(game.reader, night)} night"
          aria-current={if night == game.night { "page" } else { "false" }}
          disabled={night > game.latest_night}
          on.click={turn_to(game.reader, night)}
        >
          "{count}"
        </button>
      }
    </nav>
  </header>
}
