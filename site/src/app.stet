import ./game
import ./views/chapter { Chapter }
import ./views/welcome { Welcome }

view Page() {
  <div class="book dark">
    <main>
      if game.has_begun { <Chapter key={(game.reader, game.night)}/> } else { <Welcome/> }
    </main>
  </div>
}
