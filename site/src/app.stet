import ./game
import ./ledger { aloft_after }
import ./picture/sky { Sky }
import ./views/accounts { Accounts }
import ./views/chapter { Chapter }
import ./views/welcome { Welcome }

view Page() {
  <div class="book dark">
    <aside>
      <Sky
        night={game.night}
        reader={game.reader}
        aloft={aloft_after(game.friendship.told(), game.reader, game.night)}
      />
      if game.has_begun { <Accounts/> }
    </aside>
    <main>
      if game.has_begun { <Chapter key={(game.reader, game.night)}/> } else { <Welcome/> }
    </main>
  </div>
}
