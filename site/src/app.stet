import widgets/dialog
import widgets/tabs
import ./game
import ./loans { aloft_after }
import ./nights { Person }
import ./picture/sky { Sky }
import ./views/accounts { Accounts }
import ./views/chapter { Chapter }
import ./views/contents { Contents }
import ./views/welcome { Welcome }

// A friendship can't be got back, so no button forgets one without asking.
claim before game.start_over() { dialog.confirm returned true }

view Page() {
  live aloft = aloft_after(game.friendship.told(), game.reader, game.night)

  <div class="book" class.dark={game.reader == :you} class.light={game.reader == :her}>
    <aside>
      <Sky night={game.night} reader={game.reader} aloft={@aloft}/>
      if game.has_begun { <Accounts/> }
    </aside>
    <main>
      if game.is_save_unreadable {
        <p class="alert warning" role="alert">
          "The friendship that was saved here can’t be read. Your first choice will begin a new one in its place."
        </p>
      }
      if game.has_begun { <Story/> } else { <Welcome/> }
    </main>
    <dialog.ConfirmDialog/>
  </div>
}

view Story() {
  <Contents/>
  if game.is_over {
    <tabs.Tabs
      id="order"
      aria-label="Order"
      items={Person.all}
      selected={game.reader}
      on.select={game.turn_to(value, game.night)}
    >
      view label(reader) {
        if reader == :you { "Your order" } else { "Her order" }
      }
    </tabs.Tabs>
    <tabs.Panel id="order"><Chapter key={(game.reader, game.night)}/></tabs.Panel>
  } else {
    <Chapter key={game.night}/>
  }
}
