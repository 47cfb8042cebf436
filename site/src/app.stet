import router
import widgets/dialog
import widgets/tabs
import ./backup
import ./commands
import ./game
import ./loans { aloft_after }
import ./nights { Person }
import ./picture/sky { Sky }
import ./saves
import ./shelf { Shelf }
import ./views/accounts { Accounts }
import ./views/bar { Bar }
import ./views/bookshelf { Bookshelf }
import ./views/chapter { Chapter }
import ./views/contents { Contents }
import ./views/focus { go_to_top }
import ./views/sending { Sent, UnreadableLink }
import ./views/welcome { Welcome }

// A friendship can't be got back, so no button forgets one without asking.
claim before saves.erase(_) { dialog.confirm(is_destructive: true) returned true }
claim before backup.note_erased(_) { dialog.confirm(is_destructive: true) returned true }
claim before Shelf.forget(_, _, _) { dialog.confirm(is_destructive: true) returned true }

view Page() {
  live aloft = aloft_after(game.friendship.told(), game.reader, game.night)

  // A link that's pasted over the page's address doesn't reload it, and would open part-way down.
  task show_link_from_the_top {
    restart on router.fragment()

    if router.arrival != :loaded { go_to_top() }
  }

  <div class="book" class.dark={game.reader == :you} class.light={game.reader == :her}>
    <aside>
      <Sky night={game.night} reader={game.reader} aloft={@aloft}/>
      if game.has_begun and not game.is_at_shelf { <Accounts/> }
    </aside>
    <main>
      <Bar/>
      if game.needs_warning {
        <p class="alert warning unsaved" role="alert">
          "This isn’t being saved. You can play on, but what’s new may be lost if you leave the page."
        </p>
      }
      if game.is_at_shelf {
        <Bookshelf/>
      } else if not game.has_story {
        <UnreadableLink/>
      } else if game.has_begun {
        <Story/>
      } else {
        <Welcome/>
      }
    </main>
    <dialog.ConfirmDialog/>
  </div>
}

view Story() {
  if game.is_sent { <Sent/> }
  <Contents/>
  if game.is_over {
    <tabs.Tabs
      id="order"
      aria-label="Order"
      items={Person.all}
      selected={game.reader}
      on.select={commands.turn_to(value, game.night)}
    >
      view label(reader) {
        if reader == :you { "Your order" } else { "Her order" }
      }
    </tabs.Tabs>
    <tabs.Panel id="order"><Chapter key={(game.reader, game.night)}/></tabs.Panel>
  } else {
    <Chapter key={game.night}/>
  }
}
