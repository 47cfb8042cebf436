// The bar at the top of every screen, which names the friendship and leads to the others.
import ../commands
import ../game
import ../link { link_to }
import ./focus { go_to_top }
import ./full_shelf
import ./sending { CopyLink }

pub view Bar() {
  <div class="bar">
    if not game.is_at_shelf and game.title is some(title) { <p class="name">{title}</p> }
    if game.is_over and not game.is_at_shelf {
      link = link_to(game.friendship.told(), game.player)
      <CopyLink key={link} link={link}/>
    }
    if game.is_at_shelf or game.has_begun {
      <button class="ghost small" on.click={begin_another()}>"Begin another"</button>
    }
    if not game.is_at_shelf {
      <button class="ghost small" on.click={show_shelf(true)}>"Shelf"</button>
    } else if game.has_story {
      <button class="ghost small" on.click={show_shelf(false)}>"Back to the story"</button>
    }
  </div>
}

fn begin_another() {
  commands.begin_another() catch commands.ShelfIsFull(_) { return full_shelf.explain() }
  go_to_top()
}

fn show_shelf(is_shown: Bool) {
  commands.show_shelf(is_shown)
  go_to_top()
}
