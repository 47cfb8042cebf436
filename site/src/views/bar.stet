// The bar at the top of every screen, which names the friendship and leads to the others.
import widgets/dialog
import ../commands
import ../game
import ../link { link_to }
import ./sending { CopyLink }
import ./turning { go_to_top }

pub view Bar() {
  <div class="bar">
    if not game.is_at_shelf and game.title is some(title) { <p class="name">{title}</p> }
    if game.is_over and not game.is_at_shelf {
      link = link_to(game.friendship.told(), game.player)
      <CopyLink key={link} link={link}/>
    }
    if game.is_at_shelf or game.has_begun {
      <button class="ghost small" on.click={begin_another()}>"Begin another"</button>
    }
    if not game.is_at_shelf {
      <button class="ghost small" on.click={show_shelf(true)}>"Shelf"</button>
    } else if game.has_story {
      <button class="ghost small" on.click={show_shelf(false)}>"Back to the story"</button>
    }
  </div>
}

fn begin_another() {
  commands.begin_another() catch commands.ShelfIsFull(_) { return explain_full_shelf() }
  go_to_top()
}

fn show_shelf(is_shown: Bool) {
  commands.show_shelf(is_shown)
  go_to_top()
}

pub action explain_full_shelf() {
  skip if running

  if await dialog.confirm(
    "The shelf is full",
    detail: "It holds twelve friendships. To add another, you’ll have to forget one.",
    accept: "See the shelf",
    decline: "Not now",
  ) {
    show_shelf(true)
  }
}
