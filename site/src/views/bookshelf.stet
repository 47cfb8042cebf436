// The list of the friendships that this browser keeps.
import ../game
import ../nights { night_of }
import ../shelf { Save, capacity }
import ./turning { go_to_top }

pub view Bookshelf() {
  <article>
    <p class="eyebrow">"{game.shelf.saves.size} of {capacity} places taken"</p>
    <h1 id="title" tabindex="-1" autofocus>"The shelf"</h1>
    if game.save is none and not game.has_story {
      <p class="note" role="status">"The friendship that was open has been forgotten."</p>
    }
    if game.shelf.saves.is_empty() {
      <p class="note">"There’s nothing here. A friendship joins the shelf at its first choice."</p>
    }
    <ul>
      for number in game.shelf.saves.keys().sorted() {
        save = game.shelf.saves.get(number) else continue
        <Row number={number} save={save}/>
      }
    </ul>
  </article>
}

view Row(number: Int, save: Save) {
  live friendship = save.friendship()
  live title = save.title(number)

  <li class="friendship" class.unreadable={@friendship is none}>
    <div class="about">
      <h2>{@title}</h2>
      <small>
        match @friendship {
          none => "Unreadable"
          some(it) => if it.next_step() is some(step) {
            "Night {night_of(step)}"
          } else {
            "Finished"
          }
        }
      </small>
    </div>
    if @friendship is not none {
      <button
        class="small"
        aria-label="Open {@title}"
        on.click={
          game.open(number)
          go_to_top()
        }
      >
        "Open"
      </button>
    }
  </li>
}
