// The list of the friendships that this browser keeps.
import widgets/dialog
import ../commands
import ../game
import ../nights { night_of }
import ../shelf { Save, Title, capacity, title_from }
import ./focus { go_to_top }

pub view Bookshelf() {
  <article>
    <p class="eyebrow">"{game.shelf.saves.size} of {capacity} places taken"</p>
    <h1 id="title" tabindex="-1" autofocus>"The shelf"</h1>
    if game.is_missing {
      <p class="note" role="status">"The friendship that was open is no longer here."</p>
    }
    if game.shelf.saves.is_empty() {
      <p class="note">"There’s nothing here. A friendship joins the shelf at its first choice."</p>
    }
    <ul>
      for number in game.shelf.saves.keys().sorted() {
        save = game.shelf.saves.get(number) else continue
        <Row number={number} save={save}/>
      }
    </ul>
  </article>
}

view Row(number: Int, save: Save) {
  var is_renaming = false
  var was_behind = false
  live friendship = save.friendship()
  live title = save.title(number)

  action offer_to_forget() {
    skip if running

    shown = copy save
    if await dialog.confirm(
      "Forget “{@title}”?",
      detail: "This friendship will be forgotten, in both directions.",
      accept: "Forget her",
      decline: "Keep it",
      is_destructive: true,
    ) {
      @was_behind = not await commands.forget(number, shown)
      if not @was_behind { Window.focus("title") }
    }
  }

  <li class="friendship" class.unreadable={@friendship is none}>
    <div class="about">
      <h2>{@title}</h2>
      <small>
        match @friendship {
          none => "Unreadable"
          some(it) => if it.next_step() is some(step) {
            "Night {night_of(step)}"
          } else {
            "Finished"
          }
        }
        if save.branched_on is some(night) { " · branched on night {night}" }
      </small>
    </div>
    <div class="actions">
      if @friendship is not none {
        <button
          class="small"
          aria-label="Open {@title}"
          on.click={
            commands.open(number)
            go_to_top()
          }
        >
          "Open"
        </button>
        <button class="ghost small" aria-label="Rename {@title}" on.click={@is_renaming = true}>
          "Rename"
        </button>
      }
      <button class="ghost small" aria-label="Forget {@title}" on.click={offer_to_forget()}>
        "Forget"
      </button>
    </div>
    if @was_behind {
      <p class="problem" role="alert">"Another tab has just changed this, so it was left alone."</p>
    }
    if @is_renaming {
      <Renaming
        title={@title}
        on.rename={@was_behind = not commands.rename(number, save, value)}
        on.close={@is_renaming = false}
      />
    }
  </li>
}

view Renaming(title: Str, on.rename: Title, on.close) {
  var typed: Text = title
  var is_refused = false

  fn submit() {
    given = title_from(@typed) else {
      @is_refused = true
      return
    }

    on.rename(given)
    on.close()
  }

  <dialog.Dialog aria-label="Rename" on.close={on.close()}>
    <form on.submit={submit()}>
      <label>"Name" <input autofocus aria-invalid={@is_refused} value={edit @typed}/></label>
      if @is_refused {
        <p class="problem" role="alert">"A name needs 1 to 40 characters."</p>
      }
      <footer>
        <button type="button" on.click={on.close()}>"Cancel"</button>
        <button class="primary">"Rename"</button>
      </footer>
    </form>
  </dialog.Dialog>
}
