// Sending a friendship, and being sent one.
import browser
import router
import ../commands
import ./focus { go_to_top }
import ./full_shelf

pub view CopyLink(link: Str) {
  var outcome: Text? = none
  live address = "{window.origin}/#{link}"

  action copy_address() {
    skip if running

    is_copied = await Clipboard.write(@address)
    @outcome = if is_copied {
      "Copied."
    } else {
      "This browser wouldn’t copy it, so copy it from here."
    }
  }

  <button class="ghost small" on.click={copy_address()}>"Copy link"</button>
  if @outcome is some(outcome) {
    <div class="sending">
      <p role="status">"{outcome} Anyone who opens it can read the whole friendship."</p>
      <textarea readonly aria-label="Link" value={@address}></textarea>
    </div>
  }
}

pub view Sent() {
  <div class="notice sent">
    <p>"This friendship was sent to you. Keep it, and you can go back to its choices."</p>
    <button class="small" on.click={shelve_link()}>"Keep it"</button>
  </div>
}

fn shelve_link() {
  commands.shelve_link() catch commands.ShelfIsFull(_) { return full_shelf.explain() }
  go_to_top()
}

pub view UnreadableLink() {
  <article>
    <h1 id="title" tabindex="-1">"This link can’t be read"</h1>
    <p class="why">"It may have been cut short. Ask whoever sent it to copy it again."</p>
    <button
      class="onward"
      on.click={
        router.push("/")
        go_to_top()
      }
    >
      "Go on without it"
    </button>
  </article>
}
