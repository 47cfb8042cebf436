// Which friendship this tab has open, and where it is in it. Each tab has a place of its own, so
// the two orders can be read side by side, and it outlasts a reload.
//
// There are two bookmarks: the tab's own, and one for a link, so that reading a link doesn't lose
// the tab's place. A link is on show while it's in the address, and `which_counts` has the rule.
import json { Json }
import router
import storage
import ./nights { Night, Step }
import ./player { Player, noon }

// A friendship is `fresh` until its first choice.
pub type Source = fresh | shelved(Int) | sent(link: Text)
pub Source is Json

// With no night, it's at the latest one. With no source, the tab is new.
pub data Bookmark {
  is_in_her_order: Bool = false,
  night: Night? = none,
  source: Source? = none,
  gone_back_to: Step? = none,
  is_at_shelf: Bool = false,
  // A fresh friendship has no save to hold this.
  player: Player = noon,
}

Bookmark is Json

live own = storage.slot("bookmark", Bookmark {}, area: :session, shows_notice: false)
live in_link = storage.slot("link bookmark", Bookmark {}, area: :session, shows_notice: false)
live link = router.fragment()

// What a new tab opens, until its own bookmark has a source.
var first_source = Source.fresh

type Which = own | in_link | start_of_link

// `is_marked` says that the link's bookmark is for the link in the address, and `has_left` that it
// has been left for the shelf.
table which_counts(has_link: Bool, is_marked: Bool, has_left: Bool) -> Which {
  _     | true | false => :in_link
  false | _    | true  => :in_link  // "Back to the story" leads back to the link.
  false | _    | _     => :own
  true  | _    | _     => :start_of_link
}

live which = which_counts(
  not @link.is_empty(),
  @in_link.value.source == :sent(@link),
  @in_link.value.is_at_shelf,
)

pub live bookmark = match @which {
  :own => Bookmark { ..@own.value, source: @own.value.source else @first_source }
  :in_link => @in_link.value
  :start_of_link => Bookmark { source: :sent(@link), night: 1 }
}

pub live source = @bookmark.source else @first_source

// Moves the tab, and sets the address so that this is the bookmark that counts.
pub fn mark(wanted: Bookmark) {
  if wanted.source is some(:sent(link)) {
    @in_link.set(wanted)

    // The shelf takes a link out of the address, or opening it again would look like a reload.
    put_in_address(if wanted.is_at_shelf { "" } else { link })
  } else {
    @own.set(wanted)
    clear_link_bookmark()
    put_in_address("")
  }
}

fn put_in_address(wanted: Str) {
  if @link == wanted { return }
  if wanted.is_empty() { router.push("/") } else { router.push("/#{wanted}") }
}

// The player can change the address too. A link that's left in that way starts over next time.
task follow_address {
  restart on @link

  if @which != :in_link { clear_link_bookmark() }
}

fn clear_link_bookmark() {
  if @in_link.value != Bookmark {} { @in_link.set(Bookmark {}) }
}

pub fn open_if_new(source: Source) { @first_source = source }

// A new tab notes which friendship it opened, so that it stays there when others are played. One
// that has only the welcome to show is still new.
pub fn stop_being_new() {
  if @own.value.source is none and @first_source != :fresh {
    @own.set(Bookmark { ..@own.value, source: @first_source })
  }
}

// `moved` has the new number of each friendship that has lost its old one to another tab.
pub fn follow_friendship(moved: Map<Int, Int>) {
  if @own.value.source is some(:shelved(number)) and moved.get(number) is some(moved_to) {
    @own.set(Bookmark { ..@own.value, source: :shelved(moved_to) })
  }
}

pub live is_unwritten = @own.has_failed or @in_link.has_failed

pub fn write_again() {
  if @own.has_failed { @own.set(@own.value) }
  if @in_link.has_failed { @in_link.set(@in_link.value) }
}
