// What's on show, worked out from the shelf and the tab's place. The views read the game from here,
// and change it through commands.stet.
import ./branching { back_at }
import ./friendship { Friendship }
import ./link { read_link }
import ./nights { Night, Person, night_of }
import ./offers { first_meeting, is_at_rest }
import ./place
import ./player { Player }
import ./shelf { Save }
import ./syncing

pub live shelf = syncing.shelf
pub live last_player = syncing.last_player
pub live needs_warning = syncing.needs_warning

pub fn recovered_player() -> Player { await syncing.recovered_player() }

pub live number: Int? = match place.source {
  :shelved(number) => number
  :fresh | :sent(_) => none
}

pub live save: Save? = if @number is some(number) { @shelf.saves.get(number) } else { none }
live sent = if place.source is :sent(link) { read_link(link) } else { none }

pub live title: Text? = if @number is some(number) { @save?.title(number) } else { none }
pub live gone_back_to = place.bookmark.gone_back_to

// These are none if the friendship has been forgotten, or can't be read.
live whole = match place.source {
  :fresh => some(first_meeting())
  :shelved(_) => @save?.friendship()
  :sent(_) => @sent?.friendship
}

live opened: Friendship? = match (@whole, @gone_back_to) {
  (some(whole), some(step)) => back_at(whole, step)
  else => @whole
}

pub live friendship = @opened else first_meeting()
pub live player: Player = @save?.player else @sent?.player else place.bookmark.player

tested claim is_at_rest(@friendship)

pub live has_story = @opened is not none
pub live is_sent = place.source is :sent(_)
pub live is_missing = @number is not none and @save is none
pub live is_at_shelf = place.bookmark.is_at_shelf or not (@has_story or @is_sent)
pub live can_go_back = @number is not none and @reader == :you
pub live has_begun = @has_story and (place.source != :fresh or place.bookmark.night == 1)
pub live is_over = @friendship.next_step() is none
pub live latest_night = night_of(@friendship.steps_taken - 1)
pub live night: Night = min(place.bookmark.night else @latest_night, @latest_night)
pub live reader: Person = if @is_over and place.bookmark.is_in_her_order { :her } else { :you }
