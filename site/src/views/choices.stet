// The things that you could ask, give or confess next.
import ../branching { tried_at }
import ../commands
import ../game
import ../nights { Beat, Step, beat_of }
import ../offers { Offer, offers_for }
import ../picture/keepsakes { KeepsakeIcon }
import ../planner { memories_in }
import ../scene { Scene }
import ../wording { counted_by }
import ./focus { go_to_step }
import ./full_shelf
import ./words { Words }

pub view Choices(step: Step) {
  live offers = offers_for(game.friendship)
  live tried = tried_at(game.shelf, step)

  <section class="choices after-the-lines" aria-labelledby="choose">
    <h2 id="choose">"What do you {beat_of(step).name}?"</h2>
    for offer in @offers key offer.scene.prompt {
      <button
        class="plain choice"
        disabled={offer.obstacle is not none}
        on.click={pick(step, offer.scene)}
      >
        <span class="wording">
          <span class="prompt"><Words words={offer.scene.prompt}/></span>
          if note_on(offer) is some(note) { <small><Words words={note}/></small> }
        </span>
        if @tried.has(offer.scene.prompt) { <span class="tried">"Tried"</span> }
        if offer.obstacle is none and offer.scene.crossing is some(crossing) {
          <KeepsakeIcon keepsake={crossing.keepsake} way={crossing.way}/>
        }
      </button>
    }
  </section>
}

fn pick(step: Step, scene: Scene) {
  commands.play(scene) catch commands.ShelfIsFull(_) { return full_shelf.explain() }
  go_to_step(step)
}

fn note_on(offer: Offer) -> Text? {
  match offer.obstacle {
    some(:promise(deed)) => "She remembers otherwise. You must: {deed.task}."
    some(:too_soon(night)) => "Not yet. She remembers this on {counted_by(:you, night)} night."
    some(:keepsakes) => "Too few nights would be left for the keepsakes’ round trips."
    some(:conflict) => "That would contradict something that she has remembered."
    none => consequence_of(offer.scene)
  }
}

// A question has no warning, since you can't know what she'll remember until she says it.
fn consequence_of(scene: Scene) -> Text? {
  match scene.beat {
    :give => match scene.crossing?.way {
      some(:up) => "You’ll have to take it back on a later night."
      some(:down) => "For her, this is the night that you give it."
      none => "It weighs nothing, so it needn’t come back."
    }
    :confess => memories_in([scene]).first().map(memory => {
      "Then she must, on {counted_by(:you, memory.night)} night: {memory.deed.task}."
    })
    else => none
  }
}
