// One night, from its title to the choice or the parting that it has reached.
import ../game
import ../nights { night_of }
import ../offers { is_chosen }
import ../reading { passages_of_night }
import ../script/narration
import ../wording { counted_by }
import ./choices { Choices }
import ./endings { Ending }
import ./going_back { GoneBack, WayBack }
import ./turning { Onward }
import ./transcript { Exchange }

pub view Chapter() {
  live heard = passages_of_night(game.friendship.told(), game.reader, game.night)

  <article>
    <header>
      <p class="eyebrow">
        "{counted_by(game.reader, game.night)} night · {counted_by(game.reader.other(), game.night)}"
      </p>
      <h1 id="title" tabindex="-1">{narration.title(game.reader, game.night)}</h1>
    </header>
    <p class="narration">{narration.opening(game.reader, game.night)}</p>
    for passage in @heard {
      if game.can_go_back and is_chosen(passage.step) { <WayBack step={passage.step}/> }
      <Exchange passage={passage}/>
    }
    if game.gone_back_to is some(step) and game.title is some(title) {
      <GoneBack step={step} title={title}/>
    }
    if game.friendship.next_step() is some(step) and night_of(step) == game.night {
      <Choices key={step} step={step}/>
    } else {
      <Parting/>
    }
  </article>
}

view Parting() {
  <footer class="after-the-lines by-{game.reader.name}">
    <p class="narration">{narration.closing(game.reader, game.night)}</p>
    if game.reader.night_after(game.night) is some(next) {
      <Onward reader={game.reader} night={next}>"Wait ten years"</Onward>
    } else {
      <Ending/>
    }
  </footer>
}
