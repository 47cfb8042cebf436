// One scene's lines, with what each costs and whom it binds.
import ../aches { thought_at }
import ../game
import ../ledger { promises_kept_by }
import ../nights { Person, Step }
import ../picture/keepsakes { KeepsakeIcon }
import ../reading { Passage }
import ../scene { Line, Memory }
import ../script/narration
import ../wording { counted_by, name_of }
import ./words { Words }

pub view Exchange(passage: Passage) {
  <section class="exchange" id="step-{passage.step}" tabindex="-1">
    if game.friendship.told().get(passage.step)?.crossing is some(crossing) {
      <p class="direction">
        <KeepsakeIcon keepsake={crossing.keepsake} way={crossing.way}/>
        {narration.stage_direction(game.reader, crossing.keepsake, crossing.way)}
      </p>
    }
    for at, line in passage.lines key at {
      <SpokenLine step={passage.step} line={line} position={at}/>
    }
  </section>
}

view SpokenLine(step: Step, line: Line, position: Int) {
  live kept =
    promises_kept_by(game.friendship.told(), step, line).filter(it => it.debtor == game.reader)
  live thought = thought_at(game.friendship.told(), game.reader, step, line)

  <div
    class="line by-{line.speaker.name}"
    class.hurts={@thought is not none}
    style.animation-delay="{position * 280}ms"
  >
    <span class="speaker">{name_of(line.speaker)}</span>
    <p class="words"><Words words={line.words_for(game.player)}/></p>
    if @thought is some(thought) { <p class="thought">{thought}</p> }
    if line.memory is some(memory) { <Binding debtor={line.speaker.other()} memory={memory}/> }
    for obligation in @kept {
      <p class="tag kept by-{obligation.debtor.name}">
        "Kept, from {counted_by(game.reader, obligation.said_on)} night: "
        <b><Words words={obligation.memory.deed.task}/></b>
      </p>
    }
  </div>
}

view Binding(debtor: Person, memory: Memory) {
  <p class="tag owed by-{debtor.name}">
    match debtor {
      :you => "You must, on {counted_by(:you, memory.night)} night: "
      :her => "She must, on {counted_by(game.reader, memory.night)} night: "
    }
    <b><Words words={memory.deed.task}/></b>
  </p>
}
