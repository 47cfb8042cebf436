// What follows the last line of each reading.
import ../aches { ache_count }
import ../game
import ../nights { night_count }
import ../reading { reading }
import ./turning { Onward }

pub view Ending() {
  live line_count = reading(game.friendship.told(), game.reader).size

  <section class="ending by-{game.reader.other().name}">
    match game.reader {
      :you => {
        <h2>"For her, it has just begun."</h2>
        <p>
          "You did everything that she remembered. The two of you spoke {@line_count} lines in all, and she heard every one, from the last to the first."
        </p>
        <Onward reader={:her} night={night_count}>"Read it in her order"</Onward>
      }
      :her => {
        yours = ache_count(game.friendship.told(), :you)
        hers = ache_count(game.friendship.told(), :her)
        <h2>"For you, it has just begun."</h2>
        <p>
          "They were the same {@line_count} lines. {yours} of them hurt you, and a different {hers} hurt her."
        </p>
        <Onward reader={:you} night={1}>"Read it in your order"</Onward>
      }
    }
  </section>
}
