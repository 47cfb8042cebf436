// On the moon a keepsake ages her way, so it comes back to you new. In her order, the night that
// you take it back is the night that you give it, and she returns it worn.
import ../scene { Scene }
import ./notation { eve, handover, you }

pub const scenes: List<Scene> = [
  handover(:scarf, :up, "Lend her your red scarf", [
    you("I’ve no idea who made this scarf.").does([:hand_up]),
    eve("Someone who was thinking of you, I expect."),
    you("It’s full of dropped stitches.")
      .hurts(:her, "One for each time that I looked up to see if you were there."),
  ]),
  handover(:scarf, :down, "Take back your scarf, as wool", [
    you("It’s only wool.")
      .does([:take_back, :take_wool])
      .hurts(:you, "All those dropped stitches. You never thought to ask whose."),
    eve("There’s about enough for a scarf."),
    you("Red has always been my color."),
  ]),
  handover(:tree, :up, "Lend her your potted pear tree", [
    you("It’s just a pear tree. It’s no trouble.")
      .does([:hand_up])
      .hurts(:her, "I sat up with it through every frost."),
    eve("It likes to be talked to."),
    you("It leans toward you, for some reason."),
  ]),
  handover(:tree, :down, "Take back your pear tree, as a pip", [
    you("A whole pear tree, blossom and all.").does([:take_back, :take_pip]),
    eve("In that little pip?"),
    you("It only needs time.").hurts(:you, "You stop yourself from working out how much."),
  ]),
  handover(:cup, :up, "Lend her your broken cup", [
    you("It’s only a broken cup.")
      .does([:hand_up])
      .hurts(:her, "I cried for a week when it slipped."),
    eve("Somebody loved it very clumsily."),
    you("The pattern has nearly worn away."),
  ]),
  handover(:cup, :down, "Take back your cup, unbroken", [
    you("There isn’t a crack in it.")
      .does([:take_back])
      .hurts(:you, "Nor any sign that she ever held it."),
    eve("I’d be so afraid of dropping it."),
    you("A cup is for using. Every day."),
  ]),
  handover(:candle, :up, "Lend her your candle stub", [
    you("There’s about a minute left in this candle.").does([:hand_up]),
    eve("A minute is worth saving.").hurts(:her, "I couldn’t bring myself to finish it."),
    you("Somebody has burned it almost to nothing."),
  ]),
  handover(:candle, :down, "Take back your candle, unburned", [
    you("This candle has never been lit.")
      .does([:take_back])
      .hurts(:you, "It’s a foot long. So that’s how much she missed you."),
    eve("It looks as if it would last forever."),
    you("It’s for the nights when you miss somebody."),
  ]),
]
