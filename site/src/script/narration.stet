// The words that nobody speaks. Yours are told to you, and hers are her own.
import ../nights { Night, Person }
import ../scene { Keepsake, Way }

pub table title(reader: Person, night: Night) -> Str {
  :you | 1 => "A stranger who knows you"
  :you | 2 => "The rain"
  :you | 3 => "The snow"
  :you | 4 => "The fireflies"
  :you | 5 => "The dark moon"
  :you | 6 => "The stairs"
  :you | _ => "A friend who doesn’t"
  :her | 7 => "A stranger who knows me"
  :her | 6 => "The fog"
  :her | 5 => "The arithmetic"
  :her | 4 => "The fireflies"
  :her | 3 => "My turn"
  :her | 2 => "The goose"
  :her | _ => "A friend who doesn’t"
}

pub table opening(reader: Person, night: Night) -> Str {
  :you | 1 => "You have climbed the old tower to be alone. A small moon rises on the wrong side of the sky and stops just overhead. An old woman is standing on the underside of it, beside a lamp."
  :you | 2 => "You have a job that you don’t care for, and have nearly persuaded yourself that it was a dream. You’re only up here to prove it."
  :you | 3 => "The house is full of relatives and covered dishes. You slip out without telling anyone, and yours are the only footprints on the hill."
  :you | 4 => "Midsummer. You take the stairs two at a time. She is waving before the moon has cleared the trees."
  :you | 5 => "You have been saving up things to tell her for ten years. The moon comes in on a gale, so dark that you find it only by the stars that it hides."
  :you | 6 => "There are ninety steps, and you now know each of them personally. A young woman looks out of the fog, as one looks at a neighbor."
  :you | _ => "You began climbing at dusk, to be sure of the top by dawn. You have on your good clothes. You’ve been practicing your face."
  :her | 7 => "I have had the moon for one night, and have just learned to trim the lamp. A world comes by. It has a tower hanging from it, and on the tower is somebody very old, already calling."
  :her | 6 => "Ten years of quiet, and I’ve spent too much of it wondering about you. Here is the tower again. You look a little better than you did."
  :her | 5 => "You are younger each time, and each time you have less of me to remember. I’ve counted it out on my fingers. Then I did something about the lamp."
  :her | 4 => "I was angry for six years, and then I missed you. It’s midsummer down there. I am waving before I’ve cleared the trees."
  :her | 3 => "I have been saving up things to tell you for ten years. Then I see one line of footprints in the snow, and the way that you’re standing."
  :her | 2 => "My knees know when the tower is near. You’re there in the rain with your arms folded, looking at me as one looks at a bill."
  :her | _ => "I have polished the lamp and put on my good dress. I’ve been practicing my face. There’s somebody very young on the tower, who has come up to be alone."
}

// A night's last words, once the moon has gone.
pub table closing(reader: Person, night: Night) -> Str {
  :you | 1 => "The moon sets in the east. You think that she was a bit much."
  :you | 2 => "You stay until the lamp is out of sight, and get thoroughly wet."
  :you | 3 => "You go down. It isn’t better, but it can be carried."
  :you | 4 => "Neither of you is the first to look away."
  :you | 5 => "You can’t tell when she has gone, so you stay until morning."
  :you | 6 => "She nods, pleasantly. You start down the ninety steps."
  :you | _ => "The moon goes on, toward everything that you’ve already had."
  :her | 7 => "The tower slides away. I think that you were a bit much."
  :her | 6 => "I watch until the fog closes, for no particular reason."
  :her | 5 => "I turn my back. In the dark, I can still tell that you’re there."
  :her | 4 => "Neither of us is the first to look away."
  :her | 3 => "I never did tell you my things. There won’t be anyone to tell them to."
  :her | 2 => "You’re looking at your watch. I look at you."
  :her | _ => "You go down the stairs, toward everything that I’ve already had."
}

// Whichever way the story is read, a keepsake is first given to her and later given back.
pub table stage_direction(reader: Person, keepsake: Keepsake, way: Way) -> Str {
  :you | :scarf  | :up   => "You unwind your red scarf and pass it up. She holds it like something that she has lost."
  :you | :scarf  | :down => "She hands down your scarf. The years up there have unknitted it."
  :you | :tree   | :up   => "You heave the pear tree up to her, pot and all."
  :you | :tree   | :down => "She hands down your pear tree. It has grown all the way back into a pip."
  :you | :cup    | :up   => "You pass up the pieces of a blue cup, one at a time."
  :you | :cup    | :down => "She hands down your cup. At some point up there, it leapt off the floor whole."
  :you | :candle | :up   => "You pass up the stub of a candle."
  :you | :candle | :down => "She hands down your candle. It has been growing taller every night."
  :her | :scarf  | :down => "You give me a ball of red wool. I’ll have to learn to knit."
  :her | :scarf  | :up   => "I give you back your wool. It’s a scarf now, more or less."
  :her | :tree   | :down => "You give me a pear pip. I’ll find something to plant it in."
  :her | :tree   | :up   => "I give you back your pip. It’s in blossom."
  :her | :cup    | :down => "You give me a perfect blue cup."
  :her | :cup    | :up   => "I give you back your cup, one piece at a time."
  :her | :candle | :down => "You give me a tall white candle."
  :her | :candle | :up   => "I give you back what’s left of your candle."
}
