// You are seventy, with one night left. She is thirty, and has met you once.
import ../scene { Scene }
import ./notation { arrival, confession, eve, gesture, parting, question, you }

pub const scenes: List<Scene> = greetings + questions + gifts + confessions

const greetings: List<Scene> = [
  arrival(6, [
    eve("I nearly didn’t come out.").hurts(:you, "You said that once, and thought nothing of it."),
    you("I’d have climbed the stairs either way."),
    eve("I hardly know you, you know.").does([:hardly_know_you]),
  ]),
  parting(6, [
    eve("You’re out of breath."),
    you("It’s only the thin air.")
      .hurts(:her, "A poor excuse. I put it by, in case I ever need one."),
    eve("Your eyes are wet."),
  ]),
]

const questions: List<Scene> = [
  question(
    6,
    "lonely",
    you("Are you lonely up there?").does([:ask_after_her]),
    [
      eve("Only since your last night, when you asked me how I was.")
        .recalls(7, :ask_after_her)
        .hurts(:you, "So she was perfectly all right, until you.")
        .numbered(1),
    ],
    [you("Are you ever happy up there?"), eve("It’s very quiet, on a moon.")],
  ),
  question(
    6,
    "think",
    you("How have you been? What’s on your mind?").does([:ask_after_her]),
    [
      eve("That present, on your last night. I keep wondering what you meant by it.")
        .recalls(7, :take_back)
        .numbered(1),
      eve("You had empty hands on your last night, and still I went off with something.")
        .recalls(7, :bring_nothing)
        .numbered(2),
    ],
    [
      you("You look puzzled."),
      eve("You’re a very odd old person.").hurts(:you, "She used to call you her dear."),
    ],
  ),
  question(
    6,
    "end",
    you("Do I manage it well, at the end?")
      .hurts(:her, "The end of what? And then I see, and I say something stupid."),
    [
      eve("On your last night, you spoke as if you owed me something.")
        .recalls(7, :repay)
        .numbered(1),
    ],
    [
      you("I don’t know how I’ll find the words."),
      eve("You look like someone rehearsing a speech."),
    ],
  ),
].flatten()

const gifts: List<Scene> = [
  gesture(6, "tune", "Teach her a tune", [
    you("The end of this tune is just like the beginning.").does([:teach_tune]),
    eve("How will I know when it’s over?").hurts(:you, "The other person stops joining in."),
    you("Just hum along with me, for as long as it lasts."),
  ]),
]

const confessions: List<Scene> = [
  confession(6, "dark", [
    you("Last time, your lamp was out. I’ve been frightened ever since.")
      .recalls(5, :darken_lamp)
      .does([:show_fear]),
    eve("That doesn’t sound like me.").hurts(:you, "It doesn’t. She hasn’t enough to lose yet."),
    you("You’re going to be furious, and you’re allowed."),
  ]),
  confession(6, "there", [
    you("You once said, “There you are.” I’ve lived on it for twenty years.")
      .recalls(4, :know_you)
      .does([:quote_her]),
    eve("That’s a lot to live up to.").hurts(:you, "She has taken half a step back."),
    you("You’re the best thing that ever happened to me."),
  ]),
  confession(6, "goose", [
    you("You called me a goose once. Some days it’s all I can remember.")
      .recalls(2, :call_you_goose)
      .does([:quote_her]),
    eve("Is there somebody I should fetch?").hurts(:you, "Yes. Her, twenty years older."),
    you("My memory is going, Eve, and I’m frightened.")
      .does([:show_fear])
      .hurts(:her, "If you forget it before I get there, who has it in the meantime?"),
  ]),
  confession(6, "dance", [
    you("You called it dancing, what we did. I haven’t danced since.")
      .recalls(4, :call_it_dancing)
      .does([:quote_her]),
    eve("I don’t know any steps.").hurts(:you, "She didn’t then, either."),
    you("I’d ask you up, if I had the knees."),
  ]),
]
