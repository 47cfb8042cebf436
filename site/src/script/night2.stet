// You are thirty, and half believe that you dreamed her. She is seventy, with one night left.
import ../scene { Scene }
import ./notation { arrival, confession, eve, gesture, parting, question, you }

pub const scenes: List<Scene> = greetings + questions + gifts + confessions

const greetings: List<Scene> = [
  arrival(2, [
    you("I nearly didn’t come.")
      .hurts(:her, "All that I’ve had, and it hung on whether you minded the rain."),
    eve("I’ll keep the lamp lit either way.").does([:promise_lamp]),
    you("Ten years is a lot to ask of anyone."),
    eve("You’ll see, <name>. You have so much time.").does([:promise_time]),
  ]),
  parting(2, [
    you("I might come again. I’m not promising.")
      .hurts(:her, "You will. But I won’t see you come on purpose again."),
    eve("You need a proper coat, you goose.").does([:mention_coat, :call_you_goose]),
    you("It’s freezing on this tower."),
  ]),
]

const questions: List<Scene> = [
  question(
    2,
    "old",
    you("What am I like, when I’m old?")
      .hurts(:her, "I miss that person so much, and you’re standing in the way."),
    [
      eve("On your fifth night, I wanted a lie, and you told me the truth.")
        .recalls(5, :tell_truth)
        .numbered(1),
      eve("On your sixth night, you were frightened, and you let me see it.")
        .recalls(6, :show_fear)
        .numbered(2),
    ],
    [you("I’m not as brave as you think."), eve("You’re the bravest person I know.")],
  ),
  question(
    2,
    "present",
    you("What could I possibly give someone like you?")
      .hurts(:her, "Someone like me. I’ve become a kind of person."),
    [
      eve("On your sixth night, you gave me a ball of wool. I had never owned anything red.")
        .recalls(6, :take_wool)
        .numbered(1),
    ],
    [you("I’m hopeless at presents."), eve("You have a way of knowing what I need.")],
  ),
  question(
    2,
    "quarrel",
    you("Do we ever quarrel?"),
    [
      eve("On your third night, you blamed me for something, and you were right.")
        .recalls(3, :blame)
        .numbered(1),
    ],
    [
      you("I can’t imagine you doing any harm.").hurts(:her, "I’m three sentences away from it."),
      eve("Forgive me, when you can."),
    ],
  ),
].flatten()

const gifts: List<Scene> = [
  gesture(2, "joke", "Tell her a joke, backward", [
    you("Noon you all my life.").hurts(:her, "You think that it’s only a pun."),
    eve("Noon who?").does([:play_along]),
    you("Noon."),
    eve("Who’s there?"),
    you("Knock, knock."),
  ]),
]

const confessions: List<Scene> = [
  confession(2, "smile", [
    you("The night we met, you smiled. It’s the only reason I came back.")
      .recalls(1, :smile)
      .hurts(:her, "So I’m not even to look sorry."),
    eve("I’ll bear that in mind."),
    you("I’m no good with sad people.")
      .hurts(:her, "I had been saving something up to tell you. I put it away."),
  ]),
  confession(2, "name", [
    you("You called me <name>, that first night. I thought you were mad.").recalls(1, :name_you),
    eve("Does it bother you?"),
    you("<name> is what I call myself, when nobody’s listening.")
      .hurts(:her, "And all my life I thought it was your name."),
  ]),
  confession(2, "weathervane", [
    you("You cried, that first night. I haven’t given it a thought.").recalls(1, :cry),
    eve("You’re a dreadful liar."),
    you("I only came up to oil the weathervane.")
      .hurts(:her, "You have actually brought an oil can."),
  ]),
]
