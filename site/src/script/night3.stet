// You are forty, and your father has died. She is sixty.
import ../scene { Scene }
import ./notation { arrival, confession, eve, gesture, parting, question, you }

pub const scenes: List<Scene> = greetings + questions + gifts + confessions

const greetings: List<Scene> = [
  arrival(3, [
    you("I’m no company tonight."),
    eve("Then I’ll just sit here with you.").does([:sit_with_you]),
    you("We bury my father in the morning.")
      .hurts(:you, "It’s the first time that you’ve said it aloud."),
    eve("Oh, my dear. Say whatever you need to."),
  ]),
  parting(3, [
    you("Stay a little longer.").hurts(:her, "It’s the last time that you’ll ask. I can tell."),
    eve("I’m dragging both feet, <name>.").does([:drag_feet]),
    you("That moon of yours goes too fast."),
  ]),
]

const questions: List<Scene> = [
  question(
    3,
    "happy",
    you("Am I ever happy again?")
      .hurts(:her, "You have the fireflies still to come. I’ve had mine."),
    [
      eve("On your fourth night, I handed you a keepsake, and you glowed like a stove.")
        .recalls(4, :hand_up)
        .numbered(1),
      eve("On your fourth night, you told me what I am to you, and you shone.")
        .recalls(4, :show_devotion)
        .numbered(2),
    ],
    [you("I can’t imagine being warm."), eve("It won’t always be winter.")],
  ),
  question(
    3,
    "lose",
    you("Am I going to lose you too?"),
    [
      eve("On your last night, you came with empty hands, and stayed till dawn.")
        .recalls(7, :bring_nothing)
        .numbered(1),
      eve("On your last night, you said goodbye so gently that I took it for hello.")
        .recalls(7, :say_goodbye)
        .numbered(2),
    ],
    [
      you("Everybody leaves in the end.").hurts(:her, "Some of them leave in the beginning."),
      eve("You have me.").hurts(:you, "You notice that she hasn’t said no."),
    ],
  ),
  question(
    3,
    "use",
    you("What use am I to anyone?"),
    [
      eve("On your fifth night, you let me scream at you, and you stayed.")
        .recalls(5, :bear_her_anger)
        .numbered(1),
      eve("On your fifth night, I was past comforting, and you tried anyway.")
        .recalls(5, :comfort)
        .numbered(2),
    ],
    [
      you("I’ll never be able to repay this.").hurts(:her, "This is the repayment."),
      eve("Lean on me. It’s my turn."),
    ],
  ),
].flatten()

const gifts: List<Scene> = [
  gesture(3, "silence", "Share a silence with her", [
    you("I have nothing to give you tonight."),
    eve("This is plenty.")
      .hurts(:her, "It has to be. After tonight, our silences will be awkward ones."),
    you("Can we just watch the snow?"),
  ]),
]

const confessions: List<Scene> = [
  confession(3, "coat", [
    you("You told me to get a proper coat. This one is his.").recalls(2, :mention_coat),
    eve("You’ll grow into it.").hurts(:you, "There’s a peppermint in the pocket."),
    you("I’m the oldest one in the family now."),
  ]),
  confession(3, "blame", [
    you("You said I had so much time. You could have warned me.")
      .recalls(2, :promise_time)
      .does([:blame]),
    eve("I’m sorry. I’m going to be so sorry."),
    you("I never went to see him. I thought there was no hurry.")
      .hurts(:you, "He lived four streets away."),
  ]),
  confession(3, "lamp", [
    you("You said you’d keep the lamp lit. I look for it every night.").recalls(2, :promise_lamp),
    eve("Then I’ll trim the wick."),
    you("I can’t bear the dark just now."),
  ]),
  confession(3, "hand", [
    you("The night we met, you wouldn’t let go of my hand. I understand it now.")
      .recalls(1, :hold_on),
    eve("I wish you didn’t have to.").hurts(:you, "You had wiped that hand on your trousers."),
    you("I keep thinking about last times."),
  ]),
]
