// You are twenty and have never seen her. She is eighty, and will never see you again.
import ../scene { Scene }
import ./notation { arrival, confession, eve, gesture, parting, question, you }

pub const scenes: List<Scene> = greetings + questions + gifts + confessions

const greetings: List<Scene> = [
  arrival(1, [
    you("Hello? Is somebody there?")
      .hurts(:her, "The last thing I ever hear you say. I go on answering, all the way up."),
    eve("I’m here, <name>. I’m right here.").does([:name_you, :call_out]),
    you("I’m sorry. I don’t know you.")
      .hurts(:her, "I said it to you first. I had no idea what I was holding."),
    eve("Eve. It’s the same from either end.").does([:name_herself]),
    you("Your name?"),
    eve("Only easy questions tonight, please."),
  ]),
  parting(1, [
    eve("Look at you. Twenty years old."),
    you("You’re crying."),
    eve("It’s only the thin air.").does([:cry]),
    you("You’re smiling."),
    eve("It’s a lovely night to meet someone.").does([:smile, :call_it_lovely]),
  ]),
]

const questions: List<Scene> = [
  question(
    1,
    "again",
    you("Will I see you again?")
      .hurts(:her, "You will. Six times. Don’t ask it the other way round."),
    [eve("On your fourth night, you danced with me.").recalls(4, :dance).numbered(1)],
    [you("I don’t dance."), eve("You have a dancer’s feet.")],
  ),
  question(
    1,
    "look",
    you("Why are you looking at me like that?"),
    [
      eve("On your last night, you gave me a pear pip. It was my first present.")
        .recalls(7, :take_pip)
        .numbered(1),
    ],
    [
      you("I think you have the wrong person.").hurts(:her, "I have only ever had the one."),
      eve("You’re the kindest person I know."),
    ],
  ),
  question(
    1,
    "friends",
    you("Are we friends, where you come from?").hurts(:her, "Where I come from is you."),
    [
      eve("On your fifth night, you lied to me, and I lived on it for years.")
        .recalls(5, :lie)
        .numbered(1),
    ],
    [you("I never tell lies."), eve("You have such an honest face.")],
  ),
].flatten()

const gifts: List<Scene> = [
  gesture(1, "handshake", "Offer her a handshake", [
    you("How do you do.").hurts(:her, "Sixty years, and you give me your best manners."),
    eve("Don’t let go just yet.").does([:hold_on]),
    you("I ought to be getting home."),
  ]),
]

// You have no past with her yet, so these bind her to nothing.
const confessions: List<Scene> = [
  confession(1, "friendless", [
    you("I don’t really have any friends.").hurts(:her, "You have one for a few minutes more."),
    eve("Give it time."),
    you("I expect I’ll forget all about this."),
  ]),
  confession(1, "heights", [
    you("I’m frightened of heights."),
    eve("You can stand further back, if you like."),
    you("I’m a little frightened of you.")
      .hurts(:her, "I had been about to put my arms round you."),
  ]),
  confession(1, "leaving", [
    you("I’m leaving this town the first chance I get."),
    eve("I rather like the view."),
    you("There’s nobody here worth staying for.")
      .hurts(:her, "You say it straight to my face, and mean no harm."),
  ]),
]
