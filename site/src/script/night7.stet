// You are eighty, and will never see her again. She is twenty, and has nothing to recall.
import ../scene { Scene }
import ./notation { arrival, confession, eve, gesture, parting, question, you }

pub const scenes: List<Scene> = greetings + questions + gifts + confessions

// These are the first night's greetings from the other side, so both readings end on the same
// words.
const greetings: List<Scene> = [
  arrival(7, [
    you("Look at you. Twenty years old."),
    eve("You’re crying."),
    you("It’s a lovely night to meet someone.").hurts(:you, "So this is what it cost her."),
    eve("What a strange thing to say."),
  ]),
  parting(7, [
    eve("Your name?"),
    you("<name>. You’ll have it by heart.")
      .for_a_palindrome("<name>. It’s the same from either end."),
    eve("I’m sorry. I don’t know you.")
      .hurts(:you, "You said it to her first. You had no idea what you were holding."),
    you("I’m here, Eve. I’m right here."),
    eve("Hello? Is somebody there?").hurts(
      :you,
      "The last thing you ever hear her say. You go on answering until the sun is up.",
    ),
  ]),
]

const questions: List<Scene> = [
  question(
    7,
    "remember",
    you("Do you remember me at all?").hurts(:her, "I try. I actually try, you want it so much."),
    [eve("Not yet.").hurts(:you, "You knew. You had to ask.").numbered(1)],
    [you("Is it time for you to go?"), eve("The sky is turning.")],
  ),
  question(
    7,
    "frightened",
    you("How are you? Are you frightened?").does([:ask_after_her]),
    [eve("A little. It’s all so new.").numbered(1)],
    [
      you("Are you looking forward to it?"),
      eve("I have sixty years of sky ahead of me.")
        .hurts(:you, "And you’re in all of them, and can’t go."),
    ],
  ),
  question(
    7,
    "need",
    you("How are you settling in? Have you all that you need?").does([:ask_after_her]),
    [eve("I have a lamp and a moon. What else is there?").numbered(1)],
    [
      you("You might want a friend, some day.")
        .hurts(:her, "I hadn’t known that anything was missing."),
      eve("I expect I’ll do very well on my own.").hurts(:you, "She would have, too."),
    ],
  ),
].flatten()

const gifts: List<Scene> = [
  gesture(7, "view", "Leave her the view", [
    you("That’s the river, and that’s the town. I’m leaving them to you.").does([:bring_nothing]),
    eve("Won’t you be wanting them?").hurts(:you, "Not for very much longer."),
    you("You’d better have the stars."),
  ]),
  gesture(7, "handshake", "Offer her a handshake", [
    eve("I ought to be seeing to my lamp."),
    you("Don’t let go just yet.").does([:bring_nothing]),
    eve("How do you do.").hurts(:you, "Sixty years, and she gives you her best manners."),
  ]),
]

const confessions: List<Scene> = [
  confession(7, "name", [
    you("You left your name with me sixty years ago. I’m only bringing it back.")
      .recalls(1, :name_herself)
      .does([:repay]),
    eve("I’ve never had a name before.")
      .hurts(:you, "Then nobody chose it. It has only ever been passed between you."),
    you("I’d like to call you Eve, if I may."),
  ]),
  confession(7, "thanks", [
    you("You sat with me on the worst night of my life. I owe you for that.")
      .recalls(3, :sit_with_you)
      .does([:repay]),
    eve("But I haven’t done anything yet.")
      .hurts(:you, "It’s all still in her, like the pears in a pip."),
    you("Goodbye, Eve. You’ve been a wonderful friend.").does([:say_goodbye]),
  ]),
  confession(7, "goodbye", [
    you("Last time, you said you hardly knew me. I’d give anything for hardly.")
      .recalls(6, :hardly_know_you),
    eve("But we’ve only just met.").hurts(:you, "It does feel like that."),
    you("I’ve come to say goodbye.")
      .does([:say_goodbye])
      .hurts(:her, "I suppose that it’s how they say hello, down there."),
  ]),
]
