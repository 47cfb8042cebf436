// You are both fifty, and each has three nights behind and three ahead.
import ../scene { Scene }
import ./notation { arrival, confession, eve, gesture, parting, question, you }

pub const scenes: List<Scene> = greetings + questions + gifts + confessions

const greetings: List<Scene> = [
  arrival(4, [
    you("There you are."),
    eve("There you are.").does([:know_you]),
    you("Fifty, the pair of us. Just this once."),
    eve("Tonight you know exactly as much as I do."),
  ]),
  parting(4, [
    you("The next time I see you, you’ll know me less.")
      .hurts(:her, "I had thought I was the only one counting."),
    eve("I was about to say the same.").does([:be_happy]),
    you("I have never been so happy.")
      .hurts(:you, "You hear it as you say it. This is the top of the hill."),
  ]),
]

const questions: List<Scene> = [
  question(
    4,
    "worst",
    you("What’s the worst that’s still to come?"),
    [
      eve("On your fifth night, you told me how it ends for me.")
        .recalls(5, :tell_ending)
        .numbered(1),
    ],
    [
      you("We could just not talk about it.")
        .hurts(:her, "You glance down at the churchyard. So that’s mine."),
      eve("There’s weather coming, on both sides of us."),
    ],
  ),
  question(
    4,
    "begin",
    you("How does it begin, for you?"),
    [
      eve("On your last night, a stranger put a present in my hands.")
        .recalls(7, :take_back)
        .numbered(1),
      eve("On your last night, a stranger asked how I was. Nobody ever had.")
        .recalls(7, :ask_after_her)
        .numbered(2),
    ],
    [
      you("I wish I could see your half.").hurts(:you, "You will. You’re the stranger."),
      eve("Between us, we have the whole story."),
    ],
  ),
  question(
    4,
    "best",
    you("Is this the best it gets?"),
    [
      eve("On your sixth night, you taught me a tune. That comes close.")
        .recalls(6, :teach_tune)
        .numbered(1),
      eve("On your sixth night, you had my words by heart. That comes close.")
        .recalls(6, :quote_her)
        .numbered(2),
    ],
    [
      you("Nothing could come near tonight.")
        .hurts(:her, "And you’ve seen all the nights that I have left."),
      eve("Look at the fireflies, <name>."),
    ],
  ),
].flatten()

const gifts: List<Scene> = [
  gesture(4, "dance", "Give her this dance", [
    you("Whenever I step forward, you step back.").does([:dance]),
    eve("I believe that’s called dancing.").does([:call_it_dancing]),
    you("We’re only holding on, and trying not to fall."),
  ]),
]

const confessions: List<Scene> = [
  confession(4, "love", [
    you("You sat with me in the snow. I’ve loved you ever since.")
      .recalls(3, :sit_with_you)
      .does([:show_devotion])
      .hurts(:her, "Ever since. So now I know the night that it stops."),
    eve("What terrible timing we have."),
    you("You’re the best friend I’ll ever have."),
  ]),
  confession(4, "stayed", [
    you("You dragged your feet for me once. For that, I turned down a life by the sea.")
      .recalls(3, :drag_feet),
    eve("I would never ask that of you.")
      .hurts(:you, "You still have the letter. It smells of salt."),
    you("You’re my home, and I’m staying on this hill for good.").does([:show_devotion]),
  ]),
  confession(4, "secret", [
    you("I’ve seen your last night. You had to tell me your name.")
      .recalls(1, :name_herself)
      .hurts(:her, "I knew it the way one knows a sum. I hadn’t pictured it."),
    eve("Some things you could keep to yourself."),
    you("I don’t want any secrets between us."),
  ]),
  confession(4, "joke", [
    you("You once had to say “Noon who?” for a joke. I think about it constantly.")
      .recalls(2, :play_along),
    eve("I expect I can take it."),
    you("I’m sorry for how young I’m going to be.").hurts(:her, "I was about to say that, too."),
  ]),
]
