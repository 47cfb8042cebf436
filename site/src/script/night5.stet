// You are sixty. She is forty, and has just worked out how it has to end.
import ../scene { Scene }
import ./notation { arrival, confession, eve, gesture, parting, question, you }

pub const scenes: List<Scene> = greetings + questions + gifts + confessions

const greetings: List<Scene> = [
  arrival(5, [
    you("You’re angry with me."),
    eve("I’ve done the arithmetic. It ends with you not knowing me."),
    you("Your lamp is out, Eve.")
      .hurts(:you, "You hadn’t known how much of your life you saw by it."),
    eve("What does it matter?").does([:darken_lamp]),
  ]),
  parting(5, [
    you("I’ll be here, lamp or no lamp."),
    eve("That’s easy for you to say.").hurts(:you, "You have two nights left. She has four."),
    you("It’s worth it, Eve. All of it."),
  ]),
]

const questions: List<Scene> = [
  question(
    5,
    "done",
    you("What have I done to you?"),
    [
      eve("On your sixth night, you told me my own words before I’d thought of them.")
        .recalls(6, :quote_her)
        .numbered(1),
    ],
    [
      you("I never meant to trap you."),
      eve("I’d like one thing in my life to be my own idea.")
        .hurts(:you, "Every fond thing you ever said to her was an order."),
    ],
  ),
  question(
    5,
    "rather",
    you("Would you rather we had never met?"),
    [
      eve("On your last night, you said goodbye, and let me think it was hello.")
        .recalls(7, :say_goodbye)
        .numbered(1),
    ],
    [
      you("I only want to spare you."),
      eve("A person ought to be warned.")
        .hurts(:you, "You wait for her to say no. She knows that you’re waiting."),
    ],
  ),
  question(
    5,
    "glad",
    you("Is there anything you’re glad of?"),
    [
      eve("On your sixth night, you asked about me, and waited for the answer.")
        .recalls(6, :ask_after_her)
        .numbered(1),
    ],
    [
      you("I’m not much good to you.")
        .hurts(:her, "I wanted to wound you, and now that I have, I’d like it back."),
      eve("I can’t even hate you properly."),
    ],
  ),
].flatten()

const gifts: List<Scene> = [
  gesture(5, "shout", "Give her someone to shout at", [
    you("Go on. I can bear it.").does([:bear_her_anger]),
    eve("I wish there were nobody down there at all!")
      .hurts(:you, "It turns out that you can only just bear it."),
    you("I’m not going anywhere."),
  ]),
]

const confessions: List<Scene> = [
  confession(5, "lie", [
    you("You called your last night lovely. It didn’t hurt you at all.")
      .recalls(1, :call_it_lovely)
      .does([:lie, :tell_ending]),
    eve("Say that again, and look at me.")
      .hurts(:you, "You can still see the tears. You look at her anyway."),
    you("There’s nothing to be afraid of.").does([:comfort]),
  ]),
  confession(5, "truth", [
    you("On your last night you said, “I’m right here,” and I looked straight past you.")
      .recalls(1, :call_out)
      .does([:tell_truth, :tell_ending]),
    eve("Couldn’t you lie, just once?")
      .hurts(:you, "You could have. You’ll wonder about it for ten years."),
    you("It’s going to be as bad as you think."),
  ]),
  confession(5, "happy", [
    you("At fifty, you had never been so happy. I was there.")
      .recalls(4, :be_happy)
      .does([:tell_truth]),
    eve("I don’t see how I get there from here.")
      .hurts(:you, "She only has to wait. It’s you who can’t get there."),
    you("It will hurt, and you’ll light that lamp again anyway.").does([:comfort]),
  ]),
]
