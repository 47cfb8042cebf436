import ./nights { Beat }

// Something that one friend can remember the other doing, and the beat in which it's done. Most of
// yours can be done in several ways, so a memory narrows a choice more often than it makes it.
pub table Deed    | beat: Beat | task: Str {
  // She remembers these of you.
  ask_after_her   | :ask       | "Ask how she is"
  dance           | :give      | "Dance with her"
  bear_her_anger  | :give      | "Let her shout at you"
  teach_tune      | :give      | "Teach her a tune"
  bring_nothing   | :give      | "Come with empty hands"
  hand_up         | :give      | "Hand her a keepsake"
  take_back       | :give      | "Take back a keepsake"
  take_wool       | :give      | "Take back your scarf, as wool"
  take_pip        | :give      | "Take back your pear tree, as a pip"
  blame           | :confess   | "Blame her"
  show_devotion   | :confess   | "Tell her what she is to you"
  lie             | :confess   | "Lie to her"
  tell_truth      | :confess   | "Tell her the truth"
  comfort         | :confess   | "Try to comfort her"
  tell_ending     | :confess   | "Tell her how it ends"
  show_fear       | :confess   | "Let her see you frightened"
  quote_her       | :confess   | "Quote her own words to her"
  say_goodbye     | :confess   | "Say goodbye"
  repay           | :confess   | "Tell her what you owe her"

  // You remember these of her.
  name_you        | :arrive    | "Call you <name>"
  name_herself    | :arrive    | "Tell you her name"
  call_out        | :arrive    | "Say “I’m right here”"
  hold_on         | :give      | "Hold on to your hand"
  cry             | :part      | "Cry in front of you"
  smile           | :part      | "Smile"
  call_it_lovely  | :part      | "Call it a lovely night"
  promise_lamp    | :arrive    | "Keep the lamp lit"
  promise_time    | :arrive    | "Say that you have so much time"
  play_along      | :give      | "Ask “Noon who?”"
  mention_coat    | :part      | "Tell you to get a coat"
  call_you_goose  | :part      | "Call you a goose"
  sit_with_you    | :arrive    | "Sit with you in the snow"
  drag_feet       | :part      | "Drag her feet for you"
  know_you        | :arrive    | "Say “There you are”"
  call_it_dancing | :give      | "Call it dancing"
  be_happy        | :part      | "Be as happy as you are"
  darken_lamp     | :arrive    | "Let her lamp go out"
  hardly_know_you | :arrive    | "Say that she hardly knows you"
}

// Deeds that one person can't both do in one scene. Gifts aren't listed, since what a scene carries
// settles those.
pub fn are_opposed(one: Deed, other: Deed) -> Bool {
  rules_out(one, other) or rules_out(other, one)
}

table rules_out(one: Deed, other: Deed) -> Bool {
  :lie          | :tell_truth      => true
  :promise_lamp | :darken_lamp     => true
  :know_you     | :hardly_know_you => true
  _             | _                => false
}
