// Which lines hurt whom. Some hurt her only because you mentioned them, and so made her say them.
import ./deeds { Deed }
import ./ledger { promises_kept_by }
import ./nights { Person, Step }
import ./reading { reading }
import ./scene { Line, Scene }

// What the reader thinks at this line, if it's one that hurts them.
pub fn thought_at(story: [Scene], reader: Person, step: Step, line: Line) -> Text? {
  if line.ache is some(ache) and ache.person == reader { return ache.thought }
  if line.speaker != reader { return none }
  costs = promises_kept_by(story, step, line).filter_map(it => cost_to_her(it.memory.deed))
  if costs.is_empty() { none } else { costs.join(" ") }
}

pub fn ache_count(story: [Scene], reader: Person) -> Int {
  reading(story, reader).count(it => thought_at(story, reader, it.step, it.line) is not none)
}

table cost_to_her(deed: Deed) -> Str? {
  :name_you        => "You’ll think that I’m mad. You told me so. I say it as clearly as I can."
  :name_herself    => "You told me that I would have to. Keep it. I won’t be needing it."
  :call_out        => "You told me that you would look straight past me. I still thought that you might not."
  :hold_on         => "You won’t understand this for twenty years. I hold on for all twenty."
  :cry             => "You told me that I cried. I’m grateful. I could never have managed otherwise."
  :smile           => "It’s the only reason you’ll come back. So I smile, and my whole life hangs from it."
  :call_it_lovely  => "You told me that this wouldn’t hurt at all. Oh, you liar. Thank you."
  :promise_lamp    => "You shrug. You’ve no idea how much you’re going to need it."
  :promise_time    => "Your father is alive tonight. I could say “go and see him.” I say what you told me I said."
  :play_along      => "I told you that I could take it. I can, just."
  :mention_coat    => "I know whose coat it will be. He’s wearing it now."
  :call_you_goose  => "One day this is all that you’ll have left of me. I put everything into it."
  :sit_with_you    => "I’ve been told what this will mean to you. I’m terrified of sitting wrong."
  :drag_feet       => "There goes your life by the sea. I could keep quiet, and I don’t."
  :know_you        => "I’ve dreaded this line for twenty years, and it just falls out of me."
  :call_it_dancing => "It’s your last dance. I try to make it a long one."
  :be_happy        => "You told me so, and I didn’t believe you. You didn’t say how short it was."
  :darken_lamp     => "I know that it will frighten you for ten years. I know, and I leave it dark."
  :hardly_know_you => "You said that you’d give anything for this. It seems so little."
  else             => none
}
