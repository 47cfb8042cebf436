// A finished story as the text that goes after the # of a link. Each scene, greetings included, is
// eight hex digits that come from its name alone, so the rest of the script is free to change.
//
// Unless you're Noon, the story comes after your name in hex and a dash. If the name came last, a
// link that was cut short could be read as Noon's.
import codec
import fnv
import ./friendship { Friendship }
import ./nights { step_count }
import ./player { Player, noon }
import ./scene { Scene }
import ./script

pub data Sent { friendship: Friendship, player: Player }

pub fn link_to(story: [Scene], player: Player) -> Text {
  if player == noon { write_story(story) } else { "{codec.hex(player)}-{write_story(story)}" }
}

pub fn read_link(link: Str) -> Sent? {
  claim if result is some(sent) { sent.friendship.steps_taken == step_count }
  claim terminates
  claim never panics except ["deep recursion"]

  (name, some(story)) = link.cut('-')
    else return Sent { friendship: try read_story(link), player: noon }

  bytes = try codec.from_hex(name)
  Sent { friendship: try read_story(story), player: try Player.of(try bytes.utf8()) }
}

fn code_of(scene: Scene) -> u32 { fnv.hash_32(scene.name) }

spec fn holds(link: Str, story: [Scene]) -> Bool {
  codec.from_hex(link) is some(bytes)
    and bytes.size == 4 * story.size
    and every step, scene in story { bytes.be32(4 * step) == code_of(scene) }
}

fn write_story(story: [Scene]) -> Text {
  claim result.size == 8 * story.size
  claim holds(result, story)

  var bytes = List<u8>()
  for step, scene in story {
    invariant bytes.size == 4 * step
    invariant every done in 0..step { bytes.be32(4 * done) == code_of(story[done]) }

    bytes.put_be32(code_of(scene))
  }

  codec.hex(bytes)
}

// This is none unless the link holds a whole story that keeps the rules.
fn read_story(link: Str) -> Friendship? {
  claim if result is some(sent) { sent.steps_taken == step_count and holds(link, sent.told()) }
  claim if result is some(sent) {
    every scene in sent.told() { has_its_own_code(script.scenes, scene) }
  }

  claim terminates
  claim never panics except ["deep recursion"]

  bytes = try codec.from_hex(link)
  if bytes.size != 4 * step_count { return none }
  var story = List<Scene>()
  for step in 0..step_count {
    story.push(try scene_coded(script.scenes, try bytes.be32(4 * step)))
  }

  Friendship.after(Frozen.of(script.scenes), story)
}

// If two scenes shared a code, neither would be read, since the wrong one would show other lines.
fn scene_coded(scenes: [Scene], code: u32) -> Scene? {
  claim if result is some(scene) { code_of(scene) == code and has_its_own_code(scenes, scene) }

  [only] = scenes.filter(scene => code_of(scene) == code) else return none
  only
}

spec fn has_its_own_code(scenes: [Scene], scene: Scene) -> Bool {
  every other in scenes { code_of(other) != code_of(scene) or other == scene }
}

// The harm to rule out is a link that shows a story, or a name, which its sender never saw.
pub proof fn a_link_is_its_senders_story(sender: Friendship, player: Player) {
  require sender.script.value == script.scenes
  claim link_to(sender.told(), player).size <= if player == "Noon" { 280 } else { 441 }
  claim if read_link(link_to(sender.told(), player)) is some(sent) {
    sent.friendship.told() == sender.told() and sent.player == player
  }
}

// Nor may one that's cut short lose the name, and pass for somebody else's.
pub proof fn a_link_cut_short_is_refused(sender: Friendship, player: Player, start: Str) {
  spec link = link_to(sender.told(), player)

  require link.starts_with(start) and start.size < link.size

  claim read_link(start) is none
}
