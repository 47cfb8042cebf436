// A finished story as the text that goes after the # of a link. Each scene, greetings included, is
// eight hex digits that come from its name alone, so the rest of the script is free to change.
import codec
import fnv
import ./friendship { Friendship }
import ./nights { step_count }
import ./scene { Scene }
import ./script

fn code_of(scene: Scene) -> u32 { fnv.hash_32(scene.name) }

pub fn link_to(story: [Scene]) -> Text {
  var bytes = List<u8>()
  for scene in story { bytes.put_be32(code_of(scene)) }
  codec.hex(bytes)
}

// This is none unless the link holds a whole story that keeps the rules.
pub fn read_link(link: Str) -> Friendship? {
  bytes = try codec.from_hex(link)
  if bytes.size != 4 * step_count { return none }
  var story = List<Scene>()
  for step in 0..step_count {
    story.push(try scene_coded(script.scenes, try bytes.be32(4 * step)))
  }

  Friendship.after(Frozen.of(script.scenes), story)
}

// If two scenes shared a code, neither would be read, since the wrong one would show other lines.
fn scene_coded(scenes: [Scene], code: u32) -> Scene? {
  [only] = scenes.filter(scene => code_of(scene) == code) else return none
  only
}
