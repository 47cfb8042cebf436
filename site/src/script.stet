// Every scene that can be played.
import ./scene { Scene }
import ./script/keepsakes
import ./script/night1
import ./script/night2
import ./script/night3
import ./script/night4
import ./script/night5
import ./script/night6
import ./script/night7

pub const scenes: List<Scene> = [
  keepsakes.scenes,
  night1.scenes,
  night2.scenes,
  night3.scenes,
  night4.scenes,
  night5.scenes,
  night6.scenes,
  night7.scenes,
].flatten()

pub fn scene_named(name: Str) -> Scene? { scenes.first_where(scene => scene.name == name) }
