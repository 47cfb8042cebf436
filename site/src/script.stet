// Every scene that can be played.
import ./scene { Scene }
import ./script/night1
import ./script/night2
import ./script/night3
import ./script/night4

pub const scenes: List<Scene> = night1.scenes + night2.scenes + night3.scenes + night4.scenes
