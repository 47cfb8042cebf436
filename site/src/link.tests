import ./coherence { is_coherent }
import ./player { player_from }
import ./sample_games { played_at_random }

fn story_of(names: [Text]) -> List<Scene> {
  names.map(name => script.scene_named(name) else panic("{name} isn't in the script"))
}

const long_story: List<Scene> = story_of([
  "1 arrival", "1 ask again 1", "scarf up", "1 confess heights", "1 parting",
  "2 arrival", "2 ask quarrel 1", "2 give joke", "2 confess smile", "2 parting",
  "3 arrival", "3 ask use 1", "3 give silence", "3 confess blame", "3 parting",
  "4 arrival", "4 ask begin 1", "4 give dance", "4 confess love", "4 parting",
  "5 arrival", "5 ask glad 1", "5 give shout", "5 confess lie", "5 parting",
  "6 arrival", "6 ask lonely 1", "6 give tune", "6 confess goose", "6 parting",
  "7 arrival", "7 ask frightened 1", "scarf down", "7 confess goodbye", "7 parting",
])

// This is written out, since links that have been sent have to go on working.
pub const long_link = "fb58ebe19572e4ca04a875578a8db7f777f0c30f780514fcd0473c9bfbd1f67504e4288a9a6ea71edd0002db9696bf3b4987409c8f178f52b7d1b8194e272d9efb0de1e4e2b6831fb6b7ff10421a61d8809b5e75afabfb2ad19d689483f93639bd06c37b3b6b9b80a1155758d74b5410f07c458592419eaaf7d1877fdfe49b44e789c4f20cbee00e57fe0cd5"

// The long game, but with the scarf taken back on night 6 and the view left to her on night 7.
pub fn forged_link() -> Text {
  var story = copy long_story
  story[27] = long_story[32]
  story[32] = story_of(["7 give view"])[0]
  link_to(story, noon)
}

pub const sams_link = "53616d-{long_link}"

fn story_in(link: Str) -> List<Scene>? { (try read_link(link)).friendship.told() }

test "a link that has been sent goes on meaning the same story" {
  (link, player): (Text, Player) = each((long_link, "Noon"), (sams_link, "Sam"))
  expect story_in(link) == long_story and read_link(link)?.player == player
  expect link_to(long_story, player) == link
}

test "a link carries any name" (typed: Text) {
  player = player_from(typed) else noon
  expect read_link(link_to(long_story, player))?.player == player
}

test "a link carries the longest name, and one with a dash or a #" {
  player: Player = each("🧣".repeat(20), "Mary-Ann #2", "-", "noon")
  link = link_to(long_story, player)
  expect story_in(link) == long_story and read_link(link)?.player == player and link.size < 498
}

test "a link whose name couldn't have been given can't be read" {
  name: Text = each("", "5", "zz", "ff", "20", "2053", "57".repeat(21), "53-53")
  expect read_link("{name}-{long_link}") is none
}

test "each scene is found by its code, wherever it is in the script" {
  for scene in script.scenes {
    expect scene_coded(script.scenes, code_of(scene)) == scene
    expect scene_coded(script.scenes.reversed(), code_of(scene)) == scene
  }
}

test "any finished story is read back from its link" {
  for seed in 0..100 {
    story = played_at_random(seed).plan
    expect story_in(link_to(story, noon)) == story
  }
}

test "a link that's cut short, unfinished, too long or against the rules can't be read" {
  link = each(long_link, sams_link)
  for size in 0..link.size { expect read_link(link.first_bytes(size)) is none }
  expect read_link(link + link_to(long_story[34..], noon)) is none
  expect read_link(link.replace("a", "z")) is none
  expect read_link(link.replace(long_link, forged_link())) is none
}

test "with any one scene swapped for another, a link is read just if the story keeps the rules" {
  set_time_limit(120s)
  for step in 0..step_count {
    for scene in script.scenes {
      var story = copy long_story
      story[step] = scene
      expect (story_in(link_to(story, noon)) == story) == is_coherent(story)
    }
  }
}
