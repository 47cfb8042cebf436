// Plays whole games on the page, and reads back all that it shows after every choice and on every
// night of both readings. No claim says what a view draws, so this is what ties the views to the
// rules. The wording is written out again here, so that a slip in the page's isn't shared.
import test_tabs { BrowserTab, css, open_tab }
import ./aches { thought_at }
import ./friendship { Friendship }
import ./ledger { entries_on, promises_kept_by }
import ./loans { aloft_after }
import ./nights { Night, Person, Step }
import ./offers { Offer, choose, first_meeting, offers_for }
import ./page_steps { climb_as, open_choices, pick }
import ./sample_games { played_at_random }
import ./scene { Line, Scene }
import ./script
import ./script/narration

with test_tabs

// The rules aren't told the name, so this also shows that it changes nothing but words.
const player_names: List<Text> = ["Noon", "Sam", "Noon who?", "<name>", "<i>$&</i>"]

test "the page shows what the rules say, in games that between them play every scene" {
  set_time_limit(300s)
  stories = List.filled_by(300, seed => played_at_random(seed).plan)
  var played = Set<Text>(), games = 0
  while played.size < script.scenes.size {
    story = stories.max_by(it => it.count(scene => not played.has(scene.name)))
      else panic("there are 300")
    expect story.any(scene => not played.has(scene.name))
    tab = open_tab("/", browser: "game {played.size}")
    name = player_names[games % player_names.size]
    games += 1
    play_and_read_back(tab, name, story)
    tab.reload()
    reread(tab, name, story)
    tab.close()
    for scene in story { played.add(scene.name) }
  }

  expect games >= player_names.size
}

fn named(name: Str, words: Str) -> Text { words.replace("<name>", name) }

fn words_of(name: Str, line: Line) -> Text {
  if name == "Noon" and line.words == "<name>. You’ll have it by heart." {
    return "Noon. It’s the same from either end."
  }

  named(name, line.words)
}

fn play_and_read_back(tab: BrowserTab, name: Str, story: [Scene]) {
  var friendship = first_meeting()
  climb_as(tab, name)
  for night in 1..=7 {
    if night > 1 { tab.click("Wait ten years") }
    for heading in ["What do you ask?", "What do you give?", "What do you confess?"] {
      expect_night(tab, name, friendship.told(), :you, night)
      expect tab.texts(css("#choose")) == [heading]
      expect_choices(tab, name, offers_for(friendship))
      expect tab.count(css("nav button[disabled]")) == 7 - night
      scene = story[friendship.steps_taken]
      pick(tab, named(name, scene.prompt))
      friendship = choose(friendship, scene) else panic("it was played")
    }

    expect_night(tab, name, friendship.told(), :you, night)
    expect tab.count(css(".choice")) == 0
  }
}

fn reread(tab: BrowserTab, name: Str, story: [Scene]) {
  var readings = List<List<Text>>()
  for reader in [Person.her, :you] {
    tab.click("Read it in {if reader == :you { "your" } else { "her" }} order")
    var heard = List<Text>()
    for count in 1..=7 {
      if count > 1 { tab.click("Wait ten years") }
      night = by_count_of(reader, count)
      expect_night(tab, name, story, reader, night)
      expect tab.texts(css("footer .narration")) == [narration.closing(reader, night)]
      heard.append(tab.texts(css(".words")))
    }

    expect tab.has_text(css(".ending"), " {heard.size} lines")
    readings.push(heard)
  }

  spoken = story.flat_map(scene => scene.lines.map(line => words_of(name, line)))
  expect readings == [spoken.reversed(), spoken]
}

fn by_count_of(person: Person, night: Night) -> Night {
  if person == :you { night } else { 8 - night }
}

fn ordinal(person: Person, night: Night) -> Text {
  word =
    ["first", "second", "third", "fourth", "fifth", "sixth", "last"][by_count_of(person, night) - 1]
  if person == :you { "your {word}" } else { "her {word}" }
}

fn expect_night(tab: BrowserTab, name: Str, told: [Scene], reader: Person, night: Night) {
  other = if reader == :you { Person.her } else { :you }
  expect tab.texts(css("h1")) == [narration.title(reader, night)]
  expect tab.texts(css("article .eyebrow"))
    == ["{ordinal(reader, night)} night · {ordinal(other, night)}"]
  expect tab.texts(css("article > .narration")) == [narration.opening(reader, night)]
  expect tab.texts(css(`nav [aria-current="page"]`)) == ["{by_count_of(reader, night)}"]
  expect tab.attribute(css(".book"), "class")
    == if reader == :you { "book dark" } else { "book light" }
  expect_transcript(tab, name, told, reader, night)
  for debtor in Person.all { expect_debts(tab, name, told, debtor, reader, night) }
  expect_sky(tab, told, reader, night)
}

fn expect_transcript(tab: BrowserTab, name: Str, told: [Scene], reader: Person, night: Night) {
  var heard = List<(Step, Line)>(), directions = List<Text>()
  for step in 5 * night - 5..min(5 * night, told.size) {
    for line in told[step].lines { heard.push((step, line)) }
    if told[step].crossing is some(it) {
      directions.push(narration.stage_direction(reader, it.keepsake, it.way))
      expect tab.attribute(css(".direction .keepsake"), "data-keepsake") == told[step].name
    }
  }

  if reader == :her { heard.reverse() }
  expect tab.texts(css(".line > *"))
    == heard.flat_map(((step, line)) => parts_of(name, told, reader, step, line))
  expect tab.texts(css(".line.by-you .speaker")).all(label => label == "You")
  expect tab.texts(css(".line.by-her .speaker")).all(label => label == "Eve")
  expect tab.count(css(".hurts")) == tab.count(css(".thought"))
  expect tab.texts(css(".direction")) == directions
}

// All that's printed for one line: who says it, its words, its hurt, and the promises made and
// kept.
fn parts_of(name: Str, told: [Scene], reader: Person, step: Step, line: Line) -> List<Text> {
  var parts: List<Text> = [if line.speaker == :you { "You" } else { "Eve" }, words_of(name, line)]
  if thought_at(told, reader, step, line) is some(thought) { parts.push(thought) }
  if line.memory is some(memory) {
    task = named(name, memory.deed.task)
    parts.push(match line.speaker {
      :her => "You must, on {ordinal(:you, memory.night)} night: {task}"
      :you => "She must, on {ordinal(reader, memory.night)} night: {task}"
    })
  }

  if line.speaker != reader { return parts }
  parts + promises_kept_by(told, step, line)
    .map(it => "Kept, from {ordinal(reader, it.said_on)} night: {named(name, it.memory.deed.task)}")
}

fn expect_debts(
  tab: BrowserTab,
  name: Str,
  told: [Scene],
  debtor: Person,
  reader: Person,
  night: Night,
) {
  entries = entries_on(told, debtor, reader, night)
  heading = if debtor == :you { "She remembers, so you must" } else { "You remember, so she must" }
  expect tab.texts(css(".debts.by-{debtor.name} h2")) == [heading]
  expect tab.texts(css(".debts.by-{debtor.name} li")) == entries.map(entry => {
    memory = entry.obligation.memory
    task = named(name, memory.deed.task)
    match entry.standing {
      :ahead => "{task} {ordinal(if debtor == :you { :you } else { reader }, memory.night)}"
      :due => "{task} tonight"
      :kept => "{task} kept"
    }
  })

  expect tab.count(css(".debts.by-{debtor.name} p")) == if entries.is_empty() { 1 } else { 0 }

  // The nights are 80 apart on the chart, and her arcs are laid out by her count and then turned.
  expect tab.count(css(".arc.by-{debtor.name}")) == entries.size
  turn = if debtor == :you { 0 } else { 180 }
  for entry in entries {
    from = by_count_of(debtor, entry.obligation.said_on) * 80 + 6
    to = by_count_of(debtor, entry.obligation.memory.night) * 80 - 6
    arc = ".arc.by-{debtor.name}.{entry.standing.name}[transform='rotate({turn} 320 0)']"
    expect tab.count(css("{arc} .shaft[d^='M{from} '][d$=' {to} -21']")) >= 1
  }
}

fn expect_sky(tab: BrowserTab, told: [Scene], reader: Person, night: Night) {
  aloft = aloft_after(told, reader, night)
  names = aloft.map(loan => "the {loan.keepsake.name}").join(", ")
  expect tab.texts(css(".aloft"))
    == if aloft.is_empty() { [] } else { ["On the moon, and owed back: {names}."] }

  // A keepsake is drawn new only on the night that you give it to her, in her order.
  expect tab.count(css(".moon .keepsake")) == aloft.size
  for loan in aloft {
    gift = told.get(5 * night - 3)?.name
    way = if gift == "{loan.keepsake.name} down" { "down" } else { "up" }
    expect tab.count(css(".moon [data-keepsake='{loan.keepsake.name} {way}']")) == 1
  }

  expect tab.count(css(".sky.night-{night}")) == 1
  expect tab.count(css(".sky.turned")) == if reader == :her { 1 } else { 0 }
  expect tab.count(css(".moon.lit")) == if night == 5 { 0 } else { 1 }
  expect tab.attribute(css(".sky > svg"), "aria-label")
    == "You, aged {10 + 10 * night}, on the tower, and Eve, aged {90 - 10 * night}, on her moon"
  expect tab.attribute(css(".stop.current"), "transform") == "translate({night * 80} 0)"
  expect tab.texts(css(".stop.current text")) == ["{night}", "{8 - night}"]
}

fn expect_choices(tab: BrowserTab, name: Str, offers: [Offer]) {
  open = offers.filter(offer => offer.obstacle is none)
  expect open_choices(tab) == open.map(it => named(name, it.scene.prompt))
  for offer in open.filter(it => it.scene.crossing is not none) {
    expect tab.count(css(".choice [data-keepsake='{offer.scene.name}']")) == 1
  }

  expect tab.texts(css(".choice .wording > *"))
    == offers.flat_map(it => [it.scene.prompt] + note_on(it)).map(it => named(name, it))
}

fn note_on(offer: Offer) -> List<Text> {
  scene = offer.scene
  match offer.obstacle {
    some(:promise(deed)) => ["She remembers otherwise. You must: {deed.task}."]
    some(:too_soon(night)) => ["Not yet. She remembers this on {ordinal(:you, night)} night."]
    some(:keepsakes) => ["Too few nights would be left for the keepsakes’ round trips."]
    some(:conflict) => ["That would contradict something that she has remembered."]
    none if scene.name.ends_with(" up") => ["You’ll have to take it back on a later night."]
    none if scene.name.ends_with(" down") => ["For her, this is the night that you give it."]
    none if scene.beat == :give => ["It weighs nothing, so it needn’t come back."]
    none => scene.lines
      .filter(line => line.speaker == :you)
      .filter_map(line => line.memory)
      .map(memory => {
        "Then she must, on {ordinal(:you, memory.night)} night: {memory.deed.task}."
      })
  }
}
