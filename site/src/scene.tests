fn is_sound(deeds: [Deed], beat: Beat, crossing: Crossing?) -> Bool {
  lines = deeds.map(deed => Line { speaker: :you, words: "Well.", deeds: [deed] })
  are_tags_sound(lines, beat, crossing)
}

test "a gift's tags have to match what it carries" {
  (keepsake, way) = (each(Keepsake.all), each(Way.all))
  crossing = Crossing { keepsake, way }
  allowed = [Deed.bring_nothing, :hand_up, :take_back, :take_wool, :take_pip]
  expect allowed.filter(deed => is_sound([deed], :give, none)) == [:bring_nothing]
  expected: List<Deed> = match (keepsake, way) {
    (_, :up) => [:hand_up]
    (:scarf, :down) => [:take_back, :take_wool]
    (:tree, :down) => [:take_back, :take_pip]
    (_, :down) => [:take_back]
  }

  expect allowed.filter(deed => is_sound([deed], :give, crossing)) == expected
}

test "a scene can't be both a lie and the truth, though either can be a comfort" {
  expect not is_sound([:lie, :tell_truth], :confess, none)
  expect is_sound([:lie, :comfort], :confess, none)
  expect is_sound([:tell_truth, :comfort], :confess, none)
}

test "a deed can't be done outside its beat" {
  beat = each(Beat.all)
  expect is_sound([:dance], beat, none) == (beat == :give)
}
