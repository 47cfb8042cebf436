import ./sample_games { played_at_random }

test "each reading opens and closes on the same question, from opposite mouths" {
  story = played_at_random(each(0..3)).plan
  for reader in Person.all {
    heard = reading(story, reader)
    (first, last) = (heard[0].line, heard[heard.size - 1].line)
    expect first.words == "Hello? Is somebody there?" and last.words == first.words
    expect first.speaker == reader and last.speaker == reader.other()
  }
}

test "she hears a night's scenes from last to first" {
  story = played_at_random(0).plan
  expect passages_of_night(story, :you, 2).map(it => it.step) == [5, 6, 7, 8, 9]
  expect passages_of_night(story, :her, 2).map(it => it.step) == [9, 8, 7, 6, 5]
}
