import ./nights { step_count }
import ./offers { choose, first_meeting }
import ./sample_games { open_scenes, played_at_random }
import ./shelf { Save }

test "going back gives the very offers that there were then, and knows when only one was open" {
  set_time_limit(120s)
  finished = played_at_random(each(0..20))
  var then = first_meeting()
  while then.next_step() is some(step) {
    again = back_at(finished, step) else panic("a choice was made here")
    expect again.told() == then.told() and offers_for(again) == offers_for(then)
    expect had_another_choice(finished, step) == (open_scenes(then).size > 1)
    expect back_at(then, step) is none
    then = choose(then, finished.told()[step]) else panic("it was played")
  }

  expect back_at(finished, 0) is none and back_at(finished, step_count - 1) is none
}

test "a choice is tried only at its own step, and only by a friendship that can be read" {
  saves = [
    Save { scenes: ["1 arrival", "1 ask again 1", "scarf up"] },
    Save { scenes: ["1 arrival", "1 ask look 1"] },
    Save { scenes: ["1 arrival", "1 ask friends 1", "cup down"] },
  ]
  shelf = Shelf(Map.of([1, 2, 3], number => (number, saves[number - 1])), 0)
  expect tried_at(shelf, 1) == ["Will I see you again?", "Why are you looking at me like that?"]
  expect tried_at(shelf, 2) == ["Lend her your red scarf"] and tried_at(shelf, 7) == []
}
