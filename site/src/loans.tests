import ./sample_games { playing }

test "a loan is open until its keepsake comes down" {
  expect loans_in([]) == []
  expect loans_in(playing(["cup up", "scarf up", "cup down"]).told()) == [
    Loan { keepsake: :cup, up_on: 1, down_on: 3 },
    Loan { keepsake: :scarf, up_on: 2, down_on: none },
  ]
}

test "each reader sees a keepsake leave on the night that they live as its giving" {
  story = playing(["1 give handshake", "cup up", "3 give silence", "cup down"]).told()
  night = each(1..=7)
  expect aloft_after(story, :you, night).size == if night is 2 | 3 { 1 } else { 0 }
  expect aloft_after(story, :her, night).size == if night is 4 | 3 { 1 } else { 0 }
}
