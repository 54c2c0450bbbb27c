const lawn = Lawn { couple: 2, marquee: 4, cake: 7, band: 10 }

fn over(space: Place, height: Int) -> Balloon { Balloon { space, height } }

test "a piece moves exactly as far as the card says, from either side" {
  expect lawn.after_move(:couple, 3, 8) == Lawn { ..lawn, couple: 5 }
  expect lawn.after_move(:band, 2, 8) == Lawn { ..lawn, band: 8 }
}

test "a piece doesn't go past the landing, or leave it" {
  expect lawn.after_move(:cake, 2, 8) is none
  expect lawn.after_move(:cake, 1, 7) is none
}

test "a piece doesn't meet or pass another" {
  expect lawn.after_move(:band, 3, 5) is none
  expect lawn.after_move(:band, 4, 5) is none
}

test "a piece doesn't stop in the marquee or the lake" {
  expect lawn.after_move(:couple, 2, 8) is none
  expect lawn.after_move(:band, 1, lake) is none
}

test "the balloon hits whatever it's lower than" {
  expect lawn.ending(over(2, 1)) == :couple
  expect lawn.ending(over(4, 3)) == :marquee
  expect lawn.ending(over(7, 0)) == :cake
  expect lawn.ending(over(10, 1)) == :band
  expect lawn.ending(over(lake, 5)) == :lake
  expect lawn.ending(over(8, 0)) == :grass
  expect lawn.ending(over(8, 1)) is none
}

test "a basket that's level with the top of something is a near miss" {
  expect lawn.near_miss(over(7, 2)) == :cake
  expect lawn.near_miss(over(4, 4)) == :marquee
  expect [over(7, 3), over(7, 1), over(8, 1)].all(it => lawn.near_miss(it) is none)
}

test "a piece that runs may pass the others, either way" {
  expect lawn.after_move(:band, 4, 5, runs: true) == Lawn { ..lawn, band: 6 }
  expect lawn.after_move(:couple, 6, 8, runs: true) == Lawn { ..lawn, couple: 8 }
}

test "a piece that runs still doesn't pass the landing, or stop on anything but empty grass" {
  expect lawn.after_move(:band, 5, 6, runs: true) is none
  expect lawn.after_move(:band, 3, 5, runs: true) is none
  expect lawn.after_move(:band, 6, 3, runs: true) is none
  expect lawn.after_move(:cake, 4, lake, runs: true) is none
}
