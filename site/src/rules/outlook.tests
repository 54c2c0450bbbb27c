// The balloon passes over 2 at height 3 and over 3 at height 1, and comes down on 4.
fn outlook_over(lawn: Lawn) -> Outlook {
  balloon = Balloon { space: 1, height: 5, heat_next_turn: 2, heat_in_two_turns: 2 }
  Outlook(Board(:first, balloon, lawn))
}

test "the steps go on to the cross, but the first thing that they touch stops the flight" {
  outlook = outlook_over(Lawn { marquee: 2, band: 3, cake: 4, couple: 9 })
  expect outlook.steps.filter_map(it => it.touches) == [:marquee, :band, :cake]
  expect outlook.obstacle() == Stop { ending: :marquee, space: 2 }
  expect outlook.crash_ahead() == outlook.obstacle() and outlook.under_cross() == :cake
  expect outlook.board.balloon.lifts().map(it => outlook.is_too_late(it)) == [false, true]
}

test "whoever is under the basket as it leaves isn't in the way" {
  lawn = Lawn { couple: 1, marquee: 7, band: 8, cake: 9 }
  outlook = Outlook(Board(:first, Balloon { space: 1, height: 1, heat_next_turn: 6 }, lawn))
  expect outlook.is_cross_safe() and outlook.obstacle() is none and outlook.cross() == 3
}

test "a crash on the cross is no obstacle, and isn't foreseen from three drifts away" {
  outlook = outlook_over(Lawn { marquee: 7, band: 8, cake: 4, couple: 9 })
  expect not outlook.is_cross_safe() and outlook.obstacle() is none
  expect outlook.crash_ahead() is none
}
