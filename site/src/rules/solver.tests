import ./balloon { Balloon }
import ./game { Board }
import ./lawn { Lawn }

// The balloon comes down on 6 next turn, whatever it burns. The cake is three spaces from there.
fn last_turn(hand: List<Card>) -> Game {
  lawn = Lawn { band: 1, couple: 2, marquee: 4, cake: 9 }
  Game { board: Board(:first, Balloon { space: 5, height: 3 }, lawn), hand }
}

test "the last card mustn't be one that brings anything under the basket" {
  expect not can_land(last_turn([3, 4]))
  expect safe_card(last_turn([3, 4])) is none
  expect can_land(last_turn([3, 4, 5]))
}

test "a piece that's stuck behind another is no threat" {
  expect safe_card(last_turn([3, 4, 5])) == 5
}

test "with no cards left, the balloon coasts" { expect can_land(last_turn([])) }
