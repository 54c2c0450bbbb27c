import rules/balloon { Balloon }
import rules/game { Board }
import rules/lawn { Lawn }

test "the odds count each copy of a safe card" {
  lawn = Lawn { band: 1, couple: 2, marquee: 4, cake: 9 }
  last_turn = Game {
    board: Board(:first, Balloon { space: 5, height: 3 }, lawn),
    hand: [3, 4, 5, 5],
  }

  expect survey(last_turn)
    == Survey { odds: 0.5, first_landing: 6, fewest_moves: 0, can_skim_cake: false }
}

// The balloon comes down on 4 next turn, whatever it burns.
fn last_turn_over(lawn: Lawn, hand: List<Card>) -> Game {
  Game { board: Board(:second, Balloon { space: 3, height: 3 }, lawn), hand }
}

test "a trap is a 5 or a 6 that's in the hand, and brings someone under the basket" {
  lawn = Lawn { marquee: 2, couple: 7, band: 8, cake: 9 }
  expect survey(last_turn_over(lawn, [4, 5, 6])).traps == Set.of([5])
  expect not is_trap(last_turn_over(lawn, [4, 6]), 5)
}

test "a card is no trap if waiting would ruin it too, or another number would" {
  expect not is_trap(last_turn_over(Lawn { marquee: 2, couple: 4, band: 8, cake: 9 }, [5]), 5)
  lawn = Lawn { marquee: 2, couple: 7, band: 8, cake: 9 }
  expect not is_trap(last_turn_over(lawn, [4, 5]).after_burn(4), 5)
}
