import ./attempt { Attempt }
import ./helpers { every_moment, starts_of }
import ./season { Wedding }

fn board_after_this_drift(take attempt: Attempt) -> Board {
  while attempt.phase != :drifting { attempt.advance() }
  attempt.advance()
  attempt.position.board
}

test "every preview comes true, unless a move that it warns of causes a crash" {
  set_time_limit(120s)
  for moment in every_moment(each(starts_of(each(Wedding.all))))
      .filter(it => it.phase == :burning) {
    lit = moment.position.board
    card = lit.spent[lit.spent.size - 1]
    before = moment.earlier[moment.earlier.size - 1]
    said = preview(before, card)
    if lit.held.size > before.board.held.size {
      expect said.contains("The photographer gets ")
    } else {
      expect said.contains("The photographer drops the {before.board.held[0]} and gets ")
    }

    expect describe(lit, none).contains("and {card} too late.") == said.contains("too late")

    var still = copy lit
    for _ in 0..2 {
      if still.ending() is none { still = still.after_drift() }
    }

    if still.ending() is some(hit) and hit != :grass {
      expect said.contains(" You'd hit the {hit.name} on {still.balloon.space}. ")
    } else {
      expect not said.contains("You'd")
    }

    next = board_after_this_drift(moment)
    if next.ending() is none {
      lifted = next.balloon.after_drift()
      expect said.starts_with("Burn {card}: height {lifted.height} at space {lifted.space}.")
    } else if lit.lawn.ending(next.balloon) is none {
      expect said.starts_with("Burn {card}: height") and said.contains("possible move")
    } else {
      expect said.starts_with("Burn {card}: too late to lift you.")
    }
  }
}

test "at every moment, the description names the cross's place, or has no forecast if it's over" {
  set_time_limit(120s)
  for moment in every_moment(each(starts_of(each(Wedding.all)))) {
    said = describe(moment.position.board, moment.ending())
    cross = moment.position.board.balloon.landing()
    is_flying = moment.ending() is none
    expect said.contains("Heat on its way") == is_flying

    lawn.Lawn { marquee, couple, band, cake } = moment.position.board.lawn
    things = [("marquee", marquee), ("couple", couple), ("band", band), ("cake", cake)]
    for (name, space) in things {
      expect said.ends_with("land on the {name}, on {cross}.") == (is_flying and cross == space)
    }

    is_grass = cross <= 10 and things.all(it => it.1 != cross)
    expect said.ends_with("land on {cross}.") == (is_flying and is_grass)
    expect said.ends_with("land in the lake.") == (is_flying and cross > 10)
  }
}

// Seven cards are all gone before the lake is this near.
test "a preview would warn of the lake too" {
  party = lawn.Lawn { marquee: 3, couple: 4, band: 5, cake: 6 }
  position = Game { board: Board(:first, flight.Flight { space: 9, height: 9 }, party), hand: [2] }
  expect preview(position, 2).contains(" You'd land in the lake. ")
}
