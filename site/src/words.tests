import rules/balloon { Balloon }
import rules/game { Game }
import rules/lawn { Lawn }
import ./flight { Flight }
import ./helpers { coast, every_moment, starts_of }
import ./season { Wedding }

fn board_after_this_drift(take flight: Flight) -> Board {
  while flight.phase != :drifting { flight.advance() }
  flight.advance()
  flight.position.board
}

test "every preview comes true, unless a move that it warns of causes a crash" {
  set_time_limit(120s)
  for moment in every_moment(each(starts_of(each(Wedding.all))))
      .filter(it => it.phase == :burning) {
    lit = moment.position.board
    card = lit.spent[lit.spent.size - 1]
    before = moment.earlier[moment.earlier.size - 1]
    said = preview(Preview(before, card))
    if lit.held.size > before.board.held.size {
      expect said.contains("The photographer gets ")
    } else {
      expect said.contains("The photographer drops the {before.board.held[0]} and gets ")
    }

    expect describe(lit, none).contains("and {card} too late.") == said.contains("too late")

    var still = copy lit
    for _ in 0..2 {
      if still.ending() is none { still = still.after_drift() }
    }

    if still.ending() is some(hit) and hit != :grass {
      expect said.contains(" You'd hit the {hit.name} on {still.balloon.space}. ")
    } else {
      expect not said.contains("You'd")
    }

    next = board_after_this_drift(moment)
    if next.ending() is none {
      lifted = next.balloon.after_drift()
      expect said.starts_with("Burn {card}: height {lifted.height} at space {lifted.space}.")
    } else if lit.lawn.ending(next.balloon) is none {
      expect said.starts_with("Burn {card}: height") and said.contains("possible move")
    } else {
      expect said.starts_with("Burn {card}: too late to lift you.")
    }
  }
}

test "at every moment, the description names what's in the way and the cross, unless it's over" {
  set_time_limit(120s)
  for moment in every_moment(each(starts_of(each(Wedding.all)))) {
    board = moment.position.board
    said = describe(board, moment.ending())
    is_flying = moment.ending() is none
    expect said.contains("Heat on its way") == is_flying and said.contains("would") == is_flying
    if not is_flying { continue }

    cross = board.balloon.landing()
    Lawn { marquee, couple, band, cake } = board.lawn
    things = [("marquee", marquee), ("couple", couple), ("band", band), ("cake", cake)]
    place: Text = match things.first_where(it => it.1 == cross) {
      some((name, _)) => "on the {name}, on {cross}"
      none if cross > 10 => "in the lake"
      none => "on {cross}"
    }

    previewed = describe_preview(Outlook(board), board.walks())
    stop = coast(board).balloon.space
    if stop < cross {
      hit = things.first_where(it => it.1 == stop) else panic("something stopped it")
      warning = "With no more, you would hit the {hit.0} on {stop}."
      expect said.ends_with("{warning} The cross is {place}.") and not said.contains("land")
      expect previewed.starts_with("{warning} The cross would be {place}.")
    } else {
      expect said.ends_with("With no more, you would land {place}.")
      expect previewed.starts_with("The cross would be {place}.")
    }

    if moment.phase == :burning {
      before = moment.earlier[moment.earlier.size - 1]
      shown = Preview(before, board.spent[board.spent.size - 1])
      during = describe(before.board, none, preview: shown)
      expect describe_preview(shown.outlook, shown.walks) == previewed
      if stop < cross {
        expect during.ends_with(" on {stop}. The cross would be {place}.")
      } else {
        expect during == describe(before.board, none)
      }
    }
  }
}

// Seven cards are all gone before the lake is this near.
test "a preview would warn of the lake too" {
  lawn = Lawn { marquee: 3, couple: 4, band: 5, cake: 6 }
  position = Game { board: Board(:first, Balloon { space: 9, height: 9 }, lawn), hand: [2] }
  expect preview(Preview(position, 2)).contains(" You'd land in the lake. ")
}
