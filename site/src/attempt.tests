import ./helpers { every_moment }

// Burns a card, and lists the phases that are shown before the pilot is next asked.
fn play_turn(edit attempt: Attempt, card: Card) -> List<Phase> {
  expect attempt.burn(card)
  var phases = List<Phase>()
  while attempt.phase != :resting {
    phases.push(attempt.phase)
    attempt.advance()
  }

  phases
}

test "a turn has a reply only if the photographer moves" {
  var attempt = Attempt(:ada)
  expect play_turn(edit attempt, 4) == [:burning, :drifting]
  expect play_turn(edit attempt, 3) == [:burning, :replying, :drifting]
  expect attempt.position.board.lawn.cake == 6 and attempt.position.board.balloon.space == 3
}

test "the last card is followed by coasting, and an undo takes back both" {
  var attempt = Attempt(:ada)
  for card in [4, 2, 5, 2, 6, 6] { _ = play_turn(edit attempt, card) }
  before = attempt
  expect play_turn(edit attempt, 3).count(it => it == :drifting) == 3
  expect attempt.position.board.ending() == :grass and attempt.earlier.size == 9
  expect attempt.undo()
  expect attempt == before
}

test "there's no going back to a turn of coasting, which would leave nothing to play" {
  var attempt = Attempt(:ada)
  for card in [4, 2, 5, 2, 6, 6, 3] { _ = play_turn(edit attempt, card) }
  expect not attempt.go_back_to(each(-1, 7, 8, 9))
}

// The claims are about calls that return, and this shows that none panics in the season.
test "every possible flight ends, and each crash has a card to blame" {
  set_time_limit(120s)
  flights = every_moment(Attempt(each(Wedding.all))).filter(it => it.ending() is not none)
  expect flights.any(it => it.ending() == :grass)
  for flight in flights.filter(it => it.ending() != :grass) {
    turn = flight.blamed_turn() else panic("it crashed")
    var retry = copy flight
    expect retry.go_back_to(turn)
    blamed = flight.position.board.spent[turn]
    expect retry.can_burn(blamed) and not solver.is_safe(retry.position, blamed)
  }
}
