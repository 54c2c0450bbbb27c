import ./helpers { every_moment, starts_of }

// Burns a card, and lists the phases that are shown before the pilot is next asked.
fn play_turn(edit flight: Flight, card: Card) -> List<Phase> {
  expect flight.burn(card)
  var phases = List<Phase>()
  while flight.phase != :resting {
    phases.push(flight.phase)
    flight.advance()
  }

  phases
}

test "a turn has a reply only if the photographer moves" {
  var flight = Flight(:ada)
  expect play_turn(edit flight, 4) == [:burning, :drifting]
  expect play_turn(edit flight, 3) == [:burning, :replying, :drifting]
  expect flight.position.board.lawn.cake == 6 and flight.position.board.balloon.space == 3
}

test "the last card is followed by coasting, and an undo takes back both" {
  var flight = Flight(:ada)
  for card in [4, 2, 5, 2, 6, 6] { _ = play_turn(edit flight, card) }
  before = flight
  expect play_turn(edit flight, 3).count(it => it == :drifting) == 3
  expect flight.position.board.ending() == :grass and flight.earlier.size == 9
  expect flight.undo()
  expect flight == before
}

test "there's no going back to a turn of coasting, which would leave nothing to play" {
  var flight = Flight(:ada)
  for card in [4, 2, 5, 2, 6, 6, 3] { _ = play_turn(edit flight, card) }
  expect not flight.go_back_to(each(-1, 7, 8, 9))
}

test "only a landing leads one lower, and not from 5 or to a start that can't be won" {
  var flight = Flight(:ivy)
  for card in [5, 2, 5, 6, 3, 3, 2] {
    expect flight.one_lower() is none
    _ = play_turn(edit flight, card)
  }

  var lower = flight.one_lower() else panic("it landed from 6")
  expect lower == Flight.from_height(:ivy, 5)
  for card in [5, 2, 2] { _ = play_turn(edit lower, card) }
  expect lower.ending() == :grass and lower.one_lower() is none

  for moment in starts_of(:ada).flat_map(it => every_moment(it)) {
    is_offered = moment.start_height > 6 and moment.ending() == :grass
    expect (moment.one_lower() is not none) == is_offered
  }
}
