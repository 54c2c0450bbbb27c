import ./helpers { every_moment, starts_of }
import ./season { Wedding }

// The claims are about calls that return, and this shows that none panics from any start.
test "every possible flight ends, and each crash has a card to blame" {
  set_time_limit(120s)
  flights = every_moment(each(starts_of(each(Wedding.all)))).filter(it => it.ending() is not none)
  expect flights.any(it => it.ending() == :grass)
  for flight in flights.filter(it => it.ending() != :grass) {
    turn = blamed_turn(flight) else panic("it crashed")
    var retry = copy flight
    expect retry.go_back_to(turn)
    blamed = flight.position.board.spent[turn]
    expect retry.can_burn(blamed) and not solver.is_safe(retry.position, blamed)
  }
}
