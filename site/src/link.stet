// The page's address, which names the wedding and any lower start, so that a friend can be sent the
// same deal.
import router
import ./flight { Flight }
import ./logbook
import ./season { Wedding, lowest_start }

// The flight that the page opens with, and any lower start that the link asked for and didn't get.
pub data Opening { flight: Flight, refused_height: Int? = none }

pub var opening = follow_link()

// After a refusal, the address names the start that was given. Anything else that was ignored stays
// in it. This has to be a task, since the router can't be written to until the page has started.
task name_the_given_start {
  if @opening.refused_height is not none { show(@opening.flight) }
}

fn follow_link() -> Opening {
  wedding = linked_wedding() else return Opening { flight: Flight(logbook.wedding_to_open()) }
  height = linked_lower_start(wedding) else return Opening { flight: Flight(wedding) }
  match Flight.from_height(wedding, height) {
    some(lower) => Opening { flight: lower }
    none => Opening { flight: Flight(wedding), refused_height: height }
  }
}

fn linked_wedding() -> Wedding? { season.numbered(try router.query("wedding")?.to_int()) }

fn linked_lower_start(wedding: Wedding) -> Int? {
  height = try router.query("height")?.to_int()
  if lowest_start <= height < wedding.height { height } else { none }
}

pub fn show(flight: Flight) {
  if flight.is_lower() {
    router.replace("?wedding={flight.wedding.number()}&height={flight.start_height}")
  } else {
    router.replace("?wedding={flight.wedding.number()}")
  }
}
