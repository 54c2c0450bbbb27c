// One flight, a phase at a time. Only this module can change a Flight, so its claims hold after
// every event on the page, even in the middle of a turn.
import rules/balloon { Card, lake }
import rules/game { Board, Game, Walk }
import rules/lawn { Ending, Piece }
import rules/photographer
import rules/solver
import ./season { Wedding }

part flight_proofs

// `burn` takes a flight from resting to burning, and `advance` takes it through the rest in order
// and back to resting. It skips replying if nobody moves. With no cards left it doesn't rest, and
// goes from one drift straight to the next reply.
pub type Phase = resting | burning | replying | drifting

pub type Flight {
  pub readonly wedding: Wedding,
  pub readonly start_height: Int,
  pub readonly position: Game,
  pub readonly phase: Phase = :resting,

  // How things stood at the start of each turn so far.
  pub readonly earlier: List<Game> = [],
}
  // No card is ever lost, gained or changed.
  claim makes_up(@position, @wedding.hand)
  claim every before in @earlier { makes_up(before, @wedding.hand) }

  // The wedding's own rules apply throughout.
  claim @position.board.season == @wedding.season()
  claim every before in @earlier { before.board.season == @wedding.season() }

  // The flight began with the deal, of which only the height may be lower, and each turn since has
  // followed from the one before.
  claim 5 <= @start_height <= @wedding.height
  claim @wedding.opens_with(@earlier.first() else @position, @start_height)
  claim solver.is_winnable(@earlier.first() else @position)
  claim every turn in 1..@earlier.size { follows(@earlier[turn], @earlier[turn - 1], :resting) }
  claim if @earlier.last() is some(before) {
    follows(@position, before, @phase)
  } else {
    @phase == :resting
  }

  // The balloon drifts once a turn, and each card's heat is due two spaces after it was burned.
  claim @position.board.balloon.space == @earlier.size + if @phase == :resting { 1 } else { 0 }
  claim keeps_time(@position, @earlier.size)
  claim every turn, before in @earlier {
    before.board.balloon.space == turn + 1 and keeps_time(before, turn)
  }

  // The page never waits for a pilot who has no card to burn.
  claim if @phase == :resting and @position.board.ending() is none { not @position.hand.is_empty() }

pub fn Flight.new(wedding: Wedding) -> Flight {
  claim result.wedding == wedding and result.earlier.is_empty()
  claim result.start_height == wedding.height

  Flight { wedding, start_height: wedding.height, position: wedding.deal() }
}

pub fn Flight.from_height(wedding: Wedding, height: Int) -> Flight? {
  claim (result is not none) == wedding.can_start_from(height)
  claim if result is some(fresh) {
    fresh.wedding == wedding and fresh.start_height == height and fresh.earlier.is_empty()
  }

  Flight { wedding, start_height: height, position: try wedding.deal_from(height) }
}

pub fn Flight.is_lower(self) -> Bool { @start_height < @wedding.height }

// A flight is judged only where a drift ends, as it is by the solver. In the middle of a turn,
// someone may step onto the space that the balloon is leaving, and isn't hit.
pub fn Flight.ending(self) -> Ending? {
  claim if @phase == :resting { result == @position.board.ending() }

  if @phase == :resting { @position.board.ending() } else { none }
}

pub fn Flight.is_choosing(self) -> Bool { @phase == :resting and @position.board.ending() is none }

pub fn Flight.can_burn(self, card: Card) -> Bool { @is_choosing() and @position.hand.has(card) }

// Begins a turn, and returns false if that card can't be burned now.
pub fn Flight.burn(edit self, card: Card) -> Bool {
  spec before = old @position
  claim result
    == (old @phase == :resting and before.board.ending() is none and before.hand.has(card))
  claim if result {
    @position == before.after_burn(card)
      and @phase == :burning
      and @earlier == old @earlier + [before]
      and @wedding == old @wedding
      and @start_height == old @start_height
  } else {
    identical(self, old self)
  }

  if not @can_burn(card) { return false }
  lit = @position.after_burn(card)
  @earlier.push(replace(edit @position, lit))
  @phase = :burning
  true
}

// Ends the phase that's being shown, and begins the next.
pub fn Flight.advance(edit self) {
  spec balloon = old @position.board.balloon
  claim match old @phase {
    :resting => identical(self, old self)
    :burning => @position.board.balloon == balloon and @phase is :replying | :drifting
    :replying => @position == old @position and @phase == :drifting
    :drifting => @position.board.balloon == balloon.after_drift()
  }

  claim @wedding == old @wedding and @position.hand == old @position.hand
  claim @start_height == old @start_height

  match @phase {
    :resting => {}
    :burning => @phase = reply(edit @position.board)
    :replying => @phase = :drifting
    :drifting => {
      @position.board = @position.board.after_drift()
      @phase = :resting

      // Once the fuel is gone there's nothing to decide, so the remaining turns play themselves.
      if @position.hand.is_empty() and @position.board.ending() is none {
        @earlier.push(@position)
        @phase = reply(edit @position.board)
      }
    }
  }
}

// Makes the photographer's move, if there is one, and returns the phase to show.
fn reply(edit board: Board) -> Phase {
  claim if photographer.choose(old board) is some(move) {
    result == :replying and (old board).after_move(move) == board
  } else {
    result == :drifting and board == old board
  }

  move = photographer.choose(board) else return :drifting
  board = board.after_move(move) else panic("the photographer's moves are allowed")
  :replying
}

// How things stood as a turn began, or how they stand now if it hasn't begun. Turns count from 0.
pub fn Flight.at(self, turn: Int) -> read Game { @earlier.get(turn) else @position }

// Who the photographer moved on a turn, if anyone has been.
pub fn Flight.walk_on(self, turn: Int) -> Walk? {
  game.walk_between(@at(turn).board.lawn, @at(turn + 1).board.lawn)
}

// Turns are counted from 0. This returns false unless a card was burned on that turn.
pub fn Flight.go_back_to(edit self, turn: Int) -> Bool {
  claim result == (0 <= turn < (old @position).board.spent.size)
  claim if result {
    @position == (old @earlier)[turn]
      and @phase == :resting
      and @earlier == (old @earlier)[..turn]
      and @wedding == old @wedding
      and @start_height == old @start_height
  } else {
    identical(self, old self)
  }

  if not (0 <= turn < @position.board.spent.size) { return false }
  @position = @earlier[turn]
  @phase = :resting
  @earlier.truncate(turn)
  true
}

// Takes back the last card, along with any coasting that followed it.
pub fn Flight.undo(edit self) -> Bool {
  spec burned = (old @position).board.spent.size
  claim result == (burned > 0)
  claim if result {
    @position == (old @earlier)[burned - 1]
      and @position.board.spent.size == burned - 1
      and @is_choosing()
      and @wedding == old @wedding
      and @start_height == old @start_height
  } else {
    identical(self, old self)
  }

  @go_back_to(@position.board.spent.size - 1)
}

// Starts a wedding at its own height. It returns false if that wedding is being flown already.
pub fn Flight.start(edit self, next: Wedding) -> Bool {
  // From its first burn until it ends, a flight is given up only for another wedding.
  spec is_under_way = not (old @position).board.spent.is_empty() and (old self).ending() is none
  claim result == (next != old @wedding or not is_under_way)
  claim if result {
    @wedding == next and @start_height == next.height and @earlier.is_empty()
  } else {
    identical(self, old self)
  }

  if next == @wedding and not @earlier.is_empty() and @ending() is none { return false }
  self = Flight(next)
  true
}

// The flight that "Fly it lower" would begin, if it's on offer.
pub fn Flight.one_lower(self) -> Flight? {
  claim (result is not none) == (@ending() == :grass and @wedding.can_start_from(@start_height - 1))
  claim if result is some(next) {
    next.wedding == @wedding and next.start_height == @start_height - 1 and next.earlier.is_empty()
  }

  if @ending() == :grass { Flight.from_height(@wedding, @start_height - 1) } else { none }
}
