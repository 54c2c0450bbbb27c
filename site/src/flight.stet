// One flight, a phase at a time. Only this file can change a Flight, so its claims hold
// after every event on the page, even in the middle of a turn.
import rules/balloon { Card, lake }
import rules/game { Board, Game, Walk }
import rules/lawn { Ending, Piece, party_height }
import rules/photographer
import rules/solver
import ./season { Wedding }

pub type Phase = resting | burning | replying | drifting

pub type Flight {
  pub readonly wedding: Wedding,
  pub readonly start_height: Int,
  pub readonly position: Game,
  pub readonly phase: Phase = :resting,

  // How things stood at the start of each turn so far.
  pub readonly earlier: List<Game> = [],
}
  // No card is ever lost, gained or changed.
  claim makes_up(@position, @wedding.hand)
  claim every before in @earlier { makes_up(before, @wedding.hand) }

  // The wedding's own rules apply throughout.
  claim @position.board.season == @wedding.season()
  claim every before in @earlier { before.board.season == @wedding.season() }

  // The flight began with the deal, of which only the height may be lower, and each turn since has
  // followed from the one before.
  claim 5 <= @start_height <= @wedding.height
  claim @wedding.opens_with(@earlier.first() else @position, @start_height)
  claim solver.is_winnable(@earlier.first() else @position)
  claim every turn in 1..@earlier.size { follows(@earlier[turn], @earlier[turn - 1], :resting) }
  claim if @earlier.last() is some(before) {
    follows(@position, before, @phase)
  } else {
    @phase == :resting
  }

  // The balloon drifts once a turn, and each card's heat is due two spaces after it was burned.
  claim @position.board.balloon.space == @earlier.size + if @phase == :resting { 1 } else { 0 }
  claim keeps_time(@position, @earlier.size)
  claim every turn, before in @earlier {
    before.board.balloon.space == turn + 1 and keeps_time(before, turn)
  }

  // The page never waits for a pilot who has no card to burn.
  claim if @phase == :resting and @position.board.ending() is none { not @position.hand.is_empty() }

spec fn makes_up(position: Game, deal: [Card]) -> Bool {
  position.hand.size + position.board.spent.size == deal.size and every card: Card {
    position.hand.count(it => it == card) + position.board.spent.count(it => it == card)
      == deal.count(it => it == card)
  }
}

// Whether a turn that began at `before` has come to `now` in this phase, or by its end if that's
// :resting. The photographer's reply depends on the board alone.
spec fn follows(now: Game, before: Game, phase: Phase) -> Bool {
  card = now.board.spent.last() else return false
  lit = if before.hand.is_empty() { before } else { before.after_burn(card) }
  chosen = photographer.choose(lit.board)
  allowed = if chosen is some(move) { lit.board.after_move(move) } else { some(lit.board) }
  moved = allowed else return false
  before.board.ending() is none
    and (before.hand.is_empty() or before.hand.has(card))
    and now.hand == lit.hand
    and now.board == match phase {
      :burning => lit.board
      :replying | :drifting => moved
      :resting => moved.after_drift()
    }
}

// A card has been burned on each of these turns until the hand ran out, the first over space 1.
spec fn keeps_time(position: Game, turns: Int) -> Bool {
  (balloon, spent) = (position.board.balloon, position.board.spent)
  (spent.size == turns or spent.size < turns and position.hand.is_empty())
    and balloon.heat_next_turn == (spent.get(balloon.space - 2) else 0)
    and balloon.heat_in_two_turns == (spent.get(balloon.space - 1) else 0)
}

pub fn Flight.new(wedding: Wedding) -> Flight {
  claim result.wedding == wedding and result.earlier.is_empty()
  claim result.start_height == wedding.height

  Flight { wedding, start_height: wedding.height, position: wedding.deal() }
}

pub fn Flight.from_height(wedding: Wedding, height: Int) -> Flight? {
  claim (result is not none) == wedding.can_start_from(height)
  claim if result is some(fresh) {
    fresh.wedding == wedding and fresh.start_height == height and fresh.earlier.is_empty()
  }

  Flight { wedding, start_height: height, position: try wedding.deal_from(height) }
}

// Starts a wedding at its own height. It returns false if that wedding is being flown already.
pub fn Flight.start(edit self, next: Wedding) -> Bool {
  // From its first burn until it ends, a flight is given up only for another wedding.
  spec is_under_way = not (old @position).board.spent.is_empty() and (old self).ending() is none
  claim result == (next != old @wedding or not is_under_way)
  claim if result {
    @wedding == next and @start_height == next.height and @earlier.is_empty()
  } else {
    identical(self, old self)
  }

  if next == @wedding and not @earlier.is_empty() and @ending() is none { return false }
  self = Flight(next)
  true
}

// The flight that "Fly it lower" would begin, if it's on offer.
pub fn Flight.one_lower(self) -> Flight? {
  claim (result is not none) == (@ending() == :grass and @wedding.can_start_from(@start_height - 1))
  claim if result is some(next) {
    next.wedding == @wedding and next.start_height == @start_height - 1 and next.earlier.is_empty()
  }

  if @ending() == :grass { Flight.from_height(@wedding, @start_height - 1) } else { none }
}

// A flight is judged only where a drift ends, as it is by the solver. In the middle of a turn,
// someone may step onto the space that the balloon is leaving, and isn't hit.
pub fn Flight.ending(self) -> Ending? {
  claim if @phase == :resting { result == @position.board.ending() }

  if @phase == :resting { @position.board.ending() } else { none }
}

// Whether this piece has been moved under a basket that's too low for it, or is on its way through.
pub fn Flight.is_ducking(self, piece: Piece) -> Bool {
  (balloon, to) = (@position.board.balloon, @position.board.lawn.space_of(piece))
  if @phase == :resting or balloon.height >= party_height { return false }
  from = @earlier[@earlier.size - 1].board.lawn.space_of(piece)
  to == balloon.space or @phase == :replying and from < balloon.space < to
}

// How things stood as a turn began, or how they stand now if it hasn't begun. Turns count from 0.
pub fn Flight.at(self, turn: Int) -> Game { @earlier.get(turn) else @position }

// Who the photographer moved on a turn, if anyone has been.
pub fn Flight.walk_on(self, turn: Int) -> Walk? {
  game.walk_between(@at(turn).board.lawn, @at(turn + 1).board.lawn)
}

pub fn Flight.is_choosing(self) -> Bool { @phase == :resting and @position.board.ending() is none }

pub fn Flight.can_burn(self, card: Card) -> Bool { @is_choosing() and @position.hand.has(card) }

// Begins a turn, and returns false if that card can't be burned now.
pub fn Flight.burn(edit self, card: Card) -> Bool {
  spec before = old @position
  claim result
    == (old @phase == :resting and before.board.ending() is none and before.hand.has(card))
  claim if result {
    @position == before.after_burn(card)
      and @phase == :burning
      and @earlier == old @earlier + [before]
      and @wedding == old @wedding
      and @start_height == old @start_height
  } else {
    identical(self, old self)
  }

  if not @can_burn(card) { return false }
  lit = @position.after_burn(card)
  @earlier.push(replace(edit @position, lit))
  @phase = :burning
  true
}

// Ends the phase that's being shown, and begins the next.
pub fn Flight.advance(edit self) {
  spec balloon = old @position.board.balloon
  claim match old @phase {
    :resting => identical(self, old self)
    :burning => @position.board.balloon == balloon and @phase is :replying | :drifting
    :replying => @position == old @position and @phase == :drifting
    :drifting => @position.board.balloon == balloon.after_drift()
  }

  claim @wedding == old @wedding and @position.hand == old @position.hand
  claim @start_height == old @start_height

  match @phase {
    :resting => {}
    :burning => @phase = reply(edit @position.board)
    :replying => @phase = :drifting
    :drifting => {
      @position.board = @position.board.after_drift()
      @phase = :resting

      // Once the fuel is gone there's nothing to decide, so the remaining turns play themselves.
      if @position.hand.is_empty() and @position.board.ending() is none {
        @earlier.push(@position)
        @phase = reply(edit @position.board)
      }
    }
  }
}

// Makes the photographer's move, if there is one, and returns the phase to show.
fn reply(edit board: Board) -> Phase {
  claim if photographer.choose(old board) is some(move) {
    result == :replying and (old board).after_move(move) == board
  } else {
    result == :drifting and board == old board
  }

  move = photographer.choose(board) else return :drifting
  board = board.after_move(move) else panic("the photographer's moves are allowed")
  :replying
}

// Turns are counted from 0. This returns false unless a card was burned on that turn.
pub fn Flight.go_back_to(edit self, turn: Int) -> Bool {
  claim result == (0 <= turn < (old @position).board.spent.size)
  claim if result {
    @position == (old @earlier)[turn]
      and @phase == :resting
      and @earlier == (old @earlier)[..turn]
      and @wedding == old @wedding
      and @start_height == old @start_height
  } else {
    identical(self, old self)
  }

  if not (0 <= turn < @position.board.spent.size) { return false }
  @position = @earlier[turn]
  @phase = :resting
  @earlier.truncate(turn)
  true
}

// Takes back the last card, along with any coasting that followed it.
pub fn Flight.undo(edit self) -> Bool {
  spec burned = (old @position).board.spent.size
  claim result == (burned > 0)
  claim if result {
    @position == (old @earlier)[burned - 1]
      and @position.board.spent.size == burned - 1
      and @is_choosing()
      and @wedding == old @wedding
      and @start_height == old @start_height
  } else {
    identical(self, old self)
  }

  @go_back_to(@position.board.spent.size - 1)
}

// The turn whose card threw the landing away. Every deal can be won, so every crash has one.
pub fn Flight.blamed_turn(self) -> Int? {
  claim (result is not none) == (@ending() is some(ending) and ending != :grass)
  claim if result is some(turn) {
    0 <= turn < @position.board.spent.size
      and solver.is_winnable(@earlier[turn])
      and every later in turn + 1..@earlier.size { not solver.is_winnable(@earlier[later]) }
  }

  if try @ending() == :grass { return none }
  turn = solver.last_sure_turn(@earlier) else panic("the deal could be won")

  spec before = @earlier[turn]
  spec next = @at(turn + 1)
  prove not solver.is_winnable(next)
  prove follows(next, before, :resting)
  prove not before.hand.is_empty() by { coasting_is_blameless(next, before) }
  turn
}

// What the photographer did on this turn, if that was to spend the number that was just burned.
pub fn Flight.comeback(self, turn: Int) -> Walk? {
  require @phase == :resting and 0 <= turn < @position.board.spent.size
  spec card = @position.board.spent[turn]
  spec lit = @earlier[turn].after_burn(card).board
  claim (result is not none) == (photographer.choose(lit)?.card == card)
  claim if result is some(walk) {
    answer = game.Move { piece: walk.piece, card }
    photographer.choose(lit) == answer
      and lit.lawn.space_of(walk.piece) == walk.from
      and lit.after_move(answer)?.lawn.space_of(walk.piece) == walk.to
  }

  spec next = @at(turn + 1)
  prove follows(next, @earlier[turn], :resting)
  proof spent_cards_stay(self, turn + 1)
  proof the_lawn_shows_the_reply(next, @earlier[turn], card)

  walk = try @walk_on(turn)
  if walk.card == @position.board.spent[turn] { walk } else { none }
}

proof fn spent_cards_stay(flight: Flight, turn: Int) {
  require 0 <= turn <= flight.earlier.size
  decreases flight.earlier.size - turn

  spec then = flight.at(turn).board.spent
  spec now = flight.position.board.spent
  claim then.size <= now.size and every i, card in then { now[i] == card }

  if turn < flight.earlier.size { spent_cards_stay(flight, turn + 1) }
}

// The limit on the spent cards, here and below, tells the prover that a burn has room for one more.
proof fn the_lawn_shows_the_reply(next: Game, before: Game, card: Card) {
  require follows(next, before, :resting) and before.board.spent.size <= lake
  require not before.hand.is_empty() and next.board.spent.last() == card

  spec lit = before.after_burn(card).board
  spec seen = game.walk_between(before.board.lawn, next.board.lawn)
  claim seen?.piece == photographer.choose(lit)?.piece
  claim seen?.card == photographer.choose(lit)?.card
  claim lit.lawn == before.board.lawn
  claim if photographer.choose(lit) is some(move) { lit.after_move(move)?.lawn == next.board.lawn }

  if photographer.choose(lit) is some(move) { game.a_move_can_be_read_from_the_lawn(lit, move) }
}

// With no cards left, there's no mistake left to make.
proof fn coasting_is_blameless(next: Game, before: Game) {
  require follows(next, before, :resting) and solver.is_winnable(before)
  claim if before.hand.is_empty() { solver.is_winnable(next) }
}

// Each burned card is exactly one of held, used or dropped.
pub proof fn every_card_is_accounted_for(flight: Flight, card: Card) {
  spec board = flight.position.board
  claim copies(board.spent, card)
    == copies(board.held, card) + flight.gone(card, flight.earlier.size)
  claim if flight.wedding.number() > 30 { board.held.size <= 2 }

  cards_add_up(flight, card, flight.earlier.size)
}

spec fn copies(cards: [Card], card: Card) -> Int { cards.count(it => it == card) }

// How many of this card were used or dropped on the first so many turns.
spec fn Flight.gone(self, card: Card, turns: Int) -> Int {
  decreases max(turns, 0)

  if turns <= 0 { return 0 }
  (before, after) = (@at(turns - 1), @at(turns))
  @gone(card, turns - 1) + used(after, before, card) + dropped(before, card)
}

// A card was used if someone moved that far.
spec fn used(now: Game, before: Game, card: Card) -> Int {
  if any piece: Piece {
    (now.board.lawn.space_of(piece) - before.board.lawn.space_of(piece)).abs() == card
  } {
    1
  } else {
    0
  }
}

// Only the older of two is dropped, in the second season, and never while coasting.
spec fn dropped(before: Game, card: Card) -> Int {
  board = before.board
  is_third = board.season == :second and board.held.size == 2 and not before.hand.is_empty()
  if is_third and board.held[0] == card { 1 } else { 0 }
}

proof fn cards_add_up(flight: Flight, card: Card, turns: Int) {
  require 0 <= turns <= flight.earlier.size
  decreases turns

  spec board = flight.at(turns).board
  claim copies(board.spent, card) == copies(board.held, card) + flight.gone(card, turns)

  if turns > 0 {
    cards_add_up(flight, card, turns - 1)
    phase = if turns < flight.earlier.size { Phase.resting } else { flight.phase }
    a_turn_adds_up(flight.at(turns), flight.at(turns - 1), phase, card)
  }
}

proof fn a_turn_adds_up(now: Game, before: Game, phase: Phase, card: Card) {
  require follows(now, before, phase) and before.board.spent.size <= lake

  spec burned = copies(now.board.spent, card) - copies(before.board.spent, card)
  claim copies(before.board.held, card) + burned
    == copies(now.board.held, card) + used(now, before, card) + dropped(before, card)

  last = now.board.spent.last() else return
  lit = if before.hand.is_empty() { before } else { before.after_burn(last) }
  prove copies(before.board.held, card) + burned
    == copies(lit.board.held, card) + dropped(before, card)
  prove copies(lit.board.held, card) == copies(now.board.held, card) + used(now, before, card)
}

// The page never announces an ending and then flies on.
pub fn an_ending_is_final(edit flight: Flight, card: Card) -> Bool {
  claim result

  if flight.ending() is none { return true }
  ended = copy flight
  flight.advance()
  not flight.burn(card) and flight == ended
}
