// One try at a wedding, a phase at a time. Only this file can change an Attempt, so its claims hold
// after every event on the page, even in the middle of a turn.
import ./flight { Card }
import ./game { Game }
import ./photographer
import ./season { Wedding }

pub type Phase = resting | burning | replying | drifting

pub type Attempt {
  pub readonly wedding: Wedding,
  pub readonly position: Game,
  pub readonly phase: Phase = :resting,

  // How things stood at the start of each turn so far.
  pub readonly earlier: List<Game> = [],
}
  // No card is ever lost, gained or changed.
  claim makes_up(@position, @wedding.hand)
  claim every before in @earlier { makes_up(before, @wedding.hand) }

spec fn makes_up(position: Game, deal: [Card]) -> Bool {
  every card: Card {
    position.hand.count(it => it == card) + position.board.spent.count(it => it == card)
      == deal.count(it => it == card)
  }
}

pub fn Attempt.new(wedding: Wedding) -> Attempt {
  claim result == Attempt { wedding, position: wedding.deal(), phase: :resting, earlier: [] }

  Attempt { wedding, position: wedding.deal() }
}

pub fn Attempt.is_choosing(self) -> Bool { @phase == :resting and @position.board.ending() is none }

pub fn Attempt.can_burn(self, card: Card) -> Bool { @is_choosing() and @position.hand.has(card) }

// Begins a turn, and returns false if that card can't be burned now.
pub fn Attempt.burn(edit self, card: Card) -> Bool {
  spec before = old @position
  claim result
    == (old @phase == :resting and before.board.ending() is none and before.hand.has(card))
  claim if result {
    @position == before.after_burn(card)
      and @phase == :burning
      and @earlier == old @earlier + [before]
      and @wedding == old @wedding
  } else {
    identical(self, old self)
  }

  if not @can_burn(card) { return false }
  lit = @position.after_burn(card)
  @earlier.push(replace(edit @position, lit))
  @phase = :burning
  true
}

// Ends the phase that's being shown, and begins the next.
pub fn Attempt.advance(edit self) {
  claim @wedding == old @wedding

  match @phase {
    :resting => {}
    :burning => @reply()
    :replying => @phase = :drifting
    :drifting => {
      @position.board = @position.board.after_drift()
      @phase = :resting

      // Once the fuel is gone there's nothing to decide, so the remaining turns play themselves.
      if @position.hand.is_empty() and @position.board.ending() is none {
        @earlier.push(@position)
        @reply()
      }
    }
  }
}

fn Attempt.reply(edit self) {
  if photographer.choose(@position.board) is some(move) {
    @position.board =
      @position.board.after_move(move) else panic("the photographer's moves are allowed")
    @phase = :replying
  } else {
    @phase = :drifting
  }
}

// Turns are counted from 0. This returns false if there has been no such turn.
pub fn Attempt.go_back_to(edit self, turn: Int) -> Bool {
  claim result == (0 <= turn < (old @earlier).size)
  claim if result {
    @position == (old @earlier)[turn]
      and @phase == :resting
      and @earlier == (old @earlier)[..turn]
      and @wedding == old @wedding
  } else {
    identical(self, old self)
  }

  @position = @earlier.get(turn) else return false
  @phase = :resting
  @earlier.truncate(turn)
  true
}

// Takes back the last card, along with any coasting that followed it.
pub fn Attempt.undo(edit self) -> Bool { @go_back_to(@position.board.spent.size - 1) }
