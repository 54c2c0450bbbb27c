// The wedding: where everything stands, how it may be moved, and what a balloon can hit.
pub module

import json { Json }
import ./balloon { Balloon, Card, Place, lake, last_space }

// A basket at exactly these heights just scrapes over.
pub const party_height = 2
pub const marquee_height = 4

pub type Space = Int where 1 <= it <= last_space
pub type Piece = couple | band | cake
pub type Ending = grass | couple | band | cake | marquee | lake
Ending is Json

// No two things share a space.
pub data Lawn { marquee: Space, couple: Space, band: Space, cake: Space }
  where couple != band
    and couple != cake
    and band != cake
    and marquee != couple
    and marquee != band
    and marquee != cake

pub fn Lawn.space_of(self, piece: Piece) -> Space {
  match piece {
    :couple => @couple
    :band => @band
    :cake => @cake
  }
}

// Moves a piece toward the landing. This is none if the piece would go past the landing, or stop on
// anything but empty grass. It may go through the marquee, but passes another piece only if it
// runs.
pub fn Lawn.after_move(
  self,
  piece: Piece,
  card: Card,
  landing: Place,
  runs: Bool = false,
) -> Lawn? {
  spec start = @space_of(piece)
  spec goal = if start < landing { start + card } else { start - card }
  spec is_clear = every other: Piece {
    is_passed = min(start, goal) < @space_of(other) < max(start, goal)
    @space_of(other) != goal and (runs or not is_passed)
  }

  claim (result is not none)
    == (card <= (start - landing).abs() and is_clear and goal != @marquee and goal != lake)
  claim if result is some(moved) {
    (moved.space_of(piece) - @space_of(piece)).abs() == card
      and (moved.space_of(piece) - landing).abs() == (@space_of(piece) - landing).abs() - card
      and moved.marquee == @marquee
      and every other: Piece { other == piece or moved.space_of(other) == @space_of(other) }
  }

  claim if not runs and result is some(moved) {
    every a: Piece {
      every b: Piece {
        (moved.space_of(a) < moved.space_of(b)) == (@space_of(a) < @space_of(b))
      }
    }
  }

  from = @space_of(piece)
  if card > (landing - from).abs() { return none }
  to = try Space.of(if landing > from { from + card } else { from - card })
  if to == @marquee or @is_blocked(from, to, runs) { return none }

  match piece {
    :couple => Lawn { ..self, couple: to }
    :band => Lawn { ..self, band: to }
    :cake => Lawn { ..self, cake: to }
  }
}

fn Lawn.is_blocked(self, from: Space, to: Space, runs: Bool) -> Bool {
  party = [@couple, @band, @cake]
  if runs { party.has(to) } else { party.any(space => from < space <= to or to <= space < from) }
}

// What the balloon has touched, or none while it's still flying.
pub fn Lawn.ending(self, balloon: Balloon) -> Ending? {
  spec is_empty = balloon.space != @marquee
    and every piece: Piece { @space_of(piece) != balloon.space }
  claim (result == :grass) == (balloon.height == 0 and balloon.space <= last_space and is_empty)
  claim (result == :lake) == (balloon.space > last_space)
  claim (result == :marquee) == (balloon.space == @marquee and balloon.height < marquee_height)
  claim (result == :couple) == (balloon.space == @couple and balloon.height < party_height)
  claim (result == :band) == (balloon.space == @band and balloon.height < party_height)
  claim (result == :cake) == (balloon.space == @cake and balloon.height < party_height)
  claim if result is none { not balloon.is_down() }

  // The balloon never flies through anything.
  claim if result is none and not is_empty {
    balloon.height >= if balloon.space == @marquee { marquee_height } else { party_height }
  }

  (space, height) = (balloon.space, balloon.height)
  if space == lake { return :lake }
  if space == @marquee and height < marquee_height { return :marquee }
  if height >= party_height { return none }
  if space == @couple { return :couple }
  if space == @band { return :band }
  if space == @cake { return :cake }
  if height == 0 { :grass } else { none }
}

// What the basket is only just clearing, if anything.
pub fn Lawn.near_miss(self, balloon: Balloon) -> Ending? {
  claim result != :grass and result != :lake
  claim (result == :marquee) == (balloon.space == @marquee and balloon.height == marquee_height)
  claim (result == :couple) == (balloon.space == @couple and balloon.height == party_height)
  claim (result == :band) == (balloon.space == @band and balloon.height == party_height)
  claim (result == :cake) == (balloon.space == @cake and balloon.height == party_height)

  if @ending(balloon) is not none { return none }
  below = try @ending(Balloon { ..balloon, height: balloon.height - 1 })
  if below == :grass { none } else { below }
}
