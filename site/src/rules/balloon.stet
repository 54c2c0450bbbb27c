// How the balloon moves. Nothing here knows about the wedding underneath it.
pub module

// The lawn's spaces are numbered from 1, and the lake comes after the last of them.
pub const last_space = 10
pub const lake = last_space + 1

// The height that the balloon loses each turn.
pub const sink = 4

pub const highest_start = 9
pub const biggest_card = 6

pub type Card = Int where 1 <= it <= biggest_card
pub type Heat = Int where 0 <= it <= biggest_card
pub type Place = Int where 1 <= it <= lake

// The balloon at one moment. Even the biggest card only just beats the sinking, which limits how
// high it can get.
pub data Balloon {
  space: Place,
  height: Int,
  heat_next_turn: Heat = 0,
  heat_in_two_turns: Heat = 0,
} where 0 <= height <= highest_start + (space - 1) * (biggest_card - sink)

pub fn Balloon.after_burn(self, card: Card) -> Balloon {
  Balloon { ..self, heat_in_two_turns: card }
}

// Nothing lies beyond the lake, so a balloon that has reached it drifts no further.
pub fn Balloon.after_drift(self) -> Balloon {
  claim if @space < lake { result.space == @space + 1 }

  if @space == lake { return self }
  Balloon {
    space: @space + 1,
    height: max(@height - sink + @heat_next_turn, 0),
    heat_next_turn: @heat_in_two_turns,
  }
}

pub fn Balloon.is_down(self) -> Bool { @height == 0 or @space == lake }

// The height over a space ahead, if nothing more were burned and there were no ground to stop at.
// It's worked out in one sum, so that it can't share a mistake with `after_drift`.
spec fn height_over(balloon: Balloon, space: Int) -> Int {
  turns = space - balloon.space
  first_heat = if turns >= 1 { balloon.heat_next_turn } else { 0 }
  second_heat = if turns >= 2 { balloon.heat_in_two_turns } else { 0 }
  balloon.height - sink * turns + first_heat + second_heat
}

// Where the balloon would come down on a bare lawn, if it burned nothing more.
pub fn Balloon.landing(self) -> Place {
  decreases lake - @space
  claim result >= @space
  claim (result == @space) == @is_down()
  claim result == lake or height_over(self, result) <= 0
  claim every space in @space..result { height_over(self, space) > 0 }

  if @is_down() { @space } else { @after_drift().landing() }
}

// Where the balloon will be on each turn, from the next one up to its landing.
pub fn Balloon.path(self) -> List<Balloon> {
  decreases lake - @space
  claim result.size == @landing() - @space
  claim every i, step in result {
    step.space == @space + i + 1 and step.height == max(height_over(self, step.space), 0)
  }

  if @is_down() { [] } else { [@after_drift()] + @after_drift().path() }
}

pub data Lift { heat: Heat, key space: Int, height: Int }

// The heat that's on its way, and where each lot of it will put the balloon.
pub fn Balloon.lifts(self) -> List<Lift> {
  claim every lift in result {
    lift.space == @space + 1 and lift.heat == @heat_next_turn
      or lift.space == @space + 2 and lift.heat == @heat_in_two_turns
  }

  claim result.sum(lift => Int(lift.heat)) == @heat_next_turn + @heat_in_two_turns
  claim result.count(lift => lift.space == @space + 1) == min(@heat_next_turn, 1)
  claim result.count(lift => lift.space == @space + 2) == min(@heat_in_two_turns, 1)
  claim every lift in result {
    lift.space > @landing() or lift.height == max(height_over(self, lift.space), 0)
  }

  next = @after_drift()
  [
    Lift { heat: @heat_next_turn, space: @space + 1, height: next.height },
    Lift { heat: @heat_in_two_turns, space: @space + 2, height: next.after_drift().height },
  ].filter(lift => lift.heat > 0)
}

// A card does nothing on the next turn, and lifts by its number on the one after, whatever is
// burned in between. After that its heat is gone.
pub proof fn heat_arrives_on_time(start: Balloon, card: Card, next_card: Card) {
  require start.space + 2 <= lake

  spec first = start.after_burn(card).after_drift()
  spec second = first.after_burn(next_card).after_drift()
  claim first.height == max(start.height - sink + start.heat_next_turn, 0)
  claim first.height == start.after_drift().height
  claim second.height == max(first.height - sink + card, 0)
  claim first.after_drift().height == second.height
  claim second.heat_next_turn == next_card and second.heat_in_two_turns == 0
}

// The next two steps of the path are just what happens, whatever is burned between them.
pub proof fn the_path_comes_true(balloon: Balloon, next_card: Card) {
  require not balloon.is_down()

  spec path = balloon.path()
  spec first = balloon.after_drift()
  spec second = first.after_burn(next_card).after_drift()
  claim path.first() == first
  claim if not first.is_down() {
    path.size >= 2 and path[1].space == second.space and path[1].height == second.height
  }
}

// With no more burns the whole path comes true, and the cross stays where it is.
pub proof fn coasting_follows_the_path(balloon: Balloon) {
  require not balloon.is_down()

  spec next = balloon.after_drift()
  claim balloon.path() == [next] + next.path()
  claim next.landing() == balloon.landing()
}

pub proof fn a_burn_never_brings_the_landing_nearer(balloon: Balloon, card: Card) {
  require balloon.heat_in_two_turns == 0
  claim balloon.after_burn(card).landing() >= balloon.landing()
}
