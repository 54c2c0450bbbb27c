// What lies ahead of the balloon, if nothing more is burned and nobody moves. The picture and the
// words both take it from here.
pub module

import ./balloon { Balloon, Lift, Place, lake }
import ./game { Board }
import ./lawn { Ending, Lawn }

// Where a drift would end, and what the balloon would touch there.
pub data Step { key space: Place, height: Int, touches: Ending? }

// Where the flight would end, and how.
pub data Stop { ending: Ending, space: Place }

pub type Outlook {
  pub readonly board: Board,

  // These go all the way to the cross, even through something that would stop the flight.
  pub readonly steps: List<Step>,
  stop: Stop,
}
  claim not @board.balloon.is_down()
  claim @stop.space == last_stop(@board.lawn, @board.balloon).space
  claim @stop.ending == @board.lawn.ending(last_stop(@board.lawn, @board.balloon))

// The claims' own way to find where the flight would end, a drift at a time. Whoever is under the
// basket as it leaves isn't hit.
spec fn last_stop(lawn: Lawn, balloon: Balloon) -> Balloon {
  decreases lake - balloon.space

  next = balloon.after_drift()
  if lawn.ending(next) is none { last_stop(lawn, next) } else { next }
}

pub fn Outlook.new(board: Board) -> Outlook {
  require not board.balloon.is_down()
  spec path = board.balloon.path()
  claim result.board == board and result.steps.size == path.size
  claim every i, step in result.steps {
    (step.space, step.height) == (path[i].space, path[i].height)
      and step.touches == board.lawn.ending(path[i])
  }

  steps = board.balloon.path()
    .map(it => Step { space: it.space, height: it.height, touches: board.lawn.ending(it) })
  for step in steps {
    if step.touches is some(ending) {
      return Outlook { board, steps, stop: Stop { ending, space: step.space } }
    }
  }

  panic("the ground or the lake ends a flight")
}

pub fn Outlook.cross(self) -> Place { @board.balloon.landing() }

// What the cross is on.
pub fn Outlook.under_cross(self) -> Ending {
  spec cross = @board.balloon.landing()
  spec taken = [@board.lawn.marquee, @board.lawn.couple, @board.lawn.band, @board.lawn.cake]
  claim (result == :grass) == (cross != lake and every space in taken { space != cross })

  @board.lawn.ending(Balloon { space: @cross(), height: 0 }) else panic("the ground ends a flight")
}

// Whether the cross may be shown as a safe landing.
pub fn Outlook.is_cross_safe(self) -> Bool {
  spec stop = last_stop(@board.lawn, @board.balloon)
  claim result == (@board.lawn.ending(stop) == :grass)
  claim not result or stop.space == @board.balloon.landing()

  @stop.ending == :grass
}

// The first thing that the balloon would hit before the cross.
pub fn Outlook.obstacle(self) -> Stop? {
  spec stop = last_stop(@board.lawn, @board.balloon)
  claim match result {
    some(crash) => crash.ending == @board.lawn.ending(stop)
      and crash.ending is not :grass | :lake
      and crash.space == stop.space
      and crash.space < @board.balloon.landing()
    none => stop.is_down() and stop.space == @board.balloon.landing()
  }

  if @stop.space < @cross() { @stop } else { none }
}

// The crash that the next two drifts would end in. Once this turn's card is burned, no later one
// can change those drifts.
pub fn Outlook.crash_ahead(self) -> Stop? {
  spec first = @board.balloon.after_drift()
  spec stop = if @board.lawn.ending(first) is none { first.after_drift() } else { first }
  claim (result is none) == (@board.lawn.ending(stop) is none | some(:grass))
  claim if result is some(crash) {
    crash.ending == @board.lawn.ending(stop) and crash.space == stop.space
  }

  if @stop.ending != :grass and @stop.space <= @board.balloon.space + 2 { @stop } else { none }
}

// Whether the flight would end before this heat is due. The photographer never clears the way, as
// `a_last_turn_ends_the_flight` proves.
pub fn Outlook.is_too_late(self, lift: Lift) -> Bool {
  spec turns = lift.space - @board.balloon.space
  claim if turns <= 2 {
    result == (turns == 2 and @board.after_drift().ending() is not none)
  }

  lift.space > @stop.space
}
