// The flight that's on the screen, and the pace at which its turns play out.
import rules/balloon { Card }
import rules/solver
import ./blame
import ./flight { Flight, Phase }
import ./link
import ./logbook
import ./preview { Preview }
import ./season { Wedding }
import ./sound

var current = link.opening.flight

// The lower start that the link asked for and didn't get, until a burn or another wedding.
pub var refused_height = link.opening.refused_height

// The card that the pilot is thinking of burning.
var considered: Card? = none

pub var wants_hint = false

pub live wedding = @current.wedding
pub live start_height = @current.start_height
pub live is_lower = @current.is_lower()
pub live position = @current.position
pub live phase = @current.phase
pub live earlier = @current.earlier
pub live board = @position.board
pub live ending = @current.ending()
pub live blamed_turn = blame.blamed_turn(@current)
pub live comeback = if @blamed_turn is some(turn) { blame.comeback(@current, turn) } else { none }
pub live is_choosing = @current.is_choosing()
pub live one_lower = @current.one_lower()

// Who the photographer moved on each turn so far.
pub live walks = List.filled_by(@earlier.size, turn => @current.walk_on(turn))
pub live last_walk = @walks.last() else none

pub live preview = if @considered is some(card) and can_burn(card) {
  Preview(@position, card)
} else {
  none
}

pub live hint = if @wants_hint and @is_choosing { solver.safe_card(@position) } else { none }

pub fn start(next: Wedding) {
  if next != @wedding { @refused_height = none }
  if not @current.start(next) { return }
  interrupt()
  link.show(@current)
}

pub fn fly_lower() {
  next = @current.one_lower() else return
  interrupt()
  @current = next
  link.show(@current)
}

// Turns are counted from 0.
pub fn go_back_to(turn: Int) {
  if @current.go_back_to(turn) { interrupt() }
}

pub fn undo() {
  if @current.undo() { interrupt() }
}

fn interrupt() {
  burn.stop()
  clear_preview_and_hint()
}

fn clear_preview_and_hint() {
  @considered = none
  @wants_hint = false
}

pub fn ask_for_hint() {
  @wants_hint = @is_choosing
  @considered = none
}

pub fn consider(card: Card) { @considered = card }

pub fn put_back(card: Card) {
  if @considered == card { @considered = none }
}

pub fn can_burn(card: Card) -> Bool { @current.can_burn(card) }

pub action burn(card: Card) {
  skip if running

  if not @current.burn(card) { return }
  @refused_height = none
  clear_preview_and_hint()
  sound.burner(card)
  while @phase != :resting {
    if @phase == :replying and @last_walk is some(walk) { sound.footsteps(walk.card) }
    await sleep(length_of(@phase))
    @current.advance()
  }

  if @ending is some(ending) {
    logbook.record(@wedding, ending, is_lower: @is_lower)
    sound.finale(ending)
  }
}

table length_of(shown: Phase) -> Duration {
  :resting  => 0ms
  :burning  => 550ms
  :replying => 750ms
  :drifting => 700ms
}
