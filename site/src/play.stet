// The flight that's on the screen, and the pace at which its turns play out.
import router
import ./flight { Card }
import ./game { Game }
import ./logbook
import ./photographer
import ./season { Wedding }
import ./solver
import ./sound

pub type Phase = resting | burning | replying | drifting

pub var wedding = opening_wedding()
pub var position = opening_wedding().deal()
pub var phase = Phase.resting

// How things stood at the start of each turn so far.
pub var earlier: List<Game> = []

// The card that the pilot is thinking of burning.
var considered: Card? = none

pub var wants_hint = false

pub live board = @position.board
pub live ending = @board.ending()
pub live is_choosing = @phase == :resting and @ending is none

pub live last_move = if @earlier.last() is some(before) {
  game.move_between(before.board.lawn, @board.lawn)
} else {
  none
}

pub live previewed = if @considered is some(card) and can_burn(card) { card } else { none }

// The board as it would be with the previewed card burned.
pub live outlook = if @previewed is some(card) { @position.after_burn(card).board } else { @board }

pub live hint = if @wants_hint and @is_choosing { solver.safe_card(@position) } else { none }

pub fn start(next: Wedding) {
  interrupt()
  @wedding = next
  @position = next.deal()
  @earlier = []
  router.replace("?wedding={next.number()}")
}

// The address names the wedding, so that a friend can be sent the same deal.
fn opening_wedding() -> Wedding {
  linked = router.query("wedding")?.to_int()
  if linked is some(number) and season.numbered(number) is some(found) { return found }
  logbook.next_after(0) else :ada
}

// Turns are counted from 0.
pub fn go_back_to(turn: Int) {
  before = @earlier.get(turn) else return
  interrupt()
  @position = before
  @earlier.truncate(turn)
}

// Takes back the last card, along with any coasting that followed it.
pub fn undo() { go_back_to(@board.spent.size - 1) }

fn interrupt() {
  burn.stop()
  @phase = :resting
  @considered = none
  @wants_hint = false
}

pub fn ask_for_hint() {
  @wants_hint = @is_choosing
  @considered = none
}

pub fn consider(card: Card) { @considered = card }

pub fn put_back(card: Card) {
  if @considered == card { @considered = none }
}

pub fn can_burn(card: Card) -> Bool { @is_choosing and @position.hand.has(card) }

pub action burn(card: Card) {
  skip if running

  if not can_burn(card) { return }
  @considered = none
  @wants_hint = false
  @earlier.push(@position)
  @position = @position.after_burn(card)
  @phase = :burning
  sound.burner(card)
  await sleep(550ms)
  await finish_turn()

  // Once the fuel is gone there's nothing to decide, so the remaining turns play themselves.
  while @position.hand.is_empty() and @ending is none {
    @earlier.push(@position)
    await finish_turn()
  }

  @phase = :resting
  if @ending is some(ending) {
    logbook.record(@wedding, ending)
    sound.finale(ending)
  }
}

fn finish_turn() {
  reply = photographer.choose(@board)
  next = @position.after_reply(reply)

  @phase = :replying
  if reply is some(move) {
    @position.board = @board.after_move(move) else panic("the photographer's moves are allowed")
    sound.footsteps(move.card)
    await sleep(750ms)
  }

  @phase = :drifting
  await sleep(700ms)
  @position = next
}
