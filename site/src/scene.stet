// The side-on picture of the flight.
import ./chalk/figures { Balloon, Figure, Flame, Marquee }
import ./chalk/grid { At }
import ./chalk/scenery { Rulers, Scenery }
import ./forecast { Forecast, Threats }
import ./game
import ./lawn { Piece }
import ./play
import ./words

pub view Scene() {
  <svg
    class="chalk scene"
    viewBox="0 0 {grid.width} {grid.depth}"
    role="img"
    aria-label={words.describe(play.board)}
  >
    <Scenery/>
    <Rulers/>
    <Smudges/>
    <Party/>
    if play.ending is none { <Forecast board={play.outlook}/> }
    if play.previewed is not none { <Threats board={play.outlook}/> }
    <Flyer/>
  </svg>
}

// Nothing is ever quite rubbed out, so the whole flight can be read from the board.
view Smudges() {
  for turn, before in play.earlier key turn {
    (balloon, party) = (before.board.balloon, before.board.lawn)
    after = play.earlier.get(turn + 1)?.board.lawn else play.board.lawn
    <At id="old-balloon-{turn}" space={balloon.space} height={balloon.height}>
      <g class="smudge"><Balloon/></g>
    </At>
    if game.move_between(party, after) is some(move) {
      <At id="old-piece-{turn}" space={party.space_of(move.piece)}>
        <g class="smudge"><Figure piece={move.piece}/></g>
      </At>
    }
  }
}

view Party() {
  for piece in Piece.all {
    <At id={piece.name} class="glides" space={play.board.lawn.space_of(piece)}>
      <g class.hurrying={play.phase == :replying and play.last_move?.piece == piece}>
        <Figure piece={piece}/>
      </g>
    </At>
  }
  <At id="marquee" space={play.board.lawn.marquee}><Marquee/></At>
}

view Flyer() {
  // The drawing sets off first, and the board catches up when it arrives.
  live balloon = if play.phase == :drifting {
    play.board.balloon.after_drift()
  } else {
    play.board.balloon
  }

  live is_close = play.phase != :drifting and play.board.lawn.near_miss(@balloon) is not none

  <At id="balloon" class="glides" space={@balloon.space} height={@balloon.height}>
    <g class={if @is_close { "trembling" } else { "swaying" }}>
      <Balloon/>
      if play.phase == :burning { <g class="burn"><Flame/></g> }
    </g>
  </At>
}
