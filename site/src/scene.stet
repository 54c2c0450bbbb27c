// The side-on picture of the flight.
import ./chalk/figures { Balloon, Figure, Marquee }
import ./chalk/grid { At }
import ./chalk/scenery { Rulers, Scenery }
import ./game { Board }
import ./lawn { Piece }

pub view Scene(board: Board) {
  <svg class="chalk scene" viewBox="0 0 {grid.width} {grid.depth}" role="img" aria-label="The lawn">
    <Scenery/>
    <Rulers/>
    <At id="marquee" space={board.lawn.marquee}><Marquee/></At>
    for piece in Piece.all {
      <At id={piece.name} space={board.lawn.space_of(piece)}><Figure piece={piece}/></At>
    }
    <At id="balloon" space={board.balloon.space} height={board.balloon.height}><Balloon/></At>
  </svg>
}
