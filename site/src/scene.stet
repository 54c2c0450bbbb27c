// The side-on picture of the flight.
import rules/lawn { Piece, party_height }
import rules/outlook { Outlook }
import ./chalk/endings { Aftermath }
import ./chalk/figures { Balloon, Ducking, Figure, Flame, Marquee }
import ./chalk/grid { At }
import ./chalk/scenery { Rulers, Scenery }
import ./forecast { Forecast, Threats }
import ./photo { Photo }
import ./play
import ./words

pub view Scene() {
  <div class="stage">
    <Picture/>
    if play.earlier.is_empty() and play.preview is none and play.board.season == :first {
      <p class="premise">
        "Nearly out of fuel, and the last lawn has a wedding on it."
        <span class="green">"Touch empty grass to win."</span>
      </p>
    }
    <div class="notices" aria-live="polite">
      if play.is_lower {
        <p class="began" key={play.start_height}>
          <span class="sr-only">"Began "</span>"from height {play.start_height}"
        </p>
      }
      // This is here as the page opens, when only an alert is read out.
      if play.refused_height is some(height) {
        <p class="refused" role="alert">{words.refusal(height)}</p>
      }
      if play.earlier.is_empty() and play.board.season == :second { <NewRules key={play.wedding}/> }
    </div>
    if play.ending is some(ending) {
      <div class="flash"></div>
      <div class="snapshot" class.left={play.board.balloon.space > 7}><Photo ending={ending}/></div>
    }
  </div>
}

// These stay up during a preview, since "Next wedding" leaves the pointer over a card.
view NewRules() {
  <div class="new-rules">
    <p><span class="pink">"The party runs."</span>" They may pass each other."</p>
    <p>
      <span class="pink">"The photographer has two hands."</span>
      " A third card makes them drop the oldest."
    </p>
    <p class="green">"Touch empty grass to win."</p>
  </div>
}

view Picture() {
  <svg
    class="chalk scene"
    viewBox="0 {grid.top} {grid.width} {grid.depth}"
    role="img"
    aria-label={words.describe(play.board, play.ending, preview: play.preview)}
  >
    <Scenery/>
    <Rulers/>
    <Smudges/>
    <Party/>
    if play.ending is none {
      <Forecast outlook={play.preview?.outlook else Outlook(play.board)}/>
    }
    if play.preview is some(preview) { <Threats walks={preview.walks}/> }
    if play.ending is some(ending) {
      <At id="aftermath" space={play.board.balloon.space}><Aftermath ending={ending}/></At>
    } else {
      <Flyer/>
    }
  </svg>
}

// Nothing is ever quite rubbed out, so the whole flight can be read from the board.
view Smudges() {
  for turn, before in play.earlier key turn {
    balloon = before.board.balloon
    <At id="old-balloon-{turn}" space={balloon.space} height={balloon.height}>
      <g class="smudge"><Balloon/></g>
    </At>
    if play.walks.get(turn) is some(some(walk)) {
      <At id="old-piece-{turn}" space={walk.from}>
        <g class="smudge"><Figure piece={walk.piece}/></g>
      </At>
    }
  }
}

// Whatever the balloon has hit is left out, since it's part of the aftermath.
view Party() {
  for piece in Piece.all if not is_hit(play.board.lawn.space_of(piece)) {
    <At id={piece.name} class="glides" space={play.board.lawn.space_of(piece)}>
      <g class.hurrying={play.phase == :replying and play.last_walk?.piece == piece}>
        if is_ducking(piece) { <Ducking piece={piece}/> } else { <Figure piece={piece}/> }
      </g>
    </At>
  }
  if play.ending != :marquee {
    <At id="marquee" space={play.board.lawn.marquee}><Marquee/></At>
  }
}

fn is_hit(space: Int) -> Bool {
  play.ending is not none and play.board.balloon.space == space
}

// Whether this piece has been moved under a basket that's too low for it, or is on its way through.
fn is_ducking(piece: Piece) -> Bool {
  balloon = play.board.balloon
  if balloon.height >= party_height or play.phase == :resting { return false }
  if play.board.lawn.space_of(piece) == balloon.space { return true }
  walk = play.last_walk else return false
  play.phase == :replying and walk.piece == piece and walk.from < balloon.space < walk.to
}

view Flyer() {
  // The drawing sets off first, and the board catches up when it arrives.
  live balloon = if play.phase == :drifting {
    play.board.balloon.after_drift()
  } else {
    play.board.balloon
  }

  live is_close = play.phase != :drifting and play.board.lawn.near_miss(@balloon) is not none

  <At id="balloon" class="glides" space={@balloon.space} height={@balloon.height}>
    <g class={if @is_close { "trembling" } else { "swaying" }}>
      <Balloon/>
      if play.phase == :burning { <g class="burn"><Flame/></g> }
    </g>
  </At>
}
