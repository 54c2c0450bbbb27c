// The photographer's picture of how a flight ended.
import rules/lawn { Ending }
import ./chalk/endings { Aftermath }
import ./chalk/figures { Balloon, Figure }
import ./words

pub view Photo(ending: Ending) {
  <figure>
    <div class="print">
      <svg class="chalk" viewBox="-135 -250 270 275" aria-hidden="true">
        <path class={if ending == :lake { "blue" } else { "green" }} d="M-135 1 Q0 -2 135 2"/>
        if ending == :grass { <Portrait/> } else { <Aftermath ending={ending}/> }
      </svg>
    </div>
    <figcaption>{words.caption(ending)}</figcaption>
  </figure>
}

// A pilot who lands well is hardly in the picture at all.
view Portrait() {
  <g transform="translate(-62 0) scale(1.6)"><Figure piece={:couple}/></g>
  <g transform="translate(50 0) scale(1.1)"><Figure piece={:cake}/></g>
  <g transform="translate(158 0) scale(1.4)"><Balloon/></g>
}
