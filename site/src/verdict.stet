// What takes the place of the hand once a flight is over.
import rules/lawn { Ending }
import ./logbook
import ./play
import ./season { lowest_start, weddings_of }
import ./words

pub view Verdict(ending: Ending) {
  <section class="verdict" aria-label="How it ended">
    <h2 class={if ending == :grass { "green" } else { "white" }}>
      {words.story(ending)}
    </h2>
    if play.blamed_turn is some(turn) { <Inquest turn={turn}/> } else { <Victory/> }
  </section>
}

view Victory() {
  live next = logbook.next_after(play.wedding)
  live landings = logbook.landings(play.wedding.season())
  live total = weddings_of(play.wedding.season()).size

  <p>
    if @landings == @total {
      "You've landed at every wedding of the season!"
    } else {
      "You've landed at {@landings} of the season's {@total} weddings."
    }
    if play.is_lower and not logbook.has_landed(play.wedding) {
      " This one counts only from height {play.wedding.height}."
    }
  </p>
  <div class="row">
    if @next is some(wedding) {
      <button class="chalked main" autofocus on.click={play.start(wedding)}>"Next wedding"</button>
    }
    // On a phone, these two move to the next line together.
    <div class="row">
      <button class="chalked" on.click={play.go_back_to(0)}>"Fly it again"</button>
      if play.one_lower is not none {
        <button class="chalked" on.click={play.fly_lower()}>"Fly it lower"</button>
      }
    </div>
  </div>
  if play.one_lower is none and play.start_height > lowest_start {
    <p id="no-lower">{words.refusal(play.start_height - 1)}</p>
  }
}

view Inquest(turn: Int) {
  card = play.board.spent[turn]

  <p id="blame">
    "You had a sure landing until you burned the {card} on turn {turn + 1}."
    if play.comeback is some(walk) {
      " The photographer spent a {card} to move the {walk.piece.name} from {walk.from} to {walk.to}."
    }
  </p>
  <div class="row">
    <button
      class="chalked main"
      autofocus
      aria-describedby="blame"
      on.click={play.go_back_to(turn)}
    >
      "Rub out to turn {turn + 1}"
    </button>
    <button class="chalked" on.click={play.go_back_to(0)}>"Fly it again"</button>
  </div>
}
