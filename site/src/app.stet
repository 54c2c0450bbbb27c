// Anywhere but the Cake: land a sinking balloon in a card duel with a wedding photographer.
import icons { Icon }
import ./cards { Hand, Opponent }
import ./play
import ./scene { Scene }
import ./verdict { Verdict }
import ./words

view Page() {
  <main class="dark">
    <header>
      <h1>"Anywhere but the " <span class="pink">"Cake"</span></h1>
    </header>
    <Scene/>
    <Ledge/>
    <div class="duel">
      if play.ending is some(ending) { <Verdict ending={ending}/> } else { <Hand/> }
      <Opponent/>
    </div>
  </main>
}

view Ledge() {
  live message = match play.previewed {
    some(card) => words.preview(play.outlook, card)
    none if play.wants_hint => words.advice(play.hint)
    none => words.status(play.board)
  }

  <div class="ledge">
    <p role="status">{@message}</p>
    <div class="row">
      <button class="chalked quiet" disabled={not play.is_choosing} on.click={play.ask_for_hint()}>
        <Icon name={icons.lightbulb}/>"Hint"
      </button>
      <button class="chalked quiet" disabled={play.earlier.is_empty()} on.click={play.undo()}>
        <Icon name={icons.undo_2}/>"Undo"
      </button>
      <button
        class="chalked quiet"
        disabled={play.earlier.is_empty()}
        on.click={play.go_back_to(0)}
      >
        <Icon name={icons.eraser}/>"Restart"
      </button>
    </div>
  </div>
}
