// Anywhere but the Cake: land a sinking balloon in a card duel with a wedding photographer.
import ./cards { Hand, Opponent }
import ./play
import ./scene { Scene }
import ./verdict { Verdict }
import ./words

view Page() {
  <main class="dark">
    <header>
      <h1>"Anywhere but the " <span class="pink">"Cake"</span></h1>
    </header>
    <Scene/>
    <div class="ledge">
      <p role="status">
        if play.previewed is some(card) {
          {words.preview(play.outlook, card)}
        } else {
          {words.status(play.board)}
        }
      </p>
    </div>
    <div class="duel">
      if play.ending is some(ending) { <Verdict ending={ending}/> } else { <Hand/> }
      <Opponent/>
    </div>
  </main>
}
