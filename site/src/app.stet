// Anywhere but the Cake: land a sinking balloon in a card duel with a wedding photographer.
import icons { Icon }
import rules/lawn { Ending }
import ./cards { Hand, Opponent }
import ./keys
import ./logbook
import ./play
import ./scene { Scene }
import ./slates { Album, Rules, WeddingList }
import ./sound
import ./verdict { Verdict }
import ./words

type Slate = weddings | album | rules

var open_slate: Slate? = none

view Page() {
  <main class="dark" on.keydown={keys.press(event)}>
    <Heading/>
    <Scene/>
    <Ledge/>
    <div class="duel">
      if play.ending is some(ending) { <Verdict ending={ending}/> } else { <Hand/> }
      <Opponent/>
    </div>
    if @open_slate is some(slate) {
      match slate {
        :weddings => <WeddingList on.close={@open_slate = none}/>
        :rules => <Rules on.close={@open_slate = none}/>
        :album => <Album on.close={@open_slate = none}/>
      }
    }
  </main>
}

view Heading() {
  <header>
    <h1>"Anywhere but the " <span class="pink">"Cake"</span></h1>
    <div class="row">
      <button id="open-list" class="chalked quiet" on.click={@open_slate = :weddings}>
        <Icon name={icons.calendar_heart}/>
        "Wedding {play.wedding.number()}"
        <span class="wide-only">"({play.wedding.names})"</span>
      </button>
      <button class="chalked quiet" on.click={@open_slate = :album}>
        <Icon name={icons.camera}/>"Album {logbook.photos}/{Ending.all.size}"
      </button>
      <button class="chalked quiet" on.click={@open_slate = :rules}>
        <Icon name={icons.book_open}/>"Rules"
      </button>
      <button
        class="chalked quiet"
        aria-label="Sound"
        aria-pressed={sound.is_on}
        on.click={sound.toggle()}
      >
        <Icon name={if sound.is_on { icons.volume_2 } else { icons.volume_x }}/>
      </button>
    </div>
  </header>
}

view Ledge() {
  live message = match play.preview {
    some(preview) => words.preview(preview)
    none if play.wants_hint => words.advice(play.hint)
    none => words.status(play.board, play.ending)
  }

  <div class="ledge">
    <p role="status"><span>{@message}</span></p>
    <div id="unseen" class="sr-only" aria-live="polite">
      if play.preview is some(preview) { {words.describe_preview(preview.outlook, preview.walks)} }
    </div>
    <div class="row">
      <button
        class="chalked quiet"
        aria-disabled={not play.is_choosing}
        on.click={play.ask_for_hint()}
      >
        <Icon name={icons.lightbulb}/>"Hint"
      </button>
      <button class="chalked quiet" aria-disabled={play.earlier.is_empty()} on.click={play.undo()}>
        <Icon name={icons.undo_2}/>"Undo"
      </button>
      <button
        class="chalked quiet"
        aria-disabled={play.earlier.is_empty()}
        on.click={play.go_back_to(0)}
      >
        <Icon name={icons.eraser}/>"Restart"
      </button>
    </div>
  </div>
}
