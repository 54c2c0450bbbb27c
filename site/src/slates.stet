// The dialogs that open over the board.
import icons { Icon }
import rules/balloon { sink }
import rules/game { Season }
import rules/lawn { Ending }
import widgets/dialog { Dialog }
import widgets/shortcuts
import ./keys
import ./logbook
import ./photo { Photo }
import ./play
import ./season { weddings_of }

pub view WeddingList(on.close) {
  <Slate title="The weddings" on.close={on.close()}>
    <p>"Every one can be won, however well the photographer plays."</p>
    for which in Season.all { <SeasonList which={which} on.choose={on.close()}/> }
  </Slate>
}

view SeasonList(which: Season, on.choose) {
  live weddings = weddings_of(which)

  <section aria-label="The {which.name} season">
    <h3>"The {which.name} season"</h3>
    <p>"You've landed at {logbook.landings(which)} of {@weddings.size}."</p>
    <div class="weddings">
      for wedding in @weddings {
        is_landed = logbook.has_landed(wedding)
        <button
          id="wedding-{wedding.number()}"
          class="chalked"
          class.main={wedding == play.wedding}
          class.landed={is_landed}
          autofocus={wedding == play.wedding}
          on.click={
            play.start(wedding)
            on.choose()
          }
        >
          "{wedding.number()}. {wedding.names}"
          <small>
            if is_landed { <Icon name={icons.check}/>"landed" } else { {wedding.difficulty()} }
          </small>
        </button>
      }
    </div>
  </section>
}

pub view Album(on.close) {
  <Slate title="The photographer's album" on.close={on.close()}>
    <p>"There's a picture for each way that a flight can end."</p>
    <div class="album">
      for ending in Ending.all {
        if logbook.has_seen(ending) {
          <div><Photo ending={ending}/></div>
        } else {
          <div class="missing">"Reserved for the {ending.name}"</div>
        }
      }
    </div>
  </Slate>
}

pub view Rules(on.close) {
  live numbers = weddings_of(:second).map(it => it.number())

  <Slate title="How to play" on.close={on.close()}>
    <p>
      "You're nearly out of fuel, and the last lawn before the lake has a wedding on it. "
      <span class="green">"Touch empty grass to win."</span>
    </p>
    <h3 class="orange">"1. You burn a card"</h3>
    <p>
      "Its heat lifts you by its number, two turns later. The cross is your landing if you burn nothing more, and it's in a warning triangle unless that's empty grass with nothing in the way. Whatever you'd hit first is named in the picture. You have to burn a card each turn, and when they're all gone you coast."
    </p>
    <h3 class="pink">"2. The photographer gets that card"</h3>
    <p>
      "Each turn the photographer may spend one card to move the couple, the band or the cake exactly that many spaces toward the cross. They can't go past the cross, or stop on each other, in the marquee or in the lake. In the first season, they can't pass each other either. The photographer can't see your hand."
    </p>
    <h3 class="blue">"3. You drift 1 space and sink {sink}"</h3>
    <p>
      "You need a height of {lawn.marquee_height} to clear the marquee, and {lawn.party_height} to clear the couple, the band or the cake. Point at a card, or tap it once, to see where it would take you and which moves it would hand over."
    </p>
    <h3 class="lilac">
      "In the second season, weddings {@numbers[0]} to {@numbers[@numbers.size - 1]}"
    </h3>
    <p>
      <span class="white">"The party runs."</span>
      " The couple, the band and the cake may pass each other."
    </p>
    <p>
      <span class="white">"The photographer has two hands."</span>
      " A third card makes them drop the oldest at once, before they reply. It's gone for good, but still counts as seen. Coasting drops nothing."
    </p>
    <details class="wide-only">
      <summary>"Keys"</summary>
      <shortcuts.Sheet commands={keys.commands}/>
    </details>
  </Slate>
}

view Slate(title: Str, on.close, children: view()) {
  <Dialog class="slate" aria-label={title} on.close={on.close()}>
    <div class="top">
      <h2>{title}</h2>
      <button class="chalked" on.click={on.close()}>"Close"</button>
    </div>
    children()
  </Dialog>
}
