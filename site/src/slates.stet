// The dialogs that open over the board.
import icons { Icon }
import widgets/dialog { Dialog }
import ./lawn { Ending }
import ./logbook
import ./photo { Photo }
import ./play
import ./season { Wedding }

pub view Diary(on.close) {
  <Slate title="The wedding season" on.close={on.close()}>
    <p>
      "You've landed at {logbook.landings} of {Wedding.all.size}. Every one can be won, however well the photographer plays."
    </p>
    <div class="weddings">
      for wedding in Wedding.all {
        is_landed = logbook.has_landed(wedding)
        <button
          id="wedding-{wedding.number()}"
          class="chalked"
          class.main={wedding == play.wedding}
          class.landed={is_landed}
          on.click={
            play.start(wedding)
            on.close()
          }
        >
          "{wedding.number()}. {wedding.names}"
          <small>
            if is_landed { <Icon name={icons.check}/>"landed" } else { {wedding.difficulty()} }
          </small>
        </button>
      }
    </div>
  </Slate>
}

pub view Album(on.close) {
  <Slate title="The photographer's album" on.close={on.close()}>
    <p>"There's a picture for each way that a flight can end."</p>
    <div class="album">
      for ending in Ending.all {
        if logbook.has_seen(ending) {
          <div><Photo ending={ending}/></div>
        } else {
          <div class="missing">"Reserved for the {ending.name}"</div>
        }
      }
    </div>
  </Slate>
}

view Slate(title: Str, on.close, children: view()) {
  <Dialog class="slate" aria-label={title} on.close={on.close()}>
    <div class="top">
      <h2>{title}</h2>
      <button class="chalked" on.click={on.close()}>"Close"</button>
    </div>
    children()
  </Dialog>
}
