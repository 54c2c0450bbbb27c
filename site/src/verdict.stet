// What takes the place of the hand once a flight is over.
import ./lawn { Ending }
import ./play
import ./words

pub view Verdict(ending: Ending) {
  <section class="verdict" aria-label="How it ended">
    <p>{words.story(ending)}</p>
    <div class="row">
      <button class="chalked main" autofocus on.click={play.start(play.wedding)}>
        "Fly it again"
      </button>
    </div>
  </section>
}
