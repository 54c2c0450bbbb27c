// The two sides of the card table.
import rules/balloon { Card, biggest_card, sink }
import ./chalk/figures { Flame, Photographer }
import ./play
import ./words

live raised = play.preview?.card

pub view Hand() {
  <section class="hand" aria-label="Your burner cards">
    <p>
      "Each turn you drift 1 and sink {sink}. "
      <span class="orange">"Burn a card"</span>
      " for lift two turns later."
    </p>
    <div class="cards">
      for card in 1..=biggest_card if play.wedding.hand.has(card) { <Pile card={card}/> }
    </div>
  </section>
}

// Cards of one number share a pile, which keeps its place when it's empty. That way nothing slides
// under the pointer, and the focus stays where it was.
view Pile(card: Card) {
  live left = play.position.hand.count(it => it == card)

  // If the pointer can't hover, its first tap previews the card and its second burns it.
  var is_first_tap = false

  <button
    class="plain burner"
    class.pair={@left == 2}
    class.raised={@raised == card}
    class.hinted={play.hint == card}
    class.gone={@left == 0}
    aria-label="Burn {card}"
    aria-description="{@left} left"
    aria-disabled={not play.can_burn(card)}
    on.pointermove={if can_hover(event) { play.consider(card) }}
    on.pointerleave={if can_hover(event) { play.put_back(card) }}
    on.focus={play.consider(card)}
    on.blur={play.put_back(card)}
    on.pointerdown={@is_first_tap = not can_hover(event) and @raised != card}
    on.click={
      if @is_first_tap and event.click_count > 0 { play.consider(card) } else { play.burn(card) }
    }
  >
    <b>"{card}"</b>
    <svg class="chalk" viewBox="-20 -42 40 46" aria-hidden="true"><Flame/></svg>
    if @is_first_tap and @raised == card { <span class="again">"tap again"</span> }
  </button>
}

// Many screens sense a stylus only once it touches them.
fn can_hover(pointer: PointerEvent) -> Bool { not pointer.touch and not pointer.pen }

pub view Opponent() {
  live would_drop = play.preview?.dropped is not none

  <section class="opponent" aria-label="The photographer">
    <p class="patter">"“{words.patter(play.board, play.ending, play.last_walk)}”"</p>
    <div class="cards" role="group" aria-label="The photographer's cards">
      if play.board.season == :second and not play.board.held.is_empty() {
        <small class="order">"Oldest first"</small>
      }
      for i, card in play.board.held key i {
        is_new = play.phase == :burning and i == play.board.held.size - 1
        <span class="held" class.new={is_new} class.dropping={@would_drop and i == 0}>
          <b>"{card}"</b>
        </span>
      }
      if play.board.held.is_empty() {
        <small>
          "The photographer gets every card you burn, and can spend it to move the party that far toward your landing."
        </small>
      }
    </div>
    <svg class="chalk" viewBox="-70 -135 130 140" aria-hidden="true"><Photographer/></svg>
  </section>
}
