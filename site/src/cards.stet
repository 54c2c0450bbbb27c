// The two sides of the card table.
import ./chalk/figures { Flame, Photographer }
import ./flight { Card }
import ./play
import ./words

pub view Hand() {
  <section class="hand" aria-label="Your burner cards">
    <p>
      "Each turn you drift 1 and sink {flight.sink}. "
      <span class="orange">"Burn a card"</span>
      " for lift two turns later."
    </p>
    <div class="cards">
      for card in 1..=flight.biggest_card if play.wedding.hand.has(card) { <Pile card={card}/> }
    </div>
  </section>
}

// Cards of one number share a pile, which keeps its place when it's empty. That way nothing slides
// under the pointer, and the focus stays where it was.
view Pile(card: Card) {
  live left = play.position.hand.count(it => it == card)

  <button
    class="plain burner"
    class.pair={@left == 2}
    class.gone={@left == 0}
    aria-label="Burn {card}"
    aria-description="{@left} left"
    aria-disabled={not play.can_burn(card)}
    on.click={play.burn(card)}
  >
    <b>"{card}"</b>
    <svg class="chalk" viewBox="-20 -42 40 46" aria-hidden="true"><Flame/></svg>
  </button>
}

pub view Opponent() {
  <section class="opponent" aria-label="The photographer">
    <p class="patter">"“{words.patter(play.board, play.last_move)}”"</p>
    <div class="cards" role="group" aria-label="The photographer's cards">
      for i, card in play.board.held key i {
        is_new = play.phase == :burning and i == play.board.held.size - 1
        <span class="held" class.new={is_new}><b>"{card}"</b></span>
      }
      if play.board.held.is_empty() {
        <small>
          "The photographer gets every card you burn, and can spend it to move the party that far toward your landing."
        </small>
      }
    </div>
    <svg class="chalk" viewBox="-70 -135 130 140" aria-hidden="true"><Photographer/></svg>
  </section>
}
