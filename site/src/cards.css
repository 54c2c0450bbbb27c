section { display: grid; align-content: start }
p { margin: 0 }
.cards { display: flex }

.burner, .held {
  display: grid;
  place-content: center;
  justify-items: center;
  gap: 0;
  aspect-ratio: 1 / var(--card-shape);
  min-width: 0;
  padding: 0;
  border: 2px solid;
  border-radius: var(--hand-drawn);
  background: repeating-linear-gradient(125deg, #ffffff0d 0 3px, transparent 3px 8px), var(--board);
}

b { font-size: 2.2em; line-height: 1.1 }

.burner {
  flex: 0 1 var(--card-width);
  color: var(--orange);
  opacity: 1;
  transition: scale 0.15s, opacity 0.2s;
}

.burner svg { width: 1.5em }
.burner:nth-child(odd) { rotate: -1.5deg }
.burner:nth-child(even) { rotate: 1deg }
.burner.pair { box-shadow: 6px 6px 0 -2px var(--board), 6px 6px 0 0 currentColor }
.burner[aria-disabled="true"] { opacity: 0.6; cursor: default }
.burner.hinted { color: var(--green); border-width: 4px }
.burner.raised { color: var(--yellow); scale: 1.08 }
.again { position: absolute; top: 103%; font-size: 0.8em; line-height: 1; white-space: nowrap; justify-self: center }
.burner.gone { border-style: dashed; color: var(--dim); opacity: 0.22; background: none }

.opponent { grid-template-rows: auto 1fr }
.opponent > svg { grid-area: 1 / 2 / 3; width: 100% }
.opponent .cards { justify-content: end; align-items: start; gap: 0.4rem }
.patter { color: var(--pink); text-align: right }
small { max-width: 21rem; color: var(--dim); font-size: 0.9em; text-align: right }

.held {
  flex: 0 1 var(--held-width);
  color: var(--pink);
  font-size: 0.85em;
}

.order { align-self: center }

/* The card that would drop is slipping out of line, and is struck through. */
.held.dropping {
  border-style: dashed;
  background: linear-gradient(to top left, transparent 48%, color-mix(in srgb, var(--red) 60%, transparent) 49% 51%, transparent 52%);
  color: var(--white);
  rotate: -8deg;
}

.held.new { animation: hand-over 0.5s ease-out }

@keyframes hand-over {
  from { translate: -30vw 0; rotate: -40deg; color: var(--orange); opacity: 0.3 }
}

/* The cards have the theme's colors already. Forcing them would rub out the second of a pair. */
@media (forced-colors: active) {
  .burner, .held { forced-color-adjust: none }
}
