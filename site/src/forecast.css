.step, .threat { font-size: var(--lettering, 21px) }
g text.amount { font-size: calc(var(--lettering, 21px) + 14px) }
g text.caption { font-size: 18px }
.late > :not(.strike) { opacity: 0.7 }

/* The name is written over the thing itself, so the board is wiped around its letters. */
g.obstacle text {
  font-size: var(--lettering, 30px);
  stroke: var(--board);
  stroke-width: 0.55em;
  paint-order: stroke;
}

/* There's no red here, so a step that would hit something is filled in. */
@media (forced-colors: active) {
  .step.red circle { fill: currentColor }
  .step.red text { fill: var(--board) }
}
