.scene {
  display: block;
  width: 100%;
  overflow: visible;
  mask-clip: no-clip;
}

/* play.stet waits this long for a drift. */
.glides { transition: transform 0.7s ease-in-out }

.smudge { opacity: 0.17; filter: blur(2.5px) saturate(0.5); transform: skewX(-7deg) }

.hurrying { animation: hurry 0.12s infinite alternate }
.trembling { animation: tremble 0.09s infinite alternate; transform-origin: 0 -120px }
.swaying { animation: sway 2.2s ease-in-out infinite alternate; transform-origin: 0 -120px }
.burn { translate: 0 -47px; animation: flicker 0.09s infinite alternate }

@keyframes hurry { from { rotate: -3deg } to { rotate: 3deg; translate: 0 -4px } }
@keyframes tremble { from { rotate: -0.7deg } to { rotate: 0.7deg } }
@keyframes sway { from { rotate: -2deg } to { rotate: 2deg } }
@keyframes flicker { from { scale: 0.7 0.9 } to { scale: 0.9 1.3 } }

/* This holds the picture and the words in its sky. layout.css sets its width. */
.stage {
  position: relative;
  display: grid;
  grid-template-columns: minmax(0, 1fr);
  justify-self: center;
}

/* Words that don't fit in the sky make it taller. Their margins are shares of its width. */
.scene, .premise, .notices { grid-area: 1 / 1 }
.scene { align-self: end }

.premise {
  font-size: clamp(0.85rem, min(2vw, 2.8dvh), 1.7rem);
  line-height: 1.3;
  text-align: center;
  rotate: -1.5deg;
}

.premise span { display: block }

.notices {
  container-type: inline-size;
  position: relative;
  display: flex;
  flex-direction: column;
  pointer-events: none;
}

.began, .refused {
  align-self: start;
  margin: 0.25rem 0 0;
  color: var(--blue);
  font-size: max(0.8rem, 2.05cqw);
  line-height: 1;
}

/* A lower start leaves this corner of the sky free, unless the photo takes it. */
.began { margin-inline: 2% }
.stage:has(.snapshot.left) .began { align-self: end }

/* A refused start leaves the balloon at its own height, which may fill the corner. */
.refused { margin-left: 15% }

/* This is a wiped patch of sky, above the marquee and beyond the first turn's heat. */
.new-rules {
  width: fit-content;
  margin: auto 1% var(--above-marquee) 31%;
  background: color-mix(in srgb, var(--board) 75%, transparent);
  box-shadow: 0 0 1em color-mix(in srgb, var(--board) 75%, transparent);
  font-size: max(0.75rem, 2.05cqw);
}

.new-rules p { margin: 0.15em 0; line-height: 1.1 }

/* The photo goes on the side of the sky that the balloon isn't on. */
.snapshot {
  position: absolute;
  top: 4%;
  right: 6%;
  width: 22%;
  rotate: 4deg;
  animation: develop 0.6s 0.7s ease-out backwards;
}

.snapshot.left { right: 70%; rotate: -4deg }

.flash {
  position: fixed;
  inset: 0;
  background: white;
  opacity: 0;
  pointer-events: none;
  animation: flash 0.5s ease-out;
}

@keyframes develop { from { opacity: 0; scale: 1.4; rotate: 18deg } }
@keyframes flash { from { opacity: 0.45 } }
