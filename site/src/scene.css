.scene {
  display: block;
  width: 100%;
  max-height: max(100dvh - 17rem, 15rem);
}

/* play.stet waits this long for a drift. */
.glides { transition: transform 0.7s ease-in-out }

.smudge { opacity: 0.17; filter: blur(2.5px) saturate(0.5); transform: skewX(-7deg) }

.hurrying { animation: hurry 0.12s infinite alternate }
.trembling { animation: tremble 0.09s infinite alternate; transform-origin: 0 -120px }
.swaying { animation: sway 2.2s ease-in-out infinite alternate; transform-origin: 0 -120px }
.burn { translate: 0 -47px; animation: flicker 0.09s infinite alternate }

@keyframes hurry { from { rotate: -3deg } to { rotate: 3deg; translate: 0 -4px } }
@keyframes tremble { from { rotate: -0.7deg } to { rotate: 0.7deg } }
@keyframes sway { from { rotate: -2deg } to { rotate: 2deg } }
@keyframes flicker { from { scale: 0.7 0.9 } to { scale: 0.9 1.3 } }

@media (width < 46rem), (height < 34rem) {
  .scene { --lettering: 36px; stroke-width: 4 }
}
