/* The page is about as wide as the picture, whose size depends on the window's height. */
main {
  display: grid;
  grid-template-columns: minmax(0, 1fr);
  align-content: center;
  max-width: max(187.5dvh - 30rem, 68rem);
  min-height: 100dvh;
  margin: auto;
  padding: 0.5rem 1rem;
  overflow-x: clip;
  background: none;
  outline: none;
}

header, .ledge {
  display: flex;
  flex-wrap: wrap;
  align-items: center;
  justify-content: space-between;
  gap: 0.25rem 1rem;
}

h1 { margin: 0; font-size: clamp(1.7rem, 4vw, 2.4rem); letter-spacing: 0; rotate: -1deg }

.ledge {
  min-height: 2.8rem;
  margin-bottom: 0.6rem;
  border-bottom: 2px solid #ffffff30;
}

.row { --gap: 0.2rem }

/* There's always room for the longest preview, so that none moves the cards from under a finger. */
.ledge p {
  container-type: inline-size;
  display: grid;
  flex: 1 1 24rem;
  align-content: center;
  height: 2.4em;
  margin: 0;
  color: var(--yellow);
  line-height: 1.15;
}

.ledge p span { font-size: min(1em, 3.9cqw) }

.duel {
  display: grid;
  grid-template-columns: minmax(0, 9fr) minmax(0, 8fr);
  gap: 1.5rem 1rem;
  min-height: 9.6rem;
}

@media (width < 46rem) {
  main { align-content: start; font-size: 1rem }
  .ledge p { height: 3.5em }
  .ledge p span { font-size: min(1em, 5.3cqw) }
  .duel { grid-template-columns: minmax(0, 1fr) }
}

/* A phone on its side has no room for the cards under the picture, so they go beside it. */
@media (orientation: landscape) and ((width < 46rem) or (height < 34rem)) {
  main {
    grid-template-columns: minmax(calc(260px - 1rem), 1fr) minmax(0, max(16rem, 36%));
    align-content: start;
    column-gap: 1rem;
    padding-block: 0;
    font-size: 0.9rem;
  }

  h1 { font-size: 1.3rem; transform-origin: right }
  header, .ledge { grid-column: 1 / -1 }
  .ledge { margin: 0; border: none }
  .ledge p { flex-basis: 14rem }
  .duel { grid-area: 2 / 2; grid-template-columns: minmax(0, 1fr); align-content: start; gap: 1.2rem }
}

/* Here they'd leave the picture under 260 pixels wide, so they go just below it. */
@media (orientation: landscape) and (width < calc(260px + 18rem)) {
  main { grid-template-columns: minmax(0, 1fr) }
  .duel { grid-area: 3 / 1 }
}
