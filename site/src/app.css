/* The page is about as wide as the picture, whose size depends on the window's height. */
main {
  display: grid;
  grid-template-columns: minmax(0, 1fr);
  align-content: center;
  max-width: max(187.5dvh - 30rem, 68rem);
  min-height: 100dvh;
  margin: auto;
  padding: 0.5rem 1rem;
  overflow-x: clip;
  background: none;
  outline: none;
}

header, .ledge {
  display: flex;
  flex-wrap: wrap;
  align-items: center;
  justify-content: space-between;
  gap: 0.25rem 1rem;
}

h1 { margin: 0; font-size: clamp(1.7rem, 4vw, 2.4rem); letter-spacing: 0; rotate: -1deg }

.ledge {
  min-height: 2.8rem;
  margin-bottom: 0.6rem;
  border-bottom: 2px solid #ffffff30;
}

.row { --gap: 0.2rem }

/* There's always room for two lines, so that a preview doesn't move the cards from under a finger. */
.ledge p {
  display: grid;
  flex: 1 1 24rem;
  align-content: center;
  height: 2.4em;
  margin: 0;
  color: var(--yellow);
  line-height: 1.15;
}

.duel {
  display: grid;
  grid-template-columns: minmax(0, 9fr) minmax(0, 8fr);
  gap: 1.5rem 1rem;
  min-height: 9.6rem;
}

@media (width < 46rem) {
  main { align-content: start; font-size: 1rem }
  .duel { grid-template-columns: minmax(0, 1fr) }
}
