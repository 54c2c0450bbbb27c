/* Where things go, and how big they are, in each size of window. Whatever differs from one
   layout to another is set here, and not in the views' sheets. There are four layouts:

   Roomy     The window is at least 46rem wide and 34rem high. Under the picture is the status line,
             and under that are your cards, with the photographer's to their right.
   Upright   It's narrower, and no wider than it's high. The photographer's cards go under yours.
   Beside    It's too small for Roomy, and wider than it's high. Both players' cards go to the right
             of the picture, and the status line goes under them all.
   Below     It's like Beside, but under 548px wide. The cards go just below the picture, and the
             status line goes under them.

   Each block builds on those before it that apply. The picture takes the height that the cards and
   the words leave, so to make the cards taller, change --card-shape or a card's width, and it gives
   way by itself. Then run src/layout.tests, which checks that everything still fits. */

/* Roomy, and what the other layouts start from. */
:root {
  --card-shape: calc(7 / 5);
  --card-width: 4.6rem;
  --held-width: 3.6rem;
  --card-height: calc(var(--card-width) * var(--card-shape));
  --held-height: calc(var(--held-width) * var(--card-shape));

  /* Beside and Below have smaller cards. */
  --small-card-width: 3rem;
  --small-held-width: 2.2rem;

  /* The picture leaves this much of the window's height to the cards, and to the words: the heading,
     the status line, the lines around the cards and the gaps between them all. Each layout's room
     for words was fitted by trial. */
  --room-for-cards: var(--card-height);
  --room-for-words: 10.6266rem;

  /* The picture's shape is its width over its depth in chalk/grid.stet. */
  --picture-shape: calc(1200 / 640);
  --fitted-width: calc((100dvh - var(--room-for-cards) - var(--room-for-words)) * var(--picture-shape));

  /* It gives way only down to its least width, and then the page scrolls. */
  --least-width: 28rem;
  --most-width: 93.75%;

  /* A bottom margin that keeps the words in the sky above the marquee. It's a share of the picture's
     width, and so 263 of the grid's units: 80 below the ground, and 183 above it. */
  --above-marquee: 21.9%;
}

/* The page is as wide as the picture and its own padding, but a small picture doesn't narrow it. */
main {
  display: grid;
  grid-template-columns: minmax(0, 1fr);
  align-content: center;
  max-width: max(var(--fitted-width) + 2rem, 68rem);
  min-height: 100dvh;
  margin: auto;
  padding: 0.5rem 1rem;
}

h1 { font-size: clamp(1.7rem, 4vw, 2.4rem) }

.stage { width: min(var(--most-width), max(var(--fitted-width), var(--least-width))) }
.premise { align-self: start; margin: 16% 14% 0 24% }
.premise span { font-size: 1.4em }

/* The ledge holds the status line. There's always room for the longest preview, so that none moves
   the cards from under a finger. */
.ledge { margin-bottom: 0.6rem; border-bottom: 2px solid #ffffff30 }
.ledge p { flex: 1 1 24rem; height: 2.4em }
.ledge p span { font-size: min(1em, 3.9cqw) }

/* The least height is that of a card and the lines around it, and stays once the hand has gone. */
.duel {
  display: grid;
  grid-template-columns: minmax(0, 9fr) minmax(0, 8fr);
  gap: 1.5rem 1rem;
  min-height: calc(var(--card-height) + 3.16rem);
}

.hand, .opponent { gap: 0.9rem 0.5rem }
.hand .cards { gap: 0.9rem }
.opponent { grid-template-columns: minmax(0, 1fr) 8rem }

/* Every layout but Roomy. The picture is small, so it spreads into the page's padding, its chalk is
   bolder, and it leaves out the captions that would be too small to read. */
@media (width < 46rem), (height < 34rem) {
  :root { --least-width: 20rem; --most-width: calc(100% + 1.8rem) }

  main { align-content: start }
  .stage { margin-block: 0.5rem }
  .chalk.scene { --lettering: 38px; stroke-width: 4; mask-image: none }
  .scene .caption { display: none }
  .premise { align-self: center; width: max(62%, min(12rem, 74%)); margin: 1.1rem 0 var(--above-marquee) 24% }
  .premise span { font-size: 1.2em }
  .duel { grid-template-columns: minmax(0, 1fr) }
}

/* Upright. The next two layouts keep its three-line status and centered hand, if they're as narrow. */
@media (width < 46rem) {
  :root {
    --held-width: 2.6rem;
    --room-for-cards: calc(var(--card-height) + var(--held-height));
    --room-for-words: 14.9866rem;
  }

  main { font-size: 1rem }
  .ledge p { height: 3.5em }
  .ledge p span { font-size: min(1em, 5.3cqw) }
  .hand .cards { justify-content: center; gap: 0.7rem }
  .opponent { grid-template-columns: minmax(0, 1fr) 5.5rem }
}

/* Beside, as on a phone that's on its side. The picture is 1rem wider than its column, and so is
   never under 260px. */
@media (orientation: landscape) and ((width < 46rem) or (height < 34rem)) {
  :root {
    --card-width: var(--small-card-width);
    --held-width: var(--small-held-width);
    --room-for-cards: 0rem;
    --room-for-words: 5.8666rem;
    --most-width: calc(100% + 1rem);
  }

  main {
    grid-template-columns: minmax(calc(260px - 1rem), 1fr) minmax(0, max(16rem, 36%));
    column-gap: 1rem;
    padding-block: 0;
    font-size: 0.9rem;
  }

  h1 { font-size: 1.3rem; transform-origin: right }
  main > header, .ledge { grid-column: 1 / -1 }
  .stage { align-self: start; margin-block: 0 }
  .ledge { margin: 0; border: none }
  .ledge p { flex-basis: 14rem }
  .duel { grid-area: 2 / 2; align-content: start; gap: 1.2rem }
  .hand, .opponent { row-gap: 0.4rem; line-height: 1.2 }
  .hand .cards { gap: 0.6rem }
  .opponent { grid-template-columns: minmax(0, 1fr) 3.5rem }
}

/* Below, where Beside's columns don't fit. They need 260px for the picture, 16rem for the cards and
   2rem for the page's padding. A query can't read a variable, so change this if you change those. */
@media (orientation: landscape) and (width < calc(260px + 16rem + 2rem)) {
  :root {
    --room-for-cards: calc((var(--small-card-width) + var(--small-held-width)) * var(--card-shape));
    --room-for-words: 6.0533rem;
    --most-width: calc(100% + 1.8rem);
  }

  main { grid-template-columns: minmax(0, 1fr) }
  .stage { margin-bottom: 0.3rem }
  .duel { grid-area: 3 / 1 }
}
